// Proves that the interlock keeps its rules across all the tasks. The prover can't follow tasks, so
// this is a model of them around the real `Turns`. The program never runs it.
//
// The claims in control.stet and main.stet show that each exposure and each move is a `Job`: it
// asks the interlock, starts its device, hears that the device is done, and releases the interlock,
// in that order and at most once each. Here any number of jobs take those steps in any order. A job
// whose task is slow, canceled or failed is one that takes no further step.
part of interlock

type Work = picture(camera: Size, pointing: Int) | move

type Stage =
  | allowed    // The interlock has said yes.
  | under_way  // The shutter may be open, or the mount may be moving.
  | done       // The device has said that it's done.
  | released

type Job {
  work: Work,
  stage: Stage = :allowed,
  moves_before: Int = 0,  // How many moves had been done when its device started.
}

spec fn Job.has_started(self) -> Bool { @stage is not :allowed }
spec fn Job.has_hold(self) -> Bool { @stage is not :released }

// This is `pub` only so that a build doesn't report it as unused.
pub type Observatory {
  turns: Turns,
  jobs: List<Job> = [],
  earlier_moves: Int,  // Earlier runs made a move after each of their pointings.
  moves: Int,          // This includes those.
}
  // The mount never moves while any shutter is open.
  claim every mount in @jobs {
    every shutter in @jobs {
      if mount.work is :move and shutter.work is :picture(_, _) {
        mount.stage is not :under_way or shutter.stage is not :under_way
      }
    }
  }

  // The mount has finished a move between any two pictures of one camera.
  claim every first, one in @jobs {
    every second, other in @jobs {
      if first != second
          and one.work is :picture(camera, _)
          and other.work is :picture(other_camera, _)
          and camera == other_camera
          and one.has_started()
          and other.has_started() {
        one.moves_before != other.moves_before
      }
    }
  }

  // The pointing that's listed for a picture is where the mount really was.
  claim every job in @jobs {
    if job.work is :picture(_, pointing) and job.has_started() { pointing == job.moves_before + 1 }
  }

  // No picture has a pointing that an earlier run used.
  claim every job in @jobs {
    if job.work is :picture(_, pointing) { pointing > @earlier_moves }
  }

  // The remaining claims are the reasons: the interlock knows of every hold, and no two jobs share
  // a hold or a turn.
  claim every job in @jobs {
    match job.work {
      :move => if job.has_hold() { @turns.is_moving }
      :picture(camera, pointing) => pointing <= @turns.pointing
        and (pointing < @turns.pointing or @turns.exposed_here.has(camera))
        and if job.has_hold() { @turns.open.has(camera) and pointing == @turns.pointing }
    }
  }

  claim every first, one in @jobs {
    every second, other in @jobs {
      if first != second and one.work == other.work {
        one.work is :move and not (one.has_hold() and other.has_hold())
      }
    }
  }

  claim @turns.pointing > @earlier_moves
  claim if not @turns.is_moving { @turns.pointing == @moves + 1 }
  claim every job in @jobs {
    if job.work is :move and job.has_hold() {
      @turns.pointing == @moves + if job.stage is :done { 0 } else { 1 }
    }
  }

pub fn Observatory.new(cameras: Size, earlier_moves: Int) -> Observatory {
  Observatory { turns: Turns(cameras, earlier_moves), earlier_moves, moves: earlier_moves }
}

pub fn Observatory.ask_to_expose(edit self, camera: Size) {
  pointing = @turns.try_open(camera) else return
  @jobs.push(Job { work: :picture(camera, pointing) })
}

pub fn Observatory.ask_to_move(edit self) {
  if @turns.try_start_move() { @jobs.push(Job { work: :move }) }
}

// Has one job take its next step.
pub fn Observatory.advance(edit self, index: Size) {
  // No job releases a hold that the interlock doesn't have, which would stop the program.
  claim before Turns.close(turns, camera) { turns.open.has(camera) }
  claim before Turns.end_move(turns) { turns.is_moving }

  work = @jobs[index].work
  match @jobs[index].stage {
    :allowed => @jobs[index] = Job { work, stage: :under_way, moves_before: @moves }
    :under_way => {
      @jobs[index].stage = :done
      if work is :move { @moves += 1 }
    }
    :done => {
      @jobs[index].stage = :released
      match work {
        :picture(camera, _) => @turns.close(camera)
        :move => @turns.end_move()
      }
    }
    :released => {}
  }
}
