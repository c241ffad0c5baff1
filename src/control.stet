// Carries out a run at dusk or at dawn, with a task for each camera and one for the mount.
import tasks
import ./archive { Archive }
import ./devices { Devices }
import ./run_state { RunState }
import ./interlock { Interlock, Turns, mount_stopped, shutter_closed }
import ./planner { Planner, Step }
import ./progress { Progress }
import ./record { Record }
import ./setup { Setup }
import ./sky_clock { SkyClock }
import ./tally { Picture }

shared port ThisRun = Planner { next_step, filter_after_readout, judge, snapshot }

// A wait was canceled, or a device didn't confirm its work. Either stops all the tasks.
type Stopped {}

pub data Outcome { run: RunState, end: Duration, was_stopped: Bool }

// Takes pictures until every filter has enough of them or has run out of light, or sunrise is too
// near.
pub fn run(setup: Setup, clock: SkyClock, earlier: Record) -> Outcome {
  claim before RunState.new(given, counted, twilight) {
    identical(given, setup) and counted == earlier and twilight == clock.twilight
  }

  claim before Turns.new(_, highest_used) {
    every entry in earlier.pictures { entry.pointing <= highest_used }
  }

  with ThisRun = Planner(RunState(setup, earlier, clock.twilight)),
      Interlock = Turns(setup.cameras.size, earlier.highest_pointing()) {
    was_stopped = {
      _ = tasks.all(
        () => tasks.each_index(setup.cameras.size, camera => run_camera(camera, clock)),
        () => run_mount(),
      )
      false
    } catch Stopped(_) {
      true
    }

    Outcome { run: ThisRun.snapshot(), end: clock.now(), was_stopped }
  }
}

fn run_mount() {
  loop {
    if not shutter_closed.wait_until(() => Interlock.is_over() or Interlock.may_move()) {
      fail Stopped {}
    }

    if Interlock.is_over() { return }
    move_if_allowed()
  }
}

fn move_if_allowed() {
  // The interlock holds the shutters from before the move until the mount says that it has stopped.
  claim before Devices.move_mount {
    last Interlock.try_start_move returned true and not Interlock.end_move called
  }

  claim before Interlock.end_move { last Devices.move_mount returned :done }

  // With these, the calls can only come in the order that interleaving.stet supposes.
  claim Interlock.try_start_move.calls.size <= 1
  claim Devices.move_mount.calls.size <= 1 and Interlock.end_move.calls.size <= 1

  if not Interlock.try_start_move() { return }
  Progress.note(:mount_moving)
  if Devices.move_mount() is not :done { fail Stopped {} }
  Progress.note(:mount_stopped)
  Interlock.end_move()
}

// Whether the latest turn of the camera's wheel was to this filter, and was confirmed.
spec fn wheel_is_at(camera: Size, filter: Size?) -> Bool {
  if filter is some(expected) {
    last Devices.change_filter(camera, turned_to) returned :done and turned_to == expected
  } else {
    Devices.change_filter never called
  }
}

// Decides afresh after every wait, so that a shutter never opens on a choice that has gone stale.
fn run_camera(camera: Size, clock: SkyClock) {
  // Each exposure is the one that the planner has just chosen, through the filter that it chose.
  claim before Devices.expose(exposed, exposure) {
    exposed == camera
      and last ThisRun.next_step(camera, _, loaded) returned some(step)
      and step.action is :expose(chosen) | :test_sky(chosen)
      and exposure == chosen
      and loaded == step.filter
      and wheel_is_at(camera, step.filter)
  }

  // The planner is told the truth about the wheel, and no other camera's wheel is turned.
  claim before ThisRun.next_step(asking, _, loaded) {
    asking == camera and wheel_is_at(camera, loaded)
  }

  claim before Devices.change_filter(turned, _) { turned == camera }

  // A picture is credited to the filter that it was chosen for.
  claim before ThisRun.judge(judged, filter, _) {
    judged == camera
      and last ThisRun.next_step(camera, _, _) returned some(step)
      and filter == step.filter
  }

  // The camera works until the planner has nothing more for it.
  claim before Interlock.retire { last ThisRun.next_step(camera, _, _) returned none }
  claim if succeeds { Interlock.retire.calls.size == 1 }

  var wheel = Wheel { camera }
  while ThisRun.next_step(camera, clock.now(), wheel.filter) is some(step) {
    invariant wheel.camera == camera and wheel_is_at(camera, wheel.filter)

    if wheel.filter != step.filter {
      wheel.turn_to(step.filter)
      continue
    }

    match step.action {
      :wait_until(time) => {
        Progress.note(:camera(camera, step.filter, :waiting_until(time)))
        if not clock.sleep(time - clock.now()) { fail Stopped {} }
      }
      :expose(exposure) | :test_sky(exposure) =>
        take_picture_or_wait(edit wheel, step, exposure, clock)
    }
  }

  Progress.note(:camera_finished(camera))
  Interlock.retire()
}

// If it isn't this camera's turn, this waits until it is, and takes no picture.
fn take_picture_or_wait(edit wheel: Wheel, step: Step, exposure: Duration, clock: SkyClock) {
  // A choice gets one try, since it would be stale after a wait for the mount.
  claim before Devices.expose {
    Interlock.try_open.calls.size == 1 and not Devices.expose called
  }

  // What's judged is what the camera and the interlock said about this picture.
  claim before ThisRun.judge(judged, _, picture) {
    last Interlock.try_open(judged) returned some(pointing)
      and last Devices.expose(judged, exposed_for) returned :done(start)
      and last Devices.read_out(judged) returned :measured(brightness)
      and picture == Picture { start, exposure: exposed_for, pointing, brightness }
  }

  // The sensor is read, and the wheel is turned, only once the exposure has ended.
  claim before Devices.read_out(read) { last Devices.expose(read, _) returned :done(_) }
  claim before Devices.change_filter(turned, _) { last Devices.expose(turned, _) returned :done(_) }

  // Every picture that's read out is judged once, even if the run is being stopped.
  claim after Devices.read_out returned :measured(_) { ThisRun.judge called }
  claim if succeeds {
    after Devices.expose returned :done(_) { ThisRun.judge called }
  }

  // The archive gets each accepted picture once, and no other.
  claim after ThisRun.judge returned :accepted { Archive.keep called }
  claim before Archive.keep(kept_camera, kept_filter, kept) {
    last ThisRun.judge(kept_camera, kept_filter, kept) returned :accepted
      and not Archive.keep called
  }

  claim Devices.read_out.calls.size <= 1 and ThisRun.judge.calls.size <= 1

  camera = wheel.camera
  (start, pointing) = expose_if_allowed(camera, step.filter, exposure) else {
    if not mount_stopped.wait_until(() => Interlock.may_open(camera)) { fail Stopped {} }
    return
  }

  // The wheel turns during the readout, on the bet that this picture counts. If it doesn't, the
  // wheel has to turn back.
  next_filter = ThisRun.filter_after_readout(camera, clock.now(), step)
  _ = tasks.all(
    () => wheel.turn_to(next_filter),
    () => {
      :measured(brightness) = Devices.read_out(camera) else fail Stopped {}
      picture = Picture { start, exposure, pointing, brightness }
      verdict = ThisRun.judge(camera, step.filter, picture)
      if verdict is :accepted { Archive.keep(camera, step.filter, picture) }
      Progress.note(:camera(camera, step.filter, :judged(brightness, verdict)))
    },
  )
}

// Returns the picture's start time and pointing, or none if it isn't this camera's turn or it's too
// near sunrise.
fn expose_if_allowed(camera: Size, filter: Size, exposure: Duration) -> (Duration, Int)? {
  // The interlock holds the mount from before the exposure until the camera says that it has ended.
  claim before Devices.expose(exposed, _) {
    exposed == camera
      and last Interlock.try_open(camera) returned some(_)
      and not Interlock.close called
  }

  claim before Interlock.close(closed) {
    closed == camera and last Devices.expose returned :done(_) | :too_late
  }

  // With these, the calls can only come in the order that interleaving.stet supposes.
  claim Interlock.try_open.calls.size <= 1
  claim Devices.expose.calls.size <= 1 and Interlock.close.calls.size <= 1

  pointing = try Interlock.try_open(camera)
  Progress.note(:camera(camera, filter, :exposing(exposure)))
  start: Duration? = match Devices.expose(camera, exposure) {
    :done(time) => time
    :too_late => none
    :timed_out | :canceled | :malformed => fail Stopped {}
  }

  Progress.note(:camera(camera, filter, if start is none { :too_late } else { :reading_out }))
  Interlock.close(camera)
  (try start, pointing)
}

// A camera's filter wheel, whose position is unknown until it has been turned.
type Wheel { camera: Size, filter: Size? = none }

fn Wheel.turn_to(edit self, filter: Size) {
  if @filter == filter { return }
  Progress.note(:camera(@camera, filter, :turning))
  if Devices.change_filter(@camera, filter) is not :done { fail Stopped {} }
  @filter = filter
}
