// Has the cameras and the mount take turns. Each camera may take one picture at a pointing, and the
// mount moves on as soon as a picture has been taken and every shutter is closed. So neither can
// keep the other waiting for ever.
part interleaving

import tasks

// The mount waits for the first of these, and the cameras for the second.
pub const shutter_closed = tasks.Notify.new()
pub const mount_stopped = tasks.Notify.new()

pub shared port Interlock = Turns {
  may_open,
  try_open,
  close,
  retire,
  is_over,
  may_move,
  try_start_move,
  end_move,
}

pub unique type Turns {
  open: Set<Size> = Set(),          // The cameras whose shutters may be open.
  exposed_here: Set<Size> = Set(),  // The cameras that have had their turn at this pointing.
  working_cameras: Size,
  is_moving: Bool = false,
  pointing: Int,
}
  // The mount never moves while any shutter is open.
  claim if @is_moving { @open.size == 0 }

  // A camera's turn stays used until a move has ended, and only that gives a new pointing.
  claim every method except [end_move] {
    @pointing == old @pointing and every camera in old @exposed_here { @exposed_here.has(camera) }
  }

  // Only the methods that the model in interleaving.stet calls can take or release a hold.
  claim every method except [try_open, close, try_start_move, end_move] {
    @is_moving == old @is_moving and @open == old @open
  }

pub fn Turns.new(cameras: Size, highest_used: Int) -> Turns {
  claim result.pointing == highest_used + 1

  Turns { working_cameras: cameras, pointing: highest_used + 1 }
}

fn Turns.may_open(self, camera: Size) -> Bool { not @is_moving and not @exposed_here.has(camera) }

// Returns the number of the pointing, or none if the shutter has to stay closed.
fn Turns.try_open(edit self, camera: Size) -> Int? {
  claim (result is none) == (old @is_moving or (old @exposed_here).has(camera))
  claim if result is some(pointing) {
    pointing == @pointing and @open.has(camera) and @exposed_here.has(camera)
  }

  claim @is_moving == old @is_moving and every other in old @open { @open.has(other) }

  if not @may_open(camera) { return none }
  @open.add(camera)
  @exposed_here.add(camera)
  @pointing
}

fn Turns.close(edit self, camera: Size) {
  require @open.has(camera)

  claim @is_moving == old @is_moving
  claim every other in old @open { @open.has(other) == (other != camera) }

  @open.swap_remove(camera)
  shutter_closed.wake_all()
}

// Notes that one camera has finished for this run.
fn Turns.retire(edit self) {
  claim @is_moving == old @is_moving and @open == old @open
  claim @working_cameras == old @working_cameras - 1

  @working_cameras -= 1
  shutter_closed.wake_all()
}

fn Turns.is_over(self) -> Bool { @working_cameras == 0 }

fn Turns.may_move(self) -> Bool {
  not @is_moving and @open.is_empty() and not @exposed_here.is_empty()
}

fn Turns.try_start_move(edit self) -> Bool {
  // The mount moves as soon as a picture has been taken and every shutter is closed.
  claim result == (not old @is_moving and old @open.size == 0 and old @exposed_here.size > 0)
  claim @is_moving == (result or old @is_moving) and @open == old @open

  if not @may_move() { return false }
  @is_moving = true
  true
}

fn Turns.end_move(edit self) {
  require @is_moving

  // Every camera gets a turn at a pointing that none has had before.
  claim not @is_moving and @pointing == old @pointing + 1 and @exposed_here.size == 0
  claim @open == old @open

  @is_moving = false
  @pointing += 1
  @exposed_here.clear()
  mount_stopped.wake_all()
}
