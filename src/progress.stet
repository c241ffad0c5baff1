// Tells the operator what's happening during a run.
import exec
import io
import queue
import ./report { clock_time, exposure_time }
import ./setup { Camera, Counts, Setup }
import ./sky_clock { SkyClock }
import ./tally { Verdict }
import ./twilight { Twilight }

pub type CameraEvent =
  | turning
  | exposing(Duration)
  | too_late
  | reading_out
  | judged(Counts, Verdict)
  | waiting_until(Duration)

pub type Event =
  | camera(camera: Size, filter: Size, event: CameraEvent)
  | camera_finished(Size)
  | mount_moving
  | mount_stopped

pub port Progress {
  note(event: Event)
}

pub data Silence {}

pub Silence is Progress {
  fn note(self, _event: Event) {}
}

default Progress = Silence {}

// The lines that haven't been printed yet, so that no camera has to wait for their reader.
pub shared port Backlog = queue.Queue<Text> { handle }

fn backlog(take request: queue.Request<Text>) -> queue.Response<Text> { Backlog.handle(request) }

pub fn empty_backlog() -> queue.Queue<Text> { queue.Queue<Text>.new(Size.max_items()) }

pub fn end_commentary() { queue.close(backlog) }

// Prints the backlog on standard error until the commentary ends. The run doesn't depend on it,
// so a line that can't be written is dropped.
pub fn print_commentary() {
  stream = Exec.standard_stream(:error)
  while queue.pop(backlog) is :ok(line) {
    match stream {
      :ok(connection) => _ = Net.write(connection, "{line}\n")
      :failed(_) => print_blocking(line)
    }
  }
}

// This is the last resort, for a standard error that can't be opened as a stream.
pub fn print_blocking(line: Str) { io.print_error(line) }

// Adds a line to the backlog for each event.
pub data Commentary { setup: Setup, clock: SkyClock }

pub Commentary is Progress {
  fn note(self, event: Event) {
    _ = queue.try_put(
      backlog,
      "{clock_time(@clock.now())} {describe(event, @setup, @clock.twilight)}",
    )
  }
}

fn describe(event: Event, setup: Setup, twilight: Twilight) -> Text {
  match event {
    :camera(index, filter, happening) => {
      camera = setup.cameras[index]
      "{camera.name} {camera.filters[filter].name}: {happening.words(camera, twilight)}"
    }
    :camera_finished(index) => "{setup.cameras[index].name}: finished"
    :mount_moving => "mount: moving"
    :mount_stopped => "mount: stopped"
  }
}

fn CameraEvent.words(self, camera: Camera, twilight: Twilight) -> Text {
  match self {
    :turning => "changing to this filter"
    :exposing(exposure) => "shutter open for {exposure_time(exposure, camera.exposure_step)}"
    :too_late => "shutter closed, with no picture, as sunrise was too near"
    :reading_out => "shutter closed, reading out"
    :judged(brightness, verdict) => "brightness {brightness}, {verdict.words}"
    :waiting_until(time) => {
      wanted = if twilight is :dusk { "darker" } else { "brighter" }
      "waiting for a {wanted} sky, until {clock_time(time)}"
    }
  }
}
