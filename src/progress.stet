// Tells the operator what's happening while the evening runs.
import io
import ./report { clock_time, exposure_time }
import ./setup { Counts, Setup }
import ./sky_clock { SkyClock }
import ./tally { Verdict }

pub type CameraEvent =
  | turning
  | exposing(Duration)
  | reading_out
  | judged(Counts, Verdict)
  | waiting_until(Duration)

pub type Event =
  | camera(camera: Size, filter: Size, event: CameraEvent)
  | camera_finished(Size)
  | mount_moving
  | mount_stopped

pub port Progress {
  note(event: Event)
}

pub data Silence {}

pub Silence is Progress {
  fn note(self, _event: Event) {}
}

default Progress = Silence {}

// Prints a line on standard error for each event.
pub data Commentary { setup: Setup, clock: SkyClock }

pub Commentary is Progress {
  fn note(self, event: Event) {
    io.print_error("{clock_time(@clock.now())} {describe(event, @setup)}")
  }
}

fn describe(event: Event, setup: Setup) -> Text {
  match event {
    :camera(index, filter, happening) => {
      camera = setup.cameras[index]
      "{camera.name} {camera.filters[filter].name}: {happening.words()}"
    }
    :camera_finished(index) => "{setup.cameras[index].name}: finished"
    :mount_moving => "mount: moving"
    :mount_stopped => "mount: stopped"
  }
}

fn CameraEvent.words(self) -> Text {
  match self {
    :turning => "changing to this filter"
    :exposing(exposure) => "shutter open for {exposure_time(exposure)}"
    :reading_out => "shutter closed, reading out"
    :judged(brightness, verdict) => "brightness {brightness}, {verdict.words}"
    :waiting_until(time) => "waiting for a darker sky, until {clock_time(time)}"
  }
}
