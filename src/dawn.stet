// Plans the missing pictures for dawn, which is taken to be the evening in reverse. The plan keeps
// the evening's rules, though a filter's chance now ends when the sky gets too bright. Times count
// from sunrise, so most are negative.
import ./evening { Evening }
import ./priority { Chance, most_urgent, next_to_open }
import ./setup { BrightnessRange, Camera }

pub data Shot { start: Duration, exposure: Duration }

pub fn Shot.end(self) -> Duration { @start + @exposure }

// The pictures that one filter is missing, and those of them that have a time at dawn.
pub type Remainder {
  pub readonly missing: Size,
  pub readonly has_forecast: Bool,
  pub readonly shots: List<Shot> = [],
}
  claim @shots.size <= @missing

pub fn Remainder.unscheduled(self) -> Size {
  claim result + @shots.size == @missing

  @missing - @shots.size
}

fn Remainder.schedule(edit self, shot: Shot) {
  require @unscheduled() > 0

  @shots.push(shot)
}

// One camera's part of the plan, while that's being made.
type CameraPlan {
  camera: Camera,
  remainders: List<Remainder> = [],  // One for each filter.
  chances: List<Chance> = [],
  previous: (Size, Shot)? = none,  // The filter and the time of the latest shot.
}

fn CameraPlan.new(evening: Evening, camera: Size) -> CameraPlan {
  var made = CameraPlan { camera: evening.setup.cameras[camera] }
  for filter, tally in evening.tallies[camera] {
    has_forecast = evening.forecast.is_reliable(camera, filter)
    made.remainders.push(Remainder { missing: tally.missing(), has_forecast })
    if tally.missing() > 0
        and has_forecast
        and evening.forecast.light(camera, filter) is some(dusk) {
      light = dusk.mirrored()
      window = light.window(evening.setup.brightness, made.camera.exposure)
      made.chances.push(Chance { filter, light, window })
    }
  }

  made
}

// When the camera could take the picture that it wants now, or none if no filter is usable.
fn CameraPlan.ready_time(self, now: Duration) -> Duration? {
  urgent = try most_urgent(@chances, now)
  (filter, shot) = @previous else return now
  change = if filter == urgent.filter { 0s } else { @camera.filter_change }
  max(now, shot.end() + max(@camera.readout, change))
}

// Schedules a picture if a filter is usable, and returns when the shutter is closed.
fn CameraPlan.shoot(edit self, now: Duration, allowed: BrightnessRange) -> Duration {
  urgent = most_urgent(@chances, now) else return now
  shot = Shot { start: now, exposure: urgent.light.best_exposure(now, allowed, @camera.exposure) }
  @remainders[urgent.filter].schedule(shot)
  if @remainders[urgent.filter].unscheduled() == 0 {
    @chances.retain(chance => chance.filter != urgent.filter)
  }

  @previous = (urgent.filter, shot)
  shot.end()
}

// Returns the remainders by camera, and then by filter. The plan goes in rounds: the cameras that
// have a usable filter open their shutters together, and the mount moves once the last has closed.
pub fn plan(evening: Evening) -> List<List<Remainder>> {
  var cameras = List.filled_by(evening.tallies.size, camera => CameraPlan(evening, camera))
  var time = cameras.flat_map(camera => camera.chances.map(chance => chance.window.opens)).min()
  while time is some(now) {
    ready = cameras.filter_map(camera => camera.ready_time(now)).max()
    if ready is none {
      time = cameras.filter_map(camera => next_to_open(camera.chances, now)?.window.opens).min()
    } else if ready != now {
      time = ready
    } else {
      var all_closed = now
      for edit camera in cameras {
        all_closed = max(all_closed, camera.shoot(now, evening.setup.brightness))
      }

      time = all_closed + evening.setup.mount_move
    }
  }

  cameras.map(camera => camera.remainders)
}
