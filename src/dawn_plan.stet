// The plan for dawn that's printed after an evening. A run at dawn doesn't follow it.
//
// Dawn is taken to be the evening in reverse. The plan keeps the evening's rules, though a filter's
// chance now ends when the sky gets too bright. Times count from sunrise, where the plan stops.
import ./run_state { RunState }
import ./light { Light }
import ./priority { Chance, most_urgent, next_to_open }
import ./setup { BrightnessRange, Camera }
import ./twilight { sunrise }

pub data Shot { start: Duration, exposure: Duration }

pub fn Shot.end(self) -> Duration { @start + @exposure }

// The pictures that one filter is missing, and those of them that have a time at dawn.
pub type Remainder {
  pub readonly missing: Size,
  light: Light?,  // The forecast for dawn, if there's one to plan by.
  pub readonly shots: List<Shot> = [],
}
  claim @shots.size <= @missing
  claim if not @has_forecast() { @shots.is_empty() }

pub fn Remainder.has_forecast(self) -> Bool { @light is not none }

pub fn Remainder.unscheduled(self) -> Size {
  claim result + @shots.size == @missing

  @missing - @shots.size
}

fn Remainder.schedule(edit self, shot: Shot) {
  require @unscheduled() > 0, @has_forecast()

  @shots.push(shot)
}

// One camera's part of the plan, while that's being made.
type CameraPlan {
  camera: Camera,
  remainders: List<Remainder> = [],  // One for each filter.
  chances: List<Chance> = [],
  previous: (Size, Shot)? = none,  // The filter and the time of the latest shot.
}
  claim every remainder in @remainders {
    every shot in remainder.shots {
      @camera.allows(shot.exposure, remainder.light?.useful_limit())
    }
  }

  claim every remainder in @remainders {
    every shot in remainder.shots { shot.start + shot.exposure <= 0s }
  }

  claim every chance in @chances {
    chance.filter < @remainders.size
      and identical(@remainders[chance.filter].light, some(chance.light))
  }

  // No filter that could still be given a time is left out of the choice.
  claim every filter, remainder in @remainders {
    if remainder.has_forecast() and remainder.unscheduled() > 0 {
      any chance in @chances { chance.filter == filter }
    }
  }

// Whether this is a plan for that camera, by the evening's forecast, and for just the pictures that
// the evening didn't get.
spec fn CameraPlan.is_for(self, evening: RunState, camera: Size) -> Bool {
  camera < evening.tallies.size
    and @camera.exposure == evening.setup.cameras[camera].exposure
    and @camera.exposure_step == evening.setup.cameras[camera].exposure_step
    and @remainders.size == evening.tallies[camera].size
    and every filter, remainder in @remainders {
      remainder.missing == evening.tallies[camera][filter].missing()
        and identical(remainder.light, evening.forecast.reliable_light(camera, filter)?.mirrored())
    }
}

fn CameraPlan.new(evening: RunState, camera: Size) -> CameraPlan {
  claim result.is_for(evening, camera)

  var made = CameraPlan { camera: evening.setup.cameras[camera] }
  for filter, tally in evening.tallies[camera] {
    forecast = evening.forecast.reliable_light(camera, filter)?.mirrored()
    made.remainders.push(Remainder { missing: tally.missing(), light: forecast })
    if tally.missing() > 0 and forecast is some(light) {
      window = light.window(evening.setup.brightness, made.camera)
      made.chances.push(Chance { filter, light, window })
    }
  }

  made
}

// When the camera could take the picture that it wants now, or none if no filter is usable.
fn CameraPlan.ready_time(self, now: Duration) -> Duration? {
  urgent = try most_urgent(@chances, now)
  (filter, shot) = @previous else return now
  change = if filter == urgent.filter { 0s } else { @camera.filter_change }
  max(now, shot.end() + max(@camera.readout, change))
}

// The first time from `now` on at which the camera is ready for a usable filter.
fn CameraPlan.next_start(self, now: Duration) -> Duration? {
  var time = now
  loop {
    ready = @ready_time(time) else try next_to_open(@chances, time)?.window.opens
    if ready == time { return time }
    time = ready
  }
}

// Schedules a picture, and returns when the shutter is closed. Returns none if no filter is usable,
// or if the exposure wouldn't end by sunrise. A less urgent filter is dimmer, so nor would its.
fn CameraPlan.shoot(edit self, now: Duration, allowed: BrightnessRange) -> Duration? {
  // While a filter is usable, the shot goes to it or to one whose chance ends no later, unless it's
  // too late for that one.
  claim every other in old @chances {
    if other.window.opens <= now <= other.window.closes {
      any chosen in old @chances {
        chosen.window.opens <= now <= chosen.window.closes <= other.window.closes
          and if result is none {
            now + chosen.light.exposure_for(now, allowed, @camera) > 0s
          } else {
            @remainders[chosen.filter].shots.size == (old @remainders)[chosen.filter].shots.size + 1
              and @remainders[chosen.filter].shots.last()?.start == now
          }
      }
    }
  }

  claim identical(@camera, old @camera) and @remainders.size == old @remainders.size
  claim every filter, remainder in @remainders {
    remainder.missing == (old @remainders)[filter].missing
      and identical(remainder.light, (old @remainders)[filter].light)
  }

  urgent = try most_urgent(@chances, now)
  shot = Shot { start: now, exposure: urgent.light.exposure_for(now, allowed, @camera) }
  if shot.end() > sunrise { return none }
  @remainders[urgent.filter].schedule(shot)
  if @remainders[urgent.filter].unscheduled() == 0 {
    @chances.retain(chance => chance.filter != urgent.filter)
  }

  @previous = (urgent.filter, shot)
  shot.end()
}

// Schedules the pictures at a pointing that the mount reaches at `now`. As in the evening, each
// camera opens its shutter as soon as it's ready, and the mount leaves as soon as all are closed.
// Returns when that is, or none if no camera has anything left to take.
fn plan_pointing(edit cameras: [CameraPlan], now: Duration, allowed: BrightnessRange) -> Duration? {
  var starts = List<(Duration, Size)>()
  for index, camera in cameras {
    if camera.next_start(now) is some(start) { starts.push((start, index)) }
  }

  var all_closed: Duration? = none
  for (start, index) in starts.sorted() {
    if all_closed is some(time) and time <= start { break }
    closed = cameras[index].shoot(start, allowed) else continue
    all_closed = max(all_closed else closed, closed)
  }

  all_closed
}

// Returns the remainders by camera, and then by filter.
pub fn plan(evening: RunState) -> List<List<Remainder>> {
  claim result.size == evening.setup.cameras.size
  claim every camera, remainders in result {
    remainders.size == evening.setup.cameras[camera].filters.size
  }

  // Every picture that was asked for is either accepted or left for dawn, and never both.
  claim every camera, remainders in result {
    every filter, remainder in remainders {
      tally = evening.tallies[camera][filter]
      tally.from_record + tally.accepted.size + remainder.missing
        == evening.setup.cameras[camera].filters[filter].pictures
    }
  }

  // Every exposure keeps the rules on its length.
  claim every camera, remainders in result {
    every filter, remainder in remainders {
      every shot in remainder.shots {
        light = evening.forecast.reliable_light(camera, filter)?.mirrored()
        evening.setup.cameras[camera].allows(shot.exposure, light?.useful_limit())
      }
    }
  }

  // No shutter is open after sunrise.
  claim every remainders in result {
    every remainder in remainders {
      every shot in remainder.shots { shot.start + shot.exposure <= 0s }
    }
  }

  var cameras = List.filled_by(evening.tallies.size, camera => CameraPlan(evening, camera))
  var now = -forever
  while plan_pointing(edit cameras, now, evening.setup.brightness) is some(all_closed) {
    now = all_closed + evening.setup.mount_move
  }

  cameras.map(camera => camera.remainders)
}
