// Works out exposures for light that fades or brightens exponentially. A time is a Duration after
// sunset, or at dawn a negative one that counts up to sunrise. Amounts of light are kept as natural
// logarithms, in which twilight is a straight line and can't overflow.
import ./setup { BrightnessRange, Camera }

// The part of the brightness range that's kept free at each end, since predictions aren't exact.
const margin = 0.1

// The predicted light on one sensor through one filter.
pub data Light {
  time: Duration,
  log_rate: F64,  // The counts per second at that time.
  slope: F64,     // The change in `log_rate` each second. It's negative at dusk, and never zero.
}

// The light whose mean over an exposure is `log_rate`. Its `time` is when it passes through that
// mean, which for a long exposure at dusk is well before the middle.
pub fn Light.from_mean(log_rate: F64, start: Duration, exposure: Duration, slope: F64) -> Light {
  unit = Light { time: start, log_rate: 0.0, slope }
  log_mean = unit.log_counts(start, exposure) - exposure.float_seconds().ln()
  Light { time: start + unit.time_to_change(log_mean), log_rate, slope }
}

// The times at which a filter is usable: an exposure that the planner may use is then predicted to
// land in the brightness range, clear of the margins.
pub data Window { opens: Duration, closes: Duration }

pub fn Window.contains(self, time: Duration) -> Bool { @opens <= time <= @closes }

// The light at dawn, when the evening runs backward.
pub fn Light.mirrored(self) -> Light { Light { ..self, time: -@time, slope: -@slope } }

pub fn Light.log_rate_at(self, time: Duration) -> F64 {
  @log_rate + @slope * (time - @time).float_seconds()
}

// How long the light takes to change by this much, as a logarithm.
fn Light.time_to_change(self, change: F64) -> Duration {
  Duration.from_float_seconds(change / @slope) else panic("the light never stands still")
}

// Half of the time in which the light halves, or at dawn doubles. A longer exposure would use up
// too much of the twilight for one picture.
pub fn Light.useful_limit(self) -> Duration { @time_to_change(2.0.ln() / 2.0).abs() }

// The brightness of a picture, allowing for the change in the light while the shutter is open.
fn Light.log_counts(self, start: Duration, exposure: Duration) -> F64 {
  change = @slope * exposure.float_seconds()
  brightest = @log_rate_at(start) + max(change, 0.0)
  brightest + (-(-change.abs()).expm1() / @slope.abs()).ln()
}

// The time at which an exposure has to start for the picture to have this brightness.
fn Light.start_for(self, counts: F64, exposure: Duration) -> Duration {
  @time + @time_to_change(counts.ln() - @log_counts(@time, exposure))
}

// The dark end goes by the unrounded length, even if the camera's step can't reach that.
pub fn Light.window(self, allowed: BrightnessRange, camera: Camera) -> Window {
  room = F64(allowed.max - allowed.min) * margin
  bright_end = @start_for(F64(allowed.max) - room, camera.shortest_exposure())
  dark_end = @start_for(F64(allowed.min) + room, camera.longest_unrounded(@useful_limit()))
  Window { opens: min(bright_end, dark_end), closes: max(bright_end, dark_end) }
}

// Returns the exposure that comes closest to the middle of the brightness range, before rounding.
pub fn Light.best_exposure(
  self,
  start: Duration,
  allowed: BrightnessRange,
  camera: Camera,
) -> Duration {
  claim camera.shortest_exposure() <= result <= camera.exposure.max
  claim result == camera.shortest_exposure() or result <= @useful_limit()

  shortest = camera.shortest_exposure()
  aim = F64(allowed.min + allowed.max) / 2.0
  target = aim.ln()
  var low = shortest, high = camera.longest_unrounded(@useful_limit())
  while low < high {
    middle = low + (high - low) / 2
    if @log_counts(start, middle) < target { low = middle + 1us } else { high = middle }
  }

  // For the shortest exposures, one microsecond too many is enough to miss the range.
  if low == shortest { return low }
  shortfall = aim - @log_counts(start, low - 1us).exp()
  excess = @log_counts(start, low).exp() - aim
  if shortfall < excess { low - 1us } else { low }
}

// Returns the best exposure, rounded to the camera's steps.
pub fn Light.exposure_for(
  self,
  start: Duration,
  allowed: BrightnessRange,
  camera: Camera,
) -> Duration {
  spec unrounded = @best_exposure(start, allowed, camera)
  claim result == camera.round_exposure(unrounded, @useful_limit())
  claim if camera.exposure_step is none { result == unrounded }

  camera.round_exposure(@best_exposure(start, allowed, camera), @useful_limit())
}
