// Predicts each filter's light from the pictures so far. How bright it is comes from the latest
// picture. How fast it fades comes from all the cameras together, since they share one sky. At
// dawn the light fades in reverse, so the change in its logarithm is positive.
import ./light { Light }
import ./setup { Camera, saturation }
import ./tally { Picture }
import ./twilight { Twilight }

// How much measured fading to average over. More is steadier, but lags as the fading quickens.
const memory = 5m

// Over less time than this, noise can't be told from fast fading.
const least_trusted_span = 30s

// The sign of the change in the light.
table direction(twilight: Twilight) -> F64 {
  :dusk => -1.0
  :dawn => 1.0
}

// Stands in for measurements until there are some: the light halves, or doubles, in about 200 s.
fn typical_fade(twilight: Twilight) -> Fade {
  Fade { span: 10s, change: 0.035 * direction(twilight) }
}

// Noise can make the sky seem to stand still or turn back, which would keep the cameras waiting for
// ever. So it's taken to halve, or double, at least once an hour.
const gentlest_slope = 2.0.ln() / 3600.0

// Below this brightness, rounding to whole counts hides the fading.
const least_precise_counts = 20

// Below this one, it can put the light out by more than a twentieth, which is too much to plan by.
const least_reliable_counts = 10

// A saturated picture is guessed to have had this many times the light that would fill the sensor.
const saturation_guess = 4

// Enough for an exposure that lasts long after the light has gone.
const settling_rounds = 20

// The change in the logarithm of the light between two pictures through the same filter. That
// doesn't depend on how well the filter's sensitivity was stated.
type Fade { span: Duration, change: F64 }

fn Fade.slope(self, twilight: Twilight) -> F64 {
  direction(twilight) * max(direction(twilight) * @change / @span.float_seconds(), gentlest_slope)
}

// The time that a long exposure stands for depends on the slope that's being measured, so the two
// are worked out in turn until they settle.
fn Fade.between(earlier: Reading, later: Reading, twilight: Twilight) -> Fade {
  var fade = typical_fade(twilight)
  for _ in 0..settling_rounds {
    slope = fade.slope(twilight)
    span = later.light(slope).time - earlier.light(slope).time
    fade = Fade { span, change: later.log_rate - earlier.log_rate }
  }

  fade
}

type RecentFades {
  twilight: Twilight,
  fades: Deque<Fade>,
  span: Duration,
  change: F64,
  measured: Duration = 0s,  // The span of all the run's fades, apart from the typical one.
}

fn RecentFades.new(twilight: Twilight) -> RecentFades {
  typical = typical_fade(twilight)
  var fades = Deque<Fade>()
  fades.push_back(typical)
  RecentFades { twilight, fades, span: typical.span, change: typical.change }
}

fn RecentFades.add(edit self, fade: Fade) {
  @measured += fade.span
  @fades.push_back(fade)
  @span += fade.span
  @change += fade.change
  while @fades.first() is some(oldest) and @span - oldest.span >= memory {
    @span -= oldest.span
    @change -= oldest.change
    _ = @fades.pop_front()
  }
}

fn RecentFades.slope(self) -> F64 {
  slope = Fade { span: @span, change: @change }.slope(@twilight)
  typical = typical_fade(@twilight).slope(@twilight)
  if @measured < least_trusted_span and slope.abs() > typical.abs() { typical } else { slope }
}

type Quality =
  | black
  | dim(spread: F64)  // The light's logarithm may be lower than the reading's by this much.
  | faint
  | precise
  | saturated

fn Quality.is_reliable(self) -> Bool { self is :faint | :precise }

// What one picture says about the light on its sensor.
type Reading {
  filter: Size,
  start: Duration,
  exposure: Duration,
  log_rate: F64,  // The mean over the exposure.
  quality: Quality,
}

fn Reading.new(camera: Camera, filter: Size, picture: Picture, twilight: Twilight) -> Reading {
  (start, exposure) = (picture.start, picture.exposure)
  if picture.brightness == saturation {
    // Guessing that the sensor filled early finds a good exposure in fewer tries. The guess stops
    // at the shortest exposure, so that it never has the camera wait for no reason. At dawn a guess
    // could give the filter up too soon, so the picture stands for the least light that would fill
    // it.
    filled_in = match twilight {
      :dusk => max(exposure / saturation_guess, camera.shortest_exposure())
      :dawn => exposure
    }

    log_rate = (F64(saturation) / filled_in.float_seconds()).ln()
    return Reading { filter, start, exposure, log_rate, quality: :saturated }
  }

  // A black or a dim picture stands for the most light that would be rounded to its brightness, so
  // that no filter is given up too soon.
  shown = F64(picture.brightness)
  (counts, quality) = match picture.brightness {
    0 => (0.5, Quality.black)
    dim if dim < least_reliable_counts =>
      (shown + 0.5, Quality.dim(((shown + 0.5) / (shown - 0.5)).ln()))
    faint if faint < least_precise_counts => (shown, Quality.faint)
    else => (shown, Quality.precise)
  }

  Reading { filter, start, exposure, log_rate: (counts / exposure.float_seconds()).ln(), quality }
}

fn Reading.light(self, slope: F64) -> Light { Light.from_mean(@log_rate, @start, @exposure, slope) }

// Corrects an estimate from another filter by what this picture shows. Returns none if the picture
// shows that it's wrong, but not by how much.
fn Reading.correct(self, estimate: Light) -> Light? {
  own = @light(estimate.slope)
  estimated = estimate.log_rate_at(own.time)
  match @quality {
    :faint | :precise => own
    :dim(spread) => Light { ..own, log_rate: estimated.clamp(@log_rate - spread, @log_rate) }
    :black if estimated <= @log_rate => estimate
    :saturated if estimated.exp() * @exposure.float_seconds() >= F64(saturation) => estimate
    :black | :saturated => none
  }
}

type CameraReadings {
  camera: Camera,
  latest: List<Reading?>,       // One for each filter.
  unsaturated: List<Reading?>,  // Each filter's latest that isn't saturated.
  reference: Reading? = none,   // The latest that's reliable, or else that isn't saturated.
}

fn CameraReadings.add(edit self, reading: Reading) {
  @latest[reading.filter] = reading
  if reading.quality is :saturated { return }
  @unsaturated[reading.filter] = reading
  has_reliable = @reference is some(held) and held.quality.is_reliable()
  if reading.quality.is_reliable() or not has_reliable { @reference = reading }
}

// Estimates a filter's reading from another's, by their stated sensitivities.
fn CameraReadings.estimate(self, filter: Size) -> Reading? {
  other = try @reference
  gain = @camera.filters[filter].sensitivity.ln() - @camera.filters[other.filter].sensitivity.ln()
  Reading { ..other, filter, log_rate: other.log_rate + gain }
}

pub type Forecast { cameras: List<CameraReadings>, recent: RecentFades }

pub fn Forecast.new(cameras: [Camera], twilight: Twilight) -> Forecast {
  Forecast {
    cameras: cameras.map(camera => CameraReadings {
      camera,
      latest: List.filled(camera.filters.size, none),
      unsaturated: List.filled(camera.filters.size, none),
    }),
    recent: RecentFades(twilight),
  }
}

// Learns from a picture, whether or not it was accepted.
pub fn Forecast.observe(edit self, camera: Size, filter: Size, picture: Picture) {
  twilight = @recent.twilight
  reading = Reading(@cameras[camera].camera, filter, picture, twilight)

  // A black picture only sets a ceiling. If each test of a dark sky raised the forecast to that, a
  // long exposure could follow each one, and hold up the mount for nothing.
  if twilight is :dawn
      and reading.quality is :black
      and @light(camera, filter) is some(expected)
      and reading.correct(expected) is not none {
    return
  }

  // At dawn, a rate that's too low saturates pictures, so it has to be measured across them.
  edit readings = @cameras[camera]
  previous = if twilight is :dawn { readings.unsaturated[filter] } else { readings.latest[filter] }
  if previous is some(earlier) and earlier.quality is :precise and reading.quality is :precise {
    @recent.add(Fade.between(earlier, reading, twilight))
  }

  readings.add(reading)
}

// Whether the filter's light comes from a picture of its own, and isn't an estimate.
pub fn Forecast.is_measured(self, camera: Size, filter: Size) -> Bool {
  @cameras[camera].latest[filter] is some(reading) and reading.quality is not :saturated
}

// Returns none if the camera's pictures say nothing about this filter yet. The light may be only a
// bound, which will do for choosing the next try but not for planning ahead.
pub fn Forecast.light(self, camera: Size, filter: Size) -> Light? {
  readings = @cameras[camera]
  slope = @recent.slope()
  reading = readings.latest[filter] else return readings.estimate(filter)?.light(slope)
  own = reading.light(slope)

  // A saturated picture doesn't show how much brighter the light may be. But at dawn, going by a
  // brighter estimate could give the filter up.
  if @recent.twilight is :dusk
      and reading.quality is :saturated
      and readings.estimate(filter)?.light(slope) is some(estimate)
      and estimate.log_rate_at(own.time) > own.log_rate {
    return estimate
  }

  own
}

// Returns the light to choose an exposure by. Dawn can outrun a camera that goes by the least light
// that would saturate it, so this guesses at more. The guess mustn't decide if a filter is usable.
pub fn Forecast.catch_up(self, camera: Size, filter: Size, light: Light) -> Light {
  claim if @is_measured(camera, filter) { identical(result, light) }

  if @cameras[camera].latest[filter]?.quality is some(:saturated) and @recent.twilight is :dawn {
    return Light { ..light, log_rate: light.log_rate + F64(saturation_guess).ln() }
  }

  light
}

// Returns the filter's light if it's known well enough to plan by.
pub fn Forecast.reliable_light(self, camera: Size, filter: Size) -> Light? {
  readings = @cameras[camera]
  estimate = try readings.estimate(filter)
  if not estimate.quality.is_reliable() { return none }
  estimated = estimate.light(@recent.slope())
  own = readings.latest[filter] else return estimated
  own.correct(estimated)
}
