// Predicts each filter's light from the pictures so far. How bright it is comes from the latest
// picture. How fast it fades comes from all the cameras together, since they share one sky. At
// dawn the light fades in reverse, so the change in its logarithm is positive.
part saturated

import ./light { Light }
import ./setup { Camera, saturation }
import ./tally { Picture }
import ./twilight { Twilight }

// How much measured fading to average over. More is steadier, but lags as the fading quickens.
const memory = 5m

// Over less time than this, noise can't be told from fast fading.
const least_trusted_span = 30s

// The sign of the change in the light.
table direction(twilight: Twilight) -> F64 {
  :dusk => -1.0
  :dawn => 1.0
}

// Stands in for measurements until there are some: the light halves, or doubles, in about 200 s.
fn typical_fade(twilight: Twilight) -> Fade {
  Fade { span: 10s, change: 0.035 * direction(twilight) }
}

// Noise can make the sky seem to stand still or turn back, which would keep the cameras waiting for
// ever. So it's taken to halve, or double, at least once an hour.
const gentlest_slope = 2.0.ln() / 3600.0

// Below this brightness, rounding to whole counts hides the fading.
const least_precise_counts = 20

// Below this one, it can put the light out by more than a twentieth, which is too much to plan by.
const least_reliable_counts = 10

// Enough for an exposure that lasts long after the light has gone.
const settling_rounds = 20

// The change in the logarithm of the light between two pictures through the same filter. That
// doesn't depend on how well the filter's sensitivity was stated.
type Fade { span: Duration, change: F64 }

fn Fade.slope(self, twilight: Twilight) -> F64 {
  direction(twilight) * max(direction(twilight) * @change / @span.float_seconds(), gentlest_slope)
}

// The time that a long exposure stands for depends on the slope that's being measured, so the two
// are worked out in turn until they settle.
fn Fade.between(earlier: Reading, later: Reading, twilight: Twilight) -> Fade {
  var fade = typical_fade(twilight)
  for _ in 0..settling_rounds {
    slope = fade.slope(twilight)
    span = later.light(slope).time - earlier.light(slope).time
    fade = Fade { span, change: later.log_rate - earlier.log_rate }
  }

  fade
}

type RecentFades {
  fades: Deque<Fade>,
  span: Duration,
  change: F64,
  measured: Duration = 0s,  // The span of all the run's fades, apart from the typical one.
}

fn RecentFades.new(twilight: Twilight) -> RecentFades {
  typical = typical_fade(twilight)
  var fades = Deque<Fade>()
  fades.push_back(typical)
  RecentFades { fades, span: typical.span, change: typical.change }
}

fn RecentFades.add(edit self, fade: Fade) {
  @measured += fade.span
  @fades.push_back(fade)
  @span += fade.span
  @change += fade.change
  while @fades.first() is some(oldest) and @span - oldest.span >= memory {
    @span -= oldest.span
    @change -= oldest.change
    _ = @fades.pop_front()
  }
}

fn RecentFades.slope(self, twilight: Twilight) -> F64 {
  slope = Fade { span: @span, change: @change }.slope(twilight)
  typical = typical_fade(twilight).slope(twilight)
  if @measured < least_trusted_span and slope.abs() > typical.abs() { typical } else { slope }
}

type Quality =
  | black
  | dim(spread: F64)  // The light's logarithm may be lower than the reading's by this much.
  | faint
  | precise
  | saturated  // The reading is the least light that would fill the sensor.

fn Quality.is_reliable(self) -> Bool { self is :faint | :precise }

// What one picture says about the light on its sensor.
type Reading {
  filter: Size,
  start: Duration,
  exposure: Duration,
  log_rate: F64,  // The mean over the exposure.
  quality: Quality,
}

fn Reading.new(filter: Size, picture: Picture) -> Reading {
  // A black or a dim picture stands for the most light that would be rounded to its brightness, so
  // that no filter is given up too soon.
  shown = F64(picture.brightness)
  (counts, quality) = match picture.brightness {
    0 => (0.5, Quality.black)
    dim if dim < least_reliable_counts =>
      (shown + 0.5, Quality.dim(((shown + 0.5) / (shown - 0.5)).ln()))
    faint if faint < least_precise_counts => (shown, Quality.faint)
    precise if precise < saturation => (shown, Quality.precise)
    else => (shown, Quality.saturated)
  }

  log_rate = (counts / picture.exposure.float_seconds()).ln()
  Reading { filter, start: picture.start, exposure: picture.exposure, log_rate, quality }
}

fn Reading.light(self, slope: F64) -> Light { Light.from_mean(@log_rate, @start, @exposure, slope) }

// Corrects an estimate from another filter by what this picture shows. Returns none if the picture
// shows that it's wrong, but not by how much.
fn Reading.correct(self, estimate: Light) -> Light? {
  own = @light(estimate.slope)
  estimated = estimate.log_rate_at(own.time)
  match @quality {
    :faint | :precise => own
    :dim(spread) => Light { ..own, log_rate: estimated.clamp(@log_rate - spread, @log_rate) }
    :black if estimated <= @log_rate => estimate
    :saturated if estimated.exp() * @exposure.float_seconds() >= F64(saturation) => estimate
    :black | :saturated => none
  }
}

type CameraReadings {
  camera: Camera,
  latest: List<Reading?>,      // One for each filter.
  baselines: List<Reading?>,   // What each filter's next reading is compared with, for the fading.
  reference: Reading? = none,  // The latest that's reliable, or else that isn't saturated.
}

fn CameraReadings.add(edit self, reading: Reading, twilight: Twilight) {
  @latest[reading.filter] = reading
  if reading.quality is :saturated {
    if not measures_across_saturation(twilight) { @baselines[reading.filter] = none }
    return
  }

  @baselines[reading.filter] = reading
  has_reliable = @reference is some(held) and held.quality.is_reliable()
  if reading.quality.is_reliable() or not has_reliable { @reference = reading }
}

// Estimates a filter's reading from another's, by their stated sensitivities.
fn CameraReadings.estimate(self, filter: Size) -> Reading? {
  other = try @reference
  gain = @camera.filters[filter].sensitivity.ln() - @camera.filters[other.filter].sensitivity.ln()
  Reading { ..other, filter, log_rate: other.log_rate + gain }
}

// What's expected of one filter's light. The two only differ after a saturated picture at dawn.
pub data Prediction {
  light: Light,           // This decides when the filter is usable.
  exposure_light: Light,  // This decides how long its next exposure is.
}

fn Prediction.of(light: Light) -> Prediction { Prediction { light, exposure_light: light } }

pub type Forecast { twilight: Twilight, cameras: List<CameraReadings>, recent: RecentFades }

pub fn Forecast.new(cameras: [Camera], twilight: Twilight) -> Forecast {
  Forecast {
    twilight,
    cameras: cameras.map(camera => CameraReadings {
      camera,
      latest: List.filled(camera.filters.size, none),
      baselines: List.filled(camera.filters.size, none),
    }),
    recent: RecentFades(twilight),
  }
}

fn Forecast.slope(self) -> F64 { @recent.slope(@twilight) }

// Learns from a picture, whether or not it was accepted.
pub fn Forecast.observe(edit self, camera: Size, filter: Size, picture: Picture) {
  reading = Reading(filter, picture)
  if @ignores(camera, reading) { return }
  if @cameras[camera].baselines[filter] is some(earlier)
      and earlier.quality is :precise
      and reading.quality is :precise {
    @recent.add(Fade.between(earlier, reading, @twilight))
  }

  @cameras[camera].add(reading, @twilight)
}

// A black picture only sets a ceiling. If each test of a dark dawn raised the forecast to that, a
// long exposure could follow each one, and hold up the mount for nothing.
fn Forecast.ignores(self, camera: Size, reading: Reading) -> Bool {
  @twilight is :dawn
    and reading.quality is :black
    and @predict(camera, reading.filter) is some(expected)
    and reading.correct(expected.light) is not none
}

// Whether the filter's light comes from a picture of its own, and isn't an estimate.
pub fn Forecast.is_measured(self, camera: Size, filter: Size) -> Bool {
  @cameras[camera].latest[filter] is some(reading) and reading.quality is not :saturated
}

// Returns none if the camera's pictures say nothing about this filter yet. The light may be only a
// bound or a guess, which will do for choosing the next try but not for planning ahead.
pub fn Forecast.predict(self, camera: Size, filter: Size) -> Prediction? {
  claim if @is_measured(camera, filter) {
    result is some(predicted) and identical(predicted.exposure_light, predicted.light)
  }

  readings = @cameras[camera]
  slope = @slope()
  reading =
    readings.latest[filter] else return Prediction.of((try readings.estimate(filter)).light(slope))

  if reading.quality is :saturated {
    return readings.predict_after_saturation(reading, slope, @twilight)
  }

  Prediction.of(reading.light(slope))
}

// Returns the filter's light if it's known well enough to plan by.
pub fn Forecast.reliable_light(self, camera: Size, filter: Size) -> Light? {
  readings = @cameras[camera]
  estimate = try readings.estimate(filter)
  if not estimate.quality.is_reliable() { return none }
  estimated = estimate.light(@slope())
  own = readings.latest[filter] else return estimated
  own.correct(estimated)
}
