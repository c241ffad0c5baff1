import ./samples
import ./setup { Counts, Simulation }

fn new_forecast() -> Forecast {
  Forecast([samples.camera("a", [1.0, 4.0]), samples.camera("b", [1.0])], :dusk)
}

// A picture that's halfway through its exposure at `time`.
fn seen(time: Duration, brightness: Counts, exposure: Duration = 1s) -> Picture {
  Picture { start: time - exposure / 2, exposure, pointing: 1, brightness }
}

fn Forecast.light(self, camera: Size, filter: Size) -> Light? { @predict(camera, filter)?.light }

fn Forecast.rate(self, camera: Size, filter: Size, time: Duration) -> Int? {
  (try @light(camera, filter)).log_rate_at(time).exp().round().to_int()
}

fn Forecast.is_reliable(self, camera: Size, filter: Size) -> Bool {
  @reliable_light(camera, filter) is not none
}

test "a camera has no forecast before its first picture" {
  var forecast = new_forecast()
  forecast.observe(1, 0, seen(0s, 1000))
  expect forecast.light(0, 0) is none
}

test "the fading that one camera measures is applied to the others" {
  var forecast = new_forecast()
  for minute in 0..=5 { forecast.observe(0, 0, seen(minute * 1m, 64_000 >> minute)) }
  forecast.observe(1, 0, seen(5m, 30_000))
  expect forecast.rate(0, 0, 6m) == 1000
  expect forecast.rate(1, 0, 7m) == 7500
}

test "only recent pictures set the rate of fading" {
  var forecast = new_forecast()
  for minute in 0..=9 {
    forecast.observe(0, 0, seen(minute * 1m, 41_000 - 1000 * minute))
  }

  for minute in 1..=5 {
    forecast.observe(0, 0, seen(9m + minute * 1m, 32_000 >> minute))
  }

  expect forecast.rate(0, 0, 15m) == 500
}

test "a filter's own picture overrules its stated sensitivity" {
  var forecast = new_forecast()
  forecast.observe(0, 0, seen(0s, 1000))
  expect forecast.rate(0, 1, 0s) == 4000 and not forecast.is_measured(0, 1)
  forecast.observe(0, 1, seen(10s, 9000))
  expect forecast.rate(0, 1, 10s) == 9000 and forecast.is_measured(0, 1)
  expect forecast.slope() == new_forecast().slope()
}

test "saturated and nearly black pictures don't measure the fading" {
  var forecast = new_forecast()
  brightness: Counts = each(0, 3, 65_535)
  for minute in 0..9 { forecast.observe(0, 0, seen(minute * 1m, brightness)) }
  expect forecast.slope() == new_forecast().slope()
}

test "a saturated picture gives way to a brighter estimate" {
  var forecast = new_forecast()
  exposure = each(1s, 2s, 4s)
  forecast.observe(0, 1, seen(0s, 65_535, exposure))
  expect forecast.light(0, 1)?.log_rate == 65_535.0.ln() and not forecast.is_measured(0, 1)
  expect forecast.light(0, 0) is none
  forecast.observe(0, 0, seen(0s, 10_000))
  expect forecast.light(0, 1)?.log_rate == 65_535.0.ln()

  // The estimate is 40,000 counts a second, which only the shortest picture rules out.
  expect forecast.is_reliable(0, 1) == (exposure > 1s)
  forecast.observe(0, 0, seen(0s, 50_000))
  expect forecast.rate(0, 1, 0s) == 200_000 and forecast.is_reliable(0, 1)
}

test "a sky that seems to brighten is still predicted to fade" {
  var forecast = new_forecast()
  forecast.observe(0, 0, seen(0s, 1000))
  forecast.observe(0, 0, seen(1m, 2000))
  expect forecast.rate(0, 0, 61m) == 1000
}

test "the fading isn't measured between a good picture and a saturated or nearly black one" {
  var forecast = new_forecast()
  poor: Counts = each(0, 19, 65_535)
  pictures = each([poor, 1000], [1000, poor])
  for minute, brightness in pictures { forecast.observe(0, 0, seen(minute * 1m, brightness)) }
  expect forecast.slope() == new_forecast().slope()
}

test "a faint picture is enough to plan by, for the other filters too" {
  var forecast = new_forecast()
  forecast.observe(0, 0, seen(0s, 10))
  expect forecast.rate(0, 1, 0s) == 40
  expect forecast.is_reliable(0, 0) and forecast.is_reliable(0, 1)
}

test "a dim picture isn't enough to plan by" {
  var forecast = new_forecast()
  forecast.observe(0, 0, seen(0s, each(1, 5, 9)))
  expect not forecast.is_reliable(0, 0) and not forecast.is_reliable(0, 1)
}

test "an estimate is held to what a dim picture allows" {
  (other, planned) = each((1000, 1500.0), (1600, 1600.0), (9000, 2500.0))
  var forecast = Forecast([samples.camera("a", [1.0, 1.0])], :dusk)
  forecast.observe(0, 1, seen(0s, other))
  forecast.observe(0, 0, seen(0s, 2, 1ms))
  expect forecast.reliable_light(0, 0)?.log_rate.exp().round() == planned
  expect forecast.rate(0, 0, 0s) == 2500
}

type Length = Int where 1 <= it <= 3600
type Halving = Int where 100 <= it <= 1800

test "two pictures of a steady sky give its light and its fading, however long their exposures" (
  first: Length,
  second: Length,
  halving: Halving,
) {
  sky = Simulation { sky: 1.0, halving_time: halving * 1s }

  // They're far enough apart for the typical fade to be forgotten.
  shots = [(0s, first * 1s), (first * 1s + memory, second * 1s)]
  light = shots.map(((start, exposure)) => samples.steady_light(sky, start, exposure))
  gain = 60_000.0 / max(light[0], light[1])
  if gain * min(light[0], light[1]) < 200.0 { return }  // Rounding would blur the answer.

  // Dawn has the same pictures in reverse.
  twilight = each(Twilight.all)
  var pictures = List<Picture>()
  for index, (dusk_start, exposure) in shots {
    start = if twilight is :dusk { dusk_start } else { -dusk_start - exposure }
    brightness = (gain * light[index]).round().to_int_clamped(0, 65_535)
    pictures.push(Picture { start, exposure, pointing: 1, brightness })
  }

  var forecast = Forecast([samples.camera("a", [1.0])], twilight)
  for picture in pictures.sorted_by(picture => picture.start) { forecast.observe(0, 0, picture) }

  predicted = forecast.light(0, 0) else panic("the filter has been measured")
  for (start, _) in shots {
    truth = gain * 0.5.pow(start.float_seconds() / F64(halving))
    time = if twilight is :dusk { start } else { -start }
    expect (predicted.log_rate_at(time).exp() / truth).is_near(1.0, 0.01)
  }
}

fn dawn_forecast() -> Forecast { Forecast([samples.camera("a", [1.0, 4.0])], :dawn) }

test "at dawn, the light is taken to double at the typical rate until that's measured" {
  var forecast = dawn_forecast()
  forecast.observe(0, 0, seen(-10m, 1000))
  expect forecast.rate(0, 0, -10m + 198.042s) == 2000
  expect forecast.light(0, 0)?.useful_limit() == 99.021026s
  for minute in 1..=5 {
    forecast.observe(0, 0, seen(-10m + minute * 1m, 1000 << minute))
  }

  expect forecast.rate(0, 0, -4m) == 64_000
  expect forecast.light(0, 1)?.useful_limit() == 30s
}

test "at dawn, a sky that seems to darken is still predicted to brighten" {
  var forecast = dawn_forecast()
  forecast.observe(0, 0, seen(-2h, 2000))
  forecast.observe(0, 0, seen(-119m, 1000))
  expect forecast.rate(0, 0, -59m) == 2000
}

test "at dawn, a saturated picture shows the least light that it could, whatever the estimate" {
  var forecast = dawn_forecast()
  forecast.observe(0, 0, seen(-10m, 50_000))
  forecast.observe(0, 1, seen(-10m, 65_535, 15s))
  expect forecast.light(0, 1)?.log_rate == (65_535.0 / 15.0).ln()
}

test "at dawn, a black picture can lower the forecast, but not raise it" {
  var forecast = dawn_forecast()
  forecast.observe(0, 0, seen(-10m, 0, 1ms))
  expect forecast.rate(0, 0, -10m) == 500
  forecast.observe(0, 0, seen(-10m, 0, 100ms))
  forecast.observe(0, each(0, 1), seen(-10m, 0, 1ms))
  expect forecast.rate(0, 0, -10m) == 5 and forecast.rate(0, 1, -10m) == 20
}

test "the change is measured across saturated pictures at dawn, but not at dusk" {
  twilight = each(Twilight.all)
  var forecast = Forecast([samples.camera("a", [1.0])], twilight)
  for (time, brightness) in [(-10m, 1000), (-8m, 65_535), (-6m, 65_535), (-5m, 32_000)] {
    forecast.observe(0, 0, seen(time, brightness))
  }

  expect forecast.light(0, 0)?.useful_limit() == if twilight is :dawn { 30s } else { 99.021026s }
}

// Two pictures through one filter, which noise may have given any brightness.
data NoisyPair { gap_tenths: u8, first: Counts, second: Counts }

test "whatever pictures show in under 30 seconds, the light changes no faster than is typical" (
  pairs: List<NoisyPair>,
  twilight: Twilight,
) {
  var forecast = Forecast(pairs.map(_ => samples.camera("a", [1.0])), twilight)
  var measured = 0s
  for camera, pair in pairs {
    gap = 1s + Int(pair.gap_tenths) * 100ms
    measured += gap
    if measured >= 30s { break }
    forecast.observe(camera, 0, seen(0s, pair.first))
    forecast.observe(camera, 0, seen(gap, pair.second))
    for watcher in 0..=camera {
      expect forecast.light(watcher, 0) is some(light) and light.useful_limit() >= 99.021026s
    }
  }
}

test "fast fading is believed once the cameras have measured 30 seconds between them" {
  var forecast = new_forecast()
  rest = each(10s - 1us, 10s)
  for camera, gap in [20s, rest] {
    forecast.observe(camera, 0, seen(0s, 2000))
    forecast.observe(camera, 0, seen(gap, 1000))
  }

  expect forecast.light(0, 0)?.useful_limit().seconds() == if rest == 10s { 9 } else { 99 }
}

test "slow fading is believed at once" {
  var forecast = new_forecast()
  for time in [0s, 10s] { forecast.observe(0, 0, seen(time, 2000)) }
  expect forecast.light(0, 0)?.useful_limit().seconds() == 198
}
