import ./samples { unstepped }
import ./setup { ExposureRange }

const allowed = BrightnessRange { min: 20_000, max: 40_000 }
const plain = unstepped(ExposureRange { min: 1s, max: 30s })

// 38,000 counts per second at 100 s, halving every minute.
const dusk = Light { time: 100s, log_rate: 38_000.0.ln(), slope: 0.5.ln() / 60.0 }

// Adds up the light in many small slices. A time before zero is at dawn.
fn collected(start: Duration, exposure: Duration) -> F64 {
  slice = exposure.float_seconds() / 1000.0
  var counts = 0.0
  for index in 0..1000 {
    time = start.float_seconds() + slice * (F64(index) + 0.5)
    counts += slice * 38_000.0 * 0.5.pow((time.abs() - 100.0) / 60.0)
  }

  counts
}

test "at dusk, a filter is usable from its shortest exposure until its longest" {
  window = dusk.window(allowed, plain)
  expect collected(window.opens, 1s).is_near(38_000.0, 1.0)
  expect collected(window.closes, 30s).is_near(22_000.0, 1.0)
}

test "at dawn, a filter is usable from its longest exposure until its shortest" {
  window = dusk.mirrored().window(allowed, plain)
  expect collected(window.opens, 30s).is_near(22_000.0, 1.0)
  expect collected(window.closes, 1s).is_near(38_000.0, 1.0)
}

test "an exposure aims at the middle of the range" {
  start = each(150s, 250s, 390s)
  expect collected(start, dusk.best_exposure(start, allowed, plain)).is_near(30_000.0, 1.0)
  at_dawn = dusk.mirrored().best_exposure(-start, allowed, plain)
  expect collected(-start, at_dawn).is_near(30_000.0, 1.0)
}

test "an exposure stops at the camera's limits" {
  expect dusk.best_exposure(0s, allowed, plain) == 1s
  expect dusk.best_exposure(each(430s, 1000h), allowed, plain) == 30s
}

test "the useful limit is half of the halving time, at dusk and at dawn" {
  expect each(dusk, dusk.mirrored()).useful_limit() == 30s
}

test "a camera that can expose past the useful limit is planned as one that stops there" {
  light = each(dusk, dusk.mirrored())
  patient = unstepped(ExposureRange { min: 1s, max: each(30s + 1us, 24h) })
  expect light.window(allowed, patient) == light.window(allowed, plain)
  expect light.best_exposure(light.time * 5, allowed, patient) == 30s
}

test "a camera whose shortest exposure is past the useful limit uses just the shortest" {
  slow = unstepped(ExposureRange { min: 31s, max: 1h })
  expect dusk.best_exposure(each(0s, 1000h), allowed, slow) == 31s
  expect collected(dusk.window(allowed, slow).closes, 31s).is_near(22_000.0, 1.0)
}

test "the longest exposure that a setup allows doesn't overflow at dawn" {
  window = dusk.mirrored().window(allowed, unstepped(ExposureRange { min: 24h, max: 24h }))
  expect -25h < window.opens < -24h
}

test "an exposure of a few microseconds is rounded to the nearer one" {
  brief = unstepped(ExposureRange { min: 1us, max: 1s })
  (counts_per_microsecond, expected) =
    each((29_000.0, 1us), (21_000.0, 1us), (19_000.0, 2us), (13_000.0, 2us), (11_000.0, 3us))
  glare = Light { ..dusk, log_rate: (counts_per_microsecond * 1e6).ln() }
  expect glare.best_exposure(glare.time, allowed, brief) == expected
}

test "a rounded exposure is the nearest that's allowed, as found by trying every number of steps" (
  sample: samples.SteppedSample,
  tick: u8,
) {
  light = each(dusk, dusk.mirrored())
  start = light.time * Int(tick) / 50
  for camera in sample.setup().cameras {
    unrounded = light.best_exposure(start, allowed, unstepped(camera.exposure))
    step = camera.exposure_step else {
      expect light.exposure_for(start, allowed, camera) == unrounded
      continue
    }

    longest = samples.longest_useful(light, samples.from_first_step(camera))
    nearest = List
      .filled_by(longest / step, index => step * (index + 1))
      .filter(length => length >= camera.exposure.min)
      .min_by(length => ((length - unrounded).abs(), -length))
    expect nearest == light.exposure_for(start, allowed, camera)
  }
}
