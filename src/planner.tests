import ./light { Light }
import ./record { no_record }
import ./samples { picture }
import ./setup { Camera, Cameras, Counts, ExposureRange }
import ./twilight { Twilight }

// The least sensitive filter is in the middle, so that neither order of the list is right by luck.
fn new_evening(cameras: Cameras = [samples.camera("a", [2.0, 1.0, 4.0], 2)]) -> Planner {
  Planner(samples.at_sunset(samples.setup_of(cameras)))
}

test "the evening begins with a short test through the least sensitive filter" {
  expect new_evening().next_step(0, 0s, none) == Step { filter: 1, action: :test_sky(1s) }
}

test "a camera tests the sky each minute while it's too bright" {
  var evening = new_evening()
  _ = evening.judge(0, 1, picture(0s, 65_535))
  expect evening.next_step(0, 9s, none) == Step { filter: 1, action: :wait_until(1m) }
  expect evening.next_step(0, 1m, none) == Step { filter: 1, action: :test_sky(1s) }
}

test "a wait ends as soon as a filter becomes usable" {
  var evening = new_evening()
  _ = evening.judge(0, 1, picture(0s, 42_000))
  some(:wait_until(time)) = evening.next_step(0, 9s, none)?.action else panic("it should wait")
  expect 28s < time < 29s
  expect evening.next_step(0, time, none) == Step { filter: 1, action: :expose(1s) }
}

test "the filter that will run out of light first is used until it has its pictures" {
  var evening = new_evening()
  _ = evening.judge(0, 1, picture(0s, 5000))
  expect evening.next_step(0, 0s, none) is some(Step { filter: 1, action: :expose(exposure) })
    and 6s < exposure < 6.1s

  _ = evening.judge(0, 0, picture(10s, 3000))  // This filter turns out to be dimmer than stated.
  expect evening.next_step(0, 20s, none)?.filter == 0
}

test "the next filter is chosen while the last picture of this one is being read out" {
  var evening = new_evening()
  _ = evening.judge(0, 1, picture(0s, 20_000))
  expect evening.next_step(0, 30s, 1)?.filter == 1
  expect evening.filter_after_readout(0, 22s, Step { filter: 1, action: :expose(1s) }) == 0
  expect evening.filter_after_readout(0, 22s, Step { filter: 1, action: :test_sky(1s) }) == 1
}

test "the wheel doesn't turn to a filter that would be out of light when it got there" {
  var evening = new_evening()
  _ = evening.judge(0, 1, picture(0s, 5000))
  closes = evening.chance(0, 1)?.window.closes else panic("the filter has been measured")
  expect evening.next_step(0, closes - 5s, 2)?.filter == 1
  expect evening.next_step(0, closes - 4s, 2)?.filter == 0
  expect evening.next_step(0, closes, 1)?.filter == 1
}

test "each filter is tested before it's given up" {
  var evening = new_evening()
  for filter in [1, 0, 2] {
    expect evening.next_step(0, 0s, none) == Step { filter, action: :test_sky(1s) }
    _ = evening.judge(0, filter, picture(0s, 10))
  }

  expect evening.next_step(0, 0s, none) is none
}

test "a camera that needs no pictures does nothing" {
  expect new_evening([samples.camera("a", [1.0], 0)]).next_step(0, 0s, none) is none
}

test "of two filters that run out of light together, the one listed first goes first" {
  var evening = new_evening([samples.camera("a", [4.0, 1.0, 1.0])])
  _ = evening.judge(0, 0, picture(0s, 20_000))
  expect evening.chance(0, 1)?.window == evening.chance(0, 2)?.window
  expect evening.next_step(0, 9s, each(0, 1, 2))?.filter == 1
}

test "during a readout, the wheel isn't sent to a filter that it would reach too late" {
  slow_wheel = Camera { ..samples.camera("a", [2.0, 1.0, 4.0]), filter_change: 30s }
  var evening = new_evening([slow_wheel])
  _ = evening.judge(0, 1, picture(0s, 5000))
  closes = evening.chance(0, 1)?.window.closes else panic("the filter has been measured")
  expect evening.filter_after_readout(0, closes - 30s, Step { filter: 2, action: :expose(1s) }) == 1
  expect evening.filter_after_readout(0, closes - 29s, Step { filter: 2, action: :expose(1s) }) == 0

  // The filter that's in place only has to last until the readout has ended.
  expect evening.filter_after_readout(0, closes - 8s, Step { filter: 1, action: :expose(1s) }) == 1
  expect evening.filter_after_readout(0, closes - 7s, Step { filter: 1, action: :expose(1s) }) == 0
}

test "each camera tests the sky a minute after its own latest picture" {
  var evening = new_evening([samples.camera("a", [1.0]), samples.camera("b", [1.0])])
  for camera, start in [0s, 20s] { _ = evening.judge(camera, 0, picture(start, 65_535)) }

  expect evening.next_step(0, 30s, 0)?.action == :wait_until(60s)
  expect evening.next_step(1, 30s, 0)?.action == :wait_until(80s)
}

test "the useful limit follows the fading, as any camera measures it" {
  exposure = ExposureRange { min: 1s, max: 1h }
  patient = Camera { ..samples.camera("patient", [1.0]), exposure }
  var evening = new_evening([patient, samples.camera("other", [1.0])])
  _ = evening.judge(0, 0, picture(0s, 300))
  expect evening.next_step(0, 0s, 0)?.action == :expose(99.021026s)

  // The light now halves in 10 minutes, and then in 100 seconds.
  _ = evening.judge(1, 0, picture(0s, 16_000))
  _ = evening.judge(1, 0, picture(10m, 8000))
  expect evening.next_step(0, 16m, 0)?.action == :expose(300s)
  _ = evening.judge(1, 0, picture(1000s, 500))
  expect evening.next_step(0, 0s, 0) is none
}

// The brightness of a picture, worked out from the forecast without light.stet.
fn predicted_counts(light: Light, start: Duration, exposure: Duration) -> F64 {
  rate = (light.log_rate + light.slope * (start - light.time).float_seconds()).exp()
  rate * (light.slope * exposure.float_seconds()).expm1() / light.slope
}

fn expect_used_while_usable(evening: RunState) {
  planner = Planner(evening)
  allowed = evening.setup.brightness
  spare = F64(allowed.max - allowed.min) / 10.0
  (darkest, brightest) = (F64(allowed.min) + spare, F64(allowed.max) - spare)
  for index, camera in evening.setup.cameras {
    limits = samples.from_first_step(camera)
    for filter, tally in evening.tallies[index] {
      light = evening.forecast.predict(index, filter)?.light else continue
      longest = samples.longest_useful(light, limits)
      for tick in 0..60 {
        now = tick * 30s
        step = planner.next_step(index, now, filter)
        most = predicted_counts(light, now, longest)
        least = predicted_counts(light, now, limits.min)
        if tally.missing() > 0 and most > darkest + 0.5 and least < brightest - 0.5 {
          expect step?.action is some(:expose(_))
        }

        if step?.filter != filter { continue }
        if step?.action is some(:expose(exposure)) {
          expect exposure <= longest and most > darkest - 0.5
        }

        // A filter that's too dim by its own picture is neither waited for nor tested again.
        if evening.forecast.is_measured(index, filter) { expect most > darkest - 0.5 }
      }
    }
  }
}

test "whatever the forecast, a filter is used for as long as a useful exposure will do" (
  sample: samples.SetupSample,
  limit: samples.Level,
) {
  expect_used_while_usable(samples.after_run(sample.setup(), limit))
}

test "with steps too, a filter is used for as long as a useful exposure will do" (
  sample: samples.SteppedSample,
  limit: samples.Level,
) {
  expect_used_while_usable(samples.after_run(sample.setup(), limit))
}

// The most sensitive filter is in the middle.
fn new_dawn(camera: Camera = samples.camera("a", [2.0, 4.0, 1.0], 2)) -> Planner {
  Planner(RunState(samples.setup_of([camera]), no_record, :dawn))
}

test "dawn begins with a short test through the most sensitive filter, the first of a tie" {
  expect new_dawn().next_step(0, -10m, none) == Step { filter: 1, action: :test_sky(1s) }
  expect new_dawn(samples.camera("a", [1.0, 2.0, 2.0])).next_step(0, -10m, none)?.filter == 1
}

test "at dawn, a camera tests the sky each minute while it's too dark" {
  var dawn = new_dawn()
  _ = dawn.judge(0, 1, picture(-10m, each(0, 5, 500)))
  expect dawn.next_step(0, -10m + 9s, 1) == Step { filter: 1, action: :wait_until(-9m) }
  expect dawn.next_step(0, -9m, 1) == Step { filter: 1, action: :test_sky(1s) }
}

test "at dawn, the filter that the sky will get too bright for first goes first" {
  var dawn = new_dawn()
  _ = dawn.judge(0, 2, picture(-10m, 2000))
  expect dawn.next_step(0, -10m + 9s, 2) is some(Step { filter: 1, action: :expose(exposure) })
    and 3.6s < exposure < 3.7s
}

test "at dawn, each filter is tested before it's given up" {
  var dawn = new_dawn()
  brightness: Counts = each(65_535, 60_000)
  for filter in [1, 0, 2] {
    expect dawn.next_step(0, -10m, none)?.filter == filter
    _ = dawn.judge(0, filter, picture(-10m, if filter == 1 { brightness } else { 65_535 }))
  }

  expect dawn.next_step(0, -10m, none) is none
}

test "at dawn, a long exposure that saturates is followed by a shorter one" {
  var dawn = new_dawn(samples.camera("a", [1.0]))
  _ = dawn.judge(0, 0, picture(-10m, 65_535, 3s))
  expect dawn.next_step(0, -10m + 11s, 0)?.action is some(:expose(exposure)) and exposure < 1.4s
}

test "at dawn, a saturated picture is taken for four times the light, until one isn't saturated" {
  limits = ExposureRange { min: 1ms, max: 20s }
  var dawn = new_dawn(Camera { ..samples.camera("a", [1.0]), exposure: limits })
  var exposure = 1s
  for (brightness, aim) in [(65_535, 7500.0), (65_535, 7500.0), (9000, 30_000.0)] {
    _ = dawn.judge(0, 0, picture(-10m, brightness, exposure))
    some(:expose(next)) = dawn.next_step(0, -10m, 0)?.action else panic("the filter is usable")
    expect (F64(brightness) * next.float_seconds() / exposure.float_seconds()).is_near(aim, 20.0)
    exposure = next
  }
}

test "at dawn, no number of saturated pictures gives up a filter that a shorter one may suit" (
  extra_tenths: List<u8>,
) {
  var dawn = new_dawn(samples.camera("a", [1.0]))
  var now = -3h
  for extra in extra_tenths.first_items(200) {
    // If two seconds only just saturate, one second is in range.
    exposure = 2s + Int(extra) * 100ms
    _ = dawn.judge(0, 0, picture(now, 65_535, exposure))
    now += exposure + 8s
    expect dawn.next_step(0, now, 0)?.action is some(:expose(_))
  }
}

test "darkness never gives a filter up, however long ago it was seen" {
  var dawn = new_dawn(samples.camera("a", [1.0]))
  _ = dawn.judge(0, 0, picture(-3h, each(0, 5, 19_999)))
  expect dawn.next_step(0, -10m, 0) == Step { filter: 0, action: :test_sky(1s) }
}

test "a test of the sky may end at sunrise, but no later, and isn't waited for if it wouldn't" {
  var dawn = new_dawn()
  expect dawn.next_step(0, -1s, 1)?.action == :test_sky(1s)
  expect dawn.next_step(0, -1s + 1us, 1) is none
  expect dawn.next_step(0, -6s, none)?.action == :test_sky(1s)
  expect dawn.next_step(0, -6s + 1us, none) is none

  _ = dawn.judge(0, 1, picture(-61s, 0))
  expect dawn.next_step(0, -50s, 1)?.action == :wait_until(-1s)
  _ = dawn.judge(0, 1, picture(-60s, 0))
  expect dawn.next_step(0, -50s, 1) is none
}

test "a picture may end at sunrise, but isn't shortened or replaced by a test to do so" {
  var dawn = new_dawn(samples.camera("a", [1.0]))
  _ = dawn.judge(0, 0, picture(-100s, 1000))
  expect dawn.next_step(0, -20s, 0)?.action == :expose(20s)
  expect dawn.next_step(0, -20s + 1us, 0) is none
}

test "if the wheel would reach the most urgent filter too near sunrise, the one in place is used" {
  var dawn = new_dawn()
  _ = dawn.judge(0, 0, picture(-20s, 10_000))
  expect dawn.next_step(0, -7s, 0)?.filter == 1
  expect dawn.next_step(0, -6s, 0)?.filter == 0
  expect dawn.next_step(0, -2s, 0) is none
}

test "a camera with a step tests the sky with its first step, and waits until that will do" {
  var evening = new_evening([samples.stepped(2s, min: 1ms)])
  expect evening.next_step(0, 0s, 0)?.action == :test_sky(2s)
  _ = evening.judge(0, 0, picture(0s, 65_535, 2s))
  expect evening.next_step(0, 10s, 0)?.action == :wait_until(1m)

  // A saturated picture is never taken to have filled in less than the first step.
  expect evening.next_step(0, 160s, 0)?.action == :expose(2s)
}

test "at dawn, a filter that saturates in one step gives way to the next" {
  var dawn = new_dawn(samples.stepped(1s, [4.0, 1.0], min: 1ms))
  _ = dawn.judge(0, 0, picture(-10m, 65_535))
  expect dawn.next_step(0, -10m + 9s, 0) == Step { filter: 1, action: :test_sky(1s) }
}

test "a camera tests the sky with its first step, even if that's over the useful limit" {
  twilight = each(Twilight.all)
  (step, shortest, expected) = each<(Duration, Duration, Action?)>(
    (99.021026s, 1s, :test_sky(99.021026s)),
    (99.021027s, 1s, :test_sky(99.021027s)),
    (60s, 120s, :test_sky(120s)),
    (50s, 120s, :test_sky(150s)),
  )
  run = RunState(
    samples.setup_of([samples.stepped(step, min: shortest, max: 1h)]),
    no_record,
    twilight,
  )
  expect Planner(run).next_step(0, -10m, 0)?.action == expected
}

test "a camera goes on once the measured useful limit is under its first step" {
  coarse = samples.stepped(60s, max: 1h)
  var evening = new_evening([coarse, samples.camera("other", [1.0])])
  _ = evening.judge(0, 0, picture(0s, 39_000, 1m))
  expect evening.next_step(0, 1m, 0)?.action == :expose(1m)

  // The light halves in 115 seconds.
  _ = evening.judge(1, 0, picture(0s, 16_000))
  _ = evening.judge(1, 0, picture(1m, 10_750))
  expect evening.chance(0, 0) is some(chance) and chance.window.contains(1m)
  expect evening.run.forecast.predict(0, 0)?.light is some(light) and light.useful_limit() < 1m
  expect evening.next_step(0, 1m, 0)?.action == :expose(1m)
}

test "it's the rounded length that has to end by sunrise" {
  var dawn = new_dawn(samples.stepped(5s))
  expect dawn.next_step(0, -5s, 0)?.action == :test_sky(5s)
  expect dawn.next_step(0, -5s + 1us, 0) is none

  // Unrounded, these would take about 8.5 and 11.5 seconds.
  _ = dawn.judge(0, 0, picture(-20s, each(3400, 2500)))
  expect dawn.next_step(0, -10s, 0)?.action == :expose(10s)
  expect dawn.next_step(0, -10s + 1us, 0) is none
}
