import ./control
import ./devices { Devices }
import ./light { Light, Window }
import ./planner { Planner }
import ./record { no_record }
import ./samples {
  at_sunset, camera, from_first_step, longest_useful, picture, setup_of, steady_light,
}
import ./setup { Counts, ExposureRange, Positive, Setup, Simulation }
import ./simulator { Sensors, Simulator, sky_light }
import ./sky_clock { SkyClock }

// An evening on which each camera watched the sky fade through its first filter.
fn watched(setup: Setup) -> RunState {
  var evening = at_sunset(setup)
  for start in [5m, 8m, 11m, 14m] {
    for index, each in setup.cameras {
      if evening.tallies[index][0].missing() == 0 { continue }
      counts = each.filters[0].sensitivity * sky_light(setup.simulation, start, 1s)
      _ = evening.judge(index, 0, picture(start, counts.to_int_clamped(0, 65_535)))
    }
  }

  evening
}

test "dawn begins with the most sensitive filter, and its pictures would be in range" {
  setup = setup_of([camera("a", [1.0, 4.0, 0.5]), camera("b", [0.7, 2.0])])
  planned = plan(watched(setup))
  starts = planned[0].map(remainder => remainder.shots[0].start)
  expect starts[1] < starts[0] < starts[2] < 0s
  for index, remainders in planned {
    for filter, remainder in remainders {
      expect remainder.shots.size == 3
      sensitivity = setup.cameras[index].filters[filter].sensitivity
      for shot in remainder.shots {
        expect 20_000.0
          <= sensitivity * sky_light(setup.simulation, -shot.end(), shot.exposure)
          <= 40_000.0
      }
    }
  }
}

test "pictures that don't fit before the sky is too bright are left unscheduled" {
  remainder = plan(watched(setup_of([camera("a", [1.0], 1000)])))[0][0]
  expect remainder.has_forecast() and 0 < remainder.unscheduled() < 1000
  expect remainder.shots.first()?.exposure == 20s and remainder.shots.last()?.exposure == 1s
}

test "pictures through one filter don't wait for a filter change" {
  slow_wheel = Camera { ..camera("a", [1.0]), filter_change: 1m }
  shots = plan(watched(setup_of([slow_wheel])))[0][0].shots
  expect shots.size == 3 and shots[1].start == shots[0].end() + slow_wheel.readout
}

test "a camera doesn't wait for another's slow readout" {
  quick = Camera { ..camera("quick", [1.0], 30), readout: 2s }
  slow = Camera { ..camera("slow", [1.0], 30), readout: 1m }
  expect plan(watched(setup_of([quick, slow])))[0][0].unscheduled() == 0
}

test "no time is made up from black or saturated pictures" {
  var evening = at_sunset(setup_of([camera("a", [1.0, 2.0]), camera("b", [1.0])]))
  _ = evening.judge(0, 0, picture(0s, each(0, 65_535)))
  for remainders in plan(evening) {
    expect remainders.all(
      remainder => not remainder.has_forecast() and remainder.unscheduled() == 3
    )
  }
}

test "no time is made up for a filter that saturated when its estimate said it wouldn't" {
  var evening = at_sunset(setup_of([camera("a", [1.0, 1.1])]))
  _ = evening.judge(0, 0, picture(0s, 25_000))
  _ = evening.judge(0, 1, picture(10s, 65_535))
  remainders = plan(evening)[0]
  expect remainders.map(remainder => remainder.has_forecast()) == [true, false]
  expect remainders.map(remainder => remainder.unscheduled()) == [0, 3]
}

test "no time is made up for a filter that was black when its estimate said it wouldn't be" {
  var evening = at_sunset(setup_of([camera("a", [1.0, 0.9])]))
  _ = evening.judge(0, 0, picture(0s, 25_000))
  _ = evening.judge(0, 1, picture(10s, 0))
  expect plan(evening)[0].map(remainder => remainder.has_forecast()) == [true, false]
}

// When the mount has to be still: from the first shutter's opening to the last one's closing.
fn pointings(planned: [List<Remainder>]) -> List<Window> {
  shots = planned.flat_map(remainders => remainders.flat_map(remainder => remainder.shots))
  var found = List<Window>()
  for shot in shots.sorted_by(shot => shot.start) {
    if edit found.last() is some(latest) and shot.start < latest.closes {
      latest.closes = max(latest.closes, shot.end())
    } else {
      found.push(Window { opens: shot.start, closes: shot.end() })
    }
  }

  found
}

// The plan accounts for the missing pictures, and the devices could follow it.
fn expect_workable(evening: RunState) {
  setup = evening.setup
  planned = plan(evening)
  stops = pointings(planned)
  for next in 1..stops.size {
    expect stops[next].opens - stops[next - 1].closes >= setup.mount_move
  }

  var timetable = List<(Int, Int, Shot)>()
  for index, remainders in planned {
    for filter, remainder in remainders {
      expect evening.tallies[index][filter].accepted.size
          + remainder.shots.size
          + remainder.unscheduled()
        == setup.cameras[index].filters[filter].pictures
      for shot in remainder.shots { timetable.push((index, filter, shot)) }
    }
  }

  timetable.sort_by(((_, _, shot)) => shot.start)
  for position, (index, filter, shot) in timetable {
    used = setup.cameras[index]
    expect used.exposure.min <= shot.exposure <= used.exposure.max and shot.end() <= 0s
    for (earlier_index, earlier_filter, earlier) in timetable[..position] {
      if index != earlier_index { continue }
      gap = shot.start - earlier.end()
      expect gap >= used.readout and (filter == earlier_filter or gap >= used.filter_change)
      expect stops.any(stop => earlier.start < stop.opens <= shot.start)
    }
  }
}

// The brightness of a picture at dawn, worked out from the evening's forecast without light.stet.
fn mirrored_counts(dusk: Light, start: Duration, exposure: Duration) -> F64 {
  rates = [start, start + exposure].map(
    time => (dusk.log_rate + dusk.slope * (-time - dusk.time).float_seconds()).exp()
  )
  (rates[1] - rates[0]) / -dusk.slope
}

fn RunState.dusk(self, index: Size, filter: Size) -> Light {
  @forecast.reliable_light(index, filter) else panic("a filter with a forecast has a light")
}

// Each picture is predicted to count, to within the microsecond that exposures are rounded to.
fn expect_in_range(evening: RunState) {
  allowed = evening.setup.brightness
  for index, remainders in plan(evening) {
    for filter, remainder in remainders {
      for shot in remainder.shots {
        dusk = evening.dusk(index, filter)
        expect mirrored_counts(dusk, shot.start, shot.exposure + 1us).round() >= F64(allowed.min)
        expect mirrored_counts(dusk, shot.start, shot.exposure - 1us).round() <= F64(allowed.max)
      }
    }
  }
}

// No picture is planned while a brighter filter, which dawn will saturate sooner, could take one.
fn expect_brightest_first(evening: RunState) {
  allowed = evening.setup.brightness
  spare = F64(allowed.max - allowed.min) / 10.0 + 0.5
  for index, remainders in plan(evening) {
    limits = from_first_step(evening.setup.cameras[index])
    for filter, remainder in remainders {
      for shot in remainder.shots {
        chosen = mirrored_counts(evening.dusk(index, filter), shot.start, limits.min)
        for other, rival in remainders {
          taken = rival.shots.count(earlier => earlier.start < shot.start)
          if not rival.has_forecast() or taken == rival.missing { continue }
          dusk = evening.dusk(index, other)
          shortest = mirrored_counts(dusk, shot.start, limits.min)
          longest = mirrored_counts(dusk, shot.start, longest_useful(dusk, limits))
          if shortest < F64(allowed.max) - spare and longest > F64(allowed.min) + spare {
            expect chosen.round() + 1.0 >= shortest
          }
        }
      }
    }
  }
}

// While a filter is usable and needs pictures that would end by sunrise, its camera only waits for
// its own readout and wheel, or for the mount to reach a pointing that the camera hasn't had.
fn expect_no_idling(evening: RunState) {
  setup = evening.setup
  planned = plan(evening)
  stops = pointings(planned)
  for index, remainders in planned {
    used = setup.cameras[index]
    shots = remainders.flat_map(remainder => remainder.shots)
    for filter, remainder in remainders {
      expect remainder.has_forecast()
        == (evening.forecast.reliable_light(index, filter) is not none)
      if not remainder.has_forecast() or remainder.missing == 0 { continue }

      var busy = List<(Duration, Duration)>()
      for shot in shots {
        change = if remainder.shots.has(shot) { 0s } else { used.filter_change }
        busy.push((shot.start, shot.end() + max(used.readout, change)))
      }

      for stop in stops {
        from = shots.first_where(shot => stop.opens <= shot.start < stop.closes)?.start
        busy.push((from else stop.closes, stop.closes + setup.mount_move))
      }

      light = evening.dusk(index, filter).mirrored()
      window = light.window(setup.brightness, samples.unstepped(from_first_step(used)))
      var free = window.opens
      for (from, until) in busy.sorted() {
        if from <= free { free = max(free, until) }
      }

      last_start = remainder.shots.last()?.start else window.opens
      needed_until = if remainder.unscheduled() > 0 { window.closes } else { last_start }
      is_too_late = free + light.exposure_for(free, setup.brightness, used) > 0s
      expect free > needed_until or (remainder.unscheduled() > 0 and is_too_late)
    }
  }
}

fn expect_useful_exposures(evening: RunState) {
  for index, remainders in plan(evening) {
    limits = from_first_step(evening.setup.cameras[index])
    for filter, remainder in remainders {
      for shot in remainder.shots {
        expect shot.exposure <= longest_useful(evening.dusk(index, filter), limits)
      }
    }
  }
}

fn expect_good_plan(evening: RunState) {
  expect_useful_exposures(evening)
  expect_workable(evening)
  expect_in_range(evening)
  expect_brightest_first(evening)
  expect_no_idling(evening)
}

test "any plan keeps the rules, when only one filter of each camera was watched" (
  sample: samples.SetupSample,
) {
  expect_good_plan(watched(sample.setup()))
}

test "any plan keeps the rules, after a whole evening or an interrupted one" (
  sample: samples.SetupSample,
  limit: samples.Level,
) {
  expect_good_plan(samples.after_run(sample.setup(), limit))
}

// One camera's sensor under a sky that fades at a steady rate, as the plan supposes. The
// simulator's sky fades ever faster, and can put a planned picture out of range (see README.md).
shared type SteadySky { simulation: Simulation, filter: Size = 0, charge: F64 = 0.0 }

// The stated sensitivities are all 1, so the plan has to go by the pictures.
const true_sensitivities = [1.0, 2.5, 0.4]

fn steady_counts(simulation: Simulation, filter: Size, start: Duration, exposure: Duration) -> F64 {
  true_sensitivities[filter] * steady_light(simulation, start, exposure)
}

SteadySky is Sensors {
  fn set_filter(edit self, _camera: Size, filter: Size) { @filter = filter }

  fn collect(edit self, _camera: Size, start: Duration, exposure: Duration) {
    @charge = steady_counts(@simulation, @filter, start, exposure)
  }

  fn measure(edit self, _camera: Size) -> Counts { @charge.round().to_int_clamped(0, 65_535) }
}

test "if the sky really fades at a steady rate, every picture at dawn is in range" {
  simulation = Simulation { sky: each(9000.0, 200_000.0), halving_time: each(90s, 200s, 10m) }
  setup = Setup { ..setup_of([camera("a", [1.0, 1.0, 1.0], 500)]), simulation }
  clock = SkyClock.start(1)
  evening = with Sensors = SteadySky { simulation }, Devices = Simulator { setup, clock } {
    control.run(setup, clock, no_record).run
  }

  for filter, remainder in plan(evening)[0] {
    // Under the dimmer sky, the most sensitive filter keeps its priority until sunrise.
    expect remainder.shots.is_empty() == (simulation.sky == 9000.0 and filter != 1)
    for shot in remainder.shots {
      expect 20_000.0 <= steady_counts(simulation, filter, -shot.end(), shot.exposure) <= 40_000.0
    }
  }
}

test "after a very long exposure, the pictures at dawn are still in range" {
  patient = Camera { ..camera("a", [0.003]), exposure: ExposureRange { min: 1s, max: 1h } }
  var evening = at_sunset(setup_of([patient]))
  evening.photograph(0, 5s, 1s)
  evening.photograph(0, 14s, 1h)
  expect plan(evening)[0][0].shots.size == 2
  expect_really_in_range(evening)
}

// A camera whose tests of the sky last a millisecond, so that a dim filter gets a count or none.
fn quick_setup(sensitivities: [Positive]) -> Setup {
  setup_of([
    Camera { ..camera("a", sensitivities), exposure: ExposureRange { min: 1ms, max: 20s } },
  ])
}

// These pictures' times, and their sky's, count from this long after sunset. So dawn has time for
// the dimmest of their filters.
const late = 2h

// Judges what the first camera would see of a steady sky, if its stated sensitivities were true.
fn RunState.photograph(edit self, filter: Size, start: Duration, exposure: Duration) {
  brightness = @true_counts(filter, start, exposure).round().to_int_clamped(0, 65_535)
  _ = @judge(0, filter, picture(late + start, brightness, exposure))
}

fn RunState.true_counts(self, filter: Size, start: Duration, exposure: Duration) -> F64 {
  sensitivity = @setup.cameras[0].filters[filter].sensitivity
  sensitivity * steady_light(@setup.simulation, start, exposure)
}

fn expect_really_in_range(evening: RunState) {
  for filter, remainder in plan(evening)[0] {
    for shot in remainder.shots {
      expect 20_000.0 <= evening.true_counts(filter, -shot.end() - late, shot.exposure) <= 40_000.0
    }
  }
}

test "a picture of one count doesn't put dawn's pictures out of range" {
  var evening = at_sunset(quick_setup([0.018, 1.0]))
  evening.photograph(0, 5s, 1ms)
  evening.photograph(1, 18s, 1s)
  expect plan(evening)[0][0].shots.size == 3
  expect_really_in_range(evening)
}

test "a picture of one count doesn't end the evening for a filter that's still usable" {
  var evening = at_sunset(quick_setup([0.049]))
  evening.photograph(0, 5s, 1ms)
  expect evening.true_counts(0, 13s, 20s) > 27_000.0
  expect Planner(evening).next_step(0, late + 13s, 0)?.action == :expose(20s)
}

test "a filter whose picture was black is planned from another filter's" {
  var evening = at_sunset(quick_setup([0.01, 1.0]))
  evening.photograph(0, 5s, 1ms)
  evening.photograph(1, 18s, 1s)
  expect plan(evening)[0][0].shots.size == 3
  expect_really_in_range(evening)
}

test "a filter whose picture was saturated, as another filter's foretold, is planned from that" {
  var evening = at_sunset(quick_setup([0.2, 1.0]))
  evening.photograph(1, 5s, 1s)
  evening.photograph(0, 18s, 20s)
  expect plan(evening)[0][0].shots.size == 3
  expect_really_in_range(evening)
}

// One filter, and the picture that was taken through it, if any. They range from black to
// saturated.
data Glimpse { dimness: u8, exposure: samples.Level, start: u8 }
type Glimpses = List<Glimpse> where 1 <= it.size <= 4

// One picture for each filter can't measure the fading, so this sky fades at the typical rate.
const typical_halving = 198.042s

fn glimpsed(glimpses: [Glimpse]) -> RunState {
  sensitivities = glimpses.map(glimpse => Positive(0.5.pow(F64(glimpse.dimness) / 20.0)))
  simulation = Simulation { sky: 30_000.0, halving_time: typical_halving }
  var evening = at_sunset(Setup { ..quick_setup(sensitivities), simulation })
  for filter, glimpse in glimpses {
    if [some(1ms), 30ms, 20s, none][glimpse.exposure] is some(exposure) {
      evening.photograph(filter, Int(glimpse.start) * 1s, exposure)
    }
  }

  evening
}

test "whatever pictures a plan rests on, its own pictures really are in range" (
  glimpses: Glimpses,
) {
  expect_really_in_range(glimpsed(glimpses))
}

test "if the stated sensitivities are true, one good picture gives each filter its light" (
  glimpses: Glimpses,
) {
  var evening = glimpsed([Glimpse { dimness: 0, exposure: 3, start: 0 }] + glimpses)
  evening.photograph(0, 5m, 3s)
  expect plan(evening)[0].all(remainder => remainder.has_forecast())
  expect_really_in_range(evening)
}

test "whatever its pictures, a camera doesn't finish while a filter really is usable" (
  glimpses: Glimpses,
) {
  evening = glimpsed(glimpses)
  for filter in 0..glimpses.size {
    for now in 0..180 {
      // A filter is usable down to 22,000, and a faint picture may be out by a twentieth.
      if evening.true_counts(filter, now * 10s, 20s) < 23_200.0 { break }
      expect Planner(evening).next_step(0, late + now * 10s, filter) is not none
    }
  }
}

test "a plan with a step runs from the last whole step to the first" {
  shots =
    plan(watched(setup_of([Camera { ..camera("a", [1.0], 1000), exposure_step: 3s }])))[0][0].shots
  var lengths = shots.map(shot => shot.exposure)
  lengths.dedup()
  expect lengths == [18s, 15s, 12s, 9s, 6s, 3s]
  for next in 1..shots.size { expect shots[next].start == shots[next - 1].end() + 8s }
}

test "a camera whose first step is over the useful limit is planned with just that" {
  shortest = each(1s, 2m)
  var evening = at_sunset(setup_of([samples.stepped(2m, [0.01], shortest, 1h)]))
  evening.photograph(0, 0s, 1s)
  remainder = plan(evening)[0][0]
  expect remainder.has_forecast() and not remainder.shots.is_empty()
  expect remainder.shots.all(shot => shot.exposure == 2m)
}

test "with steps, any plan has only whole steps, and keeps every rule but the brightness range" (
  sample: samples.SteppedSample,
  limit: samples.Level,
) {
  setup = sample.setup()
  for evening in [watched(setup), samples.after_run(setup, limit)] {
    expect_useful_exposures(evening)
    expect_workable(evening)
    expect_brightest_first(evening)
    expect_no_idling(evening)
    for index, remainders in plan(evening) {
      shots = remainders.flat_map(remainder => remainder.shots)
      expect shots.all(shot => samples.suits(shot.exposure, setup.cameras[index]))
    }
  }
}
