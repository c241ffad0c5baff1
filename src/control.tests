import sim
import ./dawn_plan
import ./record { no_record }
import ./report
import ./samples { camera, entry, setup_of }
import ./setup { BrightnessRange, Camera, ExposureRange, Filter, Positive, Simulation }
import ./simulator { SensorBank, Sensors, Simulator }
import ./witness { Frame, Observations, Seen, Witness, witnessed }

fn Outcome.missing(self) -> Int {
  @run.tallies.sum(tallies => tallies.sum(tally => tally.missing()))
}

const pair = setup_of([camera("a", [2.0, 0.3, 8.0]), camera("b", [4.0, 0.5])])

test "two cameras work at once, each from its dimmest filter to its brightest" {
  (outcome, seen) = witnessed(pair)
  expect outcome.missing() == 0 and not outcome.was_stopped and seen.under_way.is_empty()
  expect seen.overlaps.has((:exposing(0), :exposing(1)))
  expect seen.overlaps.has((:moving, :reading(0)))

  var order = seen.frames.filter(frame => frame.camera == 0).map(frame => frame.filter)
  order.dedup()
  expect order == [1, 0, 2]
}

test "every picture is taken, however bright the sky starts and however fast it fades" {
  simulation = Simulation {
    sky: each(30_000.0, 3_000_000.0),
    halving_time: each(60s, 200s, 10m),
    noise: 0.02,
    sensitivity_error: 0.3,
    seed: each(0..3),
  }

  expect witnessed(Setup { ..pair, simulation }).0.missing() == 0
}

test "pictures are taken until the light runs out, and no longer" {
  setup = setup_of([camera("a", [1.0], 1000)])
  (outcome, seen) = witnessed(setup)
  expect outcome.run.tallies[0][0].rejected == 0
  expect seen.frames.last() is some(frame) and frame.exposure == 20s
  expect 20_000.0 < simulator.sky_light(setup.simulation, outcome.end, 20s) < 22_500.0
}

test "on a sky that's already dark, each filter is tried once" {
  (outcome, seen) =
    witnessed(Setup { ..pair, simulation: Simulation { sky: 0.001, halving_time: 200s } })
  expect outcome.missing() == 15 and seen.frames.size == 5
}

test "the rules hold whatever order the tasks run in, and whichever call is lost or late" {
  _ = simulate(() => witnessed(setup_of([camera("a", [0.5, 1.0], 2), camera("b", [0.2], 2)])))
}

test "a filter change and a move cost no time while the camera reads out" {
  sim.set_max_delay(0ms)
  (_, seen) = witnessed(setup_of([camera("a", [0.8, 0.9, 1.0], 2)]))
  expect seen.frames.map(frame => frame.filter) == [0, 0, 1, 1, 2, 2]
  for index in 1..seen.frames.size {
    previous = seen.frames[index - 1]
    exposed = previous.start + previous.exposure.round_up(1ms)  // Timers count whole milliseconds.
    expect seen.frames[index].start == exposed + 8s
  }
}

test "the wheel turns back when the picture that it bet on is rejected" {
  setup = setup_of([camera("a", [1.0, 1.1, 1.2], 1)])
  misstated = Simulation { ..setup.simulation, sensitivity_error: 0.5, seed: 5 }
  (outcome, seen) = witnessed(Setup { ..setup, simulation: misstated })
  expect outcome.run.tallies[0].map(tally => tally.rejected) == [0, 1, 0]
  expect seen.turns == [0, 1, 2, 1, 2]
  expect outcome.missing() == 0
}

test "no picture is taken while a dimmer filter could take a good one" {
  setup = Setup {
    ..setup_of([camera("a", [2.0, 0.5, 1.0, 0.7], 6), camera("b", [3.0, 0.4, 0.8], 8)]),
    simulation: Simulation { sky: each(9000.0, 200_000.0), halving_time: each(90s, 200s) },
  }

  frames = witnessed(setup).1.frames
  for index, frame in frames {
    filters = setup.cameras[frame.camera].filters
    for other, filter in filters {
      taken = frames[..index].count(
        earlier => earlier.camera == frame.camera
          and earlier.filter == other
          and earlier.brightness is some(20_000..=40_000)
      )
      shortest = filter.sensitivity * simulator.sky_light(setup.simulation, frame.start, 1s)
      longest = filter.sensitivity * simulator.sky_light(setup.simulation, frame.start, 20s)
      if taken < filter.pictures and shortest < 36_000.0 and longest > 24_000.0 {
        expect filters[frame.filter].sensitivity <= filter.sensitivity
      }
    }
  }
}

test "any evening ends by itself, and keeps the rules" (sample: samples.SetupSample) {
  setup = sample.setup()
  (outcome, seen) = witnessed(setup)
  expect not outcome.was_stopped and seen.under_way.is_empty()
  for frame in seen.frames {
    limits = setup.cameras[frame.camera].exposure
    expect limits.min <= frame.exposure <= limits.max
  }
}

test "an evening that's interrupted stops at once, and keeps its pictures" {
  sim.set_max_delay(0ms)
  limit = each(1..60) * 2500ms
  (outcome, _) = tasks.limit_waits(limit, () => witnessed(pair))
  expect outcome.was_stopped and outcome.end == limit
}

test "among many filters that fade seconds apart, each turn of the wheel yields a picture" {
  sim.set_max_delay(0ms)
  crowd = List.filled_by(40, index => Positive(0.05 * 1.01.powi(index)))
  (outcome, seen) = witnessed(setup_of([camera("a", crowd)]))

  // The last filter is usable until about 3 minutes, and a picture takes 28 s.
  expect outcome.run.tallies[0].sum(tally => tally.accepted.size) == 7
  expect seen.turns.size <= seen.frames.size
}

test "a camera that has waited for the mount chooses its exposure afresh" {
  // The slow camera's picture holds the mount while the sky loses half its light.
  slow = Camera { ..camera("slow", [0.007], 1), exposure: ExposureRange { min: 200s, max: 200s } }
  (_, seen) = witnessed(setup_of([camera("quick", [0.5], 4), slow]))
  frames = seen.frames.filter(frame => frame.camera == 0)
  expect frames.size == 5 and frames[1].start - frames[0].start > 200s
  expect frames[1..].all(frame => frame.brightness is some(27_000..=33_000))
}

test "a filter that would need an hour is left for dawn, and the others get their pictures" {
  main = Camera {
    name: "main",
    exposure: ExposureRange { min: 1s, max: 1h },
    readout: 6s,
    filter_change: 4s,
    filters: [
      Filter { name: "Ha", pictures: 3, sensitivity: 0.005 },
      Filter { name: "R", pictures: 5, sensitivity: 0.7 },
      Filter { name: "L", pictures: 5, sensitivity: 3.0 },
    ],
  }

  simulation = Simulation { sky: 20_000.0, halving_time: 200s }
  evening = witnessed(Setup { ..setup_of([main]), simulation }).0.run
  expect evening.tallies[0].map(tally => tally.accepted.size) == [0, 5, 5]
  remainder = dawn_plan.plan(evening)[0][0]
  expect remainder.has_forecast() and remainder.unscheduled() == 3  // It's too dim until sunrise.
}

type LongestSeconds = Int where 20 <= it <= 86_400

test "however long a camera can expose, a dim filter doesn't cost the bright ones their pictures" (
  longest: LongestSeconds,
  dimness: u8,
  is_same_camera: Bool,
) {
  dim = Positive(0.1 * 0.5.pow(F64(dimness) / 30.0))
  wheels: List<List<Positive>> = if is_same_camera {
    [[1.0, 3.0, dim]]
  } else {
    [[1.0, 3.0], [dim]]
  }

  exposure = ExposureRange { min: 1s, max: longest * 1s }
  cameras =
    List.filled_by(wheels.size, index => Camera { ..camera("c{index}", wheels[index]), exposure })
  tallies = witnessed(setup_of(cameras)).0.run.tallies[0]
  expect tallies[0].missing() == 0 and tallies[1].missing() == 0
}

test "a run takes only what the record lacks, at pointings past all of the record's" {
  pictures = [19_999, 20_000, 40_000, 40_001].map(brightness => entry("a", "f0", brightness))
    + List.filled(4, entry("a", "f1"))
    + [entry("b", "f1"), entry("b", "f2"), entry("gone", "f0", pointing: 70)]
  (outcome, seen) = witnessed(pair, Record { pictures })
  tallies = outcome.run.tallies
  expect tallies.map(row => row.map(tally => tally.from_record)) == [[2, 3, 0], [0, 1]]
  expect tallies.map(row => row.map(tally => tally.accepted.size)) == [[1, 0, 3], [3, 2]]
  expect not seen.frames.any(frame => frame.camera == 0 and frame.filter == 1)
  expect tallies[1][1].accepted[0].pointing == 72  // The one at 71 was too dark.
}

test "at dawn, two cameras work at once, each from its brightest filter to its dimmest" {
  setup = Setup { ..pair, simulation: Simulation { sky: 300_000.0, halving_time: 200s } }
  (outcome, seen) = witnessed(setup, dawn_lead: 1h)
  expect outcome.missing() == 0 and seen.overlaps.has((:exposing(0), :exposing(1)))

  var order = seen.frames.filter(frame => frame.camera == 0).map(frame => frame.filter)
  order.dedup()
  expect order == [2, 0, 1]
}

test "at dawn, every picture is taken, however early the start and however fast the sky brightens" {
  simulation = Simulation {
    sky: each(30_000.0, 3_000_000.0),
    halving_time: each(90s, 200s, 10m),
    noise: 0.02,
    sensitivity_error: 0.3,
    seed: each(0..3),
  }

  expect witnessed(Setup { ..pair, simulation }, dawn_lead: 3h).0.missing() == 0
}

test "at dawn, pictures are taken until the sky is too bright, or until sunrise" {
  setup = setup_of([camera("a", [4.0], 1000), camera("b", [0.2], 1000)])
  (outcome, _) = witnessed(setup, dawn_lead: 30m)
  [bright, dim] = outcome.run.tallies.map(tallies => tallies[0].accepted.last() else panic("none"))
    else panic("there are two cameras")
  expect bright.exposure == 1s and 36_000 < bright.brightness < 39_000
  expect -dim.exposure - 8s < dim.start + dim.exposure <= 0s
}

test "a camera that's in the dark until sunrise doesn't keep holding the mount" {
  quick = Camera { ..camera("a", [1e-9]), exposure: ExposureRange { min: 1ms, max: 1h } }
  frames = witnessed(setup_of([quick]), dawn_lead: 20m).1.frames
  expect frames.size > 15 and frames.count(frame => frame.exposure > 1ms) == 1
}

test "any dawn ends by itself, and keeps the rules" (
  sample: samples.SetupSample,
  lead: samples.Level,
) {
  setup = sample.setup()
  (outcome, seen) = witnessed(setup, dawn_lead: [1m, 5m, 20m, 3h][lead])
  expect not outcome.was_stopped and seen.under_way.is_empty()
  for frame in seen.frames + seen.declined_frames {
    limits = setup.cameras[frame.camera].exposure
    expect limits.min <= frame.exposure <= limits.max
  }
}

test "the rules hold at dawn whatever order the tasks run in, and whichever call is lost or late" {
  _ = simulate(
    () => witnessed(setup_of([camera("a", [0.5, 1.0], 2), camera("b", [0.2], 2)]), dawn_lead: 30s)
  )
}

// Passes each exposure on two seconds after it was asked for.
data SlowShutter {}

SlowShutter is Devices {
  fn change_filter(self, camera: Size, filter: Size) -> Devices.change_filter {
    Devices.change_filter(camera, filter)
  }

  fn expose(self, camera: Size, exposure: Duration) -> Devices.expose {
    _ = tasks.sleep(2s)
    Devices.expose(camera, exposure)
  }

  fn read_out(self, camera: Size) -> Devices.read_out { Devices.read_out(camera) }
  fn move_mount(self) -> Devices.move_mount { Devices.move_mount() }
}

test "an exposure that a delay would take past sunrise isn't taken, and the run ends as usual" {
  setup = setup_of([camera("a", [1.0])])
  clock = SkyClock.start_before_sunrise(7s, 1)
  with Seen = Observations {}, Sensors = SensorBank(setup), Devices = Simulator { setup, clock } {
    outcome = with Devices = SlowShutter {} {
      with Devices = Witness { clock } { run(setup, clock, no_record) }
    }

    expect not outcome.was_stopped and outcome.missing() == 3
    expect Seen.all().frames.is_empty() and Seen.all().declined_frames.size == 1
  }
}

test "with steps, any evening or dawn ends by itself, and takes only whole steps" (
  sample: samples.SteppedSample,
  lead: samples.Level,
) {
  setup = sample.setup()
  (outcome, seen) = witnessed(setup, dawn_lead: [none, some(1m), 20m, 3h][lead])
  expect not outcome.was_stopped and seen.under_way.is_empty()
  for frame in seen.frames + seen.declined_frames {
    expect samples.suits(frame.exposure, setup.cameras[frame.camera])
  }
}

test "a camera runs, and is planned for, just as if its min were its first step" (
  sample: samples.SteppedSample,
  lead: samples.Level,
) {
  sim.set_max_delay(0ms)
  setup = sample.setup()
  for given in setup.cameras {
    raised = Camera { ..given, exposure: samples.from_first_step(given) }
    runs = [given, raised].map(equipment => {
      (outcome, seen) = witnessed(
        Setup { ..setup, cameras: [equipment] },
        dawn_lead: [none, some(1m), 20m, 3h][lead],
      )
      (seen.frames, outcome.end, report.results(outcome.run))
    })

    expect runs[0] == runs[1]
  }
}

test "with a step that's far above the camera's min, every filter still gets its pictures" {
  setup = Setup {
    ..setup_of([samples.stepped(1s, [2.0, 0.3, 8.0], min: 1ms)]),
    simulation: Simulation { sky: 3_000_000.0, halving_time: 200s },
  }

  expect witnessed(setup, dawn_lead: each<Duration?>(none, 1h)).0.missing() == 0
}

// The time between the first two pictures that could measure the dawn's brightening.
fn first_measured_gap(frames: [Frame]) -> Duration? {
  unsaturated = frames.filter(frame => frame.brightness != 65_535)
  for next in 1..unsaturated.size {
    (earlier, later) = (unsaturated[next - 1], unsaturated[next])
    if [earlier, later].all(frame => frame.brightness is some(20..=65_534)) {
      return later.start - earlier.start - earlier.exposure
    }
  }

  none
}

type Darkest = Int where 10_000 <= it <= 55_000
type DoublingSeconds = Int where 60 <= it <= 300
type ReadoutSeconds = Int where 0 <= it <= 90

test "at dawn, a camera misses only a few pictures while the sky really is usable" (
  darkest: Darkest,
  doubling: DoublingSeconds,
  readout: ReadoutSeconds,
  shortest: samples.Level,
  has_step: Bool,
  lead: samples.Level,
) {
  exposure = ExposureRange { min: [10ms, 1ms, 100ms, 1s][shortest], max: 20s }
  exposure_step: Duration? = if has_step { 100us } else { none }
  equipment = Camera { ..camera("a", [1.0], 10), exposure, exposure_step, readout: readout * 1s }
  allowed = BrightnessRange { min: darkest, max: min(darkest + 20_000, 65_534) }
  simulation = Simulation { sky: 3e6, halving_time: doubling * 1s }
  setup = Setup { ..setup_of([equipment]), brightness: allowed, simulation }
  (outcome, seen) = witnessed(setup, dawn_lead: simulation.halving_time * [15, 12, 9, 6][lead])
  missed = seen.frames.count(
    frame => simulator.sky_light(simulation, frame.start, exposure.max) >= F64(allowed.min)
      and simulator.sky_light(simulation, frame.start, exposure.min) <= F64(allowed.max)
      and frame.brightness is some(counts)
      and not (allowed.min <= counts <= allowed.max)
  )

  // A first measurement of under 30 seconds mustn't be believed, so it may have to catch up again.
  was_brief = first_measured_gap(seen.frames) is some(gap) and gap < 30s
  expect missed <= if was_brief { 8 } else { 6 }

  // It only stops short for sunrise, or when even its shortest exposure is near the top of the
  // range.
  if outcome.missing() > 0 and outcome.end + exposure.max <= 0s {
    expect simulator.sky_light(simulation, outcome.end, exposure.min)
      > F64(allowed.min + allowed.max) / 2.0
  }
}
