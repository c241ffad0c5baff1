// Setups and runs that the tests of several modules share.
import tasks
import ./light { Light }
import ./record { Entry, Record, no_record }
import ./run_state { RunState }
import ./setup {
  BrightnessRange, Camera, Cameras, Counts, ExposureRange, Filter, Period, Positive, Setup,
  Simulation,
}
import ./tally { Picture }
import ./witness { witnessed }

// A camera whose filters f0, f1 and so on have these sensitivities.
pub fn camera(name: Str, sensitivities: [Positive], pictures: Size = 3) -> Camera {
  Camera {
    name,
    exposure: ExposureRange { min: 1s, max: 20s },
    readout: 8s,
    filter_change: 5s,
    filters: List.filled_by(sensitivities.size, index => Filter {
      name: "f{index}",
      pictures,
      sensitivity: sensitivities[index],
    }),
  }
}

pub fn stepped(
  step: Period,
  sensitivities: [Positive] = [1.0],
  min: Period = 1s,
  max: Period = 20s,
) -> Camera {
  Camera { ..camera("a", sensitivities), exposure: ExposureRange { min, max }, exposure_step: step }
}

// A camera with this range and no step.
pub fn unstepped(exposure: ExposureRange) -> Camera { Camera { ..camera("a", [1.0]), exposure } }

pub fn setup_of(cameras: Cameras) -> Setup {
  Setup {
    brightness: BrightnessRange { min: 20_000, max: 40_000 },
    mount_move: 3s,
    cameras,
    simulation: Simulation { sky: 30_000.0, halving_time: 200s },
  }
}

// An evening with no record, before its first picture.
pub fn at_sunset(setup: Setup) -> RunState { RunState(setup, no_record, :dusk) }

pub fn picture(start: Duration, brightness: Counts, exposure: Duration = 1s) -> Picture {
  Picture { start, exposure, pointing: 1, brightness }
}

pub fn entry(camera_name: Str, filter: Str, brightness: Int = 30_000, pointing: Int = 1) -> Entry {
  Entry {
    twilight: :dusk,
    camera: camera_name,
    filter,
    start: 0s,
    exposure: 1s,
    brightness,
    pointing,
  }
}

// The counts through a filter with a sensitivity of 1, if the sky were to fade at a steady rate.
pub fn steady_light(simulation: Simulation, start: Duration, exposure: Duration) -> F64 {
  halving = simulation.halving_time.float_seconds()
  left = [start, start + exposure].map(time => 0.5.pow(time.float_seconds() / halving))
  simulation.sky * (left[0] - left[1]) * halving / 2.0.ln()
}

// The longest exposure that the planner may use, worked out without light.stet.
pub fn longest_useful(light: Light, limits: ExposureRange) -> Duration {
  halving_time = 2.0.ln() / light.slope.abs()
  limit = Duration.from_float_seconds(halving_time / 2.0) else panic("the light is changing")
  if limits.min > limit { limits.min } else { min(limits.max, limit) }
}

// The camera's range from its first whole step, worked out without setup.stet.
pub fn from_first_step(equipment: Camera) -> ExposureRange {
  step = equipment.exposure_step else return equipment.exposure
  var first: Duration = step
  while first < equipment.exposure.min { first += step }
  ExposureRange { ..equipment.exposure, min: first }
}

// Whether the camera can take this exposure, and it's a whole number of any steps that it has.
pub fn suits(exposure: Duration, equipment: Camera) -> Bool {
  equipment.exposure.min <= exposure <= equipment.exposure.max
    and exposure.micros() % (equipment.exposure_step?.micros() else 1) == 0
}

// How a camera with a step should print a length, worked out without report.stet.
pub fn in_full(length: Duration) -> Text {
  usual = if length >= 1s { 2 } else if length >= 10ms { 4 } else { 6 }
  var decimals = (length.micros() % 1_000_000).zero_pad(6)
  while decimals.size > usual and decimals.ends_with("0") { _ = decimals.pop() }
  "{length.seconds()}.{decimals}s"
}

// Generated setups are made of these levels, which keep a run short and reach the odd cases:
// devices that take no time, a fixed exposure, one that could outlast the twilight, equal filters,
// and a range that's one count wide.
pub type Level = Int where 0 <= it <= 3
pub type ExposureLevel = Int where 0 <= it <= 5
pub type Levels = List<Level> where 1 <= it.size <= 4

pub data CameraSample {
  filters: Levels,
  pictures: Level,
  exposure: ExposureLevel,
  readout: Level,
  filter_change: Level,
}

pub type CameraSamples = List<CameraSample> where 1 <= it.size <= 3

pub data SetupSample {
  cameras: CameraSamples,
  brightness: Level,
  mount_move: Level,
  sky: Level,
  halving_time: Level,
  errors: Level,
  seed: u8,
}

const delays = [0s, 2s, 9s, 50s]

fn CameraSample.camera(self, name: Str) -> Camera {
  (shortest, longest) = [(1s, 20s), (5s, 5s), (1ms, 2s), (2s, 2m), (1s, 1h), (2m, 24h)][@exposure]
  sensitivities = @filters.map(level => Positive([1.0, 0.6, 4.0, 0.01][level]))
  Camera {
    ..camera(name, sensitivities, [3, 1, 0, 25][@pictures]),
    exposure: ExposureRange { min: shortest, max: longest },
    readout: delays[@readout],
    filter_change: delays[@filter_change],
  }
}

pub fn SetupSample.setup(self) -> Setup {
  (darkest, brightest) =
    [(20_000, 40_000), (1, 65_534), (30_000, 30_000), (60_000, 65_534)][@brightness]
  (noise, sensitivity_error) = [(0.0, 0.0), (0.01, 0.1), (0.1, 0.5), (1.0, 1.0)][@errors]
  Setup {
    brightness: BrightnessRange { min: darkest, max: brightest },
    mount_move: delays[@mount_move],
    cameras: List.filled_by(@cameras.size, index => @cameras[index].camera("c{index}")),
    simulation: Simulation {
      sky: [30_000.0, 2000.0, 5e6, 0.1][@sky],
      halving_time: [200s, 1m, 1s, 10m][@halving_time],
      noise,
      sensitivity_error,
      seed: @seed,
    },
  }
}

pub type StepLevel = Int where 0 <= it <= 5
pub data SteppedSample { base: SetupSample, steps: [StepLevel; 3] }

// A camera gets no step if the setup would be refused with it.
pub fn SteppedSample.setup(self) -> Setup {
  plain = @base.setup()
  cameras = List.filled_by(plain.cameras.size, index => {
    base = plain.cameras[index]
    step = [1s, 700ms, 2.5s, 7s, 50s, 2m][@steps[index]]
    if base.exposure.max.round_down(step) < base.exposure.min { return base }
    Camera { ..base, exposure_step: step }
  })

  Setup { ..plain, cameras }
}

// What a witnessed run has found by its end if `limit` is 0, and otherwise when it's interrupted.
pub fn after_run(
  setup: Setup,
  limit: Level,
  earlier: Record = no_record,
  dawn_lead: Duration? = none,
) -> RunState {
  time = [forever, 20s, 2m, 8m][limit]
  (outcome, _) = tasks.limit_waits(time, () => witnessed(setup, earlier, dawn_lead))
  outcome.run
}
