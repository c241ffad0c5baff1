// The operator's description of the equipment and of the pictures that are wanted.
import json { Json }
import time

// The brightness that a 16-bit sensor reports once it's full, however much more light arrives.
pub const saturation = 65_535

// A picture's mean brightness.
pub type Counts = Int where 0 <= it <= saturation

pub type Name = Text
  where not it.is_blank() and not it.chars.any(char => char.is_unsafe_to_print()),
    "must be printable, and not blank"

pub type Delay = time.Seconds where 0s <= it <= 24h, "must be from 0 seconds to a day"
pub type Period = time.Seconds where 0s < it <= 24h, "must be above 0 seconds, and at most a day"
pub type Positive = F64 where it > 0.0 and it.is_finite(), "must be above 0"
pub type Fraction = F64 where 0.0 <= it <= 1.0, "must be from 0 to 1"

// The brightness that a picture must have to count, including both ends. A black or a saturated
// picture says nothing about a sensor, so the range can't allow one.
pub data BrightnessRange is Json { min: Counts, max: Counts }
  where 0 < min <= max < saturation, "needs 0 < min <= max < 65535"

// The exposures that a camera can take, including both ends.
pub data ExposureRange is Json { min: Period, max: Period } where min <= max, "needs min <= max"

pub data Filter is Json {
  name: Name,
  pictures: Size,
  sensitivity: Positive,  // An estimate of the counts per second for each unit of sky brightness.
}

pub data Camera is Json {
  name: Name,
  exposure: ExposureRange,
  exposure_step: Period? = none,  // Each exposure is a whole number of these.
  readout: Delay,
  filter_change: Delay,
  filters: Filters,
}
  where exposure.min.round_up(exposure_step else 1us) <= exposure.max,
    "needs a multiple of its exposure_step from its exposure's min to its max"

// Any Duration is a whole number of microseconds, so that step changes nothing.
fn Camera.step(self) -> Duration { @exposure_step else 1us }

// The camera's range, from its first whole number of steps.
pub fn Camera.limits(self) -> ExposureRange {
  ExposureRange { ..@exposure, min: @exposure.min.round_up(@step()) }
}

// Only a camera's own `min` may be over the useful limit, so a coarse step can leave no exposure.
pub fn Camera.can_expose(self, useful_limit: Duration) -> Bool {
  @limits().min <= max(useful_limit, @exposure.min)
}

// Returns the nearest whole number of steps that the camera's range and the useful limit allow.
pub fn Camera.round_exposure(self, length: Duration, useful_limit: Duration) -> Duration {
  (step, limits) = (@step(), @limits())
  longest = useful_limit.clamp(limits.min, limits.max).round_down(step)
  (length + step / 2).round_down(step).clamp(limits.min, longest)
}

pub type Filters = List<Filter>
  where not it.is_empty() and are_distinct(it.map(filter => filter.name)),
    "needs at least one filter, and a different name for each"

pub type Cameras = List<Camera>
  where not it.is_empty() and are_distinct(it.map(camera => camera.name)),
    "needs at least one camera, and a different name for each"

// The truth about the evening. Only the simulator reads it.
pub data Simulation is Json {
  sky: Positive,                      // The sky's brightness at sunset.
  halving_time: Period,               // How long the sky takes to lose half its light, at sunset.
  noise: Fraction = 0.0,              // The typical relative error of a measurement.
  sensitivity_error: Fraction = 0.0,  // The typical relative error of a stated sensitivity.
  seed: Int = 0,
}

pub data Setup is Json {
  brightness: BrightnessRange,
  mount_move: Delay,
  cameras: Cameras,
  simulation: Simulation,
}

fn are_distinct(names: [Text]) -> Bool { Set.of(names).size == names.size }

pub fn parse(source: [u8]) -> Setup { json.decode_strict<Setup>(source) }
