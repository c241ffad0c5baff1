// The operator's description of the equipment and of the pictures that are wanted.
part lengths

import json { Json }
import time

// The brightness that a 16-bit sensor reports once it's full, however much more light arrives.
pub const saturation = 65_535

// A picture's mean brightness.
pub type Counts = Int where 0 <= it <= saturation

pub type Name = Text
  where not it.is_blank() and not it.chars.any(char => char.is_unsafe_to_print()),
    "must be printable, and not blank"

pub type Delay = time.Seconds where 0s <= it <= 24h, "must be from 0 seconds to a day"
pub type Period = time.Seconds where 0s < it <= 24h, "must be above 0 seconds, and at most a day"
pub type Positive = F64 where it > 0.0 and it.is_finite(), "must be above 0"
pub type Fraction = F64 where 0.0 <= it <= 1.0, "must be from 0 to 1"

// The brightness that a picture must have to count, including both ends. A black or a saturated
// picture says nothing about a sensor, so the range can't allow one.
pub data BrightnessRange is Json { min: Counts, max: Counts }
  where 0 < min <= max < saturation, "needs 0 < min <= max < 65535"

// A camera's range as the operator states it, including both ends. With a step, `min` may not be a
// length that it can take, so plan by `Camera.shortest_exposure`.
pub data ExposureRange is Json { min: Period, max: Period } where min <= max, "needs min <= max"

pub data Filter is Json {
  name: Name,
  pictures: Size,
  sensitivity: Positive,  // An estimate of the counts per second for each unit of sky brightness.
}

pub data Camera is Json {
  name: Name,
  exposure: ExposureRange,
  exposure_step: Period? = none,  // Each exposure is a whole number of these.
  readout: Delay,
  filter_change: Delay,
  filters: Filters,
}
  where exposure.min.round_up(exposure_step else 1us) <= exposure.max,
    "needs a multiple of its exposure_step from its exposure's min to its max"

pub type Filters = List<Filter>
  where not it.is_empty() and are_distinct(it.map(filter => filter.name)),
    "needs at least one filter, and a different name for each"

pub type Cameras = List<Camera>
  where not it.is_empty() and are_distinct(it.map(camera => camera.name)),
    "needs at least one camera, and a different name for each"

// The truth about the sky and the sensors. Only the simulator reads it.
pub data Simulation is Json {
  sky: Positive,                      // The sky's brightness at sunset.
  halving_time: Period,               // How long the sky takes to lose half its light, at sunset.
  noise: Fraction = 0.0,              // The typical relative error of a measurement.
  sensitivity_error: Fraction = 0.0,  // The typical relative error of a stated sensitivity.
  seed: Int = 0,
}

pub data Setup is Json {
  brightness: BrightnessRange,
  mount_move: Delay,
  cameras: Cameras,
  simulation: Simulation,
}

fn are_distinct(names: [Text]) -> Bool { Set.of(names).size == names.size }

pub fn parse(source: [u8]) -> Setup { json.decode_strict<Setup>(source) }
