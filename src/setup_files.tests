// Writes setup files for the tests that run the command. They're written by hand, and not by
// setup.stet's own encoder, so that those tests check how each field is read.

pub fn filter(name: Str, pictures: Int, sensitivity: F64 = 1.0) -> Text {
  """
    \{"name": "{name}", "pictures": {pictures}, "sensitivity": {sensitivity}}
    """
}

pub fn camera(
  name: Str,
  min: Duration,
  max: Duration,
  filters: [Text],
  step: Duration? = none,
  readout: Duration = 1s,
  filter_change: Duration = 0s,
) -> Text {
  """
    \{"name": "{name}", "exposure": \{"min": {min.float_seconds()}, "max": {max.float_seconds()}},
     "readout": {readout.float_seconds()}, "filter_change": {filter_change.float_seconds()},
     "filters": [{filters.join(", ")}]{optional("exposure_step", step?.float_seconds())}}
    """
}

// Unless it's given a `halving_time`, the sky hardly changes.
pub fn setup_file(
  cameras: [Text],
  sky: F64,
  halving_time: Duration = 24h,
  brightness: (Int, Int) = (20_000, 40_000),
  mount_move: Duration = 0s,
  noise: F64? = none,
  seed: Int? = none,
) -> Text {
  errors = optional("noise", noise) + optional("seed", seed)
  """
    \{"brightness": \{"min": {brightness.0}, "max": {brightness.1}},
     "mount_move": {mount_move.float_seconds()}, "cameras": [{cameras.join(", ")}],
     "simulation": \{"sky": {sky}, "halving_time": {halving_time.float_seconds()}{errors}}}
    """
}

fn optional<T: Shown>(field: Str, value: T?) -> Text {
  if value is some(given) { ", \"{field}\": {given}" } else { "" }
}
