// Setups that the tests of several modules share.
import ./setup { BrightnessRange, Camera, ExposureRange, Filter, Positive }

// A camera whose filters f0, f1 and so on have these sensitivities.
pub fn camera(name: Str, sensitivities: [Positive], pictures: Size = 3) -> Camera {
  Camera {
    name,
    exposure: ExposureRange { min: 1s, max: 20s },
    readout: 8s,
    filter_change: 5s,
    filters: List.filled_by(sensitivities.size, index => Filter {
      name: "f{index}",
      pictures,
      sensitivity: sensitivities[index],
    }),
  }
}
