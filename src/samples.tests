// Setups that the tests of several modules share.
import ./setup {
  BrightnessRange, Camera, ExposureRange, Filter, Positive, Cameras, Setup, Simulation,
}

// A camera whose filters f0, f1 and so on have these sensitivities.
pub fn camera(name: Str, sensitivities: [Positive], pictures: Size = 3) -> Camera {
  Camera {
    name,
    exposure: ExposureRange { min: 1s, max: 20s },
    readout: 8s,
    filter_change: 5s,
    filters: List.filled_by(sensitivities.size, index => Filter {
      name: "f{index}",
      pictures,
      sensitivity: sensitivities[index],
    }),
  }
}

pub fn setup_of(cameras: Cameras) -> Setup {
  Setup {
    brightness: BrightnessRange { min: 20_000, max: 40_000 },
    mount_move: 3s,
    cameras,
    simulation: Simulation { sky: 30_000.0, halving_time: 200s },
  }
}
