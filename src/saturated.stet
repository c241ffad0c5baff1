// What the forecast makes of a saturated picture. It shows the least light that there can have
// been, but not how much more there was, and a wrong guess costs differently at dusk and at dawn:
// - At dusk, guessing too much only delays a filter, since the sky fades to meet it. So the guess
//   is taken for the light.
// - At dawn, guessing too much could give a filter up for good, and guessing too little saturates
//   the next picture as well. So the guess sets the next exposure's length, and nothing else.
part of forecast

// At dusk, the sensor is guessed to have been full after one part in this many of the exposure.
const dusk_fill_divisor = 4

// At dawn, the next exposure is chosen for this many times the least light.
const dawn_light_factor = 4.0

// Whether the pictures on either side of saturated ones are compared, to measure the fading. A rate
// that's too low is what saturates pictures at dawn, so there it has to be corrected across them.
table measures_across_saturation(twilight: Twilight) -> Bool {
  :dusk => false
  :dawn => true
}

fn CameraReadings.predict_after_saturation(
  self,
  reading: Reading,
  slope: F64,
  twilight: Twilight,
) -> Prediction {
  least = reading.light(slope)
  match twilight {
    :dusk => {
      // The guess stops at the shortest exposure, so that the camera never waits for no reason.
      filled_in = max(reading.exposure / dusk_fill_divisor, @camera.shortest_exposure())
      guess = Light { ..least, log_rate: (F64(saturation) / filled_in.float_seconds()).ln() }

      // Another filter's picture may show that there's even more light.
      if @estimate(reading.filter)?.light(slope) is some(estimate)
          and estimate.log_rate_at(guess.time) > guess.log_rate {
        return Prediction.of(estimate)
      }

      Prediction.of(guess)
    }
    :dawn => Prediction {
      light: least,
      exposure_light: Light { ..least, log_rate: least.log_rate + dawn_light_factor.ln() },
    }
  }
}
