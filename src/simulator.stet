// Simulated devices under a twilight sky. This shares no arithmetic with the forecast, and its sky
// isn't the plain exponential that the forecast assumes.
import random
import ./devices { Devices }
import ./setup { Counts, Setup, Simulation, saturation }
import ./sky_clock { SkyClock }

// The fading quickens as the sun sinks, and is twice as fast after this long.
const quickening = 1h

const slices_per_exposure = 64

// Dawn is the evening in reverse.
fn sky_brightness(simulation: Simulation, time: F64) -> F64 {
  seconds = time.abs()
  average_pace = 1.0 + seconds / (2.0 * quickening.float_seconds())
  simulation.sky * 0.5.pow(average_pace * seconds / simulation.halving_time.float_seconds())
}

// The counts that a filter with a sensitivity of 1 lets through during an exposure.
pub fn sky_light(simulation: Simulation, start: Duration, exposure: Duration) -> F64 {
  slice = exposure.float_seconds() / F64(slices_per_exposure)
  var total = 0.0
  for index in 0..slices_per_exposure {
    total += slice * sky_brightness(simulation, start.float_seconds() + slice * (F64(index) + 0.5))
  }

  total
}

type Sensor {
  sensitivity_errors: List<F64>,  // Each filter's true sensitivity, divided by the stated one.
  rng: random.Rng,
  filter: Size = 0,
  charge: F64 = 0.0,
}

pub shared port Sensors = SensorBank { set_filter, collect, measure }

pub type SensorBank { setup: Setup, sensors: List<Sensor> }

pub fn SensorBank.new(setup: Setup) -> SensorBank {
  var sensors = List<Sensor>()
  for index, camera in setup.cameras {
    var rng = random.stream(setup.simulation.seed, index)
    sensitivity_errors =
      camera.filters.map(_ => random_factor(edit rng, setup.simulation.sensitivity_error))
    sensors.push(Sensor { sensitivity_errors, rng })
  }

  SensorBank { setup, sensors }
}

fn random_factor(edit rng: random.Rng, spread: F64) -> F64 { (spread * rng.normal()).exp() }

fn SensorBank.set_filter(edit self, camera: Size, filter: Size) { @sensors[camera].filter = filter }

fn SensorBank.collect(edit self, camera: Size, start: Duration, exposure: Duration) {
  edit sensor = @sensors[camera]
  stated = @setup.cameras[camera].filters[sensor.filter].sensitivity
  light = sky_light(@setup.simulation, start, exposure)
  sensor.charge = light * stated * sensor.sensitivity_errors[sensor.filter]
}

fn SensorBank.measure(edit self, camera: Size) -> Counts {
  edit sensor = @sensors[camera]
  signal = sensor.charge * random_factor(edit sensor.rng, @setup.simulation.noise)
  signal.round().to_int_clamped(0, saturation)
}

// Takes the time that each device would. It needs a provider of `Sensors` around it.
pub data Simulator { setup: Setup, clock: SkyClock }

pub Simulator is Devices {
  fn change_filter(self, camera: Size, filter: Size) -> Devices.change_filter {
    if not @clock.sleep(@setup.cameras[camera].filter_change) { return :canceled }
    Sensors.set_filter(camera, filter)
    :done
  }

  fn expose(self, camera: Size, exposure: Duration) -> Devices.expose {
    // The interlock goes by these answers, so none is given before the work's time has passed.
    claim if result is :done(_) { SkyClock.sleep(_, exposure) returned true }

    // No light reaches a sensor after sunrise.
    claim before Sensors.collect(_, from, length) {
      @clock.twilight is :dusk or from + length <= 0s
    }

    claim if result is :too_late { Sensors.collect never called }

    start = @clock.now()
    if not @clock.twilight.has_time_for(start, exposure) { return :too_late }
    Sensors.collect(camera, start, exposure)
    if @clock.sleep(exposure) { :done(start) } else { :canceled }
  }

  fn read_out(self, camera: Size) -> Devices.read_out {
    if not @clock.sleep(@setup.cameras[camera].readout) { return :canceled }
    :measured(Sensors.measure(camera))
  }

  fn move_mount(self) -> Devices.move_mount {
    claim if result is :done { SkyClock.sleep(_, @setup.mount_move) returned true }

    if @clock.sleep(@setup.mount_move) { :done } else { :canceled }
  }
}
