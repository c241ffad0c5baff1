import sim
import tasks
import ./samples

const plain = samples.setup_of([samples.camera("a", [1.0, 0.5])])

fn photograph(exposure: Duration) -> Counts {
  expect Devices.expose(0, exposure) is :done(_)
  :measured(brightness) = Devices.read_out(0) else panic("nothing interrupts the readout")
  brightness
}

test "a picture's brightness follows the sky, the filter and the exposure, at any speed" {
  sim.set_max_delay(0ms)
  clock = SkyClock.start(each(1, 100))
  with Sensors = SensorBank(plain), Devices = Simulator { setup: plain, clock } {
    expect photograph(1s) == 29_948
    expect Devices.change_filter(0, 1) is :done
    expect Devices.move_mount() is :done
    expect clock.now() == 1s + 8s + 5s + 3s
    expect photograph(1s) == 14_115
    expect photograph(20s) == 65_535
    expect clock.sleep(2h)
    expect photograph(20s) == 0
  }
}

test "the fading quickens" {
  early = sky_brightness(plain.simulation, 200.0) / sky_brightness(plain.simulation, 0.0)
  late = sky_brightness(plain.simulation, 3700.0) / sky_brightness(plain.simulation, 3500.0)
  expect early.is_near(0.49, 0.001) and late.is_near(0.25, 0.001)
}

fn first_picture(simulation: Simulation, seed: Int) -> Counts {
  var bank = SensorBank(Setup { ..plain, simulation: Simulation { ..simulation, seed } })
  bank.collect(0, 0s, 1s)
  bank.measure(0)
}

test "the seed decides the errors" {
  rough = each(
    Simulation { ..plain.simulation, noise: 0.1 },
    Simulation { ..plain.simulation, sensitivity_error: 0.1 },
  )
  expect first_picture(rough, 1) == first_picture(rough, 1)
  expect first_picture(rough, 1) != first_picture(rough, 2)
}

test "a device that's interrupted doesn't say that it's done" {
  simulator = Simulator { setup: plain, clock: SkyClock.start(1) }
  with Sensors = SensorBank(plain) {
    expect tasks.limit_waits(1s, () => simulator.expose(0, 2s)) is :canceled
    expect tasks.limit_waits(1s, () => simulator.move_mount()) is :canceled
    expect tasks.limit_waits(1s, () => simulator.change_filter(0, 1)) is :canceled
    expect tasks.limit_waits(1s, () => simulator.read_out(0)) is :canceled
  }
}

test "a shutter is never closed early, however fast the clock runs" {
  sim.set_max_delay(0ms)
  clock = SkyClock.start(each(1, 7, 1000))
  exposure = each(1us, 999us, 1.0005s)
  with Sensors = SensorBank(plain), Devices = Simulator { setup: plain, clock } {
    expect Devices.expose(0, exposure) is :done(start) and clock.now() >= start + exposure
  }
}

test "dawn's sky is the evening's in reverse" {
  time = each(0s, 5m, 1h)
  dusk = sky_light(plain.simulation, time, 20s)
  expect (sky_light(plain.simulation, -time - 20s, 20s) / dusk).is_near(1.0, 1e-9)
}

test "a camera takes an exposure that ends at sunrise, and declines a longer one" {
  sim.set_max_delay(0ms)
  clock = SkyClock.start_before_sunrise(1m, each(1, 100))
  with Sensors = SensorBank(plain), Devices = Simulator { setup: plain, clock } {
    expect Devices.expose(0, 1m + 1us) is :too_late
    expect Devices.expose(0, 1m) == :done(-1m) and clock.now() == 0s
  }
}
