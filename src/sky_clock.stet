// The time in the simulated observatory, which may run faster than the real time.
import tasks
import ./twilight { Twilight }

pub type Speed = Int where it >= 1

pub type SkyClock {
  pub readonly twilight: Twilight,
  started: MonotonicTime,
  first_time: Duration,
  speed: Speed,
}

// Starts at sunset.
pub fn SkyClock.start(speed: Speed) -> SkyClock {
  SkyClock { twilight: :dusk, started: Clock.monotonic(), first_time: 0s, speed }
}

pub fn SkyClock.start_before_sunrise(lead: Duration, speed: Speed) -> SkyClock {
  SkyClock { twilight: :dawn, started: Clock.monotonic(), first_time: -lead, speed }
}

// The time since sunset, or at dawn since sunrise.
pub fn SkyClock.now(self) -> Duration { @first_time + (Clock.monotonic() - @started) * @speed }

// Waits for at least `duration`, and returns false if that was interrupted.
pub fn SkyClock.sleep(self, duration: Duration) -> Bool {
  tasks.sleep(duration.micros().ceil_div(@speed) * 1us) is :woke
}
