// The time in the simulated observatory, which may run faster than the real time.
import tasks

pub type Speed = Int where it >= 1

pub type SkyClock { sunset: MonotonicTime, speed: Speed }

pub fn SkyClock.start(speed: Speed) -> SkyClock { SkyClock { sunset: Clock.monotonic(), speed } }

// The time since sunset.
pub fn SkyClock.now(self) -> Duration { (Clock.monotonic() - @sunset) * @speed }

// Waits for at least `duration`, and returns false if that was interrupted.
pub fn SkyClock.sleep(self, duration: Duration) -> Bool {
  tasks.sleep(duration.micros().ceil_div(@speed) * 1us) is :woke
}
