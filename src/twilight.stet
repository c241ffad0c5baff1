import json { Json }

pub type Twilight = dusk | dawn
pub Twilight is Json

// A time is a Duration after sunset, or at dawn a negative one that counts up to sunrise.
pub const sunrise = 0s

// The sun can harm a sensor.
pub fn Twilight.has_time_for(self, start: Duration, exposure: Duration) -> Bool {
  claim result == (self is :dusk or start + exposure <= 0s)

  self is :dusk or start + exposure <= sunrise
}
