import json { Json }

pub type Twilight = dusk | dawn
pub Twilight is Json

// A time is a Duration after sunset, or at dawn a negative one that counts up to sunrise.
pub const sunrise = 0s
