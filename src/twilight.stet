// A time is a Duration after sunset, or at dawn a negative one that counts up to sunrise.
pub const sunrise = 0s
