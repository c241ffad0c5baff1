// The lengths that a camera's exposures may have, and how one is rounded to its steps. The spec
// functions state the rules, and share no code with the functions below them.
part of setup

// Whether this is a whole number of steps, if the camera has a step.
pub spec fn Camera.is_round(self, length: Duration) -> Bool {
  step = @exposure_step else return true
  length.micros() % step.micros() == 0
}

// Whether this is the camera's `min`, or with a step, the first whole number of steps from there.
pub spec fn Camera.is_shortest(self, length: Duration) -> Bool {
  @is_round(length) and @exposure.min <= length < @exposure.min + (@exposure_step else 1us)
}

// Whether an exposure keeps all the rules on its length. With no forecast there's no useful limit
// to go by, and so only the shortest will do.
pub spec fn Camera.allows(self, length: Duration, useful_limit: Duration?) -> Bool {
  @is_round(length)
    and @exposure.min <= length <= @exposure.max
    and (@is_shortest(length) or (useful_limit is some(limit) and length <= limit))
}

// Any Duration is a whole number of microseconds, so that step changes nothing.
fn Camera.step(self) -> Duration { @exposure_step else 1us }

// The first whole number of steps from the camera's `min`, or with no step, the `min` itself.
pub fn Camera.shortest_exposure(self) -> Duration {
  claim @is_shortest(result) and result <= @exposure.max
  claim if @exposure_step is none { result == @exposure.min }

  @exposure.min.round_up(@step())
}

// The longest exposure before it's rounded to a step. The shortest outranks the useful limit.
pub fn Camera.longest_unrounded(self, useful_limit: Duration) -> Duration {
  claim if useful_limit >= @exposure.max { result == @exposure.max }

  useful_limit.clamp(@shortest_exposure(), @exposure.max)
}

// Returns the nearest whole number of steps that the camera's range and the useful limit allow.
pub fn Camera.round_exposure(self, length: Duration, useful_limit: Duration) -> Duration {
  claim @allows(result, useful_limit)

  // No allowed length is nearer, and none that's as near is longer.
  claim every other: Duration {
    if 0s <= length <= 24h and @allows(other, useful_limit) {
      (result - length).abs() < (other - length).abs()
        or ((result - length).abs() == (other - length).abs() and result >= other)
    }
  }

  step = @step()
  longest = @longest_unrounded(useful_limit).round_down(step)
  (length + step / 2).round_down(step).clamp(@shortest_exposure(), longest)
}
