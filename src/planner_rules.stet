// The rules that `Planner.choose_step` is proved to keep. They're spelled out here, and don't call
// the planner's own tests, such as `can_reach` and `is_given_up`, so that one slip can't change
// both. They do call `chance` and `has_time_for`, which have claims of their own.
part of planner

// Whether the filter is usable now, and doesn't run out of light while the wheel turns.
spec fn Situation.can_use(self, chance: Chance) -> Bool {
  chance.window.opens <= @now <= chance.window.closes
    and (@loaded == chance.filter or @changed_by <= chance.window.closes)
}

spec fn Situation.soonest_start(self, filter: Size) -> Duration {
  if @loaded == filter or @changed_by < @now { @now } else { @changed_by }
}

// While a needed filter is usable, and its picture would end in time, the camera exposes it or one
// that runs out of light no later.
spec fn Planner.keeps_priority(self, camera: Size, situation: Situation, choice: Step?) -> Bool {
  every filter, tally in @run.tallies[camera] {
    if tally.missing() > 0
        and situation.in_readout != filter
        and @chance(camera, filter) is some(other)
        and situation.can_use(other)
        and @has_time_for(camera, other, situation.soonest_start(filter)) {
      choice is some(step)
        and step.action is :expose(_)
        and @chance(camera, step.filter) is some(chosen)
        and chosen.window.closes <= other.window.closes
    }
  }
}

// No light is spent on a filter that has its pictures.
spec fn Planner.is_needed(self, camera: Size, filter: Size) -> Bool {
  filter < @run.tallies[camera].size and @run.tallies[camera][filter].missing() > 0
}

// A picture that's meant to count is through a usable filter, and has the length that suits it.
spec fn Planner.exposes_only_usable(self, camera: Size, situation: Situation, step: Step) -> Bool {
  :expose(exposure) = step.action else return true
  @chance(camera, step.filter) is some(chosen)
    and situation.can_use(chosen)
    and exposure
      == chosen.light.exposure_for(situation.now, @run.setup.brightness, @run.setup.cameras[camera])
}

// Every exposure keeps the rules on its length, even a test of the sky.
spec fn Planner.has_allowed_length(self, camera: Size, step: Step) -> Bool {
  if step.action is :expose(exposure) | :test_sky(exposure) {
    useful_limit = @run.forecast.predict(camera, step.filter)?.light.useful_limit()
    @run.setup.cameras[camera].allows(exposure, useful_limit)
  }
}

// No exposure through the filter that's in place would end after sunrise.
spec fn Planner.ends_by_sunrise(self, situation: Situation, step: Step) -> Bool {
  if @run.twilight is :dawn
      and situation.loaded == step.filter
      and step.action is :expose(exposure) | :test_sky(exposure) {
    situation.now + exposure <= 0s
  }
}

// A camera never quits on a filter that may still have light, or on the word of an estimate, or at
// dawn after a picture that was too dark. That's unless sunrise is too near.
spec fn Planner.may_finish(self, camera: Size, situation: Situation) -> Bool {
  every filter, tally in @run.tallies[camera] {
    if tally.missing() > 0
        and situation.in_readout != filter
        and not @is_out_of_time(camera, situation) {
      @chance(camera, filter) is some(lost)
        and lost.window.closes < situation.now
        and match @run.twilight {
          :dusk => @run.forecast.is_measured(camera, filter)
          :dawn => tally.latest is some(:accepted | :too_bright)
        }
    }
  }
}

// Whether it's too near sunrise for the camera's next test, or for a usable filter's picture.
spec fn Planner.is_out_of_time(self, camera: Size, situation: Situation) -> Bool {
  next_test = max(max(situation.now, situation.changed_by), @tests_due[camera])
  @run.twilight is :dawn
    and (next_test + @run.setup.cameras[camera].shortest_exposure() > 0s
      or any filter, tally in @run.tallies[camera] {
        tally.missing() > 0
          and @chance(camera, filter) is some(usable)
          and usable.window.opens <= situation.now <= usable.window.closes
          and not @has_time_for(camera, usable, situation.soonest_start(filter))
      })
}
