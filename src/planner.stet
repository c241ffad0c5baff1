// Decides what each camera should do next. At dawn, a filter runs out of light when the sky gets
// too bright for it.
part planner_rules

import ./priority { Chance, most_urgent, next_to_open }
import ./run_state { RunState }
import ./tally { Picture, Verdict }

// A camera that's waiting for a usable sky looks this often, in case the forecast is wrong.
const test_interval = 1m

pub type Action =
  | expose(Duration)
  | test_sky(Duration)  // An exposure that measures the light, and isn't expected to count.
  | wait_until(Duration)

// What to do once the filter is in place.
pub data Step { filter: Size, action: Action }

// What a camera's next step depends on, besides the pictures so far.
type Situation {
  now: Duration,
  loaded: Size?,             // The filter that's in place.
  changed_by: Duration,      // When any other filter could be in place.
  in_readout: Size? = none,  // The filter of a picture that isn't judged yet, but should count.
}

pub type Planner {
  run: RunState,
  tests_due: List<Duration>,  // When each camera should next test the sky, if it's waiting.
}
  claim @tests_due.size == @run.tallies.size
  claim every method {
    identical(@run.setup, (old @run).setup) and @run.twilight == (old @run).twilight
  }

pub fn Planner.new(take run: RunState) -> Planner {
  claim identical(result.run, run)

  tests_due = List.filled(run.tallies.size, -forever)
  Planner { run, tests_due }
}

pub fn Planner.snapshot(self) -> RunState {
  claim identical(result, @run)

  @run
}

// Has the run judge a picture. Any picture measures the sky, so it puts off the camera's next test.
pub fn Planner.judge(edit self, camera: Size, filter: Size, picture: Picture) -> Verdict {
  require camera < @run.tallies.size, filter < @run.tallies[camera].size

  claim @run.has_judged(old @run, camera, filter, picture, result)

  @tests_due[camera] = picture.start + test_interval
  @run.judge(camera, filter, picture)
}

// Returns none when the camera has nothing more to do in this run.
pub fn Planner.next_step(self, camera: Size, now: Duration, loaded: Size?) -> Step? {
  require camera < @run.tallies.size

  // This makes the rules of `choose_step` hold here too, for a wheel that starts to turn now.
  spec turned = now + @run.setup.cameras[camera].filter_change
  claim result == @choose_step(camera, Situation { now, loaded, changed_by: turned })

  changed_by = now + @run.setup.cameras[camera].filter_change
  @choose_step(camera, Situation { now, loaded, changed_by })
}

// Returns the filter that the camera is likely to want once the picture of `taken` is read out.
pub fn Planner.filter_after_readout(self, camera: Size, now: Duration, taken: Step) -> Size {
  if taken.action is :test_sky(_) { return taken.filter }
  after_readout = Situation {
    now: now + @run.setup.cameras[camera].readout,
    loaded: taken.filter,
    changed_by: now + @run.setup.cameras[camera].filter_change,
    in_readout: taken.filter,
  }

  @choose_step(camera, after_readout)?.filter else taken.filter
}

// Makes every decision, both for now and for the end of a readout. The rules that it claims to keep
// are written out in planner_rules.stet.
fn Planner.choose_step(self, camera: Size, situation: Situation) -> Step? {
  require camera < @run.tallies.size

  claim @keeps_priority(camera, situation, result)
  claim if result is some(step) { @is_needed(camera, step.filter) }
  claim if result is some(step) { @exposes_only_usable(camera, situation, step) }
  claim if result is some(step) { @has_allowed_length(camera, step) }
  claim if result is some(step) { @ends_by_sunrise(situation, step) }
  claim if result is none { @may_finish(camera, situation) }

  now = situation.now
  needed = @needed_filters(camera, situation.in_readout)
  chances = @chances(camera, needed)
  shortest = @run.setup.cameras[camera].shortest_exposure()
  in_time = @usable_in_time(camera, situation, chances)
  if situation.most_urgent(in_time) is some(urgent) {
    exposure = urgent.light.exposure_for(now, @run.setup.brightness, @run.setup.cameras[camera])
    return Step { filter: urgent.filter, action: :expose(exposure) }
  }

  // If sunrise is too near for a usable filter's picture, the camera doesn't wait for a shorter
  // one.
  if situation.most_urgent(chances) is not none { return none }

  filter = try @filter_to_watch(camera, needed, now)
  if not @run.twilight.has_time_for(situation.ready_time(filter), shortest) { return none }
  if now < @tests_due[camera] and next_to_open(chances, now) is some(next) {
    until = min(next.window.opens, @tests_due[camera])
    if not @run.twilight.has_time_for(until, shortest) { return none }
    return Step { filter, action: :wait_until(until) }
  }

  Step { filter, action: :test_sky(shortest) }
}

// Without this test, a wheel could chase one fading filter after another, and be late for each.
fn Situation.can_reach(self, chance: Chance) -> Bool {
  @loaded == chance.filter or @changed_by <= chance.window.closes
}

// The soonest that a shutter could open through this filter.
fn Situation.ready_time(self, filter: Size) -> Duration {
  if @loaded == filter { @now } else { max(@now, @changed_by) }
}

fn Situation.most_urgent(self, chances: [Chance]) -> Chance? {
  claim if result is some(chosen) {
    chosen.window.contains(@now)
      and @can_reach(chosen)
      and any chance in chances { identical(chance, chosen) }
  }

  claim every other in chances {
    if other.window.contains(@now) and @can_reach(other) {
      result is some(chosen) and chosen.window.closes <= other.window.closes
    }
  }

  most_urgent(chances.filter(chance => @can_reach(chance)), @now)
}

// Returns none if there's no forecast for the filter yet.
fn Planner.chance(self, camera: Size, filter: Size) -> Chance? {
  // The claims on priority and on giving up rest on this function, so it says whose light and
  // limits it goes by. The guess after a saturated picture has no part in the window.
  claim if @run.forecast.predict(camera, filter) is some(predicted) {
    result is some(chance)
      and chance.filter == filter
      and identical(chance.light, predicted.exposure_light)
      and chance.window == predicted.light.window(@run.setup.brightness, @run.setup.cameras[camera])
  } else {
    result is none
  }

  predicted = try @run.forecast.predict(camera, filter)
  window = predicted.light.window(@run.setup.brightness, @run.setup.cameras[camera])
  Chance { filter, light: predicted.exposure_light, window }
}

// Leaves out the filters that have no forecast yet.
fn Planner.chances(self, camera: Size, filters: [Size]) -> List<Chance> {
  claim every filter in filters {
    if @chance(camera, filter) is some(expected) {
      any chance in result { identical(chance, expected) }
    }
  }

  claim every chance in result {
    filters.has(chance.filter)
      and @chance(camera, chance.filter) is some(expected)
      and identical(chance, expected)
  }

  filters.filter_map(filter => @chance(camera, filter))
}

// Whether the picture that the planner would take through this filter, from then, ends in time.
fn Planner.has_time_for(self, camera: Size, chance: Chance, start: Duration) -> Bool {
  spec equipment = @run.setup.cameras[camera]
  claim result
    == (@run.twilight is :dusk
      or start + chance.light.exposure_for(start, @run.setup.brightness, equipment) <= 0s)

  @run.twilight is :dusk
    or @run.twilight.has_time_for(
      start,
      chance.light.exposure_for(start, @run.setup.brightness, @run.setup.cameras[camera]),
    )
}

fn Planner.usable_in_time(
  self,
  camera: Size,
  situation: Situation,
  chances: [Chance],
) -> List<Chance> {
  claim every chance in chances {
    if chance.window.contains(situation.now)
        and @has_time_for(camera, chance, situation.ready_time(chance.filter)) {
      any kept in result {
        kept.filter == chance.filter and kept.window == chance.window
      }
    }
  }

  claim every kept in result {
    @has_time_for(camera, kept, situation.ready_time(kept.filter))
      and any chance in chances { identical(chance, kept) }
  }

  chances.filter(
    chance => chance.window.contains(situation.now)
      and @has_time_for(camera, chance, situation.ready_time(chance.filter))
  )
}

fn Planner.needed_filters(self, camera: Size, in_readout: Size?) -> List<Size> {
  claim every filter in result {
    filter < @run.tallies[camera].size and @run.tallies[camera][filter].missing() > 0
  }

  claim every filter, tally in @run.tallies[camera] {
    if tally.missing() > 0 and in_readout != filter { result.has(filter) }
  }

  var needed = List<Size>()
  for filter, tally in @run.tallies[camera] {
    expected = if in_readout == filter { 1 } else { 0 }
    if tally.missing() > expected { needed.push(filter) }
  }

  needed
}

// The first filter to become usable is the least sensitive at dusk, and the most sensitive at dawn.
fn Planner.filter_to_watch(self, camera: Size, needed: [Size], now: Duration) -> Size? {
  claim if result is some(filter) { needed.has(filter) }
  claim every filter in needed {
    if result is none { @is_given_up(camera, filter, now) }
  }

  var lit = List<Size>()
  for at, filter in needed {
    invariant every earlier in needed[..at] {
      not lit.is_empty() or @is_given_up(camera, earlier, now)
    }

    if not @is_given_up(camera, filter, now) { lit.push(filter) }
  }

  filters = @run.setup.cameras[camera].filters
  match @run.twilight {
    :dusk => lit.min_by(filter => filters[filter].sensitivity)
    :dawn => lit.max_by(filter => filters[filter].sensitivity)
  }
}

// A stated sensitivity may be wrong, so a filter is only given up after a picture of its own. At
// dawn there's no later chance, so one that was last seen too dark is tried again first.
fn Planner.is_given_up(self, camera: Size, filter: Size, now: Duration) -> Bool {
  has_evidence = match @run.twilight {
    :dusk => @run.forecast.is_measured(camera, filter)
    :dawn => @run.tallies[camera][filter].latest is some(:accepted | :too_bright)
  }

  has_evidence and @chance(camera, filter) is some(chance) and chance.window.closes < now
}
