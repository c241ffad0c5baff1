// What a run has yielded so far, and what each camera should do next. At dawn, a filter runs out of
// light when the sky gets too bright for it.
import ./forecast { Forecast }
import ./priority { Chance, most_urgent, next_to_open }
import ./record { Record, good_pictures }
import ./setup { Setup }
import ./tally { Picture, Tally, Verdict }
import ./twilight { Twilight }

// A camera that's waiting for a usable sky looks this often, in case the forecast is wrong.
const test_interval = 1m

pub type Action =
  | expose(Duration)
  | test_sky(Duration)  // An exposure that measures the light, and isn't expected to count.
  | wait_until(Duration)

// What to do once the filter is in place.
pub data Step { filter: Size, action: Action }

// What a camera's next step depends on, besides the pictures so far.
type Situation {
  now: Duration,
  loaded: Size?,             // The filter that's in place.
  changed_by: Duration,      // When any other filter could be in place.
  in_readout: Size? = none,  // The filter of a picture that isn't judged yet, but should count.
}

// Without this test, a wheel could chase one fading filter after another, and be late for each.
fn Situation.can_reach(self, chance: Chance) -> Bool {
  @loaded == chance.filter or @changed_by <= chance.window.closes
}

// The soonest that a shutter could open through this filter.
fn Situation.ready_time(self, filter: Size) -> Duration {
  if @loaded == filter { @now } else { max(@now, @changed_by) }
}

fn Situation.most_urgent(self, chances: [Chance]) -> Chance? {
  claim if result is some(chosen) {
    chosen.window.contains(@now)
      and @can_reach(chosen)
      and any chance in chances { identical(chance, chosen) }
  }

  claim every other in chances {
    if other.window.contains(@now) and @can_reach(other) {
      result is some(chosen) and chosen.window.closes <= other.window.closes
    }
  }

  most_urgent(chances.filter(chance => @can_reach(chance)), @now)
}

pub type RunState {
  pub readonly setup: Setup,
  pub readonly twilight: Twilight,
  pub readonly tallies: List<List<Tally>>,  // By camera, and then by filter.
  pub readonly forecast: Forecast,
  tests_due: List<Duration>,
}
  // Each filter of each camera has a tally, with the range and the count that the setup asks for.
  claim @tallies.size == @setup.cameras.size
  claim every camera, tallies in @tallies { tallies.size == @setup.cameras[camera].filters.size }
  claim every camera, tallies in @tallies {
    every filter, tally in tallies {
      tally.allowed == @setup.brightness
        and tally.wanted == @setup.cameras[camera].filters[filter].pictures
    }
  }

  claim @tests_due.size == @tallies.size
  claim every method { identical(@setup, old @setup) and @twilight == old @twilight }

pub fn RunState.new(setup: Setup, earlier: Record, twilight: Twilight) -> RunState {
  claim identical(result.setup, setup) and result.twilight == twilight
  claim every tallies in result.tallies {
    every tally in tallies { tally.accepted.is_empty() and tally.rejected == 0 }
  }

  // A recorded picture counts for its own camera and filter if it's in range, up to the number
  // wanted.
  claim every index, camera in setup.cameras {
    every position, filter in camera.filters {
      result.tallies[index][position].from_record == min(
        good_pictures(earlier.pictures, camera.name, filter.name, setup.brightness),
        filter.pictures,
      )
    }
  }

  recorded = earlier.count_good(setup.brightness)
  RunState {
    setup,
    twilight,
    tallies: setup.cameras.map(
      camera => camera.filters.map(
        filter => Tally(
          setup.brightness,
          filter.pictures,
          recorded.get((camera.name, filter.name)) else 0,
        )
      )
    ),
    forecast: Forecast(setup.cameras, twilight),
    tests_due: List.filled(setup.cameras.size, -forever),
  }
}

pub fn RunState.snapshot(self) -> RunState {
  claim identical(result, self)

  self
}

pub fn RunState.judge(edit self, camera: Size, filter: Size, picture: Picture) -> Verdict {
  require camera < @tallies.size, filter < @tallies[camera].size

  // The picture counts exactly if it's in the setup's range, and then for its own camera and
  // filter.
  claim (result is :accepted)
    == (@setup.brightness.min <= picture.brightness <= @setup.brightness.max)

  spec before = (old @tallies)[camera][filter]
  claim @tallies[camera][filter].from_record == before.from_record
  claim if result is :accepted {
    @tallies[camera][filter].accepted == before.accepted + [picture]
      and @tallies[camera][filter].rejected == before.rejected
  } else {
    @tallies[camera][filter].accepted == before.accepted
      and @tallies[camera][filter].rejected == before.rejected + 1
  }

  // No other tally changes.
  claim every other_camera, tallies in @tallies {
    every other_filter, tally in tallies {
      if other_camera != camera or other_filter != filter {
        tally == (old @tallies)[other_camera][other_filter]
      }
    }
  }

  @forecast.observe(camera, filter, picture)
  @tests_due[camera] = picture.start + test_interval
  @tallies[camera][filter].judge(picture)
}

// Returns none if there's no forecast for the filter yet.
fn RunState.chance(self, camera: Size, filter: Size) -> Chance? {
  // The claims on priority and on giving up rest on this function, so it says whose light and
  // limits it goes by. The guess after a saturated picture has no part in the window.
  claim if @forecast.predict(camera, filter) is some(predicted) {
    result is some(chance)
      and chance.filter == filter
      and identical(chance.light, predicted.exposure_light)
      and chance.window == predicted.light.window(@setup.brightness, @setup.cameras[camera])
  } else {
    result is none
  }

  predicted = try @forecast.predict(camera, filter)
  window = predicted.light.window(@setup.brightness, @setup.cameras[camera])
  Chance { filter, light: predicted.exposure_light, window }
}

// Leaves out the filters that have no forecast yet.
fn RunState.chances(self, camera: Size, filters: [Size]) -> List<Chance> {
  claim every filter in filters {
    if @chance(camera, filter) is some(expected) {
      any chance in result { identical(chance, expected) }
    }
  }

  claim every chance in result {
    filters.has(chance.filter)
      and @chance(camera, chance.filter) is some(expected)
      and identical(chance, expected)
  }

  filters.filter_map(filter => @chance(camera, filter))
}

// Whether the picture that the planner would take through this filter, from then, ends in time.
fn RunState.has_time_for(self, camera: Size, chance: Chance, start: Duration) -> Bool {
  spec equipment = @setup.cameras[camera]
  claim result
    == (@twilight is :dusk
      or start + chance.light.exposure_for(start, @setup.brightness, equipment) <= 0s)

  @twilight is :dusk
    or @twilight.has_time_for(
      start,
      chance.light.exposure_for(start, @setup.brightness, @setup.cameras[camera]),
    )
}

// Returns none when the camera has nothing more to do in this run.
pub fn RunState.next_step(self, camera: Size, now: Duration, loaded: Size?) -> Step? {
  require camera < @tallies.size

  spec equipment = @setup.cameras[camera]
  spec turned = now + equipment.filter_change

  // While a needed filter is usable, and its picture would end in time, the camera exposes it or
  // one that runs out of light no later.
  claim every filter, tally in @tallies[camera] {
    if tally.missing() > 0
        and @chance(camera, filter) is some(other)
        and other.window.opens <= now <= other.window.closes
        and (loaded == filter or now + equipment.filter_change <= other.window.closes)
        and @has_time_for(camera, other, if loaded == filter { now } else { turned }) {
      result is some(step)
        and step.action is :expose(_)
        and @chance(camera, step.filter) is some(chosen)
        and chosen.window.closes <= other.window.closes
    }
  }

  // What it exposes is usable too, and doesn't run out of light while the wheel turns.
  claim if result is some(step) and step.action is :expose(exposure) {
    @chance(camera, step.filter) is some(chosen)
      and chosen.window.opens <= now <= chosen.window.closes
      and (loaded == step.filter or now + equipment.filter_change <= chosen.window.closes)
      and exposure == chosen.light.exposure_for(now, @setup.brightness, equipment)
  }

  // No light is spent on a filter that has its pictures.
  claim if result is some(step) { @tallies[camera][step.filter].missing() > 0 }
  claim if result is some(step) and step.action is :expose(exposure) | :test_sky(exposure) {
    equipment.exposure.min <= exposure <= equipment.exposure.max and equipment.is_round(exposure)
  }

  // No exposure is longer than the useful limit, unless it's the camera's shortest.
  claim if result is some(step) and step.action is :expose(exposure) | :test_sky(exposure) {
    equipment.is_shortest(exposure)
      or (@forecast.predict(camera, step.filter)?.light is some(light)
        and exposure <= light.useful_limit())
  }

  // No exposure through the filter that's in place would end after sunrise.
  claim if @twilight is :dawn
      and result is some(step)
      and loaded == step.filter
      and step.action is :expose(exposure) | :test_sky(exposure) {
    now + exposure <= 0s
  }

  // A camera never quits on a filter that may still have light, or on the word of an estimate, or
  // at dawn after a picture that was too dark. That's unless sunrise is too near.
  claim every filter, tally in @tallies[camera] {
    if result is none
        and tally.missing() > 0
        and not @is_out_of_time(camera, Situation { now, loaded, changed_by: turned }) {
      @chance(camera, filter) is some(lost) and lost.window.closes < now and match @twilight {
        :dusk => @forecast.is_measured(camera, filter)
        :dawn => tally.latest is some(:accepted | :too_bright)
      }
    }
  }

  changed_by = now + @setup.cameras[camera].filter_change
  @choose_step(camera, Situation { now, loaded, changed_by })
}

// Whether it's too near sunrise for the camera's next test, or for a usable filter's picture.
spec fn RunState.is_out_of_time(self, camera: Size, situation: Situation) -> Bool {
  next_test = max(max(situation.now, situation.changed_by), @tests_due[camera])
  @twilight is :dawn
    and (next_test + @setup.cameras[camera].shortest_exposure() > 0s
      or any filter, tally in @tallies[camera] {
        tally.missing() > 0
          and @chance(camera, filter) is some(usable)
          and usable.window.contains(situation.now)
          and not @has_time_for(camera, usable, situation.ready_time(filter))
      })
}

fn RunState.choose_step(self, camera: Size, situation: Situation) -> Step? {
  require camera < @tallies.size, camera < @setup.cameras.size

  // While a needed filter is usable, and its picture would end in time, the camera exposes it or
  // one that runs out of light no later.
  claim every filter, tally in @tallies[camera] {
    if tally.missing() > 0
        and situation.in_readout != filter
        and @chance(camera, filter) is some(other)
        and other.window.opens <= situation.now <= other.window.closes
        and (situation.loaded == filter or situation.changed_by <= other.window.closes)
        and @has_time_for(camera, other, situation.ready_time(filter)) {
      result is some(step)
        and step.action is :expose(_)
        and @chance(camera, step.filter) is some(chosen)
        and chosen.window.opens <= situation.now <= chosen.window.closes <= other.window.closes
    }
  }

  claim if result is some(step) and step.action is :expose(exposure) {
    @chance(camera, step.filter) is some(chosen)
      and chosen.window.contains(situation.now)
      and situation.can_reach(chosen)
      and exposure
        == chosen.light.exposure_for(situation.now, @setup.brightness, @setup.cameras[camera])
  }

  claim if result is some(step) {
    step.filter < @tallies[camera].size and @tallies[camera][step.filter].missing() > 0
  }

  claim if result is some(step) and step.action is :expose(exposure) | :test_sky(exposure) {
    @setup.cameras[camera].exposure.min <= exposure <= @setup.cameras[camera].exposure.max
  }

  claim if result is some(step)
      and situation.loaded == step.filter
      and step.action is :expose(exposure) | :test_sky(exposure) {
    @twilight.has_time_for(situation.now, exposure)
  }

  claim every filter, tally in @tallies[camera] {
    if result is none and tally.missing() > 0 and situation.in_readout != filter {
      @is_given_up(camera, filter, situation.now) or @is_out_of_time(camera, situation)
    }
  }

  now = situation.now
  needed = @needed_filters(camera, situation.in_readout)
  chances = @chances(camera, needed)
  shortest = @setup.cameras[camera].shortest_exposure()
  in_time = @usable_in_time(camera, situation, chances)
  if situation.most_urgent(in_time) is some(urgent) {
    exposure = urgent.light.exposure_for(now, @setup.brightness, @setup.cameras[camera])
    return Step { filter: urgent.filter, action: :expose(exposure) }
  }

  // If sunrise is too near for a usable filter's picture, the camera doesn't wait for a shorter
  // one.
  if situation.most_urgent(chances) is not none { return none }

  filter = try @filter_to_watch(camera, needed, now)
  if not @twilight.has_time_for(situation.ready_time(filter), shortest) { return none }
  if now < @tests_due[camera] and next_to_open(chances, now) is some(next) {
    until = min(next.window.opens, @tests_due[camera])
    if not @twilight.has_time_for(until, shortest) { return none }
    return Step { filter, action: :wait_until(until) }
  }

  Step { filter, action: :test_sky(shortest) }
}

fn RunState.usable_in_time(
  self,
  camera: Size,
  situation: Situation,
  chances: [Chance],
) -> List<Chance> {
  claim every chance in chances {
    if chance.window.contains(situation.now)
        and @has_time_for(camera, chance, situation.ready_time(chance.filter)) {
      any kept in result {
        kept.filter == chance.filter and kept.window == chance.window
      }
    }
  }

  claim every kept in result {
    @has_time_for(camera, kept, situation.ready_time(kept.filter))
      and any chance in chances { identical(chance, kept) }
  }

  chances.filter(
    chance => chance.window.contains(situation.now)
      and @has_time_for(camera, chance, situation.ready_time(chance.filter))
  )
}

// Returns the filter that the camera is likely to want once the picture of `taken` is read out.
pub fn RunState.filter_after_readout(self, camera: Size, now: Duration, taken: Step) -> Size {
  if taken.action is :test_sky(_) { return taken.filter }
  after_readout = Situation {
    now: now + @setup.cameras[camera].readout,
    loaded: taken.filter,
    changed_by: now + @setup.cameras[camera].filter_change,
    in_readout: taken.filter,
  }

  @choose_step(camera, after_readout)?.filter else taken.filter
}

fn RunState.needed_filters(self, camera: Size, in_readout: Size?) -> List<Size> {
  claim every filter in result {
    filter < @tallies[camera].size and @tallies[camera][filter].missing() > 0
  }

  claim every filter, tally in @tallies[camera] {
    if tally.missing() > 0 and in_readout != filter { result.has(filter) }
  }

  var needed = List<Size>()
  for filter, tally in @tallies[camera] {
    expected = if in_readout == filter { 1 } else { 0 }
    if tally.missing() > expected { needed.push(filter) }
  }

  needed
}

// The first filter to become usable is the least sensitive at dusk, and the most sensitive at dawn.
fn RunState.filter_to_watch(self, camera: Size, needed: [Size], now: Duration) -> Size? {
  claim if result is some(filter) { needed.has(filter) }
  claim every filter in needed {
    if result is none { @is_given_up(camera, filter, now) }
  }

  var lit = List<Size>()
  for at, filter in needed {
    invariant every earlier in needed[..at] {
      not lit.is_empty() or @is_given_up(camera, earlier, now)
    }

    if not @is_given_up(camera, filter, now) { lit.push(filter) }
  }

  filters = @setup.cameras[camera].filters
  match @twilight {
    :dusk => lit.min_by(filter => filters[filter].sensitivity)
    :dawn => lit.max_by(filter => filters[filter].sensitivity)
  }
}

// A stated sensitivity may be wrong, so a filter is only given up after a picture of its own. At
// dawn there's no later chance, so one that was last seen too dark is tried again first.
fn RunState.is_given_up(self, camera: Size, filter: Size, now: Duration) -> Bool {
  has_evidence = match @twilight {
    :dusk => @forecast.is_measured(camera, filter)
    :dawn => @tallies[camera][filter].latest is some(:accepted | :too_bright)
  }

  has_evidence and @chance(camera, filter) is some(chance) and chance.window.closes < now
}
