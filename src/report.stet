// Words a run's results for the operator.
import unicode
import ./dawn_plan { Remainder }
import ./run_state { RunState }
import ./setup { Camera }
import ./tally { Tally }

// Minutes and seconds, rounded toward the earlier second.
pub fn clock_time(time: Duration) -> Text {
  seconds = time.round_down(1s).seconds()
  sign = if seconds < 0 { "-" } else { "+" }
  "{sign}{(seconds.abs() / 60).zero_pad(2)}:{(seconds.abs() % 60).zero_pad(2)}"
}

// Hundredths of a second are exact enough, except for a very short exposure, or for a camera with a
// step, whose dark frames are picked by the exact length.
pub fn exposure_time(exposure: Duration, step: Duration?) -> Text {
  var places = if exposure >= 1s { 2 } else if exposure >= 10ms { 4 } else { 6 }
  while step is not none and exposure.micros() % 10.pow(6 - places) != 0 { places += 1 }
  "{exposure.float_seconds().to_fixed(places)}s"
}

// A line such as "Already have 2 of wide L." for each filter whose count isn't 0.
fn filter_counts(run: RunState, words: Str, count: fn(Tally) -> Size) -> Text {
  var lines = ""
  for index, camera in run.setup.cameras {
    for filter, tally in run.tallies[index] {
      if count(tally) == 0 { continue }
      lines.add("{words} {count(tally)} of {camera.name} {camera.filters[filter].name}.\n")
    }
  }

  lines
}

fn accepted_pictures(run: RunState) -> Text {
  var rows: List<List<Text>> = [["camera", "filter", "start", "exposure", "brightness", "pointing"]]
  var wanted: i128 = 0, accepted = 0, rejected = 0
  for index, camera in run.setup.cameras {
    for filter, tally in run.tallies[index] {
      wanted += tally.wanted
      accepted += tally.from_record + tally.accepted.size
      rejected += tally.rejected
      for picture in tally.accepted {
        rows.push([
          camera.name,
          camera.filters[filter].name,
          clock_time(picture.start),
          exposure_time(picture.exposure, camera.exposure_step),
          "{picture.brightness}",
          "{picture.pointing}",
        ])
      }
    }
  }

  heading = "Accepted pictures: {accepted} of {wanted} wanted ({rejected} rejected)\n"
    + filter_counts(run, "Already have", tally => tally.from_record)
  if rows.size == 1 { return heading }
  origin = if run.twilight is :dusk { "sunset" } else { "sunrise" }
  heading
    + "Times count from {origin}.\n"
    + unicode.format_table(rows, [:left, :left, :right, :right, :right, :right])
}

// One filter's pictures for dawn.
type DawnEntry { camera: read Camera, filter: Str, remainder: Remainder }

fn dawn_timetable(entries: [DawnEntry]) -> Text {
  scheduled = entries.filter(entry => not entry.remainder.shots.is_empty())
  if scheduled.is_empty() { return "" }

  var rows: List<List<Text>> = [["camera", "filter", "pictures", "from", "until", "exposure"]]
  for entry in scheduled.sorted_by(entry => entry.remainder.shots[0].start) {
    shots = entry.remainder.shots
    (first, last) = (shots[0], shots[shots.size - 1])
    step = entry.camera.exposure_step
    var exposures = exposure_time(first.exposure, step)
    if last.exposure != first.exposure { exposures.add(" to {exposure_time(last.exposure, step)}") }
    rows.push([
      entry.camera.name,
      entry.filter,
      "{shots.size}",
      clock_time(first.start),
      clock_time(last.end()),
      exposures,
    ])
  }

  "Times count from sunrise. They are a forecast, so measure the sky first.\n"
    + unicode.format_table(rows, [:left, :left, :right, :right, :right])
}

fn DawnEntry.shortfall(self) -> Text {
  if @remainder.unscheduled() == 0 { return "" }
  reason = if @remainder.has_forecast() { "dawn is too short" } else { "its light wasn't measured" }
  "No time is set for {@remainder.unscheduled()} of {@camera.name} {@filter}: {reason}.\n"
}

fn left_for_dawn(evening: RunState) -> Text {
  var entries = List<DawnEntry>(), missing: i128 = 0
  for index, remainders in dawn_plan.plan(evening) {
    camera = evening.setup.cameras[index]
    for filter, remainder in remainders {
      missing += remainder.missing
      entries.push(DawnEntry { camera, filter: camera.filters[filter].name, remainder })
    }
  }

  "Pictures left for dawn: {missing}\n"
    + dawn_timetable(entries)
    + entries.map(entry => entry.shortfall()).join("")
}

fn still_missing(run: RunState) -> Text {
  var missing: i128 = 0
  for tallies in run.tallies {
    for tally in tallies { missing += tally.missing() }
  }

  "Pictures still missing: {missing}\n" + filter_counts(run, "Still need", tally => tally.missing())
}

pub fn results(run: RunState) -> Text {
  rest = match run.twilight {
    :dusk => left_for_dawn(run)
    :dawn => still_missing(run)
  }

  "{accepted_pictures(run)}\n{rest}"
}
