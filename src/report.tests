import ./record { Record }
import ./samples { at_sunset, camera, entry, setup_of }
import ./tally { Picture }

test clock_time {
  0s    => "+00:00"
  61.9s => "+01:01"
  -0.1s => "-00:01"
  -25m  => "-25:00"
  2h    => "+120:00"
}

test exposure_time {
  12.344s, none      => "12.34s"
  25ms, none         => "0.0250s"
  1us, none          => "0.000001s"
  3.375s, 125ms      => "3.375s"
  1s, 125ms          => "1.00s"
  31.25ms, 15.625ms  => "0.03125s"
  86399.999999s, 1us => "86399.999999s"
}

test "the results list what was accepted, and account for all the rest" {
  var evening =
    at_sunset(setup_of([camera("a", [1.0, 4.0], 2), camera("b", [0.1], 99), camera("c", [1.0], 1)]))
  _ = evening.judge(0, 0, Picture { start: 65s, exposure: 2s, pointing: 4, brightness: 30_000 })
  _ = evening.judge(1, 0, Picture { start: 65s, exposure: 1s, pointing: 4, brightness: 1500 })
  expect results(evening) == """
    Accepted pictures: 1 of 104 wanted (1 rejected)
    Times count from sunset.
    camera  filter   start  exposure  brightness  pointing
    a       f0      +01:05     2.00s       30000         4

    Pictures left for dawn: 103
    Times count from sunrise. They are a forecast, so measure the sky first.
    camera  filter  pictures    from   until  exposure
    a       f1             2  -20:19  -19:31  20.00s
    a       f0             1  -13:43  -13:23  20.00s
    b       f0             6  -02:45  -00:09  20.00s to 16.89s
    No time is set for 93 of b f0: dawn is too short.
    No time is set for 1 of c f0: its light wasn't measured.

    """
}

test "there are no empty tables" {
  expect results(at_sunset(setup_of([camera("a", [1.0], 0)])))
    == "Accepted pictures: 0 of 0 wanted (0 rejected)\n\nPictures left for dawn: 0\n"
}

test "the warning about dawn's times is only printed above a timetable" {
  expect results(at_sunset(setup_of([camera("a", [1.0])]))) == """
    Accepted pictures: 0 of 3 wanted (0 rejected)

    Pictures left for dawn: 3
    No time is set for 3 of a f0: its light wasn't measured.

    """
}

test "recorded pictures are counted in the setup's order, and aren't in the table" {
  earlier = Record { pictures: [entry("b", "f0"), entry("a", "f1"), entry("a", "f1")] }
  var evening =
    RunState(setup_of([camera("a", [1.0, 4.0], 2), camera("b", [1.0], 1)]), earlier, :dusk)
  expect results(evening) == """
    Accepted pictures: 3 of 5 wanted (0 rejected)
    Already have 2 of a f1.
    Already have 1 of b f0.

    Pictures left for dawn: 2
    No time is set for 2 of a f0: its light wasn't measured.

    """

  _ = evening.judge(0, 0, Picture { start: 65s, exposure: 2s, pointing: 4, brightness: 30_000 })
  expect accepted_pictures(evening) == """
    Accepted pictures: 4 of 5 wanted (0 rejected)
    Already have 2 of a f1.
    Already have 1 of b f0.
    Times count from sunset.
    camera  filter   start  exposure  brightness  pointing
    a       f0      +01:05     2.00s       30000         4

    """
}

fn number(word: Str) -> Int { word.to_int() else panic("{word} isn't a number") }

test "for any evening, the printed results account for each filter's pictures once" (
  sample: samples.SetupSample,
  limit: samples.Level,
) {
  evening = samples.after_run(sample.setup(), limit)
  printed = results(evening)
  (dusk, some(morning)) = printed.cut_text("\n\n") else panic("there are two sections")
  var all_accepted = 0, all_wanted = 0
  for index, used in evening.setup.cameras {
    for position, filter in used.filters {
      var listed = List<(Int, Int)>(), left = 0
      for line in dusk.lines() {
        if line.words().list() is [camera_name, filter_name, _, _, brightness, pointing]
            and camera_name == used.name
            and filter_name == filter.name {
          listed.push((number(brightness), number(pointing)))
        }
      }

      for line in morning.lines() {
        words = line.words().list()
        if words[0] == used.name and words[1] == filter.name { left += number(words[2]) }
        if line.contains(" of {used.name} {filter.name}: ") { left += number(words[5]) }
      }

      accepted = evening.tallies[index][position].accepted
      expect listed == accepted.map(picture => (Int(picture.brightness), picture.pointing))
      expect listed.size + left == filter.pictures
      all_accepted += listed.size
      all_wanted += filter.pictures
    }
  }

  expect dusk.starts_with("Accepted pictures: {all_accepted} of {all_wanted} wanted ")
  expect morning.starts_with("Pictures left for dawn: {all_wanted - all_accepted}\n")
}

data EarlierPicture { camera: samples.Level, filter: samples.Level, brightness: u16 }

test "for any record and any dawn, the printed results account for each filter's pictures once" (
  sample: samples.SetupSample,
  earlier: List<EarlierPicture>,
  limit: samples.Level,
) {
  pictures = earlier.map(each => entry("c{each.camera}", "f{each.filter}", each.brightness))
  morning = samples.after_run(sample.setup(), limit, Record { pictures }, dawn_lead: 10m)
  allowed = morning.setup.brightness
  lines = results(morning).lines()
  var already = List<Text>(), needed = List<Text>(), all_missing = 0, all_wanted = 0
  for used in morning.setup.cameras {
    for filter in used.filters {
      good = pictures.count(
        each => each.camera == used.name
          and each.filter == filter.name
          and allowed.min <= each.brightness <= allowed.max
      )
      had = min(good, filter.pictures)
      listed = lines.count(
        line => line.words().list().first_items(2).join(" ") == "{used.name} {filter.name}"
      )
      missing = filter.pictures - had - listed
      if had != 0 {
        already.push("Already have {had} of {used.name} {filter.name}.")
      }

      if missing != 0 {
        needed.push("Still need {missing} of {used.name} {filter.name}.")
      }

      all_missing += missing
      all_wanted += filter.pictures
    }
  }

  expect lines[0].starts_with(
    "Accepted pictures: {all_wanted - all_missing} of {all_wanted} wanted "
  )
  expect lines.filter(line => line.starts_with("Already")).join("\n") == already.join("\n")
  expect lines.last_items(needed.size + 1).join("\n")
    == (["Pictures still missing: {all_missing}"] + needed).join("\n")
}

type StepMicros = Int where 1 <= it <= 2_000_000

test "with any step, the results and the plan print just the lengths that were taken or planned" (
  step: StepMicros,
) {
  stepped = Camera { ..camera("b", [0.3], 20), exposure_step: step * 1us }
  evening = samples.after_run(setup_of([camera("a", [1.0]), stepped]), 2)
  shots = dawn_plan.plan(evening)[1][0].shots
  var planned: List<Duration> = [shots[0].exposure, shots[shots.size - 1].exposure]
  planned.dedup()
  taken = evening.tallies[1][0].accepted.map(picture => picture.exposure)

  rows = results(evening).lines().filter(line => line.starts_with("b ")).join(" ")
  expect not taken.is_empty()
  expect rows.words().filter(word => word.ends_with("s")).join(" ")
    == (taken + planned).map(length => samples.in_full(length)).join(" ")
}
