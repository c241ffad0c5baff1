import ./samples

const example = `{"pictures":[{"twilight":"dusk","camera":"wide","filter":"L",`
  + `"start":674.2,"exposure":1,"brightness":38673,"pointing":40}]}`

test "every field of a recorded picture is read" {
  entry = Entry {
    twilight: :dusk,
    camera: "wide",
    filter: "L",
    start: 674.2s,
    exposure: 1s,
    brightness: 38_673,
    pointing: 40,
  }

  expect parse(example).pictures == [entry]
  expect parse(example).highest_pointing() == 40 and no_record.highest_pointing() == 0
}

test "a record that's cut short isn't taken for a shorter one" {
  expect parse(example[..each(0..example.size)]) fails json.Error { .. }
}

test "a field that's missing, unknown, repeated or wrong makes a record malformed" {
  (from, to) = each(
    (example, "\{}"),
    (example, "[]"),
    (example, `{"pictures":null}`),
    ("]}", `],"notes":[]}`),
    ("]}", `],"pictures":[]}`),
    (`"exposure":1,`, ""),
    (`"exposure":1,`, `"exposure":1,"note":"",`),
    ("dusk", "noon"),
    ("38673", `"38673"`),
    (":40", ":1.5"),
    (":40", ":9223372036854775807"),
  )
  expect parse(example.replace(from, to)) fails json.Error { .. }
}

test "a new picture leaves the old ones as they were written" {
  precise = example.replace("674.2", "6.7412345678912345678e2")
  var contents = Contents(precise)
  expect contents.bytes() == precise.bytes
  contents.add(Entry { ..samples.entry("deep", "U"), twilight: :dawn, start: -60.5s })
  expect contents.bytes().utf8() == precise.replace(
    "]}",
    ",\n"
      + `{"twilight":"dawn","camera":"deep","filter":"U",`
      + `"start":-60.5,"exposure":1,"brightness":30000,"pointing":1}]}`,
  )
}

test "whatever a record holds and however it's spaced, new pictures follow it, oldest first" (
  earlier: Record,
  new: Entries,
) {
  compact = json.encode(earlier)
  var contents = Contents(each(compact, json.pretty(compact), "\u{feff} {compact}\r\n"))
  for entry in new { contents.add(entry) }
  expect parse(contents.bytes()).pictures == earlier.pictures + new.sorted_by(entry => entry.start)
}
