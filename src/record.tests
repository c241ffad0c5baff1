const example = `{"pictures":[{"twilight":"dusk","camera":"wide","filter":"L",`
  + `"start":674.2,"exposure":1,"brightness":38673,"pointing":40}]}`

test "the ticket's record is read" {
  entry = Entry {
    twilight: :dusk,
    camera: "wide",
    filter: "L",
    start: 674.2s,
    exposure: 1s,
    brightness: 38_673,
    pointing: 40,
  }

  expect parse(example).pictures == [entry]
  expect parse(example).highest_pointing() == 40 and no_record.highest_pointing() == 0
}

test "a record that's cut short isn't taken for a shorter one" {
  expect parse(example[..each(0..example.size)]) fails json.Error { .. }
}

test "a field that's missing, unknown, repeated or wrong makes a record malformed" {
  (from, to) = each(
    (example, "\{}"),
    (example, "[]"),
    (example, `{"pictures":null}`),
    ("]}", `],"notes":[]}`),
    ("]}", `],"pictures":[]}`),
    (`"exposure":1,`, ""),
    (`"exposure":1,`, `"exposure":1,"note":"",`),
    ("dusk", "noon"),
    ("38673", `"38673"`),
    (":40", ":1.5"),
    (":40", ":9223372036854775807"),
  )
  expect parse(example.replace(from, to)) fails json.Error { .. }
}
