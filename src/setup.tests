const example: [u8] = embed "../examples/three-cameras.json"

// Returns what's wrong with the example once `from` has been replaced by `to`.
fn complaint(from: Str, to: Str) -> Text {
  _ = parse(example.replace(from, to)) catch e { return "{e}" }
  "nothing"
}

test "the example is read" {
  setup = parse(example)
  expect setup.brightness == BrightnessRange { min: 20_000, max: 40_000 }
  expect setup.cameras.map(camera => camera.filters.size) == [4, 3, 3]
  expect setup.cameras[1].exposure == ExposureRange { min: 2s, max: 30s }
}

test "the brightness range is in order, and leaves out black and saturated pictures" {
  message = `"brightness": needs 0 < min <= max < 65535`
  expect complaint("20000", "40000") == "nothing"
  expect complaint("20000", "40001") == message
  expect complaint("20000", "0") == message
  expect complaint("40000", "65535") == message
}

test "a number that's out of range is named" {
  expect complaint(`"min": 2,`, `"min": 31,`) == `"cameras[1].exposure": needs min <= max`
  expect complaint(`"min": 2,`, `"min": 0,`)
    == `"cameras[1].exposure.min": must be above 0 seconds, and at most a day`
  expect complaint(`"readout": 6`, `"readout": -1`)
    == `"cameras[0].readout": must be from 0 seconds to a day`
  expect complaint(`"pictures": 4`, `"pictures": -1`)
    == `"cameras[1].filters[0].pictures": must be at least 0, and not too large`
  expect complaint("0.08", "0") == `"cameras[1].filters[0].sensitivity": must be above 0`
  expect complaint("0.01", "2") == `"simulation.noise": must be from 0 to 1`
}

test "names are distinct and printable" {
  expect complaint("deep", "wide")
    == `"cameras": needs at least one camera, and a different name for each`
  expect complaint("OIII", "Ha")
    == `"cameras[2].filters": needs at least one filter, and a different name for each`
  expect complaint(`"U"`, each(`"U\n"`, `" "`))
    == `"cameras[1].filters[0].name": must be printable, and not blank`
}

test "a misspelled field isn't ignored" {
  expect complaint("noise", "noize").ends_with("noize isn't allowed here. Did you mean noise?")
}
