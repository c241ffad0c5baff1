const example: [u8] = embed "../examples/three-cameras.json"

// Returns what's wrong with the example once `from` has been replaced by `to`.
fn complaint(from: Str, to: Str) -> Text {
  _ = parse(example.replace(from, to)) catch e { return "{e}" }
  "nothing"
}

test "the example is read" {
  setup = parse(example)
  expect setup.brightness == BrightnessRange { min: 20_000, max: 40_000 }
  expect setup.cameras.map(camera => camera.filters.size) == [4, 3, 3]
  expect setup.cameras[1].exposure == ExposureRange { min: 2s, max: 30s }
}

test "the brightness range is in order, and leaves out black and saturated pictures" {
  message = `"brightness": needs 0 < min <= max < 65535`
  expect complaint("20000", "40000") == "nothing"
  expect complaint("20000", "40001") == message
  expect complaint("20000", "0") == message
  expect complaint("40000", "65535") == message
}

test "a number that's out of range is named" {
  expect complaint(`"min": 2,`, `"min": 31,`) == `"cameras[1].exposure": needs min <= max`
  expect complaint(`"min": 2,`, `"min": 0,`)
    == `"cameras[1].exposure.min": must be above 0 seconds, and at most a day`
  expect complaint(`"readout": 6`, `"readout": -1`)
    == `"cameras[0].readout": must be from 0 seconds to a day`
  expect complaint(`"pictures": 4`, `"pictures": -1`)
    == `"cameras[1].filters[0].pictures": must be at least 0, and not too large`
  expect complaint("0.08", "0") == `"cameras[1].filters[0].sensitivity": must be above 0`
  expect complaint("0.01", "2") == `"simulation.noise": must be from 0 to 1`
}

// The second camera's exposures are from 2 to 30 seconds.
fn step_complaint(step: Str) -> Text {
  complaint(`"readout": 14`, "\"exposure_step\": {step}, \"readout\": 14")
}

test "a step is optional, above 0 and at most a day" {
  expect parse(example).cameras.all(camera => camera.exposure_step is none)
  expect step_complaint(each("0.000001", "2.5", "null")) == "nothing"
  expect complaint(`"max": 30 }`, `"max": 86400 }, "exposure_step": 86400`) == "nothing"
  expect step_complaint(each("0", "-1", "86400.000001", "86401"))
    == `"cameras[1].exposure_step": must be above 0 seconds, and at most a day`
  expect step_complaint(each(`"1"`, "true", "1e300")).starts_with(`"cameras[1].exposure_step": `)
}

test "a step has to leave the camera an exposure that it can take" {
  message = `"cameras[1]": needs a multiple of its exposure_step from its exposure's min to its max`
  expect step_complaint("30") == "nothing"
  expect step_complaint("30.000001") == message
  expect complaint(`"max": 30 }`, `"max": 2.9 }, "exposure_step": 1.5`) == message
}

test "names are distinct and printable" {
  expect complaint("deep", "wide")
    == `"cameras": needs at least one camera, and a different name for each`
  expect complaint("OIII", "Ha")
    == `"cameras[2].filters": needs at least one filter, and a different name for each`
  expect complaint(`"U"`, each(`"U\n"`, `" "`))
    == `"cameras[1].filters[0].name": must be printable, and not blank`
}

test "a misspelled field isn't ignored" {
  expect complaint("noise", "noize").ends_with("noize isn't allowed here. Did you mean noise?")
}
