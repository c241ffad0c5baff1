const allowed = BrightnessRange { min: 20_000, max: 40_000 }

fn picture_of(brightness: Counts) -> Picture {
  Picture { start: 0s, exposure: 1s, pointing: 1, brightness }
}

test verdict_on {
  0, allowed      => :too_dark
  19_999, allowed => :too_dark
  20_000, allowed => :accepted
  40_000, allowed => :accepted
  40_001, allowed => :too_bright
  65_535, allowed => :too_bright
}

test "a rejected picture is still missing" {
  var tally = Tally(allowed, 3, 0)
  expect tally.judge(picture_of(50_000)) == :too_bright
  expect tally.judge(picture_of(30_000)) == :accepted
  expect tally.judge(picture_of(10_000)) == :too_dark
  expect tally.accepted == [picture_of(30_000)]
  expect tally.rejected == 2 and tally.missing() == 2
}
