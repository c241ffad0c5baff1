import ./samples

test "a length is rounded to the nearest whole number of steps, and a tie to the longer" {
  (step, length, rounded) = each(
    (1s, 7.3s, 7s),
    (2.5s, 9.63s, 10s),
    (1s, 7.5s, 8s),
    (1s, 7.499999s, 7s),
    (1s, 6.5s, 7s),
    (100ms, 7.25s, 7.3s),
    (3us, 3.000001s, 3s),
    (3us, 3.000002s, 3.000003s),
  )
  expect samples.stepped(step).round_exposure(length, 99s) == rounded
}

test "rounding stays within the camera's range and the useful limit" {
  expect samples.stepped(3s).round_exposure(1s, 99s) == 3s
  expect samples.stepped(400ms, min: 900ms).round_exposure(900ms, 99s) == 1.2s
  expect samples.stepped(3s).round_exposure(20s, 99s) == 18s
  expect samples.stepped(10s, max: 1h).round_exposure(99s, 99s) == 90s
  expect samples.stepped(10s, max: 1h).round_exposure(99s, 100s) == 100s
  expect samples.stepped(60s, min: 120s, max: 1h).round_exposure(120s, 99s) == 120s
}
