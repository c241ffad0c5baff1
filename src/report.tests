import ./samples { camera, setup_of }
import ./tally { Picture }

test clock_time {
  0s    => "+00:00"
  61.9s => "+01:01"
  -0.1s => "-00:01"
  -25m  => "-25:00"
  2h    => "+120:00"
}

test exposure_time {
  12.344s => "12.34s"
  25ms    => "0.0250s"
  1us     => "0.000001s"
}

test "the results list what was accepted, and account for all the rest" {
  var evening =
    Evening(setup_of([camera("a", [1.0, 4.0], 2), camera("b", [0.1], 99), camera("c", [1.0], 1)]))
  _ = evening.record(0, 0, Picture { start: 65s, exposure: 2s, pointing: 4, brightness: 30_000 })
  _ = evening.record(1, 0, Picture { start: 65s, exposure: 1s, pointing: 4, brightness: 1500 })
  expect results(evening) == """
    Accepted pictures: 1 of 104 wanted (1 rejected)
    Times count from sunset.
    camera  filter   start  exposure  brightness  pointing
    a       f0      +01:05     2.00s       30000         4

    Pictures left for dawn: 103
    Times count from sunrise.
    camera  filter  pictures    from   until  exposure
    a       f1             2  -20:19  -19:31  20.00s
    a       f0             1  -13:43  -13:23  20.00s
    b       f0            78  -02:45  +14:17  20.00s to 1.00s
    No time is set for 21 of b f0: dawn is too short.
    No time is set for 1 of c f0: its light wasn't measured.

    """
}

test "there are no empty tables" {
  expect results(Evening(setup_of([camera("a", [1.0], 0)])))
    == "Accepted pictures: 0 of 0 wanted (0 rejected)\n\nPictures left for dawn: 0\n"
}
