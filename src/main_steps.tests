// What the command does for a camera with an `exposure_step`.
import server/scenarios { run_command, write_file }
import ./main { example, listed, recorded, success, with_setup }
import ./setup_files { camera, filter, setup_file }

test "an exposure is rounded down to a whole number of steps" with scenarios {
  equipment = camera("main", 1s, 20s, [filter("R", 2)], step: 1s, readout: 2.1s)
  source = setup_file([equipment], sky: 4200.06)
  with_setup(source, () => {
    expect run_command("setup.json --quiet --speed 5") == success("""
      Accepted pictures: 2 of 2 wanted (1 rejected)
      Times count from sunset.
      camera  filter   start  exposure  brightness  pointing
      main    R       +00:03     7.00s       29399         2
      main    R       +00:12     7.00s       29397         3

      Pictures left for dawn: 0

      """)
  })
}

test "an exposure is rounded up, but only for the camera that has the step" with scenarios {
  cameras = [
    camera("main", 2.5s, 20s, [filter("R", 1)], step: 2.5s, readout: 1.6s),
    camera("side", 3.3s, 3.3s, [filter("L", 1, 3.0)]),
  ]

  source = setup_file(cameras, sky: 3200.01)
  with_setup(source, () => {
    expect run_command("setup.json --quiet --speed 4") == success("""
      Accepted pictures: 2 of 2 wanted (1 rejected)
      Times count from sunset.
      camera  filter   start  exposure  brightness  pointing
      main    R       +00:04    10.00s       31998         2
      side    L       +00:00     3.30s       31680         1

      Pictures left for dawn: 0

      """)
  })
}

test "a picture that a coarse step puts out of range is rejected" with scenarios {
  cameras = [
    camera("coarse", 5s, 20s, [filter("R", 1)], step: 5s, readout: 46.1s),
    camera("fine", 5s, 20s, [filter("R", 1)], step: 2.5s, readout: 46.1s),
  ]

  source = setup_file(cameras, sky: 3122.0)
  with_setup(source, () => {
    expect run_command("setup.json --quiet --dawn 1 --speed 15") == success("""
      Accepted pictures: 1 of 2 wanted (2 rejected)
      Times count from sunrise.
      camera  filter   start  exposure  brightness  pointing
      fine    R       -00:09     7.50s       23414         2

      Pictures still missing: 1
      Still need 1 of coarse R.

      """)
  })
}

test "dawn takes, shows and records rounded lengths, and a recorded picture of any length counts"
    with scenarios {
  equipment = camera("main", 0.5s, 20s, [filter("B", 3)], step: 0.5s, readout: 1.6s)
  source = setup_file([equipment], sky: 6800.13)
  earlier = """
    \{"pictures": [\{"twilight": "dusk", "camera": "main", "filter": "B", "start": 100.5,
      "exposure": 6.37, "brightness": 30000, "pointing": 9}]}
    """

  with_setup(source, () => {
    write_file("night.json", earlier)
    result = run_command("setup.json --record night.json --dawn 1 --speed 4")
    expect result.exit_code == 0 and result.stderr.count("shutter open for 4.50s\n") == 2
    expect result.stdout == """
      Accepted pictures: 3 of 3 wanted (1 rejected)
      Already have 1 of main B.
      Times count from sunrise.
      camera  filter   start  exposure  brightness  pointing
      main    B       -00:58     4.50s       30587        11
      main    B       -00:52     4.50s       30588        12

      Pictures still missing: 0

      """
    expect recorded().map(entry => entry.exposure) == [6.37s, 4.5s, 4.5s]
  })
}

test "the dawn plan's times follow from the rounded lengths" with scenarios {
  equipment =
    camera("main", 1s, 10s, [filter("Ha", 5)], step: 1s, readout: 26s, filter_change: 200s)
  source = setup_file([equipment], sky: 19.03, brightness: (200, 305))
  with_setup(source, () => {
    expect run_command("setup.json --quiet --speed 50") == success("""
      Accepted pictures: 0 of 5 wanted (1 rejected)

      Pictures left for dawn: 5
      Times count from sunrise. They are a forecast, so measure the sky first.
      camera  filter  pictures    from   until  exposure
      main    Ha             5  -02:57  -00:29  10.00s to 7.00s

      """)
  })
}

test "a fine step's length is printed in full, and other lengths as usual" with scenarios {
  cameras = [
    camera("main", 1s, 20s, [filter("R", 1)], step: 0.125s, readout: 1.3s),
    camera("side", 1.234s, 1.234s, [filter("L", 1, 3.0)]),
    camera("deep", 1s, 1s, [filter("V", 1, 3.0)], step: 0.125s),
  ]

  source = setup_file(cameras, sky: 9000.04)
  with_setup(source, () => {
    result = run_command("setup.json --speed 2")
    expect result.exit_code == 0 and result.stderr.contains("main R: shutter open for 3.375s\n")
    expect result.stderr.contains("side L: shutter open for 1.23s\n")
    expect result.stdout == """
      Accepted pictures: 3 of 3 wanted (1 rejected)
      Times count from sunset.
      camera  filter   start  exposure  brightness  pointing
      main    R       +00:02    3.375s       30374         2
      side    L       +00:00     1.23s       33318         1
      deep    V       +00:00     1.00s       27000         1

      Pictures left for dawn: 0

      """
  })
}

test "the dawn plan prints a fine step's length in full" with scenarios {
  equipment =
    camera("main", 1s, 10s, [filter("Ha", 5)], step: 0.125s, readout: 26s, filter_change: 200s)
  source = setup_file([equipment], sky: 19.03, brightness: (200, 305))
  with_setup(source, () => {
    expect run_command("setup.json --quiet --speed 35") == success("""
      Accepted pictures: 0 of 5 wanted (1 rejected)

      Pictures left for dawn: 5
      Times count from sunrise. They are a forecast, so measure the sky first.
      camera  filter  pictures    from   until  exposure
      main    Ha             5  -02:57  -00:28  10.00s to 7.375s

      """)
  })
}

test "a coarse step doesn't make a camera quit when the useful limit falls under it"
    with scenarios {
  (others, some(narrow)) = example.cut_text(`"narrow",`) else panic("the example has that camera")
  coarse = narrow
    .replace(
      `"min": 1, "max": 20 }`,
      "\"min\": {each(1, 60)}, \"max\": 120 }, \"exposure_step\": 60",
    )
    .replace(`200, "noise": 0.01, "sensitivity_error": 0.1`, "150")
  with_setup("{others}\"narrow\",{coarse}", () => {
    result = run_command("setup.json --dawn 25 --quiet")
    expect listed(result.stdout).count(row => row.starts_with("narrow ")) == 4
  })
}

// A camera whose first step is over the useful limit.
fn coarse_setup(readout: Duration, pictures: Int, sky: F64) -> Text {
  setup_file([camera("main", 1s, 1h, [filter("Ha", pictures)], step: 2m, readout: readout)], sky)
}

test "the evening uses a first step that's over the useful limit" with scenarios {
  with_setup(coarse_setup(1s, 1, 250.004), () => {
    expect run_command("setup.json --quiet --speed 20") == success("""
      Accepted pictures: 1 of 1 wanted (0 rejected)
      Times count from sunset.
      camera  filter   start  exposure  brightness  pointing
      main    Ha      +00:00   120.00s       29986         1

      Pictures left for dawn: 0

      """)
  })
}

test "dawn uses a first step that's over the useful limit" with scenarios {
  with_setup(coarse_setup(1s, 2, 250.003), () => {
    expect run_command("setup.json --quiet --dawn 3 --speed 20") == success("""
      Accepted pictures: 1 of 2 wanted (0 rejected)
      Times count from sunrise.
      camera  filter   start  exposure  brightness  pointing
      main    Ha      -03:00   120.00s       29971         1

      Pictures still missing: 1
      Still need 1 of main Ha.

      """)
  })
}

test "the dawn plan uses a first step that's over the useful limit" with scenarios {
  with_setup(coarse_setup(60s, 2, 199.564), () => {
    expect run_command("setup.json --quiet --speed 25") == success("""
      Accepted pictures: 1 of 2 wanted (0 rejected)
      Times count from sunset.
      camera  filter   start  exposure  brightness  pointing
      main    Ha      +00:00   120.00s       23936         1

      Pictures left for dawn: 1
      Times count from sunrise. They are a forecast, so measure the sky first.
      camera  filter  pictures    from   until  exposure
      main    Ha             1  -02:25  -00:25  120.00s

      """)
  })
}
