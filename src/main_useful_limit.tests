// How the command keeps to the useful limit.
import server/scenarios { run_command }
import ./main { success, with_setup }
import ./setup_files { camera, filter, setup_file }

test "until fading is measured, an exposure stops at 99.02 seconds" with scenarios {
  equipment = camera("main", 1s, 1h, [filter("Ha", 1)])
  source = setup_file([equipment], sky: 15.003, brightness: (1000, 3000))
  with_setup(source, () => {
    expect run_command("setup.json --quiet --speed 20") == success("""
      Accepted pictures: 1 of 1 wanted (1 rejected)
      Times count from sunset.
      camera  filter   start  exposure  brightness  pointing
      main    Ha      +00:02    99.02s        1485         2

      Pictures left for dawn: 0

      """)
  })
}

test "a longest exposure that's within the useful limit is used in full" with scenarios {
  equipment = camera("main", 1s, 90s, [filter("Ha", 1)])
  source = setup_file([equipment], sky: 16.0, brightness: (1000, 3000))
  with_setup(source, () => {
    expect run_command("setup.json --quiet --speed 20") == success("""
      Accepted pictures: 1 of 1 wanted (1 rejected)
      Times count from sunset.
      camera  filter   start  exposure  brightness  pointing
      main    Ha      +00:02    90.00s        1439         2

      Pictures left for dawn: 0

      """)
  })
}

test "a camera whose shortest exposure is over the useful limit uses just that" with scenarios {
  source = setup_file([camera("main", 120s, 1h, [filter("Ha", 2)])], sky: 99.8, mount_move: 3s)
  with_setup(source, () => {
    expect run_command("setup.json --quiet --speed 25") == success("""
      Accepted pictures: 0 of 2 wanted (1 rejected)

      Pictures left for dawn: 2
      No time is set for 2 of main Ha: dawn is too short.

      """)
  })
}

test "a filter that needs more than the useful limit until sunrise gets no time" with scenarios {
  equipment = camera("main", 1s, 1h, [filter("Ha", 3)])
  source =
    setup_file([equipment], sky: 15.0, halving_time: 200s, brightness: (2000, 4000), mount_move: 3s)
  with_setup(source, () => {
    expect run_command("setup.json --quiet --speed 2") == success("""
      Accepted pictures: 0 of 3 wanted (1 rejected)

      Pictures left for dawn: 3
      No time is set for 3 of main Ha: dawn is too short.

      """)
  })
}

test "no camera gets a time after sunrise, whatever its longest exposure" with scenarios {
  cameras = [
    camera("main", 1s, 1h, [filter("Ha", 2)], readout: 2s),
    camera("side", 1s, 20s, [filter("OIII", 2)], readout: 2s),
  ]

  source = setup_file(cameras, sky: 12.0, halving_time: 200s, mount_move: 3s)
  with_setup(source, () => {
    expect run_command("setup.json --quiet --speed 2") == success("""
      Accepted pictures: 0 of 4 wanted (2 rejected)

      Pictures left for dawn: 4
      No time is set for 2 of main Ha: dawn is too short.
      No time is set for 2 of side OIII: dawn is too short.

      """)
  })
}

test "the dawn plan keeps the useful limit, and stops at sunrise" with scenarios {
  cameras = [
    camera("main", 1s, 1h, [filter("Ha", 2)], readout: 100s),
    camera("side", 1s, 1h, [filter("OIII", 1, 0.73)], readout: 100s),
  ]

  source = setup_file(cameras, sky: 15.003, brightness: (900, 1912))
  with_setup(source, () => {
    expect run_command("setup.json --quiet --speed 20") == success("""
      Accepted pictures: 0 of 3 wanted (2 rejected)

      Pictures left for dawn: 3
      Times count from sunrise. They are a forecast, so measure the sky first.
      camera  filter  pictures    from   until  exposure
      main    Ha             1  -02:45  -01:06  99.02s
      No time is set for 1 of main Ha: dawn is too short.
      No time is set for 1 of side OIII: dawn is too short.

      """)
  })
}
