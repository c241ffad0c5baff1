// What the command does with `--dawn`.
import server/scenarios { run_command, start_command, wait }
import ./main { as_listed, example, listed, recorded, success, with_setup }
import ./setup_files { camera, filter, setup_file }

test "an evening and a dawn get all of the example's pictures" with scenarios {
  with_setup(example, () => {
    expect run_command("setup.json --record night.json").exit_code == 0
    result = run_command("setup.json --record night.json --dawn 15")
    expect result.exit_code == 0 and result.stdout.starts_with("Accepted pictures: 59 of 59 wanted")
    expect result.stdout.ends_with("\n\nPictures still missing: 0\n") and recorded().size == 59
    expect Set.of(recorded().map(entry => (entry.camera, entry.pointing))).size == 59
    expect result.stderr.starts_with("-15:00 ") and not result.stderr.contains("darker")
    expect result.stderr.contains("narrow OIII: waiting for a brighter sky, until -13:")
  })
}

test "dawn goes on from the evening, and lists what is still missing" with scenarios {
  source = setup_file([camera("main", 2s, 2s, [filter("R", 3)], readout: 100s)], sky: 14_970.5)
  with_setup(source, () => {
    expect run_command("setup.json --record night.json --quiet --speed 20") == success("""
      Accepted pictures: 1 of 3 wanted (0 rejected)
      Times count from sunset.
      camera  filter   start  exposure  brightness  pointing
      main    R       +00:00     2.00s       29941         1

      Pictures left for dawn: 2
      Times count from sunrise. They are a forecast, so measure the sky first.
      camera  filter  pictures    from   until  exposure
      main    R              1  -01:31  -01:29  2.00s
      No time is set for 1 of main R: dawn is too short.

      """)

    expect run_command("setup.json --record night.json --dawn 1 --quiet --speed 20") == success("""
      Accepted pictures: 2 of 3 wanted (0 rejected)
      Already have 1 of main R.
      Times count from sunrise.
      camera  filter   start  exposure  brightness  pointing
      main    R       -01:00     2.00s       29927         2

      Pictures still missing: 1
      Still need 1 of main R.

      """)

    expect recorded().map(entry => (entry.twilight, entry.start < 0s))
      == [(:dusk, false), (:dawn, true)]
  })
}

test "a dawn that stays dark is tested each minute until sunrise" with scenarios {
  source = setup_file([camera("main", 1s, 20s, [filter("Ha", 2)])], sky: 0.01, halving_time: 200s)
  with_setup(source, () => {
    expect run_command("setup.json --dawn 2 --quiet --speed 30") == success("""
      Accepted pictures: 0 of 2 wanted (2 rejected)

      Pictures still missing: 2
      Still need 2 of main Ha.

      """)
  })
}

test "at dawn, a saturated filter is given up, and no exposure passes sunrise" with scenarios {
  cameras = [
    camera("slow", 40s, 40s, [filter("Ha", 2)]),
    camera("fast", 1s, 20s, [filter("L", 2, 200.0)]),
  ]

  source = setup_file(cameras, sky: 750.01)
  with_setup(source, () => {
    expect run_command("setup.json --dawn 1 --quiet --speed 15") == success("""
      Accepted pictures: 1 of 4 wanted (1 rejected)
      Times count from sunrise.
      camera  filter   start  exposure  brightness  pointing
      slow    Ha      -01:00    40.00s       29991         1

      Pictures still missing: 3
      Still need 1 of slow Ha.
      Still need 2 of fast L.

      """)
  })
}

test "a camera that saturates under a fast dawn catches up, and gets its pictures" with scenarios {
  equipment = camera("c", 0.01s, 30s, [filter("R", 3)], readout: 60s, filter_change: 2s)
  source = setup_file(
    [equipment],
    sky: 160_000.0,
    halving_time: 90s,
    brightness: (40_000, 60_000),
    mount_move: 3s,
  )
  with_setup(source, () => {
    result = run_command("setup.json --dawn 15 --quiet")
    expect result.exit_code == 0
    expect result.stdout.starts_with("Accepted pictures: 3 of 3 wanted")
  })
}

test "after Ctrl-C at dawn, the pictures so far are listed and saved, and the rest are missing"
    with scenarios {
  with_setup(example, () => {
    process = start_command("setup.json --record night.json --dawn 15 --speed 1 --quiet")
    wait(3m)
    process.signal(:int)
    expect process.wait_for_exit(1s) == 130
    expect not recorded().is_empty() and as_listed(recorded()) == listed(process.stdout())
    expect process.stdout().contains("\nPictures still missing: {59 - recorded().size}\n")
    expect process.stderr() == "twilight: the dawn was cut short\n"
  })
}
