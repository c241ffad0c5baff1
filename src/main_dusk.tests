// What the command does in the evening.
import server/scenarios { run_command }
import ./main { example, listed, success, with_setup }
import ./setup_files { camera, filter, setup_file }

test "in the example, only the narrow camera has pictures left for dawn" with scenarios {
  with_setup(example, () => {
    result = run_command("setup.json --speed 10")
    (evening, some(dawn)) = result.stdout.cut_text("\n\n") else panic("there are two sections")
    expect result.exit_code == 0
    expect evening.starts_with("Accepted pictures: 47 of 59 wanted")
    expect ["\nwide ", "\ndeep ", "\nnarrow "].map(name => evening.count(name)) == [20, 12, 15]
    expect dawn.starts_with("Pictures left for dawn: 12\n")
    expect dawn.lines()[3..].map(line => line.words().list()[..3].join(" "))
      == ["narrow OIII 8", "narrow Ha 4"]
  })
}

test "the dimmest filter goes first, and the first listed of a tie" with scenarios {
  filters = [filter("L", 1, 1.1), filter("G", 1), filter("B", 1, 0.9), filter("R", 1)]
  source = setup_file([camera("main", 2s, 2s, filters, readout: 2.05s)], sky: 15_000.25)
  with_setup(source, () => {
    expect run_command("setup.json --quiet --speed 3") == success("""
      Accepted pictures: 4 of 4 wanted (0 rejected)
      Times count from sunset.
      camera  filter   start  exposure  brightness  pointing
      main    L       +00:12     2.00s       32997         4
      main    G       +00:04     2.00s       29999         2
      main    B       +00:00     2.00s       27000         1
      main    R       +00:08     2.00s       29998         3

      Pictures left for dawn: 0

      """)
  })
}

test "the wheel turns and the mount moves while the camera reads out" with scenarios {
  filters = [filter("B", 2, 0.9), filter("R", 1)]
  equipment = camera("main", 2s, 2s, filters, readout: 8s, filter_change: 5s)
  source = setup_file([equipment], sky: 15_000.7, mount_move: 4s)
  with_setup(source, () => {
    expect run_command("setup.json --quiet --speed 7") == success("""
      Accepted pictures: 3 of 3 wanted (0 rejected)
      Times count from sunset.
      camera  filter   start  exposure  brightness  pointing
      main    B       +00:05     2.00s       27000         1
      main    B       +00:15     2.00s       26998         2
      main    R       +00:25     2.00s       29995         3

      Pictures left for dawn: 0

      """)
  })
}

test "both ends of the brightness range count, and one count less doesn't" with scenarios {
  cameras = [
    camera("low", 1s, 1s, [filter("R", 1)]),
    camera("high", 1s, 1s, [filter("R", 1, 2.0)]),
    camera("under", 1s, 1s, [filter("R", 1, 0.99995)]),
  ]

  source = setup_file(cameras, sky: 20_000.2)
  with_setup(source, () => {
    expect run_command("setup.json --quiet --speed 1") == success("""
      Accepted pictures: 2 of 3 wanted (1 rejected)
      Times count from sunset.
      camera  filter   start  exposure  brightness  pointing
      low     R       +00:00     1.00s       20000         1
      high    R       +00:00     1.00s       40000         1

      Pictures left for dawn: 1
      No time is set for 1 of under R: dawn is too short.

      """)
  })
}

test "a sky that's too bright is tested again a minute later" with scenarios {
  equipment = camera("main", 1s, 1s, [filter("R", 1)])
  source = setup_file([equipment], sky: 18.4, halving_time: 60s, brightness: (5, 12))
  with_setup(source, () => {
    expect run_command("setup.json --quiet --speed 12") == success("""
      Accepted pictures: 1 of 1 wanted (1 rejected)
      Times count from sunset.
      camera  filter   start  exposure  brightness  pointing
      main    R       +01:00     1.00s           9         2

      Pictures left for dawn: 0

      """)
  })
}

test "filters whose pictures were black get no time at dawn" with scenarios {
  equipment = camera("main", 1s, 20s, [filter("R", 2), filter("L", 3, 2.0)], filter_change: 1s)
  source = setup_file([equipment], sky: 0.01, halving_time: 200s)
  with_setup(source, () => {
    expect run_command("setup.json --quiet --speed 5") == success("""
      Accepted pictures: 0 of 5 wanted (2 rejected)

      Pictures left for dawn: 5
      No time is set for 2 of main R: its light wasn't measured.
      No time is set for 3 of main L: its light wasn't measured.

      """)
  })
}

test "two noisy pictures from one camera don't make another quit" with scenarios {
  cameras = [
    camera("slow", 5s, 30s, [filter("R", 5, 0.15)], readout: 30s, filter_change: 2s),
    camera("fast", 1s, 30s, [filter("R", 2, 4.0)], filter_change: 2s),
  ]

  source = setup_file(
    cameras,
    sky: 7000.0,
    halving_time: 600s,
    mount_move: 1s,
    noise: 0.05,
    seed: each(0..20),
  )
  with_setup(source, () => {
    result = run_command("setup.json --quiet")
    expect result.exit_code == 0
    expect listed(result.stdout).count(row => row.starts_with("slow ")) >= 2
  })
}

test "a camera gets its picture under a steady sky that seemed to fade for five seconds"
    with scenarios {
  cameras = [
    camera("slow", 5s, 30s, [filter("R", 1, 0.15)], readout: 30.1s),
    camera("fast", 1s, 1s, [filter("R", 2, 4.0)]),
  ]

  source = setup_file(cameras, sky: 6800.06, noise: 0.05, seed: 11)
  with_setup(source, () => {
    expect run_command("setup.json --quiet --speed 15") == success("""
      Accepted pictures: 3 of 3 wanted (1 rejected)
      Times count from sunset.
      camera  filter   start  exposure  brightness  pointing
      slow    R       +00:35    30.00s       29643         3
      fast    R       +00:00     1.00s       26643         1
      fast    R       +00:05     1.00s       24962         2

      Pictures left for dawn: 0

      """)
  })
}
