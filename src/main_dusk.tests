// What the command does in the evening.
import server/scenarios { run_command }
import ./main { example, listed, success, with_setup }
import ./setup_files { camera, filter, setup_file }

test "in the example, only the narrow camera has pictures left for dawn" with scenarios {
  with_setup(example, () => {
    result = run_command("setup.json --speed 10")
    (evening, some(dawn)) = result.stdout.cut_text("\n\n") else panic("there are two sections")
    expect result.exit_code == 0
    expect evening.starts_with("Accepted pictures: 47 of 59 wanted")
    expect ["\nwide ", "\ndeep ", "\nnarrow "].map(name => evening.count(name)) == [20, 12, 15]
    expect dawn.starts_with("Pictures left for dawn: 12\n")
    expect dawn.lines()[3..].map(line => line.words().list()[..3].join(" "))
      == ["narrow OIII 8", "narrow Ha 4"]
  })
}

test "two noisy pictures from one camera don't make another quit" with scenarios {
  cameras = [
    camera("slow", 5s, 30s, [filter("R", 5, 0.15)], readout: 30s, filter_change: 2s),
    camera("fast", 1s, 30s, [filter("R", 2, 4.0)], filter_change: 2s),
  ]

  source = setup_file(
    cameras,
    sky: 7000.0,
    halving_time: 600s,
    mount_move: 1s,
    noise: 0.05,
    seed: each(0..20),
  )
  with_setup(source, () => {
    result = run_command("setup.json --quiet")
    expect result.exit_code == 0
    expect listed(result.stdout).count(row => row.starts_with("slow ")) >= 2
  })
}

test "a camera gets its picture under a steady sky that seemed to fade for five seconds"
    with scenarios {
  cameras = [
    camera("slow", 5s, 30s, [filter("R", 1, 0.15)], readout: 30.1s),
    camera("fast", 1s, 1s, [filter("R", 2, 4.0)]),
  ]

  source = setup_file(cameras, sky: 6800.06, noise: 0.05, seed: 11)
  with_setup(source, () => {
    expect run_command("setup.json --quiet --speed 15") == success("""
      Accepted pictures: 3 of 3 wanted (1 rejected)
      Times count from sunset.
      camera  filter   start  exposure  brightness  pointing
      slow    R       +00:35    30.00s       29643         3
      fast    R       +00:00     1.00s       26643         1
      fast    R       +00:05     1.00s       24962         2

      Pictures left for dawn: 0

      """)
  })
}
