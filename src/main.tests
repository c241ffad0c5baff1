// These tests run the real main on a simulated machine.
import system { FakeLog, FakeStdout }
import unix
import server/scenarios { CommandResult, run_command, start_command, wait }
import ./evening { Evening }

const example: Str = embed "../examples/three-cameras.json"

fn with_tool(scene: fn()) {
  scenarios.run(
    main,
    autostart: false,
    files: [("setup.json", example), ("empty.json", "\{}")],
    scene,
  )
}

test "a setup that's missing or wrong is refused" with scenarios {
  with_tool(() => {
    expect run_command("x")
      == CommandResult { exit_code: 2, stderr: "twilight: \"x\": no such file or folder\n" }
    expect run_command("empty.json")
      == CommandResult { exit_code: 2, stderr: "twilight: \"brightness\": is needed\n" }
  })
}

test "a wrong option is refused" with scenarios {
  with_tool(() => {
    result = run_command(each("", "setup.json --speed 0", "setup.json --fast"))
    expect result.exit_code == 2 and result.stdout == ""
  })
}

test "in the example, only the narrow camera has pictures left for dawn" with scenarios {
  with_tool(() => {
    result = run_command("setup.json --speed 10")
    (evening, some(dawn)) = result.stdout.cut_text("\n\n") else panic("there are two sections")
    expect result.exit_code == 0
    expect evening.starts_with("Accepted pictures: 47 of 59 wanted")
    expect ["\nwide ", "\ndeep ", "\nnarrow "].map(name => evening.count(name)) == [20, 12, 15]
    expect dawn.starts_with("Pictures left for dawn: 12\n")
    expect dawn.lines()[3..].map(line => line.words().list()[..3].join(" "))
      == ["narrow OIII 8", "narrow Ha 4"]
  })
}

test "progress goes to standard error, unless it's turned off" with scenarios {
  with_tool(() => {
    commentary = run_command("setup.json --speed 10").stderr
    expect commentary.count(", accepted\n") == 47 and commentary.count(": finished\n") == 3
    expect commentary.contains("+00:06 deep U: shutter open for 2.00s\n")
    expect run_command("setup.json --quiet").stderr == ""
  })
}

test "after a signal, the pictures so far are listed and the rest are left for dawn"
    with scenarios {
  with_tool(() => {
    (signal, exit_code) = each((unix.SignalKind.int, 130), (:term, 143), (:hup, 129))
    process = start_command("setup.json --speed 1 --quiet")
    wait(45s)
    process.signal(signal)
    expect process.wait_for_exit(1s) == exit_code
    expect process.stdout().starts_with("Accepted pictures: 3 of 59 wanted (2 rejected)\n")
    expect process.stdout().contains("Pictures left for dawn: 56\n")
    expect process.stderr() == "twilight: the evening was cut short\n"
  })
}

test "results that can't be written have their own exit code" with scenarios {
  with_tool(() => {
    process = start_command("setup.json --quiet")
    process.close_output()
    expect process.wait_for_exit(1m) == 3
  })
}

test "if a device didn't answer, the results are still printed, with exit code 1"
    with Stdout = FakeStdout.new(), Log = FakeLog.new() {
  outcome = Outcome { evening: Evening(setup.parse(example)), end: 0s, was_stopped: true }
  expect print_results(outcome) == 1
  expect Stdout.out.starts_with("Accepted pictures: 0 of 59 wanted")
}

fn expect_results(speed: Int, source: Str, expected: Str) {
  scenarios.run(main, autostart: false, files: [("setup.json", source)], () => {
    expect run_command("setup.json --quiet --speed {speed}")
      == CommandResult { exit_code: 0, stdout: expected }
  })
}

test "until fading is measured, an exposure stops at 99.02 seconds" with scenarios {
  source = """
    \{"brightness": \{"min": 1000, "max": 3000}, "mount_move": 0, "cameras": [
      \{"name": "main", "exposure": \{"min": 1, "max": 3600}, "readout": 1, "filter_change": 0,
       "filters": [\{"name": "Ha", "pictures": 1, "sensitivity": 1}]}],
     "simulation": \{"sky": 15.003, "halving_time": 86400}}
    """

  expect_results(20, source, """
    Accepted pictures: 1 of 1 wanted (1 rejected)
    Times count from sunset.
    camera  filter   start  exposure  brightness  pointing
    main    Ha      +00:02    99.02s        1485         2

    Pictures left for dawn: 0

    """)
}

test "a filter that needs more than the useful limit until sunrise gets no time" with scenarios {
  source = """
    \{"brightness": \{"min": 2000, "max": 4000}, "mount_move": 3, "cameras": [
      \{"name": "main", "exposure": \{"min": 1, "max": 3600}, "readout": 1, "filter_change": 0,
       "filters": [\{"name": "Ha", "pictures": 3, "sensitivity": 1}]}],
     "simulation": \{"sky": 15, "halving_time": 200}}
    """

  expect_results(2, source, """
    Accepted pictures: 0 of 3 wanted (1 rejected)

    Pictures left for dawn: 3
    No time is set for 3 of main Ha: dawn is too short.

    """)
}

test "no camera gets a time after sunrise, whatever its longest exposure" with scenarios {
  source = """
    \{"brightness": \{"min": 20000, "max": 40000}, "mount_move": 3, "cameras": [
      \{"name": "main", "exposure": \{"min": 1, "max": 3600}, "readout": 2, "filter_change": 0,
       "filters": [\{"name": "Ha", "pictures": 2, "sensitivity": 1}]},
      \{"name": "side", "exposure": \{"min": 1, "max": 20}, "readout": 2, "filter_change": 0,
       "filters": [\{"name": "OIII", "pictures": 2, "sensitivity": 1}]}],
     "simulation": \{"sky": 12, "halving_time": 200}}
    """

  expect_results(2, source, """
    Accepted pictures: 0 of 4 wanted (2 rejected)

    Pictures left for dawn: 4
    No time is set for 2 of main Ha: dawn is too short.
    No time is set for 2 of side OIII: dawn is too short.

    """)
}

test "a camera whose shortest exposure is over the useful limit uses just that" with scenarios {
  source = """
    \{"brightness": \{"min": 20000, "max": 40000}, "mount_move": 3, "cameras": [
      \{"name": "main", "exposure": \{"min": 120, "max": 3600}, "readout": 1, "filter_change": 0,
       "filters": [\{"name": "Ha", "pictures": 2, "sensitivity": 1}]}],
     "simulation": \{"sky": 99.8, "halving_time": 86400}}
    """

  expect_results(25, source, """
    Accepted pictures: 0 of 2 wanted (1 rejected)

    Pictures left for dawn: 2
    No time is set for 2 of main Ha: dawn is too short.

    """)
}

test "a longest exposure that's within the useful limit is used in full" with scenarios {
  source = """
    \{"brightness": \{"min": 1000, "max": 3000}, "mount_move": 0, "cameras": [
      \{"name": "main", "exposure": \{"min": 1, "max": 90}, "readout": 1, "filter_change": 0,
       "filters": [\{"name": "Ha", "pictures": 1, "sensitivity": 1}]}],
     "simulation": \{"sky": 16, "halving_time": 86400}}
    """

  expect_results(20, source, """
    Accepted pictures: 1 of 1 wanted (1 rejected)
    Times count from sunset.
    camera  filter   start  exposure  brightness  pointing
    main    Ha      +00:02    90.00s        1439         2

    Pictures left for dawn: 0

    """)
}

test "the dawn plan keeps the useful limit, and stops at sunrise" with scenarios {
  source = """
    \{"brightness": \{"min": 900, "max": 1912}, "mount_move": 0, "cameras": [
      \{"name": "main", "exposure": \{"min": 1, "max": 3600}, "readout": 100, "filter_change": 0,
       "filters": [\{"name": "Ha", "pictures": 2, "sensitivity": 1}]},
      \{"name": "side", "exposure": \{"min": 1, "max": 3600}, "readout": 100, "filter_change": 0,
       "filters": [\{"name": "OIII", "pictures": 1, "sensitivity": 0.73}]}],
     "simulation": \{"sky": 15.003, "halving_time": 86400}}
    """

  expect_results(20, source, """
    Accepted pictures: 0 of 3 wanted (2 rejected)

    Pictures left for dawn: 3
    Times count from sunrise. They are a forecast, so measure the sky first.
    camera  filter  pictures    from   until  exposure
    main    Ha             1  -02:45  -01:06  99.02s
    No time is set for 1 of main Ha: dawn is too short.
    No time is set for 1 of side OIII: dawn is too short.

    """)
}
