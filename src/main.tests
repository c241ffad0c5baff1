// These tests run the real main on a simulated machine.
import system { FakeLog, FakeStdout }
import unix
import server/scenarios { CommandResult, run_command, start_command, wait }
import ./evening { Evening }

const example: Str = embed "../examples/three-cameras.json"

fn with_tool(scene: fn()) {
  scenarios.run(
    main,
    autostart: false,
    files: [("setup.json", example), ("empty.json", "\{}")],
    scene,
  )
}

test "a setup that's missing or wrong is refused" with scenarios {
  with_tool(() => {
    expect run_command("x")
      == CommandResult { exit_code: 2, stderr: "twilight: \"x\": no such file or folder\n" }
    expect run_command("empty.json")
      == CommandResult { exit_code: 2, stderr: "twilight: \"brightness\": is needed\n" }
  })
}

test "a wrong option is refused" with scenarios {
  with_tool(() => {
    result = run_command(each("", "setup.json --speed 0", "setup.json --fast"))
    expect result.exit_code == 2 and result.stdout == ""
  })
}

test "in the example, only the narrow camera has pictures left for dawn" with scenarios {
  with_tool(() => {
    result = run_command("setup.json --speed 10")
    (evening, some(dawn)) = result.stdout.cut_text("\n\n") else panic("there are two sections")
    expect result.exit_code == 0
    expect evening.starts_with("Accepted pictures: 47 of 59 wanted")
    expect ["\nwide ", "\ndeep ", "\nnarrow "].map(name => evening.count(name)) == [20, 12, 15]
    expect dawn.starts_with("Pictures left for dawn: 12\n")
    expect dawn.lines()[3..].map(line => line.words().list()[..3].join(" "))
      == ["narrow OIII 8", "narrow Ha 4"]
  })
}

test "progress goes to standard error, unless it's turned off" with scenarios {
  with_tool(() => {
    commentary = run_command("setup.json --speed 10").stderr
    expect commentary.count(", accepted\n") == 47 and commentary.count(": finished\n") == 3
    expect commentary.contains("+00:06 deep U: shutter open for 2.00s\n")
    expect run_command("setup.json --quiet").stderr == ""
  })
}

test "after a signal, the pictures so far are listed and the rest are left for dawn"
    with scenarios {
  with_tool(() => {
    (signal, exit_code) = each((unix.SignalKind.int, 130), (:term, 143), (:hup, 129))
    process = start_command("setup.json --speed 1 --quiet")
    wait(45s)
    process.signal(signal)
    expect process.wait_for_exit(1s) == exit_code
    expect process.stdout().starts_with("Accepted pictures: 3 of 59 wanted (2 rejected)\n")
    expect process.stdout().contains("Pictures left for dawn: 56\n")
    expect process.stderr() == "twilight: the evening was cut short\n"
  })
}

test "results that can't be written have their own exit code" with scenarios {
  with_tool(() => {
    process = start_command("setup.json --quiet")
    process.close_output()
    expect process.wait_for_exit(1m) == 3
  })
}

test "if a device didn't answer, the results are still printed, with exit code 1"
    with Stdout = FakeStdout.new(), Log = FakeLog.new() {
  outcome = Outcome { evening: Evening(setup.parse(example)), end: 0s, was_stopped: true }
  expect print_results(outcome) == 1
  expect Stdout.out.starts_with("Accepted pictures: 0 of 59 wanted")
}
