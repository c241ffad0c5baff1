// These tests run the real main on a simulated machine. This file has the helpers for that, and the
// tests of the options, the output and the exit codes. Each main_*.tests has one more subject.
import system { FakeLog, FakeStdout }
import unix
import server/scenarios { CommandResult, read_file, run_command, start_command, wait }
import ./record { Entry }
import ./samples
import ./setup_files { camera, filter, setup_file }

pub const example: Str = embed "../examples/three-cameras.json"

// Plays the scene on a machine where `source` is in setup.json.
pub fn with_setup(source: Str, scene: fn()) {
  scenarios.run(main, autostart: false, files: [("setup.json", source)], scene)
}

// A command that prints just this, and nothing on standard error.
pub fn success(stdout: Str) -> CommandResult { CommandResult { exit_code: 0, stdout } }

pub fn recorded() -> List<Entry> {
  record.parse(read_file("night.json") else panic("there's a record")).pictures
}

// The rows of the table of accepted pictures, with single spaces.
pub fn listed(stdout: Str) -> List<Text> {
  rows = stdout.lines().map(line => line.words().list())
  rows
    .filter(words => words.size == 6 and words[3].ends_with("s") and words[4].to_int() is not none)
    .map(words => words.join(" "))
    .sorted()
}

pub fn as_listed(entries: [Entry]) -> List<Text> {
  entries
    .map(
      entry => "{entry.camera} {entry.filter} {report.clock_time(entry.start)} "
        + "{report.exposure_time(entry.exposure, none)} {entry.brightness} {entry.pointing}"
    )
    .sorted()
}

test "a setup that's missing or wrong is refused" with scenarios {
  with_setup("\{}", () => {
    expect run_command("x")
      == CommandResult { exit_code: 2, stderr: "twilight: \"x\": no such file or folder\n" }
    expect run_command("setup.json")
      == CommandResult { exit_code: 2, stderr: "twilight: \"brightness\": is needed\n" }
  })
}

test "a wrong step is refused by name" with scenarios {
  step = each(0, 86_401, 21)
  with_setup(example.replace(`"wide",`, "\"wide\", \"exposure_step\": {step},"), () => {
    result = run_command("setup.json --quiet")
    expect result.exit_code == 2 and result.stdout == "" and result.stderr.contains("exposure_step")
  })
}

test "a misspelled field, or too early a dawn, is refused by name" with scenarios {
  source = setup_file([camera("main", 1s, 20s, [filter("R", 1)])], sky: 30_000.0)
  (given, options, name) = each<(Text, Str, Str)>(
    (source.replace("86400", `86400, "noize": 0.1`), "--quiet", "noize"),
    (source, "--quiet --dawn 181", "--dawn"),
  )
  with_setup(given, () => {
    result = run_command("setup.json {options}")
    expect result.exit_code == 2 and result.stdout == "" and result.stderr.contains(name)
  })
}

test "a wrong option is refused" with scenarios {
  with_setup(example, () => {
    result = run_command(
      each(
        "",
        "setup.json --speed 0",
        "setup.json --fast",
        "setup.json --dawn 0",
        "setup.json --dawn 181",
        "setup.json --dawn 1.5",
        "setup.json --dawn",
        "setup.json --record",
      )
    )
    expect result.exit_code == 2 and result.stdout == ""
  })
}

test "progress goes to standard error, unless it's turned off" with scenarios {
  with_setup(example, () => {
    commentary = run_command("setup.json --speed 10").stderr
    expect commentary.count(", accepted\n") == 47 and commentary.count(": finished\n") == 3
    expect commentary.contains("+00:06 deep U: shutter open for 2.00s\n")
    expect run_command("setup.json --quiet").stderr == ""
  })
}

test "after a signal, the pictures so far are listed and the rest are left for dawn"
    with scenarios {
  with_setup(example, () => {
    (signal, exit_code) = each((unix.SignalKind.int, 130), (:term, 143), (:hup, 129))
    process = start_command("setup.json --speed 1 --quiet")
    wait(45s)
    process.signal(signal)
    expect process.wait_for_exit(1s) == exit_code
    expect process.stdout().starts_with("Accepted pictures: 3 of 59 wanted (2 rejected)\n")
    expect process.stdout().contains("Pictures left for dawn: 56\n")
    expect process.stderr() == "twilight: the evening was cut short\n"
  })
}

test "results that can't be written have their own exit code" with scenarios {
  with_setup(example, () => {
    process = start_command("setup.json --quiet")
    process.close_output()
    expect process.wait_for_exit(1m) == 3
  })
}

test "if a device didn't answer, the results are still printed, with exit code 1"
    with Stdout = FakeStdout.new(), Log = FakeLog.new() {
  outcome = Outcome { run: samples.at_sunset(setup.parse(example)), end: 0s, was_stopped: true }
  expect print_results(outcome) == 1
  expect Stdout.out.starts_with("Accepted pictures: 0 of 59 wanted")
}
