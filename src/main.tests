// These tests run the real main on a simulated machine.
import sim
import system { FakeLog, FakeStdout }
import unix
import server/scenarios {
  CommandResult, read_file, run_command, set_disk_fault, start_command, wait, write_file,
}
import ./record { Entry }
import ./samples
import ./setup_files { camera, filter, setup_file }

const example: Str = embed "../examples/three-cameras.json"

// Plays the scene on a machine where `source` is in setup.json.
fn with_setup(source: Str, scene: fn()) {
  scenarios.run(main, autostart: false, files: [("setup.json", source)], scene)
}

// A command that prints just this, and nothing on standard error.
fn success(stdout: Str) -> CommandResult { CommandResult { exit_code: 0, stdout } }

test "a setup that's missing or wrong is refused" with scenarios {
  with_setup("\{}", () => {
    expect run_command("x")
      == CommandResult { exit_code: 2, stderr: "twilight: \"x\": no such file or folder\n" }
    expect run_command("setup.json")
      == CommandResult { exit_code: 2, stderr: "twilight: \"brightness\": is needed\n" }
  })
}

test "a wrong step is refused by name" with scenarios {
  step = each(0, 86_401, 21)
  with_setup(example.replace(`"wide",`, "\"wide\", \"exposure_step\": {step},"), () => {
    result = run_command("setup.json --quiet")
    expect result.exit_code == 2 and result.stdout == "" and result.stderr.contains("exposure_step")
  })
}

test "a wrong option is refused" with scenarios {
  with_setup(example, () => {
    result = run_command(
      each(
        "",
        "setup.json --speed 0",
        "setup.json --fast",
        "setup.json --dawn 0",
        "setup.json --dawn 181",
        "setup.json --dawn 1.5",
        "setup.json --dawn",
        "setup.json --record",
      )
    )
    expect result.exit_code == 2 and result.stdout == ""
  })
}

test "in the example, only the narrow camera has pictures left for dawn" with scenarios {
  with_setup(example, () => {
    result = run_command("setup.json --speed 10")
    (evening, some(dawn)) = result.stdout.cut_text("\n\n") else panic("there are two sections")
    expect result.exit_code == 0
    expect evening.starts_with("Accepted pictures: 47 of 59 wanted")
    expect ["\nwide ", "\ndeep ", "\nnarrow "].map(name => evening.count(name)) == [20, 12, 15]
    expect dawn.starts_with("Pictures left for dawn: 12\n")
    expect dawn.lines()[3..].map(line => line.words().list()[..3].join(" "))
      == ["narrow OIII 8", "narrow Ha 4"]
  })
}

test "progress goes to standard error, unless it's turned off" with scenarios {
  with_setup(example, () => {
    commentary = run_command("setup.json --speed 10").stderr
    expect commentary.count(", accepted\n") == 47 and commentary.count(": finished\n") == 3
    expect commentary.contains("+00:06 deep U: shutter open for 2.00s\n")
    expect run_command("setup.json --quiet").stderr == ""
  })
}

test "after a signal, the pictures so far are listed and the rest are left for dawn"
    with scenarios {
  with_setup(example, () => {
    (signal, exit_code) = each((unix.SignalKind.int, 130), (:term, 143), (:hup, 129))
    process = start_command("setup.json --speed 1 --quiet")
    wait(45s)
    process.signal(signal)
    expect process.wait_for_exit(1s) == exit_code
    expect process.stdout().starts_with("Accepted pictures: 3 of 59 wanted (2 rejected)\n")
    expect process.stdout().contains("Pictures left for dawn: 56\n")
    expect process.stderr() == "twilight: the evening was cut short\n"
  })
}

test "results that can't be written have their own exit code" with scenarios {
  with_setup(example, () => {
    process = start_command("setup.json --quiet")
    process.close_output()
    expect process.wait_for_exit(1m) == 3
  })
}

test "if a device didn't answer, the results are still printed, with exit code 1"
    with Stdout = FakeStdout.new(), Log = FakeLog.new() {
  outcome = Outcome { run: samples.at_sunset(setup.parse(example)), end: 0s, was_stopped: true }
  expect print_results(outcome) == 1
  expect Stdout.out.starts_with("Accepted pictures: 0 of 59 wanted")
}

test "until fading is measured, an exposure stops at 99.02 seconds" with scenarios {
  equipment = camera("main", 1s, 1h, [filter("Ha", 1)])
  source = setup_file([equipment], sky: 15.003, brightness: (1000, 3000))
  with_setup(source, () => {
    expect run_command("setup.json --quiet --speed 20") == success("""
      Accepted pictures: 1 of 1 wanted (1 rejected)
      Times count from sunset.
      camera  filter   start  exposure  brightness  pointing
      main    Ha      +00:02    99.02s        1485         2

      Pictures left for dawn: 0

      """)
  })
}

test "a filter that needs more than the useful limit until sunrise gets no time" with scenarios {
  equipment = camera("main", 1s, 1h, [filter("Ha", 3)])
  source =
    setup_file([equipment], sky: 15.0, halving_time: 200s, brightness: (2000, 4000), mount_move: 3s)
  with_setup(source, () => {
    expect run_command("setup.json --quiet --speed 2") == success("""
      Accepted pictures: 0 of 3 wanted (1 rejected)

      Pictures left for dawn: 3
      No time is set for 3 of main Ha: dawn is too short.

      """)
  })
}

test "no camera gets a time after sunrise, whatever its longest exposure" with scenarios {
  cameras = [
    camera("main", 1s, 1h, [filter("Ha", 2)], readout: 2s),
    camera("side", 1s, 20s, [filter("OIII", 2)], readout: 2s),
  ]

  source = setup_file(cameras, sky: 12.0, halving_time: 200s, mount_move: 3s)
  with_setup(source, () => {
    expect run_command("setup.json --quiet --speed 2") == success("""
      Accepted pictures: 0 of 4 wanted (2 rejected)

      Pictures left for dawn: 4
      No time is set for 2 of main Ha: dawn is too short.
      No time is set for 2 of side OIII: dawn is too short.

      """)
  })
}

test "a camera whose shortest exposure is over the useful limit uses just that" with scenarios {
  source = setup_file([camera("main", 120s, 1h, [filter("Ha", 2)])], sky: 99.8, mount_move: 3s)
  with_setup(source, () => {
    expect run_command("setup.json --quiet --speed 25") == success("""
      Accepted pictures: 0 of 2 wanted (1 rejected)

      Pictures left for dawn: 2
      No time is set for 2 of main Ha: dawn is too short.

      """)
  })
}

test "a longest exposure that's within the useful limit is used in full" with scenarios {
  equipment = camera("main", 1s, 90s, [filter("Ha", 1)])
  source = setup_file([equipment], sky: 16.0, brightness: (1000, 3000))
  with_setup(source, () => {
    expect run_command("setup.json --quiet --speed 20") == success("""
      Accepted pictures: 1 of 1 wanted (1 rejected)
      Times count from sunset.
      camera  filter   start  exposure  brightness  pointing
      main    Ha      +00:02    90.00s        1439         2

      Pictures left for dawn: 0

      """)
  })
}

test "the dawn plan keeps the useful limit, and stops at sunrise" with scenarios {
  cameras = [
    camera("main", 1s, 1h, [filter("Ha", 2)], readout: 100s),
    camera("side", 1s, 1h, [filter("OIII", 1, 0.73)], readout: 100s),
  ]

  source = setup_file(cameras, sky: 15.003, brightness: (900, 1912))
  with_setup(source, () => {
    expect run_command("setup.json --quiet --speed 20") == success("""
      Accepted pictures: 0 of 3 wanted (2 rejected)

      Pictures left for dawn: 3
      Times count from sunrise. They are a forecast, so measure the sky first.
      camera  filter  pictures    from   until  exposure
      main    Ha             1  -02:45  -01:06  99.02s
      No time is set for 1 of main Ha: dawn is too short.
      No time is set for 1 of side OIII: dawn is too short.

      """)
  })
}

fn recorded() -> List<Entry> {
  record.parse(read_file("night.json") else panic("there's a record")).pictures
}

// The rows of the table of accepted pictures, with single spaces.
fn listed(stdout: Str) -> List<Text> {
  rows = stdout.lines().map(line => line.words().list())
  rows
    .filter(words => words.size == 6 and words[3].ends_with("s") and words[4].to_int() is not none)
    .map(words => words.join(" "))
    .sorted()
}

fn as_listed(entries: [Entry]) -> List<Text> {
  entries
    .map(
      entry => "{entry.camera} {entry.filter} {report.clock_time(entry.start)} "
        + "{report.exposure_time(entry.exposure, none)} {entry.brightness} {entry.pointing}"
    )
    .sorted()
}

test "the record gets the listed pictures, oldest first, and the next run adds to them"
    with scenarios {
  with_setup(example, () => {
    first = run_command("setup.json --record night.json --speed 10")
    before = recorded()
    expect first.exit_code == 0 and before.size == 47 and as_listed(before) == listed(first.stdout)
    expect before.map(entry => entry.start).is_sorted()
    expect before.all(entry => entry.twilight is :dusk)

    second = run_command("setup.json --record night.json --speed 10 --quiet")
    expect second.stdout.starts_with("Accepted pictures: 59 of 59 wanted")
    expect recorded()[..47] == before and as_listed(recorded()[47..]) == listed(second.stdout)
    expect recorded()[47..].all(new => before.all(entry => entry.pointing < new.pointing))
  })
}

test "a record that can't be used is refused, and left as it is" with scenarios {
  with_setup(example, () => {
    cut_short = `{"pictures": [{"twilight": "dusk", "camera": "mai`
    write_file("night.json", cut_short)
    name = each("night.json", "setup.json", "nowhere/night.json", ".")
    result = run_command("setup.json --record {name}")
    expect result.exit_code == 2 and result.stdout == ""
    expect result.stderr.starts_with("twilight: the record {name} can't be used: ")
    expect read_file("night.json") == cut_short and read_file("setup.json") == example
  })
}

test "a wrong setup doesn't create a record" with scenarios {
  with_setup("\{}", () => {
    expect run_command("setup.json --record night.json").exit_code == 2
    expect read_file("night.json") is none
  })
}

test "a record that's in use is refused, and its run goes on" with scenarios {
  with_setup(example, () => {
    process = start_command("setup.json --record night.json --speed 1 --quiet")
    wait(each(1s, 45s))
    expect run_command("setup.json --record night.json") == CommandResult {
      exit_code: 2,
      stderr: "twilight: the record night.json can't be used: it's in use by another run\n",
    }

    expect process.wait_for_exit(1h) == 0 and as_listed(recorded()) == listed(process.stdout())
  })
}

test "after a signal or a kill, the record has the pictures so far, and is free again"
    with scenarios {
  with_setup(example, () => {
    (signal, exit_code) = each((unix.SignalKind.int, 130), (:kill, 137))
    process = start_command("setup.json --record night.json --speed 1 --quiet")
    wait(45s)
    process.signal(signal)
    expect process.wait_for_exit(1s) == exit_code and recorded().size == 3
    expect run_command("setup.json --record night.json --quiet").exit_code == 0
  })
}

test "if a save fails, the run goes on and exits with 3, and a later save makes up for it"
    with scenarios {
  with_setup(example, () => {
    process = start_command("setup.json --record night.json --speed 1 --quiet")
    wait(45s)
    set_disk_fault(each(:full, :error))
    wait(1m)
    does_recover = each(true, false)
    if does_recover { set_disk_fault(:ok) }
    expect process.wait_for_exit(1h) == 3 and listed(process.stdout()).size == 47
    expect process.stderr().contains("twilight: a save of the record failed: \"night.json\"")
    expect recorded().size == if does_recover { 47 } else { 3 }
  })
}

test "no camera waits for a disk that has stalled, and Ctrl-C doesn't lose what's unsaved"
    with scenarios {
  with_setup(example, () => {
    process = start_command("setup.json --record night.json --speed 1")
    wait(45s)
    set_disk_fault(:stalled("."))
    wait(15m)
    expect process.stderr().count(", accepted\n") == 47
    process.signal(:int)
    wait(1s)
    does_recover = each(true, false)
    if does_recover { set_disk_fault(:ok) }
    expect process.wait_for_exit(5s) == 130 and listed(process.stdout()).size == 47
    expect process.stderr().contains("a save of the record failed") != does_recover
    set_disk_fault(:ok)
    expect recorded().size == if does_recover { 47 } else { 3 }
  })
}

// Every picture that a run of this setup takes will count.
fn brief(pictures: Int) -> Text {
  setup_file([camera("main", 2s, 2s, [filter("R", pictures)])], sky: 15_000.0)
}

const one_picture = `{"pictures":[{"twilight":"dusk","camera":"wide","filter":"L",`
  + `"start":674.2,"exposure":1,"brightness":38673,"pointing":40}]}`

const brief_run = "setup.json --record night.json --speed 1 --quiet"

test "whenever a run is killed, or the power or the disk fails, no recorded picture is lost"
    with scenarios {
  with_setup(brief(2), () => {
    write_file("night.json", one_picture)
    before = recorded()
    result = simulate(() => run_command(brief_run))
    expect recorded()[..1] == before
    if result.exit_code == 0 { expect as_listed(recorded()[1..]) == listed(result.stdout) }
    expect run_command(brief_run).exit_code == 0
    expect recorded()[..1] == before
  })
}

test "an edit during a save is kept, unless it comes in the instant before the rename"
    with scenarios {
  // This run needs no pictures, so it saves just once.
  with_setup(brief(0), () => {
    edited = one_picture.replace("38673", "38674")
    var lost = 0
    for operation in 1..=60 {
      write_file("night.json", one_picture)
      (_, editing) = sim.pause_at_file_operation(
        operation,
        1m,
        () => run_command(brief_run),
        _ => {
          wait(1s)
          write_file("night.json", edited)
        },
      )

      if operation == 60 { expect editing is none }  // So no operation was left out.
      if editing is not none and read_file("night.json") != edited { lost += 1 }
    }

    expect lost == 3  // The file operations of `commit_unsynced`, which follows the last check.
  })
}

test "of several runs at once, each is refused or has all its pictures recorded" with scenarios {
  with_setup(brief(2), () => {
    sim.set_max_delay(4s)
    results = simulate(only: [], () => tasks.map_index(3, index => {
      wait(index * 2s)
      run_command(brief_run)
    }))

    expect results.all(result => result.exit_code == 0 or result.stderr.contains("it's in use"))
    expect results.any(result => result.exit_code == 0) and recorded().size == 2
    expect as_listed(recorded()) == results.flat_map(result => listed(result.stdout)).sorted()
  })
}

test "dawn goes on from the evening, and lists what is still missing" with scenarios {
  source = setup_file([camera("main", 2s, 2s, [filter("R", 3)], readout: 100s)], sky: 14_970.5)
  with_setup(source, () => {
    expect run_command("setup.json --record night.json --quiet --speed 20") == success("""
      Accepted pictures: 1 of 3 wanted (0 rejected)
      Times count from sunset.
      camera  filter   start  exposure  brightness  pointing
      main    R       +00:00     2.00s       29941         1

      Pictures left for dawn: 2
      Times count from sunrise. They are a forecast, so measure the sky first.
      camera  filter  pictures    from   until  exposure
      main    R              1  -01:31  -01:29  2.00s
      No time is set for 1 of main R: dawn is too short.

      """)

    expect run_command("setup.json --record night.json --dawn 1 --quiet --speed 20") == success("""
      Accepted pictures: 2 of 3 wanted (0 rejected)
      Already have 1 of main R.
      Times count from sunrise.
      camera  filter   start  exposure  brightness  pointing
      main    R       -01:00     2.00s       29927         2

      Pictures still missing: 1
      Still need 1 of main R.

      """)

    expect recorded().map(entry => (entry.twilight, entry.start < 0s))
      == [(:dusk, false), (:dawn, true)]
  })
}

test "recorded pictures that don't count stay in the file, and a full set needs no more"
    with scenarios {
  equipment = camera(
    "main",
    2s,
    2s,
    [filter("R", 1, 0.8), filter("B", 2), filter("G", 1, 0.9), filter("L", 1, 3.0)],
    readout: 2.1s,
  )
  source = setup_file([equipment], sky: 15_000.0)
  earlier = """
    \{"pictures": [
      \{"twilight": "dusk", "camera": "main", "filter": "L", "start": 10.5,
       "exposure": 2, "brightness": 20000, "pointing": 1},
      \{"twilight": "dusk", "camera": "main", "filter": "L", "start": 20.5,
       "exposure": 2, "brightness": 30000, "pointing": 2},
      \{"twilight": "dusk", "camera": "main", "filter": "B", "start": 30.5,
       "exposure": 2, "brightness": 40001, "pointing": 3},
      \{"twilight": "dusk", "camera": "main", "filter": "B", "start": 40.5,
       "exposure": 2, "brightness": 40000, "pointing": 4},
      \{"twilight": "dusk", "camera": "old", "filter": "R", "start": 400.25,
       "exposure": 2, "brightness": 30000, "pointing": 40},
      \{"twilight": "dawn", "camera": "main", "filter": "V", "start": -300,
       "exposure": 2, "brightness": 30000, "pointing": 7}]}
    """

  with_setup(source, () => {
    write_file("night.json", earlier)
    expect run_command("setup.json --record night.json --dawn 1 --quiet --speed 4") == success("""
      Accepted pictures: 5 of 5 wanted (0 rejected)
      Already have 1 of main B.
      Already have 1 of main L.
      Times count from sunrise.
      camera  filter   start  exposure  brightness  pointing
      main    R       -00:52     2.00s       23990        43
      main    B       -01:00     2.00s       29986        41
      main    G       -00:56     2.00s       26988        42

      Pictures still missing: 0

      """)

    expect run_command("setup.json --record night.json --quiet") == success("""
      Accepted pictures: 5 of 5 wanted (0 rejected)
      Already have 1 of main R.
      Already have 2 of main B.
      Already have 1 of main G.
      Already have 1 of main L.

      Pictures left for dawn: 0

      """)

    expect recorded().size == 9 and recorded()[..6] == record.parse(earlier).pictures
  })
}

test "at dawn, a saturated filter is given up, and no exposure passes sunrise" with scenarios {
  cameras = [
    camera("slow", 40s, 40s, [filter("Ha", 2)]),
    camera("fast", 1s, 20s, [filter("L", 2, 200.0)]),
  ]

  source = setup_file(cameras, sky: 750.01)
  with_setup(source, () => {
    expect run_command("setup.json --dawn 1 --quiet --speed 15") == success("""
      Accepted pictures: 1 of 4 wanted (1 rejected)
      Times count from sunrise.
      camera  filter   start  exposure  brightness  pointing
      slow    Ha      -01:00    40.00s       29991         1

      Pictures still missing: 3
      Still need 1 of slow Ha.
      Still need 2 of fast L.

      """)
  })
}

test "a dawn that stays dark is tested each minute until sunrise" with scenarios {
  source = setup_file([camera("main", 1s, 20s, [filter("Ha", 2)])], sky: 0.01, halving_time: 200s)
  with_setup(source, () => {
    expect run_command("setup.json --dawn 2 --quiet --speed 30") == success("""
      Accepted pictures: 0 of 2 wanted (2 rejected)

      Pictures still missing: 2
      Still need 2 of main Ha.

      """)
  })
}

test "an evening and a dawn get all of the example's pictures" with scenarios {
  with_setup(example, () => {
    expect run_command("setup.json --record night.json").exit_code == 0
    result = run_command("setup.json --record night.json --dawn 15")
    expect result.exit_code == 0 and result.stdout.starts_with("Accepted pictures: 59 of 59 wanted")
    expect result.stdout.ends_with("\n\nPictures still missing: 0\n") and recorded().size == 59
    expect Set.of(recorded().map(entry => (entry.camera, entry.pointing))).size == 59
    expect result.stderr.starts_with("-15:00 ") and not result.stderr.contains("darker")
    expect result.stderr.contains("narrow OIII: waiting for a brighter sky, until -13:")
  })
}

test "after Ctrl-C at dawn, the pictures so far are listed and saved, and the rest are missing"
    with scenarios {
  with_setup(example, () => {
    process = start_command("setup.json --record night.json --dawn 15 --speed 1 --quiet")
    wait(3m)
    process.signal(:int)
    expect process.wait_for_exit(1s) == 130
    expect not recorded().is_empty() and as_listed(recorded()) == listed(process.stdout())
    expect process.stdout().contains("\nPictures still missing: {59 - recorded().size}\n")
    expect process.stderr() == "twilight: the dawn was cut short\n"
  })
}

test "an exposure is rounded down to a whole number of steps" with scenarios {
  equipment = camera("main", 1s, 20s, [filter("R", 2)], step: 1s, readout: 2.1s)
  source = setup_file([equipment], sky: 4200.06)
  with_setup(source, () => {
    expect run_command("setup.json --quiet --speed 5") == success("""
      Accepted pictures: 2 of 2 wanted (1 rejected)
      Times count from sunset.
      camera  filter   start  exposure  brightness  pointing
      main    R       +00:03     7.00s       29399         2
      main    R       +00:12     7.00s       29397         3

      Pictures left for dawn: 0

      """)
  })
}

test "an exposure is rounded up, but only for the camera that has the step" with scenarios {
  cameras = [
    camera("main", 2.5s, 20s, [filter("R", 1)], step: 2.5s, readout: 1.6s),
    camera("side", 3.3s, 3.3s, [filter("L", 1, 3.0)]),
  ]

  source = setup_file(cameras, sky: 3200.01)
  with_setup(source, () => {
    expect run_command("setup.json --quiet --speed 4") == success("""
      Accepted pictures: 2 of 2 wanted (1 rejected)
      Times count from sunset.
      camera  filter   start  exposure  brightness  pointing
      main    R       +00:04    10.00s       31998         2
      side    L       +00:00     3.30s       31680         1

      Pictures left for dawn: 0

      """)
  })
}

test "dawn takes, shows and records rounded lengths, and a recorded picture of any length counts"
    with scenarios {
  equipment = camera("main", 0.5s, 20s, [filter("B", 3)], step: 0.5s, readout: 1.6s)
  source = setup_file([equipment], sky: 6800.13)
  earlier = """
    \{"pictures": [\{"twilight": "dusk", "camera": "main", "filter": "B", "start": 100.5,
      "exposure": 6.37, "brightness": 30000, "pointing": 9}]}
    """

  with_setup(source, () => {
    write_file("night.json", earlier)
    result = run_command("setup.json --record night.json --dawn 1 --speed 4")
    expect result.exit_code == 0 and result.stderr.count("shutter open for 4.50s\n") == 2
    expect result.stdout == """
      Accepted pictures: 3 of 3 wanted (1 rejected)
      Already have 1 of main B.
      Times count from sunrise.
      camera  filter   start  exposure  brightness  pointing
      main    B       -00:58     4.50s       30587        11
      main    B       -00:52     4.50s       30588        12

      Pictures still missing: 0

      """
    expect recorded().map(entry => entry.exposure) == [6.37s, 4.5s, 4.5s]
  })
}

test "the dawn plan's times follow from the rounded lengths" with scenarios {
  equipment =
    camera("main", 1s, 10s, [filter("Ha", 5)], step: 1s, readout: 26s, filter_change: 200s)
  source = setup_file([equipment], sky: 19.03, brightness: (200, 305))
  with_setup(source, () => {
    expect run_command("setup.json --quiet --speed 50") == success("""
      Accepted pictures: 0 of 5 wanted (1 rejected)

      Pictures left for dawn: 5
      Times count from sunrise. They are a forecast, so measure the sky first.
      camera  filter  pictures    from   until  exposure
      main    Ha             5  -02:57  -00:29  10.00s to 7.00s

      """)
  })
}

test "a camera that saturates under a fast dawn catches up, and gets its pictures" with scenarios {
  equipment = camera("c", 0.01s, 30s, [filter("R", 3)], readout: 60s, filter_change: 2s)
  source = setup_file(
    [equipment],
    sky: 160_000.0,
    halving_time: 90s,
    brightness: (40_000, 60_000),
    mount_move: 3s,
  )
  with_setup(source, () => {
    result = run_command("setup.json --dawn 15 --quiet")
    expect result.exit_code == 0
    expect result.stdout.starts_with("Accepted pictures: 3 of 3 wanted")
  })
}

test "two noisy pictures from one camera don't make another quit" with scenarios {
  cameras = [
    camera("slow", 5s, 30s, [filter("R", 5, 0.15)], readout: 30s, filter_change: 2s),
    camera("fast", 1s, 30s, [filter("R", 2, 4.0)], filter_change: 2s),
  ]

  source = setup_file(
    cameras,
    sky: 7000.0,
    halving_time: 600s,
    mount_move: 1s,
    noise: 0.05,
    seed: each(0..20),
  )
  with_setup(source, () => {
    result = run_command("setup.json --quiet")
    expect result.exit_code == 0
    expect listed(result.stdout).count(row => row.starts_with("slow ")) >= 2
  })
}

test "a camera gets its picture under a steady sky that seemed to fade for five seconds"
    with scenarios {
  cameras = [
    camera("slow", 5s, 30s, [filter("R", 1, 0.15)], readout: 30.1s),
    camera("fast", 1s, 1s, [filter("R", 2, 4.0)]),
  ]

  source = setup_file(cameras, sky: 6800.06, noise: 0.05, seed: 11)
  with_setup(source, () => {
    expect run_command("setup.json --quiet --speed 15") == success("""
      Accepted pictures: 3 of 3 wanted (1 rejected)
      Times count from sunset.
      camera  filter   start  exposure  brightness  pointing
      slow    R       +00:35    30.00s       29643         3
      fast    R       +00:00     1.00s       26643         1
      fast    R       +00:05     1.00s       24962         2

      Pictures left for dawn: 0

      """)
  })
}

test "a coarse step doesn't make a camera quit when the useful limit falls under it"
    with scenarios {
  (others, some(narrow)) = example.cut_text(`"narrow",`) else panic("the example has that camera")
  coarse = narrow
    .replace(
      `"min": 1, "max": 20 }`,
      "\"min\": {each(1, 60)}, \"max\": 120 }, \"exposure_step\": 60",
    )
    .replace(`200, "noise": 0.01, "sensitivity_error": 0.1`, "150")
  with_setup("{others}\"narrow\",{coarse}", () => {
    result = run_command("setup.json --dawn 25 --quiet")
    expect listed(result.stdout).count(row => row.starts_with("narrow ")) == 4
  })
}

// A camera whose first step is over the useful limit.
fn coarse_setup(readout: Duration, pictures: Int, sky: F64) -> Text {
  setup_file([camera("main", 1s, 1h, [filter("Ha", pictures)], step: 2m, readout: readout)], sky)
}

test "the evening uses a first step that's over the useful limit" with scenarios {
  with_setup(coarse_setup(1s, 1, 250.004), () => {
    expect run_command("setup.json --quiet --speed 20") == success("""
      Accepted pictures: 1 of 1 wanted (0 rejected)
      Times count from sunset.
      camera  filter   start  exposure  brightness  pointing
      main    Ha      +00:00   120.00s       29986         1

      Pictures left for dawn: 0

      """)
  })
}

test "dawn uses a first step that's over the useful limit" with scenarios {
  with_setup(coarse_setup(1s, 2, 250.003), () => {
    expect run_command("setup.json --quiet --dawn 3 --speed 20") == success("""
      Accepted pictures: 1 of 2 wanted (0 rejected)
      Times count from sunrise.
      camera  filter   start  exposure  brightness  pointing
      main    Ha      -03:00   120.00s       29971         1

      Pictures still missing: 1
      Still need 1 of main Ha.

      """)
  })
}

test "the dawn plan uses a first step that's over the useful limit" with scenarios {
  with_setup(coarse_setup(60s, 2, 199.564), () => {
    expect run_command("setup.json --quiet --speed 25") == success("""
      Accepted pictures: 1 of 2 wanted (0 rejected)
      Times count from sunset.
      camera  filter   start  exposure  brightness  pointing
      main    Ha      +00:00   120.00s       23936         1

      Pictures left for dawn: 1
      Times count from sunrise. They are a forecast, so measure the sky first.
      camera  filter  pictures    from   until  exposure
      main    Ha             1  -02:25  -00:25  120.00s

      """)
  })
}

test "a fine step's length is printed in full, and other lengths as usual" with scenarios {
  cameras = [
    camera("main", 1s, 20s, [filter("R", 1)], step: 0.125s, readout: 1.3s),
    camera("side", 1.234s, 1.234s, [filter("L", 1, 3.0)]),
    camera("deep", 1s, 1s, [filter("V", 1, 3.0)], step: 0.125s),
  ]

  source = setup_file(cameras, sky: 9000.04)
  with_setup(source, () => {
    result = run_command("setup.json --speed 2")
    expect result.exit_code == 0 and result.stderr.contains("main R: shutter open for 3.375s\n")
    expect result.stderr.contains("side L: shutter open for 1.23s\n")
    expect result.stdout == """
      Accepted pictures: 3 of 3 wanted (1 rejected)
      Times count from sunset.
      camera  filter   start  exposure  brightness  pointing
      main    R       +00:02    3.375s       30374         2
      side    L       +00:00     1.23s       33318         1
      deep    V       +00:00     1.00s       27000         1

      Pictures left for dawn: 0

      """
  })
}

test "the dawn plan prints a fine step's length in full" with scenarios {
  equipment =
    camera("main", 1s, 10s, [filter("Ha", 5)], step: 0.125s, readout: 26s, filter_change: 200s)
  source = setup_file([equipment], sky: 19.03, brightness: (200, 305))
  with_setup(source, () => {
    expect run_command("setup.json --quiet --speed 35") == success("""
      Accepted pictures: 0 of 5 wanted (1 rejected)

      Pictures left for dawn: 5
      Times count from sunrise. They are a forecast, so measure the sky first.
      camera  filter  pictures    from   until  exposure
      main    Ha             5  -02:57  -00:28  10.00s to 7.375s

      """)
  })
}
