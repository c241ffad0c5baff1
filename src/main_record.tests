// What the command does with `--record`.
import sim
import tasks
import unix
import server/scenarios {
  CommandResult, read_file, run_command, set_disk_fault, start_command, wait, write_file,
}
import ./main { as_listed, example, listed, recorded, success, with_setup }
import ./record
import ./setup_files { camera, filter, setup_file }

test "the record gets the listed pictures, oldest first, and the next run adds to them"
    with scenarios {
  with_setup(example, () => {
    first = run_command("setup.json --record night.json --speed 10")
    before = recorded()
    expect first.exit_code == 0 and before.size == 47 and as_listed(before) == listed(first.stdout)
    expect before.map(entry => entry.start).is_sorted()
    expect before.all(entry => entry.twilight is :dusk)

    second = run_command("setup.json --record night.json --speed 10 --quiet")
    expect second.stdout.starts_with("Accepted pictures: 59 of 59 wanted")
    expect recorded()[..47] == before and as_listed(recorded()[47..]) == listed(second.stdout)
    expect recorded()[47..].all(new => before.all(entry => entry.pointing < new.pointing))
  })
}

test "recorded pictures that don't count stay in the file, and a full set needs no more"
    with scenarios {
  equipment = camera(
    "main",
    2s,
    2s,
    [filter("R", 1, 0.8), filter("B", 2), filter("G", 1, 0.9), filter("L", 1, 3.0)],
    readout: 2.1s,
  )
  source = setup_file([equipment], sky: 15_000.0)
  earlier = """
    \{"pictures": [
      \{"twilight": "dusk", "camera": "main", "filter": "L", "start": 10.5,
       "exposure": 2, "brightness": 20000, "pointing": 1},
      \{"twilight": "dusk", "camera": "main", "filter": "L", "start": 20.5,
       "exposure": 2, "brightness": 30000, "pointing": 2},
      \{"twilight": "dusk", "camera": "main", "filter": "B", "start": 30.5,
       "exposure": 2, "brightness": 40001, "pointing": 3},
      \{"twilight": "dusk", "camera": "main", "filter": "B", "start": 40.5,
       "exposure": 2, "brightness": 40000, "pointing": 4},
      \{"twilight": "dusk", "camera": "old", "filter": "R", "start": 400.25,
       "exposure": 2, "brightness": 30000, "pointing": 40},
      \{"twilight": "dawn", "camera": "main", "filter": "V", "start": -300,
       "exposure": 2, "brightness": 30000, "pointing": 7}]}
    """

  with_setup(source, () => {
    write_file("night.json", earlier)
    expect run_command("setup.json --record night.json --dawn 1 --quiet --speed 4") == success("""
      Accepted pictures: 5 of 5 wanted (0 rejected)
      Already have 1 of main B.
      Already have 1 of main L.
      Times count from sunrise.
      camera  filter   start  exposure  brightness  pointing
      main    R       -00:52     2.00s       23990        43
      main    B       -01:00     2.00s       29986        41
      main    G       -00:56     2.00s       26988        42

      Pictures still missing: 0

      """)

    expect run_command("setup.json --record night.json --quiet") == success("""
      Accepted pictures: 5 of 5 wanted (0 rejected)
      Already have 1 of main R.
      Already have 2 of main B.
      Already have 1 of main G.
      Already have 1 of main L.

      Pictures left for dawn: 0

      """)

    expect recorded().size == 9 and recorded()[..6] == record.parse(earlier).pictures
  })
}

test "a record that can't be used is refused, and left as it is" with scenarios {
  with_setup(example, () => {
    cut_short = `{"pictures": [{"twilight": "dusk", "camera": "mai`
    write_file("night.json", cut_short)
    name = each("night.json", "setup.json", "nowhere/night.json", ".")
    result = run_command("setup.json --record {name}")
    expect result.exit_code == 2 and result.stdout == ""
    expect result.stderr.starts_with("twilight: the record {name} can't be used: ")
    expect read_file("night.json") == cut_short and read_file("setup.json") == example
  })
}

test "a wrong setup doesn't create a record" with scenarios {
  with_setup("\{}", () => {
    expect run_command("setup.json --record night.json").exit_code == 2
    expect read_file("night.json") is none
  })
}

test "a record that's in use is refused, and its run goes on" with scenarios {
  with_setup(example, () => {
    process = start_command("setup.json --record night.json --speed 1 --quiet")
    wait(each(1s, 45s))
    expect run_command("setup.json --record night.json") == CommandResult {
      exit_code: 2,
      stderr: "twilight: the record night.json can't be used: it's in use by another run\n",
    }

    expect process.wait_for_exit(1h) == 0 and as_listed(recorded()) == listed(process.stdout())
  })
}

test "after a signal or a kill, the record has the pictures so far, and is free again"
    with scenarios {
  with_setup(example, () => {
    (signal, exit_code) = each((unix.SignalKind.int, 130), (:kill, 137))
    process = start_command("setup.json --record night.json --speed 1 --quiet")
    wait(45s)
    process.signal(signal)
    expect process.wait_for_exit(1s) == exit_code and recorded().size == 3
    expect run_command("setup.json --record night.json --quiet").exit_code == 0
  })
}

test "if a save fails, the run goes on and exits with 3, and a later save makes up for it"
    with scenarios {
  with_setup(example, () => {
    process = start_command("setup.json --record night.json --speed 1 --quiet")
    wait(45s)
    set_disk_fault(each(:full, :error))
    wait(1m)
    does_recover = each(true, false)
    if does_recover { set_disk_fault(:ok) }
    expect process.wait_for_exit(1h) == 3 and listed(process.stdout()).size == 47
    expect process.stderr().contains("twilight: a save of the record failed: \"night.json\"")
    expect recorded().size == if does_recover { 47 } else { 3 }
  })
}

test "no camera waits for a disk that has stalled, and Ctrl-C doesn't lose what's unsaved"
    with scenarios {
  with_setup(example, () => {
    process = start_command("setup.json --record night.json --speed 1")
    wait(45s)
    set_disk_fault(:stalled("."))
    wait(15m)
    expect process.stderr().count(", accepted\n") == 47
    process.signal(:int)
    wait(1s)
    does_recover = each(true, false)
    if does_recover { set_disk_fault(:ok) }
    expect process.wait_for_exit(5s) == 130 and listed(process.stdout()).size == 47
    expect process.stderr().contains("a save of the record failed") != does_recover
    set_disk_fault(:ok)
    expect recorded().size == if does_recover { 47 } else { 3 }
  })
}

// Every picture that a run of this setup takes will count.
fn brief(pictures: Int) -> Text {
  setup_file([camera("main", 2s, 2s, [filter("R", pictures)])], sky: 15_000.0)
}

const one_picture = `{"pictures":[{"twilight":"dusk","camera":"wide","filter":"L",`
  + `"start":674.2,"exposure":1,"brightness":38673,"pointing":40}]}`

const brief_run = "setup.json --record night.json --speed 1 --quiet"

test "whenever a run is killed, or the power or the disk fails, no recorded picture is lost"
    with scenarios {
  with_setup(brief(2), () => {
    write_file("night.json", one_picture)
    before = recorded()
    result = simulate(() => run_command(brief_run))
    expect recorded()[..1] == before
    if result.exit_code == 0 { expect as_listed(recorded()[1..]) == listed(result.stdout) }
    expect run_command(brief_run).exit_code == 0
    expect recorded()[..1] == before
  })
}

test "an edit during a save is kept, unless it comes in the instant before the rename"
    with scenarios {
  // This run needs no pictures, so it saves just once.
  with_setup(brief(0), () => {
    edited = one_picture.replace("38673", "38674")
    var lost = 0
    for operation in 1..=60 {
      write_file("night.json", one_picture)
      (_, editing) = sim.pause_at_file_operation(
        operation,
        1m,
        () => run_command(brief_run),
        _ => {
          wait(1s)
          write_file("night.json", edited)
        },
      )

      if operation == 60 { expect editing is none }  // So no operation was left out.
      if editing is not none and read_file("night.json") != edited { lost += 1 }
    }

    expect lost == 3  // The file operations of `commit_unsynced`, which follows the last check.
  })
}

test "of several runs at once, each is refused or has all its pictures recorded" with scenarios {
  with_setup(brief(2), () => {
    sim.set_max_delay(4s)
    results = simulate(only: [], () => tasks.map_index(3, index => {
      wait(index * 2s)
      run_command(brief_run)
    }))

    expect results.all(result => result.exit_code == 0 or result.stderr.contains("it's in use"))
    expect results.any(result => result.exit_code == 0) and recorded().size == 2
    expect as_listed(recorded()) == results.flat_map(result => listed(result.stdout)).sorted()
  })
}
