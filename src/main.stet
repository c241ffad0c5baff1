// twilight SETUP [--record FILE] [--dawn MINUTES] [--speed N] [--quiet]
import cli
import io
import json
import sockets
import tasks
import ./archive { Archive, Clerk, Unsaved }
import ./control { Outcome }
import ./devices { Devices }
import ./interlock { Interlock }
import ./progress { Backlog, Commentary, Progress }
import ./record { no_record }
import ./record_file { RecordFile }
import ./report
import ./setup { Setup }
import ./simulator { SensorBank, Sensors, Simulator }
import ./sky_clock { SkyClock, Speed }

// Nothing opens a shutter, moves the mount or releases the interlock, except by way of the two
// functions that are proved to do so in the right order.
claim never uses Devices.expose except [control.expose_if_allowed]
claim never uses Interlock.close except [control.expose_if_allowed]
claim never uses Devices.move_mount except [control.move_if_allowed]
claim never uses Interlock.end_move except [control.move_if_allowed]

// Likewise, pictures are only taken and judged where that's proved to follow the planner.
claim never uses control.expose_if_allowed except [control.take_picture_or_wait]
claim never uses Devices.read_out except [control.take_picture_or_wait]
claim never uses control.ThisRun.judge except [control.take_picture_or_wait]
claim never uses Archive.keep except [control.take_picture_or_wait]
claim never uses control.take_picture_or_wait except [control.run_camera]
claim never uses Devices.change_filter except [control.run_camera]

// The record is only written by the functions that are proved to keep what it held.
claim never uses files except [files.read, record_file.open, record_file.RecordFile.save]
claim never uses record_file.replace_file except [record_file.RecordFile.save]

// All the tasks share one interlock, which can't be copied.
claim before interlock.Turns.new { not interlock.Turns.new called }

type Minutes = Int where 1 <= it <= 180

// Takes calibration pictures with several simulated cameras, at dusk or at dawn.
data Options {
  setup: cli.File,
  record: cli.File?,   // keep the accepted pictures in FILE, and take only those that it lacks
  dawn: Minutes?,      // start MINUTES before sunrise, and not at sunset
  speed: Speed = 100,  // run N times faster than real time
  quiet: Bool,         // print only the results
}

Options is cli.Cli {
  setup as "SETUP", record as "--record FILE", dawn as "--dawn MINUTES", quiet as "-q --quiet"
}

// How the run ended, and why a save of the record failed, if one did.
type Ending { outcome: Outcome, save_failure: io.Error? }

fn run_and_save(given: Setup, clock: SkyClock, take record: RecordFile?) -> Ending {
  var file = take record
    else return Ending { outcome: control.run(given, clock, no_record), save_failure: none }

  earlier = copy file.contents.record
  with Unsaved = archive.nothing_unsaved(),
      Archive = Clerk { setup: given, twilight: clock.twilight } {
    (save_failure, outcome) = tasks.all(
      () => archive.keep_saving(edit file),
      () => {
        ended = control.run(given, clock, earlier)
        archive.end_pictures()
        ended
      },
    )
    Ending { outcome, save_failure }
  }
}

fn simulate_run(given: Setup, options: Options, take record: RecordFile?) -> Ending {
  // An ordinary print would stop every task while its reader isn't reading, and the sky won't wait.
  claim never uses Log except [progress.print_blocking]
  claim never uses Stdout

  clock = if options.dawn is some(minutes) {
    SkyClock.start_before_sunrise(minutes * 1m, options.speed)
  } else {
    SkyClock.start(options.speed)
  }

  with Sensors = SensorBank(given), Devices = Simulator { setup: given, clock } {
    if options.quiet { return run_and_save(given, clock, record) }
    with Backlog = progress.empty_backlog(), Progress = Commentary { setup: given, clock } {
      (ending, _) = tasks.all(
        () => {
          ended = run_and_save(given, clock, record.take())
          progress.end_commentary()
          ended
        },
        () => progress.print_commentary(),
      )
      ending
    }
  }
}

fn print_results(outcome: Outcome) -> u8 {
  io.write_stdout(report.results(outcome.run)) catch e {
    return io.report(3, "twilight: the results were lost: {e}")
  }

  if not outcome.was_stopped { return 0 }
  io.report(1, match outcome.run.twilight {
    :dusk => "twilight: the evening was cut short"
    :dawn => "twilight: the dawn was cut short"
  })
}

fn refuse_record(path: Path, reason: LogLine) -> u8 {
  io.report(2, "twilight: the record {path} can't be used: {reason}")
}

fn main() -> u8 {
  options = cli.read<Options>("twilight") catch e { return cli.report(e) }
  given = setup.parse(io.read(options.setup.path())) catch e {
    return io.report(2, "twilight: {e}")
  }

  var record: RecordFile? = none
  if options.record is some(file) {
    record = record_file.open(file.path()) catch e {
      return refuse_record(file.path(), match e {
        io.Error(failure) if failure.reason is :busy | :changed => "it's in use by another run"
        io.Error(failure) => "{failure.reason}"
        json.Error(flaw) => "{flaw}"
      })
    }
  }

  // After a signal, the last saves may take 5 seconds of their own.
  grace = if record is none { 5s } else { 10s }
  (ending, received) = sockets.until_signal(
    [:int, :term, :hup],
    grace,
    () => simulate_run(given, options, record.take()),
  )
  var exit_code = print_results(ending.outcome)
  if ending.save_failure is some(e) {
    exit_code = io.report(3, "twilight: a save of the record failed: {e}")
  }

  if received is some(signal) { Signals.exit_with_signal(signal) }
  exit_code
}
