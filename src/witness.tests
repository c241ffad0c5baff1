// Stands between the control tasks and the simulator. It fails the test at any call that would
// misuse a real telescope, and notes what each device really did.
import ./control { Outcome }
import ./devices { Devices }
import ./record { Record, no_record }
import ./setup { Counts, Setup }
import ./simulator { SensorBank, Sensors, Simulator }
import ./sky_clock { SkyClock }

pub type Work = moving | exposing(Size) | reading(Size) | turning(Size)

pub data Frame {
  camera: Size,
  filter: Size,
  start: Duration,
  exposure: Duration,
  moves_before: Int,
  brightness: Counts? = none,
}

pub data Observations {
  under_way: Set<Work> = Set(),
  moves: Int = 0,
  filters: Map<Size, Size> = Map(),
  turns: List<Size> = [],
  frames: List<Frame> = [],
  declined_frames: List<Frame> = [],
  overlaps: Set<(Work, Work)> = Set(),
}

pub shared port Seen = Observations { begin, end, turned, exposed, declined, measured, all }

fn conflicts(first: Work, second: Work) -> Bool {
  :exposing(camera) = first else return first == second
  [Work.moving, :exposing(camera), :reading(camera), :turning(camera)].has(second)
}

fn Observations.begin(edit self, work: Work) {
  for other in @under_way {
    expect not conflicts(work, other) and not conflicts(other, work)
    @overlaps.extend([(work, other), (other, work)])
  }

  @under_way.add(work)
  if work is :moving { @moves += 1 }
}

fn Observations.end(edit self, work: Work) { @under_way.swap_remove(work) }

fn Observations.turned(edit self, camera: Size, filter: Size) {
  @filters[camera] = filter
  @turns.push(filter)
}

fn Observations.exposed(edit self, camera: Size, start: Duration, exposure: Duration) {
  if @frames.last_where(frame => frame.camera == camera) is some(previous) {
    expect previous.moves_before < @moves and previous.brightness is not none
  }

  @frames.push(Frame { camera, filter: @filters[camera], start, exposure, moves_before: @moves })
}

fn Observations.declined(edit self, camera: Size) {
  at = @frames.find_last_where(frame => frame.camera == camera) else panic("nothing was asked for")
  @declined_frames.push(@frames.remove(at))
}

fn Observations.measured(edit self, camera: Size, brightness: Counts) {
  edit frame = @frames.last_where(each => each.camera == camera) else panic("nothing was exposed")
  frame.brightness = brightness
}

fn Observations.all(self) -> Observations { self }

pub data Witness { clock: SkyClock }

// Work that isn't confirmed stays under way, since the device may still be doing it.
pub Witness is Devices {
  fn change_filter(self, camera: Size, filter: Size) -> Devices.change_filter {
    Seen.begin(:turning(camera))
    :done = Devices.change_filter(camera, filter) else return :canceled
    Seen.turned(camera, filter)
    Seen.end(:turning(camera))
    :done
  }

  fn expose(self, camera: Size, exposure: Duration) -> Devices.expose {
    Seen.begin(:exposing(camera))
    Seen.exposed(camera, @clock.now(), exposure)
    answer = Devices.expose(camera, exposure)
    match answer {
      :done(start) => expect @clock.twilight is :dusk or start + exposure <= 0s
      :too_late => Seen.declined(camera)
      else => return :canceled
    }

    Seen.end(:exposing(camera))
    answer
  }

  fn read_out(self, camera: Size) -> Devices.read_out {
    Seen.begin(:reading(camera))
    :measured(brightness) = Devices.read_out(camera) else return :canceled
    Seen.measured(camera, brightness)
    Seen.end(:reading(camera))
    :measured(brightness)
  }

  fn move_mount(self) -> Devices.move_mount {
    Seen.begin(:moving)
    :done = Devices.move_mount() else return :canceled
    Seen.end(:moving)
    :done
  }
}

// Makes a whole run on the simulator in front of a witness, and compares the tallies with what the
// cameras really took. It's an evening, unless it starts `dawn_lead` before sunrise.
pub fn witnessed(
  setup: Setup,
  earlier: Record = no_record,
  dawn_lead: Duration? = none,
) -> (Outcome, Observations) {
  clock = if dawn_lead is some(lead) {
    SkyClock.start_before_sunrise(lead, 1)
  } else {
    SkyClock.start(1)
  }

  (outcome, seen) = with Seen = Observations {},
      Sensors = SensorBank(setup),
      Devices = Simulator { setup, clock } {
    with Devices = Witness { clock } { (control.run(setup, clock, earlier), Seen.all()) }
  }

  first_pointing = (earlier.pictures.map(picture => picture.pointing).max() else 0) + 1
  for index, tallies in outcome.run.tallies {
    for filter, tally in tallies {
      good = seen.frames.filter(
        frame => frame.camera == index
          and frame.filter == filter
          and frame.brightness is some(counts)
          and setup.brightness.min <= counts <= setup.brightness.max
      )
      expect tally.accepted.map(
        picture => (picture.exposure, picture.pointing, some(picture.brightness))
      )
        == good.map(
          frame => (frame.exposure, first_pointing + frame.moves_before, frame.brightness)
        )
      expect tally.from_record + good.size + tally.missing()
        == setup.cameras[index].filters[filter].pictures
    }
  }

  (outcome, seen)
}
