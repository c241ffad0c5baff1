# Catch the Fading Twilight

An observatory photographs the blank twilight sky to measure its cameras' uneven sensitivity. It
needs several of these calibration pictures (flats) through each filter, and a picture only counts
if it's neither too dark nor too bright. That leaves each filter a few minutes of usable light.

`twilight` takes those pictures with several simulated cameras on one mount. It predicts the fading
from recent pictures, and chooses each camera's filters and exposures. The cameras work at once, and
their filter wheels turn and the mount moves while they read out. When the light is gone, it lists
the accepted pictures and a plan for the rest. A second run can then take the rest at dawn.

## Running a whole night

A night is two runs that share a **record**, which is a file of the pictures accepted so far. From
the top of the project, build the program and run the example's evening:

    stet build
    rm -f tmp/night.json
    tmp/main examples/three-cameras.json --record tmp/night.json --quiet

The evening starts at sunset and runs 100 times faster than real time, so it takes about 7 seconds.
It prints the results below, where `...` stands for more lines. Real timers are a little late, so
your numbers will differ a little.

    Accepted pictures: 47 of 59 wanted (14 rejected)
    Times count from sunset.
    camera  filter   start  exposure  brightness  pointing
    wide    L       +11:14     1.00s       38601        40
    ...
    narrow  SII     +03:22    19.03s       29769        11

    Pictures left for dawn: 12
    Times count from sunrise. They are a forecast, so measure the sky first.
    camera  filter  pictures    from   until  exposure
    narrow  OIII           8  -06:55  -03:26  20.00s to 12.73s
    narrow  Ha             4  -03:16  -02:00  13.20s to 10.20s

Times are minutes and seconds. A **pointing** is a position of the mount, which moves a little
between a camera's pictures. The second table is the **dawn plan**, which is only a guide to when
the remaining pictures could be taken. Take them with a run that starts 15 minutes before sunrise:

    tmp/main examples/three-cameras.json --record tmp/night.json --quiet --dawn 15

It reads the record, and takes just the 12 pictures that are missing from it:

    Accepted pictures: 59 of 59 wanted (8 rejected)
    Already have 5 of wide L.
    ...
    Already have 9 of narrow SII.
    Times count from sunrise.
    camera  filter   start  exposure  brightness  pointing
    narrow  Ha      -03:21    17.09s       37236        61
    ...
    narrow  OIII    -03:44    13.30s       29626        60

    Pictures still missing: 0

The accepted count includes the recorded pictures that count. The rejected count and the table cover
only this run. A filter that's still short gets a line such as `Still need 1 of narrow Ha.`

A dawn run has the evening's sky in reverse. It measures that sky afresh, and doesn't follow the
dawn plan. Start it well before the plan's first time, since a filter is lost once the sky is too
bright for it.

### Options and exit codes

Each option also works without the others.

| Option | What it does |
|-|-|
| `--record FILE` | It keeps the accepted pictures in FILE, and takes only those that FILE lacks. |
| `--dawn MINUTES` | It starts the run from 1 to 180 minutes before sunrise, and not at sunset. |
| `--speed N` | It runs N times faster than real time. The default is 100. |
| `--quiet` | It turns off the progress, which otherwise goes to standard error. |

The results go to standard output. Ctrl-C ends a run early, and still prints them.

The exit code is 0 even if pictures are left for dawn or missing. It's 1 if a device didn't answer,
2 for a wrong option, setup or record, 3 if the results couldn't be written or a save failed, and
130 after Ctrl-C.

## The record

The record is JSON, with the oldest picture first. A run creates it if it's missing.

    {"pictures":[
    {"twilight":"dusk","camera":"deep","filter":"U","start":6.043,"exposure":2,"brightness":24757,"pointing":1}
    ]}

`twilight` is `dusk` or `dawn`. Times are seconds, and `start` counts from sunset or sunrise. A
recorded picture counts if the setup has its camera and filter and its brightness is in range, up to
the number wanted. Its length doesn't matter. Pictures that don't count just stay in the file.

Pictures are saved as they're accepted, and no camera waits for that. Each save replaces the file,
so you need to be able to write in its folder. A record that's malformed, can't be read or written,
or is in use by another run is refused and left as it is. If a later save fails, the run goes on.
Saves fail if something else edits, replaces or removes the record, which is then left alone.
Touching it does no harm.

## The setup file

The setup is JSON too, like [the example](examples/three-cameras.json). Its times are in seconds, up
to a day.

| Field | Meaning |
|-|-|
| `brightness` | The `min` and `max` brightness that count, from 1 to 65534. Sensors saturate at 65535. |
| `mount_move` | How long the mount takes to step to the next pointing. |
| `cameras` | Each has a `name`, the `min` and `max` of its `exposure`, the times that a `readout` and a `filter_change` take, and its `filters`. It may have an `exposure_step`. |
| `filters` | Each has a `name`, the number of `pictures` wanted, and a rough `sensitivity`: the brightness gained each second from one unit of sky. |
| `simulation` | What the planner has to find out: the `sky`'s brightness and its `halving_time` at sunset. You may add the `noise` of a measurement and the `sensitivity_error`, both from 0 to 1, and a `seed`. |

### The useful limit

Give each camera's true longest exposure as its `max`. The planner keeps to a **useful limit** of
its own, which is half of the time in which the light is predicted to halve, or at dawn to double.
In the evening, a filter that would need more is left for dawn, even if nothing else is waiting. The
dawn plan keeps the same limit. A camera whose `min` is over the limit uses just its `min`.

The limit starts at 99.02 seconds, and then follows the measurements. A few seconds can't tell noise
from fading, so it doesn't fall below that until the cameras have measured the change over 30
seconds in all.

### Round lengths

To match a stock of dark frames, give a camera an `exposure_step`, above 0 and at most a day:

    { "name": "narrow", "exposure": { "min": 1, "max": 20 }, "exposure_step": 1, ... }

Each of its exposures is then the nearest whole number of steps, or the longer of two that are
equally near. That holds in the evening, at dawn and in the dawn plan, and for tests of the sky.
With a step of 1, 7.3 seconds becomes 7. Rounding never goes outside the camera's `min` and `max`,
so with a step of 3 this camera uses 3 to 18 seconds. The first whole step counts as the camera's
`min`, and is the only length that may be over the useful limit. A setup is refused if no whole
number of steps is within the `min` and `max`.

The progress, the results and the dawn plan add as many decimals as make such a camera's lengths
exact, so they print `3.375s`, but still `1.00s`. The record has every length in full.

## Limits

**The sky and the clock**
- The dawn plan can be far off, so measure the sky before you follow it. It goes by the latest rate
  of fading, but the simulated sky fades ever faster. On generated evenings with a halving time of
  200 seconds, up to 30% of the planned pictures would be too dark, and at 10 minutes up to half.
  Some would be nearly black. After Ctrl-C, or if the fading was never measured, it can be worse.
- Noise can end a filter early. It can make the change look faster than it is, and a filter's light
  is judged by its latest picture.
- A saturated picture at dawn costs a few more, so a brief dawn can end first. That filter's next
  exposure is chosen for four times the light that the picture showed. The first one that isn't
  saturated is often too dark, but it measures the light, and the brightening since the picture
  before the saturated ones. That catches up with a sky that brightens less than fourfold from one
  picture to the next, as long as the camera's shortest exposure is short enough.
- No exposure is shortened to end by sunrise, with or without a step. One that wouldn't end by then
  isn't taken, even if a shorter one would count.
- A `--speed` much above 300 costs pictures, because real timers are late.

**Steps**
- A coarse step can put a picture outside the brightness range. That picture is rejected like any
  other, however often it happens, and the dawn plan lists such pictures too. Keep the step small
  beside the camera's usual exposures, and make its `min` and `max` whole steps.
- Whether a filter is too dark goes by the unrounded length, so it can stay usable by a `max` that
  its step can't reach.
- A step is read to the microsecond, like any other time. So a step of 1/128 of a second isn't kept
  exactly.

**The record**
- A picture that's in the record twice counts twice.
- A record with two hard links splits in two at the first save, and a second run isn't refused by
  the other name.
- A kill can lose the last moment's pictures, which hadn't been saved yet.
- Other programs needn't heed the run's lock, so a write can go unseen in the instant between a
  save's last reading of the file and its rename.

## What's proved

`stet prove` shows that these hold for every input, in the evening and at dawn. The numbers are
those of the rules in [NOTES.md](NOTES.md). The proofs rely on the forecast, the clock, the devices
and the input and output, which are [only tested](#whats-only-tested).

- **Brightness (1).** A picture counts exactly if its measured brightness is within the range. Each
  picture that's read out is judged once, for the camera and the filter that it was taken with. A
  picture in the record counts exactly if it's in range and has that camera's and filter's names, up
  to the number wanted. A filter that has all its pictures is never chosen.
- **A still mount (2).** In [a model of the tasks](src/interleaving.stet), the mount never moves
  while any shutter is open, in whatever order the cameras and the mount act, and even if one of
  them stalls or fails. The model uses the program's own interlock between the mount and the
  shutters. Each real move and exposure asks that interlock first, and releases it only when it has
  ended. A simulated move or exposure waits for its whole time before it says that it's done.
- **Priority (3).** Among a camera's usable filters that need pictures, the planner chooses one
  that's predicted to run out of light first. It passes over any whose picture wouldn't end by
  sunrise. The camera takes the exposure that was chosen, through that filter. Each picture in the
  dawn plan also goes to the most urgent usable filter.
- **Nothing lost (4).** For each filter, the pictures that count from the record, the newly accepted
  ones, and those left for dawn or missing add up to the number wanted.
- **Lengths (5).** Every exposure that's taken or planned is within its camera's `min` and `max`,
  and is a whole number of steps if the camera has a step. It's within the useful limit, or is its
  camera's shortest. Through a usable filter in a run, it's the allowed length that's nearest to the
  unrounded one, and the longer of a tie. Without a step, rounding changes nothing.
- **One picture at a pointing (6).** In the same model of the tasks, the mount finishes a move
  between any two pictures of one camera. A picture's pointing is where the mount was, and is past
  every one in the record.
- **Sunrise (7).** Every exposure in the dawn plan ends by sunrise. So does every one in a dawn run,
  if it starts when it was chosen. If it starts late, the simulated camera collects no light for one
  that would end after sunrise.
- **No giving up early (8).** Whatever its step, a camera only finishes when each filter has its
  pictures or is predicted to be out of light, unless the run is cut short or sunrise is near. At
  dawn, a filter is only given up if it has had a picture in that run, and the latest wasn't too
  dark.
- **The record is kept (9).** Every save keeps all that the record held when the run began, and only
  replaces the file once the new one is wholly on the disk. No save replaces the file without first
  reading it and finding the bytes that the run holds. Each accepted picture is handed over for
  saving once, and no other is.

## What's only tested

`stet test --scripts` tries these on chosen and generated cases, and none of them is proved.

- **Input and output.** The tests cover reading the options, the setup and the record, handing them
  to the run, and the results and exit codes. They check that a stepped camera's lengths are printed
  exactly (10) and saved, and that unread progress doesn't hold up a run.
- **The forecast.** The proofs show that the planner follows the forecast, and not that the forecast
  is right. The tests cover when a filter is usable, when it runs out of light, and how long the
  useful limit is. They check that under 30 seconds of measurements can't make the light change
  faster than it's first taken to.
- **Saturation at dawn.** The tests check that a camera catches up, and that no filter is given up
  on the guess (8). On generated dawns with no noise, a sky that doubles in 60 to 300 seconds and
  readouts of up to 90, a camera that wants ten pictures misses at most six while the sky is usable.
  It may miss two more if its first measurement was too brief to be believed.
- **The planner's other choices.** The tests cover the order of a tie, how near sunrise a camera may
  finish, and which whole step is used in the dawn plan or for a test of the sky. They check that an
  exposure aims at the middle of the range, and that a camera runs just as if its `min` were its
  first step.
- **The tasks, the clock and the devices.** The real tasks are tested in many orders, with lost and
  late calls, but that the model matches them was only checked by reading. The tests check that the
  planner is told the right time, that the devices do what they say, that readouts overlap filter
  changes and moves, that no camera waits for the disk, and that a run ends.
- **The dawn plan.** On generated evenings, the devices and the mount could follow it, and a camera
  with a usable filter only waits for its own readout and wheel, or for the mount. Without steps,
  its pictures are predicted to be in range. They really are in range if there's no noise and the
  sky fades steadily at a measured or typical rate.
- **The record's file.** The tests check that a new picture reaches the file and stays there, that
  the file stays valid JSON, that it's only created if it's missing, and that other runs are kept
  out. They check that the bytes that a run holds are those last saved, that a file that has grown
  or been replaced or removed is noticed, and that a touch stops nothing. They also cover what a
  kill, a power cut or a failing disk leaves.

Some things are checked every time the program runs. It checks the setup's limits and the record's
form as it reads them, and that the record is unchanged at each save. It also checks that no picture
is judged for a filter that has enough, and that the interlock is only released from a hold that it
gave.

## Finding your way in src/

main.stet reads the options, and control.stet runs a task for each camera and one for the mount.
Each camera asks planner.stet what to do next, and planner_rules.stet states the rules that the
answer keeps. run_state.stet holds a run's tallies and its forecast. Once the run has ended,
report.stet prints the results, with the plan that dawn_plan.stet makes after an evening.

Each module's tests are beside it, and main.tests and main_*.tests run the whole command on a
simulated machine. test/run.sh tries the built program.
