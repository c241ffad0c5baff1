# Catch the Fading Twilight

`twilight` takes calibration pictures (flats) of the evening sky with several simulated cameras on
one mount. It predicts the fading from recent pictures, and chooses each camera's filters and
exposures. The cameras work at once, and their filter wheels turn and the mount moves while they
read out. When the light is gone, it lists the accepted pictures and a plan for the rest at dawn.
With a record of the evening, a second run takes the rest at dawn.

## Running it

    stet build
    tmp/main examples/three-cameras.json
    tmp/main examples/three-cameras.json --quiet --speed 300

The evening starts at sunset and runs 100 times faster than real time, so the example takes about
7 seconds. Real timers are a little late, so runs differ a little, and a `--speed` much above 300
costs pictures. Progress goes to standard error unless you pass `--quiet`, and the results go to
standard output:

    Accepted pictures: 47 of 59 wanted (14 rejected)
    Times count from sunset.
    camera  filter   start  exposure  brightness  pointing
    wide    L       +11:14     1.00s       38673        40
    ...
    narrow  SII     +03:22    19.03s       29763        11

    Pictures left for dawn: 12
    Times count from sunrise. They are a forecast, so measure the sky first.
    camera  filter  pictures    from   until  exposure
    narrow  OIII           8  -06:55  -03:26  20.00s to 12.73s
    narrow  Ha             4  -03:16  -02:00  13.20s to 10.20s

Times are minutes and seconds. **Measure the sky at dawn before you follow the plan.** Its times and
exposures are a guide, and can be far off. They go by the latest rate of fading, but the simulated
sky fades ever faster. On drawn evenings with a halving time of 200 seconds, up to 30% of the
planned pictures would be too dark, and at 10 minutes up to half. Some would be nearly black. After
Ctrl-C, or if the fading was never measured, it can be worse. The plan stops at sunrise.

Ctrl-C ends a run early, and still prints the results. The exit code is 0 even if pictures are left
for dawn or missing. It's 1 if a device didn't answer, 2 for a wrong option, setup or record, 3 if
the results couldn't be written or a save failed, and 130 after Ctrl-C.

## A whole night

    tmp/main examples/three-cameras.json --record night.json
    tmp/main examples/three-cameras.json --record night.json --dawn 15

The first run is the evening above. The second takes the 12 pictures that it left:

    Accepted pictures: 59 of 59 wanted (8 rejected)
    Already have 5 of wide L.
    ...
    Already have 9 of narrow SII.
    Times count from sunrise.
    camera  filter   start  exposure  brightness  pointing
    narrow  Ha      -03:21    17.09s       37234        61
    ...
    narrow  OIII    -03:44    13.30s       29627        60

    Pictures still missing: 0

The accepted count includes the recorded pictures that count. The rejected count and the table cover
only this run. A filter that's short gets a line such as `Still need 1 of narrow Ha.` Each option
also works alone.

`--dawn MINUTES` starts from 1 to 180 minutes before sunrise, under the evening's sky in reverse. It
measures the sky afresh, and doesn't follow the printed plan. Start well before the plan's first
time, since a filter is lost once the sky is too bright for it. No exposure ends after sunrise.

**After a saturated picture at dawn,** that filter's next exposure is chosen for four times the
light that the picture showed. The first one that isn't saturated is often too dark, but it measures
the light, and the brightening since the picture before the saturated ones. That catches up with a
sky that brightens less than fourfold from one picture to the next, as long as the camera's shortest
exposure is short enough. It costs a few pictures, so a brief dawn can still end first.

`--record FILE` keeps the accepted pictures from run to run, oldest first, and creates the file if
it's missing:

    {"pictures":[
    {"twilight":"dusk","camera":"wide","filter":"L","start":674.2,"exposure":1,"brightness":38673,"pointing":40}
    ]}

`twilight` is `dusk` or `dawn`. Times are seconds, and `start` counts from sunset or sunrise. A run
takes only what the record lacks, and a picture that doesn't fit today's setup just stays in the
file. Pictures are saved as they're accepted, so a kill can lose only the last moment's. Each save
replaces the file, so you need to be able to write in its folder. A record that's malformed, can't
be read or written, or is in use by another run is refused and left as it is. If a later save fails,
the run goes on. Saves fail if something else edits, replaces or removes the record, which is then
left alone. Touching it does no harm. Other programs needn't heed the run's lock, so a write can still
go unseen in the instant between a save's last reading of the file and its rename.

## The setup file

It's JSON, like [the example](examples/three-cameras.json). Times are in seconds, up to a day.

| Field | Meaning |
|-|-|
| `brightness` | The `min` and `max` brightness that count, from 1 to 65534. Sensors saturate at 65535. |
| `mount_move` | How long the mount takes to step to the next pointing. |
| `cameras` | Each has a `name`, the `min` and `max` of its `exposure`, the times that a `readout` and a `filter_change` take, and its `filters`. It may have an `exposure_step` (see [Round lengths](#round-lengths)). |
| `filters` | Each has a `name`, the number of `pictures` wanted, and a rough `sensitivity`: the brightness gained each second from one unit of sky. |
| `simulation` | What the planner has to find out: the `sky`'s brightness and its `halving_time` at sunset. You may add the `noise` of a measurement and the `sensitivity_error`, both from 0 to 1, and a `seed`. |

Give each camera's true longest exposure as its `max`. The planner keeps to a **useful limit**,
which is half of the time in which the light is predicted to halve, or at dawn to double. That's
99.02 seconds until some change has been measured, and then follows the measurements. In the
evening, a filter that would need more is left for dawn, even if nothing else is waiting. The dawn
plan keeps the same limit. A camera whose `min` is over the limit uses just its `min`.

A few seconds can't tell noise from fading. So until the cameras have measured the change over 30
seconds in all, the light is taken to halve, or at dawn to double, in no less than about 200
seconds. **Noise can still end a filter early,** since later noise can make the change look faster
than it is, and a filter's light is judged by its latest picture.

### Round lengths

To match a stock of dark frames, give a camera an `exposure_step`, above 0 and at most a day:

    { "name": "narrow", "exposure": { "min": 1, "max": 20 }, "exposure_step": 1, ... }

Each of its exposures is then the nearest whole number of steps, or the longer of two that are
equally near. That holds in the evening, at dawn and in the dawn plan, and for tests of the sky.
With a step of 1, 7.3 seconds becomes 7. Rounding never goes outside the camera's `min` and `max`,
so with a step of 3 this camera uses 3 to 18 seconds. The first whole step counts as the camera's
`min`, and is the only length that may be over the useful limit. A setup is refused if no whole
number of steps is within the `min` and `max`.

The progress, the results and the dawn plan add as many decimals as make such a camera's lengths
exact: `3.375s`, but still `1.00s`. The record has every length in full. Pictures that are already
in it count whatever their length.

**A coarse step can cost pictures.** It can put one outside the brightness range, and that's
rejected like any other, however often it happens. The dawn plan lists such pictures too. Keep the
step small beside the camera's usual exposures, and make its `min` and `max` whole steps.

## Limits
- No exposure is shortened to end by sunrise, with or without a step.
- A step is read to the microsecond.
- Whether a filter is too dark goes by the unrounded length, so it can stay usable by a `max` that
  its step can't reach.
- A picture that's in the record twice counts twice.
- A record with two hard links splits in two at the first save, and a second run isn't refused by
  the other name.

## What's proved, and what's tested

The numbers are those of the rules in [NOTES.md](NOTES.md). What's said of the planner holds in the
evening and at dawn. The proofs share these gaps, which are only tested:
- **Input and output:** reading the setup and the record, handing them to the run, and printing the
  results.
- **The forecast:** when a filter is usable, when it runs out of light, and how long the useful
  limit is. The proofs show that the planner follows the forecast, and not that the forecast is
  right.
- **The clock and the devices:** that the planner is told the right time, and that the devices do
  what they say. A simulated exposure or move is proved to wait for its whole time before it says
  that it's done.

Proved:
- **Brightness (1).** A picture counts exactly if its measured brightness is within the range. Each
  picture that's read out is judged once, for the camera and the filter that it was taken with. A
  picture in the record counts exactly if it's in range and has that camera's and filter's names, up
  to the number wanted. A filter that has all its pictures is never chosen.
- **A still mount (2).** The mount never moves while any shutter is open, in whatever order the
  cameras and the mount act, and even if one of them stalls or fails. This is proved of
  [a model of the tasks](src/interleaving.stet), which uses the program's own interlock between the
  mount and the shutters. Each real move and exposure is proved to ask the interlock first, and to
  release it only when it has ended. That the model matches the program was checked by reading, and
  the real tasks are tested in many orders, with lost and late calls.
- **Priority (3).** Among a camera's usable filters that need pictures, the planner chooses one
  that's predicted to run out of light first. It passes over any whose picture wouldn't end by
  sunrise. The camera takes the exposure that was chosen, through that filter. Each picture in the
  dawn plan also goes to the most urgent usable filter. The order of a tie is only tested.
- **No giving up early (8).** A camera only finishes when each filter has its pictures or is
  predicted to be out of light. At dawn, a filter is only given up if it has had a picture in that
  run, and the latest wasn't too dark. A camera may also finish if the run is cut short or sunrise
  is near, and just how near is only tested. This and priority hold whatever the camera's step.
- **Nothing lost (4).** For each filter, the pictures that count from the record, the newly accepted
  ones, and those left for dawn or missing add up to the number wanted.
- **Exposure limits (5).** Every exposure that's taken or planned is within its camera's `min` and
  `max`.
- **One picture at a pointing (6).** The mount finishes a move between any two pictures of one
  camera. A picture's pointing is where the mount was, and is past every one in the record. This is
  proved of the same model as rule 2. The dawn plan's moves are only tested.
- **The useful limit (5).** Every exposure that's taken or planned is within the useful limit, or is
  its camera's shortest: the `min`, or the first whole step.
- **The record is kept (9).** Every save keeps all that the record held when the run began, and only
  replaces the file once the new one is wholly on the disk. Each accepted picture is handed over for
  saving once, and no other is. The rest is only tested: that a new picture reaches the file and
  stays there through the run's later saves, that the file stays valid JSON, that it's only created
  if it's missing, that other runs are kept out, and what a kill, a power cut or a failing disk
  leaves.
- **Others' edits are kept (9).** This is checked at every save, and it's proved that no save
  replaces the file without first reading it and finding the bytes that the run holds. That those
  are the bytes last saved, that a file that has grown or been replaced or removed is noticed, and
  that a touch stops nothing are only tested.
- **Sunrise (7).** Every exposure in the dawn plan ends by sunrise. So does every one in a dawn run,
  if it starts when it was chosen. If it starts late, the simulated camera collects no light for one
  that would end after sunrise.
- **Whole steps (5).** Every exposure that's taken or planned for a camera with a step is a whole
  number of steps. Through a usable filter in a run, it's the nearest length that rule 5
  allows, and the longer of a tie. Which whole step is used in the dawn plan or for a test of the sky
  is only tested, and so is the length that's saved.
- **No step, no change.** Without a step, rounding changes neither a length nor the camera's
  range.

Also only tested:
- That an exposure aims at the middle of the range, that readouts overlap filter changes and moves,
  that no camera waits for the disk, and that a run ends.
- That the dawn plan gives a time to the pictures that fit. On generated evenings, the devices could
  follow it, its pictures are predicted to be in range, and a camera with a usable filter only waits
  for its own readout and wheel, or for the mount. With steps, the range isn't checked.
- That the plan's pictures really are in range, if there's no noise and the sky fades steadily at a
  measured or typical rate. Under the simulator's own sky, many wouldn't be.
- That a camera catches up after saturated pictures at dawn, and that no filter is given up on the
  guess (8). On generated dawns with no noise, a sky that doubles in 60 to 300 seconds and readouts
  of up to 90, a camera that wants ten pictures misses at most six while the sky is usable. It may
  miss two more if its first measurement was too brief to be believed.
- That under 30 seconds of measurements can't make the light change faster than it's first taken to.
- That a camera runs just as if its `min` were its first step, and that its lengths are printed
  exactly (10).
- The options and the exit codes, and that unread progress doesn't hold up the evening.

Checked at run time: the setup's limits as it's read, that no picture is judged for a filter that
already has enough, the record's form as it's read, and that the interlock is only released from a
hold that it gave.
