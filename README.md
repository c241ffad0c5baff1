# Catch the Fading Twilight

`twilight` takes calibration pictures (flats) of the evening sky with several simulated cameras on
one mount. It predicts the fading from recent pictures, and chooses each camera's filters and
exposures. The cameras work at once, and their filter wheels turn and the mount moves while they
read out. When the light is gone, it lists the accepted pictures and a plan for the rest at dawn.

## Running it

    stet build
    tmp/main examples/three-cameras.json
    tmp/main examples/three-cameras.json --quiet --speed 300

The evening starts at sunset and runs 100 times faster than real time, so the example takes about
7 seconds. Real timers are a little late, so runs differ a little, and a `--speed` much above 300
costs pictures. Progress goes to standard error unless you pass `--quiet`, and the results go to
standard output:

    Accepted pictures: 47 of 59 wanted (14 rejected)
    Times count from sunset.
    camera  filter   start  exposure  brightness  pointing
    wide    L       +11:14     1.00s       38673        40
    ...
    narrow  SII     +03:22    19.03s       29763        11

    Pictures left for dawn: 12
    Times count from sunrise. They are a forecast, so measure the sky first.
    camera  filter  pictures    from   until  exposure
    narrow  OIII           8  -06:55  -03:26  20.00s to 12.73s
    narrow  Ha             4  -03:16  -02:00  13.20s to 10.20s

Times are minutes and seconds. **Measure the sky at dawn before you follow the plan.** Its times and
exposures are a guide, and can be far off. They go by the latest rate of fading, but the simulated
sky fades ever faster. On drawn evenings with a halving time of 200 seconds, 20% to 30% of the
planned pictures would be too dark, and at 10 minutes about half. Some would be nearly black. After
Ctrl-C, or if the fading was never measured, it can be worse.

Ctrl-C ends the evening early, and still prints the results. The exit code is 0 even if pictures are
left for dawn. It's 1 if a device didn't answer, 2 for a wrong option or setup, 3 if the results
couldn't be written, and 130 after Ctrl-C.

## The setup file

It's JSON, like [the example](examples/three-cameras.json). Times are in seconds, up to a day.

| Field | Meaning |
|-|-|
| `brightness` | The `min` and `max` brightness that count, from 1 to 65534. Sensors saturate at 65535. |
| `mount_move` | How long the mount takes to step to the next pointing. |
| `cameras` | Each has a `name`, the `min` and `max` of its `exposure`, the times that a `readout` and a `filter_change` take, and its `filters`. |
| `filters` | Each has a `name`, the number of `pictures` wanted, and a rough `sensitivity`: the brightness gained each second from one unit of sky. |
| `simulation` | What the planner has to find out: the `sky`'s brightness and its `halving_time` at sunset. You may add the `noise` of a measurement and the `sensitivity_error`, both from 0 to 1, and a `seed`. |

Give each camera's true longest exposure as its `max`. The planner keeps to a **useful limit**,
which is half of the time in which the light is predicted to halve. That's 99.02 seconds until some
fading has been measured, and then follows the measurements. A filter that would need more is left
for dawn, even if nothing else is waiting, and the dawn plan keeps the same limit. A camera whose
`min` is over the limit uses just its `min`.

## What's proved, and what's tested

Each proof is about one function or one type, so each item says where it stops. The numbers are
those of the rules in [NOTES.md](NOTES.md).

Proved:
- **Brightness (1).** A picture counts exactly if the brightness that its camera reported is within
  the setup's range. Each picture that's read out is recorded once, for the camera and the filter
  that took it. The planner never chooses a filter that already has its pictures.
- **A still mount (2).** The interlock never lets the mount and a shutter go ahead together. A move
  or an exposure starts only once the one interlock has let it, and keeps its hold until the device
  says that it has ended. For any number of tasks that keep to those steps, in any order, and
  whichever of them stalls or fails, the mount is still during every exposure. That last proof is of
  [a model of the tasks](src/interleaving.stet) around the real interlock, because the prover can't
  follow real tasks. That the model's steps are the program's was checked by reading, and the real
  tasks are tested in many orders, with lost and late calls.
- **Priority (3).** While a camera has a usable filter that needs pictures, the planner chooses to
  expose the one that's predicted to run out of light first. Each exposure is the one that the
  planner last chose for that camera, with the wheel confirmed to be at the chosen filter. Unless
  the evening is cut short, a camera only finishes when each filter has its pictures, or is
  predicted to be out of light. When the dawn plan gives a camera a picture, it goes to the usable
  filter whose chance ends first. The predictions, the order of a tie, and that the planner is asked
  at the right time are only tested.
- **Nothing lost (4).** For each filter, the accepted pictures and those left for dawn add up to the
  number in the setup. Handing them to the report, and printing them, are only tested.
- **Exposure limits (5).** Every exposure that the planner chooses, for the evening or for dawn, is
  within that camera's limits, and a camera is asked for no other.
- **One picture at a pointing (6).** A camera's turn stays used until a move has ended, and each
  move gives a new pointing. In the same model as for rule 2, the mount finishes a move between any
  two pictures of one camera, and a picture's pointing is where the mount was. The dawn plan's moves
  are only tested.
- **The useful limit (7).** Every exposure that the planner chooses, for the evening or for dawn, is
  that camera's shortest, or is within the limit that's worked out from the filter's forecast. That
  the limit is half of the halving time, that it follows the measured fading, and that it decides
  when a filter is usable or given up, are only tested.

These proofs take the devices at their word. A simulated exposure or move is proved to say that it's
done only after a wait for its whole time has succeeded, and the rest of the simulator is only
tested.

Only tested:
- The forecast, that an exposure aims at the middle of the range, that readouts overlap filter
  changes and moves, and that the evening ends.
- The dawn plan's times, on generated evenings: the devices could follow it, its pictures are
  predicted to be in range, and a camera with a usable filter only waits for its own readout and
  wheel, or for the mount. Its pictures really are in range in tests with no noise, and a sky that
  fades steadily at a measured or typical rate. Under the simulator's own sky, many wouldn't be.
- The options, the exit codes and the printed results, and that unread progress doesn't hold up the
  evening.

Checked at run time: the setup's limits as it's read, that no picture is recorded for a filter that
already has enough, and that the interlock is only released from a hold that it gave.
