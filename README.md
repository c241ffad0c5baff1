# Catch the Fading Twilight

`twilight` takes calibration pictures (flats) of the evening sky with several simulated cameras on
one mount. It predicts the fading from recent pictures, and chooses each camera's filters and
exposures. The cameras work at once, and their filter wheels turn and the mount moves while they
read out. When the light is gone, it lists the accepted pictures and a plan for the rest at dawn.

## Running it

    stet build
    tmp/main examples/three-cameras.json
    tmp/main examples/three-cameras.json --quiet --speed 300

The evening starts at sunset and runs 100 times faster than real time, so the example takes about
7 seconds. Each wait is rounded up to a real millisecond, so runs differ a little, and a `--speed`
much above 300 costs pictures. Progress goes to standard error unless you pass `--quiet`, and the
results go to standard output:

    Accepted pictures: 47 of 59 wanted (14 rejected)
    Times count from sunset.
    camera  filter   start  exposure  brightness  pointing
    wide    L       +11:14     1.00s       38673        40
    ...
    narrow  SII     +03:22    19.03s       29763        11

    Pictures left for dawn: 12
    Times count from sunrise.
    camera  filter  pictures    from   until  exposure
    narrow  OIII           8  -06:55  -03:26  20.00s to 12.73s
    narrow  Ha             4  -03:16  -02:00  13.20s to 10.20s

Times are minutes and seconds. Ctrl-C ends the evening early, and still prints the results. The exit
code is 0 even if pictures are left for dawn. It's 1 if a device didn't answer, 2 for a wrong option
or setup, and 3 if the results couldn't be written.

## The setup file

It's JSON, like [the example](examples/three-cameras.json). Times are in seconds, up to a day.

| Field | Meaning |
|-|-|
| `brightness` | The `min` and `max` brightness that count, from 1 to 65534. Sensors saturate at 65535. |
| `mount_move` | How long the mount takes to step to the next pointing. |
| `cameras` | Each has a `name`, the `min` and `max` of its `exposure`, the times that a `readout` and a `filter_change` take, and its `filters`. |
| `filters` | Each has a `name`, the number of `pictures` wanted, and a rough `sensitivity`: the brightness gained each second from one unit of sky. |
| `simulation` | What the planner has to find out: the `sky`'s brightness and its `halving_time` at sunset. You may add the `noise` of a measurement and the `sensitivity_error`, both from 0 to 1, and a `seed`. |

## What's proved, and what's tested

Proved:
- A picture counts exactly if its measured brightness is within its filter's allowed range, and no
  filter gets more pictures than it wants. That the range and the brightness are the ones from the
  setup and the camera is only tested.
- The interlock never lets the mount and a shutter go ahead together. A move or an exposure starts
  only once the interlock has let it, and keeps its hold until the device says that it has ended.
  That these add up to a mount that's still during every exposure is tested, with the tasks in many
  orders and with lost and late calls.
- While a camera has a usable filter that needs pictures, the planner chooses to expose the one
  that's predicted to run out of light first. The predictions, the time allowed for a filter
  change, and that the camera follows the choice are only tested.
- Every exposure that the planner chooses for the evening is within the camera's limits.

Only tested: that readouts overlap filter changes, that a camera takes one picture at a pointing,
that the evening ends, that the devices could follow the dawn plan, and that the printed results
account for every picture. The setup's limits are checked as it's read.
