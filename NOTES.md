# Notes

## Open questions
None.

## Rules that must always hold
1. A picture counts only if its measured brightness is within the allowed range.
2. The mount never moves while any shutter is open.
3. Among a camera's filters that are usable now, the one predicted to run out of light first gets
   priority.
4. Every picture that I asked for is either listed as accepted or left for dawn, and never both.
5. No camera is asked for an exposure that's shorter or longer than it can take.
6. A camera never takes two pictures at the same pointing.
7. No exposure, whether taken or planned for dawn, is longer than the useful limit, unless it's that
   camera's shortest. The useful limit is half of the time in which the light is predicted to halve.

## Other rules
- Both ends of the brightness range count.
- The mount takes a small step between pictures, so that a star never falls on the same pixels
  twice. A camera takes one picture at each pointing, so one camera's long exposures slow the others
  down.
- Priority is decided for each camera, among its own filters. No camera is kept idle for another's
  urgent filter.
- An exposure aims at the middle of the range, as far as rules 5 and 7 allow. It's rounded to the
  nearer microsecond, so one of a few microseconds can miss a narrow range.
- A filter is usable while an exposure that those rules allow is predicted to land in the range with
  a tenth of the range to spare at each end. After that it has run out of light. It isn't usable if
  its light would run out before the wheel got there.
- The useful limit goes by the forecast as it stands when the exposure is chosen. The light is taken
  to halve at least once an hour, so the limit is never over 30 minutes.
- Of two filters that run out of light together, the one listed first goes first.
- With no filter usable, a camera takes its shortest exposure through the least sensitive filter
  that it still needs, at once and then each minute. Such a test counts if it's in range, and is
  otherwise one of the rejected pictures.
- A filter is only given up for the evening after a picture of its own that isn't saturated. One of
  under 10 counts is taken to show the most light that it could.
- The evening ends when every filter has its pictures or has been given up.
- After Ctrl-C, a picture that hasn't been read out doesn't count.
- The evening doesn't wait for its progress to be read. The results do, until Ctrl-C, which drops
  the lines that are left.
- Dawn is planned as the evening in reverse, at the latest rate of fading. If none was measured, the
  light is taken to halve in about 200 seconds. The plan may run past sunrise.
- The printed dawn plan is a guide. The line above its timetable says that it's a forecast, and
  README.md has to say how far off it can be.
- At dawn, as in the evening, a camera opens its shutter as soon as it's ready, and the mount moves
  as soon as all the shutters are closed. No camera waits for another's readout or wheel.
- Pictures that don't fit into dawn are listed without a time. So are those of a filter whose light
  is unknown, because the pictures were saturated or had under 10 counts, or there were none. An
  estimate from another filter of the same camera will do, unless a saturated picture has shown that
  it's too low, or a black one that it's too high. If the filter's own picture had 1 to 9 counts,
  the estimate is held to what that allows.
