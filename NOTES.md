# Notes

## Open questions
- **Does rule 13 call for a shorter exposure just before sunrise?** With 7.8 seconds left and a step
  of 1, an exposure of 7.6 seconds is rounded to 8, and so isn't taken, though 7 might count. Today
  that's put down to sunrise and not to the step, since no camera's exposure is shortened to end in
  time.

## Rules that must always hold
They hold in the evening, at dawn, and across the runs that share a record.

1. A picture counts only if its measured brightness is within the allowed range.
2. The mount never moves while any shutter is open.
3. Among a camera's filters that are usable now, the one predicted to run out of light first gets
   priority.
4. Every picture that I asked for is either listed as accepted or left for dawn, and never both. The
   recorded pictures that count are among the accepted. After a dawn run, the rest are listed as
   missing.
5. No camera is asked for an exposure that's shorter or longer than it can take.
6. A camera never takes two pictures at the same pointing.
7. No exposure, whether taken or planned for dawn, is longer than the useful limit, unless it's that
   camera's shortest: its `min`, or its first step if it has a step. The useful limit is half of the
   time in which the light is predicted to halve, or at dawn to double.
8. A picture in the record is never lost or changed, however a later run ends.
9. No exposure that would end after sunrise is taken or planned. Its readout may end later.
10. Every exposure that's taken or planned for a camera with a step is a whole number of steps.
11. Rounding changes nothing for a camera with no step.
12. A filter is never given up at dawn on a guess at how far a picture was saturated.
13. A step never makes a camera quit on a filter that it still needs and could use.
14. A save never overwrites what something else wrote to the record.
15. Every length that's printed for a camera with a step is exactly the one taken or planned.

## Other rules
- Both ends of the brightness range count.
- The mount takes a small step between pictures, so that a star never falls on the same pixels
  twice. A camera takes one picture at each pointing, so one camera's long exposures slow the others
  down.
- Priority is decided for each camera, among its own filters. No camera is kept idle for another's
  urgent filter.
- An exposure aims at the middle of the range, as far as rules 5 and 7 allow. It's rounded to the
  nearer microsecond, so one of a few microseconds can miss a narrow range.
- A filter is usable while an exposure that those rules allow is predicted to land in the range with
  a tenth of the range to spare at each end. After that it has run out of light. It isn't usable if
  its light would run out before the wheel got there.
- The useful limit goes by the forecast as it stands when the exposure is chosen. The light is taken
  to halve at least once an hour, so the limit is never over 30 minutes.
- Until a run has measured the change over 30 seconds in all, the light is taken to halve, or at
  dawn to double, no faster than before any measurement. That adds up the times between the pictures
  that were compared, for all the cameras, even where they overlap. Exactly 30 seconds is enough.
- Of two filters that run out of light together, the one listed first goes first.
- With no filter usable, a camera takes its shortest exposure through the least sensitive filter
  that it still needs, at once and then each minute. Such a test counts if it's in range, and is
  otherwise one of the rejected pictures.
- A filter is only given up for the evening after a picture of its own that isn't saturated. One of
  under 10 counts is taken to show the most light that it could.
- The evening ends when every filter has its pictures or has been given up.
- After Ctrl-C, a picture that hasn't been read out doesn't count.
- The evening doesn't wait for its progress to be read. The results do, until Ctrl-C, which drops
  the lines that are left.
- Dawn is planned as the evening in reverse, at the latest rate of fading. If none was measured, the
  light is taken to halve in about 200 seconds. The plan stops at sunrise.
- The printed dawn plan is a guide. The line above its timetable says that it's a forecast, and
  README.md has to say how far off it can be.
- In the dawn plan, as in a run, a camera opens its shutter as soon as it's ready, and the mount
  moves as soon as all the shutters are closed. No camera waits for another's readout or wheel.
- Pictures that don't fit into dawn are listed without a time. So are those of a filter whose light
  is unknown, because the pictures were saturated or had under 10 counts, or there were none. An
  estimate from another filter of the same camera will do, unless a saturated picture has shown that
  it's too low, or a black one that it's too high. If the filter's own picture had 1 to 9 counts,
  the estimate is held to what that allows.

### A camera with a step
- Its exposure is the whole number of steps that's nearest to the unrounded length, among those that
  rules 5 and 7 allow. Of two that are equally near, it's the longer. Rule 9 goes by that length.
- Its first step is the least whole number of steps that's at least its `min`, and it behaves just
  as if that were its `min`. Whether a filter is too dark goes by the unrounded length.
- A step is read to the microsecond, like any other time. A step of `null` is the same as none.

### A run at dawn
The evening's rules hold, mirrored, with a forecast that starts afresh and ignores the record.
- Until measured, the light is taken to double in about 200 seconds. It's always taken to double at
  least once an hour.
- A filter runs out of light when the sky gets too bright for it. It's only given up after a picture
  of its own, and never while its latest picture was too dark.
- For when its filter is usable, a saturated picture is taken to show the least light that it could.
  Only the next exposure's length goes by four times that. A black one doesn't raise the forecast.
- With no filter usable, a camera takes its shortest exposure through the most sensitive filter that
  it still needs and hasn't given up, at once and then each minute.
- An exposure isn't shortened to end by sunrise. A filter whose picture wouldn't end by then,
  counting the turn of the wheel, is passed over.
- A camera finishes when each filter has its pictures or has been given up, when no usable filter's
  picture would end by sunrise, or when it has no usable filter and its next test wouldn't.

### The record
- A recorded picture counts if the setup has its camera and filter, and its brightness is within the
  setup's range, up to the number wanted. The others stay in the file.
- A run takes only what's still needed. Its pointings begin one past the record's highest, whether
  or not that picture counts.
- A run's pictures go after those that were there, in the order in which their exposures began.
- Pictures are saved as they're accepted, and no camera waits for that.
- A record is malformed if it's empty, if a field is missing, unknown or of the wrong type, or if a
  pointing is over 10^18, which leaves room to count on from it.
- A save that fails is tried again with the next picture, and at the end. The exit code is 3 even if
  that works, unless there was a signal.
- If anything else edits, replaces or removes the record during a run, the run leaves it so, and its
  saves fail. A copy with the same bytes counts as a replacement. If an edit is undone, saves go on.
- After Ctrl-C, the last saves get 5 seconds.
