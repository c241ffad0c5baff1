# Notes

## Rules that must always hold
They hold in the evening, at dawn, and across the runs that share a record.

1. A picture counts only if its measured brightness is within the allowed range, including its ends.
2. The mount never moves while any shutter is open.
3. Among a camera's filters that are usable now, the one predicted to run out of light first gets
   priority.
4. Every picture that was asked for is either accepted or left for dawn, and never both. The
   recorded pictures that count are among the accepted. After a dawn run, the rest are listed as
   missing.
5. Every exposure that's taken or planned is within its camera's `min` and `max`, and is a whole
   number of steps if the camera has a step. It's within the useful limit too, unless it's that
   camera's shortest.
6. A camera never takes two pictures at the same pointing.
7. No exposure that would end after sunrise is taken or planned. Its readout may end later.
8. A camera never quits on a filter that it still needs and could use because of its step, or
   because of a guess at how far a picture at dawn was saturated.
9. A picture in the record is never lost or changed, however a later run ends, and a save never
   overwrites what something else wrote there.
10. Every length that's printed for a camera with a step is exactly the one taken or planned.

## Other rules
These are the rules that neither SPEC.md nor README.md gives.

### Choosing a filter and a length
- Priority is decided for each camera, among its own filters, and a tie goes to the one that's
  listed first. No camera is kept idle for another's urgent filter.
- The mount takes a small step between pictures, so that a star never falls on the same pixels
  twice. One camera's long exposures therefore slow the others down.
- In a run and in the dawn plan, a camera opens its shutter as soon as it's ready, and the mount
  moves as soon as all the shutters are closed. No camera waits for another's readout or wheel.
- A filter is usable while an exposure that's within the camera's range and the useful limit, or
  else its shortest, is predicted to land in the brightness range with a tenth of that to spare at
  each end. It has run out of light once the sky is too dark for that, or at dawn too bright. It
  isn't usable if its light would run out before the wheel got there.
- An exposure aims at the middle of the range, as far as rule 5 allows. With no step it's rounded to
  the nearer microsecond, so one of a few microseconds can miss a narrow range.
- With no filter usable, a camera tests the sky with its shortest exposure, at once and then each
  minute. Of the filters that it still needs and hasn't given up, it uses the least sensitive, or at
  dawn the most sensitive. Such a test counts if it's in range, and is otherwise rejected.
- At dawn, a filter is passed over if its rounded exposure wouldn't end by sunrise, counting the
  turn of the wheel.

### The forecast
- Each run's forecast starts afresh, and ignores the record. The useful limit goes by the forecast
  as it stands when the exposure is chosen.
- The light is taken to halve, or at dawn to double, in about 200 seconds at first, and no faster
  until the change has been measured over 30 seconds. That adds up the times between the pictures
  that were compared, for all the cameras, even where they overlap. Exactly 30 seconds is enough.
- The light is always taken to halve or double at least once an hour, so the useful limit is never
  over 30 minutes.
- A picture of under 10 counts is taken to show the most light that it could, but at dawn a black
  one doesn't raise the forecast.
- For when its filter is usable, a saturated picture at dawn is taken to show the least light that
  it could.

### Finishing
- A filter is only given up after a picture of its own. In the evening, its latest picture can't be
  a saturated one, and at dawn it can't be one that was too dark.
- A camera finishes when each filter has its pictures or has been given up. At dawn it also finishes
  when no usable filter's picture would end by sunrise, or when it has no usable filter and its next
  test wouldn't. The run ends when every camera has finished.
- After Ctrl-C, a picture that hasn't been read out doesn't count, and the last saves get 5 seconds.
- A run doesn't wait for its progress to be read. The results do, until Ctrl-C, which drops the
  lines that are left.

### The dawn plan
- Dawn is planned as the evening in reverse. README.md has to say how far off the plan can be.
- Pictures that don't fit into dawn are listed without a time. So are those of a filter whose light
  is unknown, because the pictures were saturated or had under 10 counts, or there were none. An
  estimate from another filter of the same camera will do, unless a saturated picture has shown that
  it's too low, or a black one that it's too high. If the filter's own picture had 1 to 9 counts,
  the estimate is held to what that allows.

### The setup and the record
- An `exposure_step` of `null` is the same as none.
- A run's pointings begin one past the record's highest, whether or not that picture counts.
- A run's pictures go after those that were there, in the order in which their exposures began.
- A record is malformed if it's empty, if a field is missing, unknown or of the wrong type, or if a
  pointing is over 10^18, which leaves room to count on from it.
- A save that fails is tried again with the next picture, and at the end. The exit code is 3 even if
  that works, unless there was a signal.
- A copy with the same bytes counts as a replacement of the record. If an edit is undone, saves go
  on.
