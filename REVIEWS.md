# Reviews

## 2027-01-08, second review, at 0d2b759
I found one bug, and no panic or lost picture. I looked where the review below didn't, mostly at
cameras with no step, and I don't repeat its findings.

### What I tried
All of it was on the built program.
- 2,000 generated evenings and dawns, with ranges from 100-200 to 40000-65000, slow readouts and
  wheels, skies that halve in 60 to 1200 seconds, noise and wrong sensitivities. I compared each
  with the true sky, to find cameras that quit with light left, got nothing, or kept turning their
  wheels. Then 1,440 dawns of one camera, to see when pictures stay saturated.
- 150 runs on one record, each ended at a random moment by a kill, Ctrl-C or a term signal. No saved
  picture was lost, no pointing was repeated, and no temporary file was left. Also `nohup`, and a
  dawn run that was suspended until after sunrise.
- A record whose folder was renamed or relinked during the run, a limit on file size, few file
  handles, long and non-UTF-8 names, and the setup given as the record. Failed saves were reported,
  and the record's owner and mode were kept.
- Records with a byte order mark, CRLF, repeated keys and odd values, a setup from a pipe, both
  outputs sent to one file, and closed standard streams with a record.

### Bug
**At dawn, a camera can saturate every picture until sunrise, and get none from a usable sky.**
- Input: this setup, with `--dawn 15`. It has no noise and no step.

      {"brightness": {"min": 40000, "max": 60000}, "mount_move": 3,
       "cameras": [{"name": "c", "exposure": {"min": 0.01, "max": 30}, "readout": 60,
                    "filter_change": 2,
                    "filters": [{"name": "R", "pictures": 3, "sensitivity": 1}]}],
       "simulation": {"sky": 160000, "halving_time": 90}}

- Right answer: 3 of 3 pictures. SPEC.md says that the command gets the pictures needed, and
  predicts from recent pictures. The filter is usable from before -09:00 until sunrise, and the
  camera has eight tries in that time. The evening gets all 3 under the same sky, and so does this
  dawn if the camera's `max` is cut to 5 seconds.
- What it did: `Accepted pictures: 0 of 3 wanted (14 rejected)`, with exit code 0, on every run.
  After 64394 at 30 seconds, seven pictures in a row read 65535, at 17.38, 10.23, 6.15, 3.73, 2.28,
  1.40 and 0.86 seconds. The first needed about 12 seconds and the last 0.44, so it fell further
  behind. No later twilight makes up for those.
- How far it reaches: NOTES.md says that a saturated picture shows "the least light that it could",
  but not that a camera may never catch up. It takes a high range, a fast sky or a slow readout,
  mostly together. A range of 20000 to 40000 got nothing with a halving time and a readout of 60
  seconds each. I didn't see it at a halving time of 200 with true sensitivities, or in the example
  as it stands.

### For the owner to decide
README.md or NOTES.md allows each of these, but they could hurt a user.
1. **Two noisy pictures from one camera can make another quit for good, even with no step.** Here
   `slow` finishes at +00:37 with none of its 5 pictures, though its light lasts four more minutes.
   The plan then says "dawn is too short" for 4 of them. With no noise it gets all 5. Of the seeds
   0 to 19, 11 and 13 get none, and the rest get 4 or 5. I saw the like at dawn, with a noise of
   0.1. Should a filter be given up on a rate that was measured over a few seconds?

       {"brightness": {"min": 20000, "max": 40000}, "mount_move": 1, "cameras": [
        {"name": "slow", "exposure": {"min": 5, "max": 30}, "readout": 30, "filter_change": 2,
         "filters": [{"name": "R", "pictures": 5, "sensitivity": 0.15}]},
        {"name": "fast", "exposure": {"min": 1, "max": 30}, "readout": 1, "filter_change": 2,
         "filters": [{"name": "R", "pictures": 2, "sensitivity": 4}]}],
        "simulation": {"sky": 7000, "halving_time": 600, "noise": 0.05, "seed": 11}}

2. **A last picture is passed up at dawn when a shorter one would count.** Take the bug's setup with
   a range of 20000 to 40000, an `exposure` of 1 to 120, a `readout` of 2, one picture, a `sky` of
   550 that halves in 200, and `--dawn 1`. The camera finishes at -00:55 with nothing. With a `max`
   of 50 it gets the picture, at 24891. So the true `max`, which README.md asks for, does worse.
   Should an exposure be shortened to end by sunrise, if it would still be in range?
3. **A step that isn't whole microseconds is changed without a word.** With 0.0078125 (1/128 s), the
   record has 1.007748, where 129 steps are 1.0078125. A camera whose `min` and `max` are both 1,
   which is just 128 steps, is refused for having no multiple of its step. Should such a step be
   kept exactly, or refused for what it is?
4. **A record with two hard links splits in two.** While a run used one name, a second run was let
   in by the other. Both exited with 0, and the names ended with 47 and 3 pictures. README.md says
   that each save replaces the file, but also that a record in use is refused. Should a record with
   several links be refused?

## 2027-01-08, at ff8e287
I found one small bug, and no panic, lost picture or broken rule of SPEC.md.

### What I tried
All of it was on the built program. "The example" is examples/three-cameras.json.
- 900 generated nights, each an evening and a dawn with one record, with steps on up to half of the
  cameras. I checked brightness, the mount, the totals, exposure limits, steps, pointings and
  sunrise. 500 more setups had light to spare, and each got every picture at dusk and at dawn.
- The edges of `exposure_step`, `--dawn` and `--speed`, odd names, and skies and sensitivities from
  1e-300 to 1e300 or more.
- Records that were cut short, doubled, oddly spaced or reached through links, and ones that were
  replaced, edited or removed during a run. Six runs at once, five signals, and full or closed
  output.
- A record of 500,000 pictures (7 s), 1,000 cameras of 10 filters with a record (12 s), and 10^9
  pictures wanted of each filter (5 s).

### Bug
**A step that's finer than a hundredth of a second is printed as a length that wasn't used.**
- Input: this setup, with `--record night.json`.

      {"brightness": {"min": 20000, "max": 40000}, "mount_move": 3,
       "cameras": [{"name": "c", "exposure": {"min": 1, "max": 20}, "exposure_step": 0.125,
                    "readout": 5, "filter_change": 2,
                    "filters": [{"name": "R", "pictures": 3, "sensitivity": 1}]}],
       "simulation": {"sky": 27000, "halving_time": 200}}

- Right answer: the second and third pictures show as 1.125 seconds. TICKET.md says that "the
  progress, the results and the record show the rounded length, which is the one that the camera
  really used". The operator picks dark frames by it.
- What it did: the record has 1.125, but the progress and the results say `1.13s`, which isn't a
  whole number of steps. With a step of 0.005, 1.145 prints as `1.15s`, which is a different length
  in the stock. The dawn plan does it too, and is in no record: the example with a step of 0.125 on
  `narrow` plans `13.13s`. README.md mentions the hundredths, but the ticket makes no exception.

### For the owner to decide
README.md or NOTES.md allows each of these, but they could hurt a user.
1. **A camera with a coarse step quits for good if the useful limit dips under its first step.**
   This is wider than the first open question in NOTES.md, since the step may fit the limit when
   the light is usable. In the example, give `narrow` a `max` of 120 and a step of 60, and set
   `halving_time` to 150, with no `noise` or `sensitivity_error`. With `--dawn 10` it gets 4
   pictures. With `--dawn 25` it finishes at -22:35 with none, though README.md advises an early
   start. Noise can do it too: at 0.1, a second camera with a step of 60 lost both of its pictures
   on 3 of 12 seeds. Should it wait for the limit to recover?
2. **The results then blame something else.** A camera with an `exposure` of 1 to 600 and a step of
   60, under a `sky` of 1000 that halves in 100 seconds, gets "dawn is too short" for all 8 pictures
   that it lacks. With a step of 120 it takes nothing, even if the sky halves in 600 seconds, and
   gets "its light wasn't measured". Both exit with 0. Should they name the step?
3. **A filter counts as usable by a length that its step rules out.** In the example, give `narrow`
   a step of 15. The plan starts OIII at -06:57, as if it could expose for 20 seconds. In the dawn
   run, its pictures at -07:02, -06:37 and -06:11 were all too dark (16277 to 19543). Should the
   longest whole step decide?
4. **A picture that's in the record twice counts twice.** Five copies of one `wide` `L` line, with
   the same pointing, give "Already have 5 of wide L.", and no more are taken. Merging two copies
   of a record by hand would do that. Should repeats be refused, or count once?
5. **Touching the record stops all later saves.** After `touch` during the example's evening, the
   results listed 47 pictures and the record kept 10. The exit code is 3, but the message only comes
   at the end. Should a file with the same bytes count as unchanged?
