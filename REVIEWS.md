# Reviews

## 2027-01-08, at ff8e287
I found one small bug, and no panic, lost picture or broken rule of SPEC.md.

### What I tried
All of it was on the built program. "The example" is examples/three-cameras.json.
- 900 generated nights, each an evening and a dawn with one record, with steps on up to half of the
  cameras. I checked brightness, the mount, the totals, exposure limits, steps, pointings and
  sunrise. 500 more setups had light to spare, and each got every picture at dusk and at dawn.
- The edges of `exposure_step`, `--dawn` and `--speed`, odd names, and skies and sensitivities from
  1e-300 to 1e300 or more.
- Records that were cut short, doubled, oddly spaced or reached through links, and ones that were
  replaced, edited or removed during a run. Six runs at once, five signals, and full or closed
  output.
- A record of 500,000 pictures (7 s), 1,000 cameras of 10 filters with a record (12 s), and 10^9
  pictures wanted of each filter (5 s).

### Bug
**A step that's finer than a hundredth of a second is printed as a length that wasn't used.**
- Input: this setup, with `--record night.json`.

      {"brightness": {"min": 20000, "max": 40000}, "mount_move": 3,
       "cameras": [{"name": "c", "exposure": {"min": 1, "max": 20}, "exposure_step": 0.125,
                    "readout": 5, "filter_change": 2,
                    "filters": [{"name": "R", "pictures": 3, "sensitivity": 1}]}],
       "simulation": {"sky": 27000, "halving_time": 200}}

- Right answer: the second and third pictures show as 1.125 seconds. TICKET.md says that "the
  progress, the results and the record show the rounded length, which is the one that the camera
  really used". The operator picks dark frames by it.
- What it did: the record has 1.125, but the progress and the results say `1.13s`, which isn't a
  whole number of steps. With a step of 0.005, 1.145 prints as `1.15s`, which is a different length
  in the stock. The dawn plan does it too, and is in no record: the example with a step of 0.125 on
  `narrow` plans `13.13s`. README.md mentions the hundredths, but the ticket makes no exception.

### For the owner to decide
README.md or NOTES.md allows each of these, but they could hurt a user.
1. **A camera with a coarse step quits for good if the useful limit dips under its first step.**
   This is wider than the first open question in NOTES.md, since the step may fit the limit when
   the light is usable. In the example, give `narrow` a `max` of 120 and a step of 60, and set
   `halving_time` to 150, with no `noise` or `sensitivity_error`. With `--dawn 10` it gets 4
   pictures. With `--dawn 25` it finishes at -22:35 with none, though README.md advises an early
   start. Noise can do it too: at 0.1, a second camera with a step of 60 lost both of its pictures
   on 3 of 12 seeds. Should it wait for the limit to recover?
2. **The results then blame something else.** A camera with an `exposure` of 1 to 600 and a step of
   60, under a `sky` of 1000 that halves in 100 seconds, gets "dawn is too short" for all 8 pictures
   that it lacks. With a step of 120 it takes nothing, even if the sky halves in 600 seconds, and
   gets "its light wasn't measured". Both exit with 0. Should they name the step?
3. **A filter counts as usable by a length that its step rules out.** In the example, give `narrow`
   a step of 15. The plan starts OIII at -06:57, as if it could expose for 20 seconds. In the dawn
   run, its pictures at -07:02, -06:37 and -06:11 were all too dark (16277 to 19543). Should the
   longest whole step decide?
4. **A picture that's in the record twice counts twice.** Five copies of one `wide` `L` line, with
   the same pointing, give "Already have 5 of wide L.", and no more are taken. Merging two copies
   of a record by hand would do that. Should repeats be refused, or count once?
5. **Touching the record stops all later saves.** After `touch` during the example's evening, the
   results listed 47 pictures and the record kept 10. The exit code is 3, but the message only comes
   at the end. Should a file with the same bytes count as unchanged?
