# Reviews

## 2027-01-07, of 309235f
**No bug found.**

### What was tried
- 6,000 random campaigns against a separate brute-force model, with slacks, approaches, planned
  repeats, ignored runs, ties, lost readings, bad zeros and shuffled files. All 36,000 statuses and
  their details matched, as did the points to repeat and the exit codes.
- 47 odd or extreme numbers, each as a reading, zero, time, target, slack, limit and option. None
  caused a panic or a hang.
- Byte-order marks, line endings, control characters and look-alike names. Files that were empty, cut
  short, joined, given twice, linked or piped in. A full disk, and README.md's library example.
- Three million samples against 1,000 points, as one spell, and as a million stretches. 500,000 runs
  or zeros, 1,000 listings of one condition, and 300 measured channels. None took over 15 s.

### For the owner to decide
Each of these was seen, and breaks no written rule, but could hurt. Unless it says otherwise, 2
samples are required, alpha is set (range -20 to 25, tolerance 0.05) with a target of 12, and lift is
measured (tolerance 1, drift limit 0.5, repeat limit 2).

**The report says "Nothing to repeat", and exits with 0:**
1. **Leaving out a file can reverse an approach.** One run is in three files, with alpha at `8, 8`,
   then `16, 16`, then `12, 12`. With all three, `alpha rising` is missing. Without the middle one,
   it's accepted with no warning, though it came from above. README.md allows judging only some of
   the files, and a gap in time doesn't matter to an approach.
2. **An overshoot beyond the range goes unseen, however long it is.** Alpha reads `8, 8`, then 26 ten
   times, then `12, 12`, and `alpha rising` is accepted. README.md's limits name only a short one.
3. **Slack accepts a lift that never settles.** One that climbs by 3 at each sample, from 100 to 157,
   is missing at slack 1. At slack 3 it's accepted on its last three samples.
4. **Two ditto marks in a hand-typed file hide a row.** Under `time,configuration,lift,note`, the
   zeros are `0,,0,"` and `50,,0.9,"` and `100,,0,ok`. In CSV, all between the two marks is one note.
   So the drift is lost, and a point at 10 s is accepted with no warning. A plan can lose a point so.
5. **Drift doesn't add up.** With zeros of 0, 0.5, 1 and 1.5, a point in the middle is accepted.
6. **A zero stuck at an end that's 0 passes.** With lift's range from 0 to 500, two zeros of 0 are
   good, though the balance may be on its stop.
7. **One spell can serve two points.** Four samples in a row satisfy a planned repeat if the run's
   name changes after the second. One stretch at 12 also serves targets of both 12 and 12.05.
8. **An ignored run leaves no trace in the report.** Lift is 100 in run 1 and 50 in run 2. With run 2
   ignored, the point looks like any other accepted one.

**A point is repeated that may not need it:**

9. **Slack doesn't multiply the drift limit.** A drift of 0.9 is doubtful at slack 3, with
   `(limit 0.5)`. This is the open question in NOTES.md, and today's answer fits SPEC.md.
10. **The order of listings matters.** With one noisy visit (`98, 102`) and one quiet one, listings
    with slacks of 1 and then 3 are both accepted. With 3 and then 1, the second is missing. So is the
    second of two listings that each ignore the other's run.
11. **More slack can lose a point.** Lift reads `100, 100, 100, 104` from 10 s to 13 s, with a zero
    at 12.5 s. It's accepted at slack 1, and doubtful at slack 3.
12. **Samples that the logger has already zeroed can disagree.** Two runs both read 100, one between
    zeros of 0 and one between zeros of 10. They're reported as 10 apart.

**A file is refused, with a clear message:**

13. **The zeros' column for a channel with no drift limit has to hold numbers or blanks.** `n/a` for
    alpha gives an exit code of 2, though the value is never used. NOTES.md refuses text where a
    number belongs, but README.md's table of columns suggests that this one is passed over.

The three limits that the owner has already accepted behave as README.md says: two levels in one
spell, a file that's cut short in its last number, and a short overshoot.

## 2027-01-07, second review, of 8dc9af0
**One minor bug, in the library. None found in the command.**

### The bug
**The library lets a channel be named `slack`, and then takes its target for the point's slack.**
- Input: build two `Channel` records by hand, as README.md allows. `slack` is set (0 to 80, tolerance
  0.1) and `lift` is measured (-500 to 500, tolerance 1). Give them to `reading` and `Campaign.new`,
  with 3 samples required and a gap of 1 s. Under `point,configuration,slack` the plan is `P,clean,3`.
  From 10 s to 12 s, that channel reads `3, 3, 3` and lift `100, 106, 100`. Zeros are at 0 s and 100 s.
- Right answer: a refusal. NOTES.md and the ticket on slack both say that a channel can't have that
  name, and neither limits the rule to the channels file.
- What it did: `accepted  run 1, 10 s to 12 s, 3 samples; slack 3`, and "Nothing to repeat". With the
  channel named `cable`, the point is missing. Few callers will meet this.

### What was tried
- 3,000 random campaigns, each judged again in other units or mirrored, on another clock, and with
  its numbers, quotes and columns written differently. All but two kept their statuses and reasons.
  Those two were scaled by 1e-7, where NOTES.md's rounding of means to 9 places shows.
- The library with records built by hand: reserved, blank and padded names, `repeats.level`,
  `Slack.of`, and the widest disagreement that the ranges allow.
- Slips on the command line, blank headings and rows, line numbers in refusals, a file replaced while
  it's read, and the report piped back in. The owner's 23 cases all pass.
- A file of 4.5 GB, one run in 20,000 files, 8,000 channels, 30,000 points, 30 held set channels,
  lead-ins that are all one sample short, and 2,500 ignored runs on each of 1,000 points. None took
  over 15 s.

### For the owner to decide
These go on from the list above, with the same channels. Each was seen.

**The point is accepted, with no warning:**

14. **A measured channel that's left out of the channels file is never checked.** Lift reads
    `100, 400` and its zero drifts by 50. If the file has lost lift's row, the point is accepted,
    though the samples and the zeros both have that column.
15. **A file that's cut short just after a comma turns a check off.** Without the last `2` of the
    channels file, lifts of 100 and 50 agree. A plan's last row can lose its approach in the same way.
    README.md's limits name only a number that's shortened.
16. **A second zeros file can be taken for samples,** as with `--zeros zeros*.csv`, if zeros are logged
    with the samples' columns. The first has zeros of 0 at 0 s and 100 s, and the second has 0.9 at
    50 s. A point at 10 s is accepted, and is doubtful if they're in one file.
17. **A wobble can pass for an approach or a planned repeat.** Alpha reads
    `8, 8, 12, 12, 12.06, 12.06, 12, 12`, and `alpha falling` is accepted, though the wing never came
    down from the stall. `12, 12, 12.06, 11.94, 12, 12` satisfies two listings.
18. **Stopping the wind resets an approach only if a zero is read.** Alpha is at 16, goes to 12 with
    the speed at 0, and the wind comes back. `alpha falling` is accepted. A lead-in from the day before
    counts too, if the run's name is the same and no zero or other run came between.
19. **With slack, buffet that hits the balance's stop is accepted on the samples between.** Lift reads
    `500, 485, 490, 500, 500, 486, 489, 500` at slack 10, with a range that ends at 500. The report
    doesn't say that half of the samples were saturated.
20. **A dead balance is perfectly steady.** Lift reads exactly 0 at alphas of 4 and 12, and in both
    zeros. Both points are accepted.
21. **A zero counts even if the wind was on.** Samples on target run from 10 s to 15 s, and settle from
    12 s to 13 s. Zeros of 100 at 10.5 s and 14.5 s make that valid.
22. **Zeros can span two changes of the model.** Clean zeros are at 0 s and 100 s, a run with flaps is
    at 10 s, and a clean run at 50 s is accepted.
23. **A set channel's zero isn't applied to its target.** Alpha has a drift limit, and reads 2 in both
    zeros. A reading of 12 is on a target of 12.

**The reason may send an engineer the wrong way:**

24. **A dead set channel isn't named.** With alpha blank or -9999 throughout, the reason is `never on
    target`. So it is for a target of 30, which is beyond the range and can never be met.
25. **A gap isn't named.** A steady log at 3 Hz with `--max-gap 0.333333` is `steady for only 3 of 5
    samples`, and is accepted with 0.333334.
26. **Names in records built by hand keep their spaces,** unlike those in files. A run in `"clean "` is
    left out, with `Warning: no point is in configuration clean .`
