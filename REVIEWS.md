# Reviews

## 2027-01-07, of 309235f
**No bug found.**

### What was tried
- 6,000 random campaigns against a separate brute-force model, with slacks, approaches, planned
  repeats, ignored runs, ties, lost readings, bad zeros and shuffled files. All 36,000 statuses and
  their details matched, as did the points to repeat and the exit codes.
- 47 odd or extreme numbers, each as a reading, zero, time, target, slack, limit and option. None
  caused a panic or a hang.
- Byte-order marks, line endings, control characters and look-alike names. Files that were empty, cut
  short, joined, given twice, linked or piped in. A full disk, and README.md's library example.
- Three million samples against 1,000 points, as one spell, and as a million stretches. 500,000 runs
  or zeros, 1,000 listings of one condition, and 300 measured channels. None took over 15 s.

### For the owner to decide
Each of these was seen, and breaks no written rule, but could hurt. Unless it says otherwise, 2
samples are required, alpha is set (range -20 to 25, tolerance 0.05) with a target of 12, and lift is
measured (tolerance 1, drift limit 0.5, repeat limit 2).

**The report says "Nothing to repeat", and exits with 0:**
1. **Leaving out a file can reverse an approach.** One run is in three files, with alpha at `8, 8`,
   then `16, 16`, then `12, 12`. With all three, `alpha rising` is missing. Without the middle one,
   it's accepted with no warning, though it came from above. README.md allows judging only some of
   the files, and a gap in time doesn't matter to an approach.
2. **An overshoot beyond the range goes unseen, however long it is.** Alpha reads `8, 8`, then 26 ten
   times, then `12, 12`, and `alpha rising` is accepted. README.md's limits name only a short one.
3. **Slack accepts a lift that never settles.** One that climbs by 3 at each sample, from 100 to 157,
   is missing at slack 1. At slack 3 it's accepted on its last three samples.
4. **Two ditto marks in a hand-typed file hide a row.** Under `time,configuration,lift,note`, the
   zeros are `0,,0,"` and `50,,0.9,"` and `100,,0,ok`. In CSV, all between the two marks is one note.
   So the drift is lost, and a point at 10 s is accepted with no warning. A plan can lose a point so.
5. **Drift doesn't add up.** With zeros of 0, 0.5, 1 and 1.5, a point in the middle is accepted.
6. **A zero stuck at an end that's 0 passes.** With lift's range from 0 to 500, two zeros of 0 are
   good, though the balance may be on its stop.
7. **One spell can serve two points.** Four samples in a row satisfy a planned repeat if the run's
   name changes after the second. One stretch at 12 also serves targets of both 12 and 12.05.
8. **An ignored run leaves no trace in the report.** Lift is 100 in run 1 and 50 in run 2. With run 2
   ignored, the point looks like any other accepted one.

**A point is repeated that may not need it:**

9. **Slack doesn't multiply the drift limit.** A drift of 0.9 is doubtful at slack 3, with
   `(limit 0.5)`. This is the open question in NOTES.md, and today's answer fits SPEC.md.
10. **The order of listings matters.** With one noisy visit (`98, 102`) and one quiet one, listings
    with slacks of 1 and then 3 are both accepted. With 3 and then 1, the second is missing. So is the
    second of two listings that each ignore the other's run.
11. **More slack can lose a point.** Lift reads `100, 100, 100, 104` from 10 s to 13 s, with a zero
    at 12.5 s. It's accepted at slack 1, and doubtful at slack 3.
12. **Samples that the logger has already zeroed can disagree.** Two runs both read 100, one between
    zeros of 0 and one between zeros of 10. They're reported as 10 apart.

**A file is refused, with a clear message:**

13. **The zeros' column for a channel with no drift limit has to hold numbers or blanks.** `n/a` for
    alpha gives an exit code of 2, though the value is never used. NOTES.md refuses text where a
    number belongs, but README.md's table of columns suggests that this one is passed over.

The three limits that the owner has already accepted behave as README.md says: two levels in one
spell, a file that's cut short in its last number, and a short overshoot.
