# Notes

## Rules that must always hold
1. A point is never accepted without an unbroken stretch of at least the required number of samples,
   on its targets, with every channel in range and in tolerance together. Slack multiplies a measured
   channel's tolerance and repeat limit, and nothing else.
2. Whatever its slack, nothing is accepted that lacks a zero before or after it, or that was measured
   between two zeros that drifted too far. Nor is it if either zero was read at an end of the range
   other than 0, on a channel with a drift limit.
3. Samples from different configurations are never combined.
4. A point with an approach is never accepted on a stretch that came from the other side or from no
   known side, or whose channel has been blind since its lead-in. How a stretch was approached never
   changes the status of a point with no approach.
5. A steady stretch is never overlooked, so no tunnel time goes on a point that we already have. Here
   and in rule 6, the stretches of a point with an approach are those that had it.
6. A point is accepted just when it has enough valid visits, and its valid stretches all agree.
7. One point's slack never changes another point's status or details.
8. Every point that isn't accepted is on the list of repeats once, under its own configuration, and
   no accepted point is. A report ends in an exit code of 0 only if that list is empty.
9. Every zero and every sample that's supplied counts, even a blank one, since a lost zero can hide a
   drift. Unless a file is refused, no line below its header is ever taken for part of another.
10. Every unused column of the plan, configuration of a run and name in `ignore_runs` is warned of,
    and no name that's used ever is. A warning never changes a status, the list of repeats or the
    exit code.
11. Short of a refusal, a column that's passed over never changes a status or its details.

## Other rules that a user would notice
- A difference that's exactly at a tolerance or a limit is allowed.
- Numbers are exact decimals within ±1e9. Readings, ranges, targets and means are rounded to 9
  places, and times to a microsecond. A number in a file that's halfway is rounded away from 0. A
  tolerance or a limit with more places is refused.
- A reading that's blank, NaN, infinite or beyond ±1e9 is lost, which breaks a stretch. Any other
  text where a number belongs is refused.
- Samples are taken to be raw, on the same scale as the zeros. If the logger has already subtracted
  the zeros, comparing repeats subtracts them a second time.
- A slack is never rounded, so `3.0000000001` is refused, while `3.0`, `+3` and `1e1` are whole. A
  tolerance or a repeat limit that it multiplies may go beyond 1e9.
- A row of the plan that has nothing but a slack of 1 is passed over, like an empty one. With any
  other slack, it's refused.
- More slack can turn an accepted point doubtful. A stretch may grow to take in a zero, or a noisy
  spell may now give a stretch, which disagrees.
- Points with different targets are judged apart, so one stretch can serve two whose tolerances
  overlap.
- Two repeats that agree don't outvote a third. The point stays doubtful until an engineer names the
  run to ignore.
- A new run name is a new visit even if the tunnel never moved, but a zero within a run doesn't
  start one.
- Listings of one condition share their visits, and the earlier listings are satisfied first.
- A later listing needs all its visits to be steady, and to agree, by its own slack. So if the first
  has a slack of 3 and the second has 1, one noisy visit and one quiet one leave the second missing.
- A later listing needs all its visits among the runs that it doesn't ignore. If the first listing
  ignores run 2 and the second ignores run 1, the second is missing.
- Points at the same targets with different approaches are judged apart, so one stretch can serve
  `alpha rising`, `speed falling` and a blank approach at once.
- A spell's stretch is chosen before its approach is looked at. So if a zero is timed within a spell,
  and the longest stretch starts after it, a shorter one from before the zero doesn't stand in.
- Two visits with one approach needn't each have a lead-in. If alpha rises to its target and stays
  there while the speed leaves and returns, with no zero, that's two rising visits.
- A gap in time or a zero doesn't break the row of samples that makes a channel blind. When a reason
  names blind channels, a sample that's off target does. With 2 required and alpha blank throughout,
  speeds of `30, 45, 30` don't name alpha for a point at 30.
- Any zero cuts the look back short, even one that's blank or has drifted.
- Bad zeros invalidate only what was measured beside them, so a rerun between good ones rescues the
  point. The invalid stretch isn't compared with it.
- Each zero is compared with the next one only, so drift doesn't add up over several.
- A zero may share its time with a stretch's first or last sample. One that's timed inside a stretch
  makes it invalid, and so does a blank or out-of-range zero reading on a channel with a drift limit.
  A zero at an end of the range other than 0 is reported as out of range.
- If a stretch has only one sample, a zero at that sample's time counts as the one before it.
- A channel with no drift limit has no zero subtracted when repeats are compared.
- A reading at the very end of the range never makes a channel blind. But in a sample on target,
  it's named as out of range.
- A point that's doubtful for its zeros shows the fault of its latest invalid stretch.
- Names are matched exactly. Spaces around them are dropped only in files, and not in records that
  are built by hand.
- A channel can't be named `point`, `configuration`, `ignore_runs`, `approach`, `slack`, `run` or
  `time`.
- An approach has exactly one space before `rising` or `falling`, which are in lower case. The
  channel's name may have spaces of its own.
- Runs, files and zeros may come in any order, but a run's times have to rise. Neighboring pieces
  with the same run name and configuration are one run, even across files.
- These are refused: runs that overlap in time, two zeros at one time, two points or channels with
  one name, an empty plan, an empty range, no set channel, and a target for a measured channel. The
  library also refuses a run with no samples, and targets or readings that don't match the channels.
- A file has to be UTF-8, and no two of its columns may share a name, even if they're passed over.
  Any number of headings may be blank, as one of only spaces or tabs is.
- A carriage return by itself counts as a line break in a cell.
- A refusal names a column whose heading is blank by its number, from 1.
- A row with text only in a column that's passed over isn't empty, so it's refused.
- An option that's given twice is refused, so all the zeros have to be in one file.
- Configurations to repeat come in the order of their first such point in the plan.
- A column with a blank heading gets no warning, and nor do other files' columns or a zero's
  configuration. An unused column of the plan gets one even if its cells are empty.
- A point's ignored runs are warned of as they're written in the cell, and each only once.
- The report shows a control character in a name as U+FFFD.
- The library is for code in src/. Other projects can't import it.
