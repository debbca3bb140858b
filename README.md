# Wind tunnel point acceptance

Tunnel time is expensive, so engineers need to know what to repeat before the model comes out. This
program finds the steady stretches in their recorded runs, checks the wind-off zeros for drift, and
compares repeated measurements. It marks each planned point accepted, doubtful or missing, and lists
those to repeat by model configuration. It's a library, with a small command that drives it.

## Running it
From the top of the project, build the command and judge the campaign in [example/](example):

    stet build -o tmp/tunnel
    tmp/tunnel --channels example/channels.csv --plan example/plan.csv --zeros example/zeros.csv \
      --required-samples 5 --max-gap 1.5 example/samples.csv

That prints [each point's status with its reason](example/report.txt), and ends:

    4 accepted, 2 doubtful, 3 missing.

    Repeat in clean:
      C3  speed 30, alpha 8   doubtful
      C4  speed 30, alpha 16  missing

    Repeat in flaps 20:
      F2  speed 30, alpha 4   doubtful
      F3  speed 45, alpha 8   missing
      F4  speed 45, alpha 12  missing

It exits with 0 if nothing needs repeating, 1 if something does, 2 if the input can't be used, and
3 if the report couldn't be written.

## Input
Each file is CSV with a header, as in [example/](example). Other columns are passed over.

| File | Columns |
|-|-|
| channels | `channel`, `role`, `low`, `high`, `tolerance`, `drift_limit`, `repeat_limit` |
| plan | `point`, `configuration`, one for each set channel, and optionally `ignore_runs`, `approach` and `slack` |
| samples | `run`, `configuration`, `time`, and one for each channel |
| zeros | `time`, `configuration`, and one for each channel that has a drift limit |

- `role` is `set` if the plan gives the channel a target, as for speed and angle, or else
  `measured`. `low` and `high` are the instrument's range. A blank limit turns that check off.
- `time` is in seconds, on one clock for all runs and zeros. Samples may be in several files.
- `ignore_runs` names the runs to set aside for that point, with `;` between them.
- `approach` is blank, or has a set channel's name, a space, and `rising` or `falling`.
- `slack` is a whole number from 1 to 100, or is blank, which means 1.
- A zero with a blank configuration holds for every configuration. In the zeros, the column of a
  channel with no drift limit is passed over, whatever text it has.

## How a point is judged
A sample is **on target** if each set channel is within ± its tolerance of the point's target. It's
**off target** if a set channel is seen to be further away than that. A reading that's blank or beyond
the range doesn't show where the channel was, but one at the very end of the range does.

A **spell** is an unbroken series of samples on target, from one run in the point's configuration.
Every channel reads strictly inside its range, and no gap is longer than `--max-gap` seconds, so a
single gust or lost reading ends it.

A **steady stretch** is a part of a spell, with at least `--required-samples` samples, in which each
measured channel is within ± its tolerance of one level. A spell gives only its longest stretch, or
the later in a tie.

A stretch is **valid** if the zeros just before and after it are of its configuration, and differ by
no more than each drift limit. On a channel with a drift limit, both zeros have to read strictly
inside the range, or at an end that is 0. Any other instrument that rests at an end with the wind
off needs a wider range. Valid stretches **agree** if their means, each less the mean of its two
zeros, differ by no more than each repeat limit.

| Status | When |
|-|-|
| accepted | It has a valid stretch, and all its valid stretches agree. |
| doubtful | It has steady stretches, but none is valid or the valid ones disagree. |
| missing | It has no steady stretch. |

A **visit** to a point lasts until its run ends, or until `--required-samples` samples in a row are
off target. So a gust or a pause doesn't end a visit, which may have several stretches.

A point's **condition** is its configuration, its targets and any approach. A condition that's listed
again is a **planned repeat**: the second listing needs valid stretches from two visits, the third
from three, and so on. Such a listing is missing if too few visits were steady, and doubtful if too
few were valid. [NOTES.md](NOTES.md) has the finer rules.

A set channel is **blind** where it's blank or beyond its range, in any mix, for
`--required-samples` samples in a row in one run.

So that a rerun doesn't fail in the same way, the reasons `never on target`, `steady for only …` and
`steady, but never with …` end with any bad instruments: `; blank or out of range: alpha, lift`. From
the runs that the point uses, and in the channels' order, they name:
- each channel that was blank or out of range in a sample on target;
- each set channel that was blind in a row of samples of which none was off target.

## Approaches
Near the stall, a wing gives one lift on the way up and another on the way down. To measure both,
plan a point for each:

    point,configuration,speed,alpha,approach
    U12,clean,30,12,alpha rising
    D12,clean,30,12,alpha falling

A **lead-in** is `--required-samples` samples in a row in which a channel is off target on one side.
A stretch's **approach** on a channel comes from the latest lead-in before it. If that was below the
target, the channel was rising, and if above, falling. So a brief overshoot or a gust changes nothing.

- Only that channel's readings matter. One that's blank or beyond the range breaks the row, and one
  at the very end of the range counts. A gap in time doesn't matter.
- Only the stretch's own run counts. Stopping the wind resets the flow, so samples are left out if
  they're timed before the latest zero, of any configuration, that's at or before the stretch's start.
- A channel that's blind may have gone anywhere, so nothing before that counts on that channel.
- If there's no lead-in, the stretch serves neither direction.

A point with an approach is judged as above, on just the stretches that had it. If it has only
others, it's missing: `steady, but never with alpha falling`. The list of repeats shows it as
`speed 30, alpha 12 falling`. A point with a blank approach uses every stretch. The approach is part
of the condition, so rising, falling and blank are each a first listing, and a second `alpha rising`
needs two rising visits.

Where any point's repeats disagree, and the two stretches that are named came from opposite sides,
the details end with the first such channel: `; alpha was rising in the first and falling in the
second`.

## Slack
Past the stall the model shakes, and the balance never settles as it does in smooth flow. Give those
points some slack, and leave the channels file as it is:

    point,configuration,speed,alpha,slack
    P8,clean,30,8,
    P16,clean,30,16,3

A point is judged as above, with each measured channel's tolerance and repeat limit multiplied by
its **slack**. So at P16, a lift whose tolerance is 1 may span 6 in a stretch, and two repeats may
be three times as far apart.

- The instruments' ranges stay as they are, and so does everything about a set channel.
- So do the drift limits. Zeros are read with the wind off, and too much drift invalidates every
  point between them, whatever its slack.
- Slack isn't part of the condition. A second listing with a different slack is still a planned
  repeat, and each listing is judged with its own.

If an accepted point's slack is above 1, its details end with it: `run 1, 16 s to 18 s, 3 samples;
slack 3`. A reason that quotes a limit gives the one that the point was judged by.

## Warnings
A name that matches nothing isn't an error, so that some of the files can be judged without the
rest. But it may be mistyped, so the report warns of it, between the totals and the repeats:

    Warning: the plan's column beta isn't used.
    Warning: no point is in configuration Clean.
    Warning: P1 ignores run 01, but clean has no such run.

First come the plan's columns that aren't `point`, `configuration`, `ignore_runs`, `approach`,
`slack` or a channel, from left to right. Then come the configurations that have a run and no
planned point, in order of their first samples. Last come the names in `ignore_runs` that no run in
the point's configuration has, in the plan's order. A warning never changes a status, the list of
repeats or the exit code.

## What's proved, and what's tested
**The main guarantees are proved,** for every campaign that the library judges. They go by the samples
that were supplied, and by each spell's longest stretch, so they don't rule out the cases under
"Limits".
- A point is accepted only on stretches that are steady, long enough and of its own configuration.
  Whatever its slack, each of their samples is on target and inside every instrument's range.
- No point is accepted on a sample between two neighboring zeros that drifted too far. Nor is it on a
  zero that was read at an end of the range other than 0, on a channel with a drift limit.
- A point with an approach is accepted only on stretches that had it, and no stretch serves as both
  rising and falling on one channel at the same targets.
- Each point gets just the status that the rules above give it. So it's accepted, with all its valid
  stretches, just when it has enough valid visits and those stretches agree. Another point's slack
  never changes that.
- Each point that isn't accepted is listed to repeat once, under its own configuration, and no
  accepted point is.

**These are proved too:**
- The library refuses its inputs just when they don't fit together, as with runs that overlap in
  time. Otherwise it loses, changes and adds nothing, and joins only the neighboring pieces of a run.
- The command judges all that it read, by the options that it was given. It prints the library's
  report, and exits with 0 if every point was accepted, 1 if not, or 3 if the report couldn't be
  written. When it refuses a file, it exits with 2 and writes no report.
- A missing point's verdict rightly says whether it lacked a steady stretch, its approach, or a
  planned repeat's visits. A disagreement has the repeat limit that the point was judged by.
- There's one warning for each unplanned configuration, each ignored run that isn't there and each
  unused column that was found in the plan, and there are no others.

**The rest is only tested,** by examples, on generated files, and against a slow model of the rules:
- Reading the options and the CSV is only tested. That covers which file each option names, rounding
  numbers, refusing bad files and cells, finding and passing over unused columns, and never taking
  one line for part of another.
- So is the report's text: that it shows the verdicts, the warnings and the repeats correctly and in
  order. The wording of refusals is too.
- So are the other details of a reason, such as its counts, the fault in the zeros, the bad
  instruments and any opposite approaches, and that another point's slack never changes them.
- So is speed, with many points, hundreds of channels, or a run that gusts split into many stretches.

It isn't proved that the program never panics. Indexes and arithmetic that aren't proved safe are
checked at run time, and a failed check stops it with no report.

## Limits
The rules can mislead an engineer in these cases. In all but the last group, a point may be accepted
with no warning.

**Input that's incomplete**
- A measured channel that's left out of the channels file is never checked, even if the samples and
  the zeros have its column.
- A file that's cut short in its last cell is read as it stands. A closing zero of 0.9 that's cut to
  0 hides a drift, and a cut just after a comma can turn a limit off or lose an approach.
- Leaving out one of a run's files can reverse an approach, since the lead-in before it then counts.
- With `--zeros zeros*.csv`, the second file is taken for samples if it has their columns, so any
  drift in it goes unseen.
- A heading may run over lines, so a stray quote there can take rows into the header.

**Readings that only look steady**
- A point that settles at two levels in one spell is judged on the longer alone. So a lift that holds
  at 100 and then at 50 can be accepted, with no mention of the other level.
- A dead balance that always reads 0 is perfectly steady, and has no drift.
- Slack can't tell shaking from creeping, so a stretch may take in more of the settling before it.
- With slack, buffet that hits the balance's stop can be accepted on the samples in between. The
  report doesn't say that the others were saturated.

**Zeros that are taken on trust**
- A zero counts even if the wind was on.
- Two zeros vouch for a run even if the model was changed, and changed back, between them.
- A set channel's zero isn't applied to its target. If alpha reads 2 in both zeros, a reading of 12
  is still on a target of 12.

**Moves that are misread**
- A wobble just out of tolerance, for the required samples, can pass for a lead-in or a new visit.
- An overshoot that's shorter than the required samples goes unseen, even if it stalled the wing. So
  does a longer one that flickers in and out of the range, too briefly for a lead-in or to be blind.
- Stopping the wind resets an approach only if a zero is read. Even a lead-in from the day before
  counts, if the run's name is the same and no zero or other run came between.

**Reasons and refusals that may puzzle**
- A run's first point has no approach unless its lead-in was recorded.
- A reason doesn't name a gap in time. A steady log at 3 Hz is `steady for only 3 of 5 samples` with
  `--max-gap 0.333333`, and is accepted with 0.333334.
- Names in records that are built by hand keep their spaces. So a run in `"clean "` is left out, with
  a warning in which the space is easy to miss.
- Below the header, a cell can't run over more than one line, even in a column that's passed over.
  Nothing tells a long note from two ditto marks (`"`) that have swallowed a row, so the file is
  refused.

## The library
Every module in src/ but main.stet is the library, which touches no files. Build the records in
`inputs` yourself, or get them from CSV with `reading`. From a file in src/:

```stet
import ./assessment { assess }
import ./campaign { Campaign }
import ./inputs { Criteria }
import ./reading

pub fn configurations_to_refit(instruments: Str, plan: Str, samples: Str, zeros: Str) -> List<Text> {
  channels = reading.read_channels(instruments)
  loaded = Campaign.new(
    Criteria { required_samples: 5, max_gap: 1.5 },
    channels,
    reading.read_plan(plan, channels),
    reading.read_runs(samples, channels),
    reading.read_zeros(zeros, channels),
  )
  assess(loaded).to_repeat.map(group => group.configuration)
}
```

`assess` also returns each point's verdict, with its stretches or its reason, and the `warnings`.
`repeats.level` gives what an accepted stretch measured, and `report.text` writes the report.

To give a `Point` an approach, set `approach: Approach { channel: 1, direction: :rising }`, where the
channel is given by its position, from 0. `Campaign.new` refuses one on a channel that isn't set.
To give it a slack, set `slack: 3`. For a number that may not be from 1 to 100, `inputs.Slack.of`
returns none if it isn't. `Campaign.new` also refuses a channel that has one of the seven
`inputs.reserved_names`, such as `slack`, and says which.

All the samples are held in memory, and the time grows with a configuration's samples times its
points. Three million samples of eight channels, against 1,000 points in one configuration, took
45 s and 550 MB.

## Working on it
`sh .ci/run` proves the claims and runs all the tests. `stet test` is quicker while you edit.

| To find | Look in |
|-|-|
| how a point is judged, step by step | `judge`, in src/verdicts.stet |
| where a set channel is, and how the ends of its range count | src/targets.stet |
| a module's tests | the .tests file beside it, with shared helpers in src/fixtures.tests |
| the command's tests | src/main.tests, and src/command/ by subject |
| the slow models, which import nothing of the library | src/model/ |
| the comparisons with the model of the rules | against_model.tests, in src/ and src/command/ |
| the scripts that run the built program | test/ |
