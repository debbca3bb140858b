# Wind tunnel point acceptance

A library, and a small command, that finds the steady stretches in wind tunnel runs. It marks each
planned point accepted, doubtful or missing, and lists those to repeat by model configuration.

    stet build -o tmp/tunnel
    tmp/tunnel --channels example/channels.csv --plan example/plan.csv --zeros example/zeros.csv \
      --required-samples 5 --max-gap 1.5 example/samples.csv

That prints [each point's status with its reason](example/report.txt), and ends:

    4 accepted, 2 doubtful, 3 missing.

    Repeat in clean:
      C3  speed 30, alpha 8   doubtful
      C4  speed 30, alpha 16  missing

    Repeat in flaps 20:
      F2  speed 30, alpha 4   doubtful
      F3  speed 45, alpha 8   missing
      F4  speed 45, alpha 12  missing

It exits with 0 if nothing needs repeating, 1 if something does, 2 if the input can't be used, and
3 if the report couldn't be written.

## Input
Each file is CSV with a header, as in [example/](example). Other columns are passed over.

| File | Columns |
|-|-|
| channels | `channel`, `role`, `low`, `high`, `tolerance`, `drift_limit`, `repeat_limit` |
| plan | `point`, `configuration`, one for each set channel, and optionally `ignore_runs` |
| samples | `run`, `configuration`, `time`, and one for each channel |
| zeros | `time`, `configuration`, and one for each channel that has a drift limit |

- `role` is `set` if the plan gives the channel a target, as for speed and angle, or else
  `measured`. `low` and `high` are the instrument's range. A blank limit turns that check off.
- `time` is in seconds, on one clock for all runs and zeros. Samples may be in several files.
- `ignore_runs` names the runs to set aside for that point, with `;` between them.
- A zero with a blank configuration holds for every configuration.

## How a point is judged
A **steady stretch** has at least `--required-samples` samples in a row, from one run in the point's
configuration, with no gap longer than `--max-gap` seconds. Throughout it, every channel reads
strictly inside its range, each set channel is within ± its tolerance of the target, and each
measured channel is within ± its tolerance of one level. Each unbroken spell of readable samples on
target gives one stretch, its longest.

A stretch is **valid** if the zeros just before and after it are of its configuration, and differ by
no more than each drift limit. Valid stretches **agree** if their means, each less the mean of its
two zeros, differ by no more than each repeat limit.

| Status | When |
|-|-|
| accepted | It has a valid stretch, and all its valid stretches agree. |
| doubtful | It has steady stretches, but none is valid or the valid ones disagree. |
| missing | It has no steady stretch. |

If the plan lists a condition again, the second listing needs two separate visits, the third needs
three, and so on. [NOTES.md](NOTES.md) has the finer rules, and the open questions.

## The library
Every module in src/ but main.stet is the library, which touches no files. Build the records in
`inputs` yourself, or get them from CSV with `reading`. From a file in src/:

```stet
import ./assessment { assess }
import ./campaign { Campaign }
import ./inputs { Criteria }
import ./reading

pub fn configurations_to_refit(instruments: Str, plan: Str, samples: Str, zeros: Str) -> List<Text> {
  channels = reading.read_channels(instruments)
  loaded = Campaign.new(
    Criteria { required_samples: 5, max_gap: 1.5 },
    channels,
    reading.read_plan(plan, channels),
    reading.read_runs(samples, channels),
    reading.read_zeros(zeros, channels),
  )
  assess(loaded).to_repeat.map(group => group.configuration)
}
```

`assess` also returns each point's verdict, with its stretches or its reason. `repeats.level` gives
what an accepted stretch measured, and `report.text` writes the report.

All the samples are held in memory. Three million samples of eight channels, against 1,000 points in
one configuration, took 15 s and 550 MB.

## What's proved, and what's tested
These are proved of `Campaign.new` and `assess`, for every input on which they return:
- An accepted point has a steady stretch, as defined above.
- Every stretch that's accepted is valid, and none of its samples lies between two neighboring zeros
  that drifted too far.
- Every sample in an accepted stretch was recorded in the point's configuration.
- An accepted point's stretches agree with each other, and no valid stretch that the search found is
  left out of that comparison.
- A point with no steady stretch is missing. One that has a steady stretch never is, unless it's a
  later listing of a condition.
- Each point that isn't accepted is listed to repeat once, under its own configuration, and no
  accepted point is.

These are only tested, mostly against a slow model that tries every window: that a point is doubtful
only for the reasons above, that the search gives just the longest stretch of every spell, and the
counting of visits for planned repeats. Reading CSV, refusing bad input, the reasons given and the
printed report are tested by examples. Indexes and arithmetic that aren't proved safe are checked at
run time.
