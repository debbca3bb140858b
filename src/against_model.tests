// Runs the library, from its CSV input on, on generated campaigns. Most tests compare it with the
// slow model in model/, and the last two with itself.
import random
import ./assessment { assess }
import ./campaign { Campaign }
import ./inputs { Criteria, MaxGap, Plan }
import ./model/drawing { Steps }
import ./model/rules { Outcome, outcome_of, remark, suspects }
import ./model/world { Instrument, Settings, World }
import ./model/writing
import ./reading
import ./report { details }
import ./verdicts

fn real_campaign(world: World) -> Campaign {
  files = writing.files(world)
  channels = reading.read_channels(files.channels)
  Campaign.new(
    Criteria { required_samples: world.settings.required, max_gap: MaxGap(world.settings.max_gap) },
    channels,
    reading.read_plan(files.plan, channels),
    files.samples.flat_map(text => reading.read_runs(text, channels)),
    reading.read_zeros(files.zeros, channels),
  )
}

fn real_outcome(campaign: Campaign, verdict: verdicts.Verdict) -> Outcome {
  match verdict {
    :missing(_) => :missing
    :doubtful(:bad_zeros(_, _)) => :bad_zeros
    :doubtful(:repeats_disagree(_)) => :disagreement
    :accepted(measurements) => :accepted(measurements.map(measurement => {
      times = measurement.stretch.samples(campaign).map(sample => sample.time.to_int(:down))
      (times[0], times[times.size - 1])
    }))
  }
}

fn real_outcomes(world: World) -> List<Outcome> {
  campaign = real_campaign(world)
  assess(campaign).verdicts.map(verdict => real_outcome(campaign, verdict))
}

fn expect_same_verdicts(world: World) {
  expect real_outcomes(world) == world.plan().map(point => outcome_of(world, point))
}

test "every verdict matches the model's" (steps: Steps, settings: Settings, has_outer_zeros: Bool) {
  expect_same_verdicts(drawing.record(steps, settings, has_outer_zeros))
}

test "every verdict of a busy campaign matches the model's" (seed: Int) {
  expect_same_verdicts(drawing.busy(seed))
}

test "busy campaigns give each listing every outcome, with an approach and without" {
  var seen = Set<(Int, Bool, Text)>(), seen_with_slack = Set<(Int, Text)>()
  for seed in 0..40 {
    world = drawing.busy(seed)
    expect_same_verdicts(world)
    for point in world.plan() {
      kind = Text("{outcome_of(world, point)}".cut('(').0)
      _ = seen.add((point.listing, point.approach is none, kind))
      _ = seen_with_slack.add((point.slack else 1, kind))
    }
  }

  expect seen.size == 3 * 2 * 4
  expect seen_with_slack.size == 3 * 4
}

test "a disagreement points out just the opposite approaches that the model finds" (seed: Int) {
  world = if each(false, true) { drawing.patchy(seed) } else { drawing.busy(seed) }
  campaign = real_campaign(world)
  for at, point in world.plan() {
    verdict = verdicts.judge(campaign, at)
    if verdict is :doubtful(:repeats_disagree(_)) {
      reason = details(campaign, campaign.plan[at], verdict)
      expect reason.cut_text("; ").1 == remark(world, point, reason)
    }
  }
}

test "every verdict of a campaign with dropouts matches the model's" (seed: Int) {
  expect_same_verdicts(drawing.patchy(seed))
}

test "a missing point names just the instruments that the model suspects" (seed: Int) {
  world = drawing.patchy(seed)
  campaign = real_campaign(world)
  for at, point in world.plan() {
    verdict = verdicts.judge(campaign, at)
    if verdict is :missing(_) {
      reason = details(campaign, campaign.plan[at], verdict)
      expect reason.cut_text("; ").1 == suspects(world, point)
    }
  }
}

// This needs no model. Whatever a reading beyond the range is used for, it shows up here.
test "a reading beyond its range counts for no more than a blank one" (seed: Int) {
  var blanks = drawing.busy(seed), rng = random.new(seed)
  var markers = copy blanks
  for at in 0..blanks.rows.size {
    if rng.below(4) > 0 { continue }
    faulty = Instrument.all[rng.below(5)]
    blanks.rows[at].readings[Int(faulty)] = none
    markers.rows[at].readings[Int(faulty)] = [-9999, faulty.high + 1][rng.below(2)]
  }

  expect real_outcomes(markers) == real_outcomes(blanks)
}

test "one point's slack never changes another's verdict or details" (seed: Int) {
  before = real_campaign(drawing.busy(seed))
  var points = copy before.plan, rng = random.new(seed)
  for edit point in points {
    if rng.below(2) == 0 { point.slack = [1, 2, 3, 100][rng.below(4)] }
  }

  after = Campaign.new(before.criteria, before.channels, Plan { points }, before.runs, before.zeros)
  (was, now) = (assess(before).verdicts, assess(after).verdicts)
  for at, point in before.plan {
    if after.plan[at] != point { continue }
    expect now[at] == was[at]
    expect details(after, point, now[at]) == details(before, point, was[at])
  }
}
