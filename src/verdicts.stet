// Decides whether a planned point is accepted, doubtful or missing.
import ./approaches { serves }
import ./campaign { Campaign }
import ./inputs { Point }
import ./planned_repeats { are_separate, listing, separate_visits, visits_needed }
import ./repeats { Disagreement }
import ./shortfalls { Shortfall }
import ./stretches { Stretch, are_in_order, comes_before, is_best, is_steady }
import ./zeros { Measurement }

pub type Verdict = accepted(List<Measurement>) | doubtful(Doubt) | missing(Shortfall)

// Why a point that did settle can't be trusted.
pub type Doubt = bad_zeros(Stretch, zeros.Fault) | repeats_disagree(Disagreement)

pub spec fn qualifies(campaign: Campaign, point: Point, stretch: Stretch) -> Bool {
  is_steady(campaign, point, stretch)
    and stretch.end - stretch.start >= campaign.criteria.required_samples
}

// All that SPEC.md asks of an accepted point's measurements.
pub spec fn justify(campaign: Campaign, point: Point, measurements: [Measurement]) -> Bool {
  measurements.size > 0
    and repeats.all_agree(campaign, point, measurements)
    and every measurement in measurements {
      qualifies(campaign, point, measurement.stretch)
        and serves(campaign, point, measurement.stretch)
        and zeros.hold_around(campaign, measurement.stretch, measurement.zero_before)
        and not zeros.is_touched_by_drift(campaign, measurement.stretch)
        and not zeros.has_saturated_zero(campaign, measurement)
    }
}

// README.md's table of statuses, with none of the code that searches, checks or counts.
pub spec fn is_deserved(campaign: Campaign, at: Int, verdict: Verdict) -> Bool {
  point = campaign.plan.get(at) else return false
  needed = listing(campaign.plan, at)
  match verdict {
    :accepted(measurements) => has_valid_visits(campaign, point, needed)
      and valid_ones_agree(campaign, point)
      and are_the_valid_ones(campaign, point, measurements)
    :doubtful(:repeats_disagree(_)) =>
      has_valid_visits(campaign, point, needed) and not valid_ones_agree(campaign, point)
    :doubtful(:bad_zeros(_, _)) =>
      has_visits(campaign, point, needed) and not has_valid_visits(campaign, point, needed)
    :missing(_) => not has_visits(campaign, point, needed)
  }
}

// A missing point's reason says how far it got, and a disagreement has the point's own limit.
spec fn has_its_reason(campaign: Campaign, at: Int, verdict: Verdict) -> Bool {
  point = campaign.plan.get(at) else return false
  was_steady = any stretch: Stretch { qualifies(campaign, point, stretch) }
  had_approach = any stretch: Stretch { counts(campaign, point, stretch) }
  match verdict {
    :missing(:not_run | :never_on_target(_) | :too_short(_, _)) => not was_steady
    :missing(:never_approached(approach, _)) =>
      was_steady and not had_approach and point.approach == approach
    :missing(:not_repeated(_, _)) => had_approach and is_listed_in(campaign.plan[..at], point)
    :doubtful(:repeats_disagree(found)) =>
      had_approach and repeats.has_its_limit(campaign, point, found)
    :doubtful(:bad_zeros(_, _)) | :accepted(_) => had_approach
  }
}

spec fn is_listed_in(points: [Point], point: Point) -> Bool {
  any other in points {
    other.configuration == point.configuration
      and other.targets == point.targets
      and other.approach == point.approach
  }
}

// What a point deserves doesn't depend on any other point's slack.
pub proof fn slack_is_its_own(a: Campaign, b: Campaign, at: Size, verdict: Verdict) {
  require a.criteria == b.criteria, a.channels == b.channels, a.runs == b.runs, a.zeros == b.zeros
  require at < a.plan.size, a.plan.size == b.plan.size, a.plan[at] == b.plan[at]
  require every other, point in a.plan {
    b.plan[other] == Point { ..point, slack: b.plan[other].slack }
  }

  claim is_deserved(a, at, verdict) == is_deserved(b, at, verdict)

  // Only `listing` looks at the rest of the plan, so each other term is the same in both.
  point = a.plan[at]
  prove every stretch: Stretch { is_steady(a, point, stretch) == is_steady(b, point, stretch) }
  prove every stretch: Stretch { is_best(a, point, stretch) == is_best(b, point, stretch) }
  prove every stretch: Stretch { serves(a, point, stretch) == serves(b, point, stretch) }
  prove every stretch: Stretch { counts(a, point, stretch) == counts(b, point, stretch) }
  prove every stretch: Stretch, before: Size {
    is_valid(a, point, stretch, before) == is_valid(b, point, stretch, before)
  }

  prove every chosen: List<Stretch> {
    are_separate(a, point, chosen) == are_separate(b, point, chosen)
  }

  prove every x: Measurement, y: Measurement {
    repeats.agree(a, point, x, y) == repeats.agree(b, point, x, y)
  }

  prove valid_ones_agree(a, point) == valid_ones_agree(b, point)
}

// The stretch that one of the point's spells gives, if that's long enough and had its approach.
spec fn counts(campaign: Campaign, point: Point, stretch: Stretch) -> Bool {
  qualifies(campaign, point, stretch)
    and is_best(campaign, point, stretch)
    and serves(campaign, point, stretch)
}

spec fn is_valid(campaign: Campaign, point: Point, stretch: Stretch, zero_before: Int) -> Bool {
  counts(campaign, point, stretch) and zeros.hold_around(campaign, stretch, zero_before)
}

spec fn has_visits(campaign: Campaign, point: Point, needed: Int) -> Bool {
  any chosen: List<Stretch> {
    chosen.size >= needed
      and are_separate(campaign, point, chosen)
      and every stretch in chosen { counts(campaign, point, stretch) }
  }
}

spec fn has_valid_visits(campaign: Campaign, point: Point, needed: Int) -> Bool {
  any chosen: List<Stretch> {
    chosen.size >= needed and are_separate(campaign, point, chosen) and every stretch in chosen {
      any before: Size { is_valid(campaign, point, stretch, before) }
    }
  }
}

spec fn valid_ones_agree(campaign: Campaign, point: Point) -> Bool {
  every a: Measurement, b: Measurement {
    if is_valid(campaign, point, a.stretch, a.zero_before)
        and is_valid(campaign, point, b.stretch, b.zero_before) {
      repeats.agree(campaign, point, a, b)
    }
  }
}

spec fn are_the_valid_ones(campaign: Campaign, point: Point, measurements: [Measurement]) -> Bool {
  every other: Measurement {
    measurements.has(other) == is_valid(campaign, point, other.stretch, other.zero_before)
  }
}

// The point settled, and wherever it did so it had its approach, its zeros held and it measured the
// same. This doesn't depend on which stretches the search prefers, or on how visits are counted.
spec fn is_faultless(campaign: Campaign, point: Point) -> Bool {
  (any stretch: Stretch { qualifies(campaign, point, stretch) })
    and (every stretch: Stretch {
      if qualifies(campaign, point, stretch) {
        serves(campaign, point, stretch)
          and any before: Size { zeros.hold_around(campaign, stretch, before) }
      }
    })
    and every a: Measurement, b: Measurement {
      if qualifies(campaign, point, a.stretch)
          and zeros.hold_around(campaign, a.stretch, a.zero_before)
          and qualifies(campaign, point, b.stretch)
          and zeros.hold_around(campaign, b.stretch, b.zero_before) {
        repeats.agree(campaign, point, a, b)
      }
    }
}

// Judges the point at this position in the plan.
pub fn judge(campaign: Campaign, at: Size) -> Verdict {
  require at < campaign.plan.size
  spec planned = campaign.plan[at]

  // This settles the status, the kind of doubt, and which stretches a point is accepted on.
  claim is_deserved(campaign, at, result)

  // This adds what the reason says, which `is_deserved` doesn't look at.
  claim has_its_reason(campaign, at, result)

  // The last three add no rule. Each rules out a harm in other terms, in case `is_deserved` and the
  // code share a mistake. First, nothing is accepted that SPEC.md wouldn't trust.
  claim if result is :accepted(measurements) { justify(campaign, planned, measurements) }

  // A planned repeat is never passed on the strength of an earlier listing's measurement.
  claim if result is :accepted(measurements) { measurements.size >= listing(campaign.plan, at) }

  // No tunnel time goes on a point that was measured with nothing wrong.
  claim if listing(campaign.plan, at) == 1 and is_faultless(campaign, planned) {
    result is :accepted(_)
  }

  point = campaign.plan[at]
  found = stretches.find(campaign, point)
  long_enough = found.filter(stretch => stretch.size() >= campaign.criteria.required_samples)
  used = approaches.keep_approached(campaign, point, long_enough)
  prove every stretch: Stretch { used.has(stretch) == counts(campaign, point, stretch) }
  prove used.is_empty() or counts(campaign, point, used[0])

  // Having no visit is too few for any listing, which saves searching a long plan for earlier ones.
  visits = separate_visits(campaign, point, used)
  needed = if visits == 0 { 1 } else { visits_needed(campaign.plan, at) }
  if visits < needed {
    return :missing(shortfalls.explain(campaign, point, found, visits, needed))
  }

  (valid, latest_doubt) = keep_valid(campaign, used)
  prove are_the_valid_ones(campaign, point, valid)
  prove repeats.all_agree(campaign, point, valid) == valid_ones_agree(campaign, point)

  valid_stretches = valid.map(measurement => measurement.stretch)
  prove every stretch: Stretch {
    valid_stretches.has(stretch) == any before: Size { is_valid(campaign, point, stretch, before) }
  }

  if separate_visits(campaign, point, valid_stretches) < needed {
    return :doubtful(latest_doubt else panic("there were enough visits, so some weren't valid"))
  }

  if repeats.find_disagreement(campaign, point, valid) is some(disagreement) {
    return :doubtful(:repeats_disagree(disagreement))
  }

  :accepted(valid)
}

// Returns the stretches whose zeros held, and the fault of the latest whose zeros didn't.
fn keep_valid(campaign: Campaign, found: [Stretch]) -> (List<Measurement>, Doubt?) {
  proved require are_in_order(found)
  claim are_those_that_held(campaign, found, result.0)
  claim result.1 is none | some(:bad_zeros(_, _))

  var valid = List<Measurement>(), latest_doubt: Doubt? = none
  for done, stretch in found {
    // No stretch so far has been passed over, and they're still in order.
    invariant are_those_that_held(campaign, found[..done], valid)

    match zeros.check(campaign, stretch) {
      :held(zero_before) => valid.push(Measurement { stretch, zero_before })
      :failed(fault) => latest_doubt = :bad_zeros(stretch, fault)
    }
  }

  (valid, latest_doubt)
}

spec fn are_those_that_held(campaign: Campaign, found: [Stretch], valid: [Measurement]) -> Bool {
  (every measurement in valid {
    found.has(measurement.stretch)
      and zeros.hold_around(campaign, measurement.stretch, measurement.zero_before)
      and not zeros.is_touched_by_drift(campaign, measurement.stretch)
  })
    and (every other: Measurement {
      if found.has(other.stretch)
          and zeros.hold_around(campaign, other.stretch, other.zero_before) {
        valid.has(other)
      }
    })
    and every j in 0..valid.size {
      every i in 0..j { comes_before(valid[i].stretch, valid[j].stretch) }
    }
}
