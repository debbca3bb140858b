// Decides whether a planned point is accepted, doubtful or missing.
import ./campaign { Campaign }
import ./inputs { Point }
import ./planned_repeats { separate_visits, visits_needed }
import ./repeats { Disagreement }
import ./shortfalls { Shortfall }
import ./stretches { Stretch, are_in_order, comes_before, is_steady }
import ./zeros { Measurement }

pub type Verdict = accepted(List<Measurement>) | doubtful(Doubt) | missing(Shortfall)

// Why a point that did settle can't be trusted.
pub type Doubt = bad_zeros(Stretch, zeros.Fault) | repeats_disagree(Disagreement)

pub spec fn qualifies(campaign: Campaign, point: Point, stretch: Stretch) -> Bool {
  is_steady(campaign, point, stretch)
    and stretch.end - stretch.start >= campaign.criteria.required_samples
}

// All that SPEC.md asks of an accepted point's measurements.
pub spec fn justify(campaign: Campaign, point: Point, measurements: [Measurement]) -> Bool {
  measurements.size > 0
    and repeats.all_agree(campaign, measurements)
    and every measurement in measurements {
      qualifies(campaign, point, measurement.stretch)
        and zeros.hold_around(campaign, measurement.stretch, measurement.zero_before)
        and not zeros.is_touched_by_drift(campaign, measurement.stretch)
    }
}

// Judges the point at this position in the plan.
pub fn judge(campaign: Campaign, at: Size) -> Verdict {
  require at < campaign.plan.size
  spec planned = campaign.plan[at]
  claim if result is :accepted(measurements) { justify(campaign, planned, measurements) }

  // No valid repeat is left out of the comparison.
  claim if result is :accepted(measurements) {
    every stretch in stretches.find(campaign, planned) {
      if qualifies(campaign, planned, stretch) and zeros.check(campaign, stretch) is :held(_) {
        any measurement in measurements { measurement.stretch == stretch }
      }
    }
  }

  // A point is missing just when it has no stretch, or it's a planned repeat that's still to come.
  claim (result is :missing(shortfall) and shortfall is not :not_repeated(_, _))
    == not any stretch: Stretch { qualifies(campaign, planned, stretch) }
  claim if result is :missing(:not_repeated(_, _)) {
    any earlier in campaign.plan[..at] {
      earlier.configuration == planned.configuration and earlier.targets == planned.targets
    }
  }

  point = campaign.plan[at]
  found = stretches.find(campaign, point)
  long_enough = found.filter(stretch => stretch.size() >= campaign.criteria.required_samples)
  if long_enough.is_empty() { return :missing(shortfalls.explain(campaign, point, found)) }

  prove are_in_order(long_enough)
  needed = visits_needed(campaign.plan, at)
  visits = separate_visits(campaign, point, long_enough)
  if visits < needed { return :missing(:not_repeated(visits, needed)) }

  var valid = List<Measurement>(), latest_doubt: Doubt? = none
  for done, stretch in long_enough {
    invariant every measurement in valid { long_enough[..done].has(measurement.stretch) }
    invariant every j in 0..valid.size {
      every i in 0..j { comes_before(valid[i].stretch, valid[j].stretch) }
    }

    invariant every earlier in long_enough[..done] {
      if zeros.check(campaign, earlier) is :held(_) {
        any measurement in valid { measurement.stretch == earlier }
      }
    }

    match zeros.check(campaign, stretch) {
      :held(zero_before) => valid.push(Measurement { stretch, zero_before })
      :failed(fault) => latest_doubt = :bad_zeros(stretch, fault)
    }
  }

  if separate_visits(campaign, point, valid.map(measurement => measurement.stretch)) < needed {
    return :doubtful(latest_doubt else panic("there were enough visits, so some weren't valid"))
  }

  if repeats.find_disagreement(campaign, valid) is some(disagreement) {
    return :doubtful(:repeats_disagree(disagreement))
  }

  :accepted(valid)
}
