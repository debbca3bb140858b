// Decides whether a planned point is accepted, doubtful or missing.
import ./campaign { Campaign }
import ./inputs { Point }
import ./repeats { Disagreement }
import ./shortfalls { Shortfall }
import ./stretches { Stretch, is_steady }
import ./zeros { Measurement }

pub type Verdict = accepted(List<Measurement>) | doubtful(Doubt) | missing(Shortfall)

// Why a point that did settle can't be trusted.
pub type Doubt = bad_zeros(Stretch, zeros.Fault) | repeats_disagree(Disagreement)

pub spec fn qualifies(campaign: Campaign, point: Point, stretch: Stretch) -> Bool {
  is_steady(campaign, point, stretch)
    and stretch.end - stretch.start >= campaign.criteria.required_samples
}

// All that SPEC.md asks of an accepted point's measurements.
pub spec fn justify(campaign: Campaign, point: Point, measurements: [Measurement]) -> Bool {
  measurements.size > 0
    and repeats.all_agree(campaign, measurements)
    and every measurement in measurements {
      qualifies(campaign, point, measurement.stretch)
        and zeros.hold_around(campaign, measurement.stretch, measurement.zero_before)
        and not zeros.is_touched_by_drift(campaign, measurement.stretch)
    }
}

// Judges the point at this position in the plan.
pub fn judge(campaign: Campaign, at: Size) -> Verdict {
  require at < campaign.plan.size
  claim if result is :accepted(measurements) { justify(campaign, campaign.plan[at], measurements) }
  claim (result is :missing(_))
    == not any stretch: Stretch { qualifies(campaign, campaign.plan[at], stretch) }

  point = campaign.plan[at]
  found = stretches.find(campaign, point)
  long_enough = found.filter(stretch => stretch.size() >= campaign.criteria.required_samples)
  if long_enough.is_empty() { return :missing(shortfalls.explain(campaign, point, found)) }

  var valid = List<Measurement>(), latest_doubt: Doubt? = none
  for stretch in long_enough {
    match zeros.check(campaign, stretch) {
      :held(zero_before) => valid.push(Measurement { stretch, zero_before })
      :failed(fault) => latest_doubt = :bad_zeros(stretch, fault)
    }
  }

  if valid.is_empty() {
    return :doubtful(latest_doubt else panic("some stretch wasn't valid"))
  }

  if repeats.find_disagreement(campaign, valid) is some(disagreement) {
    return :doubtful(:repeats_disagree(disagreement))
  }

  :accepted(valid)
}
