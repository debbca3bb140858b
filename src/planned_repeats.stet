// A plan may list one condition several times, to test that it repeats. Each listing then needs a
// visit of its own, or the repeat would be accepted without ever being run.
//
// A visit lasts until its run ends, or the tunnel is off target for the required number of samples
// in a row. A gust ends only a spell, so one visit may have many stretches.
part proofs/planned_repeats

import ./campaign { Campaign }
import ./inputs { Point, Sample }
import ./stretches { Stretch, are_in_order, is_steady }
import ./targets { Target, are_targets_of, is_off_target, is_seen_off_target, targets_of }

// Which listing of its condition a point is, counting from 1.
pub spec fn listing(plan: [Point], at: Int) -> Int {
  point = plan.get(at) else return 0
  plan[..at + 1].count(
    other => other.configuration == point.configuration
      and other.targets == point.targets
      and other.approach == point.approach
  )
}

// Each stretch is a visit of its own.
pub spec fn are_separate(campaign: Campaign, point: Point, chosen: [Stretch]) -> Bool {
  every j in 0..chosen.size {
    every i in 0..j { is_return(campaign, point, chosen[i], chosen[j]) }
  }
}

// `later` is in a later run, or else the tunnel was off target between the two for the required
// number of samples in a row.
spec fn is_return(campaign: Campaign, point: Point, earlier: Stretch, later: Stretch) -> Bool {
  if earlier.run != later.run { return earlier.run < later.run }
  run = campaign.runs.get(later.run) else return false
  any end in earlier.end + campaign.criteria.required_samples..later.start + 1 {
    was_off_target(campaign, point, run.samples, end - campaign.criteria.required_samples, end)
  }
}

spec fn was_off_target(
  campaign: Campaign,
  point: Point,
  samples: [Sample],
  start: Int,
  end: Int,
) -> Bool {
  0 <= start
    and end <= samples.size
    and every at in start..end { is_off_target(samples[at], point, campaign.channels) }
}

pub spec fn are_visits_among(
  campaign: Campaign,
  point: Point,
  chosen: [Stretch],
  found: [Stretch],
) -> Bool {
  are_separate(campaign, point, chosen) and every stretch in chosen { found.has(stretch) }
}

// The first listing of a condition needs one visit, the second needs two, and so on.
pub fn visits_needed(plan: [Point], at: Size) -> Int {
  claim result == listing(plan, at)

  point = plan[at]
  1 + plan[..at].count(earlier => {
    earlier.configuration == point.configuration
      and earlier.targets == point.targets
      and earlier.approach == point.approach
  })
}

// Counts the visits that these stretches, which are in order of time, were measured in.
pub fn separate_visits(campaign: Campaign, point: Point, found: [Stretch]) -> Int {
  proved require are_in_order(found)
  proved require every stretch in found { is_steady(campaign, point, stretch) }
  claim 0 <= result <= found.size and (result == 0) == found.is_empty()

  // That many separate visits can be chosen from the stretches, and no more.
  claim any chosen: List<Stretch> {
    are_visits_among(campaign, point, chosen, found) and chosen.size == result
  } by {
    arrivals_are_visits(campaign, point, found)
  }

  claim every chosen: List<Stretch> {
    if are_visits_among(campaign, point, chosen, found) { chosen.size <= result }
  } by {
    no_more_than_arrivals(campaign, point, found, chosen)
  }

  targets = targets_of(point, campaign.channels)
  var visits = 0
  for at, stretch in found {
    invariant visits == arrivals(campaign, point, found[..at]).size

    if at == 0 or left_between(campaign, point, targets, found[at - 1], stretch) { visits += 1 }
  }

  visits
}

// Within one run, leaving takes as many samples in a row as a stretch does.
fn left_between(
  campaign: Campaign,
  point: Point,
  targets: [Target],
  earlier: Stretch,
  later: Stretch,
) -> Bool {
  proved require are_targets_of(targets, point, campaign.channels)
  proved require stretches.comes_before(earlier, later)
  claim result == is_return(campaign, point, earlier, later)

  if earlier.run != later.run { return true }

  samples = campaign.runs[later.run].samples
  var off_count = 0
  for done, sample in samples[earlier.end..later.start] {
    // That many off-target samples in a row end here, and there have never been enough.
    invariant 0 <= off_count <= done and off_count < campaign.criteria.required_samples
    invariant was_off_target(
      campaign,
      point,
      samples,
      earlier.end + done - off_count,
      earlier.end + done,
    )
    invariant off_count == done
      or not is_off_target(samples[earlier.end + done - off_count - 1], point, campaign.channels)

    off_count = if is_seen_off_target(sample, targets, campaign.channels) {
      off_count + 1
    } else {
      0
    }

    if off_count >= campaign.criteria.required_samples { return true }
  }

  false
}
