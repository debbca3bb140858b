// Says why a point is missing, so that the rerun doesn't go the same way.
import ./campaign { Campaign }
import ./inputs { Approach, Point }
import ./stretches { Stretch }
import ./targets {
  is_on_target_ignoring_range, is_seen_off_target, is_strictly_in_range, locate, targets_of,
}

// `unreadable` has the channels that were blank or out of range at some time on target, and the set
// channels that were blind while the tunnel may have been on target.
pub type Shortfall =
  | not_run
  | never_on_target(unreadable: List<Size>)
  | too_short(longest: Int, unreadable: List<Size>)
  | never_approached(approach: Approach, unreadable: List<Size>)
  | not_repeated(visits: Int, needed: Int)

// `found` has the point's stretches, none of which is long enough.
pub fn explain(campaign: Campaign, point: Point, found: [Stretch]) -> Shortfall {
  claim result is :not_run | :never_on_target(_) | :too_short(_, _)

  if not campaign.runs.any(run => point.draws_on(run)) { return :not_run }
  seen = survey(campaign, point)
  if not seen.was_on_target { return :never_on_target(seen.unreadable) }
  longest = found.map(stretch => stretch.size()).max() else 0
  :too_short(longest, seen.unreadable)
}

pub data Survey { was_on_target: Bool, unreadable: List<Size> }

// Looks through the runs that the point uses.
pub fn survey(campaign: Campaign, point: Point) -> Survey {
  targets = targets_of(point, campaign.channels)
  var was_on_target = false, unreadable = Set<Size>()

  // `nearby` counts a run's latest samples in a row that weren't off target, and `unseen` counts
  // the latest of those in a row that didn't show where each target's channel was.
  var unseen = List.filled(targets.size, 0)
  for run in campaign.runs {
    if not point.draws_on(run) { continue }
    var nearby = 0
    for sample in run.samples {
      if is_seen_off_target(sample, targets, campaign.channels) {
        nearby = 0
        continue
      }

      nearby += 1
      for at, target in targets {
        is_seen = locate(sample, target, campaign.channels) != :unseen
        unseen[at] = if is_seen { 0 } else { min(unseen[at] + 1, nearby) }
        if unseen[at] == campaign.criteria.required_samples { _ = unreadable.add(target.channel) }
      }

      if not is_on_target_ignoring_range(sample, targets, campaign.channels) { continue }
      was_on_target = true
      for at, channel in campaign.channels {
        if not is_strictly_in_range(sample.readings[at], channel) { _ = unreadable.add(at) }
      }
    }
  }

  Survey { was_on_target, unreadable: unreadable.keys().sorted() }
}
