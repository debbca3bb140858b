// Says why a point is missing, so that the rerun doesn't go the same way.
import ./campaign { Campaign }
import ./inputs { Approach, Point }
import ./stretches { Stretch, is_at, is_in_range, targets_of }

pub type Shortfall =
  | not_run
  | never_on_target
  // `unreadable` has the channels that were blank or out of range at some time on target.
  | too_short(longest: Int, unreadable: List<Size>)
  | never_approached(Approach)
  | not_repeated(visits: Int, needed: Int)

// `found` has the point's stretches, none of which is long enough.
pub fn explain(campaign: Campaign, point: Point, found: [Stretch]) -> Shortfall {
  claim result is :not_run | :never_on_target | :too_short(_, _)

  targets = targets_of(point, campaign.channels)
  var was_run = false, was_on_target = false, unreadable = Set<Size>()
  for run in campaign.runs {
    if not point.draws_on(run) { continue }
    was_run = true
    for sample in run.samples {
      if not is_at(sample, targets, campaign.channels) { continue }
      was_on_target = true
      for at, channel in campaign.channels {
        is_readable = sample.readings[at] is some(reading) and is_in_range(reading, channel)
        if not is_readable { _ = unreadable.add(at) }
      }
    }
  }

  if not was_run { return :not_run }
  if not was_on_target { return :never_on_target }
  longest = found.map(stretch => stretch.size()).max() else 0
  :too_short(longest, unreadable.keys().sorted())
}
