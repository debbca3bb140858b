// Finds which side a channel came from to reach a stretch. Near the stall, a wing gives one lift on
// the way up and another on the way down.
part proofs/approaches

import ./campaign { Campaign }
import ./inputs { Approach, Direction, Point }
import ./stretches { Stretch, are_in_order, is_steady }
import ./targets { Location, Target, is_on_side, is_unseen, locate }

// The stretch had the point's approach, if the point has one. This shares no code with the search.
pub spec fn serves(campaign: Campaign, point: Point, stretch: Stretch) -> Bool {
  if point.approach is some(approach) {
    was_reached(campaign, point, approach.channel, stretch, approach.direction)
  }
}

// One stretch is never passed off as both the way up and the way down.
pub proof fn none_serves_both_ways(
  campaign: Campaign,
  up: Point,
  down: Point,
  channel: Size,
  stretch: Stretch,
) {
  require up.targets == down.targets
  require up.approach == Approach { channel, direction: :rising }
  require down.approach == Approach { channel, direction: :falling }
  claim not (serves(campaign, up, stretch) and serves(campaign, down, stretch))
}

// The latest lead-in before the stretch was from this side. Since it began, no zero was read, and
// the channel was never blind.
spec fn was_reached(
  campaign: Campaign,
  point: Point,
  channel: Size,
  stretch: Stretch,
  direction: Direction,
) -> Bool {
  any start: Size {
    is_lead_in(campaign, point, channel, stretch, start, direction)
      and has_no_lead_in(campaign, point, channel, stretch, start + 1)
      and is_never_blind(campaign, channel, stretch, start + 1)
      and is_in_flow(campaign, stretch, start)
  }
}

spec fn is_direction(
  campaign: Campaign,
  point: Point,
  channel: Size,
  stretch: Stretch,
  found: Direction?,
) -> Bool {
  every direction: Direction {
    (found == direction) == was_reached(campaign, point, channel, stretch, direction)
  }
}

// A lead-in is the required number of samples in a row, earlier in a stretch's run, that are all
// off target on one side.
spec fn is_lead_in(
  campaign: Campaign,
  point: Point,
  channel: Size,
  stretch: Stretch,
  start: Size,
  direction: Direction,
) -> Bool {
  run = campaign.runs.get(stretch.run) else return false
  end = start + campaign.criteria.required_samples
  end <= stretch.start < run.samples.size and every at in start..end {
    is_on_side(run.samples[at], point, campaign.channels, channel, direction)
  }
}

spec fn has_no_lead_in(
  campaign: Campaign,
  point: Point,
  channel: Size,
  stretch: Stretch,
  earliest: Int,
) -> Bool {
  every start: Size, direction: Direction {
    if start >= earliest {
      not is_lead_in(campaign, point, channel, stretch, start, direction)
    }
  }
}

// The channel was blank or beyond its range for the required number of samples in a row, earlier in
// a stretch's run. It may have gone anywhere.
spec fn is_blind(campaign: Campaign, channel: Size, stretch: Stretch, start: Size) -> Bool {
  run = campaign.runs.get(stretch.run) else return false
  end = start + campaign.criteria.required_samples
  end <= stretch.start < run.samples.size
    and every at in start..end { is_unseen(run.samples[at], campaign.channels, channel) }
}

spec fn is_never_blind(campaign: Campaign, channel: Size, stretch: Stretch, earliest: Int) -> Bool {
  every start: Size {
    if start >= earliest { not is_blind(campaign, channel, stretch, start) }
  }
}

// No zero was read after this sample of the stretch's run, up to the stretch's first.
spec fn is_in_flow(campaign: Campaign, stretch: Stretch, at: Size) -> Bool {
  run = campaign.runs.get(stretch.run) else return false
  at <= stretch.start < run.samples.size and not any zero in campaign.zeros {
    run.samples[at].time < zero.time <= run.samples[stretch.start].time
  }
}

// Keeps the stretches, which are in order of time, that had the point's approach.
pub fn keep_approached(campaign: Campaign, point: Point, found: [Stretch]) -> List<Stretch> {
  proved require are_in_order(found)
  proved require every stretch in found { is_steady(campaign, point, stretch) }
  claim are_in_order(result)
  claim every stretch: Stretch {
    result.has(stretch) == (found.has(stretch) and serves(campaign, point, stretch))
  }

  claim if point.approach is none { result == found }

  approach = point.approach else return found
  var kept = List<Stretch>(), direction: Direction? = none
  for at, stretch in found {
    invariant at == 0 or is_direction(campaign, point, approach.channel, found[at - 1], direction)

    earliest = start_of_flow(campaign, stretch)
    if at > 0 and found[at - 1].run == stretch.run and earliest <= found[at - 1].start {
      // Gusts can split a long run into thousands of stretches, so each looks back only as far as
      // the one before it, whose direction is known.
      since = look_back(campaign, point, approach.channel, stretch, found[at - 1].start)
      prove if since is none {
        is_direction(campaign, point, approach.channel, stretch, direction)
      } by {
        direction_lasts(campaign, point, approach.channel, found[at - 1], stretch)
      }

      if since is some(location) { direction = location.direction }
    } else {
      direction = look_back(campaign, point, approach.channel, stretch, earliest)?.direction
    }

    // Either way, it's what looking back over the whole run would find.
    prove is_direction(campaign, point, approach.channel, stretch, direction)
    if direction == approach.direction { kept.push(stretch) }
  }

  kept
}

// Finds the first channel that two stretches approached from opposite sides, and returns the
// approach that `stretch` had on it.
pub fn find_opposite(
  campaign: Campaign,
  point: Point,
  stretch: Stretch,
  other: Stretch,
) -> Approach? {
  claim if result is some(approach) {
    was_reached(campaign, point, approach.channel, stretch, approach.direction)
      and was_reached(campaign, point, approach.channel, other, approach.direction.opposite())
  }

  // A channel that never moved is ruled out sooner by the stretch that's nearer its run's start.
  is_nearer = stretch.start <= other.start
  (nearer, further) = if is_nearer { (stretch, other) } else { (other, stretch) }
  for channel, target in point.targets {
    if target is none { continue }
    near = direction_of(campaign, point, channel, nearer) else continue
    far = direction_of(campaign, point, channel, further) else continue
    if near != far {
      return Approach { channel, direction: if is_nearer { near } else { far } }
    }
  }

  none
}

// How a channel reached the point's target before a stretch, or none if the samples don't show it.
fn direction_of(campaign: Campaign, point: Point, channel: Size, stretch: Stretch) -> Direction? {
  claim is_direction(campaign, point, channel, stretch, result)

  look_back(campaign, point, channel, stretch, start_of_flow(campaign, stretch))?.direction
}

// Stopping the wind resets the flow. Returns the first sample of the stretch's run that isn't timed
// before the latest zero.
fn start_of_flow(campaign: Campaign, stretch: Stretch) -> Size {
  claim every at: Size {
    is_in_flow(campaign, stretch, at) == (result <= at <= stretch.start)
  }

  samples = campaign.runs[stretch.run].samples
  start_time = samples[stretch.start].time
  next = campaign.zeros.partition_point(zero => zero.time <= start_time)
  if next == 0 { return 0 }
  samples.partition_point(sample => sample.time < campaign.zeros[next - 1].time)
}

// Looks between `earliest` and the stretch for the latest samples that were a lead-in or made the
// channel blind, and returns its location in them.
//
// Each candidate is tried from its far end, since none can reach past the sample that spoils it.
// So a channel that stays on target is passed over in strides of the required number.
fn look_back(
  campaign: Campaign,
  point: Point,
  channel: Size,
  stretch: Stretch,
  earliest: Size,
) -> Location? {
  require stretch.end <= campaign.runs[stretch.run].samples.size
  claim if result is some(location) {
    any start: Size {
      start >= earliest
        and has_no_lead_in(campaign, point, channel, stretch, start + 1)
        and is_never_blind(campaign, channel, stretch, start + 1)
        and if location.direction is some(direction) {
          is_lead_in(campaign, point, channel, stretch, start, direction)
        } else {
          is_blind(campaign, channel, stretch, start)
        }
    }
  } else {
    has_no_lead_in(campaign, point, channel, stretch, earliest)
      and is_never_blind(campaign, channel, stretch, earliest)
  }

  samples = campaign.runs[stretch.run].samples
  required = campaign.criteria.required_samples
  value = point.targets[channel] else panic("a campaign has approaches only on set channels")
  target = Target { channel, value }
  var end = stretch.start
  while end - earliest >= required {
    invariant end <= stretch.start
      and has_no_lead_in(campaign, point, channel, stretch, end - required + 1)
      and is_never_blind(campaign, channel, stretch, end - required + 1)

    start = end - required
    location = locate(samples[start], target, campaign.channels)
    var at = start
    while location != :on_target
        and at < end
        and locate(samples[at], target, campaign.channels) == location {
      at += 1
    }

    if at == end { return location }
    end = at
  }

  none
}
