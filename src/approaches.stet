// Finds which side a channel came from to reach a stretch. Near the stall, a wing gives one lift on
// the way up and another on the way down.
import ./campaign { Campaign }
import ./inputs { Approach, Channel, Direction, Point, Sample }
import ./stretches { Stretch, is_on_target }

// Keeps the stretches, which are in order of time, that had the point's approach.
pub fn keep_approached(campaign: Campaign, point: Point, found: [Stretch]) -> List<Stretch> {
  approach = point.approach else return found
  var kept = List<Stretch>(), direction: Direction? = none
  for at, stretch in found {
    earliest = start_of_flow(campaign, stretch)
    if at > 0 and found[at - 1].run == stretch.run and earliest <= found[at - 1].start {
      // Gusts can split a long run into thousands of stretches, so each looks back only as far as
      // the one before it, whose direction is known.
      direction =
        look_back(campaign, point, approach.channel, stretch, found[at - 1].start) else direction
    } else {
      direction = look_back(campaign, point, approach.channel, stretch, earliest)
    }

    if direction == approach.direction { kept.push(stretch) }
  }

  kept
}

// Finds the first channel that two stretches approached from opposite sides, and returns the
// approach that `stretch` had on it.
pub fn find_opposite(
  campaign: Campaign,
  point: Point,
  stretch: Stretch,
  other: Stretch,
) -> Approach? {
  for channel, target in point.targets {
    if target is none { continue }
    direction = direction_of(campaign, point, channel, stretch) else continue
    other_direction = direction_of(campaign, point, channel, other) else continue
    if direction != other_direction { return Approach { channel, direction } }
  }

  none
}

// How a channel reached the point's target before a stretch, or none if the samples don't show it.
fn direction_of(campaign: Campaign, point: Point, channel: Size, stretch: Stretch) -> Direction? {
  look_back(campaign, point, channel, stretch, start_of_flow(campaign, stretch))
}

// Stopping the wind resets the flow. Returns the first sample of the stretch's run that isn't timed
// before the latest zero.
fn start_of_flow(campaign: Campaign, stretch: Stretch) -> Size {
  samples = campaign.runs[stretch.run].samples
  start_time = samples[stretch.start].time
  next = campaign.zeros.partition_point(zero => zero.time <= start_time)
  if next == 0 { return 0 }
  samples.partition_point(sample => sample.time < campaign.zeros[next - 1].time)
}

// A lead-in is the required number of samples in a row, all off target on one side. Returns the
// direction of the latest one between `earliest` and the stretch.
//
// Each place is tried from its far end, since no lead-in can reach past the sample that spoils it.
// So a channel that stays on target is passed over in strides of the required number.
fn look_back(
  campaign: Campaign,
  point: Point,
  channel: Size,
  stretch: Stretch,
  earliest: Size,
) -> Direction? {
  samples = campaign.runs[stretch.run].samples
  var end = stretch.start
  while end - earliest >= campaign.criteria.required_samples {
    start = end - campaign.criteria.required_samples
    direction = way_to_target(samples[start], point, campaign.channels, channel)
    var at = start
    while direction is not none
        and at < end
        and way_to_target(samples[at], point, campaign.channels, channel) == direction {
      at += 1
    }

    if at == end { return direction }
    end = at
  }

  none
}

// Which way a channel would have to go from this sample. A reading that's on target, blank or
// beyond the range is on neither side.
fn way_to_target(sample: Sample, point: Point, channels: [Channel], at: Size) -> Direction? {
  channel = channels[at]
  target = try point.targets[at]
  reading = try sample.readings[at]
  if reading < channel.low or reading > channel.high { return none }
  if is_on_target(reading, target, channel) { return none }
  if reading < target { :rising } else { :falling }
}
