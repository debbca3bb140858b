// Compares a point's measurements with each other, whether they're from one visit or several.
import ./campaign { Campaign }
import ./inputs { Point, Quantity, Reading, allowed_units }
import ./zeros { Measurement }

// The two measurements that are furthest apart on a channel, and by how much.
pub data Disagreement {
  channel: Size,
  lowest: Measurement,
  highest: Measurement,
  difference: Quantity,
  limit: Quantity,  // The one that the point was judged by, with its slack.
}

pub spec fn all_agree(campaign: Campaign, point: Point, measurements: [Measurement]) -> Bool {
  every at in 0..campaign.channels.size { agree_on(campaign, point, measurements, at) }
}

pub spec fn agree(campaign: Campaign, point: Point, a: Measurement, b: Measurement) -> Bool {
  every at, channel in campaign.channels {
    if channel.repeat_limit is some(limit) {
      allowed = allowed_units(point, channel, limit)
      -allowed <= level_units(campaign, a, at) - level_units(campaign, b, at) <= allowed
    }
  }
}

// The limit is the one that the point is judged by, and the difference is above it.
pub spec fn has_its_limit(campaign: Campaign, point: Point, found: Disagreement) -> Bool {
  campaign.channels.get(found.channel) is some(channel)
    and channel.repeat_limit is some(limit)
    and found.limit.units == allowed_units(point, channel, limit)
    and found.difference > found.limit
}

spec fn agree_on(campaign: Campaign, point: Point, measurements: [Measurement], at: Size) -> Bool {
  if campaign.channels.get(at) is some(channel) and channel.repeat_limit is some(limit) {
    every a in measurements {
      every b in measurements {
        level_units(campaign, a, at) - level_units(campaign, b, at)
          <= allowed_units(point, channel, limit)
      }
    }
  }
}

// The mean reading less the mean of the two zeros, to the nearest unit of the last decimal place.
spec fn level_units(campaign: Campaign, measurement: Measurement, at: Size) -> Int {
  stretch = measurement.stretch
  run = campaign.runs.get(stretch.run) else return 0
  if stretch.end > run.samples.size { return 0 }
  total = run.samples[stretch.start..stretch.end].sum(sample => units_at(sample.readings, at))
  count = stretch.end - stretch.start
  both_zeros = zero_units(campaign, measurement.zero_before, at)
    + zero_units(campaign, measurement.zero_before + 1, at)
  (2 * total - count * both_zeros + count).floor_div(2 * count)
}

spec fn zero_units(campaign: Campaign, zero: Int, at: Size) -> Int {
  if campaign.channels.get(at)?.drift_limit is none { return 0 }
  if campaign.zeros.get(zero) is some(found) { units_at(found.readings, at) } else { 0 }
}

spec fn units_at(readings: [Reading?], at: Size) -> Int {
  if readings.get(at) is some(some(reading)) { reading.units } else { 0 }
}

// Returns the first channel's disagreement, or none if every pair agrees on every channel.
pub fn find_disagreement(
  campaign: Campaign,
  point: Point,
  measurements: [Measurement],
) -> Disagreement? {
  claim (result is none) == all_agree(campaign, point, measurements)
  claim if result is some(found) { has_its_limit(campaign, point, found) }

  if measurements.size < 2 { return none }
  for at in 0..campaign.channels.size {
    if disagreement_on(campaign, point, measurements, at) is some(found) { return found }
  }

  none
}

fn disagreement_on(
  campaign: Campaign,
  point: Point,
  measurements: [Measurement],
  at: Size,
) -> Disagreement? {
  claim (result is none) == agree_on(campaign, point, measurements, at)

  limit = try campaign.channels[at].repeat_limit
  slack = point.slack_on(campaign.channels[at])
  levels = measurements.map(measurement => level(campaign, measurement, at))
  lowest = try levels.find_min_by(it => it)
  highest = try levels.find_max_by(it => it)
  difference = levels[highest] - levels[lowest]

  // With slack, a limit can be more than a Quantity holds, though not if a difference exceeds it.
  if difference.units <= i128(limit.units) * slack { return none }
  Disagreement {
    channel: at,
    lowest: measurements[lowest],
    highest: measurements[highest],
    difference,
    limit: limit * slack,
  }
}

// What a channel measured: its mean over the stretch, less the mean of the zeros on either side if
// it has a drift limit. So a zero that moved between two runs doesn't make them disagree.
pub fn level(campaign: Campaign, measurement: Measurement, at: Size) -> Quantity {
  claim result.units == level_units(campaign, measurement, at)

  samples = measurement.stretch.samples(campaign)
  var total: i128 = 0
  for done, sample in samples {
    invariant total == samples[..done].sum(earlier => units_at(earlier.readings, at))

    total += known(sample.readings[at]).units
  }

  var both_zeros = 0
  if campaign.channels[at].drift_limit is not none {
    both_zeros = known(campaign.zeros[measurement.zero_before].readings[at]).units
      + known(campaign.zeros[measurement.zero_before + 1].readings[at]).units
  }

  count = i128(samples.size)
  Quantity.units(Int((2 * total - count * both_zeros + count).floor_div(2 * count)))
}

fn known(reading: Reading?) -> Reading {
  reading else panic("a measurement's samples and zeros have their readings")
}
