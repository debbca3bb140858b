// Checks the wind-off zeros on either side of a stretch.
import ./campaign { Campaign }
import ./inputs { Channel, Reading, Zero }
import ./stretches { Stretch }

// Zeros and channels are given by their positions in the campaign.
pub type Check = held(before: Size) | failed(Fault)

pub type Fault =
  | no_zero_before
  | no_zero_after
  | zero_inside(zero: Size)  // The wind can't be on and off at once, so a clock is wrong.
  | unread(zero: Size, channel: Size)
  | drifted(before: Size, channel: Size)

// A stretch whose zeros held: the one at `zero_before`, and the next.
pub data Measurement { stretch: Stretch, zero_before: Size }

// The zero at `before` and the next one enclose the stretch, suit its configuration, and agree.
pub spec fn hold_around(campaign: Campaign, stretch: Stretch, before: Int) -> Bool {
  zeros = campaign.zeros
  if before < 0 or before + 1 >= zeros.size or stretch.run >= campaign.runs.size { return false }
  run = campaign.runs[stretch.run]
  stretch.end <= run.samples.size
    and zeros[before].time <= run.samples[stretch.start].time < zeros[before + 1].time
    and run.samples[stretch.end - 1].time <= zeros[before + 1].time
    and (zeros[before].configuration else run.configuration) == run.configuration
    and (zeros[before + 1].configuration else run.configuration) == run.configuration
    and every at, channel in campaign.channels {
      is_stable(zeros[before], zeros[before + 1], at, channel)
    }
}

spec fn is_stable(before: Zero, after: Zero, at: Int, channel: Channel) -> Bool {
  if channel.drift_limit is some(limit) {
    before.readings.get(at) is some(some(a))
      and after.readings.get(at) is some(some(b))
      and can_show_drift(a, channel)
      and can_show_drift(b, channel)
      and max(a, b) - min(a, b) <= limit
  }
}

spec fn can_show_drift(reading: Reading, channel: Channel) -> Bool {
  if reading == 0 { channel.low <= 0 <= channel.high } else { channel.low < reading < channel.high }
}

// One of the measurement's zeros was read with an instrument on its stop, which could hide a drift.
pub spec fn has_saturated_zero(campaign: Campaign, measurement: Measurement) -> Bool {
  any which in measurement.zero_before..=measurement.zero_before + 1 {
    campaign.zeros.get(which) is some(zero) and any at, channel in campaign.channels {
      channel.drift_limit is not none
        and zero.readings.get(at) is some(some(reading))
        and reading != 0
        and (reading == channel.low or reading == channel.high)
    }
  }
}

// Some sample of the stretch lies between two neighboring zeros that drifted too far.
pub spec fn is_touched_by_drift(campaign: Campaign, stretch: Stretch) -> Bool {
  zeros = campaign.zeros
  run = campaign.runs.get(stretch.run) else return false
  any next in 1..zeros.size {
    has_drifted(zeros[next - 1], zeros[next], campaign.channels)
      and any at in stretch.start..min(stretch.end, run.samples.size) {
        zeros[next - 1].time < run.samples[at].time < zeros[next].time
      }
  }
}

spec fn has_drifted(before: Zero, after: Zero, channels: [Channel]) -> Bool {
  any at, channel in channels {
    channel.drift_limit is some(limit)
      and before.readings.get(at) is some(some(a))
      and after.readings.get(at) is some(some(b))
      and (a - b > limit or b - a > limit)
  }
}

pub fn check(campaign: Campaign, stretch: Stretch) -> Check {
  claim if result is :held(before) { hold_around(campaign, stretch, before) }
  claim if result is :held(_) { not is_touched_by_drift(campaign, stretch) }
  claim every before: Size {
    if hold_around(campaign, stretch, before) { result == :held(before) }
  }

  zeros = campaign.zeros
  run = campaign.runs[stretch.run]
  start_time = run.samples[stretch.start].time
  end_time = run.samples[stretch.end - 1].time

  after = zeros.partition_point(zero => zero.time <= start_time)
  if after == 0 or not suits(zeros[after - 1], run.configuration) {
    return :failed(:no_zero_before)
  }

  if after == zeros.size or not suits(zeros[after], run.configuration) {
    return :failed(:no_zero_after)
  }

  if zeros[after].time < end_time { return :failed(:zero_inside(after)) }

  before = after - 1
  for at, channel in campaign.channels {
    limit = channel.drift_limit else continue
    first = reading_of(zeros[before], at, channel) else return :failed(:unread(before, at))
    second = reading_of(zeros[after], at, channel) else return :failed(:unread(after, at))
    if (second - first).abs() > limit { return :failed(:drifted(before, at)) }
  }

  :held(before)
}

// A change to the model changes its weight on the balance, so its old zeros say nothing of drift.
fn suits(zero: Zero, configuration: Str) -> Bool {
  if zero.configuration is some(own) { own == configuration } else { true }
}

// A saturated instrument shows no drift. But unlike a sample, a zero may be at an end of the range
// that's 0, since an instrument may rest there with the wind off.
fn reading_of(zero: Zero, at: Size, channel: Channel) -> Reading? {
  reading = try zero.readings[at]
  is_saturated = reading != 0 and (reading == channel.low or reading == channel.high)
  if channel.low <= reading <= channel.high and not is_saturated { reading } else { none }
}
