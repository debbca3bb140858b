// Works out where a set channel is, compared with its target.
//
// The questions here differ in which readings they believe. None believes a blank one.
//
//                                 At an end of the range   Beyond the range
//   is_strictly_in_range          no                       no
//   locate, is_seen_off_target    yes                      no
//   is_on_target_ignoring_range   yes                      yes
//
// So a sample that isn't seen off target needn't be on target. Zeros have a rule of their own, in
// zeros.stet.
import ./inputs { Channel, Direction, Point, Reading, Sample }

// One of a point's targets, with its channel's position.
pub data Target { channel: Size, value: Reading }

pub spec fn are_targets_of(targets: [Target], point: Point, channels: [Channel]) -> Bool {
  (every target in targets {
    target.channel < channels.size and point.targets.get(target.channel) == some(some(target.value))
  })
    and every channel in 0..channels.size {
      if point.targets.get(channel) is some(some(value)) { targets.has(Target { channel, value }) }
    }
}

// Leaves out the measured channels, of which a model with pressure taps has hundreds.
pub fn targets_of(point: Point, channels: [Channel]) -> List<Target> {
  claim are_targets_of(result, point, channels)

  var targets = List<Target>()
  for channel in 0..channels.size {
    if point.targets[channel] is some(value) { targets.push(Target { channel, value }) }
  }

  targets
}

// This and the next two are for claims, and share no code with the functions below them.
pub spec fn is_on_side(
  sample: Sample,
  point: Point,
  channels: [Channel],
  at: Size,
  direction: Direction,
) -> Bool {
  channels.get(at) is some(channel)
    and point.targets.get(at) is some(some(target))
    and sample.readings.get(at) is some(some(reading))
    and channel.low <= reading <= channel.high
    and match direction {
      :rising => reading < target - channel.tolerance
      :falling => reading > target + channel.tolerance
    }
}

pub spec fn is_unseen(sample: Sample, channels: [Channel], at: Size) -> Bool {
  channels.get(at) is some(channel)
    and if sample.readings.get(at) is some(some(reading)) {
      reading < channel.low or reading > channel.high
    }
}

// Only a reading that the instrument can give shows where the tunnel was.
pub spec fn is_off_target(sample: Sample, point: Point, channels: [Channel]) -> Bool {
  any at, channel in channels {
    point.targets.get(at) is some(some(target))
      and sample.readings.get(at) is some(some(reading))
      and channel.low <= reading <= channel.high
      and (reading < target - channel.tolerance or reading > target + channel.tolerance)
  }
}

// A saturated instrument reads the very end of its range, and looks perfectly steady there.
pub fn is_strictly_in_range(reading: Reading?, channel: Channel) -> Bool {
  reading is some(value) and channel.low < value < channel.high
}

// Where a set channel was, and which way leads from there to its target.
pub table Location | direction: Direction? {
  below            | :rising
  above            | :falling
  on_target        | none
  unseen           | none
}

// A blank reading doesn't show where a channel was, and nor does one beyond the range, such as a
// logger's -9999. One at the very end does, as a speed of 0 is with the wind off.
pub fn locate(sample: Sample, target: Target, channels: [Channel]) -> Location {
  claim (result == :unseen) == is_unseen(sample, channels, target.channel)
  claim every point: Point {
    if point.targets.get(target.channel) == some(some(target.value)) {
      (result == :below) == is_on_side(sample, point, channels, target.channel, :rising)
        and (result == :above) == is_on_side(sample, point, channels, target.channel, :falling)
    }
  }

  channel = channels[target.channel]
  reading = sample.readings[target.channel] else return :unseen
  if reading < channel.low or reading > channel.high { return :unseen }
  if target.is_met_by(reading, channel) { return :on_target }
  if reading < target.value { :below } else { :above }
}

pub fn is_seen_off_target(sample: Sample, targets: [Target], channels: [Channel]) -> Bool {
  claim every point: Point {
    if are_targets_of(targets, point, channels) { result == is_off_target(sample, point, channels) }
  }

  targets.any(target => locate(sample, target, channels) is :below | :above)
}

// This tells a tunnel that never reached a point from one that did, with a set channel out of range
// there.
pub fn is_on_target_ignoring_range(sample: Sample, targets: [Target], channels: [Channel]) -> Bool {
  targets.all(target => {
    sample.readings[target.channel] is some(reading)
      and target.is_met_by(reading, channels[target.channel])
  })
}

fn Target.is_met_by(self, reading: Reading, channel: Channel) -> Bool {
  (reading - @value).abs() <= channel.tolerance
}
