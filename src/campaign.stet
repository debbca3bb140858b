// A campaign is all the inputs together, once they're known to fit each other.
import ./inputs { Channel, Criteria, Plan, Point, Run, Sample, Time, Zero, reserved_names, seconds }

pub type Campaign {
  pub readonly criteria: Criteria,
  pub readonly channels: List<Channel>,
  pub readonly plan: List<Point>,
  pub readonly unused_columns: List<Text>,  // The plan's.
  pub readonly runs: List<Run>,
  pub readonly zeros: List<Zero>,
}
  claim every channel in @channels { has_its_own_column(channel) }
  claim is_timeline(@runs)
  claim every later in 0..@zeros.size {
    every earlier in 0..later { @zeros[earlier].time < @zeros[later].time }
  }

// No file has a column of the channel's name that means something else.
spec fn has_its_own_column(channel: Channel) -> Bool {
  channel.name is not "point" | "configuration" | "ignore_runs" | "approach" | "slack" | "run"
    | "time"
}

// Time rises through each run and from one run to the next, so no sample is there twice, and
// neighbors in a run had no sample between them. No run is left in pieces, to cut a stretch short.
pub spec fn is_timeline(runs: [Run]) -> Bool {
  (every run in runs { run.samples.size > 0 and times_rise(run.samples) })
    and (every later in 0..runs.size {
      every earlier in 0..later { ends_before(runs[earlier], runs[later]) }
    })
    and every at in 1..runs.size { not are_one_run(runs[at - 1], runs[at]) }
}

spec fn ends_before(earlier: Run, later: Run) -> Bool {
  earlier.samples.last() is some(end)
    and later.samples.first() is some(start)
    and end.time < start.time
}

spec fn are_one_run(a: Run, b: Run) -> Bool {
  a.name == b.name and a.configuration == b.configuration
}

pub spec fn times_rise(samples: [Sample]) -> Bool {
  every later in 0..samples.size {
    every earlier in 0..later { samples[earlier].time < samples[later].time }
  }
}

// Each sample of `runs` is in one of `others` that has the same name and configuration.
pub spec fn all_found_in(runs: [Run], others: [Run]) -> Bool {
  every run in runs {
    every sample in run.samples {
      any other in others { are_one_run(other, run) and other.samples.has(sample) }
    }
  }
}

// The inputs that NOTES.md doesn't list as refused.
pub spec fn fit_together(channels: [Channel], plan: [Point], runs: [Run], zeros: [Zero]) -> Bool {
  are_sound_channels(channels)
    and is_sound_plan(plan, channels)
    and (every run in runs { is_sound_run(run, channels) })
    and never_overlap(runs)
    and are_sound_zeros(zeros, channels)
}

spec fn are_sound_channels(channels: [Channel]) -> Bool {
  (any channel in channels { channel.role == :set })
    and (every channel in channels { has_its_own_column(channel) and channel.low < channel.high })
    and every j in 0..channels.size {
      every i in 0..j { channels[i].name != channels[j].name }
    }
}

spec fn is_sound_plan(plan: [Point], channels: [Channel]) -> Bool {
  plan.size > 0
    and (every point in plan { has_its_targets(point, channels) })
    and (every point in plan { has_sound_approach(point, channels) })
    and every j in 0..plan.size {
      every i in 0..j { plan[i].name != plan[j].name }
    }
}

spec fn has_its_targets(point: Point, channels: [Channel]) -> Bool {
  point.targets.size == channels.size
    and every at, channel in channels { (point.targets[at] is not none) == (channel.role == :set) }
}

spec fn has_sound_approach(point: Point, channels: [Channel]) -> Bool {
  if point.approach is some(approach) { channels.get(approach.channel)?.role == :set }
}

spec fn is_sound_run(run: Run, channels: [Channel]) -> Bool {
  run.samples.size > 0
    and times_rise(run.samples)
    and every sample in run.samples { sample.readings.size == channels.size }
}

spec fn never_overlap(runs: [Run]) -> Bool {
  every j in 0..runs.size {
    every i in 0..j {
      ends_before(runs[i], runs[j]) or ends_before(runs[j], runs[i])
    }
  }
}

spec fn are_sound_zeros(zeros: [Zero], channels: [Channel]) -> Bool {
  (every zero in zeros { zero.readings.size == channels.size }) and every j in 0..zeros.size {
    every i in 0..j { zeros[i].time != zeros[j].time }
  }
}

pub type Problem =
  | no_set_channel
  | duplicate_channel(channel: Text)
  | reserved_name(channel: Text)
  | empty_range(channel: Text)
  | empty_plan
  | duplicate_point(point: Text)
  | wrong_targets(point: Text)
  | approach_not_set(point: Text)
  | empty_run(run: Text)
  | wrong_reading_count(time: Time)
  | sample_out_of_order(run: Text, time: Time)
  | overlapping_runs(first: Text, second: Text)
  | duplicate_zero(time: Time)

Problem is Shown {
  fn text(self) -> Text {
    match self {
      :no_set_channel => "no channel has the role set, so nothing tells one point from another"
      :duplicate_channel(channel) => "two channels are named {channel}"
      :reserved_name(channel) =>
        "a channel can't be named {channel}, which is the name of another column"
      :empty_range(channel) => "channel {channel}: low has to be below high"
      :empty_plan => "the plan has no points"
      :duplicate_point(point) => "two points are named {point}"
      :wrong_targets(point) => "point {point} needs a target for each set channel, and no other"
      :approach_not_set(point) => "point {point} can only have an approach on a set channel"
      :empty_run(run) => "run {run} has no samples"
      :wrong_reading_count(time) => "the readings at {seconds(time)} don't match the channels"
      :sample_out_of_order(run, time) =>
        "run {run}: the sample at {seconds(time)} isn't later than the one before it"
      :overlapping_runs(first, second) =>
        "runs {first} and {second} overlap in time; all runs and zeros have to share one clock"
      :duplicate_zero(time) => "two zeros were read at {seconds(time)}"
    }
  }
}

// Runs and zeros may come in any order, and the campaign has them in order of time.
pub fn Campaign.new(
  criteria: Criteria,
  take channels: List<Channel>,
  take plan: Plan,
  take runs: List<Run>,
  take zeros: List<Zero>,
) -> Campaign fails Problem {
  claim succeeds == fit_together(old channels, old plan.points, old runs, old zeros)
  claim if succeeds {
    result.criteria == criteria
      and result.channels == old channels
      and result.plan == old plan.points
      and result.unused_columns == old plan.unused_columns
  }

  // No zero is lost, changed or made up. A lost one could hide a drift.
  claim if succeeds { is_permutation(result.zeros, old zeros) }

  // Joining runs loses no sample, and never moves one to another run or configuration.
  claim if succeeds {
    all_found_in(result.runs, old runs) and all_found_in(old runs, result.runs)
  }

  check_channels(channels)
  check_plan(plan.points, channels)
  for run in runs { check_run(run, channels) }
  zeros.sort_by(zero => zero.time)
  check_zeros(zeros, channels)
  Campaign {
    criteria,
    channels,
    plan: take plan.points,
    unused_columns: take plan.unused_columns,
    runs: into_timeline(runs),
    zeros,
  }
}

fn check_channels(channels: [Channel]) fails Problem {
  claim succeeds == are_sound_channels(channels)

  if not channels.any(channel => channel.role == :set) { fail :no_set_channel }
  var names = Set<Text>()
  for channel in channels {
    if not names.add(channel.name) { fail :duplicate_channel(channel.name) }
    if reserved_names.has(channel.name) { fail :reserved_name(channel.name) }
    if channel.low >= channel.high { fail :empty_range(channel.name) }
  }
}

fn check_plan(plan: [Point], channels: [Channel]) fails Problem {
  claim succeeds == is_sound_plan(plan, channels)

  // With nothing planned, "nothing to repeat" would be a false comfort.
  if plan.is_empty() { fail :empty_plan }

  is_set = channels.map(channel => channel.role == :set)
  var names = Set<Text>()
  for point in plan {
    if not names.add(point.name) { fail :duplicate_point(point.name) }
    has_target = point.targets.map(target => target is not none)
    if has_target != is_set { fail :wrong_targets(point.name) }
    if point.approach is some(approach) and is_set.get(approach.channel) != true {
      fail :approach_not_set(point.name)
    }
  }
}

// A sample that was logged twice would count twice towards a stretch, so times have to rise.
fn check_run(run: Run, channels: [Channel]) fails Problem {
  claim succeeds == is_sound_run(run, channels)

  if run.samples.is_empty() { fail :empty_run(run.name) }
  for at, sample in run.samples {
    if sample.readings.size != channels.size { fail :wrong_reading_count(sample.time) }
    if at > 0 and sample.time <= run.samples[at - 1].time {
      fail :sample_out_of_order(run.name, sample.time)
    }
  }
}

fn check_zeros(zeros: [Zero], channels: [Channel]) fails Problem {
  proved require every later in 0..zeros.size {
    every earlier in 0..later { zeros[earlier].time <= zeros[later].time }
  }

  claim succeeds == are_sound_zeros(zeros, channels)

  for at, zero in zeros {
    if zero.readings.size != channels.size { fail :wrong_reading_count(zero.time) }
    if at > 0 and zero.time <= zeros[at - 1].time { fail :duplicate_zero(zero.time) }
  }
}

// Puts runs in order of time, and joins the pieces of one that a logger split over several files.
fn into_timeline(take runs: List<Run>) -> List<Run> fails Problem {
  proved require every run in runs { run.samples.size > 0 and times_rise(run.samples) }
  claim succeeds == never_overlap(old runs)
  claim if succeeds { is_timeline(result) }
  claim if succeeds {
    all_found_in(result, old runs) and all_found_in(old runs, result)
  }

  runs.sort_by(run => run.samples[0].time)
  spec sorted = runs

  var timeline = List<Run>()
  for at, run in take runs {
    invariant is_timeline(timeline)
    invariant every j in 0..at {
      every i in 0..j { ends_before(sorted[i], sorted[j]) }
    }

    invariant all_found_in(timeline, sorted[..at]) and all_found_in(sorted[..at], timeline)

    if edit timeline.last() is some(previous) {
      if run.samples[0].time <= previous.samples[previous.samples.size - 1].time {
        fail :overlapping_runs(previous.name, run.name)
      }

      if run.name == previous.name and run.configuration == previous.configuration {
        previous.samples.append(take run.samples)
        continue
      }
    }

    timeline.push(run)
  }

  timeline
}
