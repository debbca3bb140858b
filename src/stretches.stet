// Finds the steady stretches at a planned point.
//
// A spell is an unbroken series of samples that are each usable: on the point's targets, with every
// instrument reading strictly inside its range. Any gust, lost reading or long gap in time ends it.
// Each spell gives one stretch, its longest settled part.
import ./campaign { Campaign }
import ./inputs { Channel, Point, Sample, allowed_units }
import ./settling
import ./targets { Target, is_on_target_ignoring_range, is_strictly_in_range, locate, targets_of }

// The samples from `start` up to but not including `end`, in one of a campaign's runs.
pub data Stretch { run: Size, start: Size, end: Size } where start < end

pub fn Stretch.size(self) -> Int { @end - @start }

pub fn Stretch.samples(self, campaign: Campaign) -> [Sample] {
  campaign.runs[@run].samples[@start..@end]
}

// What SPEC.md asks of a stretch, apart from its length. It shares no code with the search.
pub spec fn is_steady(campaign: Campaign, point: Point, stretch: Stretch) -> Bool {
  stretch.run < campaign.runs.size
    and campaign.runs[stretch.run].configuration == point.configuration
    and not point.ignored_runs.has(campaign.runs[stretch.run].name)
    and holds_steady(
      campaign,
      point,
      campaign.runs[stretch.run].samples,
      stretch.start,
      stretch.end,
    )
}

spec fn holds_steady(
  campaign: Campaign,
  point: Point,
  samples: [Sample],
  start: Int,
  end: Int,
) -> Bool {
  0 <= start < end <= samples.size
    and is_unbroken_spell(campaign, point, samples, start, end)
    and are_all_settled(point, samples, start, end, campaign.channels)
}

spec fn is_unbroken_spell(
  campaign: Campaign,
  point: Point,
  samples: [Sample],
  start: Int,
  end: Int,
) -> Bool {
  (every at in start..end { is_in_tolerance(samples[at], point, campaign.channels) })
    and every at in start + 1..end {
      samples[at].time - samples[at - 1].time <= campaign.criteria.max_gap
    }
}

spec fn is_in_tolerance(sample: Sample, point: Point, channels: [Channel]) -> Bool {
  every at, channel in channels {
    sample.readings.get(at) is some(some(reading))
      and channel.low < reading < channel.high
      and if point.targets.get(at) is some(some(target)) {
        target - channel.tolerance <= reading <= target + channel.tolerance
      }
  }
}

spec fn are_all_settled(
  point: Point,
  samples: [Sample],
  start: Int,
  end: Int,
  channels: [Channel],
) -> Bool {
  every at in 0..channels.size { has_settled(point, samples, start, end, at, channels[at]) }
}

spec fn has_settled(
  point: Point,
  samples: [Sample],
  start: Int,
  end: Int,
  at: Int,
  channel: Channel,
) -> Bool {
  every i in start..end {
    every j in start..end {
      if samples[i].readings.get(at) is some(some(a))
          and samples[j].readings.get(at) is some(some(b)) {
        a.units - b.units <= 2 * allowed_units(point, channel, channel.tolerance)
      }
    }
  }
}

// The one stretch that a spell gives: its longest that's steady, and of those the latest.
pub spec fn is_best(campaign: Campaign, point: Point, stretch: Stretch) -> Bool {
  is_steady(campaign, point, stretch) and every other: Stretch {
    if is_steady(campaign, point, other) and share_a_spell(campaign, point, stretch, other) {
      is_as_good(stretch, other.start, other.end)
    }
  }
}

spec fn stands_for(campaign: Campaign, point: Point, stretch: Stretch, other: Stretch) -> Bool {
  share_a_spell(campaign, point, stretch, other) and is_as_good(stretch, other.start, other.end)
}

spec fn share_a_spell(campaign: Campaign, point: Point, a: Stretch, b: Stretch) -> Bool {
  run = campaign.runs.get(a.run) else return false
  a.run == b.run
    and max(a.end, b.end) <= run.samples.size
    and is_unbroken_spell(campaign, point, run.samples, min(a.start, b.start), max(a.end, b.end))
}

spec fn is_as_good(stretch: Stretch, start: Int, end: Int) -> Bool {
  stretch.end - stretch.start > end - start
    or stretch.end - stretch.start == end - start and stretch.start >= start
}

// In order of time, with no sample in two of them.
pub spec fn are_in_order(found: [Stretch]) -> Bool {
  every j in 0..found.size {
    every i in 0..j { comes_before(found[i], found[j]) }
  }
}

pub spec fn comes_before(a: Stretch, b: Stretch) -> Bool {
  a.run < b.run or a.run == b.run and a.end <= b.start
}

// Returns the stretch of each of the point's spells, however short, in order of time.
pub fn find(campaign: Campaign, point: Point) -> List<Stretch> {
  claim every stretch in result { is_best(campaign, point, stretch) }
  claim every stretch: Stretch {
    if is_best(campaign, point, stretch) { result.has(stretch) }
  }

  claim are_in_order(result)

  // No steady stretch is overlooked: its spell gives one that's at least as long.
  claim every other: Stretch {
    if is_steady(campaign, point, other) {
      any stretch in result { stands_for(campaign, point, stretch, other) }
    }
  }

  var found = List<Stretch>()
  for at, run in campaign.runs {
    invariant every stretch in found { stretch.run < at and is_best(campaign, point, stretch) }
    invariant every other: Stretch {
      if other.run < at and is_steady(campaign, point, other) {
        any stretch in found { stands_for(campaign, point, stretch, other) }
      }
    }

    if point.draws_on(run) { found.append(find_in_run(campaign, point, at)) }
  }

  found
}

fn find_in_run(campaign: Campaign, point: Point, run: Size) -> List<Stretch> {
  require run < campaign.runs.size
  proved require point.draws_on(campaign.runs[run])
  claim every stretch in result { stretch.run == run and is_best(campaign, point, stretch) }
  claim are_in_order(result)
  claim every other: Stretch {
    if other.run == run and is_steady(campaign, point, other) {
      any stretch in result { stands_for(campaign, point, stretch, other) }
    }
  }

  samples = campaign.runs[run].samples
  targets = targets_of(point, campaign.channels)
  var found = List<Stretch>(), start: Size = 0
  while start < samples.size {
    // No steady stretch crosses the end of a spell, so none is lost by going straight on from
    // there.
    invariant start == 0
      or start == samples.size
      or not is_unbroken_spell(campaign, point, samples, start - 1, start + 1)
    invariant every stretch in found {
      stretch.run == run and stretch.end <= start and is_best(campaign, point, stretch)
    }

    invariant every other: Stretch {
      if other.run == run and other.start < start and is_steady(campaign, point, other) {
        any stretch in found { stands_for(campaign, point, stretch, other) }
      }
    }

    // Nearly every sample is at some other point, which its targets alone are enough to show.
    if not is_on_target_ignoring_range(samples[start], targets, campaign.channels) {
      start += 1
      continue
    }

    end = end_of_spell(campaign, point, samples, start)
    if end == start {
      start += 1
    } else {
      found.push(longest_settled(point, samples, Stretch { run, start, end }, campaign.channels))
      start = end
    }
  }

  found
}

// Returns `start` itself if that sample isn't usable.
fn end_of_spell(campaign: Campaign, point: Point, samples: [Sample], start: Size) -> Size {
  require start < samples.size
  claim start <= result <= samples.size
  claim is_unbroken_spell(campaign, point, samples, start, result)
  claim result == samples.size
    or not is_in_tolerance(samples[result], point, campaign.channels)
    or result > start
      and samples[result].time - samples[result - 1].time > campaign.criteria.max_gap

  var end = start
  while end < samples.size and is_usable(samples[end], point, campaign.channels) {
    if end > start and samples[end].time - samples[end - 1].time > campaign.criteria.max_gap {
      break
    }

    end += 1
  }

  end
}

fn is_usable(sample: Sample, point: Point, channels: [Channel]) -> Bool {
  claim result == is_in_tolerance(sample, point, channels)

  for at, channel in channels {
    if not is_strictly_in_range(sample.readings[at], channel) { return false }
    value = point.targets[at] else continue
    if locate(sample, Target { channel: at, value }, channels) != :on_target { return false }
  }

  true
}

// Returns the longest part of a spell in which every channel is settled. Of two that tie, it takes
// the later, which has had longer to settle.
fn longest_settled(
  point: Point,
  samples: [Sample],
  spell: Stretch,
  channels: [Channel],
) -> Stretch {
  require spell.end <= samples.size
  claim result.run == spell.run and spell.start <= result.start and result.end <= spell.end
  claim are_all_settled(point, samples, result.start, result.end, channels)
  claim every from: Size, to: Size {
    if spell.start <= from < to <= spell.end
        and are_all_settled(point, samples, from, to, channels) {
      is_as_good(result, from, to)
    }
  }

  // For each sample, the earliest start that all the channels so far allow.
  var starts = List<Size>.filled(spell.size(), spell.start)
  for at, channel in channels {
    invariant starts.size == spell.size()
    invariant every k in 0..starts.size {
      is_earliest_start(point, samples, spell, starts[k], spell.start + k + 1, channels[..at])
    }

    own = channel_starts(point, samples, spell, at, channel)
    starts = List.filled_by(starts.size, k => max(starts[k], own[k]))
  }

  var best = Stretch { ..spell, end: spell.start + 1 }
  for k, start in starts {
    invariant every done in 0..k { is_as_good(best, starts[done], spell.start + done + 1) }

    candidate = Stretch { ..spell, start, end: spell.start + k + 1 }
    if candidate.size() >= best.size() { best = candidate }
  }

  best
}

spec fn is_earliest_start(
  point: Point,
  samples: [Sample],
  spell: Stretch,
  start: Int,
  end: Int,
  channels: [Channel],
) -> Bool {
  spell.start <= start < end
    and are_all_settled(point, samples, start, end, channels)
    and (start == spell.start or not are_all_settled(point, samples, start - 1, end, channels))
}

// For each sample of a spell, returns where one channel's longest settled window up to it starts.
fn channel_starts(
  point: Point,
  samples: [Sample],
  spell: Stretch,
  at: Size,
  channel: Channel,
) -> List<Size> {
  require spell.end <= samples.size
  claim result.size == spell.size()
  claim every k in 0..result.size {
    spell.start <= result[k] <= spell.start + k
      and has_settled(point, samples, result[k], spell.start + k + 1, at, channel)
  }

  claim every k in 0..result.size {
    result[k] == spell.start
      or not has_settled(point, samples, result[k] - 1, spell.start + k + 1, at, channel)
  }

  values = samples[spell.start..spell.end].map(sample => {
    sample.readings[at] else panic("a spell's samples have every reading")
  })

  settling.window_starts(values, channel.tolerance, point.slack_on(channel))
    .map(start => Size(spell.start + start))
}
