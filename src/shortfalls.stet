// Says why a point is missing, so that the rerun doesn't go the same way.
import ./campaign { Campaign }
import ./inputs { Approach, Channel, Point, Sample }
import ./stretches { Stretch }
import ./targets {
  Target, is_on_target_ignoring_range, is_seen_off_target, is_strictly_in_range, locate, targets_of,
}

// `unreadable` has the channels that were blank or out of range at some time on target, and the set
// channels that were blind while the tunnel may have been on target.
pub type Shortfall =
  | not_run
  | never_on_target(unreadable: List<Size>)
  | too_short(longest: Int, unreadable: List<Size>)
  | never_approached(approach: Approach, unreadable: List<Size>)
  | not_repeated(visits: Int, needed: Int)

// Says why a point has fewer visits than it needs. `found` has all its stretches, however short,
// and whatever their approach.
pub fn explain(
  campaign: Campaign,
  point: Point,
  found: [Stretch],
  visits: Int,
  needed: Int,
) -> Shortfall {
  claim if visits == 0 and found.all(it => it.size() < campaign.criteria.required_samples) {
    result is :not_run | :never_on_target(_) | :too_short(_, _)
  }

  if visits > 0 { return :not_repeated(visits, needed) }
  if not campaign.runs.any(run => point.draws_on(run)) { return :not_run }

  seen = survey(campaign, point)
  longest = found.max_by(stretch => stretch.size())?.size() else 0
  if longest >= campaign.criteria.required_samples and point.approach is some(approach) {
    :never_approached(approach, seen.unreadable)
  } else if seen.was_on_target {
    :too_short(longest, seen.unreadable)
  } else {
    :never_on_target(seen.unreadable)
  }
}

data Survey { was_on_target: Bool, unreadable: List<Size> }

// Looks through the runs that the point uses, just once, since they may have millions of samples.
fn survey(campaign: Campaign, point: Point) -> Survey {
  channels = campaign.channels
  targets = targets_of(point, channels)
  var was_on_target = false, unreadable = Set<Size>(), dropouts = Dropouts(targets)
  for run in campaign.runs {
    if not point.draws_on(run) { continue }
    dropouts.break_row()
    for sample in run.samples {
      if is_seen_off_target(sample, targets, channels) {
        dropouts.break_row()
        continue
      }

      dropouts.add_blind_channels(edit unreadable, sample, campaign)
      if is_on_target_ignoring_range(sample, targets, channels) {
        was_on_target = true
        add_blank_or_out_of_range(edit unreadable, sample, channels)
      }
    }
  }

  Survey { was_on_target, unreadable: unreadable.keys().sorted() }
}

fn add_blank_or_out_of_range(edit unreadable: Set<Size>, sample: Sample, channels: [Channel]) {
  for at, channel in channels {
    if not is_strictly_in_range(sample.readings[at], channel) { _ = unreadable.add(at) }
  }
}

// For how many samples in a row a target's channel has been unseen.
type Dropout { target: Target, length: Int = 0 }

// Nearly every sample is off target and breaks the row, so the lengths are only reset when the next
// one is counted.
type Dropouts { by_target: List<Dropout>, is_broken: Bool = false }

fn Dropouts.new(targets: [Target]) -> Dropouts {
  Dropouts { by_target: targets.map(target => Dropout { target }) }
}

fn Dropouts.break_row(edit self) { @is_broken = true }

// Counts one more sample, and adds each channel that it makes blind.
fn Dropouts.add_blind_channels(
  edit self,
  edit unreadable: Set<Size>,
  sample: Sample,
  campaign: Campaign,
) {
  for edit dropout in @by_target {
    so_far = if @is_broken { 0 } else { dropout.length }
    is_unseen = locate(sample, dropout.target, campaign.channels) == :unseen
    dropout.length = if is_unseen { so_far + 1 } else { 0 }
    if dropout.length == campaign.criteria.required_samples {
      _ = unreadable.add(dropout.target.channel)
    }
  }

  @is_broken = false
}
