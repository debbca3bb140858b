// A plan may list one condition several times, to test that it repeats. Each listing then needs a
// visit of its own, or the repeat would be accepted without ever being run.
import ./campaign { Campaign }
import ./inputs { Channel, Point, Sample }
import ./stretches { Stretch, is_on_target }

// The first listing of a condition needs one visit, the second needs two, and so on.
pub fn visits_needed(plan: [Point], at: Size) -> Int {
  point = plan[at]
  1 + plan[..at].count(earlier => {
    earlier.configuration == point.configuration and earlier.targets == point.targets
  })
}

// Counts stretches, which are in order of time, as one visit unless the tunnel really left the
// point between them. A gust or a lost reading splits a stretch, but doesn't repeat the point.
pub fn separate_visits(campaign: Campaign, point: Point, found: [Stretch]) -> Int {
  claim 0 <= result <= found.size and (result == 0) == found.is_empty()

  var visits = 0
  for at, stretch in found {
    if at == 0 or left_between(campaign, point, found[at - 1], stretch) { visits += 1 }
  }

  visits
}

// Within one run, leaving takes as many samples in a row as a stretch does.
fn left_between(campaign: Campaign, point: Point, earlier: Stretch, later: Stretch) -> Bool {
  if earlier.run != later.run { return true }

  var away = 0
  for sample in campaign.runs[later.run].samples[earlier.end..later.start] {
    away = if is_away(sample, point, campaign.channels) { away + 1 } else { 0 }
    if away >= campaign.criteria.required_samples { return true }
  }

  false
}

// A blank reading doesn't show that the tunnel was anywhere else.
fn is_away(sample: Sample, point: Point, channels: [Channel]) -> Bool {
  for at, channel in channels {
    target = point.targets[at] else continue
    reading = sample.readings[at] else continue
    if not is_on_target(reading, target, channel) { return true }
  }

  false
}
