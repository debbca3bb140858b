// Writes an assessment for people to read.
import printf
import unicode
import ./approaches
import ./assessment { Assessment, Group }
import ./campaign { Campaign }
import ./inputs { Point, Quantity, seconds }
import ./repeats { Disagreement }
import ./shortfalls { Shortfall }
import ./stretches { Stretch }
import ./verdicts { Verdict }
import ./warnings { Warning }
import ./zeros { Fault }

// Every point's verdict, the totals, any warnings, and last the repeats, where a terminal leaves
// them in view.
pub fn text(campaign: Campaign, assessed: Assessment) -> Text {
  var rows: List<List<Text>> = [["Point", "Configuration", "Status", "Details"]]
  for at, point in campaign.plan {
    verdict = assessed.verdicts[at]
    rows.push([point.name, point.configuration, status(verdict), details(campaign, point, verdict)])
  }

  var out = unicode.format_table(rows, [])
  out.add("\n{totals(assessed.verdicts)}\n")
  if not assessed.warnings.is_empty() { out.add("\n") }
  for warning in assessed.warnings {
    out.add("Warning: {printf.replace_control_chars(unused_name(campaign, warning))}.\n")
  }

  if assessed.to_repeat.is_empty() { out.add("\nNothing to repeat.\n") }
  for group in assessed.to_repeat { out.add("\n{repeat_list(campaign, assessed, group)}") }
  out
}

table status(verdict: Verdict) -> Str {
  :accepted(_) => "accepted"
  :doubtful(_) => "doubtful"
  :missing(_)  => "missing"
}

fn totals(judged: [Verdict]) -> Text {
  accepted = judged.count(verdict => verdict is :accepted(_))
  doubtful = judged.count(verdict => verdict is :doubtful(_))
  missing = judged.count(verdict => verdict is :missing(_))
  "{accepted} accepted, {doubtful} doubtful, {missing} missing."
}

fn unused_name(campaign: Campaign, warning: Warning) -> Text {
  match warning {
    :unused_column(heading) => "the plan's column {heading} isn't used"
    :unplanned_configuration(configuration) => "no point is in configuration {configuration}"
    :no_run_to_ignore(at, run) => {
      point = campaign.plan[at]
      "{point.name} ignores run {run}, but {point.configuration} has no such run"
    }
  }
}

fn repeat_list(campaign: Campaign, assessed: Assessment, group: Group) -> Text {
  var rows = List<List<Text>>()
  for at in group.points {
    point = campaign.plan[at]
    rows.push(["", point.name, targets(campaign, point), status(assessed.verdicts[at])])
  }

  "Repeat in {printf.replace_control_chars(group.configuration)}:\n{unicode.format_table(rows, [])}"
}

fn targets(campaign: Campaign, point: Point) -> Text {
  var parts = List<Text>()
  for at, channel in campaign.channels {
    target = point.targets[at] else continue
    var part = "{channel.name} {amount(target)}"
    if point.approach is some(approach) and approach.channel == at {
      part.add(" {approach.direction}")
    }

    parts.push(part)
  }

  parts.join(", ")
}

pub fn details(campaign: Campaign, point: Point, verdict: Verdict) -> Text {
  match verdict {
    :accepted(measurements) => {
      var parts = measurements.map(measurement => {
        "{place(campaign, measurement.stretch)}, {measurement.stretch.size().with_noun("sample", "samples")}"
      })

      // So that nobody takes it for a quiet point.
      if point.slack > 1 { parts.push("slack {point.slack}") }
      parts.join("; ")
    }
    :doubtful(:bad_zeros(stretch, fault)) =>
      "{place(campaign, stretch)}: {zero_fault(campaign, fault)}"
    :doubtful(:repeats_disagree(found)) =>
      disagreement(campaign, found) + opposite_approaches(campaign, point, found)
    :missing(reason) => shortfall(campaign, reason)
  }
}

fn place(campaign: Campaign, stretch: Stretch) -> Text {
  samples = stretch.samples(campaign)
  start = samples[0].time
  end = samples[samples.size - 1].time
  "run {campaign.runs[stretch.run].name}, {seconds(start)} to {seconds(end)}"
}

fn zero_fault(campaign: Campaign, fault: Fault) -> Text {
  match fault {
    :no_zero_before => "no opening zero in this configuration"
    :no_zero_after => "no closing zero in this configuration"
    :zero_inside(zero) =>
      "the zero at {seconds(campaign.zeros[zero].time)} falls inside it, so check the clocks"
    :unread(zero, channel) => {
      name = campaign.channels[channel].name
      "{name} is blank or out of range in the zero at {seconds(campaign.zeros[zero].time)}"
    }
    :drifted(before, channel) => drift(campaign, before, channel)
  }
}

fn drift(campaign: Campaign, before: Size, at: Size) -> Text {
  channel = campaign.channels[at]
  opening = campaign.zeros[before]
  closing = campaign.zeros[before + 1]
  (some(first), some(second), some(limit)) = (
    opening.readings[at],
    closing.readings[at],
    channel.drift_limit,
  ) else panic("a drift is between two readings, and has a limit")
  "{channel.name} zero drifted by {amount(second - first)} (limit {amount(limit)})"
    + " from {seconds(opening.time)} to {seconds(closing.time)}"
}

fn disagreement(campaign: Campaign, found: Disagreement) -> Text {
  name = campaign.channels[found.channel].name
  "{name} is {amount(found.difference)} higher (limit {amount(found.limit)})"
    + " in {place(campaign, found.highest.stretch)}, than in {place(campaign, found.lowest.stretch)}"
}

// Rerunning won't settle a disagreement that comes from the approach, so the report points it out.
fn opposite_approaches(campaign: Campaign, point: Point, found: Disagreement) -> Text {
  first = approaches.find_opposite(campaign, point, found.highest.stretch, found.lowest.stretch)
    else return ""
  name = campaign.channels[first.channel].name
  "; {name} was {first.direction} in the first and {first.direction.opposite()} in the second"
}

fn shortfall(campaign: Campaign, reason: Shortfall) -> Text {
  match reason {
    :not_run => "no run to use in this configuration"
    :never_on_target(unreadable) => "never on target" + bad_instruments(campaign, unreadable)
    :too_short(longest, unreadable) =>
      "steady for only {longest} of {campaign.criteria.required_samples} samples"
        + bad_instruments(campaign, unreadable)
    :never_approached(approach, unreadable) =>
      "steady, but never with {campaign.channels[approach.channel].name} {approach.direction}"
        + bad_instruments(campaign, unreadable)
    :not_repeated(visits, needed) => "a planned repeat, with {visits} of {needed} visits made"
  }
}

fn bad_instruments(campaign: Campaign, unreadable: [Size]) -> Text {
  if unreadable.is_empty() { return "" }
  "; blank or out of range: {unreadable.map(at => campaign.channels[at].name).join(", ")}"
}

fn amount(quantity: Quantity) -> Text { quantity.text().without_trailing_zeros() }
