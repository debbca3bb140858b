// What the command should print for a campaign.
import ./rules { Outcome, outcome_of }
import ./world { Configuration, Planned, World }

// The report's lines, with single spaces, and without the blank ones or the reasons.
pub fn report_lines(world: World) -> List<Text> {
  var lines: List<Text> = ["Point Configuration Status Details"]
  var counts = Map.of_pairs([("accepted", 0), ("doubtful", 0), ("missing", 0)])
  var to_repeat = Map<Configuration, List<Text>>()
  for at, point in world.plan() {
    outcome = outcome_of(world, point)
    counts.increment(status(outcome))
    if outcome is :accepted(spans) {
      places = spans.map(span => describe(world, span)).join("; ")
      ending = if point.slack is some(slack) and slack > 1 { "; slack {slack}" } else { "" }
      lines.push("P{at} {point.configuration} accepted {places}{ending}")
    } else {
      lines.push("P{at} {point.configuration} {status(outcome)}")
      to_repeat.get_or_insert(point.configuration, [])
        .push("P{at} {point.condition()} {status(outcome)}")
    }
  }

  lines.push(counts.map((word, count) => "{count} {word}").join(", ") + ".")
  for at, point in world.plan() {
    name = point.ignored else continue
    if not world.rows.any(row => row.name == name and row.configuration == point.configuration) {
      lines.push("Warning: P{at} ignores run {name}, but {point.configuration} has no such run.")
    }
  }

  for configuration, points in to_repeat { lines += ["Repeat in {configuration}:"] + points }
  lines
}

fn Planned.condition(self) -> Text {
  parts = @targets().map(((instrument, target)) => {
    if @approach is some((swept, direction)) and swept == instrument {
      "{instrument} {target} {direction}"
    } else {
      "{instrument} {target}"
    }
  })

  parts.join(", ")
}

table status(outcome: Outcome) -> Str {
  :accepted(_)                => "accepted"
  :bad_zeros or :disagreement => "doubtful"
  :missing                    => "missing"
}

fn describe(world: World, span: (Int, Int)) -> Text {
  rows = world.rows.filter(row => span.0 <= row.time <= span.1)
  "run {rows[0].name}, {span.0} s to {span.1} s, {rows.size.with_noun("sample", "samples")}"
}
