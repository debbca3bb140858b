// Compares the library, from its CSV input on, with a slow model that tries every window. The model
// is written from SPEC.md and README.md, in whole numbers, and calls nothing of the library's.
import random
import ./assessment { assess }
import ./campaign { Campaign }
import ./inputs { Criteria, MaxGap, Plan }
import ./model/drawing { Steps }
import ./model/world { Configuration, Instrument, Planned, Row, Settings, Way, World }
import ./model/writing
import ./reading
import ./report { details }
import ./verdicts

data Window { start: Int, end: Int }

// What an instrument's tolerance and repeat limit are multiplied by.
fn Planned.factor(self, instrument: Instrument) -> Int {
  if instrument.is_set { 1 } else { @slack else 1 }
}

// A reading that's blank or beyond the range isn't off target.
fn is_away(row: Row, point: Planned) -> Bool {
  point.targets().any(((instrument, target)) => {
    row.readings[Int(instrument)] is some(value)
      and instrument.low <= value <= instrument.high
      and (value - target).abs() > instrument.tolerance
  })
}

fn Planned.uses_run_of(self, row: Row) -> Bool {
  row.configuration == @configuration and row.name != @ignored
}

fn is_readable(row: Row, instrument: Instrument) -> Bool {
  row.readings[Int(instrument)] is some(value) and instrument.low < value < instrument.high
}

fn is_usable(row: Row, point: Planned) -> Bool {
  point.uses_run_of(row)
    and not is_away(row, point)
    and Instrument.all.all(it => is_readable(row, it))
}

// The instrument is blank or beyond its range in all of these rows, which are of one run.
fn is_blind(rows: [Row], instrument: Instrument) -> Bool {
  rows.all(row => {
    row.run == rows[0].run
      and not (row.readings[Int(instrument)] is some(value)
        and instrument.low <= value <= instrument.high)
  })
}

// The point's unbroken spells of usable samples.
fn World.spells(self, point: Planned) -> List<Window> {
  var spells = List<Window>()
  for at, row in @rows {
    if not is_usable(row, point) { continue }
    if spells.last()?.end == at
        and @rows[at - 1].run == row.run
        and row.time - @rows[at - 1].time <= @settings.max_gap {
      spells[spells.size - 1].end += 1
    } else {
      spells.push(Window { start: at, end: at + 1 })
    }
  }

  spells
}

fn World.values(self, window: Window, instrument: Instrument) -> List<Int> {
  @rows[window.start..window.end].filter_map(row => row.readings[Int(instrument)])
}

// Every instrument's readings are within its tolerance of some level.
fn World.is_settled(self, window: Window, point: Planned) -> Bool {
  Instrument.all.all(instrument => {
    values = @values(window, instrument)
    lowest = values.min() else panic("a window isn't empty")
    values.all(value => value - lowest <= 2 * instrument.tolerance * point.factor(instrument))
  })
}

// The longest settled window of each spell, if it's long enough.
fn World.stretches(self, point: Planned) -> List<Window> {
  @spells(point).filter_map(spell => {
    var windows = List<Window>()
    for start in spell.start..spell.end {
      for end in start + @settings.required..=spell.end { windows.push(Window { start, end }) }
    }

    windows
      .filter(window => @is_settled(window, point))
      .max_by(window => (window.end - window.start, window.start))
  })
}

// How an instrument reached its target before a window.
fn World.way(self, window: Window, instrument: Instrument, target: Int) -> Way? {
  first = @rows[window.start]
  rows = @rows[..window.start].filter(
    row => row.run == first.run and not @zeros.any(zero => row.time < zero.time <= first.time)
  )
  values = rows.map(row => row.readings[Int(instrument)])

  var latest: Way? = none
  for end in @settings.required..=values.size {
    if is_blind(rows[end - @settings.required..end], instrument) { latest = none }

    place = values[end - @settings.required..end]
    if place.all(
      it => it is some(value) and instrument.low <= value < target - instrument.tolerance
    ) {
      latest = :rising
    }

    if place.all(
      it => it is some(value) and target + instrument.tolerance < value <= instrument.high
    ) {
      latest = :falling
    }
  }

  latest
}

fn World.serves(self, window: Window, point: Planned) -> Bool {
  (swept, way) = point.approach else return true
  point.targets()
    .any(((instrument, target)) => instrument == swept and @way(window, swept, target) == way)
}

// Each instrument's sum of the zeros on either side, or none if they don't vouch for the window.
fn World.both_zeros(self, window: Window) -> List<Int>? {
  first = @rows[window.start]
  before = try @zeros.last_where(zero => zero.time <= first.time)
  after = try @zeros.first_where(zero => zero.time > first.time)
  if after.time < @rows[window.end - 1].time { return none }
  for own in [before.configuration, after.configuration] {
    if own is not none and own != first.configuration { return none }
  }

  var sums = List.filled(Instrument.all.size, 0)
  for at, instrument in Instrument.all {
    limit = instrument.drift else continue
    (a, b) = (try before.readings[at], try after.readings[at])
    if (a - b).abs() > limit or min(a, b) < instrument.low or max(a, b) > instrument.high {
      return none
    }

    if [instrument.low, instrument.high].any(end => end != 0 and (a == end or b == end)) {
      return none
    }

    sums[at] = a + b
  }

  sums
}

// Whether one of a's levels is more than its repeat limit above b's, in exact fractions.
fn World.is_too_high(self, a: Window, b: Window, point: Planned) -> Bool {
  (size_a, size_b) = (a.end - a.start, b.end - b.start)
  zeros_a = @both_zeros(a) else panic("a is valid")
  zeros_b = @both_zeros(b) else panic("b is valid")
  Instrument.all.any(it => {
    it.repeat is some(limit)
      and 2 * (@values(a, it).sum() * size_b - @values(b, it).sum() * size_a)
        > (2 * limit * point.factor(it) + zeros_a[Int(it)] - zeros_b[Int(it)]) * size_a * size_b
  })
}

fn World.visit_count(self, windows: [Window], point: Planned) -> Int {
  var count = min(windows.size, 1)
  for at in 1..windows.size {
    (end, start) = (windows[at - 1].end, windows[at].start)
    absences = @rows[end..start].split_where(row => not is_away(row, point))
    if @rows[end - 1].run != @rows[start].run
        or absences.any(rows => rows.size >= @settings.required) {
      count += 1
    }
  }

  count
}

// An accepted point has the first and the last time of each of its stretches.
type Outcome = accepted(List<(Int, Int)>) | bad_zeros | disagreement | missing

fn World.outcome(self, point: Planned) -> Outcome {
  found = @stretches(point).filter(window => @serves(window, point))
  valid = found.filter(window => @both_zeros(window) is not none)
  if @visit_count(found, point) < point.listing { return :missing }
  if @visit_count(valid, point) < point.listing { return :bad_zeros }
  if valid.any(a => valid.any(b => @is_too_high(a, b, point))) { return :disagreement }
  :accepted(valid.map(window => (@rows[window.start].time, @rows[window.end - 1].time)))
}

// The report's lines, with single spaces, and without the blank ones or the reasons.
pub fn report_lines(world: World) -> List<Text> {
  var lines: List<Text> = ["Point Configuration Status Details"]
  var counts = Map.of_pairs([("accepted", 0), ("doubtful", 0), ("missing", 0)])
  var to_repeat = Map<Configuration, List<Text>>()
  for at, point in world.plan() {
    outcome = world.outcome(point)
    counts.increment(status(outcome))
    if outcome is :accepted(spans) {
      places = spans.map(span => world.describe(span)).join("; ")
      ending = if point.slack is some(slack) and slack > 1 { "; slack {slack}" } else { "" }
      lines.push("P{at} {point.configuration} accepted {places}{ending}")
    } else {
      lines.push("P{at} {point.configuration} {status(outcome)}")
      to_repeat.get_or_insert(point.configuration, [])
        .push("P{at} {point.condition()} {status(outcome)}")
    }
  }

  lines.push(counts.map((word, count) => "{count} {word}").join(", ") + ".")
  for at, point in world.plan() {
    name = point.ignored else continue
    if not world.rows.any(row => row.name == name and row.configuration == point.configuration) {
      lines.push("Warning: P{at} ignores run {name}, but {point.configuration} has no such run.")
    }
  }

  for configuration, points in to_repeat { lines += ["Repeat in {configuration}:"] + points }
  lines
}

fn Planned.condition(self) -> Text {
  parts = @targets().map(((instrument, target)) => {
    if @approach is some((swept, way)) and swept == instrument {
      "{instrument} {target} {way}"
    } else {
      "{instrument} {target}"
    }
  })

  parts.join(", ")
}

table status(outcome: Outcome) -> Str {
  :accepted(_)                => "accepted"
  :bad_zeros or :disagreement => "doubtful"
  :missing                    => "missing"
}

fn World.describe(self, span: (Int, Int)) -> Text {
  rows = @rows.filter(row => span.0 <= row.time <= span.1)
  "run {rows[0].name}, {span.0} s to {span.1} s, {rows.size.with_noun("sample", "samples")}"
}

fn real_campaign(world: World) -> Campaign {
  files = writing.files(world)
  channels = reading.read_channels(files.channels)
  Campaign.new(
    Criteria { required_samples: world.settings.required, max_gap: MaxGap(world.settings.max_gap) },
    channels,
    reading.read_plan(files.plan, channels),
    files.samples.flat_map(text => reading.read_runs(text, channels)),
    reading.read_zeros(files.zeros, channels),
  )
}

fn real_outcome(campaign: Campaign, verdict: verdicts.Verdict) -> Outcome {
  match verdict {
    :missing(_) => :missing
    :doubtful(:bad_zeros(_, _)) => :bad_zeros
    :doubtful(:repeats_disagree(_)) => :disagreement
    :accepted(measurements) => :accepted(measurements.map(measurement => {
      times = measurement.stretch.samples(campaign).map(sample => sample.time.to_int(:down))
      (times[0], times[times.size - 1])
    }))
  }
}

fn real_outcomes(world: World) -> List<Outcome> {
  campaign = real_campaign(world)
  assess(campaign).verdicts.map(verdict => real_outcome(campaign, verdict))
}

fn expect_same_verdicts(world: World) {
  expect real_outcomes(world) == world.plan().map(point => world.outcome(point))
}

test "every verdict matches the model's" (steps: Steps, settings: Settings, has_outer_zeros: Bool) {
  expect_same_verdicts(drawing.record(steps, settings, has_outer_zeros))
}

test "every verdict of a busy campaign matches the model's" (seed: Int) {
  expect_same_verdicts(drawing.busy(seed))
}

test "busy campaigns give each listing every outcome, with an approach and without" {
  var seen = Set<(Int, Bool, Text)>(), seen_with_slack = Set<(Int, Text)>()
  for seed in 0..40 {
    world = drawing.busy(seed)
    expect_same_verdicts(world)
    for point in world.plan() {
      kind = Text("{world.outcome(point)}".cut('(').0)
      _ = seen.add((point.listing, point.approach is none, kind))
      _ = seen_with_slack.add((point.slack else 1, kind))
    }
  }

  expect seen.size == 3 * 2 * 4
  expect seen_with_slack.size == 3 * 4
}

// What the details of a disagreement should end with, going by the two stretches that they name.
fn World.remark(self, point: Planned, reason: Str) -> Text? {
  named = [") in", "than in"].map(
    words => @stretches(point).first_where(window => {
      reason.contains("{words} run {@rows[window.start].name}, {@rows[window.start].time} s")
    }) else panic("a disagreement names two of the point's stretches")
  )

  for (instrument, target) in point.targets() {
    if named.map(window => @way(window, instrument, target)) is [some(first), some(second)]
        and first != second {
      return "{instrument} was {first} in the first and {second} in the second"
    }
  }

  none
}

test "a disagreement points out just the opposite approaches that the model finds" (seed: Int) {
  world = if each(false, true) { drawing.patchy(seed) } else { drawing.busy(seed) }
  campaign = real_campaign(world)
  for at, point in world.plan() {
    verdict = verdicts.judge(campaign, at)
    if verdict is :doubtful(:repeats_disagree(_)) {
      reason = details(campaign, campaign.plan[at], verdict)
      expect reason.cut_text("; ").1 == world.remark(point, reason)
    }
  }
}

test "every verdict of a campaign with dropouts matches the model's" (seed: Int) {
  expect_same_verdicts(drawing.patchy(seed))
}

// Whether an instrument may be why the point has no stretch to use.
fn World.is_suspect(self, instrument: Instrument, point: Planned) -> Bool {
  for at, row in @rows {
    if not point.uses_run_of(row) { continue }
    is_on_target = point.targets().all(((set, target)) => {
      row.readings[Int(set)] is some(value) and (value - target).abs() <= set.tolerance
    })

    if is_on_target and not is_readable(row, instrument) { return true }

    place = @rows[at..].first_items(@settings.required)
    if instrument.is_set
        and place.size == @settings.required
        and is_blind(place, instrument)
        and not place.any(it => is_away(it, point)) {
      return true
    }
  }

  false
}

// What a missing point's reason should end with.
fn World.suspects(self, point: Planned) -> Text? {
  if @stretches(point).any(window => @serves(window, point)) { return none }
  names = Instrument.all.filter(it => @is_suspect(it, point)).map(it => "{it}")
  if names.is_empty() { none } else { "blank or out of range: {names.join(", ")}" }
}

test "a missing point names just the instruments that the model suspects" (seed: Int) {
  world = drawing.patchy(seed)
  campaign = real_campaign(world)
  for at, point in world.plan() {
    verdict = verdicts.judge(campaign, at)
    if verdict is :missing(_) {
      reason = details(campaign, campaign.plan[at], verdict)
      expect reason.cut_text("; ").1 == world.suspects(point)
    }
  }
}

// This needs no model. Whatever a reading beyond the range is used for, it shows up here.
test "a reading beyond its range counts for no more than a blank one" (seed: Int) {
  var blanks = drawing.busy(seed), rng = random.new(seed)
  var markers = copy blanks
  for at in 0..blanks.rows.size {
    if rng.below(4) > 0 { continue }
    faulty = Instrument.all[rng.below(5)]
    blanks.rows[at].readings[Int(faulty)] = none
    markers.rows[at].readings[Int(faulty)] = [-9999, faulty.high + 1][rng.below(2)]
  }

  expect real_outcomes(markers) == real_outcomes(blanks)
}

test "one point's slack never changes another's verdict or details" (seed: Int) {
  before = real_campaign(drawing.busy(seed))
  var points = copy before.plan, rng = random.new(seed)
  for edit point in points {
    if rng.below(2) == 0 { point.slack = [1, 2, 3, 100][rng.below(4)] }
  }

  after = Campaign.new(before.criteria, before.channels, Plan { points }, before.runs, before.zeros)
  (was, now) = (assess(before).verdicts, assess(after).verdicts)
  for at, point in before.plan {
    if after.plan[at] != point { continue }
    expect now[at] == was[at]
    expect details(after, point, now[at]) == details(before, point, was[at])
  }
}
