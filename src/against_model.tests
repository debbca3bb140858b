// Compares the library, from its CSV input on, with a slow model that tries every window. The model
// is written from SPEC.md and README.md, in whole numbers, and calls nothing of the library's.
import random
import ./assessment { assess }
import ./campaign { Campaign }
import ./inputs { Criteria, MaxGap, Plan }
import ./reading
import ./report { details }
import ./verdicts

// So few values that samples, zeros and points often meet, and often land right on a limit.
type Configuration = clean | flaps
type Speed = Int where 3 <= it <= 4
type Angle = Int where 0 <= it <= 3
type Level = Int where 0 <= it <= 5
type Offset = Int where 0 <= it <= 2
type RunName = Int where 0 <= it <= 3
type Length = Int where 1 <= it <= 4
type Gap = Int where 2 <= it <= 4
type Slack = Int where 1 <= it <= 3

table Instrument | is_set: Bool | low: Int | high: Int | tolerance: Int | drift: Int?
    | repeat: Int? {
  lift  | false | -9 | 5 | 1 | 1    | 1
  speed | true  | 0  | 9 | 0 | 0    | none
  drag  | false | 0  | 9 | 2 | 3    | 2
  alpha | true  | -9 | 9 | 1 | none | none
  heat  | false | -9 | 9 | 1 | none | 3
}

type Way = rising | falling

// When a zero is read, beside the samples around it.
type Timing = with_last | between | with_next

// What an instrument gives when it has no good reading.
type Loss = blank | below_range | at_low | at_high | above_range

fn Loss.reading(self, instrument: Instrument) -> Int? {
  match self {
    :blank => none
    :below_range => instrument.low - 1
    :at_low => instrument.low
    :at_high => instrument.high
    :above_range => instrument.high + 1
  }
}

type Step =
  | dwell(Angle, Level, Length)  // The level is the lift's.
  | set_speed(Speed)
  | set_drag(Level)
  | set_heat(Level)
  | lost_reading(Angle, Instrument, Loss)
  | pause
  | new_run(RunName)
  | new_file
  | change(Configuration)
  | zero(Offset, Configuration?, Timing)  // The offset is the lift's.
  | odd_zero(Instrument, Level?)
  | blank_zero(Configuration?)
  | stuck_zeros(Instrument, Loss, Angle)  // Two that read the same, with a dwell between them.

// The model takes about the third power of the number of samples.
type Steps = List<Step> where it.size <= 24

// `ignored` has the runs that each listing of a condition sets aside, and `slacks` has its slack.
data Settings { required: Length, max_gap: Gap, ignored: [RunName?; 3], slacks: [Slack?; 3] }

// A reading for each instrument.
type Readings = [Int?; 5]

// `run` goes up whenever the run's name or the configuration changes.
data Row {
  file: Int,
  run: Int,
  name: Int,
  configuration: Configuration,
  time: Int,
  readings: Readings,
}

data ZeroRow { time: Int, configuration: Configuration?, readings: Readings }

data Planned {
  configuration: Configuration,
  speed: Int,
  angle: Int,
  listing: Int,
  ignored: Int?,
  approach: (Instrument, Way)?,
  slack: Int?,
}

data Window { start: Int, end: Int }

pub type World {
  settings: Settings,
  rows: List<Row> = [],
  zeros: List<ZeroRow> = [],
  now: Row = Row {
    file: 0,
    run: 0,
    name: 0,
    configuration: :clean,
    time: 0,
    readings: [0, 3, 2, 0, 2],
  },
}

fn World.record(steps: [Step], settings: Settings) -> World {
  var world = World { settings }
  for step in steps { world.apply(step) }
  world
}

fn World.apply(edit self, step: Step) {
  match step {
    :dwell(angle, lift, length) => {
      @now.readings = changed(changed(@now.readings, :alpha, angle), :lift, lift)
      for _ in 0..length { @sample(@now.readings) }
    }
    :set_speed(speed) => @now.readings = changed(@now.readings, :speed, speed)
    :set_drag(drag) => @now.readings = changed(@now.readings, :drag, drag)
    :set_heat(heat) => @now.readings = changed(@now.readings, :heat, heat)
    :lost_reading(angle, lost, loss) =>
      @sample(changed(changed(@now.readings, :alpha, angle), lost, loss.reading(lost)))
    :pause => @now.time += 2
    :new_run(name) => @now.name = name
    :new_file => @now.file += 1
    :change(next) => @now.configuration = next
    :zero(lift, own, timing) => @zero(changed([0; 5], :lift, lift), own, timing)
    :odd_zero(odd, level) => @zero(changed([1, 0, 0, 0, 0], odd, level), none, :between)
    :blank_zero(own) => @zero([none; 5], own, :between)
    :stuck_zeros(stuck, loss, angle) => {
      readings = changed([1, 0, 0, 0, 0], stuck, loss.reading(stuck))
      @zero(readings, none, :between)
      @apply(:dwell(angle, 1, 4))
      @zero(readings, none, :between)
    }
  }
}

fn changed(readings: Readings, instrument: Instrument, value: Int?) -> Readings {
  var result = readings
  result[Int(instrument)] = value
  result
}

// Samples are 2 s apart, unless there was a pause.
fn World.sample(edit self, readings: Readings) {
  @now.time += 2
  if @rows.last() is some(last)
      and (last.name != @now.name or last.configuration != @now.configuration) {
    @now.run += 1
  }

  @rows.push(Row { ..@now, readings })
}

fn World.zero(edit self, readings: Readings, configuration: Configuration?, timing: Timing) {
  while @zeros.any(zero => zero.time >= @now.time + Int(timing)) { @now.time += 2 }
  @zeros.push(ZeroRow { time: @now.time + Int(timing), configuration, readings })
}

const approaches: List<(Instrument, Way)?> = [
  none,
  (:alpha, :rising),
  (:alpha, :falling),
  (:speed, :rising),
  (:speed, :falling),
]

// Every condition is planned three times.
fn World.plan(self) -> List<Planned> {
  var plan = List<Planned>()
  for at, ignored in @settings.ignored {
    for configuration in Configuration.all {
      for speed in 3..=4 {
        for angle in 0..=3 {
          plan += approaches.map(approach => Planned {
            configuration,
            speed,
            angle,
            listing: at + 1,
            ignored,
            approach,
            slack: @settings.slacks[at],
          })
        }
      }
    }
  }

  plan
}

fn Planned.targets(self) -> List<(Instrument, Int)> { [(:speed, @speed), (:alpha, @angle)] }

// What an instrument's tolerance and repeat limit are multiplied by.
fn Planned.factor(self, instrument: Instrument) -> Int {
  if instrument.is_set { 1 } else { @slack else 1 }
}

// A reading that's blank or beyond the range isn't off target.
fn is_away(row: Row, point: Planned) -> Bool {
  point.targets().any(((instrument, target)) => {
    row.readings[Int(instrument)] is some(value)
      and instrument.low <= value <= instrument.high
      and (value - target).abs() > instrument.tolerance
  })
}

fn Planned.uses_run_of(self, row: Row) -> Bool {
  row.configuration == @configuration and row.name != @ignored
}

fn is_readable(row: Row, instrument: Instrument) -> Bool {
  row.readings[Int(instrument)] is some(value) and instrument.low < value < instrument.high
}

fn is_usable(row: Row, point: Planned) -> Bool {
  point.uses_run_of(row)
    and not is_away(row, point)
    and Instrument.all.all(it => is_readable(row, it))
}

// The instrument is blank or beyond its range in all of these rows, which are of one run.
fn is_blind(rows: [Row], instrument: Instrument) -> Bool {
  rows.all(row => {
    row.run == rows[0].run
      and not (row.readings[Int(instrument)] is some(value)
        and instrument.low <= value <= instrument.high)
  })
}

// The point's unbroken spells of usable samples.
fn World.spells(self, point: Planned) -> List<Window> {
  var spells = List<Window>()
  for at, row in @rows {
    if not is_usable(row, point) { continue }
    if spells.last()?.end == at
        and @rows[at - 1].run == row.run
        and row.time - @rows[at - 1].time <= @settings.max_gap {
      spells[spells.size - 1].end += 1
    } else {
      spells.push(Window { start: at, end: at + 1 })
    }
  }

  spells
}

fn World.values(self, window: Window, instrument: Instrument) -> List<Int> {
  @rows[window.start..window.end].filter_map(row => row.readings[Int(instrument)])
}

// Every instrument's readings are within its tolerance of some level.
fn World.is_settled(self, window: Window, point: Planned) -> Bool {
  Instrument.all.all(instrument => {
    values = @values(window, instrument)
    lowest = values.min() else panic("a window isn't empty")
    values.all(value => value - lowest <= 2 * instrument.tolerance * point.factor(instrument))
  })
}

// The longest settled window of each spell, if it's long enough.
fn World.stretches(self, point: Planned) -> List<Window> {
  @spells(point).filter_map(spell => {
    var windows = List<Window>()
    for start in spell.start..spell.end {
      for end in start + @settings.required..=spell.end { windows.push(Window { start, end }) }
    }

    windows
      .filter(window => @is_settled(window, point))
      .max_by(window => (window.end - window.start, window.start))
  })
}

// How an instrument reached its target before a window.
fn World.way(self, window: Window, instrument: Instrument, target: Int) -> Way? {
  first = @rows[window.start]
  rows = @rows[..window.start].filter(
    row => row.run == first.run and not @zeros.any(zero => row.time < zero.time <= first.time)
  )
  values = rows.map(row => row.readings[Int(instrument)])

  var latest: Way? = none
  for end in @settings.required..=values.size {
    if is_blind(rows[end - @settings.required..end], instrument) { latest = none }

    place = values[end - @settings.required..end]
    if place.all(
      it => it is some(value) and instrument.low <= value < target - instrument.tolerance
    ) {
      latest = :rising
    }

    if place.all(
      it => it is some(value) and target + instrument.tolerance < value <= instrument.high
    ) {
      latest = :falling
    }
  }

  latest
}

fn World.serves(self, window: Window, point: Planned) -> Bool {
  (swept, way) = point.approach else return true
  point.targets()
    .any(((instrument, target)) => instrument == swept and @way(window, swept, target) == way)
}

// Each instrument's sum of the zeros on either side, or none if they don't vouch for the window.
fn World.both_zeros(self, window: Window) -> List<Int>? {
  first = @rows[window.start]
  before = try @zeros.last_where(zero => zero.time <= first.time)
  after = try @zeros.first_where(zero => zero.time > first.time)
  if after.time < @rows[window.end - 1].time { return none }
  for own in [before.configuration, after.configuration] {
    if own is not none and own != first.configuration { return none }
  }

  var sums = List.filled(Instrument.all.size, 0)
  for at, instrument in Instrument.all {
    limit = instrument.drift else continue
    (a, b) = (try before.readings[at], try after.readings[at])
    if (a - b).abs() > limit or min(a, b) < instrument.low or max(a, b) > instrument.high {
      return none
    }

    if [instrument.low, instrument.high].any(end => end != 0 and (a == end or b == end)) {
      return none
    }

    sums[at] = a + b
  }

  sums
}

// Whether one of a's levels is more than its repeat limit above b's, in exact fractions.
fn World.is_too_high(self, a: Window, b: Window, point: Planned) -> Bool {
  (size_a, size_b) = (a.end - a.start, b.end - b.start)
  zeros_a = @both_zeros(a) else panic("a is valid")
  zeros_b = @both_zeros(b) else panic("b is valid")
  Instrument.all.any(it => {
    it.repeat is some(limit)
      and 2 * (@values(a, it).sum() * size_b - @values(b, it).sum() * size_a)
        > (2 * limit * point.factor(it) + zeros_a[Int(it)] - zeros_b[Int(it)]) * size_a * size_b
  })
}

fn World.visit_count(self, windows: [Window], point: Planned) -> Int {
  var count = min(windows.size, 1)
  for at in 1..windows.size {
    (end, start) = (windows[at - 1].end, windows[at].start)
    absences = @rows[end..start].split_where(row => not is_away(row, point))
    if @rows[end - 1].run != @rows[start].run
        or absences.any(rows => rows.size >= @settings.required) {
      count += 1
    }
  }

  count
}

// An accepted point has the first and the last time of each of its stretches.
type Outcome = accepted(List<(Int, Int)>) | bad_zeros | disagreement | missing

fn World.outcome(self, point: Planned) -> Outcome {
  found = @stretches(point).filter(window => @serves(window, point))
  valid = found.filter(window => @both_zeros(window) is not none)
  if @visit_count(found, point) < point.listing { return :missing }
  if @visit_count(valid, point) < point.listing { return :bad_zeros }
  if valid.any(a => valid.any(b => @is_too_high(a, b, point))) { return :disagreement }
  :accepted(valid.map(window => (@rows[window.start].time, @rows[window.end - 1].time)))
}

pub fn World.options(self) -> Text {
  "--required-samples {@settings.required} --max-gap {@settings.max_gap}"
}

// The report's lines, with single spaces, and without the blank ones or the reasons.
pub fn World.report(self) -> List<Text> {
  var lines: List<Text> = ["Point Configuration Status Details"]
  var counts = Map.of_pairs([("accepted", 0), ("doubtful", 0), ("missing", 0)])
  var to_repeat = Map<Configuration, List<Text>>()
  for at, point in @plan() {
    outcome = @outcome(point)
    counts.increment(status(outcome))
    if outcome is :accepted(spans) {
      places = spans.map(span => @describe(span)).join("; ")
      ending = if point.slack is some(slack) and slack > 1 { "; slack {slack}" } else { "" }
      lines.push("P{at} {point.configuration} accepted {places}{ending}")
    } else {
      lines.push("P{at} {point.configuration} {status(outcome)}")
      to_repeat.get_or_insert(point.configuration, [])
        .push("P{at} {point.condition()} {status(outcome)}")
    }
  }

  lines.push(counts.map((word, count) => "{count} {word}").join(", ") + ".")
  for at, point in @plan() {
    name = point.ignored else continue
    if not @rows.any(row => row.name == name and row.configuration == point.configuration) {
      lines.push("Warning: P{at} ignores run {name}, but {point.configuration} has no such run.")
    }
  }

  for configuration, points in to_repeat { lines += ["Repeat in {configuration}:"] + points }
  lines
}

fn Planned.condition(self) -> Text {
  parts = @targets().map(((instrument, target)) => {
    if @approach is some((swept, way)) and swept == instrument {
      "{instrument} {target} {way}"
    } else {
      "{instrument} {target}"
    }
  })

  parts.join(", ")
}

table status(outcome: Outcome) -> Str {
  :accepted(_)                => "accepted"
  :bad_zeros or :disagreement => "doubtful"
  :missing                    => "missing"
}

fn World.describe(self, span: (Int, Int)) -> Text {
  rows = @rows.filter(row => span.0 <= row.time <= span.1)
  "run {rows[0].name}, {span.0} s to {span.1} s, {rows.size.with_noun("sample", "samples")}"
}

// The world as CSV. The zeros and the files of samples are in reverse order, and so are the columns
// of readings.
pub data Files { channels: Text, plan: Text, zeros: Text, samples: List<Text> }

const reading_names = "heat,alpha,drag,speed,lift"

fn cell(value: Int?) -> Text { value.map(it => "{it}") else "" }

fn cells(readings: Readings) -> Text { readings.reversed().map(cell).join(",") }

pub fn World.files(self) -> Files {
  var channels = "channel,role,low,high,tolerance,drift_limit,repeat_limit\n"
  for it in Instrument.all {
    role = if it.is_set { "set" } else { "measured" }
    channels.add(
      "{it},{role},{it.low},{it.high},{it.tolerance},{cell(it.drift)},{cell(it.repeat)}\n"
    )
  }

  var plan = "point,configuration,alpha,speed,slack,ignore_runs,approach\n"
  for at, point in @plan() {
    approach = point.approach.map(((swept, way)) => "{swept} {way}") else ""
    plan.add(
      "P{at},{point.configuration},{point.angle},{point.speed},{cell(point.slack)},{cell(point.ignored)},{approach}\n"
    )
  }

  var zeros = "time,configuration,{reading_names}\n"
  for _, zero in reverse @zeros {
    zeros.add("{zero.time},{zero.configuration.map(it => "{it}") else ""},{cells(zero.readings)}\n")
  }

  var samples = List<Text>.filled(@now.file + 1, "run,configuration,time,{reading_names}\n")
  for row in @rows {
    samples[row.file].add("{row.name},{row.configuration},{row.time},{cells(row.readings)}\n")
  }

  Files { channels, plan, zeros, samples: samples.reversed() }
}

fn real_campaign(world: World) -> Campaign {
  files = world.files()
  channels = reading.read_channels(files.channels)
  Campaign.new(
    Criteria { required_samples: world.settings.required, max_gap: MaxGap(world.settings.max_gap) },
    channels,
    reading.read_plan(files.plan, channels),
    files.samples.flat_map(text => reading.read_runs(text, channels)),
    reading.read_zeros(files.zeros, channels),
  )
}

fn real_outcome(campaign: Campaign, verdict: verdicts.Verdict) -> Outcome {
  match verdict {
    :missing(_) => :missing
    :doubtful(:bad_zeros(_, _)) => :bad_zeros
    :doubtful(:repeats_disagree(_)) => :disagreement
    :accepted(measurements) => :accepted(measurements.map(measurement => {
      times = measurement.stretch.samples(campaign).map(sample => sample.time.to_int(:down))
      (times[0], times[times.size - 1])
    }))
  }
}

fn real_outcomes(world: World) -> List<Outcome> {
  campaign = real_campaign(world)
  assess(campaign).verdicts.map(verdict => real_outcome(campaign, verdict))
}

fn expect_same_verdicts(world: World) {
  expect real_outcomes(world) == world.plan().map(point => world.outcome(point))
}

const outer_zero: List<Step> = [:zero(1, none, :between)]

test "every verdict matches the model's" (steps: Steps, settings: Settings, has_outer_zeros: Bool) {
  outer: List<Step> = if has_outer_zeros { outer_zero } else { [] }
  expect_same_verdicts(World.record(outer + steps + outer, settings))
}

// Generated steps seldom visit a point twice between good zeros. These are mostly dwells, at
// lifts that are close enough to agree.
pub fn World.busy(seed: Int) -> World {
  var rng = random.new(seed)
  steps = List.filled_by(40, _ => busy_step(edit rng))
  settings = Settings {
    required: 1 + rng.below(4),
    max_gap: 2 + rng.below(3),
    ignored: [RunName.of(rng.below(8)), RunName.of(rng.below(8)), RunName.of(rng.below(8))],
    slacks: [Slack.of(rng.below(4)), Slack.of(rng.below(4)), Slack.of(rng.below(4))],
  }

  World.record(outer_zero + steps + outer_zero, settings)
}

fn busy_step(edit rng: random.Rng) -> Step {
  configuration = Configuration.all[rng.below(2)]
  instrument = Instrument.all[rng.below(5)]
  match rng.below(41) {
    0 => :set_speed(3 + rng.below(2))
    1 => :set_drag(rng.below(6))
    2 => :set_heat(rng.below(6))
    3 => :lost_reading(rng.below(4), instrument, Loss.all[rng.below(5)])
    4 => :pause
    5..=7 => :new_run(rng.below(4))
    8..=9 => :new_file
    10 => :change(configuration)
    11 => :zero(rng.below(3), configuration, :between)
    12..=13 => :zero(rng.below(3), none, Timing.all[rng.below(3)])
    14 => :odd_zero(instrument, Level.of(rng.below(7)))
    15 => :blank_zero(none)
    16..=19 => :dwell(rng.below(4), rng.below(6), 1 + rng.below(4))
    20 => :stuck_zeros(instrument, Loss.all[rng.below(5)], rng.below(4))
    21..=24 => :dwell(rng.below(4), 4 * rng.below(2), 1 + rng.below(4))  // Too far for any slack.
    else => :dwell(rng.below(4), 1 + rng.below(2), 1 + rng.below(4))
  }
}

test "every verdict of a busy campaign matches the model's" (seed: Int) {
  expect_same_verdicts(World.busy(seed))
}

test "busy campaigns give each listing every outcome, with an approach and without" {
  var seen = Set<(Int, Bool, Text)>(), seen_with_slack = Set<(Int, Text)>()
  for seed in 0..40 {
    world = World.busy(seed)
    expect_same_verdicts(world)
    for point in world.plan() {
      kind = Text("{world.outcome(point)}".cut('(').0)
      _ = seen.add((point.listing, point.approach is none, kind))
      _ = seen_with_slack.add((point.slack else 1, kind))
    }
  }

  expect seen.size == 3 * 2 * 4
  expect seen_with_slack.size == 3 * 4
}

// What the details of a disagreement should end with, going by the two stretches that they name.
fn World.remark(self, point: Planned, reason: Str) -> Text? {
  named = [") in", "than in"].map(
    words => @stretches(point).first_where(window => {
      reason.contains("{words} run {@rows[window.start].name}, {@rows[window.start].time} s")
    }) else panic("a disagreement names two of the point's stretches")
  )

  for (instrument, target) in point.targets() {
    if named.map(window => @way(window, instrument, target)) is [some(first), some(second)]
        and first != second {
      return "{instrument} was {first} in the first and {second} in the second"
    }
  }

  none
}

test "a disagreement points out just the opposite approaches that the model finds" (seed: Int) {
  world = if each(false, true) { World.patchy(seed) } else { World.busy(seed) }
  campaign = real_campaign(world)
  for at, point in world.plan() {
    verdict = verdicts.judge(campaign, at)
    if verdict is :doubtful(:repeats_disagree(_)) {
      reason = details(campaign, campaign.plan[at], verdict)
      expect reason.cut_text("; ").1 == world.remark(point, reason)
    }
  }
}

// A busy campaign whose instruments drop out for a few samples at a time, through any change of
// run or target. Most dropouts are of a set channel.
fn World.patchy(seed: Int) -> World {
  var world = World.busy(seed), rng = random.new(seed)
  for _ in 0..rng.below(16) {
    faulty = (Instrument.all[..] + [Instrument.alpha, :alpha, :speed])[rng.below(8)]
    start = rng.below(world.rows.size + 1)
    for at in start..min(start + 1 + rng.below(6), world.rows.size) {
      loss = (Loss.all[..] + [Loss.blank, :below_range, :above_range])[rng.below(8)]
      world.rows[at].readings[Int(faulty)] = loss.reading(faulty)
    }
  }

  world
}

test "every verdict of a campaign with dropouts matches the model's" (seed: Int) {
  expect_same_verdicts(World.patchy(seed))
}

// Whether an instrument may be why the point has no stretch to use.
fn World.is_suspect(self, instrument: Instrument, point: Planned) -> Bool {
  for at, row in @rows {
    if not point.uses_run_of(row) { continue }
    is_on_target = point.targets().all(((set, target)) => {
      row.readings[Int(set)] is some(value) and (value - target).abs() <= set.tolerance
    })

    if is_on_target and not is_readable(row, instrument) { return true }

    place = @rows[at..].first_items(@settings.required)
    if instrument.is_set
        and place.size == @settings.required
        and is_blind(place, instrument)
        and not place.any(it => is_away(it, point)) {
      return true
    }
  }

  false
}

// What a missing point's reason should end with.
fn World.suspects(self, point: Planned) -> Text? {
  if @stretches(point).any(window => @serves(window, point)) { return none }
  names = Instrument.all.filter(it => @is_suspect(it, point)).map(it => "{it}")
  if names.is_empty() { none } else { "blank or out of range: {names.join(", ")}" }
}

test "a missing point names just the instruments that the model suspects" (seed: Int) {
  world = World.patchy(seed)
  campaign = real_campaign(world)
  for at, point in world.plan() {
    verdict = verdicts.judge(campaign, at)
    if verdict is :missing(_) {
      reason = details(campaign, campaign.plan[at], verdict)
      expect reason.cut_text("; ").1 == world.suspects(point)
    }
  }
}

// This needs no model. Whatever a reading beyond the range is used for, it shows up here.
test "a reading beyond its range counts for no more than a blank one" (seed: Int) {
  var blanks = World.busy(seed), rng = random.new(seed)
  var markers = copy blanks
  for at in 0..blanks.rows.size {
    if rng.below(4) > 0 { continue }
    faulty = Instrument.all[rng.below(5)]
    blanks.rows[at].readings[Int(faulty)] = none
    markers.rows[at].readings[Int(faulty)] = [-9999, faulty.high + 1][rng.below(2)]
  }

  expect real_outcomes(markers) == real_outcomes(blanks)
}

test "one point's slack never changes another's verdict or details" (seed: Int) {
  before = real_campaign(World.busy(seed))
  var points = copy before.plan, rng = random.new(seed)
  for edit point in points {
    if rng.below(2) == 0 { point.slack = [1, 2, 3, 100][rng.below(4)] }
  }

  after = Campaign.new(before.criteria, before.channels, Plan { points }, before.runs, before.zeros)
  (was, now) = (assess(before).verdicts, assess(after).verdicts)
  for at, point in before.plan {
    if after.plan[at] != point { continue }
    expect now[at] == was[at]
    expect details(after, point, now[at]) == details(before, point, was[at])
  }
}
