// Draws campaigns, from a test's generated steps or from a seed.
import random
import ./world {
  Configuration, Instrument, Length, Readings, Row, RunName, Settings, Slack, World, ZeroRow,
}

// So few values that samples, zeros and points often meet, and often land right on a limit.
type Speed = Int where 3 <= it <= 4
type Angle = Int where 0 <= it <= 3
type Level = Int where 0 <= it <= 5
type Offset = Int where 0 <= it <= 2

// When a zero is read, beside the samples around it.
type Timing = with_last | between | with_next

// What an instrument gives when it has no good reading.
type Loss = blank | below_range | at_low | at_high | above_range

fn Loss.reading(self, instrument: Instrument) -> Int? {
  match self {
    :blank => none
    :below_range => instrument.low - 1
    :at_low => instrument.low
    :at_high => instrument.high
    :above_range => instrument.high + 1
  }
}

pub type Step =
  | dwell(Angle, Level, Length)  // The level is the lift's.
  | set_speed(Speed)
  | set_drag(Level)
  | set_heat(Level)
  | lost_reading(Angle, Instrument, Loss)
  | pause
  | new_run(RunName)
  | new_file
  | change(Configuration)
  | zero(Offset, Configuration?, Timing)  // The offset is the lift's.
  | odd_zero(Instrument, Level?)
  | blank_zero(Configuration?)
  | stuck_zeros(Instrument, Loss, Angle)  // Two that read the same, with a dwell between them.

// The model takes about the third power of the number of samples.
pub type Steps = List<Step> where it.size <= 24

const outer_zero: List<Step> = [:zero(1, none, :between)]

pub fn record(steps: [Step], settings: Settings, has_outer_zeros: Bool) -> World {
  outer: List<Step> = if has_outer_zeros { outer_zero } else { [] }
  var log = Recorder {}
  for step in outer + steps + outer { log.apply(step) }
  World { settings, rows: log.rows, zeros: log.zeros, file_count: log.now.file + 1 }
}

type Recorder {
  rows: List<Row> = [],
  zeros: List<ZeroRow> = [],
  now: Row = Row {
    file: 0,
    run: 0,
    name: 0,
    configuration: :clean,
    time: 0,
    readings: [0, 3, 2, 0, 2],
  },
}

fn Recorder.apply(edit self, step: Step) {
  match step {
    :dwell(angle, lift, length) => {
      @now.readings = changed(changed(@now.readings, :alpha, angle), :lift, lift)
      for _ in 0..length { @sample(@now.readings) }
    }
    :set_speed(speed) => @now.readings = changed(@now.readings, :speed, speed)
    :set_drag(drag) => @now.readings = changed(@now.readings, :drag, drag)
    :set_heat(heat) => @now.readings = changed(@now.readings, :heat, heat)
    :lost_reading(angle, lost, loss) =>
      @sample(changed(changed(@now.readings, :alpha, angle), lost, loss.reading(lost)))
    :pause => @now.time += 2
    :new_run(name) => @now.name = name
    :new_file => @now.file += 1
    :change(next) => @now.configuration = next
    :zero(lift, own, timing) => @zero(changed([0; 5], :lift, lift), own, timing)
    :odd_zero(odd, level) => @zero(changed([1, 0, 0, 0, 0], odd, level), none, :between)
    :blank_zero(own) => @zero([none; 5], own, :between)
    :stuck_zeros(stuck, loss, angle) => {
      readings = changed([1, 0, 0, 0, 0], stuck, loss.reading(stuck))
      @zero(readings, none, :between)
      @apply(:dwell(angle, 1, 4))
      @zero(readings, none, :between)
    }
  }
}

fn changed(readings: Readings, instrument: Instrument, value: Int?) -> Readings {
  var result = readings
  result[Int(instrument)] = value
  result
}

// Samples are 2 s apart, unless there was a pause.
fn Recorder.sample(edit self, readings: Readings) {
  @now.time += 2
  if @rows.last() is some(last)
      and (last.name != @now.name or last.configuration != @now.configuration) {
    @now.run += 1
  }

  @rows.push(Row { ..@now, readings })
}

fn Recorder.zero(edit self, readings: Readings, configuration: Configuration?, timing: Timing) {
  while @zeros.any(zero => zero.time >= @now.time + Int(timing)) { @now.time += 2 }
  @zeros.push(ZeroRow { time: @now.time + Int(timing), configuration, readings })
}

// Generated steps seldom visit a point twice between good zeros. These are mostly dwells, at
// lifts that are close enough to agree.
pub fn busy(seed: Int) -> World {
  var rng = random.new(seed)
  steps = List.filled_by(40, _ => busy_step(edit rng))
  settings = Settings {
    required: 1 + rng.below(4),
    max_gap: 2 + rng.below(3),
    ignored: [RunName.of(rng.below(8)), RunName.of(rng.below(8)), RunName.of(rng.below(8))],
    slacks: [Slack.of(rng.below(4)), Slack.of(rng.below(4)), Slack.of(rng.below(4))],
  }

  record(steps, settings, has_outer_zeros: true)
}

fn busy_step(edit rng: random.Rng) -> Step {
  configuration = Configuration.all[rng.below(2)]
  instrument = Instrument.all[rng.below(5)]
  match rng.below(41) {
    0 => :set_speed(3 + rng.below(2))
    1 => :set_drag(rng.below(6))
    2 => :set_heat(rng.below(6))
    3 => :lost_reading(rng.below(4), instrument, Loss.all[rng.below(5)])
    4 => :pause
    5..=7 => :new_run(rng.below(4))
    8..=9 => :new_file
    10 => :change(configuration)
    11 => :zero(rng.below(3), configuration, :between)
    12..=13 => :zero(rng.below(3), none, Timing.all[rng.below(3)])
    14 => :odd_zero(instrument, Level.of(rng.below(7)))
    15 => :blank_zero(none)
    16..=19 => :dwell(rng.below(4), rng.below(6), 1 + rng.below(4))
    20 => :stuck_zeros(instrument, Loss.all[rng.below(5)], rng.below(4))
    21..=24 => :dwell(rng.below(4), 4 * rng.below(2), 1 + rng.below(4))  // Too far for any slack.
    else => :dwell(rng.below(4), 1 + rng.below(2), 1 + rng.below(4))
  }
}

// A busy campaign whose instruments drop out for a few samples at a time, through any change of
// run or target. Most dropouts are of a set channel.
pub fn patchy(seed: Int) -> World {
  var world = busy(seed), rng = random.new(seed)
  for _ in 0..rng.below(16) {
    faulty = (Instrument.all[..] + [Instrument.alpha, :alpha, :speed])[rng.below(8)]
    start = rng.below(world.rows.size + 1)
    for at in start..min(start + 1 + rng.below(6), world.rows.size) {
      loss = (Loss.all[..] + [Loss.blank, :below_range, :above_range])[rng.below(8)]
      world.rows[at].readings[Int(faulty)] = loss.reading(faulty)
    }
  }

  world
}
