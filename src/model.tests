// Compares the library, from its CSV input on, with a slow model that tries every window. The model
// is written from SPEC.md and README.md, in whole numbers, and calls nothing of the library's.
import ./assessment { assess }
import ./campaign { Campaign }
import ./inputs { Criteria }
import ./reading
import ./verdicts

// So few values that samples, zeros and points often meet, and often land right on a limit.
type Configuration = clean | flaps
type Angle = Int where 0 <= it <= 3
type Lift = Int where 0 <= it <= 5
type Offset = Int where 0 <= it <= 2
type Length = Int where 1 <= it <= 4

const channels_csv = """
  channel,role,low,high,tolerance,drift_limit,repeat_limit
  alpha,set,-9,9,1,,
  lift,measured,-9,5,1,1,1
  """

type Step =
  | dwell(Angle, Lift, Length)
  | lost_reading(Angle)
  | pause
  | new_run
  | change(Configuration)
  | zero(Offset, Configuration?)

// The model takes about the fourth power of the number of samples.
type Steps = List<Step> where it.size <= 24

data Row { run: Int, configuration: Configuration, time: Int, angle: Int, lift: Int? }
data ZeroRow { time: Int, configuration: Configuration?, lift: Int }
data Planned { configuration: Configuration, angle: Angle }
data Window { start: Int, end: Int }

// `run` counts a change of configuration as a new run, though the log keeps the run's name.
type World { required: Int, rows: List<Row> = [], zeros: List<ZeroRow> = [], log: Text = "" }

// Samples are 2 s apart, which is the longest gap allowed, and zeros fall between them.
fn World.record(steps: [Step], required: Int) -> World {
  var world = World { required }, time = 0, run = 0, name = 0, configuration = Configuration.clean
  for step in steps {
    var taken = List<(Int, Int?)>()
    match step {
      :dwell(angle, lift, length) => for _ in 0..length { taken.push((angle, lift)) }
      :lost_reading(angle) => taken.push((angle, none))
      :pause => time += 2
      :new_run => name += 1
      :change(next) => configuration = next
      :zero(lift, own) => {
        if world.zeros.last()?.time == time + 1 { time += 2 }
        world.zeros.push(ZeroRow { time: time + 1, configuration: own, lift })
      }
    }

    for (angle, lift) in taken {
      time += 2
      if world.rows.last()?.configuration != configuration { run += 1 }
      world.rows.push(Row { run: run + name, configuration, time, angle, lift })
      world.log.add("{name},{configuration},{time},{angle},{lift.map(it => "{it}") else ""}\n")
    }
  }

  world
}

fn World.is_visit(self, window: Window, point: Planned) -> Bool {
  rows = @rows[window.start..window.end]
  rows[rows.size - 1].time - rows[0].time == 2 * (rows.size - 1)
    and rows.all(row => row.run == rows[0].run and row.configuration == point.configuration)
    and rows.all(row => (row.angle - point.angle).abs() <= 1 and row.lift is some(0..=4))
}

fn World.lifts(self, window: Window) -> List<Int> {
  @rows[window.start..window.end].filter_map(row => row.lift)
}

// The longest settled window of each visit, if it's long enough.
fn World.stretches(self, point: Planned) -> List<Window> {
  var visits = List<Window>()
  for start in 0..@rows.size {
    for end in start + 1..=@rows.size {
      if not @is_visit(Window { start, end }, point) { break }
      visits.push(Window { start, end })
    }
  }

  whole = visits.filter(visit => visits.count(other => is_within(visit, other)) == 1)
  settled = visits.filter(visit => {
    lifts = @lifts(visit)
    lifts.size >= @required and lifts.all(a => lifts.all(b => a - b <= 2))
  })

  whole.filter_map(visit => {
    inside = settled.filter(window => is_within(window, visit))
    inside.max_by(window => (window.end - window.start, window.start))
  })
}

fn is_within(inner: Window, outer: Window) -> Bool {
  outer.start <= inner.start and inner.end <= outer.end
}

// The sum of the zeros on either side, or none if they don't vouch for the window.
fn World.both_zeros(self, window: Window) -> Int? {
  first = @rows[window.start]
  before = try @zeros.last_where(zero => zero.time < first.time)
  after = try @zeros.first_where(zero => zero.time > first.time)
  if after.time < @rows[window.end - 1].time or (after.lift - before.lift).abs() > 1 { return none }
  for own in [before.configuration, after.configuration] {
    if own is not none and own != first.configuration { return none }
  }

  before.lift + after.lift
}

// Whether a's level is more than the repeat limit of 1 above b's, in exact fractions.
fn World.is_too_high(self, a: Window, b: Window) -> Bool {
  (size_a, size_b) = (a.end - a.start, b.end - b.start)
  zeros = (@both_zeros(a) else panic("a is valid")) - (@both_zeros(b) else panic("b is valid"))
  2 * (@lifts(a).sum() * size_b - @lifts(b).sum() * size_a) > (2 + zeros) * size_a * size_b
}

fn World.visit_count(self, windows: [Window], point: Planned) -> Int {
  var count = min(windows.size, 1)
  for at in 1..windows.size {
    (end, start) = (windows[at - 1].end, windows[at].start)
    absences = @rows[end..start].split_where(row => (row.angle - point.angle).abs() <= 1)
    if @rows[end - 1].run != @rows[start].run or absences.any(rows => rows.size >= @required) {
      count += 1
    }
  }

  count
}

// "missing", "doubtful", or the times of each accepted stretch.
fn World.outcome(self, point: Planned, listing: Int) -> Text {
  found = @stretches(point)
  valid = found.filter(window => @both_zeros(window) is not none)
  if @visit_count(found, point) < listing { return "missing" }
  if @visit_count(valid, point) < listing { return "doubtful" }
  if valid.any(a => valid.any(b => @is_too_high(a, b))) { return "doubtful" }
  valid.map(window => "{@rows[window.start].time}-{@rows[window.end - 1].time}").join(" ")
}

fn real_campaign(world: World, plan: [Planned]) -> Campaign {
  var plan_csv = "point,configuration,alpha\n", zeros_csv = "time,configuration,lift\n"
  for at, point in plan { plan_csv.add("{at},{point.configuration},{point.angle}\n") }
  for zero in world.zeros {
    zeros_csv.add("{zero.time},{zero.configuration.map(it => "{it}") else ""},{zero.lift}\n")
  }

  channels = reading.read_channels(channels_csv)
  Campaign.new(
    Criteria { required_samples: world.required, max_gap: 2 },
    channels,
    reading.read_plan(plan_csv, channels),
    reading.read_runs("run,configuration,time,alpha,lift\n{world.log}", channels),
    reading.read_zeros(zeros_csv, channels),
  )
}

fn real_outcome(campaign: Campaign, verdict: verdicts.Verdict) -> Text {
  match verdict {
    :missing(_) => "missing"
    :doubtful(_) => "doubtful"
    :accepted(measurements) => measurements
      .map(measurement => {
        times = measurement.stretch.samples(campaign).map(sample => sample.time.to_int(:down))
        "{times[0]}-{times[times.size - 1]}"
      })
      .join(" ")
  }
}

test "every verdict matches the model's" (steps: Steps, required: Length, has_outer_zeros: Bool) {
  outer: List<Step> = if has_outer_zeros { [:zero(1, none)] } else { [] }
  world = World.record(outer + steps + outer, required)

  // Every condition is planned twice.
  var once = List<Planned>()
  for configuration in Configuration.all {
    for angle in 0..=3 { once.push(Planned { configuration, angle }) }
  }

  plan = once + once
  campaign = real_campaign(world, plan)
  for at, verdict in assess(campaign).verdicts {
    expect real_outcome(campaign, verdict) == world.outcome(plan[at], 1 + at / once.size)
  }
}
