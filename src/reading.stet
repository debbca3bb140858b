// Reads each kind of input from CSV. Columns are found by name, and any others are passed over.
import ./inputs {
  Approach, Channel, Direction, Limit, Plan, Point, Reading, Role, Run, Sample, Slack, Zero,
  reserved_names,
}
import ./sheet { Sheet }

pub fn read_channels(text: Str) -> List<Channel> fails sheet.Error {
  var rows = Sheet(text)
  name = rows.column("channel")
  role = rows.column("role")
  low = rows.column("low")
  high = rows.column("high")
  tolerance = rows.column("tolerance")

  // These two have to be there even if they're blank, so that a typo can't turn a check off.
  drift_limit = rows.column("drift_limit")
  repeat_limit = rows.column("repeat_limit")

  var channels = List<Channel>()
  while rows.next() {
    if reserved_names.has(rows.cell(name)) {
      fail rows.error(name, "{rows.cell(name)} is the name of another column")
    }

    channels.push(Channel {
      name: rows.name(name),
      role: Role.from_name(rows.cell(role)) else fail rows.error(role, "expected set or measured"),
      low: rows.number(low),
      high: rows.number(high),
      tolerance: rows.limit(tolerance),
      drift_limit: optional_limit(rows, drift_limit),
      repeat_limit: optional_limit(rows, repeat_limit),
    })
  }

  channels
}

fn optional_limit(rows: Sheet, column: Int) -> Limit? {
  if rows.cell(column).is_empty() { none } else { rows.limit(column) }
}

pub fn read_plan(text: Str, channels: [Channel]) -> Plan fails sheet.Error {
  var rows = Sheet(text)
  name = rows.column("point")
  configuration = rows.column("configuration")
  ignore_runs = rows.find_column("ignore_runs")
  approach = rows.find_column("approach")
  slack = rows.find_column("slack")
  columns = channels.map(channel => {
    if channel.role == :set {
      some(rows.column(channel.name))
    } else {
      rows.find_column(channel.name)
    }
  })

  var points = List<Point>()
  while rows.next() {
    // A spreadsheet's column of 1s may run on below the plan, and has to change nothing.
    if slack is some(column) and rows.has_only(column) and slack_in(rows, column) == 1 { continue }

    points.push(Point {
      name: rows.name(name),
      configuration: rows.name(configuration),
      targets: List.filled_by(channels.size, at => target(rows, try columns[at], channels[at])),
      ignored_runs: if ignore_runs is some(column) { split_names(rows.cell(column)) } else { [] },
      approach: if approach is some(column) {
        optional_approach(rows, column, channels)
      } else {
        none
      },
      slack: if slack is some(column) { slack_in(rows, column) } else { 1 },
    })
  }

  Plan {
    points,
    unused_columns: rows.other_headings(
      columns + [name, configuration, ignore_runs, approach, slack]
    ),
  }
}

// A target for a measured channel is refused, since passing over it would accept any value.
fn target(rows: Sheet, column: Int, channel: Channel) -> Reading? {
  if channel.role == :set { return rows.number(column) }
  if rows.cell(column).is_empty() { return none }
  fail rows.error(column, "a channel can only have a target if its role is set")
}

// A channel's name may have spaces, so the direction is what follows the last one.
fn optional_approach(rows: Sheet, column: Int, channels: [Channel]) -> Approach? {
  if rows.cell(column).is_empty() { return none }
  if rows.cell(column).cut_last(' ') is (name, some(word))
      and channels.find_where(own => own.name == name and own.role == :set) is some(channel)
      and Direction.from_name(word) is some(direction) {
    return Approach { channel, direction }
  }

  fail rows.error(column, "expected a set channel's name, a space, and rising or falling")
}

type Whole = Decimal(0)

// It's read as a decimal, since a spreadsheet may write 3 as 3.0.
fn slack_in(rows: Sheet, column: Int) -> Slack {
  if rows.cell(column).is_empty() { return 1 }
  if Whole.read(rows.cell(column)) is some(number) and Slack.of(number.units) is some(slack) {
    return slack
  }

  fail rows.error(column, "expected a whole number from 1 to 100, or a blank")
}

fn split_names(cell: Str) -> List<Text> {
  cell.split(';').map(name => Text(name.trim())).filter(name => not name.is_empty())
}

// A new run starts wherever the run's name or the configuration changes.
pub fn read_runs(text: Str, channels: [Channel]) -> List<Run> fails sheet.Error {
  var rows = Sheet(text)
  name = rows.column("run")
  configuration = rows.column("configuration")
  time = rows.column("time")
  columns = channels.map(channel => some(rows.column(channel.name)))

  var runs = List<Run>()
  while rows.next() {
    continues = runs.last() is some(last)
      and last.name == rows.cell(name)
      and last.configuration == rows.cell(configuration)
    if not continues {
      runs.push(Run { name: rows.name(name), configuration: rows.name(configuration), samples: [] })
    }

    runs[runs.size - 1].samples.push(Sample {
      time: rows.time(time),
      readings: readings(rows, columns),
    })
  }

  runs
}

// A channel with no drift limit has no zero, so its column is passed over.
pub fn read_zeros(text: Str, channels: [Channel]) -> List<Zero> fails sheet.Error {
  var rows = Sheet(text)
  time = rows.column("time")
  configuration = rows.column("configuration")
  columns = channels.map(channel => {
    if channel.drift_limit is none { none } else { some(rows.column(channel.name)) }
  })

  var zeros = List<Zero>()
  while rows.next() {
    zeros.push(Zero {
      time: rows.time(time),
      configuration: if rows.cell(configuration).is_empty() {
        none
      } else {
        Text(rows.cell(configuration))
      },
      readings: readings(rows, columns),
    })
  }

  zeros
}

fn readings(rows: Sheet, columns: [Int?]) -> List<Reading?> {
  columns.map(column => rows.reading(try column))
}
