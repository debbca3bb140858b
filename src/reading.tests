import ./fixtures { channels, channels_header, dwell, point, refusal, run }

test "channels are read" {
  rows = "speed,set,0,80,0.1,,\nalpha,set,-20,20,0.05,,\nlift,measured,-500,500,1,0.5,2\n"
  expect read_channels(channels_header + rows) == channels
}

test "a misspelled limit can't turn its check off" {
  (name, typo) = each(("drift_limit", "drift"), ("repeat_limit", "repeat"))
  expect refusal(() => { _ = read_channels(channels_header.replace(name, typo)) })
    == sheet.Error { line: 1, message: "there's no column named {name}" }
}

test "a limit that can't be used is refused, and not rounded or turned off" {
  limit = each("O.5", "-1", "NaN", "1e-12")
  (column, cells) = each(
    ("tolerance", "{limit},1,1"),
    ("drift_limit", "1,{limit},1"),
    ("repeat_limit", "1,1,{limit}"),
  )
  expect refusal(() => {
    _ = read_channels("{channels_header}lift,measured,-9,9,{cells}\n")
  }).message == "{column}: expected a number from 0 to 1e9, with at most 9 decimal places"
}

test "a channel needs a known role and a name of its own" {
  expect read_channels(channels_header + "speed,fixed,0,80,0.1,,\n") fails sheet.Error {
    line: 2,
    message: "role: expected set or measured",
  }

  name = each("point", "configuration", "ignore_runs", "approach", "slack", "run", "time")
  expect refusal(() => {
    _ = read_channels(channels_header + "{name},set,0,80,0.1,,\n")
  }) == sheet.Error { line: 2, message: "channel: {name} is the name of another column" }
}

test "a plan is read, whatever the order of its columns" {
  text =
    "alpha,point,note,speed,configuration,ignore_runs\n2,A,x,30,clean,\n-4,B,,30,flaps,7; 9 b;\n"
  expect read_plan(text, channels) == Plan {
    points: [point("A", 2), Point { ..point("B", -4, "flaps"), ignored_runs: ["7", "9 b"] }],
    unused_columns: ["note"],
  }
}

test "a plan's unused columns are all but its own, the channels' and the blank ones" {
  header = "time,point,, Lift ,lift,configuration,,speed,alpha,ignore_runs,approach, ,slack,run\n"
  expect read_plan(header, channels).unused_columns == ["time", "Lift", "run"]
}

test "a plan has a target for each set channel, and no other" {
  expect read_plan("point,configuration,speed\n", channels) fails sheet.Error {
    message: "there's no column named alpha",
    ..,
  }

  expect read_plan("point,configuration,speed,alpha\nA,clean,30,\n", channels) fails sheet.Error {
    line: 2,
    ..,
  }

  expect read_plan(
    "point,configuration,speed,alpha,lift\nA,clean,30,0,\nB,clean,30,2,5\n",
    channels,
  ) fails sheet.Error {
    line: 3,
    message: "lift: a channel can only have a target if its role is set",
  }
}

// Reads a plan with this one approach, in a tunnel whose angle has a name of several words.
fn approach_in(cell: Str) -> Approach? fails sheet.Error {
  named: List<Channel> = [channels[0], Channel { ..channels[1], name: "rising flap" }, channels[2]]
  text = "point,configuration,speed,rising flap,approach\nA,clean,30,2,{cell}\n"
  read_plan(text, named).points[0].approach
}

test "an approach is blank, or is a set channel and a direction" {
  expect approach_in(each("", "  ")) is none
  expect approach_in(" speed rising ") == Approach { channel: 0, direction: :rising }
  expect approach_in("rising flap falling") == Approach { channel: 1, direction: :falling }
}

test "any other approach is refused" {
  cell = each(
    "speed",
    "rising",
    "rising flap",
    "speed up",
    "speed Rising",
    "Speed rising",
    "speed  rising",
    "speed\trising",
    "lift rising",
    "beta rising",
    "speed rising;rising flap falling",
  )
  expect approach_in(cell) fails sheet.Error {
    line: 2,
    message: "approach: expected a set channel's name, a space, and rising or falling",
  }
}

fn slacks_in(rows: Str) -> List<Slack> fails sheet.Error {
  read_plan("point,slack,configuration,speed,alpha\n{rows}", channels).points.map(it => it.slack)
}

test "a slack is a whole number from 1 to 100, or a blank for 1" {
  (cell, slack) =
    each(("", 1), (" ", 1), ("1", 1), (" 3.0 ", 3), ("+3", 3), ("1e1", 10), ("100", 100))
  expect slacks_in("A,{cell},clean,30,2\n") == [slack]
  expect slacks_in("A,3.{"0".repeat(30)},clean,30,2\n") == [3]
}

test "any other slack is refused, and not rounded" {
  cell = each("0", "-3", "101", "2.5", "3.0000000001", "0.9999999999", "1e99", "NaN", "x3", "3 3")
  expect slacks_in("A,{cell},clean,30,2\n") fails sheet.Error {
    line: 2,
    message: "slack: expected a whole number from 1 to 100, or a blank",
  }
}

test "a row with nothing but a slack of 1 is passed over, as it would be without the column" {
  expect slacks_in("A,2,clean,30,2\n,1,,,\n ,1.0,, ,\n") == [2]
  expect slacks_in(each(",2,,,", ",x,,,", "A,1,,,", ",1,,,2")) fails sheet.Error { line: 2, .. }
}

test "samples are split into runs by name and by configuration" {
  text = """
    time,run,configuration,speed,alpha,lift,operator
    10,1,clean,30,2,5,Ann
    11,1,clean,30,2,,Ann
    12,1,flaps,30,2,7,Ann
    13,2,flaps,30,2,8,Ann
    """
  expect read_runs(text, channels) == [
    run("1", dwell(10, 2, [5, none])),
    run("1", dwell(12, 2, [7]), "flaps"),
    run("2", dwell(13, 2, [8]), "flaps"),
  ]
}

test "a sample needs every channel's column, and a configuration" {
  expect read_runs("time,run,configuration,speed,alpha\n", channels) fails sheet.Error {
    message: "there's no column named lift",
    ..,
  }

  expect read_runs(
    "time,run,configuration,speed,alpha,lift\n1,1,clean,30,2,5\n2,1,,30,2,5\n",
    channels,
  ) fails sheet.Error { line: 3, message: "configuration: can't be blank" }
}

test "zeros need a column only for the channels whose drift is checked" {
  expect read_zeros("time,configuration,lift\n5,clean,0.1\n9,,\n", channels) == [
    Zero { time: 5, configuration: "clean", readings: [none, none, 0.1] },
    Zero { time: 9, readings: [none, none, none] },
  ]
  expect read_zeros("time,configuration,speed\n", channels) fails sheet.Error {
    message: "there's no column named lift",
    ..,
  }
}

// Every kind of channel: set or measured, and with or without a drift limit.
const all_kinds: List<Channel> = [
  Channel { ..channels[0], drift_limit: 1 },
  channels[1],
  channels[2],
  Channel { ..channels[2], name: "heat", drift_limit: none },
]

// Spoils one column's name, and then its cell in a file's one row.
fn expect_needed(
  header: Str,
  row: Str,
  column: Str,
  bad_cell: Str,
  read_text: fn(Str) fails sheet.Error,
) {
  read_text("{header}\n{row}\n")
  at = header.split(',').list().find(column) else panic("the header has the column")
  absent = refusal(() => read_text("{replace_cell(header, at, "other")}\n{row}\n"))
  expect absent.message == "there's no column named {column}"
  spoiled = refusal(() => read_text("{header}\n{replace_cell(row, at, bad_cell)}\n"))
  expect spoiled.line == 2 and spoiled.message.starts_with("{column}: ")
}

fn replace_cell(row: Str, at: Int, cell: Str) -> Text {
  var cells = row.split(',').map(own => Text(own))
  cells[at] = cell
  cells.join(",")
}

test "a plan is refused for each column that's absent or spoiled" {
  (column, cell) = each(("point", ""), ("configuration", ""), ("speed", "x"), ("alpha", "NaN"))
  expect_needed("point,configuration,speed,alpha", "A,clean,30,2", column, cell, text => {
    _ = read_plan(text, all_kinds)
  })
}

test "samples are refused for each column that's absent or spoiled" {
  (column, cell) = each(
    ("run", ""),
    ("configuration", ""),
    ("time", ""),
    ("speed", "x"),
    ("alpha", "x"),
    ("lift", "x"),
    ("heat", "x"),
  )
  expect_needed(
    "run,configuration,time,speed,alpha,lift,heat",
    "1,clean,5,30,2,7,20",
    column,
    cell,
    text => { _ = read_runs(text, all_kinds) },
  )
}

test "zeros are refused for each column that's absent or spoiled" {
  column = each("time", "speed", "lift")
  expect_needed("time,configuration,speed,lift", "5,clean,0,0", column, "x", text => {
    _ = read_zeros(text, all_kinds)
  })

  // Without this column, each zero would hold for every configuration.
  expect read_zeros("time,speed,lift\n5,0,0\n", all_kinds) fails sheet.Error {
    message: "there's no column named configuration",
    ..,
  }
}

// Names that a loose comparison would mix up.
table Name | text: Text {
  short    | "f1"
  long     | "f10"
  capital  | "F1"
  spaced   | "f 1"
}

// So few values that rows are often blank, out of order or the same as the one before.
type Small = Int where -1 <= it <= 1
data Row { name: Name, configuration: Name, time: Small, values: [Small?; 2] }

fn Row.readings(self) -> List<Reading?> { @values[..].map(value => Reading(try value)) }

fn Row.cells(self) -> Text {
  @values[..].map(value => value.map(it => "{it}") else "").join(",")
}

test "every row of samples is read, under its own run and configuration" (rows: List<Row>) {
  lines = rows.map(row => "{row.cells()},{row.name.text},{row.configuration.text},{row.time}\n")
  expected = rows.chunks_by(row => (row.name, row.configuration)).map(piece => Run {
    name: piece[0].name.text,
    configuration: piece[0].configuration.text,
    samples: piece.map(row => Sample { time: inputs.Time(row.time), readings: row.readings() }),
  })

  expect read_runs("speed,alpha,run,configuration,time\n{lines.join("")}", channels[..2])
    == expected
}

test "every row of zeros is read" (rows: List<(Row, Bool)>) {
  var text = "speed,alpha,configuration,time\n", expected = List<Zero>()
  for (row, holds_for_all) in rows {
    configuration: Text? = if holds_for_all { none } else { row.configuration.text }
    text.add("{row.cells()},{configuration else ""},{row.time}\n")
    expected.push(Zero { time: inputs.Time(row.time), configuration, readings: row.readings() })
  }

  expect read_zeros(text, channels[..2].map(it => Channel { ..it, drift_limit: 1 })) == expected
}

test "every row of a plan is read" (rows: List<(Name, Name, Small, List<Name>)>) {
  var text = "ignore_runs,point,configuration,speed,alpha\n", expected = List<Point>()
  for (name, configuration, alpha, ignored) in rows {
    ignored_runs = ignored.map(it => it.text)
    text.add("{ignored_runs.join(";")},{name.text},{configuration.text},30,{alpha}\n")
    expected.push(Point { ..point(name.text, Reading(alpha), configuration.text), ignored_runs })
  }

  expect read_plan(text, channels) == Plan { points: expected }
}
