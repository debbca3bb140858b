// Tests that a column that's passed over changes nothing that's read from any of the four kinds of
// file, even if it has stray quotes.
import csv
import ./fixtures
import ./inputs { Channel, Point, Sample, Zero }
import ./reading
import ./sheet

type Kind = channels | plan | samples | zeros

// A header and three rows, with just the columns that are used.
fn Kind.cells(self) -> List<List<Text>> {
  text = match self {
    :channels => """
      channel,role,low,high,tolerance,drift_limit,repeat_limit
      speed,set,0,80,0.1,,
      alpha,set,-20,20,0.05,,
      lift,measured,-500,500,1,0.5,2
      """
    :plan => """
      point,configuration,speed,alpha
      A,clean,30,0
      B,clean,30,2
      C,flaps,30,2
      """
    :samples => """
      run,configuration,time,speed,alpha,lift
      1,clean,10,30,2,5
      1,clean,11,30,2,
      2,flaps,12,30,2,7
      """
    :zeros => """
      time,configuration,lift
      0,,0
      20,clean,0.9
      50,,
      """
  }

  text.lines().map(line => line.split(',').map(cell => Text(cell)))
}

type Record = channel(Channel) | point(Point) | sample(Text, Text, Sample) | zero(Zero)

// One for each row.
fn Kind.records(self, text: Str) -> List<Record> fails sheet.Error {
  match self {
    :channels => reading.read_channels(text).map(it => Record.channel(it))
    :plan => reading.read_plan(text, fixtures.channels).points.map(it => Record.point(it))
    :samples => reading.read_runs(text, fixtures.channels).flat_map(run => {
      run.samples.map(it => Record.sample(run.name, run.configuration, it))
    })
    :zeros => reading.read_zeros(text, fixtures.channels).map(it => Record.zero(it))
  }
}

fn as_csv(rows: [List<Text>]) -> Text {
  var out = csv.Writer.for_programs(',')
  for row in rows { out.write_row(row) }
  out.take_text()
}

table Heading | text: Text {
  empty       | ""
  space       | " "
  spaces      | "  "
  tab         | "\t"
  note        | "note"
  padded_note | " note "
  two_lines   | "Notes\n(optional)"
  alpha       | "alpha"  // The zeros don't use it, since it has no drift limit.
}

type Place = Int where 0 <= it <= 7
data Column { heading: Heading, place: Place, cells: [Text; 3] }
type Columns = List<Column> where it.size <= 5

test "other columns change nothing that's read, unless a heading is repeated" (others: Columns) {
  kind = each(Kind.all)
  var rows = kind.cells()
  for column in others {
    place = min(column.place, rows[0].size)
    rows[0].insert(place, column.heading.text)
    for at, cell in column.cells {
      rows[at + 1].insert(place, cell.replace("\n", " ").replace("\r", " "))
    }
  }

  names = rows[0].map(name => Text(name.trim())).filter(name => not name.is_empty())
  if Set.of(names).size == names.size {
    expect kind.records(as_csv(rows)) == kind.records(as_csv(kind.cells()))
  } else {
    expect kind.records(as_csv(rows)) fails sheet.Error {
      line: 1,
      message: "two columns have the same name",
    }
  }
}

// What people type in a column of notes.
table Note | text: Text {
  blank    | ""
  word     | "cold"
  ditto    | "\""
  opened   | "\"cold"
  inches   | "3\""
  quoted   | "\"cold, 3\"\" strip\""
}

table Ending | text: Text {
  lf         | "\n"
  cr_lf      | "\r\n"
  cr         | "\r"
}

test "unless a file is refused, each line is read as it would be alone" {
  kind = each(Kind.all)
  is_first = each(false, true)
  ending = each(Ending.all)
  rows = kind.cells()
  with_notes = ["note", each(Note.all).text, each(Note.all).text, each(Note.all).text]
  lines = List.filled_by(rows.size, at => {
    cells = rows[at].join(",")
    if is_first { "{with_notes[at]},{cells}" } else { "{cells},{with_notes[at]}" }
  })

  header = "{lines[0]}\n"
  together = kind.records(header + lines[1..].join(ending.text)) catch _ { return }
  expect together.size == 3
  expect together == lines[1..].flat_map(line => kind.records(header + line))
}
