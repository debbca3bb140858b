import random
import ./fixtures { refusal }

// Reads a row's column 1, which is named x and has this cell.
fn with_cell<T: Owned>(cell: Str, read_cell: fn(Sheet) -> T fails Error) -> T {
  text = "id,x\n1,{cell}\n"
  var rows = Sheet(text)
  expect rows.next()
  read_cell(rows)
}

test "a spreadsheet's export is read" {
  var rows = Sheet("\u{feff}a, b \r\n,\r\n\r\n\"x, y\", z \r\n,\r\n")
  expect rows.column("b") == 1
  expect rows.next()
  expect rows.cell(0) == "x, y" and rows.cell(1) == "z"
  expect not rows.next()
}

test "a column is only found by its exact name" {
  expect Sheet("lift rate,Lift,net lift,lif,lift\n").column("lift") == 4
}

test "malformed CSV is refused, with its line" {
  expect Sheet("\"a,b\n") fails Error { line: 1, .. }
  expect Sheet("a, a\n") fails Error { line: 1, .. }
  var rows = Sheet("a,b\n1,2\n{each("3", "3,4,5", ",,")}\n")
  expect rows.next()
  expect rows.next() fails Error {
    line: 3,
    message: "a row has a different number of cells than the header",
  }
}

test "a cell that runs over lines is refused, by its column and the line where its row begins" {
  (row, column) = each(
    ("\"1\n2\",,", "a"),
    ("1,\"2\r\n3\",\"4\n5\"", "b"),
    ("1,\"2\r3\",", "b"),
    ("1,\"2\n\",", "b"),    // Trimming would hide this one,
    (",\"\n\",", "b"),      // and this row is blank.
    ("1,\"\n2,3,\"", "b"),  // These marks are in different columns, so the row is short too.
    ("1,2,\"\n3,4,\"", "column 3"),
  )
  var rows = Sheet("a,b,\"\n\"\n\n{row}\n")
  expect refusal(() => { _ = rows.next() }).text()
    == "line 4: {column}: can't run over more than one line; check its quotes"
}

test "any number of headings may be blank" {
  expect Sheet(" ,a, ,,,\" \",b\n").other_headings([]) == ["a", "b"]
}

test "an empty file has no columns" {
  expect Sheet(each("", "\n\n")).column("a") fails Error { line: 1, .. }
}

test "readings are exact, and extra places are rounded" {
  expect with_cell("30.1", row => row.reading(1)) == 30.1
  expect with_cell("-1.5e-3", row => row.reading(1)) == -0.0015
  expect with_cell("0.30000000000000004", row => row.reading(1)) == 0.3
  expect with_cell("1799335860.1234567", row => row.time(1)) == 1799335860.123457
}

test "a logger's marks for no value are lost readings" {
  expect with_cell(
    each("", " ", "NaN", "-nan", "-Inf", "9.9E37", "2e9", "1.7e308"),
    row => row.reading(1),
  ) is none
}

// The first is the largest float, rounded to 15 digits as some loggers print it.
test "a number that's too large for a float is a lost reading too" {
  expect with_cell(each("1.79769313486232E+308", "1e999", "-1e999"), row => row.reading(1)) is none
  expect with_cell("9".repeat(400), row => row.reading(1)) is none
}

test "an exponent can be of any length" {
  huge = "9".repeat(30)
  expect with_cell(each("1e-{huge}", "0e{huge}", "4.9e-324"), row => row.reading(1)) == 0
  expect with_cell("1e{huge}", row => row.reading(1)) is none
  expect with_cell("2.5e0002", row => row.reading(1)) == 250
}

test "a number that overflows as it's rounded is a lost reading" {
  expect with_cell(each("", "-") + "9223372036.8547758075", row => row.reading(1)) is none
}

test "a cell that can't be used is refused, with its line and column" {
  expect with_cell("3O.1", row => row.reading(1)) fails Error {
    line: 2,
    message: "x: expected a number or a blank, but found 3O.1",
  }

  expect with_cell(
    each("1e999x", "1e", "e999", "1.2.3", "0x10"),
    row => row.reading(1),
  ) fails Error { line: 2, .. }
  expect with_cell(each("", "NaN", "2e9", "1e999"), row => row.number(1)) fails Error {
    line: 2,
    ..,
  }

  expect with_cell(each("", "-1", "1e-12"), row => row.limit(1)) fails Error { line: 2, .. }
  expect with_cell(each("", "10:30", "2e12"), row => row.time(1)) fails Error { line: 2, .. }
  expect with_cell(" ", row => Text(row.name(1))) fails Error {
    line: 2,
    message: "x: can't be blank",
  }
}

// The digits of a random number of whole units, followed by up to 12 more.
fn long_number(edit rng: random.Rng) -> (Int, Text) {
  units = rng.below(Int(10).pow(rng.below(19)))
  near_a_tie: List<Text> = ["", "4", "49999", "5", "50000", "000", "999"]
  (units, "{near_a_tie[rng.below(near_a_tie.size)]}{rng.below(Int(10).pow(rng.below(8)))}")
}

// Writes units and their further digits, with a decimal point or else with an exponent.
fn spelled(units: Int, further: Str, places: Int, has_exponent: Bool) -> Text {
  if has_exponent { return "{units}{further}E-{places + further.size}" }
  scale = Int(10).pow(places)
  "{units / scale}.{(units % scale).zero_pad(places)}{further}"
}

test "a number of any length is rounded to the nearest, and away from 0 in a tie" (seed: Int) {
  var rng = random.new(seed)
  (units, further) = long_number(edit rng)
  (sign, factor) = each(("", 1), ("+", 1), ("-", -1))
  has_exponent = each(false, true)
  nearest = factor * if further[0] >= '5' { units + 1 } else { units }

  amount = sign + spelled(units, further, 9, has_exponent)
  expect with_cell(amount, row => row.reading(1))?.units == nearest
  expect with_cell(amount, row => row.number(1)).units == nearest
  time = sign + spelled(units, further, 6, has_exponent)
  expect with_cell(time, row => row.time(1)).units == nearest
}
