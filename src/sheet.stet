// A CSV text with a header, read a row at a time. Spaces around names and cells don't count.
import csv
import decimal
import ./inputs { Limit, Quantity, Reading, Seconds, Time }

pub data Error { line: Int, message: Text }

Error is Shown {
  fn text(self) -> Text { "line {@line}: {@message}" }
}

pub type Sheet { headings: List<Text>, rows: csv.Reader }

// csv.named_reader would compare the headings before they're trimmed, and so refuse two blank ones.
pub fn Sheet.new(text: Str) -> Sheet fails Error {
  var rows = csv.reader(text, ',')
  _ = rows.next() catch e { fail malformed(e) }
  headings = rows.row.map(heading => Text(heading.trim()))
  names = headings.filter(heading => not heading.is_empty())
  if Set.of(names).size < names.size {
    fail malformed(csv.ParseError { line: rows.line, kind: :duplicate_column })
  }

  Sheet { headings, rows }
}

fn malformed(problem: csv.ParseError) -> Error {
  Error { line: problem.line, message: "{problem.kind.message()}" }
}

// Moves to the next row, past any that are only commas, as spreadsheets often write.
pub fn Sheet.next(edit self) -> Bool fails Error {
  loop {
    has_row = @rows.next() catch e { fail malformed(e) }
    if not has_row { return false }
    @check_row()
    if @rows.row.any(cell => not cell.is_blank()) { return true }
  }
}

const line_breaks = ascii_set("\r\n")

// Two ditto marks make one cell of all the rows between them, and nothing tells that from a long
// note. They can spoil the count of cells too, so they're looked for first.
fn Sheet.check_row(self) fails Error {
  for column, cell in @rows.row.first_items(@headings.size) {
    if cell.find_in(line_breaks) is not none {
      fail @error(column, "can't run over more than one line; check its quotes")
    }
  }

  if @rows.row.size != @headings.size {
    fail malformed(csv.ParseError { line: @rows.line, kind: :wrong_cell_count })
  }
}

pub fn Sheet.find_column(self, name: Str) -> Int? { @headings.find_where(own => own == name) }

pub fn Sheet.column(self, name: Str) -> Int fails Error {
  @find_column(name) else fail Error { line: @rows.line, message: "there's no column named {name}" }
}

// The headings of all but these columns, from left to right, without any that are blank.
pub fn Sheet.other_headings(self, columns: [Int?]) -> List<Text> {
  var others = List<Text>()
  for column, heading in @headings {
    if not columns.has(column) and not heading.is_empty() { others.push(heading) }
  }

  others
}

// A failure for one of the current row's cells.
pub fn Sheet.error(self, column: Int, message: Str) -> Error {
  name = if @headings[column].is_empty() { "column {column + 1}" } else { @headings[column] }
  Error { line: @rows.line, message: "{name}: {message}" }
}

pub fn Sheet.cell(self, column: Int) -> Str { @rows.row[column].trim() }

// Whether the current row is blank, apart from this column.
pub fn Sheet.has_only(self, column: Int) -> Bool {
  @rows.row[..column].all(cell => cell.is_blank())
    and @rows.row[column + 1..].all(cell => cell.is_blank())
}

pub fn Sheet.name(self, column: Int) -> Str fails Error {
  if @cell(column).is_empty() { fail @error(column, "can't be blank") }
  @cell(column)
}

// Loggers write a blank, NaN, Inf or a marker such as 9.9E37 where they have no value. Those are
// none, since no instrument's range has them.
pub fn Sheet.reading(self, column: Int) -> Reading? fails Error {
  text = @cell(column)
  if read_rounded<Quantity>(text) is some(number) { return Reading.of(number) }
  if text.is_empty() or decimal.split(text) is not none { return none }
  if text.trim_chars(signs).lower_ascii() is "nan" | "inf" | "infinity" { return none }
  fail @error(column, "expected a number or a blank, but found {text}")
}

const signs = ascii_set("+-")

pub fn Sheet.number(self, column: Int) -> Reading fails Error {
  if read_rounded<Quantity>(@cell(column)) is some(number) and Reading.of(number) is some(reading) {
    return reading
  }

  fail @error(column, "expected a number from -1e9 to 1e9")
}

// A limit isn't rounded. One too fine to hold would mean that the readings are too, and rounding
// those would make any channel look steady.
pub fn Sheet.limit(self, column: Int) -> Limit fails Error {
  if Quantity.read(@cell(column)) is some(number) and Limit.of(number) is some(limit) {
    return limit
  }

  fail @error(column, "expected a number from 0 to 1e9, with at most 9 decimal places")
}

pub fn Sheet.time(self, column: Int) -> Time fails Error {
  if read_rounded<Seconds>(@cell(column)) is some(number) and Time.of(number) is some(time) {
    return time
  }

  fail @error(column, "expected a number of seconds from -1e12 to 1e12")
}

// Programs often print all of a float's digits, so extra decimal places are rounded off. This goes
// by the digits, since a float is too short for a time such as 1799335860.100000499.
fn read_rounded<D: Decimal>(text: Str) -> D? {
  if D.read(text) is some(exact) { return exact }

  written = try decimal.split(text)
  (digits, scale) = written.significant()
  kept = digits.size + scale + D.places
  var units = 0
  for at in 0..kept {
    // The first digit isn't 0, so however large the exponent, this soon overflows and ends.
    shifted = try units.checked_mul(10)
    units = try shifted.checked_add(digit_at(digits, at))
  }

  if digit_at(digits, kept) >= 5 { units = try units.checked_add(1) }
  D.units(if written.is_negative { -units } else { units })
}

// A number has zeros on both sides of its significant digits.
fn digit_at(digits: Str, at: Int) -> Int {
  if digits.get(at) is some(digit) { Int(digit) - '0' } else { 0 }
}
