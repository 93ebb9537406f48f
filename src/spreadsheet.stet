// Reads CSV files as a spreadsheet saves them, and words each mistake for the person who typed it.
import csv
import time { Date }
import unicode
import ./names { name_key }
import ./units { Figure, Hundredths, Percent, PositiveFigure }

// What's wrong with one row.
pub data Invalid { message: Text }

// All that's wrong with one file. Each message names the file, and the row if there is one.
pub data Mistakes { messages: List<Text> }

// `columns` leaves out "notes", which any file may have.
pub type Table { file: Text, pub readonly columns: List<Text>, rows: List<Row> }

// `number` is the one that a spreadsheet shows beside the row. Blank cells aren't kept.
pub type Row { pub readonly number: Int, cells: Map<Text, Text>, flaw: Flaw? }

// Why a row is refused in any table. In both cases, reading it could lose something that was typed.
type Flaw = cell_without_heading | swallowed_row(column: Text)

fn Flaw.message(self) -> Text {
  match self {
    :cell_without_heading => "a cell is in a column that has no heading"
    :swallowed_row(column) =>
      "{column} has a line break and a comma, so a stray quote may have swallowed a row"
  }
}

pub fn Table.parse(file: Str, bytes: [u8], required: [Text]) -> Table {
  text = bytes.utf8() else fail Mistakes { messages: ["{file}: save this file as CSV UTF-8"] }
  table = read_rows(file, text) catch e {
    fail Mistakes { messages: ["{file}, line {e.line}: {e.kind.message()}"] }
  }

  table.refuse(table.absent(required).map(name => "there is no \"{name}\" column"))
  table
}

fn read_rows(file: Str, text: Str) -> Table {
  var reader = csv.named_reader(text, ',')
  columns = reader.names.map(name => Text(unicode.trim(name))).filter(name => is_read(name))
  reader.rename_columns(name => name_key(name))

  var rows = List<Row>()
  while reader.next() {
    row = current_row(reader)
    if not row.cells.is_empty() or row.flaw is not none { rows.push(row) }
  }

  Table { file, columns, rows }
}

// A spreadsheet may save spare columns with no heading, which are harmless while they're blank. If
// a row has both flaws, the cell without a heading is the one that's reported.
fn current_row(reader: csv.Reader) -> Row {
  var cells = Map<Text, Text>(), flaw: Flaw? = none
  for at, cell in reader.row {
    column = reader.names[at]
    if flaw != :cell_without_heading and may_hold_a_row(cell, column, reader.names.size) {
      flaw = :swallowed_row(column)
    }

    value = unicode.trim(cell)
    if value.is_empty() or column == "notes" { continue }
    if column.is_empty() { flaw = :cell_without_heading } else { cells[column] = value }
  }

  Row { number: reader.row_number, cells, flaw }
}

// Two stray quotes, such as ditto marks, make one cell of all that's between them. Its line break
// may be at either end, so this takes the cell before it's trimmed. A name such as "Hill, east" may
// have a line break there too, so outside the notes it takes a whole row's commas.
fn may_hold_a_row(cell: Str, column: Str, width: Int) -> Bool {
  commas = if column == "notes" { 1 } else { width - 1 }
  (cell.has('\n') or cell.has('\r')) and cell.count(",") >= commas
}

fn is_read(column: Str) -> Bool { name_key(column) is not "" | "notes" }

// Returns the one of `names` that `typed` stands for, by `name_key`.
pub fn find_name(names: [Text], typed: Str) -> Text? {
  key = name_key(typed)
  names.first_where(name => name_key(name) == key)
}

pub fn Table.has_rows(self) -> Bool { not @rows.is_empty() }

// Returns those of the names that no column has.
pub fn Table.absent(self, names: [Text]) -> List<Text> {
  names.filter(name => find_name(@columns, name) is none)
}

// Fails if there are any messages, which are about the file as a whole.
pub fn Table.refuse(self, messages: [Text]) {
  if not messages.is_empty() {
    fail Mistakes { messages: messages.map(message => "{@file}: {message}") }
  }
}

// An unknown column is never skipped, since it could be a misspelled cap.
pub fn Table.allow_only(self, known: [Text]) {
  unknown = @columns.filter(name => find_name(known, name) is none)
  @refuse(unknown.map(name => "the column \"{name}\" isn't one of {known.join(", ")}, notes"))
}

// Goes on after an invalid row, so that one run reports them all.
pub fn Table.each_row(self, read_row: fn(Row) fails Invalid) {
  var messages = List<Text>()
  for row in @rows {
    {
      if row.flaw is some(flaw) { fail Invalid { message: flaw.message() } }
      read_row(row)
    } catch e {
      messages.push("{@file}, row {row.number}: {e.message}")
    }
  }

  if not messages.is_empty() { fail Mistakes { messages } }
}

pub fn Row.has(self, column: Str) -> Bool { @cells.has(name_key(column)) }

pub fn Row.text(self, column: Str) -> Text {
  cell = @cells.get(name_key(column)) else fail Invalid { message: "{column} is blank" }
  if not is_one_line(cell) {
    fail Invalid { message: "{column} has a line break or a control character" }
  }

  cell
}

pub fn is_one_line(text: Str) -> Bool {
  text.char_list().all(c => c >= ' ' and not c.is_unsafe_to_print())
}

// Returns what `parse` makes of a cell. `expected` says what the cell should have held.
pub fn Row.value<T: Owned>(self, column: Str, expected: Str, parse: fn(Str) -> T?) -> T {
  cell = @text(column)
  parse(cell) else fail Invalid { message: "{column} is \"{cell}\", but should be {expected}" }
}

// The number is the one that's written in the column, and is none only if that cell is blank.
pub spec fn Row.says(self, column: Str, number: Hundredths?) -> Bool {
  cell = @cells.get(name_key(column)) else return number is none
  number is not none and Hundredths.read(cell) == number
}

// The cell in the column, if it isn't blank.
pub spec fn Row.cell(self, column: Str) -> Text? { @cells.get(name_key(column)) }

pub fn Row.figure(self, column: Str) -> Figure {
  claim if succeeds { @says(column, result) }

  @value(
    column,
    "a number from 0 to 100000, with up to 2 decimals",
    cell => Figure.of(try Hundredths.read(cell)),
  )
}

pub fn Row.positive_figure(self, column: Str) -> PositiveFigure {
  claim if succeeds { @says(column, result) }

  expected = "a number from 0.01 to 100000, with up to 2 decimals"
  @value(column, expected, cell => PositiveFigure.of(try Hundredths.read(cell)))
}

pub fn Row.percent(self, column: Str) -> Percent {
  claim if succeeds { @says(column, result) }

  @value(
    column,
    "a number from 0 to 100, with up to 2 decimals",
    cell => Percent.of(try Hundredths.read(cell)),
  )
}

pub fn Row.whole_number(self, column: Str, low: Int, high: Int) -> Int {
  claim if succeeds { @cell(column) is some(cell) and cell.to_int() == result }

  @value(column, "a whole number from {low} to {high}", cell => {
    number = try cell.to_int()
    if low <= number <= high { number } else { none }
  })
}

pub fn Row.date(self, column: Str) -> Date {
  claim if succeeds { @cell(column) is some(cell) and Date.parse(cell) == result }

  @value(column, "a date such as 2026-10-31", cell => Date.parse(cell))
}

// Returns the figures in the columns that are named `prefix` and then one of `names`, by name.
// A blank cell has no entry, which isn't the same as a 0.
pub fn Row.figures(self, prefix: Str, names: [Text]) -> Map<Text, Figure> {
  claim if succeeds {
    every name in names { @says(prefixed(prefix, name), result.get(name)) }
  }

  var figures = Map<Text, Figure>()
  for name in names {
    column = prefixed(prefix, name)
    if @has(column) { figures[name] = @figure(column) }
  }

  figures
}

pub fn prefixed(prefix: Str, name: Str) -> Text { "{prefix}{name}" }
