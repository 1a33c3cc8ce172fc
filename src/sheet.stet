// Reads the manager's spreadsheets strictly, and says where each mistake is.
import csv
import time
import unicode
import ./days { Day, Span }
import ./stays { Source }

pub data Mistake { source: Source, message: Text }

// A file's name and columns. Any file may also have a column called "note", which is ignored.
pub data Layout { file: Text, required: List<Text>, optional: List<Text> = [] }

// Blank cells are left out, and the rest are trimmed.
pub type Row { pub readonly source: Source, cells: Map<Text, Text> }

pub fn Layout.mistake(self, line: Int, message: Str) -> Mistake {
  Mistake { source: Source { file: @file, line }, message }
}

pub fn Layout.rows(self, text: Str) -> List<Row> {
  @read_rows(text) catch csv.ParseError(e) { fail @mistake(e.line, "{e.kind.message()}") }
}

fn Layout.read_rows(self, text: Str) -> List<Row> {
  // Only the header is used to guess, since cells may hold lists with semicolons.
  header = text.lines().first_where(line => not line.is_blank()) else ""
  separator = csv.guess_separator(header)
  var reader = csv.named_reader(text, separator)
  reader.rename_columns(name => unicode.trim(name).lower_ascii())
  @check_header(reader.names, reader.line)

  var rows = List<Row>()
  while reader.next() {
    var cells = Map<Text, Text>()
    for at, column in reader.names {
      if holds_rows(reader.row[at], separator, before: at, after: reader.names.size - 1 - at) {
        fail @mistake(
          reader.line,
          "a quote here joins this row to the next; remove both quotes, or put the cell on one line",
        )
      }

      cell = unicode.trim(reader.row[at])
      if cell.is_empty() or column == "note" { continue }
      if column.is_empty() {
        fail @mistake(reader.line, "\"{cell}\" is in a column with no name")
      }

      cells[column] = cell
    }

    if not cells.is_empty() {
      rows.push(Row { source: Source { file: @file, line: reader.line }, cells })
    }
  }

  rows
}

// Two stray quotes, such as ditto marks, make one cell of all that's between them. That may hold
// the rest of one row and the start of another, or a whole row. What was typed beside the quotes
// can add separators of its own. `before` and `after` are the numbers of columns on each side of
// the cell.
fn holds_rows(cell: Str, separator: csv.Separator, before: Int, after: Int) -> Bool {
  if not cell.has('\n') { return false }
  counts = cell.split('\n').map(line => line.bytes.count(byte => byte == separator))
  last = counts.size - 1
  (counts[0] >= after and counts[last] >= before)
    or counts[1..last].any(count => count >= before + after)
}

// An unknown column is refused, because a misspelled one would otherwise switch its rule off.
fn Layout.check_header(self, columns: [Text], line: Int) {
  known = @required + @optional
  for column in columns {
    if not column.is_empty() and column != "note" and not known.has(column) {
      fail @mistake(
        line,
        "unknown column \"{column}\"; the columns are {known.join(", ")} and note",
      )
    }
  }

  for column in @required {
    if not columns.has(column) { fail @mistake(line, "the column \"{column}\" is missing") }
  }
}

pub fn Row.mistake(self, message: Str) -> Mistake { Mistake { source: @source, message } }

pub fn Row.bad_cell(self, column: Str, expected: Str) -> Mistake {
  @mistake("\"{column}\" must be {expected}, not \"{@cell(column) else ""}\"")
}

pub fn Row.cell(self, column: Str) -> Str? {
  from self

  try @cells.get(column)
}

pub fn Row.text(self, column: Str) -> Str {
  from self

  @cell(column) else fail @mistake("\"{column}\" is blank")
}

pub fn Row.is_yes(self, column: Str) -> Bool {
  match key_of(@text(column)) {
    "yes" => true
    "no" => false
    else => fail @bad_cell(column, "yes or no")
  }
}

pub fn Row.day(self, column: Str) -> Day {
  date = time.Date.parse(@text(column)) else fail @bad_cell(column, "a date such as 2027-03-31")
  date.day_number()
}

pub fn Row.span(self, first_column: Str, last_column: Str) -> Span {
  first = @day(first_column)
  last = @day(last_column)
  if last < first {
    fail @mistake("\"{last_column}\" is before \"{first_column}\"")
  }

  Span { first, last }
}

// Returns none if the cell is blank.
pub fn Row.number(self, column: Str, most: Int) -> Int? {
  claim if succeeds and result is some(number) { 0 <= number <= most }

  digits = try @cell(column)
  if digits.to_int() is some(number) and 0 <= number <= most { return number }
  fail @bad_cell(column, "a whole number from 0 to {most}")
}

// Reads a cell that has to list at least one item.
pub fn Row.list(self, column: Str) -> List<Str> {
  from self

  list = items(@text(column))
  if list.is_empty() { fail @mistake("\"{column}\" is blank") }
  list
}

// Splits a cell such as "Ann; Bo" into its items.
pub fn items(list: Str) -> List<Str> {
  list.split(';').map(item => unicode.trim(item)).filter(item => not item.is_empty())
}

// Two names are the same if they differ only in case or spacing.
pub fn key_of(name: Str) -> Text { unicode.name_key(unicode.words(name).join(" ")) }
