// Reads the manager's spreadsheets strictly, and says where each mistake is.
import csv
import time
import unicode
import ./days { Day, Span }
import ./source { Source }

const no_line_breaks = "a cell can't have a line break in it"

// All those that `csv.guess_separator` chooses from.
const separators: List<csv.Separator> = [',', ';', '\t', '|']

pub data Mistake { source: Source, message: Text }

pub Mistake is Shown {
  fn text(self) -> Text { "{@source}: {@message}" }
}

// A file's name and columns. Any file may also have a column called "note", which is ignored.
pub data Layout { file: Text, required: List<Text>, optional: List<Text> = [] }

// Blank cells are left out, and the rest are trimmed.
pub type Row { pub readonly source: Source, cells: Map<Text, Text> }

pub fn Layout.mistake(self, line: Int, message: Str) -> Mistake {
  Mistake { source: Source { file: @file, line }, message }
}

pub fn Layout.decode(self, contents: [u8]) -> Text {
  if contents.utf8() is some(text) { return text }
  bad = contents.find_invalid_utf8() else panic("it isn't all UTF-8")
  line = contents[..bad].count(byte => byte == '\n') + 1
  fail @mistake(line, "this line isn't UTF-8 text; save the file as CSV in UTF-8")
}

// Each line is read by itself, so that stray quotes can't make one row part of another's cell.
pub fn Layout.rows(self, text: Str) -> List<Row> {
  lines = text.lines()
  top = @find_header(lines)
  header = lines.get(top) else ""

  // Only the header is used to guess, since cells may hold lists with semicolons.
  separator = csv.guess_separator(header)
  columns = @split(header, top + 1, separator).map(name => unicode.trim(name).lower_ascii())
  @check_header(columns, top + 1)

  var rows = List<Row>()
  for at, line in lines {
    if at <= top or line.is_empty() { continue }
    row = @row(columns, @split(line, at + 1, separator), at + 1)
    if not row.cells.is_empty() { rows.push(row) }
  }

  rows
}

// A mistake that's in no one row is given the header's line.
pub fn Layout.header_mistake(self, text: Str, message: Str) -> Mistake {
  @mistake(@find_header(text.lines()) + 1, message)
}

// Returns the position of the first line that isn't a row of empty cells. Until the header is
// found, nothing says which separator the file has, or how many cells a row should.
fn Layout.find_header(self, lines: [Str]) -> Size {
  for at, line in lines {
    is_empty = separators.any(separator => {
      cells = @split(line, at + 1, separator) catch _ { return false }
      cells.all(cell => unicode.trim(cell).is_empty())
    })

    if not is_empty { return at }
  }

  0
}

// Splits the text of one line into its cells.
fn Layout.split(self, text: Str, line: Int, separator: csv.Separator) -> List<Text> {
  var reader = csv.reader_with_blank_lines(text, separator)
  _ = reader.next() catch e {
    hint = if e.kind is :unclosed_quote { " on this line, and {no_line_breaks}" } else { "" }
    fail @mistake(line, "{e.kind.message()}{hint}")
  }

  if text.has('\r') { fail @mistake(line, no_line_breaks) }
  reader.row
}

fn Layout.row(self, columns: [Text], texts: [Text], line: Int) -> Row {
  if texts.size != columns.size {
    fail @mistake(line, "a row has a different number of cells than the header")
  }

  var cells = Map<Text, Text>()
  for at, column in columns {
    cell = unicode.trim(texts[at])
    if cell.is_empty() or column == "note" { continue }
    if column.is_empty() {
      fail @mistake(line, "\"{cell}\" is in a column with no name")
    }

    cells[column] = cell
  }

  Row { source: Source { file: @file, line }, cells }
}

// An unknown column is refused, because a misspelled one would otherwise switch its rule off.
fn Layout.check_header(self, columns: [Text], line: Int) {
  named = columns.filter(column => not column.is_empty())
  if Set.of(named).size < named.size { fail @mistake(line, "two columns have the same name") }

  known = @required + @optional
  for column in named {
    if column != "note" and not known.has(column) {
      fail @mistake(
        line,
        "unknown column \"{column}\"; the columns are {known.join(", ")} and note",
      )
    }
  }

  for column in @required {
    if not columns.has(column) { fail @mistake(line, "the column \"{column}\" is missing") }
  }
}

pub fn Row.mistake(self, message: Str) -> Mistake { Mistake { source: @source, message } }

pub fn Row.bad_cell(self, column: Str, expected: Str) -> Mistake {
  @mistake("\"{column}\" must be {expected}, not \"{@cell(column) else ""}\"")
}

pub fn Row.cell(self, column: Str) -> Str? {
  from self

  try @cells.get(column)
}

pub fn Row.text(self, column: Str) -> Str {
  from self

  @cell(column) else fail @mistake("\"{column}\" is blank")
}

pub fn Row.is_yes(self, column: Str) -> Bool {
  match key_of(@text(column)) {
    "yes" => true
    "no" => false
    else => fail @bad_cell(column, "yes or no")
  }
}

pub fn Row.day(self, column: Str) -> Day {
  date = time.Date.parse(@text(column)) else fail @bad_cell(column, "a date such as 2027-03-31")
  date.day_number()
}

pub fn Row.span(self, first_column: Str, last_column: Str) -> Span {
  first = @day(first_column)
  last = @day(last_column)
  if last < first {
    fail @mistake("\"{last_column}\" is before \"{first_column}\"")
  }

  Span { first, last }
}

// Returns none if the cell is blank.
pub fn Row.number(self, column: Str, most: Int) -> Int? {
  claim if succeeds and result is some(number) { 0 <= number <= most }

  digits = try @cell(column)
  if digits.to_int() is some(number) and 0 <= number <= most { return number }
  fail @bad_cell(column, "a whole number from 0 to {most}")
}

// Reads a cell that has to list at least one item.
pub fn Row.list(self, column: Str) -> List<Str> {
  from self

  list = items(@text(column))
  if list.is_empty() { fail @mistake("\"{column}\" is blank") }
  list
}

// Splits a cell such as "Ann; Bo" into its items.
pub fn items(list: Str) -> List<Str> {
  list.split(';').map(item => unicode.trim(item)).filter(item => not item.is_empty())
}

// Two names are the same if they differ only in case or spacing.
pub fn key_of(name: Str) -> Text { unicode.name_key(unicode.words(name).join(" ")) }
