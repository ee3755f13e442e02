// Splits a CSV file into a header and rows of cells. What those mean is up to the caller.
import csv
import unicode
import ./mistakes { SheetError }
import ./spelling

// A row's cells, and the name of the column that each is in.
pub data Row { line: Int, header: [Text], cells: [Text] }

// Hands over each row below the header, apart from the empty ones. The header has to have each
// `required` column once, and may have each `optional` one once.
pub fn for_each(text: Str, required: [Str], optional: [Str], handle: fn(Row) fails SheetError) {
  sheet = with_visible_header(text)
  var reader = Reader.new(sheet, separator_of(sheet, required))
  header = reader.read_header()
  header_line = reader.csv.line
  check_header(header, required, optional, header_line)

  var has_rows = false
  while reader.next() {
    if reader.csv.row.size != header.size {
      fail SheetError { line: reader.csv.line, problem: :malformed(:wrong_cell_count) }
    }

    handle(Row { line: reader.csv.line, header, cells: reader.csv.row })
    has_rows = true
  }

  if not has_rows { fail SheetError { line: header_line, problem: :no_rows } }
  reader.quotes.check_sheet(header_line)
}

fn check_header(header: [Text], required: [Str], optional: [Str], line: Int) {
  for column in required {
    if not header.any(name => name == column) {
      fail SheetError { line, problem: :no_column(column) }
    }

    check_only_one(header, column, line)
  }

  for column in optional { check_only_one(header, column, line) }
}

fn check_only_one(header: [Text], column: Str, line: Int) {
  if header.count(name => name == column) > 1 {
    fail SheetError { line, problem: :malformed(:duplicate_column) }
  }
}

const separators: [csv.Separator; 4] = [',', ';', '\t', '|']

// Leaves out the invisible characters in the header, and in any empty rows above it. That can't
// wait until it's split into cells, since one before a heading's opening quote would be malformed.
fn with_visible_header(text: Str) -> Text {
  var top = "", is_quoted = false, has_heading = false
  for (at, c) in unicode.char_indices(text) {
    if c == '\n' and has_heading and not is_quoted { return top + text[at..] }
    if spelling.is_invisible(c) { continue }

    top.push_char(c)
    if c == '"' {
      is_quoted = not is_quoted
    } else if not c.is_space() and not separators.any(separator => Char(separator) == c) {
      has_heading = true
    }
  }

  top
}

// Empty rows can mislead a guess, so that only serves to say what's wrong with a header.
fn separator_of(text: Str, columns: [Str]) -> csv.Separator {
  for separator in separators {
    var reader = Reader.new(text, separator)
    header = reader.read_header() catch _ { continue }
    if columns.all(column => header.any(name => name == column)) { return separator }
  }

  csv.guess_separator(text)
}

// csv.named_reader won't do, since it would hold empty rows and ignored columns to its rules too.
type Reader { csv: csv.Reader, quotes: QuoteCheck }

fn Reader.new(text: Str, separator: csv.Separator) -> Reader {
  Reader { csv: csv.reader(text, separator), quotes: QuoteCheck { separator } }
}

fn Reader.read_header(edit self) -> List<Text> {
  if not @next() { return [] }
  @csv.row.map(name => unicode.trim(name).lower_ascii())
}

// Moves to the next row that isn't empty, or returns false if there's none.
fn Reader.next(edit self) -> Bool {
  loop {
    has_row = @csv.next() catch e {
      fail SheetError { line: e.line, problem: :malformed(e.kind) }
    }

    if not has_row { return false }
    @quotes.check_row(@csv.row, @csv.line)
    if not is_empty_row(@csv.row) { return true }
  }
}

// Spreadsheets export an empty row as its separators alone.
fn is_empty_row(cells: [Text]) -> Bool { cells.all(cell => unicode.trim(cell).is_empty()) }

// Two stray quotes, such as ditto marks, make one cell of the rows between them. That's valid CSV,
// but unlike a note of several lines, the cell then holds a whole row's separators.
//
// Stray quotes can also make a row seem wider than it is, so that it passes that test. So the width
// is only sure once the header, or a row that has to match it, has been found on one line.
type QuoteCheck { separator: csv.Separator, is_width_sure: Bool = false }

fn QuoteCheck.check_row(edit self, cells: [Text], line: Int) {
  if not cells.any(cell => cell.has('\n')) {
    @is_width_sure = @is_width_sure or not is_empty_row(cells)
    return
  }

  enclosed =
    cells.sum(cell => if cell.has('\n') { cell.bytes.count(byte => byte == @separator) } else { 0 })
  if enclosed > 0 and enclosed >= cells.size - 1 { fail SheetError { line, problem: :stray_quote } }
}

// Call this once every row has been checked.
fn QuoteCheck.check_sheet(self, header_line: Int) {
  if not @is_width_sure { fail SheetError { line: header_line, problem: :stray_quote } }
}
