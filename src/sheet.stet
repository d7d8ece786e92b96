// Reads the rows of a CSV file that someone keeps in a spreadsheet, and adds one.
import csv
import unicode
import ./names

// A mistake in a file, worded for the person who has to correct it.
pub data Mistake { file: Text, line: Int, message: Text }

pub Mistake is Shown {
  fn text(self) -> Text { "{@file}, line {@line}: {@message}" }
}

pub fn decode(file: Str, take bytes: List<u8>) -> Text {
  if bytes.find_invalid_utf8() is some(at) {
    line = bytes[..at].count(byte => byte == '\n') + 1
    fail Mistake { file, line, message: "this line isn't UTF-8. Save the file as UTF-8" }
  }

  bytes.into_text() else panic("every byte was found to be valid")
}

// A column that every row fills in, with a kind of value that tells a row from a note.
pub data Landmark { column: Text, accepts: fn(Str) -> Bool }

pub type Sheet { file: Str, reader: csv.Reader, landmark: Landmark }
  claim not @reader.is_exact() and @reader.separator_byte() == ','

spec fn is_filled(row: [List<u8>]) -> Bool {
  any cell in row {
    not every char in utf8_chars(cell) { is_blank_char(char) }
  }
}

spec fn count_filled(rows: [List<List<u8>>]) -> Int { rows.count(row => is_filled(row)) }

// The number of rows below a file's header that have anything in any cell.
pub spec fn filled_rows(text: Str) -> Int {
  rows = csv.table_of(csv.without_bom(text, true), ',')
  if rows.is_empty() { 0 } else { count_filled(rows[1..]) }
}

// The number of those that haven't been read yet.
pub spec fn Sheet.rows_left(self) -> Int { count_filled(csv.table_of(@reader.remaining(), ',')) }

// The header has to have all of `columns`, in any order. Other columns are ignored.
pub fn Sheet.open(file: Str, text: Str, columns: [Str], take landmark: Landmark) -> Sheet {
  claim if succeeds { result.rows_left() == filled_rows(text) }

  var reader = csv.named_reader(text, ',') catch e { fail invalid_csv(file, e) }
  header = reader.names
  reader.rename_columns(name => names.key(name)) catch e { fail invalid_csv(file, e) }
  proof csv.table_splits_at_first_record(header, csv.without_bom(text, true), ',')
  for column in columns {
    if not reader.names.any(name => name == column) {
      fail Mistake { file, line: reader.line, message: "there's no column called \"{column}\"" }
    }
  }

  sheet = Sheet { file, reader, landmark }
  if sheet.hides_a_row(header) { fail sheet.mistake(stray_quote) }
  sheet
}

fn invalid_csv(file: Str, error: csv.ParseError) -> Mistake {
  Mistake { file, line: error.line, message: "{error.kind.message()}" }
}

const stray_quote = "a quote here runs on into the next row. Remove it, or join the cell's lines"

// Stray quotes in one column of two rows make valid CSV, in which one cell holds the end of the
// first row and the start of the second. So that cell has at least a whole row's commas.
fn Sheet.hides_a_row(self, cells: [Text]) -> Bool {
  for column, cell in cells {
    if cell.has('\n') and cell.count(",") >= cells.size - 1 {
      if cell.lines().any(line => @reads_as_cells(line, column)) { return true }
    }
  }

  false
}

// Whether a line of a cell in `column` is part of a row. In a note, a comma never runs straight
// into a letter, and the landmark's place has some other text.
fn Sheet.reads_as_cells(self, line: Str, column: Size) -> Bool {
  pieces = line.split(',').list()
  place = @reader.names.find(@landmark.column) else panic("the landmark is one of the columns")

  // The cell's own text may have commas, so count from the end that's away from it.
  at = if place < column { place } else { pieces.size - (@reader.names.size - place) }
  if pieces.get(at) is some(piece) and @landmark.accepts(names.tidy(piece)) { return true }
  pieces[1..].any(piece => piece.char_list().first() is some(char) and unicode.is_letter(char))
}

// Moves to the next row that has anything in it, or returns false at the end of the file.
pub fn Sheet.next(edit self) -> Bool {
  // No row that has anything in it is passed over.
  claim if succeeds {
    (old self).rows_left() == if result { @rows_left() + 1 } else { 0 }
  }

  loop {
    invariant @rows_left() == (old self).rows_left()

    has_row = @reader.next() catch e { fail invalid_csv(@file, e) }
    if not has_row { return false }
    if @hides_a_row(@reader.row) { fail @mistake(stray_quote) }
    if @reader.row.any(cell => not cell.is_blank()) { return true }
  }
}

// Returns a cell of the current row, tidied.
pub fn Sheet.cell(self, column: Str) -> Text {
  names.tidy(@reader.get(column) else panic("the column wasn't passed to Sheet.open"))
}

pub fn Sheet.required(self, column: Str) -> Text {
  cell = @cell(column)
  if cell.is_empty() { fail @mistake("{column} is blank") }
  cell
}

pub fn Sheet.line(self) -> Int { @reader.line }

pub fn Sheet.mistake(self, message: Str) -> Mistake {
  Mistake { file: @file, line: @reader.line, message }
}

pub fn Sheet.wrong_cell(self, column: Str, expected: Str) -> Mistake {
  @mistake("{column} should be {expected}, not \"{@cell(column)}\"")
}

// Adds a row to a file that has been read without a mistake. `cells` has each cell by its column,
// and other columns are left blank.
pub fn with_row(text: Str, cells: Map<Text, Text>) -> Text {
  claim result.bytes.starts_with(text.bytes)

  reader = csv.named_reader(text, ',') catch _ { panic("the file has been read") }
  ending = line_ending(text)
  var added: Text = if text.ends_with("\n") { "" } else { ending.text() }
  csv.add_exact_row(
    edit added,
    reader.names.map(name => cells.get(names.key(name)) else ""),
    ',',
    ending,
  )
  text + added
}

// A line break inside quotes doesn't count, since a spreadsheet writes those as LF in any file.
fn line_ending(text: Str) -> csv.LineEnding {
  var is_quoted = false
  for at, byte in text.bytes {
    if byte == '"' { is_quoted = not is_quoted }
    if byte == '\n' and not is_quoted {
      return if text.bytes[..at].ends_with("\r") { :crlf } else { :lf }
    }
  }

  :lf
}
