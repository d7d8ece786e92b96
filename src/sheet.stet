// Reads the rows of a CSV file that someone keeps in a spreadsheet.
import csv
import unicode

// A mistake in a file, worded for the person who has to correct it.
pub data Mistake { file: Text, line: Int, message: Text }

pub Mistake is Shown {
  fn text(self) -> Text { "{@file}, line {@line}: {@message}" }
}

pub type Sheet { file: Str, reader: csv.Reader }

// The header has to have all of `columns`, in any order. Other columns are ignored.
pub fn Sheet.open(file: Str, text: Str, columns: [Str]) -> Sheet {
  var reader = csv.named_reader(text, ',') catch e { fail invalid_csv(file, e) }
  reader.rename_columns(name => name.trim().lower_ascii()) catch e { fail invalid_csv(file, e) }
  for column in columns {
    if not reader.names.any(name => name == column) {
      fail Mistake { file, line: 1, message: "there's no column called \"{column}\"" }
    }
  }

  Sheet { file, reader }
}

fn invalid_csv(file: Str, error: csv.ParseError) -> Mistake {
  Mistake { file, line: error.line, message: "{error.kind.message()}" }
}

// Moves to the next row that has anything in it, or returns false at the end of the file.
pub fn Sheet.next(edit self) -> Bool {
  loop {
    has_row = @reader.next() catch e { fail invalid_csv(@file, e) }
    if not has_row { return false }
    if @reader.row.any(cell => not cell.is_blank()) { return true }
  }
}

// Returns a cell of the current row, with single spaces between its words and none around them.
pub fn Sheet.cell(self, column: Str) -> Text {
  cell = @reader.get(column) else panic("the column wasn't passed to Sheet.open")
  unicode.words(cell).join(" ")
}

pub fn Sheet.required(self, column: Str) -> Text {
  cell = @cell(column)
  if cell.is_empty() { fail @mistake("{column} is blank") }
  cell
}

pub fn Sheet.mistake(self, message: Str) -> Mistake {
  Mistake { file: @file, line: @reader.line, message }
}

pub fn Sheet.wrong_cell(self, column: Str, expected: Str) -> Mistake {
  @mistake("{column} should be {expected}, not \"{@cell(column)}\"")
}
