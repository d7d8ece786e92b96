// These tests tell rows that two stray quotes have run together from a note with several lines.
import ./load { Syndicate, parse }
import ./samples { circulation_header, circulation_mistake, contracts_header, features_header }
import ./sheet

const stray_quote = "a quote here runs on into the next row. Remove it, or join the cell's lines"

fn noted_contracts(rows: Str) -> Syndicate {
  parse(
    "{features_header}\nStrip,comic",
    "{circulation_header}\nStar,Lake,10,20",
    "{contracts_header},note\n{rows}",
  )
}

test "two stray quotes, such as ditto marks, can't hide a contract inside a cell" {
  terms = "Strip,Star,both,2027-01-01,,both,5"
  break_between = each("\n", "\r\n", "\n\n", "\n3,{terms},\n")
  rows = each("1,{terms},\"{break_between}2,{terms},\"", "\"1,{terms},{break_between}2\",{terms},")
  expect noted_contracts(rows) fails sheet.Mistake {
    file: "contracts.csv",
    line: 2,
    message: stray_quote,
  }
}

test "a note that has lost a quote can't hide a contract, whatever its commas and spaces" {
  terms = "Strip,Star,both,2027-01-01,,both,5"
  rows = each(
    "1,{terms},\"renewed, see Ann\n2,{terms},runs at 6\"",
    "1,{terms},\"\n2,{terms},renewed, see Ann\"",
    "1,{terms},\"\n2, {terms.replace(",", ", ")}, \"",
  )
  expect noted_contracts(rows) fails sheet.Mistake { line: 2, message: stray_quote, .. }
}

test "a note can still have several lines, and commas" {
  note = each("Signed\nby Ann", "1,000\n2,000", "Copies to\na, b, c, d, e, f, g, h, i")
  loaded = noted_contracts("1,Strip,Star,both,2027-01-01,,both,5,\"{note}\"")
  expect loaded.features[0].contracts.size == 1
}

test "two stray quotes can't hide a county's copies" {
  (text, line) = each(
    ("paper,county,weekday,sunday\nStar,\"Lake,1,1\nStar,Pine\",1,1", 2),
    ("paper,county,weekday,sunday,\"note\nStar,Lake,1,1,old\"", 1),
  )
  expect circulation_mistake(text) == "circulation.csv, line {line}: {stray_quote}"
}

fn noted_features(rows: Str) -> Syndicate {
  parse("{features_header},note\n{rows}", circulation_header, contracts_header)
}

test "a hidden row is pointed out though it has a mistake of its own" {
  expect noted_features("Strip,comic,\"\nAdvice,colunm,\"") fails sheet.Mistake {
    line: 2,
    message: stray_quote,
    ..,
  }
}

test "a note with thousands in it isn't taken for a row" {
  row = "Strip,comic,\"Sold\n1,000 in 2020 and 2,000 in 2021\""
  expect noted_features(row).features.size == 1
}

// The tests below add a column of notes to one of these files, at any place among its columns.
const good_files: [[Str; 4]] = [
  [features_header, "Strip,comic", "Advice,Column", "1984,comic"],
  [circulation_header, "Star,Lake,10,20", "Star,39085,5,0", "Bugle,Lake,0,7"],
  [
    contracts_header,
    "1,Strip,Star,both,2027-01-01,,both,5",
    "2,Strip,Star,weekday,2020-01-01,2030-01-01,none,",
    "C-3,Strip,Star,Sunday,2028-01-01,,sunday,12.5%",
  ],
]

const notes: [Str] = [
  "",
  "runs at 6",
  "renewed, see Ann",
  "Signed\nby Ann, Bob, and Cy",
  "Sold\n1,000 in 2020 and 2,000 in 2021",
  "Ask Ann, Bob, Cy, Di, Ed, Flo, Gus, Hal, or Ike,\nor Jo, Kit, Lu, Mo, Ned, Oz, Pat, Quin, or Ro",
]

fn noted_rows(file: Size, note_column: Size) -> List<List<Text>> {
  List.filled_by(4, row => {
    var cells = good_files[file][row].split(',').map(cell => "{cell}")
    cells.insert(note_column, if row == 0 { "note" } else { "" })
    cells
  })
}

fn load_with(file: Size, text: Str) -> Syndicate {
  var texts = good_files.map(lines => lines.join("\n"))
  texts[file] = text
  parse(texts[0], texts[1], texts[2])
}

test "quotes that open in one row and close in a later one are always pointed out" {
  file = each(0..3)
  width = good_files[file][0].count(",") + 2
  (note_column, quote_column) = (each(0..width), each(0..width))
  (first, last) = each((0, 1), (1, 2), (1, 3))
  var rows = noted_rows(file, note_column)
  if quote_column == note_column {
    rows[each(first, last)][note_column].add(notes[each(0..notes.size)])
  }

  rows[first][quote_column].insert(0, "\"")
  rows[last][quote_column].add("\"")
  comma = each(",", ", ")
  text = rows.map(cells => cells.join(comma).replace(", \"", ",\"")).join(each("\n", "\r\n"))
  expect load_with(file, text) fails sheet.Mistake { .. }
}

test "a quoted note changes nothing, whatever its column" {
  file = each(0..3)
  note_column = each(0..good_files[file][0].count(",") + 2)
  var rows = noted_rows(file, note_column)
  rows[1][note_column] = "\"{notes[each(0..notes.size)]}\""
  expect load_with(file, rows.map(cells => cells.join(",")).join("\n"))
    == load_with(file, good_files[file].join("\n"))
}
