import ./overlap { Shared }
import ./samples { circulation_header, contracts_header, features_header, records_of }

fn circulation_mistake(text: Str) -> Text {
  _ = read_circulation(text) catch e { return "{e}" }
  "no mistake"
}

fn papers_in(text: Str) -> List<Frozen<Paper>> { in_key_order(read_circulation(text)) }

test "a paper's rows are added up, and papers are sorted by name" {
  found = papers_in("{circulation_header}\nStar,Lake,10,20\nbugle,Lake,1,0\nStar,Pine,5,7\n")
  expect found.map(paper => paper.name) == ["bugle", "Star"]
  expect found[1].weekday.total == 15 and found[1].sunday.total == 27
  expect found[1].sunday.copies_in("Pine") == 7 and found[0].weekday.copies_in("Pine") == 0
}

test "case and spacing don't make a different paper or county" {
  found =
    papers_in("{circulation_header}\nBugle,Red Lake,1,0\nStar, RED\u{a0} lake,2,0\n STAR ,Pine,3,0")
  expect found.size == 2 and found[1].weekday.by_county.keys() == ["Red Lake", "Pine"]
}

test "a spreadsheet's export is read" {
  text =
    "\u{feff}Sunday, Weekday ,Note,County,Paper\r\n0,\"12,500\",hi,\"Lake, OH\",Star\r\n,,,,\r\n"
  expect papers_in(text)[0].weekday.copies_in("Lake, OH") == 12_500
}

test "copies have to be whole" {
  copies = each("1.5", "1,5", "-1", "", "12k", "1e3", "9223372036854775808")
  expect circulation_mistake("{circulation_header}\nStar,Lake,1,\"{copies}\"")
    == "circulation.csv, line 2: sunday should be a whole number of copies, not \"{copies}\""
}

test "a mistake in the circulation is reported with its line" {
  (rows, message) = each(
    ("Star,Lake,1,1\n\nstar,LAKE,1,1", "line 4: star already has a row for Lake"),
    ("Star, ,1,1", "line 2: county is blank"),
    ("Star,\"Lake,1,1", "line 2: a quote isn't closed"),
    ("Star,A,9223372036854775807,0\nStar,B,1,0", "line 3: Star has too many copies to add up"),
  )
  expect circulation_mistake("{circulation_header}\n{rows}") == "circulation.csv, {message}"
}

expect circulation_mistake("paper,county,weekday\n")
  == "circulation.csv, line 1: there's no column called \"sunday\""

expect circulation_mistake("") == "circulation.csv, line 1: there's no column called \"paper\""

fn with_contracts(rows: Str, features: Str = "Strip,comic") -> Syndicate {
  records_of(features, "Star,Lake,10,20\nBugle,Lake,5,0", rows)
}

test "each row of contracts is kept with its feature, even if its number is repeated" {
  loaded = with_contracts(
    """
      7,STRIP,star,Both,1970-01-02,1970-01-05,Sunday,12.5%
      7,Strip,Bugle,weekday,1970-01-01,,none,
      """,
    features: "Strip,comic\nAdvice,Column",
  )
  expect loaded.features[0].value == Feature { name: "Advice", kind: :column, contracts: [] }
  expect loaded.features[1].contracts == [
    Contract {
      id: "7",
      holder: loaded.papers[1],
      editions: :both,
      period: Period { first: 1, last: 4 },
      promise: Promise { editions: :sunday, limit: 12.5 },
    },
    Contract {
      id: "7",
      holder: loaded.papers[0],
      editions: :weekday,
      period: Period { first: 0, last: periods.end_of_calendar },
      promise: none,
    },
  ]
}

test "a mistake in a contract is reported with its line" {
  (row, message) = each(
    (",Strip,Star,both,2027-01-01,,both,5", "contract is blank"),
    ("1,Stripe,Star,both,2027-01-01,,both,5", "Stripe isn't in features.csv"),
    ("1,Strip,Sun,both,2027-01-01,,both,5", "Sun isn't in circulation.csv"),
    (
      "1,Strip,Star,all,2027-01-01,,both,5",
      `editions should be weekday, sunday or both, not "all"`,
    ),
    (
      "1,Strip,Star,both,1/2/27,,both,5",
      `starts should be a date such as 2027-03-31, not "1/2/27"`,
    ),
    ("1,Strip,Star,both,2027-01-01,?,both,5", `ends should be a date such as 2027-03-31, not "?"`),
    ("1,Strip,Star,both,2027-01-02,2027-01-01,both,5", "the contract ends before it starts"),
    (
      "1,Strip,Star,both,2027-01-01,,,",
      `exclusive should be weekday, sunday, both or none, not ""`,
    ),
    (
      "1,Strip,Star,both,2027-01-01,,none,5",
      `limit should be blank when exclusive is none, not "5"`,
    ),
    ("1,Strip,Bugle,both,2027-01-01,,both,5", "Bugle has a Sunday promise, but no Sunday copies"),
  )
  expect mistake_in(row) == "contracts.csv, line 2: {message}"
}

fn mistake_in(rows: Str, features: Str = "Strip,comic") -> Text {
  _ = with_contracts(rows, features) catch e { return "{e}" }
  "no mistake"
}

test "a weekday promise needs weekday copies too" {
  row = "1,Strip,Post,both,2027-01-01,,{each("weekday", "both")},5"
  expect records_of("Strip,comic", "Post,Lake,0,20", row) fails sheet.Mistake {
    message: "Post has a weekday promise, but no weekday copies",
    ..,
  }
}

test "a limit is never guessed or rounded" {
  limit = each("", "%", "-1", "100.01", "12.345", "ten")
  expect mistake_in("1,Strip,Star,both,2027-01-01,,both,{limit}")
    .starts_with("contracts.csv, line 2: limit should be a percentage")
}

test "a row that's cut short is a mistake" {
  expect mistake_in("1,Strip,Star,both,2027-01-01").starts_with("contracts.csv, line 2: ")
}

test "a mistake in the features is reported with its line" {
  expect mistake_in("", "Strip,comic\nSTRIP,column")
    == "features.csv, line 3: STRIP is listed twice"
  expect mistake_in("", "Strip,cartoon")
    == `features.csv, line 2: kind should be comic or column, not "cartoon"`
}

test "a contract can have a different limit on Sundays, and even a repeated row is kept" {
  sunday = "7,Strip,Star,both,2027-01-01,,sunday,5"
  loaded = with_contracts("7,Strip,Star,both,2027-01-01,,weekday,60\n{sunday}\n{sunday}")
  expect loaded.features[0].contracts.filter_map(contract => contract.promise) == [
    Promise { editions: :weekday, limit: 60 },
    Promise { editions: :sunday, limit: 5 },
    Promise { editions: :sunday, limit: 5 },
  ]
}

// Returns a row of `width` cells, which are empty but for one.
fn lone_cell(column: Int, width: Int) -> Text {
  "{",".repeat(column)}x{",".repeat(width - 1 - column)}"
}

test "a contract with just one cell filled is pointed out" {
  expect mistake_in(",,,,,,,\n{lone_cell(each(0..8), 8)}").starts_with("contracts.csv, line 3: ")
}

test "a feature with just one cell filled is pointed out" {
  expect mistake_in("", lone_cell(each(0..2), 2)).starts_with("features.csv, line 2: ")
}

test "circulation with just one cell filled is pointed out, even if that's in another column" {
  expect circulation_mistake("paper,county,weekday,sunday,note\n{lone_cell(each(0..5), 5)}")
    .starts_with("circulation.csv, line 2: ")
}

test "the rows after an empty one are still read" {
  loaded = with_contracts(",,,,,,,\n\n ,,,\u{a0},,,,\n7,Strip,Star,both,2027-01-01,,both,5")
  expect loaded.features[0].contracts.size == 1
}

test "a header that can be read in two ways is refused" {
  (header, message) = each(
    ("paper,county,weekday,sunday,sunday", "two columns have the same name"),
    ("paper,county,weekday,sunday, Sunday", "two columns have the same name"),
    ("paper,county,weekday,sunday,\"note", "a quote isn't closed"),
  )
  expect circulation_mistake("{header}\nStar,Lake,1,2,3") == "circulation.csv, line 1: {message}"
}

// The test below writes records out as someone might type them, and reads them back. Its world has
// three features, papers and counties, so that rows often have much in common.
type OneOfThree = Int where 0 <= it <= 2
type Spelling = plain | shouted | spaced
type Sold = Int where 1 <= it <= 5_000_000
type LimitUnits = Int where 0 <= it <= 10_000

data Deal {
  id: OneOfThree,
  feature: OneOfThree,
  holder: OneOfThree,
  editions: Editions,
  days: (Day, Day),
  promise: (Editions, LimitUnits)?,
  spelling: Spelling,
}

type Deals = List<Deal> where it.size <= 12

// Writes a row with its first `turn` cells moved to the end, so that the columns change places.
fn typed_row(cells: [Text], turn: Size, spelling: Spelling = :plain) -> Text {
  typed = List.filled_by(cells.size, at => {
    cell = cells[(at + turn) % cells.size]
    match spelling {
      :plain => "\"{cell}\""
      :shouted => "\"{cell.upper_ascii()}\""
      :spaced => "\" {cell.replace(" ", "  ")} \""
    }
  })

  "{typed.join(",")}\n"
}

fn Deal.period(self) -> Period {
  Period { first: min(@days.0, @days.1), last: max(@days.0, @days.1) }
}

fn Deal.cells(self) -> List<Text> {
  period = @period()
  ends: Text = if period.is_endless() { "" } else { periods.day_text(period.last) }
  terms: List<Text> = match @promise {
    some((editions, units)) => [editions.name, "{units / 100}.{(units % 100).zero_pad(2)}"]
    none => ["none", ""]
  }

  named: List<Text> = ["{@id}", "Strip {@feature}", "Paper {@holder}", @editions.name]
  named + [periods.day_text(period.first), ends] + terms
}

test "whatever is written in the files is what's loaded" (
  figures: [[(Sold, Sold, Spelling); 3]; 3],
  deals: Deals,
  turn: u8,
) {
  var circulation = typed_row(["paper", "county", "weekday", "sunday"], turn)
  for county in 0..3 {
    for number in reverse 0..3 {
      (weekday, sunday, spelling) = figures[number][county]
      cells: List<Text> = ["Paper {number}", "County {county}", weekday.with_commas(), "{sunday}"]
      circulation.add(typed_row(cells, turn, spelling))
    }
  }

  var signed = typed_row(contracts_header.split(',').map(heading => "{heading}"), turn)
  for deal in deals { signed.add(typed_row(deal.cells(), turn, deal.spelling)) }
  loaded = parse("feature,kind\nStrip 2,comic\nStrip 0,comic\nStrip 1,comic", circulation, signed)

  expect loaded.papers.map(paper => paper.name.lower_ascii()) == ["paper 0", "paper 1", "paper 2"]
  counties = loaded.papers[0].weekday.by_county.keys()
  expect counties.map(county => county.lower_ascii()) == ["county 0", "county 1", "county 2"]
  for number, paper in loaded.papers {
    for at, county in counties {
      (weekday, sunday, _) = figures[number][at]
      expect paper.weekday.copies_in(county) == weekday and paper.sunday.copies_in(county) == sunday
    }
  }

  expect loaded.features.map(feature => feature.name) == ["Strip 0", "Strip 1", "Strip 2"]
  for number, feature in loaded.features {
    expect feature.contracts == deals.filter(deal => deal.feature == number).map(deal => Contract {
      id: "{deal.id}",
      holder: loaded.papers[deal.holder],
      editions: deal.editions,
      period: deal.period(),
      promise: deal.promise.map(((editions, units)) => {
        Promise { editions, limit: Hundredths.units(units) }
      }),
    })
  }
}

test "an invisible character doesn't make a different county, and so hide an overlap" {
  pasted = each("Lake\u{200b}", "\u{feff}Lake", "La\u{ad}ke", "Lake \u{200e}")
  found = papers_in("{circulation_header}\nBugle,Lake,5,0\nStar,{pasted},10,0")
  expect Shared.new(found[1], found[0]).weekday == 5
}

expect circulation_mistake("{circulation_header}\nStar,\u{200b},1,1")
  == "circulation.csv, line 2: county is blank"

const stray_quote = "a quote here runs on into the next row. Remove it, or join the cell's lines"

fn noted_contracts(rows: Str) -> Syndicate {
  parse(
    "feature,kind\nStrip,comic",
    "{circulation_header}\nStar,Lake,10,20",
    "{contracts_header},note\n{rows}",
  )
}

test "two stray quotes, such as ditto marks, can't hide a contract inside a cell" {
  terms = "Strip,Star,both,2027-01-01,,both,5"
  break_between = each("\n", "\r\n", "\n\n", "\n3,{terms},\n")
  rows = each("1,{terms},\"{break_between}2,{terms},\"", "\"1,{terms},{break_between}2\",{terms},")
  expect noted_contracts(rows) fails sheet.Mistake {
    file: "contracts.csv",
    line: 2,
    message: stray_quote,
  }
}

test "two stray quotes can't hide a county's copies" {
  (text, line) = each(
    ("paper,county,weekday,sunday\nStar,\"Lake,1,1\nStar,Pine\",1,1", 2),
    ("paper,county,weekday,sunday,\"note\nStar,Lake,1,1,old\"", 1),
  )
  expect circulation_mistake(text) == "circulation.csv, line {line}: {stray_quote}"
}

test "a note can still have several lines, and commas" {
  note = each("Signed\nby Ann", "1,000\n2,000", "Copies to\na, b, c, d, e, f, g, h, i")
  loaded = noted_contracts("1,Strip,Star,both,2027-01-01,,both,5,\"{note}\"")
  expect loaded.features[0].contracts.size == 1
}

test "a note that has lost a quote can't hide a contract, whatever its commas and spaces" {
  terms = "Strip,Star,both,2027-01-01,,both,5"
  rows = each(
    "1,{terms},\"renewed, see Ann\n2,{terms},runs at 6\"",
    "1,{terms},\"\n2,{terms},renewed, see Ann\"",
    "1,{terms},\"\n2, {terms.replace(",", ", ")}, \"",
  )
  expect noted_contracts(rows) fails sheet.Mistake { line: 2, message: stray_quote, .. }
}

test "a hidden row is pointed out though it has a mistake of its own" {
  expect read_features("feature,kind,note\nStrip,comic,\"\nAdvice,colunm,\"") fails sheet.Mistake {
    line: 2,
    message: stray_quote,
    ..,
  }
}

test "a note with thousands in it isn't taken for a row" {
  features = "feature,kind,note\nStrip,comic,\"Sold\n1,000 in 2020 and 2,000 in 2021\""
  expect read_features(features).size == 1
}

// The tests below add a column of notes to one of these files, at any place among its columns.
const good_files: [[Str; 4]] = [
  [features_header, "Strip,comic", "Advice,Column", "1984,comic"],
  [circulation_header, "Star,Lake,10,20", "Star,39085,5,0", "Bugle,Lake,0,7"],
  [
    contracts_header,
    "1,Strip,Star,both,2027-01-01,,both,5",
    "2,Strip,Star,weekday,2020-01-01,2030-01-01,none,",
    "C-3,Strip,Star,Sunday,2028-01-01,,sunday,12.5%",
  ],
]

const notes: [Str] = [
  "",
  "runs at 6",
  "renewed, see Ann",
  "Signed\nby Ann, Bob, and Cy",
  "Sold\n1,000 in 2020 and 2,000 in 2021",
  "Ask Ann, Bob, Cy, Di, Ed, Flo, Gus, Hal, or Ike,\nor Jo, Kit, Lu, Mo, Ned, Oz, Pat, Quin, or Ro",
]

fn noted_rows(file: OneOfThree, note_column: Size) -> List<List<Text>> {
  List.filled_by(4, row => {
    var cells = good_files[file][row].split(',').map(cell => "{cell}")
    cells.insert(note_column, if row == 0 { "note" } else { "" })
    cells
  })
}

fn load_with(file: OneOfThree, text: Str) -> Syndicate {
  var texts = good_files.map(lines => lines.join("\n"))
  texts[file] = text
  parse(texts[0], texts[1], texts[2])
}

test "quotes that open in one row and close in a later one are always pointed out" {
  file = each(0..3)
  width = good_files[file][0].count(",") + 2
  (note_column, quote_column) = (each(0..width), each(0..width))
  (first, last) = each((0, 1), (1, 2), (1, 3))
  var rows = noted_rows(file, note_column)
  if quote_column == note_column {
    rows[each(first, last)][note_column].add(notes[each(0..notes.size)])
  }

  rows[first][quote_column].insert(0, "\"")
  rows[last][quote_column].add("\"")
  comma = each(",", ", ")
  text = rows.map(cells => cells.join(comma).replace(", \"", ",\"")).join(each("\n", "\r\n"))
  expect load_with(file, text) fails sheet.Mistake { .. }
}

test "a quoted note changes nothing, whatever its column" {
  file = each(0..3)
  note_column = each(0..good_files[file][0].count(",") + 2)
  var rows = noted_rows(file, note_column)
  rows[1][note_column] = "\"{notes[each(0..notes.size)]}\""
  expect load_with(file, rows.map(cells => cells.join(",")).join("\n"))
    == load_with(file, good_files[file].join("\n"))
}

test "a control character doesn't make a different county, and so hide an overlap" {
  found = papers_in("{circulation_header}\nBugle,Lake,5,0\nStar,Lake\x1f,10,0")
  expect Shared.new(found[1], found[0]).weekday == 5
}

test "an autocorrected apostrophe doesn't make a different county" {
  found = papers_in("{circulation_header}\nBugle,O'Brien,5,0\nStar,O’Brien,10,0")
  expect Shared.new(found[1], found[0]).weekday == 5
}

test "a no-break space doesn't let a column be given twice" {
  expect circulation_mistake("paper,county,weekday,sunday,sunday\u{a0}\nStar,Lake,1,2,3")
    == "circulation.csv, line 1: two columns have the same name"
}

test "a county, a paper or a feature is the same one however its name is typed" {
  name = samples.tricky_name
  other = each(samples.retyped(name))
  loaded = parse(
    "feature,kind\n{name},comic",
    "{circulation_header}\nBugle,{name},5,0\n{name},{other},10,0\n{other},Pine,1,0",
    "{contracts_header}\n1,{other},{other},weekday,2027-01-01,,weekday,5",
  )
  holder = loaded.features[0].contracts[0].holder
  expect loaded.papers.size == 2 and holder.weekday.total == 11
  expect Shared.new(holder, loaded.papers[0]).weekday == 5
}

test "a column is the same one however its heading is typed" {
  heading = each(samples.retyped("sunday"))
  expect papers_in("paper,county,weekday,{heading}\nStar,Lake,1,2")[0].sunday.total == 2
  expect circulation_mistake("paper,county,weekday,sunday,{heading}\nStar,Lake,1,2,3")
    == "circulation.csv, line 1: two columns have the same name"
}

test "names that read differently are never taken for one" {
  other = each("St. Mary's Post-Pinon", "St. Marys Post-Piñon", "St. Mary's PostPiñon")
  expect circulation_mistake("{circulation_header}\n{samples.tricky_name},A,1,1\n{other},A,1,1")
    .contains("\"{other}\" on line 3 may be the same paper")
}

test "a mistake in a header is reported with its line, though blank lines come first" {
  header = each(
    "paper,county,weekday",
    "paper,county,weekday,sunday,sunday",
    "paper,county,weekday,sunday,Sunday",
    "paper,county,weekday,sunday,\"note\nStar,Lake,1,1,old\"",
  )
  expect circulation_mistake("\n\n{header}\n").starts_with("circulation.csv, line 3: ")
}

fn two_counties(first: Str, second: Str) -> Text {
  "{circulation_header}\nBugle,\"{first}\",5,0\nStar,\"{second}\",10,0"
}

test "two counties that may be one are refused" {
  (first, second) = each(
    ("St. Louis", "St Louis"),
    ("Doña Ana", "Dona Ana"),
    ("De Kalb", "DeKalb"),
    ("Lake County, IL", "Lake, IL"),
  )
  expect circulation_mistake(two_counties(first, second))
    == "circulation.csv, line 3: \"{first}\" on line 2 and \"{second}\" on line 3 may be the same "
      + "county. Spell them alike, or add the state or the city to tell them apart"
}

test "counties that are plainly two, or plainly one, still load" {
  (first, second, shared) = each(
    ("Baltimore City", "Baltimore County", 0),
    ("Lake, IL", "Lake, IN", 0),
    ("ALDER", "Alder", 5),
  )
  found = papers_in(two_counties(first, second))
  expect Shared.new(found[1], found[0]).weekday == shared
}

// The test below types a name of three words in two ways. Each word is one of these.
const name_words: [[Str; 3]] = [
  ["Dona", "Doña", "DON\u{303}A"],
  ["Marys", "Mary's", "Mary´s"],
  ["Lodz", "Łódź", "L.O.D.Z."],
]

const joints: [Str] = [" ", "", "-", ", ", " / ", "\u{a0}", " & "]

data TypedWord { form: OneOfThree, joint: u8, follows_extra: Bool }
data TypedName { words: [TypedWord; 3], ends_in_extra: Bool, extra: OneOfThree }

fn TypedName.text(self, words: [OneOfThree; 3], extras: [Str; 3]) -> Text {
  var name = ""
  for at, word in @words {
    if word.follows_extra { name.add(" {extras[@extra]} ") }
    name.add("{name_words[words[at]][word.form]}{joints[word.joint % joints.size]}")
  }

  if @ends_in_extra { name.add(" ({extras[@extra]})") }
  names.tidy(name)
}

test "one name never loads as two, however it's spelled, and different words always do" (
  words: [OneOfThree; 3],
  other_words: [OneOfThree; 3]?,
  typed: [TypedName; 2],
  is_paper: Bool,
) {
  extras: [Str; 3] = if is_paper { ["The", "THE", "the,"] } else { ["County", "PARISH", "county,"] }
  first = typed[0].text(words, extras)
  second = typed[1].text(other_words else words, extras)
  rows = [first, first, second].map(name => "\"{name}\"")
  var text: Text = "{circulation_header}\n"
  for at, name in rows {
    text.add(if is_paper { "{name},{at},1,1\n" } else { "{at},{name},1,1\n" })
  }

  is_same_words = (other_words else words) == words
  if is_same_words and names.key(first) != names.key(second) {
    expect circulation_mistake(text)
      .starts_with("circulation.csv, line 4: \"{first}\" on line 2 and \"{second}\" on line 4 ")
  } else {
    found = papers_in(text)
    counties = Set.of(found.flat_map(paper => paper.weekday.by_county.keys()))
    expect (if is_paper { found.size } else { counties.size }) == if is_same_words { 1 } else { 2 }
  }
}

test "a word that may be left out still counts inside a longer word, or in the other column" {
  (first, second, is_refused) = each(
    ("Star,LakeCounty", "Bugle,Lake County", true),
    ("TheStar,Lake", "The Star,Pine", true),
    ("Star,Parishville", "Star,Ville", false),
    ("Thebes Star,Lake", "Bes Star,Lake", false),
    ("Lake County Star,Lake", "Lake Star,Lake", false),
    ("Star,The Dalles", "Star,Dalles", false),
    ("St. Louis,Lake", "Star,St Louis", false),
  )
  mistake = circulation_mistake("{circulation_header}\n{first},1,1\n{second},1,1")
  expect if is_refused { mistake.contains("may be the same") } else { mistake == "no mistake" }
}

expect papers_in("{circulation_header}\nStar,Totalan,1,1")[0].weekday.copies_in("Totalan") == 1

test "a county is refused as a total exactly when it has such a word, wherever and however typed" {
  word = each("total", "Totals", "SubTotal")
  (before, after, is_whole_word) = each(
    ("", "", true),
    ("Grand ", ":", true),
    ("Lake/Pine—", " (2026)", true),
    ("**", "**", true),
    ("", "an", false),
    ("Tee", "", false),
    ("Lake ", "ã", false),
  )
  county = each(samples.retyped("{before}{word}{after}"))
  mistake = circulation_mistake("{circulation_header}\nTotal News,Lake,1,1\nStar,{county},1,1")
  expect if is_whole_word {
    mistake.starts_with("circulation.csv, line 3: ") and mistake.contains("a row of totals")
  } else {
    mistake == "no mistake"
  }
}
