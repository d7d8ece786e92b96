// These tests load each file's rows. Headers, quotes, names and spellings have their own files.
import ./samples {
  circulation_header, circulation_mistake, contracts_header, papers_in, records_of,
}

test "a paper's rows are added up, and papers are sorted by name" {
  found = papers_in("{circulation_header}\nStar,Lake,10,20\nbugle,Lake,1,0\nStar,Pine,5,7\n")
  expect found.map(paper => paper.name) == ["bugle", "Star"]
  expect found[1].weekday.total == 15 and found[1].sunday.total == 27
  expect found[1].sunday.copies_in("Pine") == 7 and found[0].weekday.copies_in("Pine") == 0
}

test "copies have to be whole" {
  copies = each("1.5", "1,5", "-1", "", "12k", "1e3", "9223372036854775808")
  expect circulation_mistake("{circulation_header}\nStar,Lake,1,\"{copies}\"")
    == "circulation.csv, line 2: sunday should be a whole number of copies, not \"{copies}\""
}

test "a mistake in the circulation is reported with its line" {
  (rows, message) = each(
    ("Star,Lake,1,1\n\nstar,LAKE,1,1", "line 4: star already has a row for Lake"),
    ("Star, ,1,1", "line 2: county is blank"),
    ("Star,\"Lake,1,1", "line 2: a quote isn't closed"),
    ("Star,A,9223372036854775807,0\nStar,B,1,0", "line 3: Star has too many copies to add up"),
  )
  expect circulation_mistake("{circulation_header}\n{rows}") == "circulation.csv, {message}"
}

expect papers_in("{circulation_header}\nStar,Totalan,1,1")[0].weekday.copies_in("Totalan") == 1

test "a county is refused as a total exactly when it has such a word, wherever and however typed" {
  word = each("total", "Totals", "SubTotal")
  (before, after, is_whole_word) = each(
    ("", "", true),
    ("Grand ", ":", true),
    ("Lake/Pine—", " (2026)", true),
    ("**", "**", true),
    ("", "an", false),
    ("Tee", "", false),
    ("Lake ", "ã", false),
  )
  county = each(samples.retyped("{before}{word}{after}"))
  mistake = circulation_mistake("{circulation_header}\nTotal News,Lake,1,1\nStar,{county},1,1")
  expect if is_whole_word {
    mistake.starts_with("circulation.csv, line 3: ") and mistake.contains("a row of totals")
  } else {
    mistake == "no mistake"
  }
}

fn with_contracts(rows: Str, features: Str = "Strip,comic") -> Syndicate {
  records_of(features, "Star,Lake,10,20\nBugle,Lake,5,0", rows)
}

fn mistake_in(rows: Str, features: Str = "Strip,comic") -> Text {
  _ = with_contracts(rows, features) catch e { return "{e}" }
  "no mistake"
}

test "a mistake in the features is reported with its line" {
  expect mistake_in("", "Strip,comic\nSTRIP,column")
    == "features.csv, line 3: STRIP is listed twice"
  expect mistake_in("", "Strip,cartoon")
    == `features.csv, line 2: kind should be comic or column, not "cartoon"`
}

test "each row of contracts is kept with its feature, even if its number is repeated" {
  loaded = with_contracts(
    """
      7,STRIP,star,Both,1970-01-02,1970-01-05,Sunday,12.5%
      7,Strip,Bugle,weekday,1970-01-01,,none,
      """,
    features: "Strip,comic\nAdvice,Column",
  )
  expect loaded.features[0].value == Feature { name: "Advice", kind: :column, contracts: [] }
  expect loaded.features[1].contracts == [
    Contract {
      id: "7",
      holder: loaded.papers[1],
      editions: :both,
      period: Period { first: 1, last: 4 },
      promise: Promise { editions: :sunday, limit: 12.5 },
    },
    Contract {
      id: "7",
      holder: loaded.papers[0],
      editions: :weekday,
      period: Period { first: 0, last: periods.end_of_calendar },
      promise: none,
    },
  ]
}

test "a contract can have a different limit on Sundays, and even a repeated row is kept" {
  sunday = "7,Strip,Star,both,2027-01-01,,sunday,5"
  loaded = with_contracts("7,Strip,Star,both,2027-01-01,,weekday,60\n{sunday}\n{sunday}")
  expect loaded.features[0].contracts.filter_map(contract => contract.promise) == [
    Promise { editions: :weekday, limit: 60 },
    Promise { editions: :sunday, limit: 5 },
    Promise { editions: :sunday, limit: 5 },
  ]
}

test "a mistake in a contract is reported with its line" {
  (row, message) = each(
    (",Strip,Star,both,2027-01-01,,both,5", "contract is blank"),
    ("1,Stripe,Star,both,2027-01-01,,both,5", "Stripe isn't in features.csv"),
    ("1,Strip,Sun,both,2027-01-01,,both,5", "Sun isn't in circulation.csv"),
    (
      "1,Strip,Star,all,2027-01-01,,both,5",
      `editions should be weekday, sunday or both, not "all"`,
    ),
    (
      "1,Strip,Star,both,1/2/27,,both,5",
      `starts should be a date such as 2027-03-31, not "1/2/27"`,
    ),
    ("1,Strip,Star,both,2027-01-01,?,both,5", `ends should be a date such as 2027-03-31, not "?"`),
    ("1,Strip,Star,both,2027-01-02,2027-01-01,both,5", "the contract ends before it starts"),
    (
      "1,Strip,Star,both,2027-01-01,,,",
      `exclusive should be weekday, sunday, both or none, not ""`,
    ),
    (
      "1,Strip,Star,both,2027-01-01,,none,5",
      `limit should be blank when exclusive is none, not "5"`,
    ),
    ("1,Strip,Bugle,both,2027-01-01,,both,5", "Bugle has a Sunday promise, but no Sunday copies"),
  )
  expect mistake_in(row) == "contracts.csv, line 2: {message}"
}

test "a weekday promise needs weekday copies too" {
  row = "1,Strip,Post,both,2027-01-01,,{each("weekday", "both")},5"
  expect records_of("Strip,comic", "Post,Lake,0,20", row) fails sheet.Mistake {
    message: "Post has a weekday promise, but no weekday copies",
    ..,
  }
}

test "a limit is never guessed or rounded" {
  limit = each("", "%", "-1", "100.01", "12.345", "ten")
  expect mistake_in("1,Strip,Star,both,2027-01-01,,both,{limit}")
    .starts_with("contracts.csv, line 2: limit should be a percentage")
}

test "a row that's cut short is a mistake" {
  expect mistake_in("1,Strip,Star,both,2027-01-01").starts_with("contracts.csv, line 2: ")
}

// Returns a row of `width` cells, which are empty but for one.
fn lone_cell(column: Int, width: Int) -> Text {
  "{",".repeat(column)}x{",".repeat(width - 1 - column)}"
}

test "a contract with just one cell filled is pointed out" {
  expect mistake_in(",,,,,,,\n{lone_cell(each(0..8), 8)}").starts_with("contracts.csv, line 3: ")
}

test "a feature with just one cell filled is pointed out" {
  expect mistake_in("", lone_cell(each(0..2), 2)).starts_with("features.csv, line 2: ")
}

test "circulation with just one cell filled is pointed out, even if that's in another column" {
  expect circulation_mistake("paper,county,weekday,sunday,note\n{lone_cell(each(0..5), 5)}")
    .starts_with("circulation.csv, line 2: ")
}

test "the rows after an empty one are still read" {
  loaded = with_contracts(",,,,,,,\n\n ,,,\u{a0},,,,\n7,Strip,Star,both,2027-01-01,,both,5")
  expect loaded.features[0].contracts.size == 1
}

// The test below writes records out as someone might type them, and reads them back. Its world has
// three features, papers and counties, so that rows often have much in common.
type OneOfThree = Int where 0 <= it <= 2
type Spelling = plain | shouted | spaced
type Sold = Int where 1 <= it <= 5_000_000
type LimitUnits = Int where 0 <= it <= 10_000

data Deal {
  id: OneOfThree,
  feature: OneOfThree,
  holder: OneOfThree,
  editions: Editions,
  days: (Day, Day),
  promise: (Editions, LimitUnits)?,
  spelling: Spelling,
}

type Deals = List<Deal> where it.size <= 12

// Writes a row with its first `turn` cells moved to the end, so that the columns change places.
fn typed_row(cells: [Text], turn: Size, spelling: Spelling = :plain) -> Text {
  typed = List.filled_by(cells.size, at => {
    cell = cells[(at + turn) % cells.size]
    match spelling {
      :plain => "\"{cell}\""
      :shouted => "\"{cell.upper_ascii()}\""
      :spaced => "\" {cell.replace(" ", "  ")} \""
    }
  })

  "{typed.join(",")}\n"
}

fn Deal.period(self) -> Period {
  Period { first: min(@days.0, @days.1), last: max(@days.0, @days.1) }
}

fn Deal.cells(self) -> List<Text> {
  period = @period()
  ends: Text = if period.is_endless() { "" } else { periods.day_text(period.last) }
  terms: List<Text> = match @promise {
    some((editions, units)) => [editions.name, "{units / 100}.{(units % 100).zero_pad(2)}"]
    none => ["none", ""]
  }

  named: List<Text> = ["{@id}", "Strip {@feature}", "Paper {@holder}", @editions.name]
  named + [periods.day_text(period.first), ends] + terms
}

test "whatever is written in the files is what's loaded" (
  figures: [[(Sold, Sold, Spelling); 3]; 3],
  deals: Deals,
  turn: u8,
) {
  var circulation = typed_row(["paper", "county", "weekday", "sunday"], turn)
  for county in 0..3 {
    for number in reverse 0..3 {
      (weekday, sunday, spelling) = figures[number][county]
      cells: List<Text> = ["Paper {number}", "County {county}", weekday.with_commas(), "{sunday}"]
      circulation.add(typed_row(cells, turn, spelling))
    }
  }

  var signed = typed_row(contracts_header.split(',').map(heading => "{heading}"), turn)
  for deal in deals { signed.add(typed_row(deal.cells(), turn, deal.spelling)) }
  loaded = parse("feature,kind\nStrip 2,comic\nStrip 0,comic\nStrip 1,comic", circulation, signed)

  expect loaded.papers.map(paper => paper.name.lower_ascii()) == ["paper 0", "paper 1", "paper 2"]
  counties = loaded.papers[0].weekday.by_county.keys()
  expect counties.map(county => county.lower_ascii()) == ["county 0", "county 1", "county 2"]
  for number, paper in loaded.papers {
    for at, county in counties {
      (weekday, sunday, _) = figures[number][at]
      expect paper.weekday.copies_in(county) == weekday and paper.sunday.copies_in(county) == sunday
    }
  }

  expect loaded.features.map(feature => feature.name) == ["Strip 0", "Strip 1", "Strip 2"]
  for number, feature in loaded.features {
    expect feature.contracts == deals.filter(deal => deal.feature == number).map(deal => Contract {
      id: "{deal.id}",
      holder: loaded.papers[deal.holder],
      editions: deal.editions,
      period: deal.period(),
      promise: deal.promise.map(((editions, units)) => {
        Promise { editions, limit: Hundredths.units(units) }
      }),
    })
  }
}
