// Reads the syndicate's records from a folder of CSV files.
import io
import ./catalog { Feature, Kind }
import ./contracts { Contract, Promise }
import ./names
import ./overlap { Hundredths, Percent }
import ./papers { Copies, Edition, Editions, Paper }
import ./periods { Day, Period }
import ./sheet { Landmark, Sheet }
import ./spellings { Spellings }

// Records by the `names.key` of their names.
type Index<T> = Map<Text, T>

// Both lists are sorted by name.
pub type Syndicate {
  pub readonly papers: List<Frozen<Paper>>,
  pub readonly features: List<Frozen<Feature>>,
}
  // So what's found out about one contract's holder is true of all that have its name.
  claim catalog.has_one_paper_per_name(@features)

spec fn contract_count(features: [Feature]) -> Int {
  features.sum(feature => feature.contracts.size)
}

// Each row of circulation has two figures, for weekdays and for Sunday.
spec fn figure_count(listed: [Paper]) -> Int {
  listed.sum(paper => paper.weekday.by_county.size + paper.sunday.by_county.size)
}

// What the three files hold.
pub data Files { features: Text, circulation: Text, contracts: Text }

pub fn read_files(folder: Path) -> Files {
  Files {
    features: sheet.decode("features.csv", io.read("{folder}/features.csv")),
    circulation: sheet.decode("circulation.csv", io.read("{folder}/circulation.csv")),
    contracts: sheet.decode("contracts.csv", io.read("{folder}/contracts.csv")),
  }
}

pub fn Files.records(self) -> Syndicate { parse(@features, @circulation, @contracts) }

pub fn read_folder(folder: Path) -> Syndicate { read_files(folder).records() }

pub fn parse(features_csv: Str, circulation_csv: Str, contracts_csv: Str) -> Syndicate {
  // A row that isn't reported as a mistake is kept: there are as many records as rows.
  claim if succeeds {
    result.features.size == sheet.filled_rows(features_csv)
      and figure_count(result.papers.map(paper => paper.value))
        == 2 * sheet.filled_rows(circulation_csv)
      and contract_count(result.features.map(feature => feature.value))
        == sheet.filled_rows(contracts_csv)
  }

  var features = read_features(features_csv)
  all_papers = in_key_order(read_circulation(circulation_csv))
  holders = Map.of(all_papers, paper => (names.key(paper.name), paper))
  add_contracts(contracts_csv, holders, edit features)
  Syndicate { papers: all_papers, features: in_key_order(features) }
}

// A record is only frozen once it's whole, since inside the view each edit of a Frozen copies all
// of it.
fn in_key_order<T: Copy + Owned>(take index: Map<Text, T>) -> List<Frozen<T>> {
  claim is_permutation(result.map(record => record.value), (old index).values())

  var entries = index.into_list(), records = List<Frozen<T>>()
  prove identical(entries.map(entry => entry.1), (old index).values())
  entries.sort_by(entry => entry.0[..])
  spec in_order = entries.map(entry => entry.1)
  prove is_permutation(in_order, (old index).values())
  for at, (_, record) in take entries {
    invariant identical(records.map(frozen => frozen.value), in_order[..at])

    records.push(Frozen.of(record))
  }

  records
}

fn is_kind(cell: Str) -> Bool { Kind.from_name(cell.lower_ascii()) is not none }
fn is_number(cell: Str) -> Bool { cell.to_int() is not none }
fn is_day(cell: Str) -> Bool { periods.parse_day(cell) is not none }

fn read_features(text: Str) -> Index<Feature> {
  claim if succeeds {
    result.size == sheet.filled_rows(text) and contract_count(result.values()) == 0
  }

  landmark = Landmark { column: "kind", accepts: is_kind }
  var row = Sheet.open("features.csv", text, ["feature", "kind"], landmark)
  var index = Index<Feature>()
  while row.next() {
    name = row.required("feature")
    kind = Kind.from_name(row.cell("kind").lower_ascii())
      else fail row.wrong_cell("kind", "comic or column")
    key = names.key(name)
    if index.has(key) { fail row.mistake("{name} is listed twice") }
    index[key] = Feature { name, kind, contracts: [] }
  }

  index
}

fn read_circulation(text: Str) -> Index<Paper> {
  claim if succeeds { figure_count(result.values()) == 2 * sheet.filled_rows(text) }

  landmark = Landmark { column: "weekday", accepts: is_number }
  var row = Sheet.open("circulation.csv", text, ["paper", "county", "weekday", "sunday"], landmark)
  var index = Index<Paper>(), county_spellings = Map<Text, Text>()
  var paper_names = Spellings.new(:paper), county_names = Spellings.new(:county)
  while row.next() {
    invariant figure_count(index.values()) + 2 * row.rows_left() == 2 * sheet.filled_rows(text)

    name = row.required("paper")
    spelling = row.required("county")
    weekday = read_copies(row, "weekday")
    sunday = read_copies(row, "sunday")

    (paper_key, county_key) = (names.key(name), names.key(spelling))
    if not index.has(paper_key) { paper_names.add(name, row) }
    if not county_spellings.has(county_key) {
      if is_total(spelling) {
        fail row.mistake("\"{spelling}\" looks like a row of totals. Remove the row")
      }

      county_names.add(spelling, row)
    }

    // Every paper gets a county's first spelling, so that "LAKE" overlaps "Lake".
    county = county_spellings.get_or_insert(county_key, spelling)
    edit paper = index.get_or_insert_by(paper_key, () => Paper.new(name))
    {
      paper.weekday.add(county, weekday)
      paper.sunday.add(county, sunday)
    } catch e {
      fail row.mistake(match e {
        :listed_twice => "{name} already has a row for {county}"
        :too_many_copies => "{name} has too many copies to add up"
      })
    }
  }

  index
}

// Taken for a county, a total would double a paper's copies and halve its shared percentage.
fn is_total(county: Str) -> Bool {
  names.words(county).any(word => word is "total" | "totals" | "subtotal")
}

// Commas have to separate thousands, so that "1,5" isn't taken for 15.
fn read_copies(row: Sheet, column: Str) -> Copies {
  cell = row.cell(column)
  if cell.replace(",", "").to_int() is some(copies) and copies >= 0 {
    if not cell.has(',') or cell == copies.with_commas() { return copies }
  }

  fail row.wrong_cell(column, "a whole number of copies")
}

spec fn are_held_by(features: Index<Feature>, holders: Index<Frozen<Paper>>) -> Bool {
  every _, feature in features {
    every contract in feature.contracts {
      holders.get(names.key(contract.holder.name)) is some(paper)
        and identical(paper, contract.holder)
    }
  }
}

fn add_contracts(text: Str, holders: Index<Frozen<Paper>>, edit features: Index<Feature>) {
  claim if succeeds {
    contract_count(features.values())
      == contract_count((old features).values()) + sheet.filled_rows(text)
  }

  proved require every key, paper in holders { names.key(paper.name) == key }
  proved require are_held_by(features, holders)
  claim are_held_by(features, holders)

  columns = ["contract", "feature", "paper", "editions", "starts", "ends", "exclusive", "limit"]
  var row =
    Sheet.open("contracts.csv", text, columns, Landmark { column: "starts", accepts: is_day })
  while row.next() {
    invariant contract_count(features.values()) + row.rows_left()
      == contract_count((old features).values()) + sheet.filled_rows(text)

    name = row.required("feature")
    edit feature =
      features.get(names.key(name)) else fail row.mistake("{name} isn't in features.csv")
    feature.contracts.push(read_contract(row, holders))
  }
}

fn read_contract(row: Sheet, holders: Index<Frozen<Paper>>) -> Contract {
  id = row.required("contract")
  name = row.required("paper")
  holder = holders.get(names.key(name)) else fail row.mistake("{name} isn't in circulation.csv")
  editions = Editions.from_name(row.cell("editions").lower_ascii())
    else fail row.wrong_cell("editions", "weekday, sunday or both")
  Contract { id, holder, editions, period: read_period(row), promise: read_promise(row, holder) }
}

fn read_period(row: Sheet) -> Period {
  first = read_day(row, "starts")
  last = if row.cell("ends").is_empty() { periods.end_of_calendar } else { read_day(row, "ends") }
  if last < first { fail row.mistake("the contract ends before it starts") }
  Period { first, last }
}

fn read_day(row: Sheet, column: Str) -> Day {
  periods.parse_day(row.cell(column)) else fail row.wrong_cell(column, "a date such as 2027-03-31")
}

fn read_promise(row: Sheet, holder: Paper) -> Promise? {
  word = row.cell("exclusive").lower_ascii()
  if word == "none" {
    if not row.cell("limit").is_empty() {
      fail row.wrong_cell("limit", "blank when exclusive is none")
    }

    return none
  }

  editions =
    Editions.from_name(word) else fail row.wrong_cell("exclusive", "weekday, sunday, both or none")

  // With no figures, nobody would count as a rival, and the promise would silently stop nothing.
  for edition in Edition.all {
    if editions.has(edition) and holder.circulation(edition).total == 0 {
      fail row.mistake("{holder.name} has a {edition.title} promise, but no {edition.title} copies")
    }
  }

  limit = parse_limit(row.cell("limit")) else fail row.wrong_cell("limit", limit_form)
  Promise { editions, limit }
}

pub const limit_form = "a percentage from 0 to 100, with at most two decimals"

pub fn parse_limit(cell: Str) -> Percent? {
  limit = try Hundredths.read(cell.trim_suffix("%"))
  if 0 <= limit <= 100 { limit } else { none }
}
