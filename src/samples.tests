// Small records for the tests to share.
import system { FakeDisk }
import ./catalog { Feature }
import ./contracts { Contract, Promise, Sale }
import ./load { Files, Syndicate }
import ./orders { Order }
import ./papers { Copies, Paper }
import ./periods { Day, Period }

// Each row has a county, its weekday copies and its Sunday copies.
pub fn paper(name: Str, rows: [(Str, Copies, Copies)]) -> Frozen<Paper> {
  var made = Paper.new(name)
  for (county, weekday, sunday) in rows {
    made.weekday.add(county, weekday)
    made.sunday.add(county, sunday)
  }

  Frozen.of(made)
}

// The Bugle shares 50% of the Star's weekday copies, and 30% of its Sunday ones.
pub fn sale_to_bugle() -> Sale {
  Sale { customer: paper("Bugle", [("Lake", 500, 600)]), editions: :both, start: 0, term: :endless }
}

pub fn star_exclusive(first: Day, last: Day) -> Contract {
  Contract {
    id: "S-{first}",
    holder: paper("Star", [("Lake", 1_000, 2_000)]),
    editions: :both,
    period: Period { first, last },
    promise: Promise { editions: :both, limit: 20 },
  }
}

pub fn strip(signed: [Contract], name: Str = "Strip") -> Frozen<Feature> {
  Frozen.of(Feature { name, kind: :comic, contracts: signed })
}

pub const files = embed "../sample/"

pub fn text(name: Str) -> Text {
  (_, bytes) = files.first_where(file => file.0 == name) else panic("there's no such sample")
  bytes.utf8() else panic("the sample isn't UTF-8")
}

pub fn texts() -> Files {
  Files {
    features: text("features.csv"),
    circulation: text("circulation.csv"),
    contracts: text("contracts.csv"),
  }
}

pub fn syndicate() -> Syndicate { texts().records() }

pub fn syndicate_with(contract_row: Str) -> Syndicate {
  var changed = texts()
  changed.contracts.add(contract_row)
  changed.records()
}

// Returns the contracts that follow the sample's. All else has to be as it was.
pub fn rows_added(now: Files) -> Text {
  sample = texts()
  expect now.features == sample.features and now.circulation == sample.circulation
  now.contracts.strip_prefix(sample.contracts) else panic("the earlier rows have changed")
}

pub const features_header = "feature,kind"
pub const circulation_header = "paper,county,weekday,sunday"
pub const contracts_header = "contract,feature,paper,editions,starts,ends,exclusive,limit"

// Loads three files that have these rows below their headers.
pub fn records_of(features: Str = "", circulation: Str = "", signed: Str = "") -> Syndicate {
  load.parse(
    "{features_header}\n{features}",
    "{circulation_header}\n{circulation}",
    "{contracts_header}\n{signed}",
  )
}

// Loads a whole circulation.csv.
pub fn papers_in(circulation: Str) -> List<Frozen<Paper>> {
  load.parse(features_header, circulation, contracts_header).papers
}

pub fn circulation_mistake(circulation: Str) -> Text {
  _ = papers_in(circulation) catch e { return "{e}" }
  "no mistake"
}

// A spreadsheet shows none of these: control characters, a soft hyphen, zero-width characters,
// marks of direction, and what's left of a pasted picture.
const unseen = "\x00\x01\x1a\x1f\x7f\u{9d}\u{ad}\u{200b}\u{200e}\u{2060}\u{fe0f}\u{feff}\u{fffc}"

// Other ways in which a name may come to be typed or pasted, that a person takes for the same name.
pub fn retyped(name: Str) -> List<Text> {
  var ways: List<Text> = [name.upper_ascii(), "\u{a0}{name.replace(" ", " \u{a0}")} "]
  ways.push(name.replace("ñ", "n\u{303}"))
  for char in unseen.chars {
    ways.extend(["{name}{char}", "{name[..1]}{char}{name[1..]}"])
  }

  for char in "‘’ʻʼ".chars { ways.push(name.replace("'", "{char}")) }
  for char in "\u{2010}\u{2011}\u{2013}\u{2014}".chars { ways.push(name.replace("-", "{char}")) }
  ways
}

pub const tricky_name = "St. Mary's Post-Piñon"

// From 2027-02-01, with no end.
pub fn sale_to_courier() -> Sale {
  Sale { customer: syndicate().papers[0], editions: :both, start: 20_850, term: :endless }
}

pub fn order_of(feature: Str, reference: Str = "C-115", sale: Sale = sale_to_courier()) -> Order {
  Order.for_sale(feature, sale, reference)
}

pub fn disk_with_records() -> FakeDisk {
  var disk = FakeDisk.new()
  for (name, bytes) in files { disk.files["records/{name}"] = bytes }
  disk
}
