const circulation_header = "paper,county,weekday,sunday\n"

fn circulation_mistake(text: Str) -> Text {
  _ = read_circulation(text) catch e { return "{e}" }
  "no mistake"
}

fn papers_in(text: Str) -> List<Frozen<Paper>> { in_key_order(read_circulation(text)) }

test "a paper's rows are added up, and papers are sorted by name" {
  found = papers_in("{circulation_header}Star,Lake,10,20\nbugle,Lake,1,0\nStar,Pine,5,7\n")
  expect found.map(paper => paper.name) == ["bugle", "Star"]
  expect found[1].weekday.total == 15 and found[1].sunday.total == 27
  expect found[1].sunday.copies_in("Pine") == 7 and found[0].weekday.copies_in("Pine") == 0
}

test "case and spacing don't make a different paper or county" {
  found =
    papers_in("{circulation_header}Bugle,Red Lake,1,0\nStar, RED\u{a0} lake,2,0\n STAR ,Pine,3,0")
  expect found.size == 2 and found[1].weekday.by_county.keys() == ["Red Lake", "Pine"]
}

test "a spreadsheet's export is read" {
  text =
    "\u{feff}Sunday, Weekday ,Note,County,Paper\r\n0,\"12,500\",hi,\"Lake, OH\",Star\r\n,,,,\r\n"
  expect papers_in(text)[0].weekday.copies_in("Lake, OH") == 12_500
}

test "copies have to be whole" {
  copies = each("1.5", "1,5", "-1", "", "12k", "1e3", "9223372036854775808")
  expect circulation_mistake("{circulation_header}Star,Lake,1,\"{copies}\"")
    == "circulation.csv, line 2: sunday should be a whole number of copies, not \"{copies}\""
}

test "a mistake in the circulation is reported with its line" {
  (rows, message) = each(
    ("Star,Lake,1,1\n\nstar,LAKE,1,1", "line 4: star already has a row for Lake"),
    ("Star, ,1,1", "line 2: county is blank"),
    ("Star,\"Lake,1,1", "line 2: a quote isn't closed"),
    ("Star,A,9223372036854775807,0\nStar,B,1,0", "line 3: Star has too many copies to add up"),
  )
  expect circulation_mistake(circulation_header + rows) == "circulation.csv, {message}"
}

expect circulation_mistake("paper,county,weekday\n")
  == "circulation.csv, line 1: there's no column called \"sunday\""

expect circulation_mistake("") == "circulation.csv, line 1: there's no column called \"paper\""
