// These tests load files whose headers are unusual or wrong.
import ./samples { circulation_mistake, papers_in }

test "a spreadsheet's export is read" {
  text =
    "\u{feff}Sunday, Weekday ,Note,County,Paper\r\n0,\"12,500\",hi,\"Lake, OH\",Star\r\n,,,,\r\n"
  expect papers_in(text)[0].weekday.copies_in("Lake, OH") == 12_500
}

test "a column is the same one however its heading is typed" {
  heading = each(samples.retyped("sunday"))
  expect papers_in("paper,county,weekday,{heading}\nStar,Lake,1,2")[0].sunday.total == 2
  expect circulation_mistake("paper,county,weekday,sunday,{heading}\nStar,Lake,1,2,3")
    == "circulation.csv, line 1: two columns have the same name"
}

expect circulation_mistake("paper,county,weekday\n")
  == "circulation.csv, line 1: there's no column called \"sunday\""

expect circulation_mistake("") == "circulation.csv, line 1: there's no column called \"paper\""

test "a header that can be read in two ways is refused" {
  (header, message) = each(
    ("paper,county,weekday,sunday,sunday", "two columns have the same name"),
    ("paper,county,weekday,sunday, Sunday", "two columns have the same name"),
    ("paper,county,weekday,sunday,\"note", "a quote isn't closed"),
  )
  expect circulation_mistake("{header}\nStar,Lake,1,2,3") == "circulation.csv, line 1: {message}"
}

test "a no-break space doesn't let a column be given twice" {
  expect circulation_mistake("paper,county,weekday,sunday,sunday\u{a0}\nStar,Lake,1,2,3")
    == "circulation.csv, line 1: two columns have the same name"
}

test "a mistake in a header is reported with its line, though blank lines come first" {
  header = each(
    "paper,county,weekday",
    "paper,county,weekday,sunday,sunday",
    "paper,county,weekday,sunday,Sunday",
    "paper,county,weekday,sunday,\"note\nStar,Lake,1,1,old\"",
  )
  expect circulation_mistake("\n\n{header}\n").starts_with("circulation.csv, line 3: ")
}
