// These tests load one name that's typed in two ways.
import ./overlap { Shared }
import ./samples { circulation_header, circulation_mistake, papers_in, records_of }

test "case and spacing don't make a different paper or county" {
  found =
    papers_in("{circulation_header}\nBugle,Red Lake,1,0\nStar, RED\u{a0} lake,2,0\n STAR ,Pine,3,0")
  expect found.size == 2 and found[1].weekday.by_county.keys() == ["Red Lake", "Pine"]
}

test "an invisible character doesn't make a different county, and so hide an overlap" {
  pasted = each("Lake\u{200b}", "\u{feff}Lake", "La\u{ad}ke", "Lake \u{200e}")
  found = papers_in("{circulation_header}\nBugle,Lake,5,0\nStar,{pasted},10,0")
  expect Shared.new(found[1], found[0]).weekday == 5
}

expect circulation_mistake("{circulation_header}\nStar,\u{200b},1,1")
  == "circulation.csv, line 2: county is blank"

test "a control character doesn't make a different county, and so hide an overlap" {
  found = papers_in("{circulation_header}\nBugle,Lake,5,0\nStar,Lake\x1f,10,0")
  expect Shared.new(found[1], found[0]).weekday == 5
}

test "an autocorrected apostrophe doesn't make a different county" {
  found = papers_in("{circulation_header}\nBugle,O'Brien,5,0\nStar,O’Brien,10,0")
  expect Shared.new(found[1], found[0]).weekday == 5
}

test "a county, a paper or a feature is the same one however its name is typed" {
  name = samples.tricky_name
  other = each(samples.retyped(name))
  loaded = records_of(
    "{name},comic",
    "Bugle,{name},5,0\n{name},{other},10,0\n{other},Pine,1,0",
    "1,{other},{other},weekday,2027-01-01,,weekday,5",
  )
  holder = loaded.features[0].contracts[0].holder
  expect loaded.papers.size == 2 and holder.weekday.total == 11
  expect Shared.new(holder, loaded.papers[0]).weekday == 5
}
