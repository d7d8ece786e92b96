fn selling(counties: [(Str, Copies)]) -> Circulation {
  var circulation = Circulation.new()
  for (county, copies) in counties { circulation.add(county, copies) }
  circulation
}

fn is_over(holder: Circulation, other: Circulation, limit: Percent) -> Bool {
  exceeds(shared_copies(holder, other), holder.total, limit)
}

test "each county adds the smaller of the two sales" {
  holder = selling([("Lake", 100), ("Pine", 900), ("Oak", 50), ("Elm", 0)])
  other = selling([("Elm", 70), ("Pine", 200), ("Lake", 5_000)])
  expect shared_copies(holder, other) == 300
  expect shared_counties(holder, other) == [
    SharedCounty { name: "Pine", holder_copies: 900, other_copies: 200 },
    SharedCounty { name: "Lake", holder_copies: 100, other_copies: 5_000 },
  ]
}

test "one copy in ten million decides, and the shown share is then over the limit" {
  holder = selling([("Lake", 10_000_000)])
  expect not is_over(holder, selling([("Lake", 1_250_000)]), 12.5)
  expect is_over(holder, selling([("Lake", 1_250_001)]), 12.5)
  expect shown_percent(1_250_000, 10_000_000) == 12.5
  expect shown_percent(1_250_001, 10_000_000) == 12.51
}

test "the share is of the holder's copies" {
  small = selling([("Lake", 1_000)])
  metro = selling([("Lake", 20_000), ("Pine", 80_000)])
  expect is_over(small, metro, 20) and not is_over(metro, small, 20)
}

test "a limit of 0 is passed by one shared copy, and a limit of 100 never is" {
  holder = selling([("Lake", Int.max_value())])
  expect is_over(holder, selling([("Lake", 1)]), 0)
  expect not is_over(holder, selling([("Lake", 0), ("Pine", 9)]), 0)
  expect is_over(holder, holder, 99.99) and not is_over(holder, holder, 100)
}

expect not is_over(selling([]), selling([]), 0)

test "two papers share the same copies, whichever has more counties" {
  small = selling([("Pine", 200), ("Oak", 9)])
  large = selling([("Lake", 100), ("Pine", 900), ("Elm", 50)])
  expect shared_copies(small, large) == 200 and shared_copies(large, small) == 200
}
