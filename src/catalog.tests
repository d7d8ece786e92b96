import ./contracts { Promise }
import ./papers { Editions }
import ./periods { Period, end_of_calendar }
import ./samples { paper, sale_to_bugle, star_exclusive, strip }

fn judged(signed: [Contract], sale: Sale) -> Listing {
  Catalog.new([strip(signed)], sale).listings[0]
}

fn standing(signed: [Contract], term: periods.Term = :endless) -> (Status, Day?) {
  listing = judged(signed, Sale { ..sale_to_bugle(), term })
  (listing.status, listing.free_from)
}

test "a contract counts through its last day" {
  expect standing([]) == (:available, 0)
  expect standing([star_exclusive(-9, -1)]) == (:available, 0)
  expect standing([star_exclusive(-9, 0)]) == (:soon, 1)
}

test "soon is up to 90 days away" {
  expect standing([star_exclusive(-9, 89)]) == (:soon, 90)
  expect standing([star_exclusive(-9, 90)]) == (:blocked, 91)
}

test "a contract that starts later blocks any sale that reaches it" {
  expect standing([star_exclusive(364, 999)], :days(364)) == (:available, 0)
  expect standing([star_exclusive(363, 999)], :days(364)) == (:blocked, 1_000)
  expect standing([star_exclusive(end_of_calendar, end_of_calendar)]) == (:blocked, none)
}

test "a feature isn't soon free if the next contract leaves too short a gap" {
  signed = [star_exclusive(40, 500), star_exclusive(-9, 9)]
  expect standing(signed, :days(30)) == (:soon, 10)
  expect standing(signed, :days(31)) == (:blocked, 501)
}

test "the catalog is grouped, and what comes free first is listed first" {
  features = [("A", 500), ("B", 40), ("C", -1), ("D", 5), ("E", 200), ("F", -2)].map(
    ((name, last)) => strip([star_exclusive(-9, last)], name)
  )
  names = Catalog.new(features, sale_to_bugle()).listings.map(listing => listing.feature.name)
  expect names == ["C", "F", "D", "B", "A", "E"]
}

// The model below tries each day in turn, and calls none of the program's rules. Its world has
// three papers and two counties, and paper 0 is the customer.
type Few = Int where 0 <= it <= 4
type Days = Int where 0 <= it <= 70
type PaperNumber = Int where 0 <= it <= 2
type Figures = [[[Few; 2]; 2]; 3]  // By paper, county and edition.

data Deal {
  holder: PaperNumber,
  carried: Editions,
  promised: Editions?,
  limit_quarters: Few,
  first: Days,
  more_days: Days?,
}

data Offer { sold: Editions, limit_quarters: Few? }

// Whether the other paper matches more than so many quarters of the promised paper's copies.
fn is_rival(figures: Figures, promised: Size, other: Size, edition: Size, quarters: Few) -> Bool {
  var matched = 0, total = 0
  for county in 0..2 {
    for number in 1..=figures[promised][county][edition] {
      total += 1
      if number <= figures[other][county][edition] { matched += 1 }
    }
  }

  matched * 4 > total * quarters
}

fn is_broken_on(day: Int, deal: Deal, offer: Offer, figures: Figures) -> Bool {
  if day < deal.first or (deal.more_days is some(more) and day > deal.first + more) { return false }
  for edition, only_other in [Editions.sunday, Editions.weekday] {
    if offer.sold == only_other { continue }
    if deal.holder == 0 {
      if deal.carried != only_other { return true }
      continue
    }

    if deal.promised is some(promised) and promised != only_other {
      if is_rival(figures, deal.holder, 0, edition, deal.limit_quarters) { return true }
    }

    if offer.limit_quarters is some(quarters) and deal.carried != only_other {
      if is_rival(figures, 0, deal.holder, edition, quarters) { return true }
    }
  }

  false
}

test "a listing agrees with a day-by-day model" (
  figures: Figures,
  deals: [Deal; 4],
  offer: Offer,
  start: Days,
  more_days: Days?,
  is_last_day_typed: Bool,
) {
  horizon = 150  // Nothing starts or ends after this day.
  world = List.filled_by(3, n => {
    [lake, pine] = figures[n]
    paper("{n}", [("Lake", lake[0], lake[1]), ("Pine", pine[0], pine[1])])
  })

  var signed = List<Contract>(), in_the_way = List<Text>()
  for number, deal in deals {
    last = if deal.more_days is some(more) { deal.first + more } else { end_of_calendar }
    limit = overlap.Hundredths.units(2_500 * deal.limit_quarters)
    signed.push(Contract {
      id: "{number}",
      holder: world[deal.holder],
      editions: deal.carried,
      period: Period { first: deal.first, last },
      promise: deal.promised.map(editions => Promise { editions, limit }),
    })

    for day in start..=start + (more_days else horizon) {
      if is_broken_on(day, deal, offer, figures) { in_the_way.push_unique("{number}") }
    }
  }

  is_taken = List.filled_by(
    2 * horizon + 1,
    day => deals.any(deal => is_broken_on(day, deal, offer, figures)),
  )
  var free_from: Day? = none
  typed_last = if is_last_day_typed { more_days.map(more => start + more) } else { none }
  for day in reverse start..horizon {
    last = typed_last else (day + (more_days else horizon))
    if day <= last and not is_taken[day..last + 1].has(true) { free_from = day }
  }

  term: periods.Term = match (typed_last, more_days) {
    (some(last), _) => :until(last)
    (none, some(more)) => :days(more + 1)
    (none, none) => :endless
  }

  limit = offer.limit_quarters.map(quarters => overlap.Hundredths.units(2_500 * quarters))
  listing = judged(signed, Sale { customer: world[0], editions: offer.sold, start, term, limit })
  expect listing.obstacles.map(contract => contract.id) == in_the_way
  expect listing.free_from == free_from
  expect (listing.status is :available) == in_the_way.is_empty()
  expect (listing.status is :blocked) == (not (free_from is some(day) and day <= start + 90))
}

test "the lowest limit counts one copy in ten million, and no carrier outside the sale's dates" {
  customer = paper("Bugle", [("Lake", 10_000_000, 1)])
  signed = [(1_250_001, 9), (9_000_000, 10)].map(((copies, first)) => Contract {
    ..star_exclusive(first, 99),
    holder: paper("Star {first}", [("Lake", copies, 0)]),
    promise: none,
  })

  feature = strip(signed)
  sharing = Sharing.new([feature], customer)
  (days, lowest) = each((9, 0), (10, 1_251), (11, 9_000))
  expect lowest_limit(feature, Sale { ..sale_to_bugle(), customer, term: :days(days) }, sharing)
    == overlap.Hundredths.units(lowest)
}
