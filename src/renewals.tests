import ./contracts { Promise }
import ./papers { Editions }
import ./samples { sale_to_bugle, star_exclusive }

// A contract of the Bugle's, whose sale starts on day 0.
fn own(id: Str, last: Day, editions: Editions = :both) -> Contract {
  Contract { ..star_exclusive(-99, last), id, holder: sale_to_bugle().customer, editions }
}

fn renewed(rows: [Contract], editions: Editions = :both) -> Contract {
  renew(rows, Sale { ..sale_to_bugle(), editions })
}

test "a renewal is the next 52 weeks on the row's terms, whatever the sale's term and limit" {
  promise = each(none, Promise { editions: each(Editions.all), limit: 12.5 })
  row = Contract { ..own("A", 9, each(Editions.all)), promise }
  sale = Sale { ..sale_to_bugle(), term: each(:endless, :days(1)), limit: each(none, 50) }
  expect renew([row], sale) == Contract { ..row, period: Period { first: 10, last: 373 } }
}

test "the customer's row that ends last is renewed, and on a tie the lower one" {
  expect renewed([own("A", 9), own("B", 20), own("C", 19), star_exclusive(0, 30)]).id == "B"
  expect renewed([own("A", 9), own("B", 9), own("C", 8)]).id == "B"
}

test "only a row that carries one of the sale's editions counts" {
  rows = [own("both", 7), own("weekday", 9, :weekday), own("sunday", 8, :sunday)]
  expect renewed(rows).id == "weekday"
  expect renewed(rows, :sunday).id == "sunday"
  expect renewed(rows[..2], :sunday).id == "both"
  expect renewed(rows[2..], :weekday) fails :only_other_editions
}

test "another paper's row is never renewed" {
  expect renewed([]) fails :no_contract
  expect renewed([star_exclusive(0, 9)]) fails :no_contract
}

test "a row can be renewed through its last day" {
  expect renewed([own("A", 0)]).period.first == 1
  expect renewed([own("A", -1)]) fails :ended("A", -1)
}

test "an earlier row doesn't stand in for one that can't be renewed" {
  expect renewed([own("A", end_of_calendar), own("B", 9)]) fails :no_end("A")
  expect renewed([own("A", end_of_calendar - 1), own("B", 9)]) fails :past_the_calendar("A")
}

test "a renewal may reach the end of the calendar, but not pass it" {
  expect renewed([own("A", end_of_calendar - 364)]).period.last == end_of_calendar
  expect renewed([own("A", end_of_calendar - 363)]) fails :past_the_calendar("A")
}
