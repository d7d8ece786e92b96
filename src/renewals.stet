// Which of a customer's contracts is renewed, and on what terms.
import ./contracts { Contract, Sale }
import ./papers { Edition }
import ./periods { Day, DayCount, Period, end_of_calendar }

// 52 weeks.
pub const length: DayCount = 364

pub type NothingToRenew =
  | no_contract
  | only_other_editions
  | no_end(id: Text)
  | ended(id: Text, last: Day)
  | past_the_calendar(id: Text)

// Whether the row is the customer's, and carries any of the sale's editions.
spec fn is_candidate(row: Contract, sale: Sale) -> Bool {
  row.holder.name == sale.customer.name
    and any edition: Edition { row.editions.has(edition) and sale.editions.has(edition) }
}

// Whether no candidate ends after the one at `place`, and none below it ends on the same day.
spec fn is_latest(rows: [Contract], sale: Sale, place: Int) -> Bool {
  0 <= place < rows.size and is_candidate(rows[place], sale) and every at in 0..rows.size {
    if is_candidate(rows[at], sale) {
      rows[at].period.last < rows[place].period.last
        or (rows[at].period.last == rows[place].period.last and at <= place)
    }
  }
}

fn latest(rows: [Contract], sale: Sale) -> Size? {
  claim (result is none) == every row in rows { not is_candidate(row, sale) }
  claim if result is some(place) { is_latest(rows, sale, place) }

  var found: Size? = none
  for at, row in rows {
    is_carried =
      Edition.all.any(edition => row.editions.has(edition) and sale.editions.has(edition))
    if row.holder.name != sale.customer.name or not is_carried { continue }
    if found is some(place) and rows[place].period.last > row.period.last { continue }
    found = at
  }

  found
}

// Returns the contract that would follow the customer's latest. `rows` are one feature's, in the
// order of the file.
pub fn renew(rows: [Contract], sale: Sale) -> Contract {
  claim if succeeds {
    any place in 0..rows.size { is_latest(rows, sale, place) }
  }

  claim every place in 0..rows.size {
    if is_latest(rows, sale, place) {
      succeeds == (sale.start <= rows[place].period.last <= end_of_calendar - 52 * 7)
    }
  }

  claim if succeeds {
    every place in 0..rows.size {
      if is_latest(rows, sale, place) {
        identical(result, Contract { ..rows[place], period: result.period })
          and result.period.first == rows[place].period.last + 1
          and result.period.last == rows[place].period.last + 52 * 7
      }
    }
  }

  place = latest(rows, sale) else {
    if rows.any(row => row.holder.name == sale.customer.name) {
      fail NothingToRenew.only_other_editions
    }

    fail NothingToRenew.no_contract
  }

  row = rows[place]
  last = row.period.last
  if row.period.is_endless() { fail NothingToRenew.no_end(row.id) }
  if last < sale.start { fail NothingToRenew.ended(row.id, last) }
  if last + length > end_of_calendar { fail NothingToRenew.past_the_calendar(row.id) }
  Contract { ..row, period: Period { first: last + 1, last: last + length } }
}

// Whether `renewal` takes over from `row`, on the same terms and with no day between them.
pub fn continues(renewal: Contract, row: Contract) -> Bool {
  renewal.period.first == row.period.last + 1
    and renewal.holder.name == row.holder.name
    and renewal.editions == row.editions
    and renewal.promise == row.promise
}
