// How much of its readership a paper shares with another.
import ./papers { Circulation, Copies, Edition, Paper }

pub type Hundredths = Decimal(2)
pub type Percent = Hundredths where 0 <= it <= 100

// A Percent counts in hundredths, so this many of its units make the whole.
const units_in_whole = 10_000

// In each county, two papers share the smaller of their sales.
pub spec fn copies_in_common(holder: Circulation, other: Circulation) -> Int {
  holder.by_county.entry_list()
    .sum(county => min(county.value, other.by_county.get(county.key) else 0))
}

// Whether shared / total > limit / 100, multiplied out so that nothing is rounded.
pub spec fn shares_more_than(holder: Circulation, other: Circulation, limit: Percent) -> Bool {
  copies_in_common(holder, other) * 100 * 100 > limit.units * holder.by_county.values().sum()
}

fn shared_copies(holder: Circulation, other: Circulation) -> Copies {
  claim result == copies_in_common(holder, other)
  claim result <= holder.total

  // A national paper may be compared with thousands of local ones, so go by the shorter list.
  proof sharing_is_mutual(holder, other)
  if other.by_county.size < holder.by_county.size {
    add_up_shared(other, holder)
  } else {
    add_up_shared(holder, other)
  }
}

fn add_up_shared(one: Circulation, other: Circulation) -> Copies {
  claim result == copies_in_common(one, other)

  var shared = 0
  for county, copies in one.by_county { shared += min(copies, other.copies_in(county)) }
  shared
}

// Either way round, the sum is over every pair of the two papers' counties that match.
proof fn sharing_is_mutual(one: Circulation, other: Circulation) {
  claim copies_in_common(one, other) == copies_in_common(other, one)

  spec rows = one.by_county.entry_list()
  spec columns = other.by_county.entry_list()

  sum_by_rows_or_columns(
    rows,
    columns,
    (row, column) => in_pair(row, column),
    row => min(row.value, other.by_county.get(row.key) else 0),
    column => min(column.value, one.by_county.get(column.key) else 0),
  )
}

spec fn in_pair(a: MapEntry<Text, Copies>, b: MapEntry<Text, Copies>) -> Int {
  if a.key == b.key { min(a.value, b.value) } else { 0 }
}

// The copies that two papers share. The rules are given these, and never add up counties
// themselves.
pub data Shared { weekday: Copies, sunday: Copies }

// Whether these are the copies that the two papers share, either way round.
pub spec fn Shared.is_between(self, one: Paper, other: Paper) -> Bool {
  @weekday == copies_in_common(one.weekday, other.weekday)
    and @weekday == copies_in_common(other.weekday, one.weekday)
    and @sunday == copies_in_common(one.sunday, other.sunday)
    and @sunday == copies_in_common(other.sunday, one.sunday)
}

pub fn Shared.new(one: Paper, other: Paper) -> Shared {
  claim result.is_between(one, other)

  proof sharing_is_mutual(one.weekday, other.weekday)
  proof sharing_is_mutual(one.sunday, other.sunday)  // The same goes for either edition.
  Shared {
    weekday: shared_copies(one.weekday, other.weekday),
    sunday: shared_copies(one.sunday, other.sunday),
  }
}

pub fn Shared.copies(self, edition: Edition) -> Copies {
  if edition is :sunday { @sunday } else { @weekday }
}

// Whether `shared` is more than `limit` percent of `total`.
pub fn exceeds(shared: Copies, total: Copies, limit: Percent) -> Bool {
  claim result == (shared * 100 * 100 > limit.units * total)

  i128(shared) * units_in_whole > i128(total) * limit.units
}

// This never decides a sale. It rounds up, so that a share that's over a limit never looks equal to
// that limit.
pub fn shown_percent(shared: Copies, total: Copies) -> Percent {
  require shared <= total and total > 0
  claim every limit: Percent {
    (result > limit) == (shared * 100 * 100 > limit.units * total)
  }

  Hundredths.units(Int((i128(shared) * units_in_whole + total - 1) / total))
}

pub data SharedCounty { name: Text, holder_copies: Copies, other_copies: Copies }

pub fn SharedCounty.shared(self) -> Copies { min(@holder_copies, @other_copies) }

// Returns the counties where both papers sell, with the most shared copies first.
pub fn shared_counties(holder: Circulation, other: Circulation) -> List<SharedCounty> {
  claim result.sum(county => county.shared()) == copies_in_common(holder, other)
  claim every county in result {
    holder.by_county.get(county.name) == county.holder_copies
      and other.by_county.get(county.name) == county.other_copies
  }

  claim every name, holder_copies in holder.by_county {
    if holder_copies > 0 and other.by_county.get(name) is some(other_copies) and other_copies > 0 {
      result.has(SharedCounty { name, holder_copies, other_copies })
    }
  }

  var counties = List<SharedCounty>()
  for name, holder_copies in holder.by_county {
    county = SharedCounty { name, holder_copies, other_copies: other.copies_in(name) }
    if county.shared() > 0 { counties.push(county) }
  }

  counties.sort_by(county => -county.shared())
  counties
}
