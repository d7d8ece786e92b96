// The days on which a contract or a sale runs.
import time

pub type Day = time.DayNumber

// This is 9999-12-31, the last day that a Date can hold. A period with no end runs until then.
pub const end_of_calendar: Day = 2_932_896

// Both `first` and `last` are in the period.
pub data Period { first: Day, last: Day } where first <= last

pub spec fn Period.has(self, day: Int) -> Bool { @first <= day <= @last }

pub fn Period.is_endless(self) -> Bool { @last == end_of_calendar }

pub fn Period.overlaps(self, other: Period) -> Bool {
  claim result == any day: Int { @has(day) and other.has(day) }

  spec later_start = max(@first, other.first)
  prove if @first <= other.last and other.first <= @last {
    @has(later_start) and other.has(later_start)
  }

  @first <= other.last and other.first <= @last
}

pub type DayCount = Int where it >= 1

// How long a sale lasts. If its start moves, `days` keeps its length, and `until` its last day.
pub type Term = endless | days(DayCount) | until(Day)

pub fn Term.latest_start(self) -> Day {
  // The only starts that are ruled out are those after the last day.
  claim every day: Day { (day > result) == (self is :until(last) and last < day) }

  if self is :until(last) { last } else { end_of_calendar }
}

pub fn Term.starting(self, first: Day) -> Period {
  require first <= @latest_start()
  claim result.first == first
  claim result.last == match self {
    :endless => end_of_calendar
    :days(count) => min(first + count - 1, end_of_calendar)
    :until(last) => last
  }

  match self {
    :days(count) if count <= end_of_calendar - first => Period { first, last: first + count - 1 }
    :until(last) => Period { first, last }
    else => Period { first, last: end_of_calendar }
  }
}

pub spec fn is_clear(taken: [Period], term: Term, start: Day) -> Bool {
  start <= term.latest_start()
    and every period in taken { not period.overlaps(term.starting(start)) }
}

// Returns the first day, from `earliest` on, when the term could start and miss all of `taken`.
pub fn first_clear_start(taken: [Period], term: Term, earliest: Day) -> Day? {
  require earliest <= term.latest_start()
  claim if result is some(found) { found >= earliest and is_clear(taken, term, found) }
  claim every day: Day {
    if day >= earliest and is_clear(taken, term, day) { result is some(found) and found <= day }
  }

  in_order = taken.sorted_by(period => period.first)
  var start = earliest
  for period in in_order {
    // Every day that has been passed over runs into some period, so the answer is the first.
    invariant every day: Day {
      if earliest <= day < start { not is_clear(taken, term, day) }
    }

    if period.first > term.starting(start).last { return start }
    if period.last >= term.latest_start() { return none }
    start = max(start, period.last + 1)
  }

  start
}

pub fn parse_day(text: Str) -> Day? { time.Date.parse(text)?.day_number() }

pub fn day_text(day: Day) -> Text { "{time.Date.from_day_number(day)}" }

// A salesperson who types in the date that was shown gets the day that was meant.
pub proof fn shown_day_reads_back(day: Day) { claim parse_day(day_text(day)) == day }
