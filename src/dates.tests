// These tests change the sale's dates in the view, and read when features come free.
import ./app { App }
import ./catalog
import ./contracts
import ./periods
import ./samples
import ./sessions { Window, answer, app_with, sample_app, screen_after }
import ./terminals { down, escape, squeezed }

test "a short sale can end before a later contract, until it's put off" {
  screen = screen_after("\rtt")
  expect screen.contains("2027-02-01 to 2027-08-01 (26 weeks)")
  expect screen.contains("Available Night Shift")
  expect screen_after("\rtt]]]]]").contains("Blocked Night Shift")
  expect screen_after("\rtt]]]]][").contains("Available Night Shift")
  expect screen_after("\rtttttt") == screen_after("\r")
}

test "each term, and a typed last day, gives the sale the days that it names" {
  (keys, dates) = each(
    ("t", "2027-05-02 (13 weeks)"),
    ("ttt", "2028-01-30 (52 weeks)"),
    ("tttt", "2029-01-28 (104 weeks)"),
    ("ttttt", "2030-01-27 (156 weeks)"),
    ("l2027-02-01\r", "2027-02-01 (1 day)"),
    ("l2027-02-10\r", "2027-02-10 (10 days)"),
  )
  expect screen_after("\r{keys}").contains("Runs 2027-02-01 to {dates}")
}

test "the dates carry over to the next customer" {
  expect screen_after("\rt]{escape}{down}\r").contains("2027-02-08 to 2027-05-09 (13 weeks)")
}

test "the first and last days can be typed" {
  expect screen_after("\rf2027-02-28\r").contains("Soon free Gravel Road")
  expect screen_after("\rf2027-03-01\r").contains("Available Gravel Road")
  expect screen_after("\rl2027-08-31\r").contains("Available Night Shift")
  expect screen_after("\rl2027-09-01\r").contains("Blocked Night Shift")
  expect screen_after("\rtl\r") == screen_after("\r")
}

test "a typed last day stays put when the start or the customer changes" {
  typed = "\rl2027-09-30\rf2027-01-01\r"
  expect screen_after(typed).contains("Runs 2027-01-01 to 2027-09-30 (273 days)")
  page = screen_after("{typed}/night\r\r")
  expect page.contains("Blocked: 1 contract") and page.contains("contract C-105")
  screen = screen_after("{typed}{escape}/granite\r\r[")
  expect screen.contains("Selling to Granite Ledger")
  expect screen.contains("Runs 2026-12-25 to 2027-09-30")
}

const ends_too_soon = "The sale can't end before it starts."

test "a start after the typed last day is refused, until t picks a term again" {
  refused = screen_after("\rl2027-09-03\rf2027-09-04\r")
  expect refused.contains(ends_too_soon) and refused.contains("Runs 2027-02-01 to 2027-09-03")

  one_day = "\rl2027-09-03\rf2027-09-03\r"
  expect screen_after(one_day).contains("Runs 2027-09-03 to 2027-09-03 (1 day)")
  expect screen_after("{one_day}]").contains(ends_too_soon)
  expect screen_after("{one_day}]").contains("Runs 2027-09-03 to 2027-09-03 (1 day)")
  expect screen_after("{one_day}]t").contains("Runs 2027-09-03 to 2027-12-02 (13 weeks)")
  expect screen_after("{one_day}]t]").contains("Runs 2027-09-10 to 2027-12-09 (13 weeks)")
}

test "a date that's refused or canceled changes nothing" {
  expect screen_after("\rf2027-02-30\r").contains("Type a date such as")
  expect screen_after("\rl2027-01-31\r").contains("The sale can't end before it starts.")
  expect screen_after("\rl2027-01-31\r{escape}") == screen_after("\r")
  expect screen_after("\rfqet{escape}") == screen_after("\r")
}

test "a sale can't be moved off the calendar" {
  keys = each("f9999-12-31\rt]", "f0000-01-01\r[")
  expect screen_after("\r{keys}").contains("The calendar goes no further.")
}

// The days below are counted from 2027-02-01, and reach the ends of most of the sample's contracts.
type Offset = Int where -40 <= it <= 400

fn date(offset: Int) -> Text { periods.day_text(20_850 + offset) }

type DateStep =
  | first_day(Offset)
  | last_day(Offset?)
  | week(is_later: Bool)
  | term
  | editions
  | customer
  | reload

test "the sale's dates change only as the salesperson asks, whatever else is done" (
  steps: [DateStep; 12],
) {
  var app = sample_app(), first = 0, last: Int? = none, is_typed = false
  app.pick_customer()
  for step in steps {
    var start = first, is_refused = false
    keys: Text = match step {
      :first_day(day) => {
        start = day
        "f{date(day)}\r"
      }
      :week(is_later) => {
        start += if is_later { 7 } else { -7 }
        if is_later { "]" } else { "[" }
      }
      :last_day(typed) => {
        is_refused = typed is some(day) and day < first
        if not is_refused { (last, is_typed) = (typed, true) }
        "l{typed.map(day => date(day)) else ""}\r"
      }
      :term => {
        ends = [13, 26, 52, 104, 156].map(weeks => first + 7 * weeks - 1)
        last = ends.first_where(end => end > (last else first))
        is_typed = false
        "t"
      }
      :editions => "e"
      :customer => "{escape}{down}\r"
      :reload => {
        app.reload(samples.syndicate())
        ""
      }
    }

    if is_typed and last is some(day) and start > day {
      is_refused = true
    } else {
      if not is_typed { last = last.map(day => day + start - first) }
      first = start
    }

    var window = Window.new(app)
    screen = squeezed(window.press(keys).text())
    app = window.app
    app.prompt = none
    app.notice.clear()
    expect screen.contains(ends_too_soon) == is_refused
    expect screen.contains(match last {
      some(day) => "Runs {date(first)} to {date(day)} ("
      none => "Runs from {date(first)}, with no end"
    })
  }
}

test "an opened feature says when it comes free" {
  (keys, sentence) = each(
    ("a", "Available: this sale would honor every contract."),
    ("s", "Soon free: 1 contract in the way. This sale could start on 2027-03-01."),
    ("b{down}", "Blocked: 2 contracts in the way. This sale could start on 2030-04-01."),
    ("b{down}{down}", "The customer has already bought it for its Sunday edition."),
    ("b{down}{down}", "The customer has already bought it for its weekday edition."),
    ("b{down}{down}{down}", "Blocked: 1 contract in the way. Waiting won't free it."),
  )
  expect screen_after("\r{keys}\r").contains(sentence)
}

test "the date on the screen is the first that can be sold, for every sample customer and feature" {
  var app = sample_app()
  app.paper_row = each(0..6)
  app.pick_customer()
  for _ in 0..each(0, 1, 3) { app.next_term() }
  for row in 0..app.syndicate.features.size {
    app.select_feature(row)
    (_, some(promised)) = screen_after("\r", app).cut_text("could start on ") else continue
    first = periods.parse_day(promised[..10]) else panic("that isn't a date")
    for day in [first - 1, first] {
      screen = screen_after("\rf{periods.day_text(day)}\r", app)
      expect screen.contains("Available: this sale") == (day == first)
    }
  }
}

test "a feature comes free on the first day from which the sale could run to its typed last day" {
  added = "C-115,Gravel Road,Harbor City Star,both,2027-04-01,,both,10"
  syndicate = samples.syndicate_with(added)
  (keys, shown) = each(
    ("", "Soon free Gravel Road comic Free from 2027-03-01"),
    ("f2027-03-01\r", "Available Gravel Road"),
    (
      "f2027-03-01\rf2027-02-01\rl2027-04-14\r/second\r\r",
      "Blocked: 1 contract in the way. No start lets the sale run to 2027-04-14.",
    ),
    ("l2027-04-15\r", "Soon free Second Helpings column Free from 2027-04-15"),
  )
  expect screen_after("\rl2027-03-31\r{keys}", app_with(syndicate)).contains(shown)
}

test "a page doesn't deny that a feature is free for the first part of the sale" {
  expect screen_after("\rl2027-12-31\r/{each("night", "barnacle")}\r\r")
    .contains("\nBlocked: 1 contract in the way. No start lets the sale run to 2027-12-31.\n")
  expect screen_after("\rl2027-08-31\r").contains("Available Night Shift")
}

fn listings_by_name(app: App) -> List<catalog.Listing> {
  visit = app.visit else panic("no customer was picked")
  visit.catalog.listings.sorted_by(listing => listing.feature.name[..])
}

test "with any typed last day, a feature comes free on the first start that makes it available" (
  last: Offset,
) {
  var app = sample_app()
  app.pick_customer()
  answer(edit app, :first_day, date(-40))
  answer(edit app, :last_day, date(last))
  promised = listings_by_name(app).map(listing => listing.free_from)

  var found: List<periods.Day?> = promised.map(_ => none)
  for start in -40..=last {
    answer(edit app, :first_day, date(start))
    for row, listing in listings_by_name(app) {
      if listing.status is :available and found[row] is none { found[row] = app.start }
    }
  }

  expect found == promised
}

test "with any customer and typed last day, a page says what trying every start shows" (
  customer: u8,
  last: Offset,
) {
  var app = sample_app()
  app.paper_row = customer % app.syndicate.papers.size
  app.pick_customer()
  answer(edit app, :first_day, date(-40))
  answer(edit app, :last_day, date(last))
  catalog_now = app.visit?.catalog else panic("no customer was picked")
  for row, listing in catalog_now.listings {
    if listing.status is :available { continue }

    var sentence = "No start lets the sale run to {date(last)}."
    for start in reverse -40..=last {
      sale = contracts.Sale { ..catalog_now.sale, start: 20_850 + start }
      if catalog.judge(listing.feature, sale, catalog_now.sharing).status is :available {
        sentence = "This sale could start on {date(start)}."
      }
    }

    app.select_feature(row)
    expect screen_after("\r", app).contains(" in the way. {sentence}\n")
  }
}
