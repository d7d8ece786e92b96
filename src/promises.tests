// These tests give the sale a promise in the view, and read the lowest limit that it could have.
import ./load
import ./overlap
import ./samples
import ./sessions { answer, sample_app, screen_after }
import ./terminals { escape }
import ./wording

test "a limit is typed as in contracts.csv, and an empty one takes the promise away" {
  expect screen_after("\rx{each("12.5%", "1.25e1", " 12.50\u{a0}")}\r") == screen_after("\rx12.5\r")
  expect screen_after("\rx20\rx\r") == screen_after("\r")
}

test "any other limit is refused, and changes nothing" {
  typed = "\rx20\rx{each("100.01", "12.345", "abc", "-1", "%", "none")}\r"
  expect screen_after(typed).contains("Type a percentage from 0 to 100, with at most two decimals.")
  expect screen_after("{typed}{escape}") == screen_after("\rx20\r")
}

test "a promise blocks a feature that a rival carries, though the rival has no promise" {
  expect screen_after("\r").contains("Promise none")
  catalog_screen = screen_after("\rx20\r")
  expect catalog_screen.contains("Promise exclusive, with a limit of 20%")
  expect catalog_screen.contains(
    "Blocked Ask Aunt Odile column Only your promise: Harbor City Star\n"
  )
  expect catalog_screen.contains("Blocked Barnacle Bay comic Harbor City Star\n")
  expect catalog_screen.contains("Soon free Gravel Road comic Free from 2027-03-01\n")
  expect catalog_screen.contains("Available Dollars and Sense")

  page = screen_after("\r\rx20\r")
  expect page.contains("Blocked: 1 contract in the way. Waiting won't free it.")
  expect page.contains("""
    Harbor City Star, contract C-106
    Runs from 2020-01-01, with no end.
    Breaks your promise to the customer (your limit 20%):
    it shares 20,500 of the customer's 24,500 weekday copies: 83.68%.
    County Holder Customer Shared
    Alder 14,000 18,000 14,000
    Birch 6,000 4,500 4,500
    Harbor 96,000 2,000 2,000
    Breaks your promise to the customer (your limit 20%):
    it shares 29,300 of the customer's 29,300 Sunday copies: 100%.
    """)
}

test "a reason that blames the promise also counts the contracts, or names the edition" {
  screen = screen_after("\rx5\r")
  for row in [
    "Blocked Ask Aunt Odile column Only your promise: Harbor City Star and 1 more\n",
    "Blocked Dollars and Sense column Only your promise: Tidewater Times (weekday)\n",
  ] {
    expect screen.contains(row)
  }
}

test "a hundredth of a percent decides a promise" {
  page = screen_after("\r/dollars\r\rx8.16\r")
  expect page.contains("This sale could start on 2028-07-01.") and page.contains("contract C-111")
  expect screen_after("\r/dollars\r\rx8.17\r").contains("Available: this sale")
}

test "a contract that's in the way of both promises is shown once" {
  page = screen_after("\rx20\r/barnacle\r\r")
  expect page.count("C-101") == 1
  expect page.contains("""
    Shares 20,500 of its 120,000 weekday copies: 17.09% (limit 15%).
    Breaks your promise to the customer (your limit 20%):
    it shares 20,500 of the customer's 24,500 weekday copies: 83.68%.
    """)
}

test "a weekday promise is broken by who carries the feature on weekdays" {
  expect screen_after("\re").contains("Available Marmalade")
  page = screen_after("\rex20\r/marm\r\r")
  expect page.contains("Blocked: 1 contract") and page.contains("contract C-103")
  expect not page.contains("Sunday")
  expect screen_after("\rex0\r").contains("Available Second Helpings")
}

test "the promise carries over to the next customer, and a share exactly at it is allowed" {
  keys = "\rex10\r{escape}/tide\r\re/dewey\r\r"
  expect screen_after(keys).contains("a limit of 10%")
  expect screen_after(keys).contains("Available: this sale")
  page = screen_after("{keys}x9.99\r")
  expect page.contains("Blocked: 1 contract") and page.contains("contract C-110")
  expect page.contains("2,000 of the customer's 20,000 weekday copies: 10%.")
}

// The Bugle carries The Patient Gardener for June, with no promise.
fn screen_with_june_carrier(keys: Str) -> Text {
  var app = sample_app()
  app.pick_customer()
  answer(edit app, :limit, "20")
  added = "C-115,The Patient Gardener,Birchwood Bugle,weekday,2027-06-01,2027-06-30,none,"
  app.reload(samples.syndicate_with(added))
  screen_after("/patient\r{keys}", app)
}

test "the promise stays through a reload and other dates, and counts in the free day" {
  (keys, shown) = each(
    ("\r", "Blocked: 1 contract in the way. This sale could start on 2027-07-01."),
    ("\r", "5,500 of the customer's 24,500 weekday copies: 22.45%."),
    ("t", "Available The Patient Gardener"),
    ("tf2027-04-02\r", "Soon free The Patient Gardener column Free from 2027-07-01 (your promise)"),
  )
  expect screen_with_june_carrier(keys).contains(shown)
}

const lowest_is = "The lowest limit that you could promise is "

test "a page gives the lowest limit, whether or not one is set" {
  (keys, lowest) = each(
    ("/odile", "100%"),
    ("/dollars", "8.17%"),
    ("e/marm", "83.68%"),
    ("e/second", "0%"),
    ("/hood", "0%"),
  )
  promise = each("", "x20\r", "x0\r")
  expect screen_after("\r{promise}{keys}\r\r").contains("{lowest_is}{lowest}.")
}

test "the lowest limit is for the sale's own dates" {
  expect screen_with_june_carrier("\r").contains("{lowest_is}22.45%.")
  expect screen_with_june_carrier("\rt").contains("{lowest_is}0%.")
}

test "the limit on the screen is the lowest that can be typed, for every sample customer and feature" {
  var app = sample_app()
  app.paper_row = each(0..6)
  app.pick_customer()
  for _ in 0..each(0..3) { app.next_editions() }
  for row in 0..app.syndicate.features.size {
    app.select_feature(row)
    page = screen_after("\r", app)
    expect page.contains(lowest_is) == page.contains("Available: this sale")
    (_, some(rest)) = page.cut_text(lowest_is) else continue
    lowest = load.parse_limit(rest.cut('%').0) else panic("that isn't a limit")
    for units in max(lowest.units - 1, 0)..=lowest.units {
      typed = wording.percent(overlap.Hundredths.units(units))
      screen = screen_after("\rx{typed}\r", app)
      expect screen.contains("Available: this sale") == (units == lowest.units)
    }
  }
}
