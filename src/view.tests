// These tests find their way around the view: customers, the catalog, pages, editions and searches.
import ./sessions { Window, app_with_only, sample_app, screen_after, screen_at, selection_after }
import ./terminals { down, end_key, escape }

test "the papers are listed with their circulation" {
  expect selection_after("") == "Alder Falls Courier"
  expect screen_after("").contains("All counties 24,500 29,300")
  expect screen_after(down).contains("Birch 9,000 0")
}

test "picking a customer divides the catalog" {
  screen = screen_after("\r")
  expect screen.contains("Available 5 Soon free 2 Blocked 5")
  expect screen.contains("""
    Available Ask Aunt Odile column
    Available Dollars and Sense column
    Available Sir Loin of Beef comic
    Available The Patient Gardener column
    Available Under the Hood column
    Soon free Gravel Road comic Free from 2027-03-01
    Soon free Second Helpings column Free from 2027-04-15
    Blocked Barnacle Bay comic Harbor City Star
    Blocked Capitol Notebook column Birchwood Bugle and 1 more
    Blocked Dewey & Decimal comic Already bought
    Blocked Marmalade comic Harbor City Star (Sunday)
    Blocked Night Shift comic Birchwood Bugle (weekday), upcoming
    """)
}

test "the next customer gets its own catalog, for the editions that it prints" {
  screen = screen_after("\r{escape}{down}\r")
  expect screen.contains("Selling to Birchwood Bugle") and screen.contains("Available Marmalade")
}

test "a paper with no copies on record isn't offered anything" {
  screen = screen_after("\r", app_with_only("Star,Lake,0,0"))
  expect screen.contains("Star has no copies on record") and not screen.contains("Available")
}

test "empty records can be browsed" {
  expect screen_after("\r", app_with_only("")).contains("There are no papers")
  expect screen_after("\rb\r", app_with_only("Star,Lake,1,1")).contains("Available 0")
}

test "a name can't send commands to the terminal" {
  expect not screen_after(each("", "\r"), app_with_only("A\x1b[2JB,Lake,1,1")).contains("\x1b")
}

test "a customer's own contract shows as already bought, even if it ends soon or isn't alone" {
  (customer, row) = each(
    ("bugle", "Soon free Gravel Road comic Already bought. Free from 2027-03-01"),
    ("bugle", "Soon free Capitol Notebook column Already bought. Free from 2027-04-01"),
    ("star", "Blocked Capitol Notebook column Already bought and 1 more"),
    ("courier", "Soon free Gravel Road comic Free from 2027-03-01"),
  )
  expect screen_at(80, "/{customer}\r\r").contains("{row}\n")
}

test "a customer's own contract is marked if it's upcoming, or for just one of the editions" {
  (customer, row) = each(
    ("bugle", "Blocked Night Shift comic Already bought, upcoming\n"),
    ("tide", "Blocked Dollars and Sense column Already bought (weekday)\n"),
  )
  expect screen_after("/{customer}\r\r").contains(row)
}

test "a contract is upcoming until its first day" {
  night_shift = "Blocked Night Shift comic Birchwood Bugle (weekday)"
  expect screen_after("\rf2027-08-31\r").contains("{night_shift}, upcoming\n")
  expect screen_after("\rf2027-09-01\r").contains("{night_shift}\n")
}

test "a, s and b jump to their groups" {
  expect selection_after("\rb").contains("Barnacle Bay")
  expect selection_after("\rbs").contains("Gravel Road")
  expect selection_after("\rba").contains("Ask Aunt Odile")
}

test "opening a blocked feature shows the contracts, editions and counties in the way" {
  expect screen_after("\rb{down}\r").contains("""
    Birchwood Bugle, contract C-108
    Runs 2025-04-01 to 2027-03-31.
    Shares 5,500 of its 10,000 weekday copies: 55% (limit 20%).
    County Holder Customer Shared
    Birch 9,000 4,500 4,500
    Alder 1,000 18,000 1,000

    Harbor City Star, contract C-109
    Runs 2027-04-01 to 2030-03-31. It starts during this sale.
    Shares 20,500 of its 120,000 weekday copies: 17.09% (limit 12.5%).
    County Holder Customer Shared
    Alder 14,000 18,000 14,000
    Birch 6,000 4,500 4,500
    Harbor 96,000 2,000 2,000
    Shares 29,300 of its 160,000 Sunday copies: 18.32% (limit 12.5%).
    County Holder Customer Shared
    Alder 26,000 21,000 21,000
    Birch 9,000 5,500 5,500
    Harbor 120,000 2,800 2,800
    """)
}

test "an opened feature is titled with its own name" {
  expect screen_after("\r/marm\r\r").contains("╭ Marmalade ")
}

test "Escape closes a feature, and keeps its place in the catalog" {
  expect selection_after("\rb{down}\r{escape}").contains("Capitol Notebook")
}

test "a Sunday promise stops blocking once the sale is for weekdays" {
  marmalade = "\rb{down}{down}{down}"
  expect selection_after("{marmalade}e") == "Available Marmalade comic"
  expect selection_after("{marmalade}ee") == "Blocked Marmalade comic Harbor City Star"
  expect selection_after("{marmalade}eee") == "Blocked Marmalade comic Harbor City Star (Sunday)"
  expect screen_after("{marmalade}\re").contains("Available: this sale would honor")
}

test "an edition that the customer doesn't print can't be chosen" {
  screen = screen_after("{down}\re")
  expect screen.contains("Birchwood Bugle only has weekday copies on record.")
  expect screen.contains("Editions weekday e editions")
  expect not screen_after("{down}\re{down}").contains("only has")
}

test "a paper that only prints on Sundays is only sold Sunday editions" {
  screen = screen_after("/Summit\r\re")
  expect screen.contains("Editions Sunday e editions")
  expect screen.contains("Summit Sunday Post only has Sunday copies on record.")
}

test "a paper or a feature can be found by part of its name" {
  expect selection_after("/TIDE\r") == "Tidewater Times"
  expect selection_after("/city  star\r") == "Harbor City Star"
  expect selection_after("\r/the\r").contains("The Patient Gardener")
  expect selection_after("\r/the\rn").contains("Under the Hood")
  expect selection_after("\r/the\rnn").contains("The Patient Gardener")
  expect screen_after("/quux\r").contains(`No name here has "quux" in it.`)
}

test "a pasted name is found though it has an invisible character" {
  expect selection_after("/Tide\u{200b}water\r") == "Tidewater Times"
}

const presses: [Str] = [
  "\r",
  escape,
  down,
  end_key,
  "\t",
  "a",
  "s",
  "b",
  "e",
  "t",
  "[",
  "]",
  "n",
  "/e",
  "f9999-12-31",
  "f0000-01-01",
  "l2027-03-01",
  "l",
  "x",
  "x12.5",
  "w",
  "c",
]

type Side = Int where 1 <= it <= 120

test "any keys on any screen leave a catalog that fits its sale" (
  choices: [u8; 24],
  columns: Side,
  rows: Side,
) {
  var window = Window.new(sample_app(), columns, rows)
  for choice in choices {
    _ = window.press(presses[choice % presses.size])
    window.app.finish_recording("Recorded")  // Or else no more keys would count.
    app = window.app
    visit = app.visit else continue
    sale = visit.catalog.sale
    expect sale.start == app.start and sale.term == app.term and sale.limit == app.limit
    expect sale.customer.name == app.syndicate.papers[app.paper_row].name
    expect sale.customer.prints(sale.editions) and visit.row < visit.catalog.listings.size
  }
}
