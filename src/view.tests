// These tests type into the whole interface, with the records in sample/.
import ./app { Prompt }
import ./load
import ./overlap
import ./periods
import ./samples { records_of }
import ./sessions {
  Window, answer, app_with, app_with_only, sample_app, screen_after, screen_at, selection_after,
}
import ./terminals { down, end_key, escape, page_down, squeezed }
import ./wording
import ./catalog
import ./contracts

test "the papers are listed with their circulation" {
  expect selection_after("") == "Alder Falls Courier"
  expect screen_after("").contains("All counties 24,500 29,300")
  expect screen_after(down).contains("Birch 9,000 0")
}

test "picking a customer divides the catalog" {
  screen = screen_after("\r")
  expect screen.contains("Available 5 Soon free 2 Blocked 5")
  expect screen.contains("""
    Available Ask Aunt Odile column
    Available Dollars and Sense column
    Available Sir Loin of Beef comic
    Available The Patient Gardener column
    Available Under the Hood column
    Soon free Gravel Road comic Free from 2027-03-01
    Soon free Second Helpings column Free from 2027-04-15
    Blocked Barnacle Bay comic Harbor City Star
    Blocked Capitol Notebook column Birchwood Bugle and 1 more
    Blocked Dewey & Decimal comic Already bought
    Blocked Marmalade comic Harbor City Star (Sunday)
    Blocked Night Shift comic Birchwood Bugle (weekday), upcoming
    """)
}

test "a customer's own contract shows as already bought, even if it ends soon or isn't alone" {
  (customer, row) = each(
    ("bugle", "Soon free Gravel Road comic Already bought. Free from 2027-03-01"),
    ("bugle", "Soon free Capitol Notebook column Already bought. Free from 2027-04-01"),
    ("star", "Blocked Capitol Notebook column Already bought and 1 more"),
    ("courier", "Soon free Gravel Road comic Free from 2027-03-01"),
  )
  expect screen_at(80, "/{customer}\r\r").contains("{row}\n")
}

test "that reason is whole in a catalog that's long enough for a scroll bar" {
  var files = samples.texts()
  for number in 10..40 {
    files.features.add("Strip {number},comic\n")
    files.contracts.add("C-9,Strip {number},Birchwood Bugle,weekday,2027-01-01,2027-02-28,none,\n")
  }

  expect screen_at(80, "/bugle\r\r", app_with(files.records()))
    .contains("Strip 10 comic Already bought. Free from 2027-03-01\n")
}

test "a customer's own contract is marked if it's upcoming, or for just one of the editions" {
  (customer, row) = each(
    ("bugle", "Blocked Night Shift comic Already bought, upcoming\n"),
    ("tide", "Blocked Dollars and Sense column Already bought (weekday)\n"),
  )
  expect screen_after("/{customer}\r\r").contains(row)
}

test "a, s and b jump to their groups" {
  expect selection_after("\rb").contains("Barnacle Bay")
  expect selection_after("\rbs").contains("Gravel Road")
  expect selection_after("\rba").contains("Ask Aunt Odile")
}

test "the next customer gets its own catalog, for the editions that it prints" {
  screen = screen_after("\r{escape}{down}\r")
  expect screen.contains("Selling to Birchwood Bugle") and screen.contains("Available Marmalade")
}

test "a paper with no copies on record isn't offered anything" {
  screen = screen_after("\r", app_with_only("Star,Lake,0,0"))
  expect screen.contains("Star has no copies on record") and not screen.contains("Available")
}

test "empty records can be browsed" {
  expect screen_after("\r", app_with_only("")).contains("There are no papers")
  expect screen_after("\rb\r", app_with_only("Star,Lake,1,1")).contains("Available 0")
}

test "opening a blocked feature shows the contracts, editions and counties in the way" {
  expect screen_after("\rb{down}\r").contains("""
    Birchwood Bugle, contract C-108
    Runs 2025-04-01 to 2027-03-31.
    Shares 5,500 of its 10,000 weekday copies: 55% (limit 20%).
    County Holder Customer Shared
    Birch 9,000 4,500 4,500
    Alder 1,000 18,000 1,000

    Harbor City Star, contract C-109
    Runs 2027-04-01 to 2030-03-31. It starts during this sale.
    Shares 20,500 of its 120,000 weekday copies: 17.09% (limit 12.5%).
    County Holder Customer Shared
    Alder 14,000 18,000 14,000
    Birch 6,000 4,500 4,500
    Harbor 96,000 2,000 2,000
    Shares 29,300 of its 160,000 Sunday copies: 18.32% (limit 12.5%).
    County Holder Customer Shared
    Alder 26,000 21,000 21,000
    Birch 9,000 5,500 5,500
    Harbor 120,000 2,800 2,800
    """)
}

// Five rivals each hold all of 30 features, and share 30 counties with the first paper.
fn crowded_app() -> App {
  var features = "", circulation = "", signed = ""
  for number in 10..40 {
    features.add("Strip {number},comic\n")
    circulation.add("Bugle,County {number},2000000,0\n")
    for rival in 1..=5 {
      circulation.add("Rival {rival},County {number},10000{rival}{number},0\n")
      signed.add("C-{number},Strip {number},Rival {rival},weekday,2020-01-01,,weekday,5\n")
    }
  }

  app_with(records_of(features, circulation, signed))
}

// Types the keys on a terminal of 80 by 24, and returns that screen and each one that follows as
// `scroll` is pressed.
fn scrolled_screens(keys: Str, scroll: Str, times: Int) -> Text {
  var window = Window.new(crowded_app(), 80, 24)
  var seen = squeezed(window.press(keys).text())
  for _ in 0..times { seen.add(squeezed(window.press(scroll).text())) }
  seen
}

test "scrolling a long page reaches every contract and county, even after a date is typed" {
  seen = scrolled_screens(each("\r\r", "\r\rf2027-03-01\r"), page_down, 15)
  expect seen.contains("Blocked: 5 contracts in the way.")
  for rival in 1..=5 {
    expect seen.contains("Rival {rival}, contract C-10\n")
    for number in 10..40 {
      expect seen.contains("County {number} 10,000,{rival}{number} 2,000,000 2,000,000\n")
    }
  }
}

test "scrolling a narrow page reaches every county, though their figures go below them" {
  var files = samples.texts()
  for number in 10..40 {
    for paper in ["Alder Falls Courier", "Harbor City Star"] {
      files.circulation.add("{paper},Westmoreland {number},{number}00,0\n")
    }
  }

  seen = List
    .filled_by(8, n => screen_at(50, "\r/barn\r\r{page_down.repeat(n)}", app_with(files.records())))
    .join("\n")
  for number in 10..40 {
    expect seen.contains("Westmoreland {number}\n{(number * 100).with_commas()} ")
  }
}

test "scrolling the first screen reaches every county of a paper" {
  seen = scrolled_screens("\t", page_down, 2)
  for number in 10..40 { expect seen.contains("County {number} 2,000,000 0\n") }
}

// The Star holds the only feature, and sells in the same one county as the Bugle.
fn app_sharing(county: Str) -> App {
  app_with(
    records_of(
      "Strip,comic",
      "Bugle,\"{county}\",5,0\nStar,\"{county}\",7,0",
      "1,Strip,Star,weekday,2020-01-01,,weekday,5",
    )
  )
}

test "a county in the way is shown with its state" {
  screen = screen_after("\r\r", app_sharing("Washington County, Mississippi"))
  expect screen.contains("Mississippi")
}

test "every word of a county's name can be read, on both screens that list counties" {
  words = List.filled_by(each(1..=12), n => "Word{n + 10}")
  (keys, figures) = each(("", "5 0"), ("\r\r", "7 5 5"))
  screen = screen_at(each(80, 100, 200), keys, app_sharing(words.join(" ")))
  expect words.all(word => screen.contains(word))
  expect screen.lines().any(line => line.contains(words[0]) and line.ends_with(" {figures}"))
}

test "the first screen can be read in a narrow window" {
  screen = screen_at(each(50, 60), "/star\r")
  expect screen.contains("All counties 120,000 160,000")
    and screen.contains("Tidewater 4,000 5,000")
  expect samples.syndicate().papers.all(paper => screen.contains(paper.name))
}

test "the counties are beside the papers at 72 columns, and below them at 71" {
  app = sample_app()
  top = screen_at(72, "", app).lines()[0]
  expect top.contains("Pick a customer") and top.contains("Copies sold")

  (above, below) = screen_at(71, "", app).cut_text("Copies sold")
  expect below is not none and app.syndicate.papers.count(paper => above.contains(paper.name)) == 6
}

type Wide = Int where 50 <= it <= 130
type Letters = Int where 1 <= it <= 12
type Sold = Int where 1 <= it <= 1 << 56
type Between = space | comma | hyphen | brackets

test "from 50 columns up, a county's words and figures are whole on both screens that list them" (
  columns: Wide,
  lengths: (Letters, Letters),
  between: Between,
  sold: (Sold, Sold),
  has_scroll_bar: Bool,
) {
  (first, second) = ("Z".repeat(lengths.0), "Q".repeat(lengths.1))
  county: Text = match between {
    :space => "{first} {second}"
    :comma => "{first}, {second}"
    :hyphen => "{first}-{second}"
    :brackets => "{first} ({second})"
  }

  var figures = "Bugle,\"{county}\",{sold.0},{sold.1}\nStar,\"{county}\",{sold.1},0\n"
  if has_scroll_bar {
    for number in 10..40 {
      figures.add("Bugle,Zone {number},1,0\nStar,Zone {number},1,0\n")
    }
  }

  app = app_with(records_of("Strip,comic", figures, "1,Strip,Star,weekday,2020-01-01,,weekday,0"))
  screens: [(Str, [Int])] = [
    ("", [sold.0, sold.1]),
    ("\r\r", [sold.1, sold.0, min(sold.0, sold.1)]),
  ]
  for (keys, counts) in screens {
    words = screen_at(columns, keys, app).words().list()
    expect county.words().all(word => words.has(word))
    expect " {words.join(" ")} ".contains(" {counts.map(count => count.with_commas()).join(" ")} ")
  }
}

test "the last of many papers can be picked" {
  app = app_with_only(List.filled_by(90, n => "Paper {n + 10},Lake,1,1").join("\n"))
  expect screen_after("{end_key}\r", app).contains("Selling to Paper 99")
}

test "an opened feature is titled with its own name" {
  expect screen_after("\r/marm\r\r").contains("╭ Marmalade ")
}

test "scrolling a long catalog reaches every feature" {
  seen = scrolled_screens("\r", down, 30)
  for number in 10..40 {
    expect seen.contains("Blocked Strip {number} comic Rival 1 and 4 more")
  }
}

test "the date on the screen is the first that can be sold, for every sample customer and feature" {
  var app = sample_app()
  app.paper_row = each(0..6)
  app.pick_customer()
  for _ in 0..each(0, 1, 3) { app.next_term() }
  for row in 0..app.syndicate.features.size {
    app.select_feature(row)
    (_, some(promised)) = screen_after("\r", app).cut_text("could start on ") else continue
    first = periods.parse_day(promised[..10]) else panic("that isn't a date")
    for day in [first - 1, first] {
      screen = screen_after("\rf{periods.day_text(day)}\r", app)
      expect screen.contains("Available: this sale") == (day == first)
    }
  }
}

test "an opened feature says when it comes free" {
  (keys, sentence) = each(
    ("a", "Available: this sale would honor every contract."),
    ("s", "Soon free: 1 contract in the way. This sale could start on 2027-03-01."),
    ("b{down}", "Blocked: 2 contracts in the way. This sale could start on 2030-04-01."),
    ("b{down}{down}", "The customer has already bought it for its Sunday edition."),
    ("b{down}{down}", "The customer has already bought it for its weekday edition."),
    ("b{down}{down}{down}", "Blocked: 1 contract in the way. Waiting won't free it."),
  )
  expect screen_after("\r{keys}\r").contains(sentence)
}

test "Escape closes a feature, and keeps its place in the catalog" {
  expect selection_after("\rb{down}\r{escape}").contains("Capitol Notebook")
}

test "a Sunday promise stops blocking once the sale is for weekdays" {
  marmalade = "\rb{down}{down}{down}"
  expect selection_after("{marmalade}e") == "Available Marmalade comic"
  expect selection_after("{marmalade}ee") == "Blocked Marmalade comic Harbor City Star"
  expect selection_after("{marmalade}eee") == "Blocked Marmalade comic Harbor City Star (Sunday)"
  expect screen_after("{marmalade}\re").contains("Available: this sale would honor")
}

test "an edition that the customer doesn't print can't be chosen" {
  screen = screen_after("{down}\re")
  expect screen.contains("Birchwood Bugle only has weekday copies on record.")
  expect screen.contains("Editions weekday e editions")
  expect not screen_after("{down}\re{down}").contains("only has")
}

test "a short sale can end before a later contract, until it's put off" {
  screen = screen_after("\rtt")
  expect screen.contains("2027-02-01 to 2027-08-01 (26 weeks)")
  expect screen.contains("Available Night Shift")
  expect screen_after("\rtt]]]]]").contains("Blocked Night Shift")
  expect screen_after("\rtt]]]]][").contains("Available Night Shift")
  expect screen_after("\rtttttt") == screen_after("\r")
}

test "each term, and a typed last day, gives the sale the days that it names" {
  (keys, dates) = each(
    ("t", "2027-05-02 (13 weeks)"),
    ("ttt", "2028-01-30 (52 weeks)"),
    ("tttt", "2029-01-28 (104 weeks)"),
    ("ttttt", "2030-01-27 (156 weeks)"),
    ("l2027-02-01\r", "2027-02-01 (1 day)"),
    ("l2027-02-10\r", "2027-02-10 (10 days)"),
  )
  expect screen_after("\r{keys}").contains("Runs 2027-02-01 to {dates}")
}

test "a contract is upcoming until its first day" {
  night_shift = "Blocked Night Shift comic Birchwood Bugle (weekday)"
  expect screen_after("\rf2027-08-31\r").contains("{night_shift}, upcoming\n")
  expect screen_after("\rf2027-09-01\r").contains("{night_shift}\n")
}

test "the dates carry over to the next customer" {
  expect screen_after("\rt]{escape}{down}\r").contains("2027-02-08 to 2027-05-09 (13 weeks)")
}

test "the first and last days can be typed" {
  expect screen_after("\rf2027-02-28\r").contains("Soon free Gravel Road")
  expect screen_after("\rf2027-03-01\r").contains("Available Gravel Road")
  expect screen_after("\rl2027-08-31\r").contains("Available Night Shift")
  expect screen_after("\rl2027-09-01\r").contains("Blocked Night Shift")
  expect screen_after("\rtl\r") == screen_after("\r")
}

test "a typed last day stays put when the start or the customer changes" {
  typed = "\rl2027-09-30\rf2027-01-01\r"
  expect screen_after(typed).contains("Runs 2027-01-01 to 2027-09-30 (273 days)")
  page = screen_after("{typed}/night\r\r")
  expect page.contains("Blocked: 1 contract") and page.contains("contract C-105")
  screen = screen_after("{typed}{escape}/granite\r\r[")
  expect screen.contains("Selling to Granite Ledger")
  expect screen.contains("Runs 2026-12-25 to 2027-09-30")
}

const ends_too_soon = "The sale can't end before it starts."

test "a start after the typed last day is refused, until t picks a term again" {
  refused = screen_after("\rl2027-09-03\rf2027-09-04\r")
  expect refused.contains(ends_too_soon) and refused.contains("Runs 2027-02-01 to 2027-09-03")

  one_day = "\rl2027-09-03\rf2027-09-03\r"
  expect screen_after(one_day).contains("Runs 2027-09-03 to 2027-09-03 (1 day)")
  expect screen_after("{one_day}]").contains(ends_too_soon)
  expect screen_after("{one_day}]").contains("Runs 2027-09-03 to 2027-09-03 (1 day)")
  expect screen_after("{one_day}]t").contains("Runs 2027-09-03 to 2027-12-02 (13 weeks)")
  expect screen_after("{one_day}]t]").contains("Runs 2027-09-10 to 2027-12-09 (13 weeks)")
}

test "a feature comes free on the first day from which the sale could run to its typed last day" {
  added = "C-115,Gravel Road,Harbor City Star,both,2027-04-01,,both,10"
  syndicate = samples.syndicate_with(added)
  (keys, shown) = each(
    ("", "Soon free Gravel Road comic Free from 2027-03-01"),
    ("f2027-03-01\r", "Available Gravel Road"),
    (
      "f2027-03-01\rf2027-02-01\rl2027-04-14\r/second\r\r",
      "Blocked: 1 contract in the way. No start lets the sale run to 2027-04-14.",
    ),
    ("l2027-04-15\r", "Soon free Second Helpings column Free from 2027-04-15"),
  )
  expect screen_after("\rl2027-03-31\r{keys}", app_with(syndicate)).contains(shown)
}

test "a page doesn't deny that a feature is free for the first part of the sale" {
  expect screen_after("\rl2027-12-31\r/{each("night", "barnacle")}\r\r")
    .contains("\nBlocked: 1 contract in the way. No start lets the sale run to 2027-12-31.\n")
  expect screen_after("\rl2027-08-31\r").contains("Available Night Shift")
}

test "a date that's refused or canceled changes nothing" {
  expect screen_after("\rf2027-02-30\r").contains("Type a date such as")
  expect screen_after("\rl2027-01-31\r").contains("The sale can't end before it starts.")
  expect screen_after("\rl2027-01-31\r{escape}") == screen_after("\r")
  expect screen_after("\rfqet{escape}") == screen_after("\r")
}

test "a sale can't be moved off the calendar" {
  keys = each("f9999-12-31\rt]", "f0000-01-01\r[")
  expect screen_after("\r{keys}").contains("The calendar goes no further.")
}

test "a paper or a feature can be found by part of its name" {
  expect selection_after("/TIDE\r") == "Tidewater Times"
  expect selection_after("/city  star\r") == "Harbor City Star"
  expect selection_after("\r/the\r").contains("The Patient Gardener")
  expect selection_after("\r/the\rn").contains("Under the Hood")
  expect selection_after("\r/the\rnn").contains("The Patient Gardener")
  expect screen_after("/quux\r").contains(`No name here has "quux" in it.`)
}

test "a pasted name is found though it has an invisible character" {
  expect selection_after("/Tide\u{200b}water\r") == "Tidewater Times"
}

fn reloaded_visit(circulation: Str) -> App {
  var app = app_with_only("Star,Lake,1,1")
  app.pick_customer()
  app.reload(app_with_only(circulation).syndicate.value)
  app
}

test "reloading keeps the customer, with its new figures" {
  app = reloaded_visit("Bugle,Lake,1,1\nStar,Lake,7,7")
  expect app.paper_row == 1
  expect app.visit is some(visit) and visit.catalog.sale.customer.weekday.total == 7
}

fn two_features(customer: Str, strip: Str) -> load.Syndicate {
  records_of("Advice,column\n{strip},comic", "Bugle,Lake,1,1\n{customer},Lake,1,1")
}

fn opened_after_reloading(take syndicate: load.Syndicate) -> (Text, Text)? {
  var app = app_with(two_features("STAR", "STRIP"))
  app.paper_row = 1
  app.pick_customer()
  app.select_feature(1)
  app.open_feature()
  app.reload(syndicate)
  visit = try app.visit
  _ = try visit.opened
  (visit.catalog.sale.customer.name, visit.catalog.listings[visit.row].feature.name)
}

test "reloading keeps the place though a name's case was corrected" {
  expect opened_after_reloading(two_features("Star", "Strip")) is some(("Star", "Strip"))
}

test "a search and a reload know a name however it's typed" {
  name = samples.tricky_name
  other = each(samples.retyped(name))
  var app = app_with(two_features(name, name))
  for _ in ["paper", "feature"] {
    app.prompt = Prompt { question: :name_part, typed: other }
    app.submit()
    if app.visit is none { app.pick_customer() }
  }

  app.reload(two_features(other, other))
  expect app.paper_row == 1 and app.visit?.row == 1
}

test "reloading closes a feature that's gone" {
  expect opened_after_reloading(two_features("STAR", "Other")) is none
}

test "reloading ends a sale whose customer or edition is gone" {
  app = reloaded_visit(each("", "Bugle,Lake,1,1", "Star,Lake,1,0"))
  expect app.visit is none and app.notice.contains("no longer")
}

const presses: [Str] = [
  "\r",
  escape,
  down,
  end_key,
  "\t",
  "a",
  "s",
  "b",
  "e",
  "t",
  "[",
  "]",
  "n",
  "/e",
  "f9999-12-31",
  "f0000-01-01",
  "l2027-03-01",
  "l",
  "x",
  "x12.5",
  "w",
  "c",
]

type Side = Int where 1 <= it <= 120

test "any keys on any screen leave a catalog that fits its sale" (
  choices: [u8; 24],
  columns: Side,
  rows: Side,
) {
  var window = Window.new(sample_app(), columns, rows)
  for choice in choices {
    _ = window.press(presses[choice % presses.size])
    window.app.finish_recording("Recorded")  // Or else no more keys would count.
    app = window.app
    visit = app.visit else continue
    sale = visit.catalog.sale
    expect sale.start == app.start and sale.term == app.term and sale.limit == app.limit
    expect sale.customer.name == app.syndicate.papers[app.paper_row].name
    expect sale.customer.prints(sale.editions) and visit.row < visit.catalog.listings.size
  }
}

// The days below are counted from 2027-02-01, and reach the ends of most of the sample's contracts.
type Offset = Int where -40 <= it <= 400

type DateStep =
  | first_day(Offset)
  | last_day(Offset?)
  | week(is_later: Bool)
  | term
  | editions
  | customer
  | reload

fn date(offset: Int) -> Text { periods.day_text(20_850 + offset) }

test "the sale's dates change only as the salesperson asks, whatever else is done" (
  steps: [DateStep; 12],
) {
  var app = sample_app(), first = 0, last: Int? = none, is_typed = false
  app.pick_customer()
  for step in steps {
    var start = first, is_refused = false
    keys: Text = match step {
      :first_day(day) => {
        start = day
        "f{date(day)}\r"
      }
      :week(is_later) => {
        start += if is_later { 7 } else { -7 }
        if is_later { "]" } else { "[" }
      }
      :last_day(typed) => {
        is_refused = typed is some(day) and day < first
        if not is_refused { (last, is_typed) = (typed, true) }
        "l{typed.map(day => date(day)) else ""}\r"
      }
      :term => {
        ends = [13, 26, 52, 104, 156].map(weeks => first + 7 * weeks - 1)
        last = ends.first_where(end => end > (last else first))
        is_typed = false
        "t"
      }
      :editions => "e"
      :customer => "{escape}{down}\r"
      :reload => {
        app.reload(samples.syndicate())
        ""
      }
    }

    if is_typed and last is some(day) and start > day {
      is_refused = true
    } else {
      if not is_typed { last = last.map(day => day + start - first) }
      first = start
    }

    var window = Window.new(app)
    screen = squeezed(window.press(keys).text())
    app = window.app
    app.prompt = none
    app.notice.clear()
    expect screen.contains(ends_too_soon) == is_refused
    expect screen.contains(match last {
      some(day) => "Runs {date(first)} to {date(day)} ("
      none => "Runs from {date(first)}, with no end"
    })
  }
}

test "with any typed last day, a feature comes free on the first start that makes it available" (
  last: Offset,
) {
  var app = sample_app()
  app.pick_customer()
  answer(edit app, :first_day, date(-40))
  answer(edit app, :last_day, date(last))
  promised = listings_by_name(app).map(listing => listing.free_from)

  var found: List<periods.Day?> = promised.map(_ => none)
  for start in -40..=last {
    answer(edit app, :first_day, date(start))
    for row, listing in listings_by_name(app) {
      if listing.status is :available and found[row] is none { found[row] = app.start }
    }
  }

  expect found == promised
}

test "with any customer and typed last day, a page says what trying every start shows" (
  customer: u8,
  last: Offset,
) {
  var app = sample_app()
  app.paper_row = customer % app.syndicate.papers.size
  app.pick_customer()
  answer(edit app, :first_day, date(-40))
  answer(edit app, :last_day, date(last))
  catalog_now = app.visit?.catalog else panic("no customer was picked")
  for row, listing in catalog_now.listings {
    if listing.status is :available { continue }

    var sentence = "No start lets the sale run to {date(last)}."
    for start in reverse -40..=last {
      sale = contracts.Sale { ..catalog_now.sale, start: 20_850 + start }
      if catalog.judge(listing.feature, sale, catalog_now.sharing).status is :available {
        sentence = "This sale could start on {date(start)}."
      }
    }

    app.select_feature(row)
    expect screen_after("\r", app).contains(" in the way. {sentence}\n")
  }
}

fn listings_by_name(app: App) -> List<catalog.Listing> {
  visit = app.visit else panic("no customer was picked")
  visit.catalog.listings.sorted_by(listing => listing.feature.name[..])
}

test "a name can't send commands to the terminal" {
  expect not screen_after(each("", "\r"), app_with_only("A\x1b[2JB,Lake,1,1")).contains("\x1b")
}

test "a paper that only prints on Sundays is only sold Sunday editions" {
  screen = screen_after("/Summit\r\re")
  expect screen.contains("Editions Sunday e editions")
  expect screen.contains("Summit Sunday Post only has Sunday copies on record.")
}

test "a promise blocks a feature that a rival carries, though the rival has no promise" {
  expect screen_after("\r").contains("Promise none")
  catalog_screen = screen_after("\rx20\r")
  expect catalog_screen.contains("Promise exclusive, with a limit of 20%")
  expect catalog_screen.contains(
    "Blocked Ask Aunt Odile column Only your promise: Harbor City Star\n"
  )
  expect catalog_screen.contains("Blocked Barnacle Bay comic Harbor City Star\n")
  expect catalog_screen.contains("Soon free Gravel Road comic Free from 2027-03-01\n")
  expect catalog_screen.contains("Available Dollars and Sense")

  page = screen_after("\r\rx20\r")
  expect page.contains("Blocked: 1 contract in the way. Waiting won't free it.")
  expect page.contains("""
    Harbor City Star, contract C-106
    Runs from 2020-01-01, with no end.
    Breaks your promise to the customer (your limit 20%):
    it shares 20,500 of the customer's 24,500 weekday copies: 83.68%.
    County Holder Customer Shared
    Alder 14,000 18,000 14,000
    Birch 6,000 4,500 4,500
    Harbor 96,000 2,000 2,000
    Breaks your promise to the customer (your limit 20%):
    it shares 29,300 of the customer's 29,300 Sunday copies: 100%.
    """)
}

test "a reason that blames the promise also counts the contracts, or names the edition" {
  screen = screen_after("\rx5\r")
  for row in [
    "Blocked Ask Aunt Odile column Only your promise: Harbor City Star and 1 more\n",
    "Blocked Dollars and Sense column Only your promise: Tidewater Times (weekday)\n",
  ] {
    expect screen.contains(row)
  }
}

test "a hundredth of a percent decides a promise" {
  page = screen_after("\r/dollars\r\rx8.16\r")
  expect page.contains("This sale could start on 2028-07-01.") and page.contains("contract C-111")
  expect screen_after("\r/dollars\r\rx8.17\r").contains("Available: this sale")
}

test "a contract that's in the way of both promises is shown once" {
  page = screen_after("\rx20\r/barnacle\r\r")
  expect page.count("C-101") == 1
  expect page.contains("""
    Shares 20,500 of its 120,000 weekday copies: 17.09% (limit 15%).
    Breaks your promise to the customer (your limit 20%):
    it shares 20,500 of the customer's 24,500 weekday copies: 83.68%.
    """)
}

test "a limit is typed as in contracts.csv, and an empty one takes the promise away" {
  expect screen_after("\rx{each("12.5%", "1.25e1", " 12.50\u{a0}")}\r") == screen_after("\rx12.5\r")
  expect screen_after("\rx20\rx\r") == screen_after("\r")
}

test "any other limit is refused, and changes nothing" {
  typed = "\rx20\rx{each("100.01", "12.345", "abc", "-1", "%", "none")}\r"
  expect screen_after(typed).contains("Type a percentage from 0 to 100, with at most two decimals.")
  expect screen_after("{typed}{escape}") == screen_after("\rx20\r")
}

test "a weekday promise is broken by who carries the feature on weekdays" {
  expect screen_after("\re").contains("Available Marmalade")
  page = screen_after("\rex20\r/marm\r\r")
  expect page.contains("Blocked: 1 contract") and page.contains("contract C-103")
  expect not page.contains("Sunday")
  expect screen_after("\rex0\r").contains("Available Second Helpings")
}

test "the promise carries over to the next customer, and a share exactly at it is allowed" {
  keys = "\rex10\r{escape}/tide\r\re/dewey\r\r"
  expect screen_after(keys).contains("a limit of 10%")
  expect screen_after(keys).contains("Available: this sale")
  page = screen_after("{keys}x9.99\r")
  expect page.contains("Blocked: 1 contract") and page.contains("contract C-110")
  expect page.contains("2,000 of the customer's 20,000 weekday copies: 10%.")
}

// The Bugle carries The Patient Gardener for June, with no promise.
fn screen_with_june_carrier(keys: Str) -> Text {
  var app = sample_app()
  app.pick_customer()
  answer(edit app, :limit, "20")
  added = "C-115,The Patient Gardener,Birchwood Bugle,weekday,2027-06-01,2027-06-30,none,"
  app.reload(samples.syndicate_with(added))
  screen_after("/patient\r{keys}", app)
}

test "the promise stays through a reload and other dates, and counts in the free day" {
  (keys, shown) = each(
    ("\r", "Blocked: 1 contract in the way. This sale could start on 2027-07-01."),
    ("\r", "5,500 of the customer's 24,500 weekday copies: 22.45%."),
    ("t", "Available The Patient Gardener"),
    ("tf2027-04-02\r", "Soon free The Patient Gardener column Free from 2027-07-01 (your promise)"),
  )
  expect screen_with_june_carrier(keys).contains(shown)
}

const lowest_is = "The lowest limit that you could promise is "

test "a page gives the lowest limit, whether or not one is set" {
  (keys, lowest) = each(
    ("/odile", "100%"),
    ("/dollars", "8.17%"),
    ("e/marm", "83.68%"),
    ("e/second", "0%"),
    ("/hood", "0%"),
  )
  promise = each("", "x20\r", "x0\r")
  expect screen_after("\r{promise}{keys}\r\r").contains("{lowest_is}{lowest}.")
}

test "the lowest limit is for the sale's own dates" {
  expect screen_with_june_carrier("\r").contains("{lowest_is}22.45%.")
  expect screen_with_june_carrier("\rt").contains("{lowest_is}0%.")
}

test "the limit on the screen is the lowest that can be typed, for every sample customer and feature" {
  var app = sample_app()
  app.paper_row = each(0..6)
  app.pick_customer()
  for _ in 0..each(0..3) { app.next_editions() }
  for row in 0..app.syndicate.features.size {
    app.select_feature(row)
    page = screen_after("\r", app)
    expect page.contains(lowest_is) == page.contains("Available: this sale")
    (_, some(rest)) = page.cut_text(lowest_is) else continue
    lowest = load.parse_limit(rest.cut('%').0) else panic("that isn't a limit")
    for units in max(lowest.units - 1, 0)..=lowest.units {
      typed = wording.percent(overlap.Hundredths.units(units))
      screen = screen_after("\rx{typed}\r", app)
      expect screen.contains("Available: this sale") == (units == lowest.units)
    }
  }
}
