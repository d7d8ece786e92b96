// These tests check that everything can be read, in narrow windows and in lists that scroll.
import ./app { App }
import ./samples { records_of }
import ./sessions { Window, app_with, app_with_only, sample_app, screen_after, screen_at }
import ./terminals { down, end_key, page_down, squeezed }

test "the first screen can be read in a narrow window" {
  screen = screen_at(each(50, 60), "/star\r")
  expect screen.contains("All counties 120,000 160,000")
    and screen.contains("Tidewater 4,000 5,000")
  expect samples.syndicate().papers.all(paper => screen.contains(paper.name))
}

test "the counties are beside the papers at 72 columns, and below them at 71" {
  app = sample_app()
  top = screen_at(72, "", app).lines()[0]
  expect top.contains("Pick a customer") and top.contains("Copies sold")

  (above, below) = screen_at(71, "", app).cut_text("Copies sold")
  expect below is not none and app.syndicate.papers.count(paper => above.contains(paper.name)) == 6
}

// The Star holds the only feature, and sells in the same one county as the Bugle.
fn app_sharing(county: Str) -> App {
  app_with(
    records_of(
      "Strip,comic",
      "Bugle,\"{county}\",5,0\nStar,\"{county}\",7,0",
      "1,Strip,Star,weekday,2020-01-01,,weekday,5",
    )
  )
}

test "a county in the way is shown with its state" {
  screen = screen_after("\r\r", app_sharing("Washington County, Mississippi"))
  expect screen.contains("Mississippi")
}

test "every word of a county's name can be read, on both screens that list counties" {
  words = List.filled_by(each(1..=12), n => "Word{n + 10}")
  (keys, figures) = each(("", "5 0"), ("\r\r", "7 5 5"))
  screen = screen_at(each(80, 100, 200), keys, app_sharing(words.join(" ")))
  expect words.all(word => screen.contains(word))
  expect screen.lines().any(line => line.contains(words[0]) and line.ends_with(" {figures}"))
}

type Wide = Int where 50 <= it <= 130
type Letters = Int where 1 <= it <= 12
type Sold = Int where 1 <= it <= 1 << 56
type Between = space | comma | hyphen | brackets

test "from 50 columns up, a county's words and figures are whole on both screens that list them" (
  columns: Wide,
  lengths: (Letters, Letters),
  between: Between,
  sold: (Sold, Sold),
  has_scroll_bar: Bool,
) {
  (first, second) = ("Z".repeat(lengths.0), "Q".repeat(lengths.1))
  county: Text = match between {
    :space => "{first} {second}"
    :comma => "{first}, {second}"
    :hyphen => "{first}-{second}"
    :brackets => "{first} ({second})"
  }

  var figures = "Bugle,\"{county}\",{sold.0},{sold.1}\nStar,\"{county}\",{sold.1},0\n"
  if has_scroll_bar {
    for number in 10..40 {
      figures.add("Bugle,Zone {number},1,0\nStar,Zone {number},1,0\n")
    }
  }

  app = app_with(records_of("Strip,comic", figures, "1,Strip,Star,weekday,2020-01-01,,weekday,0"))
  screens: [(Str, [Int])] = [
    ("", [sold.0, sold.1]),
    ("\r\r", [sold.1, sold.0, min(sold.0, sold.1)]),
  ]
  for (keys, counts) in screens {
    words = screen_at(columns, keys, app).words().list()
    expect county.words().all(word => words.has(word))
    expect " {words.join(" ")} ".contains(" {counts.map(count => count.with_commas()).join(" ")} ")
  }
}

test "the reason for a customer's own feature is whole in a catalog with a scroll bar" {
  var files = samples.texts()
  for number in 10..40 {
    files.features.add("Strip {number},comic\n")
    files.contracts.add("C-9,Strip {number},Birchwood Bugle,weekday,2027-01-01,2027-02-28,none,\n")
  }

  expect screen_at(80, "/bugle\r\r", app_with(files.records()))
    .contains("Strip 10 comic Already bought. Free from 2027-03-01\n")
}

// Five rivals each hold all of 30 features, and share 30 counties with the first paper.
fn crowded_app() -> App {
  var features = "", circulation = "", signed = ""
  for number in 10..40 {
    features.add("Strip {number},comic\n")
    circulation.add("Bugle,County {number},2000000,0\n")
    for rival in 1..=5 {
      circulation.add("Rival {rival},County {number},10000{rival}{number},0\n")
      signed.add("C-{number},Strip {number},Rival {rival},weekday,2020-01-01,,weekday,5\n")
    }
  }

  app_with(records_of(features, circulation, signed))
}

// Types the keys on a terminal of 80 by 24, and returns that screen and each one that follows as
// `scroll` is pressed.
fn scrolled_screens(keys: Str, scroll: Str, times: Int) -> Text {
  var window = Window.new(crowded_app(), 80, 24)
  var seen = squeezed(window.press(keys).text())
  for _ in 0..times { seen.add(squeezed(window.press(scroll).text())) }
  seen
}

test "scrolling the first screen reaches every county of a paper" {
  seen = scrolled_screens("\t", page_down, 2)
  for number in 10..40 { expect seen.contains("County {number} 2,000,000 0\n") }
}

test "scrolling a long catalog reaches every feature" {
  seen = scrolled_screens("\r", down, 30)
  for number in 10..40 {
    expect seen.contains("Blocked Strip {number} comic Rival 1 and 4 more")
  }
}

test "scrolling a long page reaches every contract and county, even after a date is typed" {
  seen = scrolled_screens(each("\r\r", "\r\rf2027-03-01\r"), page_down, 15)
  expect seen.contains("Blocked: 5 contracts in the way.")
  for rival in 1..=5 {
    expect seen.contains("Rival {rival}, contract C-10\n")
    for number in 10..40 {
      expect seen.contains("County {number} 10,000,{rival}{number} 2,000,000 2,000,000\n")
    }
  }
}

test "scrolling a narrow page reaches every county, though their figures go below them" {
  var files = samples.texts()
  for number in 10..40 {
    for paper in ["Alder Falls Courier", "Harbor City Star"] {
      files.circulation.add("{paper},Westmoreland {number},{number}00,0\n")
    }
  }

  seen = List
    .filled_by(8, n => screen_at(50, "\r/barn\r\r{page_down.repeat(n)}", app_with(files.records())))
    .join("\n")
  for number in 10..40 {
    expect seen.contains("Westmoreland {number}\n{(number * 100).with_commas()} ")
  }
}

test "the last of many papers can be picked" {
  app = app_with_only(List.filled_by(90, n => "Paper {n + 10},Lake,1,1").join("\n"))
  expect screen_after("{end_key}\r", app).contains("Selling to Paper 99")
}
