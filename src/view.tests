// These tests type into the whole interface, with the records in sample/.
import ./load
import ./periods
import ./samples

const down = "\x1b[B"
const escape = "\x1b"

fn app_with(take syndicate: load.Syndicate) -> App {
  App.new(syndicate, periods.parse_day("2027-02-01") else panic("that's a date"))
}

fn render(edit session: ui.Session, edit app: App) -> tui.Frame {
  session.render((edit provider) => with ui.View = edit provider { show(edit app) })
}

fn frame_after(keys: Str, take app: App) -> tui.Frame {
  var session = ui.Session.new((100, 50))
  _ = render(edit session, edit app)
  session.send_keys(keys, uses_alt: false)
  render(edit session, edit app)
}

// Drops the sides of the panels, and the spaces that line things up.
fn tidy(text: Str) -> Text {
  text.replace("│", " ").lines().map(line => line.words().list().join(" ")).join("\n")
}

fn screen_after(keys: Str) -> Text {
  tidy(frame_after(keys, app_with(samples.syndicate())).text())
}

fn selection_after(keys: Str) -> Text {
  tidy(ui.highlighted_text(frame_after(keys, app_with(samples.syndicate()))))
}

fn app_with_only(circulation: Str) -> App {
  app_with(
    load.parse(
      "feature,kind",
      "paper,county,weekday,sunday\n{circulation}",
      "contract,feature,paper,editions,starts,ends,exclusive,limit",
    )
  )
}

test "the papers are listed with their circulation" {
  expect selection_after("") == "Alder Falls Courier"
  expect screen_after("").contains("All counties 24,500 29,300")
  expect screen_after(down).contains("Birch 9,000 0")
}

test "picking a customer divides the catalog" {
  screen = screen_after("\r")
  expect screen.contains("Available 5 Soon free 2 Blocked 5")
  expect screen.contains("""
    Available Ask Aunt Odile column
    Available Dollars and Sense column
    Available Sir Loin of Beef comic
    Available The Patient Gardener column
    Available Under the Hood column
    Soon free Gravel Road comic Free from 2027-03-01
    Soon free Second Helpings column Free from 2027-04-15
    Blocked Barnacle Bay comic Harbor City Star
    Blocked Capitol Notebook column Birchwood Bugle and 1 more
    Blocked Dewey & Decimal comic Already bought
    Blocked Marmalade comic Harbor City Star (Sunday)
    Blocked Night Shift comic Birchwood Bugle (weekday), upcoming
    """)
}

test "a, s and b jump to their groups" {
  expect selection_after("\rb").contains("Barnacle Bay")
  expect selection_after("\rbs").contains("Gravel Road")
  expect selection_after("\rba").contains("Ask Aunt Odile")
}

test "the next customer gets its own catalog, for the editions that it prints" {
  screen = screen_after("\r{escape}{down}\r")
  expect screen.contains("Selling to Birchwood Bugle") and screen.contains("Available Marmalade")
}

test "a paper with no copies on record isn't offered anything" {
  screen = frame_after("\r", app_with_only("Star,Lake,0,0")).text()
  expect screen.contains("Star has no copies on record") and not screen.contains("Available")
}

test "empty records can be browsed" {
  expect frame_after("\r", app_with_only("")).text().contains("There are no papers")
  expect frame_after("\rb\r", app_with_only("Star,Lake,1,1")).text().contains("Available 0")
}
