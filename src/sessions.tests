// Types into the whole view, with no terminal, files or main.
import extra/term_ui as ui
import extra/tui
import ./app { App, Prompt, Question }
import ./load { Syndicate }
import ./periods
import ./samples { records_of }
import ./terminals { squeezed }
import ./view

pub fn app_with(take syndicate: Syndicate) -> App {
  App.new(syndicate, periods.parse_day("2027-02-01") else panic("that's a date"))
}

pub fn sample_app() -> App { app_with(samples.syndicate()) }

pub fn app_with_only(circulation: Str) -> App { app_with(records_of(circulation: circulation)) }

// Answers a question without drawing anything.
pub fn answer(edit app: App, question: Question, typed: Str) {
  app.prompt = Prompt { question, typed }
  app.submit()
}

// The view of an App, in a terminal of some size.
pub type Window { pub app: App, session: ui.Session }

pub fn Window.new(take app: App, columns: Int = 100, rows: Int = 50) -> Window {
  var window = Window { app, session: ui.Session.new((columns, rows)) }
  _ = window.press("")
  window
}

// Types the keys, and returns the frame that follows.
pub fn Window.press(edit self, keys: Str) -> tui.Frame {
  @session.send_keys(keys, uses_alt: false)
  render(edit @session, edit @app)
}

fn render(edit session: ui.Session, edit app: App) -> tui.Frame {
  session.render((edit provider) => with ui.View = edit provider { view.show(edit app, "records") })
}

pub fn screen_after(keys: Str, app: App = sample_app()) -> Text {
  var window = Window.new(app)
  squeezed(window.press(keys).text())
}

// The same, in a window of 24 rows.
pub fn screen_at(columns: Int, keys: Str, app: App = sample_app()) -> Text {
  var window = Window.new(app, columns, 24)
  squeezed(window.press(keys).text())
}

pub fn selection_after(keys: Str) -> Text {
  var window = Window.new(sample_app())
  squeezed(ui.highlighted_text(window.press(keys)))
}
