// Puts the screen together, from top to bottom.
import extra/term_ui as ui
import ./app { App }
import ./screens/customers
import ./screens/dialogs
import ./screens/feature
import ./screens/listings
import ./screens/messages
import ./screens/shortcuts
import ./screens/terms

// `folder` is where `r` reads the records again.
pub fn show(edit app: App, folder: Path) {
  messages.dismiss_at_next_key(edit app)
  messages.warn_of_old_records(app)
  terms.show(edit app)
  show_current_screen(edit app)
  shortcuts.handle(edit app, folder)
  messages.show(app)
  show_dialog_or_help(edit app)
}

fn show_current_screen(edit app: App) {
  if app.visit is some(visit) {
    match visit.opened {
      some(lines) => feature.show(visit.catalog.listings[visit.row].feature.name, lines)
      none => listings.show(edit app)
    }
  } else {
    customers.show(edit app)
  }
}

fn show_dialog_or_help(edit app: App) {
  if app.recording is :under_way(order) {
    dialogs.say_recording(order)
    messages.warn_over_dialog(app)
  } else if app.prompt is some(prompt) {
    dialogs.ask(edit app, prompt.question)
    messages.warn_over_dialog(app)
  } else {
    ui.key_help()
  }
}
