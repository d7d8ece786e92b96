// Chooses the screen, and handles the keys that work on all of them.
import extra/term_ui as ui
import extra/tui { Style }
import ./app { App }
import ./screens/customers
import ./screens/feature
import ./screens/listings
import ./screens/terms

pub fn show(edit app: App) {
  // A notice lasts until the next key.
  ui.intercept_keys(_ => {
    app.notice.clear()
    false
  })

  terms.show(edit app)
  if edit app.visit is some(visit) {
    match visit.opened {
      some(lines) => feature.show(visit.catalog.listings[visit.row].feature.name, lines)
      none => listings.show(edit visit)
    }
  } else {
    customers.show(edit app)
  }

  if app.visit is not none and ui.is_pressed(:escape, help: "back") { app.go_back() }
  if ui.is_pressed(:char('q'), help: "quit") { ui.quit() }
  if not app.notice.is_empty() {
    ui.text(app.notice, style: Style { color: :yellow, bold: true })
  }

  ui.key_help()
}
