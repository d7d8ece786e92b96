// The keys that the screens share. Those that change the sale are in terms.stet.
import extra/term_ui as ui
import extra/tui
import ../app { App }
import ../load

// The help line lists the keys in this order.
pub fn handle(edit app: App, folder: Path) {
  if app.visit is not none and ui.is_pressed(:char('w'), help: "record") { app.offer_sale() }
  if app.visit is not none and ui.is_pressed(:char('c'), help: "renew") { app.offer_renewal() }
  if app.visit?.opened is none {
    if ui.is_pressed(:char('/'), help: "find") { app.ask(:name_part) }
    if not app.last_search.is_empty() and ui.is_pressed(:char('n'), help: "next") {
      app.find_next()
    }
  }

  if app.visit is not none and ui.is_pressed(:escape, help: "back") { app.go_back() }
  if ui.is_pressed(:char('q'), help: "quit") { ui.quit() }
  if ui.is_pressed(:char('r'), help: "reload") { reload(edit app, folder) }
}

fn reload(edit app: App, folder: Path) {
  claim (app.reload_mistake is none) == (load.read_folder returned _)

  app.reload(load.read_folder(folder)) catch e { app.fail_reload("{e}") }
}

// Just after an Escape, Ctrl-C reads as if Alt were held too.
pub fn is_ctrl_c(event: tui.Event) -> Bool { event is :key(:char('c'), :ctrl | :ctrl_alt) }
