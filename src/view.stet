// Chooses the screen, and handles the keys that work on all of them.
import extra/term_ui as ui
import extra/tui
import ./app { App, Question }
import ./load
import ./orders { Order }
import ./screens/customers
import ./screens/feature
import ./screens/listings
import ./screens/styles
import ./screens/terms

const not_reloaded = "Not reloaded"

// Just after an Escape, Ctrl-C reads as if Alt were held too.
pub fn is_ctrl_c(event: tui.Event) -> Bool { event is :key(:char('c'), :ctrl | :ctrl_alt) }

pub fn show(edit app: App, folder: Path) {
  ui.intercept_keys(event => {
    // A notice lasts until the next key. A receipt outlasts those that may have been meant for the
    // prompt or the recording.
    app.notice.clear()
    if not is_ctrl_c(event) and event is not :key(:enter | :escape, _) { app.dismiss_receipt() }
    false
  })

  if app.reload_mistake is some(mistake) { warn_of_old_records(mistake) }
  terms.show(edit app)
  if app.visit is some(visit) {
    match visit.opened {
      some(lines) => feature.show(visit.catalog.listings[visit.row].feature.name, lines)
      none => listings.show(edit app)
    }
  } else {
    customers.show(edit app)
  }

  if app.visit is not none and ui.is_pressed(:char('w'), help: "record") { app.offer_sale() }
  if app.visit is not none and ui.is_pressed(:char('c'), help: "renew") { app.offer_renewal() }
  if app.visit?.opened is none {
    if ui.is_pressed(:char('/'), help: "find") { app.ask(:name_part) }
    if not app.last_search.is_empty() and ui.is_pressed(:char('n'), help: "next") {
      app.find_next()
    }
  }

  if app.visit is not none and ui.is_pressed(:escape, help: "back") { app.go_back() }
  if ui.is_pressed(:char('q'), help: "quit") { ui.quit() }
  if ui.is_pressed(:char('r'), help: "reload") { reload(edit app, folder) }
  if app.recording is :finished(receipt) { ui.text(receipt.message, style: styles.warning) }
  if not app.notice.is_empty() { ui.text(app.notice, style: styles.warning) }
  if app.recording is :under_way(order) {
    say_recording(order)
  } else if app.prompt is some(prompt) {
    ask(edit app, prompt.question)
  } else {
    ui.key_help()
    return
  }

  // On a short terminal, the dialog covers the warning, so its first words are drawn again.
  if app.reload_mistake is not none {
    ui.overlay(:top_left, () => ui.label(not_reloaded, style: styles.warning))
  }
}

fn reload(edit app: App, folder: Path) {
  claim (app.reload_mistake is none) == (load.read_folder returned _)

  app.reload(load.read_folder(folder)) catch e { app.fail_reload("{e}") }
}

// A mistake may quote a cell of any length, so the height is limited to leave room for the records.
fn warn_of_old_records(mistake: Str) {
  ui.column(height: :at_most(8), style: styles.warning, () => {
    ui.text("{not_reloaded}, so these are still the earlier records.\n{mistake}")
  })
}

table title_and_hint(question: Question) -> (Str, Str) {
  :first_day        => ("First day of the sale", "YYYY-MM-DD")
  :last_day         => ("Last day of the sale", "YYYY-MM-DD, or nothing for no end")
  :limit            => ("Limit to promise", "A percentage, or nothing for no promise")
  :name_part        => ("Find", "Part of a name")
  :reference(order) => (order_title(order.kind), "The contract's reference")
}

table order_title(kind: orders.Kind) -> Str {
  :sale(_) => "Record this sale"
  :renewal => "Record this renewal"
}

fn ask(edit app: App, question: Question) {
  (title, hint) = title_and_hint(question)
  ui.dialog("prompt", title, gap: 1, () => {
    if question is :reference(order) { terms.show_order(order) }

    edit prompt = app.prompt else return
    if ui.text_input("answer", edit prompt.typed, placeholder: hint) { app.submit() }
    if ui.is_pressed(:escape, help: "cancel") { app.prompt = none }
    ui.key_help()
  })
}

fn say_recording(order: Order) {
  ui.dialog("recording", "Recording", gap: 1, () => {
    ui.text("{order.contract.id}: {order.feature} for {order.contract.holder.name}")
    ui.text("Please wait. Only Ctrl-C, to quit, works now.", style: styles.muted)
  })
}
