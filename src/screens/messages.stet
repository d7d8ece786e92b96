// What every screen may have to say: a failed reload's warning, a receipt and a notice.
import extra/term_ui as ui
import ../app { App }
import ./shortcuts
import ./styles

pub fn show(app: App) {
  if app.recording is :finished(receipt) { ui.text(receipt.message, style: styles.warning) }
  if not app.notice.is_empty() { ui.text(app.notice, style: styles.warning) }
}

// The key still does its own job. A receipt outlasts Enter and Escape, which may have been meant
// for the prompt or the recording, and Ctrl-C, after which it's printed.
pub fn dismiss_at_next_key(edit app: App) {
  ui.intercept_keys(event => {
    app.notice.clear()
    keeps_receipt = event is :key(:enter | :escape, _) or shortcuts.is_ctrl_c(event)
    if not keeps_receipt { app.dismiss_receipt() }
    false
  })
}

const not_reloaded = "Not reloaded"

pub fn warn_of_old_records(app: App) {
  mistake = app.reload_mistake else return

  // It may quote a cell of any length, so the height is limited to leave room for the records.
  ui.column(height: :at_most(8), style: styles.warning, () => {
    ui.text("{not_reloaded}, so these are still the earlier records.\n{mistake}")
  })
}

// On a short terminal, a dialog covers the warning, so its first words are drawn again.
pub fn warn_over_dialog(app: App) {
  if app.reload_mistake is not none {
    ui.overlay(:top_left, () => ui.label(not_reloaded, style: styles.warning))
  }
}
