// The panel that says which sale is being judged, and the keys that change it.
import extra/term_ui as ui
import ../app { App }
import ../wording
import ./styles

pub fn show(edit app: App) {
  visit = app.visit else return
  sale = visit.catalog.sale
  ui.panel("Selling to {sale.customer.name}", padding: (1, 0), () => {
    line("Editions  {sale.editions.title}", "e editions  t term  [ ] week")
    line("Runs      {wording.sale_dates(sale)}", "f first  l last day")
    line("Promise   {wording.sale_promise(sale)}", "x promise")
  })

  if ui.is_pressed(:char('e')) { app.next_editions() }
  if ui.is_pressed(:char('t')) { app.next_term() }
  if ui.is_pressed(:char('f')) { app.ask(:first_day) }
  if ui.is_pressed(:char('l')) { app.ask(:last_day) }
  if ui.is_pressed(:char('x')) { app.ask(:limit) }
  if ui.is_pressed(:char('[')) { app.move_start(-7) }
  if ui.is_pressed(:char(']')) { app.move_start(7) }
}

fn line(text: Str, keys: Str) {
  ui.row(gap: 1, () => {
    ui.label(text)
    ui.label(keys, style: styles.muted, align: :right, width: :fill)
  })
}
