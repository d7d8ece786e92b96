// The panel that says which sale is being judged.
import extra/term_ui as ui
import ../contracts { Sale }
import ../wording

pub fn show(sale: Sale) {
  ui.panel("Selling to {sale.customer.name}", padding: (1, 0), () => {
    ui.label("Editions  {sale.editions.title}")
    ui.label("Runs      {wording.dates(sale.period())}")
  })
}
