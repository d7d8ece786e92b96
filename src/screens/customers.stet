// The list of papers, beside or above the selected one's copies in each county.
import extra/term_ui as ui
import ../app { App }
import ../papers { Paper }
import ./styles

// In fewer columns than this, "All counties" may not fit beside both the papers and its figures.
const side_by_side = 72

pub fn show(edit app: App) {
  ui.with_size((columns, _) => {
    if columns >= side_by_side {
      ui.row(height: :fill, () => panels(edit app, :percent(45)))
    } else {
      panels(edit app, :fill)
    }
  })

  if ui.is_pressed(:enter, help: "see the catalog") { app.pick_customer() }
}

fn panels(edit app: App, list_width: ui.Length) {
  customers = app.syndicate.papers
  ui.panel("Pick a customer", width: list_width, padding: (1, 0), () => {
    if customers.is_empty() { ui.text("There are no papers in circulation.csv.") }
    app.paper_row =
      ui.list("papers", customers.size, app.paper_row, row => ui.label(customers[row].name))
  })

  ui.panel("Copies sold", width: :fill, padding: (1, 0), () => {
    if customers.get(app.paper_row) is some(paper) { circulation(paper) }
  })
}

fn circulation(paper: Paper) {
  counties = paper.weekday.by_county
  ui.scroll_list("counties of {paper.name}", counties.size, row => {
    if row == 0 {
      styles.figures_row("County", ["Weekday", "Sunday"], styles.muted)
      styles.copies_row("All counties", [paper.weekday.total, paper.sunday.total], styles.strong)
    }

    county = counties.key_at(row)
    styles.copies_row(county, [paper.weekday.copies_in(county), paper.sunday.copies_in(county)])
  })
}
