// An opened feature.
import extra/term_ui as ui
import ../explanation { Line }
import ../wording
import ./styles

pub fn show(name: Str, lines: [Line]) {
  ui.panel(name, height: :fill, padding: (1, 0), () => {
    ui.scroll_list("explanation", lines.size, row => draw(lines[row]))
  })
}

fn draw(line: Line) {
  match line {
    :verdict(status, text) => ui.text(text, style: styles.of_status(status))
    :lowest_limit(limit) =>
      ui.text("The lowest limit that you could promise is {wording.percent(limit)}.")
    :heading(text) => ui.text(text, style: styles.strong)
    :sentence(text) | :broken_promise(text) => ui.text(text)
    :county_header =>
      indented(() => styles.figures_row("County", ["Holder", "Customer", "Shared"], styles.muted))
    :county(name, holder, customer, shared) =>
      indented(() => styles.copies_row(name, [holder, customer, shared]))
    :blank => ui.label("")
  }
}

// The width is limited so that, on a wide terminal, the figures stay near their county.
fn indented(table_row: fn()) { ui.column(width: :fixed(64), padding: (2, 0), table_row) }
