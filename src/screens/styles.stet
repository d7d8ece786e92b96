// The colors and rows that the screens share.
import extra/term_ui as ui
import extra/tui { Style }
import ../catalog { Status }
import ../papers { Copies }

pub const strong = Style { bold: true }
pub const muted = Style { dim: true }
pub const warning = Style { color: :yellow, bold: true }

pub table of_status(status: Status) -> Style {
  :available => Style { color: :green, bold: true }
  :soon      => Style { color: :yellow, bold: true }
  :blocked   => Style { color: :red, bold: true }
}

// The title wraps, since a county may end in its state. If a word of it has no room beside the
// figures, they go below.
pub fn figures_row(title: Str, cells: [Text], style: Style) {
  figures = cells.map(cell => " {cell}".pad_start(11)).join("")
  ui.with_size(height: :fit, (columns, _) => {
    if title.words().all(word => tui.display_width(word) <= columns - figures.size) {
      ui.row(() => {
        ui.text(title, style: style, width: :fill)
        ui.label(figures, style: style)
      })
    } else {
      ui.text(title, style: style)
      ui.text(figures, style: style, align: :right)
    }
  })
}

pub fn copies_row(title: Str, counts: [Copies], style: Style = Style {}) {
  figures_row(title, counts.map(count => count.with_commas()), style)
}
