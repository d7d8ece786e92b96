// The colors and rows that the screens share.
import extra/term_ui as ui
import extra/tui { Style }
import ../catalog { Status }
import ../papers { Copies }

pub const strong = Style { bold: true }
pub const muted = Style { dim: true }
pub const warning = Style { color: :yellow, bold: true }

pub table of_status(status: Status) -> Style {
  :available => Style { color: :green, bold: true }
  :soon      => Style { color: :yellow, bold: true }
  :blocked   => Style { color: :red, bold: true }
}

pub fn figures_row(title: Str, cells: [Text], style: Style) {
  ui.row(() => {
    ui.text(title, style: style, width: :fill)  // This wraps, since a county may end in its state.
    for cell in cells {
      ui.label(cell, style: style, align: :right, width: :fixed(11))
    }
  })
}

pub fn copies_row(title: Str, counts: [Copies], style: Style = Style {}) {
  figures_row(title, counts.map(count => count.with_commas()), style)
}
