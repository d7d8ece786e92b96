// What the screen shows, and what each key does.
import extra/term_ui as ui
import ./app { App }

const columns = [
  ui.TableColumn { title: "Paper" },
  ui.TableColumn { title: "Weekday", width: :fixed(10), align: :right },
  ui.TableColumn { title: "Sunday", width: :fixed(10), align: :right },
]

pub fn show(edit app: App) {
  ui.panel("Pick a customer", height: :fill, () => {
    papers = app.syndicate.papers
    app.selected = ui.table_list("papers", columns, papers.size, app.selected, (row, column) => {
      paper = papers[row]
      match column {
        0 => ui.label(paper.name)
        1 => ui.label(paper.weekday.total.with_commas(), align: :right)
        else => ui.label(paper.sunday.total.with_commas(), align: :right)
      }
    })
  })

  if ui.is_pressed(:char('q'), help: "quit") { ui.quit() }
  ui.key_help()
}
