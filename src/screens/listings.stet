// The catalog, divided into available, soon free and blocked.
import extra/term_ui as ui
import ../app { App }
import ../catalog { Listing, Status }
import ../wording
import ./styles

const columns = [
  ui.TableColumn { title: "Status", width: :fixed(9) },
  ui.TableColumn { title: "Feature", width: :percent(30) },
  ui.TableColumn { title: "Kind", width: :fixed(6) },
  ui.TableColumn { title: "Why" },
]

pub fn show(edit app: App) {
  visit = app.visit else return
  ui.panel("Catalog", height: :fill, gap: 1, padding: (1, 0), () => {
    rows = visit.catalog.listings
    totals(rows)
    selected = ui.table_list("features", columns, rows.size, visit.row, (row, column) => {
      listing = rows[row]
      match column {
        0 => ui.label(listing.status.title, style: styles.of_status(listing.status))
        1 => ui.label(listing.feature.name)
        2 => ui.label(listing.feature.kind.name)
        else => ui.label(wording.summary(listing, visit.catalog.sale))
      }
    })

    app.select_feature(selected)
  })

  if ui.is_pressed(:enter, help: "open") { app.open_feature() }
  if ui.is_pressed(:char('a')) { app.go_to(:available) }
  if ui.is_pressed(:char('s')) { app.go_to(:soon) }
  if ui.is_pressed(:char('b')) { app.go_to(:blocked) }
}

fn totals(rows: [Listing]) {
  ui.row(gap: 4, () => {
    for status in Status.all {
      count = rows.count(listing => listing.status == status)
      ui.label("{status.title} {count.with_commas()}", style: styles.of_status(status))
    }

    ui.label("a s b jump", style: styles.muted, align: :right, width: :fill)
  })
}
