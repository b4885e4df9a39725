// What the screen shows, and what each key does.
import extra/term_ui as ui
import extra/tui { Style }
import ./app { App }
import ./table_view
import ./wording

const page_rows = 10
const detail_rows = 9

// This runs again after every key, so change the state only inside a handler.
pub fn show(edit app: App) {
  heading(app)
  if app.row_count() == 0 {
    ui.panel("", height: :fill, () => ui.text("No documents yet."))
  } else {
    ui.canvas((edit frame) => table_view.draw(edit frame, app))
    details(app)
    moving_keys(edit app)
  }

  if ui.is_pressed(:char('q'), help: "quit") { ui.quit() }
  ui.key_help()
}

fn heading(app: App) {
  ui.row(gap: 2, () => {
    ui.label("Who Owns the Farm", style: Style { bold: true })
    if app.chain() is some(chain) {
      ui.label(" {wording.tract_name(chain.tract)} ", style: Style {
        color: :green,
        bold: true,
        reverse: true,
      })
    }

    ui.label("{app.file.path.display()}", style: Style { dim: true }, align: :right, width: :fill)
  })
}

fn details(app: App) {
  document = app.title().documents[app.row]
  ui.panel(wording.citation(app.row, document), height: :fixed(detail_rows), () => {
    ui.text(wording.sentence(document))
    if not document.note.is_empty() { ui.text(document.note, style: Style { italic: true }) }
    if app.chain() is some(chain) {
      ui.text(wording.balance(app.title().holdings_after(app.row, chain)), style: Style {
        color: :cyan,
      })
    }
  })
}

fn moving_keys(edit app: App) {
  if ui.is_pressed(:up) { app.select_row(app.row - 1) }
  if ui.is_pressed(:down) { app.select_row(app.row + 1) }
  if ui.is_pressed(:page_up) { app.select_row(app.row - page_rows) }
  if ui.is_pressed(:page_down) { app.select_row(app.row + page_rows) }
  if ui.is_pressed(:home) { app.select_row(0) }
  if ui.is_pressed(:end) { app.select_row(app.row_count() - 1) }
  if ui.is_pressed(:left) { app.move_across(-1) }
  if ui.is_pressed(:right) { app.move_across(1) }
  if ui.is_pressed(:char('p'), help: "parcel") { app.next_parcel(1) }
  if ui.is_pressed(:char('P')) { app.next_parcel(-1) }
  if ui.is_pressed(:char('m'), help: "minerals") { app.switch_right() }
}
