// What the screen shows, and what each key does.
import extra/term_ui as ui
import extra/tui { Style }
import ./app { App, Page }
import ./form_view
import ./help
import ./line { Line, for_paper }
import ./page_view
import ./rename_view
import ./signatures { Sale }
import ./table_view
import ./wording

const page_rows = 10
const detail_rows = 9

// This runs again after every key, so change the state only inside a handler.
pub fn show(edit app: App) {
  ui.intercept_keys(_ => {
    app.notice.clear()
    false
  })

  heading(app)
  match app.screen {
    :table => table_screen(edit app)
    :confirm_delete => {
      table_screen(edit app)
      delete_dialog(edit app)
    }
    :rename(shown) => {
      form = copy shown
      table_screen(edit app)
      rename_view.show(edit app, form)
    }
    :page(page) => {
      page_view.show_page(page.title, page.lines)
      back_key(edit app)
    }
    :form(form) => form_view.show(edit app, form)
    :signatures(sale, lines) => signatures_screen(edit app, sale, copy lines)
    :findings(selected) => findings_screen(edit app, selected)
  }

  if not app.notice.is_empty() {
    ui.text(app.notice, style: Style { color: :yellow, bold: true })
  }

  ui.key_help()
}

fn back_key(edit app: App) {
  if ui.is_pressed(:escape, help: "back") or ui.is_pressed(:char('q')) { app.screen = :table }
}

fn table_screen(edit app: App) {
  if ui.is_pressed(:char('a'), help: "add") { app.start_adding() }
  if app.row_count() == 0 {
    ui.panel(
      "",
      height: :fill,
      () => ui.text("No documents yet. Press a to add one, such as the root of title."),
    )
  } else {
    ui.with_size((_, rows) => {
      ui.canvas((edit frame) => table_view.draw(edit frame, app))
      details(app.row_page(is_brief: true), min(detail_rows, rows / 2))
    })

    if ui.is_pressed(:char('e'), help: "edit") { app.start_editing() }
    if ui.is_pressed(:char('d')) { app.screen = :confirm_delete }
    if ui.is_pressed(:char('n')) { app.start_renaming() }
    if ui.is_pressed(:char('[')) { app.move_row(-1) }
    if ui.is_pressed(:char(']')) { app.move_row(1) }
    moving_keys(edit app)
    if ui.is_pressed(:char('t'), help: "trace") or ui.is_pressed(:enter) { app.trace_selection() }
    if ui.is_pressed(:char('v')) { app.show_page(app.row_page()) }
    if ui.is_pressed(:char('f'), help: "flags") { app.screen = :findings(0) }
    if ui.is_pressed(:char('s'), help: "signers") { app.show_signatures(Sale {}) }
  }

  if ui.is_pressed(:char('?'), help: "help") {
    app.show_page(Page { title: "Help", lines: help.lines() })
  }

  if ui.is_pressed(:char('u')) { app.undo() }
  if ui.is_pressed(:char('U')) { app.redo() }
  if ui.is_pressed(:char('r')) { app.reload() }
  if ui.is_pressed(:char('q'), help: "quit") { ui.quit() }
}

fn delete_dialog(edit app: App) {
  document = app.title().documents[app.row]
  question = "Delete {wording.citation(app.row, document)}?"
  ui.dialog("delete", "Delete", () => {
    ui.text(question)
    if ui.is_pressed(:char('y'), help: "delete") { app.delete_row() }
    if ui.is_pressed(:char('n'), help: "keep") or ui.is_pressed(:escape) { app.screen = :table }
    ui.key_help()
  })
}

fn findings_screen(edit app: App, selected: Size) {
  casebook = app.casebook
  ui.panel("Flags", height: :fill, () => {
    if casebook.findings.is_empty() { ui.text("Nothing is flagged, and no share is unresolved.") }
    app.screen = :findings(ui.list("findings", casebook.findings.size, selected, at => {
      finding = casebook.findings[at]
      ui.text(wording.citation(finding.row, casebook.title.documents[finding.row]), style: Style {
        bold: true,
      })

      // The list can't scroll within a flag, so the parcels come last, where they may be cut off.
      page_view.show_line(Line { text: finding.text, indent: 1 })
      if not finding.chains.is_empty() {
        page_view.show_line(Line { text: finding.place(casebook.title), indent: 1 })
      }
    }))
  })

  if ui.is_pressed(:enter, help: "show in the table") { app.go_to_finding(selected) }
  back_key(edit app)
}

fn signatures_screen(edit app: App, sale: Sale, take lines: Frozen<List<Line>>) {
  // Each sale's list starts at its top.
  ui.component("{sale}", () => page_view.show_page("Signatures", lines.value))
  if ui.is_pressed(:char('p'), help: "parcel") {
    app.show_signatures(sale.with_next_parcel(app.title().parcels))
  }

  if ui.is_pressed(:char('m'), help: "surface or minerals") {
    app.show_signatures(sale.with_next_rights())
  }

  if ui.is_pressed(:char('o'), help: "quit and print") {
    app.printout = for_paper(lines.value)
    ui.quit()
  }

  back_key(edit app)
}

fn heading(app: App) {
  ui.row(gap: 2, () => {
    ui.label("Who Owns the Farm", style: Style { bold: true })
    if app.screen is :table | :confirm_delete | :rename(_) and app.chain() is some(chain) {
      ui.label(" {wording.tract_name(chain.tract)} ", style: Style {
        color: :green,
        bold: true,
        reverse: true,
      })
    }

    count = app.casebook.findings.size
    if count > 0 {
      ui.label(count.with_noun("flag", "flags"), style: page_view.style_of(:warning))
    }

    ui.label("{app.file.path.display()}", style: Style { dim: true }, align: :right, width: :fill)
  })
}

fn details(page: Page, rows: Size) {
  ui.panel("{page.title} (v shows all)", height: :fixed(rows), () => {
    for line in page.lines { page_view.show_line(line) }
  })
}

fn moving_keys(edit app: App) {
  if ui.is_pressed(:up) { app.select_row(app.row - 1) }
  if ui.is_pressed(:down) { app.select_row(app.row + 1) }
  if ui.is_pressed(:page_up) { app.select_row(app.row - page_rows) }
  if ui.is_pressed(:page_down) { app.select_row(app.row + page_rows) }
  if ui.is_pressed(:home) { app.select_row(0) }
  if ui.is_pressed(:end) { app.select_row(app.row_count() - 1) }
  if ui.is_pressed(:left) { app.move_across(-1) }
  if ui.is_pressed(:right) { app.move_across(1) }
  if ui.is_pressed(:char('p'), help: "parcel") { app.next_parcel(1) }
  if ui.is_pressed(:char('P')) { app.next_parcel(-1) }
  if ui.is_pressed(:char('m'), help: "minerals") { app.switch_right() }
}
