// What the screen shows, and what each key does.
import extra/term_ui as ui

pub fn show() {
  ui.panel("Who Owns the Farm", height: :fill, () => ui.label("No documents yet."))
  if ui.is_pressed(:char('q'), help: "quit") { ui.quit() }
  ui.key_help()
}
