// Draws reports, wrapped to the screen.
import extra/term_ui as ui
import extra/tui { Style }
import ./line { Line, Tone }

pub table style_of(tone: Tone) -> Style {
  :plain    => Style {}
  :heading  => Style { bold: true }
  :warning  => Style { color: :red, bold: true }
  :holdings => Style { color: :cyan }
  :aside    => Style { italic: true }
}

pub fn show_line(line: Line) {
  ui.column(padding: (2 * line.indent, 0), () => ui.text(line.text, style: style_of(line.tone)))
}

pub fn show_page(title: Str, lines: [Line]) {
  ui.panel(
    title,
    height: :fill,
    () => ui.scroll_list(title, lines.size, at => show_line(lines[at])),
  )
}
