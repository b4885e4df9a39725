// Draws the table: a row for each document, and a column for each holder in the selected chain.
import unicode
import extra/tui { Frame, Run, Style }
import ./app { App }
import ./chain { Chain }
import ./fraction { Fraction }
import ./ledger { Holder }
import ./wording

const heading_rows = 2
const gap = 2

const widest_column = 16

// From this width on, there's room for whole dates and for each document's share.
const wide_screen = 130

data Cell { text: Text, style: Style }
data Column { heading: [Text; 2], cells: List<Cell>, width: Size, is_selected: Bool }

pub fn draw(edit frame: Frame, app: App) {
  // The selected row is kept near the middle.
  count = min(max(frame.rows - heading_rows, 0), app.row_count())
  first = (app.row - count / 2).clamp(0, app.row_count() - count)
  rows = List.filled_by(count, at => Size(first + at))

  left = draw_documents(edit frame, app, rows)
  chain = app.chain() else return
  room = frame.columns - left - gap
  holders = chain.ledger.shares.keys()
  (start, columns) = columns_that_fit(app, chain, holders, rows, room)
  if start > 0 { frame.put(left, 1, "‹", Style { bold: true }) }
  if start + columns.size < holders.size {
    frame.put(frame.columns - 1, 1, "›", Style { bold: true })
  }

  var x = left
  for column in columns {
    x += gap
    for y, word in column.heading {
      style = Style { bold: true, reverse: column.is_selected, underline: y == 1 }
      frame.put(x, y, aligned(word, column.width), style)
    }

    for y, cell in column.cells {
      frame.put(x, heading_rows + y, aligned(cell.text, column.width), cell.style)
    }

    x += column.width
  }
}

fn aligned(text: Str, width: Size) -> Text {
  unicode.pad_start(unicode.truncate(text, width), width)
}

// Draws the columns that describe each document, and returns their width.
fn draw_documents(edit frame: Frame, app: App, rows: [Size]) -> Int {
  is_wide = frame.columns >= wide_screen
  width = min(frame.columns * 11 / 20, 90)
  digits = "{app.row_count()}".size
  line = layout(
    "#",
    if is_wide { "Date" } else { "Year" },
    "Kind",
    "Giver → receivers",
    "Share",
    digits,
    width,
    is_wide,
  )
  frame.put(1, 1, line, Style { bold: true, underline: true })

  for y, row in rows {
    document = app.title().documents[row]
    date = if is_wide { "{document.date}" } else { "{document.date.year}" }
    share = if document.grant is some(grant) { wording.share_phrase(grant.share) } else { "" }
    text = layout(
      "{row + 1}",
      date,
      document.kind.short_title,
      wording.parties(document),
      share,
      digits,
      width,
      is_wide,
    )
    is_elsewhere =
      document.grant is some(grant) and app.chain() is some(chain) and not grant.covers(chain.tract)
    frame.put(1, heading_rows + y, text, Style { reverse: row == app.row, dim: is_elsewhere })
    frame.put_row(0, heading_rows + y, flag_mark(app, row))
  }

  1 + width
}

// The mark is dim if the row is flagged only in other chains than the one that's shown, or else
// red.
fn flag_mark(app: App, row: Size) -> List<Run> {
  flagged = app.casebook.findings.filter(finding => finding.row == row)
  if flagged.is_empty() { return [] }
  is_here = flagged.any(finding => finding.chains.is_empty() or finding.chains.has(app.chain_index))
  [
    Run {
      text: "!",
      style: if is_here { Style { color: :red, bold: true } } else { Style { dim: true } },
    },
  ]
}

fn layout(
  number: Str,
  date: Str,
  kind: Str,
  parties: Str,
  share: Str,
  digits: Size,
  width: Int,
  is_wide: Bool,
) -> Text {
  start =
    "{number.pad_start(digits)} {date.pad_end(if is_wide { 10 } else { 4 })} {kind.pad_end(5)} "
  end = if is_wide { " {unicode.fit(share, 18)}" } else { "" }
  start + unicode.fit(parties, width - start.size - unicode.display_width(end)) + end
}

// Starts at the selected column, and adds others on both sides while there's room. Returns the
// position of the first among `holders`, and the columns.
fn columns_that_fit(
  app: App,
  chain: Chain,
  holders: [Holder],
  rows: [Size],
  room: Int,
) -> (Size, List<Column>) {
  selected = holders.find(app.holder) else panic("the selected holder has a column")
  max_width = (room - gap).clamp(0, widest_column)
  var columns: List<Column> = [column_of(app, chain, app.holder, rows, max_width)]
  var start = selected, used = gap + columns[0].width
  for at in List.filled_by(holders.size, at => at).sorted_by(at => (at - selected).abs())[1..] {
    column = column_of(app, chain, holders[at], rows, max_width)
    used += gap + column.width
    if used > room { break }
    columns.insert(if at < selected { 0 } else { columns.size }, column)
    start = min(start, at)
  }

  (start, columns)
}

// A name that's too long ends in an ellipsis. A fraction is left out, since part of one would
// mislead.
fn column_of(app: App, chain: Chain, holder: Holder, rows: [Size], max_width: Size) -> Column {
  heading = in_two_lines(wording.holder_name(holder))
  history = chain.ledger.history(holder)
  cells = rows.map(
    row => cell_of(app, holder, row, history.after(row - 1), history.after(row), max_width)
  )
  widest =
    (cells.map(cell => cell.text) + heading).map(text => unicode.display_width(text)).max() else 0
  Column { heading, cells, width: min(widest, max_width), is_selected: holder == app.holder }
}

// Breaks a name at the space nearest to its middle.
fn in_two_lines(name: Str) -> [Text; 2] {
  spaces = List.filled_by(name.size, at => at).filter(at => name[at] == ' ')
  middle = spaces.min_by(at => (2 * at + 1 - name.size).abs()) else return ["", name]
  [name[..middle], name[middle + 1..]]
}

// A share that the row changed is bold, and one that's unresolved is yellow.
fn cell_of(
  app: App,
  holder: Holder,
  row: Size,
  before: Fraction,
  share: Fraction,
  max_width: Size,
) -> Cell {
  reverse_video = row == app.row and holder == app.holder
  has_changed = share != before
  if share.is_zero() {
    return Cell {
      text: if has_changed { "0" } else { "·" },
      style: Style { dim: true, reverse: reverse_video },
    }
  }

  style = Style { bold: has_changed, reverse: reverse_video }
  text = if "{share}".size < max_width { "{share}" } else { "(long)" }
  match app.title().standing_after(row, holder) {
    :living => Cell {
      text,
      style: Style { ..style, color: if has_changed { :cyan } else { :usual } },
    }
    :estate(_) => Cell { text: "†{text}", style: Style { ..style, color: :yellow } }
    :unrooted => Cell { text, style: Style { ..style, color: :yellow } }
  }
}
