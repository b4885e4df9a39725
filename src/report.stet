// Text for a page or a panel, which isn't yet wrapped to any width.
import ./casebook { Casebook }
import ./chain { Chain }
import ./wording

pub type Tone = plain | heading | warning | holdings | aside

pub data Line { text: Text, tone: Tone = :plain, indent: Size = 0 }

// What a row says, what's wrong with it, and who held the chain after it.
pub fn of_row(casebook: Casebook, row: Size, chain: read Chain?) -> List<Line> {
  title = casebook.title
  document = title.documents[row]
  var lines: List<Line> = [Line { text: wording.sentence(document) }]
  for finding in casebook.findings {
    if finding.row == row {
      lines.push(Line { text: "! {finding.place(title)}. {finding.text}", tone: :warning })
    }
  }

  if chain is some(shown) {
    text = "{wording.tract_name(shown.tract)}. {wording.balance(title.holdings_after(row, shown))}"
    lines.push(Line { text, tone: :holdings })
  }

  if not document.note.is_empty() { lines.push(Line { text: document.note, tone: :aside }) }
  lines
}
