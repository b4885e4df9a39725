// What's said about one row, on its page, under the table and in the form.
import unicode
import ./casebook { Casebook, Entered }
import ./chain { Chain }
import ./gifts
import ./line { Line }
import ./wording

fn sentence_and_flags(casebook: Casebook, row: Size) -> List<Line> {
  var lines: List<Line> = [Line { text: wording.sentence(casebook.title.documents[row]) }]
  for finding in casebook.findings {
    if finding.row != row { continue }
    lines.push(Line { text: "! {finding.with_place(casebook.title)}", tone: :warning })
  }

  lines
}

// What a row says, what's wrong with it, and who held the chain after it. If it `is_brief`, what
// several signers give is only for that chain too.
pub fn of_row(casebook: Casebook, row: Size, chain: read Chain?, is_brief: Bool) -> List<Line> {
  title = casebook.title
  document = title.documents[row]
  var lines = sentence_and_flags(casebook, row)
  if chain is some(shown) {
    text = "{wording.tract_name(shown.tract)}. {wording.balance(title.holdings_after(row, shown))}"
    lines.push(Line { text, tone: :holdings })
  }

  // The holdings already show what a lone giver gave.
  if document.givers.are_several() {
    lines += gifts.lines(title, row, only: if is_brief { chain?.tract } else { none })
  }

  if not document.note.is_empty() { lines.push(Line { text: document.note, tone: :aside }) }
  lines
}

// Warns that a new or edited row would pass others in an open order. They come last, since there
// may be more of them than fit on the screen.
pub fn of_passing(entered: Entered) -> List<Line> {
  first = entered.passed.first() else return []
  documents = entered.casebook.title.documents
  side = if entered.row < first { "ahead of" } else { "after" }
  others = entered.passed
    .map(other => "{documents[other].reference} ({wording.row_number(other)})")
    .join("; ")
  [
    Line { text: "! Check the order. Once it's saved, [ and ] move a row.", tone: :warning },
    Line {
      text: "! Though their dates leave the order open, it goes {side} {others}.",
      tone: :warning,
    },
  ]
}

// What a new or edited row would do. It points out new names, since those may be misspellings.
pub fn of_change(before: Casebook, after: Casebook, row: Size) -> List<Line> {
  var lines = sentence_and_flags(after, row)
  names = new_names(before.title.people(), after.title.people())
    + new_names(before.title.parcels, after.title.parcels)
  if not names.is_empty() {
    lines.push(Line { text: "New to the table: {names.join(", ")}", tone: :aside })
  }

  lines + gifts.lines(after.title, row)
}

fn new_names(before: [Text], after: [Text]) -> List<Text> {
  known = Set.of(before.map(name => unicode.name_key(name)))
  after.filter(name => not known.has(unicode.name_key(name)))
}
