// The state of the interface, and what the examiner can do to it.
import ./case_file { CaseFile }
import ./casebook { Casebook }
import ./chain { Chain }
import ./ledger { Holder }
import ./report { Line }
import ./title { Title }
import ./wording

pub data Page { title: Text, lines: List<Line> }

pub type Screen = table | page(Frozen<Page>) | findings(selected: Size)

// The table shows one chain at a time. `row` and `holder` are its selected cell. `row` and
// `chain_index` are 0 if there's nothing to select.
pub data App {
  file: CaseFile,
  casebook: Frozen<Casebook>,
  row: Size = 0,
  chain_index: Size = 0,
  holder: Holder = :unrooted,
  screen: Screen = :table,
}

pub fn App.open(path: Path) -> App {
  (file, casebook) = case_file.open(path)
  var app = App { file, casebook: Frozen.of(casebook) }
  app.select_row(app.row_count() - 1)
  app
}

pub fn App.title(self) -> read Title { @casebook.title }

pub fn App.row_count(self) -> Size { @casebook.entries.size }

pub fn App.chain(self) -> read Chain? { @casebook.title.chains.get(@chain_index) }

// Moving past either end stops at it.
pub fn App.select_row(edit self, row: Int) {
  @row = row.clamp(0, max(@row_count() - 1, 0))
  @follow_holdings()
}

// The table is often wider than the screen, so the selection moves to a column that has a share.
fn App.follow_holdings(edit self) {
  chain = @chain() else return
  holdings = @title().holdings_after(@row, chain)
  if holdings.any(holding => holding.holder == @holder) { return }

  received = chain.ledger.moves.first_where(move => move.row == @row)
  @holder = received?.receiver else holdings[0].holder
}

pub fn App.move_across(edit self, step: Int) {
  chain = @chain() else return
  holders = chain.ledger.shares.keys()
  at = holders.find(@holder) else panic("the selected holder has a column")
  if holders.get(at + step) is some(next) { @holder = next }
}

// Each parcel has two chains in a row: its surface, and then its minerals.
pub fn App.next_parcel(edit self, step: Int) {
  count = @title().chains.size
  if count > 0 { @select_chain((@chain_index + 2 * step).floor_mod(count)) }
}

pub fn App.switch_right(edit self) {
  if @chain() is not none { @select_chain(@chain_index ^ 1) }
}

fn App.select_chain(edit self, index: Size) {
  @chain_index = index
  @follow_holdings()
}

pub fn App.row_page(self) -> Page {
  Page {
    title: wording.citation(@row, @title().documents[@row]),
    lines: report.of_row(@casebook.value, @row, @chain()),
  }
}

pub fn App.show_page(edit self, take page: Page) { @screen = :page(Frozen.of(page)) }

// Shows the row and the chain that a finding is about.
pub fn App.go_to_finding(edit self, index: Size) {
  finding = @casebook.findings.get(index) else return
  (@row, @holder, @screen) = (finding.row, finding.holder, :table)
  @select_chain(finding.chains[0])
}
