// The state of the interface, and what the examiner can do to it.
import ./case_file { CaseFile, FileError }
import ./casebook { Casebook }
import ./chain { Chain }
import ./entry { Entry, Field }
import ./form { Form, RenameForm }
import ./ledger { Holder }
import ./line { Line }
import ./order { have_ordered_dates }
import ./renaming { Rename }
import ./report
import ./signatures { Sale }
import ./title { Title }
import ./trace
import ./wording

pub data Page { title: Text, lines: List<Line> }

pub type Screen =
  | table
  | page(Frozen<Page>)
  | findings(selected: Size)
  | form(Form)
  | rename(RenameForm)
  | confirm_delete
  | signatures(Sale, Frozen<List<Line>>)

// The rows on the other side of a change, and the one that was selected. `change` names it, as in
// "adding #2 Deed, 1920, Book 4".
pub type Version { entries: Frozen<List<Entry>>, row: Size, change: Text }
  claim have_ordered_dates(@entries.value)

// The table shows one chain at a time. `row` and `holder` are its selected cell. `row` and
// `chain_index` are 0 if there's nothing to select.
pub type App {
  pub readonly file: CaseFile,
  pub readonly casebook: Frozen<Casebook>,
  pub row: Size = 0,
  pub chain_index: Size = 0,
  pub holder: Holder = :unrooted,
  pub screen: Screen = :table,
  // What u and U would go to, with the nearest last.
  pub earlier: List<Version> = [],
  pub later: List<Version> = [],
  pub notice: Text = "",
  // What to print once the terminal has been put back.
  pub printout: Text = "",
}
  // The table shows just the rows that were last read from the file or saved to it.
  claim @casebook.entries == @file.rows

  // It may be their only copy, so it gives them up only for rows that a file holds.
  claim every method {
    @file.exists() or @casebook.entries == (old @casebook).entries
  }

pub fn App.open(path: Path) -> App {
  (file, casebook) = case_file.open(path)
  var app = App { file, casebook: Frozen.of(casebook) }
  app.select_row(app.row_count() - 1)
  app
}

pub fn App.title(self) -> read Title { @casebook.title }

pub fn App.row_count(self) -> Size { @casebook.entries.size }

pub fn App.chain(self) -> read Chain? { @casebook.title.chains.get(@chain_index) }

// Moving past either end stops at it.
pub fn App.select_row(edit self, row: Int) {
  @row = row.clamp(0, max(@row_count() - 1, 0))
  @follow_holdings()
}

// The table is often wider than the screen, so the selection moves to a column that has a share.
fn App.follow_holdings(edit self) {
  chain = @chain() else return
  holdings = @title().holdings_after(@row, chain)
  if holdings.any(holding => holding.holder == @holder) { return }

  @holder = @first_receiver() else holdings[0].holder
}

fn App.first_receiver(self) -> Holder? {
  chain = try @chain()
  chain.ledger.moves.first_where(move => move.row == @row)?.receiver
}

pub fn App.move_across(edit self, step: Int) {
  chain = @chain() else return
  holders = chain.ledger.shares.keys()
  at = holders.find(@holder) else panic("the selected holder has a column")
  if holders.get(at + step) is some(next) { @holder = next }
}

// Each parcel has two chains in a row: its surface, and then its minerals.
pub fn App.next_parcel(edit self, step: Int) {
  count = @title().chains.size
  if count > 0 { @select_chain((@chain_index + 2 * step).floor_mod(count)) }
}

pub fn App.switch_right(edit self) {
  if @chain() is not none { @select_chain(@chain_index ^ 1) }
}

fn App.select_chain(edit self, index: Size) {
  @chain_index = index
  @follow_holdings()
}

pub fn App.row_page(self, is_brief: Bool = false) -> Page {
  Page {
    title: wording.citation(@row, @title().documents[@row]),
    lines: report.of_row(@casebook.value, @row, @chain(), is_brief),
  }
}

pub fn App.show_page(edit self, take page: Page) { @screen = :page(Frozen.of(page)) }

pub fn App.trace_selection(edit self) {
  chain = @chain() else return
  @show_page(Page {
    title: "Trace: {wording.holder_name(@holder)}, {wording.tract_name(chain.tract)}",
    lines: trace.lines(@title(), chain, @holder, @row),
  })
}

pub fn App.show_signatures(edit self, sale: Sale) {
  @screen = :signatures(sale, Frozen.of(signatures.lines(@title(), sale)))
}

// Shows the row and any chain that a finding is about.
pub fn App.go_to_finding(edit self, index: Size) {
  finding = @casebook.findings.get(index) else return
  (@row, @holder, @screen) = (finding.row, finding.holder, :table)
  @select_chain(finding.chains.first() else @chain_index)
}

pub fn App.start_adding(edit self) {
  @screen = :form(Form.blank(if @row_count() == 0 { :root } else { :deed }))
}

pub fn App.start_editing(edit self) {
  @screen = :form(Form { entry: @casebook.entries[@row], replacing: @row })
}

// Saves the row and returns to the table. If it can't, the form stays open and says why, and this
// returns any field that's wrong.
pub fn App.submit(edit self, form: Form) -> Field? {
  entered = @casebook.value.with_entry(form.entry, form.replacing) catch problem {
    @screen = :form(Form { ..form, error: "Not saved yet." })
    return problem.field
  }

  verb = if form.replacing is none { "adding" } else { "editing" }
  change = describe(verb, entered.casebook.title, entered.row)
  @commit(Frozen.of(entered.casebook), entered.row, change) catch e {
    @screen = :form(Form { ..form, error: why_not("saved", e) })
    return none
  }

  @screen = :table
  @show_chain_of_row()
  if @first_receiver() is some(receiver) { @holder = receiver }
  none
}

// With no chain there's no column, and so no chosen holder.
pub fn App.start_renaming(edit self) {
  name = if @chain() is not none and @holder is :person(chosen) { chosen } else { "" }
  @screen = :rename(RenameForm { name })
}

// Saves every row with the new name, and returns to the table. If it can't, the form stays open and
// says why, and this returns any field that's wrong.
pub fn App.rename(edit self, form: RenameForm) -> renaming.Field? {
  // It's one change, with the old rows kept for u, or else it changes nothing and says why.
  claim if @screen is :table {
    @earlier.size == (old @earlier).size + 1
      and @earlier.last()?.entries.value == (old @casebook).entries
  } else {
    @screen is :rename(shown)
      and not shown.error.is_empty()
      and identical(self, App { ..old self, screen: @screen })
  }

  claim if @screen is :table {
    Rename.of(form.name, form.new_name, (old @casebook).title) returns rename
      and @casebook.entries.size == (old @casebook).entries.size
      and every row, typed in (old @casebook).entries {
        rename.is_made(typed, @casebook.entries[row])
      }
  }

  (rename, changed) = {
    checked = Rename.of(form.name, form.new_name, @title())
    (checked, @casebook.value.renamed(checked))
  } catch refusal {
    error = "Not renamed. {refusal.field.title}: {refusal.message}"
    @screen = :rename(RenameForm { ..form, error })
    return refusal.field
  }

  was_chosen = @holder == :person(rename.from)
  @commit(Frozen.of(changed), @row, "renaming {rename.from} to {rename.to}") catch e {
    @screen = :rename(RenameForm { ..form, error: why_not("renamed", e) })
    return none
  }

  @screen = :table
  if was_chosen and renaming.find_person(rename.to, @title()) is some(name) {
    @holder = :person(name)
    @follow_holdings()
  }

  none
}

pub fn App.delete_row(edit self) {
  @screen = :table
  change = describe("deleting", @title(), @row)
  @commit(Frozen.of(@casebook.value.without(@row)), @row, change) catch e {
    @notice = why_not("deleted", e)
  }
}

pub fn App.move_row(edit self, step: Int) {
  some(changed) = @casebook.value.swapped(@row, @row + step) else {
    @notice = "A row can only pass another that could be of the same date."
    return
  }

  change = describe("moving", changed.title, @row + step)
  @commit(Frozen.of(changed), @row + step, change) catch e { @notice = why_not("moved", e) }
}

fn describe(verb: Str, title: Title, row: Size) -> Text {
  "{verb} {wording.citation(row, title.documents[row])}"
}

pub fn App.undo(edit self) {
  // The rows that it takes back are kept for U.
  claim @casebook.entries == (old @casebook).entries
    or @later.last()?.entries.value == (old @casebook).entries

  version = @earlier.last() else {
    @notice = "There's nothing to undo."
    return
  }

  left = @restore(version) catch e {
    @notice = why_not("undone", e)
    return
  }

  @notice = "Took back {left.change}. Press U to put it back."
  _ = @earlier.pop()
  @later.push(left)
}

pub fn App.redo(edit self) {
  version = @later.last() else {
    @notice = "There's nothing to put back."
    return
  }

  left = @restore(version) catch e {
    @notice = why_not("put back", e)
    return
  }

  @notice = "Put back {left.change}."
  _ = @later.pop()
  @earlier.push(left)
}

fn App.restore(edit self, version: Version) -> Version {
  @save_and_show(Frozen.of(Casebook.of_ordered(version.entries.value)), version.row, version.change)
}

// Forgets what could be undone or put back, since either would also erase the other writer's
// changes.
pub fn App.reload(edit self) {
  (file, casebook) = case_file.open(@file.path) catch e {
    @notice = "Not reloaded: {e.message}"
    return
  }

  if file.exists() {
    (@earlier, @later, @notice) = ([], [], "Read the file again.")
    @show(file, Frozen.of(casebook), @row)
  } else if @file.exists() {
    @save_again(file)
  } else {
    @notice = "There's no file to read yet."
  }
}

fn App.save_again(edit self, take missing: CaseFile) {
  var file = missing
  file.save(@casebook.entries) catch e {
    @notice = "The file is gone, so don't quit until r has saved these rows again: {e.message}."
    return
  }

  @notice = "The file was gone, so these rows have been saved to it again."
  @show(file, @casebook, @row)
}

fn why_not(done: Str, error: FileError) -> Text {
  if error.may_be_saved {
    "The file may have this change, so press r in the table to see: {error.message}."
  } else {
    "Not {done}: {error.message}."
  }
}

fn App.commit(edit self, take changed: Frozen<Casebook>, row: Size, change: Str) {
  left = @save_and_show(changed, row, change)
  @earlier.push(left)
  @later.clear()
}

// Returns the version that it leaves.
fn App.save_and_show(edit self, take changed: Frozen<Casebook>, row: Size, change: Str) -> Version {
  left = Version { entries: Frozen.of(@casebook.entries), row: @row, change }
  var file = @file
  file.save(changed.entries)
  @show(file, changed, row)
  left
}

// Keeps the same chain on the screen, if it's still there.
fn App.show(edit self, take file: CaseFile, take casebook: Frozen<Casebook>, row: Size) {
  proved require file.exists(), casebook.entries == file.rows

  shown = @chain()?.tract
  @chain_index = casebook.title.chains.find_where(chain => some(chain.tract) == shown) else 0
  (@file, @casebook) = (file, casebook)
  @select_row(row)
}

fn App.show_chain_of_row(edit self) {
  grant = @title().documents[@row].grant else return
  if @chain() is some(shown) and grant.covers(shown.tract) { return }
  if @title().chains.find_where(chain => grant.covers(chain.tract)) is some(index) {
    @select_chain(index)
  }
}
