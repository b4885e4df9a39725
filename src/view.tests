import system { FakeDisk }
import ./case_file
import ./document { Kind }
import ./entry { Entry }
import ./helpers { death, deed, hale_farm, of_whole, root, will }

with Fs, Disk, FileInfo, FileControl = FakeDisk.new()

const up = "\x1b[A"
const down = "\x1b[B"
const right = "\x1b[C"
const left = "\x1b[D"
const escape = "\x1b"
const save = "\x13"
const erase = "\x15"
const home = "\x1b[H"
const end = "\x1b[F"
const page_up = "\x1b[5~"
const page_down = "\x1b[6~"

// Opens the form and types a row. It stops in the field before Note, and doesn't save.
fn fill_keys(row: Entry) -> Text {
  // Which kind the form starts with depends on the table, so this goes back to the first.
  kind = left.repeat(Kind.all.size) + right.repeat(Int(row.kind))
  var fields: List<Text> = [row.date, kind, row.reference, row.giver]
  if row.kind is not :death {
    fields += [row.receivers, row.parcels, right.repeat(Int(row.rights)), row.share]
  }

  if row.kind is :deed | :inheritance { fields.push(right.repeat(Int(row.basis))) }
  "a" + fields.join("\r")
}

fn add_keys(row: Entry) -> Text { fill_keys(row) + save }

fn rename_keys(name: Str, new_name: Str) -> Text { "n{erase}{name}\r{new_name}{save}" }

// A root of title that's older than any other row in these tests.
const patent = Entry { ..root("Ann, Bob", "1871"), reference: "Patent 1" }

// A screen that shows a whole trace or list of signatures for a few rows.
const roomy: (Int, Int) = (100, 40)

// The program on a screen, with no terminal.
data Desk { app: App, session: ui.Session }

// The table is empty unless the file has been written.
fn open_desk(size: (Int, Int) = (80, 24)) -> Desk {
  app = App.open("farm.json") catch e { panic("{e.message}") }
  var desk = Desk { app, session: ui.Session.new(size) }
  _ = desk.press("")
  desk
}

fn hale_desk(size: (Int, Int) = (80, 24)) -> Desk {
  Fs.files["farm.json"] = copy hale_farm
  open_desk(size)
}

fn desk_with(entries: [Entry], size: (Int, Int) = (80, 24)) -> Desk {
  var file = case_file.open("farm.json").0
  file.save(entries)
  open_desk(size)
}

// Returns what's on the screen afterward, without borders, and with one space between words.
fn Desk.press(edit self, keys: Str) -> Text {
  @session.send_keys(keys, uses_alt: false)
  Desk { app, session } = edit self
  frame = session.render((edit provider) => with ui.View = edit provider { show(edit app) })
  frame.text().replace("│", " ").replace("┃", " ").words().list().join(" ")
}

fn saved_entries() -> List<Entry> {
  case_file.open("farm.json").1.entries catch e { panic("{e.message}") }
}

fn saved_rows() -> List<Text> {
  saved_entries().map(entry => "{entry.date} {entry.receivers}")
}

test "a new file starts with an empty table" {
  var desk = open_desk()
  expect desk.press("{up}{right}pm").contains("No documents yet.")
}

test "the columns show everyone's holdings after each row" {
  var desk = hale_desk((200, 30))
  screen = desk.press("m")
  expect screen.contains("Home Place minerals")
  expect screen.contains("1/2 of their share · · · 1/3 1/3 1/6 1/6 ·")
  expect screen.contains("Ruth Boyd → June Boyd all their share · · · · †1/3 · 1/6 1/6 1/6 1/6 ·")
}

test "the selected row is spelled out, with a total that counts unresolved shares" {
  var desk = hale_desk()
  screen = desk.press("pm{home}{down.repeat(6)}")
  expect screen.contains("Creek Forty minerals") and screen.contains("Silas Hale died.")
  expect screen.contains(
    "Total 1, with 1/6 unresolved: Amos Hale 1/3, Ruth Boyd 1/3, Estate of Silas Hale 1/6, Redbud Oil Co 1/6"
  )
}

test "a narrow screen scrolls sideways to each holder" {
  var desk = hale_desk()
  expect desk.press(right.repeat(20)).contains("Ben") and desk.app.holder == :person("Ben Hale")
  expect not desk.press(left.repeat(20)).contains("‹") and desk.app.holder is :unrooted
}

test "a screen of any size can be drawn" (columns: u8, rows: u8) {
  var desk = hale_desk((Int(columns), Int(rows)))
  _ = desk.press(home)
  _ = desk.press("n{save}")
}

test "flagged rows are marked and counted" {
  var desk = hale_desk()
  screen = desk.press(home)
  expect screen.contains("4 flags") and screen.contains("! 6 1926") and not screen.contains("! 5")
}

test "the list of flags leads to the row and the chain" {
  var desk = hale_desk()
  listed = desk.press("f")
  expect listed.contains(
    "Sold twice: Silas Hale gives 1/4 of the whole, but had only 1/6 left after #4."
  )
  expect listed.contains(
    "Break in the chain: no earlier document gives Harold Boyd a share. Nothing passes. Creek Forty surface"
  )

  screen = desk.press("{down}\r")
  expect screen.contains("#7 Death") and screen.contains("Creek Forty minerals. Total 1, with 1/6")
  expect desk.app.holder == :person("Silas Hale")
}

test "an empty list of flags says so, and Enter does nothing there" {
  var desk = open_desk()
  expect desk.press(add_keys(patent) + "f\r").contains("Nothing is flagged")
}

test "a row can be read in full on a page of its own" {
  var desk = hale_desk()
  page = desk.press("{home}{down.repeat(8)}v")
  expect page.contains("The will has no residuary clause.") and not page.contains("Giver")
  expect desk.press(escape).contains("Giver")
}

test "a row is typed, saved and shown" {
  var desk = open_desk()

  // Enter goes on to Note, and there it saves.
  expect desk.press(fill_keys(patent) + "\r\r").contains("North surface. Total 1: Ann 1/2, Bob 1/2")
  expect saved_rows() == ["1871 Ann, Bob"]
}

test "the form shows how half of a share differs from half of the whole" {
  var desk = open_desk()
  typed = desk.press(add_keys(patent) + fill_keys(deed("ann", "Cy", "1900", share: "1/2")))
  expect typed.contains("North surface: Cy gets 1/4, and Ann keeps 1/4")
  expect typed.contains("New to the table: Cy North")
  expect desk.press(right).contains("North surface: Cy gets 1/2, and Ann keeps 0")
  expect desk.press(escape).contains("Ann 1/2, Bob 1/2") and saved_rows().size == 1
}

test "saving too soon goes to the field that's wrong" {
  var desk = open_desk()
  expect desk.press("a1871{save}").contains("Name the document")
  expect desk.session.focused_name() == "reference" and saved_rows() == []
}

test "an earlier document that's found later takes its place, and mends the chain" {
  var desk = open_desk()
  expect desk.press(add_keys(patent) + add_keys(deed("Cy", "Di", "1950", share: "1/2")))
    .contains("1 flag")
  expect not desk.press(add_keys(deed("Ann", "Cy", "1900", share: "1/2"))).contains("1 flag")
  expect saved_rows() == ["1871 Ann, Bob", "1900 Cy", "1950 Di"] and desk.app.row == 1
}

test "an edited row keeps its place among those of its date, or moves to a new date" {
  var desk = open_desk()
  _ = desk.press(
    add_keys(patent)
      + add_keys(deed("Ann", "Cy", "1900", share: "1/2"))
      + add_keys(deed("Ann", "Di", "1900", share: "1/2"))
  )
  _ = desk.press("{up}e{down.repeat(4)}{erase}Ed{save}")
  expect saved_rows() == ["1871 Ann, Bob", "1900 Ed", "1900 Di"]
  _ = desk.press("e{erase}1901{save}")
  expect saved_rows() == ["1871 Ann, Bob", "1900 Di", "1901 Ed"] and desk.app.row == 2
}

test "a row that can't be saved stays in the form" {
  var desk = open_desk()
  Fs.free_bytes = 0
  expect desk.press(fill_keys(patent) + "\r\r").contains("Not saved:") and desk.app.row_count() == 0
  Fs.free_bytes = 1_000_000
  expect desk.press(save).contains("Ann 1/2, Bob 1/2") and saved_rows().size == 1
}

test "a row is deleted only after y, and u brings it back" {
  var desk = open_desk()
  expect desk.press(add_keys(patent) + "d").contains("Delete #1 Root of title, 1871, Patent 1?")
  expect desk.press("n").contains("Ann 1/2") and saved_rows().size == 1
  expect desk.press("dy").contains("No documents yet.") and saved_rows() == []
  expect desk.press("u").contains("Ann 1/2") and saved_rows() == ["1871 Ann, Bob"]
  expect desk.press("uu").contains("nothing to undo") and saved_rows() == []
  expect not desk.press(down).contains("nothing to undo")
}

test "rows of one date can change places, and no others can" {
  var desk = open_desk()
  _ = desk.press(add_keys(patent) + add_keys(deed("Cy", "Di", "1900", share: "1/2")))
  expect desk.press(add_keys(deed("Ann", "Cy", "1900", share: "1/2"))).contains("1 flag")
  expect not desk.press("[").contains("1 flag")
  expect desk.press("[").contains("same date")
  expect saved_rows() == ["1871 Ann, Bob", "1900 Cy", "1900 Di"]
}

test "two examiners don't overwrite each other's rows" {
  var first = open_desk()
  _ = first.press(add_keys(patent) + "dyu")
  var second = open_desk()
  _ = second.press(add_keys(deed("Ann", "Cy", "1900", share: "1/2")))

  for keys in ["u", "U", "dy", add_keys(deed("Bob", "Di", "1910", share: "1/2"))] {
    expect first.press(keys).contains("something else changed the file")
  }

  _ = first.press(escape)
  expect first.press(rename_keys("Ann", "Nan")).contains("Not renamed: something else changed")
  _ = first.press(escape)
  expect first.press("ru").contains("nothing to undo")
  expect first.press("U").contains("nothing to put back")
  _ = first.press(add_keys(deed("Bob", "Di", "1910", share: "1/2")))
  expect saved_rows() == ["1871 Ann, Bob", "1900 Cy", "1910 Di"]
}

test "whatever keys are pressed, the table is what the file holds" (choices: List<u8>) {
  var desk = hale_desk()
  for choice in choices.first_items(60) {
    events = desk.session.active_events()
    desk.session.send_event(events[choice % events.size])
    _ = desk.press("")
    expect desk.app.casebook.entries == saved_entries()
  }
}

test "the selected share is traced back to the patent" {
  var desk = hale_desk((80, 40))
  page = desk.press("t")
  expect page.contains(
    "After #14, Nora Diaz holds 7/18 of the whole. #1 Root of title, 1871-03-02, Patent 4417"
  )
  expect page.contains("June Boyd → Nora Diaz: 1/6 of the whole, making 7/18")
}

test "the list of signatures goes through each parcel and right" {
  var desk = hale_desk()
  expect desk.press("s").contains("sale of the surface and minerals in all parcels")
  expect desk.press("ppmm").contains("sale of the minerals in Creek Forty")
  expect desk.press("pm").contains("sale of the surface and minerals in all parcels")
}

test "Ctrl-N finishes a name that's already in the table" {
  var desk = hale_desk()
  expect desk.press("a2020\r\rBook 9\rru").contains("Known: Ruth Boyd")
  screen = desk.press("\x0e\rZoë 1/3; no\x0e\rcr\x0e,h\x0e\r\rall")
  expect screen.contains("Ruth Boyd gives")
    and screen.contains("in Creek Forty, Home Place to Zoë (1/3), Nora Diaz (2/3).")
}

test "the help fits on the smallest usual screen" {
  var desk = open_desk()
  page = desk.press("?")
  expect page.contains("choose a document") and page.contains("more holders are off the screen")
}

test "a new row's receiver is selected, and the trace says how short the deed fell" {
  var desk = hale_desk((80, 60))
  page = desk.press(
    add_keys(of_whole(deed("Ben Hale", "Zoë", "2020", parcels: "Home Place", share: "1/2"))) + "t"
  )
  expect page.contains("Zoë holds 2/9 of the whole.")
  expect page.contains("! It gives 1/2 of the whole, but only 2/9 was there to give.")
}

test "a fraction that's too long for its column is never shown in part" {
  var desk = open_desk((120, 24))
  screen = desk.press(add_keys(root("Ann", share: "1/1234567890123456789")))
  expect screen.contains("(long) (long)") and screen.contains("Ann 1/1234567890123456789")
}

test "a narrow screen doesn't cut the end off a share" {
  var desk = open_desk((40, 24))
  _ = desk.press(add_keys(root("Consolidated-Petroleum", share: "1/16")))
  expect desk.press("").contains("… 1/16 ╭")
}

test "a short screen leaves half of its rows for the table" {
  var desk = hale_desk((80, 14))
  expect desk.press(home).contains("4 1921 Deed")
}

test "a death is typed without receivers, and an inheritance then resolves the share" {
  var desk = open_desk()
  form = desk.press(add_keys(patent) + fill_keys(death("Ann")) + "\r")
  expect not form.contains("Receivers") and form.contains("Never passed on: Ann has died")
  expect desk.press("\r").contains("with 1/2 unresolved: Estate of Ann 1/2")
  screen = desk.press(add_keys(will("Ann", "Cy 2/3, Di")))
  expect screen.contains("Total 1: Bob 1/2, Cy 1/3, Di 1/6") and not screen.contains("1 flag")
}

test "a table that names no parcel yet still takes every key" {
  var desk = open_desk()
  expect desk.press(add_keys(death("Ann")) + "{right}pmtv").contains("Ann died.")
  expect desk.press("qf").contains("no document gives Ann anything")
  expect desk.press("\rsp").contains("No document names a parcel yet.")
}

test "a file that's been damaged since it was opened is neither loaded nor overwritten" {
  var desk = hale_desk()
  Fs.files["farm.json"] = copy "oops".bytes
  expect desk.press("r").contains("Not reloaded") and desk.press("dy").contains("Not deleted")
  expect desk.app.row_count() == 14 and Fs.files["farm.json"] == "oops"
}

test "a file that's been removed since it was opened doesn't take the table with it" {
  var desk = hale_desk()
  _ = desk.press("dy")
  rows = saved_rows()
  _ = Fs.files.swap_remove("farm.json")
  expect desk.press("dy").contains("Press r")

  screen = desk.press("r")
  expect desk.app.row_count() == 13 and saved_rows() == rows
  expect screen.contains("The file was gone")
  _ = desk.press("u")
  expect saved_rows().size == 14

  _ = Fs.files.swap_remove("farm.json")
  expect desk.press("U").contains("Not put back") and desk.press("rU").contains("Put back deleting")
  expect saved_rows() == rows
}

test "wherever putting a removed file back fails, the rows are kept and r tries again" {
  var desk = hale_desk()
  rows = saved_rows()
  _ = Fs.files.swap_remove("farm.json")
  Fs.failing_changes = [each(0..8)]
  screen = desk.press("r")
  Fs.failing_changes = []
  expect desk.app.row_count() == 14 and (screen.contains("don't quit") or saved_rows() == rows)

  _ = desk.press("r")
  expect desk.app.row_count() == 14 and saved_rows() == rows
}

test "r doesn't create the file of a new table" {
  var desk = open_desk()
  expect desk.press("r").contains("no file to read yet") and not Fs.files.has("farm.json")
}

test "wherever a save fails, the table is what the file holds, or else says to read it again" {
  var desk = open_desk()
  _ = desk.press(
    add_keys(patent)
      + add_keys(deed("Ann", "Cy", "1900", share: "1/2"))
      + add_keys(deed("Ann", "Di", "1900", share: "1/2"))
  )
  _ = desk.press("dyu")
  before = copy desk.app.casebook.entries
  keys = each(
    "dy",
    "[",
    "u",
    "U",
    add_keys(deed("Bob", "Ed", "1910", share: "1/2")),
    "e{erase}1901{save}",
    rename_keys("Ann", "Nan"),
  )
  Fs.failing_changes = [each(0..8)]
  screen = desk.press(keys)
  Fs.failing_changes = []

  in_file = saved_entries()
  if screen.contains("The file may have this change") {
    expect desk.app.casebook.entries == before and in_file != before
    _ = desk.press(escape)
    expect desk.press("r").contains("Read the file again")
  } else {
    expect (in_file == before) == screen.contains("Not ")
  }

  expect desk.app.casebook.entries == in_file
}

test "a share is traced as it stood after the selected row" {
  var desk = hale_desk()
  expect desk.press("{home}t").contains("After #1, Elias Hale holds the whole.")
}

test "a row shows each of its flags" {
  var desk = open_desk((120, 40))
  _ = desk.press(add_keys(Entry { ..root("Ann", share: "1/2"), rights: :surface }))
  screen = desk.press("v")
  expect screen.contains(
    "! North surface. No root of title: no root accounts for 1/2 of the whole."
  )
  expect screen.contains("! North minerals. No root of title: no root accounts for the whole.")
}

test "a death under a misspelled name is flagged and cited until it's mended" {
  var desk = open_desk((120, 30))
  screen = desk.press(
    add_keys(root("T. J. Mercer"))
      + add_keys(Entry { ..death("T.J. Mercer", "1950"), reference: "Obituary" })
  )
  expect screen.contains("1 flag ") and screen.contains("!2 1950 Death")
  expect screen.contains("Total 1: T. J. Mercer 1")
  expect desk.press("f").contains(
    "#2 Death, 1950, Obituary Break in the chain: no document gives T.J. Mercer anything. Check the spelling."
  )

  heading = "Deaths of people to whom no document gives anything"
  for keys in ["\rs", "mm"] {
    list = desk.press(keys)
    expect list.contains("Owners who must sign [ ] T. J. Mercer") and not list.contains("Claimants")
    expect list.contains(
      "{heading} [!] T.J. Mercer: check the spelling in #2 Death, 1950, Obituary"
    )
  }

  _ = desk.press("qe{down.repeat(3)}{erase}T. J. Mercer{save}")
  flags = desk.press("f")
  expect flags.contains("1 flag ") and not flags.contains("Break in the chain")
  expect flags.contains(
    "Never passed on: T. J. Mercer has died, and no document passes on the whole."
  )
  expect not desk.press("qs").contains(heading)
}

test "a death is flagged and cited even if it's the only row" {
  var desk = open_desk()
  screen = desk.press(add_keys(death("Zed")))
  expect screen.contains("1 flag ") and screen.contains("Zed died. ! Break in the chain")
  expect desk.press("f").contains("no document gives Zed anything")
  expect desk.press("\r").contains("!1 1900 Death") and desk.app.screen is :table
  expect desk.press("s").contains("Zed: check the spelling in #1 Death")
}

test "the form refuses receivers that are joined by and" {
  var desk = open_desk()
  screen = desk.press(add_keys(root(each("Ann, Bob and Cy", "Ann AND Bob", "Ann, Bob, and Cy"))))
  expect screen.contains("Not saved") and not Fs.files.has("farm.json")
  expect screen.contains("Put commas between receivers, and write & in a firm's name.")
  expect desk.session.focused_name() == "receivers"
}

test "commas part receivers, and & doesn't" {
  (receivers, shares) = each(
    ("Ann, Bob, Cy", "Ann 1/3, Bob 1/3, Cy 1/3"),
    ("Sandy Anderson, Farmers Bank & Trust", "Sandy Anderson 1/2, Farmers Bank & Trust 1/2"),
  )
  var desk = open_desk()
  expect desk.press(add_keys(root(receivers))).contains("Total 1: {shares}")
}

test "a saved name with and in it still opens, and can be used in the form" {
  var desk = desk_with([root("Farmers Bank and Trust")])
  expect desk.press("").contains("Total 1: Farmers Bank and Trust 1")
  screen = desk.press(add_keys(deed("Farmers Bank and Trust", "Ann", "1920")))
  expect screen.contains("Total 1: Ann 1") and saved_rows().size == 2
}

test "the form refuses a deed that's entered twice, but not another under its reference" {
  var desk = open_desk()
  sale = deed("Ann", "Bob", "1920", "Book 4 p. 9", rights: :minerals, share: "1/2")
  _ = desk.press(add_keys(root("Ann")) + add_keys(sale))
  refusal = desk.press(fill_keys(Entry { ..sale, reference: "book 4  p. 9" }) + "\rAgain{save}")
  expect refusal.contains("Not saved") and refusal.contains("a repeat of #2")
  expect saved_rows().size == 2

  _ = desk.press(escape)
  screen = desk.press(add_keys(Entry { ..sale, rights: :surface }))
  expect screen.contains("North surface. Total 1: Ann 1/2, Bob 1/2")
  expect desk.press("m").contains("North minerals. Total 1: Ann 1/2, Bob 1/2")

  _ = desk.press("{up}e{down.repeat(9)}Checked{save}")
  expect saved_entries().map(entry => entry.note) == ["", "Checked", ""]
}

test "a file that has a deed twice opens with the shares that it had, and either can be deleted" {
  sale = deed("Ann", "Bob", rights: :minerals, share: "1/2")
  var desk = desk_with([root("Ann"), sale, sale])
  expect desk.press("m").contains("North minerals. Total 1: Ann 1/4, Bob 3/4")
  expect desk.press("dy").contains("Ann 1/2, Bob 1/2")
  expect desk.press("u").contains("Ann 1/4, Bob 3/4")
}

test "u says what it took back, and U puts it back until there's a new change" {
  var desk = open_desk()
  _ = desk.press(add_keys(root("Ann")) + add_keys(deed("Ann", "Bob", "1920", "Book 4 p. 9")))
  expect desk.press("u").contains("Took back adding #2 Deed, 1920, Book 4 p. 9.")
  expect saved_rows() == ["1900 Ann"]

  screen = desk.press("U")
  expect screen.contains("Put back adding #2 Deed, 1920, Book 4 p. 9.")
  expect screen.contains("Total 1: Bob 1") and saved_rows() == ["1900 Ann", "1920 Bob"]
  expect desk.press("U").contains("There's nothing to put back.")
  expect desk.press("u" + add_keys(deed("Ann", "Cy", "1920", "Book 4 p. 9")) + "U")
    .contains("There's nothing to put back.")
  expect saved_rows() == ["1900 Ann", "1920 Cy"]
  expect desk.press("?").contains("u U undo, or put back")
}

test "a change that isn't saved doesn't forget what could be put back" {
  var desk = open_desk()
  _ = desk.press(add_keys(root("Ann")) + add_keys(deed("Ann", "Bob", "1920", "Book 4 p. 9")) + "u")
  Fs.free_bytes = 0
  keys = each(
    "U",
    "dy",
    "u",
    add_keys(deed("Ann", "Cy", "1920", "Book 4 p. 9")),
    rename_keys("Ann", "Nan"),
  )
  expect desk.press(keys).contains("Not ")
  Fs.free_bytes = 1_000_000
  _ = desk.press(escape)
  expect desk.press("U").contains("Put back") and saved_rows() == ["1900 Ann", "1920 Bob"]
}

type Step =
  | add(Year)
  | redate(Year)
  | rename
  | delete
  | move_up
  | move_down
  | go_up
  | undo
  | redo
  | reload

type Year = Int where 1900 <= it <= 1902
type Steps = List<Step> where it.size <= 16

// The rows after a change, and what u and U should call that change.
data Stage { rows: List<Entry>, change: Text }

fn Desk.cite_selected(self) -> Text {
  selected = @app.casebook.entries.get(@app.row) else return ""
  "#{@app.row + 1} {selected.kind.title}, {selected.date}, {selected.reference}"
}

// Returns what to call the change that it made, if it made one.
fn Desk.try_change(edit self, step: Step, reference: Str) -> Text? {
  (rows, was_selected) = (copy @app.casebook.entries, @cite_selected())
  if rows.is_empty() and step is not :add(_) { return none }
  (keys, verb) = match step {
    :add(year) => (add_keys(deed("Ann", "Bob", "{year}", reference)), "adding")
    :redate(year) => ("e{erase}{year}\r\r{erase}{reference}{save}", "editing")
    :rename => {
      name = rows[@app.row].giver
      _ = @press(rename_keys(name, reference))
      return "renaming {name} to {reference}."
    }
    :delete => ("dy", "deleting")
    :move_up => ("[", "moving")
    :move_down => ("]", "moving")
    else => (up, "")
  }

  _ = @press(keys)
  if @app.casebook.entries == rows { return none }
  "{verb} {if step is :delete { was_selected } else { @cite_selected() }}."
}

test "u and U walk back and forth through every change, and name each" (steps: Steps) {
  var desk = desk_with([root("Ann"), deed("Ann", "Cy", "1900-03"), death("Cy")])
  var stages: List<Stage> = [Stage { rows: desk.app.casebook.entries, change: "" }], at = 0

  // However it went, it ends by undoing all that it can, and putting all of that back.
  ending = List.filled(steps.size, Step.undo) + List.filled(steps.size, Step.redo)
  for number, step in steps + ending {
    match step {
      :undo if at == 0 => expect desk.press("u").contains("nothing to undo")
      :undo => {
        expect desk.press("u").contains("Took back {stages[at].change}")
        at -= 1
      }
      :redo if at == stages.size - 1 => expect desk.press("U").contains("nothing to put back")
      :redo => {
        at += 1
        expect desk.press("U").contains("Put back {stages[at].change}")
      }
      :reload => {
        _ = desk.press("r")
        (stages, at) = ([stages[at]], 0)
      }
      else => if desk.try_change(step, "Page {number}") is some(change) {
        stages = stages[..at + 1] + [Stage { rows: desk.app.casebook.entries, change }]
        at += 1
      }
    }

    expect desk.app.casebook.entries == stages[at].rows
    expect saved_entries() == stages[at].rows
  }
}

fn tracts(count: Size, name: Str = "Tract") -> Text {
  List.filled_by(count, at => "{name} {at + 1}").join(", ")
}

test "the reason for a flag with 80 parcels is on the screen" {
  parcels = tracts(80)
  var desk =
    desk_with([root("Ann", parcels: parcels), deed("Zed", "Bob", "1920", parcels: parcels)])
  expect desk.press("f").contains("no earlier document gives Zed a share")

  // The row's own page scrolls, and has the parcels that didn't fit.
  _ = desk.press("\rv")
  expect desk.press(end).contains("Tract 80 surface and minerals. Break in the chain")
}

type ParcelCount = Int where 1 <= it <= 120
type WordCount = Int where 1 <= it <= 30

test "a chosen flag's document and reason are on the screen, whatever its parcels" (
  counts: [ParcelCount; 3],
  words: WordCount,
) {
  name = "Lot ".repeat(words)
  var entries: List<Entry> = [root("Ann", parcels: tracts(counts.max() else 0, name))]
  for at, count in counts {
    entries.push(deed("Zed{at}", "Bob", parcels: tracts(count, name)))
  }

  var desk = desk_with(entries, each((80, 24), (40, 12)))
  for (keys, at) in [("f", 0), (down, 1), (down, 2), (up, 1), (home, 0), (end, 2)] {
    screen = desk.press(keys)
    expect screen.contains("#{at + 2} Deed, 1900, Book 1")
    expect screen.contains("no earlier document gives Zed{at} a share. Nothing passes.")
  }
}

test "the preview and the row's page say how much each signer gives" {
  var desk = open_desk()
  _ = desk.press(add_keys(root("Ann 1/2, Bob 1/4, Cy")))
  sale = deed("Ann, Tom (SPOUSE), bob", "Oil Co", "1950", rights: :minerals, share: "1/2")
  preview = desk.press(fill_keys(of_whole(sale)))
  expect preview.contains("New to the table: Tom, Oil Co")
  expect desk.press(save).contains("1950 Deed Ann, Tom, Bob → Oil Co")

  // The page says so even when the table shows another right.
  for screen in [preview, desk.press("mv")] {
    expect screen.contains(
      "Ann, Tom (spouse), Bob give 1/2 of the whole of the minerals in North to Oil Co."
    )
    expect screen.contains(
      "North minerals: Ann gives 1/3, Tom gives nothing, Bob gives 1/6; Oil Co gets 1/2"
    )
    expect not screen.contains("North surface:")
  }
}

test "the row's page says who didn't sign a deed of the whole" {
  var desk = open_desk()
  screen = desk.press(
    add_keys(root("Ann, Bob, Cy, Dee")) + add_keys(of_whole(deed("Ann, Bob, Cy", "Eve", "1950")))
  )
  expect screen.contains("1 flag ") and screen.contains("Total 1: Dee 1/4, Eve 3/4")
  expect desk.press("v")
    .contains("North minerals, signatures lacking: Dee held 1/4 and didn't sign")
  expect desk.press("qs")
    .contains("[ ] Eve North surface: 3/4 North minerals: 3/4 North surface: a claim under #2")
}

test "the table shows the signers as far as they fit, and the row's page has them all" {
  heirs = tracts(40, "Heir")
  var desk = desk_with([root(heirs), deed(heirs, "Eve")])
  expect desk.press("").contains("Deed Heir 1, Heir 2, Heir 3, Heir 4…")
  page = desk.press("v")
  expect page.contains("Heir 39, Heir 40 give all")
    and page.contains("Heir 40 gives 1/40; Eve gets 1")
}

test "the form explains several signers, and finishes each one's name" {
  var desk = hale_desk()
  expect desk.press("a2020\r\rBook 9\r")
    .contains("Signers, with commas between. In Ann, Tom (spouse), Tom may own nothing.")
  expect desk.press("ben\x0e (spouse), no").contains("Known: Nora Diaz")
  expect desk.press("\x0e\rZoë\rall\r\rall").contains("Ben Hale (spouse), Nora Diaz give all")
}

test "the form refuses signers who can't be what the examiner meant" {
  (signers, reason) = each(
    ("Ann, ann", "ann is named twice."),
    ("Ann, Ann (spouse)", "Ann is named twice."),
    ("Ann 1/2, Bob", "a portion goes after a receiver"),
    ("Ann, Bob and Cy", "Put commas between signers, and write & in a firm's name."),
    ("John Hale, Jr.", "Leave out the comma before Jr."),
    ("Ann (spouse), Bob (spouse)", "At least one signer has to be without (spouse)."),
    ("", "Name who signed it."),
  )
  var desk = open_desk()
  screen = desk.press(add_keys(root("Ann, Bob")) + add_keys(deed(signers, "Eve", "1950")))
  expect screen.contains("Not saved") and screen.contains(reason)
  expect desk.session.focused_name() == "giver" and saved_rows().size == 1
}

test "the form refuses several givers of a root, a death or an inheritance" {
  var desk = open_desk()
  screen = desk.press(add_keys(Entry {
    ..deed("Ann, Bob", "Cy"),
    kind: each(Kind.root, Kind.death, Kind.inheritance),
  }))

  expect screen.contains("Name one person, with no comma.") and not Fs.files.has("farm.json")
}

test "a file from before the mark of a spouse opens as it did" {
  var desk = desk_with([root("Mary (spouse)"), deed("Mary (spouse)", "Amos")])
  expect desk.press("").contains("Total 1: Amos 1")
  expect desk.press("f").contains("Nothing is flagged")
}

test "the panel under the table has room for a short deed's flag, and for who didn't sign" {
  var desk = open_desk()
  screen = desk.press(
    add_keys(root("Ann, Bob, Cy, Dee")) + add_keys(of_whole(deed("Ann, Bob, Cy", "Eve", "1950")))
  )
  expect screen.contains("gives the whole, but its signers held only 3/4. Only that passes.")
  expect screen.contains("North surface, signatures lacking: Dee held 1/4 and didn't sign")
  expect desk.press("m").contains("North minerals, signatures lacking: Dee")
}

test "the preview scrolls to what each signer gives, when flags fill it" {
  var desk = open_desk()
  screen =
    desk.press(add_keys(root("Ann, Bob")) + fill_keys(deed("Ann, Xi, Yu, Zed", "Eve", "1950")))
  expect screen.contains("no earlier document gives Xi a share")
    and not screen.contains("Ann gives")
  expect desk.press(page_down).contains("North surface: Ann gives 1/2, Xi gives nothing")
}

test "a rename mends the chain of someone who married" {
  var desk = desk_with([root("Amos Hale, Ruth Hale"), deed("Ruth Boyd", "Eve", "1930")], roomy)
  before = desk.press("s")
  expect before.contains("1 flag ") and before.contains("[ ] Amos Hale")
  expect before.contains("[ ] Ruth Hale") and before.contains("[ ] Eve North surface: a claim")

  form = desk.press("q{right}n")
  expect form.contains("› Name Ruth Hale") and form.contains("1 row has that Name.")
  (keys, name) = each(("\rRuth Boyd", "Ruth Boyd"), ("{erase}Ruth Boyd\rRuth Hale", "Ruth Hale"))
  expect desk.press("{keys}{save}f").contains("Nothing is flagged")
  expect desk.press("qs").contains(
    "Owners who must sign [ ] Amos Hale North surface: 1/2 North minerals: 1/2 "
      + "[ ] Eve North surface: 1/2 North minerals: 1/2 What the owners can convey"
  )

  page = desk.press("q{right.repeat(3)}t")
  expect page.contains("Eve holds 1/2 of the whole. #1 Root of title")
  expect page.contains("The State → {name}: 1/2") and page.contains("{name} → Eve: 1/2")
}

test "one u takes a whole rename back, and one U puts it back" {
  var desk = desk_with(
    [
      root("Amos Hale, Ruth Hale"),
      deed("ruth  Hale ", "Max", "1920", share: "1/2"),
      deed("Ruth Boyd", "Eve", "1930"),
    ],
    roomy,
  )
  typed = saved_entries()
  expect desk.press("n{erase}Ruth Hal").contains("0 rows have that Name.")
  expect desk.press("e").contains("2 rows have that Name.")
  shares = "Total 1: Amos Hale 1/2, Max 1/4, Eve 1/4"
  expect desk.press("\rRuth Boyd{save}").contains(shares) and desk.app.casebook.findings.is_empty()
  renamed = saved_entries()

  screen = desk.press("u")
  expect screen.contains("Took back renaming Ruth Hale to Ruth Boyd.")
  expect screen.contains("1 flag ") and saved_entries() == typed
  expect desk.press("U").contains("Put back renaming Ruth Hale to Ruth Boyd.")
  expect saved_entries() == renamed

  var again = open_desk()
  expect again.press("").contains(shares) and again.app.casebook.findings.is_empty()
}

test "a rename changes only whole names, and no other field" {
  row = Entry {
    ..root("Ann 1/2, Ann Hale 1/4, Joann"),
    parcels: "Ann",
    reference: "Book Ann",
    note: "Ann is the eldest",
  }

  var desk = desk_with([row])
  expect desk.press(rename_keys("ann", "Nan")).contains("Total 1: Nan 1/2, Ann Hale 1/4, Joann 1/4")
  expect saved_entries() == [Entry { ..row, receivers: "Nan 1/2, Ann Hale 1/4, Joann" }]
}

test "a renamed signer keeps the mark of a spouse" {
  var desk = desk_with([root("Ann, Bob, Cy"), deed("Ann, Tom (spouse), Bob", "Eve", "1950")], roomy)
  expect desk.press(rename_keys("Tom", "Thomas Ode")).contains("Total 1: Cy 1/3, Eve 2/3")
  expect saved_entries()[1].giver == "Ann, Thomas Ode (spouse), Bob"
  expect desk.app.casebook.findings.is_empty()
}

test "a rename mends a death under a misspelled name" {
  var desk = desk_with([root("T. J. Mercer"), death("T.J. Mercer", "1940")], roomy)
  expect desk.press("f").contains("Break in the chain")
  expect desk.press("qs").contains("check the spelling")
  screen = desk.press("q" + rename_keys("T.J. Mercer", "T. J. Mercer"))
  expect screen.contains("Total 1, with 1 unresolved: Estate of T. J. Mercer 1")
  expect desk.app.casebook.findings.map(finding => finding.text)
    == ["Never passed on: T. J. Mercer has died, and no document passes on the whole."]
  expect not desk.press("s").contains("check the spelling")
}

test "a rename may change just the case" {
  var desk = desk_with([root("ruth hale"), deed("RUTH HALE", "Eve", "1930", share: "1/2")], roomy)
  screen = desk.press(left + rename_keys("ruth hale", "Ruth Hale"))
  expect screen.contains("Total 1: Ruth Hale 1/2, Eve 1/2") and not screen.contains("ruth")
  expect saved_entries()[0].receivers == "Ruth Hale" and saved_entries()[1].giver == "Ruth Hale"
  expect desk.app.holder == :person("Ruth Hale")
}

test "a rename that's refused says why, and changes nothing" {
  (name, new_name, reason) = each(
    ("Zed", "Bob", "Name: No row has it as a giver or a receiver."),
    ("Ann", "", "New name: Name one person"),
    ("Ann", "Bob, Cy", "New name: Name one person"),
    ("Ann", "Bob and Cy", "New name: \"Bob and Cy\" may be two people."),
    ("Ann", "Bob 1/2", "New name: In \"Bob 1/2\", a portion"),
  )
  var desk = desk_with([root("Ann")], roomy)
  file = copy Fs.files["farm.json"]
  expect desk.press(rename_keys(name, new_name)).contains("Not renamed. {reason}")
  expect desk.session.focused_name() == if name == "Zed" { "old_name" } else { "new_name" }
  expect not desk.press("x").contains("Not renamed")
  expect desk.press(escape).contains("Total 1: Ann 1") and Fs.files["farm.json"] == file
  expect desk.press("u").contains("nothing to undo")
}

test "Name starts empty if no person is chosen" {
  var desk = desk_with([root("Ann")], roomy)
  _ = desk.press(each(left, add_keys(death("Zed", "1950")) + "{up}dy") + "n")
  expect desk.app.screen is :rename(form) and form.name == ""
}

test "the renamed person stays chosen, by the spelling that the table shows" {
  var desk = desk_with([root("Ann, Bob"), deed("Bob", "Cy, Di", "1930", share: "1/2")], roomy)
  _ = desk.press("{right.repeat(3)}n\rANN\r")
  expect saved_entries()[1].receivers == "Cy, ANN" and desk.app.holder == :person("Ann")
}

test "the help gives n, which still keeps a row that was to be deleted" {
  var desk = desk_with([root("Ann")], roomy)
  _ = desk.press("dn")
  expect desk.app.screen is :table
  expect desk.press("?").contains("n rename a person in every row")
}

test "Ctrl-N finishes a known name in either field of a rename" {
  var desk = hale_desk()
  expect desk.press("n{erase}har").contains("Known: Harold Boyd")
  expect desk.press("\x0e").contains("› Name Harold Boyd")
  screen = desk.press("{each("\r", "\t", down)}ju\x0e")
  expect screen.contains("› New name June Boyd") and screen.contains("1 row has that Name.")
  expect desk.press("{up}{erase}ru\x0e").contains("3 rows have that Name.")
  _ = desk.press("{erase}h\x0e{save}")
  expect saved_entries()[10].giver == "June Boyd"
}

test "correcting a deed's date to that of the next one leaves it first" {
  var desk = desk_with(
    [
      root("Ann"),
      deed("Ann", "Bob", "1925", share: "1/2"),
      deed("Ann", "Cy", "1926", share: "1/2"),
    ],
    roomy,
  )
  shares = "Total 1: Ann 1/4, Bob 1/2, Cy 1/4"
  expect not desk.press("{up}e{erase}1926").contains(how_to_move)
  _ = desk.press(save)
  expect desk.app.row == 1 and desk.press(end).contains(shares)

  var again = open_desk()
  expect again.press("").contains(shares)
}

test "shortening the date of the first of two sales leaves the second one flagged" {
  var desk = desk_with(
    [root("Ann"), deed("Ann", "Bob", "1926-03-02"), deed("Ann", "Cy", "1926-03-09")],
    roomy,
  )
  expect desk.press("{up}e{erase}1926-03{save}{end}").contains("Total 1: Bob 1")
  expect desk.press("f").contains("#3 Deed, 1926-03-09, Book 1 Sold twice")
}

test "a deed whose date is corrected passes only the rows that it has to" {
  var desk = desk_with(
    [
      root("Ann"),
      deed("Ann", "Bob", "1920", share: "1/2"),
      deed("Ann", "Cy", "1925", share: "1/2"),
      deed("Ann", "Dee", "1930", share: "1/2"),
    ],
    roomy,
  )
  expect not desk.press("{up}{up}e{erase}1930").contains(how_to_move)
  _ = desk.press(save)
  expect saved_rows() == ["1900 Ann", "1925 Cy", "1930 Bob", "1930 Dee"]
  expect desk.press(end).contains("Total 1: Ann 1/8, Cy 1/2, Bob 1/4, Dee 1/8")
}

test "the form refuses a receiver with the mark of a spouse" {
  var desk = desk_with([root("Bob")], roomy)
  receivers = each("Ann, Tom (spouse)", "Ann, Tom (Spouse) 1/3", "Ann, Tom, (spouse)")
  screen = desk.press(add_keys(deed("Bob", receivers, "1920")))
  expect screen.contains("Not saved") and screen.contains("The mark (spouse) is only for signers.")
  expect desk.session.focused_name() == "receivers" and saved_rows().size == 1

  _ = desk.press("{erase}Ann, Tom{save}")
  expect desk.press(add_keys(deed("Ann, Tom (spouse)", "Eve", "1950"))).contains("Total 1: Eve 1")
}

fn marked_receiver_desk() -> Desk {
  desk_with(
    [
      root("Bob"),
      deed("Bob", "Ann, Tom (spouse)", "1920"),
      deed("Ann, Tom (spouse)", "Eve", "1950"),
    ],
    roomy,
  )
}

test "a file with a marked receiver opens as it did, and a rename mends it" {
  var desk = marked_receiver_desk()
  expect desk.press("").contains("Total 1: Tom (spouse) 1/2, Eve 1/2")
  typed = saved_entries()
  refusal = desk.press(rename_keys("Eve", "Eve (spouse)"))
  expect refusal.contains("Not renamed. New name: The mark (spouse) is only for signers.")
  expect saved_entries() == typed

  _ = desk.press(escape)
  expect desk.press(rename_keys("Tom (spouse)", "Tom")).contains("Total 1: Eve 1")
}

test "Ctrl-N offers a name with the mark only where it's accepted" {
  (keys, known) = each(
    ("a1960\r\rBook 4\rTo", "Tom, Tom (spouse)"),
    ("a1960\r\rBook 4\rEve\rAnn, To", "Tom"),
    ("n{erase}To", "Tom, Tom (spouse)"),
    ("n\rTo", "Tom"),
  )
  var desk = marked_receiver_desk()
  screen = desk.press(keys)
  expect screen.contains("Known: {known} ")
}

const how_to_move = "Once it's saved, [ and ] move a row."

fn two_parcel_desk() -> Desk { desk_with([root("Ann"), root("Zed", parcels: "Creek")]) }

test "the form warns that a stranger's deed puts a new one ahead of another, and still saves it" {
  var desk = two_parcel_desk()
  for keys in [
    fill_keys(deed("Zed", "Max", "1938-05", "Book 6", "Creek")),
    fill_keys(deed("Ann", "Bob", "1938", "Book 7", share: "1/2")),
  ] {
    expect not desk.press(keys).contains(how_to_move)
    _ = desk.press(save)
  }

  form = desk.press(fill_keys(deed("Ann", "Cy", "1938-03", "Book 8", share: "1/2")))
  expect form.contains(
    "{how_to_move} ! Though their dates leave the order open, it goes ahead of Book 7 (#5)."
  )
  expect desk.press("{save}{end}").contains("Total 1: Ann 1/4, Cy 1/2, Bob 1/4")
  expect desk.press("[[{end}").contains("Total 1: Ann 1/4, Bob 1/2, Cy 1/4")
}

test "without the stranger's deed, the new one goes last with no warning" {
  var desk = two_parcel_desk()
  _ = desk.press(add_keys(deed("Ann", "Bob", "1938", "Book 7", share: "1/2")))
  expect not desk.press(fill_keys(deed("Ann", "Cy", "1938-03", "Book 8", share: "1/2")))
    .contains(how_to_move)
  expect desk.press(save).contains("Total 1: Ann 1/4, Bob 1/2, Cy 1/4")
}

test "the warning about the order is in view, whatever else the preview has" {
  var entries: List<Entry> = [
    root("Ann, Bob", parcels: "North, {tracts(40)}"),
    deed("Bob", "Max", "1938-05"),
  ]
  for page in 1..=each(1, 200) { entries.push(deed("Bob", "Max", "1938", "Book 7 p. {page}")) }

  // The preview has been scrolled down by the time that a month is pasted into the date.
  var desk = desk_with(entries)
  _ = desk.press(fill_keys(deed("Ann, Xi, Yu, Zed", "Eve", "1938", "Book 8", tracts(40))))
  _ = desk.press(page_down.repeat(2))
  Fs.free_bytes = 0
  for keys in ["{up.repeat(8)}{end}\x1b[200~-03\x1b[201~", save] {
    screen = desk.press(keys)
    expect screen.contains(how_to_move) and screen.contains("goes ahead of Book 7 p. 1 (#4)")
  }
}

test "the form refuses an ending with spaces between its initials" {
  (giver, receivers, field, ending) = each(
    ("Ann", "First Bank, N. A.", "receivers", "N. A."),
    ("Ann", "Acme, L. L. C.", "receivers", "L. L. C."),
    ("Ann", "John Hale, M. D.", "receivers", "M. D."),
    ("Ann, M. D.", "Bob", "giver", "M. D."),
  )
  var desk = desk_with([root("Ann")], roomy)
  screen = desk.press(add_keys(deed(giver, receivers, "1920")))
  expect screen.contains("Not saved") and screen.contains("Leave out the comma before {ending}")
  expect desk.session.focused_name() == field and saved_rows().size == 1
}

test "the form accepts a name that only includes such initials" {
  (receivers, shares) =
    each(("First Bank N. A.", "First Bank N. A. 1"), ("Bob, M. D. Hale", "Bob 1/2, M. D. Hale 1/2"))
  var desk = desk_with([root("Ann")], roomy)
  expect desk.press(add_keys(deed("Ann", receivers, "1920"))).contains("Total 1: {shares}")
}

test "a file with a spaced ending opens as it did, and editing the row mends it" {
  var desk = desk_with([root("First Bank, N. A.")], roomy)
  expect desk.press("").contains("Total 1: First Bank 1/2, N. A. 1/2")
  expect desk.press("e{save}").contains("Leave out the comma before N. A.")
  expect desk.press("{erase}First Bank N. A.{save}").contains("Total 1: First Bank N. A. 1")
}

test "a row with several faults is refused for one at a time, in a fixed order" {
  var desk = desk_with([root("Ann")], roomy)
  _ = desk.press(fill_keys(deed("Ann", "Bob and Cy, N. A., Tom (spouse)", "May", reference: "")))
  for (mend, field, reason) in [
    ("", "receivers", "The mark (spouse) is only for signers."),
    ("Bob and Cy, N. A.", "date", "Write the date as"),
    ("1920", "reference", "Name the document"),
    ("Book 4", "receivers", "\"Bob and Cy\" may be two people."),
    ("Bob, Cy, N. A.", "receivers", "Leave out the comma before N. A."),
  ] {
    screen = desk.press(if mend == "" { save } else { "{erase}{mend}{save}" })
    expect screen.contains(reason) and desk.session.focused_name() == field
  }

  expect saved_rows().size == 1
}

test "a repeat is refused as that, and not for a spaced ending that it has too" {
  sale = deed("Ann", "First Bank, N. A.", "1920", share: "1/2")
  var desk = desk_with([root("Ann"), sale], roomy)
  screen = desk.press(add_keys(sale))
  expect screen.contains("a repeat of #2") and not screen.contains("Leave out the comma")
  expect desk.session.focused_name() == "reference"
}

test "a rename refuses a slip in its own words" {
  (new_name, reason) = each(
    ("N. A.", "Leave out the comma before N. A."),
    ("Bob and Cy", "\"Bob and Cy\" may be two people. Name one, and write & in a firm's name."),
  )
  var desk = desk_with([root("Ann")], roomy)
  _ = desk.press(rename_keys("Ann", new_name))
  expect desk.app.screen is :rename(form) and form.error == "Not renamed. New name: {reason}"
}

test "a rename to the same name is still a change" {
  var desk = desk_with([root("Ann")], roomy)
  _ = desk.press(rename_keys("Ann", "Ann"))
  expect desk.press("u").contains("Took back renaming Ann to Ann.")
}

test "a date in the future is accepted, and its row takes effect last" {
  var desk = desk_with([root("Ann")], roomy)
  _ = desk.press(
    add_keys(deed("Ann", "Bob", "2950"))
      + add_keys(deed("Ann", "Cy", "1960", "Book 7", share: "1/2"))
  )
  expect saved_rows() == ["1900 Ann", "1960 Cy", "2950 Bob"]
  expect desk.press("s").contains(
    "Owners who must sign [ ] Bob North surface: 1/2 North minerals: 1/2 "
      + "[ ] Cy North surface: 1/2 North minerals: 1/2 What the owners can convey"
  )
}

test "p and P go around the parcels, and keep the right that m chose" {
  var desk = desk_with([root("Ann", parcels: "North, South, East")])
  for (keys, tract) in [
    ("", "North surface"),
    ("m", "North minerals"),
    ("P", "East minerals"),
    ("P", "South minerals"),
    ("p", "East minerals"),
  ] {
    expect desk.press(keys).starts_with("Who Owns the Farm {tract}")
  }
}

test "PgUp and PgDn move by ten rows, and stop at the first" {
  var desk = desk_with([root("Ann")] + List.filled(24, deed("Ann", "Ann")))
  for (keys, number) in [("", 25), (page_up, 15), (page_up, 5), (page_up, 1), (page_down, 11)] {
    expect desk.press(keys).contains("#{number} ") and desk.app.row == number - 1
  }
}
