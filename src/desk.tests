// What the tests of the screens share: keys to press, and a Desk to press them at. The rows
// themselves come from helpers.tests.
import system { FakeDisk }
import extra/term_ui as ui
import ./app { App }
import ./case_file
import ./document { Kind }
import ./entry { Entry }
import ./helpers { hale_farm, root }
import ./view

with Fs, Disk, FileInfo, FileControl = FakeDisk.new()

pub const up = "\x1b[A"
pub const down = "\x1b[B"
pub const right = "\x1b[C"
pub const left = "\x1b[D"
pub const escape = "\x1b"
pub const save = "\x13"
pub const erase = "\x15"
pub const home = "\x1b[H"
pub const end = "\x1b[F"
pub const page_up = "\x1b[5~"
pub const page_down = "\x1b[6~"

// Opens the form and types a row. It stops in the field before Note, and doesn't save.
pub fn fill_keys(row: Entry) -> Text {
  // Which kind the form starts with depends on the table, so this goes back to the first.
  kind = left.repeat(Kind.all.size) + right.repeat(Int(row.kind))
  var fields: List<Text> = [row.date, kind, row.reference, row.giver]
  if row.kind is not :death {
    fields += [row.receivers, row.parcels, right.repeat(Int(row.rights)), row.share]
  }

  if row.kind is :deed | :inheritance { fields.push(right.repeat(Int(row.basis))) }
  "a" + fields.join("\r")
}

pub fn add_keys(row: Entry) -> Text { fill_keys(row) + save }

pub fn rename_keys(name: Str, new_name: Str) -> Text { "n{erase}{name}\r{new_name}{save}" }

// A root of title that's older than any other row in these tests.
pub const patent = Entry { ..root("Ann, Bob", "1871"), reference: "Patent 1" }

pub fn tracts(count: Size, name: Str = "Tract") -> Text {
  List.filled_by(count, at => "{name} {at + 1}").join(", ")
}

// A screen that shows a whole trace or list of signatures for a few rows.
pub const roomy: (Int, Int) = (100, 40)

// The program on a screen, with no terminal.
pub data Desk { app: App, session: ui.Session }

// The table is empty unless the file has been written.
pub fn open_desk(size: (Int, Int) = (80, 24)) -> Desk {
  app = App.open("farm.json") catch e { panic("{e.message}") }
  var desk = Desk { app, session: ui.Session.new(size) }
  _ = desk.press("")
  desk
}

pub fn hale_desk(size: (Int, Int) = (80, 24)) -> Desk {
  Fs.files["farm.json"] = copy hale_farm
  open_desk(size)
}

pub fn desk_with(entries: [Entry], size: (Int, Int) = (80, 24)) -> Desk {
  var file = case_file.open("farm.json").0
  file.save(entries)
  open_desk(size)
}

// Returns what's on the screen afterward, without borders, and with one space between words.
pub fn Desk.press(edit self, keys: Str) -> Text {
  @session.send_keys(keys, uses_alt: false)
  Desk { app, session } = edit self
  frame = session.render((edit provider) => with ui.View = edit provider { view.show(edit app) })
  frame.text().replace("│", " ").replace("┃", " ").words().list().join(" ")
}

pub fn saved_entries() -> List<Entry> {
  case_file.open("farm.json").1.entries catch e { panic("{e.message}") }
}

pub fn saved_rows() -> List<Text> {
  saved_entries().map(entry => "{entry.date} {entry.receivers}")
}
