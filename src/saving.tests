// The table and its file agree, or the program says that they may not.
import system { FakeDisk }
import ./desk {
  add_keys, erase, escape, fill_keys, hale_desk, open_desk, patent, rename_keys, save,
  saved_entries, saved_rows,
}
import ./helpers { deed }

with Fs, Disk, FileInfo, FileControl = FakeDisk.new()

// Saves that succeed or fail

test "whatever keys are pressed, the table is what the file holds" (choices: List<u8>) {
  var desk = hale_desk()
  for choice in choices.first_items(60) {
    events = desk.session.active_events()
    desk.session.send_event(events[choice % events.size])
    _ = desk.press("")
    expect desk.app.casebook.entries == saved_entries()
  }
}

test "a row that can't be saved stays in the form" {
  var desk = open_desk()
  Fs.free_bytes = 0
  expect desk.press(fill_keys(patent) + "\r\r").contains("Not saved:") and desk.app.row_count() == 0
  Fs.free_bytes = 1_000_000
  expect desk.press(save).contains("Ann 1/2, Bob 1/2") and saved_rows().size == 1
}

test "wherever a save fails, the table is what the file holds, or else says to read it again" {
  var desk = open_desk()
  _ = desk.press(
    add_keys(patent)
      + add_keys(deed("Ann", "Cy", "1900", share: "1/2"))
      + add_keys(deed("Ann", "Di", "1900", share: "1/2"))
  )
  _ = desk.press("dyu")
  before = copy desk.app.casebook.entries
  keys = each(
    "dy",
    "[",
    "u",
    "U",
    add_keys(deed("Bob", "Ed", "1910", share: "1/2")),
    "e{erase}1901{save}",
    rename_keys("Ann", "Nan"),
  )
  Fs.failing_changes = [each(0..8)]
  screen = desk.press(keys)
  Fs.failing_changes = []

  in_file = saved_entries()
  if screen.contains("The file may have this change") {
    expect desk.app.casebook.entries == before and in_file != before
    _ = desk.press(escape)
    expect desk.press("r").contains("Read the file again")
  } else {
    expect (in_file == before) == screen.contains("Not ")
  }

  expect desk.app.casebook.entries == in_file
}

// Changes to the file from outside

test "two examiners don't overwrite each other's rows" {
  var first = open_desk()
  _ = first.press(add_keys(patent) + "dyu")
  var second = open_desk()
  _ = second.press(add_keys(deed("Ann", "Cy", "1900", share: "1/2")))

  for keys in ["u", "U", "dy", add_keys(deed("Bob", "Di", "1910", share: "1/2"))] {
    expect first.press(keys).contains("something else changed the file")
  }

  _ = first.press(escape)
  expect first.press(rename_keys("Ann", "Nan")).contains("Not renamed: something else changed")
  _ = first.press(escape)
  expect first.press("ru").contains("nothing to undo")
  expect first.press("U").contains("nothing to put back")
  _ = first.press(add_keys(deed("Bob", "Di", "1910", share: "1/2")))
  expect saved_rows() == ["1871 Ann, Bob", "1900 Cy", "1910 Di"]
}

test "a file that's been damaged since it was opened is neither loaded nor overwritten" {
  var desk = hale_desk()
  Fs.files["farm.json"] = copy "oops".bytes
  expect desk.press("r").contains("Not reloaded") and desk.press("dy").contains("Not deleted")
  expect desk.app.row_count() == 14 and Fs.files["farm.json"] == "oops"
}

test "a file that's been removed since it was opened doesn't take the table with it" {
  var desk = hale_desk()
  _ = desk.press("dy")
  rows = saved_rows()
  _ = Fs.files.swap_remove("farm.json")
  expect desk.press("dy").contains("Press r")

  screen = desk.press("r")
  expect desk.app.row_count() == 13 and saved_rows() == rows
  expect screen.contains("The file was gone")
  _ = desk.press("u")
  expect saved_rows().size == 14

  _ = Fs.files.swap_remove("farm.json")
  expect desk.press("U").contains("Not put back") and desk.press("rU").contains("Put back deleting")
  expect saved_rows() == rows
}

test "wherever putting a removed file back fails, the rows are kept and r tries again" {
  var desk = hale_desk()
  rows = saved_rows()
  _ = Fs.files.swap_remove("farm.json")
  Fs.failing_changes = [each(0..8)]
  screen = desk.press("r")
  Fs.failing_changes = []
  expect desk.app.row_count() == 14 and (screen.contains("don't quit") or saved_rows() == rows)

  _ = desk.press("r")
  expect desk.app.row_count() == 14 and saved_rows() == rows
}

test "r doesn't create the file of a new table" {
  var desk = open_desk()
  expect desk.press("r").contains("no file to read yet") and not Fs.files.has("farm.json")
}
