// Renaming a person, from the keys to the file.
import system { FakeDisk }
import ./desk {
  add_keys, desk_with, down, erase, escape, hale_desk, left, rename_keys, right, roomy, save,
  saved_entries, up,
}
import ./entry { Entry }
import ./helpers { death, deed, root }

with Fs, Disk, FileInfo, FileControl = FakeDisk.new()

// What a rename changes

test "a rename mends the chain of someone who married" {
  var desk = desk_with([root("Amos Hale, Ruth Hale"), deed("Ruth Boyd", "Eve", "1930")], roomy)
  before = desk.press("s")
  expect before.contains("1 flag ") and before.contains("[ ] Amos Hale")
  expect before.contains("[ ] Ruth Hale") and before.contains("[ ] Eve North surface: a claim")

  form = desk.press("q{right}n")
  expect form.contains("› Name Ruth Hale") and form.contains("1 row has that Name.")
  (keys, name) = each(("\rRuth Boyd", "Ruth Boyd"), ("{erase}Ruth Boyd\rRuth Hale", "Ruth Hale"))
  expect desk.press("{keys}{save}f").contains("Nothing is flagged")
  expect desk.press("qs").contains(
    "Owners who must sign [ ] Amos Hale North surface: 1/2 North minerals: 1/2 "
      + "[ ] Eve North surface: 1/2 North minerals: 1/2 What the owners can convey"
  )

  page = desk.press("q{right.repeat(3)}t")
  expect page.contains("Eve holds 1/2 of the whole. #1 Root of title")
  expect page.contains("The State → {name}: 1/2") and page.contains("{name} → Eve: 1/2")
}

test "a rename mends a death under a misspelled name" {
  var desk = desk_with([root("T. J. Mercer"), death("T.J. Mercer", "1940")], roomy)
  expect desk.press("f").contains("Break in the chain")
  expect desk.press("qs").contains("check the spelling")
  screen = desk.press("q" + rename_keys("T.J. Mercer", "T. J. Mercer"))
  expect screen.contains("Total 1, with 1 unresolved: Estate of T. J. Mercer 1")
  expect desk.app.casebook.findings.map(finding => finding.text)
    == ["Never passed on: T. J. Mercer has died, and no document passes on the whole."]
  expect not desk.press("s").contains("check the spelling")
}

test "a rename changes only whole names, and no other field" {
  row = Entry {
    ..root("Ann 1/2, Ann Hale 1/4, Joann"),
    parcels: "Ann",
    reference: "Book Ann",
    note: "Ann is the eldest",
  }

  var desk = desk_with([row])
  expect desk.press(rename_keys("ann", "Nan")).contains("Total 1: Nan 1/2, Ann Hale 1/4, Joann 1/4")
  expect saved_entries() == [Entry { ..row, receivers: "Nan 1/2, Ann Hale 1/4, Joann" }]
}

test "a renamed signer keeps the mark of a spouse" {
  var desk = desk_with([root("Ann, Bob, Cy"), deed("Ann, Tom (spouse), Bob", "Eve", "1950")], roomy)
  expect desk.press(rename_keys("Tom", "Thomas Ode")).contains("Total 1: Cy 1/3, Eve 2/3")
  expect saved_entries()[1].giver == "Ann, Thomas Ode (spouse), Bob"
  expect desk.app.casebook.findings.is_empty()
}

test "a rename may change just the case" {
  var desk = desk_with([root("ruth hale"), deed("RUTH HALE", "Eve", "1930", share: "1/2")], roomy)
  screen = desk.press(left + rename_keys("ruth hale", "Ruth Hale"))
  expect screen.contains("Total 1: Ruth Hale 1/2, Eve 1/2") and not screen.contains("ruth")
  expect saved_entries()[0].receivers == "Ruth Hale" and saved_entries()[1].giver == "Ruth Hale"
  expect desk.app.holder == :person("Ruth Hale")
}

// Refusals

test "a rename that's refused says why, and changes nothing" {
  (name, new_name, reason) = each(
    ("Zed", "Bob", "Name: No row has it as a giver or a receiver."),
    ("Ann", "", "New name: Name one person"),
    ("Ann", "Bob, Cy", "New name: Name one person"),
    ("Ann", "Bob and Cy", "New name: \"Bob and Cy\" may be two people."),
    ("Ann", "Bob 1/2", "New name: In \"Bob 1/2\", a portion"),
  )
  var desk = desk_with([root("Ann")], roomy)
  file = copy Fs.files["farm.json"]
  expect desk.press(rename_keys(name, new_name)).contains("Not renamed. {reason}")
  expect desk.session.focused_name() == if name == "Zed" { "old_name" } else { "new_name" }
  expect not desk.press("x").contains("Not renamed")
  expect desk.press(escape).contains("Total 1: Ann 1") and Fs.files["farm.json"] == file
  expect desk.press("u").contains("nothing to undo")
}

test "a rename refuses a slip in its own words" {
  (new_name, reason) = each(
    ("N. A.", "Leave out the comma before N. A."),
    ("Bob and Cy", "\"Bob and Cy\" may be two people. Name one, and write & in a firm's name."),
  )
  var desk = desk_with([root("Ann")], roomy)
  _ = desk.press(rename_keys("Ann", new_name))
  expect desk.app.screen is :rename(form) and form.error == "Not renamed. New name: {reason}"
}

// The form

test "Name starts empty if no person is chosen" {
  var desk = desk_with([root("Ann")], roomy)
  _ = desk.press(each(left, add_keys(death("Zed", "1950")) + "{up}dy") + "n")
  expect desk.app.screen is :rename(form) and form.name == ""
}

test "the renamed person stays chosen, by the spelling that the table shows" {
  var desk = desk_with([root("Ann, Bob"), deed("Bob", "Cy, Di", "1930", share: "1/2")], roomy)
  _ = desk.press("{right.repeat(3)}n\rANN\r")
  expect saved_entries()[1].receivers == "Cy, ANN" and desk.app.holder == :person("Ann")
}

test "Ctrl-N finishes a known name in either field of a rename" {
  var desk = hale_desk()
  expect desk.press("n{erase}har").contains("Known: Harold Boyd")
  expect desk.press("\x0e").contains("› Name Harold Boyd")
  screen = desk.press("{each("\r", "\t", down)}ju\x0e")
  expect screen.contains("› New name June Boyd") and screen.contains("1 row has that Name.")
  expect desk.press("{up}{erase}ru\x0e").contains("3 rows have that Name.")
  _ = desk.press("{erase}h\x0e{save}")
  expect saved_entries()[10].giver == "June Boyd"
}

test "the help gives n, which still keeps a row that was to be deleted" {
  var desk = desk_with([root("Ann")], roomy)
  _ = desk.press("dn")
  expect desk.app.screen is :table
  expect desk.press("?").contains("n rename a person in every row")
}
