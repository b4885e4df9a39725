// What the form refuses, as the examiner sees it, and that a file with the same rows still opens.
import system { FakeDisk }
import ./desk {
  Desk, add_keys, desk_with, down, erase, escape, fill_keys, open_desk, rename_keys, roomy, save,
  saved_entries, saved_rows, up,
}
import ./document { Kind }
import ./entry { Entry }
import ./helpers { deed, root }

with Fs, Disk, FileInfo, FileControl = FakeDisk.new()

// The order of the refusals

test "a row with several faults is refused for one at a time, in a fixed order" {
  var desk = desk_with([root("Ann")], roomy)
  _ = desk.press(fill_keys(deed("Ann", "Bob and Cy, N. A., Tom (spouse)", "May", reference: "")))
  for (mend, field, reason) in [
    ("", "receivers", "The mark (spouse) is only for signers."),
    ("Bob and Cy, N. A.", "date", "Write the date as"),
    ("1920", "reference", "Name the document"),
    ("Book 4", "receivers", "\"Bob and Cy\" may be two people."),
    ("Bob, Cy, N. A.", "receivers", "Leave out the comma before N. A."),
  ] {
    screen = desk.press(if mend == "" { save } else { "{erase}{mend}{save}" })
    expect screen.contains(reason) and desk.session.focused_name() == field
  }

  expect saved_rows().size == 1
}

test "a repeat is refused as that, and not for a spaced ending that it has too" {
  sale = deed("Ann", "First Bank, N. A.", "1920", share: "1/2")
  var desk = desk_with([root("Ann"), sale], roomy)
  screen = desk.press(add_keys(sale))
  expect screen.contains("a repeat of #2") and not screen.contains("Leave out the comma")
  expect desk.session.focused_name() == "reference"
}

// Signers

test "the form refuses signers who can't be what the examiner meant" {
  (signers, reason) = each(
    ("Ann, ann", "ann is named twice."),
    ("Ann, Ann (spouse)", "Ann is named twice."),
    ("Ann 1/2, Bob", "a portion goes after a receiver"),
    ("Ann, Bob and Cy", "Put commas between signers, and write & in a firm's name."),
    ("John Hale, Jr.", "Leave out the comma before Jr."),
    ("Ann (spouse), Bob (spouse)", "At least one signer has to be without (spouse)."),
    ("", "Name who signed it."),
  )
  var desk = open_desk()
  screen = desk.press(add_keys(root("Ann, Bob")) + add_keys(deed(signers, "Eve", "1950")))
  expect screen.contains("Not saved") and screen.contains(reason)
  expect desk.session.focused_name() == "giver" and saved_rows().size == 1
}

test "the form refuses several givers of a root, a death or an inheritance" {
  var desk = open_desk()
  screen = desk.press(add_keys(Entry {
    ..deed("Ann, Bob", "Cy"),
    kind: each(Kind.root, Kind.death, Kind.inheritance),
  }))

  expect screen.contains("Name one person, with no comma.") and not Fs.files.has("farm.json")
}

// The word "and"

test "the form refuses receivers that are joined by and" {
  var desk = open_desk()
  screen = desk.press(add_keys(root(each("Ann, Bob and Cy", "Ann AND Bob", "Ann, Bob, and Cy"))))
  expect screen.contains("Not saved") and not Fs.files.has("farm.json")
  expect screen.contains("Put commas between receivers, and write & in a firm's name.")
  expect desk.session.focused_name() == "receivers"
}

test "commas part receivers, and & doesn't" {
  (receivers, shares) = each(
    ("Ann, Bob, Cy", "Ann 1/3, Bob 1/3, Cy 1/3"),
    ("Sandy Anderson, Farmers Bank & Trust", "Sandy Anderson 1/2, Farmers Bank & Trust 1/2"),
  )
  var desk = open_desk()
  expect desk.press(add_keys(root(receivers))).contains("Total 1: {shares}")
}

test "a saved name with and in it still opens, and can be used in the form" {
  var desk = desk_with([root("Farmers Bank and Trust")])
  expect desk.press("").contains("Total 1: Farmers Bank and Trust 1")
  screen = desk.press(add_keys(deed("Farmers Bank and Trust", "Ann", "1920")))
  expect screen.contains("Total 1: Ann 1") and saved_rows().size == 2
}

// Endings

test "the form refuses an ending with spaces between its initials" {
  (giver, receivers, field, ending) = each(
    ("Ann", "First Bank, N. A.", "receivers", "N. A."),
    ("Ann", "Acme, L. L. C.", "receivers", "L. L. C."),
    ("Ann", "John Hale, M. D.", "receivers", "M. D."),
    ("Ann, M. D.", "Bob", "giver", "M. D."),
  )
  var desk = desk_with([root("Ann")], roomy)
  screen = desk.press(add_keys(deed(giver, receivers, "1920")))
  expect screen.contains("Not saved") and screen.contains("Leave out the comma before {ending}")
  expect desk.session.focused_name() == field and saved_rows().size == 1
}

test "the form accepts a name that only includes such initials" {
  (receivers, shares) =
    each(("First Bank N. A.", "First Bank N. A. 1"), ("Bob, M. D. Hale", "Bob 1/2, M. D. Hale 1/2"))
  var desk = desk_with([root("Ann")], roomy)
  expect desk.press(add_keys(deed("Ann", receivers, "1920"))).contains("Total 1: {shares}")
}

test "a file with a spaced ending opens as it did, and editing the row mends it" {
  var desk = desk_with([root("First Bank, N. A.")], roomy)
  expect desk.press("").contains("Total 1: First Bank 1/2, N. A. 1/2")
  expect desk.press("e{save}").contains("Leave out the comma before N. A.")
  expect desk.press("{erase}First Bank N. A.{save}").contains("Total 1: First Bank N. A. 1")
}

// The mark of a spouse

test "the form refuses a receiver with the mark of a spouse" {
  var desk = desk_with([root("Bob")], roomy)
  receivers = each("Ann, Tom (spouse)", "Ann, Tom (Spouse) 1/3", "Ann, Tom, (spouse)")
  screen = desk.press(add_keys(deed("Bob", receivers, "1920")))
  expect screen.contains("Not saved") and screen.contains("The mark (spouse) is only for signers.")
  expect desk.session.focused_name() == "receivers" and saved_rows().size == 1

  _ = desk.press("{erase}Ann, Tom{save}")
  expect desk.press(add_keys(deed("Ann, Tom (spouse)", "Eve", "1950"))).contains("Total 1: Eve 1")
}

test "a file from before the mark of a spouse opens as it did" {
  var desk = desk_with([root("Mary (spouse)"), deed("Mary (spouse)", "Amos")])
  expect desk.press("").contains("Total 1: Amos 1")
  expect desk.press("f").contains("Nothing is flagged")
}

fn marked_receiver_desk() -> Desk {
  desk_with(
    [
      root("Bob"),
      deed("Bob", "Ann, Tom (spouse)", "1920"),
      deed("Ann, Tom (spouse)", "Eve", "1950"),
    ],
    roomy,
  )
}

test "a file with a marked receiver opens as it did, and a rename mends it" {
  var desk = marked_receiver_desk()
  expect desk.press("").contains("Total 1: Tom (spouse) 1/2, Eve 1/2")
  typed = saved_entries()
  refusal = desk.press(rename_keys("Eve", "Eve (spouse)"))
  expect refusal.contains("Not renamed. New name: The mark (spouse) is only for signers.")
  expect saved_entries() == typed

  _ = desk.press(escape)
  expect desk.press(rename_keys("Tom (spouse)", "Tom")).contains("Total 1: Eve 1")
}

test "Ctrl-N offers a name with the mark only where it's accepted" {
  (keys, known) = each(
    ("a1960\r\rBook 4\rTo", "Tom, Tom (spouse)"),
    ("a1960\r\rBook 4\rEve\rAnn, To", "Tom"),
    ("n{erase}To", "Tom, Tom (spouse)"),
    ("n\rTo", "Tom"),
  )
  var desk = marked_receiver_desk()
  screen = desk.press(keys)
  expect screen.contains("Known: {known} ")
}

// Repeats

test "the form refuses a deed that's entered twice, but not another under its reference" {
  var desk = open_desk()
  sale = deed("Ann", "Bob", "1920", "Book 4 p. 9", rights: :minerals, share: "1/2")
  _ = desk.press(add_keys(root("Ann")) + add_keys(sale))
  refusal = desk.press(fill_keys(Entry { ..sale, reference: "book 4  p. 9" }) + "\rAgain{save}")
  expect refusal.contains("Not saved") and refusal.contains("a repeat of #2")
  expect saved_rows().size == 2

  _ = desk.press(escape)
  screen = desk.press(add_keys(Entry { ..sale, rights: :surface }))
  expect screen.contains("North surface. Total 1: Ann 1/2, Bob 1/2")
  expect desk.press("m").contains("North minerals. Total 1: Ann 1/2, Bob 1/2")

  _ = desk.press("{up}e{down.repeat(9)}Checked{save}")
  expect saved_entries().map(entry => entry.note) == ["", "Checked", ""]
}

test "a file that has a deed twice opens with the shares that it had, and either can be deleted" {
  sale = deed("Ann", "Bob", rights: :minerals, share: "1/2")
  var desk = desk_with([root("Ann"), sale, sale])
  expect desk.press("m").contains("North minerals. Total 1: Ann 1/4, Bob 3/4")
  expect desk.press("dy").contains("Ann 1/2, Bob 1/2")
  expect desk.press("u").contains("Ann 1/4, Bob 3/4")
}
