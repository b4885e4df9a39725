// Typing a row in the form. What it refuses is in refusals.tests.
import system { FakeDisk }
import ./desk {
  add_keys, escape, fill_keys, hale_desk, open_desk, page_down, patent, right, save, saved_rows,
}
import ./helpers { death, deed, of_whole, root, will }

with Fs, Disk, FileInfo, FileControl = FakeDisk.new()

// Typing and saving

test "a row is typed, saved and shown" {
  var desk = open_desk()

  // Enter goes on to Note, and there it saves.
  expect desk.press(fill_keys(patent) + "\r\r").contains("North surface. Total 1: Ann 1/2, Bob 1/2")
  expect saved_rows() == ["1871 Ann, Bob"]
}

test "saving too soon goes to the field that's wrong" {
  var desk = open_desk()
  expect desk.press("a1871{save}").contains("Name the document")
  expect desk.session.focused_name() == "reference" and saved_rows() == []
}

test "a death is typed without receivers, and an inheritance then resolves the share" {
  var desk = open_desk()
  form = desk.press(add_keys(patent) + fill_keys(death("Ann")) + "\r")
  expect not form.contains("Receivers") and form.contains("Never passed on: Ann has died")
  expect desk.press("\r").contains("with 1/2 unresolved: Estate of Ann 1/2")
  screen = desk.press(add_keys(will("Ann", "Cy 2/3, Di")))
  expect screen.contains("Total 1: Bob 1/2, Cy 1/3, Di 1/6") and not screen.contains("1 flag")
}

// The preview

test "the form shows how half of a share differs from half of the whole" {
  var desk = open_desk()
  typed = desk.press(add_keys(patent) + fill_keys(deed("ann", "Cy", "1900", share: "1/2")))
  expect typed.contains("North surface: Cy gets 1/4, and Ann keeps 1/4")
  expect typed.contains("New to the table: Cy North")
  expect desk.press(right).contains("North surface: Cy gets 1/2, and Ann keeps 0")
  expect desk.press(escape).contains("Ann 1/2, Bob 1/2") and saved_rows().size == 1
}

test "the preview and the row's page say how much each signer gives" {
  var desk = open_desk()
  _ = desk.press(add_keys(root("Ann 1/2, Bob 1/4, Cy")))
  sale = deed("Ann, Tom (SPOUSE), bob", "Oil Co", "1950", rights: :minerals, share: "1/2")
  preview = desk.press(fill_keys(of_whole(sale)))
  expect preview.contains("New to the table: Tom, Oil Co")
  expect desk.press(save).contains("1950 Deed Ann, Tom, Bob → Oil Co")

  // The page says so even when the table shows another right.
  for screen in [preview, desk.press("mv")] {
    expect screen.contains(
      "Ann, Tom (spouse), Bob give 1/2 of the whole of the minerals in North to Oil Co."
    )
    expect screen.contains(
      "North minerals: Ann gives 1/3, Tom gives nothing, Bob gives 1/6; Oil Co gets 1/2"
    )
    expect not screen.contains("North surface:")
  }
}

test "the preview scrolls to what each signer gives, when flags fill it" {
  var desk = open_desk()
  screen =
    desk.press(add_keys(root("Ann, Bob")) + fill_keys(deed("Ann, Xi, Yu, Zed", "Eve", "1950")))
  expect screen.contains("no earlier document gives Xi a share")
    and not screen.contains("Ann gives")
  expect desk.press(page_down).contains("North surface: Ann gives 1/2, Xi gives nothing")
}

// Finishing a name

test "Ctrl-N finishes a name that's already in the table" {
  var desk = hale_desk()
  expect desk.press("a2020\r\rBook 9\rru").contains("Known: Ruth Boyd")
  screen = desk.press("\x0e\rZoë 1/3; no\x0e\rcr\x0e,h\x0e\r\rall")
  expect screen.contains("Ruth Boyd gives")
    and screen.contains("in Creek Forty, Home Place to Zoë (1/3), Nora Diaz (2/3).")
}

test "the form explains several signers, and finishes each one's name" {
  var desk = hale_desk()
  expect desk.press("a2020\r\rBook 9\r")
    .contains("Signers, with commas between. In Ann, Tom (spouse), Tom may own nothing.")
  expect desk.press("ben\x0e (spouse), no").contains("Known: Nora Diaz")
  expect desk.press("\x0e\rZoë\rall\r\rall").contains("Ben Hale (spouse), Nora Diaz give all")
}
