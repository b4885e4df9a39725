// Where a row goes among the others.
import system { FakeDisk }
import ./desk {
  Desk, add_keys, desk_with, down, end, erase, fill_keys, open_desk, page_down, patent, roomy, save,
  saved_rows, tracts, up,
}
import ./entry { Entry }
import ./helpers { deed, root }

with Fs, Disk, FileInfo, FileControl = FakeDisk.new()

// Adding and moving a row

const how_to_move = "Once it's saved, [ and ] move a row."

test "an earlier document that's found later takes its place, and mends the chain" {
  var desk = open_desk()
  expect desk.press(add_keys(patent) + add_keys(deed("Cy", "Di", "1950", share: "1/2")))
    .contains("1 flag")
  expect not desk.press(add_keys(deed("Ann", "Cy", "1900", share: "1/2"))).contains("1 flag")
  expect saved_rows() == ["1871 Ann, Bob", "1900 Cy", "1950 Di"] and desk.app.row == 1
}

test "a date in the future is accepted, and its row takes effect last" {
  var desk = desk_with([root("Ann")], roomy)
  _ = desk.press(
    add_keys(deed("Ann", "Bob", "2950"))
      + add_keys(deed("Ann", "Cy", "1960", "Book 7", share: "1/2"))
  )
  expect saved_rows() == ["1900 Ann", "1960 Cy", "2950 Bob"]
  expect desk.press("s").contains(
    "Owners who must sign [ ] Bob North surface: 1/2 North minerals: 1/2 "
      + "[ ] Cy North surface: 1/2 North minerals: 1/2 What the owners can convey"
  )
}

test "rows of one date can change places, and no others can" {
  var desk = open_desk()
  _ = desk.press(add_keys(patent) + add_keys(deed("Cy", "Di", "1900", share: "1/2")))
  expect desk.press(add_keys(deed("Ann", "Cy", "1900", share: "1/2"))).contains("1 flag")
  expect not desk.press("[").contains("1 flag")
  expect desk.press("[").contains("same date")
  expect saved_rows() == ["1871 Ann, Bob", "1900 Cy", "1900 Di"]
}

// Editing a date

test "an edited row keeps its place among those of its date, or moves to a new date" {
  var desk = open_desk()
  _ = desk.press(
    add_keys(patent)
      + add_keys(deed("Ann", "Cy", "1900", share: "1/2"))
      + add_keys(deed("Ann", "Di", "1900", share: "1/2"))
  )
  _ = desk.press("{up}e{down.repeat(4)}{erase}Ed{save}")
  expect saved_rows() == ["1871 Ann, Bob", "1900 Ed", "1900 Di"]
  _ = desk.press("e{erase}1901{save}")
  expect saved_rows() == ["1871 Ann, Bob", "1900 Di", "1901 Ed"] and desk.app.row == 2
}

test "correcting a deed's date to that of the next one leaves it first" {
  var desk = desk_with(
    [
      root("Ann"),
      deed("Ann", "Bob", "1925", share: "1/2"),
      deed("Ann", "Cy", "1926", share: "1/2"),
    ],
    roomy,
  )
  shares = "Total 1: Ann 1/4, Bob 1/2, Cy 1/4"
  expect not desk.press("{up}e{erase}1926").contains(how_to_move)
  _ = desk.press(save)
  expect desk.app.row == 1 and desk.press(end).contains(shares)

  var again = open_desk()
  expect again.press("").contains(shares)
}

test "shortening the date of the first of two sales leaves the second one flagged" {
  var desk = desk_with(
    [root("Ann"), deed("Ann", "Bob", "1926-03-02"), deed("Ann", "Cy", "1926-03-09")],
    roomy,
  )
  expect desk.press("{up}e{erase}1926-03{save}{end}").contains("Total 1: Bob 1")
  expect desk.press("f").contains("#3 Deed, 1926-03-09, Book 1 Sold twice")
}

test "a deed whose date is corrected passes only the rows that it has to" {
  var desk = desk_with(
    [
      root("Ann"),
      deed("Ann", "Bob", "1920", share: "1/2"),
      deed("Ann", "Cy", "1925", share: "1/2"),
      deed("Ann", "Dee", "1930", share: "1/2"),
    ],
    roomy,
  )
  expect not desk.press("{up}{up}e{erase}1930").contains(how_to_move)
  _ = desk.press(save)
  expect saved_rows() == ["1900 Ann", "1925 Cy", "1930 Bob", "1930 Dee"]
  expect desk.press(end).contains("Total 1: Ann 1/8, Cy 1/2, Bob 1/4, Dee 1/8")
}

// The warning about an open order

fn two_parcel_desk() -> Desk { desk_with([root("Ann"), root("Zed", parcels: "Creek")]) }

test "the form warns that a stranger's deed puts a new one ahead of another, and still saves it" {
  var desk = two_parcel_desk()
  for keys in [
    fill_keys(deed("Zed", "Max", "1938-05", "Book 6", "Creek")),
    fill_keys(deed("Ann", "Bob", "1938", "Book 7", share: "1/2")),
  ] {
    expect not desk.press(keys).contains(how_to_move)
    _ = desk.press(save)
  }

  form = desk.press(fill_keys(deed("Ann", "Cy", "1938-03", "Book 8", share: "1/2")))
  expect form.contains(
    "{how_to_move} ! Though their dates leave the order open, it goes ahead of Book 7 (#5)."
  )
  expect desk.press("{save}{end}").contains("Total 1: Ann 1/4, Cy 1/2, Bob 1/4")
  expect desk.press("[[{end}").contains("Total 1: Ann 1/4, Bob 1/2, Cy 1/4")
}

test "without the stranger's deed, the new one goes last with no warning" {
  var desk = two_parcel_desk()
  _ = desk.press(add_keys(deed("Ann", "Bob", "1938", "Book 7", share: "1/2")))
  expect not desk.press(fill_keys(deed("Ann", "Cy", "1938-03", "Book 8", share: "1/2")))
    .contains(how_to_move)
  expect desk.press(save).contains("Total 1: Ann 1/4, Bob 1/2, Cy 1/4")
}

test "the warning about the order is in view, whatever else the preview has" {
  var entries: List<Entry> = [
    root("Ann, Bob", parcels: "North, {tracts(40)}"),
    deed("Bob", "Max", "1938-05"),
  ]
  for page in 1..=each(1, 200) { entries.push(deed("Bob", "Max", "1938", "Book 7 p. {page}")) }

  // The preview has been scrolled down by the time that a month is pasted into the date.
  var desk = desk_with(entries)
  _ = desk.press(fill_keys(deed("Ann, Xi, Yu, Zed", "Eve", "1938", "Book 8", tracts(40))))
  _ = desk.press(page_down.repeat(2))
  Fs.free_bytes = 0
  for keys in ["{up.repeat(8)}{end}\x1b[200~-03\x1b[201~", save] {
    screen = desk.press(keys)
    expect screen.contains(how_to_move) and screen.contains("goes ahead of Book 7 p. 1 (#4)")
  }
}
