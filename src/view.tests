// The table, and the pages that open from it.
import system { FakeDisk }
import ./desk {
  add_keys, desk_with, down, end, erase, escape, hale_desk, home, left, open_desk, page_down,
  page_up, patent, right, save, tracts, up,
}
import ./entry { Entry }
import ./helpers { death, deed, of_whole, root }

with Fs, Disk, FileInfo, FileControl = FakeDisk.new()

// The table

test "a new file starts with an empty table" {
  var desk = open_desk()
  expect desk.press("{up}{right}pm").contains("No documents yet.")
}

test "the columns show everyone's holdings after each row" {
  var desk = hale_desk((200, 30))
  screen = desk.press("m")
  expect screen.contains("Home Place minerals")
  expect screen.contains("1/2 of their share · · · 1/3 1/3 1/6 1/6 ·")
  expect screen.contains("Ruth Boyd → June Boyd all their share · · · · †1/3 · 1/6 1/6 1/6 1/6 ·")
}

test "the selected row is spelled out, with a total that counts unresolved shares" {
  var desk = hale_desk()
  screen = desk.press("pm{home}{down.repeat(6)}")
  expect screen.contains("Creek Forty minerals") and screen.contains("Silas Hale died.")
  expect screen.contains(
    "Total 1, with 1/6 unresolved: Amos Hale 1/3, Ruth Boyd 1/3, Estate of Silas Hale 1/6, Redbud Oil Co 1/6"
  )
}

test "PgUp and PgDn move by ten rows, and stop at the first" {
  var desk = desk_with([root("Ann")] + List.filled(24, deed("Ann", "Ann")))
  for (keys, number) in [("", 25), (page_up, 15), (page_up, 5), (page_up, 1), (page_down, 11)] {
    expect desk.press(keys).contains("#{number} ") and desk.app.row == number - 1
  }
}

test "p and P go around the parcels, and keep the right that m chose" {
  var desk = desk_with([root("Ann", parcels: "North, South, East")])
  for (keys, tract) in [
    ("", "North surface"),
    ("m", "North minerals"),
    ("P", "East minerals"),
    ("P", "South minerals"),
    ("p", "East minerals"),
  ] {
    expect desk.press(keys).starts_with("Who Owns the Farm {tract}")
  }
}

test "a table that names no parcel yet still takes every key" {
  var desk = open_desk()
  expect desk.press(add_keys(death("Ann")) + "{right}pmtv").contains("Ann died.")
  expect desk.press("qf").contains("no document gives Ann anything")
  expect desk.press("\rsp").contains("No document names a parcel yet.")
}

test "the help fits on the smallest usual screen" {
  var desk = open_desk()
  page = desk.press("?")
  expect page.contains("choose a document") and page.contains("more holders are off the screen")
}

// Small screens and long shares

test "a screen of any size can be drawn" (columns: u8, rows: u8) {
  var desk = hale_desk((Int(columns), Int(rows)))
  _ = desk.press(home)
  _ = desk.press("n{save}")
}

test "a narrow screen scrolls sideways to each holder" {
  var desk = hale_desk()
  expect desk.press(right.repeat(20)).contains("Ben") and desk.app.holder == :person("Ben Hale")
  expect not desk.press(left.repeat(20)).contains("‹") and desk.app.holder is :unrooted
}

test "a short screen leaves half of its rows for the table" {
  var desk = hale_desk((80, 14))
  expect desk.press(home).contains("4 1921 Deed")
}

test "a fraction that's too long for its column is never shown in part" {
  var desk = open_desk((120, 24))
  screen = desk.press(add_keys(root("Ann", share: "1/1234567890123456789")))
  expect screen.contains("(long) (long)") and screen.contains("Ann 1/1234567890123456789")
}

test "a narrow screen doesn't cut the end off a share" {
  var desk = open_desk((40, 24))
  _ = desk.press(add_keys(root("Consolidated-Petroleum", share: "1/16")))
  expect desk.press("").contains("… 1/16 ╭")
}

// A row's panel and page

test "a row can be read in full on a page of its own" {
  var desk = hale_desk()
  page = desk.press("{home}{down.repeat(8)}v")
  expect page.contains("The will has no residuary clause.") and not page.contains("Giver")
  expect desk.press(escape).contains("Giver")
}

test "a row shows each of its flags" {
  var desk = open_desk((120, 40))
  _ = desk.press(add_keys(Entry { ..root("Ann", share: "1/2"), rights: :surface }))
  screen = desk.press("v")
  expect screen.contains(
    "! North surface. No root of title: no root accounts for 1/2 of the whole."
  )
  expect screen.contains("! North minerals. No root of title: no root accounts for the whole.")
}

test "the table shows the signers as far as they fit, and the row's page has them all" {
  heirs = tracts(40, "Heir")
  var desk = desk_with([root(heirs), deed(heirs, "Eve")])
  expect desk.press("").contains("Deed Heir 1, Heir 2, Heir 3, Heir 4…")
  page = desk.press("v")
  expect page.contains("Heir 39, Heir 40 give all")
    and page.contains("Heir 40 gives 1/40; Eve gets 1")
}

test "the panel under the table has room for a short deed's flag, and for who didn't sign" {
  var desk = open_desk()
  screen = desk.press(
    add_keys(root("Ann, Bob, Cy, Dee")) + add_keys(of_whole(deed("Ann, Bob, Cy", "Eve", "1950")))
  )
  expect screen.contains("gives the whole, but its signers held only 3/4. Only that passes.")
  expect screen.contains("North surface, signatures lacking: Dee held 1/4 and didn't sign")
  expect desk.press("m").contains("North minerals, signatures lacking: Dee")
}

test "the row's page says who didn't sign a deed of the whole" {
  var desk = open_desk()
  screen = desk.press(
    add_keys(root("Ann, Bob, Cy, Dee")) + add_keys(of_whole(deed("Ann, Bob, Cy", "Eve", "1950")))
  )
  expect screen.contains("1 flag ") and screen.contains("Total 1: Dee 1/4, Eve 3/4")
  expect desk.press("v")
    .contains("North minerals, signatures lacking: Dee held 1/4 and didn't sign")
  expect desk.press("qs")
    .contains("[ ] Eve North surface: 3/4 North minerals: 3/4 North surface: a claim under #2")
}

// Flags

test "flagged rows are marked and counted" {
  var desk = hale_desk()
  screen = desk.press(home)
  expect screen.contains("4 flags") and screen.contains("! 6 1926") and not screen.contains("! 5")
}

test "the list of flags leads to the row and the chain" {
  var desk = hale_desk()
  listed = desk.press("f")
  expect listed.contains(
    "Sold twice: Silas Hale gives 1/4 of the whole, but had only 1/6 left after #4."
  )
  expect listed.contains(
    "Break in the chain: no earlier document gives Harold Boyd a share. Nothing passes. Creek Forty surface"
  )

  screen = desk.press("{down}\r")
  expect screen.contains("#7 Death") and screen.contains("Creek Forty minerals. Total 1, with 1/6")
  expect desk.app.holder == :person("Silas Hale")
}

test "an empty list of flags says so, and Enter does nothing there" {
  var desk = open_desk()
  expect desk.press(add_keys(patent) + "f\r").contains("Nothing is flagged")
}

test "a death under a misspelled name is flagged and cited until it's mended" {
  var desk = open_desk((120, 30))
  screen = desk.press(
    add_keys(root("T. J. Mercer"))
      + add_keys(Entry { ..death("T.J. Mercer", "1950"), reference: "Obituary" })
  )
  expect screen.contains("1 flag ") and screen.contains("!2 1950 Death")
  expect screen.contains("Total 1: T. J. Mercer 1")
  expect desk.press("f").contains(
    "#2 Death, 1950, Obituary Break in the chain: no document gives T.J. Mercer anything. Check the spelling."
  )

  heading = "Deaths of people to whom no document gives anything"
  for keys in ["\rs", "mm"] {
    list = desk.press(keys)
    expect list.contains("Owners who must sign [ ] T. J. Mercer") and not list.contains("Claimants")
    expect list.contains(
      "{heading} [!] T.J. Mercer: check the spelling in #2 Death, 1950, Obituary"
    )
  }

  _ = desk.press("qe{down.repeat(3)}{erase}T. J. Mercer{save}")
  flags = desk.press("f")
  expect flags.contains("1 flag ") and not flags.contains("Break in the chain")
  expect flags.contains(
    "Never passed on: T. J. Mercer has died, and no document passes on the whole."
  )
  expect not desk.press("qs").contains(heading)
}

test "a death is flagged and cited even if it's the only row" {
  var desk = open_desk()
  screen = desk.press(add_keys(death("Zed")))
  expect screen.contains("1 flag ") and screen.contains("Zed died. ! Break in the chain")
  expect desk.press("f").contains("no document gives Zed anything")
  expect desk.press("\r").contains("!1 1900 Death") and desk.app.screen is :table
  expect desk.press("s").contains("Zed: check the spelling in #1 Death")
}

test "the reason for a flag with 80 parcels is on the screen" {
  parcels = tracts(80)
  var desk =
    desk_with([root("Ann", parcels: parcels), deed("Zed", "Bob", "1920", parcels: parcels)])
  expect desk.press("f").contains("no earlier document gives Zed a share")

  // The row's own page scrolls, and has the parcels that didn't fit.
  _ = desk.press("\rv")
  expect desk.press(end).contains("Tract 80 surface and minerals. Break in the chain")
}

type ParcelCount = Int where 1 <= it <= 120
type WordCount = Int where 1 <= it <= 30

test "a chosen flag's document and reason are on the screen, whatever its parcels" (
  counts: [ParcelCount; 3],
  words: WordCount,
) {
  name = "Lot ".repeat(words)
  var entries: List<Entry> = [root("Ann", parcels: tracts(counts.max() else 0, name))]
  for at, count in counts {
    entries.push(deed("Zed{at}", "Bob", parcels: tracts(count, name)))
  }

  var desk = desk_with(entries, each((80, 24), (40, 12)))
  for (keys, at) in [("f", 0), (down, 1), (down, 2), (up, 1), (home, 0), (end, 2)] {
    screen = desk.press(keys)
    expect screen.contains("#{at + 2} Deed, 1900, Book 1")
    expect screen.contains("no earlier document gives Zed{at} a share. Nothing passes.")
  }
}

// Traces and signatures

test "the selected share is traced back to the patent" {
  var desk = hale_desk((80, 40))
  page = desk.press("t")
  expect page.contains(
    "After #14, Nora Diaz holds 7/18 of the whole. #1 Root of title, 1871-03-02, Patent 4417"
  )
  expect page.contains("June Boyd → Nora Diaz: 1/6 of the whole, making 7/18")
}

test "a share is traced as it stood after the selected row" {
  var desk = hale_desk()
  expect desk.press("{home}t").contains("After #1, Elias Hale holds the whole.")
}

test "a new row's receiver is selected, and the trace says how short the deed fell" {
  var desk = hale_desk((80, 60))
  page = desk.press(
    add_keys(of_whole(deed("Ben Hale", "Zoë", "2020", parcels: "Home Place", share: "1/2"))) + "t"
  )
  expect page.contains("Zoë holds 2/9 of the whole.")
  expect page.contains("! It gives 1/2 of the whole, but only 2/9 was there to give.")
}

test "the list of signatures goes through each parcel and right" {
  var desk = hale_desk()
  expect desk.press("s").contains("sale of the surface and minerals in all parcels")
  expect desk.press("ppmm").contains("sale of the minerals in Creek Forty")
  expect desk.press("pm").contains("sale of the surface and minerals in all parcels")
}
