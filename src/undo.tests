// Taking changes back with u, and putting them back with U.
import system { FakeDisk }
import ./desk {
  Desk, add_keys, desk_with, down, erase, escape, open_desk, patent, rename_keys, roomy, save,
  saved_entries, saved_rows, up,
}
import ./entry { Entry }
import ./helpers { death, deed, root }

with Fs, Disk, FileInfo, FileControl = FakeDisk.new()

// One change

test "a row is deleted only after y, and u brings it back" {
  var desk = open_desk()
  expect desk.press(add_keys(patent) + "d").contains("Delete #1 Root of title, 1871, Patent 1?")
  expect desk.press("n").contains("Ann 1/2") and saved_rows().size == 1
  expect desk.press("dy").contains("No documents yet.") and saved_rows() == []
  expect desk.press("u").contains("Ann 1/2") and saved_rows() == ["1871 Ann, Bob"]
  expect desk.press("uu").contains("nothing to undo") and saved_rows() == []
  expect not desk.press(down).contains("nothing to undo")
}

test "u says what it took back, and U puts it back until there's a new change" {
  var desk = open_desk()
  _ = desk.press(add_keys(root("Ann")) + add_keys(deed("Ann", "Bob", "1920", "Book 4 p. 9")))
  expect desk.press("u").contains("Took back adding #2 Deed, 1920, Book 4 p. 9.")
  expect saved_rows() == ["1900 Ann"]

  screen = desk.press("U")
  expect screen.contains("Put back adding #2 Deed, 1920, Book 4 p. 9.")
  expect screen.contains("Total 1: Bob 1") and saved_rows() == ["1900 Ann", "1920 Bob"]
  expect desk.press("U").contains("There's nothing to put back.")
  expect desk.press("u" + add_keys(deed("Ann", "Cy", "1920", "Book 4 p. 9")) + "U")
    .contains("There's nothing to put back.")
  expect saved_rows() == ["1900 Ann", "1920 Cy"]
  expect desk.press("?").contains("u U undo, or put back")
}

test "a change that isn't saved doesn't forget what could be put back" {
  var desk = open_desk()
  _ = desk.press(add_keys(root("Ann")) + add_keys(deed("Ann", "Bob", "1920", "Book 4 p. 9")) + "u")
  Fs.free_bytes = 0
  keys = each(
    "U",
    "dy",
    "u",
    add_keys(deed("Ann", "Cy", "1920", "Book 4 p. 9")),
    rename_keys("Ann", "Nan"),
  )
  expect desk.press(keys).contains("Not ")
  Fs.free_bytes = 1_000_000
  _ = desk.press(escape)
  expect desk.press("U").contains("Put back") and saved_rows() == ["1900 Ann", "1920 Bob"]
}

test "one u takes a whole rename back, and one U puts it back" {
  var desk = desk_with(
    [
      root("Amos Hale, Ruth Hale"),
      deed("ruth  Hale ", "Max", "1920", share: "1/2"),
      deed("Ruth Boyd", "Eve", "1930"),
    ],
    roomy,
  )
  typed = saved_entries()
  expect desk.press("n{erase}Ruth Hal").contains("0 rows have that Name.")
  expect desk.press("e").contains("2 rows have that Name.")
  shares = "Total 1: Amos Hale 1/2, Max 1/4, Eve 1/4"
  expect desk.press("\rRuth Boyd{save}").contains(shares) and desk.app.casebook.findings.is_empty()
  renamed = saved_entries()

  screen = desk.press("u")
  expect screen.contains("Took back renaming Ruth Hale to Ruth Boyd.")
  expect screen.contains("1 flag ") and saved_entries() == typed
  expect desk.press("U").contains("Put back renaming Ruth Hale to Ruth Boyd.")
  expect saved_entries() == renamed

  var again = open_desk()
  expect again.press("").contains(shares) and again.app.casebook.findings.is_empty()
}

test "a rename to the same name is still a change" {
  var desk = desk_with([root("Ann")], roomy)
  _ = desk.press(rename_keys("Ann", "Ann"))
  expect desk.press("u").contains("Took back renaming Ann to Ann.")
}

// Any series of changes

type Step =
  | add(Year)
  | redate(Year)
  | rename
  | delete
  | move_up
  | move_down
  | go_up
  | undo
  | redo
  | reload

type Year = Int where 1900 <= it <= 1902
type Steps = List<Step> where it.size <= 16

// The rows after a change, and what u and U should call that change.
data Stage { rows: List<Entry>, change: Text }

fn Desk.cite_selected(self) -> Text {
  selected = @app.casebook.entries.get(@app.row) else return ""
  "#{@app.row + 1} {selected.kind.title}, {selected.date}, {selected.reference}"
}

// Returns what to call the change that it made, if it made one.
fn Desk.try_change(edit self, step: Step, reference: Str) -> Text? {
  (rows, was_selected) = (copy @app.casebook.entries, @cite_selected())
  if rows.is_empty() and step is not :add(_) { return none }
  (keys, verb) = match step {
    :add(year) => (add_keys(deed("Ann", "Bob", "{year}", reference)), "adding")
    :redate(year) => ("e{erase}{year}\r\r{erase}{reference}{save}", "editing")
    :rename => {
      name = rows[@app.row].giver
      _ = @press(rename_keys(name, reference))
      return "renaming {name} to {reference}."
    }
    :delete => ("dy", "deleting")
    :move_up => ("[", "moving")
    :move_down => ("]", "moving")
    else => (up, "")
  }

  _ = @press(keys)
  if @app.casebook.entries == rows { return none }
  "{verb} {if step is :delete { was_selected } else { @cite_selected() }}."
}

test "u and U walk back and forth through every change, and name each" (steps: Steps) {
  var desk = desk_with([root("Ann"), deed("Ann", "Cy", "1900-03"), death("Cy")])
  var stages: List<Stage> = [Stage { rows: desk.app.casebook.entries, change: "" }], at = 0

  // However it went, it ends by undoing all that it can, and putting all of that back.
  ending = List.filled(steps.size, Step.undo) + List.filled(steps.size, Step.redo)
  for number, step in steps + ending {
    match step {
      :undo if at == 0 => expect desk.press("u").contains("nothing to undo")
      :undo => {
        expect desk.press("u").contains("Took back {stages[at].change}")
        at -= 1
      }
      :redo if at == stages.size - 1 => expect desk.press("U").contains("nothing to put back")
      :redo => {
        at += 1
        expect desk.press("U").contains("Put back {stages[at].change}")
      }
      :reload => {
        _ = desk.press("r")
        (stages, at) = ([stages[at]], 0)
      }
      else => if desk.try_change(step, "Page {number}") is some(change) {
        stages = stages[..at + 1] + [Stage { rows: desk.app.casebook.entries, change }]
        at += 1
      }
    }

    expect desk.app.casebook.entries == stages[at].rows
    expect saved_entries() == stages[at].rows
  }
}
