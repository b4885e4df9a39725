import system { FakeDisk }
import ./case_file
import ./entry { Entry }
import ./helpers { death, deed, hale_farm, root }

with Fs, Disk, FileInfo, FileControl = FakeDisk.new()

test "a flag's mark is red only in the chain that it's about" {
  Fs.files["farm.json"] = copy hale_farm
  var app = App.open("farm.json")
  expect flag_mark(app, 5).map(run => run.style) == [Style { dim: true }]

  // Row 6 sells the minerals twice.
  app.switch_right()
  expect flag_mark(app, 5).map(run => run.style) == [Style { color: :red, bold: true }]
  expect flag_mark(app, 4).is_empty()
}

test "the mark of a death that matches no receiver is red in every chain" {
  var file = case_file.open("farm.json").0
  file.save([root("Ann"), death("Anne")])
  var app = App.open("farm.json")
  if each(false, true) { app.switch_right() }
  expect flag_mark(app, 1).map(run => run.style) == [Style { color: :red, bold: true }]
}

type Digits = Int where 1 <= it <= 20

test "at every width, a share is shown whole or not at all" (digits: Digits, letters: Digits) {
  (share, name) = ("1/{"7".repeat(digits)}", "X".repeat(letters))
  entries = [root("Ann"), Entry { ..deed("Ann", name), share }, death(name)]
  var file = case_file.open("farm.json").0
  file.save(entries.map(typed => Entry { ..typed, date: "2000" }))

  var app = App.open("farm.json")
  app.holder = :person(name)
  for columns in 0..=wide_screen {
    var frame = Frame.new((columns, 5))
    draw(edit frame, app)

    // These are the last two rows, whose own numbers and year don't start as the share does.
    shown = frame.text().lines().last_items(2).join(" ").replace("†", " ").words().list()
    expect shown.all(word => word == share or not share.starts_with(word))
    if columns >= 40 and digits <= 8 { expect shown.count(word => word == share) >= 2 }
  }
}
