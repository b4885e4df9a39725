import system { FakeDisk }
import ./helpers { hale_farm }

with Fs, Disk, FileInfo, FileControl = FakeDisk.new()

test "a flag's mark is red only in the chain that it's about" {
  Fs.files["farm.json"] = copy hale_farm
  var app = App.open("farm.json")
  expect flag_mark(app, 5).map(run => run.style) == [Style { dim: true }]

  // Row 6 sells the minerals twice.
  app.switch_right()
  expect flag_mark(app, 5).map(run => run.style) == [Style { color: :red, bold: true }]
  expect flag_mark(app, 4).is_empty()
}
