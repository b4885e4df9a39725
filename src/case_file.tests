import system { FakeDisk }
import tasks
import ./helpers { deed, root }

with Fs, Disk, FileInfo, FileControl = FakeDisk.new()

fn saved_entries() -> List<Entry> { open("farm.json").1.entries }

test "rows are read back as they were typed, in order of date" {
  var file = open("farm.json").0
  expect not file.exists()

  (early, late) =
    (Entry { ..root("Zoë"), date: "1871" }, Entry { ..deed("Zoë", "Bob"), note: `"x"` })
  file.save([late, deed("Bob", "Cy"), early])
  expect saved_entries() == [early, late, deed("Bob", "Cy")]
}

test "a file that isn't a table is refused" {
  contents =
    each("", "shopping list", `{}`, `{"documents":[],"more":1}`, `{"documents":[{"date":"1903"}]}`)
  Fs.files["farm.json"] = copy contents.bytes
  expect open("farm.json") fails FileError { .. }
}

test "of several runs that save at once, one succeeds and the others are told" {
  simulate(only: [], () => {
    files = ["Ann", "Bob", "Cy"].map(name => (Text(name), open("farm.json").0))
    winners = tasks.map(files, ((name, opened)) => {
      var file = copy opened
      file.save([root(name)]) catch _ { return List<Entry>() }
      [root(name)]
    })

    expect winners.flat_map(entries => entries) == saved_entries() and saved_entries().size == 1
  })
}

test "a power cut leaves the old rows or the new ones" {
  var file = open("farm.json").0
  file.save([root("Ann")])
  Disk.power_loss_after = each(0..12)
  is_saved = file.save([root("Bob")]) succeeds
  Disk.restart(each(0..10))
  expect saved_entries() == [root("Bob")] or (not is_saved and saved_entries() == [root("Ann")])
}

test "a save can be tried again, wherever it failed" {
  var file = open("farm.json").0
  Fs.failing_changes = [each(0..12)]
  file.save([root("Ann")]) catch _ {}
  Fs.failing_changes = []
  file.save([root("Ann")])
  expect saved_entries() == [root("Ann")]
}

test "a save that fails says whether the file may have changed" {
  var file = open("farm.json").0
  if each(true, false) { file.save([root("Ann")]) }
  before = saved_entries()
  Disk.syncs_before_failure = each(0..4)
  file.save([root("Bob")]) catch e {
    expect e.may_be_saved == (saved_entries() != before)
    return
  }

  expect saved_entries() == [root("Bob")]
}

test "a file that can't be read isn't taken for a new one" {
  Fs.files["farm.json"] = copy `{"documents":[]}`.bytes
  Fs.denied = ["farm.json"]
  expect open("farm.json") fails FileError { .. }
}
