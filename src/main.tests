// These tests run the real main on a fake terminal. Time is simulated, so waiting takes no time.
import sockets { FakeSignals }
import system { FakeDisk, FakeEnv, FakeLog, FakeStdin, FakeStdout }
import unix { FakeTerminal }
import ./helpers { hale_farm }

with Env = FakeEnv { vars: Map(), arguments: ["farm.json"] },
  Fs, Disk, FileInfo, FileControl = FakeDisk.new(),
  Log = FakeLog.new(),
  Signals = FakeSignals.new(),
  Stdin = FakeStdin { input: [], stays_open: true },
  Stdout, Console = FakeStdout.new(),
  Terminal = FakeTerminal.new()

test "q quits, and the terminal is put back" {
  // If the q were lost, the program would rightly keep running.
  run_as_written()
  Stdin.after(2s, "q")
  expect main() == 0 and Terminal.mode is :normal
  expect Stdout.out.contains("Who Owns the Farm")
}

test "Ctrl-C isn't a success" {
  run_as_written()
  Stdin.after(1s, "\x03")
  expect main() == 130
}

test "the terminal is put back after SIGTERM" {
  run_as_written()  // If the signal were lost, the program would rightly keep running.
  Signals.after(1s, :term)
  _ = main()
  expect Terminal.mode is :normal and Signals.exit_signal == :term
}

test "it says so if there's no terminal" {
  Terminal.attached = false
  expect main() == 1 and Log.lines.any(line => line.contains("can't use the terminal"))
}

test "a file that isn't a table is reported and left alone" {
  Fs.files["farm.json"] = copy `{"documents":[{"date":"May"}]}`.bytes
  Stdin.after(1s, "q")
  expect main() == 1 and Fs.files["farm.json"] == `{"documents":[{"date":"May"}]}`
  expect Log.lines.any(line => line.contains("row 1, date: Write the date as"))
}

test "the list of signatures is printed after the screen closes" {
  run_as_written()
  Fs.files["farm.json"] = copy hale_farm
  Stdin.after(1s, "spmo")
  expect main() == 0 and Terminal.mode is :normal
  expect Stdout.out.ends_with("What the owners can convey\n  Home Place surface: the whole\n")
}

test "--signatures prints the list with no terminal" {
  Terminal.attached = false
  Fs.files["farm.json"] = copy hale_farm
  Env.arguments = ["farm.json", "--signatures", "--parcel", "home place", "--rights", "minerals"]
  expect main() == 0
  expect Stdout.out == """
    Signatures for a sale of the minerals in Home Place

    Owners who must sign
      [ ] Ben Hale
          Home Place minerals: 1/9
      [ ] Lucy Hale
          Home Place minerals: 1/18
      [ ] Nora Diaz
          Home Place minerals: 1/9
      [ ] Peter Hale
          Home Place minerals: 1/18
      [ ] Redbud Oil Co
          Home Place minerals: 1/6
      [ ] T. J. Mercer
          Home Place minerals: 1/6
          Home Place minerals: a claim under #6 Deed, 1926-01-08, Book 38 p. 203

    Unresolved shares, which nobody can sign for yet
      [?] The heirs of Ruth Boyd (see #9 Inheritance, 1953-08-21, Probate 1372)
          Home Place minerals: 1/3

    What the owners can convey
      Home Place minerals: 2/3 of the whole

    """
}

test "a sale of every parcel lists the same, however it's asked for" {
  run_as_written()
  Fs.files["farm.json"] = copy hale_farm
  whole_farm = signatures.lines(case_file.decode(hale_farm).title, Sale {})
  (options, keys) = each(
    ("", "so"),
    ("--signatures", ""),
    ("--signatures,--parcel,Creek Forty,--parcel,Home Place,--parcel,creek forty", ""),
  )
  Env.arguments = ["farm.json"]
  if options != "" {
    Env.arguments += options.split(',').map(option => Text(option))
  }

  if keys != "" { Stdin.after(1s, keys) }
  parcels = if options.contains("--parcel") { "Creek Forty, Home Place" } else { "all parcels" }
  expect main() == 0
  expect Stdout.out.ends_with(
    "Signatures for a sale of the surface and minerals in {parcels}\n" + for_paper(whole_farm[1..])
  )
}

test "--parcel ignores extra spaces, as a row does" {
  Terminal.attached = false
  Fs.files["farm.json"] = copy hale_farm
  Env.arguments = ["farm.json", "--signatures", "--parcel"]
  Env.arguments.push(each(" Home  Place ", "Home\u{a0}Place"))
  expect main() == 0 and Stdout.out.contains("minerals in Home Place\n")
}

test "a mistyped file or parcel is an error, and not a list with nobody on it" {
  Terminal.attached = false
  Fs.files["farm.json"] = copy hale_farm
  (file, parcel, message) = each(
    ("frm.json", "Home Place", "frm.json: no such file"),
    ("farm.json", "Home", "no document names the parcel Home"),
  )
  Env.arguments = [file, "--signatures", "--parcel", parcel]
  expect main() == 1 and Stdout.out.is_empty() and Log.lines.any(line => line.contains(message))
}

test "--parcel and --rights are refused without --signatures" {
  Fs.files["farm.json"] = copy hale_farm
  (option, value) = each(("--parcel", "Farm"), ("--rights", "surface"))
  Env.arguments = ["farm.json", option, value]
  expect main() == 2 and Stdout.out.is_empty()
  expect Log.lines.any(line => line.contains("--parcel and --rights go with --signatures"))
}
