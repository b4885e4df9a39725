// farm FILE
//
// A title examiner's table of deeds and inheritances, which is kept in FILE.
import cli
import io
import screen_io { ScreenIo }
import system
import terminal
import extra/term_ui as ui
import ./app { App }
import ./case_file
import ./document { Parcels, Rights }
import ./line { for_paper }
import ./signatures { Sale }
import ./spelling
import ./view

// Follows the ownership of land through the deeds and inheritances in FILE.
data Options {
  file: cli.File,
  signatures: Bool,        // print whose signatures a sale would need, and exit
  parcels: List<Text>,     // sell this parcel, and not all of them
  rights: Rights = :both,  // sell these rights
}
  where signatures or (parcels.is_empty() and rights is :both),
    "--parcel and --rights go with --signatures"

Options is cli.Cli {
  file as "FILE", parcels as "--parcel NAME", rights as "--rights"
}

// The file is only ever replaced by a save, which first sees that it's as it was when it was read.
claim never uses files except [io.read, case_file.CaseFile.save]

// How long the program has to finish after a signal such as SIGTERM.
const time_to_stop = 5s

// Takes over the terminal, runs the view until it ends, and then puts the terminal back.
fn run_on_screen(edit app: App) -> ui.Ending {
  // The mouse is left to the terminal, so that text can be selected and copied.
  options = ui.Options { uses_mouse: false }
  (ending, received) = terminal.full_screen(time_to_stop, screen => with ScreenIo = screen.io() {
    ui.run(edit app, options, (edit draft, edit provider) => with ui.View = edit provider {
      view.show(edit draft)
    })
  })

  // If a signal stopped the program, it exits by that signal once main has returned.
  if received is some(signal) { Signals.exit_with_signal(signal) }
  ending
}

fn complain(message: Str) -> u8 { io.report(1, "farm: {system.unquoted_line(message)}") }

fn print(text: Str) -> u8 {
  io.write_stdout(text) catch e { return io.report(1, "farm: can't print the list: {e}") }
  0
}

fn print_signatures(app: App, options: Options) -> u8 {
  if not app.file.exists() { return complain("{app.file.path.display()}: no such file") }

  var names = List<Text>()
  for typed in options.parcels {
    name = spelling.find(typed, app.title().parcels)
      else return complain("no document names the parcel {typed}")
    names.push_unique(name)
  }

  parcels: Parcels = if names.is_empty() { :all_parcels } else { :named(names) }
  print(for_paper(signatures.lines(app.title(), Sale { parcels, rights: options.rights })))
}

fn main() -> u8 {
  options = cli.read<Options>("farm") catch e { return cli.report(e) }
  var app = App.open(options.file.path()) catch e { return complain(e.message) }
  if options.signatures { return print_signatures(app, options) }

  ending = run_on_screen(edit app) catch e {
    return io.report(1, "farm: can't use the terminal: {e}")
  }

  match ending {
    :quit => print(app.printout)
    :interrupted => 130  // as a shell reports Ctrl-C
  }
}
