// The file that holds a casebook's rows, as JSON.
import io
import json { Json }
import ./casebook { BadRow, Casebook }
import ./entry { Entry }

data Saved { documents: List<Entry> }
Saved is Json { is_saved = true }

// `contents` is what the file held when it was last read or written, or none if it was missing.
// `rows` are the rows in that.
pub type CaseFile {
  pub readonly path: Path,
  contents: Frozen<List<u8>?>,
  pub readonly rows: ProofOnly<List<Entry>>,
}

// A save can fail after it has replaced the file, if the disk doesn't confirm that.
pub data FileError { message: Text, may_be_saved: Bool = false }

fn read_if_any(path: Path) -> List<u8>? {
  io.read(path) catch io.Error { reason: :missing, .. } { none }
}

// A missing file is an empty casebook, and is created by the first save.
pub fn open(path: Path) -> (CaseFile, Casebook) {
  claim if succeeds { result.0.rows == result.1.entries }
  claim never uses files except [io.read]

  contents = read_if_any(path) catch e { fail FileError { message: "{e.unquoted()}" } }
  casebook = (if contents is some(bytes) { decode(bytes) } else { Casebook.of([]) }) catch e {
    reason = match e {
      json.Error(error) => "{error}"
      BadRow(bad) => "row {bad.row + 1}, {bad.problem.field.name}: {bad.problem.message}"
    }

    fail FileError { message: "{path.display()} isn't a table of documents: {reason}" }
  }

  (CaseFile { path, contents: Frozen.of(contents), rows: proof_only(casebook.entries) }, casebook)
}

pub fn decode(bytes: [u8]) -> Casebook { Casebook.of(json.decode_saved<Saved>(bytes).documents) }

pub fn CaseFile.exists(self) -> Bool { @contents.value is not none }

// Refuses to replace what another run or an editor has written since.
pub fn CaseFile.save(edit self, entries: [Entry]) {
  claim if succeeds { io.update returned _ and @rows == entries } else { identical(self, old self) }
  claim never uses files except [io.read, io.update]

  bytes = (json.pretty(json.encode(Saved { documents: entries })) + "\n").into_bytes()
  var has_started = false
  io.update(@path, wait: 5s, current => {
    claim if succeeds {
      result == bytes and (current == @contents.value or current == some(bytes))
    }

    // The file has the new bytes already if an earlier try failed only at its last step.
    if current != @contents.value and current != some(bytes) {
      fail FileError {
        message: "something else changed the file. Press r in the table to read it again",
      }
    }

    has_started = true
    bytes
  }) catch io.Error(e) {
    fail FileError { message: "{e.unquoted()}", may_be_saved: has_started and not @is_unchanged() }
  }

  @contents = Frozen.of(some(bytes))
  @rows = proof_only(entries)
}

fn CaseFile.is_unchanged(self) -> Bool {
  current = read_if_any(@path) catch _ { return false }
  current == @contents.value
}
