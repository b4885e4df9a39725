// The examiner's rows in order of date, with their examination. A change makes a new Casebook.
import ./document { Document }
import ./entry { Entry, Problem }
import ./findings { Finding }
import ./title { Title }

// `entries[row]` is how `title.documents[row]` was typed.
pub type Casebook {
  pub readonly entries: List<Entry>,
  pub readonly title: Title,
  pub readonly findings: List<Finding>,
}

pub data BadRow { row: Size, problem: Problem }

// Rows of the same date keep their order.
pub fn Casebook.of(entries: [Entry]) -> Casebook {
  var rows = List<(Entry, Document)>()
  for row, typed in entries {
    rows.push((typed, typed.read() catch problem { fail BadRow { row, problem } }))
  }

  rows.sort_by(pair => pair.1.date)
  title = title.examine(rows.map(pair => pair.1))
  Casebook { entries: rows.map(pair => pair.0), findings: findings.of(title), title }
}
