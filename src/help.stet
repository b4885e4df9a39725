// The page that ? shows.
import ./line { Line }

const text = """
  # Keys
  ↑ ↓ PgUp PgDn Home End   choose a document
  ← →                      choose a holder
  p P                      show the next or the previous parcel
  m                        switch between surface and minerals
  a e d                    add, edit or delete a document
  [ ]                      move it, where the dates leave the order open
  n                        rename a person in every row
  u U                      undo, or put back what was undone
  v                        view the document, its flags and all holdings
  t Enter                  trace the chosen share back to its root
  f s                      list the flags, or the signatures for a sale
  r                        read the file again
  q                        quit (each change is saved as you make it)
  # Marks
  1/6                      a share of the whole, bold if the row changed it
  †1/6                     a share in an estate, which nobody can sign for
  No root                  the share that no root of title accounts for
  !                        a flag, dim if it's in another parcel or right
  ‹ ›                      more holders are off the screen
  """

pub fn lines() -> List<Line> {
  text.lines().map(line => {
    if line.strip_prefix("# ") is some(heading) {
      Line { text: heading, tone: :heading }
    } else {
      Line { text: line }
    }
  })
}
