// A line of a page, a panel or a printed list, which isn't yet wrapped to any width.
pub type Tone = plain | heading | warning | holdings | aside

pub data Line { text: Text, tone: Tone = :plain, indent: Size = 0 }

pub fn for_paper(lines: [Line]) -> Text {
  lines.map(line => "{"  ".repeat(line.indent)}{line.text}\n").join("")
}
