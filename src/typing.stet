// Tidies what's typed, whichever field it's in.
import unicode

// Why some text is refused. It's for the caller to say which field that was typed in.
pub data Mistake { message: Text }

// Leaves one space between words, and none at the ends.
pub fn tidy(text: Str) -> Text {
  tidied = unicode.words(text).join(" ")
  if tidied.chars.any(char => char.is_unsafe_to_print()) {
    fail Mistake { message: "This has a character that can't be printed." }
  }

  tidied
}

// Splits a list at its commas and semicolons.
pub fn items(text: Str) -> List<Text> {
  tidy(text)
    .replace(";", ",")
    .split(',')
    .map(item => Text(item.trim()))
    .filter(item => { not item.is_empty() })
}
