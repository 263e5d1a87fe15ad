// Helpers that let tests write CoNLL-U readably.

// Turns the spaces between columns into tabs, and then each ~ into a space. Comments are kept.
pub fn tabbed(text: Str) -> Text {
  text.split('\n')
    .map(line => if line.starts_with("#") { "{line}" } else { line.words().list().join("\t") })
    .join("\n")
    .replace("~", " ")
}
