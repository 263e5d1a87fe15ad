// Helpers that let tests write CoNLL-U readably.

fn is_comment(line: Str) -> Bool { line.trim_prefix("\u{feff}").starts_with("#") }

// Turns the spaces between columns into tabs, and then each ~ into a space. Comments are kept.
pub fn tabbed(text: Str) -> Text {
  text.split('\n')
    .map(line => if is_comment(line) { "{line}" } else { line.words().list().join("\t") })
    .join("\n")
    .replace("~", " ")
}
