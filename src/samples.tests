// Helpers that let tests write CoNLL-U readably.

fn is_comment(line: Str) -> Bool { line.trim_prefix("\u{feff}").starts_with("#") }

// Turns the spaces between columns into tabs, and then each ~ into a space. Comments are kept.
pub fn tabbed(text: Str) -> Text {
  text.split('\n')
    .map(line => if is_comment(line) { "{line}" } else { line.words().list().join("\t") })
    .join("\n")
    .replace("~", " ")
}

// A sentence of one word, and the blank line after it. It has a sent_id unless `name` is none.
pub fn sentence(name: Str?, word: Str, features: Str = "_") -> Text {
  sent_id = if name is some(given) { "# sent_id = {given}\n" } else { "" }
  "{sent_id}# text = {word}\n1\t{word}\t_\tINTJ\t_\t{features}\t0\troot\t_\t_\n\n"
}

// What's drawn for such a sentence.
pub fn tree_of(name: Str, word: Str) -> Text { "# {name}: {word}\n1 {word} (INTJ, root)\n\n" }

// Drops the blank line after a sentence.
pub fn unended(text: Str) -> Text { text.trim_suffix("\n") }
