// A mistake in a file, and how text from a file is shown to the user.
import unicode

pub data Mistake { line: Int, message: Text }

// True if `after` is `before` and then any number of other mistakes, each at one of these lines.
pub spec fn adds_only_at(lines: [Int], before: [Mistake], after: [Mistake]) -> Bool {
  before.is_prefix_of(after) and every at in before.size..after.size { lines.has(after[at].line) }
}

pub spec fn is_blamed(line: Int, mistakes: [Mistake]) -> Bool {
  any mistake in mistakes { mistake.line == line }
}

fn escape(edit out: Text, char: Char) { out.add("<U+{Int(char).hex(4).upper_ascii()}>") }

// Spells out the characters that a terminal would act on, as in <U+001B>.
pub fn printable(text: Str) -> Text {
  var out = ""
  for char in text.chars {
    if char.is_unsafe_to_print() { escape(edit out, char) } else { out.push_char(char) }
  }

  out
}

fn is_hard_to_see(char: Char) -> Bool {
  char.is_unsafe_to_print()
    or unicode.is_default_ignorable(char)
    or (char.is_space() and char != ' ')
}

// Quotes text for a message. An invisible character may be the mistake, so those are spelled out
// too.
pub fn quoted(text: Str) -> Text {
  var out = "\""
  for char in text.chars {
    if is_hard_to_see(char) { escape(edit out, char) } else { out.push_char(char) }
  }

  out + "\""
}

expect printable("año\u{1b}[2J\u{202e}") == "año<U+001B>[2J<U+202E>"
expect printable("می\u{200c}روم") == "می\u{200c}روم"
expect quoted("a b\u{a0}c\u{200b}\t") == "\"a b<U+00A0>c<U+200B><U+0009>\""
