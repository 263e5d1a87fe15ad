// A mistake in a file, and how text from a file is shown to the user.
import unicode

pub data Mistake { line: Int, message: Text }

// True if `after` is `before` and then any number of other mistakes, each at one of these lines.
pub spec fn adds_only_at(lines: [Int], before: [Mistake], after: [Mistake]) -> Bool {
  before.is_prefix_of(after) and every at in before.size..after.size { lines.has(after[at].line) }
}

pub spec fn is_blamed(line: Int, mistakes: [Mistake]) -> Bool {
  any mistake in mistakes { mistake.line == line }
}

// Control characters, the separators of lines and paragraphs, and marks of direction.
pub spec fn is_control(code: Int) -> Bool {
  code is 0..=0x1f | 0x7f..=0x9f | 0x61c | 0x200e | 0x200f | 0x2028..=0x202e | 0x2066..=0x2069
}

pub spec fn is_harmless(text: Str) -> Bool {
  every code in utf8_chars(text.bytes) { not is_control(code) }
}

proof fn plain_ascii_is_harmless(text: [u8]) {
  require every byte in text { ' ' <= byte <= '~' }
  claim every code in utf8_chars(text) { not is_control(code) }
}

pub proof fn harmless_texts_join(first: Str, second: Str) {
  claim is_harmless(first + second) == (is_harmless(first) and is_harmless(second))
}

pub proof fn harmless_pieces_join(pieces: [Str]) {
  require every piece in pieces { is_harmless(piece) }
  claim is_harmless(pieces.join(""))

  if pieces.last() is some(last) {
    before = pieces[..pieces.size - 1]
    harmless_pieces_join(before)
    harmless_texts_join(before.join(""), last)
  }
}

fn escape(edit out: Text, char: Char) {
  claim if is_harmless(old out) { is_harmless(out) }

  escaped = "<U+{Int(char).hex(4).upper_ascii()}>"
  proof plain_ascii_is_harmless(escaped)
  out.add(escaped)
}

// Spells out the characters that a terminal would act on, as in <U+001B>.
pub fn printable(text: Str) -> Text {
  claim is_harmless(result)
  claim if every char in text.chars { not char.is_unsafe_to_print() } { result == text }

  var out = ""
  for char in text.chars {
    invariant if every each in text.chars { not each.is_unsafe_to_print() } { out + _rest == text }

    if char.is_unsafe_to_print() { escape(edit out, char) } else { out.push_char(char) }
  }

  out
}

fn is_hard_to_see(char: Char) -> Bool {
  char.is_unsafe_to_print()
    or unicode.is_default_ignorable(char)
    or (char.is_space() and char != ' ')
}

// Quotes text for a message. An invisible character may be the mistake, so those are spelled out
// too.
pub fn quoted(text: Str) -> Text {
  var out = "\""
  for char in text.chars {
    if is_hard_to_see(char) { escape(edit out, char) } else { out.push_char(char) }
  }

  out + "\""
}

expect printable("año\u{1b}[2J\u{202e}") == "año<U+001B>[2J<U+202E>"
expect printable("می\u{200c}روم") == "می\u{200c}روم"
expect quoted("a b\u{a0}c\u{200b}\t") == "\"a b<U+00A0>c<U+200B><U+0009>\""
