// Whether a sentence's tokens reproduce its text.
import unicode
import ./comment { Comment }
import ./mistake { Mistake, quoted }
import ./node { Node, lines_of }
import ./numbering { is_well_numbered, word_count }

// A range supplies its own spelling in place of its words, and empty nodes supply nothing.
pub spec fn is_written(node: Node, sentence: [Node]) -> Bool {
  match node.id {
    :word(number) => every other in sentence {
      if other.id is :range(first, last) { not (first <= number <= last) }
    }
    :range(_, _) => true
    :empty(_, _) => false
  }
}

// Tokens are separated by spaces, except after those marked SpaceAfter=No.
pub spec fn joined(tokens: [Node]) -> [u8] {
  last = tokens.last() else return []
  before = tokens[..tokens.size - 1]
  if before.last() is some(previous) and previous.has_space_after {
    joined(before) + [' '] + last.form.bytes
  } else {
    joined(before) + last.form.bytes
  }
}

pub spec fn reproduces(nodes: [Node], text: [u8]) -> Bool {
  joined(nodes.filter(node => is_written(node, nodes))) == text
}

pub fn written_tokens(nodes: [Node]) -> List<Node> {
  proved require is_well_numbered(nodes)
  claim result == nodes.filter(node => is_written(node, nodes))

  var tokens = List<Node>(), range_end = 0
  for at, node in nodes {
    invariant tokens == nodes[..at].filter(each => is_written(each, nodes))
    invariant every earlier in nodes[..at] {
      if earlier.id is :range(_, end) { end <= range_end }
    }

    invariant range_end == 0 or any earlier in nodes[..at] {
      earlier.id is :range(first, end) and end == range_end and first <= word_count(nodes[..at]) + 1
    }

    match node.id {
      :word(number) => if number > range_end { tokens.push(node) }
      :range(_, last) => {
        tokens.push(node)
        range_end = last
      }
      :empty(_, _) => {}
    }
  }

  tokens
}

fn join(tokens: [Node]) -> Text {
  claim result.bytes == joined(tokens)

  var text = ""
  for at, token in tokens {
    if at > 0 and tokens[at - 1].has_space_after { text.push(' ') }
    text.add(token.form)
  }

  text
}

// Quotes the start of the text that's left: about as much as `expected`, and a little more.
fn excerpt(rest: Str, expected: Str = "") -> Text {
  if rest.is_empty() { return "has ended" }

  shown = unicode.first_graphemes(rest, expected.char_count() + 15)
  "continues {quoted(shown)}{if shown.size < rest.size { "..." } else { "" }}"
}

// Blames the first token at which the two part ways, or the comment if it has text left over.
fn explain_difference(tokens: [Node], text: Comment) -> Mistake {
  var rest: Str = text.value
  for at, token in tokens {
    line = token.line
    form = quoted(token.form)
    rest = rest.strip_prefix(token.form) else {
      message = "token {form} doesn't match the text, which {excerpt(rest, token.form)}"
      return Mistake { line, message }
    }

    // Whatever is missing or left over at the end, spacing isn't to blame.
    if at == tokens.size - 1 or rest.is_empty() { continue }
    if token.has_space_after {
      rest = rest.strip_prefix(" ") else {
        message = "token {form} lacks SpaceAfter=No, but the text {excerpt(rest)} with no space"
        return Mistake { line, message }
      }
    } else if rest.starts_with(" ") {
      return Mistake { line, message: "token {form} has SpaceAfter=No, but the text has a space" }
    }
  }

  Mistake { line: text.line, message: "after the last token, the text {excerpt(rest)}" }
}

pub fn spelling_mistake(nodes: [Node], text: Comment) -> Mistake? {
  proved require is_well_numbered(nodes)
  claim (result is none) == reproduces(nodes, text.value.bytes)
  claim if result is some(mistake) {
    mistake.line == text.line or lines_of(nodes).has(mistake.line)
  }

  tokens = written_tokens(nodes)
  if join(tokens) == text.value { none } else { explain_difference(tokens, text) }
}
