// Mends SpaceAfter, so that it says what the text does.
import ./blocks { Line }
import ./columns { get_column, with_column }
import ./draft { read_draft }
import ./mistake { Mistake }
import ./node { Node }
import ./numbering { numbering_mistake }
import ./spelling { written_tokens }

// Returns the line of each token whose spacing is wrong, with whether the text has a space after
// it. This is none unless the text is the tokens with one space or none between each two. No form
// that can pass starts with a space, so there's only one way to read it.
fn wrong_spacing(tokens: [Node], text: Str) -> Map<Int, Bool>? {
  var wrong = Map<Int, Bool>(), rest = text
  for at, token in tokens {
    rest = try rest.strip_prefix(token.form)
    if at == tokens.size - 1 { break }

    has_space = rest.starts_with(" ")
    rest = rest.trim_prefix(" ")
    if has_space != token.has_space_after { wrong[token.line] = has_space }
  }

  if rest.is_empty() { wrong } else { none }
}

fn with_space_after(misc: [u8], has_space: Bool) -> List<u8> {
  var items = List<[u8]>()
  if misc != "_" and misc != "" {
    items = misc.split('|').list().filter(item => not item.starts_with("SpaceAfter="))
  }

  if not has_space { items.push("SpaceAfter=No") }
  joined = items.join("|")
  if joined.is_empty() { ['_'] } else { joined }
}

// This is none if the written tokens can't be told, or differ from the text in more than spacing.
pub fn respaced(lines: [Line]) -> List<Line>? {
  if lines.is_empty() { return none }

  var ignored = List<Mistake>()
  draft = read_draft(lines, edit ignored)
  if numbering_mistake(draft.nodes) is not none { return none }

  text = try draft.required_comment("text", edit ignored)
  wrong = try wrong_spacing(written_tokens(draft.nodes), text.value)
  lines.map(line => {
    has_space = wrong.get(line.number) else return line
    misc = get_column(line, :misc) else return line
    with_column(line, :misc, with_space_after(misc, has_space))
  })
}

expect with_space_after("", false) == "SpaceAfter=No".bytes
