// Mends SpaceAfter, so that it says what the text does.
import ./analysis { has_same_links, is_other_item, keeps_analysis, other_items, says_the_same }
import ./blocks { Line }
import ./columns { get_column, with_column }
import ./draft { draft_of }
import ./node { Node }
import ./numbering { numbering_mistake }
import ./spelling { written_tokens }

// Returns the line of each token whose spacing is wrong, with whether the text has a space after
// it. This is none unless the text is the tokens with one space or none between each two. No form
// that can pass starts with a space, so there's only one way to read it.
fn wrong_spacing(tokens: [Node], text: Str) -> Map<Int, Bool>? {
  var wrong = Map<Int, Bool>(), rest = text
  for at, token in tokens {
    rest = try rest.strip_prefix(token.form)
    if at == tokens.size - 1 { break }

    has_space = rest.starts_with(" ")
    rest = rest.trim_prefix(" ")
    if has_space != token.has_space_after { wrong[token.line] = has_space }
  }

  if rest.is_empty() { wrong } else { none }
}

proof fn filtering_keeps_other_items(items: [[u8]]) {
  claim items
      .filter(item => not item.starts_with("SpaceAfter="))
      .filter(item => is_other_item(item))
    == items.filter(item => is_other_item(item))

  if items.size > 0 { filtering_keeps_other_items(items[..items.size - 1]) }
}

fn items_to_keep(misc: [u8]) -> List<[u8]> {
  proved require not misc.has('\t')
  claim every item in result { not item.has('\t') and not item.has('|') }
  claim result.filter(item => is_other_item(item)) == other_items(misc)

  if misc == "_" or misc == "" { return [] }

  proof filtering_keeps_other_items(misc.parts('|'))
  misc.split('|').list().filter(item => not item.starts_with("SpaceAfter="))
}

fn misc_of(items: [[u8]]) -> List<u8> {
  proved require every item in items { not item.has('\t') and not item.has('|') }
  claim not result.has('\t')
  claim result.parts('|') == items
    or (result.parts('|') == ["_".bytes] and items.all(item => item == ""))

  joined = items.join("|")
  if joined.is_empty() { ['_'] } else { joined }
}

fn with_space_after(misc: [u8], has_space: Bool) -> List<u8> {
  proved require not misc.has('\t')
  claim not result.has('\t')
  claim other_items(result) == other_items(misc)

  var items = items_to_keep(misc)
  if not has_space { items.push("SpaceAfter=No") }
  misc_of(items)
}

fn respaced_line(line: Line, wrong: Map<Int, Bool>) -> Line {
  claim says_the_same(line, result) and has_same_links(line, result)

  has_space = wrong.get(line.number) else return line
  misc = get_column(line, :misc) else return line
  with_column(line, :misc, with_space_after(misc, has_space))
}

// This is none if the spacing is right, or if the written tokens can't be told, or differ from the
// text in more than spacing.
pub fn mend_spacing(lines: [Line]) -> List<Line>? {
  claim if result is some(after) { keeps_analysis(lines, after) }

  draft = try draft_of(lines)
  if numbering_mistake(draft.nodes) is not none { return none }

  text = try draft.comments.first_where(comment => comment.key == "text")
  wrong = try wrong_spacing(written_tokens(draft.nodes), text.value)
  if wrong.is_empty() { none } else { lines.map(line => respaced_line(line, wrong)) }
}

expect with_space_after("", false) == "SpaceAfter=No".bytes
