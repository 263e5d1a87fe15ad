// Draws a sentence that has passed as an indented tree.
import ./heads { words_of }
import ./mistake { harmless_pieces_join, harmless_texts_join, is_harmless, printable }
import ./node { Node }
import ./numbering { is_well_numbered, word_count }
import ./outline { Row, next_depth, outline }
import ./sentence { Sentence }

// A word, and the range that it's inside, if any.
data Entry { number: Size, word: read Node, range: read Node? }

// A word inside a range also shows the token that it's part of.
fn Entry.label(self) -> Text {
  claim is_harmless(result)

  note = if @range is some(range) { " [{range.id} {range.form}]" } else { "" }
  printable("{@number} {@word.form} ({@word.upos}, {@word.relation}){note}")
}

spec fn covers(node: Node, word: Int) -> Bool {
  node.id is :range(first, last) and first <= word <= last
}

// One entry for each word, in order.
fn word_entries(nodes: [Node]) -> List<Entry> {
  proved require is_well_numbered(nodes)
  claim result.size == words_of(nodes).size
  claim every at, word in words_of(nodes) {
    result[at].word == word and word.id == :word(result[at].number)
  }

  // A word is shown as part of just the token that covers it, if any does.
  claim every entry in result {
    match entry.range {
      some(range) => nodes.has(range) and covers(range, entry.number)
      none => every node in nodes { not covers(node, entry.number) }
    }
  }

  var entries = List<Entry>(), range_end = 0, latest_range: read Node? = none
  for at, node in nodes {
    invariant every earlier in nodes[..at] {
      if earlier.id is :range(_, end) { end <= range_end }
    }

    invariant match latest_range {
      some(range) => nodes.has(range)
        and range.id is :range(first, end)
        and end == range_end
        and first <= word_count(nodes[..at]) + 1
      none => range_end == 0
    }

    match node.id {
      :word(number) => {
        range = if number <= range_end { latest_range } else { none }
        entries.push(Entry { number, word: node, range })
      }
      :range(_, last) => {
        range_end = last
        latest_range = node
      }
      :empty(_, _) => {}
    }
  }

  entries
}

spec fn is_one_level(piece: Str) -> Bool { piece == "    " or piece == "│   " }

proof fn levels_add_up(indents: [Str]) {
  require every piece in indents { is_one_level(piece) }
  claim indents.join("").char_count() == 4 * indents.size

  if indents.size > 0 { levels_add_up(indents[..indents.size - 1]) }
}

fn dependent_line(indents: [Str], row: Row, label: Str) -> Text {
  proved require indents.size == row.depth - 1 and every piece in indents { is_one_level(piece) }
  proved require is_harmless(label)

  // The label is indented by four characters for each level.
  claim result.ends_with(label) and result.char_count() == 4 * row.depth + label.char_count()
  claim is_harmless(result)

  indent = indents.join("")
  branch = if row.is_last { "└── " } else { "├── " }
  proof harmless_pieces_join(indents)
  proof levels_add_up(indents)
  proof harmless_texts_join(branch, label)
  proof harmless_texts_join(indent, branch + label)
  "{indent}{branch}{label}"
}

// Makes one line at a time, since a deep tree or a long range is drawn much larger than it's
// written.
pub fn draw(name: Str, sentence: Sentence, print: fn(Str)) {
  print(printable("# {name}: {sentence.text}"))
  entries = word_entries(sentence.nodes)

  // What each ancestor below the root adds to the indent: a bar, until its last sibling is drawn.
  var indents = List<Str>()
  rows = outline(sentence.heads)
  for at, row in rows {
    // An outline skips no level, so there's always an indent for each ancestor of the next row.
    invariant indents.size + 1 >= next_depth(rows[..at])
      and every piece in indents { is_one_level(piece) }

    label = entries[row.word - 1].label()
    if row.depth == 0 {
      print(label)
      continue
    }

    indents.truncate(row.depth - 1)
    print(dependent_line(indents, row, label))
    indents.push(if row.is_last { "    " } else { "│   " })
  }

  print("")
}
