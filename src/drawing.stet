// Draws a sentence that has passed as an indented tree.
import ./heads { words_of }
import ./mistake { harmless_pieces_join, harmless_texts_join, is_harmless, printable }
import ./node { Node }
import ./outline { Row, next_depth, outline }
import ./sentence { Sentence }

fn label_of(number: Size, word: Node, note: Str) -> Text {
  printable("{number} {word.form} ({word.upos}, {word.relation}){note}")
}

// One label for each word, in order. A word inside a range also shows the token that it's part of.
fn word_labels(nodes: [Node]) -> List<Text> {
  claim result.size == words_of(nodes).size
  claim every at, word in words_of(nodes) {
    word.id is :word(number) and any note: Text { result[at] == label_of(number, word, note) }
  }

  claim every label in result { is_harmless(label) }

  var labels = List<Text>(), range_end = 0, range_note = ""
  for node in nodes {
    match node.id {
      :word(number) => {
        note = if number <= range_end { range_note[..] } else { "" }
        labels.push(label_of(number, node, note))
      }
      :range(_, last) => {
        range_end = last
        range_note = " [{node.id} {node.form}]"
      }
      :empty(_, _) => {}
    }
  }

  labels
}

spec fn is_one_level(piece: Str) -> Bool { piece == "    " or piece == "│   " }

proof fn levels_add_up(indents: [Str]) {
  require every piece in indents { is_one_level(piece) }
  claim indents.join("").char_count() == 4 * indents.size

  if indents.size > 0 { levels_add_up(indents[..indents.size - 1]) }
}

fn dependent_line(indents: [Str], row: Row, label: Str) -> Text {
  proved require indents.size == row.depth - 1 and every piece in indents { is_one_level(piece) }
  proved require is_harmless(label)

  // The label is indented by four characters for each level.
  claim result.ends_with(label) and result.char_count() == 4 * row.depth + label.char_count()
  claim is_harmless(result)

  indent = indents.join("")
  branch = if row.is_last { "└── " } else { "├── " }
  proof harmless_pieces_join(indents)
  proof levels_add_up(indents)
  proof harmless_texts_join(branch, label)
  proof harmless_texts_join(indent, branch + label)
  "{indent}{branch}{label}"
}

// Passes on one line at a time, since a deep tree's drawing is much larger than its sentence.
pub fn draw(name: Str, sentence: Sentence, print: fn(Str)) {
  print(printable("# {name}: {sentence.text}"))
  labels = word_labels(sentence.nodes)

  // What each ancestor below the root adds to the indent: a bar, until its last sibling is drawn.
  var indents = List<Str>()
  rows = outline(sentence.heads)
  for at, row in rows {
    // An outline skips no level, so there's always an indent for each ancestor of the next row.
    invariant indents.size + 1 >= next_depth(rows[..at])
      and every piece in indents { is_one_level(piece) }

    label = labels[row.word - 1]
    if row.depth == 0 {
      print(label)
      continue
    }

    indents.truncate(row.depth - 1)
    print(dependent_line(indents, row, label))
    indents.push(if row.is_last { "    " } else { "│   " })
  }

  print("")
}
