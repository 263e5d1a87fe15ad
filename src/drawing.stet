// Draws a sentence that has passed as an indented tree.
import ./heads { words_of }
import ./mistake { harmless_pieces_join, harmless_texts_join, is_harmless, printable }
import ./node { Node }
import ./outline { outline }
import ./sentence { Sentence }

// One label for each word, in order. A word inside a range also shows the token that it's part of.
fn word_labels(nodes: [Node]) -> List<Text> {
  claim result.size == words_of(nodes).size
  claim every label in result { is_harmless(label) }

  var labels = List<Text>(), range_end = 0, range_note = ""
  for node in nodes {
    match node.id {
      :word(number) => {
        note = if number <= range_end { range_note[..] } else { "" }
        labels.push(printable("{number} {node.form} ({node.upos}, {node.relation}){note}"))
      }
      :range(_, last) => {
        range_end = last
        range_note = " [{node.id} {node.form}]"
      }
      :empty(_, _) => {}
    }
  }

  labels
}

fn dependent_line(indents: [Str], is_last: Bool, label: Str) -> Text {
  proved require is_harmless(label) and every piece in indents { is_harmless(piece) }
  claim is_harmless(result)

  indent = indents.join("")
  branch = if is_last { "└── " } else { "├── " }
  proof harmless_pieces_join(indents)
  proof harmless_texts_join(branch, label)
  proof harmless_texts_join(indent, branch + label)
  "{indent}{branch}{label}"
}

// Passes on one line at a time, since a deep tree's drawing is much larger than its sentence.
pub fn draw(name: Str, sentence: Sentence, print: fn(Str)) {
  print(printable("# {name}: {sentence.text}"))
  labels = word_labels(sentence.nodes)

  // What each ancestor below the root adds to the indent: a bar, until its last sibling is drawn.
  var indents = List<Str>()
  for row in outline(sentence.heads) {
    invariant every piece in indents { is_harmless(piece) }

    label = labels[row.word - 1]
    if row.depth == 0 {
      print(label)
      continue
    }

    indents.truncate(row.depth - 1)
    print(dependent_line(indents, row.is_last, label))
    indents.push(if row.is_last { "    " } else { "│   " })
  }

  print("")
}
