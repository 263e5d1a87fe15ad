// Draws a sentence that has passed as an indented tree.
import ./mistake { printable }
import ./node { Node }
import ./outline { outline }
import ./sentence { Sentence }

// One label for each word, in order. A word inside a range also shows the token that it's part of.
fn word_labels(nodes: [Node]) -> List<Text> {
  var labels = List<Text>(), range_end = 0, range_note = ""
  for node in nodes {
    match node.id {
      :word(number) => {
        note = if number <= range_end { range_note[..] } else { "" }
        labels.push(printable("{number} {node.form} ({node.upos}, {node.relation}){note}"))
      }
      :range(_, last) => {
        range_end = last
        range_note = " [{node.id} {node.form}]"
      }
      :empty(_, _) => {}
    }
  }

  labels
}

// Passes on one line at a time, since a deep tree's drawing is much larger than its sentence.
pub fn draw(name: Str, sentence: Sentence, print: fn(Str)) {
  print(printable("# {name}: {sentence.text}"))
  labels = word_labels(sentence.nodes)

  // What each ancestor below the root adds to the indent: a bar, until its last sibling is drawn.
  var indents = List<Str>()
  for row in outline(sentence.heads) {
    label = labels[row.word - 1]
    if row.depth == 0 {
      print(label)
      continue
    }

    indents.truncate(row.depth - 1)
    print("{indents.join("")}{if row.is_last { "└── " } else { "├── " }}{label}")
    indents.push(if row.is_last { "    " } else { "│   " })
  }

  print("")
}
