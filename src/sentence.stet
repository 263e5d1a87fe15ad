// Decides whether a sentence passes.
import ./draft { Draft }
import ./mistake { Mistake }
import ./node { Node }
import ./numbering { is_well_numbered, numbering_mistake }
import ./spelling { reproduces, spelling_mistake }

// Only `check_sentence` can make one.
pub type Sentence { pub readonly text: Text, pub readonly nodes: List<Node> }
  claim is_well_numbered(@nodes)
  claim reproduces(@nodes, @text.bytes)

// Applies the rules about a whole sentence, and reports each one that it breaks.
pub fn check_sentence(take draft: Draft, edit mistakes: List<Mistake>) -> Sentence? {
  // An unreadable line has been reported already, and its gap would only cause false alarms.
  if not draft.is_complete { return none }

  if not draft.nodes.any(node => node.id is :word(_)) {
    mistakes.push(Mistake { line: draft.first_line, message: "the sentence has no words" })
    return none
  }

  text_comment = draft.required_comment("text", edit mistakes)
  if numbering_mistake(draft.nodes) is some(mistake) {
    mistakes.push(mistake)
    return none
  }

  text = try text_comment
  if spelling_mistake(draft.nodes, text) is some(mistake) {
    mistakes.push(mistake)
    return none
  }

  Sentence { text: text.value, nodes: draft.nodes }
}
