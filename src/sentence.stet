// Decides whether a sentence passes.
import ./draft { Draft, has_gaps, has_one }
import ./heads { are_heads_of, check_heads, words_of }
import ./mistake { Mistake, adds_only_at }
import ./node { Node }
import ./numbering { is_well_numbered, numbering_mistake }
import ./spelling { reproduces, spelling_mistake }
import ./tree { is_tree }

// Only `check_sentence` can make one.
pub type Sentence {
  pub readonly text: Text,
  pub readonly nodes: List<Node>,
  pub readonly heads: List<Size>,
}
  claim is_well_numbered(@nodes)
  claim reproduces(@nodes, @text.bytes)
  claim are_heads_of(@heads, @nodes.filter(node => node.id is :word(_))) and is_tree(@heads)

// The rules about a whole sentence.
pub spec fn is_sentence(nodes: [Node], text: [u8]) -> Bool {
  words = nodes.filter(node => node.id is :word(_))
  is_well_numbered(nodes)
    and reproduces(nodes, text)
    and (every word in words { word.head is not none })
    and is_tree(words.map(word => word.head else 0))
}

// Applies the rules about a whole sentence, and reports each one that it breaks.
pub fn check_sentence(draft: Draft, edit mistakes: List<Mistake>) -> Sentence? {
  // What passed is this draft, with its own text comment.
  claim if result is some(sentence) {
    draft.is_complete
      and sentence.nodes == draft.nodes
      and draft.comments.first_where(comment => comment.key == "text")?.value == sentence.text
  }

  // It passes with no mistake just if it keeps all the rules.
  claim (result is not none and mistakes.size == old mistakes.size)
    == (draft.is_complete
      and has_one("text", draft.comments)
      and draft.comments.first_where(comment => comment.key == "text") is some(text)
      and is_sentence(draft.nodes, text.value.bytes))

  claim adds_only_at(draft.lines(), old mistakes, mistakes)
  claim if result is none { mistakes.size > old mistakes.size or has_gaps(draft) }

  // An unreadable line has been reported already, and its gap would only cause false alarms.
  if not draft.is_complete { return none }

  words = words_of(draft.nodes)
  if words.is_empty() {
    mistakes.push(Mistake { line: draft.first_line, message: "the sentence has no words" })
    return none
  }

  text_comment = draft.required_comment("text", edit mistakes)
  if numbering_mistake(draft.nodes) is some(mistake) {
    mistakes.push(mistake)
    return none
  }

  heads = check_heads(words, edit mistakes)
  text = try text_comment
  if spelling_mistake(draft.nodes, text) is some(mistake) {
    mistakes.push(mistake)
    return none
  }

  Sentence { text: text.value, nodes: draft.nodes, heads: try heads }
}
