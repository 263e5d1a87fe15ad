// Decides whether a sentence passes.
import ./comment { has_one }
import ./draft { Draft, has_gaps }
import ./heads { are_heads_of, check_heads, words_of }
import ./mistake { Mistake, adds_only_at }
import ./node { Node }
import ./numbering { is_well_numbered, numbering_mistake, words_count_up }
import ./spelling { reproduces, spelling_mistake }
import ./tree { is_tree, no_word_is_its_own_ancestor }

// Only `check_sentence` can make one.
pub type Sentence {
  pub readonly text: Text,
  pub readonly nodes: List<Node>,
  pub readonly heads: List<Size>,
}
  claim is_well_numbered(@nodes)
  claim reproduces(@nodes, @text.bytes)
  claim are_heads_of(@heads, @nodes.filter(node => node.id is :word(_))) and is_tree(@heads)

// A head is the ID of another word of the sentence, so it's never a range or an empty node.
pub proof fn heads_are_words(sentence: Sentence, word: Node) {
  require sentence.nodes.has(word), word.id is :word(_)
  claim word.head is some(head)
    and word.id != :word(head)
    and (head == 0 or any other in sentence.nodes { other.id == :word(head) })

  words = sentence.nodes.filter(node => node.id is :word(_))
  words_count_up(sentence.nodes, sentence.nodes.size)
  if words.find(word) is some(at) {
    no_word_is_its_own_ancestor(sentence.heads, at + 1, 1)
    head = sentence.heads[at]
    prove head == 0 or sentence.nodes.has(words[head - 1])
  }
}

// The rules about a whole sentence.
pub spec fn is_sentence(nodes: [Node], text: [u8]) -> Bool {
  words = nodes.filter(node => node.id is :word(_))
  is_well_numbered(nodes)
    and reproduces(nodes, text)
    and (every word in words { word.head is not none })
    and is_tree(words.map(word => word.head else 0))
}

// Applies the rules about a whole sentence, and reports each one that it breaks.
pub fn check_sentence(draft: Draft, edit mistakes: List<Mistake>) -> Sentence? {
  // What passed is this draft, with its own text comment.
  claim if result is some(sentence) {
    draft.is_complete
      and sentence.nodes == draft.nodes
      and draft.comments.first_where(comment => comment.key == "text")?.value == sentence.text
  }

  // It passes with no mistake just if it keeps all the rules.
  claim (result is not none and mistakes.size == old mistakes.size)
    == (draft.is_complete
      and has_one("text", draft.comments)
      and draft.comments.first_where(comment => comment.key == "text") is some(text)
      and is_sentence(draft.nodes, text.value.bytes))

  claim adds_only_at(draft.lines(), old mistakes, mistakes)
  claim if result is none { mistakes.size > old mistakes.size or has_gaps(draft) }

  // An unreadable line has been reported already, and its gap would only cause false alarms.
  if not draft.is_complete { return none }

  words = words_of(draft.nodes)
  if words.is_empty() {
    mistakes.push(Mistake { line: draft.first_line, message: "the sentence has no words" })
    return none
  }

  text_comment = draft.required_comment("text", edit mistakes)
  if numbering_mistake(draft.nodes) is some(mistake) {
    mistakes.push(mistake)
    return none
  }

  heads = check_heads(words, edit mistakes)
  text = try text_comment
  if spelling_mistake(draft.nodes, text) is some(mistake) {
    mistakes.push(mistake)
    return none
  }

  Sentence { text: text.value, nodes: draft.nodes, heads: try heads }
}
