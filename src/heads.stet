// Reports a tree's flaws at the lines of the words that they're about.
import ./mistake { Mistake, adds_only_at }
import ./node { Node, lines_of }
import ./tree { Flaw, find_flaws, has_flaw, is_tree }

// The words alone, since neither a range nor an empty node has a place in the tree.
pub fn words_of(nodes: [Node]) -> List<Node> { nodes.filter(node => node.id is :word(_)) }

// True if these are the words' heads, in order.
pub spec fn are_heads_of(heads: [Size], words: [Node]) -> Bool {
  heads.size == words.size and every at, word in words { word.head == heads[at] }
}

fn describe(flaw: Flaw, words: [Node], heads: [Size]) -> Mistake {
  proved require words.size == heads.size and words.size > 0 and has_flaw(heads, flaw)

  (word, message) = match flaw {
    :no_root => (1, "the sentence has no root (no word has HEAD 0)")
    :extra_root(word, first) => (word, "word {word} is a second root, after word {first}")
    :unknown_head(word) =>
      (word, "HEAD {heads[word - 1]} is past the last word, which is {words.size}")
    :cycle([word]) => (word, "word {word} is its own head")
    :cycle(cycle) => {
      path = cycle.map(word => "{word}").join(" -> ")
      (cycle[0], "the heads form a cycle: {path} -> {cycle[0]}")
    }
  }

  Mistake { line: words[word - 1].line, message }
}

// Returns the words' heads if they form a tree.
pub fn check_heads(words: [Node], edit mistakes: List<Mistake>) -> List<Size>? {
  require not words.is_empty()
  claim if result is some(heads) { are_heads_of(heads, words) and is_tree(heads) }
  claim every given: List<Size> {
    if are_heads_of(given, words) and is_tree(given) {
      result == given and mistakes == old mistakes
    }
  }

  claim adds_only_at(lines_of(words), old mistakes, mistakes)
  claim if result is none {
    mistakes.size > old mistakes.size or any word in words { word.head is none }
  }

  var heads = List<Size>()
  for word in words {
    heads.push(try word.head)  // A HEAD that isn't a number was reported with its line.
  }

  flaws = find_flaws(heads)
  for flaw in flaws { mistakes.push(describe(flaw, words, heads)) }
  if flaws.is_empty() { heads } else { none }
}
