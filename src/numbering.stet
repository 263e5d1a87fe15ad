// The order of a sentence's IDs.
import ./id { Id }
import ./mistake { Mistake }
import ./node { Node }

pub spec fn word_count(nodes: [Node]) -> Int { nodes.count(node => node.id is :word(_)) }

// Words count up from 1. A range stands right before its first word, covers two or more of the
// sentence's words, and overlaps no other. The empty nodes after word n are n.1, n.2 and so on.
pub spec fn is_in_place(id: Id, before: [Node], total_words: Int) -> Bool {
  match id {
    :word(number) => number == word_count(before) + 1
    :range(first, last) => first == word_count(before) + 1
      and first < last <= total_words
      and every earlier in before {
        if earlier.id is :range(_, end) { end < first }
      }
    :empty(after, index) => after == word_count(before) and match before.last()?.id {
      some(:range(_, _)) => false
      some(:empty(_, previous)) => index == previous + 1
      else => index == 1
    }
  }
}

pub spec fn is_well_numbered(nodes: [Node]) -> Bool {
  every at in 0..nodes.size { is_in_place(nodes[at].id, nodes[..at], word_count(nodes)) }
}

// So the nth word is the one whose ID is n.
pub proof fn words_count_up(nodes: [Node], end: Int) {
  require is_well_numbered(nodes), 0 <= end <= nodes.size
  claim every at, word in nodes[..end].filter(node => node.id is :word(_)) {
    word.id is :word(number) and number == at + 1
  }

  if end > 0 { words_count_up(nodes, end - 1) }
}

// What the lines so far say about the next ID.
data Progress { words: Size = 0, range_end: Size = 0, previous: Id? = none }

fn Progress.problem(self, id: Id, total_words: Int) -> Text? {
  next = @words + 1
  match id {
    :word(number) => if number != next { return "expected word {next}, but found {id}" }
    :range(first, last) => {
      if last <= first { return "range {id} must end after it starts" }
      if first != next { return "range {id} must come right before word {first}" }
      if first <= @range_end { return "range {id} overlaps the range before it" }
      if last > total_words {
        return "range {id} goes past the last word, which is {total_words}"
      }
    }
    :empty(after, index) => {
      if @previous is some(:range(_, _)) {
        return "empty node {id} must not come between a range and its first word"
      }

      expected = if @previous is some(:empty(_, previous)) { previous + 1 } else { 1 }
      if after != @words or index != expected {
        return "expected empty node {@words}.{expected}, but found {id}"
      }
    }
  }

  none
}

// Returns only the first ID that's out of place, since one slip usually displaces all the rest.
pub fn numbering_mistake(nodes: [Node]) -> Mistake? {
  claim (result is none) == is_well_numbered(nodes)
  claim if result is some(mistake) {
    any at, node in nodes {
      mistake.line == node.line
        and not is_in_place(node.id, nodes[..at], word_count(nodes))
        and every done in 0..at {
          is_in_place(nodes[done].id, nodes[..done], word_count(nodes))
        }
    }
  }

  total_words = nodes.count(node => node.id is :word(_))
  var progress = Progress {}
  for at, node in nodes {
    invariant progress.words == word_count(nodes[..at])
    invariant progress.previous == nodes[..at].last()?.id
    invariant every earlier in nodes[..at] {
      if earlier.id is :range(_, end) { end <= progress.range_end }
    }

    invariant progress.range_end == 0
      or any earlier in nodes[..at] { earlier.id is :range(_, end) and end == progress.range_end }
    invariant every done in 0..at { is_in_place(nodes[done].id, nodes[..done], total_words) }

    if progress.problem(node.id, total_words) is some(message) {
      return Mistake { line: node.line, message }
    }

    progress.previous = node.id
    match node.id {
      :word(number) => progress.words = number
      :range(_, last) => progress.range_end = last
      :empty(_, _) => {}
    }
  }

  none
}
