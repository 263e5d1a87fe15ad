// The order in which a tree's words are drawn.
import ./tree { Steps, ancestor, head_of, is_tree }

part proofs/outline

// `is_last` is true if the word is the last of its head's dependents.
pub data Row { word: Size, depth: Size, is_last: Bool }

pub spec fn appearances(rows: [Row], word: Int) -> Int { rows.count(row => row.word == word) }

// The word that a reader would take for the head of a new row at this depth: the nearest one above
// it that's indented less, or 0 if there's none.
pub spec fn apparent_head(rows: [Row], depth: Int) -> Int {
  last = rows.last() else return 0
  if last.depth < depth { last.word } else { apparent_head(rows[..rows.size - 1], depth) }
}

// The deepest that a new row can be, since no level is skipped.
pub spec fn next_depth(rows: [Row]) -> Int {
  if rows.last() is some(last) { last.depth + 1 } else { 0 }
}

// Lists the dependents of each word, and at 0 the root.
fn group_by_head(heads: [Size]) -> List<List<Size>> {
  proved require every head in heads { head <= heads.size }
  claim is_grouping(result, heads, heads.size)

  var dependents = List.filled(heads.size + 1, List<Size>())
  for at, head in heads { dependents[head].push(at + 1) }

  dependents
}

// Stacks up sibling words so that the first is popped first.
fn push_siblings(edit waiting: List<Row>, words: [Size], depth: Size) {
  claim waiting.size >= old waiting.size and waiting[..old waiting.size] == old waiting
  claim every row in waiting[old waiting.size..] { words.has(row.word) and row.depth == depth }
  claim every word: Size {
    appearances(waiting, word) == appearances(old waiting, word) + words.count_of(word)
  }

  for at, word in reverse words {
    invariant every each: Size {
      appearances(waiting, each) == appearances(old waiting, each) + words[at..].count_of(each)
    }

    waiting.push(Row { word, depth, is_last: at == words.size - 1 })
  }
}

// Each word is followed by its dependents in sentence order, and each of those by its own. This
// keeps its own stack, since a tree can be as deep as its sentence is long.
pub fn outline(heads: [Size]) -> List<Row> {
  proved require is_tree(heads)
  claim terminates
  claim every row in result { 1 <= row.word <= heads.size }
  claim every word in 1..heads.size + 1 { appearances(result, word) == 1 }
  claim every at, row in result {
    apparent_head(result[..at], row.depth) == head_of(heads, row.word)
  }

  claim every at, row in result { row.depth <= next_depth(result[..at]) }

  dependents = group_by_head(heads)
  var rows = List<Row>(), waiting = List<Row>()
  push_siblings(edit waiting, dependents[0], 0)
  while waiting.pop() is some(row) {
    decreases heads.size - rows.size

    // No word is drawn twice, which is why the loop ends.
    invariant rows.size <= heads.size and has_no_repeats(rows)
    invariant every each in waiting { 1 <= each.word <= heads.size }
    invariant follows_heads(heads, rows, waiting)
    invariant every each in waiting { apparent_head(rows, each.depth) == head_of(heads, each.word) }
    invariant every each in waiting { each.depth <= next_depth(rows) }
    invariant every top in 0..waiting.size {
      every at in 0..top { waiting[at].depth <= waiting[top].depth }
    }

    proof is_not_drawn_yet(heads, rows, waiting + [row], row.word)
    proof new_row_fits(heads, rows, row)
    rows.push(row)
    push_siblings(edit waiting, dependents[row.word], row.depth + 1)
  }

  proof all_appear_once(heads, rows)
  rows
}

test "dependents follow their head, in sentence order" {
  expect outline([3, 4, 0, 3, 3]).map(row => (row.word, row.depth, row.is_last))
    == [(3, 0, true), (1, 1, false), (4, 1, false), (2, 2, true), (5, 1, true)]
}

test "a very deep tree doesn't overflow the stack" {
  expect outline(List.filled_by(200_000, at => Size(at))).last()?.depth == 199_999
}
