// Why an outline has each word once.
part of outline

// Each of the first `count` words is listed once under its head, and nothing else is listed.
spec fn is_grouping(dependents: [List<Size>], heads: [Size], count: Int) -> Bool {
  dependents.size == heads.size + 1 and every head, words in dependents {
    (every word in words { 1 <= word <= count and head_of(heads, word) == head })
      and every word in 1..heads.size + 1 {
        words.count_of(word) == if word <= count and head_of(heads, word) == head { 1 } else { 0 }
      }
  }
}

// The root has been stacked once, and any other word as often as its head has been drawn.
spec fn follows_heads(heads: [Size], rows: [Row], waiting: [Row]) -> Bool {
  every word in 1..heads.size + 1 {
    appearances(rows, word) + appearances(waiting, word)
      == if head_of(heads, word) == 0 { 1 } else { appearances(rows, head_of(heads, word)) }
  }
}

proof fn appears_once(heads: [Size], rows: [Row], word: Int, steps: Int) {
  require is_tree(heads), follows_heads(heads, rows, []), 1 <= word <= heads.size
  require ancestor(heads, word, steps) == 0
  claim appearances(rows, word) == 1
  decreases max(steps, 0)

  if head_of(heads, word) != 0 { appears_once(heads, rows, head_of(heads, word), steps - 1) }
}

proof fn all_appear_once(heads: [Size], rows: [Row]) {
  require is_tree(heads), follows_heads(heads, rows, [])
  claim every word in 1..heads.size + 1 { appearances(rows, word) == 1 }

  prove every word in 1..heads.size + 1 { appearances(rows, word) == 1 } by {
    prove every steps: Steps {
      if ancestor(heads, word, steps.count) == 0 { appearances(rows, word) == 1 }
    } by {
      appears_once(heads, rows, word, steps.count)
    }
  }
}

proof fn is_stacked_at_most_once(
  heads: [Size],
  rows: [Row],
  waiting: [Row],
  word: Int,
  steps: Int,
) {
  require is_tree(heads), follows_heads(heads, rows, waiting), 1 <= word <= heads.size
  require ancestor(heads, word, steps) == 0
  claim appearances(rows, word) + appearances(waiting, word) <= 1
  decreases max(steps, 0)

  if head_of(heads, word) != 0 {
    is_stacked_at_most_once(heads, rows, waiting, head_of(heads, word), steps - 1)
  }
}

proof fn is_not_drawn_yet(heads: [Size], rows: [Row], waiting: [Row], word: Int) {
  require is_tree(heads), follows_heads(heads, rows, waiting), 1 <= word <= heads.size
  require appearances(waiting, word) > 0
  claim appearances(rows, word) == 0

  prove every steps: Steps {
    if ancestor(heads, word, steps.count) == 0 { appearances(rows, word) == 0 }
  } by {
    is_stacked_at_most_once(heads, rows, waiting, word, steps.count)
  }
}

spec fn has_no_repeats(rows: [Row]) -> Bool {
  every later in 0..rows.size {
    every at in 0..later { rows[at].word != rows[later].word }
  }
}

// Each turn of the loop draws a new word, so it has to end.
proof fn new_row_fits(heads: [Size], rows: [Row], row: Row) {
  require every each in rows + [row] { 1 <= each.word <= heads.size }
  require has_no_repeats(rows), appearances(rows, row.word) == 0
  claim has_no_repeats(rows + [row]) and rows.size < heads.size

  pigeonhole_in_range(rows + [row], each => each.word, 1, heads.size + 1)
}
