// Whether a sentence's heads form a tree. Words are numbered from 1, the head of word n is
// `heads[n - 1]`, and a head of 0 marks the root.
part proofs/tree

pub type Flaw =
  | no_root
  | extra_root(word: Size, first_root: Size)
  | unknown_head(word: Size)
  | cycle(words: List<Size>)  // Each depends on the next, and the last on the first.

pub spec fn head_of(heads: [Size], word: Int) -> Int {
  if 1 <= word <= heads.size { heads[word - 1] } else { 0 }
}

// Where you get to by following heads this many times.
pub spec fn ancestor(heads: [Size], word: Int, steps: Int) -> Int {
  if steps <= 0 { word } else { ancestor(heads, head_of(heads, word), steps - 1) }
}

pub spec data Steps { count: Int }

pub spec fn leads_to_root(heads: [Size], word: Int) -> Bool {
  any steps: Steps { ancestor(heads, word, steps.count) == 0 }
}

pub spec fn is_tree(heads: [Size]) -> Bool {
  heads.count(head => head == 0) == 1
    and (every head in heads { head <= heads.size })
    and every word in 1..heads.size + 1 { leads_to_root(heads, word) }
}

pub spec fn is_cycle(heads: [Size], words: [Size]) -> Bool {
  words.size > 0
    and (every word in words { 1 <= word <= heads.size })
    and (every at in 1..words.size { head_of(heads, words[at - 1]) == words[at] })
    and head_of(heads, words[words.size - 1]) == words[0]
}

pub spec fn has_flaw(heads: [Size], flaw: Flaw) -> Bool {
  match flaw {
    :no_root => not heads.has(0)
    :extra_root(word, first) =>
      1 <= first < word <= heads.size and heads[first - 1] == 0 and heads[word - 1] == 0
    :unknown_head(word) => 1 <= word <= heads.size and heads[word - 1] > heads.size
    :cycle(words) => is_cycle(heads, words)
  }
}

// Follows the heads up from each word in turn. A walk stops at any word that has been visited, so
// this takes linear time, and it has found a cycle if that word is on its own path.
fn find_cycles(heads: [Size]) -> List<List<Size>> {
  claim every cycle in result { is_cycle(heads, cycle) }
  claim if result.is_empty() {
    every word in 1..heads.size + 1 { leads_to_root(heads, word) }
  }

  var cycles = List<List<Size>>(), is_visited = List.filled(heads.size + 1, false)
  for start in 1..heads.size + 1 {
    invariant if cycles.is_empty() {
      every seen in 1..heads.size + 1 {
        if is_visited[seen] { leads_to_root(heads, seen) }
      }
    }

    spec was_visited = is_visited
    var path = List<Size>(), word: Size = start
    while 1 <= word <= heads.size and not is_visited[word] {
      decreases is_visited.count(is_seen => not is_seen)

      // This is why the path's tail is a cycle if the walk comes back to it.
      invariant is_path_to(heads, path, word)
      invariant word == start or is_visited[start]
      invariant every seen in 1..heads.size + 1 {
        is_visited[seen] == (was_visited[seen] or path.has(seen))
      }

      is_visited[word] = true
      path.push(word)
      word = heads[word - 1]
    }

    if path.find(word) is some(at) {
      cycles.push(path[at..])
    } else {
      proof outside_leads_to_root(heads, word)
      proof path_leads_to_root(heads, path, word)
    }
  }

  cycles
}

pub fn find_flaws(heads: [Size]) -> List<Flaw> {
  claim result.is_empty() == is_tree(heads)
  claim every flaw in result { has_flaw(heads, flaw) }

  var flaws = List<Flaw>(), root: Size? = none
  for at, head in heads {
    invariant (root is none) == (heads[..at].count(each => each == 0) == 0)
    invariant flaws.is_empty()
      == (heads[..at].count(each => each == 0) <= 1
        and every each in heads[..at] { each <= heads.size })

    word = at + 1
    if head > heads.size {
      flaws.push(:unknown_head(word))
    } else if head == 0 {
      if root is some(first_root) { flaws.push(:extra_root(word, first_root)) } else { root = word }
    }
  }

  if root is none { flaws.push(:no_root) }

  cycles = find_cycles(heads)
  if cycles.first() is some(cycle) {
    proof cycle_is_no_tree(heads, cycle)
  }

  flaws + cycles.map(cycle => Flaw.cycle(cycle))
}

// The harm that `is_tree` is there to prevent: no word depends on itself, however indirectly.
pub proof fn no_word_is_its_own_ancestor(heads: [Size], word: Int, steps: Int) {
  require is_tree(heads), 1 <= word <= heads.size, steps > 0
  claim ancestor(heads, word, steps) != word

  prove every exit: Steps {
    if ancestor(heads, word, steps) == word { ancestor(heads, word, exit.count) != 0 }
  } by {
    loop_never_exits(heads, word, steps, exit.count)
  }
}
