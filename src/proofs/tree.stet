// Lemmas about following heads.
part of tree

// Each word of the path depends on the next, and the last one on `end`.
spec fn is_path_to(heads: [Size], path: [Size], end: Int) -> Bool {
  (every word in path { 1 <= word <= heads.size })
    and (every at in 1..path.size { head_of(heads, path[at - 1]) == path[at] })
    and (path.size == 0 or head_of(heads, path[path.size - 1]) == end)
}

proof fn leads_to_root_in(heads: [Size], word: Int, steps: Steps) {
  require ancestor(heads, word, steps.count) == 0
  claim leads_to_root(heads, word)
}

// A walk also ends at a head that's out of range, which is reported as a flaw of its own.
proof fn outside_leads_to_root(heads: [Size], word: Int) {
  claim if not (1 <= word <= heads.size) { leads_to_root(heads, word) }

  if not (1 <= word <= heads.size) { leads_to_root_in(heads, word, Steps { count: 1 }) }
}

proof fn dependent_leads_to_root(heads: [Size], word: Int) {
  require leads_to_root(heads, head_of(heads, word))
  claim leads_to_root(heads, word)

  prove every steps: Steps {
    if ancestor(heads, head_of(heads, word), steps.count) == 0 { leads_to_root(heads, word) }
  } by {
    leads_to_root_in(heads, word, Steps { count: max(steps.count, 0) + 1 })
  }
}

proof fn path_leads_to_root(heads: [Size], path: [Size], end: Int) {
  require is_path_to(heads, path, end)
  claim if leads_to_root(heads, end) {
    every word in path { leads_to_root(heads, word) }
  }

  if leads_to_root(heads, end) and path.last() is some(last) {
    dependent_leads_to_root(heads, last)
    path_leads_to_root(heads, path[..path.size - 1], last)
  }
}

proof fn cycle_never_exits(heads: [Size], cycle: [Size], at: Int, steps: Int) {
  require is_cycle(heads, cycle), 0 <= at < cycle.size
  claim ancestor(heads, cycle[at], steps) != 0
  decreases max(steps, 0)

  if steps > 0 {
    cycle_never_exits(heads, cycle, if at + 1 < cycle.size { at + 1 } else { 0 }, steps - 1)
  }
}

proof fn cycle_is_no_tree(heads: [Size], cycle: [Size]) {
  require is_cycle(heads, cycle)
  claim not is_tree(heads)

  prove every steps: Steps { ancestor(heads, cycle[0], steps.count) != 0 } by {
    cycle_never_exits(heads, cycle, 0, steps.count)
  }
}

proof fn steps_add_up(heads: [Size], word: Int, first: Int, second: Int) {
  require first >= 0, second >= 0
  claim ancestor(heads, word, first + second)
    == ancestor(heads, ancestor(heads, word, first), second)

  if first > 0 { steps_add_up(heads, head_of(heads, word), first - 1, second) }
}

proof fn nothing_is_above_root(heads: [Size], steps: Int) { claim ancestor(heads, 0, steps) == 0 }

proof fn loop_never_exits(heads: [Size], word: Int, period: Int, steps: Int) {
  require word != 0, period > 0, ancestor(heads, word, period) == word
  claim ancestor(heads, word, steps) != 0
  decreases max(steps, 0)

  if steps >= period {
    steps_add_up(heads, word, period, steps - period)
    loop_never_exits(heads, word, period, steps - period)
  } else if steps > 0 {
    steps_add_up(heads, word, steps, period - steps)
    nothing_is_above_root(heads, period - steps)
  }
}
