expect find_flaws([0]).is_empty()
expect find_flaws([2, 0, 4, 2]).is_empty()
expect find_flaws([]) == [:no_root]
expect find_flaws([0, 1, 0, 0]) == [:extra_root(3, 1), :extra_root(4, 1)]
expect find_flaws([0, 4, 2]) == [:unknown_head(2)]
expect find_flaws([0, 2]) == [:cycle([2])]
expect find_flaws([2, 1]) == [:no_root, :cycle([1, 2])]

test "each cycle is reported once, without the words that lead into it" {
  expect find_flaws([2, 3, 2, 0, 7, 5, 6, 3]) == [:cycle([2, 3]), :cycle([5, 7, 6])]
}

// Cayley's formula says that n words can form n^(n-1) trees.
test "of all the ways to give five words heads, 625 are trees" {
  var trees = 0
  for code in 0..7.pow(5) {
    heads = List.filled_by(5, at => Size(code / 7.pow(at) % 7))
    if find_flaws(heads).is_empty() { trees += 1 }
  }

  expect trees == 625
}
