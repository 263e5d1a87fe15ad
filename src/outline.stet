// The order in which a tree's words are drawn.

// `is_last` is true if the word is the last of its head's dependents.
pub data Row { word: Size, depth: Size, is_last: Bool }

// Lists the dependents of each word, and at 0 the root.
fn group_by_head(heads: [Size]) -> List<List<Size>> {
  var dependents = List.filled(heads.size + 1, List<Size>())
  for at, head in heads { dependents[head].push(at + 1) }
  dependents
}

// Each word is followed by its dependents in sentence order, and each of those by its own. This
// keeps its own stack, since a tree can be as deep as its sentence is long.
pub fn outline(heads: [Size]) -> List<Row> {
  dependents = group_by_head(heads)
  var rows = List<Row>()
  var waiting: List<Row> = [Row { word: dependents[0][0], depth: 0, is_last: true }]
  while waiting.pop() is some(row) {
    rows.push(row)
    below = dependents[row.word]
    for at, word in reverse below {
      waiting.push(Row { word, depth: row.depth + 1, is_last: at == below.size - 1 })
    }
  }

  rows
}

test "dependents follow their head, in sentence order" {
  expect outline([3, 4, 0, 3, 3]).map(row => (row.word, row.depth, row.is_last))
    == [(3, 0, true), (1, 1, false), (4, 1, false), (2, 2, true), (5, 1, true)]
}

test "a very deep tree doesn't overflow the stack" {
  expect outline(List.filled_by(200_000, at => Size(at))).last()?.depth == 199_999
}
