import ./id { parse_id }

fn check(ids: Str) -> Text {
  var nodes = List<Node>()
  for id in ids.words() {
    nodes.push(Node { line: nodes.size + 1, id: parse_id(id) else panic("not an ID"), form: "x" })
  }

  mistake = numbering_mistake(nodes) else return "ok"
  "{mistake.line}: {mistake.message}"
}

expect check("1 2 3") == "ok"
expect check("1-2 1 2 3-5 3 4 5") == "ok"
expect check("0.1 0.2 1 1.1 2-3 2 2.1 3 3.1") == "ok"
expect check("1 1.1 1.2 1.3 1.4 1.5 1.6 1.7 1.8 1.9 1.10") == "ok"

expect check("2 3") == "1: expected word 1, but found 2"
expect check("1 1") == "2: expected word 2, but found 1"
expect check("1 3 4 5") == "2: expected word 2, but found 3"

expect check("1-1 1") == "1: range 1-1 must end after it starts"
expect check("2-1 1 2") == "1: range 2-1 must end after it starts"
expect check("1 1-2 2") == "2: range 1-2 must come right before word 1"
expect check("2-3 1 2 3") == "1: range 2-3 must come right before word 2"
expect check("1-2 1 2-3 2 3") == "3: range 2-3 overlaps the range before it"
expect check("1-2 1-2 1 2") == "2: range 1-2 overlaps the range before it"
expect check("1 2-3 2 2.1") == "2: range 2-3 goes past the last word, which is 2"

expect check("1 2.1 2") == "2: expected empty node 1.1, but found 2.1"
expect check("1 1.2") == "2: expected empty node 1.1, but found 1.2"
expect check("1 1.1 1.1") == "3: expected empty node 1.2, but found 1.1"

expect check("1 2-3 1.1 2 3")
  == "3: empty node 1.1 must not come between a range and its first word"
