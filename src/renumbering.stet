// Mends IDs that are out of place, and has each reference follow the node that it named.
import ./analysis { keeps_analysis, says_the_same }
import ./blocks { Line }
import ./columns { Column, column_of, get_column, with_column }
import ./draft { draft_of }
import ./id { Id, parse_id }
import ./node { Node }
import ./numbering { numbering_mistake }
import ./proofs/joining { join_lacks }

// The new ID of each node, by its old one.
type NewIds = Map<Id, Id>

// This is none if an ID occurs twice, or if an end of a range isn't one of the words.
fn new_ids_of(nodes: [Node]) -> NewIds? {
  if Set.of(nodes.map(node => node.id)).size < nodes.size { return none }

  var new_ids = Map<Id, Id>(), words: Size = 0, empty_nodes: Size = 0
  for node in nodes {
    match node.id {
      :word(_) => {
        words += 1
        empty_nodes = 0
        new_ids[node.id] = :word(words)
      }
      :empty(_, _) => {
        empty_nodes += 1
        new_ids[node.id] = :empty(words, empty_nodes)
      }
      :range(_, _) => {}  // Its words come after it.
    }
  }

  for node in nodes {
    :range(first, last) = node.id else continue
    some(:word(new_first)) = new_ids.get(:word(first)) else return none
    some(:word(new_last)) = new_ids.get(:word(last)) else return none
    new_ids[node.id] = :range(new_first, new_last)
  }

  new_ids
}

// What a reference becomes, unless it names nothing. A head of 0 stays, and stands before word 1.
fn follow(reference: [u8], new_ids: NewIds) -> Id? {
  if reference == "0" { :word(0) } else { new_ids.get(try parse_id(try reference.utf8())) }
}

// Orders IDs as their lines are ordered: a range, its first word, and then that word's empty nodes.
fn place_of(id: Id) -> (Int, Int) {
  match id {
    :range(first, _) => (first, -1)
    :word(number) => (number, 0)
    :empty(after, index) => (after, index)
  }
}

fn renumbered_deps(deps: [u8], new_ids: NewIds) -> List<u8>? {
  proved require not deps.has('\t')
  claim if result is some(renumbered) { not renumbered.has('\t') }

  if deps == "_" { return deps }

  var items = List<(Id, [u8])>()
  for item in deps.split('|') {
    (head, some(relation)) = item.cut(':') else return none
    items.push((try follow(head, new_ids), relation))
  }

  items.sort_by(((head, _)) => place_of(head))
  written = items.map(((head, relation)) => concat(["{head}:", relation]))
  proof join_lacks(written, "|", '\t')
  written.join("|")
}

// ID and HEAD change in the same way, so where they were equal they still are.
spec fn has_followed(before: Line, after: Line, column: Column, new_ids: NewIds) -> Bool {
  reference = column_of(before, column) else return true
  column_of(after, column) is some(written) and new_reference(reference, new_ids)?.bytes == written
}

fn new_reference(reference: [u8], new_ids: NewIds) -> Text? {
  claim if result is some(text) { not text.bytes.has('\t') and not text.starts_with("#") }
  claim if reference == "0" { result == "0" }

  if reference == "_" { "_" } else { "{try follow(reference, new_ids)}" }
}

fn renumbered_line(line: Line, new_ids: NewIds) -> Line? {
  claim if result is some(after) {
    says_the_same(line, after)
      and has_followed(line, after, :id, new_ids)
      and has_followed(line, after, :head, new_ids)
  }

  if line.is_comment() { return line }

  id = try new_reference(try get_column(line, :id), new_ids)
  head = try new_reference(try get_column(line, :head), new_ids)
  deps = try renumbered_deps(try get_column(line, :deps), new_ids)
  with_column(with_column(with_column(line, :id, id), :head, head), :deps, deps)
}

// This is none if the IDs are in place, or if there's no telling which node a reference names.
pub fn mend_ids(lines: [Line]) -> List<Line>? {
  claim if result is some(after) { keeps_analysis(lines, after) }

  nodes = (try draft_of(lines)).nodes
  if numbering_mistake(nodes) is none { return none }

  new_ids = try new_ids_of(nodes)
  var new_lines = List<Line>()
  for line in lines { new_lines.push(try renumbered_line(line, new_ids)) }

  new_lines
}
