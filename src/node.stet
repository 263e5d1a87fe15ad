// Reads one line of ten columns: a word, a range or an empty node.
import ./blocks { Line }
import ./columns { Column }
import ./encoding { is_text }
import ./id { Id, parse_id, parse_number }
import ./labels {
  features_problem, is_feature_list, is_relation, is_root_relation, is_tag, means_root,
  relation_problem, tag_problem,
}
import ./mistake { Mistake, adds_only_at, quoted }

pub data Node {
  line: Int,
  id: Id,
  form: Text,
  upos: Text = "_",
  head: Size? = none,  // A word's HEAD, if it's a number. 0 marks the root.
  relation: Text = "_",
  has_space_after: Bool = true,
}

pub spec fn lines_of(nodes: [Node]) -> [Int] { nodes.map(node => node.line) }

// Only a word needs a HEAD.
pub spec fn lacks_head(node: Node) -> Bool { node.id is :word(_) and node.head is none }

spec fn value_in(text: Str, column: Column) -> Str {
  text.bytes.parts('\t').get(Int(column))?.utf8() else ""
}

// The node that a line stands for, if it has ten columns and an ID.
pub spec fn node_on(line: Int, text: Str) -> Node? {
  if text.bytes.parts('\t').size != 10 { return none }

  Node {
    line,
    id: try parse_id(value_in(text, :id)),
    form: value_in(text, :form),
    upos: value_in(text, :upos),
    head: parse_number(value_in(text, :head)),
    relation: value_in(text, :deprel),
    has_space_after: not value_in(text, :misc).bytes.parts('|').has("SpaceAfter=No"),
  }
}

pub spec fn node_of(line: Line) -> Node? {
  if line.bytes.starts_with("#") or not is_text(line.bytes) { return none }

  node_on(line.number, try line.bytes.utf8())
}

pub spec fn nodes_of(lines: [Line]) -> [Node] { lines.filter_map(line => node_of(line)) }

// No column is empty, and only three can have whitespace inside them.
spec fn is_well_spaced(column: Column, value: Str) -> Bool {
  chars = value.chars.remaining()
  chars.size > 0
    and if column is :form | :lemma | :misc {
      not chars[0].is_space() and not chars[chars.size - 1].is_space()
    } else {
      every char in chars { not char.is_space() }
    }
}

// What each kind of line may have in each column.
spec fn is_allowed(id: Id, column: Column, value: Str) -> Bool {
  match (id, column) {
    (_, :id | :form | :misc) => true
    (:word(_) | :empty(_, _), :lemma | :xpos | :deps) => true
    (:word(_), :upos) => is_tag(value.bytes)
    (:word(_) | :empty(_, _), :feats) => is_feature_list(value.bytes)
    (:word(_), :head) => parse_number(value) is not none
    (:word(_), :deprel) => is_relation(value.bytes)
    (:empty(_, _), :upos) => value == "_" or is_tag(value.bytes)
    (:range(_, _), :feats) => value == "_" or value == "Typo=Yes"
    else => value == "_"
  }
}

// Joining files leaves this if one had no final line end, and the next began with such a comment.
pub spec fn holds_comment(misc: [u8]) -> Bool {
  misc.contains("# sent_id") or misc.contains("# newdoc")
}

pub fn has_run_in_comment(misc: [u8]) -> Bool {
  claim result == holds_comment(misc)

  misc.contains("# sent_id") or misc.contains("# newdoc")
}

pub const run_in_message = "a comment has run into this line's MISC (were two files joined?)"

spec fn is_correct_value(id: Id, column: Column, value: Str) -> Bool {
  is_well_spaced(column, value) and is_allowed(id, column, value)
}

// All the rules that are about one node's line alone.
pub spec fn is_correct_node(line: Int, text: Str) -> Bool {
  node = node_on(line, text) else return false
  (every column: Column { is_correct_value(node.id, column, value_in(text, column)) })
    and not holds_comment(value_in(text, :misc).bytes)
    and if node.id is :word(_) { (node.head == 0) == means_root(node.relation.bytes) } else { true }
}

fn spacing_problem(column: Column, value: Str) -> Text? {
  claim (result is none) == is_well_spaced(column, value)

  if value.is_empty() { return "is empty (write _ for no value)" }
  if not value.chars.any(char => char.is_space()) { return none }
  if not column.allows_spaces { return "{quoted(value)} must not contain whitespace" }

  chars = value.char_list()
  if chars[0].is_space() or chars[chars.size - 1].is_space() {
    return "{quoted(value)} starts or ends with whitespace"
  }

  none
}

fn head_problem(value: Str) -> Text? {
  if parse_number(value) is not none { return none }

  match parse_id(value) {
    some(:range(_, _)) => "{value} is a range, and only a word can be a head"
    some(:empty(_, _)) => "{value} is an empty node, and only a word can be a head"
    else => "{quoted(value)} must be a word's ID, or 0 for the root"
  }
}

fn word_problem(column: Column, value: Str) -> Text? {
  match column {
    :upos => tag_problem(value)
    :feats => features_problem(value)
    :head => head_problem(value)
    :deprel => relation_problem(value)
    :id | :form | :lemma | :xpos | :deps | :misc => none
  }
}

fn range_problem(column: Column, value: Str) -> Text? {
  if column is :id | :form | :misc or value == "_" { return none }

  // The one feature that belongs to a written token, and not to its words.
  if column == :feats and value == "Typo=Yes" { return none }

  "of a range must be _, not {quoted(value)}"
}

fn empty_node_problem(column: Column, value: Str) -> Text? {
  if value == "_" { return none }
  if column is :head | :deprel { return "of an empty node must be _, not {quoted(value)}" }

  word_problem(column, value)
}

// Says what's wrong with a value, in words that follow its column's title.
fn column_problem(id: Id, column: Column, value: Str) -> Text? {
  claim (result is none) == is_correct_value(id, column, value)

  spacing_problem(column, value) else match id {
    :word(_) => word_problem(column, value)
    :range(_, _) => range_problem(column, value)
    :empty(_, _) => empty_node_problem(column, value)
  }
}

// HEAD and DEPREL both say whether a word is the root, and they have to agree.
fn root_problem(node: Node) -> Text? {
  if node.id is not :word(_) { return none }

  head = try node.head
  if (head == 0) == is_root_relation(node.relation) { return none }
  if head == 0 {
    return "a word with HEAD 0 must have DEPREL root, not {quoted(node.relation)}"
  }

  "a word with DEPREL root must have HEAD 0, not {head}"
}

// Reports the line's mistakes. Returns none if they leave no telling what the line was meant to be.
pub fn parse_node(line: Int, text: Str, edit mistakes: List<Mistake>) -> Node? {
  claim result == node_on(line, text)
  claim adds_only_at([line], old mistakes, mistakes)
  claim (mistakes.size == old mistakes.size) == is_correct_node(line, text)
  claim mistakes.size > old mistakes.size or (result is some(read) and not lacks_head(read))

  values = text.split('\t').list()
  [id_text, form, _, upos, _, _, head, relation, _, misc] = values else {
    message = "expected 10 columns separated by tabs, but found {values.size}"
    mistakes.push(Mistake { line, message })
    return none
  }

  id = parse_id(id_text) else {
    message = "ID {quoted(id_text)} must be a word (3), a range (3-4) or an empty node (3.1)"
    mistakes.push(Mistake { line, message })
    return none
  }

  for at, column in Column.all {
    invariant (mistakes.size == old mistakes.size) == every done: Column {
      if Int(done) < at { is_correct_value(id, done, value_in(text, done)) }
    }

    if column_problem(id, column, values[at]) is some(problem) {
      mistakes.push(Mistake { line, message: "{column.title} {problem}" })
    }
  }

  if has_run_in_comment(misc) { mistakes.push(Mistake { line, message: run_in_message }) }

  has_space_after = not misc.split('|').has("SpaceAfter=No")
  node = Node { line, id, form, upos, head: parse_number(head), relation, has_space_after }
  if root_problem(node) is some(message) { mistakes.push(Mistake { line, message }) }

  node
}
