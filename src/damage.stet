// Finds the lines which show that a file is damaged, so that mending it could only do harm.
import ./blocks { Line }
import ./columns { column_of, get_column }
import ./encoding { as_text, is_text }
import ./node { has_run_in_comment, holds_comment, node_of, run_in_message }

pub data DamagedLine { number: Int, message: Text }

pub spec fn is_damaged(line: Line) -> Bool {
  not is_text(line.bytes)
    or (node_of(line) is not none and column_of(line, :misc) is some(misc) and holds_comment(misc))
}

fn damage_in(line: Line) -> Text? {
  claim (result is not none) == is_damaged(line)

  _ = as_text(line.bytes) catch reason { return reason.message }
  if has_run_in_comment(try get_column(line, :misc)) and line.id() is not none {
    return run_in_message
  }

  none
}

fn first_damaged(lines: [Line]) -> DamagedLine? {
  claim result?.number == lines.first_where(line => is_damaged(line))?.number

  for line in lines {
    if damage_in(line) is some(message) { return DamagedLine { number: line.number, message } }
  }

  none
}

// Fails with the first damaged line, if there is one.
pub fn refuse_damage(lines: [Line]) {
  claim fails == any line in lines { is_damaged(line) }

  if first_damaged(lines) is some(line) { fail line }
}
