// Finds the lines which show that a file is damaged, so that mending it could only do harm.
import ./blocks { Line }
import ./columns { column_of, get_column }
import ./draft { node_of }

pub table Damage | message: Str {
  not_utf8       | "the line isn't valid UTF-8"
  nul            | "the line has a NUL byte"
  run_in         | "a comment has run into this line's MISC (were two files joined?)"
}

pub data DamagedLine { number: Int, damage: Damage }

pub spec fn is_text(bytes: [u8]) -> Bool { is_utf8(bytes) and not bytes.has(0) }

// Joining files leaves this if one had no final line end, and the next began with such a comment.
pub spec fn holds_comment(misc: [u8]) -> Bool {
  misc.contains("# sent_id") or misc.contains("# newdoc")
}

pub spec fn is_damaged(line: Line) -> Bool {
  not is_text(line.bytes)
    or (node_of(line) is not none and column_of(line, :misc) is some(misc) and holds_comment(misc))
}

pub fn as_text(bytes: [u8]) -> Str {
  claim fails == not is_text(bytes)
  claim if succeeds { result.bytes == bytes }

  text = bytes.utf8() else fail Damage.not_utf8
  if bytes.has(0) { fail Damage.nul }

  text
}

pub fn has_run_in_comment(misc: [u8]) -> Bool {
  claim result == holds_comment(misc)

  misc.contains("# sent_id") or misc.contains("# newdoc")
}

fn damage_in(line: Line) -> Damage? {
  claim (result is not none) == is_damaged(line)

  _ = as_text(line.bytes) catch damage { return damage }
  if has_run_in_comment(try get_column(line, :misc)) and line.id() is not none { return :run_in }

  none
}

pub fn first_damaged(lines: [Line]) -> DamagedLine? {
  claim result?.number == lines.first_where(line => is_damaged(line))?.number

  for line in lines {
    if damage_in(line) is some(damage) { return DamagedLine { number: line.number, damage } }
  }

  none
}
