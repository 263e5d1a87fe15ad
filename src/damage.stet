// Finds the lines which show that a file is damaged, so that mending it could only do harm.
import ./blocks { Line }

pub table Damage | message: Str {
  not_utf8       | "the line isn't valid UTF-8"
  nul            | "the line has a NUL byte"
}

pub data DamagedLine { number: Int, damage: Damage }

pub spec fn is_text(bytes: [u8]) -> Bool { is_utf8(bytes) and not bytes.has(0) }

pub spec fn is_damaged(line: Line) -> Bool { not is_text(line.bytes) }

pub fn as_text(bytes: [u8]) -> Str {
  claim fails == not is_text(bytes)
  claim if succeeds { result.bytes == bytes }

  text = bytes.utf8() else fail Damage.not_utf8
  if bytes.has(0) { fail Damage.nul }

  text
}

fn damage_in(line: Line) -> Damage? {
  claim (result is not none) == is_damaged(line)

  _ = as_text(line.bytes) catch damage { return damage }
  none
}

pub fn first_damaged(lines: [Line]) -> DamagedLine? {
  claim result?.number == lines.first_where(line => is_damaged(line))?.number

  for line in lines {
    if damage_in(line) is some(damage) { return DamagedLine { number: line.number, damage } }
  }

  none
}
