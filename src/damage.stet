// Finds the lines which show that a file is damaged, so that mending it could only do harm.
import ./blocks { Line }

pub table Damage | message: Str {
  not_utf8       | "the line isn't valid UTF-8"
}

pub data DamagedLine { number: Int, damage: Damage }

pub spec fn is_damaged(line: Line) -> Bool { not is_utf8(line.bytes) or line.bytes.has(0) }

fn damage_in(line: Line) -> Damage? {
  claim (result is not none) == is_damaged(line)

  if line.bytes.utf8() is none { :not_utf8 } else { none }
}

pub fn first_damaged(lines: [Line]) -> DamagedLine? {
  claim result?.number == lines.first_where(line => is_damaged(line))?.number

  for line in lines {
    if damage_in(line) is some(damage) { return DamagedLine { number: line.number, damage } }
  }

  none
}
