// Finds the lines which show that a file is damaged, so that mending it could only do harm.
import ./blocks { Line }

pub spec fn is_damaged(line: Line) -> Bool { not is_utf8(line.bytes) }
