// Reads and replaces one column of a line, and leaves the line's other bytes alone.
import ./blocks { Line }
import ./node { Column }

// This is none for a comment, and for a line that doesn't have ten columns.
pub fn get_column(line: Line, column: Column) -> [u8]? {
  values = line.bytes.split('\t').list()
  if line.is_comment() or values.size != 10 { none } else { values[Int(column)] }
}

pub fn with_column(line: Line, column: Column, value: [u8]) -> Line {
  var values = line.bytes.split('\t').list()
  if line.is_comment() or values.size != 10 { return line }

  values[Int(column)] = value
  Line { ..line, bytes: values.join("\t") }
}
