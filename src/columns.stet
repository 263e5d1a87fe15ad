// Reads and replaces one column of a line, and leaves the line's other bytes alone.
import ./blocks { Line }
import ./node { Column }

// This is none for a comment, and for a line that doesn't have ten columns.
pub spec fn column_of(line: Line, column: Column) -> [u8]? {
  values = line.bytes.parts('\t')
  if line.bytes.starts_with("#") or values.size != 10 { none } else { values[Int(column)] }
}

// Joining pieces adds no byte but the separator.
pub proof fn join_lacks(pieces: [[u8]], separator: [u8], byte: u8) {
  require not separator.has(byte), every piece in pieces { not piece.has(byte) }
  claim not pieces.join(separator).has(byte)

  if pieces.size > 0 { join_lacks(pieces[..pieces.size - 1], separator, byte) }
}

pub proof fn join_splits(pieces: [[u8]], separator: u8) {
  require pieces.size > 0, every piece in pieces { not piece.has(separator) }
  claim pieces.join([separator]).parts(separator) == pieces

  before = pieces[..pieces.size - 1]
  if before.size > 0 { join_splits(before, separator) }
}

pub fn get_column(line: Line, column: Column) -> [u8]? {
  claim result == column_of(line, column)
  claim if result is some(value) { not value.has('\t') }

  values = line.bytes.split('\t').list()
  if line.is_comment() or values.size != 10 { none } else { values[Int(column)] }
}

pub fn with_column(line: Line, column: Column, value: [u8]) -> Line {
  proved require not value.has('\t') and not (column == :id and value.starts_with("#"))
  claim result.number == line.number
  claim if column_of(line, column) is none { result == line }
  claim if column_of(line, column) is not none {
    every other: Column {
      column_of(result, other) == if other == column { value } else { column_of(line, other) }
    }
  }

  var values = line.bytes.split('\t').list()
  if line.is_comment() or values.size != 10 { return line }

  values[Int(column)] = value
  proof join_splits(values, '\t')
  Line { ..line, bytes: values.join("\t") }
}
