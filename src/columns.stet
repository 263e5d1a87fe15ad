// The ten columns of a line, and how to read or replace one while its other bytes are left alone.
import ./blocks { Line }
import ./proofs/joining { join_splits }

pub table Column | title: Str | allows_spaces: Bool {
  id             | "ID"       | false
  form           | "FORM"     | true
  lemma          | "LEMMA"    | true
  upos           | "UPOS"     | false
  xpos           | "XPOS"     | false
  feats          | "FEATS"    | false
  head           | "HEAD"     | false
  deprel         | "DEPREL"   | false
  deps           | "DEPS"     | false
  misc           | "MISC"     | true
}

// This is none for a comment, and for a line that doesn't have ten columns.
pub spec fn column_of(line: Line, column: Column) -> [u8]? {
  values = line.bytes.parts('\t')
  if line.bytes.starts_with("#") or values.size != 10 { none } else { values[Int(column)] }
}

pub fn get_column(line: Line, column: Column) -> [u8]? {
  claim result == column_of(line, column)
  claim if result is some(value) { not value.has('\t') }

  values = line.bytes.split('\t').list()
  if line.is_comment() or values.size != 10 { none } else { values[Int(column)] }
}

pub fn with_column(line: Line, column: Column, value: [u8]) -> Line {
  proved require not value.has('\t') and not (column == :id and value.starts_with("#"))
  claim result.number == line.number
  claim if column_of(line, column) is none { result == line }
  claim if column_of(line, column) is not none {
    every other: Column {
      column_of(result, other) == if other == column { value } else { column_of(line, other) }
    }
  }

  var values = line.bytes.split('\t').list()
  if line.is_comment() or values.size != 10 { return line }

  values[Int(column)] = value
  proof join_splits(values, '\t')
  Line { ..line, bytes: values.join("\t") }
}
