// Lemmas about joining pieces of bytes with a separator.

// Joining pieces adds no byte but the separator.
pub proof fn join_lacks(pieces: [[u8]], separator: [u8], byte: u8) {
  require not separator.has(byte), every piece in pieces { not piece.has(byte) }
  claim not pieces.join(separator).has(byte)

  if pieces.size > 0 { join_lacks(pieces[..pieces.size - 1], separator, byte) }
}

// Splitting undoes joining.
pub proof fn join_splits(pieces: [[u8]], separator: u8) {
  require pieces.size > 0, every piece in pieces { not piece.has(separator) }
  claim pieces.join([separator]).parts(separator) == pieces

  before = pieces[..pieces.size - 1]
  if before.size > 0 { join_splits(before, separator) }
}
