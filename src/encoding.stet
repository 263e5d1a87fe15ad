// The rules for how a line is encoded.
import unicode

// Why a line can't be read at all.
pub table NotText | message: Str {
  not_utf8        | "the line isn't valid UTF-8"
  nul             | "the line has a NUL byte"
}

pub spec fn is_text(bytes: [u8]) -> Bool { is_utf8(bytes) and not bytes.has(0) }

pub fn as_text(bytes: [u8]) -> Str {
  claim fails == not is_text(bytes)
  claim if succeeds { result.bytes == bytes }

  text = bytes.utf8() else fail NotText.not_utf8
  if bytes.has(0) { fail NotText.nul }

  text
}

// A line that breaks these rules is a mistake, but can still be read.
pub spec fn is_well_encoded(text: Str) -> Bool {
  not text.bytes.has('\r') and unicode.nfc_spec(text.bytes) == text.bytes
}

pub fn encoding_problem(text: Str) -> Str? {
  claim (result is none) == is_well_encoded(text)

  if text.has('\r') { return "the line has a carriage return inside it" }
  if not text.is_ascii() and unicode.nfc(text) != text {
    return "the line isn't in Unicode's composed form (NFC)"
  }

  none
}
