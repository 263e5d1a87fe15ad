// Reads a comment line.
import ./blocks { Line }
import ./encoding { as_text, is_text }

// A comment of the form `# key = value`.
pub data Comment { line: Int, key: Text, value: Text }

// The key is between the # and the first =. The value starts after that and at most one space.
pub spec fn comment_on(line: Int, body: [u8]) -> Comment? {
  equals = try body.find('=')
  start = if body.get(equals + 1) == ' ' { equals + 2 } else { equals + 1 }
  Comment { line, key: try body[..equals].trim().utf8(), value: try body[start..].utf8() }
}

pub spec fn comment_of(line: Line) -> Comment? {
  if line.bytes.starts_with("#") and is_text(line.bytes) {
    comment_on(line.number, line.bytes[1..])
  } else {
    none
  }
}

pub spec fn comments_of(lines: [Line]) -> [Comment] { lines.filter_map(line => comment_of(line)) }

pub spec fn has_one(key: Str, comments: [Comment]) -> Bool {
  comments.count(comment => comment.key == key) == 1
}

// The value of the first comment with this key.
pub spec fn comment_value(key: Str, lines: [Line]) -> Text? {
  comments_of(lines).first_where(comment => comment.key == key)?.value
}

// `body` is what follows the #. Just one space is dropped after the =, so that the value is exactly
// what was written.
pub fn parse_comment(line: Int, body: Str) -> Comment? {
  claim result == comment_on(line, body.bytes)

  (key, value) = body.cut('=')
  Comment { line, key: key.trim(), value: (try value).trim_prefix(" ") }
}

// Does the same for a line that isn't yet known to be text, or to be a comment.
pub fn read_comment(line: Line) -> Comment? {
  claim result == comment_of(line)

  if not line.is_comment() { return none }

  text = as_text(line.bytes) catch _ { return none }
  parse_comment(line.number, text.trim_prefix("#"))
}
