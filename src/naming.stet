// Mends a missing sent_id.
import ./analysis { gains_name }
import ./blocks { Line }
import ./comment { comment_of, comment_value, read_comment }

pub fn has_name(lines: [Line]) -> Bool {
  claim result == (comment_value("sent_id", lines) is not none)

  lines.any(line => read_comment(line)?.key == "sent_id")
}

// This is none if there's a sent_id comment already, whatever it holds, or if there's no text.
pub fn mend_sent_id(lines: [Line], name: Str) -> List<Line>? {
  claim if result is some(after) { gains_name(lines, name, after) }

  if has_name(lines) { return none }

  at = try lines.find_where(line => read_comment(line)?.key == "text")
  var named = copy lines

  // It has no line in the input, so it shares the text's number until the copy is split again.
  named.insert(at, Line { number: lines[at].number, bytes: concat(["# sent_id = ", name]) })
  named
}

// True if any sent_id comment among these lines has this name, wherever it stands.
pub spec fn is_name_in(lines: [Line], name: Str) -> Bool {
  any line in lines {
    comment_of(line) is some(comment) and comment.key == "sent_id" and comment.value == name
  }
}

pub fn add_names(lines: [Line], edit names: Set<Text>) {
  claim every name: Text {
    names.has(name) == ((old names).has(name) or is_name_in(lines, name))
  }

  for line in lines {
    if read_comment(line) is some(comment) and comment.key == "sent_id" { names.add(comment.value) }
  }
}

// Where a sentence stands in its file, from 1.
pub type Place = Int where it >= 1

// The names that a sentence may get are sN, sN-2, sN-3 and so on, where N is its place.
spec fn nth_name(place: Place, attempt: Int) -> [u8] {
  if attempt == 1 {
    ['s'] + decimal(place)
  } else {
    ['s'] + decimal(place) + ['-'] + decimal(attempt)
  }
}

pub spec fn is_first_free(name: Str, place: Place, taken: Set<Text>) -> Bool {
  not taken.has(name) and any attempt: Int {
    attempt >= 1 and name.bytes == nth_name(place, attempt) and every earlier in 1..attempt {
      any other: Text { taken.has(other) and other.bytes == nth_name(place, earlier) }
    }
  }
}

pub fn free_name(place: Place, taken: Set<Text>) -> Text {
  claim is_first_free(result, place, taken)

  var name = "s{place}", attempt = 1
  while taken.has(name) {
    invariant attempt >= 1 and name.bytes == nth_name(place, attempt)
    invariant every earlier in 1..attempt {
      any other: Text { taken.has(other) and other.bytes == nth_name(place, earlier) }
    }

    attempt += 1
    name = "s{place}-{attempt}"
  }

  name
}
