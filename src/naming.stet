// Mends a missing sent_id.
import ./analysis { gains_name }
import ./blocks { Line }
import ./draft { find_comment }

// This is none if there's a sent_id comment already, whatever it holds, or if there's no text.
pub fn with_name(lines: [Line], name: Str) -> List<Line>? {
  claim if result is some(after) { gains_name(lines, name, after) }

  if find_comment(lines, "sent_id") is not none { return none }

  at = try find_comment(lines, "text")
  var named = copy lines

  // It has no line in the input, so it shares the text's number until the copy is split again.
  named.insert(at, Line { number: lines[at].number, bytes: concat(["# sent_id = ", name]) })
  named
}
