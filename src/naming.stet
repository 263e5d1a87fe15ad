// Mends a missing sent_id.
import ./analysis { gains_name }
import ./blocks { Block, Line }
import ./draft { comment_of, find_comment, value_of }
import ./validator { Validator, is_correct, is_name }

pub fn has_name(lines: [Line]) -> Bool {
  claim result == (value_of("sent_id", lines) is not none)

  find_comment(lines, "sent_id") is not none
}

// This is none if there's a sent_id comment already, whatever it holds, or if there's no text.
pub fn with_name(lines: [Line], name: Str) -> List<Line>? {
  claim if result is some(after) { gains_name(lines, name, after) }

  if has_name(lines) { return none }

  at = try find_comment(lines, "text")
  var named = copy lines

  // It has no line in the input, so it shares the text's number until the copy is split again.
  named.insert(at, Line { number: lines[at].number, bytes: concat(["# sent_id = ", name]) })
  named
}

// True if any sent_id comment among these lines has this name, wherever it stands.
pub spec fn is_name_in(lines: [Line], name: Str) -> Bool {
  any line in lines {
    comment_of(line) is some(comment) and comment.key == "sent_id" and comment.value == name
  }
}

// True if one of these sentences is correct, and is the first of them to have this sent_id.
pub spec fn passes_as(name: Str, sentences: [List<Line>]) -> Bool {
  any at in 0..sentences.size {
    is_correct(sentences[at])
      and value_of("sent_id", sentences[at]) == name
      and every earlier in 0..at { value_of("sent_id", sentences[earlier]) != name }
  }
}

// The sent_ids of those sentences that pass as they are.
pub fn passing_names(sentences: [List<Line>]) -> Set<Text> {
  claim every name: Text { result.has(name) == passes_as(name, sentences) }

  var names = Set<Text>(), validator = Validator()
  for at, lines in sentences {
    invariant every name: Text { names.has(name) == passes_as(name, sentences[..at]) }
    invariant every name: Text {
      validator.has_seen(name)
        == (is_name(name)
          and any earlier in 0..at { value_of("sent_id", sentences[earlier]) == name })
    }

    if not has_name(lines) { continue }  // It can't pass, and judging it takes time.
    if validator.judge(Block { lines }).verdict is :passed(name, _) { names.add(name) }
  }

  names
}
