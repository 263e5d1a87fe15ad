// Reads a sentence's lines one by one, before any rule about the whole sentence is checked.
import ./blocks { Line, numbers_of }
import ./comment { Comment, comments_of, has_one, parse_comment }
import ./encoding { as_text, encoding_problem, is_text, is_well_encoded }
import ./mistake { Mistake, adds_only_at, is_blamed }
import ./node { Node, is_correct_node, lacks_head, lines_of, node_of, nodes_of, parse_node }

pub data Draft {
  first_line: Int,
  comments: List<Comment> = [],
  nodes: List<Node> = [],
  is_complete: Bool = true,  // False if a line couldn't be read, so that `nodes` may have a gap.
}

// The lines at which a mistake in this draft can be reported.
pub spec fn Draft.lines(self) -> [Int] {
  [@first_line] + @comments.map(comment => comment.line) + lines_of(@nodes)
}

pub spec fn has_gaps(draft: Draft) -> Bool {
  not draft.is_complete or any node in draft.nodes { lacks_head(node) }
}

pub spec fn is_readable(line: Line) -> Bool {
  is_text(line.bytes) and (line.bytes.starts_with("#") or node_of(line) is not none)
}

// All the rules that are about one line, given the lines of its sentence that are `before` it.
pub spec fn is_correct_line(line: Line, before: [Line]) -> Bool {
  text = line.bytes.utf8() else return false
  is_text(line.bytes)
    and is_well_encoded(text)
    and if line.bytes.starts_with("#") {
      nodes_of(before).is_empty()
    } else {
      is_correct_node(line.number, text)
    }
}

pub spec fn are_correct_lines(lines: [Line]) -> Bool {
  every at, line in lines { is_correct_line(line, lines[..at]) }
}

pub fn read_draft(lines: [Line], edit mistakes: List<Mistake>) -> Draft {
  require not lines.is_empty()

  // The draft is what the lines say, with nothing added, left out or moved.
  claim result.first_line == lines[0].number
  claim result.comments == comments_of(lines)
  claim result.nodes == nodes_of(lines)
  claim result.is_complete == every line in lines { is_readable(line) }

  claim every line in result.lines() { numbers_of(lines).has(line) }
  claim adds_only_at(numbers_of(lines), old mistakes, mistakes)
  claim if has_gaps(result) { mistakes.size > old mistakes.size }
  claim (mistakes.size == old mistakes.size) == are_correct_lines(lines)

  // Each line that's wrong is blamed by its own number, and no other is.
  claim every number: Int {
    is_blamed(number, mistakes[old mistakes.size..]) == any at, line in lines {
      line.number == number and not is_correct_line(line, lines[..at])
    }
  }

  var draft = Draft { first_line: lines[0].number }
  for at, Line { number: line, bytes } in lines {
    invariant draft.comments == comments_of(lines[..at])
    invariant draft.nodes == nodes_of(lines[..at])
    invariant adds_only_at(numbers_of(lines), old mistakes, mistakes)
    invariant (mistakes.size == old mistakes.size)
      == every done in 0..at { is_correct_line(lines[done], lines[..done]) }
    invariant every done in 0..at {
      is_correct_line(lines[done], lines[..done])
        or any new in old mistakes.size..mistakes.size { mistakes[new].line == lines[done].number }
    }

    invariant every new in old mistakes.size..mistakes.size {
      any done in 0..at {
        mistakes[new].line == lines[done].number and not is_correct_line(lines[done], lines[..done])
      }
    }

    text = as_text(bytes) catch reason {
      mistakes.push(Mistake { line, message: reason.message })
      draft.is_complete = false
      continue
    }

    if encoding_problem(text) is some(message) { mistakes.push(Mistake { line, message }) }
    if text.strip_prefix("#") is some(body) {
      if not draft.nodes.is_empty() {
        message = "a comment must come before its sentence's words (is a blank line missing?)"
        mistakes.push(Mistake { line, message })
      }

      if parse_comment(line, body) is some(comment) { draft.comments.push(comment) }
    } else if parse_node(line, text, edit mistakes) is some(node) {
      draft.nodes.push(node)
    } else {
      draft.is_complete = false
    }
  }

  draft
}

// Reads the lines without reporting their mistakes. This is none if there are no lines.
pub fn draft_of(lines: [Line]) -> Draft? {
  if lines.is_empty() { return none }

  var ignored = List<Mistake>()
  read_draft(lines, edit ignored)
}

// Returns the first comment with this key, and reports it unless there's exactly one.
pub fn Draft.required_comment(self, key: Str, edit mistakes: List<Mistake>) -> Comment? {
  claim result == @comments.first_where(comment => comment.key == key)
  claim adds_only_at(@lines(), old mistakes, mistakes)
  claim if @is_complete {
    (mistakes.size == old mistakes.size) == has_one(key, @comments)
  }

  matches = @comments.filter(comment => comment.key == key)
  first = matches.first() else {
    if not @is_complete { return none }  // It may be on the line that couldn't be read.

    mistakes.push(Mistake {
      line: @first_line,
      message: "the sentence has no \"# {key} =\" comment",
    })

    return none
  }

  for Comment { line, .. } in matches[1..] {
    mistakes.push(Mistake {
      line,
      message: "the sentence already has a {key}, on line {first.line}",
    })
  }

  first
}
