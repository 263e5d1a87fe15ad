// Judges the blocks of a file.
import ./blocks { Block, Line, numbers_of }
import ./comment { Comment, comment_value, comments_of, has_one }
import ./damage { is_damaged }
import ./draft { are_correct_lines, is_correct_line, is_readable, read_draft }
import ./mistake { Mistake, is_blamed, quoted }
import ./node { nodes_of }
import ./sentence { Sentence, check_sentence, is_sentence }

pub type Verdict = passed(name: Text, sentence: Sentence) | failed | no_sentence

pub data Report { verdict: Verdict, mistakes: List<Mistake> }

pub spec fn is_valid_sent_id(text: Str) -> Bool {
  text.size > 0 and every char in text.chars { not char.is_space() }
}

// Every rule that a sentence has to keep, except that its sent_id is new. Only its own lines count.
pub spec fn is_correct(lines: [Line]) -> Bool {
  name = comment_value("sent_id", lines) else return false
  text = comment_value("text", lines) else return false
  are_correct_lines(lines)
    and has_one("sent_id", comments_of(lines))
    and has_one("text", comments_of(lines))
    and is_valid_sent_id(name)
    and is_sentence(nodes_of(lines), text.bytes)
}

// All that one sentence of a file leaves for the next: the line on which each sent_id was first
// used.
pub type Validator { name_lines: Map<Text, Int> }

pub fn Validator.new() -> Validator {
  claim result.name_lines.is_empty()

  Validator { name_lines: Map() }
}

// Records a sent_id, or says why it can't be used.
fn Validator.register(edit self, name: Comment) -> Text? {
  claim (result is none) == (is_valid_sent_id(name.value) and not (old @name_lines).has(name.value))
  claim every other: Text {
    @name_lines.get(other)
      == if result is none and other == name.value {
        name.line
      } else {
        (old @name_lines).get(other)
      }
  }

  if name.value.is_empty() or name.value.chars.any(char => char.is_space()) {
    return "sent_id {quoted(name.value)} must not be empty or contain whitespace"
  }

  if @name_lines.get(name.value) is some(line) {
    return "sent_id {quoted(name.value)} was already used on line {line}"
  }

  @name_lines[name.value] = name.line
  none
}

// The report's mistakes are in the order of their lines.
pub fn Validator.judge(edit self, block: Block) -> Report {
  claim terminates

  // A sentence passes just if it's correct, and no earlier one has used its sent_id.
  claim (result.verdict is :passed(_, _))
    == (is_correct(block.lines)
      and comment_value("sent_id", block.lines) is some(name)
      and not (old @name_lines).has(name))
  claim every name: Text {
    @name_lines.has(name)
      == ((old @name_lines).has(name)
        or (comment_value("sent_id", block.lines) == name and is_valid_sent_id(name)))
  }

  // The sentence that passed is the block's: all of its nodes, with its own sent_id and text.
  claim if result.verdict is :passed(name, sentence) {
    (every line in block.lines { is_readable(line) })
      and sentence.nodes == nodes_of(block.lines)
      and comment_value("text", block.lines) == sentence.text
      and comment_value("sent_id", block.lines) == name
  }

  // No sentence is dropped in silence.
  claim (result.verdict is :no_sentence) == block.lines.is_empty()
  claim if result.verdict is :failed { result.mistakes.size > block.mistakes.size }
  claim if result.verdict is :failed {
    any mistake in result.mistakes { numbers_of(block.lines).has(mistake.line) }
  }

  claim if result.verdict is not :failed { result.mistakes.size == block.mistakes.size }

  // A line that's wrong by itself is blamed by its own number.
  claim every at, line in block.lines {
    is_correct_line(line, block.lines[..at]) or is_blamed(line.number, result.mistakes)
  }

  // A damaged line is never passed over: it's blamed, and its sentence fails.
  claim every line in block.lines {
    if is_damaged(line) {
      result.verdict is :failed and is_blamed(line.number, result.mistakes)
    }
  }

  // The mistakes of layout are all passed on, and every other is at one of the sentence's lines.
  claim every mistake in block.mistakes { result.mistakes.has(mistake) }
  claim every mistake in result.mistakes {
    block.mistakes.has(mistake) or numbers_of(block.lines).has(mistake.line)
  }

  claim if block.lines.is_empty() {
    result.mistakes == block.mistakes
  } else {
    result.mistakes.map(mistake => mistake.line).is_sorted()
  }

  if block.lines.is_empty() {
    return Report { verdict: :no_sentence, mistakes: block.mistakes }
  }

  var mistakes = List<Mistake>()
  draft = read_draft(block.lines, edit mistakes)
  spec of_lines = mistakes
  prove every at, line in block.lines {
    is_correct_line(line, block.lines[..at]) or is_blamed(line.number, of_lines)
  }

  name = draft.required_comment("sent_id", edit mistakes)
  if name is some(comment) and @register(comment) is some(message) {
    mistakes.push(Mistake { line: comment.line, message })
  }

  checked = check_sentence(draft, edit mistakes)
  verdict: Verdict = if mistakes.is_empty()
      and name is some(comment)
      and checked is some(sentence) {
    :passed(comment.value, sentence)
  } else {
    :failed
  }

  prove every mistake in mistakes { numbers_of(block.lines).has(mistake.line) }
  prove of_lines.is_prefix_of(mistakes)
  spec own = mistakes
  mistakes.extend(block.mistakes)
  mistakes.sort_by(mistake => mistake.line)
  prove every mistake in own { mistakes.has(mistake) }
  prove every mistake in of_lines { is_blamed(mistake.line, mistakes) }
  Report { verdict, mistakes }
}

pub spec fn Validator.accepts(self, lines: [Line]) -> Bool {
  is_correct(lines) and comment_value("sent_id", lines) is some(name) and not @name_lines.has(name)
}

// Whether `judge` would pass these lines next. Asking doesn't use up their sent_id.
pub fn Validator.would_pass(self, lines: [Line]) -> Bool {
  claim result == @accepts(lines)

  var alone = Validator()
  alone.judge(Block { lines }).verdict is :passed(name, _) and not @name_lines.has(name)
}
