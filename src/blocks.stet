// Splits a file into blocks: at each blank line, and where one is missing between two sentences.
import ./id { Id, parse_id, spells }
import ./mistake { Mistake }

pub data Line { number: Int, bytes: List<u8> }

pub spec fn numbers_of(lines: [Line]) -> [Int] { lines.map(line => line.number) }

pub fn Line.is_comment(self) -> Bool { @bytes.starts_with("#") }

// An ID is what stands before the first tab, whatever is wrong with the rest of the line.
spec fn has_id(line: Line, id: Id) -> Bool {
  line.bytes.find('\t') is some(tab) and spells(line.bytes[..tab], id)
}

pub fn Line.id(self) -> Id? {
  claim every id: Id { (result == id) == has_id(self, id) }

  (column, some(_)) = @bytes.cut('\t') else return none
  parse_id(try column.utf8())
}

fn Line.has_word_id(self) -> Bool {
  claim result == any number: Size { has_id(self, :word(number)) }

  @id() is some(:word(_))
}

fn Line.has_first_id(self) -> Bool {
  claim result
    == (has_id(self, :word(1))
      or has_id(self, :empty(0, 1))
      or any last: Size { has_id(self, :range(1, last)) })

  @id() is some(:word(1) | :range(1, _) | :empty(0, 1))
}

// The lines of one sentence, and any mistakes in how the file lays them out. Those make the file
// invalid, but aren't held against the sentence. A stray blank line makes a block with no lines.
pub data Block { lines: List<Line> = [], mistakes: List<Mistake> = [] }

// Removes the lines from index `at` on, and returns them with the mistakes that were found in them.
fn Block.split_off(edit self, at: Int) -> Block {
  require 0 <= at < @lines.size
  claim @lines == (old @lines)[..at] and result.lines == (old @lines)[at..]
  claim every line: Int {
    count_at(line, @mistakes) + count_at(line, result.mistakes) == count_at(line, old @mistakes)
  }

  claim every mistake in @mistakes { mistake.line < result.lines[0].number }
  claim every mistake in result.mistakes { mistake.line >= result.lines[0].number }

  first_line = @lines[at].number
  mistakes = @mistakes.filter(mistake => mistake.line >= first_line)
  @mistakes.retain(mistake => mistake.line < first_line)
  Block { lines: @lines.split_off(at), mistakes }
}

pub type Splitter {
  line_number: Int = 0,
  has_seen_crlf: Bool = false,
  block: Block = Block {},
  has_word: Bool = false,
}
  claim @has_word == @block.lines.any(line => line.has_word_id())

spec fn lines_of(block: Block?) -> [Line] {
  if block is some(ended) { ended.lines } else { [] }
}

spec fn mistakes_of(block: Block?) -> [Mistake] {
  if block is some(ended) { ended.mistakes } else { [] }
}

spec fn count_at(line: Int, mistakes: [Mistake]) -> Int {
  mistakes.count(mistake => mistake.line == line)
}

spec fn one_if(condition: Bool) -> Int {
  if condition { 1 } else { 0 }
}

spec fn unmarked(raw: [u8]) -> [u8] {
  claim result.size <= raw.size

  if raw.strip_prefix("\u{feff}") is some(rest) { unmarked(rest) } else { raw }
}

// A line without its mistakes of layout: the byte-order marks at its start, and the CRs at its end.
spec fn content_of(raw: [u8]) -> [u8] { unmarked(raw).trim_end_chars("\r") }

// A line that --fix copies is read from OUT just as it was from the input.
pub proof fn copy_reads_the_same(raw: [u8]) { claim content_of(content_of(raw)) == content_of(raw) }

// This is none if the line is blank.
spec fn line_of(raw: [u8], number: Int) -> Line? {
  bytes = content_of(raw)
  if bytes.trim().is_empty() { none } else { Line { number, bytes } }
}

// How many mistakes of layout the next line has: a byte-order mark, the file's first CR LF, and
// being a blank line that ends no sentence or isn't empty.
spec fn Splitter.faults_in(self, raw: [u8]) -> Int {
  content = content_of(raw)
  one_if(raw.starts_with("\u{feff}"))
    + one_if(raw.ends_with("\r") and not @has_seen_crlf)
    + one_if(content.trim().is_empty() and (@block.lines.is_empty() or not content.is_empty()))
}

pub fn Splitter.new() -> Splitter {
  claim result.line_number == 0 and not result.has_seen_crlf
  claim result.block.lines.is_empty() and result.block.mistakes.is_empty()

  Splitter {}
}

fn Splitter.report(edit self, message: Str) {
  @block.mistakes.push(Mistake { line: @line_number, message })
}

fn Splitter.end_block(edit self) -> Block {
  @has_word = false
  replace(edit @block, Block {})
}

// After a word, comments that lead straight to a sentence's first ID start a new sentence. This
// says whether `lines[start]` is the first of those, when `next` follows `lines`.
spec fn starts_sentence(lines: [Line], start: Int, next: Line) -> Bool {
  0 < start < lines.size
    and next.has_first_id()
    and not lines[start - 1].is_comment()
    and (every at in start..lines.size { lines[at].is_comment() })
    and any at in 0..start { lines[at].has_word_id() }
}

// Returns the index of the comment that starts a new sentence, if `next` shows that one does.
fn Splitter.new_sentence_start(self, next: Line) -> Int? {
  claim if result is some(start) { starts_sentence(@block.lines, start, next) }

  if not (@has_word and @block.lines.last()?.is_comment() == true and next.has_first_id()) {
    return none
  }

  (try @block.lines.find_last_where(line => not line.is_comment())) + 1
}

// Takes a line that isn't blank, and returns the block before its own if a blank line is missing.
fn Splitter.keep(edit self, take line: Line) -> Block? {
  claim every number: Int {
    count_at(number, mistakes_of(result) + @block.mistakes)
      == count_at(number, old @block.mistakes)
        + one_if(result is not none and @block.lines.first()?.number == number)
  }

  var ended: Block? = none
  if @new_sentence_start(line) is some(start) {
    message = "a blank line is missing before this comment, which starts a new sentence"
    next = @block.split_off(start)
    @block.mistakes.push(Mistake { line: next.lines[0].number, message })
    ended = replace(edit @block, next)
    @has_word = false
  }

  @has_word = @has_word or line.has_word_id()
  @block.lines.push(line)
  ended
}

// Joining files leaves a byte-order mark wherever one began, and several after any that were empty.
fn without_marks(raw: [u8]) -> [u8] {
  claim result == unmarked(raw)
  claim (result.size < raw.size) == raw.starts_with("\u{feff}")
  claim result.ends_with("\r") == raw.ends_with("\r")

  var bytes = raw
  while bytes.strip_prefix("\u{feff}") is some(rest) { bytes = rest }

  bytes
}

// Takes the next line, without its LF, and returns the block that it shows to have ended, if any.
pub fn Splitter.add(edit self, raw: [u8]) -> Block? {
  // Each line that isn't blank is handed on or still held: once, in order and with its own number.
  claim @line_number == old @line_number + 1
  claim lines_of(result) + @block.lines == match line_of(raw, @line_number) {
    some(line) => old @block.lines + [line]
    none => old @block.lines
  }

  // Such a line ends the block wherever the rule finds a new sentence, and nowhere else.
  claim if line_of(raw, @line_number) is some(line) and result is some(block) {
    starts_sentence(old @block.lines, block.lines.size, line)
  }

  claim if line_of(raw, @line_number) is some(line) {
    every start in 0..(old @block.lines).size {
      if starts_sentence(old @block.lines, start, line) { lines_of(result).size == start }
    }
  }

  // A blank line always ends it.
  claim if line_of(raw, @line_number) is none { result is not none and @block.lines.is_empty() }

  // No mistake is lost. The line adds its own, and one more at the comment if it splits a block.
  claim if @block.lines.is_empty() { @block.mistakes.is_empty() }
  claim @has_seen_crlf == (old @has_seen_crlf or raw.ends_with("\r"))
  claim every line: Int {
    count_at(line, mistakes_of(result) + @block.mistakes)
      == count_at(line, old @block.mistakes)
        + (if line == @line_number { (old self).faults_in(raw) } else { 0 })
        + one_if(result is not none and @block.lines.first()?.number == line)
  }

  // At such a split, each mistake goes with its own line, and the missing line's with the first
  // block.
  claim if result is some(ended) and @block.lines.first() is some(first) {
    (every mistake in @block.mistakes { mistake.line >= first.number }) and every line: Int {
      if line >= first.number {
        count_at(line, ended.mistakes) == one_if(line == first.number)
      }
    }
  }

  @line_number += 1
  var bytes = without_marks(raw)
  if bytes.size < raw.size {
    @report(
      if @line_number == 1 {
        "the file starts with a byte-order mark"
      } else {
        "the line starts with a byte-order mark (were two files joined?)"
      }
    )
  }

  if bytes.ends_with("\r") {
    if not @has_seen_crlf {
      @report("lines must end with LF, not CR LF (reported once per file)")
    }

    @has_seen_crlf = true
    bytes = bytes.trim_end_chars("\r")
  }

  if not bytes.trim().is_empty() { return @keep(Line { number: @line_number, bytes }) }

  if @block.lines.is_empty() {
    @report("extra blank line")
  } else if not bytes.is_empty() {
    @report("the blank line after a sentence must not hold spaces or tabs")
  }

  @end_block()
}

// Returns the last block, if no blank line ended it.
pub fn Splitter.finish(edit self) -> Block? {
  claim lines_of(result) == old @block.lines and @block.lines.is_empty()
  claim every line: Int {
    count_at(line, mistakes_of(result) + @block.mistakes)
      == count_at(line, old @block.mistakes) + one_if(result is not none and line == @line_number)
  }

  if @block.lines.is_empty() { return none }

  @report("the last sentence must be followed by a blank line")
  @end_block()
}

// Splits a whole file that's in memory.
pub fn split_file(bytes: [u8], handle: fn(Block)) {
  if bytes.is_empty() { return }

  var splitter = Splitter()
  for line in (bytes.strip_suffix("\n") else bytes).split('\n') {
    if splitter.add(line) is some(block) { handle(block) }
  }

  if splitter.finish() is some(block) { handle(block) }
}
