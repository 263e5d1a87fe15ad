// Splits a file into blocks, which are the runs of lines between blank lines.
import ./mistake { Mistake }

pub data Line { number: Int, bytes: List<u8> }

// The lines of one sentence, and any mistakes in how the file lays them out. Those make the file
// invalid, but aren't held against the sentence. A stray blank line makes a block with no lines.
pub data Block { lines: List<Line> = [], mistakes: List<Mistake> = [] }

pub type Splitter { line_number: Int = 0, has_seen_crlf: Bool = false, block: Block = Block {} }

pub fn Splitter.new() -> Splitter { Splitter {} }

fn Splitter.report(edit self, message: Str) {
  @block.mistakes.push(Mistake { line: @line_number, message })
}

// Takes the next line, without its LF, and returns the block that it ends, if it's blank.
pub fn Splitter.add(edit self, raw: [u8]) -> Block? {
  @line_number += 1
  var bytes = raw
  if @line_number == 1 and bytes.strip_prefix("\u{feff}") is some(rest) {
    @report("the file starts with a byte-order mark")
    bytes = rest
  }

  if bytes.strip_suffix("\r") is some(rest) {
    if not @has_seen_crlf {
      @report("lines must end with LF, not CR LF (reported once per file)")
    }

    @has_seen_crlf = true
    bytes = rest
  }

  if not bytes.trim().is_empty() {
    @block.lines.push(Line { number: @line_number, bytes })
    return none
  }

  if @block.lines.is_empty() {
    @report("extra blank line")
  } else if not bytes.is_empty() {
    @report("the blank line after a sentence must not hold spaces or tabs")
  }

  replace(edit @block, Block {})
}

// Returns the last block, if no blank line ended it.
pub fn Splitter.finish(edit self) -> Block? {
  if @block.lines.is_empty() { return none }

  @report("the last sentence must be followed by a blank line")
  replace(edit @block, Block {})
}
