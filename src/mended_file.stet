// Builds the mended copy of a file, a block at a time.
import ./blocks { Block, Line, Splitter }

pub type MendedFile { pub readonly bytes: List<u8> = [], pub readonly has_new_layout: Bool = false }

pub fn MendedFile.new() -> MendedFile { MendedFile {} }

// The splitter has dropped one CR, and reported it.
fn without_crs(line: Line) -> Line { Line { ..line, bytes: line.bytes.trim_end_chars("\r") } }

pub fn MendedFile.add(edit self, block: Block) {
  if not block.mistakes.is_empty() { @has_new_layout = true }
  if block.lines.is_empty() { return }

  for line in block.lines.map(without_crs) {
    @bytes.extend(line.bytes)
    @bytes.push('\n')
  }

  @bytes.push('\n')
}

// Splits the copy as any file is split. Its last block ends with a blank line, like the others.
pub fn MendedFile.for_each_block(self, handle: fn(Block)) {
  lines = @bytes.strip_suffix("\n") else return
  var splitter = Splitter()
  for line in lines.split('\n') {
    if splitter.add(line) is some(block) { handle(block) }
  }
}
