// Builds the mended copy of a file, a block at a time.
import ./analysis { is_safely_mended }
import ./blocks { Block, Line, Splitter }
import ./mending { Mend, mend_sentence }
import ./validator { Validator }

// The mends that changed the sentence that starts on this line of the copy.
pub data Change { line: Int, mends: List<Mend> }

pub type MendedFile {
  pub readonly bytes: List<u8> = [],
  pub readonly has_new_layout: Bool = false,
  pub readonly changes: List<Change> = [],
  line_count: Size = 0,
  sentence_count: Size = 0,
  validator: Validator,
}

pub fn MendedFile.new() -> MendedFile { MendedFile { validator: Validator() } }

// The splitter has dropped one CR, and reported it.
fn without_crs(line: Line) -> Line { Line { ..line, bytes: line.bytes.trim_end_chars("\r") } }

fn name_at(place: Size) -> Text { "s{place}" }

spec fn ended_lines(lines: [Line]) -> [u8] { lines.flat_map(line => line.bytes + ['\n']) }

fn MendedFile.write_line(edit self, bytes: [u8]) {
  @bytes.extend(bytes)
  @bytes.push('\n')
  @line_count += 1
}

fn MendedFile.write_sentence(edit self, lines: [Line]) {
  claim @bytes == old @bytes + ended_lines(lines) + ['\n']

  for line in lines { @write_line(line.bytes) }

  @write_line("")
}

pub fn MendedFile.add(edit self, block: Block) {
  // A sentence adds its lines, with their analysis and perhaps a name, and then one empty line.
  claim if block.lines.is_empty() {
    @bytes == old @bytes
  } else {
    any written: List<Line> {
      is_safely_mended(block.lines.map(without_crs), name_at(@sentence_count), written)
        and @bytes == old @bytes + ended_lines(written) + ['\n']
    }
  }

  if not block.mistakes.is_empty() { @has_new_layout = true }
  if block.lines.is_empty() { return }

  @sentence_count += 1
  mended = mend_sentence(block.lines.map(without_crs), name_at(@sentence_count), @validator)
  if not mended.mends.is_empty() {
    @changes.push(Change { line: @line_count + 1, mends: mended.mends })
  }

  @write_sentence(mended.lines)
  _ = @validator.judge(Block { lines: mended.lines })  // This uses up its sent_id.
}

// Splits the copy as any file is split. Its last block ends with a blank line, like the others.
pub fn MendedFile.for_each_block(self, handle: fn(Block)) {
  lines = @bytes.strip_suffix("\n") else return
  var splitter = Splitter()
  for line in lines.split('\n') {
    if splitter.add(line) is some(block) { handle(block) }
  }
}
