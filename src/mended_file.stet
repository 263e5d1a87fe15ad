// The mended copy of a file, which is written a sentence at a time.
import ./analysis { is_safely_mended }
import ./blocks { Block, Line }
import ./mending { Mend, mend_sentence }
import ./validator { Validator }

// The mends that changed the sentence that starts on this line of the copy.
pub data Change { line: Int, mends: List<Mend> }

pub type MendedFile {
  pub has_new_layout: Bool = false,
  pub readonly bytes: List<u8> = [],
  pub readonly changes: List<Change> = [],
  pub readonly sentence_count: Size = 0,
  line_count: Size = 0,
  validator: Validator,
}

pub fn MendedFile.new() -> MendedFile { MendedFile { validator: Validator() } }

spec fn ended_lines(lines: [Line]) -> [u8] { lines.flat_map(line => line.bytes + ['\n']) }

// A sentence is written as its lines, and then one empty line.
pub spec fn ended_sentence(lines: [Line]) -> [u8] { ended_lines(lines) + ['\n'] }

fn MendedFile.write_line(edit self, bytes: [u8]) {
  @bytes.extend(bytes)
  @bytes.push('\n')
  @line_count += 1
}

fn MendedFile.write_sentence(edit self, lines: [Line]) {
  claim @bytes == old @bytes + ended_sentence(lines)

  for line in lines { @write_line(line.bytes) }

  @write_line("")
}

// Mends and writes the next sentence, and returns its lines as they were written.
pub fn MendedFile.write_mended(edit self, lines: [Line], new_name: Str?) -> List<Line> {
  claim is_safely_mended(lines, new_name, result)
  claim @bytes == old @bytes + ended_sentence(result)
  claim @sentence_count == old @sentence_count + 1

  @sentence_count += 1
  mended = mend_sentence(lines, new_name, @validator)
  if not mended.mends.is_empty() {
    @changes.push(Change { line: @line_count + 1, mends: mended.mends })
  }

  @write_sentence(mended.lines)
  _ = @validator.judge(Block { lines: mended.lines })  // This uses up its sent_id.
  mended.lines
}
