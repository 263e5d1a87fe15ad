// Builds the mended copy of a file, a block at a time.
import ./analysis { is_safely_mended, keeps_analysis }
import ./blocks { Block, Line }
import ./mending { Mend, mend_sentence }
import ./naming { add_names, free_name, has_name, is_first_free, is_name_in }
import ./validator { Validator }

// The mends that changed the sentence that starts on this line of the copy.
pub data Change { line: Int, mends: List<Mend> }

pub type MendedFile {
  pub readonly bytes: List<u8> = [],
  pub readonly has_new_layout: Bool = false,
  pub readonly changes: List<Change> = [],
  line_count: Size = 0,
  sentence_count: Size = 0,
  validator: Validator,

  // A new name mustn't be in any sent_id comment of the input, even a later one. So the first
  // sentence with no sent_id waits for the end of the file, and so do all those after it.
  names: Set<Text> = Set(),
  waiting: List<List<Line>> = [],
}

pub fn MendedFile.new() -> MendedFile { MendedFile { validator: Validator() } }

spec fn ended_lines(lines: [Line]) -> [u8] { lines.flat_map(line => line.bytes + ['\n']) }

fn MendedFile.write_line(edit self, bytes: [u8]) {
  @bytes.extend(bytes)
  @bytes.push('\n')
  @line_count += 1
}

fn MendedFile.write_sentence(edit self, lines: [Line]) {
  claim @bytes == old @bytes + ended_lines(lines) + ['\n']

  for line in lines { @write_line(line.bytes) }

  @write_line("")
}

// Returns the lines as they were written.
fn MendedFile.write_mended(edit self, lines: [Line], taken: Set<Text>) -> List<Line> {
  // A sentence adds its lines, with their analysis and perhaps a name, and then one empty line.
  claim any name: Text {
    is_first_free(name, @sentence_count, taken) and is_safely_mended(lines, name, result)
  }

  claim @bytes == old @bytes + ended_lines(result) + ['\n']

  @sentence_count += 1
  mended = mend_sentence(lines, free_name(@sentence_count, taken), @validator)
  if not mended.mends.is_empty() {
    @changes.push(Change { line: @line_count + 1, mends: mended.mends })
  }

  @write_sentence(mended.lines)
  _ = @validator.judge(Block { lines: mended.lines })  // This uses up its sent_id.
  mended.lines
}

pub fn MendedFile.add(edit self, block: Block) {
  // A sentence either waits its turn, or adds its lines, with their analysis, and then one
  // empty line. Nothing else is added.
  claim if block.lines.is_empty() {
    @bytes == old @bytes and @waiting == old @waiting
  } else if (old @waiting).is_empty() and has_name(block.lines) {
    @waiting.is_empty() and any written: List<Line> {
      keeps_analysis(block.lines, written) and @bytes == old @bytes + ended_lines(written) + ['\n']
    }
  } else {
    @bytes == old @bytes and @waiting == old @waiting + [block.lines]
  }

  // Each of its sent_ids is kept from new names, whether or not it passes.
  claim every name: Text {
    @names.has(name) == ((old @names).has(name) or is_name_in(block.lines, name))
  }

  if not block.mistakes.is_empty() { @has_new_layout = true }
  if block.lines.is_empty() { return }

  add_names(block.lines, edit @names)
  if @waiting.is_empty() and has_name(block.lines) {
    _ = @write_mended(block.lines, Set())
  } else {
    @waiting.push(block.lines)
  }
}

spec fn ended_sentences(sentences: [List<Line>]) -> [u8] {
  sentences.flat_map(lines => ended_lines(lines) + ['\n'])
}

// If the sentence gains a name, it's the first for some place that isn't one of these.
spec fn is_mended_avoiding(names: Set<Text>, before: [Line], after: [Line]) -> Bool {
  any place: Size {
    any name: Text {
      is_first_free(name, place, names) and is_safely_mended(before, name, after)
    }
  }
}

// Completes the copy, once the last block has been added.
pub fn MendedFile.finish(edit self) {
  // Each sentence that waited is written, in order, and none gains a name that the input has.
  claim any written: List<List<Line>> {
    written.size == (old @waiting).size
      and (every at in 0..written.size {
        is_mended_avoiding(old @names, (old @waiting)[at], written[at])
      })
      and @bytes == old @bytes + ended_sentences(written)
  }

  sentences = replace(edit @waiting, [])
  taken = replace(edit @names, Set())
  spec var done = List<List<Line>>()
  for next, lines in take sentences {
    invariant done.size == next and @bytes == old @bytes + ended_sentences(done)
    invariant every at in 0..next { is_mended_avoiding(old @names, (old @waiting)[at], done[at]) }

    written = @write_mended(lines, taken)
    spec done += [written]
  }
}
