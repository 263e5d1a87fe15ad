// Decides when each sentence of a file can be written to its mended copy, and with what new name.
import ./analysis { is_safely_mended, keeps_analysis }
import ./blocks { Block, Line }
import ./mended_file { MendedFile, ended_sentence }
import ./naming { Place, add_names, free_name, has_name, is_first_free, is_name_in }

// A new name mustn't be in any sent_id comment of the input, even a later one. So the first
// sentence with no sent_id waits for the end of the file, and so do all those after it.
pub type Mender { file: MendedFile, names: Set<Text> = Set(), waiting: List<List<Line>> = [] }

pub fn Mender.new() -> Mender { Mender { file: MendedFile() } }

pub fn Mender.add(edit self, block: Block) {
  // A sentence either waits its turn, or is written with its analysis. Nothing else is written.
  claim if block.lines.is_empty() {
    @file.bytes == old @file.bytes and @waiting == old @waiting
  } else if (old @waiting).is_empty() and has_name(block.lines) {
    @waiting.is_empty() and any written: List<Line> {
      keeps_analysis(block.lines, written)
        and @file.bytes == old @file.bytes + ended_sentence(written)
    }
  } else {
    @file.bytes == old @file.bytes and @waiting == old @waiting + [block.lines]
  }

  // Each of its sent_ids is kept from new names, whether or not it passes.
  claim every name: Text {
    @names.has(name) == ((old @names).has(name) or is_name_in(block.lines, name))
  }

  if not block.mistakes.is_empty() { @file.has_new_layout = true }
  if block.lines.is_empty() { return }

  add_names(block.lines, edit @names)
  if @waiting.is_empty() and has_name(block.lines) {
    _ = @file.write_mended(block.lines, none)
  } else {
    @waiting.push(block.lines)
  }
}

spec fn ended_sentences(sentences: [List<Line>]) -> [u8] {
  sentences.flat_map(lines => ended_sentence(lines))
}

// If the sentence gains a name, it's the first for its place that isn't one of these.
spec fn is_mended_avoiding(names: Set<Text>, place: Place, before: [Line], after: [Line]) -> Bool {
  keeps_analysis(before, after) or any name: Text {
    is_first_free(name, place, names) and is_safely_mended(before, name, after)
  }
}

// Completes the copy, once the last block has been added.
pub fn Mender.finish(take self) -> MendedFile {
  // Each sentence that waited is written, in order, and none gains a name that the input has.
  claim any written: List<List<Line>> {
    written.size == (old @waiting).size
      and (every at in 0..written.size {
        is_mended_avoiding(
          old @names,
          old @file.sentence_count + at + 1,
          (old @waiting)[at],
          written[at],
        )
      })
      and result.bytes == old @file.bytes + ended_sentences(written)
  }

  var file = take @file
  spec var done = List<List<Line>>()

  // Taking the sentences frees each one's memory as the copy grows.
  for next, lines in take @waiting {
    invariant done.size == next and file.bytes == old @file.bytes + ended_sentences(done)
    invariant file.sentence_count == old @file.sentence_count + next
    invariant every at in 0..next {
      is_mended_avoiding(
        old @names,
        old @file.sentence_count + at + 1,
        (old @waiting)[at],
        done[at],
      )
    }

    name: Text? = if has_name(lines) { none } else { free_name(file.sentence_count + 1, @names) }
    written = file.write_mended(lines, name)
    spec done += [written]
  }

  file
}
