// Judges the blocks of a file.
import ./blocks { Block }
import ./draft { read_draft }
import ./mistake { Mistake }
import ./sentence { Sentence, check_sentence }

pub type Verdict = passed(Sentence) | failed | no_sentence

pub data Report { verdict: Verdict, mistakes: List<Mistake> }

// The report's mistakes are in the order of their lines.
pub fn judge(block: Block) -> Report {
  if block.lines.is_empty() {
    return Report { verdict: :no_sentence, mistakes: block.mistakes }
  }

  var mistakes = List<Mistake>()
  draft = read_draft(block.lines, edit mistakes)
  checked = check_sentence(draft, edit mistakes)
  verdict: Verdict = if mistakes.is_empty() and checked is some(sentence) {
    :passed(sentence)
  } else {
    :failed
  }

  mistakes.extend(block.mistakes)
  mistakes.sort_by(mistake => mistake.line)
  Report { verdict, mistakes }
}
