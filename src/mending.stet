// Decides which mends a sentence takes.
import ./analysis { keeps_analysis }
import ./blocks { Line }
import ./feature_order { with_sorted_features }
import ./renumbering { renumbered }
import ./spacing { respaced }
import ./validator { Validator }

// They're tried in this order.
pub table Mend | title: Str {
  ids          | "IDs"
  features     | "FEATS"
  spacing      | "spacing"
}

// A sentence's lines, and the mends that changed them.
pub data Mended { lines: List<Line>, mends: List<Mend> = [] }

fn Mended.apply(edit self, mend: Mend) {
  claim keeps_analysis(old @lines, @lines)

  proposed: List<Line>? = match mend {
    :ids => renumbered(@lines)
    :features => with_sorted_features(@lines)
    :spacing => respaced(@lines)
  }

  if proposed is some(lines) and lines != @lines {
    @lines = lines
    @mends.push(mend)
  }
}

// A sentence takes the mends only if it then passes. `validator` has judged the sentences before
// it.
pub fn mend_sentence(lines: [Line], validator: Validator) -> Mended {
  claim keeps_analysis(lines, result.lines)
  claim if validator.accepts(lines) { result.lines == lines }
  claim result.lines == lines or validator.accepts(result.lines)
  claim if result.mends.is_empty() { result.lines == lines }

  if validator.would_pass(lines) { return Mended { lines } }

  var mended = Mended { lines }
  for mend in Mend.all { mended.apply(mend) }

  if validator.would_pass(mended.lines) { mended } else { Mended { lines } }
}
