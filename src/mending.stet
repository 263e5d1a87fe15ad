// Decides which mends a sentence takes.
import ./analysis { gains_name, is_safely_mended, keeps_analysis }
import ./blocks { Line }
import ./feature_order { mend_features }
import ./naming { mend_sent_id }
import ./renumbering { mend_ids }
import ./spacing { mend_spacing }
import ./validator { Validator }

// They're tried in this order. Each has a function, such as `mend_ids`, that returns the mended
// lines, or none if it finds nothing that it can mend.
pub table Mend | title: Str {
  sent_id      | "sent_id"
  ids          | "IDs"
  features     | "FEATS"
  spacing      | "spacing"
}

// A sentence's lines, and the mends that changed them.
pub data Mended { lines: List<Line>, mends: List<Mend> = [] }

fn Mended.apply(edit self, mend: Mend, new_name: Str) {
  claim if mend == :sent_id {
    @lines == old @lines or gains_name(old @lines, new_name, @lines)
  } else {
    keeps_analysis(old @lines, @lines)
  }

  claim if @mends.is_empty() { self == old self }

  proposed: List<Line>? = match mend {
    :sent_id => mend_sent_id(@lines, new_name)
    :ids => mend_ids(@lines)
    :features => mend_features(@lines)
    :spacing => mend_spacing(@lines)
  }

  if proposed is some(lines) {
    @lines = lines
    @mends.push(mend)
  }
}

// A sentence takes the mends only if it then passes. `validator` has judged the sentences before
// it, and `new_name` is the sent_id that it may be given if it has none.
pub fn mend_sentence(lines: [Line], new_name: Str, validator: Validator) -> Mended {
  claim is_safely_mended(lines, new_name, result.lines)
  claim if validator.accepts(lines) { result.lines == lines }
  claim result.lines == lines or validator.accepts(result.lines)
  claim if result.mends.is_empty() { result.lines == lines }

  if validator.would_pass(lines) { return Mended { lines } }

  var mended = Mended { lines }
  spec var named = mended.lines
  for at, mend in Mend.all {
    invariant if at == 0 or mended.mends.is_empty() { mended.lines == lines }
    invariant named == lines or gains_name(lines, new_name, named)
    invariant keeps_analysis(named, mended.lines)

    mended.apply(mend, new_name)
    spec named = if mend == :sent_id { mended.lines } else { named }
  }

  if validator.would_pass(mended.lines) { mended } else { Mended { lines } }
}
