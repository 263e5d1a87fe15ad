// Decides which mends a sentence takes.
import ./analysis { is_safely_mended, keeps_analysis }
import ./blocks { Line }
import ./feature_order { mend_features }
import ./naming { mend_sent_id }
import ./renumbering { mend_ids }
import ./spacing { mend_spacing }
import ./validator { Validator }

// They're tried in this order. Each has a function, such as `mend_ids`, that returns the mended
// lines, or none if it finds nothing that it can mend.
pub table Mend | title: Str {
  sent_id      | "sent_id"
  ids          | "IDs"
  features     | "FEATS"
  spacing      | "spacing"
}

// A sentence's lines, and the mends that changed them.
pub data Mended { lines: List<Line>, mends: List<Mend> = [] }

fn Mended.apply(edit self, mend: Mend, take proposed: List<Line>?) {
  @lines = proposed else return
  @mends.push(mend)
}

// These mends change only columns, and leave each line in its place.
fn Mended.mend_columns(edit self) {
  claim keeps_analysis(old @lines, @lines)
  claim if @mends.is_empty() { self == old self }

  @apply(:ids, mend_ids(@lines))
  @apply(:features, mend_features(@lines))
  @apply(:spacing, mend_spacing(@lines))
}

// A sentence takes the mends only if it then passes. `validator` has judged the sentences before
// it, and `new_name` is the sent_id to give it if it lacks one.
pub fn mend_sentence(lines: [Line], new_name: Str?, validator: Validator) -> Mended {
  claim is_safely_mended(lines, new_name, result.lines)
  claim if validator.accepts(lines) { result.lines == lines }
  claim result.lines == lines or validator.accepts(result.lines)
  claim if result.mends.is_empty() { result.lines == lines }

  if validator.would_pass(lines) { return Mended { lines } }

  var mended = Mended { lines }
  if new_name is some(name) { mended.apply(:sent_id, mend_sent_id(lines, name)) }
  mended.mend_columns()
  if validator.would_pass(mended.lines) { mended } else { Mended { lines } }
}
