// Mends the order of FEATS.
import ./analysis { are_same_features, gives, has_same_links, keeps_analysis, says_the_same }
import ./blocks { Line }
import ./columns { get_column, with_column }
import ./proofs/joining { join_lacks, join_splits }

spec fn gives_the_same(before: [u8], after: [u8]) -> Bool {
  every name: List<u8> {
    every value: List<u8> { gives(before, name, value) == gives(after, name, value) }
  }
}

fn with_sorted_values(feature: [u8]) -> List<u8> {
  proved require not feature.has('\t') and not feature.has('|')
  claim not result.has('\t') and not result.has('|')
  claim gives_the_same(feature, result)

  (name, some(listed)) = feature.cut('=') else return feature
  values = listed.split(',').list().sorted_by(value => value.lower_ascii())
  proof join_lacks(values, ",", '\t')
  proof join_lacks(values, ",", '|')
  proof join_splits(values, ',')
  concat([name, "=", values.join(",")])
}

proof fn same_features(before: [u8], by_name: [[u8]], after: [u8]) {
  require is_permutation(before.parts('|'), by_name), after.parts('|').size == by_name.size
  require every at, feature in after.parts('|') { gives_the_same(by_name[at], feature) }
  claim are_same_features(before, after)
}

// Whatever else is wrong, such as a repeated feature or value, stays wrong.
fn sorted_features(features: [u8]) -> List<u8> {
  proved require not features.has('\t')
  claim not result.has('\t')
  claim are_same_features(features, result)

  by_name = features.split('|').list().sorted_by(feature => feature.cut('=').0.lower_ascii())
  sorted = by_name.map(feature => with_sorted_values(feature))

  // Joining adds no tab. Without this step, the proof needs the long search.
  proof join_lacks(sorted, "|", '\t')

  // The result splits into the sorted features again. Without these steps, the search is slow.
  proof join_splits(sorted, '|')
  proof same_features(features, by_name, sorted.join("|"))
  sorted.join("|")
}

fn sorted_line(line: Line) -> Line {
  claim says_the_same(line, result) and has_same_links(line, result)

  features = get_column(line, :feats) else return line
  with_column(line, :feats, sorted_features(features))
}

// This is none if the features are in order.
pub fn mend_features(lines: [Line]) -> List<Line>? {
  claim if result is some(after) { keeps_analysis(lines, after) }

  sorted = lines.map(line => sorted_line(line))
  if sorted == lines { none } else { sorted }
}
