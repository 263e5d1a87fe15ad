// Mends the order of FEATS.
import ./blocks { Line }
import ./columns { get_column, with_column }

fn with_sorted_values(feature: [u8]) -> List<u8> {
  (name, some(listed)) = feature.cut('=') else return feature
  values = listed.split(',').list().sorted_by(value => value.lower_ascii())
  concat([name, "=", values.join(",")])
}

// Whatever else is wrong, such as a repeated feature or value, stays wrong.
fn sorted_features(features: [u8]) -> List<u8> {
  sorted = features.split('|').list().sorted_by(feature => feature.cut('=').0.lower_ascii())
  sorted.map(feature => with_sorted_values(feature)).join("|")
}

pub fn with_sorted_features(lines: [Line]) -> List<Line> {
  lines.map(line => {
    features = get_column(line, :feats) else return line
    with_column(line, :feats, sorted_features(features))
  })
}
