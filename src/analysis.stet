// What it means for a mend to leave the linguist's analysis alone. Only claims use this.
import ./blocks { Line }
import ./columns { Column, column_of }
import ./comment { comment_of, comment_value }

// True if a feature such as Case=Acc,Nom has this name, and this among its values.
pub spec fn gives(feature: [u8], name: [u8], value: [u8]) -> Bool {
  feature.cut('=') is (written, some(values)) and written == name and values.parts(',').has(value)
}

pub spec fn has_feature(features: [u8], name: [u8], value: [u8]) -> Bool {
  any feature in features.parts('|') { gives(feature, name, value) }
}

pub spec fn are_same_features(before: [u8], after: [u8]) -> Bool {
  every name: List<u8> {
    every value: List<u8> {
      has_feature(before, name, value) == has_feature(after, name, value)
    }
  }
}

// An item of MISC that says something, and isn't about spacing.
pub spec fn is_other_item(item: [u8]) -> Bool {
  item != "" and item != "_" and not item.starts_with("SpaceAfter=")
}

pub spec fn other_items(misc: [u8]) -> [[u8]] {
  misc.parts('|').filter(item => is_other_item(item))
}

spec fn column_value(line: Line, column: Column) -> [u8] { column_of(line, column) else [] }

// A comment stays as it is, and so does a line that doesn't have ten columns.
pub spec fn says_the_same(before: Line, after: Line) -> Bool {
  if column_of(before, :id) is none { return after == before }

  column_of(after, :form) == column_of(before, :form)
    and column_of(after, :lemma) == column_of(before, :lemma)
    and column_of(after, :upos) == column_of(before, :upos)
    and column_of(after, :xpos) == column_of(before, :xpos)
    and column_of(after, :deprel) == column_of(before, :deprel)
    and are_same_features(column_value(before, :feats), column_value(after, :feats))
    and other_items(column_value(after, :misc)) == other_items(column_value(before, :misc))
    and (column_of(before, :head) != "0".bytes or column_of(after, :head) == "0".bytes)
}

pub spec fn depends_on(word: Line, head: Line) -> Bool {
  column_of(word, :head) is some(reference) and column_of(head, :id) == reference
}

// Each line stays in its place and says the same, and each HEAD still names the line that it named.
pub spec fn keeps_analysis(before: [Line], after: [Line]) -> Bool {
  after.size == before.size
    and (every at in 0..before.size { says_the_same(before[at], after[at]) })
    and every word in 0..before.size {
      every head in 0..before.size {
        if depends_on(before[word], before[head]) { depends_on(after[word], after[head]) }
      }
    }
}

// A sentence that had no sent_id gets this one, directly before its text. No other line changes.
pub spec fn gains_name(before: [Line], name: Str, after: [Line]) -> Bool {
  comment_value("sent_id", before) is none
    and after.size == before.size + 1
    and any at in 0..before.size {
      comment_of(before[at])?.key == "text"
        and after[at].bytes == "# sent_id = ".bytes + name.bytes
        and after == before[..at] + [after[at]] + before[at..]
    }
}

// All that mending may do: add the new name, if there is one, and otherwise keep the analysis.
pub spec fn is_safely_mended(before: [Line], new_name: Str?, after: [Line]) -> Bool {
  keeps_analysis(before, after)
    or (new_name is some(name) and any named: List<Line> {
      gains_name(before, name, named) and keeps_analysis(named, after)
    })
}

// The usual way to keep every head is to leave the IDs and heads as they are.
pub spec fn has_same_links(before: Line, after: Line) -> Bool {
  column_of(after, :id) == column_of(before, :id)
    and column_of(after, :head) == column_of(before, :head)
}
