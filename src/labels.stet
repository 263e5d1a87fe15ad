// The universal tags and relations, and the shape of the labels that each language adds.
import ./mistake { quoted }

const tags: [Str] = [
  "ADJ", "ADP", "ADV", "AUX", "CCONJ", "DET", "INTJ", "NOUN", "NUM", "PART", "PRON", "PROPN",
  "PUNCT", "SCONJ", "SYM", "VERB", "X",
]

const relations: [Str] = [
  "acl", "advcl", "advmod", "amod", "appos", "aux", "case", "cc", "ccomp", "clf", "compound",
  "conj", "cop", "csubj", "dep", "det", "discourse", "dislocated", "expl", "fixed", "flat",
  "goeswith", "iobj", "list", "mark", "nmod", "nsubj", "nummod", "obj", "obl", "orphan",
  "parataxis", "punct", "reparandum", "root", "vocative", "xcomp",
]

pub spec fn is_tag(text: [u8]) -> Bool {
  any tag in tags { tag.bytes == text }
}

// A universal relation, and perhaps a colon and a subtype.
pub spec fn is_relation(text: [u8]) -> Bool {
  (universal, subtype) = text.cut(':')
  (any relation in relations { relation.bytes == universal }) and match subtype {
    some(name) => name.size > 0 and every byte in name { byte is 'a'..='z' }
    none => true
  }
}

pub spec fn means_root(relation: [u8]) -> Bool {
  relation == "root" or relation.starts_with("root:")
}

// [A-Z0-9][A-Za-z0-9]*
spec fn spells_feature_value(text: [u8]) -> Bool {
  text.size > 0
    and text[0] is not 'a'..='z'
    and every byte in text { byte is 'A'..='Z' | 'a'..='z' | '0'..='9' }
}

// [A-Z][A-Za-z0-9]*, and perhaps [a-z0-9]+ in brackets
spec fn spells_feature_name(text: [u8]) -> Bool {
  end = text.find_or_end('[')
  spells_feature_value(text[..end])
    and text[0] is 'A'..='Z'
    and (end == text.size
      or (end + 2 < text.size
        and text[text.size - 1] == ']'
        and every byte in text[end + 1..text.size - 1] { byte is 'a'..='z' | '0'..='9' }))
}

spec fn precedes(first: [u8], second: [u8]) -> Bool {
  first.lower_ascii().less(second.lower_ascii())
}

spec fn name_of(feature: [u8]) -> [u8] { feature.cut('=').0 }

spec fn is_feature(text: [u8]) -> Bool {
  (name, some(listed)) = text.cut('=') else return false
  values = listed.parts(',')
  spells_feature_name(name)
    and (every value in values { spells_feature_value(value) })
    and every at in 1..values.size { precedes(values[at - 1], values[at]) }
}

pub spec fn is_feature_list(text: [u8]) -> Bool {
  features = text.parts('|')
  text == "_"
    or ((every feature in features { is_feature(feature) }) and every at in 1..features.size {
      precedes(name_of(features[at - 1]), name_of(features[at]))
    })
}

// Each of these says what's wrong with a value, in words that follow its column's title.

pub fn tag_problem(tag: Str) -> Text? {
  claim (result is none) == is_tag(tag.bytes)

  if tags.has(tag) { none } else { "{quoted(tag)} isn't a universal part-of-speech tag" }
}

pub fn relation_problem(relation: Str) -> Text? {
  claim (result is none) == is_relation(relation.bytes)

  (universal, subtype) = relation.cut(':')
  if not relations.has(universal) { return "{quoted(universal)} isn't a universal relation" }
  if subtype is some(name) and (name.is_empty() or not name.bytes.all(byte => byte is 'a'..='z')) {
    return "{quoted(relation)} must have just the letters a to z after its colon"
  }

  none
}

pub fn is_root_relation(relation: Str) -> Bool {
  claim result == means_root(relation.bytes)

  relation.cut(':').0 == "root"
}

// A name such as Number, or Number[psor] with a layer.
fn is_feature_name(text: Str) -> Bool {
  claim result == spells_feature_name(text.bytes)

  (name, bracketed) = text.cut('[')
  if bracketed is some(rest) {
    layer = rest.strip_suffix("]") else return false
    if layer.is_empty() or not layer.bytes.all(byte => byte is 'a'..='z' | '0'..='9') {
      return false
    }
  }

  name.get(0) is some('A'..='Z') and is_alphanumeric(name)
}

fn is_feature_value(text: Str) -> Bool {
  claim result == spells_feature_value(text.bytes)

  text.get(0) is some('A'..='Z' | '0'..='9') and is_alphanumeric(text)
}

fn is_alphanumeric(text: Str) -> Bool {
  text.bytes.all(byte => byte.is_letter() or byte.is_digit())
}

// Items have to be in alphabetical order, ignoring case, and none may be repeated.
fn order_problem(items: [Str]) -> Text? {
  claim (result is none)
    == every at in 1..items.size { precedes(items[at - 1].bytes, items[at].bytes) }

  for at in 1..items.size {
    before = items[at - 1].lower_ascii()
    after = items[at].lower_ascii()
    if after == before { return "repeats {quoted(items[at])}" }
    if after < before {
      return "must list {quoted(items[at])} before {quoted(items[at - 1])}"
    }
  }

  none
}

pub fn features_problem(features: Str) -> Text? {
  claim (result is none) == is_feature_list(features.bytes)

  if features == "_" { return none }

  var names = List<Str>()
  spec items = features.bytes.parts('|')
  for feature in features.split('|') {
    invariant names.size <= items.size and _rest.remaining() == items[names.size..]
    invariant every at, name in names { is_feature(items[at]) and name.bytes == name_of(items[at]) }

    (name, listed) = feature.cut('=')
    values = (listed else "").split(',').list()
    if not is_feature_name(name) or not values.all(is_feature_value) {
      return "item {quoted(feature)} must look like Case=Nom, Case=Acc,Dat or Person[psor]=1"
    }

    if order_problem(values) is some(problem) { return problem }
    names.push(name)
  }

  order_problem(names)
}
