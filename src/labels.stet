// The universal tags and relations, and the shape of the labels that each language adds.
import ./mistake { quoted }

const tags: [Str] = [
  "ADJ", "ADP", "ADV", "AUX", "CCONJ", "DET", "INTJ", "NOUN", "NUM", "PART", "PRON", "PROPN",
  "PUNCT", "SCONJ", "SYM", "VERB", "X",
]

const relations: [Str] = [
  "acl", "advcl", "advmod", "amod", "appos", "aux", "case", "cc", "ccomp", "clf", "compound",
  "conj", "cop", "csubj", "dep", "det", "discourse", "dislocated", "expl", "fixed", "flat",
  "goeswith", "iobj", "list", "mark", "nmod", "nsubj", "nummod", "obj", "obl", "orphan",
  "parataxis", "punct", "reparandum", "root", "vocative", "xcomp",
]

// Each of these says what's wrong with a value, in words that follow its column's title.

pub fn tag_problem(tag: Str) -> Text? {
  if tags.has(tag) { none } else { "{quoted(tag)} isn't a universal part-of-speech tag" }
}

pub fn relation_problem(relation: Str) -> Text? {
  (universal, subtype) = relation.cut(':')
  if not relations.has(universal) { return "{quoted(universal)} isn't a universal relation" }
  if subtype is some(name) and (name.is_empty() or not name.bytes.all(byte => byte is 'a'..='z')) {
    return "{quoted(relation)} must have just the letters a to z after its colon"
  }

  none
}

pub fn is_root_relation(relation: Str) -> Bool { relation.cut(':').0 == "root" }

// A name such as Number, or Number[psor] with a layer.
fn is_feature_name(text: Str) -> Bool {
  (name, bracketed) = text.cut('[')
  if bracketed is some(rest) {
    layer = rest.strip_suffix("]") else return false
    if layer.is_empty() or not layer.bytes.all(byte => byte is 'a'..='z' | '0'..='9') {
      return false
    }
  }

  name.get(0) is some('A'..='Z') and is_alphanumeric(name)
}

fn is_feature_value(text: Str) -> Bool {
  text.get(0) is some('A'..='Z' | '0'..='9') and is_alphanumeric(text)
}

fn is_alphanumeric(text: Str) -> Bool {
  text.bytes.all(byte => byte.is_letter() or byte.is_digit())
}

// Items have to be in alphabetical order, ignoring case, and none may be repeated.
fn order_problem(items: [Str]) -> Text? {
  for at in 1..items.size {
    before = items[at - 1].lower_ascii()
    after = items[at].lower_ascii()
    if after == before { return "repeats {quoted(items[at])}" }
    if after < before {
      return "must list {quoted(items[at])} before {quoted(items[at - 1])}"
    }
  }

  none
}

pub fn features_problem(features: Str) -> Text? {
  if features == "_" { return none }

  var names = List<Str>()
  for feature in features.split('|') {
    (name, listed) = feature.cut('=')
    values = (listed else "").split(',').list()
    if not is_feature_name(name) or not values.all(is_feature_value) {
      return "item {quoted(feature)} must look like Case=Nom, Case=Acc,Dat or Person[psor]=1"
    }

    if order_problem(values) is some(problem) { return problem }
    names.push(name)
  }

  order_problem(names)
}
