expect tags.size == 17 and tags.is_sorted()
expect relations.size == 37 and relations.is_sorted()

// The claims use the same two lists as the code, so these are written out again, in the groups that
// the guidelines of Universal Dependencies have.
test "every universal tag and relation is known" {
  open_classes = "ADJ ADV INTJ NOUN PROPN VERB"
  closed_classes = "ADP AUX CCONJ DET NUM PART PRON SCONJ"
  expect "{open_classes} {closed_classes} PUNCT SYM X".words().list().sorted() == tags

  groups = """
    nsubj obj iobj csubj ccomp xcomp
    obl vocative expl dislocated advcl advmod discourse aux cop mark
    nmod appos nummod acl amod det clf case
    conj cc fixed flat list parataxis compound orphan goeswith reparandum punct root dep
    """
  expect groups.words().list().sorted() == relations
}

test "only universal tags are accepted" {
  expect tag_problem("CCONJ") is none
  tag = each("CONJ", "noun", "NN", "_")
  expect tag_problem(tag) == "\"{tag}\" isn't a universal part-of-speech tag"
}

test "a universal relation may have any subtype" {
  expect relation_problem(each("nsubj", "nsubj:pass", "obl:madeup")) is none
  expect relation_problem("dobj:x") == `"dobj" isn't a universal relation`
  expect relation_problem(each("_", "ROOT", ":pass", "nsubj:", "nsubj:Pass", "obl:a:b")) is not none
}

test "any well-formed features are accepted" {
  features =
    each("_", "Case=Acc,Dat", "Made=Up|Number=Sing|Number[psor]=Plur|NumType=Card|Person=1")
  expect features_problem(features) is none
}

test "malformed features are refused" {
  item =
    each("Case", "Case=", "=Nom", "case=Nom", "Case=nom", "Case=A,", "A=B=C", "A[]=B", "A[b=C", "")
  expect features_problem("Abbr=Yes|{item}")
    == "item \"{item}\" must look like Case=Nom, Case=Acc,Dat or Person[psor]=1"
}

expect features_problem("Number=Sing|Case=Nom") == `must list "Case" before "Number"`
expect features_problem("Case=Nom,Acc") == `must list "Acc" before "Nom"`
expect features_problem("Case=Acc|Case=Nom") == `repeats "Case"`
expect features_problem("Case=Acc,Acc") == `repeats "Acc"`
