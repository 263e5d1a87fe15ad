expect tags.size == 17 and tags.is_sorted()
expect relations.size == 37 and relations.is_sorted()

test "only universal tags are accepted" {
  expect tag_problem("CCONJ") is none
  tag = each("CONJ", "noun", "NN", "_")
  expect tag_problem(tag) == "\"{tag}\" isn't a universal part-of-speech tag"
}

test "a universal relation may have any subtype" {
  expect relation_problem(each("nsubj", "nsubj:pass", "obl:madeup")) is none
  expect relation_problem("dobj:x") == `"dobj" isn't a universal relation`
  expect relation_problem(each("_", "ROOT", ":pass", "nsubj:", "nsubj:Pass", "obl:a:b")) is not none
}

test "any well-formed features are accepted" {
  features =
    each("_", "Case=Acc,Dat", "Made=Up|Number=Sing|Number[psor]=Plur|NumType=Card|Person=1")
  expect features_problem(features) is none
}

test "malformed features are refused" {
  item =
    each("Case", "Case=", "=Nom", "case=Nom", "Case=nom", "Case=A,", "A=B=C", "A[]=B", "A[b=C", "")
  expect features_problem("Abbr=Yes|{item}")
    == "item \"{item}\" must look like Case=Nom, Case=Acc,Dat or Person[psor]=1"
}

expect features_problem("Number=Sing|Case=Nom") == `must list "Case" before "Number"`
expect features_problem("Case=Nom,Acc") == `must list "Acc" before "Nom"`
expect features_problem("Case=Acc|Case=Nom") == `repeats "Case"`
expect features_problem("Case=Acc,Acc") == `repeats "Acc"`
