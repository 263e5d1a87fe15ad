import ./samples { tabbed }

fn node(line: Str) -> Node? {
  var mistakes = List<Mistake>()
  parse_node(7, tabbed(line), edit mistakes)
}

fn problems(line: Str) -> List<Text> {
  var mistakes = List<Mistake>()
  _ = parse_node(7, tabbed(line), edit mistakes)
  mistakes.map(mistake => mistake.message)
}

test "a word's columns are read" {
  expect node("2 mar mar NOUN n Number=Sing 1 obl 1:obl _")
    == Node { line: 7, id: :word(2), form: "mar", upos: "NOUN", head: 1, relation: "obl" }
}

test "only the exact item SpaceAfter=No removes the space" {
  joined = each("SpaceAfter=No", "A=b|SpaceAfter=No|C")
  expect node("1-2 del _ _ _ _ _ _ _ {joined}")?.has_space_after == false
  spaced = each("_", "CorrectSpaceAfter=No", "SpaceAfter=Not", "spaceafter=no", "X=SpaceAfter=No")
  expect node("1-2 del _ _ _ _ _ _ _ {spaced}")?.has_space_after == true
}

test "correct lines have no problems" {
  line = each(
    "1 10~000 10~000 NUM _ _ 0 root _ Gloss=ten~thousand",
    "1 _ _ PUNCT _ _ 2 punct anything _",
    "1-2 del _ _ _ Typo=Yes _ _ _ SpaceAfter=No",
    "1.1 likes like VERB v Tense=Pres _ _ 1:conj _",
    "0.1 _ _ _ _ _ _ _ _ _",
  )

  expect problems(line).is_empty()
}

test "a line needs ten columns and an ID" {
  expect problems("1~a~a~X~_~_~0~root~_~_")
    == ["expected 10 columns separated by tabs, but found 1"]
  expect problems("1 a a X _ _ 0 root _ _ _")
    == ["expected 10 columns separated by tabs, but found 11"]
  expect problems("one a a X _ _ 0 root _ _")
    == [`ID "one" must be a word (3), a range (3-4) or an empty node (3.1)`]
}

test "each column is checked for whitespace" {
  expect problems("1 a~ \u{a0}a X n~n _ 0 root _ _") == [
    `FORM "a " starts or ends with whitespace`,
    `LEMMA "<U+00A0>a" starts or ends with whitespace`,
    `XPOS "n n" must not contain whitespace`,
  ]
  expect spacing_problem(each(Column.all), "") == "is empty (write _ for no value)"
}

test "a head has to be a word's number" {
  expect problems("1 a a X _ _ 3-4 dep _ _")
    == ["HEAD 3-4 is a range, and only a word can be a head"]
  expect problems("1 a a X _ _ 5.1 dep _ _")
    == ["HEAD 5.1 is an empty node, and only a word can be a head"]
  head = each("_", "-1", "02", "99999999999999999999")
  expect problems("1 a a X _ _ {head} dep _ _")
    == ["HEAD \"{head}\" must be a word's ID, or 0 for the root"]
}

test "ranges and empty nodes have no place in the tree" {
  expect problems("1-2 del de ADP p Case=Gen 3 case 3:case _").map(text => "{text.cut(' ').0}")
    == ["LEMMA", "UPOS", "XPOS", "FEATS", "HEAD", "DEPREL", "DEPS"]
  expect problems("1-2 del _ _ _ _ 3 _ _ _") == [`HEAD of a range must be _, not "3"`]
  expect problems("1.1 a a X _ _ 1 dep _ _")
    == [`HEAD of an empty node must be _, not "1"`, `DEPREL of an empty node must be _, not "dep"`]
}

test "the labels of words and empty nodes are checked" {
  tag = `UPOS "NN" isn't a universal part-of-speech tag`
  features = `FEATS repeats "B"`
  expect problems("1 a a NN _ A=B,B 2 dobj _ _")
    == [tag, features, `DEPREL "dobj" isn't a universal relation`]
  expect problems("1.1 a a NN _ A=B,B _ _ _ _") == [tag, features]
}

test "HEAD and DEPREL agree on the root" {
  expect problems("1 a a X _ _ 0 root:sub _ _").is_empty()
  expect problems("1 a a X _ _ 0 obj _ _")
    == [`a word with HEAD 0 must have DEPREL root, not "obj"`]
  expect problems("1 a a X _ _ 2 root _ _") == ["a word with DEPREL root must have HEAD 0, not 2"]
}

const run_in = "a comment has run into this line's MISC (were two files joined?)"

test "a sent_id or a newdoc has run into MISC only if it's spelled exactly so" {
  start = each("1 a a X _ _ 0 root _", "1-2 a _ _ _ _ _ _ _", "1.1 a _ _ _ _ _ _ _")
  for misc in ["_#~sent_id~=~a", "#~newdoc", "A=b#~newdocs|C", "#~newdoc#~sent_id"] {
    expect problems("{start} {misc}") == [run_in]
  }

  for misc in ["#", "_#sent_id=a", "_#~~newdoc", "_#~Newdoc", "_#~newpar", "_#~text~=~a"] {
    expect problems("{start} {misc}").is_empty()
  }
}

test "a comment in MISC hides no other mistake, and other columns may hold one" {
  expect problems("1 a a X _ _ 0 root _ _#~newdoc~")
    == [`MISC "_# newdoc " starts or ends with whitespace`, run_in]
  expect problems("1 #~newdoc #~sent_id X _ _ 0 root _ _").is_empty()
}
