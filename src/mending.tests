import ./samples { tabbed }

// Mends a sentence with this text, whose columns are separated by spaces. Gives its nodes' lines in
// the same form, and then the mends.
fn mended(text: Str, nodes: Str) -> (Text, List<Mend>) {
  var lines = List<Line>()
  for line in tabbed("# sent_id = a\n# text = {text}\n{nodes}").split('\n') {
    lines.push(Line { number: lines.size + 1, bytes: line.bytes })
  }

  result = mend_sentence(lines, Validator())
  expect result.lines[..2] == lines[..2]
  written = result.lines[2..].map(line => line.bytes.utf8_lossy()).join("\n")
  (written.replace(" ", "~").replace("\t", " "), result.mends)
}

fn expect_mends(text: Str, before: Str, after: Str, mends: [Mend]) {
  expect mended(text, before) == (copy after, copy mends)
  expect_no_mends(text, after)
}

fn expect_no_mends(text: Str, nodes: Str) { expect mended(text, nodes) == (copy nodes, []) }

fn with_features(features: Str) -> Text {
  "1 Go _ X _ {features} 0 root _ B|A\n1.1 x _ _ _ {features} _ _ 1:b|0:a _"
}

test "features and their values are sorted as the check wants them" {
  (before, after) = each(
    ("Number=Plur|Case=Nom,Acc", "Case=Acc,Nom|Number=Plur"),
    ("NumType=Card|Number=Sing", "Number=Sing|NumType=Card"),
    ("A1=X|A[b]=X|A=X", "A=X|A1=X|A[b]=X"),
    ("A=AC,Ab,1", "A=1,Ab,AC"),
  )
  expect_mends("Go", with_features(before), with_features(after), [:features])
}

test "features with more wrong than their order aren't mended" {
  features = each("B=X|A=X|B=X", "B=X|A=X|B=Y", "Ab=X|AB=X", "A=Y,X,Y", "B=X|A", "B=X|_", "B=X|")
  expect_no_mends("Go", with_features(features))
}

test "a sentence that would still fail takes no mends" {
  expect_no_mends("Go", "1 Go _ X _ B=X|A=X 0 dep _ _")
  expect_no_mends("Go", "1 Go _ X _ B=X|A=X 0 root _")
  expect_no_mends("Went", with_features("B=X|A=X"))
}

fn with_misc(misc: Str) -> Text { "1 a _ X _ _ 0 root _ {misc}\n2 b _ X _ _ 1 dep _ _" }

test "SpaceAfter=No goes last if no space follows" {
  (before, after) = each(
    ("_", "SpaceAfter=No"),
    ("SpaceAfter=Yes|Gloss=x", "Gloss=x|SpaceAfter=No"),
    ("Z=a~b||SpaceAfter=|SpaceAfter=no|A", "Z=a~b||A|SpaceAfter=No"),
    (
      "SpacesAfter=x|SpaceAfter|XSpaceAfter=No",
      "SpacesAfter=x|SpaceAfter|XSpaceAfter=No|SpaceAfter=No",
    ),
  )
  expect_mends("ab", with_misc(before), with_misc(after), [:spacing])
}

test "every SpaceAfter item goes if a space follows" {
  (before, after) = each(
    ("SpaceAfter=No", "_"),
    ("SpaceAfter=No|", "_"),
    ("SpaceAfter=No|Z=1|SpaceAfter=Yes|A=2|SpaceAfter=No", "Z=1|A=2"),
  )
  expect_mends("a b", with_misc(before), with_misc(after), [:spacing])
}

test "only a written token whose spacing is wrong is changed, and never the last" {
  before = """
    1 a~a _ X _ _ 0 root _ SpaceAfter=Yes
    2 b _ X _ _ 1 dep _ SpaceAfter=No|A=1
    3-4 cd _ _ _ _ _ _ _ _
    3 c _ X _ _ 1 dep _ SpaceAfter=No
    4 d _ X _ _ 1 dep _ _
    4.1 x _ _ _ _ _ _ _ SpaceAfter=No
    5 e _ X _ _ 1 dep _ SpaceAfter=No
    """
  after = before.replace("cd _ _ _ _ _ _ _ _", "cd _ _ _ _ _ _ _ SpaceAfter=No")
  expect_mends("a a bcde", before, after, [:spacing])
}

test "a text that differs in more than single spaces isn't mended" {
  text = each("a  b", "a\u{a0}b", "a\tb", " ab", "ab ", "a", "abc", "ac", "")
  expect_no_mends(text, with_misc(each("_", "SpaceAfter=No")))
}
