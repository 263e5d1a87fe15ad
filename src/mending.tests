import ./samples { tabbed }

// Mends a sentence with this text, whose columns are separated by spaces. Gives its nodes' lines in
// the same form, and then the mends.
fn mended(text: Str, nodes: Str) -> (Text, List<Mend>) {
  var lines = List<Line>()
  for line in tabbed("# sent_id = a\n# text = {text}\n{nodes}").split('\n') {
    lines.push(Line { number: lines.size + 1, bytes: line.bytes })
  }

  result = mend_sentence(lines, "s1", Validator())
  expect result.lines[..2] == lines[..2]
  written = result.lines[2..].map(line => line.bytes.utf8_lossy()).join("\n")
  (written.replace(" ", "~").replace("\t", " "), result.mends)
}

fn expect_mends(text: Str, before: Str, after: Str, mends: [Mend]) {
  expect mended(text, before) == (copy after, copy mends)
  expect_no_mends(text, after)
}

fn expect_no_mends(text: Str, nodes: Str) { expect mended(text, nodes) == (copy nodes, []) }

fn with_features(features: Str) -> Text {
  "1 Go _ X _ {features} 0 root _ B|A\n1.1 x _ _ _ {features} _ _ 1:b|0:a _"
}

test "features and their values are sorted as the check wants them" {
  (before, after) = each(
    ("Number=Plur|Case=Nom,Acc", "Case=Acc,Nom|Number=Plur"),
    ("NumType=Card|Number=Sing", "Number=Sing|NumType=Card"),
    ("A1=X|A[b]=X|A=X", "A=X|A1=X|A[b]=X"),
    ("A=AC,Ab,1", "A=1,Ab,AC"),
  )
  expect_mends("Go", with_features(before), with_features(after), [:features])
}

test "features with more wrong than their order aren't mended" {
  features = each("B=X|A=X|B=X", "B=X|A=X|B=Y", "Ab=X|AB=X", "A=Y,X,Y", "B=X|A", "B=X|_", "B=X|")
  expect_no_mends("Go", with_features(features))
}

test "a sentence that would still fail takes no mends" {
  expect_no_mends("Go", "1 Go _ X _ B=X|A=X 0 dep _ _")
  expect_no_mends("Go", "1 Go _ X _ B=X|A=X 0 root _")
  expect_no_mends("Went", with_features("B=X|A=X"))
}

fn with_misc(misc: Str) -> Text { "1 a _ X _ _ 0 root _ {misc}\n2 b _ X _ _ 1 dep _ _" }

test "SpaceAfter=No goes last if no space follows" {
  (before, after) = each(
    ("_", "SpaceAfter=No"),
    ("SpaceAfter=Yes|Gloss=x", "Gloss=x|SpaceAfter=No"),
    ("Z=a~b||SpaceAfter=|SpaceAfter=no|A", "Z=a~b||A|SpaceAfter=No"),
    (
      "SpacesAfter=x|SpaceAfter|XSpaceAfter=No",
      "SpacesAfter=x|SpaceAfter|XSpaceAfter=No|SpaceAfter=No",
    ),
  )
  expect_mends("ab", with_misc(before), with_misc(after), [:spacing])
}

test "every SpaceAfter item goes if a space follows" {
  (before, after) = each(
    ("SpaceAfter=No", "_"),
    ("SpaceAfter=No|", "_"),
    ("SpaceAfter=No|Z=1|SpaceAfter=Yes|A=2|SpaceAfter=No", "Z=1|A=2"),
  )
  expect_mends("a b", with_misc(before), with_misc(after), [:spacing])
}

test "only a written token whose spacing is wrong is changed, and never the last" {
  before = """
    1 a~a _ X _ _ 0 root _ SpaceAfter=Yes
    2 b _ X _ _ 1 dep _ SpaceAfter=No|A=1
    3-4 cd _ _ _ _ _ _ _ _
    3 c _ X _ _ 1 dep _ SpaceAfter=No
    4 d _ X _ _ 1 dep _ _
    4.1 x _ _ _ _ _ _ _ SpaceAfter=No
    5 e _ X _ _ 1 dep _ SpaceAfter=No
    """
  after = before.replace("cd _ _ _ _ _ _ _ _", "cd _ _ _ _ _ _ _ SpaceAfter=No")
  expect_mends("a a bcde", before, after, [:spacing])
}

test "a text that differs in more than single spaces isn't mended" {
  text = each("a  b", "a\u{a0}b", "a\tb", " ab", "ab ", "a", "abc", "ac", "")
  expect_no_mends(text, with_misc(each("_", "SpaceAfter=No")))
}

test "references follow their nodes, even where old and new IDs overlap" {
  before = """
    7.3 x _ _ _ _ _ _ 7.1:a|0:b _
    3-1 ab _ _ _ _ _ _ _ _
    3 a _ X _ _ 2 dep 7.3:c Ref=2
    1 b _ X _ _ 3 dep _ _
    7.2 y _ _ _ _ _ _ 1:d _
    7.1 z _ _ _ _ _ _ 3-1:e _
    2 c _ X _ _ 0 root 0:root _
    """
  after = """
    0.1 x _ _ _ _ _ _ 0:b|2.2:a _
    1-2 ab _ _ _ _ _ _ _ _
    1 a _ X _ _ 3 dep 0.1:c Ref=2
    2 b _ X _ _ 1 dep _ _
    2.1 y _ _ _ _ _ _ 2:d _
    2.2 z _ _ _ _ _ _ 1-2:e _
    3 c _ X _ _ 0 root 0:root _
    """
  expect_mends("ab c", before, after, [:ids])
}

// Ten words numbered from `first`, and ten empty nodes after the second. The root has these DEPS.
fn with_deps(first: Int, deps: Str) -> Text {
  var lines: List<Text> = ["{first} a _ X _ _ 0 root {deps} _"]
  for word in first + 1..first + 10 {
    lines.push("{word} a _ X _ _ {first} dep _ _")
    if word == first + 1 {
      for index in 1..=10 { lines.push("{word}.{index} x _ _ _ _ _ _ _ _") }
    }
  }

  lines.join("\n")
}

const ten_words = "a a a a a a a a a a"

test "DEPS are sorted by number and not by spelling, with ties as they were" {
  before = with_deps(11, "20:a|12.10:a|13:z:12|12.2:a|13:b|0:a|12:|13:z:12")
  after = with_deps(1, "0:a|2:|2.2:a|2.10:a|3:z:12|3:b|3:z:12|10:a")
  expect_mends(ten_words, before, after, [:ids])
}

test "DEPS are left alone if the IDs are in place" {
  after = with_deps(1, "3:a|2:b|99:c|junk")
  expect_mends(
    ten_words,
    after.replace("X _ _ 0", "X _ B=X|A=X 0"),
    after.replace("X _ _ 0", "X _ A=X|B=X 0"),
    [:features],
  )
}

test "nothing is renumbered if a DEPS item names no node" {
  item = each("1:a", "12.11:a", "11-12:a", "011:a", "00:a", ":a", "_:a", "11", "_", "")
  expect_no_mends(ten_words, with_deps(11, "11:a|{item}"))
}

// Each of these would pass if it were numbered by its lines alone.
test "nothing is renumbered if an ID is repeated or malformed, or a reference names no node" {
  nodes = each(
    "1 a _ X _ _ 0 root _ _\n1 b _ X _ _ 1 dep _ _",
    "1 a _ X _ _ 0 root _ _\n1.1 x _ _ _ _ _ _ _ _\n3 b _ X _ _ 1 dep _ _\n1.1 x _ _ _ _ _ _ _ _",
    "1 a _ X _ _ 0 root _ _\n1a b _ X _ _ 1 dep _ _",
    "2 a _ X _ _ 0 root _ _\n0 b _ X _ _ 2 dep _ _",
    "1 a _ X _ _ 2 dep _ _\n3 b _ X _ _ 0 root _ _",
    "1-2 a~b _ _ _ _ _ _ _ _\n1 a _ X _ _ 0 root _ _\n3 b _ X _ _ 1 dep _ _",
    "1-3 a~b _ _ _ _ _ _ _ _\n2 a _ X _ _ 0 root _ _\n3 b _ X _ _ 2 dep _ _",
  )
  expect_no_mends("a b", nodes)
}

test "IDs, FEATS and spacing are mended together, or not at all" {
  before = "2 a _ X _ B=X|A=X 0 root _ _\n3 b _ X _ _ 2 dep _ _"
  after = "1 a _ X _ A=X|B=X 0 root _ SpaceAfter=No\n2 b _ X _ _ 1 dep _ _"
  expect_mends("ab", before, after, [:ids, :features, :spacing])
  expect_no_mends("ab", before.replace("2 dep", "3 dep"))
}
