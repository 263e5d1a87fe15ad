import ./blocks { Splitter }
import ./samples { tabbed }

// Judges a file whose columns are separated by spaces, and which lacks its final blank line. Lists
// each mistake, and "passed" for each sentence that does.
fn outcome(file: Str) -> List<Text> {
  var splitter = Splitter(), validator = Validator(), found = List<Text>()
  text = tabbed(file) + "\n"
  for line in text.split('\n') {
    report = validator.judge(splitter.add(line) else continue)
    for mistake in report.mistakes { found.push("{mistake.line}: {mistake.message}") }
    if report.verdict is :passed(_, _) { found.push("passed") }
  }

  found
}

test "comments alone aren't a sentence" {
  expect outcome("# sent_id = a\n# text = Go") == ["1: the sentence has no words"]
}

test "a mistake fails only its own sentence" {
  file = """
    # sent_id = a
    # text = Go
    2 Go go VERB _ _ 0 root _ _

    # sent_id = b
    # text = Go
    1 Go go~ VERB _ _ 0 root _ _

    # sent_id = c
    # text = Go
    1 Go go VERB _ _ 0 root _ _
    """
  expect outcome(file) == [
    "3: expected word 1, but found 2",
    `7: LEMMA "go " starts or ends with whitespace`,
    "passed",
  ]
}

test "an unreadable line causes no false alarms" {
  file = """
    # sent_id = a
    # text = Go home
    1 Go go VERB _ _ 0 root _
    2 home home ADV _ _ 1 advmod _ _
    """
  expect outcome(file) == ["3: expected 10 columns separated by tabs, but found 9"]
}

test "a mistake of layout isn't held against the sentence" {
  expect outcome("\u{feff}# sent_id = a\n# text = Go\n1 Go go VERB _ _ 0 root _ _")
    == ["1: the file starts with a byte-order mark", "passed"]
}

test "a sentence needs exactly one text, which its tokens reproduce" {
  word = "1 Go go VERB _ _ 0 root _ _"
  expect outcome("# sent_id = a\n# text_en = Go\n{word}")
    == [`1: the sentence has no "# text =" comment`]
  expect outcome("# sent_id = a\n# text = Go\n# text = Go\n{word}")
    == ["3: the sentence already has a text, on line 2"]
  expect outcome("# sent_id = a\n# text =\n{word}")
    == [`3: token "Go" doesn't match the text, which has ended`]
}

// Three words with these heads, on lines 4, 5 and 7, among a range and an empty node.
fn with_heads(heads: [Str; 3]) -> List<Text> {
  relations = heads.map(head => if head == "0" { "root" } else { "dep" })
  outcome("""
    # sent_id = a
    # text = del mar
    1-2 del _ _ _ _ _ _ _ _
    1 de de ADP _ _ {heads[0]} {relations[0]} _ _
    2 el el DET _ _ {heads[1]} {relations[1]} _ _
    2.1 gran gran ADJ _ _ _ _ _ _
    3 mar mar NOUN _ _ {heads[2]} {relations[2]} _ _
    """)
}

test "a tree's flaws are reported at their words' lines" {
  expect with_heads(["3", "3", "0"]) == ["passed"]
  expect with_heads(["0", "3", "0"]) == ["7: word 3 is a second root, after word 1"]
  expect with_heads(["0", "2", "1"]) == ["5: word 2 is its own head"]
  expect with_heads(["2", "3", "2"]) == [
    "4: the sentence has no root (no word has HEAD 0)",
    "5: the heads form a cycle: 2 -> 3 -> 2",
  ]
}

test "neither a range nor an empty node is a head, or counts as a word" {
  expect with_heads(["0", "1", "1-2"]) == ["7: HEAD 1-2 is a range, and only a word can be a head"]
  expect with_heads(["0", "1", "2.1"])
    == ["7: HEAD 2.1 is an empty node, and only a word can be a head"]
  expect with_heads(["0", "1", "4"]) == ["7: HEAD 4 is past the last word, which is 3"]
}

test "one run reports mistakes in both the text and the tree" {
  expect outcome("# sent_id = a\n# text = Go!\n1 Go go VERB _ _ 2 dep _ _") == [
    `2: after the last token, the text continues "!"`,
    "3: HEAD 2 is past the last word, which is 1",
    "3: the sentence has no root (no word has HEAD 0)",
  ]
}

test "a sentence needs exactly one sent_id, which no other in its file has" {
  rest = "# text = Go\n1 Go go VERB _ _ 0 root _ _"
  expect outcome(rest) == [`1: the sentence has no "# sent_id =" comment`]
  expect outcome("# sent_id = a\n# sent_id = b\n{rest}")
    == ["2: the sentence already has a sent_id, on line 1"]
  expect outcome("# sent_id = a\n{rest}\n\n# sent_id = a\n{rest}")
    == ["passed", `5: sent_id "a" was already used on line 1`]

  name = each("", "a b")
  expect outcome("# sent_id = {name}\n{rest}")
    == ["1: sent_id \"{name}\" must not be empty or contain whitespace"]
}
