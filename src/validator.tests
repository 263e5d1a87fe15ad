import ./blocks { Splitter }
import ./samples { tabbed }

// Judges a file whose columns are separated by spaces, and which lacks its final blank line. Lists
// each mistake, and "passed" for each sentence that does.
fn outcome(file: Str) -> List<Text> {
  var splitter = Splitter(), found = List<Text>()
  text = tabbed(file) + "\n"
  for line in text.split('\n') {
    report = judge(splitter.add(line) else continue)
    for mistake in report.mistakes { found.push("{mistake.line}: {mistake.message}") }
    if report.verdict is :passed(_) { found.push("passed") }
  }

  found
}

test "comments alone aren't a sentence" {
  expect outcome("# sent_id = a\n# text = Go") == ["1: the sentence has no words"]
}

test "a mistake fails only its own sentence" {
  file = """
    # sent_id = a
    # text = Go
    2 Go go VERB _ _ 0 root _ _

    # sent_id = b
    # text = Go
    1 Go go~ VERB _ _ 0 root _ _

    # sent_id = c
    # text = Go
    1 Go go VERB _ _ 0 root _ _
    """
  expect outcome(file) == [
    "3: expected word 1, but found 2",
    `7: LEMMA "go " starts or ends with whitespace`,
    "passed",
  ]
}

test "an unreadable line causes no false alarms" {
  file = """
    # sent_id = a
    # text = Go home
    1 Go go VERB _ _ 0 root _
    2 home home ADV _ _ 1 advmod _ _
    """
  expect outcome(file) == ["3: expected 10 columns separated by tabs, but found 9"]
}

test "a mistake of layout isn't held against the sentence" {
  expect outcome("\u{feff}# sent_id = a\n# text = Go\n1 Go go VERB _ _ 0 root _ _")
    == ["1: the file starts with a byte-order mark", "passed"]
}

test "a sentence needs exactly one text, which its tokens reproduce" {
  word = "1 Go go VERB _ _ 0 root _ _"
  expect outcome("# sent_id = a\n# text_en = Go\n{word}")
    == [`1: the sentence has no "# text =" comment`]
  expect outcome("# sent_id = a\n# text = Go\n# text = Go\n{word}")
    == ["3: the sentence already has a text, on line 2"]
  expect outcome("# sent_id = a\n# text =\n{word}")
    == [`3: token "Go" doesn't match the text, which has ended`]
}
