// Describes each block by its lines, and then its mistakes.
fn split(lines: [Str]) -> List<Text> {
  var splitter = Splitter(), blocks = List<Block>()
  for line in lines {
    if splitter.add(line) is some(block) { blocks.push(block) }
  }

  if splitter.finish() is some(block) { blocks.push(block) }
  blocks.map(block => {
    kept = block.lines.map(line => "{line.number}={line.bytes.utf8_lossy()}")
    (kept + block.mistakes.map(mistake => "{mistake.line}: {mistake.message}")).join("; ")
  })
}

expect split([]).is_empty()
expect split(["a", "b", "", "c", ""]) == ["1=a; 2=b", "4=c"]
expect split(["", "a", "", ""]) == ["1: extra blank line", "2=a", "4: extra blank line"]
expect split(["a", "b"]) == ["1=a; 2=b; 2: the last sentence must be followed by a blank line"]

test "a line of spaces is a mistake, but still ends its sentence" {
  expect split(["a", " \t", "b", ""])
    == ["1=a; 2: the blank line after a sentence must not hold spaces or tabs", "3=b"]
}

test "byte-order marks are reported and dropped, only at the start of a line" {
  joined = "the line starts with a byte-order mark (were two files joined?)"
  expect split(["\u{feff}a", "\u{feff}\u{feff}b", "c\u{feff}", ""])
    == ["1=a; 2=b; 3=c\u{feff}; 1: the file starts with a byte-order mark; 2: {joined}"]
}

test "CR LF is reported once" {
  expect split(["a", "b\r", "\r", "c\r", "\r"])
    == ["1=a; 2=b; 2: lines must end with LF, not CR LF (reported once per file)", "4=c"]
}

test "all the CRs at a line's end are that same mistake, and one elsewhere is kept" {
  expect split(["a\r\r\r", "\rb\r \r", "\r\r"])
    == ["1=a; 2=\rb\r ; 1: lines must end with LF, not CR LF (reported once per file)"]
}

const missing = "a blank line is missing before this comment, which starts a new sentence"

test "after a word, comments and then a first ID start a new block" {
  id = each("1", "1-2", "1-1", "0.1")
  expect split(["7\ta", "x", "#a", "#b", "{id}\tb", ""])
    == ["1=7\ta; 2=x; 3: {missing}", "3=#a; 4=#b; 5={id}\tb"]
}

test "no other line after a comment starts one" {
  line = each("2\tb", "10\tb", "01\tb", "1.1\tb", "0.2\tb", "2-3\tb", "1-\tb", "1 \tb", "1")
  expect split(["1\ta", "#", line, ""]) == ["1=1\ta; 2=#; 3={line}"]
}

test "nor does a first ID, until its own block has a word" {
  line = each("1-2\ta", "0.1\ta", "0\ta", "1")
  expect split(["1\ta", "", line, "#", "1\tb", ""]) == ["1=1\ta", "3={line}; 4=#; 5=1\tb"]
  expect split(["1\ta", "#", "1-2\tb", "#", "1\tb", ""])
    == ["1=1\ta; 2: {missing}", "2=#; 3=1-2\tb; 4=#; 5=1\tb"]
}

test "a mistake of layout goes with its line to the new block" {
  expect split(["\u{feff}1\ta", "#\r", "1\tb", ""]) == [
    "1=1\ta; 1: the file starts with a byte-order mark; 2: {missing}",
    "2=#; 3=1\tb; 2: lines must end with LF, not CR LF (reported once per file)",
  ]
}

fn line_counts(file: Str) -> List<Int> {
  var counts = List<Int>()
  split_file(file, block => counts.push(block.lines.size))
  counts
}

test "a file in memory is split at each LF, whether or not it ends with one" {
  expect line_counts("").is_empty()
  expect line_counts("\n") == [0]
  expect line_counts("a\nb\n\nc{each("", "\n", "\n\n")}") == [2, 1]
}
