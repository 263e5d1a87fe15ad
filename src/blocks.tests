// Describes each block by its lines, and then its mistakes.
fn split(lines: [Str]) -> List<Text> {
  var splitter = Splitter(), blocks = List<Block>()
  for line in lines {
    if splitter.add(line) is some(block) { blocks.push(block) }
  }

  if splitter.finish() is some(block) { blocks.push(block) }
  blocks.map(block => {
    kept = block.lines.map(line => "{line.number}={line.bytes.utf8_lossy()}")
    (kept + block.mistakes.map(mistake => "{mistake.line}: {mistake.message}")).join("; ")
  })
}

expect split([]).is_empty()
expect split(["a", "b", "", "c", ""]) == ["1=a; 2=b", "4=c"]
expect split(["", "a", "", ""]) == ["1: extra blank line", "2=a", "4: extra blank line"]
expect split(["a", "b"]) == ["1=a; 2=b; 2: the last sentence must be followed by a blank line"]

test "a line of spaces is a mistake, but still ends its sentence" {
  expect split(["a", " \t", "b", ""])
    == ["1=a; 2: the blank line after a sentence must not hold spaces or tabs", "3=b"]
}

test "a byte-order mark is reported and dropped, only at the start" {
  expect split(["\u{feff}a", "\u{feff}b", ""])
    == ["1=a; 2=\u{feff}b; 1: the file starts with a byte-order mark"]
}

test "CR LF is reported once" {
  expect split(["a", "b\r", "\r", "c\r", "\r"])
    == ["1=a; 2=b; 2: lines must end with LF, not CR LF (reported once per file)", "4=c"]
}
