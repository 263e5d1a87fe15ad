const word = "1\tGo\tgo\tVERB\t_\t_\t0\troot\t_\t_"

fn read(lines: [[u8]]) -> (Draft, List<Text>) {
  var mistakes = List<Mistake>()
  numbered = List.filled_by(lines.size, at => Line { number: at + 1, bytes: lines[at] })
  draft = read_draft(numbered, edit mistakes)
  (draft, mistakes.map(mistake => "{mistake.line}: {mistake.message}"))
}

test "comments and nodes are told apart" {
  (draft, mistakes) = read(["# a remark", "#text=a = b", "# text_en =  c ", word])
  expect mistakes.is_empty() and draft.is_complete and draft.nodes.size == 1
  expect draft.comments == [
    Comment { line: 2, key: "text", value: "a = b" },
    Comment { line: 3, key: "text_en", value: " c " },
  ]
}

test "a comment can't follow a word" {
  expect read([word, "# late"]).1
    == ["2: a comment must come before its sentence's words (is a blank line missing?)"]
}

test "lines are UTF-8, in NFC" {
  expect read(["# caf\u{e9}", "# cafe\u{301}", ['#', 0xe9], "# a\rb"]).1 == [
    "2: the line isn't in Unicode's composed form (NFC)",
    "3: the line isn't valid UTF-8",
    "4: the line has a carriage return inside it",
  ]
}

test "of the other control codes, only NUL is a mistake" {
  code = u8(each(0..=0x1f))
  if code is '\n' | '\r' { return }

  expect read([['#', code, 'a']]).1 == if code == 0 { ["1: the line has a NUL byte"] } else { [] }
}

test "a line that can't be read leaves the draft incomplete" {
  expect not read([word, "2 words"]).0.is_complete
  expect not read([word, [0xff]]).0.is_complete
  expect not read([word.replace("go", "g\u{0}")]).0.is_complete
}

test "a comment isn't called missing if it may be on an unreadable line" {
  var mistakes = List<Mistake>()
  (draft, _) = read([concat(["# sent_id = caf", [0xe9]]), word])
  expect draft.required_comment("sent_id", edit mistakes) is none
  expect mistakes.is_empty()
}
