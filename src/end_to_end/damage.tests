// A damaged line fails its sentence, and --fix refuses its file.
import server/scenarios { CommandResult, read_file, run_command }
import ../model
import ../samples { sentence, tabbed, tree_of, unended }
import ./safe_fix { expect_refused, expect_safe_fix, has_nul, not_utf8, run_in }
import ./tool {
  expect_fix, expect_report, good, missing_blank, mistakes_example, valid_example, with_tool,
}

test "a file with one byte changed, or cut short, still gets a verdict" (
  position: u16,
  new_byte: u8?,
) with scenarios {
  var input = concat([valid_example, mistakes_example])
  at = Int(position) % input.size
  if new_byte is some(byte) { input[at] = byte } else { input.truncate(at) }
  with_tool(() => {
    result = run_command("", input: input)
    expect result.exit_code == if result.stderr.contains("<stdin>:") { 1 } else { 0 }
    expect (result.stdout + result.stderr).chars.all(
      char => char == '\n' or not char.is_unsafe_to_print()
    )
  })
}

// Lines that aren't UTF-8

// Little-endian, for characters below U+10000.
fn utf16(text: Str) -> List<u8> {
  var bytes = List<u8>()
  for char in text.chars { bytes.put_le16(u16(Int(char))) }
  bytes
}

test "--fix refuses a UTF-16 or compressed file" with scenarios {
  punjabi = utf16("\u{feff}{sentence("a", "ਆਉ")}".replace("\n", "\r\n"))
  gzip_start: List<u8> = [0x1f, 0x8b, 8, 0, 0, 0, 0, 0, 0, 3, 0x53, '\r', '\n', '\n', '\n', 0xce]
  with_tool(() => expect_refused(each(punjabi, gzip_start), 1, not_utf8))
}

test "--fix gives just the first damaged line, by its number in the input" with scenarios {
  input = concat(["\n\n", sentence(none, "Hi"), "# caf", [0xe9], "\n# ", [0xff], "\n\n", [0xff]])
  with_tool(() => expect_refused(input, 6, not_utf8))
}

test "--fix doesn't take text that isn't in NFC for damage" with scenarios {
  file = "# cafe\u{301}\n{good}"
  with_tool(
    () => expect_fix(
      "\n{file}",
      file,
      "",
      [
        "t: mended layout",
        "t:1: the line isn't in Unicode's composed form (NFC)",
        "0 of 1 sentence passed, 1 mistake",
      ],
      exit_code: 1,
    )
  )
}

// NUL bytes

test "a NUL byte fails its sentence, even in a comment, and --fix refuses the file" with scenarios {
  unsorted = sentence("a", "Hi", "Number=Sing|Case=Nom")
  input = "{unsorted}# note = x\u{0}\u{0}\u{0}\u{0}y\n{sentence("b", "Yo")}{sentence("c", "Oh")}"
  report = """
    <stdin>:3: FEATS must list "Case" before "Number"
    <stdin>:5: {has_nul}
    1 of 3 sentences passed, 2 mistakes
    """
  with_tool(() => {
    expect run_command("", input: input)
      == CommandResult { exit_code: 1, stdout: tree_of("c", "Oh"), stderr: "{report}\n" }
    expect_refused(input, 5, has_nul)
  })
}

test "--fix refuses UTF-16 that happens to be valid UTF-8" with scenarios {
  with_tool(() => expect_refused(utf16(sentence("a", "Hi").replace("\n", "\r\n")), 1, has_nul))
}

test "zeros over any part of a correct file are noticed" (position: u16, size: u8) with scenarios {
  var input = copy valid_example
  start = Int(position) % input.size
  for at in start..min(start + Int(size) + 1, input.size) { input[at] = 0 }
  with_tool(() => {
    expect run_command("", input: input).exit_code == 1
    expect_safe_fix(input)
  })
}

// Comments that have run into a line

test "a newdoc that has run into a word fails its sentence, and no other # does" with scenarios {
  first = sentence("a", "Hi").trim_suffix("\n\n")
  second = sentence("b", "Yo").replace("_\n", "Gloss=# of|Tag=#newdoc\n")
  with_tool(
    () => expect_report(
      "{first}# newdoc id = d\n{second}",
      tree_of("b", "Yo"),
      ["3: {run_in}", "4: {missing_blank}"],
      "1 of 2 sentences passed, 2 mistakes",
    )
  )
}

test "--fix refuses joined files in which a sent_id has run into the last word" with scenarios {
  input = sentence("a", "Hi").trim_suffix("\n\n") + sentence("news-7", "Yo")
  with_tool(() => expect_refused(input, 3, run_in))
}

test "--fix doesn't take a sent_id or a newdoc outside a node's MISC for damage" with scenarios {
  line = each(
    "1 #~newdoc #~sent_id X _ _ 0 root _ _",
    "x a _ X _ _ 0 root _ #~newdoc",
    "1 a _ X _ _ 0 root #~newdoc",
    "#\t\t\t\t\t\t\t\t\t#~newdoc",
  )
  input = tabbed("{line}\n\n")
  with_tool(() => {
    expect run_command("--fix out -", input: input).exit_code == 1
    expect read_file("out") == input
  })
}

test "a comment with a tab that has run into a word only fails it for its columns" with scenarios {
  first = sentence("a", "Hi").replace("_\n", "_# newdoc\tid = d\n")
  second = sentence("b", "Yo")
  report = [
    "t: mended layout",
    "t:3: expected 10 columns separated by tabs, but found 11",
    "1 of 2 sentences passed, 1 mistake",
  ]
  with_tool(() => {
    expect_fix(unended(first) + second, first + second, tree_of("b", "Yo"), report, exit_code: 1)
  })
}

table FileStart | text: Str {
  sent_id       | ""
  newdoc        | "# newdoc\n"
  named_newdoc  | "# newdoc id = d\n"
  marked        | "\u{feff}"
}

test "no node passes once the next file has run into it" (
  first: model.Plan,
  kept_nodes: u8,
  second: model.Plan,
  start: FileStart,
  has_cr: Bool,
) with scenarios {
  // The first file ends after any of its nodes, with no LF.
  lines = model.sample("a", first).lines
  count = lines.size - Int(kept_nodes) % (lines.size - 2)
  input = lines[..count].join("\n")
    + (if has_cr { "\r" } else { "" })
    + start.text
    + model.sample("b", second).lines.join("\n")
    + "\n\n"
  with_tool(() => {
    checked = run_command("", input: input)
    expect checked.stderr.contains("<stdin>:{count}: {run_in}\n")
    expect not checked.stdout.starts_with("# a:")
    expect_refused(input, count, run_in)
  })
}
