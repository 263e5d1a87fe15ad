// Blank lines, byte-order marks and line ends: how the check reports them, and how --fix mends
// them.
import server/scenarios { CommandResult, read_file, run_command, write_file }
import ../joins
import ../model
import ../samples { sentence, tabbed, tree_of, unended }
import ./tool { expect_fix, expect_report, good, missing_blank, one_passed, with_tool }

const joined_mark = "the line starts with a byte-order mark (were two files joined?)"
const crlf = "lines must end with LF, not CR LF (reported once per file)"

// Lists the mistakes in `stderr`, with each line number that they give passed through `renumber`.
fn mistakes_in(stderr: Str, renumber: fn(Int) -> Int) -> List<(Int, Text)> {
  var mistakes = List<(Int, Text)>()
  for line in stderr.lines() {
    (number, some(message)) = (line.strip_prefix("<stdin>:") else continue).cut_text(": ")
      else panic("a mistake has a message")
    renumbered = if message.cut_text(" on line ") is (before, some(other)) {
      "{before} on line {renumber(other.to_int() else panic("not a line"))}"
    } else {
      "{message}"
    }

    mistakes.push((renumber(number.to_int() else panic("not a line")), renumbered))
  }

  mistakes
}

fn missing_blanks_in(stderr: Str) -> List<Int> {
  mistakes_in(stderr, line => line)
    .filter(mistake => mistake.1 == missing_blank)
    .map(mistake => mistake.0)
}

// Blank lines

test "a sentence that ends with its file is still judged" with scenarios {
  mistake = "<stdin>:3: the last sentence must be followed by a blank line"
  with_tool(() => {
    expect run_command("- good", input: good.trim_suffix(each("\n", "\n\n"))) == CommandResult {
      exit_code: 1,
      stdout: tree_of("a", "Go") + tree_of("a", "Go"),
      stderr: "{mistake}\n2 of 2 sentences passed, 1 mistake\n",
    }
  })
}

test "correct sentences pass with no blank line between them" with scenarios {
  del = """
    # newpar
    # sent_id = c
    # text = del
    1-2 del _ _ _ _ _ _ _ _
    1 de _ ADP _ _ 2 case _ _
    2 el _ DET _ _ 0 root _ _
    2.1 x _ _ _ _ _ _ _ _
    """
  del_tree = "# c: del\n2 el (DET, root) [1-2 del]\n└── 1 de (ADP, case) [1-2 del]\n\n"
  go = "# sent_id = d\n# text = Go\n0.1 you _ _ _ _ _ _ _ _\n1 Go _ VERB _ _ 0 root _ _\n"
  go_tree = "# d: Go\n1 Go (VERB, root)\n\n"
  (hi, hi_tree) = (unended(sentence("a", "Hi")), tree_of("a", "Hi"))
  at_4 = "4: {missing_blank}"
  summary = "2 of 2 sentences passed, 1 mistake"
  with_tool(() => {
    expect_report(hi + sentence("b", "Yo"), hi_tree + tree_of("b", "Yo"), [at_4], summary)
    expect_report(hi + tabbed("{del}\n\n"), hi_tree + del_tree, [at_4], summary)
    expect_report(
      hi + tabbed("{del}\n{go}\n"),
      hi_tree + del_tree + go_tree,
      [at_4, "11: {missing_blank}"],
      "3 of 3 sentences passed, 2 mistakes",
    )
  })
}

test "a mistake beside a missing blank line fails only its own sentence" with scenarios {
  (hi, yo) = (unended(sentence("a", "Hi")), sentence("b", "Yo"))
  at_4 = "4: {missing_blank}"
  with_tool(() => {
    expect_report(
      hi + yo.replace("\tYo", "\tYa"),
      tree_of("a", "Hi"),
      [at_4, `6: token "Ya" doesn't match the text, which continues "Yo"`],
      "1 of 2 sentences passed, 2 mistakes",
    )
    expect_report(
      hi.replace("0\troot", "1\tdep") + yo,
      tree_of("b", "Yo"),
      ["3: the sentence has no root (no word has HEAD 0)", "3: word 1 is its own head", at_4],
      "1 of 2 sentences passed, 3 mistakes",
    )
    expect_report(
      hi + sentence("a", "Yo"),
      tree_of("a", "Hi"),
      [at_4, `4: sent_id "a" was already used on line 1`],
      "1 of 2 sentences passed, 2 mistakes",
    )
  })
}

test "other comments among the words, and IDs that just restart, fail their sentence"
    with scenarios {
  before_word_2 = """
    # sent_id = a
    # text = Hi there
    1 Hi _ INTJ _ _ 0 root _ _
    # note = check
    2 there _ ADV _ _ 1 advmod _ _
    """
  before_any_word = """
    # sent_id = c
    # text = del
    1-2 del _ _ _ _ _ _ _ _
    # note = check
    1 de _ ADP _ _ 2 case _ _
    2 el _ DET _ _ 0 root _ _
    """
  hi = unended(sentence("a", "Hi"))
  late = "4: a comment must come before its sentence's words (is a blank line missing?)"
  summary = "0 of 1 sentence passed, 1 mistake"
  with_tool(() => {
    expect_report(tabbed("{before_word_2}\n\n"), "", [late], summary)
    expect_report(tabbed("{before_any_word}\n\n"), "", [late], summary)
    expect_report("{hi}# note = check\n\n", "", [late], summary)
    expect_report(
      hi + tabbed("1 Yo _ INTJ _ _ 0 root _ _\n\n"),
      "",
      ["4: expected word 2, but found 1"],
      summary,
    )
  })
}

test "generated sentences are drawn the same with no blank lines between them" (
  first: model.Plan,
  rest: List<model.Plan>,
) with scenarios {
  var lines = List<Text>(), drawings = "", missing = List<Int>()
  for index, plan in [first] + rest {
    sample = model.sample("s{index}", plan)
    if index > 0 { missing.push(lines.size + 1) }
    lines.extend(sample.lines)
    if sample.drawing is some(drawing) { drawings += drawing }
  }

  with_tool(() => {
    result = run_command("", input: lines.join("\n") + "\n\n")
    expect result.stdout == drawings
    expect missing_blanks_in(result.stderr) == missing
  })
}

test "a missing blank line adds one mistake, and changes nothing else" (pieces: List<joins.Piece>)
    with scenarios {
  files = joins.files_of(joins.rows_of(pieces))
  with_tool(() => {
    joined = run_command("", input: files.joined)
    separated = run_command("", input: files.separated)
    expect joined.stdout == separated.stdout

    mistakes = mistakes_in(joined.stderr, line => line)
    expect mistakes.map(mistake => mistake.0).is_sorted()
    expect missing_blanks_in(joined.stderr) == files.missing
    expect mistakes.filter(mistake => mistake.1 != missing_blank)
      == mistakes_in(separated.stderr, line => files.joined_lines[line - 1])
  })
}

// Byte-order marks

test "a byte-order mark where two files were joined fails neither sentence" with scenarios {
  (hi, yo) = (sentence("a", "Hi"), sentence("b", "Yo"))
  trees = tree_of("a", "Hi") + tree_of("b", "Yo")
  with_tool(() => {
    expect_report(
      "{hi}\u{feff}{yo}",
      trees,
      ["5: {joined_mark}"],
      "2 of 2 sentences passed, 1 mistake",
    )
    expect_report(
      "{unended(hi)}\u{feff}{yo}",
      trees,
      ["4: {missing_blank}", "4: {joined_mark}"],
      "2 of 2 sentences passed, 2 mistakes",
    )
  })
}

test "an empty file is valid, and leaves the next one's line numbers alone" with scenarios {
  input = "{sentence("a", "Hi")}\u{feff}{sentence("b", "Yo")}"
  with_tool(() => {
    write_file("empty", "")
    expect run_command("empty -", input: input) == CommandResult {
      exit_code: 1,
      stdout: tree_of("a", "Hi") + tree_of("b", "Yo"),
      stderr: "<stdin>:5: {joined_mark}\n2 of 2 sentences passed, 1 mistake\n",
    }
  })
}

fn is_about_mark(message: Str) -> Bool { message.contains("byte-order mark") }

test "byte-order marks that start any lines add one mistake a line, and change nothing else" (
  pieces: List<joins.Piece>,
  choices: List<u8>,
) with scenarios {
  plain = joins.files_of(joins.rows_of(pieces + [:sentence])).joined
  line_count = plain.count(byte => byte == '\n')
  marked_lines = choices.map(choice => Int(choice) % line_count + 1)
  with_tool(() => {
    with_marks = run_command("", input: joins.with_marks(plain, marked_lines))
    without = run_command("", input: plain)
    expect with_marks.stdout == without.stdout

    mistakes = mistakes_in(with_marks.stderr, line => line)
    expect mistakes.filter(mistake => is_about_mark(mistake.1)).map(mistake => mistake.0)
      == Set.of(marked_lines).keys().sorted()
    expect mistakes.filter(mistake => not is_about_mark(mistake.1))
      == mistakes_in(without.stderr, line => line)
  })
}

// Line ends

test "any number of CRs that end any lines add one mistake, and change nothing else" (
  pieces: List<joins.Piece>,
  first: u8,
  rest: List<u8>,
) with scenarios {
  file = joins.files_of(joins.rows_of(pieces + [:sentence])).joined.replace("\r", "")
  var lines = file.split('\n').map(line => copy line), first_line = lines.size
  for choice in [first] + rest {
    at = Int(choice) % (lines.size - 1)
    lines[at].extend("\r".repeat(Int(choice) % 3 + 1))
    first_line = min(first_line, at + 1)
  }

  with_tool(() => {
    with_crs = run_command("", input: lines.join("\n"))
    without = run_command("", input: file)
    expect with_crs.stdout == without.stdout

    mistakes = mistakes_in(with_crs.stderr, line => line)
    expect mistakes.filter(mistake => mistake.1 == crlf).map(mistake => mistake.0) == [first_line]
    expect mistakes.filter(mistake => mistake.1 != crlf)
      == mistakes_in(without.stderr, line => line)
  })
}

test "a sent_id before two CRs is used, both by the check and by --fix" with scenarios {
  (first, second) = (sentence("a", "Hi"), sentence("a", "Yo"))
  input: Text = each(
    first.replace("= a\n", "= a\r\r\n") + second,
    first.replace("\n", "\r\r\n") + second.replace("\n", "\r\n"),
  )
  repeat = `5: sent_id "a" was already used on line 1`
  with_tool(() => {
    expect run_command("", input: input) == CommandResult {
      exit_code: 1,
      stdout: tree_of("a", "Hi"),
      stderr: "<stdin>:1: {crlf}\n<stdin>:{repeat}\n1 of 2 sentences passed, 2 mistakes\n",
    }

    report: List<Text> = ["t: mended layout", "t:{repeat}", "1 of 2 sentences passed, 1 mistake"]
    expect_fix(input, first + second, tree_of("a", "Hi"), report, exit_code: 1)
  })
}

// Mending layout

test "--fix mends each mistake of layout, and says so once" with scenarios {
  input: Text = each(
    "\u{feff}\u{feff}{good}",
    good.replace("\n1", "\n\u{feff}1"),
    good.replace("\n", "\r\n"),
    good.replace("\n", "\r\r\r\n"),
    good.replace("\n\n", "\n \t\n"),
    good.replace("\n\n", "\n\r"),
    good.replace("\n\n", "\n"),
    good.replace("\n\n", ""),
    "\n\n{good}\n",
  )
  with_tool(() => {
    write_file("in", input)
    expect run_command("-q --fix in in")
      == CommandResult { stderr: "in: mended layout\n{one_passed}" }
    expect read_file("in") == good
  })
}

test "--fix makes an empty file of one with no sentences" with scenarios {
  with_tool(() => {
    summary = "0 of 0 sentences passed, 0 mistakes\n"
    expect run_command("--fix out -") == CommandResult { stderr: summary }
    expect run_command("--fix bad bad") == CommandResult { stderr: "bad: mended layout\n{summary}" }
    expect read_file("out") == "" and read_file("bad") == ""
  })
}

test "--fix copies a failing sentence's bytes, and reports it by OUT's lines" with scenarios {
  (hi, yo) = (sentence("a", "Hi"), sentence("b", "Yo"))
  wrong = "# a\r\u{feff} \u{1} "
  with_tool(() => {
    expect run_command("--fix out -", input: "\n\n{unended(hi)}{wrong}\r\n{unended(yo)}")
      == CommandResult {
        exit_code: 1,
        stdout: tree_of("a", "Hi"),
        stderr: "out: mended layout\nout:5: the line has a carriage return inside it\n1 of 2 sentences passed, 1 mistake\n",
      }

    expect read_file("out") == "{hi}{wrong}\n{yo}"
  })
}

test "--fix mends layout around a sentence that it can't mend" with scenarios {
  hi = sentence("a", "Hi")
  failing = sentence("b", "Yo", "Number=Sing|Case=Nom").replace("root", "dep")
  oh = "# sent_id = c\n# text = Oh!\n1 Oh _ INTJ _ _ 0 root _ _\n2 ! _ PUNCT _ _ 1 punct _ _\n"
  input = "\u{feff}\n\n{unended(hi)}{failing} \n{tabbed(oh)}".replace("\n", "\r\n")
  report = """
    out: mended layout
    out:9: mended spacing
    out:7: FEATS must list "Case" before "Number"
    out:7: a word with HEAD 0 must have DEPREL root, not "dep"
    2 of 3 sentences passed, 2 mistakes
    """
  with_tool(() => {
    expect run_command("--fix out -", input: input) == CommandResult {
      exit_code: 1,
      stdout: "{tree_of("a", "Hi")}# c: Oh!\n1 Oh (INTJ, root)\n└── 2 ! (PUNCT, punct)\n\n",
      stderr: "{report}\n",
    }

    expect read_file("out")
      == hi + failing + tabbed("{oh.replace("root _ _", "root _ SpaceAfter=No")}\n")
  })
}
