// These tests run the real main on a simulated machine.
import server/scenarios { CommandResult, read_file, run_command, start_command, write_file }
import ./model
import ./samples { sentence, tabbed, tree_of, unended }
import ./slips { SlipPlan }
import ./end_to_end/tool { bad, good, mistakes_example, one_passed, valid_example, with_tool }

test "a valid file exits with 0, whether it's named or piped" with scenarios {
  with_tool(() => {
    expect run_command(each("good", "", "-"), input: good) == CommandResult {
      stdout: tree_of("a", "Go"),
      stderr: "1 of 1 sentence passed, 0 mistakes\n",
    }
  })
}

test "mistakes are reported by file and line, and exit with 1" with scenarios {
  with_tool(() => {
    expect run_command("bad good -", input: bad) == CommandResult {
      exit_code: 1,
      stdout: tree_of("a", "Go"),
      stderr: "bad:1: extra blank line\n<stdin>:1: extra blank line\n1 of 1 sentence passed, 2 mistakes\n",
    }
  })
}

test "an unreadable file exits with 2, and the others are still checked" with scenarios {
  with_tool(() => {
    expect run_command("gone good") == CommandResult {
      exit_code: 2,
      stdout: tree_of("a", "Go"),
      stderr: "conllu: \"gone\": no such file or folder\n1 of 1 sentence passed, 0 mistakes, 1 unreadable file\n",
    }
  })
}

test "an unreadable file's exit code outranks a mistake's" with scenarios {
  with_tool(() => {
    expect run_command(each("gone bad", "bad gone")).exit_code == 2
  })
}

test "help and wrong options" with scenarios {
  with_tool(() => {
    help = run_command("--help").stdout
    expect help.contains("usage: conllu") and help.contains("--fix OUT FILE")
    expect run_command("--nonsense").exit_code == 2
  })
}

test "two files may use the same sent_id" with scenarios {
  with_tool(() => { expect run_command("good good").exit_code == 0 })
}

test "valid sentences are drawn, with ranges noted and empty nodes left out" with scenarios {
  trees = """
    # es-1: Vengo del mar azul.
    1 Vengo (VERB, root)
    ├── 4 mar (NOUN, obl)
    │   ├── 2 de (ADP, case) [2-3 del]
    │   ├── 3 el (DET, det) [2-3 del]
    │   └── 5 azul (ADJ, amod)
    └── 6 . (PUNCT, punct)

    # en-1: Sue likes coffee and Bill tea
    2 likes (VERB, root)
    ├── 1 Sue (PROPN, nsubj)
    ├── 3 coffee (NOUN, obj)
    └── 5 Bill (PROPN, conj)
        ├── 4 and (CCONJ, cc)
        └── 6 tea (NOUN, orphan)
    """
  stderr = "2 of 2 sentences passed, 0 mistakes\n"
  with_tool(() => {
    expect run_command("", input: valid_example) == CommandResult { stdout: "{trees}\n\n", stderr }
    expect run_command("-q", input: valid_example) == CommandResult { stderr }
  })
}

test "a sentence with a mistake isn't drawn" with scenarios {
  report = """
    <stdin>:4: token "bark" lacks SpaceAfter=No, but the text continues "." with no space
    <stdin>:13: HEAD 2-3 is a range, and only a word can be a head
    <stdin>:18: the heads form a cycle: 2 -> 3 -> 2
    0 of 3 sentences passed, 3 mistakes
    """
  with_tool(() => {
    expect run_command("", input: mistakes_example)
      == CommandResult { exit_code: 1, stderr: "{report}\n" }
  })
}

test "control codes in a file don't reach the terminal" with scenarios {
  input = tabbed("""
    # sent_id = \u{7}
    # text = \u{1b}c
    1-2 \u{1b}c _ _ _ _ _ _ _ _
    1 \u{9b} _ X _ _ 0 root _ _
    2 c _ X _ _ 1 dep _ _

    # sent_id = b
    # text = \u{1b}[31m
    1 a _ X _ _ 0 root _ _
    """)
  with_tool(() => {
    result = run_command("", input: "{input}\n\n")
    expect result.stdout.starts_with(
      "# <U+0007>: <U+001B>c\n1 <U+009B> (X, root) [1-2 <U+001B>c]\n"
    )
    expect result.stderr.contains(`continues "<U+001B>[31m"`)
  })
}

test "nor do control codes in a file's name, or in a wrong option" with scenarios {
  scenarios.run(main, autostart: false, files: [("a\u{1b}[31m\u{202e}", bad)], () => {
    expect run_command("a\u{1b}[31m\u{202e}").stderr
      == "a<U+001B>[31m<U+202E>:1: extra blank line\n0 of 0 sentences passed, 1 mistake\n"
    expect run_command("b\u{1b}[31m").stderr.lines()[0]
      == `conllu: "b\x1b[31m": no such file or folder`
    expect run_command("--\u{1b}[31m").stderr
      == `conllu: unknown option "--\x1b[31m" (see --help)` + "\n"
  })
}

test "a reader that goes away ends the tool with 141" with scenarios {
  with_tool(() => {
    process = start_command("good")
    process.close_output()
    expect process.wait_for_exit(1m) == 141
  })
}

test "generated files are judged and drawn as the model says" (plans: List<model.Plan>)
    with scenarios {
  // `sentence_at` holds the sentence that each line belongs to.
  var input = "", drawings = "", sentence_at = List<Int>(), failing = Set<Int>()
  for index, plan in plans {
    sample = model.sample("s{index}", plan)
    input += sample.lines.join("\n") + "\n\n"
    sentence_at.grow_by(sample.lines.size + 1, index)
    if sample.drawing is some(drawing) { drawings += drawing } else { failing.add(index) }
  }

  with_tool(() => {
    result = run_command("", input: input)
    expect result.stdout == drawings
    expect result.exit_code == if failing.is_empty() { 0 } else { 1 }

    blamed_lines = result.stderr.lines().filter_map(line => line.split(':').get(1)?.to_int())
    expect Set.of(blamed_lines.map(line => sentence_at[line - 1])) == failing
  })
}

test "--fix copies a correct file, whether it's named or piped" with scenarios {
  with_tool(() => {
    expect run_command("--fix out {each("good", "-")}", input: good)
      == CommandResult { stdout: tree_of("a", "Go"), stderr: one_passed }
    expect read_file("out") == good
  })
}

test "--fix with two inputs, or with - as OUT, is a wrong option" with scenarios {
  with_tool(() => {
    result =
      run_command(each("--fix out good bad", "--fix out - -", "--fix - good", "--fix=- good"))
    expect result.exit_code == 2 and result.stdout == "" and result.stderr.contains("--fix")
    expect read_file("out") is none and read_file("-") is none
  })
}

const no_input = CommandResult {
  exit_code: 2,
  stderr: "conllu: --fix needs an input: name a file, or - for standard input. "
    + "To mend a file in place, name it twice, as in --fix FILE FILE (see --help)\n",
}

test "--fix with no input is a wrong option, whatever is on standard input" with scenarios {
  input: Text = each("", "dev.conllu\ntest.conllu\n", sentence("a", "Hi"))
  with_tool(() => {
    result = run_command("{each("", "-q")} --fix {each("good", "out")}", input: input)
    expect read_file("good") == good and read_file("out") is none
    expect result == no_input
  })
}

test "--fix with no input doesn't wait at a terminal" with scenarios {
  with_tool(() => {
    expect start_command("--fix good", has_terminal: true).wait_for_exit(1s) == 2
    expect read_file("good") == good
  })
}

test "a file that --fix refused is mended in place once it's named twice" with scenarios {
  comments = "# sent_id = a\n# text = Dogs bark\n"
  before = tabbed("{comments}2 Dogs _ NOUN _ _ 3 nsubj _ _\n3 bark _ VERB _ _ 0 root _ _\n\n")
  with_tool(() => {
    write_file("train", before)
    expect run_command("-q --fix train", input: "dev.conllu\ntest.conllu\n") == no_input
    expect run_command("--fix train train") == CommandResult {
      stdout: "# a: Dogs bark\n2 bark (VERB, root)\n└── 1 Dogs (NOUN, nsubj)\n\n",
      stderr: "train:1: mended IDs\n{one_passed}",
    }
  })
}

test "--fix reports a mended sentence by its first line in OUT" with scenarios {
  hi = sentence("a", "Hi")
  input = "\n\n" + unended(hi) + unended(sentence("b", "Yo", "B=X|A=X"))
  with_tool(() => {
    expect run_command("--fix out -", input: input) == CommandResult {
      stdout: tree_of("a", "Hi") + tree_of("b", "Yo"),
      stderr: "out: mended layout\nout:5: mended FEATS\n2 of 2 sentences passed, 0 mistakes\n",
    }

    expect read_file("out") == hi + sentence("b", "Yo", "A=X|B=X")
  })
}

test "--fix doesn't mend a sentence whose sent_id was used, even by one that failed"
    with scenarios {
  hi = sentence("a", "Hi")
  input = each(hi, hi.replace("root", "dep")) + sentence("a", "Hi", "B=X|A=X")
  with_tool(() => {
    result = run_command("--fix out -", input: input)
    expect result.exit_code == 1 and not result.stderr.contains("mended")
    expect read_file("out") == input
  })
}

test "--fix mends FEATS and spacing, and OUT then passes" with scenarios {
  before = """
    # sent_id = a
    # text = Dogs bark.
    1 Dogs dog NOUN _ Number=Plur|Case=Nom,Acc 2 nsubj _ SpaceAfter=No
    2 bark bark VERB _ _ 0 root _ SpaceAfter=Yes|Gloss=x
    3 . . PUNCT _ _ 2 punct _ _
    """
  after = """
    # sent_id = a
    # text = Dogs bark.
    1 Dogs dog NOUN _ Case=Acc,Nom|Number=Plur 2 nsubj _ _
    2 bark bark VERB _ _ 0 root _ Gloss=x|SpaceAfter=No
    3 . . PUNCT _ _ 2 punct _ _
    """
  stdout =
    "# a: Dogs bark.\n2 bark (VERB, root)\n├── 1 Dogs (NOUN, nsubj)\n└── 3 . (PUNCT, punct)\n\n"
  with_tool(() => {
    write_file("in", tabbed("{before}\n\n"))
    expect run_command("--fix out in")
      == CommandResult { stdout, stderr: "out:1: mended FEATS, spacing\n{one_passed}" }
    expect read_file("in") == tabbed("{before}\n\n") and read_file("out") == tabbed("{after}\n\n")
    expect run_command("out") == CommandResult { stdout, stderr: one_passed }
  })
}

test "--fix renumbers a sentence in place" with scenarios {
  before = """
    # sent_id = b
    # text = Vengo del gran mar.
    1 Vengo _ VERB _ _ 0 root 0:root _
    3-4 del _ _ _ _ _ _ _ _
    3 de _ ADP _ _ 5 case 5:case _
    4 el _ DET _ _ 5 det 5:det _
    99 gran _ ADJ _ _ 5 amod 5:amod _
    4.2 x _ _ _ _ _ _ 1:dep _
    5 mar _ NOUN _ _ 1 obl 4.2:obl:de|1:obl _
    6 . _ PUNCT _ _ 1 punct 1:punct _
    """
  after = """
    # sent_id = b
    # text = Vengo del gran mar.
    1 Vengo _ VERB _ _ 0 root 0:root _
    2-3 del _ _ _ _ _ _ _ _
    2 de _ ADP _ _ 5 case 5:case _
    3 el _ DET _ _ 5 det 5:det _
    4 gran _ ADJ _ _ 5 amod 5:amod _
    4.1 x _ _ _ _ _ _ 1:dep _
    5 mar _ NOUN _ _ 1 obl 1:obl|4.1:obl:de SpaceAfter=No
    6 . _ PUNCT _ _ 1 punct 1:punct _
    """
  tree = """
    # b: Vengo del gran mar.
    1 Vengo (VERB, root)
    ├── 5 mar (NOUN, obl)
    │   ├── 2 de (ADP, case) [2-3 del]
    │   ├── 3 el (DET, det) [2-3 del]
    │   └── 4 gran (ADJ, amod)
    └── 6 . (PUNCT, punct)
    """
  hi = sentence("a", "Hi")
  with_tool(() => {
    write_file("t", hi + tabbed("{before}\n\n"))
    expect run_command("--fix t t") == CommandResult {
      stdout: "{tree_of("a", "Hi")}{tree}\n\n",
      stderr: "t:5: mended IDs, spacing\n2 of 2 sentences passed, 0 mistakes\n",
    }

    expect read_file("t") == hi + tabbed("{after}\n\n")
  })
}

test "--fix leaves a sentence alone if a deleted word is still a head, or still in the text"
    with scenarios {
  left = """
    # sent_id = a
    # text = The dogs bark
    1 The _ DET _ _ 2 det _ _
    3 dogs _ NOUN _ _ 4 nsubj _ _
    4 bark _ VERB _ _ 0 root _ _

    # sent_id = b
    # text = Old dogs bark
    2 dogs _ NOUN _ _ 3 nsubj _ _
    3 bark _ VERB _ _ 0 root _ _

    # sent_id = c
    # text = Dogs bark
    """
  before = "2 Dogs _ NOUN _ _ 3 nsubj _ _\n3 bark _ VERB _ _ 0 root _ _"
  after = "1 Dogs _ NOUN _ _ 2 nsubj _ _\n2 bark _ VERB _ _ 0 root _ _"
  report = """
    out:12: mended IDs
    out:4: expected word 2, but found 3
    out:9: expected word 1, but found 2
    1 of 3 sentences passed, 2 mistakes
    """
  with_tool(() => {
    expect run_command("--fix out -", input: tabbed("{left}\n{before}\n\n")) == CommandResult {
      exit_code: 1,
      stdout: "# c: Dogs bark\n2 bark (VERB, root)\n└── 1 Dogs (NOUN, nsubj)\n\n",
      stderr: "{report}\n",
    }

    expect read_file("out") == tabbed("{left}\n{after}\n\n")
  })
}

test "--fix undoes generated slips, and names just those mends" (plans: List<SlipPlan>)
    with scenarios {
  var input = "", expected = "", notes = ""
  for index, plan in plans.first_items(4) {
    sample = plan.slipped("s{index}")
    if not sample.mends.is_empty() {
      notes += "out:{expected.count("\n") + 1}: mended {sample.mends.join(", ")}\n"
    }

    input += sample.before.join("\n") + "\n\n"
    expected += sample.after.join("\n") + "\n\n"
  }

  with_tool(() => {
    fixed = run_command("--fix out -", input: input)
    expect read_file("out") == expected

    checked = run_command("out")
    expect fixed == CommandResult { stdout: checked.stdout, stderr: notes + checked.stderr }
  })
}
