// These tests run the real main on a simulated machine.
import server/scenarios { CommandResult, read_file, run_command, start_command, write_file }
import ./model
import ./samples { sentence, tabbed, tree_of }
import ./end_to_end/tool { bad, good, mistakes_example, one_passed, valid_example, with_tool }

test "a valid file exits with 0, whether it's named or piped" with scenarios {
  with_tool(() => {
    expect run_command(each("good", "", "-"), input: good) == CommandResult {
      stdout: tree_of("a", "Go"),
      stderr: "1 of 1 sentence passed, 0 mistakes\n",
    }
  })
}

test "mistakes are reported by file and line, and exit with 1" with scenarios {
  with_tool(() => {
    expect run_command("bad good -", input: bad) == CommandResult {
      exit_code: 1,
      stdout: tree_of("a", "Go"),
      stderr: "bad:1: extra blank line\n<stdin>:1: extra blank line\n1 of 1 sentence passed, 2 mistakes\n",
    }
  })
}

test "an unreadable file exits with 2, and the others are still checked" with scenarios {
  with_tool(() => {
    expect run_command("gone good") == CommandResult {
      exit_code: 2,
      stdout: tree_of("a", "Go"),
      stderr: "conllu: \"gone\": no such file or folder\n1 of 1 sentence passed, 0 mistakes, 1 unreadable file\n",
    }
  })
}

test "an unreadable file's exit code outranks a mistake's" with scenarios {
  with_tool(() => {
    expect run_command(each("gone bad", "bad gone")).exit_code == 2
  })
}

test "help and wrong options" with scenarios {
  with_tool(() => {
    help = run_command("--help").stdout
    expect help.contains("usage: conllu") and help.contains("--fix OUT FILE")
    expect run_command("--nonsense").exit_code == 2
  })
}

test "two files may use the same sent_id" with scenarios {
  with_tool(() => { expect run_command("good good").exit_code == 0 })
}

test "valid sentences are drawn, with ranges noted and empty nodes left out" with scenarios {
  trees = """
    # es-1: Vengo del mar azul.
    1 Vengo (VERB, root)
    ├── 4 mar (NOUN, obl)
    │   ├── 2 de (ADP, case) [2-3 del]
    │   ├── 3 el (DET, det) [2-3 del]
    │   └── 5 azul (ADJ, amod)
    └── 6 . (PUNCT, punct)

    # en-1: Sue likes coffee and Bill tea
    2 likes (VERB, root)
    ├── 1 Sue (PROPN, nsubj)
    ├── 3 coffee (NOUN, obj)
    └── 5 Bill (PROPN, conj)
        ├── 4 and (CCONJ, cc)
        └── 6 tea (NOUN, orphan)
    """
  stderr = "2 of 2 sentences passed, 0 mistakes\n"
  with_tool(() => {
    expect run_command("", input: valid_example) == CommandResult { stdout: "{trees}\n\n", stderr }
    expect run_command("-q", input: valid_example) == CommandResult { stderr }
  })
}

test "a sentence with a mistake isn't drawn" with scenarios {
  report = """
    <stdin>:4: token "bark" lacks SpaceAfter=No, but the text continues "." with no space
    <stdin>:13: HEAD 2-3 is a range, and only a word can be a head
    <stdin>:18: the heads form a cycle: 2 -> 3 -> 2
    0 of 3 sentences passed, 3 mistakes
    """
  with_tool(() => {
    expect run_command("", input: mistakes_example)
      == CommandResult { exit_code: 1, stderr: "{report}\n" }
  })
}

test "control codes in a file don't reach the terminal" with scenarios {
  input = tabbed("""
    # sent_id = \u{7}
    # text = \u{1b}c
    1-2 \u{1b}c _ _ _ _ _ _ _ _
    1 \u{9b} _ X _ _ 0 root _ _
    2 c _ X _ _ 1 dep _ _

    # sent_id = b
    # text = \u{1b}[31m
    1 a _ X _ _ 0 root _ _
    """)
  with_tool(() => {
    result = run_command("", input: "{input}\n\n")
    expect result.stdout.starts_with(
      "# <U+0007>: <U+001B>c\n1 <U+009B> (X, root) [1-2 <U+001B>c]\n"
    )
    expect result.stderr.contains(`continues "<U+001B>[31m"`)
  })
}

test "nor do control codes in a file's name, or in a wrong option" with scenarios {
  scenarios.run(main, autostart: false, files: [("a\u{1b}[31m\u{202e}", bad)], () => {
    expect run_command("a\u{1b}[31m\u{202e}").stderr
      == "a<U+001B>[31m<U+202E>:1: extra blank line\n0 of 0 sentences passed, 1 mistake\n"
    expect run_command("b\u{1b}[31m").stderr.lines()[0]
      == `conllu: "b\x1b[31m": no such file or folder`
    expect run_command("--\u{1b}[31m").stderr
      == `conllu: unknown option "--\x1b[31m" (see --help)` + "\n"
  })
}

test "a reader that goes away ends the tool with 141" with scenarios {
  with_tool(() => {
    process = start_command("good")
    process.close_output()
    expect process.wait_for_exit(1m) == 141
  })
}

test "generated files are judged and drawn as the model says" (plans: List<model.Plan>)
    with scenarios {
  // `sentence_at` holds the sentence that each line belongs to.
  var input = "", drawings = "", sentence_at = List<Int>(), failing = Set<Int>()
  for index, plan in plans {
    sample = model.sample("s{index}", plan)
    input += sample.lines.join("\n") + "\n\n"
    sentence_at.grow_by(sample.lines.size + 1, index)
    if sample.drawing is some(drawing) { drawings += drawing } else { failing.add(index) }
  }

  with_tool(() => {
    result = run_command("", input: input)
    expect result.stdout == drawings
    expect result.exit_code == if failing.is_empty() { 0 } else { 1 }

    blamed_lines = result.stderr.lines().filter_map(line => line.split(':').get(1)?.to_int())
    expect Set.of(blamed_lines.map(line => sentence_at[line - 1])) == failing
  })
}

test "--fix with two inputs, or with - as OUT, is a wrong option" with scenarios {
  with_tool(() => {
    result =
      run_command(each("--fix out good bad", "--fix out - -", "--fix - good", "--fix=- good"))
    expect result.exit_code == 2 and result.stdout == "" and result.stderr.contains("--fix")
    expect read_file("out") is none and read_file("-") is none
  })
}

const no_input = CommandResult {
  exit_code: 2,
  stderr: "conllu: --fix needs an input: name a file, or - for standard input. "
    + "To mend a file in place, name it twice, as in --fix FILE FILE (see --help)\n",
}

test "--fix with no input is a wrong option, whatever is on standard input" with scenarios {
  input: Text = each("", "dev.conllu\ntest.conllu\n", sentence("a", "Hi"))
  with_tool(() => {
    result = run_command("{each("", "-q")} --fix {each("good", "out")}", input: input)
    expect read_file("good") == good and read_file("out") is none
    expect result == no_input
  })
}

test "--fix with no input doesn't wait at a terminal" with scenarios {
  with_tool(() => {
    expect start_command("--fix good", has_terminal: true).wait_for_exit(1s) == 2
    expect read_file("good") == good
  })
}

test "a file that --fix refused is mended in place once it's named twice" with scenarios {
  comments = "# sent_id = a\n# text = Dogs bark\n"
  before = tabbed("{comments}2 Dogs _ NOUN _ _ 3 nsubj _ _\n3 bark _ VERB _ _ 0 root _ _\n\n")
  with_tool(() => {
    write_file("train", before)
    expect run_command("-q --fix train", input: "dev.conllu\ntest.conllu\n") == no_input
    expect run_command("--fix train train") == CommandResult {
      stdout: "# a: Dogs bark\n2 bark (VERB, root)\n└── 1 Dogs (NOUN, nsubj)\n\n",
      stderr: "train:1: mended IDs\n{one_passed}",
    }
  })
}
