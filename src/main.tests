// The command line: its files, options and exit codes. end_to_end/ has main's other tests.
import server/scenarios { CommandResult, read_file, run_command, start_command, write_file }
import ./samples { sentence, tabbed, tree_of }
import ./end_to_end/tool { bad, good, one_passed, with_tool }

test "a valid file exits with 0, whether it's named or piped" with scenarios {
  with_tool(() => {
    expect run_command(each("good", "", "-"), input: good)
      == CommandResult { stdout: tree_of("a", "Go"), stderr: one_passed }
  })
}

test "mistakes are reported by file and line, and exit with 1" with scenarios {
  with_tool(() => {
    expect run_command("bad good -", input: bad) == CommandResult {
      exit_code: 1,
      stdout: tree_of("a", "Go"),
      stderr: "bad:1: extra blank line\n<stdin>:1: extra blank line\n1 of 1 sentence passed, 2 mistakes\n",
    }
  })
}

test "an unreadable file exits with 2, and the others are still checked" with scenarios {
  with_tool(() => {
    expect run_command("gone good") == CommandResult {
      exit_code: 2,
      stdout: tree_of("a", "Go"),
      stderr: "conllu: \"gone\": no such file or folder\n1 of 1 sentence passed, 0 mistakes, 1 unreadable file\n",
    }
  })
}

test "an unreadable file's exit code outranks a mistake's" with scenarios {
  with_tool(() => {
    expect run_command(each("gone bad", "bad gone")).exit_code == 2
  })
}

test "help and wrong options" with scenarios {
  with_tool(() => {
    help = run_command("--help").stdout
    expect help.contains("usage: conllu") and help.contains("--fix OUT FILE")
    expect run_command("--nonsense").exit_code == 2
  })
}

test "two files may use the same sent_id" with scenarios {
  with_tool(() => {
    expect run_command("good good").exit_code == 0
    expect run_command("good gone -", input: sentence("a", "Yo")) == CommandResult {
      exit_code: 2,
      stdout: tree_of("a", "Go") + tree_of("a", "Yo"),
      stderr: "conllu: \"gone\": no such file or folder\n2 of 2 sentences passed, 0 mistakes, 1 unreadable file\n",
    }
  })
}

test "a reader that goes away ends the tool with 141" with scenarios {
  with_tool(() => {
    process = start_command("good")
    process.close_output()
    expect process.wait_for_exit(1m) == 141
  })
}

test "--fix with two inputs, or with - as OUT, is a wrong option" with scenarios {
  with_tool(() => {
    result =
      run_command(each("--fix out good bad", "--fix out - -", "--fix - good", "--fix=- good"))
    expect result.exit_code == 2 and result.stdout == "" and result.stderr.contains("--fix")
    expect read_file("out") is none and read_file("-") is none
  })
}

const no_input = CommandResult {
  exit_code: 2,
  stderr: "conllu: --fix needs an input: name a file, or - for standard input. "
    + "To mend a file in place, name it twice, as in --fix FILE FILE (see --help)\n",
}

test "--fix with no input is a wrong option, whatever is on standard input" with scenarios {
  input: Text = each("", "dev.conllu\ntest.conllu\n", sentence("a", "Hi"))
  with_tool(() => {
    result = run_command("{each("", "-q")} --fix {each("good", "out")}", input: input)
    expect read_file("good") == good and read_file("out") is none
    expect result == no_input
  })
}

test "--fix with no input doesn't wait at a terminal" with scenarios {
  with_tool(() => {
    expect start_command("--fix good", has_terminal: true).wait_for_exit(1s) == 2
    expect read_file("good") == good
  })
}

test "a file that --fix refused is mended in place once it's named twice" with scenarios {
  comments = "# sent_id = a\n# text = Dogs bark\n"
  before = tabbed("{comments}2 Dogs _ NOUN _ _ 3 nsubj _ _\n3 bark _ VERB _ _ 0 root _ _\n\n")
  with_tool(() => {
    write_file("train", before)
    expect run_command("-q --fix train", input: "dev.conllu\ntest.conllu\n") == no_input
    expect run_command("--fix train train") == CommandResult {
      stdout: "# a: Dogs bark\n2 bark (VERB, root)\n└── 1 Dogs (NOUN, nsubj)\n\n",
      stderr: "train:1: mended IDs\n{one_passed}",
    }
  })
}
