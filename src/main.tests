// These tests run the real main on a simulated machine.
import server/scenarios { CommandResult, run_command, start_command }
import ./model
import ./samples { tabbed }

const good = "# sent_id = a\n# text = Go\n1\tGo\tgo\tVERB\t_\t_\t0\troot\t_\t_\n\n"
const good_tree = "# a: Go\n1 Go (VERB, root)\n\n"
const bad = "\n"

fn with_tool(scene: fn()) {
  scenarios.run(main, autostart: false, files: [("good", good), ("bad", bad)], scene)
}

test "a valid file exits with 0, whether it's named or piped" with scenarios {
  with_tool(() => {
    expect run_command(each("good", "", "-"), input: good)
      == CommandResult { stdout: good_tree, stderr: "1 of 1 sentence passed, 0 mistakes\n" }
  })
}

test "mistakes are reported by file and line, and exit with 1" with scenarios {
  with_tool(() => {
    expect run_command("bad good -", input: bad) == CommandResult {
      exit_code: 1,
      stdout: good_tree,
      stderr: "bad:1: extra blank line\n<stdin>:1: extra blank line\n1 of 1 sentence passed, 2 mistakes\n",
    }
  })
}

test "an unreadable file exits with 2, and the others are still checked" with scenarios {
  with_tool(() => {
    expect run_command("gone good") == CommandResult {
      exit_code: 2,
      stdout: good_tree,
      stderr: "conllu: \"gone\": no such file or folder\n1 of 1 sentence passed, 0 mistakes, 1 unreadable file\n",
    }
  })
}

test "help and wrong options" with scenarios {
  with_tool(() => {
    expect run_command("--help").stdout.contains("usage: conllu")
    expect run_command("--nonsense").exit_code == 2
  })
}

test "two files may use the same sent_id" with scenarios {
  with_tool(() => { expect run_command("good good").exit_code == 0 })
}

const valid_example: [u8] = embed "../examples/valid.conllu"
const mistakes_example: [u8] = embed "../examples/mistakes.conllu"

test "valid sentences are drawn, with ranges noted and empty nodes left out" with scenarios {
  trees = """
    # es-1: Vengo del mar azul.
    1 Vengo (VERB, root)
    ├── 4 mar (NOUN, obl)
    │   ├── 2 de (ADP, case) [2-3 del]
    │   ├── 3 el (DET, det) [2-3 del]
    │   └── 5 azul (ADJ, amod)
    └── 6 . (PUNCT, punct)

    # en-1: Sue likes coffee and Bill tea
    2 likes (VERB, root)
    ├── 1 Sue (PROPN, nsubj)
    ├── 3 coffee (NOUN, obj)
    └── 5 Bill (PROPN, conj)
        ├── 4 and (CCONJ, cc)
        └── 6 tea (NOUN, orphan)
    """
  stderr = "2 of 2 sentences passed, 0 mistakes\n"
  with_tool(() => {
    expect run_command("", input: valid_example) == CommandResult { stdout: "{trees}\n\n", stderr }
    expect run_command("-q", input: valid_example) == CommandResult { stderr }
  })
}

test "a sentence with a mistake isn't drawn" with scenarios {
  report = """
    <stdin>:4: token "bark" lacks SpaceAfter=No, but the text continues "." with no space
    <stdin>:13: HEAD 2-3 is a range, and only a word can be a head
    <stdin>:18: the heads form a cycle: 2 -> 3 -> 2
    0 of 3 sentences passed, 3 mistakes
    """
  with_tool(() => {
    expect run_command("", input: mistakes_example)
      == CommandResult { exit_code: 1, stderr: "{report}\n" }
  })
}

test "control codes in a file don't reach the terminal" with scenarios {
  input = tabbed("""
    # sent_id = \u{7}
    # text = \u{1b}c
    1-2 \u{1b}c _ _ _ _ _ _ _ _
    1 \u{9b} _ X _ _ 0 root _ _
    2 c _ X _ _ 1 dep _ _

    # sent_id = b
    # text = \u{1b}[31m
    1 a _ X _ _ 0 root _ _
    """)
  with_tool(() => {
    result = run_command("", input: "{input}\n\n")
    expect result.stdout.starts_with(
      "# <U+0007>: <U+001B>c\n1 <U+009B> (X, root) [1-2 <U+001B>c]\n"
    )
    expect result.stderr.contains(`continues "<U+001B>[31m"`)
  })
}

test "a reader that goes away ends the tool with 141" with scenarios {
  with_tool(() => {
    process = start_command("good")
    process.close_output()
    expect process.wait_for_exit(1m) == 141
  })
}

test "generated files are judged and drawn as the model says" (plans: List<model.Plan>)
    with scenarios {
  // `sentence_at` holds the sentence that each line belongs to.
  var input = "", drawings = "", sentence_at = List<Int>(), failing = Set<Int>()
  for index, plan in plans {
    sample = model.sample("s{index}", plan)
    input += sample.lines.join("\n") + "\n\n"
    sentence_at.grow_by(sample.lines.size + 1, index)
    if sample.drawing is some(drawing) { drawings += drawing } else { failing.add(index) }
  }

  with_tool(() => {
    result = run_command("", input: input)
    expect result.stdout == drawings
    expect result.exit_code == if failing.is_empty() { 0 } else { 1 }

    blamed_lines = result.stderr.lines().filter_map(line => line.split(':').get(1)?.to_int())
    expect Set.of(blamed_lines.map(line => sentence_at[line - 1])) == failing
  })
}

test "a file with one byte changed, or cut short, still gets a verdict" (
  position: u16,
  new_byte: u8?,
) with scenarios {
  var input = concat([valid_example, mistakes_example])
  at = Int(position) % input.size
  if new_byte is some(byte) { input[at] = byte } else { input.truncate(at) }
  with_tool(() => {
    result = run_command("", input: input)
    expect result.exit_code == if result.stderr.contains("<stdin>:") { 1 } else { 0 }
    expect (result.stdout + result.stderr).chars.all(
      char => char == '\n' or not char.is_unsafe_to_print()
    )
  })
}
