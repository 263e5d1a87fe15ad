// The trees and mistakes that a check prints.
import server/scenarios { CommandResult, run_command }
import ../main
import ../model
import ../samples { sentence, tabbed, tree_of }
import ./tool { bad, expect_report, mistakes_example, one_passed, valid_example, with_tool }

test "valid sentences are drawn, with ranges noted and empty nodes left out" with scenarios {
  trees = """
    # es-1: Vengo del mar azul.
    1 Vengo (VERB, root)
    ├── 4 mar (NOUN, obl)
    │   ├── 2 de (ADP, case) [2-3 del]
    │   ├── 3 el (DET, det) [2-3 del]
    │   └── 5 azul (ADJ, amod)
    └── 6 . (PUNCT, punct)

    # en-1: Sue likes coffee and Bill tea
    2 likes (VERB, root)
    ├── 1 Sue (PROPN, nsubj)
    ├── 3 coffee (NOUN, obj)
    └── 5 Bill (PROPN, conj)
        ├── 4 and (CCONJ, cc)
        └── 6 tea (NOUN, orphan)
    """
  stderr = "2 of 2 sentences passed, 0 mistakes\n"
  with_tool(() => {
    expect run_command("", input: valid_example) == CommandResult { stdout: "{trees}\n\n", stderr }
    expect run_command("-q", input: valid_example) == CommandResult { stderr }
  })
}

test "a sentence with a mistake isn't drawn" with scenarios {
  report = """
    <stdin>:4: token "bark" lacks SpaceAfter=No, but the text continues "." with no space
    <stdin>:13: HEAD 2-3 is a range, and only a word can be a head
    <stdin>:18: the heads form a cycle: 2 -> 3 -> 2
    0 of 3 sentences passed, 3 mistakes
    """
  with_tool(() => {
    expect run_command("", input: mistakes_example)
      == CommandResult { exit_code: 1, stderr: "{report}\n" }
  })
}

test "each kind of wrong tree is reported, and the correct one is still drawn" with scenarios {
  wrong = """
    # sent_id = range
    # text = del mar
    1-2 del _ _ _ _ _ _ _ _
    1 de _ ADP _ _ 3 case _ _
    2 el _ DET _ _ 1-2 det _ _
    3 mar _ NOUN _ _ 0 root _ _

    # sent_id = empty
    # text = Bill tea
    1 Bill _ PROPN _ _ 0 root _ _
    1.1 likes _ VERB _ _ _ _ _ _
    2 tea _ NOUN _ _ 1.1 obj _ _

    # sent_id = cycle
    # text = Go big dogs
    1 Go _ VERB _ _ 0 root _ _
    2 big _ ADJ _ _ 3 amod _ _
    3 dogs _ NOUN _ _ 2 obj _ _

    # sent_id = roots
    # text = Hi Yo
    1 Hi _ INTJ _ _ 0 root _ _
    2 Yo _ INTJ _ _ 0 root _ _
    """
  input = tabbed("{wrong}\n\n") + sentence("ok", "Oh")
  mistakes = [
    "5: HEAD 1-2 is a range, and only a word can be a head",
    "12: HEAD 1.1 is an empty node, and only a word can be a head",
    "17: the heads form a cycle: 2 -> 3 -> 2",
    "23: word 2 is a second root, after word 1",
  ]
  with_tool(() => {
    expect_report(input, tree_of("ok", "Oh"), mistakes, "1 of 5 sentences passed, 4 mistakes")
  })
}

test "generated files are judged and drawn as the model says" (plans: List<model.Plan>)
    with scenarios {
  // `sentence_at` holds the sentence that each line belongs to.
  var input = "", drawings = "", sentence_at = List<Int>(), failing = Set<Int>()
  for index, plan in plans {
    sample = model.sample("s{index}", plan)
    input += sample.lines.join("\n") + "\n\n"
    sentence_at.grow_by(sample.lines.size + 1, index)
    if sample.drawing is some(drawing) { drawings += drawing } else { failing.add(index) }
  }

  with_tool(() => {
    result = run_command("", input: input)
    expect result.stdout == drawings
    expect result.exit_code == if failing.is_empty() { 0 } else { 1 }

    blamed_lines = result.stderr.lines().filter_map(line => line.split(':').get(1)?.to_int())
    expect Set.of(blamed_lines.map(line => sentence_at[line - 1])) == failing
  })
}

test "control codes in a file don't reach the terminal" with scenarios {
  input = tabbed("""
    # sent_id = \u{7}
    # text = \u{1b}c
    1-2 \u{1b}c _ _ _ _ _ _ _ _
    1 \u{9b} _ X _ _ 0 root _ _
    2 c _ X _ _ 1 dep _ _

    # sent_id = b
    # text = \u{1b}[31m
    1 a _ X _ _ 0 root _ _
    """)
  with_tool(() => {
    result = run_command("", input: "{input}\n\n")
    expect result.stdout.starts_with(
      "# <U+0007>: <U+001B>c\n1 <U+009B> (X, root) [1-2 <U+001B>c]\n"
    )
    expect result.stderr.contains(`continues "<U+001B>[31m"`)
    expect run_command("", input: sentence("a", "x\u{1b}[2J\u{202e}"))
      == CommandResult { stdout: tree_of("a", "x<U+001B>[2J<U+202E>"), stderr: one_passed }
  })
}

test "nor do control codes in a file's name, or in a wrong option" with scenarios {
  scenarios.run(main.main, autostart: false, files: [("a\u{1b}[31m\u{202e}", bad)], () => {
    expect run_command("a\u{1b}[31m\u{202e}").stderr
      == "a<U+001B>[31m<U+202E>:1: extra blank line\n0 of 0 sentences passed, 1 mistake\n"
    expect run_command("b\u{1b}[31m").stderr.lines()[0]
      == `conllu: "b\x1b[31m": no such file or folder`
    expect run_command("--\u{1b}[31m").stderr
      == `conllu: unknown option "--\x1b[31m" (see --help)` + "\n"
  })
}
