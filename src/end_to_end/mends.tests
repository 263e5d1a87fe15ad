// How --fix mends IDs, FEATS and spacing, and reports it. src/mending.tests has each mend's
// details.
import server/scenarios { CommandResult, read_file, run_command, write_file }
import ../samples { sentence, tabbed, tree_of, unended }
import ../slips { SlipPlan }
import ./tool { expect_fix, good, one_passed, with_tool }

test "--fix copies a correct file, whether it's named or piped" with scenarios {
  with_tool(() => {
    expect run_command("--fix out {each("good", "-")}", input: good)
      == CommandResult { stdout: tree_of("a", "Go"), stderr: one_passed }
    expect read_file("out") == good
  })
}

test "--fix reports a mended sentence by its first line in OUT" with scenarios {
  hi = sentence("a", "Hi")
  input = "\n\n" + unended(hi) + unended(sentence("b", "Yo", "B=X|A=X"))
  with_tool(() => {
    expect run_command("--fix out -", input: input) == CommandResult {
      stdout: tree_of("a", "Hi") + tree_of("b", "Yo"),
      stderr: "out: mended layout\nout:5: mended FEATS\n2 of 2 sentences passed, 0 mistakes\n",
    }

    expect read_file("out") == hi + sentence("b", "Yo", "A=X|B=X")
  })
}

test "--fix mends FEATS and spacing, and OUT then passes" with scenarios {
  before = """
    # sent_id = a
    # text = Dogs bark.
    1 Dogs dog NOUN _ Number=Plur|Case=Nom,Acc 2 nsubj _ SpaceAfter=No
    2 bark bark VERB _ _ 0 root _ SpaceAfter=Yes|Gloss=x
    3 . . PUNCT _ _ 2 punct _ _
    """
  after = """
    # sent_id = a
    # text = Dogs bark.
    1 Dogs dog NOUN _ Case=Acc,Nom|Number=Plur 2 nsubj _ _
    2 bark bark VERB _ _ 0 root _ Gloss=x|SpaceAfter=No
    3 . . PUNCT _ _ 2 punct _ _
    """
  stdout =
    "# a: Dogs bark.\n2 bark (VERB, root)\n├── 1 Dogs (NOUN, nsubj)\n└── 3 . (PUNCT, punct)\n\n"
  with_tool(() => {
    write_file("in", tabbed("{before}\n\n"))
    expect run_command("--fix out in")
      == CommandResult { stdout, stderr: "out:1: mended FEATS, spacing\n{one_passed}" }
    expect read_file("in") == tabbed("{before}\n\n") and read_file("out") == tabbed("{after}\n\n")
    expect run_command("out") == CommandResult { stdout, stderr: one_passed }
  })
}

test "--fix renumbers a sentence in place" with scenarios {
  before = """
    # sent_id = b
    # text = Vengo del gran mar.
    1 Vengo _ VERB _ _ 0 root 0:root _
    3-4 del _ _ _ _ _ _ _ _
    3 de _ ADP _ _ 5 case 5:case _
    4 el _ DET _ _ 5 det 5:det _
    99 gran _ ADJ _ _ 5 amod 5:amod _
    4.2 x _ _ _ _ _ _ 1:dep _
    5 mar _ NOUN _ _ 1 obl 4.2:obl:de|1:obl _
    6 . _ PUNCT _ _ 1 punct 1:punct _
    """
  after = """
    # sent_id = b
    # text = Vengo del gran mar.
    1 Vengo _ VERB _ _ 0 root 0:root _
    2-3 del _ _ _ _ _ _ _ _
    2 de _ ADP _ _ 5 case 5:case _
    3 el _ DET _ _ 5 det 5:det _
    4 gran _ ADJ _ _ 5 amod 5:amod _
    4.1 x _ _ _ _ _ _ 1:dep _
    5 mar _ NOUN _ _ 1 obl 1:obl|4.1:obl:de SpaceAfter=No
    6 . _ PUNCT _ _ 1 punct 1:punct _
    """
  tree = """
    # b: Vengo del gran mar.
    1 Vengo (VERB, root)
    ├── 5 mar (NOUN, obl)
    │   ├── 2 de (ADP, case) [2-3 del]
    │   ├── 3 el (DET, det) [2-3 del]
    │   └── 4 gran (ADJ, amod)
    └── 6 . (PUNCT, punct)
    """
  hi = sentence("a", "Hi")
  with_tool(() => {
    write_file("t", hi + tabbed("{before}\n\n"))
    expect run_command("--fix t t") == CommandResult {
      stdout: "{tree_of("a", "Hi")}{tree}\n\n",
      stderr: "t:5: mended IDs, spacing\n2 of 2 sentences passed, 0 mistakes\n",
    }

    expect read_file("t") == hi + tabbed("{after}\n\n")
  })
}

test "--fix leaves a sentence alone if a deleted word is still a head, or still in the text"
    with scenarios {
  left = """
    # sent_id = a
    # text = The dogs bark
    1 The _ DET _ _ 2 det _ _
    3 dogs _ NOUN _ _ 4 nsubj _ _
    4 bark _ VERB _ _ 0 root _ _

    # sent_id = b
    # text = Old dogs bark
    2 dogs _ NOUN _ _ 3 nsubj _ _
    3 bark _ VERB _ _ 0 root _ _

    # sent_id = c
    # text = Dogs bark
    """
  before = "2 Dogs _ NOUN _ _ 3 nsubj _ _\n3 bark _ VERB _ _ 0 root _ _"
  after = "1 Dogs _ NOUN _ _ 2 nsubj _ _\n2 bark _ VERB _ _ 0 root _ _"
  report = """
    out:12: mended IDs
    out:4: expected word 2, but found 3
    out:9: expected word 1, but found 2
    1 of 3 sentences passed, 2 mistakes
    """
  with_tool(() => {
    expect run_command("--fix out -", input: tabbed("{left}\n{before}\n\n")) == CommandResult {
      exit_code: 1,
      stdout: "# c: Dogs bark\n2 bark (VERB, root)\n└── 1 Dogs (NOUN, nsubj)\n\n",
      stderr: "{report}\n",
    }

    expect read_file("out") == tabbed("{left}\n{after}\n\n")
  })
}

test "--fix mends spacing beside a form with a space, but not a no-break space or NFC"
    with scenarios {
  before = """
    # sent_id = a
    # text = Oui\u{a0}!
    1 Oui _ INTJ _ _ 0 root _ SpacesAfter=\\u00A0
    2 ! _ PUNCT _ _ 1 punct _ _

    # sent_id = b
    # text = cafe\u{301}
    1 cafe\u{301} _ INTJ _ _ 0 root _ _

    # sent_id = c
    # text = 10 000%
    1 10~000 _ NUM _ _ 2 nummod _ _
    2 % _ SYM _ _ 0 root _ _
    """
  after = before.replace("nummod _ _", "nummod _ SpaceAfter=No")
  tree = "# c: 10 000%\n2 % (SYM, root)\n└── 1 10 000 (NUM, nummod)\n\n"
  report = [
    "t:10: mended spacing",
    `t:3: token "Oui" lacks SpaceAfter=No, but the text continues "<U+00A0>!" with no space`,
    "t:7: the line isn't in Unicode's composed form (NFC)",
    "t:8: the line isn't in Unicode's composed form (NFC)",
    "1 of 3 sentences passed, 3 mistakes",
  ]
  with_tool(() => {
    expect_fix(tabbed("{before}\n\n"), tabbed("{after}\n\n"), tree, report, exit_code: 1)
  })
}

test "--fix doesn't mend a sentence whose sent_id was used, even by one that failed"
    with scenarios {
  hi = sentence("a", "Hi")
  input = each(hi, hi.replace("root", "dep")) + sentence("a", "Hi", "B=X|A=X")
  with_tool(() => {
    result = run_command("--fix out -", input: input)
    expect result.exit_code == 1 and not result.stderr.contains("mended")
    expect result.stderr.contains("out:7: FEATS must list")
    expect read_file("out") == input
  })
}

test "--fix undoes generated slips, and names just those mends" (plans: List<SlipPlan>)
    with scenarios {
  var input = "", expected = "", notes = ""
  for index, plan in plans.first_items(4) {
    sample = plan.slipped("s{index}")
    if not sample.mends.is_empty() {
      notes += "out:{expected.count("\n") + 1}: mended {sample.mends.join(", ")}\n"
    }

    input += sample.before.join("\n") + "\n\n"
    expected += sample.after.join("\n") + "\n\n"
  }

  with_tool(() => {
    fixed = run_command("--fix out -", input: input)
    expect read_file("out") == expected

    checked = run_command("out")
    expect fixed == CommandResult { stdout: checked.stdout, stderr: notes + checked.stderr }
  })
}
