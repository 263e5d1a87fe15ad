// How --fix names a sentence that has no sent_id.
import server/scenarios { CommandResult, read_file, run_command }
import ../samples { sentence, tabbed, tree_of, unended }
import ./safe_fix { expect_safe_fix }
import ./tool { expect_fix, one_passed, with_tool }

const no_name = `the sentence has no "# sent_id =" comment`

// Which sentences get a name, and their numbers

test "a missing sent_id is a mistake until --fix numbers its sentence" with scenarios {
  trees = tree_of("s1", "Hi") + tree_of("s2", "Yo")
  summary = "2 of 2 sentences passed, 0 mistakes"
  with_tool(() => {
    expect run_command("", input: sentence(none, "Hi")) == CommandResult {
      exit_code: 1,
      stderr: "<stdin>:1: {no_name}\n0 of 1 sentence passed, 1 mistake\n",
    }

    expect_fix(
      sentence(none, "Hi") + sentence(none, "Yo"),
      sentence("s1", "Hi") + sentence("s2", "Yo"),
      trees,
      ["t:1: mended sent_id", "t:5: mended sent_id", summary],
    )
    expect run_command("t") == CommandResult { stdout: trees, stderr: "{summary}\n" }
  })
}

test "--fix adds a sent_id along with the other mends, and reports it first" with scenarios {
  before = """
    # newpar
    # text = Dogs bark.
    2 Dogs _ NOUN _ Number=Plur|Case=Nom 3 nsubj _ _
    3 bark _ VERB _ _ 0 root _ _
    4 . _ PUNCT _ _ 3 punct _ _
    """
  after = """
    # newpar
    # sent_id = s2
    # text = Dogs bark.
    1 Dogs _ NOUN _ Case=Nom|Number=Plur 2 nsubj _ _
    2 bark _ VERB _ _ 0 root _ SpaceAfter=No
    3 . _ PUNCT _ _ 2 punct _ _
    """
  tree =
    "# s2: Dogs bark.\n2 bark (VERB, root)\n├── 1 Dogs (NOUN, nsubj)\n└── 3 . (PUNCT, punct)\n\n"
  hi = sentence("a", "Hi")
  with_tool(
    () => expect_fix(
      hi + tabbed("{before}\n\n"),
      hi + tabbed("{after}\n\n"),
      tree_of("a", "Hi") + tree,
      ["t:5: mended sent_id, IDs, FEATS, spacing", "2 of 2 sentences passed, 0 mistakes"],
    )
  )
}

test "--fix counts a sentence that would still fail, but doesn't name it" with scenarios {
  failing = sentence(none, "Yo").replace("\tYo", "\tYa")
  with_tool(
    () => expect_fix(
      sentence(none, "Hi") + failing + sentence(none, "Oh"),
      sentence("s1", "Hi") + failing + sentence("s3", "Oh"),
      tree_of("s1", "Hi") + tree_of("s3", "Oh"),
      [
        "t:1: mended sent_id",
        "t:8: mended sent_id",
        "t:5: {no_name}",
        `t:6: token "Ya" doesn't match the text, which continues "Yo"`,
        "2 of 3 sentences passed, 2 mistakes",
      ],
      exit_code: 1,
    )
  )
}

test "--fix numbers sentences, and not blank lines" with scenarios {
  input = "\n{unended(sentence(none, "Hi"))}{sentence(none, "Yo")}\n{unended(sentence(none, "Oh"))}"
  report = """
    out: mended layout
    out:1: mended sent_id
    out:5: mended sent_id
    out:9: mended sent_id
    3 of 3 sentences passed, 0 mistakes
    """
  with_tool(() => {
    expect run_command("--fix out -", input: input.replace("\n", "\r\n")) == CommandResult {
      stdout: tree_of("s1", "Hi") + tree_of("s2", "Yo") + tree_of("s3", "Oh"),
      stderr: "{report}\n",
    }

    expect read_file("out") == sentence("s1", "Hi") + sentence("s2", "Yo") + sentence("s3", "Oh")
  })
}

test "--fix doesn't name a sentence that has a wrong sent_id, or no text" with scenarios {
  left = "# sent_id =\n{sentence(none, "Hi")}{sentence("my two", "Yo")}"
    + tabbed("1 Ah _ INTJ _ _ 0 root _ _\n\n# old_sent_id = x\n")
  with_tool(
    () => expect_fix(
      left + sentence(none, "Oh"),
      left + sentence("s4", "Oh"),
      tree_of("s4", "Oh"),
      [
        "t:11: mended sent_id",
        `t:1: sent_id "" must not be empty or contain whitespace`,
        `t:5: sent_id "my two" must not be empty or contain whitespace`,
        "t:9: {no_name}",
        `t:9: the sentence has no "# text =" comment`,
        "1 of 4 sentences passed, 4 mistakes",
      ],
      exit_code: 1,
    )
  )
}

test "--fix tells a sent_id and a text from other comments as the check does" with scenarios {
  others = "# sent_id\n# text_en = Hey\n# note = sent_id = x\n"
  text = "#text=Hi\n# note\n"
  word = "1 Hi _ INTJ _ A=X|B=X 0 root _ _\n\n"
  has_name = tabbed("{others}{text}#sent_id\t=a\n{word}")
  with_tool(() => {
    expect_fix(
      tabbed(others + text + word),
      tabbed("{others}# sent_id = s1\n{text}{word}"),
      tree_of("s1", "Hi"),
      ["t:1: mended sent_id", one_passed.trim()],
    )
    expect_fix(has_name.replace("A=X|B=X", "B=X|A=X"), has_name, tree_of("a", "Hi"), [
      "t:1: mended FEATS",
      one_passed.trim(),
    ])
  })
}

test "--fix counts comments with no words as a sentence, as the summary does" with scenarios {
  with_tool(
    () => expect_fix(
      "# newdoc\n\n{sentence(none, "Hi")}",
      "# newdoc\n\n{sentence("s2", "Hi")}",
      tree_of("s2", "Hi"),
      [
        "t:3: mended sent_id",
        "t:1: {no_name}",
        "t:1: the sentence has no words",
        "1 of 2 sentences passed, 2 mistakes",
      ],
      exit_code: 1,
    )
  )
}

// Names that are taken

test "--fix doesn't give a name that an earlier sentence has used" with scenarios {
  with_tool(
    () => expect_fix(
      sentence("s2", "Hi") + sentence(none, "Yo"),
      sentence("s2", "Hi") + sentence("s2-2", "Yo"),
      tree_of("s2", "Hi") + tree_of("s2-2", "Yo"),
      ["t:5: mended sent_id", "2 of 2 sentences passed, 0 mistakes"],
    )
  )
}

test "--fix doesn't take the name of a later sentence that passes" with scenarios {
  with_tool(
    () => expect_fix(
      sentence(none, "Hi") + sentence(none, "Yo") + sentence("s1", "Oh"),
      sentence("s1-2", "Hi") + sentence("s2", "Yo") + sentence("s1", "Oh"),
      tree_of("s1-2", "Hi") + tree_of("s2", "Yo") + tree_of("s1", "Oh"),
      ["t:1: mended sent_id", "t:5: mended sent_id", "3 of 3 sentences passed, 0 mistakes"],
    )
  )
}

test "--fix doesn't take a name that only a later, failing sentence has" with scenarios {
  failing = sentence("s1", "Yo").replace("\tYo", "\tYa")
  with_tool(
    () => expect_fix(
      sentence(none, "Hi") + failing,
      sentence("s1-2", "Hi") + failing,
      tree_of("s1-2", "Hi"),
      [
        "t:1: mended sent_id",
        `t:7: token "Ya" doesn't match the text, which continues "Yo"`,
        "1 of 2 sentences passed, 1 mistake",
      ],
      exit_code: 1,
    )
  )
}

test "--fix skips the names of earlier and later sentences, even those that fail" with scenarios {
  failing = sentence("s2-2", "Yo").replace("= Yo", "= Ya")
  with_tool(
    () => expect_fix(
      sentence("s2", "Hi") + sentence(none, "Ah") + failing + sentence(none, "Oh"),
      sentence("s2", "Hi") + sentence("s2-3", "Ah") + failing + sentence("s4", "Oh"),
      tree_of("s2", "Hi") + tree_of("s2-3", "Ah") + tree_of("s4", "Oh"),
      [
        "t:5: mended sent_id",
        "t:13: mended sent_id",
        `t:11: token "Yo" doesn't match the text, which continues "Ya"`,
        "3 of 4 sentences passed, 1 mistake",
      ],
      exit_code: 1,
    )
  )
}

test "--fix skips a sentence's second sent_id, and mends those around the new name in order"
    with scenarios {
  doubled = "# sent_id = b\n" + sentence("s2", "Ah")
  before = sentence("a", "Hi", "Number=Sing|Case=Nom")
    + sentence(none, "Yo")
    + doubled
    + sentence("c", "Oh").replace("\n1\t", "\n7\t")
  after = sentence("a", "Hi", "Case=Nom|Number=Sing")
    + sentence("s2-2", "Yo")
    + doubled
    + sentence("c", "Oh")
  trees = tree_of("a", "Hi") + tree_of("s2-2", "Yo") + tree_of("c", "Oh")
  report = [
    "t:1: mended FEATS",
    "t:5: mended sent_id",
    "t:14: mended IDs",
    "t:10: the sentence already has a sent_id, on line 9",
    "3 of 4 sentences passed, 1 mistake",
  ]
  with_tool(() => expect_fix(before, after, trees, report, exit_code: 1))
}

test "a sentence that's typed into a numbered file doesn't take the next one's name"
    with scenarios {
  s2 = sentence("s2", "Yo", "Case=Nom|Number=Sing")
  unsorted = sentence("s2", "Yo", "Number=Sing|Case=Nom")
  after = sentence("s1", "Hi") + sentence("s2-2", "Ah") + s2 + sentence("s3", "Oh")
  trees = tree_of("s1", "Hi") + tree_of("s2-2", "Ah") + tree_of("s2", "Yo") + tree_of("s3", "Oh")
  summary = "4 of 4 sentences passed, 0 mistakes"
  with_tool(() => {
    before = after.replace("# sent_id = s2-2\n", "")
    expect_fix(before, after, trees, ["t:5: mended sent_id", summary])
    expect_fix(before.replace(s2, unsorted), after, trees, [
      "t:5: mended sent_id",
      "t:9: mended FEATS",
      summary,
    ])
  })
}

// Generated files

table Fault | features: Str {
  correct   | "A=X|B=X"
  mendable  | "B=X|A=X"
  hopeless  | "A=X|A=X"
}

// There are few names, so that they often clash with each other and with new ones.
type NameNumber = Int where 1 <= it <= 4

type Attempt = Int where 1 <= it <= 3
data NamePlan { number: NameNumber?, attempt: Attempt = 1, fault: Fault }

fn nth_name(number: Int, attempt: Int) -> Text {
  if attempt == 1 { "s{number}" } else { "s{number}-{attempt}" }
}

fn NamePlan.name(self) -> Text? { nth_name(try @number, @attempt) }

// Puts a comment on each side of a sentence's own, so that a new sent_id could go in a wrong place.
fn with_remarks(text: Str) -> Text { "# newpar\n" + text.replace("\n1\t", "\n# note\n1\t") }

fn NamePlan.text(self) -> Text { with_remarks(sentence(@name(), "a", @fault.features)) }

// Works out OUT from the rule in README.md.
fn expect_numbered(plans: [NamePlan]) {
  var expected = ""
  for at, plan in plans {
    free = [1, 2, 3, 4]
      .map(attempt => nth_name(at + 1, attempt))
      .filter(name => plans.all(other => other.name() != name))
    name = plan.name() else free[0]
    passes = plan.fault != :hopeless and plans[..at].all(earlier => earlier.name() != name)
    expected += if passes {
      with_remarks(sentence(name, "a", Fault.correct.features))
    } else {
      plan.text()
    }
  }

  expect_safe_fix(plans.map(plan => plan.text()).join(""))
  expect read_file("out") == expected
}

test "--fix numbers generated sentences as the model says" (plans: List<NamePlan>) with scenarios {
  with_tool(() => expect_numbered(plans.first_items(8)))
}

test "--fix settles each clash of a new name with two later sentences" with scenarios {
  plans: List<NamePlan> = [
    NamePlan { number: none, fault: each(Fault.all) },
    NamePlan { number: 1, fault: each(Fault.all) },
    NamePlan { number: 1, attempt: each(1, 2, 3), fault: each(Fault.all) },
  ]
  with_tool(() => expect_numbered(plans))
}

// A sentence's sent_ids, which may be none, or stand among its words.
data SentId { number: NameNumber, attempt: Attempt, is_late: Bool }

data CrowdPlan { sent_ids: List<SentId>, fault: Fault }

fn CrowdPlan.text(self) -> Text {
  var text = unended(with_remarks(sentence(none, "a", @fault.features)))
  for sent_id in @sent_ids.first_items(3) {
    comment = "# sent_id = {nth_name(sent_id.number, sent_id.attempt)}\n"
    text = if sent_id.is_late { text + comment } else { comment + text }
  }

  text + "\n"
}

test "every sentence that can be named is, and with a name that stands nowhere else" (
  before: List<CrowdPlan>,
  after: List<CrowdPlan>,
) with scenarios {
  plans =
    before.first_items(2) + [CrowdPlan { sent_ids: [], fault: :correct }] + after.first_items(5)
  with_tool(() => {
    _ = run_command("--fix out -", input: plans.map(plan => plan.text()).join(""))
    out = read_file("out") else panic("OUT is written")
    sentences = out.split_text("\n\n").list()
    for at, plan in plans {
      if not plan.sent_ids.is_empty() or plan.fault == :hopeless { continue }

      names = sentences[at].lines().filter(line => line.starts_with("# sent_id"))
      expect names.size == 1 and out.count("{names[0]}\n") == 1
    }
  })
}
