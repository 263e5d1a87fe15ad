// What has to hold of --fix on any input: it either refuses it as damaged, or keeps its analysis.
// This calls none of the program's code but main.
import server/scenarios { CommandResult, read_file, read_file_bytes, run_command, write_file }
import ../joins
import ../slips { SlipPlan }
import ./tool { good, missing_blank, mistakes_example, valid_example, with_tool }

pub const not_utf8 = "the line isn't valid UTF-8"
pub const has_nul = "the line has a NUL byte"
pub const run_in = "a comment has run into this line's MISC (were two files joined?)"

fn refusal(place: Str, problem: Str) -> CommandResult {
  CommandResult {
    exit_code: 2,
    stderr: "{place}: {problem}, so --fix refuses this input and writes nothing\n",
  }
}

// Checks that --fix refuses this input, named or piped, and neither creates nor changes a file.
pub fn expect_refused(input: [u8], line: Int, problem: Str) {
  write_file("t", input)
  expect run_command("--fix t t") == refusal("t:{line}", problem)
  expect run_command("--fix new t") == refusal("t:{line}", problem)
  expect run_command("--fix good -", input: input) == refusal("<stdin>:{line}", problem)
  expect read_file_bytes("t") == input and read_file("new") is none and read_file("good") == good
}

// The lines that aren't blank, without their layout or the columns that a mend may change.
fn analysis_in(file: [u8]) -> List<List<u8>> {
  var kept = List<List<u8>>()
  for raw in file.split('\n') {
    var line = raw.trim_end_chars("\r")
    while line.strip_prefix("\u{feff}") is some(rest) { line = rest }
    if line.trim().is_empty() { continue }

    if not line.starts_with("#")
        and line.split('\t').list() is [_, form, lemma, upos, xpos, _, _, relation, _, _] {
      kept.push(concat([form, "\t", lemma, "\t", upos, "\t", xpos, "\t", relation]))
    } else {
      kept.push(line)
    }
  }

  kept
}

// Takes one `# sent_id = sN` or `sN-K` out of each sentence that `report` says has gained it.
fn without_new_names(out: [u8], report: Str) -> List<u8> {
  var kept = List<[u8]>(), place = 1, has_new_name = false
  for at, line in out.split('\n').list() {
    if report.contains("out:{at + 1}: mended sent_id") { has_new_name = true }
    if has_new_name and line.cut('-').0 == "# sent_id = s{place}".bytes {
      has_new_name = false
      continue
    }

    kept.push(line)
    if line.is_empty() {
      expect not has_new_name
      place += 1
    }
  }

  kept.join("\n")
}

fn is_plain_number(digits: Str, least: Int) -> Bool {
  digits.to_int() is some(number) and number >= least and "{number}" == digits
}

fn is_node_id(id: Str) -> Bool {
  is_plain_number(id, 1)
    or (id.cut('-') is (first, some(last))
      and is_plain_number(first, 1)
      and is_plain_number(last, 1))
    or (id.cut('.') is (word, some(index))
      and is_plain_number(word, 0)
      and is_plain_number(index, 1))
}

// Says what's damaged about a line, by the rule in README.md.
fn damage_of(raw: [u8]) -> Str? {
  var line = raw.utf8() else return not_utf8
  if raw.has(0) { return has_nul }

  while line.strip_prefix("\u{feff}") is some(rest) { line = rest }
  [id, _, _, _, _, _, _, _, _, misc] = line.split('\t').list() else return none
  has_comment = misc.contains("# sent_id") or misc.contains("# newdoc")
  if is_node_id(id) and has_comment { run_in } else { none }
}

// Checks what has to hold of --fix, whatever its input is.
pub fn expect_safe_fix(input: [u8]) {
  for at, raw in input.split('\n').list() {
    if damage_of(raw) is some(problem) {
      expect_refused(input, at + 1, problem)
      expect run_command("t").stderr.contains("t:{at + 1}: {problem}\n")
      return
    }
  }

  fixed = run_command("--fix out -", input: input)
  out = read_file_bytes("out") else panic("OUT is written")
  expect analysis_in(without_new_names(out, fixed.stderr)) == analysis_in(input)

  checked = run_command("out")
  expect (fixed.exit_code, fixed.stdout) == (checked.exit_code, checked.stdout)
  expect fixed.stderr.ends_with(checked.stderr)
  expect (fixed.stderr == checked.stderr) == (out == input)

  // Each tree that was drawn before is still drawn.
  trees = run_command("", input: input).stdout.split_text("\n\n")
  expect trees.all(tree => checked.stdout.contains(tree))

  expect run_command("--fix out out") == checked
  expect read_file_bytes("out") == out
}

test "--fix is safe on lines in any order, and puts blank lines where the rule says" (
  pieces: List<joins.Piece>,
  marked_lines: List<u8>,
) with scenarios {
  files = joins.files_of(joins.rows_of(pieces))
  marked = joins.with_marks(files.joined, marked_lines.map(line => Int(line)))
  with_tool(() => {
    if marked.has(0xff) { expect_safe_fix(marked) }

    // That was refused. With a letter in place of each wrong byte, the same lines are mended.
    expect_safe_fix(marked.replace([0xff], "x"))
    expect not run_command("out").stderr.contains(missing_blank)
    expect run_command("--fix other -", input: files.separated.replace([0xff], "x")).exit_code < 2
    expect read_file_bytes("other") == read_file_bytes("out")
  })
}

test "--fix is safe on slips with one byte changed, or cut short" (
  plan: SlipPlan,
  position: u16,
  new_byte: u8?,
) with scenarios {
  var input = concat([plan.slipped("a").before.join("\n"), "\n\n", mistakes_example])
  at = Int(position) % input.size
  if new_byte is some(byte) { input[at] = byte } else { input.truncate(at) }
  with_tool(() => expect_safe_fix(input))
}

test "--fix is safe on a file with any bytes put into it" (position: u16, bytes: List<u8>)
    with scenarios {
  file = concat([valid_example, mistakes_example])
  at = Int(position) % (file.size + 1)
  with_tool(() => expect_safe_fix(concat([file[..at], bytes, file[at..]])))
}
