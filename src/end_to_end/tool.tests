// What the end-to-end tests share. They run the real main on a simulated machine, and each file in
// this folder has those of one subject.
import server/scenarios { CommandResult, read_file, run_command, write_file }
import ../main
import ../samples { sentence }

// The files "good" and "bad" hold these when a test starts.
pub const good = sentence("a", "Go")
pub const bad = "\n"

pub const valid_example: [u8] = embed "../../examples/valid.conllu"
pub const mistakes_example: [u8] = embed "../../examples/mistakes.conllu"
pub const one_passed = "1 of 1 sentence passed, 0 mistakes\n"
pub const missing_blank = "a blank line is missing before this comment, which starts a new sentence"

pub fn with_tool(scene: fn()) {
  scenarios.run(main.main, autostart: false, files: [("good", good), ("bad", bad)], scene)
}

// Checks all that's printed for a file with mistakes.
pub fn expect_report(file: Str, trees: Str, mistakes: [Str], summary: Str) {
  stderr = mistakes.map(mistake => "<stdin>:{mistake}\n").join("") + "{summary}\n"
  expect run_command("", input: file) == CommandResult { exit_code: 1, stdout: trees, stderr }
}

// Mends the file t in place, and checks what it then holds and all that's printed.
pub fn expect_fix(before: Str, after: Str, trees: Str, report: [Str], exit_code: u8 = 0) {
  write_file("t", before)
  expect run_command("--fix t t")
    == CommandResult { exit_code, stdout: trees, stderr: report.join("\n") + "\n" }
  expect read_file("t") == after
}
