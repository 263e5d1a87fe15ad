// conllu [-q] [FILE...]
//
// Reads each file a sentence at a time, draws its valid sentences on standard output, and reports
// its mistakes on standard error.
must only panic explicitly

import cli
import io
import ./blocks { Block, Splitter }
import ./drawing { draw }
import ./mistake { is_harmless, printable }
import ./validator { Report, Validator }

// No line that's printed has a control code. Only the help and the report of a wrong option, which
// come before any file is read, are printed in another way.
claim before Console.print(line) { is_harmless(line) }
claim before io.print_error(line) { is_harmless(line) }
claim never uses Stdout except [Console.print, cli.read, cli.report]
claim never uses Log except [io.print_error, cli.read, cli.report]

// Checks CoNLL-U files, reports their mistakes by line and draws their valid sentences as trees.
data Options {
  files: List<cli.FileOrDash>,  // the files to check (standard input if there are none, or for -)
  quiet: Bool,                  // don't draw the trees
}

Options is cli.Cli { files as "FILE", quiet as "-q --quiet" }

// What has been found so far, in all the files.
type Tally { passed: Size = 0, failed: Size = 0, mistakes: Size = 0, unreadable_files: Int = 0 }

fn Tally.add(edit self, report: Report) {
  for _ in report.mistakes { @mistakes += 1 }
  match report.verdict {
    :passed(_, _) => @passed += 1
    :failed => @failed += 1
    :no_sentence => {}
  }
}

fn Tally.summary(self) -> Text {
  sentences = (@passed + @failed).with_noun("sentence", "sentences")
  summary =
    "{@passed.with_commas()} of {sentences} passed, {@mistakes.with_noun("mistake", "mistakes")}"
  if @unreadable_files == 0 { return summary }

  "{summary}, {@unreadable_files.with_noun("unreadable file", "unreadable files")}"
}

fn Tally.exit_code(self) -> u8 {
  if @unreadable_files > 0 { 2 } else if @mistakes > 0 { 1 } else { 0 }
}

fn tell(message: Str) { io.print_error(printable(message)) }

fn for_each_block(path: Path?, handle: fn(Block)) {
  var input = io.reader_or_stdin(path), splitter = Splitter()

  // `each_line` would hide a CR or a byte-order mark, which are mistakes in this format.
  while input.read_until('\n') is some(line) {
    if splitter.add(line) is some(block) { handle(block) }
  }

  if splitter.finish() is some(block) { handle(block) }
}

fn check_file(path: Path?, name: Str, is_quiet: Bool, edit tally: Tally) {
  var validator = Validator()
  for_each_block(path, block => {
    report = validator.judge(block)
    tally.add(report)
    for mistake in report.mistakes { tell("{name}:{mistake.line}: {mistake.message}") }
    if not is_quiet and report.verdict is :passed(sentence_name, sentence) {
      draw(sentence_name, sentence, line => Console.print(line))
    }
  }) catch e {
    tell("conllu: {e}")
    tally.unreadable_files += 1
  }
}

const stdin_name = "<stdin>"

fn main() -> u8 {
  options = cli.read<Options>("conllu") catch e { return cli.report(e) }
  var tally = Tally {}
  if options.files.is_empty() { check_file(none, stdin_name, options.quiet, edit tally) }
  for file in options.files {
    name = file.file()?.text() else stdin_name
    check_file(file.path(), name, options.quiet, edit tally)
  }

  tell(tally.summary())
  tally.exit_code()
}
