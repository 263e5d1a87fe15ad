// conllu [-q] [FILE...]
// conllu [-q] --fix OUT FILE
//
// Reads each file a sentence at a time, draws its valid sentences on standard output, and reports
// its mistakes on standard error. With --fix, it first saves a mended copy, and checks that.
must only panic explicitly

import cli
import io
import ./blocks { Block, Splitter, split_file }
import ./damage { DamagedLine, is_damaged, refuse_damage }
import ./drawing { draw }
import ./mender { Mender }
import ./mistake { is_harmless, printable }
import ./saving { save }
import ./validator { Report, Validator }

// No line that's printed has a control code. Only the help and the report of a wrong option, which
// come before any file is read, are printed in another way.
claim before Console.print(line) { is_harmless(line) }
claim before io.print_error(line) { is_harmless(line) }
claim never uses Stdout except [Console.print, cli.read, cli.report]
claim never uses Log except [io.print_error, cli.read, cli.report]

// A file is only ever written by an atomic save, once the whole input has been read.
claim never uses files except [files.read, io.save_with]
claim before io.save_with(_, _, _) { read_blocks returned _ }

// Nothing is saved if any line that was read for mending is damaged.
claim before io.save_with(_, _, _) {
  refuse_damage never failed
    and every Mender.add(_, block) returned _ {
      every line in block.lines { not is_damaged(line) }
    }
}

// A run that names no input never creates or changes a file.
claim before io.save_with(_, _, _) {
  any cli.read<Options> returned options { not options.files.is_empty() }
}

// Checks CoNLL-U files, reports their mistakes by line and draws their valid sentences as trees.
// Without --fix, it reads standard input if there's no FILE.
// To mend one input, name it: conllu [-q] --fix OUT FILE
// To mend a file in place, name it twice.
data Options {
  files: List<cli.FileOrDash>,  // the files to check, or - for standard input
  quiet: Bool,                  // don't draw the trees
  fix: cli.File?,               // replace OUT with a mended copy of FILE, and check that
}
  where fix is none or files.size <= 1, "--fix takes just one input",
    fix is none or files.size >= 1,
    "--fix needs an input: name a file, or - for standard input. To mend a file in place, name it twice, as in --fix FILE FILE"

Options is cli.Cli { files as "FILE", quiet as "-q --quiet", fix as "--fix OUT" }

// What has been found so far, in all the files.
type Tally { passed: Size = 0, failed: Size = 0, mistakes: Size = 0, unreadable_files: Int = 0 }

fn Tally.add(edit self, report: Report) {
  for _ in report.mistakes { @mistakes += 1 }
  match report.verdict {
    :passed(_, _) => @passed += 1
    :failed => @failed += 1
    :no_sentence => {}
  }
}

fn Tally.summary(self) -> Text {
  sentences = (@passed + @failed).with_noun("sentence", "sentences")
  summary =
    "{@passed.with_commas()} of {sentences} passed, {@mistakes.with_noun("mistake", "mistakes")}"
  if @unreadable_files == 0 { return summary }

  "{summary}, {@unreadable_files.with_noun("unreadable file", "unreadable files")}"
}

fn Tally.exit_code(self) -> u8 {
  if @unreadable_files > 0 { 2 } else if @mistakes > 0 { 1 } else { 0 }
}

fn tell(message: Str) { io.print_error(printable(message)) }

fn read_blocks<E>(path: Path?, handle: fn(Block) fails E) {
  var input = io.reader_or_stdin(path), splitter = Splitter()

  // `each_line` would hide a CR or a byte-order mark, which are mistakes in this format.
  while input.read_until('\n') is some(line) {
    if splitter.add(line) is some(block) { handle(block) }
  }

  if splitter.finish() is some(block) { handle(block) }
}

fn show(report: Report, name: Str, is_quiet: Bool, edit tally: Tally) {
  tally.add(report)
  for mistake in report.mistakes { tell("{name}:{mistake.line}: {mistake.message}") }
  if not is_quiet and report.verdict is :passed(sentence_name, sentence) {
    draw(sentence_name, sentence, line => Console.print(line))
  }
}

fn check_file(path: Path?, name: Str, is_quiet: Bool, edit tally: Tally) {
  var validator = Validator()
  read_blocks(path, block => show(validator.judge(block), name, is_quiet, edit tally)) catch e {
    tell("conllu: {e}")
    tally.unreadable_files += 1
  }
}

fn fix_file(input: Path?, out: cli.File, is_quiet: Bool, edit tally: Tally) {
  var mender = Mender()
  read_blocks(input, block => {
    refuse_damage(block.lines)
    mender.add(block)
  })

  mended = mender.finish()
  save(out.path(), mended.bytes)

  name = out.text()
  if mended.has_new_layout { tell("{name}: mended layout") }
  for change in mended.changes {
    tell("{name}:{change.line}: mended {change.mends.map(mend => mend.title).join(", ")}")
  }

  // OUT isn't read back, since that could fail when it has already been replaced.
  var validator = Validator()
  split_file(mended.bytes, block => show(validator.judge(block), name, is_quiet, edit tally))
}

const stdin_name = "<stdin>"

fn name_of(file: cli.FileOrDash) -> Text { file.file()?.text() else stdin_name }

fn refusal_of(file: cli.FileOrDash, line: DamagedLine) -> Text {
  "{name_of(file)}:{line.number}: {line.message}, so --fix refuses this input and writes nothing"
}

fn main() -> u8 {
  options = cli.read<Options>("conllu") catch e { return cli.report(e) }
  var tally = Tally {}
  if options.fix is some(out) {
    file = options.files[0]
    fix_file(file.path(), out, options.quiet, edit tally) catch e {
      match e {
        DamagedLine(line) => tell(refusal_of(file, line))
        io.Error(error) => tell("conllu: {error}")
      }

      return 2
    }
  } else {
    if options.files.is_empty() { check_file(none, stdin_name, options.quiet, edit tally) }
    for file in options.files {
      check_file(file.path(), name_of(file), options.quiet, edit tally)
    }
  }

  tell(tally.summary())
  tally.exit_code()
}
