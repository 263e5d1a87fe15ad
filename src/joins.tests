// Generates files that may lack blank lines, and finds where by the rule in README.md. This calls
// none of the program's code: each kind of line is labeled by hand.

// In `text`, @ stands for a name that's used only once.
pub table Kind  | has_word_id: Bool | has_first_id: Bool | text: Str {
  name          | false             | false              | "# sent_id = @"
  shared_name   | false             | false              | "# sent_id = shared"
  text_comment  | false             | false              | "# text = a"
  remark        | false             | false              | "#1\tremark"
  word_1        | true              | true               | "1\ta\t_\tX\t_\t_\t0\troot\t_\t_"
  short_word_1  | true              | true               | "1\ta"
  word_2        | true              | false              | "2\ta\t_\tX\t_\t_\t1\tdep\t_\t_"
  word_10       | true              | false              | "10\ta\t_\tX\t_\t_\t1\tdep\t_\t_"
  range_from_1  | false             | true               | "1-2\ta\t_\t_\t_\t_\t_\t_\t_\t_"
  range_from_10 | false             | false              | "10-11\ta\t_\t_\t_\t_\t_\t_\t_\t_"
  empty_0_1     | false             | true               | "0.1\ta\t_\t_\t_\t_\t_\t_\t_\t_"
  empty_0_10    | false             | false              | "0.10\ta\t_\t_\t_\t_\t_\t_\t_\t_"
  empty_1_1     | false             | false              | "1.1\ta\t_\t_\t_\t_\t_\t_\t_\t_"
  malformed_id  | false             | false              | "1-\ta\t_\t_\t_\t_\t_\t_\t_\t_"
  no_tabs       | false             | false              | "1 a _ X _ _ 0 root _ _"
  blank         | false             | false              | ""
}

pub table Ending | bytes: [u8] {
  lf             | "\n"
  crlf           | "\r\n"
  doubled_crlf   | "\r\r\n"
  not_utf8       | [0xff, '\n']
}

pub data Row { kind: Kind, ending: Ending = :lf }

// Lines alone would seldom make a correct sentence, or a comment between two nodes.
pub type Piece = row(Row) | commented(Row) | sentence

pub fn rows_of(pieces: [Piece]) -> List<Row> {
  pieces.flat_map(piece => match piece {
    :row(row) => [row][..]
    :commented(row) => [Row { kind: :remark }, row][..]
    :sentence => [Row { kind: :name }, Row { kind: :text_comment }, Row { kind: :word_1 }][..]
  })
}

fn Row.is_comment(self) -> Bool { @kind.text.starts_with("#") }
fn Row.is_blank(self) -> Bool { @kind == :blank and @ending != :not_utf8 }

// `separated` is `joined` with a blank line put before each line in `missing`. For each of its
// lines, `joined_lines` has that line's number in `joined`.
pub data Files {
  joined: List<u8> = [],
  separated: List<u8> = [],
  missing: List<Int> = [],
  joined_lines: List<Int> = [],
}

pub fn files_of(rows: [Row]) -> Files {
  var files = Files {}, start = 0
  for at, row in rows {
    if row.is_blank() { start = at + 1 }
    if row.is_comment()
        and rows[start..at].any(earlier => earlier.kind.has_word_id)
        and rows[at..].first_where(later => not later.is_comment())?.kind.has_first_id == true {
      start = at
      files.missing.push(at + 1)
      files.separated.push('\n')
      files.joined_lines.push(0)
    }

    line = concat([row.kind.text.replace("@", "s{at}"), row.ending.bytes])
    files.joined.extend(line)
    files.separated.extend(line)
    files.joined_lines.push(at + 1)
  }

  files
}

// Puts a byte-order mark at the start of each of these lines, as many times as it's listed.
pub fn with_marks(file: [u8], marked_lines: [Int]) -> List<u8> {
  var lines = List<List<u8>>()
  for line in file.split('\n') {
    number = lines.size + 1
    lines.push(concat(["\u{feff}".repeat(marked_lines.count(marked => marked == number)), line]))
  }

  lines.join("\n")
}
