// Generates sentences, and works out from SPEC.md what should be printed for them. This calls none
// of the program's code.

pub table Form | text: Str {
  letter       | "a"
  accented     | "ñé"
  spaced       | "1 000"
  blank        | "_"
  hash         | "#"
}

pub data Spelling { form: Form, is_joined: Bool }
pub data Word { spelling: Spelling, head_choice: u8, empty_node_after: Spelling? }
pub type Token = single(Word) | fused(Spelling, Word, Word, Word?)

pub type Damage =
  | new_head(word: u8, head: u8)  // This may still leave a tree.
  | range_head(word: u8)
  | empty_head(word: u8)
  | added_space(at: u8)
  | dropped_char(at: u8)

pub data Plan { first: Token, rest: List<Token>, root_choice: u8, damage: Damage? }

// `drawing` is none if the sentence should fail.
pub data Sample { lines: List<Text>, drawing: Text? }

fn words_in(token: Token) -> List<Word> {
  match token {
    :single(word) => [word]
    :fused(_, first, second, none) => [first, second]
    :fused(_, first, second, some(third)) => [first, second, third]
  }
}

fn Spelling.line(self, id: Str, upos: Str = "_", head: Str = "_", relation: Str = "_") -> Text {
  misc = if @is_joined { "SpaceAfter=No" } else { "_" }
  "{id}\t{@form.text}\t_\t{upos}\t_\t_\t{head}\t{relation}\t_\t{misc}"
}

fn written_text(tokens: [Token]) -> Text {
  var text = ""
  for token in tokens {
    spelling = match token {
      :single(word) => word.spelling
      :fused(spelling, _, _, _) => spelling
    }

    text += "{spelling.form.text}{if spelling.is_joined { "" } else { " " }}"
  }

  text.trim_suffix(" ")
}

// Counting round from the root, each word depends on one that comes before it.
fn tree_heads(words: [Word], root: Int) -> List<Text> {
  List.filled_by(words.size, at => {
    rank = (at - root).floor_mod(words.size)
    if rank == 0 {
      "0"
    } else {
      "{(root + Int(words[at].head_choice) % rank) % words.size + 1}"
    }
  })
}

fn dependents(heads: [Text], head: Int) -> List<Int> {
  List.filled_by(heads.size, at => at + 1).filter(word => heads[word - 1] == "{head}")
}

fn drawn_below(head: Int, indent: Str, heads: [Text], labels: [Text]) -> List<Text> {
  var lines = List<Text>()
  below = dependents(heads, head)
  for word in below {
    (branch, bar) = if word == below.last() { ("└── ", "    ") } else { ("├── ", "│   ") }
    lines.push("{indent}{branch}{labels[word - 1]}")
    lines.append(drawn_below(word, "{indent}{bar}", heads, labels))
  }

  lines
}

// The heads form a tree if there's one root, and drawing from it reaches every word.
fn drawn_tree(heads: [Text], labels: [Text]) -> Text? {
  [root] = dependents(heads, 0) else return none
  lines = [labels[root - 1]] + drawn_below(root, "", heads, labels)
  if lines.size == heads.size { lines.join("\n") } else { none }
}

pub fn sample(name: Str, plan: Plan) -> Sample {
  tokens = [plan.first] + plan.rest.first_items(11)
  words = tokens.flat_map(token => words_in(token))
  var heads = tree_heads(words, Int(plan.root_choice) % words.size)
  var chars = written_text(tokens).char_list()
  match plan.damage {
    some(:new_head(word, head)) => heads[Int(word) % heads.size] = "{Int(head) % (heads.size + 2)}"
    some(:range_head(word)) => heads[Int(word) % heads.size] = "1-2"
    some(:empty_head(word)) => heads[Int(word) % heads.size] = "1.1"
    some(:added_space(at)) => chars.insert(Int(at) % (chars.size + 1), ' ')
    some(:dropped_char(at)) => _ = chars.remove(Int(at) % chars.size)
    none => {}
  }

  text = Text.from_chars(chars)
  var lines: List<Text> = ["# sent_id = {name}", "# text = {text}"], labels = List<Text>()
  for token in tokens {
    var note = ""
    if token is :fused(spelling, _, _, _) {
      range = "{labels.size + 1}-{labels.size + words_in(token).size}"
      lines.push(spelling.line(range))
      note = " [{range} {spelling.form.text}]"
    }

    for word in words_in(token) {
      id = labels.size + 1
      relation = if heads[id - 1] == "0" { "root" } else { "dep" }
      lines.push(word.spelling.line("{id}", "X", heads[id - 1], relation))
      labels.push("{id} {word.spelling.form.text} (X, {relation}){note}")
      if word.empty_node_after is some(unwritten) { lines.push(unwritten.line("{id}.1")) }
    }
  }

  tree = if text == written_text(tokens) { drawn_tree(heads, labels) } else { none }
  Sample { lines, drawing: tree.map(drawn => "# {name}: {text}\n{drawn}\n\n") }
}
