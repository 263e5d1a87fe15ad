import tasks
import ./blocks { Splitter }
import ./validator { Validator }

// A sentence of `size` words that are all inside one range. `head_of` is asked for all but word 1.
fn one_range(token: Str, size: Int, head_of: fn(Int) -> Int) -> Sentence {
  var lines: List<Text> = [
    "# sent_id = a",
    "# text = {token}",
    "1-{size}\t{token}\t_\t_\t_\t_\t_\t_\t_\t_",
  ]
  lines.push("1\ta\t_\tX\t_\t_\t0\troot\t_\t_")
  for word in 2..=size {
    lines.push("{word}\ta\t_\tX\t_\t_\t{head_of(word)}\tdep\t_\t_")
  }

  var splitter = Splitter(), validator = Validator()
  for line in lines { _ = splitter.add(line) }
  block = splitter.finish() else panic("there are lines")
  :passed(_, sentence) = validator.judge(block).verdict else panic("the sentence is correct")
  sentence
}

// Returns how many lines are drawn, and fails if drawing holds more than `memory` bytes at once.
fn draw_within(memory: Int, sentence: Sentence) -> Int {
  tasks.isolated(limits: tasks.Limits { memory }, () => {
    var count = 0
    draw("a", sentence, _ => count += 1)
    count
  })
}

test "a range's token isn't held once for each of its words" {
  expect draw_within(1 << 20, one_range("a".repeat(8000), 1000, _ => 1)) == 1002
}

// A drawing can be as large as the square of its sentence, by its indents or by its ranges.
test "drawing any shape of tree takes memory in proportion to the sentence" {
  (token_size, size) = each((1, 1500), (3000, 1500), (30_000, 100))
  branching = each(1, 2, 1500)
  sentence = one_range("a".repeat(token_size), size, word => (word - 2) / branching + 1)
  expect draw_within(20 * token_size + 500 * size + 100_000, sentence) == size + 2
}
