import ./id { parse_id }

// Takes nodes such as "1:Hi+", where + stands for SpaceAfter=No. They're on lines 2 and up.
fn check(nodes: Str, text: Str) -> Text {
  var parsed = List<Node>()
  for node in nodes.split_text(", ") {
    (id, some(form)) = node.cut(':') else panic("no form")
    parsed.push(Node {
      line: parsed.size + 2,
      id: parse_id(id) else panic("not an ID"),
      form: form.trim_suffix("+"),
      has_space_after: not form.ends_with("+"),
    })
  }

  mistake = spelling_mistake(parsed, Comment { line: 1, key: "text", value: text }) else return "ok"
  "{mistake.line}: {mistake.message}"
}

expect check("1:Go, 2:home+, 3:!", "Go home!") == "ok"
expect check("1:10 000, 2:_", "10 000 _") == "ok"
expect check("1:你+, 2:好+", "你好") == "ok"

test "a range stands in for its words, and decides their spacing" {
  expect check("1-2:del, 1:de, 2:el, 3:mar", "del mar") == "ok"
  expect check("1-2:del, 1:de+, 2:el+, 3:mar", "del mar") == "ok"
  expect check("1-2:dámelo+, 1:da, 2:melo, 3-4:al, 3:a, 4:el", "dámeloal") == "ok"
  expect check("1-2:del, 1:de, 2:el", "de el")
    == `2: token "del" doesn't match the text, which continues "de el"`
}

test "an empty node supplies neither letters nor spacing" {
  expect check("0.1:I, 1:Bill, 1.1:likes+, 2:tea, 2.1:too", "Bill tea") == "ok"
  expect check("1:Bill+, 1.1:likes, 2:tea", "Billtea") == "ok"
  expect check("1:Bill, 1.1:likes, 2:tea", "Bill likes tea")
    == `4: token "tea" doesn't match the text, which continues "likes tea"`
}

test "a difference in spacing is blamed on the token before it" {
  expect check("1:Hi, 2:!", "Hi!")
    == `2: token "Hi" lacks SpaceAfter=No, but the text continues "!" with no space`
  expect check("1:Hi+, 2:!", "Hi !") == `2: token "Hi" has SpaceAfter=No, but the text has a space`
}

test "exactly means exactly" {
  expect check("1:a, 2:b", "A b") == `2: token "a" doesn't match the text, which continues "A b"`
  expect check("1:a, 2:b", " a b") == `2: token "a" doesn't match the text, which continues " a b"`
  expect check("1:a, 2:b", "a  b") == `3: token "b" doesn't match the text, which continues " b"`
  expect check("1:a, 2:b", "a b ") == `1: after the last token, the text continues " "`
  expect check("1:a, 2:b", "a") == `3: token "b" doesn't match the text, which has ended`
  expect check("1:a, 2:b", "a\u{a0}b")
    == `2: token "a" lacks SpaceAfter=No, but the text continues "<U+00A0>b" with no space`
}

test "a long text is cut short in a message" {
  expect check("1:a", "a" + "é".repeat(16))
    == "1: after the last token, the text continues \"{"é".repeat(15)}\"..."
}
