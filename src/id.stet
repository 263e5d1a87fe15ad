// The first column of a line, which says what kind of line it is.

pub type Id =
  | word(number: Size)
  | range(first: Size, last: Size)   // one written token for several words, as in 3-4
  | empty(after: Size, index: Size)  // a word that's understood but unwritten, as in 5.1

pub Id is Shown {
  fn text(self) -> Text {
    match self {
      :word(number) => "{number}"
      :range(first, last) => "{first}-{last}"
      :empty(after, index) => "{after}.{index}"
    }
  }
}

// An ID has just one spelling: its numbers in plain digits. Only an empty node can start with 0.
pub spec fn spells(text: [u8], id: Id) -> Bool {
  match id {
    :word(number) => number > 0 and text == decimal(number)
    :range(first, last) => first > 0 and last > 0 and text == decimal(first) + ['-'] + decimal(last)
    :empty(after, index) => index > 0 and text == decimal(after) + ['.'] + decimal(index)
  }
}

// Reads plain digits, with no sign or leading zero.
pub fn parse_number(text: Str) -> Size? {
  claim if result is some(number) { text.bytes == decimal(number) } by { one_decimal(text.bytes) }
  claim every number: Size {
    if text.bytes == decimal(number) { result == number }
  }

  if text.size > 1 and text.starts_with("0") { return none }

  Size.of(try text.parse_digits(10))
}

fn parse_positive(text: Str) -> Size? {
  number = try parse_number(text)
  if number == 0 { none } else { number }
}

pub fn parse_id(text: Str) -> Id? {
  claim if result is some(id) { spells(text.bytes, id) }
  claim every id: Id {
    if spells(text.bytes, id) { result == id }
  }

  if text.cut('-') is (first, some(last)) {
    return :range(try parse_positive(first), try parse_positive(last))
  }

  if text.cut('.') is (after, some(index)) {
    return :empty(try parse_number(after), try parse_positive(index))
  }

  :word(try parse_positive(text))
}

expect parse_id("12") == :word(12)
expect parse_id("3-4") == :range(3, 4)
expect parse_id("0.1") == :empty(0, 1)
expect parse_id("5.10") == :empty(5, 10)

test "malformed IDs are refused" {
  expect parse_id(each("", "_", "0", "01", "+1", "-1", "1-", "0-1", "1-2-3", "1-2.1")) is none
  expect parse_id(each("1.", ".1", "1.0", "1.01", "1.1.1", "١", "99999999999999999999")) is none
}
