// Examples of looking into, reserving and renumbering blocks.

import codebook { CodeBook }

// A book of digits, in which each code's value is its position in the list.
fn book_of(codes: [Str]) -> CodeBook<Int> {
  var book = CodeBook<Int>.new("0123456789")
  for value, code in codes { book.insert(code, value) }
  book
}

fn codes_in(book: CodeBook<Int>, prefix: Str) -> List<Text> {
  book.entries_in(prefix).map(entry => "{entry.code}")
}

fn hotel() -> CodeBook<Int> { book_of(["0", "200", "201", "210", "911"]) }

test "a block lists the entries that begin with its prefix" {
  book = hotel()
  expect codes_in(book, "2") == ["200", "201", "210"]
  expect codes_in(book, "20") == ["200", "201"] and codes_in(book, "200") == ["200"]
  expect book.entries_in("2").map(entry => entry.value) == [1, 2, 3]
  expect codes_in(book, each("05", "2x", "3000")).is_empty()
}

test "a block's entries come in the alphabet's order" {
  var book = CodeBook<Int>.new("sad")
  for value, code in ["ad", "aaa", "s", "as", "aas"] { book.insert(code, value) }
  expect codes_in(book, "a") == ["as", "aas", "aaa", "ad"]
}

test "a block's count is of its own free codes" {
  book = hotel()
  expect [1, 2, 3].map(length => "{book.free_count_in("2", length)}") == ["0", "8", "97"]
  expect [0, 1, 2, 3].map(length => "{book.free_count_in("3", length)}") == ["0", "1", "10", "100"]
  expect book.free_count_in(each("05", "2x", "3000"), 3).is_zero()
}

test "a block's count is exact beyond 128 bits, and a full block's needs no power" {
  book = hotel()
  expect book.free_count_in("2", 60).decimal() == "97" + "0".repeat(57)
  expect book.free_count_in("3", 60).decimal() == "1" + "0".repeat(59)
  expect book.free_count_in(each("0", "05", "2x"), 1 << 56).is_zero()
}

test "a suggestion stays in its block" {
  var book = hotel()
  expect book.suggest_in("21", 3) == "211" and book.suggest_in("3", 3) == "300"
  expect book.suggest_in(each("05", "2x", "3000"), 3) is none
}

test "a suggestion spares the block's short codes" {
  var book = book_of(["250", "911"])
  expect book.suggest_in("2", 3) == "251" and book.suggest_in("2", 2) == "20"
  expect book.suggest_in("3", 1) == "3"
}
