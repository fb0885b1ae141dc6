// Examples of storing, counting, suggesting and reading codes in a whole book.

import codebook { AlphabetError, CodeBook, LengthenError, ReadError, Refusal }
import ./helpers { book_of, contents }

fn dialing_plan() -> CodeBook<Text> {
  var plan = CodeBook<Text>.new("0123456789")
  plan.insert("0", "operator")
  plan.insert("911", "emergency")
  plan.insert("42", "kitchen")
  plan
}

test "an alphabet is judged by its code points" {
  expect CodeBook<Int>.new("") fails :empty
  expect CodeBook<Int>.new("a\u{301}e\u{301}") fails :repeated('\u{301}')
  expect CodeBook<Int>.new("e\u{301}éE \u{0}\u{10ffff}").symbols().size == 7
}

test "a combining accent is a symbol of its own" {
  var book = book_of(["e"], "e\u{301}")
  expect book.refusal("e\u{301}") == :clash("e")
  expect book.refusal("\u{e9}") == :unknown_symbol('\u{e9}')
  book.lengthen("e", "\u{301}")
  expect book.free_count(2).to_u64() == 3
}

test "a value is found only under its whole code" {
  plan = dialing_plan()
  expect plan.size() == 3 and plan.has("911") and plan.get("911") == "emergency"
  other = each("", "9", "91", "9110", "x")
  expect not plan.has(other) and plan.get(other) is none
}

test "a value can be changed in place" {
  var plan = dialing_plan()
  if edit plan.get("42") is some(name) { name = "bar" }
  expect plan.get("42") == "bar"
}

test "a code that equals, begins or extends a stored one is refused, and names it" {
  var plan = dialing_plan()
  expect plan.insert(each("911", "9", "91", "9110", "911911"), "pizza") fails :clash("911")
  expect plan.size() == 3 and plan.get("911") == "emergency"
  expect plan.insert("912", "pizza") succeeds
}

unique type Voucher { worth: Int }

test "asking first keeps a value that can't be copied for another code" {
  var book = CodeBook<Voucher>.new("0123456789")
  book.insert("0", Voucher { worth: 5 })
  voucher = Voucher { worth: 20 }
  refusal = book.refusal("01")
  expect refusal == :clash("0")
  book.insert(if refusal is none { "01" } else { "1" }, voucher)
  expect book.remove("1") is some(returned) and returned.worth == 20
}

test "a code has at least one symbol, and only those of the alphabet" {
  var book = CodeBook<Int>.new("←→")
  expect book.symbols() == ['←', '→']
  expect book.insert("", 1) fails :empty
  expect book.insert("←↑", 1) fails :unknown_symbol('↑')
  expect book.size() == 0
}

test "the first unknown symbol is reported before a clash" {
  var plan = dialing_plan()
  code = each("0#", "911#*")
  expect plan.refusal(code) == :unknown_symbol('#')
  expect plan.insert(code, "pizza") fails :unknown_symbol('#')
}

test "a refusal is explained in words" {
  expect "{AlphabetError.empty}" == "an alphabet needs at least one symbol"
  expect "{AlphabetError.repeated('a')}" == "the alphabet has 'a' more than once"
  expect "{Refusal.empty}" == "a code needs at least one symbol"
  expect "{Refusal.unknown_symbol('#')}" == "'#' isn't in the alphabet"
  expect "{Refusal.clash("911")}" == `it clashes with the stored code "911"`
  expect "{Refusal.swallows("21")}" == `it would swallow the reserved block "21"`
}

test "removing a code frees the beginnings that no other code has" {
  var plan = dialing_plan()
  plan.insert("92", "taxi")
  expect plan.remove("911") == "emergency" and plan.remove("911") is none
  expect plan.refusal("91") is none and plan.refusal("9") == :clash("92")
}

test "only a whole code can be removed" {
  var plan = dialing_plan()
  expect plan.remove(each("", "91", "9110")) is none
  expect plan.size() == 3 and plan.refusal("911") == :clash("911")
}

test "entries are listed in the alphabet's order" {
  expect contents(book_of(["d", "aa", "s", "as"], "sad")) == "s=2 as=3 aa=1 d=0"
}

test "entries are in order however late their codes differ" {
  var book = CodeBook<Int>.new("sad")
  stem = "a".repeat(each(1, 2, 3, 8, 300))
  for number, ending in ["d", "aa", "s", "as"] { book.insert(stem + ending, number) }
  expect book.entries().map(entry => entry.value) == [2, 3, 1, 0]
}

test "a code is recognized the moment that its last symbol arrives" {
  plan = dialing_plan()
  expect plan.recognize(each("", "9", "91")) is :unfinished
  expect plan.recognize(each("911", "9110", "911#")) is :found(entry)
    and entry.code == "911"
    and entry.value == "emergency"
  expect plan.recognize(each("8", "92", "91#")) is :unknown
}

test "an unbroken stream is read into its entries" {
  plan = dialing_plan()
  expect plan.read("42091142").map(entry => entry.code) == ["42", "0", "911", "42"]
  expect plan.read("").is_empty()
}

test "a stream that can't be read says where its bad code starts, in bytes" {
  var moves = CodeBook<Int>.new("←→")
  moves.insert("←", 1)
  moves.insert("→→", 2)
  expect moves.read("←←→") fails :unfinished(6)
  expect moves.read("←→←←") fails :unknown(3)
  expect moves.read("→→.←") fails :unknown(6)
  expect moves.read("→→ ←").map(entry => entry.value) == [2, 1]
  expect "{ReadError.unknown(3)}" == "no stored code starts at byte 3"
  expect "{ReadError.unfinished(6)}"
    == "the stream ends partway through the code that starts at byte 6"
}

test "a bad code is placed exactly, however many codes come before it" {
  plan = dialing_plan()
  good = "420911".repeat(each(0, 1, 2, 100))
  expect plan.read(good + each("4", "9", "91")) fails :unfinished(at) and at == good.size
  expect plan.read(good + each("8", "92", "91#", "9142", "#42")) fails :unknown(at)
    and at == good.size
}

test "an empty book reads only an empty stream" {
  book = CodeBook<Int>.new("01")
  expect book.read("").is_empty()
  expect book.read("0") fails :unknown(0)
  expect book.recognize("") is :unknown
}

test "the free count leaves out codes that begin or extend a stored one" {
  plan = dialing_plan()
  expect [0, 1, 2, 3, 4].map(length => "{plan.free_count(length)}")
    == ["0", "7", "88", "889", "8890"]
}

test "the free count is exact beyond 128 bits" {
  var book = CodeBook<Int>.new("0123456789")
  expect book.free_count(60).decimal() == "1" + "0".repeat(60)
  book.insert("7".repeat(50), 1)
  expect book.free_count(45).decimal() == "9".repeat(45)
  expect book.free_count(60).decimal() == "9".repeat(50) + "0".repeat(10)
}

test "a full book has no free codes, however long" {
  var book = CodeBook<Int>.new("01")
  for code in ["0", "10", "11"] { book.insert(code, 0) }
  expect book.free_count(each(1, 2, 3, 1 << 56)).is_zero()
}

test "an alphabet of one symbol has room for one code" {
  var book = CodeBook<Int>.new("a")
  expect book.free_count(each(1, 5, 1 << 56)).to_u64() == 1
  book.insert("aaa", 0)
  expect book.free_count(each(1, 3, 5)).is_zero()
}

test "a suggestion goes beside the stored codes, and spares the short ones" {
  var book = CodeBook<Int>.new("01")
  book.insert("110", 0)
  expect book.suggest(1) == "0" and book.suggest(2) == "10" and book.suggest(3) == "111"
  expect book.suggest(5) == "11100"
}

test "suggestions fill a new book in the alphabet's order, until it's full" {
  var book = CodeBook<Int>.new("jfk")
  for expected in ["jj", "jf", "jk", "fj", "ff", "fk", "kj", "kf", "kk"] {
    expect book.suggest(2) == expected
    book.insert(expected, 0)
  }

  expect book.suggest(each(1, 2, 3, 1 << 56)) is none
}

test "the empty code is never suggested" { expect CodeBook<Int>.new("01").suggest(0) is none }

test "a lengthened code keeps its value, and makes room for a family" {
  var plan = dialing_plan()
  expect plan.lengthen("0", "0") == "00"
  expect plan.size() == 3 and plan.get("00") == "operator" and not plan.has("0")
  expect plan.free_count(2).to_u64() == 88 + 9

  // "40" would leave as much room, but the new family comes first.
  for digit in 1..=9 {
    expect plan.suggest(2) == "0{digit}"
    plan.insert("0{digit}", "desk {digit}")
  }
}

test "a code can be lengthened by several symbols, even in a full book" {
  var book = book_of(["0", "1"], "01")
  book.lengthen("1", "01")
  expect book.get("101") == 1 and book.suggest(2) == "11" and book.suggest(3) == "100"
}

test "a code that can't be lengthened stays as it was" {
  var plan = dialing_plan()
  expect plan.lengthen(each("", "4", "420", "7"), "0") fails :not_stored
  expect plan.lengthen("42", "") fails :empty_suffix
  expect plan.lengthen("42", "1#") fails :unknown_symbol('#')
  expect plan.get("42") == "kitchen" and plan.refusal("420") == :clash("42")

  expect "{LengthenError.not_stored}" == "only a stored code can be lengthened"
  expect "{LengthenError.empty_suffix}" == "a code has to be lengthened by at least one symbol"
  expect "{LengthenError.unknown_symbol('#')}" == "'#' isn't in the alphabet"
}

test "a bad suffix is reported before a missing code, by its first unknown symbol" {
  var plan = dialing_plan()
  code = each("42", "7", "*")
  expect plan.lengthen(code, "") fails :empty_suffix
  expect plan.lengthen(code, each("#", "#1", "12345#", "1#*")) fails :unknown_symbol('#')
  expect plan.entries().map(entry => entry.code) == ["0", "42", "911"]
}
