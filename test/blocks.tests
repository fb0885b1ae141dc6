// Examples of looking into, reserving and renumbering blocks.

import codebook { CodeBook, RenumberError, ReserveError }
import ./helpers { book_of, contents }

fn codes_in(book: CodeBook<Int>, prefix: Str) -> List<Text> {
  book.entries_in(prefix).map(entry => "{entry.code}")
}

fn hotel() -> CodeBook<Int> { book_of(["0", "200", "201", "210", "911"]) }

test "a block lists the entries that begin with its prefix" {
  book = hotel()
  expect codes_in(book, "2") == ["200", "201", "210"]
  expect codes_in(book, "20") == ["200", "201"] and codes_in(book, "200") == ["200"]
  expect book.entries_in("2").map(entry => entry.value) == [1, 2, 3]
  expect codes_in(book, each("05", "2x", "3000")).is_empty()
}

test "a block's entries come in the alphabet's order" {
  book = book_of(["ad", "aaa", "s", "as", "aas"], "sad")
  expect codes_in(book, "a") == ["as", "aas", "aaa", "ad"]
}

test "a block's count is of its own free codes" {
  book = hotel()
  expect [1, 2, 3].map(length => "{book.free_count_in("2", length)}") == ["0", "8", "97"]
  expect [0, 1, 2, 3].map(length => "{book.free_count_in("3", length)}") == ["0", "1", "10", "100"]
  expect book.free_count_in(each("05", "2x", "3000"), 3).is_zero()
}

test "a block's count is exact beyond 128 bits, and a full block's needs no power" {
  book = hotel()
  expect book.free_count_in("2", 60).decimal() == "97" + "0".repeat(57)
  expect book.free_count_in("3", 60).decimal() == "1" + "0".repeat(59)
  expect book.free_count_in(each("0", "05", "2x"), 1 << 56).is_zero()
}

test "a block that's deep inside a long code is counted" {
  book = book_of(["1".repeat(2000)])
  expect book.free_count_in("1".repeat(1997), 2000).to_u64() == 999
  expect book.free_count_in("1".repeat(1999), 2000).to_u64() == 9
}

// Counts block 2 at lengths 1 to 4, in a book that it can't edit.
fn counts_of(book: CodeBook<Int>) -> Text {
  [1, 2, 3, 4].map(length => book.free_count_in("2", length).decimal()).join(" ")
}

fn expect_counts(edit book: CodeBook<Int>, expected: Str) {
  expect counts_of(book) == expected
  indexed = [1, 2, 3, 4].map(length => book.indexed_free_count_in("2", length).decimal())
  expect indexed.join(" ") == expected
}

test "both ways to count a block follow its changes" {
  var book = book_of(["200", "201", "210"])
  expect_counts(edit book, "0 8 97 970")
  book.reserve("255")
  expect_counts(edit book, "0 7 97 970")
  book.lengthen("210", "0")
  expect_counts(edit book, "0 7 97 979")
  book.renumber("20", "30")
  expect_counts(edit book, "0 8 99 999")
}

test "an indexed count is exact for any prefix, and follows later changes" {
  var book = book_of(["0", "200"])
  counts = ["", "2", "05", "2x"].map(prefix => book.indexed_free_count_in(prefix, 3).decimal())
  expect counts == ["899", "99", "0", "0"]
  _ = book.remove("200")
  expect book.indexed_free_count_in("2", 3).to_u64() == 100
  book.insert("25", 2)
  expect book.indexed_free_count_in("2", 3).to_u64() == 90
}

test "a copy of a book has its own entries, reservations and indexes" {
  var original = book_of(["200"])
  expect original.indexed_free_count_in("2", 3).to_u64() == 99
  var other = copy original
  other.insert("201", 1)
  other.reserve("3")
  expect other.indexed_free_count_in("2", 3).to_u64() == 98
  expect original.indexed_free_count_in("2", 3).to_u64() == 99
  expect not original.has("201") and original.reserved_prefixes().is_empty()
}

test "a suggestion stays in its block" {
  var book = hotel()
  expect book.suggest_in("21", 3) == "211" and book.suggest_in("3", 3) == "300"
  expect book.suggest_in(each("05", "2x", "3000"), 3) is none
}

test "a suggestion spares the block's short codes" {
  var book = book_of(["250", "911"])
  expect book.suggest_in("2", 3) == "251" and book.suggest_in("2", 2) == "20"
  expect book.suggest_in("3", 1) == "3"
}

test "a code can't swallow a reserved block, whose own codes stay free" {
  var book = book_of([])
  book.reserve("21")
  expect book.insert("2", 0) fails :swallows("21")
  expect book.size() == 0 and book.recognize(each("", "2", "21")) is :unknown
  expect book.free_count(1).to_u64() == 9 and book.free_count(2).to_u64() == 100
  expect book.insert("21", 0) succeeds
}

test "releasing says whether that exact prefix was reserved" {
  var book = book_of([])
  book.reserve("21")
  expect not book.release(each("", "2", "210", "x"))
  expect book.release("21") and not book.release("21")
  expect book.size() == 0 and book.insert("2", 0) succeeds
}

test "a block that can't be reserved names what's in the way" {
  var book = book_of(["0", "200"])
  book.reserve("20")
  expect book.reserve("05") fails :swallowed_by("0")
  expect book.reserve("2005") fails :swallowed_by("200")
  expect book.reserve(each("2", "20", "205")) fails :overlaps("20")
  expect book.reserve("") fails :empty
  expect book.reserve("3x") fails :unknown_symbol('x')
  expect book.reserve("0") succeeds and book.reserved_prefixes() == ["0", "20"]
  expect book.insert("2", 0) fails :clash("200")
  expect book.insert("205", 0) succeeds
}

test "a clash is reported first, even if the reservation is older" {
  var book = book_of([])
  book.reserve("2000")
  book.insert("2999", 0)
  expect book.refusal("2") == :clash("2999") and book.refusal("20") == :swallows("2000")
  expect book.read("2") fails :unfinished(0)
  expect book.read("20") fails :unknown(0)
}

test "a refused reservation is explained in words" {
  expect "{ReserveError.empty}" == "a reserved prefix needs at least one symbol"
  expect "{ReserveError.unknown_symbol('x')}" == "'x' isn't in the alphabet"
  expect "{ReserveError.swallowed_by("0")}" == `the stored code "0" swallows it`
  expect "{ReserveError.overlaps("20")}" == `it overlaps the reserved block "20"`
}

test "a reserved block's codes are suggested only inside it" {
  var book = book_of([])
  book.reserve("21")
  for expected in ["20", "22", "23", "24", "25", "26", "27", "28", "29"] {
    expect book.suggest(2) == expected
    book.insert(expected, 0)
  }

  expect book.free_count_in("2", 2).to_u64() == 1 and book.suggest_in("2", 2) is none
  expect book.suggest_in("21", 2) == "21" and book.suggest_in("215", 4) == "2150"
}

test "there's no suggestion while all the free codes are reserved" {
  var book = CodeBook<Int>.new("01")
  book.insert("1", 0)
  book.reserve("0")
  expect book.free_count(2).to_u64() == 2 and book.suggest(2) is none
  expect not book.release("00")
  expect book.release("0") and book.suggest(2) == "00"
}

test "reserved prefixes are listed in the alphabet's order, and leave the rest to be suggested" {
  var book = book_of([], "sad")
  for prefix in ["d", "aa", "s", "as"] { book.reserve(prefix) }
  expect book.reserved_prefixes() == ["s", "as", "aa", "d"]
  expect book.free_count(1).to_u64() == 2 and book.suggest(1) is none
  expect book.suggest(2) == "ad"
}

test "a code that equals a reserved prefix is lengthened into that block" {
  var book = book_of(["21"])
  book.reserve("21")
  book.lengthen("21", "0")
  expect contents(book) == "210=0 [21]"
  expect book.free_count_in("21", 3).to_u64() == 9 and book.suggest_in("21", 3) == "211"
  expect book.suggest(3) == "200"
}

test "reserving a block closes the room beside its entries, and releasing opens it again" {
  var book = book_of(["2150"])
  expect book.suggest_in(each("", "2", "21", "215"), 4) == "2151"
  book.reserve("21")
  expect book.suggest(4) == "2000" and book.suggest_in("2", 4) == "2000"
  expect book.suggest_in("21", 4) == "2151" and book.suggest_in("215", 4) == "2151"
  book.release("21")
  expect book.suggest(4) == "2151" and book.suggest_in("2", 4) == "2151"
}

test "a block can be renumbered into itself, and back out" {
  var book = book_of(["0", "20", "21", "22"])
  book.reserve("2")
  original = "0=0 20=1 21=2 22=3 [2]"
  expect book.renumber("2", "22") == 3 and contents(book) == "0=0 220=1 221=2 222=3 [22]"
  expect book.renumber("22", "2") == 3 and contents(book) == original
  expect book.renumber("", "8") == 4 and contents(book) == "80=0 820=1 821=2 822=3 [82]"
  expect book.renumber("8", "") == 4 and contents(book) == original
  expect book.renumber("2", "2") == 3 and contents(book) == original
}

test "a block with no entries takes its reserved prefixes along" {
  var book = book_of([])
  for prefix in ["21", "235"] { book.reserve(prefix) }
  expect book.renumber("2", "47") == 0 and book.reserved_prefixes() == ["471", "4735"]
  expect book.refusal("2") is none and book.refusal("473") == :swallows("4735")
}

test "a block can join other entries, unless one is in the way" {
  var book = book_of(["200", "215", "31", "400"])
  expect book.renumber("2", "3") fails :stored("31")
  expect book.renumber("2", "4") fails :stored("400")
  expect book.renumber("31", "") fails :empty
  expect book.renumber("7", "3") == 0 and contents(book) == "200=0 215=1 31=2 400=3"
  expect book.renumber("21", "41") == 1 and contents(book) == "200=0 31=2 400=3 415=1"
}

test "renumbering can't swallow a block or overlap one, but can move entries into one" {
  var book = book_of(["30"])
  for prefix in ["2", "55"] { book.reserve(prefix) }
  expect book.renumber(each("30", "2"), "5") fails :reserved("55")
  expect book.renumber("2", "301") fails :stored("30")
  expect book.renumber("55", "") fails :empty
  expect book.renumber("3", "2") == 1 and contents(book) == "20=0 [2] [55]"
}

test "a refused renumbering gives the earliest of its reasons" {
  var book = book_of(["20", "21", "315"])
  book.reserve("305")
  expect book.renumber("7x", "y") fails :unknown_symbol('x')
  expect book.renumber(each("7", "2"), "3y") fails :unknown_symbol('y')
  expect book.renumber("x", "x") fails :unknown_symbol('x')
  expect book.renumber("2", "3") fails :stored("315")
}

test "a clash is reported before a code that would swallow a moving block" {
  var book = book_of(["20", "31", "305"])
  book.reserve("215")
  expect book.renumber("2", "3") fails :stored("305")
  _ = book.remove("305")
  expect book.renumber("2", "3") fails :stored("31")
  _ = book.remove("31")
  expect book.renumber("2", "3") == 1 and contents(book) == "30=0 [315]"
}

test "a swallowed block is reported before an overlap" {
  var book = book_of(["20"])
  for prefix in ["21", "305", "315"] { book.reserve(prefix) }
  expect book.renumber("2", "3") fails :reserved("305")
  book.release("305")
  expect book.renumber("2", "3") fails :reserved("315")
  book.release("315")
  expect book.renumber("2", "3") == 1 and contents(book) == "30=0 [31]"
}

test "a block that moves outward is refused only for what stays" {
  var book = book_of(["255"])
  book.reserve("255")
  expect book.renumber("255", "2") == 1 and book.renumber("2", "255") == 1

  // These branch off just beside the block, or further up.
  other = each("254", "2549", "24", "2499")
  book.reserve(other)
  expect book.renumber("255", "2") fails :reserved(named) and named == other
  code = each("256", "2569", "26", "2699")
  book.insert(code, 1)
  expect book.renumber("255", "2") fails :stored(named) and named == code
}

test "a code can't move outward over the reserved block that it's in" {
  var book = book_of(["255"])
  book.reserve("25")
  expect book.renumber("255", "2") fails :reserved("25")
  expect book.renumber("255", "25") == 1 and contents(book) == "25=0 [25]"
}

test "a refused renumbering is explained in words" {
  expect "{RenumberError.unknown_symbol('x')}" == "'x' isn't in the alphabet"
  expect "{RenumberError.empty}" == "a code or a reserved prefix would become empty"
  expect "{RenumberError.stored("31")}" == `the stored code "31" is in the way`
  expect "{RenumberError.reserved("55")}" == `the reserved block "55" is in the way`
}
