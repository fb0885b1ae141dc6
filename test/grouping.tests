// Examples of reading numbers whose symbols are grouped by spaces and hyphens.

import codebook { CodeBook }
import ./helpers { book_of }

fn directory() -> CodeBook<Int> { book_of(["0", "200", "201", "911"]) }

fn read_out(book: CodeBook<Int>, stream: Str) -> List<Text> {
  book.read(stream).map(entry => "{entry.code}={entry.value}")
}

test "grouping can come before, between, inside and after the codes" {
  stream = each("9112000", "911-200 0", "9-1-1 2 00 0", " -911--200  0- ")
  expect read_out(directory(), stream) == ["911=3", "200=1", "0=0"]
}

test "a stream with nothing but grouping has no entries, even in an empty book" {
  stream = each("", " ", "- -")
  empty = book_of([])
  expect read_out(directory(), stream).is_empty() and read_out(empty, stream).is_empty()
  expect empty.read(" 5") fails :unknown(1)
}

test "an unfinished code is placed after the grouping that comes before it" {
  book = directory()
  expect book.read(each("0 - 20", "0 - 2-0 ")) fails :unfinished(4)
  expect read_out(book, "0 - ") == ["0=0"]
  expect read_out(book, "0 - 2-0 1") == ["0=0", "201=2"]
}

test "an unknown code is placed at its first character" {
  book = directory()
  expect book.read(each("911 2-5", "911 x")) fails :unknown(4)
  expect book.read("911.200") fails :unknown(3)
  expect book.read("9 1.1") fails :unknown(0)
}

test "other spaces and dashes aren't grouping" {
  book = directory()

  // The last two have the same low byte as a space and a hyphen.
  other = each("\t", "\u{2013}", "\n", "\u{a0}", "\u{ad}", "\u{2010}", "\u{2020}", "\u{12d}")
  expect book.read("0{other}911") fails :unknown(1)
  expect book.read("0 9{other}11") fails :unknown(2)
}

test "an offset counts the bytes of the symbols and of the grouping" {
  moves = book_of(["←", "→←"], "←→")
  expect read_out(moves, "← →-←") == ["←=0", "→←=1"]
  expect moves.read("← - →") fails :unfinished(6)
  expect moves.read("←-→ →") fails :unknown(4)
}

test "the other calls take their text exactly as it's given" {
  var book = directory()
  expect book.insert("3-0", 4) fails :unknown_symbol('-')
  expect book.get("9 11") is none and book.remove("9 11") is none
  expect book.recognize(each("9-11", " 911")) is :unknown
  expect book.entries_in("2-").is_empty()
  expect book.reserve("3 ") fails :unknown_symbol(' ')
}

test "a reserved block doesn't make a grouped code unfinished" {
  var book = directory()
  book.reserve("345")
  expect book.read(each("0 3", "0 3-4 ", "0 3-4-5")) fails :unknown(2)
}

test "a renumbered block is read by its new codes alone" {
  var book = book_of(["0", "200", "201"])
  book.renumber("2", "32")
  expect read_out(book, "32-01 0") == ["3201=2", "0=0"]
  expect book.read("0 201") fails :unknown(2)
  expect book.read("0 3-2") fails :unfinished(2)
}

test "a hyphen that's in the alphabet is a symbol, and spaces still group" {
  var morse = book_of([".", "-.", "--"], ".-")
  expect read_out(morse, each(".-.--", " . - . -- ")) == [".=0", "-.=1", "--=2"]
  expect morse.read(". -") fails :unfinished(2)

  // It's still a symbol when no stored code has it, so a removed code isn't taken for another.
  for code in ["-.", "--"] { _ = morse.remove(code) }
  expect morse.read("-.") fails :unknown(0)
}

test "a space that's in the alphabet is a symbol, and hyphens still group" {
  book = book_of([" ", "a b", "ab"], "ab ")
  expect read_out(book, each("a b ab", "-a- b- -a-b-")) == ["a b=1", " =0", "ab=2"]
  expect book.read("ab-a  b") fails :unknown(3)
}

test "nothing groups an alphabet that has both a space and a hyphen" {
  book = book_of(["-", " -", "aa"], "- a")
  expect read_out(book, "- -aa-") == ["-=0", " -=1", "aa=2", "-=0"]
  expect book.read(each("a-a", "a a")) fails :unknown(0)
  expect book.read("aa ") fails :unfinished(2)
}
