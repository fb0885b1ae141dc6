// Tries large books, and prints how long each job took. They have many codes, big blocks that are
// filled, counted, reserved and renumbered, long grouped streams, a very long code and a very wide
// alphabet.

import codebook { CodeBook, ReadError }
import random
import ./support/jobs { check, fill, refuse_to_renumber }

fn timed<E>(title: Str, work: fn() fails E) fails E {
  start = Clock.monotonic()
  work()
  Console.print("{title}: {(Clock.monotonic() - start).ms()} ms")
}

fn read_error(book: CodeBook<Int>, stream: Str) -> ReadError? {
  _ = book.read(stream) catch error { return error }
  none
}

fn try_a_full_book() {
  var book = CodeBook<Int>.new("0123456789"), stream = ""
  timed("suggest and insert a million codes", () => { stream = fill(edit book, 6) })
  check(book.size() == 1_000_000 and book.free_count(9).is_zero(), "a full book")

  timed("read them as a stream", () => {
    entries = book.read(stream)
    check(entries.size == 1_000_000, "every code to be read")
    for at, entry in entries { check(entry.value == at, "the same entries") }
  })

  check(read_error(book, stream + "123") == :unfinished(6_000_000), "a cut code to be placed")
  check(read_error(book, stream + "12#") == :unknown(6_000_000), "a bad code to be placed")

  timed("list them", () => {
    for at, entry in book.entries() { check(entry.value == at, "the entries in order") }
  })

  timed("lengthen them", () => for n in 0..1_000_000 { book.lengthen(n.zero_pad(6), "5") })
  check(book.free_count(7).to_u64() == 9_000_000, "nine free codes beside each")

  timed(
    "remove them",
    () => for n in 0..1_000_000 {
      check(book.remove(n.zero_pad(6) + "5") == n, "each value to have moved")
    },
  )
  check(book.free_count(1).to_u64() == 10, "an empty book")
}

fn try_scattered_codes() {
  var book = CodeBook<Int>.new("0123456789"), rng = random.new(1)
  while book.size() < 200_000 {
    code = rng.below(10_000_000_000).zero_pad(10)
    if not book.has(code) { book.insert(code, 0) }
  }

  check(book.free_count(10).to_u64() == 10_000_000_000 - 200_000, "the other codes to be free")
  check(book.entries().map(entry => entry.code).is_sorted(), "the codes in order")
}

fn hand_out(edit book: CodeBook<Int>, prefix: Str, length: Size) {
  for _ in 0..100_000 {
    code = book.suggest_in(prefix, length) else panic("expected room in the block")
    check(code.starts_with(prefix), "a code of the block")
    book.insert(code, 0)
  }
}

fn try_blocks() {
  var book = CodeBook<Int>.new("0123456789"), rng = random.new(1)
  while book.size() < 1_000_000 {
    code = "2" + rng.below(10_000_000).zero_pad(7)
    if not book.has(code) { book.insert(code, book.size()) }
  }

  timed("hand out 100,000 codes beside a million", () => hand_out(edit book, "3", 6))
  check(book.free_count_in("3", 9).is_zero(), "a full block")
  timed("hand out 100,000 codes among a million", () => hand_out(edit book, "2", 8))
  timed("hand out 100,000 shorter ones there", () => hand_out(edit book, "2", 7))
  check(book.free_count_in("2", 8).to_u64() == 7_900_000, "the block's other codes to be free")
  timed("list that block", () => check(book.entries_in("2").size == 1_200_000, "all its entries"))

  timed("reserve it", () => book.reserve("2"))
  check(book.suggest(8) == "00000000", "other suggestions to keep out")
  timed("hand out 100,000 codes inside it", () => hand_out(edit book, "2", 8))
  timed("renumber it", () => check(book.renumber("2", "22") == 1_300_000, "all of it to move"))
  check(book.free_count_in("22", 9).to_u64() == 7_800_000, "as much room as it had")
  check(book.reserved_prefixes() == ["22"], "its reservation to move too")
}

fn try_counting_a_block() {
  var book = CodeBook<Int>.new("0123456789")
  for is_storing in [true, false, true] {
    for number in 0..100_000 {
      code = "{2_000_000 + number}"
      if is_storing { book.insert(code, 0) } else { _ = book.remove(code) }
      expected = if is_storing { 999_999 - number } else { 900_001 + number }
      check(book.indexed_free_count_in("2", 7).to_u64() == u64(expected), "an exact count")
    }
  }
}

fn try_refused_renumberings() {
  for (from, count) in [("5", 1_000_000), ("25", 500_000)] {
    var book = CodeBook<Int>.new("0123456789")
    book.insert(from, 0)
    for number in 0..count { book.insert("{2_000_000 + number}", 0) }
    timed("refuse 1,000 times to renumber {from} onto {count.with_commas()} codes", () => {
      refuse_to_renumber(edit book, from, "2", 1000, error => {
        error is :stored(code) and code.to_int() is some(number) and 0 <= number - 2_000_000 < count
      })
    })
  }

  var book = CodeBook<Int>.new("0123456789")
  book.insert("5", 0)
  for number in 200_000..300_000 { book.reserve("{number}") }
  timed("refuse 1,000 times to renumber 5 onto 100,000 reserved blocks", () => {
    refuse_to_renumber(edit book, "5", "2", 1000, error => {
      error is :reserved(prefix) and prefix.to_int() is some(number) and 200_000 <= number < 300_000
    })
  })
}

fn try_grouped_streams() {
  var book = CodeBook<Int>.new("0123456789")
  for number, code in ["0", "200", "201", "911"] { book.insert(code, number) }

  timed("read 200,000 grouped codes", () => {
    entries = book.read("9-1-1 ".repeat(200_000))
    check(entries.size == 200_000, "every code to be read")
    check(entries.all(entry => entry.code == "911" and entry.value == 3), "the stored entry")
  })

  hyphens = "-".repeat(1_000_000)
  timed("read a code with a million hyphens", () => {
    check(book.read("9{hyphens}11").map(entry => "{entry.code}") == ["911"], "one entry")
  })

  check(book.read(hyphens).is_empty(), "no entries")
  check(
    read_error(book, "0{hyphens}9{hyphens}") == :unfinished(1_000_001),
    "a cut code to be placed",
  )
}

fn try_a_long_code() {
  var book = CodeBook<Int>.new("01")
  code = "1".repeat(200_000)
  book.insert(code, 7)
  check(book.refusal("1") == :clash(code), "the long code to be named")
  check(book.suggest(code.size) == code[1..] + "0", "its neighbor to be suggested")
  check(book.free_count(code.size).count_ones() == code.size, "all but one code to be free")
  check(book.read(code + code).size == 2, "it to be read")
  check(book.read("1-".repeat(2 * code.size)).size == 2, "it to be read with grouping")
  check(
    read_error(book, code + code[1..]) == :unfinished(code.size),
    "its last symbol to be missed",
  )
  book.reserve(code)
  check(book.suggest_in(code[1..], code.size) == code[1..] + "0", "its block to be searched")
  check(book.renumber("1", "0") == 1 and book.renumber("0", "1") == 1, "it to be renumbered")
  check(book.remove(code) == 7, "it to be removed")
  check(book.refusal("1") == :swallows(code), "its reservation to stay")
}

fn try_a_wide_alphabet() {
  symbols = List.filled_by(20_000, n => Char.of(u32(0x4e00 + n)) else panic("these are all Han"))
  var book = CodeBook<Int>.new(Text.from_chars(symbols))
  check(fill(edit book, 1) == Text.from_chars(symbols), "each symbol to be suggested in turn")

  var backward = CodeBook<Int>.new(Text.from_chars(symbols))
  for rank, symbol in reverse symbols { backward.insert("{symbol}", rank) }
  for rank, entry in backward.entries() { check(entry.value == rank, "the symbols in order") }
}

fn main() {
  try_a_full_book()
  try_blocks()
  timed("count a block after each of 300,000 changes", try_counting_a_block)
  try_refused_renumberings()
  try_grouped_streams()
  timed("200,000 scattered codes", try_scattered_codes)
  timed("a code of 200,000 symbols", try_a_long_code)
  timed("an alphabet of 20,000 symbols", try_a_wide_alphabet)
}
