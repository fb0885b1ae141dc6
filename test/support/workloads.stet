// Jobs of a given size, whose work test/costs.sh counts.

import codebook { CodeBook, RenumberError }
import random
import ./jobs { fill, refuse_to_renumber }

// A book with no codes, and an alphabet of this many symbols.
fn wide_book(size: Size) -> CodeBook<Int> {
  symbols = List.filled_by(size, n => Char.of(u32(0x1_0000 + n)) else panic("too many symbols"))
  CodeBook<Int>.new(Text.from_chars(symbols))
}

pub fn fill_a_wide_book(size: Size) {
  var book = wide_book(size)
  fill(edit book, 1)
}

// Frees a code in a full book, wherever it is in the alphabet, and hands it out again.
pub fn turn_over_a_wide_book(size: Size) {
  var book = wide_book(size), rng = random.new(1)
  var codes = book.symbols().map(symbol => "{symbol}")
  rng.shuffle(edit codes)
  for code in codes { book.insert(code, 0) }
  for code in codes {
    _ = book.remove(code)
    fill(edit book, 1)
  }
}

// Makes every call that takes or returns one code, at random, under a stem whose family fills up
// and empties again.
pub fn mix_calls_in_a_wide_book(size: Size) {
  var book = wide_book(size), rng = random.new(1)
  stem = "{book.symbols()[0]}"
  family = book.symbols().map(symbol => "{stem}{symbol}")
  book.insert(stem, 0)
  book.lengthen(stem, stem)
  for removals_in_ten in [1, 9, 1] {
    for _ in 0..size {
      code = family[rng.below(size)]
      _ = (book.refusal(stem), book.recognize(code), book.get(code), book.free_count(2))
      if rng.below(10) < removals_in_ten {
        _ = book.remove(code)
      } else if rng.below(4) == 0 {
        book.insert(code, 0) catch :clash(_) {}
      } else if book.suggest(2) is some(suggested) {
        book.insert(suggested, 0)
        _ = book.read(suggested)
        if rng.below(4) == 0 { _ = book.remove(book.lengthen(suggested, stem)) }
      }
    }
  }
}

// Asks a full book of two short codes for room, after a long code has come and gone.
pub fn ask_after_a_long_code_is_gone(size: Size) {
  var book = CodeBook<Int>.new("01")
  book.insert("1".repeat(size), 0)
  _ = book.remove("1".repeat(size))
  fill(edit book, 1)
  for _ in 0..size { _ = (book.suggest(size), book.free_count(size)) }
}

// With one symbol, no node on the way to the code has an opening.
pub fn store_a_long_code_of_one_symbol(size: Size) {
  var book = CodeBook<Int>.new("a")
  fill(edit book, size)
  _ = book.remove("a".repeat(size))
}

pub fn count_beside_a_long_code(size: Size) {
  var book = CodeBook<Int>.new("0123456789")
  book.insert("1".repeat(size), 0)
  _ = book.free_count(size)
}

// An index that stayed behind for each of these blocks would take quadratic memory.
pub fn count_at_each_prefix(size: Size) {
  var book = CodeBook<Int>.new("0123456789")
  code = "1".repeat(size)
  book.insert(code, 0)
  for length in 0..=size { _ = book.free_count_in(code[..length], size) }
}

// Makes every call on random long codes that part ways at different depths.
pub fn mix_calls_on_long_codes(size: Size) {
  var book = wide_book(10), rng = random.new(1)
  symbols = List.filled_by(size, _ => book.symbols()[rng.below(10)])
  code = Text.from_chars(symbols)
  book.insert(code, 0)
  for length in [size / 3, size / 2, size, 2 * size] {
    suggested = book.suggest(length) else panic("there's room at every depth")
    book.insert(suggested, 0)
    longer = book.lengthen(suggested, code)
    _ = (book.refusal(suggested), book.recognize(suggested), book.read(longer + code))
    _ = (book.entries(), book.free_count(length))
    prefix = code.first_chars(length / 2)
    _ = (book.suggest_in(prefix, length), book.free_count_in(prefix, length))
    _ = book.entries_in(prefix)
    book.reserve(suggested)
    book.renumber(prefix, prefix + code)
    book.renumber(prefix + code, prefix)
    book.release(suggested)
    _ = book.remove(longer)
  }
}

// Takes turns to hand out codes in two blocks, which already hold many longer ones.
pub fn hand_out_codes_in_busy_blocks(size: Size) {
  var book = CodeBook<Int>.new("0123456789"), rng = random.new(1)
  for _ in 0..size {
    book.insert("{2 + rng.below(3)}{rng.below(100_000_000).zero_pad(8)}", 0) catch :clash(_) {}
  }

  for turn in 0..size {
    prefix = "{2 + turn % 2}"
    book.insert(book.suggest_in(prefix, 6) else panic("the block has room"), 0)
    _ = book.free_count_in(prefix, 6)
  }
}

// Stores codes by hand, removes them and stores them again, and counts their block after each.
pub fn count_a_block_as_it_fills(size: Size) {
  var book = CodeBook<Int>.new("0123456789")
  for is_storing in [true, false, true] {
    for number in 0..size {
      code = "2{number.zero_pad(6)}"
      if is_storing { book.insert(code, 0) } else { _ = book.remove(code) }
      _ = book.indexed_free_count_in("2", 7)
    }
  }
}

// Makes every kind of change at random, in blocks that are never asked for a suggestion. After each
// one, it counts a block that the change was in and one that it may not have been, at any length.
pub fn count_blocks_after_any_change(size: Size) {
  var book = CodeBook<Int>.new("0123456789"), rng = random.new(1)
  blocks = ["2", "31", "32"]
  for _ in 0..size {
    block = blocks[rng.below(blocks.size)]
    code = block + rng.below(1_000_000).zero_pad(6)
    if book.refusal(code) is not none { continue }

    book.insert(code, 0)
    match rng.below(6) {
      0 => _ = book.remove(code)
      1 => book.lengthen(code, "5")
      2 => book.renumber(code, code + "55")
      3 => {
        book.reserve(code) catch :overlaps(_) {}
        if rng.below(2) == 0 { book.release(code) } else { _ = book.remove(code) }
      }
      else => {}
    }

    for prefix in [block.first_chars(rng.below(3)), blocks[rng.below(blocks.size)]] {
      _ = book.indexed_free_count_in(prefix, rng.below(12))
    }
  }
}

pub fn fill_a_wide_block(size: Size) {
  var book = wide_book(size)
  prefix = "{book.symbols()[1]}"
  while book.suggest_in(prefix, 2) is some(code) { book.insert(code, 0) }
}

// Reserves every other block of a wide book, and then asks for what's left beside and inside them.
pub fn work_among_many_reserved_blocks(size: Size) {
  var book = wide_book(size)
  stem = "{book.symbols()[0]}"
  prefixes = book.symbols().map(symbol => "{stem}{symbol}{symbol}")
  for at in 0..size by 2 { book.reserve(prefixes[at]) }
  for _ in 0..size {
    _ = (book.refusal(stem), book.recognize(stem), book.free_count(3))
  }

  while book.suggest_in(stem, 2) is some(code) { book.insert(code, 0) }
  for at in 0..size by 2 {
    book.insert(book.suggest_in(prefixes[at], 4) else panic("a reserved block has room"), 0)
    book.release(prefixes[at])
  }
}

// Moves one entry at a time into a block that's already full of others, and then all of them back.
pub fn renumber_into_a_busy_block(size: Size) {
  var book = CodeBook<Int>.new("0123456789")
  for number in 0..size {
    book.insert("2{number.zero_pad(5)}0", 0)
    book.insert("3{number.zero_pad(5)}1", 0)
  }

  for number in 0..size {
    book.renumber("3{number.zero_pad(5)}", "2{number.zero_pad(5)}")
  }

  book.renumber("2", "")
}

fn names_an_obstacle(error: RenumberError) -> Bool { error is :stored(_) | :reserved(_) }

// Tries again and again to move one entry onto a block that holds many.
pub fn refuse_to_renumber_onto_a_busy_block(size: Size) {
  var book = CodeBook<Int>.new("0123456789")
  book.insert("5", 0)
  for number in 0..size { book.insert("2{number.zero_pad(6)}", 0) }
  refuse_to_renumber(edit book, "5", "2", size, names_an_obstacle)
}

// Has one entry refused for many random codes, or for many random reserved prefixes. It starts
// outside the block that they're in or at some depth inside it, in a narrow or a wide alphabet.
pub fn refuse_to_renumber_whatever_is_in_the_way(size: Size) {
  var rng = random.new(1)
  for width in [10, size] {
    for depth in 0..4 {
      for are_reserved in [false, true] {
        for is_oldest in [false, true] {
          var book = wide_book(width)
          to = "{book.symbols()[0]}"
          from = to.repeat(depth) + "{book.symbols()[1]}"
          if is_oldest { book.insert(from, 0) }
          crowd(edit book, to.repeat(max(depth, 1)), from, size, are_reserved, edit rng)
          if not is_oldest { book.insert(from, 0) }
          if rng.below(2) == 0 { book.reserve(from) }
          refuse_to_renumber(edit book, from, to, size, names_an_obstacle)
        }
      }
    }
  }
}

// Stores or reserves random texts that begin with the stem, and not with the spared prefix.
fn crowd(
  edit book: CodeBook<Int>,
  stem: Str,
  spared: Str,
  count: Size,
  are_reserved: Bool,
  edit rng: random.Rng,
) {
  for _ in 0..count {
    symbols = book.symbols()
    text = stem + Text.from_chars(List.filled_by(4, _ => symbols[rng.below(symbols.size)]))
    if text.starts_with(spared) { continue }
    if are_reserved {
      book.reserve(text) catch :overlaps(_) {}
    } else {
      book.insert(text, 0) catch :clash(_) {}
    }
  }
}

// Reads many grouped codes, one long one, and long runs of grouping in every position.
pub fn read_grouped_streams(size: Size) {
  var book = CodeBook<Int>.new("0123456789")
  for code in ["911", "1".repeat(size)] { book.insert(code, 0) }
  gap = " -".repeat(size)
  for stream in ["9-1-1 ".repeat(size), "1-".repeat(size), "{gap}9{gap}11{gap}911{gap}"] {
    _ = book.read(stream)
  }
}

// Carries on past each bad code, which is slow if a read looks beyond the one that it fails at.
pub fn read_on_after_each_failure(size: Size) {
  var book = CodeBook<Int>.new("0123456789")
  book.insert("911", 0)
  stream = "9-1-1 x ".repeat(size)
  var from: Size = 0
  for _ in 0..size {
    _ = book.read(stream[from..]) catch :unknown(at) { from += at + 1 }
  }
}
