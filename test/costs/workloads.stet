// Jobs of a given size, whose work test/costs.sh counts.

import codebook { CodeBook }

// A book with no codes, and an alphabet of this many symbols.
fn wide_book(size: Size) -> CodeBook<Int> {
  symbols = List.filled_by(size, n => Char.of(u32(0x1_0000 + n)) else panic("too many symbols"))
  CodeBook<Int>.new(Text.from_chars(symbols))
}

fn fill(edit book: CodeBook<Int>, length: Size) {
  while book.suggest(length) is some(code) { book.insert(code, 0) }
}

pub fn fill_a_wide_book(size: Size) {
  var book = wide_book(size)
  fill(edit book, 1)
}
