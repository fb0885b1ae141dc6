// The symbols that a book's codes are written in.

import ./words { word_of }

// Unicode has no more code points than this, and an alphabet has none of them twice.
const max_symbols = 0x11_0000

pub type SymbolCount = Int where 0 <= it <= max_symbols
pub type AlphabetError = empty | repeated(Char)

AlphabetError is Shown {
  fn text(self) -> Text {
    match self {
      :empty => "an alphabet needs at least one symbol"
      :repeated(symbol) => "the alphabet has '{symbol}' more than once"
    }
  }
}

// `ranks` has each symbol's position in `symbols`.
pub type Alphabet { pub readonly symbols: List<Char>, ranks: Map<Char, Size> }
  where 1 <= symbols.size <= max_symbols
  claim every rank, symbol in @symbols { @ranks.get(symbol) == rank }
  claim every symbol, _ in @ranks { @symbols.has(symbol) }

// A repeat is refused because it's probably a typo for a symbol that would then be missing.
pub fn Alphabet.new(text: Str) -> Alphabet fails AlphabetError {
  claim never panics
  claim succeeds == can_be_used(word_of(text))
  claim if fails reason { is_true_of(word_of(text), reason) }
  claim if succeeds { result.symbols == word_of(text) }

  symbols = text.char_list()
  if symbols.is_empty() { fail :empty }

  var ranks = Map<Char, Size>()
  for rank, symbol in symbols {
    invariant every seen, at in ranks { at < rank and symbols[at] == seen }

    if ranks.has(symbol) { fail :repeated(symbol) }
    ranks[symbol] = rank
  }

  proof pigeonhole_in_range(symbols, symbol => Int(u32(symbol)), 0, max_symbols)
  Alphabet { symbols, ranks }
}

// Returns the first character of the text that isn't one of the symbols.
pub fn Alphabet.first_unknown(self, text: Str) -> Char? {
  claim (result is none) == every symbol in word_of(text) { @symbols.has(symbol) }
  claim if result is some(symbol) { word_of(text).has(symbol) and not @symbols.has(symbol) }

  for symbol in text.chars {
    if not @ranks.has(symbol) { return symbol }
  }

  none
}

// People group symbols with spaces and hyphens. One that's in the alphabet is a symbol like any
// other, or else the codes that have it couldn't be read back.
pub fn Alphabet.is_grouping(self, character: Char) -> Bool {
  character is ' ' | '-' and not @ranks.has(character)
}

// Returns the offset of the first character at or after `from` that isn't grouping, or else the
// text's size.
pub fn Alphabet.skip_grouping(self, text: Str, from: Size) -> Size {
  proved require text.is_boundary(from)
  claim from <= result <= text.size and text.is_boundary(result)
  claim result == text.size or not @is_grouping_byte(text[result])
  claim @ungrouped(text.bytes[..result]) == @ungrouped(text.bytes[..from])

  var at = from
  while at < text.size and @is_grouping(Char(text[at])) {
    invariant from <= at <= text.size and text.is_boundary(at)
    invariant @ungrouped(text.bytes[..at]) == @ungrouped(text.bytes[..from])
    decreases text.size - at

    at += 1
  }

  at
}

// Returns a symbol's position in the alphabet.
pub fn Alphabet.rank_of(self, symbol: Char) -> Size {
  proved require @symbols.has(symbol)
  claim every rank, other in @symbols { (other == symbol) == (rank == result) }

  @ranks[symbol]
}

// Returns a key that sorts codes in the alphabet's order.
pub fn Alphabet.sort_key(self, code: Str) -> List<Size> {
  proved require every symbol in word_of(code) { @symbols.has(symbol) }
  claim never panics
  claim @spells(result, word_of(code))

  code.chars.map(symbol => @ranks.get(symbol) else panic("a code has only the alphabet's symbols"))
}

pub spec fn can_be_used(symbols: [Char]) -> Bool {
  not symbols.is_empty() and symbols.all_distinct(symbol => symbol)
}

pub spec fn is_true_of(symbols: [Char], reason: AlphabetError) -> Bool {
  match reason {
    :empty => symbols.is_empty()
    :repeated(symbol) => symbols.count_of(symbol) > 1
  }
}

// The key has the position in the alphabet of each of the word's symbols.
pub spec fn Alphabet.spells(self, key: [Size], word: [Char]) -> Bool {
  key.size == word.size and every at, rank in key { @symbols.find(word[at]) == rank }
}

// The byte is a space (U+0020) or a hyphen (U+002D), and isn't one of the symbols.
pub spec fn Alphabet.is_grouping_byte(self, byte: u8) -> Bool {
  (byte == 0x20 or byte == 0x2d) and not @symbols.has(Char(byte))
}

pub spec fn Alphabet.ungrouped(self, text: [u8]) -> [u8] {
  text.filter(byte => not @is_grouping_byte(byte))
}

pub proof fn ungrouping_splits(alphabet: Alphabet, text: [u8], at: Int) {
  require 0 <= at <= text.size
  claim alphabet.ungrouped(text) == alphabet.ungrouped(text[..at]) + alphabet.ungrouped(text[at..])
}

// No byte of a longer character looks like a space or a hyphen, so a character stays or goes whole.
pub proof fn ungrouping_takes_a_character(alphabet: Alphabet, text: Str, at: Int, character: Char) {
  spec encoded = "{character}"
  spec end = at + character.utf8_size()

  require text.is_boundary(at), word_of(text[at..]).first() == character

  claim end <= text.size and text.bytes[at..end] == encoded.bytes and text.is_boundary(end)
  claim alphabet.ungrouped(text.bytes[..end])
    == alphabet.ungrouped(text.bytes[..at])
      + if alphabet.is_grouping(character) { [] } else { encoded.bytes }

  ungrouping_splits(alphabet, text.bytes[..end], at)
}

pub proof fn symbols_are_not_grouping(alphabet: Alphabet, text: Str) {
  require every symbol in word_of(text) { alphabet.symbols.has(symbol) }
  decreases text.size
  claim every byte in text.bytes { not alphabet.is_grouping_byte(byte) }

  if text.size > 0 {
    symbols_are_not_grouping(alphabet, text[utf8_width(text[0])..])
  }
}

pub proof fn has_no_repeats(alphabet: Alphabet) {
  claim every symbol: Char { alphabet.symbols.count_of(symbol) <= 1 }
}
