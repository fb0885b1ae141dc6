// The symbols that a book's codes are written in.

import ./words { word_of }

// Unicode has no more code points than this, and an alphabet has none of them twice.
const max_symbols = 0x11_0000

pub type SymbolCount = Int where 0 <= it <= max_symbols
pub type AlphabetError = empty | repeated(Char)

AlphabetError is Shown {
  fn text(self) -> Text {
    match self {
      :empty => "an alphabet needs at least one symbol"
      :repeated(symbol) => "the alphabet has '{symbol}' more than once"
    }
  }
}

// `ranks` has each symbol's position in `symbols`.
pub type Alphabet { pub readonly symbols: List<Char>, ranks: Map<Char, Size> }
  where 1 <= symbols.size <= max_symbols
  claim every rank, symbol in @symbols { @ranks.get(symbol) == rank }
  claim every symbol, _ in @ranks { @symbols.has(symbol) }

// A repeat is refused because it's probably a typo for a symbol that would then be missing.
pub fn Alphabet.new(text: Str) -> Alphabet fails AlphabetError {
  claim never panics
  claim succeeds == can_be_used(word_of(text))
  claim if fails reason { is_true_of(word_of(text), reason) }
  claim if succeeds { result.symbols == word_of(text) }

  symbols = text.char_list()
  if symbols.is_empty() { fail :empty }

  var ranks = Map<Char, Size>()
  for rank, symbol in symbols {
    invariant every seen, at in ranks { at < rank and symbols[at] == seen }

    if ranks.has(symbol) { fail :repeated(symbol) }
    ranks[symbol] = rank
  }

  proof pigeonhole_in_range(symbols, symbol => Int(u32(symbol)), 0, max_symbols)
  Alphabet { symbols, ranks }
}

// Returns the first character of the text that isn't one of the symbols.
pub fn Alphabet.first_unknown(self, text: Str) -> Char? {
  claim (result is none) == every symbol in word_of(text) { @symbols.has(symbol) }
  claim if result is some(symbol) { word_of(text).has(symbol) and not @symbols.has(symbol) }

  for symbol in text.chars {
    if not @ranks.has(symbol) { return symbol }
  }

  none
}

// People group symbols with spaces and hyphens. One that's in the alphabet is a symbol like any
// other, or else the codes that have it couldn't be read back.
pub fn Alphabet.is_grouping(self, character: Char) -> Bool {
  character is ' ' | '-' and not @ranks.has(character)
}

// Returns the offset of the first character at or after `from` that isn't grouping, or else the
// text's size.
pub fn Alphabet.skip_grouping(self, text: Str, from: Size) -> Size {
  var at = from
  while at < text.size and @is_grouping(Char(text[at])) { at += 1 }
  at
}

// Returns a symbol's position in the alphabet.
pub fn Alphabet.rank_of(self, symbol: Char) -> Size {
  proved require @symbols.has(symbol)
  claim every rank, other in @symbols { (other == symbol) == (rank == result) }

  @ranks[symbol]
}

// Returns a key that sorts codes in the alphabet's order.
pub fn Alphabet.sort_key(self, code: Str) -> List<Size> {
  proved require every symbol in word_of(code) { @symbols.has(symbol) }
  claim never panics
  claim @spells(result, word_of(code))

  code.chars.map(symbol => @ranks.get(symbol) else panic("a code has only the alphabet's symbols"))
}

pub spec fn can_be_used(symbols: [Char]) -> Bool {
  not symbols.is_empty() and symbols.all_distinct(symbol => symbol)
}

pub spec fn is_true_of(symbols: [Char], reason: AlphabetError) -> Bool {
  match reason {
    :empty => symbols.is_empty()
    :repeated(symbol) => symbols.count_of(symbol) > 1
  }
}

// The key has the position in the alphabet of each of the word's symbols.
pub spec fn Alphabet.spells(self, key: [Size], word: [Char]) -> Bool {
  key.size == word.size and every at, rank in key { @symbols.find(word[at]) == rank }
}

pub proof fn has_no_repeats(alphabet: Alphabet) {
  claim every symbol: Char { alphabet.symbols.count_of(symbol) <= 1 }
}
