// The symbols that a book's codes are written in.

pub type AlphabetError = empty | repeated(Char)

AlphabetError is Shown {
  fn text(self) -> Text {
    match self {
      :empty => "an alphabet needs at least one symbol"
      :repeated(symbol) => "the alphabet has '{symbol}' more than once"
    }
  }
}

// `ranks` has each symbol's position in `symbols`.
pub type Alphabet { pub readonly symbols: List<Char>, ranks: Map<Char, Size> }
  where symbols.size > 0

// A repeat is refused because it's probably a typo for a symbol that would then be missing.
pub fn Alphabet.new(text: Str) -> Alphabet fails AlphabetError {
  symbols = text.char_list()
  if symbols.is_empty() { fail :empty }

  var ranks = Map<Char, Size>()
  for rank, symbol in symbols {
    if ranks.has(symbol) { fail :repeated(symbol) }
    ranks[symbol] = rank
  }

  Alphabet { symbols, ranks }
}

// Returns the first character of the text that isn't one of the symbols.
pub fn Alphabet.first_unknown(self, text: Str) -> Char? {
  for symbol in text.chars {
    if not @ranks.has(symbol) { return symbol }
  }

  none
}

// Returns a key that sorts codes in the alphabet's order.
pub fn Alphabet.sort_key(self, code: Str) -> List<Size> {
  code.chars.map(symbol => @ranks.get(symbol) else panic("a code has only the alphabet's symbols"))
}
