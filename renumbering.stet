// Renumbering a block, which gives its entries and reserved prefixes a new beginning.

part of codebook

// Why a block can't be renumbered. It's `:empty` if a code or a reserved prefix would become empty.
// The last two hold a stored code or a reserved prefix that isn't moving, and is in the way.
pub type RenumberError = unknown_symbol(Char) | empty | stored(Text) | reserved(Text)

RenumberError is Shown {
  fn text(self) -> Text {
    match self {
      :unknown_symbol(symbol) => "'{symbol}' isn't in the alphabet"
      :empty => "a code or a reserved prefix would become empty"
      :stored(code) => "the stored code \"{code}\" is in the way"
      :reserved(prefix) => "the reserved block \"{prefix}\" is in the way"
    }
  }
}

// A code or a reserved prefix, before and after it's renumbered.
type Move { before: Text, after: Text }

// Puts `to` in place of `from` in every stored code and reserved prefix that begins with `from`,
// and returns how many entries that block held. Either may be empty, or begin the other.
pub fn CodeBook.renumber(edit self, from: Str, to: Str) -> ignorable Size fails RenumberError {
  if @tree.alphabet.first_unknown(from) is some(symbol) { fail :unknown_symbol(symbol) }
  if @tree.alphabet.first_unknown(to) is some(symbol) { fail :unknown_symbol(symbol) }
  if to.is_empty() and (@has(from) or @reserved.has(from)) { fail :empty }

  codes = moves_of(@codes_in(from), from, to)
  if from == to { return codes.size }

  prefixes = moves_of(@reserved_in(from), from, to)
  if @code_in_the_way(codes, prefixes, from) is some(code) { fail :stored(code) }
  if @reserved_in_the_way(codes, prefixes, from) is some(prefix) { fail :reserved(prefix) }

  // Everything leaves before anything arrives, since the two blocks may overlap.
  values = @remove_all(codes)
  @release_all(prefixes)
  @reserve_all(prefixes)
  @insert_all(codes, values)
  codes.size
}

fn CodeBook.reserved_in(self, prefix: Str) -> Set<Text> {
  var prefixes = @reserved_swallowed_by(prefix)
  if @reserved.has(prefix) { prefixes.add(prefix) }
  prefixes
}

fn moves_of(texts: Set<Text>, from: Str, to: Str) -> List<Move> {
  var moves = List<Move>()
  for text in texts {
    moves.push(Move { before: text, after: to + text[from.size..] })
  }

  moves
}

// Returns a stored code that isn't moving, and would clash with one of the codes or swallow one of
// the prefixes.
fn CodeBook.code_in_the_way(self, codes: [Move], prefixes: [Move], from: Str) -> Text? {
  for move in codes {
    if first_outside(@codes_that_clash(move.after), from) is some(stored) { return stored }
  }

  for move in prefixes {
    if @code_that_swallows(move.after) is some(stored) and not stored.starts_with(from) {
      return stored
    }
  }

  none
}

// Returns a reserved prefix that isn't moving, and would be swallowed by one of the codes or
// overlap one of the prefixes.
fn CodeBook.reserved_in_the_way(self, codes: [Move], prefixes: [Move], from: Str) -> Text? {
  for move in codes {
    if first_outside(@reserved_swallowed_by(move.after), from) is some(other) { return other }
  }

  for move in prefixes {
    if first_outside(@reserved_that_overlap(move.after), from) is some(other) { return other }
  }

  none
}

fn CodeBook.codes_that_clash(self, text: Str) -> Set<Text> {
  if @code_that_swallows(text) is some(stored) { return Set.of([stored]) }
  @codes_in(text)
}

fn first_outside(texts: Set<Text>, prefix: Str) -> Text? {
  for text in texts {
    if not text.starts_with(prefix) { return text }
  }

  none
}

// Returns the values in the order of their moves.
fn CodeBook.remove_all(edit self, moves: [Move]) -> List<Value> {
  var values = List<Value>()
  for move in moves {
    values.push(@remove(move.before) else panic("only stored codes move"))
  }

  values
}

fn CodeBook.release_all(edit self, moves: [Move]) {
  for move in moves { @release(move.before) }
}

fn CodeBook.reserve_all(edit self, moves: [Move]) {
  for move in moves {
    @reserve(move.after) catch _ { panic("nothing was in the way") }
  }
}

fn CodeBook.insert_all(edit self, moves: [Move], take values: List<Value>) {
  for at, value in take values {
    @insert(moves[at].after, value) catch _ { panic("nothing was in the way") }
  }
}
