// Renumbering a block, which gives its entries and reserved prefixes a new beginning.

part of codebook

// Why a block can't be renumbered. It's `:empty` if a code or a reserved prefix would become empty.
// The last two hold a stored code or a reserved prefix that isn't moving, and is in the way.
pub type RenumberError = unknown_symbol(Char) | empty | stored(Text) | reserved(Text)

RenumberError is Shown {
  fn text(self) -> Text {
    match self {
      :unknown_symbol(symbol) => "'{symbol}' isn't in the alphabet"
      :empty => "a code or a reserved prefix would become empty"
      :stored(code) => "the stored code \"{code}\" is in the way"
      :reserved(prefix) => "the reserved block \"{prefix}\" is in the way"
    }
  }
}

// Puts `to` in place of `from` in every stored code and reserved prefix that begins with `from`,
// and returns how many entries that block held. Either may be empty, or begin the other.
pub fn CodeBook.renumber(edit self, from: Str, to: Str) -> ignorable Size fails RenumberError {
  if @tree.alphabet.first_unknown(from) is some(symbol) { fail :unknown_symbol(symbol) }
  if @tree.alphabet.first_unknown(to) is some(symbol) { fail :unknown_symbol(symbol) }
  if to.is_empty() and (@has(from) or @reserved.has(from)) { fail :empty }

  codes = @codes_in(from)
  if from == to { return codes.size }

  var prefixes = @reserved_swallowed_by(from)
  if @reserved.has(from) { prefixes.add(from) }
  if @code_in_the_way(codes, prefixes, from, to) is some(code) { fail :stored(code) }
  if @reserved_in_the_way(codes, prefixes, from, to) is some(prefix) { fail :reserved(prefix) }

  // Everything leaves before anything arrives, since the two blocks may overlap.
  moving = @take_out(codes, from, to)
  @move_reserved(prefixes, from, to)
  @put_back(moving)
  codes.size
}

fn renumbered(text: Str, from: Str, to: Str) -> Text { to + text[from.size..] }

// Returns a stored code that isn't moving, and would clash with one of the codes or swallow one of
// the prefixes.
fn CodeBook.code_in_the_way(
  self,
  codes: Set<Text>,
  prefixes: Set<Text>,
  from: Str,
  to: Str,
) -> Text? {
  for code in codes {
    if first_outside(@codes_that_clash(renumbered(code, from, to)), from) is some(stored) {
      return stored
    }
  }

  for prefix in prefixes {
    if @code_that_swallows(renumbered(prefix, from, to)) is some(stored)
        and not stored.starts_with(from) {
      return stored
    }
  }

  none
}

// Returns a reserved prefix that isn't moving, and would be swallowed by one of the codes or
// overlap one of the prefixes.
fn CodeBook.reserved_in_the_way(
  self,
  codes: Set<Text>,
  prefixes: Set<Text>,
  from: Str,
  to: Str,
) -> Text? {
  for code in codes {
    if first_outside(@reserved_swallowed_by(renumbered(code, from, to)), from) is some(other) {
      return other
    }
  }

  for prefix in prefixes {
    if first_outside(@reserved_that_overlap(renumbered(prefix, from, to)), from) is some(other) {
      return other
    }
  }

  none
}

fn CodeBook.codes_that_clash(self, text: Str) -> Set<Text> {
  if @code_that_swallows(text) is some(stored) { return Set.of([stored]) }
  @codes_in(text)
}

fn first_outside(texts: Set<Text>, prefix: Str) -> Text? {
  for text in texts {
    if not text.starts_with(prefix) { return text }
  }

  none
}

// Removes the codes, and returns their values under their new codes.
fn CodeBook.take_out(edit self, codes: Set<Text>, from: Str, to: Str) -> Map<Text, Value> {
  var moving = Map<Text, Value>()
  for code in codes {
    moving[renumbered(code, from, to)] = @remove(code) else panic("only stored codes move")
  }

  moving
}

fn CodeBook.move_reserved(edit self, prefixes: Set<Text>, from: Str, to: Str) {
  for prefix in prefixes { @release(prefix) }
  for prefix in prefixes {
    @reserve(renumbered(prefix, from, to)) catch _ { panic("nothing was in the way") }
  }
}

fn CodeBook.put_back(edit self, take moving: Map<Text, Value>) {
  for (code, value) in take moving.into_list() {
    @insert(code, value) catch _ { panic("nothing was in the way") }
  }
}
