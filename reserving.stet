// Reserving a block, which keeps other suggestions out of it, and shorter codes from swallowing it.

part of codebook

// Why a block can't be reserved. `:swallowed_by` holds a shorter stored code that begins the
// prefix. `:overlaps` holds a reserved prefix that equals the new one, begins it, or begins with
// it.
pub type ReserveError = empty | unknown_symbol(Char) | swallowed_by(Text) | overlaps(Text)

ReserveError is Shown {
  fn text(self) -> Text {
    match self {
      :empty => "a reserved prefix needs at least one symbol"
      :unknown_symbol(symbol) => "'{symbol}' isn't in the alphabet"
      :swallowed_by(stored) => "the stored code \"{stored}\" swallows it"
      :overlaps(prefix) => "it overlaps the reserved block \"{prefix}\""
    }
  }
}

// Returns the reserved prefixes, in the alphabet's order.
pub fn CodeBook.reserved_prefixes(self) -> List<Text> {
  claim never panics
  claim terminates
  claim every prefix: Text { result.has(prefix) == @is_reserved(prefix) }
  claim every j in 0..result.size {
    every i in 0..j { @comes_before(result[i], result[j]) }
  }

  prove every prefix in @reserved { @is_well_formed(prefix) } by {
    tree.reserved_are_in_the_alphabet(@tree, word_of(prefix))
  }

  // They're sorted as borrows, so that each is only copied once.
  prefixes = @reserved.map(prefix => prefix[..])
  @in_order(prefixes, prefix => prefix).map(prefix => copy prefix)
}

// Reserves a block. Its entries stay, and its free codes can still be stored by hand.
pub fn CodeBook.reserve(edit self, prefix: Str) fails ReserveError {
  claim never panics
  claim terminates
  claim succeeds == (old self).can_reserve(prefix)
  claim if fails reason {
    @prevents_reserving(prefix, reason) and identical(self, old self)
  }

  claim if succeeds { @is_reserved(prefix) }
  claim identical(@values, old @values)
  claim every other: Text {
    other == prefix or @is_reserved(other) == (old self).is_reserved(other)
  }

  if prefix.is_empty() { fail :empty }
  if @tree.alphabet.first_unknown(prefix) is some(symbol) { fail :unknown_symbol(symbol) }
  if @code_that_swallows(prefix) is some(stored) { fail :swallowed_by(stored) }
  overlapping = @reserved_that_overlap(prefix)
  if not overlapping.is_empty() {
    other = overlapping.key_at(0)
    prove overlapping.has(other) and @is_reserved(other) and clashes(other, prefix)
    fail :overlaps(other)
  }

  proof tree_agrees(self, prefix)
  @tree.reserve(prefix)
  @reserved.add(prefix)
}

// Releases a block, and returns whether that exact prefix was reserved.
pub fn CodeBook.release(edit self, prefix: Str) -> ignorable Bool {
  claim never panics
  claim terminates
  claim result == (old self).is_reserved(prefix) and not @is_reserved(prefix)
  claim if not result { identical(self, old self) }
  claim identical(@values, old @values)
  claim every other: Text {
    other == prefix or @is_reserved(other) == (old self).is_reserved(other)
  }

  if not @reserved.has(prefix) { return false }
  proof tree_agrees(self, prefix)
  @tree.release(prefix)
  @reserved.swap_remove(prefix)
}

fn CodeBook.code_that_swallows(self, prefix: Str) -> Text? {
  claim if result is some(stored) { @has(stored) and swallows(stored, prefix) }
  claim every stored, _ in @values {
    if swallows(stored, prefix) { result == stored }
  }

  :found(entry) = @recognize(prefix) else return none
  if entry.code == prefix { none } else { entry.code }
}

fn CodeBook.reserved_that_overlap(self, prefix: Str) -> Set<Text> {
  claim every other: Text {
    result.has(other) == (@is_reserved(other) and clashes(other, prefix))
  }

  proof tree_agrees(self, prefix)
  above = @tree.reserved_above(prefix) else return @reserved_swallowed_by(prefix)
  proof tree_agrees(self, above)
  Set.of([above])
}

fn CodeBook.reserved_swallowed_by(self, code: Str) -> Set<Text> {
  claim every prefix: Text {
    result.has(prefix) == (@is_reserved(prefix) and swallows(code, prefix))
  } by {
    tree_agrees(self, prefix)
    tree_agrees(self, code)
  }

  @tree.reserved_below(code)
}

pub spec fn CodeBook.can_reserve(self, prefix: Str) -> Bool {
  @is_well_formed(prefix)
    and (every stored, _ in @values { not swallows(stored, prefix) })
    and every other in @reserved { not clashes(other, prefix) }
}

pub spec fn CodeBook.prevents_reserving(self, prefix: Str, reason: ReserveError) -> Bool {
  match reason {
    :empty => prefix.is_empty()
    :unknown_symbol(symbol) => word_of(prefix).has(symbol) and not @symbols().has(symbol)
    :swallowed_by(stored) => @has(stored) and swallows(stored, prefix)
    :overlaps(other) => @is_reserved(other) and clashes(other, prefix)
  }
}
