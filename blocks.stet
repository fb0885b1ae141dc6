// Looking into a block, which is every code that begins with a prefix, the prefix itself included.
// The empty prefix means the whole book, and lengths include the prefix.

part of codebook

// Returns the block's entries, sorted by their codes in the alphabet's order.
pub fn CodeBook.entries_in(self, prefix: Str) -> List<Entry<Value>> {
  claim never panics
  claim terminates
  claim every entry in result { @holds(entry) and entry.code.starts_with(prefix) }
  claim every code, _ in @values {
    if code.starts_with(prefix) {
      any entry in result { entry.code == code }
    }
  }

  claim every j in 0..result.size {
    every i in 0..j { @comes_before(result[i].code, result[j].code) }
  }

  var entries = List<Entry<Value>>()
  for code in @in_order(@tree.codes_in(prefix)) {
    at = @values.position(code) else panic("each of the tree's codes has a value")
    entries.push(Entry { code: @values.key_at(at), value: @values.value_at(at) })
  }

  entries
}

// Returns exactly how many of the block's codes of this length `insert` would accept.
pub fn CodeBook.free_count_in(self, prefix: Str, length: Size) -> big.Nat {
  claim never panics except ["deep recursion"]  // Counting and multiplying both recurse on halves.
  claim terminates
  claim result.value() == @free_words(length).count(word => word_of(prefix).is_prefix_of(word))

  if @tree.alphabet.first_unknown(prefix) is not none { return big.Nat.zero() }
  @tree.free_count_in(prefix, length)
}

// Returns a free code of this length in the block, or none if there isn't one to suggest. A code in
// a reserved block is suggested only if the prefix begins with the reserved one. Storing the code
// leaves at least as many free, at every length, as any other that could have been suggested.
//
// This changes no entry. It edits the book only to index the block when it's first asked, so that
// later suggestions don't have to search it.
pub fn CodeBook.suggest_in(edit self, prefix: Str, length: Size) -> Text? {
  claim never panics
  claim terminates
  claim if result is some(code) { @could_suggest(code, prefix, length) }
  claim every rival: Text {
    if @could_suggest(rival, prefix, length) {
      result is some(code) and every other_length: Size {
        @count_left(rival, other_length) <= @count_left(code, other_length)
      }
    }
  }

  if @tree.alphabet.first_unknown(prefix) is not none { return none }
  @tree.index_block(prefix)
  @tree.suggest_in(prefix, length)
}

// Sorts texts that are in the alphabet, and of which none begins another.
fn CodeBook.in_order(self, texts: Set<Text>) -> List<Text> {
  var keyed = texts.map(text => (@tree.alphabet.sort_key(text), copy text))
  keyed.sort_with((a, b) => a.0 < b.0)
  keyed.map(((_, text)) => text)
}

pub spec fn CodeBook.could_suggest(self, code: Str, prefix: Str, length: Int) -> Bool {
  code.char_count() == length
    and code.starts_with(prefix)
    and @is_free(code)
    and every reserved in @reserved {
      if code.starts_with(reserved) { prefix.starts_with(reserved) }
    }
}
