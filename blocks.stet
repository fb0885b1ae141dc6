// Looking into a block, which is every code that begins with a prefix, the prefix itself included.
// The empty prefix means the whole book, and lengths include the prefix.

part of codebook

// Returns the block's entries, sorted by their codes in the alphabet's order.
pub fn CodeBook.entries_in(self, prefix: Str) -> List<Entry<Value>> {
  claim never panics
  claim terminates
  claim every entry in result { @holds(entry) and entry.code.starts_with(prefix) }
  claim every code, _ in @values {
    if code.starts_with(prefix) {
      any entry in result { entry.code == code }
    }
  }

  claim every j in 0..result.size {
    every i in 0..j { @comes_before(result[i].code, result[j].code) }
  }

  codes = @codes_in(prefix)
  prove every code in codes { @is_well_formed(code) } by {
    tree.codes_are_in_the_alphabet(@tree, word_of(code))
  }

  entries = codes.map(code => @entry_for(code))
  prove every code: Text {
    codes.has(code) == any entry in entries { entry.code == code }
  }

  @in_order(entries, entry => entry.code)
}

// Returns exactly how many of the block's codes of this length `insert` would accept. This visits
// the whole block unless it has an index, so use `indexed_free_count_in` to count one again and
// again.
pub fn CodeBook.free_count_in(self, prefix: Str, length: Size) -> big.Nat {
  claim never panics except ["deep recursion"]  // Counting and multiplying both recurse on halves.
  claim terminates
  claim result.value() == @free_words(length).count(word => word_of(prefix).is_prefix_of(word))

  proof block_counts_agree(self, word_of(prefix), length)
  if @tree.alphabet.first_unknown(prefix) is not none { return big.Nat.zero() }
  @tree.free_count_in(prefix, length)
}

// Returns the same count as `free_count_in`, and is quick to call again however many codes the
// block holds. It changes no entry, and edits the book only to index the block when it's first
// asked.
pub fn CodeBook.indexed_free_count_in(edit self, prefix: Str, length: Size) -> big.Nat {
  claim never panics except ["deep recursion"]
  claim terminates
  claim identical(@values, old @values)
  claim result.value() == @free_words(length).count(word => word_of(prefix).is_prefix_of(word))

  @tree.index_block(prefix)
  @free_count_in(prefix, length)
}

// Returns a free code of this length in the block, or none if there isn't one to suggest. A code in
// a reserved block is suggested only if the prefix begins with the reserved one. Storing the code
// leaves at least as many free, at every length, as any other that could have been suggested.
//
// This changes no entry. It edits the book only to index the block when it's first asked, so that
// later suggestions don't have to search it.
pub fn CodeBook.suggest_in(edit self, prefix: Str, length: Size) -> Text? {
  claim never panics
  claim terminates
  claim identical(@values, old @values)
  claim if result is some(code) { @could_suggest(code, prefix, length) }
  claim every rival: Text {
    if @could_suggest(rival, prefix, length) {
      result is some(code) and every other_length: Size {
        @count_left(rival, other_length) <= @count_left(code, other_length)
      }
    }
  }

  proof candidates_agree(self, prefix, length)
  if @tree.alphabet.first_unknown(prefix) is not none { return none }
  @tree.index_block(prefix)
  proof candidates_agree(self, prefix, length)
  @tree.suggest_in(prefix, length)
}

fn CodeBook.codes_in(self, prefix: Str) -> Set<Text> {
  claim every code: Text {
    result.has(code) == (@has(code) and code.starts_with(prefix))
  } by {
    tree_agrees(self, code)
    words.words_begin_alike(prefix, code)
  }

  @tree.codes_in(prefix)
}

pub spec fn CodeBook.could_suggest(self, code: Str, prefix: Str, length: Int) -> Bool {
  code.char_count() == length
    and code.starts_with(prefix)
    and @is_free(code)
    and every reserved in @reserved {
      if code.starts_with(reserved) { prefix.starts_with(reserved) }
    }
}
