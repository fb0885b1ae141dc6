// Counts a block's free words, by the openings that they go through.

part of tree

// Returns how many free words of this length begin with a prefix that's in the alphabet.
pub fn Tree.free_count_in(self, prefix: Str, length: Size) -> Nat {
  spec start = word_of(prefix)

  proved require every symbol in start { @alphabet.symbols.has(symbol) }
  claim result.value() == @free_words_in(start, length)

  top = @follow(prefix)
  prefix_length = prefix.char_count()
  proof count_without_a_node(self, start, top, length)
  if @nodes[top].is_code() or length < prefix_length { return Nat.zero() }

  // The prefix has left the tree through an opening, so all of its block is free.
  if @nodes[top].depth < prefix_length {
    return Nat.from_u64(u64(@alphabet.symbols.size)).pow(length - prefix_length)
  }

  @count_under(top, length)
}

// Returns how many codes of this length go through an opening that's at or below a node.
fn Tree.count_under(self, top: NodeId, length: Size) -> Nat {
  proved require @is_in_use(top)
  claim result.value() == @free_words_in(@nodes[top].word, length)

  symbol_count = @alphabet.symbols.size
  if @indexes.get(top) is some(openings) {
    proof openings_count_the_free_words(self, top, openings, length)
    return openings.count_codes(length, symbol_count)
  }

  // An index that's made for just this call counts in the same way.
  gathered = @openings_under(top)
  proof openings_count_the_free_words(self, top, gathered, length)
  gathered.count_codes(length, symbol_count)
}
