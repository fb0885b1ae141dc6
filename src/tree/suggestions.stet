// Chooses the free word that leaves the most others free.

part of tree

// A new code uses up one free code of each length from its opening's to its own, and the same
// number of longer ones wherever it goes. So the deepest opening that fits is best at every length.
// The prefix has to be in the alphabet, and unless it's empty, `index_block` has to have seen it.
pub fn Tree.suggest_in(self, prefix: Str, length: Size) -> Text? {
  spec start = word_of(prefix)

  proved require @is_indexed(start) and every symbol in start { @alphabet.symbols.has(symbol) }
  claim if result is some(code) { @could_suggest(word_of(code), start, length) }
  claim every rival: List<Char> {
    if @could_suggest(rival, start, length) {
      result is some(code) and every other_length: Size {
        @count_left(rival, other_length) <= @count_left(word_of(code), other_length)
      }
    }
  }

  var symbols = try @best_opening(prefix, length)
  spec stem = symbols
  symbols.grow_to(length, @alphabet.symbols[0])
  proof any_ending_is_as_good(self, start, stem, symbols)
  words.text_of(symbols)
}

// Returns the symbols that a suggestion has to begin with, which lead out of the tree.
fn Tree.best_opening(self, prefix: Str, length: Size) -> List<Char>? {
  spec start = word_of(prefix)

  proved require @is_indexed(start) and every symbol in start { @alphabet.symbols.has(symbol) }
  claim if result is some(stem) {
    stem.size <= length and @could_suggest(stem, start, stem.size)
  }

  claim every rival: List<Char> {
    if @could_suggest(rival, start, length) {
      result is some(stem) and @nodes[@stop_of(rival)].depth <= @nodes[@stop_of(stem)].depth
    }
  }

  top = @follow(prefix)
  prefix_length = prefix.char_count()
  proof a_block_without_a_node_stops_alike(self, start, top)
  if @nodes[top].is_code() or length < prefix_length { return none }
  if @nodes[top].depth < prefix_length { return prefix.char_list() }

  prove every rival: List<Char> {
    if @could_suggest(rival, start, length) {
      @offers(top, @stop_of(rival)) and @nodes[@stop_of(rival)].depth < length
    }
  } by {
    a_suggestion_uses_an_offer(self, top, rival)
  }

  id = try @deepest_offer(top, length)
  symbol = @nodes[id].first_unused(@alphabet) else panic("an offered node has an unused symbol")
  proof an_offer_can_be_suggested(self, top, id, symbol)
  var symbols = @symbols_of(id)
  symbols.push(symbol)
  symbols
}

// Returns the deepest node that an indexed block offers, of those shallower than `length`.
fn Tree.deepest_offer(self, top: NodeId, length: Size) -> NodeId? {
  proved require @indexes.has(top)
  claim if result is some(id) { @offers(top, id) and @nodes[id].depth < length }
  claim every other: NodeId {
    if @offers(top, other) and @nodes[other].depth < length {
      result is some(id) and @nodes[other].depth <= @nodes[id].depth
    }
  }

  prove every id: NodeId {
    if @offers(top, id) { @indexes[top].offers(@nodes[id].depth, id) }
  } by {
    children_are_symbols(self, id)
  }

  @indexes[top].deepest_node(length)
}
