// The tree's reserved prefixes.

part of tree

// Returns the reserved prefix that begins the text, or equals it.
pub fn Tree.reserved_above(self, text: Str) -> Text? {
  var id = root
  for symbol in text.chars {
    if @nodes[id].reserves(symbol) { return text.first_chars(@nodes[id].depth + 1) }
    id = @nodes[id].children.get(symbol) else break
  }

  none
}

// Returns the reserved prefixes that the text would swallow.
pub fn Tree.reserved_below(self, text: Str) -> Set<Text> {
  var prefixes = Set<Text>()
  top = @node_for(text) else return prefixes
  for id in @nodes_under(top) {
    reserved = @nodes[id].reserved else continue
    stem = @symbols_of(id)
    for symbol in reserved.value { prefixes.put(words.text_of(stem + [symbol])) }
  }

  prefixes
}

// Reserves a prefix that's in the alphabet, that no code swallows, and that overlaps no other.
pub fn Tree.reserve(edit self, prefix: Str) {
  (stem, symbol) = words.split_last(prefix)
  if @node_for(stem) is none { @add(stem) }  // It's a code only until the next line.
  @set_reserved(@follow(stem), symbol, true)
}

// Releases one of the reserved prefixes, along with the nodes that nothing else needs.
pub fn Tree.release(edit self, prefix: Str) {
  (stem, symbol) = words.split_last(prefix)
  parent = @follow(stem)
  @set_reserved(parent, symbol, false)
  if @nodes[parent].is_code() { @remove(stem) }
}

fn Tree.set_reserved(edit self, parent: NodeId, symbol: Char, is_reserved: Bool) {
  blocks = @blocks_around(parent)
  inside = if @nodes[parent].children.get(symbol) is some(top) {
    @nodes_under(top)
  } else {
    List<NodeId>()
  }

  was_code = @nodes[parent].is_code()
  @nodes[parent].set_reserved(symbol, is_reserved, @alphabet)
  count_code(edit @code_counts, @nodes, parent, Int(@nodes[parent].is_code()) - Int(was_code))
  reindex(edit @indexes, blocks, @nodes, parent, @alphabet)

  // The indexes inside the block don't change, since their top nodes change along with the rest.
  for id in inside {
    @nodes[id].is_in_reserved_block = is_reserved
    reindex(edit @indexes, blocks, @nodes, id, @alphabet)
  }
}

fn Node.set_reserved(edit self, symbol: Char, is_reserved: Bool, alphabet: Alphabet) {
  var symbols = @reserved.take() else Box.of(Set<Char>())
  if is_reserved { symbols.value.add(symbol) } else { symbols.value.swap_remove(symbol) }
  if not symbols.value.is_empty() { @reserved = symbols }
  if @uses(symbol) { @mark_used(symbol, alphabet) } else { @mark_unused(symbol, alphabet) }
}
