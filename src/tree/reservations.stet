// The tree's reserved prefixes.

part of tree

// Returns the reserved prefix that begins the text, or equals it.
pub fn Tree.reserved_above(self, text: Str) -> Text? {
  claim if result is some(prefix) {
    @has_reserved(word_of(prefix)) and word_of(prefix).is_prefix_of(word_of(text))
  }

  claim if result is none {
    every prefix: List<Char> {
      if @has_reserved(prefix) { not prefix.is_prefix_of(word_of(text)) }
    }
  }

  var id = root
  for symbol in text.chars {
    invariant @is_in_use(id) and @nodes[id].word + _rest.chars.remaining() == word_of(text)
    invariant not @nodes[id].is_in_reserved_block

    proof words.first_chars_are_first_symbols(text, @nodes[id].depth + 1)
    if @nodes[id].reserves(symbol) { return text.first_chars(@nodes[id].depth + 1) }
    id = @nodes[id].children.get(symbol) else break
  }

  proof the_flag_is_right(self, id)
  proof reserved_past_the_stop(self, word_of(text), id)
  none
}

// Returns the reserved prefixes that the text would swallow.
pub fn Tree.reserved_below(self, text: Str) -> Set<Text> {
  claim every prefix: Text {
    result.has(prefix)
      == (@has_reserved(word_of(prefix)) and words.swallows(word_of(text), word_of(prefix)))
  }

  var prefixes = Set<Text>()
  ids = @nodes_in(text)
  for at, id in ids {
    invariant every prefix: Text {
      prefixes.has(prefix) == any done in ids[..at] { @nodes[done].keeps(word_of(prefix)) }
    }

    @add_reserved_to(edit prefixes, id)
  }

  prefixes
}

// Adds the reserved prefixes that one node keeps.
fn Tree.add_reserved_to(self, edit prefixes: Set<Text>, id: NodeId) {
  proved require id < @nodes.size
  claim every prefix: Text {
    prefixes.has(prefix) == ((old prefixes).has(prefix) or @nodes[id].keeps(word_of(prefix)))
  }

  reserved = @nodes[id].reserved else return
  stem = @symbols_of(id)
  for symbol in reserved.value {
    invariant every prefix: Text {
      prefixes.has(prefix)
        == ((old prefixes).has(prefix)
          or (@nodes[id].keeps(word_of(prefix)) and not _rest.has(word_of(prefix)[stem.size])))
    }

    prefixes.put(words.text_of(copy stem + [symbol]))
  }
}

// Reserves a prefix that's in the alphabet, that no code swallows, and that overlaps no other.
pub fn Tree.reserve(edit self, prefix: Str) {
  spec added = word_of(prefix)

  proved require not prefix.is_empty() and every symbol in added { @alphabet.symbols.has(symbol) }
  proved require every word: List<Char> {
    if @has_code(word) { not words.swallows(word, added) }
  }

  proved require every word: List<Char> {
    if @has_reserved(word) { not clash(word, added) }
  }

  claim identical(@alphabet, old @alphabet)
  claim every word: List<Char> { @has_code(word) == (old self).has_code(word) }
  claim every word: List<Char> {
    @has_reserved(word) == (word == added or (old self).has_reserved(word))
  }

  (stem, symbol) = words.split_last(prefix)

  // The stem needs a node to keep the symbol, and only `add` makes nodes. Its new leaf looks like a
  // code, but stops being one as soon as the symbol is reserved.
  if @node_for(stem) is none { @add(stem) }
  parent = @node_for(stem) else panic("the stem has a node")
  proof a_block_that_overlaps_no_other_can_toggle(self, parent, symbol)
  @set_reserved(parent, symbol, true)
}

// Releases one of the reserved prefixes, along with the nodes that nothing else needs.
pub fn Tree.release(edit self, prefix: Str) {
  spec removed = word_of(prefix)

  proved require @has_reserved(removed)
  claim identical(@alphabet, old @alphabet)
  claim every word: List<Char> { @has_code(word) == (old self).has_code(word) }
  claim every word: List<Char> {
    @has_reserved(word) == (word != removed and (old self).has_reserved(word))
  }

  (stem, symbol) = words.split_last(prefix)
  parent = @node_for(stem) else panic("the stem has a node")
  proof a_reserved_block_can_toggle(self, parent, symbol)
  @set_reserved(parent, symbol, false)

  // If the stem's node was only there for this prefix, it's now a bare leaf, which looks like a
  // code though nobody stored one. Removing that code takes away the nodes that only the prefix
  // needed.
  if @nodes[parent].is_code() { @remove(stem) }
}

// Reserves or releases the block whose prefix is a node's word and one more symbol. No node comes
// or goes, but a leaf is a code just when it keeps no prefix, so the counts may change.
fn Tree.set_reserved(edit self, parent: NodeId, symbol: Char, is_reserved: Bool) {
  spec stem = (old @nodes)[parent].word
  spec prefix = stem + [symbol]

  proved require @is_in_use(parent)
    and @nodes[parent].depth < Size.max_items()
    and @can_toggle(parent, symbol)
    and @alphabet.symbols.has(symbol)
  claim identical(@alphabet, old @alphabet)
  claim @is_in_use(parent) and @nodes[parent].word == stem
  claim if is_reserved { not @nodes[parent].is_code() }
  claim every word: List<Char> {
    @has_code(word)
      == if word == stem { @nodes[parent].is_code() } else { (old self).has_code(word) }
  }

  claim every word: List<Char> {
    @has_reserved(word) == if word == prefix { is_reserved } else { (old self).has_reserved(word) }
  }

  blocks = @blocks_around(parent)
  inside = @nodes_past(parent, symbol)
  prove every id in inside {
    @nodes[id].is_in_reserved_block == @nodes[parent].reserves(symbol)
  } by {
    a_block_is_flagged_alike(self, parent, symbol, id)
  }

  was_code = @nodes[parent].is_code()
  @nodes[parent].set_reserved(symbol, is_reserved, @alphabet)
  count_code(edit @code_counts, @nodes, parent, Int(@nodes[parent].is_code()) - Int(was_code))
  reindex(edit @indexes, blocks, @nodes, parent, @alphabet)
  proof the_indexes_follow(old self, @nodes, @indexes, parent, leaf: none)

  flag_nodes(edit @nodes, edit @indexes, blocks, inside, is_reserved, @alphabet)
  proof the_counts_follow(old self, @nodes, @code_counts, parent, leaf: none)
}

// Returns the nodes of the block whose prefix is a node's word and one more symbol.
fn Tree.nodes_past(self, parent: NodeId, symbol: Char) -> List<NodeId> {
  spec prefix = @nodes[parent].word + [symbol]

  proved require @is_in_use(parent)
  claim every id: NodeId {
    result.has(id) == (@is_in_use(id) and prefix.is_prefix_of(@nodes[id].word))
  }

  if @nodes[parent].children.get(symbol) is some(top) { return @nodes_under(top) }
  proof nothing_lies_past_an_opening(self, prefix, parent)
  []
}

// Flags the nodes of a block, and tells the indexes around it. Those inside it don't change, since
// their top nodes are flagged along with the rest.
fn flag_nodes(
  edit nodes: List<Node>,
  edit indexes: Map<NodeId, Openings>,
  blocks: [NodeId],
  inside: [NodeId],
  is_reserved: Bool,
  alphabet: Alphabet,
) {
  proved require every node in nodes { node.fits(alphabet) }
  proved require every id in inside { id < nodes.size }
  proved require indexes.has(root) and every top, openings in indexes {
    top < nodes.size and is_index_of(openings, nodes, top, alphabet)
  }

  proved require every top, _ in indexes {
    if top == root or blocks.has(top) {
      not inside.has(top) and every id in inside { lies_under(nodes, id, top) }
    } else {
      every id: NodeId {
        if lies_under(nodes, id, top) {
          inside.has(id) == inside.has(top)
            and (not inside.has(id)
              or nodes[id].is_in_reserved_block == nodes[top].is_in_reserved_block)
        }
      }
    }
  }

  claim are_flagged(nodes, old nodes, inside, is_reserved)
  claim every node in nodes { node.fits(alphabet) }
  claim every top: NodeId { indexes.has(top) == (old indexes).has(top) }
  claim every top, openings in indexes { is_index_of(openings, nodes, top, alphabet) }

  for at, id in inside {
    invariant are_flagged(nodes, old nodes, inside[..at], is_reserved)
    invariant every node in nodes { node.fits(alphabet) }
    invariant every top: NodeId { indexes.has(top) == (old indexes).has(top) }
    invariant every top, openings in indexes {
      if top == root or blocks.has(top) {
        is_index_of(openings, nodes, top, alphabet)
      } else {
        identical(openings, (old indexes)[top])
      }
    }

    nodes[id].is_in_reserved_block = is_reserved
    reindex(edit indexes, blocks, nodes, id, alphabet)
  }
}

// The block whose prefix is the node's word and this symbol overlaps no other reserved one.
spec fn Tree.can_toggle(self, parent: Int, symbol: Char) -> Bool {
  0 <= parent < @nodes.size and not @nodes[parent].is_in_reserved_block and every node in @nodes {
    if (@nodes[parent].word + [symbol]).is_prefix_of(node.word) { node.reserved is none }
  }
}

spec fn are_flagged(nodes: [Node], before: [Node], ids: [NodeId], flag: Bool) -> Bool {
  nodes.size == before.size and every id, node in nodes {
    identical(node, Node {
      ..before[id],
      is_in_reserved_block: if ids.has(id) { flag } else { before[id].is_in_reserved_block },
    })
  }
}
