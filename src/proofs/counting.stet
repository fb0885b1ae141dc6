// Why the index of openings gives the number of free words.

part of tree

// The node at which a word stops.
spec fn Tree.stop_of(self, word: [Char]) -> NodeId {
  opaque

  decreases word.size
  claim @stops_at(word, result)

  last = word.last() else return root
  above = @stop_of(word[..word.size - 1])
  if @nodes[above].depth == word.size - 1 {
    @nodes[above].children.get(last) else above
  } else {
    above
  }
}

// The number of openings that the index has for this word's node, or 0 if it has no node.
spec fn Tree.openings_after(self, index: Openings, word: [Char]) -> Int {
  index.count_at(word.size, @stop_of(word))
}

proof fn children_are_symbols(tree: Tree, id: Int) {
  require 0 <= id < tree.nodes.size
  claim tree.alphabet.symbols.count(symbol => not tree.nodes[id].children.has(symbol))
    == tree.alphabet.symbols.size - tree.nodes[id].children.size

  children = tree.nodes[id].children
  keys = children.entry_list().map(entry => entry.key)
  used = tree.alphabet.symbols.filter(symbol => children.has(symbol))
  alphabet.has_no_repeats(tree.alphabet)
  prove every symbol: Char { keys.count_of(symbol) == Int(children.has(symbol)) }
  prove every symbol: Char { used.count_of(symbol) == Int(children.has(symbol)) }
  prove is_permutation(keys, used)
}

proof fn there_is_room_for_a_child(tree: Tree, id: Int, symbol: Char) {
  require 0 <= id < tree.nodes.size
  require tree.alphabet.symbols.has(symbol), not tree.nodes[id].children.has(symbol)
  claim tree.nodes[id].children.size < tree.alphabet.symbols.size

  children_are_symbols(tree, id)
}

// A word is free if it extends a free word by one symbol, or ends at an opening.
proof fn free_with_one_more(tree: Tree, word: [Char], symbol: Char) {
  spec stop = tree.nodes[tree.stop_of(word)]

  claim tree.is_free(word + [symbol])
    == if stop.depth < word.size {
      tree.is_free(word)
    } else {
      not stop.is_code() and not stop.children.has(symbol)
    }

  id = tree.stop_of(word)
  if stop.depth == word.size and stop.children.get(symbol) is some(child) {
    free_past_an_opening(tree, word + [symbol], child)
  } else {
    free_past_an_opening(tree, word + [symbol], id)
  }
}

proof fn free_extensions(tree: Tree, top: Int, index: Openings, word: [Char]) {
  spec start = tree.nodes[top].word

  require tree.is_in_use(top), is_index_of(index, tree.nodes, top, tree.alphabet)
  require word.size <= Size.largest()  // An index only describes depths that are Sizes.

  claim tree.alphabet.symbols.count(symbol => tree.is_free_in(start, word + [symbol]))
    == (if tree.is_free_in(start, word) { tree.alphabet.symbols.size } else { 0 })
      + tree.openings_after(index, word)

  symbols = tree.alphabet.symbols
  id = tree.stop_of(word)
  stop = tree.nodes[id]
  free_past_an_opening(tree, word, id)
  prove is_recorded(index, tree.nodes, top, id, tree.alphabet)
  if not start.is_prefix_of(word) {
    // One more symbol could only make the block's own prefix, which has a node and so isn't free.
    free_past_an_opening(tree, start, top)
    prove every symbol in symbols { not tree.is_free_in(start, word + [symbol]) }
  } else if stop.depth < word.size or stop.is_code() {
    prove every symbol in symbols {
      tree.is_free_in(start, word + [symbol]) == tree.is_free(word)
    } by {
      free_with_one_more(tree, word, symbol)
    }
  } else {
    // The word's free extensions are its node's openings.
    prove every symbol in symbols {
      tree.is_free_in(start, word + [symbol]) == not stop.children.has(symbol)
    } by {
      free_with_one_more(tree, word, symbol)  // This is the lemma's other case.
    }

    children_are_symbols(tree, id)
  }
}

// Each node has just one word, so adding up the openings by word or by node gives the same total.
proof fn openings_add_up(tree: Tree, top: Int, index: Openings, depth: Size) {
  require is_index_of(index, tree.nodes, top, tree.alphabet)
  claim all_words(tree.alphabet.symbols, depth).sum(word => tree.openings_after(index, word))
    == index.total_at(depth)

  rows = all_words(tree.alphabet.symbols, depth)
  ids = index.nodes_at(depth)

  prove every word in rows {
    tree.openings_after(index, word) == ids.sum(id => tree.share(index, word, id))
  } by {
    words.sum_of_one(ids, tree.stop_of(word), id => tree.share(index, word, id))
  }

  prove every id in ids {
    index.count_at(depth, id) == rows.sum(word => tree.share(index, word, id))
  } by {
    nodes_are_in_the_alphabet(tree, id)
    has_a_child_toward(tree, tree.stop_of(tree.nodes[id].word), id)
    words.each_word_is_listed_once(tree.alphabet.symbols, depth, tree.nodes[id].word)
    words.sum_of_one(rows, tree.nodes[id].word, word => tree.share(index, word, id))
  }

  sum_by_rows_or_columns(
    rows,
    ids,
    (word, id) => tree.share(index, word, id),
    word => tree.openings_after(index, word),
    id => index.count_at(depth, id),
  )
}

// A cell in a table that has a row for each word, and a column for each node.
spec fn Tree.share(self, index: Openings, word: [Char], id: NodeId) -> Int {
  if id == @stop_of(word) { @openings_after(index, word) } else { 0 }
}

proof fn openings_count_the_free_words(tree: Tree, top: Int, index: Openings, length: Size) {
  spec start = tree.nodes[top].word

  require tree.is_in_use(top), is_index_of(index, tree.nodes, top, tree.alphabet)
  decreases length

  claim tree.free_words_in(start, length) == index.codes_through(length, tree.alphabet.symbols.size)

  if length > 0 {
    symbols = tree.alphabet.symbols
    shorter = all_words(symbols, length - 1)
    openings_count_the_free_words(tree, top, index, length - 1)
    openings_add_up(tree, top, index, length - 1)
    free_extensions_add_up(tree, top, index, shorter)
    prefix = tree.nodes[top].word
    words.count_extended(shorter, symbols, word => tree.is_free_in(prefix, word))
  }
}

proof fn free_extensions_add_up(tree: Tree, top: Int, index: Openings, stems: [List<Char>]) {
  spec start = tree.nodes[top].word

  require tree.is_in_use(top), is_index_of(index, tree.nodes, top, tree.alphabet)
  require every word in stems { word.size <= Size.largest() }
  decreases stems.size

  claim stems.sum(
    word => tree.alphabet.symbols.count(symbol => tree.is_free_in(start, word + [symbol]))
  )
    == stems.count(word => tree.is_free_in(start, word)) * tree.alphabet.symbols.size
      + stems.sum(word => tree.openings_after(index, word))

  if stems.last() is some(last) {
    free_extensions_add_up(tree, top, index, stems[..stems.size - 1])
    free_extensions(tree, top, index, last)
  }
}

// All the words of a block stop at the same node, if the block has none or is only a code.
proof fn a_block_without_a_node_stops_alike(tree: Tree, start: [Char], stop: Int) {
  spec node = tree.nodes[stop]

  require tree.stops_at(start, stop)

  claim every word: List<Char> {
    if start.is_prefix_of(word) and (node.is_code() or node.depth < start.size) {
      tree.stop_of(word) == stop and tree.is_free(word) == not node.is_code()
    }
  } by {
    the_stop_is_unique(tree, word, stop)
    free_past_an_opening(tree, word, stop)
  }
}

// Such a block is wholly free, or not at all.
proof fn count_without_a_node(tree: Tree, start: [Char], stop: Int, length: Int) {
  spec node = tree.nodes[stop]

  require tree.stops_at(start, stop), every symbol in start { tree.alphabet.symbols.has(symbol) }

  claim if node.is_code() or length < start.size {
    tree.free_words_in(start, length) == 0
  } else if node.depth < start.size {
    tree.free_words_in(start, length) == big.power(tree.alphabet.symbols.size, length - start.size)
  }

  candidates = all_words(tree.alphabet.symbols, length)
  a_block_without_a_node_stops_alike(tree, start, stop)
  if node.is_code() or length < start.size {
    prove every word in candidates { not tree.is_free_in(start, word) }
  } else if node.depth < start.size {
    count_same(candidates, word => tree.is_free_in(start, word), word => start.is_prefix_of(word))
    words.count_with_prefix(tree.alphabet.symbols, length, start)
    powers_agree(tree.alphabet.symbols.size, length - start.size)
  }
}

proof fn powers_agree(base: Int, exponent: Int) {
  require exponent >= 0
  claim big.power(base, exponent) == base.power(exponent)
}
