// Why the index of openings gives the number of free words.

part of tree

// The node at which a word stops.
spec fn Tree.stop_of(self, word: [Char]) -> NodeId {
  opaque

  decreases word.size
  claim @stops_at(word, result)

  last = word.last() else return root
  above = @stop_of(word[..word.size - 1])
  if @nodes[above].depth == word.size - 1 {
    @nodes[above].children.get(last) else above
  } else {
    above
  }
}

// The number of openings that this word's node has, or 0 if it has no node.
spec fn Tree.openings_after(self, word: [Char]) -> Int {
  @indexes[root].count_at(word.size, @stop_of(word))
}

proof fn children_are_symbols(tree: Tree, id: Int) {
  require 0 <= id < tree.nodes.size
  claim tree.alphabet.symbols.count(symbol => not tree.nodes[id].children.has(symbol))
    == tree.alphabet.symbols.size - tree.nodes[id].children.size

  children = tree.nodes[id].children
  keys = children.entry_list().map(entry => entry.key)
  used = tree.alphabet.symbols.filter(symbol => children.has(symbol))
  alphabet.has_no_repeats(tree.alphabet)
  prove every symbol: Char { keys.count_of(symbol) == Int(children.has(symbol)) }
  prove every symbol: Char { used.count_of(symbol) == Int(children.has(symbol)) }
  prove is_permutation(keys, used)
}

// A word is free if it extends a free word by one symbol, or ends at an opening.
proof fn free_with_one_more(tree: Tree, word: [Char], symbol: Char) {
  spec stop = tree.nodes[tree.stop_of(word)]

  claim tree.is_free(word + [symbol])
    == if stop.depth < word.size {
      tree.is_free(word)
    } else {
      not stop.is_code() and not stop.children.has(symbol)
    }

  id = tree.stop_of(word)
  if stop.depth == word.size and stop.children.get(symbol) is some(child) {
    free_past_an_opening(tree, word + [symbol], child)
  } else {
    free_past_an_opening(tree, word + [symbol], id)
  }
}

proof fn free_extensions(tree: Tree, word: [Char]) {
  claim tree.alphabet.symbols.count(symbol => tree.is_free(word + [symbol]))
    == (if tree.is_free(word) { tree.alphabet.symbols.size } else { 0 }) + tree.openings_after(word)

  symbols = tree.alphabet.symbols
  id = tree.stop_of(word)
  stop = tree.nodes[id]
  free_past_an_opening(tree, word, id)
  if stop.depth < word.size or stop.is_code() {
    prove every symbol in symbols { tree.is_free(word + [symbol]) == tree.is_free(word) } by {
      free_with_one_more(tree, word, symbol)
    }
  } else {
    // The word's free extensions are its node's openings.
    prove every symbol in symbols {
      tree.is_free(word + [symbol]) == not stop.children.has(symbol)
    } by {
      free_with_one_more(tree, word, symbol)  // This is the lemma's other case.
    }

    children_are_symbols(tree, id)
  }
}

// Each node has just one word, so adding up the openings by word or by node gives the same total.
proof fn openings_add_up(tree: Tree, depth: Size) {
  claim all_words(tree.alphabet.symbols, depth).sum(word => tree.openings_after(word))
    == tree.indexes[root].total_at(depth)

  rows = all_words(tree.alphabet.symbols, depth)
  ids = tree.indexes[root].nodes_at(depth)

  prove every word in rows {
    tree.openings_after(word) == ids.sum(id => tree.share(word, id))
  } by {
    words.sum_of_one(ids, tree.stop_of(word), id => tree.share(word, id))
  }

  prove every id in ids {
    tree.indexes[root].count_at(depth, id) == rows.sum(word => tree.share(word, id))
  } by {
    nodes_are_in_the_alphabet(tree, id)
    has_a_child_toward(tree, tree.stop_of(tree.nodes[id].word), id)
    words.each_word_is_listed_once(tree.alphabet.symbols, depth, tree.nodes[id].word)
    words.sum_of_one(rows, tree.nodes[id].word, word => tree.share(word, id))
  }

  sum_by_rows_or_columns(
    rows,
    ids,
    (word, id) => tree.share(word, id),
    word => tree.openings_after(word),
    id => tree.indexes[root].count_at(depth, id),
  )
}

// A cell in a table that has a row for each word, and a column for each node.
spec fn Tree.share(self, word: [Char], id: NodeId) -> Int {
  if id == @stop_of(word) { @openings_after(word) } else { 0 }
}

proof fn openings_count_the_free_words(tree: Tree, length: Size) {
  decreases length
  claim tree.free_words(length).size
    == tree.indexes[root].codes_through(length, tree.alphabet.symbols.size)

  if length > 0 {
    symbols = tree.alphabet.symbols
    shorter = all_words(symbols, length - 1)
    openings_count_the_free_words(tree, length - 1)
    openings_add_up(tree, length - 1)
    free_extensions_add_up(tree, shorter)
    words.count_extended(shorter, symbols, word => tree.is_free(word))
  }
}

proof fn free_extensions_add_up(tree: Tree, stems: [List<Char>]) {
  decreases stems.size
  claim stems.sum(word => tree.alphabet.symbols.count(symbol => tree.is_free(word + [symbol])))
    == stems.count(word => tree.is_free(word)) * tree.alphabet.symbols.size
      + stems.sum(word => tree.openings_after(word))

  if stems.last() is some(last) {
    free_extensions_add_up(tree, stems[..stems.size - 1])
    free_extensions(tree, last)
  }
}
