// Why a word that goes through the deepest opening leaves the most words free.

part of tree

// A word in the alphabet can only be free if it stops at a node that has an opening.
proof fn free_word_uses_an_opening(tree: Tree, word: [Char]) {
  require tree.is_candidate(word, word.size)
  claim tree.nodes[tree.stop_of(word)].depth < word.size
  claim tree.indexes[root].count_at(tree.nodes[tree.stop_of(word)].depth, tree.stop_of(word)) > 0

  id = tree.stop_of(word)
  free_past_an_opening(tree, word, id)
  children_are_symbols(tree, id)
}

// How many free words of this length clash with a new code.
spec fn Tree.used_up(self, code: [Char], length: Int) -> Int {
  all_words(@alphabet.symbols, length).count(word => @is_free(word) and clash(word, code))
}

// Up to its own length, a new code uses up only its beginnings that are past its opening.
proof fn short_words_used_up(tree: Tree, code: [Char], stop: Int, length: Int) {
  require tree.is_candidate(code, code.size), tree.stops_at(code, stop), 0 <= length <= code.size
  claim tree.used_up(code, length) == Int(tree.nodes[stop].depth < length)

  start = code[..length]
  free_past_an_opening(tree, start, tree.ancestor(stop, min(length, tree.nodes[stop].depth)))

  words.each_word_is_listed_once(tree.alphabet.symbols, length, start)
  prove every word in all_words(tree.alphabet.symbols, length) {
    clash(word, code) == (word == start)
  }
}

// Past its own length, a new code uses up all the words that it begins, wherever it is.
proof fn long_words_used_up(tree: Tree, code: [Char], stop: Int, length: Int) {
  require tree.is_candidate(code, code.size), tree.stops_at(code, stop), code.size <= length
  claim tree.used_up(code, length) == tree.alphabet.symbols.size.power(length - code.size)

  candidates = all_words(tree.alphabet.symbols, length)

  count_same(
    candidates,
    word => tree.is_free(word) and clash(word, code),
    word => code.is_prefix_of(word),
  )
  words.count_with_prefix(tree.alphabet.symbols, length, code)
}

proof fn deeper_leaves_more(tree: Tree, best: [Char], stop: Int, rival: [Char], length: Size) {
  require tree.is_candidate(best, best.size), tree.is_candidate(rival, best.size)
  require tree.stops_at(best, stop), tree.nodes[tree.stop_of(rival)].depth <= tree.nodes[stop].depth
  claim tree.count_left(rival, length) <= tree.count_left(best, length)

  spared_or_used_up(tree, best, all_words(tree.alphabet.symbols, length))
  spared_or_used_up(tree, rival, all_words(tree.alphabet.symbols, length))
  if length <= best.size {
    short_words_used_up(tree, best, stop, length)
    short_words_used_up(tree, rival, tree.stop_of(rival), length)
  } else {
    long_words_used_up(tree, best, stop, length)
    long_words_used_up(tree, rival, tree.stop_of(rival), length)
  }
}

proof fn spared_or_used_up(tree: Tree, code: [Char], candidates: [List<Char>]) {
  claim candidates.filter(word => tree.is_free(word)).count(word => not clash(word, code))
      + candidates.count(word => tree.is_free(word) and clash(word, code))
    == candidates.count(word => tree.is_free(word))
}
