// Why a word that goes through the deepest opening leaves the most words free.

part of tree

// A word can only be suggested in a block if it stops at a node that the block offers.
proof fn a_suggestion_uses_an_offer(tree: Tree, top: Int, word: [Char]) {
  require tree.is_in_use(top), tree.could_suggest(word, tree.nodes[top].word, word.size)
  claim tree.nodes[tree.stop_of(word)].depth < word.size and tree.offers(top, tree.stop_of(word))

  id = tree.stop_of(word)
  node = tree.nodes[id]
  free_past_an_opening(tree, word, id)
  if node.depth < tree.nodes[top].depth { has_a_child_toward(tree, id, top) }
  prove tree.is_under(id, top)
  the_flag_is_right(tree, top)
  the_flag_is_right(tree, id)
  prove node.is_in_reserved_block == tree.nodes[top].is_in_reserved_block
  prove if node.reserves(word[node.depth]) { tree.has_reserved(word[..node.depth + 1]) }
}

proof fn an_offer_can_be_suggested(tree: Tree, top: Int, id: Int, symbol: Char) {
  spec stem = tree.nodes[id].word + [symbol]

  require tree.offers(top, id), tree.alphabet.symbols.has(symbol), not tree.nodes[id].uses(symbol)

  claim tree.could_suggest(stem, tree.nodes[top].word, stem.size) and tree.stop_of(stem) == id

  the_stop_is_unique(tree, stem, id)
  free_past_an_opening(tree, stem, id)
  nodes_are_in_the_alphabet(tree, id)
  the_flag_is_right(tree, id)

  // A longer reserved prefix would lie inside the block that the top node is in.
  prove every prefix: List<Char> {
    if tree.has_reserved(prefix) and prefix.is_prefix_of(stem) {
      prefix.size <= tree.nodes[top].depth
    }
  } by {
    if tree.find_keeper(prefix) is some(keeper) and prefix.size > tree.nodes[top].depth {
      a_reserved_block_flags_its_nodes(tree, tree.keeper_of(top), keeper)
    }
  }
}

// Once a word has left the tree, it doesn't matter how it goes on.
proof fn any_ending_is_as_good(tree: Tree, start: [Char], stem: [Char], word: [Char]) {
  require tree.could_suggest(stem, start, stem.size), stem.is_prefix_of(word)
  require every symbol in word { tree.alphabet.symbols.has(symbol) }
  claim tree.could_suggest(word, start, word.size)
  claim every rival: List<Char> {
    if tree.is_candidate(rival, word.size)
        and tree.nodes[tree.stop_of(rival)].depth <= tree.nodes[tree.stop_of(stem)].depth {
      every length: Size {
        tree.count_left(rival, length) <= tree.count_left(word, length)
      }
    }
  } by {
    prove every length: Size {
      tree.count_left(rival, length) <= tree.count_left(word, length)
    } by {
      deeper_leaves_more(tree, word, tree.stop_of(stem), rival, length)
    }
  }

  stop = tree.stop_of(stem)
  free_past_an_opening(tree, stem, stop)
  free_past_an_opening(tree, word, stop)
}

// How many free words of this length clash with a new code.
spec fn Tree.used_up(self, code: [Char], length: Int) -> Int {
  all_words(@alphabet.symbols, length).count(word => @is_free(word) and clash(word, code))
}

// Up to its own length, a new code uses up only its beginnings that are past its opening.
proof fn short_words_used_up(tree: Tree, code: [Char], stop: Int, length: Int) {
  require tree.is_candidate(code, code.size), tree.stops_at(code, stop), 0 <= length <= code.size
  claim tree.used_up(code, length) == Int(tree.nodes[stop].depth < length)

  start = code[..length]
  free_past_an_opening(tree, start, tree.ancestor(stop, min(length, tree.nodes[stop].depth)))

  words.each_word_is_listed_once(tree.alphabet.symbols, length, start)
  prove every word in all_words(tree.alphabet.symbols, length) {
    clash(word, code) == (word == start)
  }
}

// Past its own length, a new code uses up all the words that it begins, wherever it is.
proof fn long_words_used_up(tree: Tree, code: [Char], stop: Int, length: Int) {
  require tree.is_candidate(code, code.size), tree.stops_at(code, stop), code.size <= length
  claim tree.used_up(code, length) == tree.alphabet.symbols.size.power(length - code.size)

  candidates = all_words(tree.alphabet.symbols, length)

  count_same(
    candidates,
    word => tree.is_free(word) and clash(word, code),
    word => code.is_prefix_of(word),
  )
  words.count_with_prefix(tree.alphabet.symbols, length, code)
}

proof fn deeper_leaves_more(tree: Tree, best: [Char], stop: Int, rival: [Char], length: Size) {
  require tree.is_candidate(best, best.size), tree.is_candidate(rival, best.size)
  require tree.stops_at(best, stop), tree.nodes[tree.stop_of(rival)].depth <= tree.nodes[stop].depth
  claim tree.count_left(rival, length) <= tree.count_left(best, length)

  spared_or_used_up(tree, best, all_words(tree.alphabet.symbols, length))
  spared_or_used_up(tree, rival, all_words(tree.alphabet.symbols, length))
  if length <= best.size {
    short_words_used_up(tree, best, stop, length)
    short_words_used_up(tree, rival, tree.stop_of(rival), length)
  } else {
    long_words_used_up(tree, best, stop, length)
    long_words_used_up(tree, rival, tree.stop_of(rival), length)
  }
}

proof fn spared_or_used_up(tree: Tree, code: [Char], candidates: [List<Char>]) {
  claim candidates.filter(word => tree.is_free(word)).count(word => not clash(word, code))
      + candidates.count(word => tree.is_free(word) and clash(word, code))
    == candidates.count(word => tree.is_free(word))
}
