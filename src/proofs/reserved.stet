// Why a node's flag says whether it's in a reserved block.

part of tree

// The node that keeps the reserved prefix whose block this node is in.
spec fn Tree.keeper_of(self, id: Int) -> Int {
  opaque

  require @is_in_use(id), @nodes[id].is_in_reserved_block
  decreases @nodes[id].depth
  claim @is_under(id, result) and @nodes[result].depth < @nodes[id].depth
  claim @nodes[result].reserves(@nodes[id].word[@nodes[result].depth])

  link = @nodes[id].link else return root
  if @nodes[link.parent].is_in_reserved_block { @keeper_of(link.parent) } else { link.parent }
}

proof fn a_reserved_block_flags_its_nodes(tree: Tree, keeper: Int, id: Int) {
  require tree.is_under(id, keeper), tree.nodes[keeper].depth < tree.nodes[id].depth
  require tree.nodes[keeper].reserves(tree.nodes[id].word[tree.nodes[keeper].depth])
  decreases tree.nodes[id].depth
  claim tree.nodes[id].is_in_reserved_block

  if tree.nodes[id].link is some(link)
      and tree.nodes[link.parent].depth > tree.nodes[keeper].depth {
    a_reserved_block_flags_its_nodes(tree, keeper, link.parent)
  }
}

proof fn the_flag_is_right(tree: Tree, id: Int) {
  spec node = tree.nodes[id]

  require tree.is_in_use(id)

  claim if node.is_in_reserved_block {
    tree.has_reserved(node.word[..tree.nodes[tree.keeper_of(id)].depth + 1])
  }

  claim every prefix: List<Char> {
    if tree.has_reserved(prefix) and prefix.is_prefix_of(node.word) { node.is_in_reserved_block }
  } by {
    if tree.find_keeper(prefix) is some(keeper) {
      a_reserved_block_flags_its_nodes(tree, keeper, id)
    }
  }
}

// Of the reserved prefixes that begin a word, only one can go past the node where the word stops.
proof fn reserved_past_the_stop(tree: Tree, word: [Char], stop: Int) {
  spec node = tree.nodes[stop]

  require tree.stops_at(word, stop)

  claim every prefix: List<Char> {
    if tree.has_reserved(prefix) and prefix.is_prefix_of(word) and prefix.size > node.depth {
      prefix.size == node.depth + 1 and node.reserves(word[node.depth])
    }
  } by {
    if tree.find_keeper(prefix) is some(keeper) { has_a_child_toward(tree, stop, keeper) }
  }
}

spec fn Tree.find_keeper(self, prefix: [Char]) -> Int? {
  opaque

  claim (result is not none) == @has_reserved(prefix)
  claim if result is some(keeper) { @is_in_use(keeper) and @nodes[keeper].keeps(prefix) }

  @nodes.find_where(node => node.keeps(prefix))
}

// The nodes of a block that has no smaller reserved one all have the same flag.
proof fn a_block_is_flagged_alike(tree: Tree, parent: Int, symbol: Char, id: Int) {
  spec prefix = tree.nodes[parent].word + [symbol]

  require tree.is_in_use(parent), tree.is_in_use(id), tree.can_toggle(parent, symbol)
  require prefix.is_prefix_of(tree.nodes[id].word)
  decreases tree.nodes[id].depth

  claim tree.nodes[id].is_in_reserved_block == tree.nodes[parent].reserves(symbol)

  if tree.nodes[id].link is some(link) and tree.nodes[id].depth > prefix.size {
    a_block_is_flagged_alike(tree, parent, symbol, link.parent)
  }
}

pub proof fn reserved_are_in_the_alphabet(tree: Tree, prefix: [Char]) {
  require tree.has_reserved(prefix)
  claim every symbol in prefix { tree.alphabet.symbols.has(symbol) }

  if tree.find_keeper(prefix) is some(keeper) { nodes_are_in_the_alphabet(tree, keeper) }
}

// This restates `is_free` in terms of words, without the nodes.
pub proof fn free_words_have_no_obstacle(tree: Tree, word: [Char]) {
  claim tree.is_free(word)
    == (word.size > 0
      and (every code: List<Char> {
        if tree.has_code(code) { not clash(code, word) }
      })
      and every prefix: List<Char> {
        if tree.has_reserved(prefix) { not words.swallows(word, prefix) }
      })

  prove every node in tree.nodes {
    if node.reserved is some(symbols) { tree.has_reserved(node.word + [symbols.value.key_at(0)]) }
  }
}

proof fn a_reserved_block_can_toggle(tree: Tree, parent: Int, symbol: Char) {
  require tree.is_in_use(parent), tree.nodes[parent].reserves(symbol)
  claim tree.can_toggle(parent, symbol)

  prove every id, node in tree.nodes {
    if (tree.nodes[parent].word + [symbol]).is_prefix_of(node.word) { node.is_in_reserved_block }
  } by {
    a_reserved_block_flags_its_nodes(tree, parent, id)
  }
}

proof fn a_block_that_overlaps_no_other_can_toggle(tree: Tree, parent: Int, symbol: Char) {
  require tree.is_in_use(parent)
  require every word: List<Char> {
    if tree.has_reserved(word) { not clash(word, tree.nodes[parent].word + [symbol]) }
  }

  claim tree.can_toggle(parent, symbol)

  the_flag_is_right(tree, parent)
  prove every node in tree.nodes {
    if node.reserved is some(symbols) { tree.has_reserved(node.word + [symbols.value.key_at(0)]) }
  }
}
