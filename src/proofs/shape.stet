// Why the shape of the tree says which words clash with its codes.

part of tree

// The node at this depth, on the way from the root to another.
spec fn Tree.ancestor(self, id: Int, depth: Int) -> Int {
  opaque

  require @is_in_use(id), 0 <= depth <= @nodes[id].depth
  decreases @nodes[id].depth
  claim @is_in_use(result) and @nodes[result].word == @nodes[id].word[..depth]
  claim if depth < @nodes[id].depth {
    @nodes[result].children.has(@nodes[id].word[depth])
  } else {
    result == id
  }

  if @nodes[id].link is some(link) and depth < @nodes[id].depth {
    @ancestor(link.parent, depth)
  } else {
    id
  }
}

proof fn a_child_adds_its_symbol(tree: Tree, parent: Int, symbol: Char) {
  require tree.is_in_use(parent)
  claim if tree.nodes[parent].children.get(symbol) is some(child) {
    tree.is_in_use(child) and tree.nodes[child].word == tree.nodes[parent].word + [symbol]
  }
}

// If one node's word begins a deeper one's, then it has a child that leads there.
proof fn has_a_child_toward(tree: Tree, upper: Int, lower: Int) {
  require tree.is_in_use(upper), tree.is_in_use(lower)
  require tree.nodes[upper].word.is_prefix_of(tree.nodes[lower].word)
  claim upper == lower
    or (tree.nodes[upper].depth < tree.nodes[lower].depth
      and tree.nodes[upper].children.has(tree.nodes[lower].word[tree.nodes[upper].depth]))

  prove tree.ancestor(lower, tree.nodes[upper].depth) == upper
}

proof fn all_else_is_under_a_child(tree: Tree, parent: Int) {
  require tree.is_in_use(parent)
  claim every id, node in tree.nodes {
    if tree.is_under(id, parent) and id != parent {
      tree.nodes[parent].depth < node.depth
        and tree.nodes[parent].children.get(node.word[tree.nodes[parent].depth]) is some(child)
        and tree.is_under(id, child)
    }
  } by {
    has_a_child_toward(tree, parent, id)
  }
}

spec fn greatest_depth(nodes: [Node]) -> Int {
  opaque

  claim every node in nodes { node.depth <= result }

  last = nodes.last() else return 0
  max(greatest_depth(nodes[..nodes.size - 1]), last.depth)
}

// A leaf that's at or below a node.
spec fn Tree.leaf_below(self, id: Int) -> Int {
  opaque

  require @is_in_use(id)
  decreases greatest_depth(@nodes) - @nodes[id].depth
  claim @is_in_use(result) and @nodes[result].children.is_empty()
  claim @nodes[id].word.is_prefix_of(@nodes[result].word)

  children = @nodes[id].children
  if children.is_empty() { id } else { @leaf_below(children[children.key_at(0)]) }
}

proof fn nothing_lies_past_an_opening(tree: Tree, word: [Char], stop: Int) {
  require tree.stops_at(word, stop)
  claim if tree.nodes[stop].depth < word.size {
    every node in tree.nodes { not word.is_prefix_of(node.word) }
  }

  prove every id, node in tree.nodes {
    if tree.nodes[stop].depth < word.size and word.is_prefix_of(node.word) { false }
  } by {
    has_a_child_toward(tree, stop, id)
  }
}

// A code that clashes with a word is where that word stops, or else is below the whole word.
proof fn clash_is_at_the_stop(tree: Tree, word: [Char], stop: Int, code: Int) {
  require tree.stops_at(word, stop), 0 <= code < tree.nodes.size
  require tree.nodes[code].is_code(), clash(tree.nodes[code].word, word)
  claim code == stop
    or (tree.nodes[stop].word == word
      and not tree.nodes[stop].children.is_empty()
      and word.size < tree.nodes[code].depth)

  if tree.nodes[code].depth <= tree.nodes[stop].depth {
    has_a_child_toward(tree, code, stop)
  } else {
    has_a_child_toward(tree, stop, code)
  }
}

proof fn only_the_stop_can_begin(tree: Tree, word: [Char], stop: Int) {
  require tree.stops_at(word, stop)
  claim every code: List<Char> {
    if tree.has_code(code) and code.is_prefix_of(word) {
      code == tree.nodes[stop].word and tree.nodes[stop].is_code()
    }
  }

  prove every id, node in tree.nodes {
    if node.is_code() and node.word.is_prefix_of(word) { id == stop }
  } by {
    clash_is_at_the_stop(tree, word, stop, id)
  }
}

proof fn free_past_an_opening(tree: Tree, word: [Char], stop: Int) {
  require tree.stops_at(word, stop)
  claim tree.is_free(word)
    == (tree.nodes[stop].depth < word.size and not tree.nodes[stop].is_code())

  prove every id, node in tree.nodes {
    if node.is_code() and clash(node.word, word) { id == stop or tree.nodes[stop].word == word }
  } by {
    clash_is_at_the_stop(tree, word, stop, id)
  }

  nothing_lies_past_an_opening(tree, word, stop)

  // Every leaf but the root is a code or keeps a reserved prefix.
  prove tree.is_in_use(tree.leaf_below(stop))
}

proof fn codes_that_clash_are_counted(tree: Tree, word: [Char], stop: Int) {
  spec node = tree.nodes[stop]

  require tree.stops_at(word, stop)

  claim every code: List<Char> {
    if tree.has_code(code) and clash(code, word) {
      tree.code_counts[stop] > 0 and (node.is_code() or node.word == word)
    }
  }

  claim if tree.code_counts[stop] > 0 {
    any code: List<Char> { tree.has_code(code) and node.word.is_prefix_of(code) }
  }

  prove every id, other in tree.nodes {
    if other.is_code() and clash(other.word, word) {
      has_code_at(tree.nodes, id, node.word) and (node.is_code() or node.word == word)
    }
  } by {
    clash_is_at_the_stop(tree, word, stop, id)
  }
}

// A word only stops at one node.
proof fn the_stop_is_unique(tree: Tree, word: [Char], stop: Int) {
  require tree.stops_at(word, stop)
  claim tree.stop_of(word) == stop

  // Whichever of two stops was shallower would have a child toward the other.
  if tree.nodes[stop].depth <= tree.nodes[tree.stop_of(word)].depth {
    has_a_child_toward(tree, stop, tree.stop_of(word))
  } else {
    has_a_child_toward(tree, tree.stop_of(word), stop)
  }
}

proof fn nodes_are_in_the_alphabet(tree: Tree, id: Int) {
  require tree.is_in_use(id)
  decreases tree.nodes[id].depth
  claim every symbol in tree.nodes[id].word { tree.alphabet.symbols.has(symbol) }

  if tree.nodes[id].link is some(link) { nodes_are_in_the_alphabet(tree, link.parent) }
}

pub proof fn codes_are_in_the_alphabet(tree: Tree, code: [Char]) {
  require tree.has_code(code)
  claim every symbol in code { tree.alphabet.symbols.has(symbol) }

  if tree.nodes.find_where(node => node.is_code() and node.word == code) is some(id) {
    nodes_are_in_the_alphabet(tree, id)
  }
}
