// A set of codes, kept as a trie. There's a node for each beginning of a code, and the codes are
// the leaves, so none can begin another.
//
// A reserved prefix is kept as its last symbol, in the node for the rest of it. So the words that
// would swallow a block have nodes, and aren't free, while the block itself has none until it's
// used. A leaf that keeps a reserved symbol isn't a code.
//
// The nodes are in one list, and nothing recurses, so a code can be of any length.
//
// This file has the tree's claims, and the terms that they use. What the tree does is in its parts.

part tree/nodes, tree/walking, tree/reading, tree/obstacles, tree/indexing, tree/free_counts
part tree/suggestions, tree/changing, tree/reservations
part proofs/shape, proofs/counting, proofs/suggesting, proofs/code_counts, proofs/indexes
part proofs/reserved

import big { Nat }
import ./alphabet { Alphabet }
import ./openings { Openings }
import ./rank_set { RankSet }
import ./words { all_words, clash, word_of }

// `spare` lists the nodes that have been removed, whose places can be used again. `code_counts` has
// the number of codes at or below each node. `indexes` has the openings at or below the root, and
// at or below some other nodes.
pub type Tree {
  pub readonly alphabet: Alphabet,
  nodes: List<Node>,
  spare: List<NodeId>,
  code_counts: List<Size>,
  indexes: Map<NodeId, Openings>,
}
  claim @nodes.size > 0 and @nodes[root].depth == 0
  claim every node in @nodes {
    node.depth == node.word.size and (node.link is none) == (node.depth == 0)
  }
  claim every node in @nodes { node.depth <= Size.max_items() }
  // The links up and the links down agree, and spell each node's word.
  claim every id, node in @nodes {
    if node.link is some(link) {
      @is_in_use(link.parent)
        and @nodes[link.parent].children.get(link.symbol) == id
        and node.word == @nodes[link.parent].word + [link.symbol]
    }
  }
  claim every parent, node in @nodes {
    every symbol: Char {
      if node.children.get(symbol) is some(child) {
        @alphabet.symbols.has(symbol)
          and child < @nodes.size
          and @nodes[child].link == Link { parent, symbol }
      }
    }
  }
  claim every a in 0..@nodes.size {
    every b in 0..@nodes.size {
      if @is_in_use(a) and @is_in_use(b) and @nodes[a].word == @nodes[b].word { a == b }
    }
  }
  claim every id in @spare { id < @nodes.size and not @is_in_use(id) }
  claim every j in 0..@spare.size {
    every i in 0..j { @spare[i] != @spare[j] }
  }
  claim every node in @nodes { node.fits(@alphabet) }
  // Reserved blocks don't overlap, and each node knows whether it's in one.
  claim every id, node in @nodes {
    if node.reserved is some(symbols) {
      @is_in_use(id)
        and node.depth < Size.max_items()
        and not node.is_in_reserved_block
        and not symbols.value.is_empty()
    }
  }
  claim every node in @nodes {
    every symbol: Char {
      if node.reserves(symbol) { @alphabet.symbols.has(symbol) }
    }
  }
  claim every node in @nodes {
    node.is_in_reserved_block
      == (node.link is some(link)
        and (@nodes[link.parent].is_in_reserved_block or @nodes[link.parent].reserves(link.symbol)))
  }
  // No count of codes or index of openings is ever out of date.
  claim @code_counts.size == @nodes.size
  claim every id, node in @nodes {
    if @is_in_use(id) {
      @code_counts[id] == codes_before(@nodes, @nodes.size, node.word)
    }
  }
  claim @indexes.has(root) and every top, _ in @indexes { @is_in_use(top) }
  claim every top, openings in @indexes { is_index_of(openings, @nodes, top, @alphabet) }

spec fn Tree.is_in_use(self, id: Int) -> Bool { is_used_in(@nodes, id) }

spec fn is_used_in(nodes: [Node], id: Int) -> Bool {
  0 <= id < nodes.size and (id == root or nodes[id].depth > 0)
}

// The node is the top one, or is somewhere below it.
spec fn Tree.is_under(self, id: Int, top: Int) -> Bool { lies_under(@nodes, id, top) }

spec fn lies_under(nodes: [Node], id: Int, top: Int) -> Bool {
  is_used_in(nodes, id) and is_used_in(nodes, top) and nodes[top].word.is_prefix_of(nodes[id].word)
}

pub spec fn Tree.has_code(self, word: [Char]) -> Bool {
  any node in @nodes { node.is_code() and node.word == word }
}

pub spec fn Tree.has_reserved(self, word: [Char]) -> Bool {
  any node in @nodes { node.keeps(word) }
}

pub spec fn Tree.reserves_as(self, other: Tree) -> Bool {
  every word: List<Char> { @has_reserved(word) == other.has_reserved(word) }
}

// This doesn't ask whether the word is in the alphabet.
pub spec fn Tree.is_free(self, word: [Char]) -> Bool {
  word.size > 0 and every node in @nodes {
    (if node.is_code() { not clash(node.word, word) })
      and (if node.reserved is not none { not word.is_prefix_of(node.word) })
  }
}

// The word could be stored, and has this length.
pub spec fn Tree.is_candidate(self, word: [Char], length: Int) -> Bool {
  word.size == length and @is_free(word) and every symbol in word { @alphabet.symbols.has(symbol) }
}

// The word could be suggested in the block that begins with `start`.
pub spec fn Tree.could_suggest(self, word: [Char], start: [Char], length: Int) -> Bool {
  @is_candidate(word, length) and start.is_prefix_of(word) and every prefix: List<Char> {
    if @has_reserved(prefix) and prefix.is_prefix_of(word) { prefix.size <= start.size }
  }
}

pub spec fn Tree.free_words_in(self, start: [Char], length: Int) -> Int {
  all_words(@alphabet.symbols, length).count(word => @is_free_in(start, word))
}

pub spec fn Tree.is_free_in(self, start: [Char], word: [Char]) -> Bool {
  start.is_prefix_of(word) and @is_free(word)
}

pub spec fn Tree.free_words(self, length: Int) -> [List<Char>] {
  all_words(@alphabet.symbols, length).filter(word => @is_free(word))
}

// How many words of this length would still be free if the code were added.
pub spec fn Tree.count_left(self, code: [Char], length: Int) -> Int {
  @free_words(length).count(word => not clash(word, code))
}

// Following the word from the root leads to this node, and no further.
spec fn Tree.stops_at(self, word: [Char], id: Int) -> Bool {
  @is_in_use(id)
    and @nodes[id].word.is_prefix_of(word)
    and (@nodes[id].word.size == word.size
      or not @nodes[id].children.has(word[@nodes[id].word.size]))
}

pub fn Tree.new(take alphabet: Alphabet) -> Tree {
  claim result.alphabet.symbols == (old alphabet).symbols
  claim every word: List<Char> { not result.has_code(word) and not result.has_reserved(word) }

  var openings = Openings.new()
  openings.set(0, root, alphabet.symbols.size, true)
  Tree {
    alphabet,
    nodes: [Node {}],
    spare: [],
    code_counts: [0],
    indexes: Map.of_pairs([(root, openings)]),
  }
}
