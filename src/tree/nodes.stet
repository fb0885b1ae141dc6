// One node of the tree, and the symbols that it uses for its children and its reserved prefixes.

part of tree

// A node's position in the list of nodes.
type NodeId = Size

const root: NodeId = 0

// How a node is reached from the one above it.
type Link { parent: NodeId, symbol: Char }

// The root has no link, and nor does a node that has been removed.
//
// An alphabet can be too wide to search, so a node keeps track of its first unused symbol, which
// has no child and isn't reserved. `frontier` is the rank of an unused symbol, or else the
// alphabet's size, and `reopened` has the unused ones before it.
type Node {
  link: Link? = none,
  depth: Size = 0,
  children: Map<Char, NodeId> = Map(),
  reserved: Box<Set<Char>>? = none,  // This is never an empty set.
  is_in_reserved_block: Bool = false,
  frontier: Size = 0,
  reopened: Box<RankSet>? = none,  // Most nodes never need one.
  word: ProofOnly<List<Char>> = proof_only([]),
}

// The root of an empty tree has no children either, but the empty text is never a code.
fn Node.is_code(self) -> Bool { @depth > 0 and @children.is_empty() and @reserved is none }

// The node's word and this symbol make a reserved prefix.
fn Node.reserves(self, symbol: Char) -> Bool {
  @reserved is some(symbols) and symbols.value.has(symbol)
}

spec fn Node.keeps(self, prefix: [Char]) -> Bool {
  prefix.size == @word.size + 1 and @word.is_prefix_of(prefix) and @reserves(prefix[@word.size])
}

fn Node.opening_count(self, alphabet: Alphabet) -> Int {
  if @is_code() { 0 } else { alphabet.symbols.size - @children.size }
}

fn Node.uses(self, symbol: Char) -> Bool { @children.has(symbol) or @reserves(symbol) }

spec fn Node.tracks_unused(self, symbols: [Char]) -> Bool {
  opaque

  @frontier <= symbols.size
    and (@frontier == symbols.size or not @uses(symbols[@frontier]))
    and every rank: Size {
      (@reopened is some(ranks) and ranks.value.has(rank))
        == (rank < @frontier and not @uses(symbols[rank]))
    }
}

spec fn Node.fits(self, alphabet: Alphabet) -> Bool {
  @tracks_unused(alphabet.symbols) and @children.size <= alphabet.symbols.size
}

// Returns the first symbol of the alphabet that the node doesn't use.
fn Node.first_unused(self, alphabet: Alphabet) -> Char? {
  proved require @tracks_unused(alphabet.symbols)
  claim alphabet.symbols.first_where(symbol => not @uses(symbol)) == result

  if @reopened is some(ranks) and ranks.value.least() is some(rank) {
    return alphabet.symbols[rank]
  }

  alphabet.symbols.get(@frontier)
}

// The frontier never moves back, so it only passes each symbol once.
inline fn Node.mark_used(edit self, symbol: Char, alphabet: Alphabet) {
  if edit @reopened is some(ranks) { ranks.value.remove(alphabet.rank_of(symbol)) }
  while alphabet.symbols.get(@frontier) is some(next) and @uses(next) { @frontier += 1 }
}

inline fn Node.mark_unused(edit self, symbol: Char, alphabet: Alphabet) {
  rank = alphabet.rank_of(symbol)
  if rank < @frontier {
    var ranks = @reopened.take() else Box.of(RankSet.new())
    ranks.value.add(rank)
    @reopened = ranks
  }
}

fn Node.add_child(edit self, symbol: Char, child: NodeId, alphabet: Alphabet) {
  proved require @tracks_unused(alphabet.symbols) and alphabet.symbols.has(symbol)
  claim @tracks_unused(alphabet.symbols)
  claim @children.size == old @children.size + Int(not (old @children).has(symbol))
  claim every other: Char {
    @children.get(other) == if other == symbol { some(child) } else { (old @children).get(other) }
  }

  @children[symbol] = child
  @mark_used(symbol, alphabet)
}

fn Node.remove_child(edit self, symbol: Char, alphabet: Alphabet) {
  proved require @tracks_unused(alphabet.symbols) and alphabet.symbols.has(symbol)
  claim @tracks_unused(alphabet.symbols)
  claim @children.size == old @children.size - Int((old @children).has(symbol))
  claim every other: Char {
    @children.get(other) == if other == symbol { none } else { (old @children).get(other) }
  }

  @children.swap_remove(symbol)
  if not @reserves(symbol) { @mark_unused(symbol, alphabet) }
}

fn Node.set_reserved(edit self, symbol: Char, is_reserved: Bool, alphabet: Alphabet) {
  proved require @tracks_unused(alphabet.symbols) and alphabet.symbols.has(symbol)
  claim @tracks_unused(alphabet.symbols)
  claim if @reserved is some(symbols) { not symbols.value.is_empty() }
  claim every other: Char {
    @reserves(other) == if other == symbol { is_reserved } else { (old self).reserves(other) }
  }

  var symbols = @reserved.take() else Box.of(Set<Char>())
  if is_reserved { symbols.value.add(symbol) } else { symbols.value.swap_remove(symbol) }
  if not symbols.value.is_empty() { @reserved = symbols }
  if @uses(symbol) { @mark_used(symbol, alphabet) } else { @mark_unused(symbol, alphabet) }
}
