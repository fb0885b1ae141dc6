// A set of codes, kept as a trie. There's a node for each beginning of a code, and the codes are
// the leaves, so none can begin another.
//
// A reserved prefix is kept as its last symbol, in the node for the rest of it. So the words that
// would swallow a block have nodes, and aren't free, while the block itself has none until it's
// used. A leaf that keeps a reserved symbol isn't a code.
//
// The nodes are in one list, and nothing recurses, so a code can be of any length.

part indexing, reserving, walking, proofs/shape, proofs/counting, proofs/suggesting

import big { Nat }
import ./alphabet { Alphabet }
import ./openings { Openings }
import ./rank_set { RankSet }
import ./words { all_words, clash, word_of }

// A node's position in the list of nodes.
type NodeId = Size

const root: NodeId = 0

// How a node is reached from the one above it.
type Link { parent: NodeId, symbol: Char }

// The root has no link, and nor does a node that has been removed.
//
// An alphabet can be too wide to search, so a node keeps track of its first unused symbol, which
// has no child and isn't reserved. `frontier` is the rank of an unused symbol, or else the
// alphabet's size, and `reopened` has the unused ones before it.
type Node {
  link: Link? = none,
  depth: Size = 0,
  children: Map<Char, NodeId> = Map(),
  reserved: Box<Set<Char>>? = none,  // This is never an empty set.
  is_in_reserved_block: Bool = false,
  frontier: Size = 0,
  reopened: Box<RankSet>? = none,  // Most nodes never need one.
  word: ProofOnly<List<Char>> = proof_only([]),
}

// The root of an empty tree has no children either, but the empty text is never a code.
fn Node.is_code(self) -> Bool { @depth > 0 and @children.is_empty() and @reserved is none }

// The node's word and this symbol make a reserved prefix.
fn Node.reserves(self, symbol: Char) -> Bool {
  @reserved is some(symbols) and symbols.value.has(symbol)
}

fn Node.opening_count(self, alphabet: Alphabet) -> Int {
  if @is_code() { 0 } else { alphabet.symbols.size - @children.size }
}

fn Node.uses(self, symbol: Char) -> Bool { @children.has(symbol) or @reserves(symbol) }

spec fn Node.tracks_unused(self, symbols: [Char]) -> Bool {
  opaque

  @frontier <= symbols.size
    and (@frontier == symbols.size or not @uses(symbols[@frontier]))
    and every rank: Size {
      (@reopened is some(ranks) and ranks.value.has(rank))
        == (rank < @frontier and not @uses(symbols[rank]))
    }
}

// Returns the first symbol of the alphabet that the node doesn't use.
fn Node.first_unused(self, alphabet: Alphabet) -> Char? {
  proved require @tracks_unused(alphabet.symbols)
  claim alphabet.symbols.first_where(symbol => not @uses(symbol)) == result

  if @reopened is some(ranks) and ranks.value.least() is some(rank) {
    return alphabet.symbols[rank]
  }

  alphabet.symbols.get(@frontier)
}

// The frontier never moves back, so it only passes each symbol once.
fn Node.mark_used(edit self, symbol: Char, alphabet: Alphabet) {
  if edit @reopened is some(ranks) { ranks.value.remove(alphabet.rank_of(symbol)) }
  while alphabet.symbols.get(@frontier) is some(next) and @uses(next) { @frontier += 1 }
}

fn Node.mark_unused(edit self, symbol: Char, alphabet: Alphabet) {
  rank = alphabet.rank_of(symbol)
  if rank < @frontier {
    var ranks = @reopened.take() else Box.of(RankSet.new())
    ranks.value.add(rank)
    @reopened = ranks
  }
}

fn Node.add_child(edit self, symbol: Char, child: NodeId, alphabet: Alphabet) {
  proved require @tracks_unused(alphabet.symbols) and alphabet.symbols.has(symbol)
  claim @tracks_unused(alphabet.symbols)
  claim @children.size == old @children.size + Int(not (old @children).has(symbol))
  claim every other: Char {
    @children.get(other) == if other == symbol { some(child) } else { (old @children).get(other) }
  }

  @children[symbol] = child
  @mark_used(symbol, alphabet)
}

fn Node.remove_child(edit self, symbol: Char, alphabet: Alphabet) {
  proved require @tracks_unused(alphabet.symbols) and alphabet.symbols.has(symbol)
  claim @tracks_unused(alphabet.symbols)
  claim @children.size == old @children.size - Int((old @children).has(symbol))
  claim every other: Char {
    @children.get(other) == if other == symbol { none } else { (old @children).get(other) }
  }

  @children.swap_remove(symbol)
  if not @reserves(symbol) { @mark_unused(symbol, alphabet) }
}

// `spare` lists the nodes that have been removed, whose places can be used again. `code_counts` has
// the number of codes at or below each node. `indexes` has the openings at or below the root, and
// at or below some other nodes.
pub type Tree {
  pub readonly alphabet: Alphabet,
  nodes: List<Node>,
  spare: List<NodeId>,
  code_counts: List<Size>,
  indexes: Map<NodeId, Openings>,
}
  claim @nodes.size > 0 and @nodes[root].depth == 0
  claim every node in @nodes {
    node.depth == node.word.size and (node.link is none) == (node.depth == 0)
  }
  claim every node in @nodes { node.depth <= Size.max_items() }
  // The links up and the links down agree, and spell each node's word.
  claim every id, node in @nodes {
    if node.link is some(link) {
      @is_in_use(link.parent)
        and @nodes[link.parent].children.get(link.symbol) == id
        and node.word == @nodes[link.parent].word + [link.symbol]
    }
  }
  claim every parent, node in @nodes {
    every symbol: Char {
      if node.children.get(symbol) is some(child) {
        @alphabet.symbols.has(symbol)
          and child < @nodes.size
          and @nodes[child].link == Link { parent, symbol }
      }
    }
  }
  claim every a in 0..@nodes.size {
    every b in 0..@nodes.size {
      if @is_in_use(a) and @is_in_use(b) and @nodes[a].word == @nodes[b].word { a == b }
    }
  }
  claim every id in @spare { id < @nodes.size and not @is_in_use(id) }
  claim every j in 0..@spare.size {
    every i in 0..j { @spare[i] != @spare[j] }
  }
  claim every node in @nodes { node.tracks_unused(@alphabet.symbols) }
  // No index of openings is ever out of date.
  claim @indexes.has(root)
  claim every top, openings in @indexes { @is_in_use(top) and @is_indexed_by(top, openings) }

spec fn Tree.is_indexed_by(self, top: Int, openings: Openings) -> Bool {
  every depth: Size {
    every id: NodeId {
      openings.count_at(depth, id)
        == if @is_under(id, top) and @nodes[id].depth == depth {
          @nodes[id].opening_count(@alphabet)
        } else {
          0
        }
    }
  }
}

spec fn Tree.is_in_use(self, id: Int) -> Bool {
  0 <= id < @nodes.size and (id == root or @nodes[id].depth > 0)
}

pub spec fn Tree.has_code(self, word: [Char]) -> Bool {
  any node in @nodes { node.is_code() and node.word == word }
}

pub spec fn Tree.has_reserved(self, word: [Char]) -> Bool {
  word.size > 0 and any node in @nodes {
    node.word == word[..word.size - 1] and node.reserves(word[word.size - 1])
  }
}

// This doesn't ask whether the word is in the alphabet.
pub spec fn Tree.is_free(self, word: [Char]) -> Bool {
  word.size > 0 and every node in @nodes {
    (if node.is_code() { not clash(node.word, word) })
      and (if node.reserved is not none { not word.is_prefix_of(node.word) })
  }
}

// The word could be suggested for this length.
pub spec fn Tree.is_candidate(self, word: [Char], length: Int) -> Bool {
  word.size == length and @is_free(word) and every symbol in word { @alphabet.symbols.has(symbol) }
}

pub spec fn Tree.free_words(self, length: Int) -> [List<Char>] {
  all_words(@alphabet.symbols, length).filter(word => @is_free(word))
}

// How many words of this length would still be free if the code were added.
pub spec fn Tree.count_left(self, code: [Char], length: Int) -> Int {
  @free_words(length).count(word => not clash(word, code))
}

// Following the word from the root leads to this node, and no further.
spec fn Tree.stops_at(self, word: [Char], id: Int) -> Bool {
  @is_in_use(id)
    and @nodes[id].word.is_prefix_of(word)
    and (@nodes[id].word.size == word.size
      or not @nodes[id].children.has(word[@nodes[id].word.size]))
}

pub fn Tree.new(take alphabet: Alphabet) -> Tree {
  claim result.alphabet.symbols == (old alphabet).symbols
  claim every word: List<Char> { not result.has_code(word) }

  var openings = Openings.new()
  openings.set(0, root, alphabet.symbols.size, true)
  Tree {
    alphabet,
    nodes: [Node {}],
    spare: [],
    code_counts: [0],
    indexes: Map.of_pairs([(root, openings)]),
  }
}

// Why a text isn't free: it clashes with a code, or begins a longer reserved prefix.
pub type Obstacle = code(Text) | reserved(Text)

// Returns a code if there's one in the way, and otherwise a reserved prefix.
pub fn Tree.find_obstacle(self, text: Str) -> Obstacle? {
  spec word = word_of(text)

  proved require not text.is_empty()
  claim (result is none) == @is_free(word)
  claim if result is some(:code(code)) { @has_code(word_of(code)) and clash(word_of(code), word) }
  claim if result is some(:reserved(prefix)) {
    @has_reserved(word_of(prefix))
      and words.swallows(word, word_of(prefix))
      and every code: List<Char> {
        if @has_code(code) { not clash(code, word) }
      }
  }

  stop = @follow(text)
  proof free_past_an_opening(self, word, stop)
  if not @nodes[stop].is_code() and @nodes[stop].depth < text.char_count() { return none }

  leaf = @leaf_under(stop)
  var symbols = @symbols_of(leaf)
  reserved = @nodes[leaf].reserved else return :code(words.text_of(symbols))
  symbols.push(reserved.value.key_at(0))
  :reserved(words.text_of(symbols))
}

// How a text starts: with a code of this length, with only part of one, or with neither.
pub type Start = code(Size) | unfinished | unknown

// This looks no further into the text than the end of its first code.
pub fn Tree.start_of(self, text: Str) -> Start {
  spec input = word_of(text)

  claim if result is :code(length) { length <= input.size and @has_code(input[..length]) }
  claim every word: List<Char> {
    if @has_code(word) and word.is_prefix_of(input) { result is :code(_) }
  }

  claim if result is :unfinished {
    any word: List<Char> { @has_code(word) and input.is_prefix_of(word) }
  }

  claim if result is :unknown {
    every word: List<Char> {
      if @has_code(word) { not clash(word, input) }
    }
  }

  id = @follow(text)
  proof {
    only_the_stop_can_begin(self, input, id)
    free_past_an_opening(self, input, id)
    if not @nodes[id].children.is_empty() { leads_to_a_code(self, id) }
    prove every other, each_node in @nodes {
      if each_node.is_code() { not @nodes[root].children.is_empty() }
    } by {
      has_a_child_toward(self, root, other)
    }
  }

  node = @nodes[id]
  if node.is_code() { return :code(node.depth) }

  is_all_read = text.first_chars(node.depth).size == text.size
  if is_all_read and @code_counts[id] > 0 { :unfinished } else { :unknown }
}

// Returns how many free words of this length begin with a prefix that's in the alphabet.
pub fn Tree.free_count_in(self, prefix: Str, length: Size) -> Nat {
  claim result.value() == @free_words(length).count(word => word_of(prefix).is_prefix_of(word))

  top = @follow(prefix)
  prefix_length = prefix.char_count()
  symbol_count = @alphabet.symbols.size
  if @nodes[top].is_code() or length < prefix_length { return Nat.zero() }

  // The prefix has left the tree through an opening, so all of its block is free.
  if @nodes[top].depth < prefix_length {
    return Nat.from_u64(u64(symbol_count)).pow(length - prefix_length)
  }

  @with_openings(top, openings => openings.count_codes(length, symbol_count))
}

// A new code uses up one free code of each length from its opening's to its own, and the same
// number of longer ones wherever it goes. So the deepest opening that fits is best at every length.
pub fn Tree.suggest_in(self, prefix: Str, length: Size) -> Text? {
  spec start = word_of(prefix)

  claim if result is some(code) {
    @is_candidate(word_of(code), length) and start.is_prefix_of(word_of(code))
  }

  claim every rival: List<Char> {
    if @is_candidate(rival, length) and start.is_prefix_of(rival) {
      result is some(code) and every other_length: Size {
        @count_left(rival, other_length) <= @count_left(word_of(code), other_length)
      }
    }
  }

  top = @follow(prefix)
  prefix_length = prefix.char_count()
  if @nodes[top].is_code() or length < prefix_length { return none }

  var symbols = if @nodes[top].depth < prefix_length {
    prefix.char_list()  // It has left the tree through an opening already.
  } else {
    @through_opening(try @with_openings(top, openings => openings.deepest_node(length)))
  }

  symbols.grow_to(length, @alphabet.symbols[0])
  words.text_of(symbols)
}

// Returns the symbols that lead to a node, and on through its first unused symbol.
fn Tree.through_opening(self, id: NodeId) -> List<Char> {
  var symbols = @symbols_of(id)
  symbols.push(
    @nodes[id].first_unused(@alphabet) else panic("an offered node has an unused symbol")
  )
  symbols
}

// Adds a code that's in the alphabet, and doesn't begin another. If a code begins it, that one is
// no longer a leaf, and so is replaced.
pub fn Tree.add(edit self, code: Str) {
  spec added = word_of(code)

  proved require every symbol in added { @alphabet.symbols.has(symbol) }
  proved require added.size > 0
  proved require every word: List<Char> {
    if @has_code(word) { not added.is_prefix_of(word) }
  }

  claim identical(@alphabet, old @alphabet)
  claim every word: List<Char> {
    @has_code(word)
      == (word == added or ((old self).has_code(word) and not word.is_prefix_of(added)))
  }

  var id = @follow(code)
  spec stem = @nodes[id].word
  proof only_the_stop_can_begin(self, added, id)
  proof if stem.size > 0 { leads_to_a_code(self, id) }

  blocks = @blocks_around(id)
  symbols = code.char_list()
  for at in @nodes[id].depth..symbols.size {
    invariant @stops_at(added, id) and @nodes[id].word == added[..at]
    invariant every word: List<Char> {
      @has_code(word)
        == if at == stem.size {
          (old self).has_code(word)
        } else {
          word == added[..at] or ((old self).has_code(word) and word != stem)
        }
    }

    id = @add_leaf(id, symbols[at], blocks)
  }
}

// Removes one of the codes, along with the beginnings that no other code has.
pub fn Tree.remove(edit self, code: Str) {
  spec removed = word_of(code)

  proved require @has_code(removed)
  claim identical(@alphabet, old @alphabet)
  claim every word: List<Char> {
    @has_code(word) == ((old self).has_code(word) and word != removed)
  }

  var id = @follow(code)
  proof only_the_stop_can_begin(self, removed, id)

  blocks = @blocks_around(id)
  while @nodes[id].is_code() {
    invariant @is_in_use(id) and @nodes[id].word.is_prefix_of(removed)
    invariant every word: List<Char> {
      @has_code(word)
        == if word == @nodes[id].word {
          @nodes[id].is_code()
        } else {
          (old self).has_code(word) and word != removed
        }
    }

    decreases @nodes[id].depth

    id = @remove_leaf(id, blocks)
  }
}

// Returns the node for the longest beginning of the text that has one.
fn Tree.follow(self, text: Str) -> NodeId {
  claim @stops_at(word_of(text), result)

  var id = root
  for symbol in text.chars {
    invariant @is_in_use(id) and @nodes[id].word + _rest.chars.remaining() == word_of(text)

    id = @nodes[id].children.get(symbol) else break
  }

  id
}

// Returns the symbols that lead from the root to a node.
fn Tree.symbols_of(self, id: NodeId) -> List<Char> {
  proved require id < @nodes.size
  claim result == @nodes[id].word

  var backward = List<Char>(), at = id
  while @nodes[at].link is some(link) {
    invariant at < @nodes.size and @nodes[at].word + backward.reversed() == @nodes[id].word
    decreases @nodes[at].depth

    backward.push(link.symbol)
    at = link.parent
  }

  backward.reversed()
}

fn Tree.add_leaf(edit self, parent: NodeId, symbol: Char, blocks: [NodeId]) -> NodeId {
  proved require @is_in_use(parent) and not @nodes[parent].children.has(symbol)
  proved require @alphabet.symbols.has(symbol) and @nodes[parent].depth < Size.max_items()
  claim identical(@alphabet, old @alphabet)
  claim @is_in_use(result) and @nodes[result].is_code()
  claim @nodes[result].word == (old @nodes)[parent].word + [symbol]
  claim every word: List<Char> {
    @has_code(word)
      == (word == @nodes[result].word
        or ((old self).has_code(word) and word != (old @nodes)[parent].word))
  }

  proof children_are_symbols(self, parent)
  leaf = Node {
    link: Link { parent, symbol },
    depth: @nodes[parent].depth + 1,
    is_in_reserved_block: @nodes[parent].is_in_reserved_block or @nodes[parent].reserves(symbol),
    word: proof_only(@nodes[parent].word + [symbol]),
  }

  id = @spare.pop() else @nodes.size
  if not @nodes[parent].is_code() { count_code(edit @code_counts, @nodes, parent, 1) }
  if id == @nodes.size { @nodes.push(leaf) } else { @nodes[id] = leaf }
  @code_counts.grow_to(@nodes.size, 0)
  @code_counts[id] = 1
  @nodes[parent].add_child(symbol, id, @alphabet)
  reindex(edit @indexes, blocks, @nodes, parent, @alphabet)
  id
}

// Returns the leaf's parent.
fn Tree.remove_leaf(edit self, id: NodeId, blocks: [NodeId]) -> NodeId {
  proved require id < @nodes.size and @nodes[id].is_code()
  claim identical(@alphabet, old @alphabet)
  claim @is_in_use(result) and @nodes[result].depth < (old @nodes)[id].depth
  claim @nodes[result].word.is_prefix_of((old @nodes)[id].word)
  claim every word: List<Char> {
    @has_code(word)
      == if word == @nodes[result].word {
        @nodes[result].is_code()
      } else {
        (old self).has_code(word) and word != (old @nodes)[id].word
      }
  }

  Link { parent, symbol } = @nodes[id].link else panic("the root is never removed")
  @nodes[id] = Node {}
  @spare.push(id)
  @indexes.swap_remove(id)
  @nodes[parent].remove_child(symbol, @alphabet)
  if not @nodes[parent].is_code() { count_code(edit @code_counts, @nodes, parent, -1) }
  reindex(edit @indexes, blocks, @nodes, parent, @alphabet)
  parent
}

// Adds a code to the counts of a node and of all those above it, or takes one away.
fn count_code(edit code_counts: List<Size>, nodes: [Node], id: NodeId, change: Int) {
  var at = id
  code_counts[at] += change
  while nodes[at].link is some(link) {
    at = link.parent
    code_counts[at] += change
  }
}
