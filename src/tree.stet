// A set of codes, kept as a trie. There's a node for each beginning of a code, and the codes are
// the leaves, so none can begin another.
//
// The nodes are in one list, and nothing recurses, so a code can be of any length.

import big { Nat }
import ./alphabet { Alphabet }
import ./openings { Openings }

// A node's position in the list of nodes.
type NodeId = Size

const root: NodeId = 0

// How a node is reached from the one above it.
type Link { parent: NodeId, symbol: Char }

// The root has no link.
type Node { link: Link? = none, depth: Size = 0, children: Map<Char, NodeId> = Map() }

// The root of an empty tree has no children either, but the empty text is never a code.
fn Node.is_code(self) -> Bool { @depth > 0 and @children.is_empty() }

// `spare` lists the nodes that have been removed, whose places can be used again.
pub type Tree {
  pub readonly alphabet: Alphabet,
  nodes: List<Node>,
  spare: List<NodeId>,
  openings: Openings,
}

pub fn Tree.new(take alphabet: Alphabet) -> Tree {
  var tree = Tree { alphabet, nodes: [Node {}], spare: [], openings: Openings.new() }
  tree.record_openings(root)
  tree
}

// Returns a code that begins the text, or that the text begins.
pub fn Tree.find_clash(self, text: Str) -> Text? {
  var id = @follow(text)
  if not @nodes[id].is_code() and @nodes[id].depth < text.char_count() { return none }

  while not @nodes[id].children.is_empty() { id = @nodes[id].children.value_at(0) }
  Text.from_chars(@symbols_of(id))
}

// How a text starts: with a code of this length, with only part of one, or with neither.
pub type Start = code(Size) | unfinished | unknown

// This looks no further into the text than the end of its first code.
pub fn Tree.start_of(self, text: Str) -> Start {
  node = @nodes[@follow(text)]
  if node.is_code() { return :code(node.depth) }

  is_all_read = text.first_chars(node.depth).size == text.size
  if is_all_read and not node.children.is_empty() { :unfinished } else { :unknown }
}

pub fn Tree.free_count(self, length: Size) -> Nat {
  @openings.count_codes(length, @alphabet.symbols.size)
}

// A new code uses up one free code of each length from its opening's to its own, and the same
// number of longer ones wherever it goes. So the deepest opening that fits is best at every length.
pub fn Tree.suggest(self, length: Size) -> Text? {
  id = try @openings.deepest_node(length)
  opening = @alphabet.symbols.first_where(symbol => not @nodes[id].children.has(symbol))
    else panic("a node in the index has an opening")

  var symbols = @symbols_of(id)
  symbols.push(opening)
  symbols.grow_to(length, @alphabet.symbols[0])
  Text.from_chars(symbols)
}

// Adds a code that's in the alphabet, and doesn't begin another. If a code begins it, that one is
// no longer a leaf, and so is replaced.
pub fn Tree.add(edit self, code: Str) {
  var id = @follow(code)
  symbols = code.char_list()
  for at in @nodes[id].depth..symbols.size { id = @add_leaf(id, symbols[at]) }
}

// Removes one of the codes, along with the beginnings that no other code has.
pub fn Tree.remove(edit self, code: Str) {
  var id = @follow(code)
  while @nodes[id].is_code() { id = @remove_leaf(id) }
}

// Returns the node for the longest beginning of the text that has one.
fn Tree.follow(self, text: Str) -> NodeId {
  var id = root
  for symbol in text.chars { id = @nodes[id].children.get(symbol) else break }
  id
}

// Returns the symbols that lead from the root to a node.
fn Tree.symbols_of(self, id: NodeId) -> List<Char> {
  var backward = List<Char>(), at = id
  while @nodes[at].link is some(link) {
    backward.push(link.symbol)
    at = link.parent
  }

  backward.reversed()
}

fn Tree.add_leaf(edit self, parent: NodeId, symbol: Char) -> NodeId {
  leaf = Node { link: Link { parent, symbol }, depth: @nodes[parent].depth + 1 }
  id = @spare.pop() else @nodes.size
  if id == @nodes.size { @nodes.push(leaf) } else { @nodes[id] = leaf }
  @nodes[parent].children[symbol] = id
  @record_openings(parent)
  id
}

// Returns the leaf's parent.
fn Tree.remove_leaf(edit self, id: NodeId) -> NodeId {
  link = @nodes[id].link else panic("the root is never removed")
  @nodes[link.parent].children.swap_remove(link.symbol)
  @spare.push(id)
  @record_openings(link.parent)
  link.parent
}

fn Tree.record_openings(edit self, id: NodeId) {
  node = @nodes[id]
  count = if node.is_code() { 0 } else { @alphabet.symbols.size - node.children.size }
  @openings.set(node.depth, id, count)
}
