// Keeps an index of openings for the whole tree, and for each block that has been asked for codes
// or for an indexed count.
//
// An index for every block would slow down every change, and be quadratic in a long code's length.

part of tree

// Gives a block an index, if it has a node. The index lasts for as long as that node does.
pub fn Tree.index_block(edit self, prefix: Str) {
  claim identical(@alphabet, old @alphabet) and identical(@nodes, old @nodes)
  claim @is_indexed(word_of(prefix))

  top = @node_for(prefix) else return
  if not @indexes.has(top) { @indexes[top] = @openings_under(top) }
}

fn Tree.openings_under(self, top: NodeId) -> Openings {
  proved require @is_in_use(top)
  claim is_index_of(result, @nodes, top, @alphabet)

  var openings = Openings.new()
  ids = @nodes_under(top)
  for at, id in ids {
    invariant every other: NodeId {
      if ids[..at].has(other) {
        is_recorded(openings, @nodes, top, other, @alphabet)
      } else {
        every depth: Size {
          openings.count_at(depth, other) == 0 and not openings.offers(depth, other)
        }
      }
    }

    record(edit openings, @nodes, top, id, @alphabet)
  }

  openings
}

// Returns the top nodes of the indexed blocks that a node is in, other than the root's.
fn Tree.blocks_around(self, id: NodeId) -> List<NodeId> {
  proved require @is_in_use(id)
  claim @are_around(result, id)

  var blocks = List<NodeId>(), at = id
  if @indexes.size == 1 { return blocks }

  while @nodes[at].link is some(link) {
    invariant @is_under(id, at)
    invariant every top, _ in @indexes {
      blocks.has(top) == (@is_under(id, top) and @nodes[top].depth > @nodes[at].depth)
    }

    decreases @nodes[at].depth

    if @indexes.has(at) { blocks.push(at) }
    at = link.parent
  }

  blocks
}

// Records a node's openings in the root's index, and in those of the blocks around it.
fn reindex(
  edit indexes: Map<NodeId, Openings>,
  blocks: [NodeId],
  nodes: [Node],
  id: NodeId,
  alphabet: Alphabet,
) {
  proved require id < nodes.size and nodes[id].fits(alphabet)
  proved require indexes.has(root) and every top, _ in indexes { top < nodes.size }
  claim every top: NodeId { indexes.has(top) == (old indexes).has(top) }
  claim every top, openings in indexes {
    if top == root or blocks.has(top) {
      is_update(openings, (old indexes)[top], nodes, top, id, alphabet)
    } else {
      identical(openings, (old indexes)[top])
    }
  }

  record(edit indexes[root], nodes, root, id, alphabet)
  for at, top in blocks {
    invariant every other: NodeId { indexes.has(other) == (old indexes).has(other) }
    invariant every other, openings in indexes {
      if other == root or blocks[..at].has(other) {
        is_update(openings, (old indexes)[other], nodes, other, id, alphabet)
      } else {
        identical(openings, (old indexes)[other])
      }
    }

    if edit indexes.get(top) is some(openings) { record(edit openings, nodes, top, id, alphabet) }
  }
}

// Records a node's openings in the index of the block whose top node is given.
fn record(edit openings: Openings, nodes: [Node], top: NodeId, id: NodeId, alphabet: Alphabet) {
  proved require top < nodes.size and id < nodes.size and nodes[id].fits(alphabet)
  claim is_update(openings, old openings, nodes, top, id, alphabet)

  node = nodes[id]

  // Reserved blocks don't overlap, so if both nodes are in one, it's the same one.
  is_offered = node.is_in_reserved_block == nodes[top].is_in_reserved_block
    and node.first_unused(alphabet) is not none
  openings.set(node.depth, id, node.opening_count(alphabet), is_offered)
}

// The node has an unused symbol, and isn't in a reserved block that's smaller than the top one's.
spec fn Node.is_offered_in(self, top: Node, alphabet: Alphabet) -> Bool {
  @is_in_reserved_block == top.is_in_reserved_block
    and any symbol in alphabet.symbols { not @uses(symbol) }
}

spec fn Tree.offers(self, top: Int, id: Int) -> Bool {
  @is_under(id, top)
    and not @nodes[id].is_code()
    and @nodes[id].is_offered_in(@nodes[top], @alphabet)
}

// The block has an index, or else has no node.
pub spec fn Tree.is_indexed(self, start: [Char]) -> Bool {
  every id, node in @nodes {
    if @is_in_use(id) and node.word == start { @indexes.has(id) }
  }
}

// With the root's, these are just the indexed blocks that the node is in.
spec fn Tree.are_around(self, blocks: [NodeId], id: Int) -> Bool {
  every top, _ in @indexes { (top == root or blocks.has(top)) == @is_under(id, top) }
}

spec fn is_index_of(openings: Openings, nodes: [Node], top: Int, alphabet: Alphabet) -> Bool {
  every id: NodeId { is_recorded(openings, nodes, top, id, alphabet) }
}

// What the top node's index says of this node is up to date.
spec fn is_recorded(
  openings: Openings,
  nodes: [Node],
  top: Int,
  id: NodeId,
  alphabet: Alphabet,
) -> Bool {
  every depth: Size {
    if lies_under(nodes, id, top) and nodes[id].depth == depth {
      describes(openings, nodes, top, id, alphabet)
    } else {
      openings.count_at(depth, id) == 0 and not openings.offers(depth, id)
    }
  }
}

// The index is as it was before, but for this node at its own depth.
spec fn is_update(
  openings: Openings,
  before: Openings,
  nodes: [Node],
  top: Int,
  id: NodeId,
  alphabet: Alphabet,
) -> Bool {
  describes(openings, nodes, top, id, alphabet) and every depth: Size {
    every other: NodeId {
      (other == id and depth == nodes[id].depth)
        or (openings.count_at(depth, other) == before.count_at(depth, other)
          and openings.offers(depth, other) == before.offers(depth, other))
    }
  }
}

spec fn describes(
  openings: Openings,
  nodes: [Node],
  top: Int,
  id: NodeId,
  alphabet: Alphabet,
) -> Bool {
  0 <= top < nodes.size
    and id < nodes.size
    and openings.count_at(nodes[id].depth, id) == nodes[id].opening_count(alphabet)
    and openings.offers(nodes[id].depth, id)
      == (nodes[id].opening_count(alphabet) > 0 and nodes[id].is_offered_in(nodes[top], alphabet))
}
