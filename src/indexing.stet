// Keeps an index of openings for the whole tree, and for each block that has been asked for codes.
//
// An index for every block would slow down every change, and be quadratic in a long code's length.

part of tree

// Gives a block an index, if it has a node. The index lasts for as long as that node does.
pub fn Tree.index_block(edit self, prefix: Str) {
  top = @node_for(prefix) else return
  if not @indexes.has(top) { @indexes[top] = @openings_under(top) }
}

// Returns what `ask` says of a block's openings, which are gathered first if it has no index.
fn Tree.with_openings<Answer: Owned>(self, top: NodeId, ask: fn(Openings) -> Answer) -> Answer {
  if @indexes.get(top) is some(openings) { ask(openings) } else { ask(@openings_under(top)) }
}

fn Tree.openings_under(self, top: NodeId) -> Openings {
  proved require @is_in_use(top)

  var openings = Openings.new()
  for id in @nodes_under(top) { record(edit openings, @nodes, top, id, @alphabet) }

  openings
}

// Returns the top nodes of the indexed blocks that a node is in, other than the root's.
fn Tree.blocks_around(self, id: NodeId) -> List<NodeId> {
  var blocks = List<NodeId>(), at = id
  if @indexes.size == 1 { return blocks }

  while @nodes[at].link is some(link) {
    if @indexes.has(at) { blocks.push(at) }
    at = link.parent
  }

  blocks
}

// Records a node's openings in the root's index, and in those of the blocks around it.
fn reindex(
  edit indexes: Map<NodeId, Openings>,
  blocks: [NodeId],
  nodes: [Node],
  id: NodeId,
  alphabet: Alphabet,
) {
  record(edit indexes[root], nodes, root, id, alphabet)
  for top in blocks {
    if edit indexes.get(top) is some(openings) { record(edit openings, nodes, top, id, alphabet) }
  }
}

// Records a node's openings in the index of the block whose top node is given.
fn record(edit openings: Openings, nodes: [Node], top: NodeId, id: NodeId, alphabet: Alphabet) {
  node = nodes[id]

  // Reserved blocks don't overlap, so if both nodes are in one, it's the same one.
  is_offered = node.is_in_reserved_block == nodes[top].is_in_reserved_block
    and node.first_unused(alphabet) is not none
  openings.set(node.depth, id, node.opening_count(alphabet), is_offered)
}
