// Why recording a parent's openings is enough to keep an index up to date.

part of tree

// Only a parent has changed, along with the leaf that it gained or lost, if there is one. The
// parent is where it was, and the leaf has no openings before or after.
spec fn is_local_change(before: [Node], after: [Node], parent: Int, leaf: NodeId?) -> Bool {
  is_used_in(before, parent)
    and before.size <= after.size
    and parent != leaf
    and after[parent].word == before[parent].word
    and after[parent].depth == before[parent].depth
    and after[parent].is_in_reserved_block == before[parent].is_in_reserved_block
    and (if leaf is some(id) and is_used_in(before, id) { before[id].is_code() })
    and (if leaf is some(id) and is_used_in(after, id) { after[id].is_code() })
    and every id, node in after {
      id == parent or id == leaf or (id < before.size and identical(node, before[id]))
    }
}

// Every index is right again, once those around the parent have recorded its openings.
proof fn the_indexes_follow(
  was: Tree,
  nodes: [Node],
  indexes: Map<NodeId, Openings>,
  parent: NodeId,
  leaf: NodeId?,
) {
  require is_local_change(was.nodes, nodes, parent, leaf)
  require every top, openings in indexes {
    was.indexes.has(top)
      and top != leaf
      and if was.is_under(parent, top) {
        is_update(openings, was.indexes[top], nodes, top, parent, was.alphabet)
      } else {
        identical(openings, was.indexes[top])
      }
  }

  claim every top, openings in indexes { is_index_of(openings, nodes, top, was.alphabet) } by {
    an_index_follows_a_local_change(
      was.indexes[top],
      openings,
      was.nodes,
      nodes,
      top,
      parent,
      leaf,
      was.alphabet,
    )
  }
}

proof fn an_index_follows_a_local_change(
  was: Openings,
  now: Openings,
  before: [Node],
  after: [Node],
  top: Int,
  parent: NodeId,
  leaf: NodeId?,
  alphabet: Alphabet,
) {
  require is_local_change(before, after, parent, leaf), is_used_in(before, top), top != leaf
  require is_index_of(was, before, top, alphabet)
  require if lies_under(before, parent, top) {
    is_update(now, was, after, top, parent, alphabet)
  } else {
    identical(now, was)
  }

  claim is_index_of(now, after, top, alphabet)

  prove every id: NodeId { is_recorded(now, after, top, id, alphabet) }
}
