// Why recording a parent's openings is enough to keep an index up to date.

part of tree

// Only a parent and one leaf have changed. The parent is where it was, and the leaf has no openings
// before or after.
spec fn is_local_change(before: [Node], after: [Node], parent: Int, leaf: Int) -> Bool {
  is_used_in(before, parent)
    and before.size <= after.size
    and parent != leaf
    and after[parent].word == before[parent].word
    and after[parent].depth == before[parent].depth
    and after[parent].is_in_reserved_block == before[parent].is_in_reserved_block
    and (not is_used_in(before, leaf) or before[leaf].is_code())
    and (not is_used_in(after, leaf) or after[leaf].is_code())
    and every id, node in after {
      id == parent or id == leaf or (id < before.size and identical(node, before[id]))
    }
}

proof fn an_index_follows_a_local_change(
  was: Openings,
  now: Openings,
  before: [Node],
  after: [Node],
  top: Int,
  parent: NodeId,
  leaf: Int,
  alphabet: Alphabet,
) {
  require is_local_change(before, after, parent, leaf), is_used_in(before, top), top != leaf
  require is_index_of(was, before, top, alphabet)
  require if lies_under(before, parent, top) {
    is_update(now, was, after, top, parent, alphabet)
  } else {
    identical(now, was)
  }

  claim is_index_of(now, after, top, alphabet)

  prove every id: NodeId { is_recorded(now, after, top, id, alphabet) }
}
