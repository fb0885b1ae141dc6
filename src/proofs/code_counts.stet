// Why a node's count says whether a code lies below it.

part of tree

spec fn has_code_at(nodes: [Node], id: Int, prefix: [Char]) -> Bool {
  0 <= id < nodes.size and nodes[id].is_code() and prefix.is_prefix_of(nodes[id].word)
}

// How many of the nodes before `end` are codes that begin with the prefix.
spec fn codes_before(nodes: [Node], end: Int, prefix: [Char]) -> Int {
  opaque

  claim 0 <= result <= max(end, 0)
  claim (result > 0) == any id in 0..end { has_code_at(nodes, id, prefix) }

  if end <= 0 { return 0 }
  codes_before(nodes, end - 1, prefix) + Int(has_code_at(nodes, end - 1, prefix))
}

// How a change to one node alters the number of codes before `end` that begin with the prefix.
spec fn gain(before: [Node], after: [Node], changed: NodeId?, end: Int, prefix: [Char]) -> Int {
  if changed is some(id) and id < end {
    Int(has_code_at(after, id, prefix)) - Int(has_code_at(before, id, prefix))
  } else {
    0
  }
}

spec fn has_same_codes_except(before: [Node], after: [Node], parent: Int, leaf: NodeId?) -> Bool {
  before.size <= after.size and parent != leaf and every id, node in after {
    id == parent
      or id == leaf
      or (id < before.size
        and node.is_code() == before[id].is_code()
        and node.word == before[id].word)
  }
}

// Every count is right again, once it has the gains of the parent and of its leaf, if there is one.
proof fn the_counts_follow(
  was: Tree,
  nodes: [Node],
  counts: [Size],
  parent: NodeId,
  leaf: NodeId?,
) {
  require has_same_codes_except(was.nodes, nodes, parent, leaf), counts.size == nodes.size
  require every id, node in nodes {
    if is_used_in(nodes, id) {
      counts[id]
        == codes_before(was.nodes, was.nodes.size, node.word)
          + gain(was.nodes, nodes, parent, nodes.size, node.word)
          + gain(was.nodes, nodes, leaf, nodes.size, node.word)
    }
  }

  claim every id, node in nodes {
    if is_used_in(nodes, id) { counts[id] == codes_before(nodes, nodes.size, node.word) }
  } by {
    recount(was.nodes, nodes, parent, leaf, nodes.size, node.word)
  }
}

proof fn recount(
  before: [Node],
  after: [Node],
  parent: NodeId,
  leaf: NodeId?,
  end: Int,
  prefix: [Char],
) {
  require has_same_codes_except(before, after, parent, leaf), 0 <= end <= after.size
  decreases end
  claim codes_before(after, end, prefix)
    == codes_before(before, min(end, before.size), prefix)
      + gain(before, after, parent, end, prefix)
      + gain(before, after, leaf, end, prefix)

  if end > 0 { recount(before, after, parent, leaf, end - 1, prefix) }
}

proof fn a_counted_code_is_below(tree: Tree, id: Int) {
  spec node = tree.nodes[id]

  require tree.is_in_use(id)

  claim if tree.code_counts[id] > 0 and not node.is_code() {
    any _, child in node.children { tree.code_counts[child] > 0 }
  }

  if tree.nodes.find_where(other => other.is_code() and node.word.is_prefix_of(other.word))
        is some(code)
      and code != id {
    has_a_child_toward(tree, id, code)
    child = node.children[tree.nodes[code].word[node.depth]]
    prove has_code_at(tree.nodes, code, tree.nodes[child].word)
  }
}

// A block has more codes than one inside it just if it has a code outside that one.
proof fn more_codes_lie_outside(nodes: [Node], end: Int, outer: [Char], inner: [Char]) {
  require outer.is_prefix_of(inner)
  decreases end
  claim codes_before(nodes, end, outer) >= codes_before(nodes, end, inner)
  claim (codes_before(nodes, end, outer) > codes_before(nodes, end, inner)) == any id in 0..end {
    has_code_at(nodes, id, outer) and not has_code_at(nodes, id, inner)
  }

  if end > 0 { more_codes_lie_outside(nodes, end - 1, outer, inner) }
}
