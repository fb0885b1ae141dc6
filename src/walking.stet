// Visits the part of the tree that one block has.

part of tree

// The node is the top one, or is somewhere below it.
spec fn Tree.is_under(self, id: Int, top: Int) -> Bool {
  @is_in_use(id) and @nodes[top].word.is_prefix_of(@nodes[id].word)
}

// Returns the codes that begin with the prefix.
pub fn Tree.codes_in(self, prefix: Str) -> Set<Text> {
  claim every code: Text {
    result.has(code) == (@has_code(word_of(code)) and word_of(prefix).is_prefix_of(word_of(code)))
  }

  var codes = Set<Text>()
  top = @node_for(prefix) else return codes
  for id in @nodes_under(top) {
    if @nodes[id].is_code() { codes.put(words.text_of(@symbols_of(id))) }
  }

  codes
}

// Returns the node for the whole text, if it has one.
fn Tree.node_for(self, text: Str) -> NodeId? {
  id = @follow(text)
  if @nodes[id].depth == text.char_count() { id } else { none }
}

// Returns a node and all of those below it.
fn Tree.nodes_under(self, top: NodeId) -> List<NodeId> {
  proved require @is_in_use(top)
  claim every id: NodeId { result.has(id) == @is_under(id, top) }

  var found = List<NodeId>(), pending: List<NodeId> = [top]
  while pending.pop() is some(id) {
    found.push(id)
    for _, child in @nodes[id].children { pending.push(child) }
  }

  found
}

// Returns a leaf that's at or below a node. It's a code if any of them is.
fn Tree.leaf_under(self, top: NodeId) -> NodeId {
  var id = top
  while @child_toward_a_code(id) is some(child) { id = child }
  id
}

// Returns the first child that leads to a code, or just the first child if none does.
fn Tree.child_toward_a_code(self, id: NodeId) -> NodeId? {
  for _, child in @nodes[id].children {
    if @code_counts[child] > 0 or @code_counts[id] == 0 { return child }
  }

  none
}
