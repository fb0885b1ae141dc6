// Walks down to a text's node, back up from a node, and over all the nodes of a block.

part of tree

// Returns the node for the longest beginning of the text that has one.
fn Tree.follow(self, text: Str) -> NodeId {
  claim @stops_at(word_of(text), result)

  var id = root
  for symbol in text.chars {
    invariant @is_in_use(id) and @nodes[id].word + _rest.chars.remaining() == word_of(text)

    id = @nodes[id].children.get(symbol) else break
  }

  id
}

// Returns the symbols that lead from the root to a node.
fn Tree.symbols_of(self, id: NodeId) -> List<Char> {
  proved require id < @nodes.size
  claim result == @nodes[id].word

  var backward = List<Char>(), at = id
  while @nodes[at].link is some(link) {
    invariant at < @nodes.size and @nodes[at].word + backward.reversed() == @nodes[id].word
    decreases @nodes[at].depth

    backward.push(link.symbol)
    at = link.parent
  }

  backward.reversed()
}

// Returns the codes that begin with the prefix.
pub fn Tree.codes_in(self, prefix: Str) -> Set<Text> {
  claim every code: Text {
    result.has(code) == (@has_code(word_of(code)) and word_of(prefix).is_prefix_of(word_of(code)))
  }

  var codes = Set<Text>()
  ids = @nodes_in(prefix)
  for at, id in ids {
    invariant every code: Text {
      codes.has(code) == any done in ids[..at] {
        @nodes[done].is_code() and @nodes[done].word == word_of(code)
      }
    }

    if @nodes[id].is_code() { codes.put(words.text_of(@symbols_of(id))) }
  }

  codes
}

// Returns the nodes whose words begin with the prefix.
fn Tree.nodes_in(self, prefix: Str) -> List<NodeId> {
  claim every id: NodeId {
    result.has(id) == (@is_in_use(id) and word_of(prefix).is_prefix_of(@nodes[id].word))
  }

  if @node_for(prefix) is some(top) { @nodes_under(top) } else { [] }
}

// Returns the node for the whole text, if it has one.
fn Tree.node_for(self, text: Str) -> NodeId? {
  claim if result is some(id) { @is_in_use(id) and @nodes[id].word == word_of(text) }
  claim if result is none {
    every node in @nodes { not word_of(text).is_prefix_of(node.word) }
  }

  id = @follow(text)
  proof nothing_lies_past_an_opening(self, word_of(text), id)
  if @nodes[id].depth == text.char_count() { id } else { none }
}

// Returns a node and all of those below it.
fn Tree.nodes_under(self, top: NodeId) -> List<NodeId> {
  proved require @is_in_use(top)
  claim every id: NodeId { result.has(id) == @is_under(id, top) }

  var found = List<NodeId>(), level: List<NodeId> = [top]
  spec var depth: Int = @nodes[top].depth
  while not level.is_empty() {
    invariant depth >= @nodes[top].depth
    invariant every id: NodeId {
      found.has(id) == (@is_under(id, top) and @nodes[id].depth < depth)
    }

    invariant every id: NodeId {
      level.has(id) == (@is_under(id, top) and @nodes[id].depth == depth)
    }

    decreases greatest_depth(@nodes) + 1 - depth

    prove level.has(level[0])
    found.extend(level)
    level = @children_of(level)
    spec depth += 1
  }

  prove every id: NodeId {
    if @is_under(id, top) { @nodes[id].depth < depth }
  } by {
    if @nodes[id].depth >= depth { prove level.has(@ancestor(id, depth)) }
  }

  found
}

fn Tree.children_of(self, parents: [NodeId]) -> List<NodeId> {
  proved require every parent in parents { parent < @nodes.size }
  claim every id: NodeId {
    result.has(id)
      == (id < @nodes.size and @nodes[id].link is some(link) and parents.has(link.parent))
  }

  var children = List<NodeId>()
  for at, parent in parents {
    invariant every id: NodeId {
      children.has(id)
        == (id < @nodes.size and @nodes[id].link is some(link) and parents[..at].has(link.parent))
    }

    children.append(@nodes[parent].children.values())
  }

  children
}

// Returns a leaf that's at or below a node. It's a code if any of them is.
fn Tree.leaf_under(self, top: NodeId) -> NodeId {
  proved require @is_in_use(top)
  claim @is_under(result, top) and @nodes[result].children.is_empty()
  claim if @code_counts[top] > 0 { @nodes[result].is_code() }
  claim if @nodes[top].is_code() { result == top }

  var id = top
  while @child_toward_a_code(id) is some(child) {
    invariant @is_under(id, top) and (@code_counts[top] == 0 or @code_counts[id] > 0)
    decreases greatest_depth(@nodes) - @nodes[id].depth

    id = child
  }

  proof a_counted_code_is_below(self, id)
  id
}

// Returns the first child that leads to a code, or just the first child if none does.
fn Tree.child_toward_a_code(self, id: NodeId) -> NodeId? {
  proved require @is_in_use(id)
  claim (result is none) == @nodes[id].children.is_empty()
  claim if result is some(child) {
    @is_under(child, id)
      and @nodes[child].depth > @nodes[id].depth
      and (@code_counts[id] == 0 or @code_counts[child] > 0)
  }

  proof a_counted_code_is_below(self, id)
  children = @nodes[id].children
  for position in 0..children.size {
    invariant position == 0 or @code_counts[id] > 0

    child = children.value_at(position)
    prove children.get(children.key_at(position)) == child
    if @code_counts[child] > 0 or @code_counts[id] == 0 { return child }
  }

  none
}
