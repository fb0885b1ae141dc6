// Adds and removes codes a leaf at a time, and keeps the counts and the indexes up to date.

part of tree

// Adds a code that's in the alphabet, and doesn't begin another or swallow a reserved block. If a
// code begins it, that one is no longer a leaf, and so is replaced.
pub fn Tree.add(edit self, code: Str) {
  spec added = word_of(code)

  proved require every symbol in added { @alphabet.symbols.has(symbol) }
  proved require added.size > 0
  proved require every word: List<Char> {
    if @has_code(word) { not added.is_prefix_of(word) }
  }

  proved require every word: List<Char> {
    if @has_reserved(word) { not words.swallows(added, word) }
  }

  claim identical(@alphabet, old @alphabet) and @reserves_as(old self)
  claim every word: List<Char> {
    @has_code(word)
      == (word == added or ((old self).has_code(word) and not word.is_prefix_of(added)))
  }

  var id = @follow(code)
  spec stem = @nodes[id].word
  proof only_the_stop_can_begin(self, added, id)
  proof free_past_an_opening(self, added, id)
  proof free_words_have_no_obstacle(self, added)

  blocks = @blocks_around(id)
  symbols = code.char_list()
  for at in @nodes[id].depth..symbols.size {
    invariant @stops_at(added, id) and @nodes[id].word == added[..at]
    invariant @are_around(blocks, id) and @reserves_as(old self)  // No new node has an index.
    invariant every word: List<Char> {
      @has_code(word)
        == if at == stem.size {
          (old self).has_code(word)
        } else {
          word == added[..at] or ((old self).has_code(word) and word != stem)
        }
    }

    id = @add_leaf(id, symbols[at], blocks)
  }
}

// Removes one of the codes, along with the beginnings that no other code has.
pub fn Tree.remove(edit self, code: Str) {
  spec removed = word_of(code)

  proved require @has_code(removed)
  claim identical(@alphabet, old @alphabet) and @reserves_as(old self)
  claim every word: List<Char> {
    @has_code(word) == ((old self).has_code(word) and word != removed)
  }

  var id = @follow(code)
  proof only_the_stop_can_begin(self, removed, id)

  blocks = @blocks_around(id)
  while @nodes[id].is_code() {
    invariant @is_in_use(id) and @nodes[id].word.is_prefix_of(removed)
    invariant @are_around(blocks, id) and @reserves_as(old self)  // An index goes with its node.
    invariant every word: List<Char> {
      @has_code(word)
        == if word == @nodes[id].word {
          @nodes[id].is_code()
        } else {
          (old self).has_code(word) and word != removed
        }
    }

    decreases @nodes[id].depth

    id = @remove_leaf(id, blocks)
  }
}

fn Tree.add_leaf(edit self, parent: NodeId, symbol: Char, blocks: [NodeId]) -> NodeId {
  proved require @is_in_use(parent) and not @nodes[parent].children.has(symbol)
  proved require @alphabet.symbols.has(symbol) and @nodes[parent].depth < Size.max_items()
  proved require @are_around(blocks, parent)
  claim @are_around(blocks, result)
  claim identical(@alphabet, old @alphabet) and @reserves_as(old self)
  claim @is_in_use(result) and @nodes[result].is_code()
  claim @nodes[result].word == (old @nodes)[parent].word + [symbol]
  claim every word: List<Char> {
    @has_code(word)
      == (word == @nodes[result].word
        or ((old self).has_code(word) and word != (old @nodes)[parent].word))
  }

  proof there_is_room_for_a_child(self, parent, symbol)
  proof nothing_lies_past_an_opening(self, @nodes[parent].word + [symbol], parent)
  leaf = Node {
    link: Link { parent, symbol },
    depth: @nodes[parent].depth + 1,
    is_in_reserved_block: @nodes[parent].is_in_reserved_block or @nodes[parent].reserves(symbol),
    word: proof_only(@nodes[parent].word + [symbol]),
  }

  prove leaf.fits(@alphabet)  // An importer's release needs this.

  if not @nodes[parent].is_code() { count_code(edit @code_counts, @nodes, parent, 1) }
  id = @spare.pop() else @nodes.size
  if id == @nodes.size { @nodes.push(leaf) } else { @nodes[id] = leaf }
  @code_counts.grow_to(@nodes.size, 0)
  @code_counts[id] = 1
  @nodes[parent].add_child(symbol, id, @alphabet)
  reindex(edit @indexes, blocks, @nodes, parent, @alphabet)

  proof the_indexes_follow(old self, @nodes, @indexes, parent, leaf: id)
  proof the_counts_follow(old self, @nodes, @code_counts, parent, leaf: id)
  id
}

// Returns the leaf's parent.
fn Tree.remove_leaf(edit self, id: NodeId, blocks: [NodeId]) -> NodeId {
  proved require id < @nodes.size and @nodes[id].is_code() and @are_around(blocks, id)
  claim @are_around(blocks, result)
  claim identical(@alphabet, old @alphabet) and @reserves_as(old self)
  claim @is_in_use(result) and @nodes[result].depth < (old @nodes)[id].depth
  claim @nodes[result].word.is_prefix_of((old @nodes)[id].word)
  claim every word: List<Char> {
    @has_code(word)
      == if word == @nodes[result].word {
        @nodes[result].is_code()
      } else {
        (old self).has_code(word) and word != (old @nodes)[id].word
      }
  }

  Link { parent, symbol } = @nodes[id].link else panic("the root is never removed")
  prove every top, _ in @indexes { top == id or @is_under(id, top) == @is_under(parent, top) }
  @nodes[id] = Node {}
  @spare.push(id)
  @indexes.swap_remove(id)
  @nodes[parent].remove_child(symbol, @alphabet)
  if not @nodes[parent].is_code() { count_code(edit @code_counts, @nodes, parent, -1) }
  reindex(edit @indexes, blocks, @nodes, parent, @alphabet)

  proof the_indexes_follow(old self, @nodes, @indexes, parent, leaf: id)
  proof the_counts_follow(old self, @nodes, @code_counts, parent, leaf: id)
  parent
}

// Adds a code to the counts of a node and of all those above it, or takes one away.
fn count_code(edit code_counts: List<Size>, nodes: [Node], id: NodeId, change: Int) {
  proved require is_used_in(nodes, id) and is_linked(nodes) and code_counts.size == nodes.size
  proved require -1 <= change <= 1 and every top in 0..nodes.size {
    if lies_under(nodes, id, top) { -change <= code_counts[top] <= nodes.size }
  }

  claim code_counts.size == nodes.size
  claim every top, count in code_counts {
    count == (old code_counts)[top] + if lies_under(nodes, id, top) { change } else { 0 }
  }

  var at = id
  code_counts[at] += change
  while nodes[at].link is some(link) {
    invariant lies_under(nodes, id, at) and code_counts.size == nodes.size
    invariant every top, count in code_counts {
      count
        == (old code_counts)[top]
          + if lies_under(nodes, id, top) and nodes[top].depth >= nodes[at].depth {
            change
          } else {
            0
          }
    }

    decreases nodes[at].depth

    at = link.parent
    code_counts[at] += change
  }
}

// The links up from a node pass through every node whose word begins its own.
spec fn is_linked(nodes: [Node]) -> Bool {
  (every node in nodes {
    node.depth == node.word.size and match node.link {
      some(link) =>
        is_used_in(nodes, link.parent) and node.word == nodes[link.parent].word + [link.symbol]
      none => node.depth == 0
    }
  })
    and every a in 0..nodes.size {
      every b in 0..nodes.size {
        if is_used_in(nodes, a) and is_used_in(nodes, b) and nodes[a].word == nodes[b].word {
          a == b
        }
      }
    }
}
