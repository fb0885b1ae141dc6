// Names one thing that's in a text's way, without visiting the rest.

part of tree

// Why a text isn't free: it clashes with a code, or begins a longer reserved prefix.
pub type Obstacle = code(Text) | reserved(Text)

// Returns a code if there's one in the way, and otherwise a reserved prefix.
pub fn Tree.find_obstacle(self, text: Str) -> Obstacle? {
  spec word = word_of(text)

  proved require not text.is_empty()
  claim (result is none) == @is_free(word)
  claim if result is some(:code(code)) { @has_code(word_of(code)) and clash(word_of(code), word) }
  claim if result is some(:reserved(prefix)) {
    @has_reserved(word_of(prefix))
      and words.swallows(word, word_of(prefix))
      and every code: List<Char> {
        if @has_code(code) { not clash(code, word) }
      }
  }

  stop = @follow(text)
  proof free_past_an_opening(self, word, stop)
  if not @nodes[stop].is_code() and @nodes[stop].depth < text.char_count() { return none }

  proof codes_that_clash_are_counted(self, word, stop)
  @obstacle_under(stop)
}

// Does the same as `find_obstacle`, as if a block that holds a code had gone.
pub fn Tree.find_obstacle_outside(self, text: Str, block: Str) -> Obstacle? {
  spec word = word_of(text)
  spec start = word_of(block)

  proved require not text.is_empty()
  proved require any code: List<Char> { @has_code(code) and start.is_prefix_of(code) }
  claim if result is some(:code(code)) {
    @has_code(word_of(code))
      and clash(word_of(code), word)
      and not start.is_prefix_of(word_of(code))
  }

  claim if result is some(:reserved(prefix)) {
    @has_reserved(word_of(prefix))
      and words.swallows(word, word_of(prefix))
      and not start.is_prefix_of(word_of(prefix))
  }

  claim result is some(:code(_)) or every code: List<Char> {
    if @has_code(code) and clash(code, word) { start.is_prefix_of(code) }
  }

  claim result is not none or every prefix: List<Char> {
    if @has_reserved(prefix) and words.swallows(word, prefix) { start.is_prefix_of(prefix) }
  }

  proof words.words_begin_alike(block, text)
  proof words.words_begin_alike(text, block)  // Either may begin the other.
  inner = @node_for(block) else panic("the block holds a code")
  proof only_the_stop_can_begin(self, start, inner)
  if text.starts_with(block) { return none }
  if not block.starts_with(text) { return @find_obstacle(text) }

  top = @node_for(text) else panic("the text begins the block")
  @code_beside(inner, top) else @reserved_beside(inner, top)
}

// Returns a code that's at or below a node if there is one, and otherwise a reserved prefix.
fn Tree.obstacle_under(self, top: NodeId) -> Obstacle {
  spec stem = @nodes[top].word

  proved require @is_in_use(top) and top != root
  claim match result {
    :code(code) => @has_code(word_of(code)) and stem.is_prefix_of(word_of(code))
    :reserved(prefix) => @has_reserved(word_of(prefix))
      and words.swallows(stem, word_of(prefix))
      and @code_counts[top] == 0
  }

  claim if @nodes[top].is_code() { result is :code(code) and word_of(code) == stem }

  leaf = @leaf_under(top)
  var symbols = @symbols_of(leaf)
  reserved = @nodes[leaf].reserved else return :code(words.text_of(symbols))
  symbols.push(reserved.value.key_at(0))
  :reserved(words.text_of(symbols))
}

// Returns a code that's under the top node, and outside the inner one's block. It looks only at
// what branches off the path between them, and takes the nearest branch that has a code.
fn Tree.code_beside(self, inner: NodeId, top: NodeId) -> Obstacle? {
  spec stem = @nodes[top].word
  spec start = @nodes[inner].word

  proved require @is_under(inner, top)
  claim result is none
    or (result is some(:code(code))
      and @has_code(word_of(code))
      and stem.is_prefix_of(word_of(code))
      and not start.is_prefix_of(word_of(code)))
  claim if result is none { @has_no_code_beside(inner, top) }

  // The counts say at once if there's no such code, which saves trying every reserved branch.
  proof more_codes_lie_outside(@nodes, @nodes.size, stem, start)
  if @code_counts[top] == @code_counts[inner] { return none }

  var id = inner
  while id != top {
    invariant @is_under(inner, id) and @is_under(id, top) and @has_no_code_beside(inner, id)
    decreases @nodes[id].depth

    Link { parent, .. } = @nodes[id].link else panic("the top node is above this one")
    if @sibling_with_a_code(id, parent) is some(sibling) { return @obstacle_under(sibling) }
    id = parent
  }

  none
}

// Returns a reserved prefix that the top node's word swallows, and that's outside the inner one's
// block. No code lies beside that block, so any branch off the path between them leads to one.
fn Tree.reserved_beside(self, inner: NodeId, top: NodeId) -> Obstacle? {
  spec stem = @nodes[top].word
  spec start = @nodes[inner].word

  proved require @is_under(inner, top) and @has_no_code_beside(inner, top)
  claim result is none
    or (result is some(:reserved(prefix))
      and @has_reserved(word_of(prefix))
      and words.swallows(stem, word_of(prefix))
      and not start.is_prefix_of(word_of(prefix)))
  claim if result is none { @has_no_reserved_beside(inner, top) }

  var id = inner
  while id != top {
    invariant @is_under(inner, id) and @is_under(id, top) and @has_no_reserved_beside(inner, id)
    decreases @nodes[id].depth

    Link { parent, .. } = @nodes[id].link else panic("the top node is above this one")
    if @any_sibling(id, parent) is some(sibling) { return @obstacle_under(sibling) }
    if @reserved_outside(inner, parent) is some(prefix) { return :reserved(prefix) }
    id = parent
  }

  none
}

// Returns the first other child of the node's parent that leads to a code.
fn Tree.sibling_with_a_code(self, id: NodeId, parent: NodeId) -> NodeId? {
  proved require @is_child(id, parent)
  claim if result is some(sibling) {
    @is_sibling(sibling, id, parent) and @code_counts[sibling] > 0
  }

  claim result is not none or every other, node in @nodes {
    if @is_under(other, parent) and node.is_code() { @is_under(other, id) }
  }

  for symbol, child in @nodes[parent].children {
    prove @nodes[parent].children.get(symbol) == child and child < @nodes.size
    if child != id and @code_counts[child] > 0 { return child }
  }

  proof all_else_is_under_a_child(self, parent)
  none
}

// Returns the first other child of the node's parent.
fn Tree.any_sibling(self, id: NodeId, parent: NodeId) -> NodeId? {
  proved require @is_child(id, parent)
  claim if result is some(sibling) { @is_sibling(sibling, id, parent) }
  claim result is not none or every other in 0..@nodes.size {
    if @is_under(other, parent) and other != parent { @is_under(other, id) }
  }

  for symbol, child in @nodes[parent].children {
    prove @nodes[parent].children.get(symbol) == child and child < @nodes.size
    if child != id { return child }
  }

  proof all_else_is_under_a_child(self, parent)
  none
}

// Returns the first reserved prefix that's outside the inner node's block, of those that a node
// above it keeps. Such a prefix can only be in the block by leading straight to the inner node.
fn Tree.reserved_outside(self, inner: NodeId, keeper: NodeId) -> Text? {
  spec start = @nodes[inner].word

  proved require @is_under(inner, keeper) and inner != keeper
  claim if result is some(prefix) {
    @nodes[keeper].keeps(word_of(prefix)) and not start.is_prefix_of(word_of(prefix))
  }

  claim result is not none or every symbol: Char {
    if @nodes[keeper].reserves(symbol) { @nodes[keeper].word + [symbol] == start }
  }

  children = @nodes[keeper].children
  reserved = try @nodes[keeper].reserved
  for symbol in reserved.value {
    invariant every other in reserved.value { _rest.has(other) or children.get(other) == inner }

    if children.get(symbol) != inner { return words.text_of(@symbols_of(keeper) + [symbol]) }
  }

  none
}

spec fn Tree.is_child(self, id: Int, parent: Int) -> Bool {
  0 <= id < @nodes.size and @nodes[id].link is some(link) and link.parent == parent
}

spec fn Tree.is_sibling(self, other: Int, id: Int, parent: Int) -> Bool {
  @is_under(other, parent)
    and @nodes[other].depth == @nodes[id].depth
    and @nodes[other].word != @nodes[id].word
}

// Every code that's under the top node is in the inner one's block.
spec fn Tree.has_no_code_beside(self, inner: Int, top: Int) -> Bool {
  every id, node in @nodes {
    if node.is_code() and @is_under(id, top) { @is_under(id, inner) }
  }
}

// So is every reserved prefix that's kept there.
spec fn Tree.has_no_reserved_beside(self, inner: Int, top: Int) -> Bool {
  @is_in_use(inner) and every id, node in @nodes {
    every symbol: Char {
      if node.reserves(symbol) and @is_under(id, top) {
        @nodes[inner].word.is_prefix_of(node.word + [symbol])
      }
    }
  }
}
