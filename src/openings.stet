// An index of where a tree of codes has room.
//
// An opening is a symbol that doesn't yet follow a node, where that node isn't itself a code. Every
// free code leaves the tree through exactly one opening, and every code that goes through an
// opening is free. So free codes can be counted without looking at the tree.

import big { Nat }
import ./alphabet { SymbolCount }

// The nodes of one depth that have openings, and how many each has. A node is withheld if all of
// its openings are in reserved blocks, so that they're counted but not suggested.
type Level {
  offered: Map<Size, SymbolCount> = Map(),
  withheld: Map<Size, SymbolCount> = Map(),
  total: Size = 0,
}
  claim @total
    == @offered.entry_list().sum(entry => entry.value)
      + @withheld.entry_list().sum(entry => entry.value)
  claim every node, count in @offered { count > 0 and not @withheld.has(node) }
  claim every _, count in @withheld { count > 0 }

fn Level.is_empty(self) -> Bool { @offered.is_empty() and @withheld.is_empty() }

fn Level.count_at(self, node: Size) -> SymbolCount {
  @offered.get(node) else @withheld.get(node) else 0
}

fn Level.set(edit self, node: Size, count: SymbolCount, is_offered: Bool) {
  @total += count - @count_at(node)
  if count > 0 and is_offered { @offered[node] = count } else { @offered.swap_remove(node) }
  if count > 0 and not is_offered {
    @withheld[node] = count
  } else if not @withheld.is_empty() {
    @withheld.swap_remove(node)
  }
}

pub type Openings { levels: List<Level> }
  // The index is only as deep as its deepest opening, so a code that's gone costs no more time.
  claim if @levels.last() is some(deepest) { not deepest.is_empty() }

pub fn Openings.new() -> Openings {
  claim every depth: Size {
    every node: Size {
      result.count_at(depth, node) == 0 and not result.offers(depth, node)
    }
  }

  Openings { levels: [] }
}

// Records how many openings a node now has, and whether one of them may be suggested.
pub fn Openings.set(edit self, depth: Size, node: Size, count: SymbolCount, is_offered: Bool) {
  claim every at: Size {
    every other: Size {
      @count_at(at, other)
        == if at == depth and other == node { count } else { (old self).count_at(at, other) }
    }
  }

  claim every at: Size {
    every other: Size {
      @offers(at, other)
        == if at == depth and other == node {
          count > 0 and is_offered
        } else {
          (old self).offers(at, other)
        }
    }
  }

  // Growing the index just to trim it again would be slow, for each full node of a long code.
  if count == 0 and depth >= @levels.size { return }

  @levels.grow_to(depth + 1, Level {})
  @levels[depth].set(node, count, is_offered)

  spec untrimmed = @levels
  while @levels.last() is some(deepest) and deepest.is_empty() {
    invariant @levels.size <= untrimmed.size and identical(@levels, untrimmed[..@levels.size])
    invariant every at in @levels.size..untrimmed.size { untrimmed[at].is_empty() }

    _ = @levels.pop()
  }
}

// Returns the deepest node that's offered, of those whose depth is less than `length`. A tie goes
// to the last in its level, so that a node that has just been opened is filled first.
pub fn Openings.deepest_node(self, length: Size) -> Size? {
  claim if result is some(node) {
    any depth in 0..length { @offers(depth, node) }
  }

  claim every at in 0..length {
    every other: Size {
      if @offers(at, other) {
        result is some(node) and any depth in at..length { @offers(depth, node) }
      }
    }
  }

  for depth in reverse 0..min(length, @levels.size) {
    offered = @levels[depth].offered
    if not offered.is_empty() { return offered.key_at(offered.size - 1) }
  }

  none
}

// Returns how many codes of this length go through an opening.
pub fn Openings.count_codes(self, length: Size, symbol_count: SymbolCount) -> Nat {
  claim result.value() == @codes_through(length, symbol_count)

  base = Nat.from_u64(u64(symbol_count))
  reached = min(length, @levels.size)
  count = @count_between(0, reached, base)
  proof counts_multiply_below_the_tree(self, reached, length, symbol_count)

  // The power may be huge, and a full book doesn't need it.
  if count.is_zero() { count } else { count.mul(base.pow(length - reached)) }
}

// Returns how many codes of length `to` go through an opening whose depth is in `from..to`. It
// works by halves, since adding one depth at a time to a big number would be quadratic.
fn Openings.count_between(self, from: Size, to: Size, base: Nat) -> Nat {
  require from <= to <= @levels.size
  decreases to - from
  claim @codes_through(to, base.value())
    == @codes_through(from, base.value()) * big.power(base.value(), to - from) + result.value()

  if from == to { return Nat.zero() }
  if from + 1 == to { return Nat.from_u64(u64(@levels[from].total)) }

  middle = (from + to) / 2
  proof big.exponents_add(base.value(), middle - from, to - middle)
  upper = @count_between(from, middle, base)
  upper.mul(base.pow(to - middle)).add(@count_between(middle, to, base))
}

pub spec fn Openings.count_at(self, depth: Int, node: Size) -> Int {
  claim result >= 0

  if 0 <= depth < @levels.size { @levels[depth].count_at(node) } else { 0 }
}

pub spec fn Openings.offers(self, depth: Int, node: Size) -> Bool {
  0 <= depth < @levels.size and @levels[depth].offered.has(node)
}

// The nodes of this depth that have openings, each once.
pub spec fn Openings.nodes_at(self, depth: Int) -> [Size] {
  opaque

  claim every node: Size { result.count_of(node) == Int(@count_at(depth, node) > 0) }
  claim result.sum(node => @count_at(depth, node)) == @total_at(depth)

  if 0 <= depth < @levels.size {
    @levels[depth].offered.entry_list().map(entry => entry.key)
      + @levels[depth].withheld.entry_list().map(entry => entry.key)
  } else {
    []
  }
}

pub spec fn Openings.total_at(self, depth: Int) -> Int {
  if 0 <= depth < @levels.size { @levels[depth].total } else { 0 }
}

// A code is free if it extends a free code by one symbol, or ends at an opening.
pub spec fn Openings.codes_through(self, length: Int, symbol_count: Int) -> Int {
  if length <= 0 { return 0 }
  @codes_through(length - 1, symbol_count) * symbol_count + @total_at(length - 1)
}

proof fn counts_multiply_below_the_tree(openings: Openings, reached: Int, length: Int, base: Int) {
  require reached == length or openings.levels.size <= reached <= length
  decreases length - reached
  claim openings.codes_through(length, base)
    == openings.codes_through(reached, base) * big.power(base, length - reached)

  if reached < length {
    counts_multiply_below_the_tree(openings, reached, length - 1, base)
  }
}
