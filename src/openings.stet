// An index of where a tree of codes has room.
//
// An opening is a symbol that doesn't yet follow a node, where that node isn't itself a code. Every
// free code leaves the tree through exactly one opening, and every code that goes through an
// opening is free. So free codes can be counted without looking at the tree.

import big { Nat }

// The nodes of one depth that have openings, and how many each has.
type Level { by_node: Map<Size, Size> = Map(), total: Size = 0 }

pub type Openings { levels: List<Level> }

pub fn Openings.new() -> Openings { Openings { levels: [] } }

// Records how many openings a node now has.
pub fn Openings.set(edit self, depth: Size, node: Size, count: Size) {
  @levels.grow_to(depth + 1, Level {})
  edit level = @levels[depth]
  level.total += count - (level.by_node.get(node) else 0)
  if count == 0 { level.by_node.swap_remove(node) } else { level.by_node[node] = count }
}

// Returns the deepest node that has an opening, of those whose depth is less than `length`. A tie
// goes to the last in its level, so that a node that has just been opened is filled first.
pub fn Openings.deepest_node(self, length: Size) -> Size? {
  for depth in reverse 0..min(length, @levels.size) {
    by_node = @levels[depth].by_node
    if not by_node.is_empty() { return by_node.key_at(by_node.size - 1) }
  }

  none
}

// Returns how many codes of this length go through an opening.
pub fn Openings.count_codes(self, length: Size, symbol_count: Size) -> Nat {
  base = Nat.from_u64(u64(symbol_count))
  reached = min(length, @levels.size)

  // A code is free if it extends a free code by one symbol, or ends at an opening.
  var count = Nat.zero()
  for depth in 0..reached {
    count = count.mul(base).add(Nat.from_u64(u64(@levels[depth].total)))
  }

  // The power may be huge, and a full book doesn't need it.
  if count.is_zero() { count } else { count.mul(base.pow(length - reached)) }
}
