// A set of positions in an alphabet, which knows its least member.
//
// A `sorted.SortedMap` would do this, but adding to one can't be proved not to panic.

// A heap can only drop its top, so a rank that's removed stays in `heap` until it gets there.
// `is_member` has each rank in the heap, and says whether it's still in the set.
pub type RankSet { heap: Heap<Size>, is_member: Map<Size, Bool> }
  claim is_heap(@heap.items(), is_less)
  claim every rank: Size { @heap.items().count_of(rank) == Int(@is_member.has(rank)) }
  claim if @heap.peek() is some(top) { @has(top) }

fn is_less(a: Size, b: Size) -> Bool { a < b }

pub spec fn RankSet.has(self, rank: Size) -> Bool { @is_member.get(rank) == true }

pub fn RankSet.new() -> RankSet {
  claim every rank: Size { not result.has(rank) }

  RankSet { heap: Heap(), is_member: Map() }
}

pub fn RankSet.least(self) -> Size? {
  claim if result is some(least) { @has(least) }
  claim every rank: Size {
    if @has(rank) { result is some(least) and least <= rank }
  }

  @heap.peek()
}

pub fn RankSet.add(edit self, rank: Size) {
  claim every other: Size { @has(other) == (other == rank or (old self).has(other)) }

  if not @is_member.has(rank) { @heap.push(rank, is_less) }
  @is_member[rank] = true
}

pub fn RankSet.remove(edit self, rank: Size) {
  claim terminates
  claim every other: Size { @has(other) == (other != rank and (old self).has(other)) }

  if not @is_member.has(rank) { return }
  @is_member[rank] = false
  while @heap.peek() is some(top) and not @is_member[top] {
    invariant is_heap(@heap.items(), is_less)
    invariant every other: Size { @heap.items().count_of(other) == Int(@is_member.has(other)) }
    invariant every other: Size {
      (@is_member.get(other) == true) == (other != rank and (old self).has(other))
    }

    decreases @heap.size

    @is_member.swap_remove(top)
    @heap.pop(is_less)
  }
}
