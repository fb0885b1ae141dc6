// Why checking a renumbering's moves, and then making them, renumbers the block.

part of codebook

spec fn moves_away(moves: [Move], text: Str) -> Bool {
  any move in moves { move.before == text }
}

spec fn moves_onto(moves: [Move], text: Str) -> Bool {
  any move in moves { move.after == text }
}

// No two moves start at the same text, and none ends at the beginning of another.
spec fn are_distinct(moves: [Move]) -> Bool {
  every i, a in moves {
    every j, b in moves {
      i == j or (a.before != b.before and not b.after.starts_with(a.after))
    }
  }
}

spec fn are_renumbered(moves: [Move], from: Str, to: Str) -> Bool {
  moves.all_distinct(move => move.before) and every move in moves {
    move.before.starts_with(from) and move.after.bytes == renumbered(move.before, from, to)
  }
}

spec fn CodeBook.are_code_moves(self, moves: [Move], from: Str, to: Str) -> Bool {
  are_renumbered(moves, from, to)
    and (every move in moves { @has(move.before) })
    and every code, _ in @values {
      if code.starts_with(from) { moves_away(moves, code) }
    }
}

spec fn CodeBook.are_prefix_moves(self, moves: [Move], from: Str, to: Str) -> Bool {
  are_renumbered(moves, from, to)
    and (every move in moves { @is_reserved(move.before) })
    and every prefix in @reserved {
      if prefix.starts_with(from) { moves_away(moves, prefix) }
    }
}

spec fn CodeBook.has_room_to_move(self, codes: [Move], prefixes: [Move]) -> Bool {
  opaque

  are_distinct(codes)
    and are_distinct(prefixes)
    and (every move in codes {
      @has(move.before)
        and @is_well_formed(move.after)
        and (every stored, _ in @values {
          moves_away(codes, stored) or not clashes(stored, move.after)
        })
        and (every other in @reserved {
          moves_away(prefixes, other) or not swallows(move.after, other)
        })
        and every other in prefixes { not swallows(move.after, other.after) }
    })
    and every move in prefixes {
      @is_well_formed(move.after)
        and (every stored, _ in @values {
          moves_away(codes, stored) or not swallows(stored, move.after)
        })
        and every other in @reserved {
          moves_away(prefixes, other) or not clashes(other, move.after)
        }
    }
}

spec fn CodeBook.has_made_moves(
  self,
  was: CodeBook<Value>,
  codes: [Move],
  prefixes: [Move],
) -> Bool {
  opaque

  (every move in codes { identical(@get(move.after), was.get(move.before)) })
    and (every code, _ in was.values {
      moves_away(codes, code) or identical(@get(code), was.get(code))
    })
    and (every code, _ in @values {
      moves_onto(codes, code) or (was.has(code) and not moves_away(codes, code))
    })
    and every prefix: Text {
      @is_reserved(prefix)
        == (moves_onto(prefixes, prefix)
          or (was.is_reserved(prefix) and not moves_away(prefixes, prefix)))
    }
}

proof fn a_block_is_counted<Value: Owned>(book: CodeBook<Value>, codes: Set<Text>, prefix: Str) {
  require every code: Text {
    codes.has(code) == (book.has(code) and code.starts_with(prefix))
  }

  claim codes.size == book.values.keys().count(code => code.starts_with(prefix))

  listed = book.values.keys().filter(code => code.starts_with(prefix))
  prove every code: Text { listed.count_of(code) == Int(codes.has(code)) }
  prove every code: Text { codes.keys().count_of(code) == Int(codes.has(code)) }
  prove is_permutation(listed, codes.keys())
}

proof fn only_the_prefix_itself_can_vanish<Value: Owned>(
  book: CodeBook<Value>,
  from: Str,
  to: Str,
) {
  claim book.would_empty(from, to) == (to.is_empty() and (book.has(from) or book.is_reserved(from)))

  prove every code, _ in book.values { not code.is_empty() }
  prove every prefix in book.reserved { not prefix.is_empty() }
}

proof fn renumbering_in_place_does_nothing<Value: Owned>(book: CodeBook<Value>, prefix: Str) {
  claim book.would_be_valid(prefix, prefix)
  claim book.has_all_of(book, prefix, prefix) and book.has_only_those_of(book, prefix, prefix)
}

// Two texts that both move, or both stay, begin each other afterward just if they did before.
proof fn companions_keep_their_relation(a: Str, b: Str, from: Str, to: Str) {
  require a.starts_with(from) == b.starts_with(from)
  claim would_clash(a, b, from, to) == clashes(a, b)
  claim would_swallow(a, b, from, to) == swallows(a, b)
}

proof fn only_what_stays_can_be_in_the_way<Value: Owned>(
  book: CodeBook<Value>,
  from: Str,
  to: Str,
) {
  claim book.would_be_valid(from, to)
    == ((every stored, _ in book.values { not book.is_code_in_the_way(stored, from, to) })
      and every other in book.reserved { not book.is_reserved_in_the_way(other, from, to) })

  prove every a: Text {
    every b: Text {
      if a.starts_with(from) == b.starts_with(from) {
        would_clash(a, b, from, to) == clashes(a, b)
          and would_swallow(a, b, from, to) == swallows(a, b)
      }
    }
  } by {
    companions_keep_their_relation(a, b, from, to)
  }
}

proof fn a_move_stays_in_the_alphabet<Value: Owned>(
  book: CodeBook<Value>,
  move: Move,
  from: Str,
  to: Str,
) {
  require book.has(move.before) or book.is_reserved(move.before), book.can_spell(to)
  require move.before.starts_with(from), move.after.bytes == renumbered(move.before, from, to)
  claim book.can_spell(move.after)

  rest = move.before[from.size..]
  words.words_join(from, rest, move.before)
  words.words_join(to, rest, move.after)
  if book.has(move.before) {
    tree.codes_are_in_the_alphabet(book.tree, word_of(move.before))
  } else {
    tree.reserved_are_in_the_alphabet(book.tree, word_of(move.before))
  }
}

proof fn the_moves_fit<Value: Owned>(
  book: CodeBook<Value>,
  codes: [Move],
  prefixes: [Move],
  from: Str,
  to: Str,
) {
  require book.are_code_moves(codes, from, to), book.are_prefix_moves(prefixes, from, to)
  require book.can_renumber(from, to)
  claim book.has_room_to_move(codes, prefixes)

  prove every move in codes { book.is_well_formed(move.after) } by {
    a_move_stays_in_the_alphabet(book, move, from, to)
  }

  prove every move in prefixes { book.is_well_formed(move.after) } by {
    a_move_stays_in_the_alphabet(book, move, from, to)
  }
}

spec fn CodeBook.has_only_codes_that_stay(self, was: CodeBook<Value>, codes: [Move]) -> Bool {
  @symbols() == was.symbols()
    and every code, _ in @values { was.has(code) and not moves_away(codes, code) }
}

proof fn leaving_makes_room_for_prefixes<Value: Owned>(
  was: CodeBook<Value>,
  book: CodeBook<Value>,
  codes: [Move],
  prefixes: [Move],
) {
  require was.has_room_to_move(codes, prefixes), book.has_only_codes_that_stay(was, codes)
  require every prefix in book.reserved {
    was.is_reserved(prefix) and not moves_away(prefixes, prefix)
  }

  claim are_distinct(prefixes) and every move in prefixes { book.can_reserve(move.after) }
}

proof fn leaving_makes_room_for_codes<Value: Owned>(
  was: CodeBook<Value>,
  book: CodeBook<Value>,
  codes: [Move],
  prefixes: [Move],
) {
  require was.has_room_to_move(codes, prefixes), book.has_only_codes_that_stay(was, codes)
  require every prefix in book.reserved {
    moves_onto(prefixes, prefix) or (was.is_reserved(prefix) and not moves_away(prefixes, prefix))
  }

  claim are_distinct(codes) and every move in codes { book.is_free(move.after) }
}

proof fn the_moves_lose_nothing<Value: Owned>(
  was: CodeBook<Value>,
  book: CodeBook<Value>,
  codes: [Move],
  prefixes: [Move],
  from: Str,
  to: Str,
) {
  require was.are_code_moves(codes, from, to), was.are_prefix_moves(prefixes, from, to)
  require book.has_made_moves(was, codes, prefixes)
  claim book.has_all_of(was, from, to)

  prove every move in prefixes { book.is_reserved(move.after) }
  prove every prefix in was.reserved { prefix.starts_with(from) or book.is_reserved(prefix) }
  prove every move in codes { book.has(move.after) }
  prove every code, _ in was.values {
    code.starts_with(from) or identical(book.get(code), was.get(code))
  }
}

proof fn the_moves_add_nothing<Value: Owned>(
  was: CodeBook<Value>,
  book: CodeBook<Value>,
  codes: [Move],
  prefixes: [Move],
  from: Str,
  to: Str,
) {
  require was.are_code_moves(codes, from, to), was.are_prefix_moves(prefixes, from, to)
  require book.has_made_moves(was, codes, prefixes)
  claim book.has_only_those_of(was, from, to)

  prove every code, _ in book.values {
    moves_onto(codes, code) or (was.has(code) and not code.starts_with(from))
  }

  prove every prefix in book.reserved {
    moves_onto(prefixes, prefix) or (was.is_reserved(prefix) and not prefix.starts_with(from))
  }
}
