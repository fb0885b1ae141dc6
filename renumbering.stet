// Renumbering a block, which gives its entries and reserved prefixes a new beginning.

part of codebook

// Why a block can't be renumbered. It's `:empty` if a code or a reserved prefix would become empty.
// The last two hold a stored code or a reserved prefix that isn't moving, and is in the way.
pub type RenumberError = unknown_symbol(Char) | empty | stored(Text) | reserved(Text)

RenumberError is Shown {
  fn text(self) -> Text {
    match self {
      :unknown_symbol(symbol) => "'{symbol}' isn't in the alphabet"
      :empty => "a code or a reserved prefix would become empty"
      :stored(code) => "the stored code \"{code}\" is in the way"
      :reserved(prefix) => "the reserved block \"{prefix}\" is in the way"
    }
  }
}

// A code or a reserved prefix, before and after it's renumbered.
type Move { before: Text, after: Text }

// Puts `to` in place of `from` in every stored code and reserved prefix that begins with `from`,
// and returns how many entries that block held. Either may be empty, or begin the other.
pub fn CodeBook.renumber(edit self, from: Str, to: Str) -> ignorable Size fails RenumberError {
  claim never panics
  claim terminates
  claim succeeds == (old self).can_renumber(from, to)
  claim if fails reason { @prevents_renumbering(from, to, reason) }
  claim @size() == (old self).size()
  claim if fails or from == to { identical(self, old self) }
  claim if succeeds {
    @has_all_of(old self, from, to) and @has_only_those_of(old self, from, to)
  }

  claim if succeeds {
    result == (old @values).keys().count(code => code.starts_with(from))
  }

  if @tree.alphabet.first_unknown(from) is some(symbol) { fail :unknown_symbol(symbol) }
  if @tree.alphabet.first_unknown(to) is some(symbol) { fail :unknown_symbol(symbol) }
  proof only_the_prefix_itself_can_vanish(self, from, to)
  if to.is_empty() and (@has(from) or @reserved.has(from)) { fail :empty }

  codes = @code_moves(from, to)
  if from == to {
    proof renumbering_in_place_does_nothing(self, from)
    return codes.size
  }

  prefixes = @prefix_moves(from, to)
  proof only_what_stays_can_be_in_the_way(self, from, to)
  if @reason_not_to_move(codes, prefixes, from, to) is some(reason) { fail reason }

  proof the_moves_fit(self, codes, prefixes, from, to)
  @make_moves(codes, prefixes)
  proof the_moves_lose_nothing(old self, self, codes, prefixes, from, to)
  proof the_moves_add_nothing(old self, self, codes, prefixes, from, to)
  codes.size
}

fn CodeBook.code_moves(self, from: Str, to: Str) -> List<Move> {
  claim @are_code_moves(result, from, to)
  claim result.size == @values.keys().count(code => code.starts_with(from))

  codes = @codes_in(from)
  proof a_block_is_counted(self, codes, from)
  moves_of(codes, from, to)
}

fn CodeBook.prefix_moves(self, from: Str, to: Str) -> List<Move> {
  claim @are_prefix_moves(result, from, to)

  var prefixes = @reserved_swallowed_by(from)
  if @reserved.has(from) { prefixes.add(from) }
  moves_of(prefixes, from, to)
}

fn moves_of(texts: Set<Text>, from: Str, to: Str) -> List<Move> {
  proved require every text in texts { text.starts_with(from) }
  claim result.size == texts.size and are_renumbered(result, from, to)
  claim every move in result { texts.has(move.before) }
  claim every text in texts { moves_away(result, text) }

  var moves = List<Move>()
  for text in texts {
    moves.push(Move { before: text, after: to + text[from.size..] })
  }

  moves
}

// Names something that isn't moving and is in the way. The four kinds are reported in this order.
fn CodeBook.reason_not_to_move(
  self,
  codes: [Move],
  prefixes: [Move],
  from: Str,
  to: Str,
) -> RenumberError? {
  proved require @are_code_moves(codes, from, to) and @are_prefix_moves(prefixes, from, to)
  proved require @can_spell(from) and @can_spell(to) and not @would_empty(from, to)
  claim if result is some(reason) {
    reason is :stored(_) | :reserved(_) and @prevents_renumbering(from, to, reason)
  }

  claim if result is none {
    (every stored, _ in @values { not @is_code_in_the_way(stored, from, to) })
      and every other in @reserved { not @is_reserved_in_the_way(other, from, to) }
  }

  obstacle = @obstacle_to_codes(codes, from, to)

  // 1. A moving code would clash with a stored one.
  if obstacle is some(:code(stored)) { return :stored(stored) }

  // 2. A stored code would swallow a moving block.
  if @code_that_swallows_any(prefixes, from) is some(stored) { return :stored(stored) }

  // 3. A moving code would swallow a reserved block.
  if obstacle is some(:reserved(other)) { return :reserved(other) }

  // 4. A moving block would overlap a reserved one.
  if @reserved_that_overlaps_any(prefixes, from) is some(other) { return :reserved(other) }

  none
}

// Returns the first clash that any of the codes would meet, or if there's none, the first reserved
// prefix that one would swallow.
fn CodeBook.obstacle_to_codes(self, codes: [Move], from: Str, to: Str) -> Obstacle? {
  proved require @are_code_moves(codes, from, to) and not @would_empty(from, to)
  claim if result is some(:code(stored)) {
    @has(stored) and not stored.starts_with(from) and @clashes_with_a_move(stored, from, to)
  }

  claim if result is some(:reserved(other)) {
    @is_reserved(other) and not other.starts_with(from) and @is_swallowed_by_a_move(other, from, to)
  }

  claim result is some(:code(_)) or every stored, _ in @values {
    stored.starts_with(from) or not @clashes_with_a_move(stored, from, to)
  }

  claim result is not none or every other in @reserved {
    other.starts_with(from) or not @is_swallowed_by_a_move(other, from, to)
  }

  var swallowed: Text? = none
  for at, move in codes {
    invariant every stored, _ in @values {
      every done in codes[..at] { stored.starts_with(from) or not clashes(stored, done.after) }
    }

    invariant if swallowed is some(other) {
      @is_reserved(other)
        and not other.starts_with(from)
        and @is_swallowed_by_a_move(other, from, to)
    }

    invariant swallowed is not none or every other in @reserved {
      every done in codes[..at] { other.starts_with(from) or not swallows(done.after, other) }
    }

    match @obstacle_to(move, from) {
      some(:code(stored)) => return :code(stored)
      some(:reserved(other)) => if swallowed is none { swallowed = other }
      none => {}
    }
  }

  :reserved(try swallowed)
}

// Returns a stored code that isn't moving and would clash with this one, or if there's none, a
// reserved prefix that isn't moving and would be swallowed by it.
fn CodeBook.obstacle_to(self, move: Move, from: Str) -> Obstacle? {
  proved require @has(move.before) and move.before.starts_with(from) and not move.after.is_empty()
  claim if result is some(:code(stored)) {
    @has(stored) and clashes(stored, move.after) and not stored.starts_with(from)
  } by {
    // The proof is found without this, but slowly.
    if result is some(:code(stored)) { tree_agrees(self, stored) }
  }

  claim if result is some(:reserved(other)) {
    @is_reserved(other) and swallows(move.after, other) and not other.starts_with(from)
  } by {
    if result is some(:reserved(other)) { tree_agrees(self, other) }
  }

  claim result is some(:code(_)) or every stored, _ in @values {
    if clashes(stored, move.after) { stored.starts_with(from) }
  }

  claim result is not none or every other in @reserved {
    if swallows(move.after, other) { other.starts_with(from) }
  }

  proof tree_agrees(self, from)
  proof tree_agrees(self, move.after)
  @tree.find_obstacle_outside(move.after, from)
}

// Returns a stored code that isn't moving, and would swallow one of the prefixes.
fn CodeBook.code_that_swallows_any(self, prefixes: [Move], from: Str) -> Text? {
  claim if result is some(stored) {
    @has(stored)
      and not stored.starts_with(from)
      and any move in prefixes { swallows(stored, move.after) }
  }

  claim result is not none or every stored, _ in @values {
    every move in prefixes { stored.starts_with(from) or not swallows(stored, move.after) }
  }

  for move in prefixes {
    if @code_that_swallows(move.after) is some(stored) and not stored.starts_with(from) {
      return stored
    }
  }

  none
}

// Returns a reserved prefix that isn't moving, and would overlap one of the prefixes.
fn CodeBook.reserved_that_overlaps_any(self, prefixes: [Move], from: Str) -> Text? {
  claim if result is some(other) {
    @is_reserved(other)
      and not other.starts_with(from)
      and any move in prefixes { clashes(other, move.after) }
  }

  claim result is not none or every other in @reserved {
    every move in prefixes { other.starts_with(from) or not clashes(other, move.after) }
  }

  for move in prefixes {
    if first_outside(@reserved_that_overlap(move.after), from) is some(other) { return other }
  }

  none
}

fn first_outside(texts: Set<Text>, prefix: Str) -> Text? {
  claim if result is some(text) { texts.has(text) and not text.starts_with(prefix) }
  claim if result is none {
    every text in texts { text.starts_with(prefix) }
  }

  for text in texts {
    if not text.starts_with(prefix) { return text }
  }

  none
}

// Everything leaves before anything arrives, since the two blocks may overlap.
fn CodeBook.make_moves(edit self, codes: [Move], prefixes: [Move]) {
  proved require @has_room_to_move(codes, prefixes)
  claim @symbols() == (old self).symbols() and @size() == (old self).size()
  claim @has_made_moves(old self, codes, prefixes)

  values = @remove_all(codes)
  @release_all(prefixes)
  proof leaving_makes_room_for_prefixes(old self, self, codes, prefixes)
  @reserve_all(prefixes)
  proof leaving_makes_room_for_codes(old self, self, codes, prefixes)
  @insert_all(codes, values)
}

// Returns the values in the order of their moves.
fn CodeBook.remove_all(edit self, moves: [Move]) -> List<Value> {
  proved require are_distinct(moves) and every move in moves { @has(move.before) }
  claim @symbols() == (old self).symbols() and identical(@reserved, old @reserved)
  claim @size() == (old self).size() - moves.size and result.size == moves.size
  claim every at, move in moves { identical((old self).get(move.before), some(result[at])) }
  claim every code: Text {
    if moves_away(moves, code) {
      not @has(code)
    } else {
      identical(@get(code), (old self).get(code))
    }
  }

  var values = List<Value>()
  for done, move in moves {
    invariant @symbols() == (old self).symbols() and identical(@reserved, old @reserved)
    invariant @size() == (old self).size() - done and values.size == done
    invariant every at in 0..done {
      identical((old self).get(moves[at].before), some(values[at]))
    }

    invariant every code: Text {
      if moves_away(moves[..done], code) {
        not @has(code)
      } else {
        identical(@get(code), (old self).get(code))
      }
    }

    values.push(@remove(move.before) else panic("only stored codes move"))
  }

  values
}

fn CodeBook.release_all(edit self, moves: [Move]) {
  claim @symbols() == (old self).symbols() and identical(@values, old @values)
  claim every prefix: Text {
    @is_reserved(prefix) == ((old self).is_reserved(prefix) and not moves_away(moves, prefix))
  }

  for done, move in moves {
    invariant @symbols() == (old self).symbols() and identical(@values, old @values)
    invariant every prefix: Text {
      @is_reserved(prefix)
        == ((old self).is_reserved(prefix) and not moves_away(moves[..done], prefix))
    }

    @release(move.before)
  }
}

fn CodeBook.reserve_all(edit self, moves: [Move]) {
  proved require are_distinct(moves) and every move in moves { @can_reserve(move.after) }
  claim @symbols() == (old self).symbols() and identical(@values, old @values)
  claim every prefix: Text {
    @is_reserved(prefix) == ((old self).is_reserved(prefix) or moves_onto(moves, prefix))
  }

  for done, move in moves {
    invariant @symbols() == (old self).symbols() and identical(@values, old @values)
    invariant every prefix: Text {
      @is_reserved(prefix) == ((old self).is_reserved(prefix) or moves_onto(moves[..done], prefix))
    }

    prove @can_reserve(move.after)
    @reserve(move.after) catch _ { panic("nothing was in the way") }
  }
}

fn CodeBook.insert_all(edit self, moves: [Move], take values: List<Value>) {
  proved require are_distinct(moves) and every move in moves { @is_free(move.after) }
  proved require values.size == moves.size
  claim @symbols() == (old self).symbols() and identical(@reserved, old @reserved)
  claim @size() == (old self).size() + moves.size
  claim every at, move in moves { identical(@get(move.after), some((old values)[at])) }
  claim every code: Text {
    moves_onto(moves, code) or identical(@get(code), (old self).get(code))
  }

  for done, value in take values {
    invariant @symbols() == (old self).symbols() and identical(@reserved, old @reserved)
    invariant @size() == (old self).size() + done
    invariant every at in 0..done { identical(@get(moves[at].after), some((old values)[at])) }
    invariant every code: Text {
      moves_onto(moves[..done], code) or identical(@get(code), (old self).get(code))
    }

    prove every stored, _ in @values { not clashes(stored, moves[done].after) } by {
      prove @has(stored) and ((old self).has(stored) or moves_onto(moves[..done], stored))
      cases (old self).has(stored)
    }

    prove @is_free(moves[done].after)
    @insert(moves[done].after, value) catch _ { panic("nothing was in the way") }
  }
}

// The claims of `renumber` are written in terms of these. They use a text's bytes, since a proof
// can't build a Text.

// What a code or a reserved prefix becomes, which is itself if it's outside the block.
pub spec fn renumbered(text: Str, from: Str, to: Str) -> [u8] {
  if text.starts_with(from) { to.bytes + text.bytes[from.size..] } else { text.bytes }
}

// Each of the other book's entries is here with its value, under its renumbered code, and so is
// each of its reserved prefixes.
pub spec fn CodeBook.has_all_of(self, other: CodeBook<Value>, from: Str, to: Str) -> Bool {
  opaque

  (every was, _ in other.values {
    any code, _ in @values {
      code.bytes == renumbered(was, from, to) and identical(@get(code), other.get(was))
    }
  })
    and every was in other.reserved {
      any prefix in @reserved { prefix.bytes == renumbered(was, from, to) }
    }
}

// Each code and reserved prefix here is one of the other book's, renumbered.
pub spec fn CodeBook.has_only_those_of(self, other: CodeBook<Value>, from: Str, to: Str) -> Bool {
  opaque

  (every code, _ in @values {
    any was, _ in other.values { code.bytes == renumbered(was, from, to) }
  })
    and every prefix in @reserved {
      any was in other.reserved { prefix.bytes == renumbered(was, from, to) }
    }
}

pub spec fn CodeBook.can_renumber(self, from: Str, to: Str) -> Bool {
  @can_spell(from) and @can_spell(to) and not @would_empty(from, to) and @would_be_valid(from, to)
}

pub spec fn CodeBook.can_spell(self, text: Str) -> Bool {
  every symbol in word_of(text) { @symbols().has(symbol) }
}

pub spec fn CodeBook.would_empty(self, from: Str, to: Str) -> Bool {
  (any code, _ in @values { renumbered(code, from, to).is_empty() })
    or any prefix in @reserved { renumbered(prefix, from, to).is_empty() }
}

// The end result would have no clash, no swallowed block and no overlap.
pub spec fn CodeBook.would_be_valid(self, from: Str, to: Str) -> Bool {
  opaque

  (every a, _ in @values {
    every b, _ in @values { a == b or not would_clash(a, b, from, to) }
  })
    and (every code, _ in @values {
      every prefix in @reserved { not would_swallow(code, prefix, from, to) }
    })
    and every a in @reserved {
      every b in @reserved { a == b or not would_clash(a, b, from, to) }
    }
}

pub spec fn would_clash(a: Str, b: Str, from: Str, to: Str) -> Bool {
  renumbered(a, from, to).is_prefix_of(renumbered(b, from, to))
    or renumbered(b, from, to).is_prefix_of(renumbered(a, from, to))
}

pub spec fn would_swallow(code: Str, prefix: Str, from: Str, to: Str) -> Bool {
  renumbered(code, from, to).is_prefix_of(renumbered(prefix, from, to))
    and renumbered(code, from, to).size < renumbered(prefix, from, to).size
}

pub spec fn CodeBook.clashes_with_a_move(self, stored: Str, from: Str, to: Str) -> Bool {
  any code, _ in @values {
    code.starts_with(from) and would_clash(stored, code, from, to)
  }
}

pub spec fn CodeBook.is_swallowed_by_a_move(self, other: Str, from: Str, to: Str) -> Bool {
  any code, _ in @values {
    code.starts_with(from) and would_swallow(code, other, from, to)
  }
}

pub spec fn CodeBook.is_code_in_the_way(self, stored: Str, from: Str, to: Str) -> Bool {
  @has(stored)
    and not stored.starts_with(from)
    and (@clashes_with_a_move(stored, from, to) or any prefix in @reserved {
      prefix.starts_with(from) and would_swallow(stored, prefix, from, to)
    })
}

pub spec fn CodeBook.is_reserved_in_the_way(self, other: Str, from: Str, to: Str) -> Bool {
  @is_reserved(other)
    and not other.starts_with(from)
    and (@is_swallowed_by_a_move(other, from, to) or any prefix in @reserved {
      prefix.starts_with(from) and would_clash(other, prefix, from, to)
    })
}

// The code would clash, or else no code that stays would, and it would only swallow a block.
pub spec fn CodeBook.puts_clashes_first(self, named: Str, from: Str, to: Str) -> Bool {
  @clashes_with_a_move(named, from, to) or every stored, _ in @values {
    stored.starts_with(from) or not @clashes_with_a_move(stored, from, to)
  }
}

// The block would be swallowed, or else no block that stays would, and it would only overlap.
pub spec fn CodeBook.puts_swallowed_first(self, named: Str, from: Str, to: Str) -> Bool {
  @is_swallowed_by_a_move(named, from, to) or every other in @reserved {
    other.starts_with(from) or not @is_swallowed_by_a_move(other, from, to)
  }
}

// The reason is true, and no earlier one is.
pub spec fn CodeBook.prevents_renumbering(self, from: Str, to: Str, reason: RenumberError) -> Bool {
  is_spelled = @can_spell(from) and @can_spell(to)
  match reason {
    :unknown_symbol(symbol) =>
      (word_of(from).has(symbol) or word_of(to).has(symbol)) and not @symbols().has(symbol)
    :empty => is_spelled and @would_empty(from, to)
    :stored(code) => is_spelled
      and not @would_empty(from, to)
      and @is_code_in_the_way(code, from, to)
      and @puts_clashes_first(code, from, to)
    :reserved(prefix) => is_spelled
      and not @would_empty(from, to)
      and @is_reserved_in_the_way(prefix, from, to)
      and @puts_swallowed_first(prefix, from, to)
      and every stored, _ in @values { not @is_code_in_the_way(stored, from, to) }
  }
}
