// A map in which no key is the beginning of another, so that its keys, which are called codes, can
// be read without separators.
//
// A symbol is one Unicode code point, and a code's length is its number of symbols.

pub module

part blocks, reserving, renumbering, proofs/book, proofs/moves, proofs/order, proofs/runs
part proofs/grouping

import big
import ./src/alphabet { Alphabet }
import ./src/tree { Obstacle, Tree }
import ./src/words { all_words, word_of }

// Why an alphabet can't be used: it's `:empty`, or has a `:repeated(symbol)`.
pub type AlphabetError = alphabet.AlphabetError

// Why a code can't be stored. A clash holds a stored code that equals the new one, begins it, or
// begins with it. `:swallows` holds a longer reserved prefix that the new code begins.
pub type Refusal = empty | unknown_symbol(Char) | clash(Text) | swallows(Text)

Refusal is Shown {
  fn text(self) -> Text {
    match self {
      :empty => "a code needs at least one symbol"
      :unknown_symbol(symbol) => "'{symbol}' isn't in the alphabet"
      :clash(stored) => "it clashes with the stored code \"{stored}\""
      :swallows(prefix) => "it would swallow the reserved block \"{prefix}\""
    }
  }
}

// Why a code can't be lengthened.
pub type LengthenError = not_stored | empty_suffix | unknown_symbol(Char)

LengthenError is Shown {
  fn text(self) -> Text {
    match self {
      :not_stored => "only a stored code can be lengthened"
      :empty_suffix => "a code has to be lengthened by at least one symbol"
      :unknown_symbol(symbol) => "'{symbol}' isn't in the alphabet"
    }
  }
}

// A stored code and its value. Both are borrowed, so making an Entry copies nothing.
pub data Entry<Value: Owned> { code: Str, value: read Value }

// What some input starts with. It's `:unfinished` if more symbols could make it a stored code, and
// `:unknown` if none could.
pub type Reading<Value: Owned> = found(Entry<Value>) | unfinished | unknown

// Why a stream can't be read. Each case holds the byte offset at which the bad code starts, after
// any grouping, so `stream[..at]` can be read, and `stream[at..]` is what's left.
pub type ReadError = unfinished(Size) | unknown(Size)

ReadError is Shown {
  fn text(self) -> Text {
    match self {
      :unfinished(at) => "the stream ends partway through the code that starts at byte {at}"
      :unknown(at) => "no stored code starts at byte {at}"
    }
  }
}

pub type CodeBook<Value: Owned> { tree: Tree, values: Map<Text, Value>, reserved: Set<Text> }
  // No stored code ever begins another.
  claim every a, _ in @values {
    every b, _ in @values {
      if b.starts_with(a) { a == b }
    }
  }
  // No stored code ever swallows a reserved block, and no two of those overlap.
  claim every code, _ in @values {
    every prefix in @reserved { not swallows(code, prefix) }
  }
  claim is_prefix_free(@reserved)
  claim every pub method except [get, reserve, release, renumber] {
    identical(@reserved, old @reserved)
  }
  // A book keeps the alphabet that it was made with.
  claim every pub method except [get] { @symbols() == (old self).symbols() }
  // The tree has just the codes that have values.
  claim every code, _ in @values { @tree.has_code(word_of(code)) }
  claim every word: List<Char> {
    if @tree.has_code(word) {
      any code, _ in @values { word_of(code) == word }
    }
  }
  // It has just the book's reserved prefixes too.
  claim every prefix in @reserved { @tree.has_reserved(word_of(prefix)) }
  claim every word: List<Char> {
    if @tree.has_reserved(word) {
      any prefix in @reserved { word_of(prefix) == word }
    }
  }

// Returns an empty book whose codes are made of these symbols, such as "0123456789".
pub fn CodeBook.new(symbols: Str) -> CodeBook<Value> fails AlphabetError {
  claim never panics
  claim terminates
  claim succeeds == alphabet.can_be_used(word_of(symbols))
  claim if fails reason { alphabet.is_true_of(word_of(symbols), reason) }
  claim if succeeds { result.size() == 0 and result.symbols() == word_of(symbols) }
  claim if succeeds { result.reserved.is_empty() }

  CodeBook { tree: Tree.new(Alphabet.new(symbols)), values: Map(), reserved: Set() }
}

// Returns the symbols that the book was made with.
pub fn CodeBook.symbols(self) -> [Char] { @tree.alphabet.symbols }

// Returns the number of stored codes.
pub fn CodeBook.size(self) -> Size { @values.size }

pub fn CodeBook.has(self, code: Str) -> Bool { @values.has(code) }

// Returns the value itself and not a copy, so `if edit book.get(code) is some(value)` can change
// it.
pub fn CodeBook.get(self, code: Str) -> edit Value? { @values.get(code) }

// Returns all the entries, sorted by their codes in the alphabet's order.
pub fn CodeBook.entries(self) -> List<Entry<Value>> {
  claim never panics
  claim terminates
  claim result.size == @size() and every entry in result { @holds(entry) }
  claim every code, _ in @values {
    any entry in result { entry.code == code }
  }

  claim every j in 0..result.size {
    every i in 0..j { @comes_before(result[i].code, result[j].code) }
  }

  prove every code, _ in @values { @is_well_formed(code) } by {
    tree.codes_are_in_the_alphabet(@tree, word_of(code))
  }

  @in_order(@values.map((code, value) => Entry { code, value }), entry => entry.code)
}

// Returns why `insert` would refuse this code, or none if the code is free.
pub fn CodeBook.refusal(self, code: Str) -> Refusal? {
  claim never panics
  claim terminates
  claim (result is none) == @is_free(code)
  claim if result is some(reason) { @is_true_of(code, reason) }

  // A stream couldn't show how many empty codes it held.
  if code.is_empty() { return :empty }
  if @tree.alphabet.first_unknown(code) is some(symbol) { return :unknown_symbol(symbol) }
  proof tree_agrees(self, code)
  proof freedom_agrees(self, code)
  match try @tree.find_obstacle(code) {
    :code(stored) => {
      proof tree_agrees(self, stored)
      :clash(stored)
    }
    :reserved(prefix) => {
      proof tree_agrees(self, prefix)
      :swallows(prefix)
    }
  }
}

// Stores a value under a free code. It never replaces a value, since a code clashes with itself.
//
// A refused value is dropped. To keep one that can't be copied, ask `refusal` first whether the
// code is free.
pub fn CodeBook.insert(edit self, code: Str, take value: Value) fails Refusal {
  claim never panics
  claim terminates
  claim succeeds == (old self).is_free(code)
  claim if fails reason { @is_true_of(code, reason) and identical(self, old self) }
  claim if succeeds { identical(@get(code), some(old value)) }
  claim @size() == (old self).size() + Int(succeeds)
  claim every other: Text {
    other == code or identical(@get(other), (old self).get(other))
  }

  if @refusal(code) is some(reason) { fail reason }
  proof tree_agrees(self, code)
  @tree.add(code)
  @values[code] = value
}

// Frees a code and returns its value, or returns none if it isn't stored.
pub fn CodeBook.remove(edit self, code: Str) -> Value? {
  claim never panics
  claim terminates
  claim identical(result, (old self).get(code)) and not @has(code)
  claim if result is none { identical(self, old self) }
  claim if result is not none { @is_free(code) and @size() == (old self).size() - 1 }
  claim every other: Text {
    other == code or identical(@get(other), (old self).get(other))
  }

  proof tree_agrees(self, code)
  value = try @values.swap_remove(code)
  proof tree.codes_are_in_the_alphabet(@tree, word_of(code))
  @tree.remove(code)
  value
}

// Moves a code's value to `code + suffix`, and returns that longer code. This frees a family of new
// codes: once "9" has become "90", there's room for "91" to "99".
pub fn CodeBook.lengthen(edit self, code: Str, suffix: Str) -> ignorable Text fails LengthenError {
  claim never panics
  claim terminates
  claim succeeds == ((old self).has(code) and (old self).is_well_formed(suffix))
  claim if fails reason { @prevents_lengthening(code, suffix, reason) }
  claim if fails { identical(self, old self) }
  claim @size() == (old self).size()
  claim if succeeds {
    result == code + suffix
      and not (old self).has(result)
      and not @has(code)
      and identical(@get(result), (old self).get(code))
      and every other: Text {
        other == code or other == result or identical(@get(other), (old self).get(other))
      }
  }

  proof tree_agrees(self, code)
  if suffix.is_empty() { fail :empty_suffix }
  if @tree.alphabet.first_unknown(suffix) is some(symbol) { fail :unknown_symbol(symbol) }
  value = @values.swap_remove(code) else fail :not_stored

  // It can't clash, since whatever clashed with it would have clashed with the shorter code.
  longer = code + suffix
  proof words.words_join(code, suffix, longer)
  proof tree_agrees(old self, longer)
  proof tree.codes_are_in_the_alphabet(@tree, word_of(code))
  prove every prefix in @reserved { not swallows(longer, prefix) }
  @tree.add(longer)

  // The shorter code is the only one that the tree has lost.
  prove every stored, _ in old @values { stored == code or not longer.starts_with(stored) }
  prove every stored, _ in old @values { stored == code or @tree.has_code(word_of(stored)) }

  @values[longer] = value
  longer
}

// Returns exactly how many codes of this length `insert` would accept. They don't clash with each
// other, so there's room for all of them at once. The count's digits grow with the length, so limit
// a length that comes from outside.
pub fn CodeBook.free_count(self, length: Size) -> big.Nat {
  claim never panics except ["deep recursion"]  // Counting and multiplying both recurse on halves.
  claim terminates
  claim result.value() == @free_words(length).size

  proof block_counts_agree(self, word_of(""), length)
  @tree.free_count_in("", length)
}

// Returns a free code of this length outside the reserved blocks, or none if there isn't one.
// Storing it leaves at least as many codes free, at every length, as storing any other such code
// would. It stays free until it's inserted.
pub fn CodeBook.suggest(self, length: Size) -> Text? {
  claim never panics
  claim terminates
  claim if result is some(code) { @could_suggest(code, "", length) }
  claim every rival: Text {
    if @could_suggest(rival, "", length) {
      result is some(code) and every other_length: Size {
        @count_left(rival, other_length) <= @count_left(code, other_length)
      }
    }
  }

  proof candidates_agree(self, "", length)
  @tree.suggest_in("", length)
}

// Returns the entry whose code the input starts with, and ignores whatever follows that code. Call
// it as each symbol arrives, to find a code the moment that it's complete.
pub fn CodeBook.recognize(self, input: Str) -> Reading<Value> {
  claim never panics
  claim terminates
  claim match result {
    :found(entry) => @holds(entry) and input.starts_with(entry.code)
    :unfinished => any stored, _ in @values { stored.starts_with(input) and stored != input }
    :unknown => every stored, _ in @values { not clashes(stored, input) }
  }

  claim every code: Text {
    if @has(code) and input.starts_with(code) { result is :found(entry) and entry.code == code }
  }

  proof tree_agrees(self, input)
  (start, code) = @tree.start_of(input)
  proof tree_agrees(self, code)
  match start {
    :code => :found(@entry_for(code))
    :unfinished => :unfinished
    :unknown => :unknown
  }
}

// Splits a stream of codes into its entries, whose codes are as they're stored. It passes over the
// spaces and hyphens that group the symbols, as in "911-200 0", unless they're in the alphabet.
pub fn CodeBook.read(self, stream: Str) -> List<Entry<Value>> fails ReadError {
  spec symbols = @ungrouped(stream)

  claim never panics
  claim terminates

  // Any run of stored codes reads back as the same entries, whether it's just joined or is grouped.
  claim every run: List<Text> {
    if @is_run(run, stream) or @is_run(run, symbols) {
      succeeds and result.size == run.size and every i, entry in result { entry.code == run[i] }
    }
  }

  // Nothing else is skipped or made up, and each code comes with its own value.
  claim if succeeds { result.flat_map(entry => entry.code.bytes) == symbols }
  claim if succeeds {
    every entry in result { @holds(entry) }
  }

  // A failure's offset is where the bad code starts, and its case is true of what's left.
  claim if fails error { @stops_reading(stream, error) }

  proof runs_have_no_grouping(self, stream)
  var entries = List<Entry<Value>>(), code = ""
  var at = @tree.alphabet.skip_grouping(stream, 0)
  while at < stream.size {
    invariant at <= stream.size and stream.is_boundary(at)
    invariant at == stream.size or not @is_grouping(stream[at])
    invariant entries.flat_map(entry => entry.code.bytes) == @ungrouped(stream.bytes[..at])
    invariant every entry in entries { @holds(entry) }
    decreases stream.size - at

    (start, size) = @tree.start_of_grouped(stream[at..], edit code)
    proof tree_agrees(self, code)
    proof entries_make_a_run(self, entries, @ungrouped(stream.bytes[..at]))
    proof ungrouping_splits(self, stream.bytes[at..], size)
    proof ungrouping_splits(self, stream.bytes[..at + size], at)
    proof a_bad_code_spoils_the_stream(self, stream, at)
    match start {
      :code => entries.push(@entry_for(code))
      :unfinished => fail :unfinished(at)
      :unknown => fail :unknown(at)
    }

    at = @tree.alphabet.skip_grouping(stream, at + size)
  }

  proof entries_make_the_only_run(self, entries, symbols)
  entries
}

// The entry borrows the book's own copy of the code, so it can outlive the one that was given.
fn CodeBook.entry_for(self, code: Str) -> Entry<Value> {
  from self

  at = @values.position(code) else panic("only a stored code has an entry")
  Entry { code: @values.key_at(at), value: @values.value_at(at) }
}

// Sorts items by their texts, which are in the alphabet, and of which none begins another.
fn CodeBook.in_order<Value: Owned, Item: Copy>(
  self,
  items: [Item],
  text_of: pure fn(Item) -> Str,
) -> List<Item> {
  proved require every item in items { @is_well_formed(text_of(item)) }
  proved require items.all_distinct(item => text_of(item))
  proved require every a in items {
    every b in items {
      if text_of(b).starts_with(text_of(a)) { text_of(a) == text_of(b) }
    }
  }

  claim result.size == items.size and every sorted in result {
    any item in items { identical(sorted, item) }
  }

  claim every item in items {
    any sorted in result { text_of(sorted) == text_of(item) }
  }

  claim every j in 0..result.size {
    every i in 0..j { @comes_before(text_of(result[i]), text_of(result[j])) }
  }

  var keyed = List<(List<Size>, Item)>()
  keyed.reserve(items.size)
  for done, item in items {
    invariant keyed.size == done and every at, pair in keyed {
      identical(pair.1, items[at]) and @tree.alphabet.spells(pair.0, word_of(text_of(pair.1)))
    }

    keyed.push((@tree.alphabet.sort_key(text_of(item)), item))
  }

  prove keyed.all_distinct(((_, item)) => text_of(item))
  proof keys_can_be_sorted(keyed)
  keyed.sort_with((a, b) => a.0 < b.0)
  proof sorted_keys_order_their_texts(self, keyed, text_of)
  keyed.map(((_, item)) => item)
}

// The claims above are written in terms of these definitions, which are never compiled.

pub spec fn clashes(a: Str, b: Str) -> Bool { a.starts_with(b) or b.starts_with(a) }

// The code begins a longer prefix, so it would leave no room for that block.
pub spec fn swallows(code: Str, prefix: Str) -> Bool { prefix.starts_with(code) and prefix != code }

spec fn is_prefix_free(texts: Set<Text>) -> Bool {
  every a in texts {
    every b in texts {
      if b.starts_with(a) { a == b }
    }
  }
}

pub spec fn CodeBook.is_reserved(self, prefix: Str) -> Bool { @reserved.has(prefix) }

pub spec fn CodeBook.is_well_formed(self, code: Str) -> Bool {
  not code.is_empty() and every symbol in word_of(code) { @symbols().has(symbol) }
}

pub spec fn CodeBook.is_free(self, code: Str) -> Bool {
  @is_well_formed(code)
    and (every stored, _ in @values { not clashes(stored, code) })
    and every prefix in @reserved { not swallows(code, prefix) }
}

// Tries every word of this length against every stored code and reserved prefix.
pub spec fn CodeBook.free_words(self, length: Int) -> [List<Char>] {
  all_words(@symbols(), length).filter(word => @has_room_for(word))
}

// How many codes of this length would still be free if the code were stored.
pub spec fn CodeBook.count_left(self, code: Str, length: Int) -> Int {
  @free_words(length).count(word => not words.clash(word, word_of(code)))
}

spec fn CodeBook.has_room_for(self, word: [Char]) -> Bool {
  word.size > 0
    and (every stored, _ in @values { not words.clash(word_of(stored), word) })
    and every prefix in @reserved { not words.swallows(word, word_of(prefix)) }
}

pub spec fn CodeBook.is_true_of(self, code: Str, reason: Refusal) -> Bool {
  match reason {
    :empty => code.is_empty()
    :unknown_symbol(symbol) => word_of(code).has(symbol) and not @symbols().has(symbol)
    :clash(stored) => @has(stored) and clashes(stored, code)
    :swallows(prefix) => @is_reserved(prefix)
      and swallows(code, prefix)
      and every stored, _ in @values { not clashes(stored, code) }
  }
}

pub spec fn CodeBook.prevents_lengthening(
  self,
  code: Str,
  suffix: Str,
  reason: LengthenError,
) -> Bool {
  match reason {
    :not_stored => not @has(code)
    :empty_suffix => suffix.is_empty()
    :unknown_symbol(symbol) => word_of(suffix).has(symbol) and not @symbols().has(symbol)
  }
}

// Where the two codes first differ, the symbol of `a` is earlier in the alphabet.
pub spec fn CodeBook.comes_before(self, a: Str, b: Str) -> Bool {
  (first, second) = (word_of(a), word_of(b))
  any at in 0..min(first.size, second.size) {
    first[..at] == second[..at]
      and @symbols().find(first[at]) is some(i)
      and @symbols().find(second[at]) is some(j)
      and i < j
  }
}

pub spec fn CodeBook.holds(self, entry: Entry<Value>) -> Bool {
  @get(entry.code) is some(value) and identical(value, entry.value)
}

// The byte is a space or a hyphen that isn't in the alphabet.
pub spec fn CodeBook.is_grouping(self, byte: u8) -> Bool { @tree.alphabet.is_grouping_byte(byte) }

// The stream without those bytes.
pub spec fn CodeBook.ungrouped(self, stream: [u8]) -> [u8] { @tree.alphabet.ungrouped(stream) }

// The codes are all stored, and joining them makes the stream.
pub spec fn CodeBook.is_run(self, codes: [Text], stream: [u8]) -> Bool {
  opaque

  claim if result { codes.is_empty() == stream.is_empty() }

  (every code in codes { @has(code) }) and codes.flat_map(code => code.bytes) == stream
}

// Some run of stored codes makes the stream.
pub spec fn CodeBook.is_readable(self, stream: [u8]) -> Bool {
  any run: List<Text> { @is_run(run, stream) }
}

pub spec fn CodeBook.stops_reading(self, stream: Str, error: ReadError) -> Bool {
  at = offset_of(error)
  if at >= stream.size or not stream.is_boundary(at) or @is_grouping(stream[at]) { return false }
  rest = @ungrouped(stream.bytes[at..])
  @is_readable(@ungrouped(stream.bytes[..at])) and match error {
    :unfinished(_) => any stored, _ in @values {
      stored.bytes.starts_with(rest) and stored.bytes != rest
    }
    :unknown(_) => every stored, _ in @values {
      not stored.bytes.starts_with(rest) and not rest.starts_with(stored)
    }
  }
}

pub spec fn offset_of(error: ReadError) -> Int {
  match error {
    :unfinished(at) | :unknown(at) => at
  }
}

// The list that `free_count` counts has each code of that length that `insert` would accept, once,
// and no other code.
pub proof fn free_words_are_the_free_codes<Value: Owned>(
  book: CodeBook<Value>,
  length: Int,
  code: Str,
) {
  require code.size <= Size.max_items()  // This is true of any text that a program can hold.

  claim book.free_words(length).count_of(word_of(code))
    == Int(code.char_count() == length and book.is_free(code))

  freedom_agrees(book, code)
  words.each_word_is_listed_once(book.symbols(), length, word_of(code))
}
