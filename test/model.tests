// Compares the book with a plain Map, which answers each question by trying every possibility.

import codebook { CodeBook, ReadError, RenumberError }
import random

// These take one to four bytes each, and aren't in Unicode's order.
const all_symbols = "é1😀→"
const longest = 4

type AlphabetSize = Int where 1 <= it <= 4
type Model { symbols: List<Char>, values: Map<Text, Int> = Map(), reserved: List<Text> = [] }

fn overlap(a: Str, b: Str) -> Bool { a.starts_with(b) or b.starts_with(a) }

fn swallows(code: Str, prefix: Str) -> Bool { prefix.starts_with(code) and prefix.size > code.size }

fn Model.clashes(self, code: Str) -> List<Text> {
  @values.keys().filter(stored => overlap(stored, code))
}

fn Model.swallowed(self, code: Str) -> List<Text> {
  @reserved.filter(prefix => swallows(code, prefix))
}

fn Model.is_free(self, code: Str) -> Bool {
  not code.is_empty() and @clashes(code).is_empty() and @swallowed(code).is_empty()
}

fn Model.first_unknown(self, text: Str) -> Char? {
  text.chars.first_where(symbol => not @symbols.has(symbol))
}

fn Model.free_codes(self, length: Int) -> List<Text> {
  var texts: List<Text> = [""]
  for _ in 0..length {
    texts = texts.flat_map(text => @symbols.map(symbol => "{text}{symbol}"))
  }

  texts.filter(text => @is_free(text))
}

// Lists the codes that could be suggested to someone who asks in this block.
fn Model.candidates(self, prefix: Str, length: Int) -> List<Text> {
  closed = @reserved.filter(reserved => not prefix.starts_with(reserved))
  @free_codes(length).filter(
    code => code.starts_with(prefix) and not closed.any(reserved => code.starts_with(reserved))
  )
}

// Lists the stored codes that begin with the stem, by trying each next symbol in turn.
fn Model.codes_in_order(self, stem: Str) -> List<Text> {
  if @values.has(stem) { return [stem] }
  if @clashes(stem).is_empty() { return [] }
  @symbols.flat_map(symbol => @codes_in_order("{stem}{symbol}"))
}

fn Model.groupers(self) -> List<Char> {
  " -".chars.filter(character => not @symbols.has(character))
}

fn Model.ungrouped(self, stream: Str) -> Text {
  Text.from_chars(stream.chars.filter(character => not @groupers().has(character)))
}

// Takes stored codes off the front of the ungrouped stream for as long as it can, and returns them.
fn Model.leading_codes(self, stream: Str) -> List<Text> {
  stored = @values.keys()
  symbols = @ungrouped(stream)
  var codes = List<Text>(), rest = symbols[..]
  while stored.first_where(code => rest.starts_with(code)) is some(code) {
    codes.push(code)
    rest = rest[code.size..]
  }

  codes
}

// The book and the model, which are given the same random changes.
type Pair { book: CodeBook<Int>, model: Model, rng: random.Rng }

fn Pair.new(symbols: Str, seed: Int) -> Pair {
  Pair {
    book: CodeBook<Int>.new(symbols),
    model: Model { symbols: symbols.char_list() },
    rng: random.new(seed),
  }
}

fn Pair.random_text(edit self, max_length: Int) -> Text {
  var text = ""
  for _ in 0..=@rng.below(max_length) {
    text.push_char(@model.symbols[@rng.below(@model.symbols.size)])
  }

  text
}

// This may be empty, and now and then has a symbol from outside the alphabet.
fn Pair.random_prefix(edit self) -> Text {
  prefix = @random_text(longest).first_chars(@rng.below(longest))
  if @rng.below(16) == 0 { prefix + "#" } else { prefix }
}

fn Pair.stored_code(edit self) -> Text? {
  codes = @model.values.keys()
  @rng.choice(codes)
}

fn Pair.random_run(edit self) -> List<Text> {
  var run = List<Text>()
  for _ in 0..@rng.below(8) { run.push(@stored_code() else break) }
  run
}

fn Pair.expect_same_contents(self) {
  entries = @book.entries()
  expect @book.size() == @model.values.size and entries.size == @book.size()
  for code, value in @model.values {
    expect @book.get(code) == value
    expect entries.any(entry => entry.code == code and entry.value == value)
    expect entries.count(entry => entry.code.starts_with(code)) == 1
  }

  expect Set.of(@book.reserved_prefixes()) == Set.of(@model.reserved)
}

fn Pair.insert(edit self, code: Str, value: Int) {
  if @model.is_free(code) {
    expect @book.insert(code, value) succeeds
    @model.values[code] = value
  } else if @model.clashes(code).is_empty() {
    expect @book.insert(code, value) fails :swallows(named) and @model.swallowed(code).has(named)
  } else {
    refusal = @book.refusal(code)
    expect refusal is some(:clash(named)) and @model.clashes(code).has(named)
    expect @book.insert(code, value) fails :clash(_)
  }
}

fn Pair.remove(edit self, code: Str) {
  expect @book.remove(code) == @model.values.swap_remove(code)
}

fn Pair.lengthen(edit self, code: Str, suffix: Str) {
  expect @book.lengthen(code, suffix) == code + suffix
  @model.values[code + suffix] = @model.values[code]
  @model.values.swap_remove(code)
}

fn Pair.reserve(edit self, prefix: Str) {
  swallowers = @model.values.keys().filter(code => swallows(code, prefix))
  overlaps = @model.reserved.filter(other => overlap(other, prefix))
  if prefix.is_empty() {
    expect @book.reserve(prefix) fails :empty
  } else if @model.first_unknown(prefix) is some(symbol) {
    expect @book.reserve(prefix) fails :unknown_symbol(named) and named == symbol
  } else if not swallowers.is_empty() {
    expect @book.reserve(prefix) fails :swallowed_by(named) and swallowers.has(named)
  } else if not overlaps.is_empty() {
    expect @book.reserve(prefix) fails :overlaps(named) and overlaps.has(named)
  } else {
    expect @book.reserve(prefix) succeeds
    @model.reserved.push(prefix)
  }
}

fn Pair.release(edit self, prefix: Str) {
  expect @book.release(prefix) == @model.reserved.has(prefix)
  @model.reserved.retain(other => other != prefix)
}

type Renumbering = moved(Size) | refused(RenumberError)

fn try_to_renumber(edit book: CodeBook<Int>, from: Str, to: Str) -> Renumbering {
  count = book.renumber(from, to) catch reason { return :refused(reason) }
  :moved(count)
}

// The model works out the end result whatever it is, and then looks for what's wrong with it.
fn Pair.renumber(edit self, from: Str, to: Str) -> ignorable Renumbering {
  outcome = try_to_renumber(edit @book, from, to)
  if @model.first_unknown(from + to) is some(symbol) {
    expect outcome == :refused(:unknown_symbol(symbol))
    return outcome
  }

  codes = @model.values.keys().map(code => renumbered(code, from, to))
  prefixes = @model.reserved.map(prefix => renumbered(prefix, from, to))
  clashing = codes.filter(code => codes.count(other => overlap(code, other)) > 1)
  swallowing = codes.filter(code => prefixes.any(prefix => swallows(code, prefix)))
  swallowed = prefixes.filter(prefix => codes.any(code => swallows(code, prefix)))
  overlapping = prefixes.filter(prefix => prefixes.count(other => overlap(prefix, other)) > 1)

  staying_codes = @model.values.keys().filter(code => not code.starts_with(from))
  staying_prefixes = @model.reserved.filter(prefix => not prefix.starts_with(from))
  blocking_codes = first_shared(staying_codes, clashing, swallowing)
  blocking_prefixes = first_shared(staying_prefixes, swallowed, overlapping)
  if codes.has("") or prefixes.has("") {
    expect outcome == :refused(:empty)
  } else if not blocking_codes.is_empty() {
    expect outcome is :refused(:stored(named)) and blocking_codes.has(named)
  } else if not blocking_prefixes.is_empty() {
    expect outcome is :refused(:reserved(named)) and blocking_prefixes.has(named)
  } else {
    expect (clashing + swallowed + overlapping).is_empty()
    expect outcome == :moved(codes.size - staying_codes.size)
    @model.values =
      Map.of_pairs(@model.values.map((code, value) => (renumbered(code, from, to), value)))
    @model.reserved = prefixes
  }

  outcome
}

fn renumbered(text: Str, from: Str, to: Str) -> Text {
  if text.strip_prefix(from) is some(rest) { to + rest } else { text }
}

// Returns the texts that are in the first list, or if there are none, those in the second.
fn first_shared(texts: [Text], first: [Text], second: [Text]) -> List<Text> {
  shared = texts.filter(text => first.has(text))
  if shared.is_empty() { texts.filter(text => second.has(text)) } else { shared }
}

fn Pair.change_a_block(edit self) {
  prefix = @random_prefix()
  match @rng.below(6) {
    0 => @release(prefix)
    1 => if @rng.choice(@model.reserved) is some(reserved) { @release(reserved) }
    2 | 3 => @reserve(prefix)
    else => @renumber(prefix, @random_prefix())
  }
}

fn after_each_change<E>(size: AlphabetSize, seed: Int, check: fn(edit Pair) fails E) {
  after_each_change_in(all_symbols.first_chars(size), seed, check)
}

// Half of the runs never reserve or renumber a block.
fn after_each_change_in<E>(symbols: Str, seed: Int, check: fn(edit Pair) fails E) {
  var pair = Pair.new(symbols, seed)
  check(edit pair)
  for step in 0..34 {
    text = pair.random_text(longest)
    match pair.rng.below(9) {
      0 => pair.remove(text)
      1 => if pair.stored_code() is some(code) { pair.remove(code) }
      2 => if pair.stored_code() is some(code) { pair.lengthen(code, text.first_chars(2)) }
      3 => if pair.book.suggest(text.char_count()) is some(code) { pair.insert(code, step) }
      4 => {
        prefix = pair.random_prefix()
        if pair.book.suggest_in(prefix, text.char_count()) is some(code) { pair.insert(code, step) }
      }
      else => pair.insert(text, step)
    }

    check(edit pair)
    if seed % 2 != 0 and pair.rng.below(2) == 0 {
      pair.change_a_block()
      check(edit pair)
    }
  }
}

test "the book holds what the model does" (size: AlphabetSize, seed: Int) {
  after_each_change(size, seed, (edit pair) => pair.expect_same_contents())
}

test "entries come in the model's order" (size: AlphabetSize, seed: Int) {
  after_each_change(size, seed, (edit pair) => {
    expect pair.book.entries().map(entry => "{entry.code}") == pair.model.codes_in_order("")
  })
}

test "a block's entries come in the model's order" (size: AlphabetSize, seed: Int) {
  after_each_change(size, seed, (edit pair) => {
    prefix = pair.random_prefix()
    entries = pair.book.entries_in(prefix)
    expected = pair.model.codes_in_order("").filter(code => code.starts_with(prefix))
    expect entries.map(entry => "{entry.code}") == expected
    expect entries.all(entry => entry.value == pair.model.values[entry.code])
  })
}

test "the reserved prefixes are the model's, in order" (size: AlphabetSize, seed: Int) {
  after_each_change(size, seed, (edit pair) => {
    as_codes = Model {
      symbols: pair.model.symbols,
      values: Map.of(pair.model.reserved, prefix => (prefix, 0)),
    }

    expect pair.book.reserved_prefixes() == as_codes.codes_in_order("")
    for entry in pair.book.entries() { expect pair.model.swallowed(entry.code).is_empty() }
  })
}

test "any block is renumbered just as the model would" (size: AlphabetSize, seed: Int) {
  after_each_change(size, seed, (edit pair) => {
    var trial = copy pair
    trial.renumber(pair.random_prefix(), pair.random_prefix())
    expect trial.book.size() == pair.book.size()
    trial.expect_same_contents()
  })
}

// Tries to store or reserve several texts just inside the block.
fn Pair.crowd(edit self, prefix: Str) {
  for value in 0..6 {
    text = prefix + @random_text(2)
    if @rng.below(3) == 0 { @insert(text, value) } else { @reserve(text) }
  }
}

// Two crowded blocks often have several kinds of obstacle at once, which other books seldom do.
// Clearing each one that's named then brings out the later kinds.
test "a crowded block is refused for each obstacle in the model's order" (seed: Int) {
  var pair = Pair.new(all_symbols.first_chars(each(2, 3, 4)), seed)
  from = pair.random_text(2)
  to = pair.random_text(2).first_chars(each(0, 1, 2))
  for prefix in [from, to] { pair.crowd(prefix) }
  while pair.renumber(from, to) is :refused(reason) {
    match reason {
      :stored(code) => pair.remove(code)
      :reserved(prefix) => pair.release(prefix)
      :empty | :unknown_symbol(_) => return
    }
  }
}

test "input is recognized just as the model would" (size: AlphabetSize, seed: Int) {
  after_each_change(size, seed, (edit pair) => {
    input = pair.random_text(longest + 1)
    clashes = pair.model.clashes(input)
    match pair.book.recognize(input) {
      :found(entry) => expect clashes == [entry.code] and input.starts_with(entry.code)
      :unfinished => expect clashes.any(code => code.size > input.size)
      :unknown => expect clashes.is_empty()
    }
  })
}

test "any run of stored codes reads back as the same entries" (size: AlphabetSize, seed: Int) {
  after_each_change(size, seed, (edit pair) => {
    run = pair.random_run()
    stream = run.join("")
    entries = pair.book.read(stream)
    expect entries.size == run.size
    for at, code in run {
      expect entries[at].code == code and entries[at].value == pair.model.values[code]
    }
  })
}

fn Pair.read(self, stream: Str) {
  codes = @model.leading_codes(stream)

  // The bad code starts after the longest part of the stream that has only those codes.
  var at = stream.size
  while not stream.is_boundary(at) or @model.ungrouped(stream[..at]) != codes.join("") { at -= 1 }
  entries = @book.read(stream[..at])
  expect entries.map(entry => "{entry.code}") == codes
  expect entries.all(entry => entry.value == @model.values[entry.code])
  if at == stream.size { return }

  rest = @model.ungrouped(stream[at..])
  endings = @model.values.keys().filter(code => code.starts_with(rest))
  expected: ReadError = if endings.is_empty() { :unknown(at) } else { :unfinished(at) }
  expect @book.read(stream) fails error and error == expected
  for code in endings {
    expect @book.read(stream + code[rest.size..]).size == codes.size + 1
  }
}

test "a cut or damaged stream fails where the model stops" (size: AlphabetSize, seed: Int) {
  after_each_change(size, seed, (edit pair) => {
    whole = pair.random_run().join("")
    cut = whole.first_chars(pair.rng.below(whole.char_count() + 1))
    pair.read(cut)
    for damage in ["#", pair.random_text(longest)] {
      pair.read(cut + damage)
      pair.read(cut + damage + whole[cut.size..])
    }
  })
}

// Scatters spaces and hyphens through the text, but none that's a symbol.
fn Pair.grouped(edit self, text: Str) -> Text {
  groupers = @model.groupers()
  var characters = text.char_list()
  for _ in 0..@rng.below(characters.size + 3) {
    grouper = @rng.choice(groupers) else break
    characters.insert(@rng.below(characters.size + 1), grouper)
  }

  Text.from_chars(characters)
}

test "a grouped stream is read as the model would, whatever the alphabet" (seed: Int) {
  after_each_change_in(each(all_symbols, "1", ".-", "é ", "- →"), seed, (edit pair) => {
    run = pair.random_run()
    whole = pair.grouped(run.join(""))
    expect pair.book.read(whole).map(entry => "{entry.code}") == run

    cut = whole.first_chars(pair.rng.below(whole.char_count() + 1))
    for damage in ["", "\t", pair.grouped(pair.random_text(longest))] {
      pair.read(cut + damage)
      pair.read(cut + damage + whole[cut.size..])
    }
  })
}

test "the free count is the number of free codes" (size: AlphabetSize, seed: Int) {
  after_each_change(size, seed, (edit pair) => {
    length = pair.rng.below(longest + 2)
    expect pair.book.free_count(length).to_u64() == u64(pair.model.free_codes(length).size)
  })
}

test "a block's count is the number of its free codes" (size: AlphabetSize, seed: Int) {
  after_each_change(size, seed, (edit pair) => {
    prefix = pair.random_prefix()
    length = pair.rng.below(longest + 2)
    expected = pair.model.free_codes(length).count(code => code.starts_with(prefix))
    expect pair.book.free_count_in(prefix, length).to_u64() == u64(expected)
  })
}

// There are few enough blocks that most are counted again after other changes.
test "a block's indexed count is exact, and changes nothing" (size: AlphabetSize, seed: Int) {
  after_each_change(size, seed, (edit pair) => {
    prefix = pair.random_prefix()
    length = pair.rng.below(longest + 2)
    expected = u64(pair.model.free_codes(length).count(code => code.starts_with(prefix)))
    expect pair.book.indexed_free_count_in(prefix, length).to_u64() == expected
    expect pair.book.free_count_in(prefix, length).to_u64() == expected
    pair.expect_same_contents()
  })
}

// Returns how many codes of each length would be free, once this one was stored.
fn counts_after(code: Str, free_by_length: [List<Text>]) -> List<Int> {
  free_by_length.map(free => free.count(other => not overlap(other, code)))
}

fn Model.expect_best(self, suggestion: Text?, prefix: Str, length: Int) {
  free_by_length = List.filled_by(longest + 1, each_length => @free_codes(each_length))
  rivals = @candidates(prefix, length)
  suggested = suggestion else {
    expect rivals.is_empty()
    return
  }

  expect rivals.has(suggested)
  best = counts_after(suggested, free_by_length)
  for rival in rivals {
    for at, count in counts_after(rival, free_by_length) { expect count <= best[at] }
  }
}

test "no free code leaves more room than the suggested one" (size: AlphabetSize, seed: Int) {
  after_each_change(size, seed, (edit pair) => {
    length = pair.rng.below(longest + 1)
    pair.model.expect_best(pair.book.suggest(length), "", length)
  })
}

test "no other code in a block leaves more room than its suggestion" (
  size: AlphabetSize,
  seed: Int,
) {
  after_each_change(size, seed, (edit pair) => {
    prefix = pair.random_prefix()
    length = pair.rng.below(longest + 1)
    suggested = pair.book.suggest_in(prefix, length)
    pair.model.expect_best(suggested, prefix, length)
    expect pair.book.suggest_in("", length) == pair.book.suggest(length)
  })
}

test "a suggestion is the first free code after its stem" (size: AlphabetSize, seed: Int) {
  after_each_change(size, seed, (edit pair) => {
    length = pair.rng.below(longest + 1)
    suggested = pair.book.suggest(length) else return

    // This is as much of it as begins a stored code or a reserved prefix.
    var stem = suggested[..]
    while not stem.is_empty() and pair.model.is_free(stem) {
      stem = stem.first_chars(stem.char_count() - 1)
    }

    expect pair.model.candidates("", length).first_where(code => code.starts_with(stem))
      == suggested
  })
}

// Stores suggestions, which have to be these codes in this order.
fn Pair.expect_suggestions(edit self, codes: [Text]) {
  for code in codes {
    expect @book.suggest(code.char_count()) == code
    @insert(code, 0)
  }
}

test "suggestions of one length fill a new book in the model's order" {
  var pair = Pair.new(all_symbols.first_chars(each(1, 2, 3, 4)), 0)
  pair.expect_suggestions(pair.model.free_codes(each(1..=longest)))
}

test "suggestions of one length fill an empty block in order" (size: AlphabetSize, seed: Int) {
  after_each_change(size, seed, (edit pair) => {
    prefix = pair.random_prefix()
    length = pair.rng.below(longest + 1)
    var trial = copy pair
    for code, _ in pair.model.values {
      if code.starts_with(prefix) { trial.remove(code) }
    }

    for smaller in pair.model.swallowed(prefix) { trial.release(smaller) }

    for code in trial.model.candidates(prefix, length) {
      expect trial.book.suggest_in(prefix, length) == code
      trial.book.insert(code, 0)
    }

    expect trial.book.suggest_in(prefix, length) is none
  })
}

test "suggestions fill a lengthened code's family first" (size: AlphabetSize, seed: Int) {
  after_each_change(size, seed, (edit pair) => {
    code = pair.stored_code() else return
    var trial = copy pair
    for reserved in pair.model.reserved {
      if code.starts_with(reserved) { trial.release(reserved) }
    }

    suffix = trial.random_text(1)
    trial.lengthen(code, suffix)
    family = trial.model.symbols.map(symbol => "{code}{symbol}")
    trial.expect_suggestions(family.filter(member => member != code + suffix))
  })
}
