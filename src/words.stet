// The terms that claims use for codes, and the lemmas that tie them to text.
//
// A word is a text's list of symbols, which is easier to reason about than its UTF-8.

// A proof's text has no limit on its size, so this can't be defined by `text.chars`, which has one.
pub spec fn word_of(text: Str) -> [Char] {
  opaque

  decreases text.size

  claim code_points(result) == utf8_chars(text)
  claim result.size == text.char_count() and result.size <= text.size by { utf8_chars_size(text) }
  claim result.is_empty() == text.is_empty()
  claim if text.size <= Size.max_items() { result == text.chars.remaining() }

  if text.size == 0 { return [] }
  proof utf8_rest(text)
  first = Char.of(u32(utf8_point(text, 0))) else return []
  [first] + word_of(text[utf8_width(text[0])..])
}

pub fn text_of(word: [Char]) -> Text {
  claim word_of(result) == word
  claim every other: Text { (word_of(other) == word) == (other == result) } by {
    words_decide(other, result)
  }

  Text.from_chars(word)
}

// Returns all but the last symbol of a text, and that symbol.
pub fn split_last(text: Str) -> (Text, Char) {
  proved require not text.is_empty()
  claim word_of(result.0) + [result.1] == word_of(text)

  symbols = text.char_list()
  (text_of(symbols[..symbols.size - 1]), symbols[symbols.size - 1])
}

// One of the two begins the other, or they're equal.
pub spec fn clash(a: [Char], b: [Char]) -> Bool { a.is_prefix_of(b) or b.is_prefix_of(a) }

// The code begins the prefix, and is shorter, so it would leave no room for that block.
pub spec fn swallows(code: [Char], prefix: [Char]) -> Bool {
  code.is_prefix_of(prefix) and code.size < prefix.size
}

// Every word of this length that the symbols can spell.
pub spec fn all_words(symbols: [Char], length: Int) -> [List<Char>] {
  claim every word in result { word.size == length }

  if length <= 0 {
    return if length == 0 { [[]] } else { [] }
  }

  extended(all_words(symbols, length - 1), symbols)
}

// Each stem, followed by each symbol.
pub spec fn extended(stems: [List<Char>], symbols: [Char]) -> [List<Char>] {
  stems.flat_map(stem => symbols.map(symbol => stem + [symbol]))
}

spec fn code_points(word: [Char]) -> [Int] { word.map(symbol => Int(u32(symbol))) }

pub proof fn words_decide(a: Str, b: Str) {
  claim (word_of(a) == word_of(b)) == (a == b)

  utf8_back(a, b)
}

pub proof fn words_join(a: Str, b: Str, whole: Str) {
  require whole.bytes == a.bytes + b.bytes
  claim word_of(whole) == word_of(a) + word_of(b)
}

pub proof fn words_begin_alike(start: Str, whole: Str) {
  require whole.size <= Size.max_items()
  claim whole.starts_with(start) == word_of(start).is_prefix_of(word_of(whole))

  if word_of(start).is_prefix_of(word_of(whole)) {
    cut = whole.first_chars(word_of(start).size)
    words_decide(cut, start)
  }
}

pub proof fn first_chars_are_first_symbols(text: Str, count: Size) {
  require text.size <= Size.max_items(), count <= word_of(text).size
  claim word_of(text.first_chars(count)) == word_of(text)[..count]
  claim (text.first_chars(count).size == text.size) == (count == word_of(text).size)
}

pub proof fn count_extended(stems: [List<Char>], symbols: [Char], passes: fn(List<Char>) -> Bool) {
  claim extended(stems, symbols).count(passes)
    == stems.sum(stem => symbols.count(symbol => passes(stem + [symbol])))
}

// A sum to which only one item adds anything.
pub proof fn sum_of_one<T: Exact>(items: [T], only: T, term: fn(T) -> Int) {
  require items.count_of(only) <= 1,
    every item in items { identical(item, only) or term(item) == 0 }
  claim items.sum(term) == if items.count_of(only) == 1 { term(only) } else { 0 }
}

pub proof fn all_words_are_in_the_alphabet(symbols: [Char], length: Int) {
  decreases length
  claim every word in all_words(symbols, length) {
    every symbol in word { symbols.has(symbol) }
  }

  if length > 0 { all_words_are_in_the_alphabet(symbols, length - 1) }
}

pub proof fn each_word_is_listed_once(symbols: [Char], length: Int, word: [Char]) {
  require every symbol: Char { symbols.count_of(symbol) <= 1 }
  decreases word.size
  claim all_words(symbols, length).count_of(word)
    == Int(word.size == length and every symbol in word { symbols.has(symbol) })

  if word.size == length and word.last() is some(last) {
    start = word[..length - 1]
    stems = all_words(symbols, length - 1)
    each_word_is_listed_once(symbols, length - 1, start)
    count_of_extended(stems, symbols, start, last)
  }
}

proof fn count_of_extended(stems: [List<Char>], symbols: [Char], start: [Char], last: Char) {
  require symbols.count_of(last) <= 1
  claim extended(stems, symbols).count_of(start + [last])
    == if symbols.has(last) { stems.count_of(start) } else { 0 }

  if stems.last() is some(stem) {
    count_of_extended(stems[..stems.size - 1], symbols, start, last)
    prove symbols.map(symbol => stem + [symbol]).count_of(start + [last])
      == if stem == start { symbols.count_of(last) } else { 0 }
  }
}

pub proof fn count_with_prefix(symbols: [Char], length: Int, prefix: [Char]) {
  require every symbol: Char { symbols.count_of(symbol) <= 1 }
  require prefix.size <= length, every symbol in prefix { symbols.has(symbol) }
  decreases length
  claim all_words(symbols, length).count(word => prefix.is_prefix_of(word))
    == symbols.size.power(length - prefix.size)

  if length == prefix.size {
    each_word_is_listed_once(symbols, length, prefix)
    prove every word in all_words(symbols, length) { prefix.is_prefix_of(word) == (word == prefix) }
  } else {
    count_with_prefix(symbols, length - 1, prefix)
    extending_keeps_a_prefix(all_words(symbols, length - 1), symbols, prefix)
  }
}

proof fn extending_keeps_a_prefix(stems: [List<Char>], symbols: [Char], prefix: [Char]) {
  require every stem in stems { prefix.size <= stem.size }
  claim extended(stems, symbols).count(word => prefix.is_prefix_of(word))
    == symbols.size * stems.count(word => prefix.is_prefix_of(word))

  if stems.last() is some(stem) {
    extending_keeps_a_prefix(stems[..stems.size - 1], symbols, prefix)
    prove every symbol in symbols {
      prefix.is_prefix_of(stem + [symbol]) == prefix.is_prefix_of(stem)
    }
  }
}
