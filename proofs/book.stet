// Lemmas that carry facts about the tree's words over to the book's texts.

part of codebook

// What the tree says of a text's symbols is what the stored codes say of the text.
proof fn tree_agrees<Value: Owned>(book: CodeBook<Value>, text: Str) {
  require text.size <= Size.max_items()
  claim every stored, _ in book.values {
    text.starts_with(stored) == word_of(stored).is_prefix_of(word_of(text))
      and stored.starts_with(text) == word_of(text).is_prefix_of(word_of(stored))
      and (stored == text) == (word_of(stored) == word_of(text))
  } by {
    words.words_begin_alike(stored, text)
    words.words_begin_alike(text, stored)
    words.words_decide(stored, text)
  }

  claim book.tree.has_code(word_of(text)) == book.has(text)
  claim book.tree.is_free(word_of(text))
    == (not text.is_empty() and every stored, _ in book.values { not clashes(stored, text) })
}

proof fn run_starts_with_its_first_code<Value: Owned>(
  book: CodeBook<Value>,
  codes: [Text],
  stream: [u8],
) {
  require book.is_run(codes, stream), stream.size > 0
  claim codes.size > 0 and book.has(codes[0]) and stream.starts_with(codes[0])
  claim book.is_run(codes[1..], stream[codes[0].size..])

  flat_map_join([codes[0]], codes[1..], code => code.bytes)
}

proof fn entries_make_a_run<Value: Owned>(
  book: CodeBook<Value>,
  entries: [Entry<Value>],
  stream: [u8],
) {
  require entries.size <= Size.max_items(), every entry in entries { book.holds(entry) }
  require entries.flat_map(entry => entry.code.bytes) == stream
  claim book.is_readable(stream)

  codes = entries.map(entry => entry.code)
  flat_map_same(codes, code => code.bytes, entries, entry => entry.code.bytes)
  prove book.is_run(codes, stream)
}

proof fn free_words_agree<Value: Owned>(book: CodeBook<Value>, length: Int) {
  claim book.free_words(length) == book.tree.free_words(length)

  candidates = all_words(book.symbols(), length)
  prove every word in candidates { book.has_room_for(word) == book.tree.is_free(word) }
  filter_same(candidates, word => book.has_room_for(word), word => book.tree.is_free(word))
}

proof fn candidates_agree<Value: Owned>(book: CodeBook<Value>, length: Int) {
  claim every code: Text {
    book.tree.is_candidate(word_of(code), length)
      == (code.char_count() == length and book.is_free(code))
  } by {
    tree_agrees(book, code)
  }

  claim every other_length: Size {
    every code: Text {
      book.count_left(code, other_length) == book.tree.count_left(word_of(code), other_length)
    }
  } by {
    free_words_agree(book, other_length)
  }
}
