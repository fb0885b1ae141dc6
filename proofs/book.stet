// Lemmas that carry facts about the tree's words over to the book's texts.

part of codebook

// What the tree says of a text's symbols is what the stored codes say of the text.
proof fn tree_agrees<Value: Owned>(book: CodeBook<Value>, text: Str) {
  require text.size <= Size.max_items()
  claim every stored, _ in book.values {
    text.starts_with(stored) == word_of(stored).is_prefix_of(word_of(text))
      and stored.starts_with(text) == word_of(text).is_prefix_of(word_of(stored))
      and (stored == text) == (word_of(stored) == word_of(text))
  } by {
    words.words_begin_alike(stored, text)
    words.words_begin_alike(text, stored)
    words.words_decide(stored, text)
  }

  claim book.tree.has_code(word_of(text)) == book.has(text)
  claim book.tree.is_free(word_of(text))
    == (not text.is_empty() and every stored, _ in book.values { not clashes(stored, text) })
}

proof fn free_words_agree<Value: Owned>(book: CodeBook<Value>, length: Int) {
  claim book.free_words(length) == book.tree.free_words(length)

  candidates = all_words(book.symbols(), length)
  filter_same(candidates, word => book.has_room_for(word), word => book.tree.is_free(word))
}

proof fn candidates_agree<Value: Owned>(book: CodeBook<Value>, length: Int) {
  claim every code: Text {
    book.tree.is_candidate(word_of(code), length)
      == (code.char_count() == length and book.is_free(code))
  } by {
    tree_agrees(book, code)
  }

  claim every other_length: Size {
    every code: Text {
      book.count_left(code, other_length) == book.tree.count_left(word_of(code), other_length)
    }
  } by {
    free_words_agree(book, other_length)
  }
}

internal proof fn storing_uses_up_the_clashes<Value: Owned>(
  book: CodeBook<Value>,
  fuller: CodeBook<Value>,
  code: Str,
  length: Int,
) {
  require fuller.symbols() == book.symbols(), fuller.has(code)
  require every stored, _ in book.values { fuller.has(stored) }
  require every stored, _ in fuller.values { stored == code or book.has(stored) }
  claim fuller.free_words(length).size == book.count_left(code, length)

  candidates = all_words(book.symbols(), length)

  count_same(
    candidates,
    word => fuller.has_room_for(word),
    word => book.has_room_for(word) and not words.clash(word, word_of(code)),
  )
}

internal proof fn a_relative_clashes_with_no_other_code<Value: Owned>(
  book: CodeBook<Value>,
  code: Str,
  relative: Str,
) {
  require book.has(code), relative.starts_with(code)
  claim every stored, _ in book.values { stored == code or not clashes(stored, relative) }
}
