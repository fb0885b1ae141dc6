// Lemmas that carry facts about the tree's words over to the book's texts.

part of codebook

// What the tree says of a text's symbols is what the stored codes say of the text.
proof fn tree_agrees<Value: Owned>(book: CodeBook<Value>, text: Str) {
  require text.size <= Size.max_items()
  claim every stored, _ in book.values {
    text.starts_with(stored) == word_of(stored).is_prefix_of(word_of(text))
      and stored.starts_with(text) == word_of(text).is_prefix_of(word_of(stored))
      and (stored == text) == (word_of(stored) == word_of(text))
  } by {
    // Either text may begin the other, or they may be equal.
    words.words_begin_alike(stored, text)
    words.words_begin_alike(text, stored)
    words.words_decide(stored, text)
  }

  claim every prefix in book.reserved {
    text.starts_with(prefix) == word_of(prefix).is_prefix_of(word_of(text))
      and prefix.starts_with(text) == word_of(text).is_prefix_of(word_of(prefix))
      and (prefix == text) == (word_of(prefix) == word_of(text))
      and swallows(text, prefix) == words.swallows(word_of(text), word_of(prefix))
  } by {
    // The same three cases apply to a reserved prefix.
    words.words_begin_alike(prefix, text)
    words.words_begin_alike(text, prefix)
    words.words_decide(prefix, text)
  }

  claim book.tree.has_code(word_of(text)) == book.has(text)
  claim book.tree.has_reserved(word_of(text)) == book.is_reserved(text)
}

proof fn room_agrees<Value: Owned>(book: CodeBook<Value>, word: [Char]) {
  claim book.tree.is_free(word) == book.has_room_for(word)

  tree.free_words_have_no_obstacle(book.tree, word)
}

proof fn freedom_agrees<Value: Owned>(book: CodeBook<Value>, text: Str) {
  require text.size <= Size.max_items()
  claim book.is_free(text) == (book.is_well_formed(text) and book.has_room_for(word_of(text)))
  claim book.tree.is_free(word_of(text)) == book.has_room_for(word_of(text))

  tree_agrees(book, text)
  room_agrees(book, word_of(text))
}

proof fn free_words_agree<Value: Owned>(book: CodeBook<Value>, length: Int) {
  claim book.free_words(length) == book.tree.free_words(length)

  candidates = all_words(book.symbols(), length)
  prove every word in candidates { book.has_room_for(word) == book.tree.is_free(word) } by {
    room_agrees(book, word)
  }
}

proof fn block_counts_agree<Value: Owned>(book: CodeBook<Value>, start: [Char], length: Int) {
  claim book.free_words(length).count(word => start.is_prefix_of(word))
    == book.tree.free_words_in(start, length)
  claim if start.is_empty() {
    book.free_words(length).size == book.tree.free_words_in(start, length)
  }

  claim if any symbol in start { not book.symbols().has(symbol) } {
    book.tree.free_words_in(start, length) == 0
  }

  free_words_agree(book, length)
  words.all_words_are_in_the_alphabet(book.symbols(), length)
}

proof fn candidates_agree<Value: Owned>(book: CodeBook<Value>, prefix: Str, length: Int) {
  require prefix.size <= Size.max_items()
  claim every code: Text {
    book.tree.could_suggest(word_of(code), word_of(prefix), length)
      == book.could_suggest(code, prefix, length)
  } by {
    tree_agrees(book, code)
    tree_agrees(book, prefix)
    freedom_agrees(book, code)
    words.words_begin_alike(prefix, code)
  }

  claim every other_length: Size {
    every code: Text {
      book.count_left(code, other_length) == book.tree.count_left(word_of(code), other_length)
    }
  } by {
    free_words_agree(book, other_length)
  }
}

internal proof fn storing_uses_up_the_clashes<Value: Owned>(
  book: CodeBook<Value>,
  fuller: CodeBook<Value>,
  code: Str,
  length: Int,
) {
  require fuller.symbols() == book.symbols(), fuller.has(code)
  require identical(fuller.reserved, book.reserved)
  require every stored, _ in book.values { fuller.has(stored) }
  require every stored, _ in fuller.values { stored == code or book.has(stored) }
  claim fuller.free_words(length).size == book.count_left(code, length)

  candidates = all_words(book.symbols(), length)

  count_same(
    candidates,
    word => fuller.has_room_for(word),
    word => book.has_room_for(word) and not words.clash(word, word_of(code)),
  )
}

internal proof fn a_relative_clashes_with_no_other_code<Value: Owned>(
  book: CodeBook<Value>,
  code: Str,
  relative: Str,
) {
  require book.has(code), relative.starts_with(code)
  claim every stored, _ in book.values { stored == code or not clashes(stored, relative) }
  claim every prefix in book.reserved { not swallows(relative, prefix) }
}
