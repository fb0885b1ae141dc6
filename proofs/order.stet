// Why sorting codes by their keys puts them in the alphabet's order.

part of codebook

spec fn first_difference(a: [Char], b: [Char]) -> Int {
  opaque

  require not words.clash(a, b)
  decreases a.size
  claim 0 <= result < min(a.size, b.size) and a[..result] == b[..result] and a[result] != b[result]

  if a[0] != b[0] { 0 } else { 1 + first_difference(a[1..], b[1..]) }
}

proof fn keys_order_their_codes<Value: Owned>(
  book: CodeBook<Value>,
  a: Str,
  a_key: List<Size>,
  b: Str,
  b_key: List<Size>,
) {
  require a.size <= Size.max_items(), b.size <= Size.max_items(), not clashes(a, b)
  require book.tree.alphabet.spells(a_key, word_of(a)), book.tree.alphabet.spells(b_key, word_of(b))
  require not (b_key < a_key)
  claim book.comes_before(a, b)

  words.words_begin_alike(a, b)
  words.words_begin_alike(b, a)
  at = first_difference(word_of(a), word_of(b))
  prove a_key[..at] == b_key[..at] and a_key[at] != b_key[at]
  prove a_key[at] < b_key[at]
}

proof fn keys_can_be_sorted<Item: Exact>(keyed: [(List<Size>, Item)]) {
  claim is_strict_weak_order(keyed, (a, b) => a.0 < b.0)
}

proof fn sorted_keys_order_their_texts<Value: Owned, Item: Exact>(
  book: CodeBook<Value>,
  keyed: [(List<Size>, Item)],
  text_of: fn(Item) -> Str,
) {
  require every (key, item) in keyed {
    text_of(item).size <= Size.max_items()
      and book.tree.alphabet.spells(key, word_of(text_of(item)))
  }

  require every (_, a) in keyed {
    every (_, b) in keyed {
      if text_of(b).starts_with(text_of(a)) { text_of(a) == text_of(b) }
    }
  }

  require keyed.all_distinct(((_, item)) => text_of(item)), keyed.sorted((a, b) => a.0 < b.0)
  claim every j in 0..keyed.size {
    every i in 0..j { book.comes_before(text_of(keyed[i].1), text_of(keyed[j].1)) }
  } by {
    keys_order_their_codes(book, text_of(keyed[i].1), keyed[i].0, text_of(keyed[j].1), keyed[j].0)
  }
}
