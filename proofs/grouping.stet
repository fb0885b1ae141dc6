// Lemmas about a stream's grouping, and about where reading a grouped stream stops.

part of codebook

internal proof fn ungrouping_splits<Value: Owned>(book: CodeBook<Value>, stream: [u8], at: Int) {
  require 0 <= at <= stream.size
  claim book.ungrouped(stream) == book.ungrouped(stream[..at]) + book.ungrouped(stream[at..])

  alphabet.ungrouping_splits(book.tree.alphabet, stream, at)
}

// If a stream can be read up to a symbol at which no stored code starts, it can't be read whole.
internal proof fn a_bad_code_spoils_the_stream<Value: Owned>(
  book: CodeBook<Value>,
  stream: [u8],
  at: Int,
) {
  spec done = book.ungrouped(stream[..at])
  spec rest = book.ungrouped(stream[at..])

  require 0 <= at < stream.size, not book.is_grouping(stream[at]), book.is_readable(done)

  claim if book.is_readable(book.ungrouped(stream)) {
    any stored, _ in book.values { rest.starts_with(stored) }
  }

  if book.is_readable(done + rest) {
    a_code_lies_between(book, done + rest, done.size, done.size + rest.size)
  }
}

internal proof fn codes_have_no_grouping<Value: Owned>(book: CodeBook<Value>, code: Str) {
  require book.has(code)
  claim book.ungrouped(code) == code.bytes

  tree.codes_are_in_the_alphabet(book.tree, word_of(code))
  alphabet.symbols_are_not_grouping(book.tree.alphabet, code)
}

proof fn a_run_has_no_grouping<Value: Owned>(book: CodeBook<Value>, codes: [Text], stream: [u8]) {
  require book.is_run(codes, stream)
  decreases codes.size
  claim book.ungrouped(stream) == stream

  if stream.size > 0 {
    run_starts_with_its_first_code(book, codes, stream)
    codes_have_no_grouping(book, codes[0])
    a_run_has_no_grouping(book, codes[1..], stream[codes[0].size..])
  }
}

proof fn runs_have_no_grouping<Value: Owned>(book: CodeBook<Value>, stream: [u8]) {
  claim every run: List<Text> {
    if book.is_run(run, stream) { book.ungrouped(stream) == stream }
  } by {
    a_run_has_no_grouping(book, run, stream)
  }
}

// Streams that have the same symbols can only stop at the same code, and for the same reason.
internal proof fn stops_agree<Value: Owned>(
  book: CodeBook<Value>,
  a: Str,
  in_a: ReadError,
  b: Str,
  in_b: ReadError,
) {
  spec symbols = book.ungrouped(a)
  spec before_a = book.ungrouped(a.bytes[..offset_of(in_a)])
  spec before_b = book.ungrouped(b.bytes[..offset_of(in_b)])

  require book.ungrouped(b) == symbols, book.stops_reading(a, in_a), book.stops_reading(b, in_b)

  claim before_a == before_b and (in_a is :unknown(_)) == (in_b is :unknown(_))

  ungrouping_splits(book, a, offset_of(in_a))
  ungrouping_splits(book, b, offset_of(in_b))
  prove symbols[before_a.size..] == book.ungrouped(a.bytes[offset_of(in_a)..])
  prove symbols[before_b.size..] == book.ungrouped(b.bytes[offset_of(in_b)..])
  if before_a.size < before_b.size {
    a_code_lies_between(book, symbols, before_a.size, before_b.size)
  }

  if before_b.size < before_a.size {
    a_code_lies_between(book, symbols, before_b.size, before_a.size)
  }

  prove before_a.size == before_b.size  // Neither stops where a stored code starts.
}

internal proof fn a_longer_stream_stops_alike<Value: Owned>(
  book: CodeBook<Value>,
  stream: Str,
  longer: Str,
  at: Size,
) {
  require longer.starts_with(stream), book.stops_reading(stream, :unknown(at))
  claim book.stops_reading(longer, :unknown(at))

  ungrouping_splits(book, longer.bytes[at..], stream.size - at)
}
