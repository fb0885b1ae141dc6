// Lemmas about runs of stored codes, and the streams that they make.

part of codebook

proof fn run_starts_with_its_first_code<Value: Owned>(
  book: CodeBook<Value>,
  codes: [Text],
  stream: [u8],
) {
  require book.is_run(codes, stream), stream.size > 0
  claim codes.size > 0 and book.has(codes[0]) and stream.starts_with(codes[0])
  claim book.is_run(codes[1..], stream[codes[0].size..])

  flat_map_join([codes[0]], codes[1..], code => code.bytes)
}

internal proof fn entries_make_a_run<Value: Owned>(
  book: CodeBook<Value>,
  entries: [Entry<Value>],
  stream: [u8],
) {
  require entries.size <= Size.max_items(), every entry in entries { book.holds(entry) }
  require entries.flat_map(entry => entry.code.bytes) == stream
  claim book.is_readable(stream)

  codes = entries.map(entry => entry.code)
  flat_map_same(codes, code => code.bytes, entries, entry => entry.code.bytes)
  prove book.is_run(codes, stream)
}

proof fn each_code_takes_a_byte<Value: Owned>(book: CodeBook<Value>, codes: [Text], stream: [u8]) {
  require book.is_run(codes, stream)
  decreases codes.size
  claim codes.size <= stream.size

  if stream.size > 0 {
    run_starts_with_its_first_code(book, codes, stream)
    each_code_takes_a_byte(book, codes[1..], stream[codes[0].size..])
  }
}

internal proof fn a_code_can_follow<Value: Owned>(book: CodeBook<Value>, stream: [u8], code: Str) {
  require stream.size + code.size <= Size.max_items()
  require book.is_readable(stream), book.has(code)
  claim book.is_readable(stream + code.bytes)

  prove every run: List<Text> {
    if book.is_run(run, stream) {
      run.size <= stream.size and book.is_run(run + [code], stream + code.bytes)
    }
  } by {
    each_code_takes_a_byte(book, run, stream)
  }
}

// No code begins another, so a run that goes further into a stream has the same codes first.
proof fn runs_begin_alike<Value: Owned>(
  book: CodeBook<Value>,
  short: [Text],
  start: [u8],
  long: [Text],
  whole: [u8],
) {
  require book.is_run(short, start), book.is_run(long, whole), whole.starts_with(start)
  decreases short.size
  claim short.size <= long.size and book.is_run(long[short.size..], whole[start.size..])
  claim long[..short.size] == short

  if start.size > 0 {
    run_starts_with_its_first_code(book, short, start)
    run_starts_with_its_first_code(book, long, whole)
    prove short[0] == long[0]  // Both begin the stream, so one begins the other.
    runs_begin_alike(book, short[1..], start[short[0].size..], long[1..], whole[short[0].size..])
  }
}

// If a stream can be read up to two places, then a stored code starts at the earlier one.
internal proof fn a_code_lies_between<Value: Owned>(
  book: CodeBook<Value>,
  stream: [u8],
  from: Int,
  to: Int,
) {
  require 0 <= from < to <= stream.size
  require book.is_readable(stream[..from]), book.is_readable(stream[..to])
  claim any code: Text { book.has(code) and stream[from..].starts_with(code) }

  prove every short: List<Text> {
    every long: List<Text> {
      if book.is_run(short, stream[..from]) and book.is_run(long, stream[..to]) {
        short.size < long.size
          and book.has(long[short.size])
          and stream[from..].starts_with(long[short.size])
      }
    }
  } by {
    runs_begin_alike(book, short, stream[..from], long, stream[..to])
    run_starts_with_its_first_code(book, long[short.size..], stream[..to][from..])
  }
}

proof fn entries_make_the_only_run<Value: Owned>(
  book: CodeBook<Value>,
  entries: [Entry<Value>],
  stream: [u8],
) {
  require entries.size <= Size.max_items(), every entry in entries { book.holds(entry) }
  require entries.flat_map(entry => entry.code.bytes) == stream
  claim every run: List<Text> {
    if book.is_run(run, stream) {
      entries.size == run.size and every i, entry in entries { entry.code == run[i] }
    }
  }

  codes = entries.map(entry => entry.code)
  flat_map_same(codes, code => code.bytes, entries, entry => entry.code.bytes)
  prove every run: List<Text> {
    if book.is_run(run, stream) { run == codes }
  } by {
    runs_begin_alike(book, run, stream, codes, stream)
  }
}
