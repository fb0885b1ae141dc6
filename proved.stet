// Rules that compare several calls of a book, as its callers would make them. This file is only
// here for its proofs, and can't be imported.

import ./codebook { CodeBook }

pub proof fn the_stream_before_a_failure_can_be_read(book: CodeBook<Int>, stream: Str) {
  claim if book.read(stream) fails :unfinished(at) | :unknown(at) {
    book.read(stream[..at]) succeeds
  }
}

// A caller who waits for the rest of an unfinished stream isn't waiting in vain. `read` claims that
// some stored code continues it, and this says that any such code makes it readable.
pub proof fn an_unfinished_stream_can_be_finished(
  book: CodeBook<Int>,
  stream: Str,
  longer: Str,
  at: Size,
) {
  require longer.starts_with(stream)
  claim if book.read(stream) fails :unfinished(at) and book.has(longer[at..]) {
    book.read(longer) succeeds
  }

  if book.read(stream) fails :unfinished(at) and book.has(longer[at..]) {
    codebook.a_code_can_follow(book, stream.bytes[..at], longer[at..])
    prove longer.bytes == stream.bytes[..at] + longer[at..].bytes
    prove book.is_readable(longer)
  }
}

// A caller who gives up at an unknown code loses nothing, since no further symbols would mend it.
pub proof fn an_unknown_code_stays_unknown(
  book: CodeBook<Int>,
  stream: Str,
  longer: Str,
  at: Size,
) {
  require longer.starts_with(stream)
  claim if book.read(stream) fails :unknown(at) { book.read(longer) fails :unknown(at) }

  if book.read(stream) fails :unknown(at) {
    end = if book.read(longer) fails :unfinished(offset) | :unknown(offset) {
      offset
    } else {
      longer.size
    }

    prove longer.bytes[..at] == stream.bytes[..at]
    prove longer.bytes[at..].starts_with(stream.bytes[at..])
    if book.read(longer) returns entries { codebook.entries_make_a_run(book, entries, longer) }
    prove book.is_readable(longer.bytes[..end])
    if at < end { codebook.a_code_lies_between(book, longer, at, end) }
    if end < at { codebook.a_code_lies_between(book, longer, end, at) }
    prove at == end
  }
}
