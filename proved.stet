// Rules that compare several calls of a book, as its callers would make them. This file is only
// here for its proofs, and can't be imported.

import big
import ./codebook { CodeBook, clashes }

// A caller who checks a code first is told just what storing it would say, even if there are
// several reasons to choose from.
pub fn a_refusal_foretells_insert(edit book: CodeBook<Int>, code: Str) {
  claim if fails reason { (old book).refusal(code) == reason }
  claim if succeeds { (old book).refusal(code) is none }

  book.insert(code, 0)
}

pub proof fn the_stream_before_a_failure_can_be_read(book: CodeBook<Int>, stream: Str) {
  claim if book.read(stream) fails :unfinished(at) | :unknown(at) {
    book.read(stream[..at]) succeeds
  }
}

// A caller who waits for the rest of an unfinished stream isn't waiting in vain. `read` claims that
// some stored code continues it, and this says that any such code makes it readable.
pub proof fn an_unfinished_stream_can_be_finished(
  book: CodeBook<Int>,
  stream: Str,
  longer: Str,
  at: Size,
  code: Str,
) {
  require longer.starts_with(stream), book.has(code)
  claim if book.read(stream) fails :unfinished(at)
      and (longer[at..] == code or book.ungrouped(longer[at..]) == code.bytes) {
    book.read(longer) succeeds
  }

  codebook.codes_have_no_grouping(book, code)
  if book.read(stream) fails :unfinished(at) and book.ungrouped(longer[at..]) == code.bytes {
    codebook.a_code_can_follow(book, book.ungrouped(stream.bytes[..at]), code)
  }
}

// A caller who gives up at an unknown code loses nothing, since no further symbols would mend it.
pub proof fn an_unknown_code_stays_unknown(
  book: CodeBook<Int>,
  stream: Str,
  longer: Str,
  at: Size,
) {
  require longer.starts_with(stream)
  claim if book.read(stream) fails :unknown(at) { book.read(longer) fails :unknown(at) }

  if book.read(stream) fails :unknown(at) {
    codebook.a_longer_stream_stops_alike(book, stream, longer, at)
    if book.read(longer) returns entries {
      codebook.entries_make_a_run(book, entries, book.ungrouped(longer))
      codebook.a_bad_code_spoils_the_stream(book, longer, at)
    }

    if book.read(longer) fails error {
      codebook.stops_agree(book, longer, :unknown(at), longer, error)
    }
  }
}

// However a number is grouped, it reads as the same entries, or fails in the same way at the same
// code, which is the one that has the same symbols before it.
pub proof fn grouping_makes_no_difference(book: CodeBook<Int>, a: Str, b: Str) {
  require book.ungrouped(a) == book.ungrouped(b)
  claim if book.read(a) returns entries {
    book.read(b) returns others and others.size == entries.size and every i, entry in entries {
      others[i].code == entry.code and others[i].value == entry.value
    }
  }

  claim if book.read(a) fails :unfinished(in_a) {
    book.read(b) fails :unfinished(in_b) and book.ungrouped(a[..in_a]) == book.ungrouped(b[..in_b])
  }

  claim if book.read(a) fails :unknown(in_a) {
    book.read(b) fails :unknown(in_b) and book.ungrouped(a[..in_a]) == book.ungrouped(b[..in_b])
  }

  if book.read(a) returns entries {
    codebook.entries_make_a_run(book, entries, book.ungrouped(a))
  }

  if book.read(b) returns entries {
    codebook.entries_make_a_run(book, entries, book.ungrouped(b))
  }

  if book.read(a) fails in_a and book.read(b) fails in_b {
    codebook.stops_agree(book, a, in_a, b, in_b)
  }
}

// `suggest` is judged by `count_left`, which only imagines storing a code. This stores the
// suggestion in one copy of a book and a rival in another, and compares what `free_count` then
// says.
pub fn a_suggestion_leaves_the_most(
  book: CodeBook<Int>,
  rival: Str,
  length: Size,
) -> ProofOnly<Bool> {
  claim if book.could_suggest(rival, "", rival.char_count()) { succeeds and result }

  suggested = book.suggest(rival.char_count()) else return proof_only(false)
  with_rival = count_after_storing(book, rival, length)
  with_suggested = count_after_storing(book, suggested, length)
  proof_only(with_rival.value() <= with_suggested.value())
}

fn count_after_storing(book: CodeBook<Int>, code: Str, length: Size) -> big.Nat {
  claim succeeds == book.is_free(code)
  claim if succeeds { result.value() == book.count_left(code, length) }

  var fuller = copy book
  fuller.insert(code, 0)
  proof codebook.storing_uses_up_the_clashes(book, fuller, code, length)
  fuller.free_count(length)
}

// Once a code has been lengthened, any other way to continue it can be stored.
pub fn lengthening_makes_room(edit book: CodeBook<Int>, code: Str, suffix: Str, relative: Str) {
  proved require book.has(code) and book.is_well_formed(suffix) and book.is_well_formed(relative)
  proved require relative.starts_with(code) and not clashes(relative, code + suffix)
  claim succeeds

  proof codebook.a_relative_clashes_with_no_other_code(book, code, relative)
  book.lengthen(code, suffix)
  book.insert(relative, 0)
}

// Whoever reserves a block can count on it: nobody is handed one of its codes from outside, and no
// shorter code can take it away.
pub fn a_reserved_block_is_safe(
  edit book: CodeBook<Int>,
  reserved: Str,
  other: Str,
  length: Size,
) -> Bool {
  claim if succeeds { result }

  book.reserve(reserved)
  if other.starts_with(reserved) { return true }
  if book.suggest(length) is some(code) and code.starts_with(reserved) { return false }
  if book.suggest_in(other, length) is some(code) and code.starts_with(reserved) { return false }
  book.insert(other, 0)
  not reserved.starts_with(other)
}
