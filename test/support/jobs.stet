// Jobs that test/large.stet times, and whose work test/costs.sh counts.

import codebook { CodeBook, RenumberError }

pub fn check(is_right: Bool, what: Str) {
  if not is_right { panic("expected {what}") }
}

// Stores suggested codes until none is left, and returns them joined together. Each one's value is
// the number of entries that came before it.
pub fn fill(edit book: CodeBook<Int>, length: Size) -> ignorable Text {
  var stream = ""
  while book.suggest(length) is some(code) {
    book.insert(code, book.size())
    stream.add(code)
  }

  stream
}

// Tries again and again to renumber the stored code `from`, and expects a refusal each time.
pub fn refuse_to_renumber(
  edit book: CodeBook<Int>,
  from: Str,
  to: Str,
  times: Size,
  is_right: fn(RenumberError) -> Bool,
) {
  size = book.size()
  for _ in 0..times {
    _ = book.renumber(from, to) catch error {
      check(is_right(error), "what's in the way to be named")
      continue
    }

    panic("expected a refusal")
  }

  check(book.has(from) and book.size() == size, "nothing to move")
}
