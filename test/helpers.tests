// What the files of examples share.

import codebook { CodeBook }

// Each code's value is its position in the list.
pub fn book_of(codes: [Str], symbols: Str = "0123456789") -> CodeBook<Int> {
  var book = CodeBook<Int>.new(symbols)
  for value, code in codes { book.insert(code, value) }
  book
}

// Lists the entries with their values, and then the reserved prefixes.
pub fn contents(book: CodeBook<Int>) -> Text {
  entries = book.entries().map(entry => "{entry.code}={entry.value}")
  (entries + book.reserved_prefixes().map(prefix => "[{prefix}]")).join(" ")
}
