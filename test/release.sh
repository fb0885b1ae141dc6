#!/bin/sh
# Releases and runs a program that imports the package. A release proves the package's
# `proved require` lines again, which can fail there even though it passes here.
#
# The program makes every call but `entries_in`, `reserved_prefixes`, `reserve`, `release` and
# `renumber`, whose proofs would take it to a minute. slow/release_importers.sh has those too.
set -eu

. test/support/importing.sh

cat > src/main.stet <<'END'
import local/codebook { CodeBook }

fn main() {
  var book = CodeBook<Text>.new("0123456789")
  book.insert("0", "Reception")
  book.insert("200", "Garden room")
  Console.print("{book.lengthen("0", "0")} {book.get("00") else "nobody"}")
  if book.refusal("2") is some(refusal) { Console.print("{refusal}") }
  Console.print("{book.has("0")} {book.size()} {book.symbols().size}")

  Console.print("{book.suggest(3) else "none"} {book.suggest_in("2", 3) else "none"}")
  Console.print("{book.free_count(3)} {book.free_count_in("2", 3)}")
  Console.print("{book.indexed_free_count_in("2", 2)}")

  for entries in [book.entries(), book.read("2-00 00")] {
    Console.print(entries.map(entry => "{entry.code}").join(" "))
  }

  if book.recognize("2001") is :found(entry) { Console.print(entry.value) }
  Console.print(book.remove("00") else "nobody")
}
END

# A release that worked from the machine's cache once stopped at a bug in Stet, so this uses none.
stet release --fresh
expect_output '00 Reception' 'it clashes with the stored code "200"' 'false 2 10' '201 201' \
  '989 99' 9 '00 200' '200 00' 'Garden room' Reception
