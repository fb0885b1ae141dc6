#!/bin/sh
# Builds and runs programs that import the package from a project of their own.
# slow/release_importers.sh sets BUILD_IMPORTER, to release them instead.
set -eu

build=${BUILD_IMPORTER:-stet build --dev src/main.stet -o out/main}
. test/support/importing.sh

sed -n '/^```stet$/,/^```$/p' "$package/README.md" | grep -v '^```' > src/main.stet
$build
expect_output 'it clashes with the stored code "911"' 98 '910 Kitchen' '00 Reception' \
  '911 Emergency' '3200 Garden room'

# This makes the calls that the README's example doesn't, with a value that can't be copied.
cat > src/main.stet <<'END'
import local/codebook { CodeBook }

unique type Voucher { worth: F64 }

fn main() {
  var book = CodeBook<Voucher>.new("ba")
  book.insert("a", Voucher { worth: 1.5 })
  book.insert("b", Voucher { worth: 2.5 })
  book.lengthen("b", "a")
  if edit book.get("ba") is some(voucher) { voucher.worth += 1.0 }
  for entry in book.entries() { Console.print("{entry.code} {entry.value.worth}") }
  if book.recognize("bab") is :found(entry) { Console.print("found {entry.code}") }
  if book.remove("a") is some(voucher) { Console.print("removed {voucher.worth}") }
  Console.print("{book.has("a")} {book.size()} {book.symbols().size}")
  book.reserve("a")
  Console.print("{book.renumber("", "b")} {book.reserved_prefixes().join(" ")}")
  Console.print("{book.release("ba")} {book.free_count_in("bb", 3)}")
  Console.print("{book.indexed_free_count_in("b", 3)}")
}
END
$build
expect_output 'ba 3.5' 'a 1.5' 'found ba' 'removed 1.5' 'false 1 2' '1 ba' 'true 1' 3
