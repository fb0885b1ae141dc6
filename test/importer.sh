#!/bin/sh
# Builds and runs programs that import the package from a project of their own.
# slow/release_importers.sh sets BUILD_IMPORTER, to release them instead.
set -eu

build=${BUILD_IMPORTER:-stet build --dev src/main.stet -o out/main}
. test/support/importing.sh

# Prints the first or a later one of README.md's blocks of code in a language.
readme_block() {
  awk -v fence="\`\`\`$1" -v wanted="$2" '
    /^```/ { is_wanted = $0 == fence && ++count == wanted; next }
    is_wanted' "$package/README.md"
}

# README.md's examples have to work as they're shown, and it says that they can take this line too.
for must in '' 'must only panic explicitly'; do
  { echo "$must"; readme_block stet 1; } > src/main.stet
  $build
  expect_output "$(readme_block text 1)"

  { echo "$must"; readme_block stet 2; } > src/main.stet
  $build
  expect_output '3200 Garden room'
done

# This makes the calls that README.md's examples don't, with a value that can't be copied.
cat > src/main.stet <<'END'
import local/codebook { CodeBook }

unique type Voucher { worth: F64 }

fn main() {
  var book = CodeBook<Voucher>.new("ba")
  book.insert("a", Voucher { worth: 1.5 })
  book.insert("b", Voucher { worth: 2.5 })
  book.lengthen("b", "a")
  if edit book.get("ba") is some(voucher) { voucher.worth += 1.0 }
  for entry in book.entries() { Console.print("{entry.code} {entry.value.worth}") }
  if book.recognize("bab") is :found(entry) { Console.print("found {entry.code}") }
  if book.remove("a") is some(voucher) { Console.print("removed {voucher.worth}") }
  Console.print("{book.has("a")} {book.size()} {book.symbols().size}")
  book.reserve("a")
  Console.print("{book.renumber("", "b")} {book.reserved_prefixes().join(" ")}")
  Console.print("{book.release("ba")} {book.free_count_in("bb", 3)}")
  Console.print("{book.indexed_free_count_in("b", 3)}")
}
END
$build
expect_output 'ba 3.5' 'a 1.5' 'found ba' 'removed 1.5' 'false 1 2' '1 ba' 'true 1' 3
