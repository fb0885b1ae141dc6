# codebook
This package keeps a *code book*, which is a map in which no key is the beginning of another. Its keys are called *codes*. Since no code begins another, each can be recognized the moment that its last symbol arrives, and a run of them can be read without separators. That suits dialing plans, keyboard hints and compact tags.

You choose an alphabet, and store values under codes that you pick or that the book suggests. The book refuses a code that would clash with a stored one, and knows exactly how many codes are still free. It can also list, count, reserve and renumber a *block*, which is all the codes that begin with some prefix.

## Getting started
Add the package to a Stet project with `stet add DIR local/codebook`, where DIR is this folder. Then put this program in src/main.stet, and run it with `stet run src/main.stet`. It sets up a small dialing plan, and reads a string of dialed digits.

```stet
import local/codebook { CodeBook }

fn main() {
  var plan = CodeBook<Text>.new("0123456789")
  plan.insert("0", "Reception")
  plan.insert("911", "Emergency")

  // 9 begins 911, so it can't be a code too.
  plan.insert("9", "Outside line") catch refusal {
    Console.print("9 is refused: {refusal}")
  }

  // The book suggests 910, which uses up no shorter code.
  if plan.suggest(3) is some(code) { plan.insert(code, "Kitchen") }
  Console.print("{plan.free_count(3)} codes of three digits are free")

  for entry in plan.read("9100911") {
    Console.print("{entry.code} rings {entry.value}")
  }
}
```

It prints this:

```text
9 is refused: it clashes with the stored code "911"
898 codes of three digits are free
910 rings Kitchen
0 rings Reception
911 rings Emergency
```

demo/main.stet goes on to lengthen a code, and to take a call one key at a time. Build it with `stet build demo/main.stet -o tmp/demo`.

## What you can rely on
The book's main rules are proved, so they hold for every input. No stored code ever begins another. The reason for any refusal is true, and a refused call leaves the book as it was. The count of free codes is exact, and a suggested code leaves at least as many codes free as any other that could have been suggested. Any run of stored codes reads back as the same entries.

Some smaller things are only tested, such as which of several equally good codes is suggested, and the wording of failures. Times are only measured. [What's proved](#whats-proved) and [What's only tested](#whats-only-tested) have the details.

## The calls
| Call | What it does |
|-|-|
| `CodeBook<Value>.new(symbols)` | Makes an empty book. Each Unicode code point of the text is a symbol. It fails if there are none, or one is repeated. |
| `insert(code, value)` | Stores a value, or fails with `:clash(stored_code)`, `:swallows(reserved_prefix)`, `:unknown_symbol(symbol)` or `:empty`. A stored code clashes with itself. A refused value is dropped. |
| `refusal(code)` | Returns what `insert` would fail with, or none if the code is free. |
| `get(code)` | Returns the value, which you can change in place. |
| `remove(code)` | Frees the code, and returns its value. |
| `has(code)`, `size()`, `symbols()`, `entries()` | Say what's in the book. Entries come in the alphabet's order. |
| `suggest(length)` | Returns a free code of that length outside the reserved blocks, that leaves the most codes free, or none. It stays free until you insert it. |
| `free_count(length)` | Returns how many codes of that length are free, as a `big.Nat`. |
| `lengthen(code, suffix)` | Moves a value to `code + suffix` and returns that, which frees the other ways to continue `code`. |
| `recognize(input)` | Returns `:found(entry)` for the code that the input starts with, `:unfinished` if more symbols could make one, or else `:unknown`. |
| `read(stream)` | Splits a whole stream into entries, passing over any grouping, or fails with `:unfinished(at)` or `:unknown(at)`, where `at` is the byte offset of the bad code. |

A refused `insert` leaves the book as it was, but it has taken your value, and drops it. So if the value can't be copied, such as a voucher that's a `unique type`, it's gone. To keep it, ask first whether the code is free: if `refusal(code)` is none, `insert` will accept that code.

## Grouping
`read` takes numbers as people write them, so "911-200 0" reads as "9112000" does. Any number of ordinary spaces and hyphens (U+0020 and U+002D) may come before, between, inside or after the codes. Each entry has its code as it's stored. A failure's offset counts bytes in the text that you gave, and points at the first character of the bad code.

A space or a hyphen that's in the book's alphabet is a symbol, and not grouping, even while no stored code uses it. The other of the two still groups, unless it's in the alphabet too. So with the alphabet `.-`, only spaces group. Every other call, including `recognize`, takes its text exactly as it's given.

## Blocks
A block is every code that begins with a prefix, the prefix itself included. The empty prefix means the whole book, and lengths include the prefix. A prefix with a symbol outside the alphabet has no entries and no free codes.

This program sets a hotel's second floor aside, gives out one of its rooms, and then moves the whole floor.

```stet
import local/codebook { CodeBook }

fn main() {
  var plan = CodeBook<Text>.new("0123456789")
  plan.reserve("2")  // Only those who ask for floor 2 are given its rooms.
  if plan.suggest_in("2", 3) is some(code) { plan.insert(code, "Garden room") }

  plan.renumber("2", "32")  // The reservation moves too.
  for entry in plan.entries_in("3") {
    Console.print("{entry.code} {entry.value}")  // 3200 Garden room
  }
}
```

| Call | What it does |
|-|-|
| `entries_in(prefix)`, `free_count_in(prefix, length)` | List the block's entries in the alphabet's order, and count its free codes. |
| `indexed_free_count_in(prefix, length)` | Gives the same count, and is quick to repeat however many codes the block holds. It needs a book that you can edit, since it keeps an index of the block, but it changes no entry or reservation. |
| `suggest_in(prefix, length)` | Suggests a code in the block, or returns none. It keeps that index too, so it needs a book that you can edit, but it changes no entry. |
| `reserve(prefix)` | Reserves the block, whose entries stay. It fails with `:empty`, `:unknown_symbol(symbol)`, `:swallowed_by(stored_code)` or `:overlaps(reserved_prefix)`. |
| `release(prefix)` | Releases the block, and returns whether that exact prefix was reserved. |
| `reserved_prefixes()` | Lists them in the alphabet's order. |
| `renumber(from, to)` | Puts `to` in place of `from` in every code and reserved prefix that begins with `from`, and returns how many entries the block held. It fails with `:unknown_symbol(symbol)`, with `:empty` if a code or a prefix would become empty, or with `:stored(code)` or `:reserved(prefix)` for one that isn't moving and is in the way. |

Use `indexed_free_count_in` for a block that you count again and again, as to show how full it is. Use `free_count_in` to count a block once, to count many blocks that lie inside one another, or where you can't edit the book. It keeps nothing, and is just as quick while the block has an index.

A code in a reserved block is suggested only if you ask with a prefix that begins with the reserved one. It can still be stored by hand, and is counted as free. A code that begins a longer reserved prefix would swallow that block, so it isn't free. `read`, `recognize` and `size` ignore reservations.

## Costs
Calls that take or return one code need time in proportion to its length, on average, and don't search the other codes or the alphabet. Suggesting and inserting a million six-digit codes takes about a second. Naming the code that a refused one clashes with may have to pass over reserved blocks that are empty.

`read` takes time in proportion to the stream's length, and looks no further than a bad code.

The first `suggest_in` or `indexed_free_count_in` for a block takes time in proportion to the block's size, and leaves an index that lasts until the block is empty. Later ones don't search it. So handing out 100,000 codes in a block of a million takes about half a second, and counting a block after each of 300,000 changes takes less. Each index takes memory in proportion to its block's size, even if it's inside another, and adds a little to every change inside it.

`entries_in`, `reserve`, `release` and `renumber` visit the whole block, and so does `free_count_in` unless the block has an index. The next section says how long that takes.

For `renumber`, that's the block that moves. A refusal for a clash or a swallowed block takes time for what would move, and not for how much is in its way, though it may pass over empty reserved blocks as `insert` does. A renumbering visits the block that it moves to only if reserved prefixes move, and there's no clash or swallowed block. Then it visits all that's under each of their new prefixes, whether it succeeds or is refused for an overlap.

`free_count` takes about as long as multiplying numbers of its answer's size, and some more for each symbol of the longest stored code or reserved prefix.

There's no limit on a length. Suggestions and counts grow with the length that you ask for, so limit one that comes from outside.

## Sizing a book
The size of a book or a block is its number of distinct *beginnings*, and not of entries. The codes 200, 201 and 210 have six: 2, 20, 21 and themselves. Reserved prefixes count in the same way. So dense short codes have little more than one beginning each, while scattered long ones have one for most of their symbols.

Memory grows with that size, by 200 to 250 bytes for each beginning, and with your values and the codes' own text. The time to visit a block grows with its size too. Listing and renumbering also spell out each code, and so grow with the codes' total length, even where they share their beginnings.

These figures are for a million codes with Int values, and each call goes over all of them. They were measured with slow/sizes.stet on one machine, so expect other times on yours.

| | All six-digit codes | Random ten-digit numbers | Random tags of 16 symbols, from 32 |
|-|-:|-:|-:|
| Beginnings | 1.1 million | 4.7 million | 12.7 million |
| Memory | 270 MB | 0.9 GB | 2.5 GB |
| The most memory during any call below | 510 MB | 1.3 GB | 3.0 GB |
| Storing them | 0.6 s | 3 s | 5 s |
| `entries_in` | 0.4 s | 1.5 s | 2.6 s |
| `free_count_in` with no index, or making the index | 0.04 s | 0.8 s | 2.3 s |
| `reserve` | 0.06 s | 1.9 s | 6 s |
| `renumber` | 1.2 s | 6 s | 13 to 20 s |

## What's proved
Two codes *clash*, and two reserved prefixes *overlap*, if they're equal or one begins the other. A code *swallows* a reserved block if it begins that block's prefix and is shorter.

### In every book
No two stored codes clash, no stored code swallows a reserved block, and no two reserved blocks overlap. The reason for any refusal is true, and a refused call changes nothing in the book, though a refused `insert` still drops the value that you gave it.

The calls below all end, and don't panic. That leaves out running out of memory, or out of stack while counting, which goes a call or two deeper each time the length doubles. Even so, a program that imports the package and says `must not panic` can't be released. Both examples above can be released under `must only panic explicitly`.

### Storing and listing
`new` refuses an alphabet exactly when it's empty or repeats a symbol. A book starts with no entries or reservations, and keeps its alphabet.

`insert` accepts a code exactly when it isn't empty, is in the alphabet, clashes with no stored code and swallows no reserved block. It names a reserved prefix only if there's no clash, and `refusal` gives the same answer beforehand. A removed code is free again.

`lengthen` succeeds exactly when the code is stored and the suffix is one or more symbols of the alphabet. The value moves to the longer code. Every other way to continue the old code is then free, unless it clashes with the longer one.

`insert`, `remove` and `lengthen` leave every other entry alone, and keep `size` right.

`entries` lists each stored code once, with its own value, and `entries_in` does that for just the block's. `reserved_prefixes` lists each reserved prefix once. All three lists are in the alphabet's order.

### Counting and suggesting
`free_count` is the number of codes of that length that `insert` would accept. `free_count_in` and `indexed_free_count_in` are the number of those that are in the block, whatever has changed since it was last counted.

A suggestion is a free code of the length and in the block that you asked for. It comes from a reserved block only if you asked inside that block. You get a suggestion whenever there's such a code, and no other such code would leave more codes free in the book at any length.

`suggest_in` and `indexed_free_count_in` change no entry and no reservation.

### Reading
Any run of stored codes, joined together, reads back as the same codes with their own values, with or without grouping. The codes that `read` returns always join up to the whole stream, less its grouping. Two streams that differ only in their grouping read as the same entries, or fail in the same way after the same symbols.

When `read` fails, `stream[..at]` can be read. The character at `at` isn't grouping, and no stored code starts there, however it's grouped. After `:unfinished`, some stored code begins with the symbols that are left, and completing any such code makes the stream readable. After `:unknown`, the stream fails the same way whatever is added.

`recognize` finds a code exactly when the input starts with one. Otherwise it says `:unfinished` exactly when the input begins a stored code.

### Reserving and renumbering
`reserve` succeeds exactly when the prefix isn't empty, is in the alphabet, is swallowed by no stored code and overlaps no reserved prefix. `release` says whether that prefix was reserved. Each of them changes just that one reservation, and no entry. The only other call that changes what's reserved is `renumber`.

`renumber` succeeds exactly when both prefixes are in the alphabet, nothing would become empty, and the end result would have no clash, swallowed block or overlap. It moves each of the block's entries with its value, and each of the block's reserved prefixes. It changes nothing else, and returns how many entries the block held.

A refused `renumber` gives the first of these that's true: a symbol is outside the alphabet, something would become empty, two codes would clash, a reserved block would be swallowed, or two would overlap. The code or prefix that it names isn't one that would move.

### Where the proofs are
The claims are in codebook.stet, blocks.stet, reserving.stet and renumbering.stet, and those that compare several calls are in proved.stet. They're checked for books of Int. The book only moves and lends its values, and never looks inside one. The proofs rely on what Stet's standard library and `big` claim, as about sorting and arithmetic.

## What's only tested
Which of several equally good codes is suggested is only tested. That includes filling a block in the alphabet's order, and that the empty prefix gets the same suggestion as `suggest`. So is which reason a refusal gives when several are true, apart from the orders above. Tests also cover the wording of failures, changing a value through `get`, and that a copy of a book is independent of it. Others compare the book with a plain Map that tries every code.

test/importer.sh checks that another project can import the package, with the examples above or with values that can't be copied. test/release.sh releases a program that makes most of the calls. slow/release_importers.sh, which is run by hand, releases programs that make the rest.

test/costs.sh fails if the work of its jobs, or the memory of counting, grows much faster than their size. Times are only measured, by test/large.stet and slow/sizes.stet.
