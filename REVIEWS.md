# Reviews

## 2027-01-08, of 9a4ffa7
**No bug found.**

### What was tried
All but the large books of test/large.stet went through other projects that import the package.
- 900,000 random calls against a new plain model, in six alphabets: the digits backward, one symbol, two symbols, and ones with NUL, U+10FFFF, a combining mark, a newline, a space or a hyphen. It checked counts, which suggestion is taken, the order of a renumbering's reasons, and grouped streams that were whole, cut or damaged.
- Eight kinds of value, including optionals, floats, lists and other books, in a test, a run and a release. A copy of a book is independent of it.
- A million entries, 400,000 reserved blocks, an alphabet of 100,000 symbols, and a count with a million digits. Four million rounds of storing and removing codes stay within 10 MB.

### For the owner to decide
README.md or NOTES.md names each of these, or a part of it. Worst first:
1. **Counting a block is slow until it has been asked for a suggestion.** Storing 100,000 codes by hand in block 2, with `free_count_in("2", 7)` after each to show how full it is, took 400 s. With an unused `suggest_in("2", 7)` before each count, it took 0.14 s. In a block of a million, one count takes 0.35 s, even at length 1.
2. **A refused renumbering can visit the destination too.** With 5 stored and a million codes in block 2, `renumber("5", "2")` takes 0.6 s to refuse moving that one entry. `insert("2", …)` names the same kind of clash in under a millisecond. README.md says only that it visits "the whole block".
3. **A hyphen in the alphabet doesn't group,** which is the open question in NOTES.md. With the alphabet `0123456789-` and the codes 911 and 200, "911-200" is unknown at 3. Once `-` is stored too, it reads as three entries.
4. **Indexes inside one another add up.** With one code of 2,000 symbols, calling `suggest_in` for each of its prefixes takes 950 MB, four times as much as with 1,000. That matters only if long prefixes come from outside.

Passing over empty reserved blocks to name a clash did no harm: 100,000 of them cost 0.2 ms.

### What's called proved
README.md said that a refused `renumber` is proved to give the earliest of its reasons. The claims don't put a clash before a swallowed block, or a swallowed block before an overlap. The program does keep that order. Store 20, reserve 21, 305 and 315, and renumber 2 to 3: it rightly names 305. A scratch copy that names 315 still proved the claims of `renumber` and of the changed helper, and passed all 81 tests, so that example would make a useful test. The other statements match their claims.

## 2027-01-08, second review, of 89eb145
**No bug found.**

### What was tried
All of it went through other projects that import the package.
- Every book of two symbols whose codes and reserved prefixes have up to three: 261,121 books, built as WebAssembly and compared with a new model. Each was asked for every block's count and suggestion up to length 4, and for every renumbering between prefixes of up to three symbols, with the order of its reasons. Those with no reservations also read every stream of up to five characters, including a space and a stray letter.
- 270,000 random calls in a JavaScript build, and again in WebAssembly, with symbols that those hosts could mishandle: emoji, U+FEFF, U+FFFD and NUL. These also checked that blocks fill in order, and that a lengthened code's family fills first.
- A book as a `const`, a book of values with no fields, and eight tasks that took 16,000 distinct codes from one shared book.
- Changing a book after `get`, `recognize`, `read` or `entries_in`. Either the compiler asks for a copy of the code, or it works. None of them copied the book.
- Lengths of 2^56 where the answer is 0, 1 or none. A million codes handed out across 100,000 reserved blocks, which were then renumbered and released one by one. Two million codes handed out in one block while the oldest were removed. No stage took over three seconds.

### For the owner to decide
These are new, and the first review's four still stand. Worst first:
1. **Long, scattered codes take a lot of memory, and README.md gives no figure.** A million random tags of 16 symbols, from an alphabet of 32, take 2.4 GB, where a plain Map of them takes 64 MB. A million random ten-digit numbers take 0.9 GB, and all million six-digit codes 260 MB. Renumbering those tags takes 17 s, where README.md says about five for a million entries.
2. **A refused `insert` drops a value that can't be copied.** Store 0, and insert a `unique type` voucher under 01. The book is unchanged, but the failure doesn't hand the voucher back, so it can't be stored under another code. The compiler rejects such a retry, but not a caller who just reports the failure. Asking `refusal` first avoids it, which README.md could say.
3. **An importer can't always use the proof that calls don't panic.** A program that says `must not panic` can't be released, even if it only makes a book and inserts 911. `read`, `reserve`, `suggest_in` and `renumber` are rejected too. A caller's own `claim never panics` is proved for all of those but `renumber`. README.md's example does release under `must only panic explicitly`. I saw no panic.
