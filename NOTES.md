# Notes

## Open questions
- **What does "lengthen" add?** SPEC.md doesn't say who picks the extra symbols. Here the caller does, as in `lengthen("9", "0")`, since a dialing plan has to choose them.
- **Does storing under a code that's already stored replace its value?** Here it's refused, and names that same code as the clash, so a value is never lost silently. A value is changed through `get`.
- **What is a symbol?** Here it's one Unicode code point, compared exactly. A letter with a separate accent, or a flag, is two symbols. So the alphabet "❤️⭐" has three, one of which is invisible and gets suggested as a code, and "⬅️➡️" is refused for repeating that one. The alternative is for the caller to give a list of symbols, each of which may be several code points.
- **Should a length have a limit?** SPEC.md gives none, so here there's none, and README.md tells callers to limit one that comes from outside. In a new book of digits, `suggest(1 << 56)` ends the program for lack of memory, and `free_count(1 << 56)` keeps taking time and memory. The alternative is a greatest length that's given to `new`, with a refusal beyond it.

## Rules that must always hold
1. No stored code ever begins another.
2. A code in my alphabet is refused only if it clashes, and I'm told a stored code that it clashes with.
3. The count of free codes at any length is exactly how many codes of that length the book would accept.
4. A suggested code is free, and no other free code of its length would leave more codes free at any length. I get one whenever there is one.
5. Any run of stored codes, joined together, reads back as the same entries.
6. A change touches only the entry that I named, a lengthened code keeps its value, and a refused change does nothing.
7. The reason that I'm given for any refusal is true.
8. If a stream can't be read, I'm told where its whole codes end, and I can read it up to there. It's `:unfinished` if more symbols could make it readable, and `:unknown` if none could.
9. `entries` gives me every entry once, in the alphabet's order.
10. Removing a code frees it, and lengthening one frees the other ways to continue it.

## Other rules
- The empty text is never a code, so at length 0 the free count is 0 and there's no suggestion.
- An alphabet of one symbol is allowed, and has room for one code at a time.
- Which of several equally good codes is suggested depends on the order of earlier changes. The same calls always give the same suggestions. Once a suggestion parts from the stored codes, it takes the earliest symbols of the alphabet that are free.
- Suggestions of one length fill a new book in the alphabet's order. Just after a code is lengthened by one symbol, suggestions of its new length fill its family first.
- If a call could be refused for several reasons, an empty text or the first symbol from outside the alphabet is reported before a clash or a code that isn't stored.
- Removing codes doesn't give all of their memory back. The book keeps it for later codes.
- `read` skips nothing, not even spaces. A character outside the alphabet makes the code that it's in `:unknown`.
- Empty input is `:unfinished` to `recognize`, unless the book is empty, when all input is `:unknown`.
