# Notes

## Rules that must always hold
1. No stored code ever begins another. None swallows a reserved block, which it would by beginning a longer reserved prefix, and no two reserved blocks overlap.
2. A code in my alphabet is refused only if it clashes or would swallow a reserved block, and the reason that I'm given for any refusal is true. A refused code names a stored one that it clashes with, or if there's none, a reserved prefix that it would swallow. A refused renumbering gives the earliest kind of reason, and never names a code or a prefix that would move.
3. A change touches only the entry or the block that I named. A lengthened code keeps its value, and renumbering moves every entry of the block with its value, and every reserved prefix in it. A refused change does nothing to the book, and counting changes no entry and no reservation.
4. Removing a code frees it, and lengthening one frees the other ways to continue it.
5. The count of free codes at any length, in the book or in a block, is exactly how many of its codes of that length the book would accept, however I count and whatever has changed since I last did.
6. A suggested code is free and in the block that I asked for. It's never in a reserved block unless I asked inside it, with a prefix that begins with the reserved one. I get a suggestion whenever there's such a code, and no other would leave more codes free at any length.
7. Any run of stored codes, joined together, reads back as the same entries. However a stream is grouped, it reads as the same entries, or fails in the same way at the same code.
8. If a stream can't be read, I'm told where its bad code starts, after any grouping, and I can read my own text up to there. It's `:unfinished` if more symbols could make it readable, and `:unknown` if none could.
9. Listing the book, a block or the reserved prefixes gives me each one once, in the alphabet's order.

## Other rules
- An alphabet of one symbol is allowed, and has room for one code at a time.
- Which of several equally good codes is suggested depends on the order of earlier calls, including `indexed_free_count_in`. The same calls always give the same suggestions. Once a suggestion parts from the stored codes and reserved prefixes, it takes the earliest symbols of the alphabet that it may.
- Suggestions of one length fill a block in the alphabet's order, if it starts with no entries and no smaller reserved blocks. Just after a code outside the reserved blocks is lengthened by one symbol, whole-book suggestions of its new length fill its family first.
- If a call could be refused for several reasons, an empty text or the first symbol from outside the alphabet is reported before a clash or a code that isn't stored. Reserving reports a stored code that swallows the block before an overlap. Renumbering reports the old prefix's unknown symbol before the new one's, and may name any obstacle of the earliest kind.
- Renumbering a block that lies inside a reserved one leaves the reservation where it is, so entries can move into and out of reserved blocks.
- Removing codes doesn't give all of their memory back. The book keeps it for later codes.
- A character that is neither a symbol nor grouping, such as a tab or an en dash, makes the code that it's in `:unknown` to `read`.
