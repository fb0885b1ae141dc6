# Notes

## Open questions
- **What does "lengthen" add?** SPEC.md doesn't say who picks the extra symbols. Here the caller does, as in `lengthen("9", "0")`, since a dialing plan has to choose them.
- **Does storing under a code that's already stored replace its value?** Here it's refused, and names that same code as the clash, so a value is never lost silently. A value is changed through `get`.
- **What is a symbol?** Here it's one Unicode code point, compared exactly. A letter with a separate accent, or a flag, is two symbols.

## Rules that must always hold
1. No stored code ever begins another.
2. A code in my alphabet is refused only if it clashes, and I'm told a stored code that it clashes with.
3. The count of free codes at any length is exactly how many codes of that length the book would accept.
4. A suggested code is free, and no other free code of its length would leave more codes free at any length. I get one whenever there is one.
5. Any run of stored codes, joined together, reads back as the same entries.
6. A change touches only the entry that I named, a lengthened code keeps its value, and a refused change does nothing.
