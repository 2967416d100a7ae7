# Notes

## Open questions
- **What if a full list already has text that reads as a mark,** such as a lone `—` that means "none"? No reader could tell it from a ditto, and an escape character would spoil a printed list. So `add_marks` refuses the list and says where, and the user picks another mark.
- **May a mark at the top of a page refer to the page before?** The spec says that such an entry is always in full, so `expand` reports the mark. To read such a list anyway, take out its page breaks.

## Rules that must always hold
1. If I add marks to a list and then expand them, I get my list back, byte for byte.
2. The first entry on each page is written in full.
3. A mark with no clear source is never guessed at. It stays as it is, and I'm told of it and of each later mark that depends on it.
4. A blank field stays blank, unless I declared that it repeats.
5. Expanding changes only the marks and the padding that keeps columns in line.
