# Notes

## Rules that must always hold
1. If I add marks to a list and then expand them, I get my list back, byte for byte.
2. When marks are added, the first entry on each page is written in full, even if the list runs on.
3. A mark with no clear source is never guessed at. It stays as it is, and I'm told of it and of each later mark or repeating blank that depends on it.
4. A blank field stays blank, unless I declared that it repeats.
5. Expanding changes only the marks and the padding that keeps columns in line, and never how many separated fields a line has.
6. No mark is ever filled in from a head, a foot, a ruled line or a heading. Those lines, and turnovers, are never changed in either direction.
7. Every other line with text, and every turnover, goes into exactly one whole entry, and none of its words is lost or doubled.
8. If the list runs on, expanding gives each mark and each repeating blank just what it would have if its entry and the one above were on the same page.

## Other rules
These are the rules that neither SPEC.md nor README.md gives.

### Notations
- A notation is refused if a word or phrase mark would make the separator with a space beside it, as `,,` does with `", "`, or if a heading is a mark with its punctuation, such as `do.` with the mark `do`.
- Whitespace at the ends of a declared heading is ignored.

### Pages and turnovers
- A line of only whitespace isn't an entry. Marks look past it, and it counts toward `lines_per_page`.
- A ruled line or a heading at the top or bottom of a page counts as one of its head or foot lines.
- An indent is counted from the start of the line or from a form feed.
- An indented line's marks are found as on any other line, by its own fields. So an indented `do. coat` is a turnover if `do.` is just a field mark.
- A turnover's words have no columns, so padding never ends a phrase at one. A word mark is never filled in from them, and has nothing above it after a phrase that ran on into them.
- Words that a mark brought up from a turnover count as part of its first line, though they still have no columns. So where `do.` became `Agricultural labourer`, `Farm "` on the next line is `Farm labourer`.

### Blanks and reports
- A mark under a blank field is reported, since it may mean either the blank or the last value before it.
- A blank that's declared to repeat stays blank under another blank, and where there's no entry above. Under an unfilled mark it stays blank, and is reported as a dependent with no text.
- A mark that depends on several unclear marks is listed under each.
- Reports count lines by line feeds, and columns as a terminal shows them, with a tab stop every 8. Both start at 1.

### Punctuation and phrases
- The punctuation that may follow a mark is one of `, ; : .`, or one of a phrase mark's own endings. It replaces the source's `, ; :` or a phrase's ending, and is added after anything else. So a period stays unless it ends a phrase and isn't an initial's.
- Where no punctuation ends a phrase, columns may. Failing that, the phrase is the rest of the field if that's one word, or the mark has punctuation, or nothing follows the mark. Otherwise it's reported.
- A period after one or two letters and before a letter or `&`, as in "F. Scott", is no clear end for a phrase. Opening brackets and quotation marks of any kind, even `'` and `«`, are looked past, so that holds for "H. (Hilda)" and not for "J. (1990)". Such a mark is reported, unless its padding picks out one of the periods, and `add_marks` writes the phrase in full.
- A word's text, which a quotation mark has to come before or after, runs from its first letter or digit to its last. With neither, it's whatever isn't a bracket, a quotation mark or closing punctuation. So a quotation mark with a space on both sides is ordinary text.
- A bracket counts anywhere in a word. Only the innermost open bracket or quote can be closed, so pairs that cross never close. A run of closing quotation marks is broken by anything that doesn't close a quote. Padding that would end a phrase inside a pair is reported.
- Once a phrase mark is padded to a word of the filled-in line above, the later phrase marks of its field go by that line's columns too. Word marks always go by the page as it was given.
- Counting goes on past a phrase mark under the same mark, even if that one's phrase is unknown, unless its padding stops short of the next word above or ends just under a later one. After any other unfilled phrase mark, a mark that no column makes clear depends on that one.

### Aligned lines with the gaps of the line above
- Such a line has no blanks if it can't be in columns. It fits the columns if no field stands under two, no field with a mark stands under nothing, and any that stand under one are parted only by a mark's padding. What follows that padding has to start exactly under a later word, or be a word mark alone under any part of one, and not follow a tab.
- A word mark that's padded up to another mark isn't reported just for sharing its field, if it's the first word above in both readings. The other mark is.
- A word mark is reported for standing under another field's later word even if it's also declared as a field or phrase mark, but not if it follows a tab.

### An unclear mark's padding
- The padding of an aligned word or phrase mark that's left may or may not part two fields, unless the line above has a column that starts there. A mark below hangs on it if its words, or which words share its field, would differ. So does a repeating blank on either side of the padding.
- The line below settles such padding if it has a field on each side, with a gap that's no mark's padding between them. It also does if a field starts exactly under the text after the padding, and the field before it is under the text before the mark.

### Spacing and separators
- Two or more spaces are padding, which grows or shrinks to keep what follows in its column. Among aligned fields, so is a gap of tabs or wide spaces, unless there's no room for it. Elsewhere tabs are kept, since they may be separators, so text after one may move to another tab stop. Line endings are always kept.
- A blank that's filled in among aligned fields is at least two spaces from the field before it, even if that moves it out of its column.
- A whole entry keeps the whitespace between the words of a field, as expanding leaves it. Its aligned fields are parted where the expanded line has gaps.
- A separated field's columns are counted from its separator.
- A repeating blank is left, as a mark is, if its words or its padding would spell the separator or move one. If it takes several marks to do that, the last is left.

### Adding marks
- For a repeat, `add_marks` prefers a declared blank, then a field mark, then phrase marks, then word marks. It uses no mark that's wider than what it replaces, and never blanks a whole entry.
- A repeat stays in full if its mark would be misread, as when its padding would split an aligned field or its line would be ruled or a heading, or if a blank wouldn't bring back the tab before it.
- An aligned entry's marks are left out if they'd mislead the lines below. That's so if they'd make the next entry seem to have a blank that repeats, even past a page break if the list runs on. With turnovers, it's also so if they'd move a field of an entry that has one, or that's the last before a form feed or the end of the list.
