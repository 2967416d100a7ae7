# Notes

## Open questions
- **Should a word mark under another field's later word be reported if it shares its field?** I read "counts as one field" as a mark that's a field by itself. So `Ann    " Jr` under `Mary Smith    baker` is still counted, and becomes `Ann    baker Jr` with no report. Reporting it would also refuse a ragged `Al  " Lane` under `Ely York  Leeds Road`.
- **Should an ending before two closing quotation marks end a phrase?** Only one just before the outermost does. So with no report, a dash under `“On ‘Hamlet,’” reviewed, 6` takes `reviewed` too.

## Rules that must always hold
1. If I add marks to a list and then expand them, I get my list back, byte for byte.
2. The first entry on each page is written in full.
3. A mark with no clear source is never guessed at. It stays as it is, and I'm told of it and of each later mark that depends on it.
4. A blank field stays blank, unless I declared that it repeats.
5. Expanding changes only the marks and the padding that keeps columns in line.
6. Expanding never changes how many separated fields a line has.

## Other rules
- A line of only whitespace isn't an entry. Marks look past it, and it counts toward `lines_per_page`.
- A form feed restarts the count of a page's lines, and the rest of its own line is the first. Running heads aren't recognized, so one counts as its page's first entry.
- A mark in a page's first entry is reported, and never refers to the page before.
- A mark under a blank field is reported, since it may mean either the blank or the last value before it.
- A blank that's declared to repeat stays blank under another blank, and in a page's first entry. Under an unfilled mark it stays blank, and is reported as a dependent with no text.
- `add_marks` refuses a list with a true blank that `expand` would fill in. It leaves an aligned entry's marks out if they'd make the next entry seem to have such a blank.
- A mark that depends on several unclear marks is listed under each.
- Reports count lines by line feeds, and columns as a terminal shows them, with a tab stop every 8. Both start at 1.
- The punctuation that may follow a mark is one of `, ; : .`, or one of a phrase mark's own endings. It replaces the source's `, ; :` or a phrase's ending, and is added after anything else. So a period stays unless it ends a phrase and isn't an initial's.
- A phrase mark under the same mark stands for the same phrase, so counting goes on past it even if that phrase is unknown. After any other unfilled phrase mark, a mark that no column makes clear depends on that one.
- Where no punctuation ends a phrase, columns may. Failing that, the phrase is the rest of the field if that's one word, or the mark has punctuation, or nothing follows the mark. Otherwise it's reported.
- A word's text, which a quotation mark has to come before or after, runs from its first letter or digit to its last. With neither, it's whatever isn't a bracket, a quotation mark or closing punctuation. So a quotation mark with a space on both sides is ordinary text.
- A bracket counts anywhere in a word. Only the innermost open bracket or quote can be closed, so pairs that cross never close. Padding that would end a phrase inside a pair is reported.
- A period after one or two letters and before another word or `&`, as in "F. Scott", is no clear end for a phrase. Such a mark is reported, unless its padding picks out one of the periods, and `add_marks` writes the phrase in full.
- Among aligned fields, columns win over an equal count, since blanks make counts unreliable. Lines whose gaps are all alike are counted, and have no blanks, unless they also fit columns. Then a mark or a repeating blank that the two readings differ on is reported.
- A word mark is reported for standing under another field's later word even if it's also declared as a field or phrase mark, but not if it follows a tab. Its line then has no repeating blanks but those that the line above had.
- A notation is refused if a word or phrase mark would make the separator with a space beside it, as `,,` does with `", "`.
- A mark or a repeating blank is left if its words or its padding would spell the separator, or move one. If it takes several marks to do that, the last is left.
- A blank that's filled in among aligned fields is at least two spaces from the field before it, even if that moves it out of its column.
- A separated field's columns are counted from its separator.
- Two or more spaces are padding, which grows or shrinks to keep what follows in its column. Among aligned fields, so is a gap of tabs or wide spaces, unless there's no room for it. Elsewhere tabs are kept, since they may be separators, so text after one may move to another tab stop. Line endings are always kept.
- For a repeat, `add_marks` prefers a declared blank, then a field mark, then phrase marks, then word marks. It uses no mark that's wider than what it replaces, and never blanks a whole entry. A repeat stays in full if its mark would be misread, as when its padding would split an aligned field, or if a blank wouldn't bring back the tab before it.
