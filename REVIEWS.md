# Reviews

## 2027-01-09, at 6402f36
I called the package from a program that isn't committed.
- About 100 lists by hand: indexes, bibliographies, registers, turnovers, lists that run on, CRLF, a byte order mark and wide spaces.
- Over a million aligned tables and 150,000 ragged lists, marked as a clerk would from known cells. Bugs 1 to 3 came from these, and are rare among them.
- 400,000 untidy lists, with random notations: no panic.
- About 90,000 lists had the same whole entries before and after `add_marks`. Among 300,000 aligned lists whose blanks repeat, it refused none that `expand` reads as full.
- Up to 32,000 lines, pages, headings, turnovers or words in a line: the time grew only with the size of the input and the answer.

I found nothing wrong in `runs_on` itself. In all four bugs, `expand` succeeds and reports nothing.

### Bugs, worst first
Bugs 1 to 3 have `fields: :aligned`. For each, NOTES.md says that lines whose gaps are alike are counted "unless they also fit columns. Then a mark or a repeating blank that the two readings differ on is reported." README.md's limits give none of them.

**1. Word marks after a blank cell are filled in from the wrong column.** The mark is `Mark.word('"')`, with any `blanks`.
```
Ann Lee           M     Kings Lynn
Elizabeth Lee           "     "
```
- Right: `Elizabeth Lee           Kings Lynn`, with `M` too under `:repeat_all`, or else a report. Each mark stands exactly under its word, and nothing stands under `M`. With `Lees` for `Lee`, and the marks where they are, the program does give `Kings Lynn`.
- Got: `Elizabeth Lee           M     Kings`. She gets a value that she didn't have, and `Lynn` is lost. With `"     Cross`, it gives `M     Cross`.

**2. In a ragged list, a line's own value is put in the wrong field, and the old value is repeated.** The marks are `Mark.word('"')` and `Mark.field('"')`, with `blanks: :repeat_all`. Both gaps are four spaces.
```
Mary Smith    York
"    Leeds
```
- Right: `Mary Smith` and `Leeds`, which it gives under `:stay_blank` and `:repeat_leading`, or else a report. The gaps are alike, and the two readings differ on the mark and on the blank.
- Got: `Mary Leeds    York`.

**3. In a table, a name after a mark is split in two if the row's last cell is blank.** The marks are `Mark.word('"')` and `Mark.field("do.")`.
```
Tom Smith   baker
"   Brown
do.         smith
```
- Right: `Tom Brown` on lines 2 and 3, or else a report. `Brown` starts exactly under `Smith`, and with one more space before `baker` and `smith`, that's what the program gives.
- Got: the whole entries `Tom`, `Brown` and `Tom`, `smith`. The surname has become an occupation, and line 3 has lost it.
- If `"` is a field mark too, line 2 is `Tom Smith  Brown`. A dash does the same: `—      Mary` under `Smith, John      baker` has the fields `Smith,` and `Mary`.
- It also happens where the gaps on the page aren't alike. Here line 3 gets the fields `farm` and `servant`, and line 4 `farm` and `York`:
  ```
  farm labourer    Leeds
  do.              do.
  "    servant
  do.              York
  ```

**4. A name is cut short after an initial if the next word starts with a bracket or a quotation mark.** The mark is `Mark.phrase("———", ends_at: ".")`, on whole lines.
```
Doolittle, H. (Hilda). Trilogy.
———. Helen in Egypt.
```
- Right: a report that the phrase has no clear end. NOTES.md says so of a period after one or two letters and before another word, and that `add_marks` writes such a phrase in full.
- Got: `Doolittle, H. Helen in Egypt.` Under `Ali, M. ‘Abd al-Rahman. Poems.`, the name is `Ali, M.`
- `add_marks` turns `Smith, J. (James). Tales.` under `Smith, J. (John). Poems.` into `———. (James). Tales.`, though they're two authors.

### For the owner to decide
These follow README.md or NOTES.md, but each gives a wrong answer or loses an entry, with no report.

| Should this be reported or prevented? | What happens |
|-|-|
| A last page with no foot | With `foot_lines: 1`, its last entry is taken for the foot. It's missing from `whole_entries`, and its marks are neither filled in nor reported. |
| A form feed on a line of its own, with `lines_per_page` | That line counts, so a full page after it ends a line early. With a foot declared, each such page loses its last entry in the same way. |
| An undeclared foot, in a list that runs on | After `Apples, 1`, `412` and a form feed, `—, rye, 3` becomes `412, rye, 3`. Without the option it's reported. An undeclared heading is repeated in the same way. |
| A page that's set further right | In a list that runs on, a mark takes the wrong column, as README.md says. It doesn't say that a blank is also made up: under `:repeat_leading`, `Tue  10:00  York` set in by 5 after `Mon  09:00  Leeds` becomes `Mon  Tue  10:00  York`. And with `turnover_indent`, a page that's set in that far is all joined to the entry before it. |
| A turnover under a blank cell | It's joined to the nearest field, however far off that is, as in `York retired`. |
| A word mark that shares its field | `Ann    " Jr` under `Mary Smith    baker` becomes `Ann    baker Jr`. |
| A word mark alone under several words | `Tom\|"` under `Ann\|New York` becomes `Tom\|New`, unless `"` is a field mark too. |
| A column whose text moves from left to right | Under `:repeat_leading`, `   2  York` below `1     Leeds` becomes `1  2  York`. |
| A longer abbreviation in a name | `———.` under `Smith, Geo. Henry. Poems.` is `Smith, Geo.`, and `Mrs.` ends a name too. |
| A heading with no comma | `—, brown 14` under `Bread 12` becomes `Bread 12, brown 14`. |
| An apostrophe, or other quotation marks | A dash stands for `‘The Boys’ Own,` under `‘The Boys’ Own, Paper’, 12`, and for `«Hamlet,` under `«Hamlet, Prince», 12`. |
| Quoted CSV | `Tom,do.,do.` under `Ann,"Leeds, York",baker` becomes `Tom,"Leeds,York"`. |
| A hyphen at the end of a line | The whole entry has `Plan- tations`. |
