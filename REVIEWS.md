# Reviews

## 2027-01-09, at 6402f36
I called the package from a program that isn't committed.
- About 100 lists by hand: indexes, bibliographies, registers, turnovers, lists that run on, CRLF, a byte order mark and wide spaces.
- Over a million aligned tables and 150,000 ragged lists, marked as a clerk would from known cells. Bugs 1 to 3 came from these, and are rare among them.
- 400,000 untidy lists, with random notations: no panic.
- About 90,000 lists had the same whole entries before and after `add_marks`. Among 300,000 aligned lists whose blanks repeat, it refused none that `expand` reads as full.
- Up to 32,000 lines, pages, headings, turnovers or words in a line: the time grew only with the size of the input and the answer.

I found nothing wrong in `runs_on` itself. In all four bugs, `expand` succeeds and reports nothing.

### Bugs, worst first
Bugs 1 to 3 have `fields: :aligned`. For each, NOTES.md says that lines whose gaps are alike are counted "unless they also fit columns. Then a mark or a repeating blank that the two readings differ on is reported." README.md's limits give none of them.

**1. Word marks after a blank cell are filled in from the wrong column.** The mark is `Mark.word('"')`, with any `blanks`.
```
Ann Lee           M     Kings Lynn
Elizabeth Lee           "     "
```
- Right: `Elizabeth Lee           Kings Lynn`, with `M` too under `:repeat_all`, or else a report. Each mark stands exactly under its word, and nothing stands under `M`. With `Lees` for `Lee`, and the marks where they are, the program does give `Kings Lynn`.
- Got: `Elizabeth Lee           M     Kings`. She gets a value that she didn't have, and `Lynn` is lost. With `"     Cross`, it gives `M     Cross`.

**2. In a ragged list, a line's own value is put in the wrong field, and the old value is repeated.** The marks are `Mark.word('"')` and `Mark.field('"')`, with `blanks: :repeat_all`. Both gaps are four spaces.
```
Mary Smith    York
"    Leeds
```
- Right: `Mary Smith` and `Leeds`, which it gives under `:stay_blank` and `:repeat_leading`, or else a report. The gaps are alike, and the two readings differ on the mark and on the blank.
- Got: `Mary Leeds    York`.

**3. In a table, a name after a mark is split in two if the row's last cell is blank.** The marks are `Mark.word('"')` and `Mark.field("do.")`.
```
Tom Smith   baker
"   Brown
do.         smith
```
- Right: `Tom Brown` on lines 2 and 3, or else a report. `Brown` starts exactly under `Smith`, and with one more space before `baker` and `smith`, that's what the program gives.
- Got: the whole entries `Tom`, `Brown` and `Tom`, `smith`. The surname has become an occupation, and line 3 has lost it.
- If `"` is a field mark too, line 2 is `Tom Smith  Brown`. A dash does the same: `—      Mary` under `Smith, John      baker` has the fields `Smith,` and `Mary`.
- It also happens where the gaps on the page aren't alike. Here line 3 gets the fields `farm` and `servant`, and line 4 `farm` and `York`:
  ```
  farm labourer    Leeds
  do.              do.
  "    servant
  do.              York
  ```

**4. A name is cut short after an initial if the next word starts with a bracket or a quotation mark.** The mark is `Mark.phrase("———", ends_at: ".")`, on whole lines.
```
Doolittle, H. (Hilda). Trilogy.
———. Helen in Egypt.
```
- Right: a report that the phrase has no clear end. NOTES.md says so of a period after one or two letters and before another word, and that `add_marks` writes such a phrase in full.
- Got: `Doolittle, H. Helen in Egypt.` Under `Ali, M. ‘Abd al-Rahman. Poems.`, the name is `Ali, M.`
- `add_marks` turns `Smith, J. (James). Tales.` under `Smith, J. (John). Poems.` into `———. (James). Tales.`, though they're two authors.

### For the owner to decide
These follow README.md or NOTES.md, but each gives a wrong answer or loses an entry, with no report.

| Should this be reported or prevented? | What happens |
|-|-|
| A last page with no foot | With `foot_lines: 1`, its last entry is taken for the foot. It's missing from `whole_entries`, and its marks are neither filled in nor reported. |
| A form feed on a line of its own, with `lines_per_page` | That line counts, so a full page after it ends a line early. With a foot declared, each such page loses its last entry in the same way. |
| An undeclared foot, in a list that runs on | After `Apples, 1`, `412` and a form feed, `—, rye, 3` becomes `412, rye, 3`. Without the option it's reported. An undeclared heading is repeated in the same way. |
| A page that's set further right | In a list that runs on, a mark takes the wrong column, as README.md says. It doesn't say that a blank is also made up: under `:repeat_leading`, `Tue  10:00  York` set in by 5 after `Mon  09:00  Leeds` becomes `Mon  Tue  10:00  York`. And with `turnover_indent`, a page that's set in that far is all joined to the entry before it. |
| A turnover under a blank cell | It's joined to the nearest field, however far off that is, as in `York retired`. |
| A word mark that shares its field | `Ann    " Jr` under `Mary Smith    baker` becomes `Ann    baker Jr`. |
| A word mark alone under several words | `Tom\|"` under `Ann\|New York` becomes `Tom\|New`, unless `"` is a field mark too. |
| A column whose text moves from left to right | Under `:repeat_leading`, `   2  York` below `1     Leeds` becomes `1  2  York`. |
| A longer abbreviation in a name | `———.` under `Smith, Geo. Henry. Poems.` is `Smith, Geo.`, and `Mrs.` ends a name too. |
| A heading with no comma | `—, brown 14` under `Bread 12` becomes `Bread 12, brown 14`. |
| An apostrophe, or other quotation marks | A dash stands for `‘The Boys’ Own,` under `‘The Boys’ Own, Paper’, 12`, and for `«Hamlet,` under `«Hamlet, Prince», 12`. |
| Quoted CSV | `Tom,do.,do.` under `Ann,"Leeds, York",baker` becomes `Tom,"Leeds,York"`. |
| A hyphen at the end of a line | The whole entry has `Plan- tations`. |

## 2027-01-09, second review, at 73be423
I looked where the first review didn't, above all at the lines below an unclear mark. I called the package from a program that isn't committed.
- About 150 lists by hand: indexes of several levels, dashes under dashes, wrapped cells, dot leaders, Markdown tables, Japanese, invisible characters, and expanding a partly expanded list again.
- 900,000 tables from known cells, with left, right and centered columns and centered marks, read as aligned, as separated and as whole lines.
- 230,000 tables that expand rightly, each tried again without its first line, so that its top marks are unclear. Bug 5 came from these.
- 300,000 indexes from known phrases, with closed-up, padded and centered dashes, some wrapped and some cut at the top. The wrong answers that I looked at were all bug 5.
- 300,000 untidy lists with control characters, combining marks, emoji and rare spaces: no panic, and each one that `add_marks` accepted was restored.
- 19 odd shapes, at sizes of up to 20,000, such as deep brackets, empty pages and long chains of unclear marks. Only one took long for the size of its answer, and no real list has it: with two kinds of phrase mark, `add_marks` takes 4 seconds on a line of 20,000 phrases.

### Bugs, worst first
The numbers go on from the first review, whose bugs are still open. `<FF>` stands for a form feed.

**5. The entries below an unclear, padded word mark get half of its field, and aren't reported.** The marks are `Mark.word('"')` and `Mark.field("do.")`, with `fields: :aligned`. The list doesn't run on.
```
Ann  farm labourer  Leeds
<FF>Tom  farm    "      York
Bo   do.            Ely
```
- Right: the `do.` is left, and listed as a dependent of the `"`, as it is when line 2 has `farm "` closed up. SPEC.md says that an unclear mark is reported with the later marks that depend on it, and this one does: with `runs_on`, it becomes `farm labourer`.
- Got: line 3 is `Bo   farm           Ely`, and only 2:14 is reported. So `expand` fails, but `expand_partly` and `whole_entries` give line 3 as if it were sound. Its mark is gone from their answer, so mending line 2 there doesn't bring `labourer` back.
- `whole_entries` gives line 2 the four fields `Tom`, `farm`, `"` and `York`. NOTES.md says that fields aren't parted by an unclear word mark's padding.
- It also happens in the middle of a page, as when line 1 has a blank occupation and there's no form feed.
- With `blanks: :repeat_all`, the other half is added to lines that have no mark and no blank. Here lines 3 and 4 become `Bo   Ely   Lynn` and `Al   York  Lynn`, and only 2:6 is reported. With `runs_on`, they stay as they are. Line 2 is padded just as `add_marks` pads it.
  ```
  Ann  Kings Cross
  <FF>Tom  "     Lynn
  Bo   Ely
  Al   York
  ```

**6. A dash under another dash ignores its padding, so words are lost or added with no report.** The mark is `Mark.phrase("—")`, on whole lines.
```
Great Western Railway
—     Northern Railway fares
—                      tickets
```
- Right: `Great Northern Railway tickets`, or else a report. `tickets` starts exactly under `fares`, and that's what the program gives if line 2 is written in full. NOTES.md does say that a phrase mark under the same mark stands for the same phrase. But it also says that columns may end a phrase, and README.md says that a phrase mark that was spaced out to stand under one thing, and counts as another, is reported.
- Got: `Great                  tickets`, and `expand` succeeds.
- Going back a level adds words. Here line 3 should be `Great Northern Railway`, as it is if line 2 is in full, and it becomes `Great Western Railway Northern Railway`:
  ```
  Great Western Railway fares
  —                     tickets
  —     Northern Railway
  ```
- Commas don't help. Here line 3 loses `Mary`, and becomes `Smith,       nurse`. If line 2 is in full, the dash is reported.
  ```
  Smith, John, baker
  —      Mary, cook
  —            nurse
  ```

**7. With a phrase mark declared, `add_marks` puts no marks at all on a line that has a field which extends the one above.** Nothing is lost, and the list is still restored. The marks are `Mark.phrase("—")` and `Mark.field("do.")`, with the separator `|`.
```
Mary Ann|baker|Leeds
Mary Ann Smith|baker|Leeds
```
- Right: `Mary Ann Smith|do.|do.`, which expands rightly in this notation, and is what it gives if the dash isn't declared. NOTES.md keeps a repeat in full if its own mark would be misread, and neither of these would be.
- Got: the list, unchanged. Likewise `Railways, Great Western fares, 4` under `Railways, Great Western` gets no dash for `Railways,`.

### For the owner to decide
These aren't in the first review's table. They follow README.md or NOTES.md, but each gives a wrong answer with no report.

| Should this be reported or prevented? | What happens |
|-|-|
| A wrapped cell with a mark on each of its lines | With `turnover_indent`, the second line begins with a mark, so it starts an entry. `do.` over `do.`, below `Agricultural` over `labourer`, makes up a whole entry that has only `Agricultural labourer`. |
| Mending the text from `expand_partly`, and expanding that | A dash that was left after a filled one no longer counts as a mark. `—, —, 4` under `Cake, (plum, 3` comes back as `Cake, —, 4`. Once the bracket is closed, `expand` succeeds and keeps that dash. README.md doesn't say to mend the given list instead. |
| A mark in a form that wasn't declared | `Do.`, or `do.` with an invisible direction mark after it, is ordinary text. The marks below it copy it, so `Bo\|do.` under `Tom\|Do.` becomes `Bo\|Do.` |
| A separated row that lacks a field | `Tom\|do.` under `Ann\|baker\|Leeds` becomes `Tom\|baker`, though the counts differ. README.md says that fields are then matched by column, and later that they never are if they're separated. |
| An aligned field that runs on past the one above | `"   "     Jr` under `Tom Smith` becomes the two fields `Tom Smith` and `Jr`, and a `do.` below it loses the `Jr`. |
| A table that's read as whole lines | If two lines have as many words, a mark with no padding beside it is counted, even where it stands exactly under another word. With `house` under `house`, `New York  house "` under `Ely       house servant  120` becomes `New York  house 120`. |
| A dash below joint authors | After `Smith, John. Poems.` and `———, and Jane Doe. Plays.`, the next `———.` is `Smith, John.` alone. In the usual styles it means both. |
| Dot leaders | `Brown . . . . do.` is one aligned field, so a field mark there is ordinary text, and `expand` succeeds with it left in. |
| A no-break space | It parts words, so a word mark under `10 000` or `St Albans` that's written with one takes just `10` or `St`. |
