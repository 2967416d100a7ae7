# ditto
Replaces the parts of a list's entries that repeat the entry above with ditto marks or dashes, and fills such marks back in, so that an index, a register or a schedule can be sorted and searched.

Add it to a Stet program with `stet add PATH/TO/THIS/FOLDER lists/ditto`.

```stet
import lists/ditto { Mark, Notation }

fn main() {
  notation = Notation([Mark.word(`"`), Mark.field("do.")], fields: :aligned)
  full = """
    Robert Smith  farm labourer  Leeds
    Robert Brown                 Leeds
    """

  marked = ditto.add_marks(full, notation)
  Console.print(marked)
  // Robert Smith  farm labourer  Leeds
  // "      Brown                 do.

  Console.print(ditto.expand(marked, notation))  // This is the full list again.
}
```
demo/main.stet has a schedule, an index and a register with an unclear mark.

## Calls
A list is a text with one entry on each line, unless its notation describes a [printed page](#printed-pages).

| Call | What it does |
|-|-|
| `expand(list, notation)` | Fills in every mark. It fails with `Unclear` if any has no clear source. |
| `expand_partly(list, notation)` | Fills in what it can, and leaves the other marks as they are. It returns the `text` and the `unclear` marks. |
| `whole_entries(list, notation)` | Returns the `entries` in order, ready to sort, and the same `unclear` marks. Each has the `line` that it starts on, and the texts of its `fields`: filled in, joined, and trimmed at both ends. A blank separated field is an empty text, a blank aligned one is left out, and an unclear mark stays as it is. |
| `add_marks(list, notation)` | Replaces repeats with marks. It fails with `NotInFull` if the list already has something that would be read as a mark, since that couldn't be restored. |

Each unclear mark comes with its line and column, a `reason`, and its `dependents`: the later marks that can't be filled in until it is. It prints as `2:8: 'do.' has nothing above it (needed by 3:8)`.

## Declaring a notation
| Mark | What it stands for | Where it counts |
|-|-|-|
| `Mark.word("''")` | One word | Anywhere |
| `Mark.field("do.")` | A whole field | Alone in its field |
| `Mark.phrase("—", ends_at: ",")` | The leading words, up to the first that ends with a character of `ends_at`. A second mark stands for the next phrase | At the start of a field |

A mark has to be a word of its own, though one punctuation character may follow it. Anything else is ordinary text and isn't reported, such as `6"`, `—Paul`, or `——` when only `—` is declared. One text may be declared in several ways, and the widest meaning that fits wins. So to read `do. West`, declare `do.` as a word mark too.

A phrase doesn't end inside `( )`, `[ ]`, `“ ”`, `‘ ’` or `" "`, which may nest. If one opens within the phrase and never closes in its field, the mark is reported. A quotation mark opens only before a word's text, and closes only after it. One that closes nothing, as in `6"`, is ordinary text, and so are `'` and a declared mark. An ending just before a run of closing quotation marks that closes the outermost, as in `"Hamlet,"` or `“On ‘Hamlet,’”`, does end the phrase, which is then copied without the mark's own punctuation.

A `’` straight after a letter may be an apostrophe. If it closes a quote, and a later closing `’` in the field has nothing to close, a phrase that would end between the two has no clear end. So the dash under `‘Boys’ Own, The,’` or `‘Boys’ Own,’ reviewed,` is reported, and `add_marks` writes that phrase in full.

| Option | Values, with the default first |
|-|-|
| `fields` | `:whole_line`; `:separated_by("\t")`, which knows no quoting; or `:aligned`, where a tab or two spaces end a field |
| `blanks` | `:stay_blank`; `:repeat_leading`, for those before a line's first text; `:repeat_in([1, 3])`, for separated fields numbered from 1; or `:repeat_all` |
| `lines_per_page` | `none`, or a number. A form feed always starts a page too |
| `runs_on` | `false`, so that a mark in a page's first entry is reported; or `true`, if the list [runs on](#lists-that-run-on) over its page breaks |

## Printed pages
These options describe the page, for expanding and for adding marks. Any may be left out.

```stet
notation = Notation([Mark.phrase("—")], head_lines: 1, headings: ["B."], turnover_indent: 4)
page = """
  INDEX
          B.
  Board of Trade and
      Plantations, founded, 10
  —, abolished, 11
  """

for entry in ditto.whole_entries(page, notation).entries { Console.print(entry.fields[0]) }
// Board of Trade and Plantations, founded, 10
// Board of Trade and Plantations, abolished, 11
```

| Option | What it declares |
|-|-|
| `head_lines`, `foot_lines` | How many of the first and last lines that aren't blank are the head and the foot, on every page. A short page may have nothing else |
| `ruling` | Characters, such as `"-=+"`. A line of only those and whitespace is ruled |
| `headings` | Texts, such as `["B."]`. A line has to match one exactly, apart from whitespace at its ends |
| `turnover_indent` | A number of columns, at least 1. A line that's indented that far or further is a turnover, unless it begins with a mark or no entry precedes it |

Heads, feet, ruled lines and headings are passed over. Nothing in them is a mark or a blank field, and marks look past them, but they count toward page lengths and line numbers. A notation is refused if a mark alone on a line would be ruled or a heading.

A turnover continues the entry before, even past blank lines, passed-over lines and page breaks. A page's first entry is the first that starts on it.
- On whole lines, a turnover is joined on with one space. Among aligned fields, each of its fields is joined that way to the first line's field that starts nearest to it on the given page, the left one in a tie.
- Fields, word marks and columns are matched between entries' first lines. But a field mark takes the whole joined field above, and a phrase may run on into turnovers.
- Nothing is rewrapped, and no mark is added to a turnover. A mark that's found in one is left, and reported with the reason `:in_turnover`.
- A notation with turnovers is refused if it has separated fields or blanks that repeat.

## Lists that run on
With `runs_on: true`, the entry above a page's first entry is the last one before it, with all of its turnovers, whichever page they're on. Marks and blanks that repeat look past form feeds, the ends of counted pages and pages with no entries, and an unclear mark's dependents go on over them too.

```stet
notation = Notation([Mark.field("do.")], fields: :separated_by("|"), runs_on: true)
Console.print(ditto.expand("Ann|Leeds\n\u{c}Tom|do.", notation))  // Tom is in Leeds too.
```

- A mark in the first entry of the whole list is still reported, with the reason `:first_on_page`.
- Heads and feet are still found on every page, and lines and columns are counted as without the option.
- `add_marks` still writes each page's first entry in full. It refuses a list if that entry has a true blank that `expand` would fill in from the page before.

## How a mark finds its source
Fields are matched with those of the entry above, and then words within their field. If there are as many as above, they're paired by counting, and so is a run of marks that opens a field. Otherwise a mark means what it stands under, in a fixed-width font. A word or phrase mark that was spaced out to stand under one thing, and counts as another, is reported.

A phrase mark under the same mark stands for the same phrase. But if it's padded, and its next word starts exactly under a later word of the filled-in line above, it's read as if that line had been written in full. So an index may have several levels:

```
Great Western Railway               Great Western Railway
—     Northern Railway fares        Great Northern Railway fares
—                      tickets      Great Northern Railway tickets
—     Eastern Railway               Great Eastern Railway
```

Among aligned fields, an unclear mark's padding looks just like a gap: `farm    "` may be one field or two. A mark or a repeating blank below is left if its filling hangs on that, and is listed as a dependent. The rest of its line is still filled in.

There's no quoting, so a mark is also reported, with the reason `:would_change_fields`, if filling it in would change how its line splits at the separator. With `", "`, that's so for `" x` under a field `Smith,`.

## Limits
- `:aligned` also reads ragged lists, which have the same gaps on every line, and the page can't always tell one from a table. So on a line with the same gaps as the entry above, a word mark that follows spaces and counts as a field of its own is reported if it stands under any part of a later word (not the first) of another field. That covers both `Ann    "` under `Mary Smith    baker` and `Al  "` under `Ely York  Leeds`, whichever blanks repeat.
- On such a line, a gap may also be a mark's padding, as in `"   Brown` under `Tom Smith   baker`. If the line fits the columns that way too, each mark and repeating blank that the two readings differ on is reported, whether they differ on its words or on which words share its field.
- A word mark that shares its field is counted, whatever it stands under, unless the field starts exactly under a later word. So `Ann    " Jr` under `Mary Smith    baker` becomes `Ann    baker Jr`, with no report.
- `whole_entries` parts an unclear mark's own line at its gaps, unless both sides stand under one field above. So `Tom  farm    "` at the top of a page has three fields.
- If a line has a field before an unclear mark, and the next starts exactly under the text after that mark's padding, that text is taken for a field. So `do.` just under `Lynn` becomes `Lynn` below `Tom  "     Lynn`, if the line has a name under `Tom`.
- Two fields that stand under nothing, on either side of one field above, may be read as one if either has a word or phrase mark.
- Columns are known only from the entry above. So text at the far left of a column, under text at its far right, leaves a blank that may repeat.
- In a list that runs on, columns are compared just as they stand on each page. So where a page is set further left or right than the one before, a mark at its top may be matched with the wrong column.
- A wrapped line or a heading that the notation doesn't describe is an entry. So a dash below the first repeats the wrapped part, and a word mark under the second takes the word over it. Neither is reported.
- With turnovers, an undeclared indented heading, or a row with a blank first field, reads as a turnover.
- The text can't always tell an apostrophe from a closing `’`. A dash under `‘Hamlet’, the Smiths’ copy` is reported, though its title is whole. If no later `’` is left over in the field, or the apostrophe doesn't follow a letter, it closes the quote with no report. So a dash under `‘Boys’ Own, The, 6` stands for `‘Boys’ Own,`.
- A padded dash under another goes by the columns of the filled-in line. If the dash above was closed up, those aren't the columns that were printed.
- A dash is reported if its padding agrees with the dash above, but not with the punctuation, as in `—      stewed, 4` below `Apples` and `—      baked, 3`.
- A word that's hyphenated at the end of a line isn't rejoined.
- A long filling may push fields out of line with their turnovers. And an entry whose first mark was indented past its source is still indented once it's filled in, so it may then read as a turnover. So give `whole_entries` the list as it was printed, and not the expanded one.
- Each mark that would spell the separator costs a few passes over its field, so thousands of them in one field take seconds. So do thousands of dashes in one field whose phrases only padding ends.

## What's proved and what's tested
The claims are on the four calls in ditto.stet, and in proved.stet. They cover every call that returns. Some indexes and sums are only checked at run time.

Five things are only tested, whatever the table below says:
- **That a mark gets the right words.** The proofs say where a filling may come from. They don't say which words or which aligned field it takes, where a phrase ends, or that a doubtful mark is reported and a clear one filled in. Nor do they say which marks and blanks hang on an unclear mark's padding.
- **Where a word, an aligned field or a separator of several bytes ends,** and which punctuation may follow a phrase mark. Reading a line is proved to lose nothing, and to take just the declared marks for marks.
- **Which lines are ruled, headings or indented.** The proofs start from the lines that were found to be.
- **Aligned lists whose blanks repeat.** In these, it's only tested that a line keeps its own words and marks, and that just the declared blanks are filled in.
- **The fields of `whole_entries`.** Their texts are only tested, including that no word is lost or doubled. What the table says of filling in is about the text from `expand` and `expand_partly`.

| Proved | Where the proof stops |
|-|-|
| If `add_marks` accepts a list, `expand` with the same notation succeeds and restores it byte for byte. | This is checked on every call: `add_marks` reads each line back, and uses fewer marks if it wouldn't be restored. Which repeats get marks, and that a person would read them the same way, are only tested. |
| `add_marks` leaves the first entry on each page as it was, even if the list runs on. | |
| `add_marks` refuses a list that has a mark in an entry or a turnover. It accepts any other, unless an entry has a blank that's declared to repeat. | Which of those lists it refuses is only tested, and so is accepting any aligned list whose blanks repeat. So is the place that a refusal names. |
| Heads and feet are the first and last so many lines that aren't blank on each page. | |
| An indented line that doesn't begin with a mark is a turnover, unless it's passed over or no entry precedes it. If the notation describes no printed page, each line that isn't blank is an entry. | |
| Turnovers, and lines that are passed over, are never changed in either direction. No mark is filled in from a line that's passed over. | |
| Expanding keeps each line's words in order. It changes only marks, runs of spaces and the gaps between aligned fields. | The width of the padding is only tested, and so is that words stay apart and in their columns. So is the whitespace at the end of an aligned line. |
| A mark is either left, or replaced by neighboring words of the entry above, none of which is an unfilled mark. That entry is on the same page, unless the list runs on. | |
| A word mark becomes one word, and a field mark a whole field. A separated field is only filled in from the field with the same number. | That a word mark takes no word from a turnover is only tested. |
| A mark's own punctuation replaces nothing but `, ; :` or one of its phrase's endings. | That it's used at all is only tested. |
| For the marks below it, an entry includes its turnovers. Each of their fields is added once, to the end of one of the entry's. | Which field that is, and the space that joins them, are only tested. |
| If the list runs on, each line is expanded just as it would be if all the entries and turnovers were on one page. | That the report's reasons are also those of one page is only tested. |
| Each line has as many separated fields after expanding as before, whatever the separator. | This is checked on every call: a filled line is split again, and expanding would panic if leaving marks didn't mend it. Which marks are left for this, and that no separator moves, are only tested. |
| No blank is filled in unless it's declared to repeat. If the separator is one byte and not a space, any other field that's empty or has only spaces and tabs is still blank when you split the returned text. | That declared blanks do repeat is only tested. So is that an aligned blank's column stays empty, since padding or a mark's filling may land in it. |
| Each mark that's left is reported with its text and line, even in a turnover: as unclear, or under every unclear mark that it goes back to. Nothing else is reported, and `expand` fails just when a mark is left. This holds for the report of `whole_entries` too. | A mark's reason, its column and which marks it directly needs are only tested. |
| `whole_entries` gives exactly one entry for each line that starts one, in order and with that line's number. | |

The tests have examples, and generated lists that are compared with plain models of a register, an index, counted words, a grid of words and printed pages. The models judge both expanding and `add_marks`, and call none of the package's code. Tables with uneven columns, ragged lists, indexes of several levels, bibliographies, and headings with nested brackets, quotes and apostrophes are built from known answers. So are tables as a clerk would mark them, with narrow gaps or with their first line gone, in which each entry has to be right or reported. Untidy lists are checked by a separate reader for what expanding changed, untidy pages for the words of their whole entries, and others have separators that their words and padding can spell. The models of a register and of printed pages also run on, and untidy lists that run on are compared with the same lines on one page. test/large.stet tries lists of 100,000 lines or pages, lines of 100,000 words, and entries with 100,000 turnovers.
