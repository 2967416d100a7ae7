# ditto
Indexes, registers and printed schedules avoid repeating themselves with ditto marks and dashes, which mean "the same as above". That makes their lines useless once they're sorted or searched. This package fills such marks back in, and it can also add them to a list that's written in full.

You tell it which marks your list uses and how the list is laid out. If a mark has no clear source, the package leaves it as it is and tells you. Some lists can still mislead it, so look at the [limits](#limits) for your kind of list.

Add it to a Stet program with `stet add PATH/TO/THIS/FOLDER lists/ditto`. Each example below is a whole program, and is followed by what it prints.

## Expanding a printed list into entries to sort
Describe the list in a `Notation`, and give both to `whole_entries`. In this index, a dash stands for the words above up to the first comma. Each page has one line at its head, and an entry that's too long is wrapped on to a line that's indented by four columns.

```stet
import lists/ditto { Mark, Notation }

fn main() {
  notation = Notation([Mark.phrase("—", ends_at: ",")], head_lines: 1, turnover_indent: 4)
  page = """
    INDEX
    Board of Trade and
        Plantations, founded, 10
    —, abolished, 11
    Apples, stewed, 7
    —, baked, 3
    """

  whole = ditto.whole_entries(page, notation)
  for mark in whole.unclear { Console.print("{mark}") }
  for entry in whole.entries.sorted_by(entry => entry.fields[0]) {
    Console.print("{entry.fields[0]} (line {entry.line})")
  }
}
```
```text
Apples, baked, 3 (line 6)
Apples, stewed, 7 (line 5)
Board of Trade and Plantations, abolished, 11 (line 4)
Board of Trade and Plantations, founded, 10 (line 2)
```

Always look at `unclear`, which is empty here. It names the marks that are still in the entries.

## Adding marks
Give `add_marks` a list that's written in full. It leaves the first entry on each page as it is, and `expand` gives the whole list back.

```stet
import lists/ditto { Mark, Notation }

fn main() {
  notation = Notation([Mark.word(`"`), Mark.field("do.")], fields: :aligned)
  full = """
    Robert Smith  farm labourer  Leeds
    Robert Brown                 Leeds
    """

  marked = ditto.add_marks(full, notation)
  Console.print(marked)
  Console.print("restored: {ditto.expand(marked, notation) == full}")
}
```
```text
Robert Smith  farm labourer  Leeds
"      Brown                 do.
restored: true
```

## When a mark is unclear
Mary's occupation repeats a blank here, so `expand` would fail. `expand_partly` fills in what it can, and reports the rest.

```stet
import lists/ditto { Mark, Notation }

fn main() {
  notation = Notation([Mark.field("do.")], fields: :separated_by("|"))
  expansion = ditto.expand_partly("Ann||Leeds\nMary|do.|do.\nJohn|do.|York", notation)
  Console.print(expansion.text)
  for mark in expansion.unclear { Console.print("{mark}") }
}
```
```text
Ann||Leeds
Mary|do.|Leeds
John|do.|York
2:6: 'do.' has nothing above it (needed by 3:6)
```

Each unclear mark comes with its line and column, a `reason`, and its `dependents`, which are the later marks that can't be filled in until it is. Mend the list that you gave, and expand that again.

## The four calls
Each takes a list and its notation. A list is a text with one entry on each line, unless its notation describes a printed page. demo/main.stet has more examples.

| Call | What it does |
|-|-|
| `whole_entries` | It returns the `entries` in order, ready to sort, and the `unclear` marks. Each entry has the `line` that it starts on, and the texts of its `fields`. |
| `expand` | It returns the list's text with every mark filled in. It fails with `Unclear` if any has no clear source. |
| `expand_partly` | It fills in what it can, and leaves the other marks as they are. It returns the `text` and the `unclear` marks. |
| `add_marks` | It replaces repeats with marks. It fails with `NotInFull` if the list already has a mark, or a blank that would be filled in, since that couldn't be restored. |

## Describing your list
A notation starts with the marks that the list uses.

| Mark | What it stands for | Where it counts |
|-|-|-|
| `Mark.word("''")` | It stands for one word. | It counts anywhere. |
| `Mark.field("do.")` | It stands for a whole field. | It has to be alone in its field. |
| `Mark.phrase("—", ends_at: ",")` | It stands for the leading words, up to the first that ends with a character of `ends_at`. A second mark stands for the next phrase. | It has to be at the start of a field. |

The options come after the marks. You may leave any of them out, and they apply both to expanding and to adding marks.

| Option | What it declares |
|-|-|
| `fields` | By default a line is one field, which is `:whole_line`. With `:separated_by("\t")`, that text parts the fields. With `:aligned`, a tab or two spaces do. |
| `blanks` | By default blank fields `:stay_blank`. With `:repeat_leading`, those before a line's first text repeat the field above. With `:repeat_in([1, 3])`, the separated fields with those numbers do, counting from 1. With `:repeat_all`, all do. |
| `lines_per_page` | A page has this many lines. A form feed always starts a page too. |
| `runs_on` | If it's `true`, marks look back past page breaks. By default, a mark in a page's first entry is reported. |
| `head_lines`, `foot_lines` | On every page, this many of the first and last lines that aren't blank are the head and the foot. |
| `ruling` | A line that has only whitespace and these characters, such as `"-=+"`, is a ruled line. |
| `headings` | A line that has just one of these texts, such as `["B."]`, is a heading. |
| `turnover_indent` | A line that's indented by this many columns or more is a turnover, which continues the entry before. It has to be at least 1. |

## What's proved and what's only tested
These things are proved for every call that returns:
- If `add_marks` accepts a list, `expand` restores it byte for byte. That holds because `add_marks` reads each line back, so the rule is checked on every call.
- `add_marks` leaves the first entry on each page in full.
- Expanding changes only marks, blanks that repeat and padding. A mark is either left, or replaced by words of the entry above.
- Each mark that's left is reported, either as unclear or under the unclear marks that it depends on.
- No blank is filled in unless you declared that it repeats.
- Heads, feet, ruled lines, headings and turnovers are never changed.
- `whole_entries` gives exactly one entry for each line that starts one.

These things are only tested, whatever the list above says:
- **That a mark gets the right words.** The proofs say where a filling may come from. They don't say which words or which aligned field it takes, where a phrase ends, or that a doubtful mark is reported and a clear one filled in. Nor do they say which marks and blanks hang on an unclear mark's padding.
- **Where a word, an aligned field or a separator of several bytes ends,** and which punctuation may follow a phrase mark. Reading a line is proved to lose nothing, and to take just the declared marks for marks.
- **Which lines are ruled, headings or indented.** The proofs start from the lines that were found to be.
- **Aligned lists whose blanks repeat.** In these, it's only tested that a line keeps its own words and marks, and that just the declared blanks are filled in.
- **The fields of `whole_entries`.** Their texts are only tested, including that no word is lost or doubled. What's proved of filling in is about the text from `expand` and `expand_partly`.

The fine points say exactly [where each proof stops](#where-each-proof-stops).

## Limits
Nothing is reported in these cases, unless the case says so. Those that lose an entry come first.

### Printed pages
These lose an entry:
- **A last page with no foot** has its last entry taken for the foot, if `foot_lines` is declared. That entry is missing from `whole_entries`, and its marks are neither filled in nor reported. Add a foot to that page.
- **A form feed on a line of its own** counts as its page's first line, so with `lines_per_page`, a full page after it ends a line early. If a foot is declared, that page's last entry is taken for it. Put the form feed straight before the page's first line, or leave out `lines_per_page`.
- **A page that's set in as far as `turnover_indent`** is all joined to the entry before it. Give every page the same margin.
- **An indented heading, or a row with a blank first field,** reads as a turnover if `turnover_indent` is declared. Declare the heading, or write something in the row's first field.
- **An expanded list may not read as the printed one did.** An entry whose first mark was indented past its source is still indented once it's filled in, so it may read as a turnover. A long filling may also push fields out of line with their turnovers. Give `whole_entries` the list as it was printed.

These add an entry, or give one the wrong words:
- **A wrapped cell with a mark on each of its lines** makes up an entry, since a line that begins with a mark is never a turnover. So `do.` over `do.`, below `Agricultural` over `labourer`, adds an entry that has only `Agricultural labourer`. Remove the second mark, since the first takes the whole cell.
- **A head, a foot, a heading or a wrapped line that you didn't declare** is an entry, and the marks below it repeat it. If the list runs on, `—, rye, 3` at the top of a page becomes `412, rye, 3` after the page number `412`. Declare each of them.
- **A page that's set further left or right than the one before** has its columns compared just as they stand, if the list runs on. A mark at its top may take the wrong column, and a blank may be made up. Under `:repeat_leading`, `Tue  10:00  York` becomes `Mon  Tue  10:00  York` if it's set in by 5 after `Mon  09:00  Leeds`. Give every page the same margin.
- **A turnover under a blank cell** is joined to the nearest field, however far off that is, as in `York retired`. Move its text up into the cell.
- **A word that's hyphenated at the end of a line** isn't rejoined, so the whole entry has `Plan- tations`. Rejoin it first.

### Any list
- **A partly expanded text isn't safe to mend and expand again.** A dash that was left after a filled one no longer counts as a mark. `—, —, 4` under `Cake, (plum, 3` comes back as `Cake, —, 4`, with a report. If you close the bracket in that text, `expand` succeeds and keeps the dash. Mend the list that you gave instead.
- **A mark in a form that you didn't declare** is ordinary text, and the marks below it copy it. That's so of `Do.` if you declared `do.`, and of `do.` with an invisible direction mark after it. Declare each form, or remove the invisible characters.
- **A word mark takes one word only.** So `14 do.` under `12 High Street` is `14 High`. Write a mark for each word.
- **A word mark that's alone under several words** takes just one too, so `Tom|"` under `Ann|New York` becomes `Tom|New`. Declare it as a field mark as well.
- **A no-break space parts words,** so a word mark under `St Albans` or `10 000` that's written with one takes just `St` or `10`. Write a mark for each part, or use a field mark.
- **`add_marks` may leave a line in full if one of its fields extends the one above,** when a phrase mark is declared. It gives no marks to `Mary Ann Smith|baker|Leeds` under `Mary Ann|baker|Leeds`. Nothing is lost, and you can leave the phrase mark out of the notation if the list doesn't need it.

### Lists with separated fields
- **A row that lacks a field** is still matched by number, so `Tom|do.` under `Ann|baker|Leeds` becomes `Tom|baker`. Give every row all of its separators, as in `Tom||do.`.
- **There's no quoting,** so in a CSV file, `Tom,do.,do.` under `Ann,"Leeds, York",baker` becomes `Tom,"Leeds,York"`. Rewrite the file with a separator that no field has, such as a tab.
- **Each mark that would spell the separator** costs a few passes over its field, so thousands of them in one field take seconds. A separator that no field has avoids that too.

### Aligned tables and ragged lists
`:aligned` reads both tables and ragged lists, which have the same gaps on every line, and the page can't always tell one from the other. If you can put separators between the fields, none of these limits applies.
- **A table that's read as whole lines** has its words counted, if two lines have as many and no padding is beside the mark. `New York  house "` under `Ely       house servant  120` becomes `New York  house 120`. Declare `fields: :aligned`.
- **A word mark that shares its field** is counted, whatever it stands under, unless the field starts exactly under a later word. So `Ann    " Jr` under `Mary Smith    baker` becomes `Ann    baker Jr`. Write that word out.
- **A field that runs on past the one above,** after a mark's padding, is read as two. `"   "     Jr` under `Tom Smith` has the fields `Tom Smith` and `Jr`, and a `do.` below it loses the `Jr`. Close the marks up, as in `" " Jr`.
- **Columns are known only from the entry above.** So text at one side of a column, under text at its far side, leaves a blank that may repeat. Under `:repeat_leading`, `   2  York` below `1     Leeds` becomes `1  2  York`. Set each column's text to the same side.
- **Dot leaders** aren't a gap, so `Brown . . . . do.` is one field, and its field mark is ordinary text. Replace the dots with spaces.
- **Two fields that stand under nothing,** on either side of one field above, may be read as one if either has a word or phrase mark. Write that mark's words out.

These only happen on or below a line with a mark that's reported. Mend that mark, and expand the list again.
- **Below an unclear mark's padding, a row whose gaps happen to match** may be counted. Under `baker Al     Kings  "     Al`, the line `"     Kings  Al     Kings Featherstone` has `baker` and `Kings` as two fields.
- **The text after an unclear mark's padding** is taken for a field, if the next line has a field that starts exactly under it and the mark has a field before it. So `do.` just under `Lynn` becomes `Lynn` below `Tom  "     Lynn`, if the line has a name under `Tom`.
- **`whole_entries` parts an unclear mark's own line at its gaps,** unless both sides stand under one field above. So `Tom  farm    "` at the top of a page has three fields.
- **A line whose word mark is reported for standing under another field's later word** has no repeating blanks but those that the line above had. So if it was a row of a table, a blank below one of its other blanks stays blank.

### Indexes and bibliographies
- **A heading with no comma** is repeated with its page number, so `—, brown 14` under `Bread 12` becomes `Bread 12, brown 14`. Put a comma after the heading.
- **An abbreviation of three letters or more ends a name,** if a period ends the phrase. `———.` under `Smith, Geo. Henry. Poems.` is `Smith, Geo.`, and `Mrs.` ends a name too. Write that name out.
- **A dash below joint authors** stands for the same name as the dash above. After `Smith, John. Poems.` and `———, and Jane Doe. Plays.`, the next `———.` is `Smith, John.` alone. Write both names out.
- **Other quotation marks, such as `« »` and `' '`, enclose nothing.** A dash under `«Hamlet, Prince», 12` stands for `«Hamlet,`. Use `“ ”` instead.
- **The text can't always tell an apostrophe from a closing `’`.** It closes the quote if no later `’` is left over in the field, or if it doesn't follow a letter. So a dash under `‘Boys’ Own, The, 6` stands for `‘Boys’ Own,`. On the other hand, a dash under `‘Hamlet’, the Smiths’ copy` is reported, though its title is whole. Put such titles in `“ ”`.
- **A padded dash under another goes by the columns that `expand` writes for the line above.** If the dash above was closed up, those aren't the columns that were printed, and a dash that's padded only to where a word was printed stands for the same phrase as that one. Pad both dashes, or write the phrase out.
- **A dash is reported if its padding agrees with the dash above, but not with the punctuation.** That's so of `—      stewed, 4` below `Apples` and `—      baked, 3`. Close it up, as in `— stewed, 4`.
- **Thousands of dashes in one field take seconds,** if only padding ends their phrases. End the phrases with punctuation.

## Fine points
NOTES.md has the rules that are finer still, and src/README.md has a map of the code for its next programmer.

### What counts as a mark
A mark has to be a word of its own, though one punctuation character may follow it. Anything else is ordinary text and isn't reported, such as `6"`, `—Paul`, or `——` when only `—` is declared. One text may be declared in several ways, and the widest meaning that fits wins. So to read `do. West`, declare `do.` as a word mark too.

### How a mark finds its source
A line's fields are matched with those of the entry above, and then its words within their field. Columns are those of a fixed-width font.

Separated fields always go by number, however many a line has. A mark in a field that the line above lacks is reported. There's no quoting, so a mark is also reported, with the reason `:would_change_fields`, if filling it in would change how its line splits at the separator. With `", "`, that's so for `" x` under a field `Smith,`.

Aligned fields go by column, unless the line has the same gaps as the entry above. Then it may be ragged, and its fields are counted if they can't be in columns. Two kinds of mark are reported on such a line:
- A word mark that follows spaces, and counts as a field of its own, is reported if it stands under any part of a later word (not the first) of another field. That covers both `Ann    "` under `Mary Smith    baker` and `Al  "` under `Ely York  Leeds`, whichever blanks repeat.
- If the line also fits the columns, each mark and repeating blank that the two readings differ on is reported, whether they differ on its words or on which words share its field. A gap may be a mark's padding in that reading, as in `"   Brown` under `Tom Smith   baker`.

Among aligned fields, an unclear mark's padding looks just like a gap, so `farm    "` may be one field or two. A mark or a repeating blank below is left if its filling hangs on that, and is listed as a dependent. The rest of its line is still filled in.

If a field has as many words as the one above, they're paired by counting, and so is a run of marks that opens a field. Otherwise a mark means the word that it stands under. A word or phrase mark that was spaced out to stand under one thing, and counts as another, is reported.

### Where a phrase ends
A phrase doesn't end inside `( )`, `[ ]`, `“ ”`, `‘ ’` or `" "`, which may nest. If one opens within the phrase and never closes in its field, the mark is reported. A quotation mark opens only before a word's text, and closes only after it. One that closes nothing, as in `6"`, is ordinary text, and so are `'` and a declared mark. An ending just before a run of closing quotation marks that closes the outermost, as in `"Hamlet,"` or `“On ‘Hamlet,’”`, does end the phrase, which is then copied without the mark's own punctuation.

A `’` straight after a letter may be an apostrophe. If it closes a quote, and a later closing `’` in the field has nothing to close, a phrase that would end between the two has no clear end. So the dash under `‘Boys’ Own, The,’` or `‘Boys’ Own,’ reviewed,` is reported, and `add_marks` writes that phrase in full.

A phrase mark under the same mark stands for the same phrase. But if it's padded, and its next word starts exactly under a later word of the filled-in line above, it's read as if that line had been written in full. So an index may have several levels:

```text
Great Western Railway               Great Western Railway
—     Northern Railway fares        Great Northern Railway fares
—                      tickets      Great Northern Railway tickets
—     Eastern Railway               Great Eastern Railway
```

### Heads, feet, ruled lines and headings
These lines are passed over. Nothing in them is a mark or a blank field, and marks look past them, but they count toward page lengths and line numbers. A short page may have nothing but its head and its foot. A line has to match a heading exactly, apart from whitespace at its ends. A notation is refused if a mark alone on a line would be ruled or a heading.

### Turnovers
An indented line isn't a turnover if it begins with a mark, or if no entry precedes it. A turnover continues the entry before, even past blank lines, passed-over lines and page breaks. A page's first entry is the first that starts on it.
- On whole lines, a turnover is joined on with one space. Among aligned fields, each of its fields is joined that way to the first line's field that starts nearest to it on the given page, the left one in a tie.
- Fields, word marks and columns are matched between entries' first lines. But a field mark takes the whole joined field above, and a phrase may run on into turnovers.
- Nothing is rewrapped, and no mark is added to a turnover. A mark that's found in one is left, and reported with the reason `:in_turnover`.
- A notation with turnovers is refused if it has separated fields or blanks that repeat.

### Lists that run on
With `runs_on: true`, the entry above a page's first entry is the last one before it, with all of its turnovers, whichever page they're on. Marks and blanks that repeat look past form feeds, the ends of counted pages and pages with no entries, and an unclear mark's dependents go on over them too. So with the separator `|`, `Tom|do.` at the top of a page is in Leeds if the page before ends with `Ann|Leeds`.
- A mark in the first entry of the whole list is still reported, with the reason `:first_on_page`.
- Heads and feet are still found on every page, and lines and columns are counted as without the option.
- `add_marks` still writes each page's first entry in full. It refuses a list if that entry has a true blank that `expand` would fill in from the page before.

### The fields of a whole entry
They're filled in, joined with their turnovers, and trimmed at both ends. A blank separated field is an empty text, a blank aligned one is left out, and an unclear mark stays as it is.

### Where each proof stops
The claims are on the four calls in ditto.stet, and in proved.stet. They cover every call that returns, and some indexes and sums are only checked at run time. The five things that are [only tested](#whats-proved-and-whats-only-tested) are left out of every row.

| Proved | Where the proof stops |
|-|-|
| If `add_marks` accepts a list, `expand` with the same notation succeeds and restores it byte for byte. | This is checked on every call: `add_marks` reads each line back, and uses fewer marks if it wouldn't be restored. Which repeats get marks, and that a person would read them the same way, are only tested. |
| `add_marks` leaves the first entry on each page as it was, even if the list runs on. | |
| `add_marks` refuses a list that has a mark in an entry or a turnover. It accepts any other, unless an entry has a blank that's declared to repeat. | Which of those lists it refuses is only tested, and so is accepting any aligned list whose blanks repeat. So is the place that a refusal names. |
| Heads and feet are the first and last so many lines that aren't blank on each page. | |
| An indented line that doesn't begin with a mark is a turnover, unless it's passed over or no entry precedes it. If the notation describes no printed page, each line that isn't blank is an entry. | |
| Turnovers, and lines that are passed over, are never changed in either direction. No mark is filled in from a line that's passed over. | |
| Expanding keeps each line's words in order. It changes only marks, runs of spaces and the gaps between aligned fields. | The width of the padding is only tested, and so is that words stay apart and in their columns. So is the whitespace at the end of an aligned line. |
| A mark is either left, or replaced by neighboring words of the entry above, none of which is an unfilled mark. That entry is on the same page, unless the list runs on. | |
| A word mark becomes one word, and a field mark a whole field. A separated field is only filled in from the field with the same number. | That a word mark takes no word from a turnover is only tested. |
| A mark's own punctuation replaces nothing but `, ; :` or one of its phrase's endings. | That it's used at all is only tested. |
| For the marks below it, an entry includes its turnovers. Each of their fields is added once, to the end of one of the entry's. | Which field that is, and the space that joins them, are only tested. |
| If the list runs on, each line is expanded just as it would be if all the entries and turnovers were on one page. | That the report's reasons are also those of one page is only tested. |
| Each line has as many separated fields after expanding as before, whatever the separator. | This is checked on every call: a filled line is split again, and expanding would panic if leaving marks didn't mend it. Which marks are left for this, and that no separator moves, are only tested. |
| No blank is filled in unless it's declared to repeat. If the separator is one byte and not a space, any other field that's empty or has only spaces and tabs is still blank when you split the returned text. | That declared blanks do repeat is only tested. So is that an aligned blank's column stays empty, since padding or a mark's filling may land in it. |
| Each mark that's left is reported with its text and line, even in a turnover: as unclear, or under every unclear mark that it goes back to. Nothing else is reported, and `expand` fails just when a mark is left. This holds for the report of `whole_entries` too. | A mark's reason, its column and which marks it directly needs are only tested. |
| `whole_entries` gives exactly one entry for each line that starts one, in order and with that line's number. | |

### What the tests try
The tests have examples, and generated lists that are compared with plain models of a register, an index, counted words, a grid of words and printed pages. The models judge both expanding and `add_marks`, and call none of the package's code. Tables with uneven columns, ragged lists, indexes of several levels, bibliographies, and headings with nested brackets, quotes and apostrophes are built from known answers. So are tables as a clerk would mark them, with narrow gaps or with their first line gone, in which each entry has to be right or reported. Untidy lists are checked by a separate reader for what expanding changed, untidy pages for the words of their whole entries, and others have separators that their words and padding can spell. The models of a register and of printed pages also run on, and untidy lists that run on are compared with the same lines on one page. test/large.stet tries lists of 100,000 lines or pages, lines of 100,000 words, and entries with 100,000 turnovers. test/readme.sh runs the examples on this page.
