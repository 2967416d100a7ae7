# ditto
Replaces the parts of a list's entries that repeat the entry above with ditto marks or dashes, and fills such marks back in, so that an index, a register or a schedule can be sorted and searched.

Add it to a Stet program with `stet add PATH/TO/THIS/FOLDER lists/ditto`.

```stet
import lists/ditto { Mark, Notation }

fn main() {
  notation = Notation([Mark.word(`"`), Mark.field("do.")], fields: :aligned)
  full = """
    Robert Smith  farm labourer  Leeds
    Robert Brown                 Leeds
    """

  marked = ditto.add_marks(full, notation)
  Console.print(marked)
  // Robert Smith  farm labourer  Leeds
  // "      Brown                 do.

  Console.print(ditto.expand(marked, notation))  // This is the full list again.
}
```
demo/main.stet has a schedule, an index and a register with an unclear mark.

## Calls
A list is a text with one entry on each line.

| Call | What it does |
|-|-|
| `expand(list, notation)` | Fills in every mark. It fails with `Unclear` if any has no clear source. |
| `expand_partly(list, notation)` | Fills in what it can, and leaves the other marks as they are. It returns the `text` and the `unclear` marks. |
| `add_marks(list, notation)` | Replaces repeats with marks. It fails with `NotInFull` if the list already has something that would be read as a mark, since that couldn't be restored. |

Each unclear mark comes with its line and column, a `reason`, and its `dependents`: the later marks that can't be filled in until it is. It prints as `2:8: 'do.' has nothing above it (needed by 3:8)`.

## Declaring a notation
| Mark | What it stands for | Where it counts |
|-|-|-|
| `Mark.word("''")` | One word | Anywhere |
| `Mark.field("do.")` | A whole field | Alone in its field |
| `Mark.phrase("—", ends_at: ",")` | The leading words, up to the first that ends with a character of `ends_at`. A second mark stands for the next phrase | At the start of a field |

A mark has to be a word of its own, though one punctuation character may follow it. Anything else is ordinary text and isn't reported, such as `6"`, `—Paul`, or `——` when only `—` is declared. One text may be declared in several ways, and the widest meaning that fits wins. So to read `do. West`, declare `do.` as a word mark too.

| Option | Values, with the default first |
|-|-|
| `fields` | `:whole_line`; `:separated_by("\t")`, which knows no quoting; or `:aligned`, where a tab or two spaces end a field |
| `blanks` | `:stay_blank`; `:repeat_leading`, for those before a line's first text; `:repeat_in([1, 3])`, for separated fields numbered from 1; or `:repeat_all` |
| `lines_per_page` | `none`, or a number. A form feed always starts a page too |

## How a mark finds its source
Fields are matched with those of the entry above, and then words within their field. If there are as many as above, they're paired by counting, and so is a run of marks that opens a field. Otherwise a mark means what it stands under, in a fixed-width font. A word or phrase mark that was spaced out to stand under one thing, and counts as another, is reported.

## What's proved and what's tested
`add_marks` reads each marked line back on every call, and uses fewer marks if the line wouldn't be restored. With that check in place, these are proved for every call that returns:
- If `add_marks` accepts a list, `expand` with the same notation succeeds and restores it byte for byte (proved.stet).
- When the lines between two form feeds are marked, the first entry on each page is left as it was. Cutting the list into those lines is only tested.
- When one line is read, no blank is taken for a mark under `:stay_blank`. If no mark is found, the line expands to itself and isn't refused. Finding all the marks is only tested.

The rest is only tested, with examples, generated lists and a plain model of a register: which words a mark stands for, which repeats get marks, which declared blanks repeat, the padding, and the report of unclear marks and their dependents. Some indexes and sums are checked at run time. test/large.stet tries lists of 100,000 lines, and lines of 100,000 words.
