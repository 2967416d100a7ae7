# A map of the code
| Place | What's there |
|-|-|
| ditto.stet | The four calls and their claims. |
| src/ | All of the code that runs, with its claims beside it. |
| specs/ | The terms that the claims use. None of it is ever run. A spec often restates some code, and the two must never be merged. |
| proofs/, proved.stet | Lemmas, saved proofs and the claim about the round trip. These are never run either. |
| tests/ | Examples, filed by subject, and their helpers. limits.tests has the limits that README.md gives. |
| tests/drawn/ | Lists that are drawn or built from known answers, and the models and readers that judge them. Those share no code with src/. |
| test/ | Scripts, which try the largest lists and run README.md's examples. |

Every step uses notation.stet and marks.stet, which hold what the user declared, and columns.stet, which measures the page.

## Expanding a list
expanding.stet takes the lines in order, and keeps the entry above. First, pages.stet says whether each line is passed over, is a turnover or starts an entry. turnovers.stet joins a turnover on to its entry. A line that starts an entry goes through these steps, of which `fill` in filling.stet runs the first eight.

| Step | File | What it does |
|-|-|-|
| 1 | lines.stet | It takes the line apart into fields and words, and finds its marks. |
| 2 | blanks.stet | It turns each blank that repeats into a mark. |
| 3 | arrangement.stet, rejoining.stet | If the fields are aligned, they say whether the line is ragged, a row of a table or both, and rejoin the fields of a table that padding split. Step 2 asks arrangement.stet too. |
| 4 | field_matching.stet | It pairs each field with one above. |
| 5 | padding_holds.stet | If the fields are aligned, it finds the marks to hold back because of an unclear mark's padding above. |
| 6 | sources.stet | It finds the words above that each mark stands for, or why there are none. It asks phrases.stet about phrase marks and word_matching.stet about word marks, and then has holds.stet apply any holds. |
| 7 | filling.stet | It writes the line, and keeps its words in their columns. |
| 8 | open_gaps.stet, separator_holds.stet | For an aligned line, the first notes which gaps may be padding, for step 5 of the next. If a separated line no longer splits as it did, the second finds marks to hold back, and steps 6 and 7 are done again. |
| 9 | report.stet, gathering.stet | They trace each mark that was left to the unclear ones, and collect the whole entries. |

padding.stet has the signs of padding that steps 3, 5 and 8 share, and boundaries.stet reads brackets and quotes for phrases.stet. matches.stet and reasons.stet define what the steps hand on.

## Adding marks
marking.stet takes the lines in the same way. It refuses a line that has a mark after steps 1 and 2. Otherwise drafting.stet proposes a line with marks, and marking.stet reads that back through `fill`. If it isn't restored, a draft with fewer word marks is tried, and at last the line stays in full.
