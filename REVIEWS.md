# Reviews

## 2027-01-07, after "A retyped formula is still a copy"
One bug. The program wasn't changed.

### What was tried
- 5,000 random workbooks, each tidy and retyped, with names, tables, runs of sheets, arrays and other
  workbooks. Retyping changed no row of the report, and no cell was listed twice. The tidy ones gave
  the same report as the build from before the ticket.
- 40 reviews written by that older build. Each mark stood, even with the export's lines shuffled.
- The review's file cut at every byte, deleted, moved and restored while open, reached through
  links, and opened twice. The explorer was also killed while it saved marks.
- An export that's doubled, cut short or piped in, and the report given as an export.
- 90 runs of 250 random keys, with clicks, type-ahead and resizing down to one row. None panicked.
- 13 shapes of about 80,000 formulas. Most were reported in under 0.7 s. With 880,000 typed cells
  too it took 1.3 s, and with every formula behind a chain of 60 names, 2.3 s.

### Bug: a space beside a sheet's `!` sends the reference to the wrong sheet, with no warning
The export, with a tab after each address:

    Plan!A2	5
    S!A2	7
    S!B2	=Plan! A2*2

- **The right answer:** S!B2 reads Plan!A2, or else page 3 lists it as unfollowed. SPEC.md says that
  a referenced cell always lists its reader, and rule 6 of NOTES.md that a reference that can't be
  followed is listed.
- **What it did:** Reads shows S!A2, which the formula doesn't mention. Plan!A2 shows "Feeds 0", and
  page 3 has "Unfollowed (0)". `='Plan' !A2` also reads S!A2 with nothing on page 3. A whole column
  of `=Plan! A2/60` is one block with no breaks, so nothing draws her eye to it.

NOTES.md asks whether this spelling is a copy, but doesn't say that its links are wrong. There's no
Excel here, so I couldn't check whether it keeps such a space.

### For the owner to decide
These were all seen, and README.md or NOTES.md allows most of them. Unless it says otherwise, each
starts from the ticket's sheet, where B2 is `=A2/60`, copied down to row 31.
1. **Some pastes and deletions give "0 breaks".** A third of the column can be typed over: 7 in
   B22:B31, or in B2:B11, just leaves a shorter block, and the typed cells aren't in the report at
   all. The same goes for deleting B31, or typing `-` or `#N/A` there. Deleting row 10's cells, or
   putting `=A10/80` in B10:B19, just makes more blocks.
2. **Some retyped formulas are still odd,** against the ticket. This is the open question in
   NOTES.md. `ROUND (A10/60,2)`, `SUM(A$2 : A10)` and `#n/a` each add a block, a break and a false
   reason on page 3, such as "the name ROUND isn't in the export". And a column of
   `=Old!A2+OLD!B2` has two rows there for one missing sheet.
3. **A run between empty sheets reads nothing.** `=SUM(Start:End!A1)` is a usual way to total some
   tabs, but an empty Start or End has no line in the export. Page 3 says that Start is missing, and
   no sheet in between lists the total among its dependents.
4. **Page 2 shows the links of an entry's first cell alone.** With 7 in B10:B12 and `=B12*3` in E2,
   the entry S!B10:B12 feeds only S!C10. She could take that for all that the paste affects.
5. **A changed input shows nowhere in a review,** unless she marked its typed block. After A5 is
   changed, every row is still checked.
6. **A renamed sheet makes all of its marks gone,** and she has to review it again.
7. **`--report` with a mistyped `--review` path** prints every row as open, and exits with 0.
8. **A column under a year can't be found by its heading.** With 2027 in B1, `/2027` lists nothing.
