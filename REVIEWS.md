# Reviews

## 2027-01-07, after "A retyped formula is still a copy"
One bug. The program wasn't changed.

### What was tried
- 5,000 random workbooks, each tidy and retyped, with names, tables, runs of sheets, arrays and other
  workbooks. Retyping changed no row of the report, and no cell was listed twice. The tidy ones gave
  the same report as the build from before the ticket.
- 40 reviews written by that older build. Each mark stood, even with the export's lines shuffled.
- The review's file cut at every byte, deleted, moved and restored while open, reached through
  links, and opened twice. The explorer was also killed while it saved marks.
- An export that's doubled, cut short or piped in, and the report given as an export.
- 90 runs of 250 random keys, with clicks, type-ahead and resizing down to one row. None panicked.
- 13 shapes of about 80,000 formulas. Most were reported in under 0.7 s. With 880,000 typed cells
  too it took 1.3 s, and with every formula behind a chain of 60 names, 2.3 s.

### Bug: a space beside a sheet's `!` sends the reference to the wrong sheet, with no warning
The export, with a tab after each address:

    Plan!A2	5
    S!A2	7
    S!B2	=Plan! A2*2

- **The right answer:** S!B2 reads Plan!A2, or else page 3 lists it as unfollowed. SPEC.md says that
  a referenced cell always lists its reader, and rule 6 of NOTES.md that a reference that can't be
  followed is listed.
- **What it did:** Reads shows S!A2, which the formula doesn't mention. Plan!A2 shows "Feeds 0", and
  page 3 has "Unfollowed (0)". `='Plan' !A2` also reads S!A2 with nothing on page 3. A whole column
  of `=Plan! A2/60` is one block with no breaks, so nothing draws her eye to it.

NOTES.md asks whether this spelling is a copy, but doesn't say that its links are wrong. There's no
Excel here, so I couldn't check whether it keeps such a space.

### For the owner to decide
These were all seen, and README.md or NOTES.md allows most of them. Unless it says otherwise, each
starts from the ticket's sheet, where B2 is `=A2/60`, copied down to row 31.
1. **Some pastes and deletions give "0 breaks".** A third of the column can be typed over: 7 in
   B22:B31, or in B2:B11, just leaves a shorter block, and the typed cells aren't in the report at
   all. The same goes for deleting B31, or typing `-` or `#N/A` there. Deleting row 10's cells, or
   putting `=A10/80` in B10:B19, just makes more blocks.
2. **Some retyped formulas are still odd,** against the ticket. This is the open question in
   NOTES.md. `ROUND (A10/60,2)`, `SUM(A$2 : A10)` and `#n/a` each add a block, a break and a false
   reason on page 3, such as "the name ROUND isn't in the export". And a column of
   `=Old!A2+OLD!B2` has two rows there for one missing sheet.
3. **A run between empty sheets reads nothing.** `=SUM(Start:End!A1)` is a usual way to total some
   tabs, but an empty Start or End has no line in the export. Page 3 says that Start is missing, and
   no sheet in between lists the total among its dependents.
4. **Page 2 shows the links of an entry's first cell alone.** With 7 in B10:B12 and `=B12*3` in E2,
   the entry S!B10:B12 feeds only S!C10. She could take that for all that the paste affects.
5. **A changed input shows nowhere in a review,** unless she marked its typed block. After A5 is
   changed, every row is still checked.
6. **A renamed sheet makes all of its marks gone,** and she has to review it again.
7. **`--report` with a mistyped `--review` path** prints every row as open, and exits with 0.
8. **A column under a year can't be found by its heading.** With 2027 in B1, `/2027` lists nothing.

## 2027-01-07, a second look
One new bug. The program wasn't changed, so the one above is still there.

### What was tried
- 10,000 random sheets, each also turned on its side and moved to the corner at XFD1048576, with the
  lines shuffled. The same cells were breaks each time. None was listed twice, and no typed or
  missing cell with two copies on each side was left out.
- A save that runs out of room midway (by a limit on file size), and a review in a folder that
  doesn't exist yet. Each said "Not saved", kept the earlier marks, and saved once it could.
- On a real terminal: pasted and long notes, editing a note, Ctrl-Z and Ctrl-C in a prompt, closing
  the terminal, control characters in a cell, and `v` on a formula longer than the screen.
- Names that resemble addresses, such as `Q1_2027`, `x0` and `XFE1`, and exports joined end to end.
- Marks carried to an export where blocks merge, a paste grows or a column is inserted.
- 11 more shapes of about 80,000 formulas, such as 2,000 sheets, 80,000 names and 16,384 columns.
  Nine were reported in under a second. With 33 references in each formula it took 1.9 s and 1.4 GB,
  and with 200 names behind each, 8 s and 2 GB.

A read-only review file is still untried, since this review ran as root.

### Bug: joining exports that have byte order marks loses a cell from its sheet, with no warning
Excel's and PowerShell's UTF-8 files often start with such a mark, which can't be seen. Each of these
two opens by itself. Say that she exports a sheet at a time, and joins the files:

    printf '\357\273\277Plan!A1\t=Basis!A1*2\n' > plan.txt
    printf '\357\273\277Basis!A1\t5\nBasis!A2\t60\n' > basis.txt
    cat plan.txt basis.txt > model.txt

- **The right answer:** Basis!A1 holds 5 and feeds Plan!A1, as it does without the second mark. Or
  else line 2 is refused, since rule 6 of NOTES.md says that nothing is dropped silently.
- **What it did:** the block Plan!A1 shows "Reads 0", page 3 has "Unfollowed (0)", and `g` says that
  Basis!A1 is empty. The 5 is on a second sheet that's also shown as Basis, where it has "Feeds 0".
  If a file's first cell is a heading, its column has none, and `/` doesn't find it.

### For the owner to decide
These were all seen, and README.md or NOTES.md allows them. They start from the ticket's sheet too.
1. **An unanswered query can vanish from the report.** B20 is `=A20/80`. On page 1 she queries
   S!B2:B31 with "Should be 80ths", and then checks S!B20 with "ok". The author makes B20 `=A20/60`.
   The report has `changed | block | S!B2:B31 | Pension | =A2/60 | ok`, and her query is on no line,
   not even as gone.
2. **"Gone" can mean that it got worse.** She queries a 7 in B20, and the next export has 7 in all of
   B20:B31. Her query is gone and there are no breaks, just as if it had been mended.
3. **A note can land on another column.** She queries Cost with "Why 2?", and a column is inserted
   before B. Pension now shows as changed with that note, and Cost is open.
4. **`u` removes a mark and its note at one key,** with no question and no way to get them back.
5. **A cell can show "Feeds 0" though it's read.** C10 does with `=SUM(OFFSET(C2,0,0,30))`,
   `=SUMIF(A2:A31,">0",C2)` or a name for `=S!$C10` in E10. Page 3 lists E10, but nothing on C10 hints
   at it.
6. **Text in a column's first row takes over its heading.** With `n/a` in B2 and 7 in B10, the block
   and the break are headed "n/a", and `/pension` on page 2 shows "0 breaks".
7. **Long sheet names look alike in every list,** even at 200 columns. "Projection of cash flows base"
   and "Projection of cash flows high" are both `Projection of cash f…!B2:B31`, in Reads too.
8. **An array formula is a block for each of its cells.** `{=A2:A31/60}` in B2:B31 makes 30 blocks.
