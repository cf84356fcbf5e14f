# Notes

## Rules that must always hold
1. Two cells share a pattern only if copying one to the other's position would give the same
   formula, respecting fixed references. It may be typed differently, but never so as to mean
   something else.
2. Every formula belongs to exactly one block.
3. A cell inside a referenced range always lists that range's reader among its dependents,
   however the reference is spaced. Page 2 shows the readers of all of an entry's cells.
4. A block reads another exactly when that one feeds it, which is when one of its formulas refers to
   one of the other's cells.
5. With two copies of one pattern on each side, a one-off formula is always listed, and so are typed
   or missing cells, however many they are.
6. Nothing is dropped silently. A line that can't be read stops the program. Page 3 lists each
   reference that can't be followed, and each SUMIF or AVERAGEIF that may read more than is shown.
7. Nothing is recalculated, and the export is never changed.
8. A row shows as checked only if she checked it, just as it now is.
9. A mark that the screen has shown is never lost, unless she replaces or removes it, even if the
   program is killed or another export is opened.
10. A changed row never hides the note of a query that made it changed.
11. Merely retyping a formula never changes which blocks and breaks there are, or what reads what.
12. Joined exports give the same answers with or without their byte order marks.

## Other rules
These are the ones that neither SPEC.md nor README.md gives.

### The export
- A bad line, a repeated address or name, text that isn't UTF-8 or an export with no cells is
  refused, with exit code 1. A sheet is as large as Excel's, which ends at XFD1048576.
- R1C1 notation isn't read.
- A line ends at LF, CR LF or CR.
- Case doesn't matter in addresses, or when a sheet or a name is looked up.
- Spaces around a cell's contents are dropped, as are double quotes around a formula.
- Amounts, percentages and dates that are written in digits count as typed numbers, with any
  currency sign and even in double quotes. With letters, as in CHF 5, they're text.

### Patterns and blocks
- A no-break space isn't spacing, so it makes another pattern.
- A range's corners may be in either order, since copying A$5:A6 up two rows gives A4:A$5.
- A block is the copies on one sheet that touch, or have only breaks of their own run between them.
  Its address is the rectangle around it, which it needn't fill. An odd formula isn't part of the
  block that it breaks.
- Typed numbers and text make blocks too, split by column heading. A cell that a fixed reference or
  a name picks out is a block by itself.

### Headings
- Only typed text is a heading, so the filter can't find a column under 2027 or ="Year "&B1.
  Text that's a break is passed over when the headings of other cells and blocks are found.
- A block's headings are the nearest text above its columns and to the left of its rows. A single
  column takes just the first kind, and a single row just the second, if there's any.
- In a list, a cell or a break has a heading of its own column or row, and not its block's first.
- Each word of the heading filter has to be in one of a block's headings, ignoring case and accents.
  A break is listed if its own block passes or the one that it breaks does. Missing cells go by the
  headings that typed numbers would have.

### Finding breaks
Each rule holds down a column and along a row. A needless entry costs the reviewer less than a
missed one.
- **Missing.** Looking down a column, an empty cell is missing if its row has a typed number or a
  formula anywhere on the sheet. Looking along a row, it is if its column has one. Any other empty
  cell separates tables, and ends a block.
- **Outnumbered.** The cells between two copies are breaks if, over some stretch that includes them,
  the copies outnumber the other cells by more than two to one. Typed text counts too.
- **Pasted over.** The typed or missing cells of rule 5 are breaks even if they aren't outnumbered.
- **Sandwiched.** One cell between just two copies is a break, unless a cell beside it is of its own
  kind.
- **Accounted for.** A sandwiched cell isn't a break either if the line across has it as one of its
  copies, or as a break in another pattern.
- **Rivals.** Where two patterns could each be breaking the other, the one with more copies stands.
- **Frayed ends.** At the end of a run, numbers after the last copy are breaks if they're
  outnumbered. Numbers before the first, and odd formulas at either end, also need the line on one
  side to carry on unchanged there, and the line on the other not to change alike. One such break
  may follow another, until text, an empty cell or a cell that isn't a break.
- **Copies at the ends.** The copies beyond a paste that isn't outnumbered don't count at the run's
  ends.
- **Supposed numbers.** Between two copies, a missing cell is judged as a typed number would be, if
  that were typed in just this cell. So one that's sandwiched one way, and at the end of another
  pattern's run the other way, isn't listed. An example is the rows ABA, ABA, ABA and A, empty, A.
- **Stronger blame.** A cell that breaks two patterns is listed under the one that it's inside, or
  else under the one with more copies in its line. In a tie, its column wins.

### Listing breaks
- Neighboring breaks of one kind in one block are one entry, as far as they make a rectangle. Apart
  from its Reads and Feeds, its details are of its first cell.
- The breaks at the ends of runs are listed last.
- A missing formula is shown among the cells as !missing. It's in no count of formulas or cells.

### References
- Spacing beside a `!` or a `:` is ignored in a name's definition too, but not in the address that
  starts a line of the export.
- `#REF! A1` is a cell of a deleted sheet, as `#REF!A1` is, and reads nothing. `Plan!#REF! A1` and
  `#REF! Plan!A1` are two operands. Page 3 lists all three.
- For the order of the sheets, an empty cell counts as a sheet's first, and a name doesn't. A sheet
  that has only names comes last.
- A trimmed range, such as A1:.A9, counts as reading all of A1:A9. `A1:. A9` has its space beside
  the dot, so it isn't one.
- A range that ends at a name or a function, such as A1:INDEX(C:C,5), counts as reading the whole
  rectangle around its formula's references.
- In a name, a reference that gives no sheet is on the name's own sheet. If the name is the
  workbook's, it's on the sheet of the formula that uses it.
- A name's relative references aren't followed, and nor are spilled ranges. They're listed, as are
  sheets and names that aren't in the export, and a name after a run of sheets, such as
  Jan:Dec!Rate.
- A call is of Excel's own function if there's one by that English name. Any other call is of a
  name, so a macro is listed as a name that isn't in the export.
- SUMIF and AVERAGEIF count as reading just what's written. A call with a third argument is listed,
  even behind a name, unless its first and third are each a plain reference or a name for a fixed
  one, of the same height and width. A trimmed range isn't plain, and nor is a name for a name.
- A formula with LET or LAMBDA is listed. A variable that's spelled like a name counts as reading
  that name's cells.
- Page 3 lists a block once for each reason. A second spelling, as in Old!A1+OLD!B1, has a row too
  only if every cell of the block has it.

### The screen and the keys
- On the screen and in the report, a line break is ↵ and a tab is →, except in a heading, where each
  is a space. Any other control character is ?.
- The limit on a sheet's name is for addresses and the list of sheets. A formula or a reason that
  doesn't fit loses its end, even if a sheet is named there.
- An address has up to 28 columns in a list, or 53 on a screen of 120 or more. Its cells come before
  its sheet's name, so on a narrow screen there may be no room for both ends of that.
- A block that she steps to is listed whatever the filter, even once she has marked it.
- If a row leaves the list when it's marked or unmarked, or has left by the time she steps back to
  it, the next is selected, or else the last.
- While a prompt is open, Tab and Shift-Tab do nothing, and one Esc closes it. A click can select a
  row, but what she types still goes to the prompt, which marks the row that it was opened on.
- `c`, `x` and `u` act on the list's selected row even while the focus is in Reads or Feeds. On page
  4 they do nothing.
- Without `--review`, `o` also says that it's needed.

### Marks
- A row's cells are its block's own, on pages 1 and 3, and not the rectangle around them. So filling
  in a break changes the block that it broke.
- A break needs the same "A copy gives" in every cell. For missing cells it's compared in the first,
  since the rest get copies of that.
- The case of a sheet's name doesn't matter, and nor does the order of the sheets, so long as each
  run covers the same ones.
- Definitions are compared as text. A name also changes if it gains or loses its definition, or if a
  reference in it that gives no sheet would now be on another. Names and runs that are only in
  "A copy gives" don't count.
- Only a row with no standing mark can be changed. Every typed block, even one of text, is a row of
  page 1 in telling changed from gone.
- In a changed row's note, one of only spaces is blank, and one is already there if it's part of the
  text so far, in the same capitals. A query that she replaced or removed isn't a mark any more.
- Marking a row replaces its standing mark, and the new one is the latest. A mark that doesn't stand
  can't be replaced or removed.

### The review's file
- An absent file is created as the explorer opens, so that a second explorer is refused. If it can't
  be created or written, the explorer still opens, and each mark says that it wasn't saved. Such an
  explorer keeps no other out until it can write.
- An empty file isn't a whole review, and nor is one that's cut short, altered or added to.
- If the file is deleted while it's open, the next mark writes all of it again. If it's replaced by
  another review, no mark is saved until the explorer is started again.
- A failed save closes the prompt, and its message stays until the next key.
