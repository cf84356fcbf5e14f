# Notes

## Open questions
Is `#REF! A1` a cell of a deleted sheet, or two operands? For now it's the first, as `#REF!A1` is,
and reads nothing. `Plan!#REF! A1` and `#REF! Plan!A1` are two operands. Page 3 lists all three.

## Rules that must always hold
1. Two cells share a pattern only if copying one to the other's position would give the same
   formula, respecting fixed references. It may be typed differently, but never so as to mean
   something else.
2. Every formula belongs to exactly one block.
3. A cell inside a referenced range always lists that range's reader among its dependents,
   however the reference is spaced. Page 2 shows the readers of all of an entry's cells.
4. A block reads another exactly when that one feeds it, which is when one of its formulas refers to
   one of the other's cells.
5. A typed number or a one-off formula with two copies on each side of it is always listed. So
   are typed or missing cells with two copies of one pattern on each side, however many they are.
6. Nothing is dropped silently. A line that can't be read stops the program, and a reference that
   can't be followed is listed.
7. Where SUMIF or AVERAGEIF may read more than is shown, page 3 says so.
8. Nothing is recalculated, and the export is never changed.
9. A row shows as checked only if she checked it, just as it now is.
10. A mark that the screen has shown is never lost, unless she replaces or removes it, even if the
    program is killed or another export is opened.
11. Merely retyping a formula never changes which blocks and breaks there are, or what reads what.
12. A workbook whose copies are all typed alike gives the same answers as it did before retyped
    formulas counted as copies, except where a reference has spacing beside its `!` or `:`.
13. A changed row never hides the note of a query that made it changed.
14. Joined exports give the same answers with or without their byte order marks.

## Other rules
The export
- Its format is the one in README.md, in A1 notation only. R1C1 isn't read.
- A bad line, a repeated address or name, text that isn't UTF-8 or an export with no cells is
  refused, with exit code 1. A sheet is as large as Excel's, which ends at XFD1048576.
- A line ends at LF, CR LF or CR.
- Case doesn't matter in addresses, or when a sheet or a name is looked up.
- Spaces around a cell's contents are dropped, as are double quotes around a formula.
- Amounts, percentages and dates that are written in digits count as typed numbers, with any
  currency sign and even in double quotes. With letters, as in CHF 5, they're text.

Patterns and blocks
- A copy may have other spaces, tabs, line breaks and capitals, except where rule 1 needs them: in
  quoted text, and for spacing, in the name of a sheet or a table's column, and between two operands.
  Any other difference counts, including quotes around a sheet's name, and a no-break space.
- So do a space before a function's bracket, an error value that isn't in capitals, and one sheet in
  two spellings within a reference: `SUM (A1)`, `#n/a` and `Plan!A1:PLAN!A5`. Each is read
  differently from its usual spelling.
- Each cell is shown as the export has it, with a line break as ↵ and a tab as →.
- A range's corners may be in either order, since copying A$5:A6 up two rows gives A4:A$5.
- A block is the copies on one sheet that touch, or have only breaks of their own run between them.
  Its address is the rectangle around it, which it needn't fill. An odd formula isn't part of the
  block that it breaks.
- Typed numbers and text make blocks too, split by column heading. A cell that a fixed reference or
  a name picks out is a block by itself.
- Only typed text is a heading, so the filter can't find a column under 2027 or ="Year "&B1.
  Text that's a break is passed over when the headings of other cells and blocks are found.
- A block's headings are the nearest text above its columns and to the left of its rows. A single
  column takes just the first kind, and a single row just the second, if there's any.
- Each word of the heading filter has to be in one of those, ignoring case and accents. A break is
  listed if its own block passes or the one that it breaks does. A block that she steps to is listed
  whatever the filter.
- In a list, a cell or a break has a heading of its own column or row, and not its block's first.

Breaks
- A needless entry costs the reviewer less than a missed one, so subtotals and opening balances can
  be listed too.
- Down a column or along a row, the cells between two copies are breaks if, over some stretch that
  includes them, the copies outnumber the other cells by more than two to one. Typed text counts
  too. Where two patterns could each be breaking the other, the one with more copies stands.
- A stretch of typed cells with two copies of one pattern directly on each side is a break, however
  long it is. If it isn't outnumbered, the copies beyond it don't count at the run's ends.
- One cell between just two copies is a break, unless a cell beside it is of its own kind, or the
  line across them has it as one of its copies or as a break in another pattern.
- A cell that breaks two patterns is listed under the one that it's inside, or else under the one
  with more copies in its line. In a tie, its column wins.
- At the end of a run, outnumbered in the same way, numbers after the last copy are breaks. Numbers
  before the first, and odd formulas at either end, are breaks only if the line on one side carries
  on unchanged there and the line on the other doesn't change alike. One such break may
  follow another, until text or a cell that isn't a break. These are listed last.
- Looking down a column, an empty cell is missing if its row has a typed number or a formula
  anywhere on the sheet. Looking along a row, it is if its column has one. Any other empty cell
  separates tables, and ends a block.
- Between two copies, a missing cell is judged as a typed number would be, if that were typed in
  just this cell. It's never listed before a run's first copy or after its last, and an edge's
  breaks stop at it.
- A missing cell between just two copies one way, and at the end of another pattern's run the other
  way, isn't listed. An example is the rows ABA, ABA, ABA and A, empty, A.
- It's listed as a missing formula, and shown among the cells as !missing. The filter finds it by
  the headings that a typed number would have. It's in no count of formulas or cells.
- Neighboring breaks of one kind in one block are one entry, as far as they make a rectangle. Its
  Reads and Feeds cover all of its cells, with no row repeated. Its other details are of the first.
- "A copy gives" is typed as the first cell of the broken block is, with its addresses in capitals.

References
- Spacing directly beside a `!` or a `:` is mere retyping, in a name's definition too. `A1:. A9` has
  its space beside the dot, so it isn't a trimmed range. This is only in formulas, and not in the
  address that starts a line of the export.
- Jan:Dec!A1 covers the sheets between those two, in the order of their first cells in the export.
  An empty cell counts, and a name doesn't. A sheet that has only names comes last. The run is also
  listed as unfollowed, since nothing in the export says that this is the order of the tabs.
- A trimmed range, such as A1:.A9, counts as reading all of A1:A9.
- A range that ends at a name or a function, such as A1:INDEX(C:C,5), counts as reading the whole
  rectangle around its formula's references. It's also listed as unfollowed.
- In a name, a reference that gives no sheet is on the name's own sheet. If the name is the
  workbook's, it's on the sheet of the formula that uses it.
- A name's relative references aren't followed, and nor are spilled ranges. They're listed, as are
  sheets and names that aren't in the export, and a name after a run of sheets, such as
  Jan:Dec!Rate.
- A call is of Excel's own function if there's one by that English name. Any other call is of a
  name, so a macro is listed as a name that isn't in the export.
- SUMIF and AVERAGEIF count as reading just what's written. A call with a third argument is listed,
  even behind a name, unless its first and third are each a plain reference or a name for a fixed
  one, of the same height and width. A trimmed range isn't plain, and nor is a name for a name.
- The variables of LET and LAMBDA are taken for names, and their formula is listed. One that's
  spelled like a name counts as reading that name's cells.
- Page 3 lists a block once for each reason, spelled as in its first cell. A second spelling, as in
  Old!A1+OLD!B1, has a row too only if every cell of the block has it, which keeps rule 12.

The screen
- The limit on a sheet's name is for addresses and the list of sheets. A formula or a reason that
  doesn't fit loses its end, even if a sheet is named there, and `v` shows it in full.
- An address has up to 28 columns in a list, or 53 on a screen of 120 or more. Its cells come before
  its sheet's name, so on a narrow screen there may be no room for both ends of that.

Keys
- While a prompt is open, Tab and Shift-Tab do nothing, and one Esc closes it. A click can select a
  row, but what she types still goes to the prompt.

Marks
- A mark stands while its page has a row with the same cells and contents, the same definitions
  behind its names and the same sheets in each run. A break also needs the same "A copy gives" in
  every cell, and a row of page 3 the same reason.
- A row's cells are its block's own, on pages 1 and 3, and not the rectangle around them. So filling
  in a break changes the block that it broke.
- Contents and definitions are compared as text, so retyping a cell changes its row. The case of a
  sheet's name doesn't matter, and nor does the order of the sheets, so long as each run covers the
  same ones.
- A name changes if it gains or loses its definition, or if a reference in it that gives no sheet
  would now be on another. Names and runs that are only in "A copy gives" don't count.
- For missing cells, "A copy gives" is compared in the first, since the rest get copies of that.
- A row with no standing mark is changed if it shares a cell with a mark of its page that doesn't
  stand. Otherwise it's open. A mark that shares no cell with any row of its page is gone. Every
  typed block is a row of page 1 for this, even one of text.
- A changed row's note is that of the latest such mark, and then that of each other such query,
  latest first, with ` / ` between them. One that's blank, even if it has spaces, or is already part
  of the text so far, in the same capitals, is left out. A query that she replaced or removed isn't
  a mark any more.
- Marking a row replaces its standing mark, and the new one is the latest. A mark that doesn't stand
  can't be replaced or removed.
- `c`, `x` and `u` act on the list's selected row even while the focus is in Reads or Feeds. On page
  4 they do nothing. A prompt marks the row that it was opened on, even if she clicks another.
- If a row leaves the list when it's marked or unmarked, or has left by the time she steps back to
  it, the next is selected, or else the last. A block that she stepped to stays listed.
- Without `--review`, `o` also says that it's needed.

The review's file and the report
- An absent file is created as the explorer opens, so that a second explorer is refused. If it can't
  be created or written, the explorer still opens, and each mark says that it wasn't saved. Such an
  explorer keeps no other out until it can write.
- An empty file isn't a whole review, and nor is one that's cut short, altered or added to.
- If the file is deleted while it's open, the next mark writes all of it again. If it's replaced by
  another review, no mark is saved until the explorer is started again.
- A failed save closes the prompt, and its message stays until the next key.
- In the report, as on the screen, a tab or a line break is → or ↵, except in a heading, where it's
  a space. Any other control character is ?.
