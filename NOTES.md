# Notes

## Open questions
- **What does the export look like?** SPEC.md names no format. The program reads one cell on each
  line, as `Sheet!A1`, a tab and the contents, with formulas in Excel's A1 notation.
- **How uniform is "otherwise uniform"?** A stretch of cells is listed if the copies around it
  outnumber it by more than two to one. A needless entry costs the reviewer less than a missed one,
  so subtotals and opening balances can be listed too.

## Rules that must always hold
1. Two cells share a pattern only if copying one to the other's position would give the same
   formula, respecting fixed references.
2. Every formula belongs to exactly one block.
3. A cell inside a referenced range always lists that range's reader among its dependents.
4. A block reads another exactly when that one feeds it, and only if one of its formulas really
   refers to one of the other's cells.
5. A typed number or an odd formula in the middle of a run of copies is always listed.
6. Nothing is dropped silently. A line that can't be read stops the program, and a reference that
   can't be followed is listed.
7. Nothing is recalculated, and the export is never changed.
