# Spreadsheet Formula Explorer
A full-screen terminal program for reviewing a large workbook. It collapses copied formulas into
blocks, steps between the blocks that read and feed each other, and lists the typed numbers and odd
formulas that break a block's pattern. Nothing is recalculated, and the file is only read. Eighty
thousand formulas open in under a second.

    stet build -o tmp/formula-explorer
    tmp/formula-explorer examples/pension.txt

Press `2` to see the three mistakes in that example, each beside the formula that a copy would give.

## The export
It's UTF-8 text with a line for each cell: an address, a tab and the contents.
Formulas are in Excel's A1 notation. A line may also define a name, for the workbook or for one
sheet (`Plan!Rate`). A line that starts with a tab continues the one above.

The order of the lines matters only to a run of sheets, such as `Jan:Dec!A1`. That covers the sheets
whose first cells come between Jan's and Dec's, so keep the sheets in the order of their tabs. Each
such run is listed on page `3`, for you to check.

    Basis!A1	Discount rate
    Basis!B1	4.5%
    Rate	=Basis!$B$1
    'Cash flow'!B2	=A2/(1+Rate)

## Keys
| Key | What it does |
|-|-|
| `1` | The blocks |
| `2` | The breaks: typed values and odd formulas among copies |
| `3` | References that can't be followed, such as INDIRECT, tables and other workbooks |
| `4` | The cells of a sheet, where `[` and `]` change sheets |
| Arrows, Page Up, Page Down, Home, End | Move |
| Enter | Show the cells of a row, or the block of a cell |
| `r`, `f` | Choose among what the selection reads or feeds. Enter steps there |
| Backspace | Step back |
| `/`, `s` | Filter by heading, or by sheet. Esc clears the filters |
| `t` | List the blocks of typed numbers too |
| `g` | Go to a cell by its address, to see its dependents |
| `v` | View a long formula in full |
| `?`, `q` | List the keys, and quit |

## What's proved
These start from the references that were found in each formula. Reading the export, finding those
references, and looking up sheets and names are only tested.
- Two formulas share a pattern exactly when copying one to the other's position gives the other,
  respecting fixed references.
- Every formula is in exactly one block, and the other cells of that block are its copies.
- A cell inside a range that a formula writes out is found to have that formula among its
  dependents, even if the cell is empty. For a range behind a name, that's only tested.
- One block is found to read another, and that one to feed it, exactly when one of the other's cells
  is among those that it was found to read.

## What's only tested
Which cells are breaks, where one block ends and the next begins, headings, filters, the list of
unfollowed references, and all that carries the proved answers to the screen. Patterns, dependents
and links are also compared with plain models, from the export's text onward. test/run.stet types
into the built program with three workbooks of eighty thousand formulas. Indexes and arithmetic are
checked at run time.
