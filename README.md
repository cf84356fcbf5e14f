# Spreadsheet Formula Explorer
This is a full-screen terminal program for reviewing a large workbook, such as a pension model. It
collapses copied formulas into *blocks*, and lets you step between the blocks that read and feed
each other. It also lists the *breaks*, which are the typed values, odd formulas and missing
formulas among a block's copies.

It works on a text export of the workbook, which it only reads, and it recalculates nothing. It can
keep your review, and show what needs another look in a corrected export.

## A first review
Build the program, and open the example with a new review:

    stet build -o tmp/formula-explorer
    tmp/formula-explorer examples/pension.txt --review tmp/pension.review

1. **Find a break.** Press `2` to list the example's three mistakes. The first is selected, and the
   lines under the list say that someone typed a number over a formula:

       Members!F5  1 typed number  Final salary · Dlamini
       It has:       81000
       A copy gives: =C5*(1+Assumptions!$B$3)^E5

2. **See what it feeds.** Feeds, at the bottom right, lists `Members!G5  Pension`, so that member's
   pension rests on the typed number. Press `f` and Enter to step to that cell, and then Backspace
   to come back.
3. **Query it.** Press `x`, type `Why is this typed in?` and press Enter. The row is now `queried`,
   and your mark is saved. Press `q` to quit.
4. **Print the report,** to hand back to the workbook's author:

       tmp/formula-explorer examples/pension.txt --review tmp/pension.review --report

   It has a line for each block of formulas, each break and each reference that can't be followed:

       open	block	Assumptions!B4	Accrual rate	=1/60	
       open	block	Members!E2:E11	Years to go	=MAX(Assumptions!$B$5-B2,0)	
       open	block	Members!F2:F11	Final salary	=C2*(1+Assumptions!$B$3)^E2	
       open	block	Members!G2:G11	Pension	=F2*D2*Assumptions!$B$4	
       open	block	Members!H2:H10	Liability	=G2*VLOOKUP(Assumptions!$B$5,Mortality!$A$2:$B$5,2)/(1+Discount_rate)^E2	
       open	block	Members!G8	Pension	=F8*D8*Assumptions!B4	
       open	block	Summary!B1	Total pension	=SUM(Members!G2:G11)	
       open	block	Summary!B2	Total liability	=SUM(Members!H:H)	
       open	block	Summary!B3	Factor used	=INDIRECT(Assumptions!B6&"!B4")	
       queried	break	Members!F5	Final salary	81000	Why is this typed in?
       open	break	Members!G8	Pension	=F8*D8*Assumptions!B4	
       open	break	Members!H11	Liability	0	
       open	unfollowed	Summary!B3	Factor used	INDIRECT and OFFSET choose their cells when they're calculated	

To explore a workbook without keeping a review, leave out `--review`.

## Keys
| Key | What it does |
|-|-|
| `1` | The blocks |
| `2` | The breaks: typed values, odd formulas and missing formulas among copies |
| `3` | References that can't be followed, such as INDIRECT, tables, macros and other workbooks, and a SUMIF or AVERAGEIF that may read more than it shows |
| `4` | The cells of a sheet, where `[` and `]` change sheets |
| Arrows, Page Up, Page Down, Home, End | Move |
| Enter | Show the cells of a row, or the block of a cell |
| `r`, `f` | Choose among what the selection reads or feeds. Enter steps there |
| Backspace | Step back |
| `/`, `s` | Filter by heading, or by sheet. Esc clears the filters |
| `t` | List the blocks of typed numbers too |
| `c`, `x` | Mark a row as checked, or as queried, with a note. These need `--review` |
| `u` | Remove a row's mark |
| `o` | Hide or show the checked rows. It's a filter too |
| `g` | Go to a cell by its address, to see its dependents |
| `v` | View a long formula or note in full |
| `?`, `q` | List the keys, and quit |

On a screen of 120 columns or more, a sheet's name that's up to 31 columns wide is whole in every
list, and in Reads and Feeds. A name that has to be cut loses its middle, as in
`Projection…flows base!B2:B31`.

## Keeping a review
`--review FILE` keeps your marks in that file.

On pages `1` to `3`, `c` and `x` ask for a note, which may be blank. Enter saves the mark and moves
on, and Esc cancels. A mark is for that row alone, so checking a block doesn't check its breaks.
Each page counts its checked rows, whatever the filter. A typed block is counted, and listed without
`t`, unless it's open.

Open each corrected export with the same review. A mark stands while its row has the same cells and
contents, the same definitions behind its names and the same sheets in each run. A break also needs
the same "A copy gives", and a row of page `3` the same reason. Headings don't matter, and nor do
the contents of the cells that it reads. Contents are compared as text, so retyping a cell changes
its row.

| State | What it means |
|-|-|
| open | It has no mark |
| checked, queried | You marked it, just as it now is |
| changed | It shares a cell with a mark of its page that doesn't stand |
| gone | In the report, a mark that shares no cell with any row of its page |

A changed row shows the note of the latest such mark, and then those of its other queries, latest
first, as in `ok / Should be 80ths`. A note that's blank or already there is left out.

A mark that doesn't stand is kept, and stands again in an export that has its row. **Marks go by
address, so inserted rows and renamed sheets need marking again.**

`--report` prints the report, which needs no terminal and changes no file. It has a line for each
counted row, and then for each gone mark. Tabs separate the state, the page (block, break or
unfollowed), the address, the heading, the first cell's contents or the reason, and the note. Hand
back the report, since the review's own file is binary, and also keeps the notes that you replaced
or removed.

One explorer can have a review open at a time, though `--report` still works. A file that isn't a
whole review is refused and left alone. If a mark can't be saved, the last line of the screen says
so, and the row stays as it was.

## What page 2 can miss
An export can't show what its author meant, so "0 breaks" doesn't mean that a column is sound. Typed
or missing cells with two copies of one pattern directly on each side are always listed, however
many they are. These can go unlisted, down a column or along a row:
- A long paste at a column's end or start, or one that leaves just one copy on either side.
- A column that's pasted over from end to end, or whose copies all have the same mistake.
- A formula that's deleted before a column's first copy or after its last.
- A whole row that's deleted, or left with only text. That's taken to separate two tables.
- A long stretch of some other formula, which is shown on page `1` as a block of its own.
- Text at either end of a column. A number at its start, or an odd formula at either end, can pass
  for an opening balance or a total.

So check on page `1` that each block covers the rows and columns that it should.

Page `2` can also have needless entries. Tables side by side can give them, since one table's rows
make the other's blank rows look like missing formulas, and inputs between two tables with the same
formula look like a paste. So can subtotals and opening balances.

## The export
The export is UTF-8 text with a line for each cell: an address, a tab and the contents.
Formulas are in Excel's A1 notation. A line may also define a name, for the workbook or for one
sheet (`Plan!Rate`). A line that starts with a tab continues the one above.

    Basis!A1	Discount rate
    Basis!B1	4.5%
    Rate	=Basis!$B$1
    'Cash flow'!B2	=A2/(1+Rate)

The lines may come in any order, but the sheets are taken in the order of their first cells. A run
such as `Jan:Dec!A1` covers those between its ends, so keep the sheets in the order of their tabs.
Each such run is listed on page `3`, for you to check.

You can join several exports into one, but **each file has to end with a line break.** Byte order
marks at the start of any line are ignored. One elsewhere in an address or a name makes that a bad
line, and those in a cell's contents stay.

## What counts as a copy
A formula that's merely typed differently is still a copy, so `= round( A3 / 60, 2 )` joins a column
of `=ROUND(A2/60,2)`. These differences are ignored:
- Spaces, tabs and line breaks around operators and separators, and just inside brackets.
- Such spacing beside a reference's `!` or `:`, so `Plan! A1 : A5` reads what `Plan!A1:A5` does.
- Capitals in addresses, functions, names, sheets, tables, `TRUE`, `FALSE` and `1E5`.

Any other difference counts, even if the result would be equal: extra brackets, a leading `+`,
`60.0` for `60`, terms in another order or `'Plan'!` for `Plan!`. So do these:
- Spacing or capitals in quoted text, and spacing in the name of a sheet or a table's column.
- Whether there's a space between two operands, which means the cells that they share, as in
  `A1:B5 B2:C3`. How much spacing it is doesn't matter.
- A space inside an address, a word or an operator, or before a function's bracket, as in `$A $1`,
  `< =` and `SUM (A1)`.
- Capitals that change how the explorer reads a formula, as in `#n/a` and `Plan!A1:PLAN!A5`.

Each cell is shown as the export has it. "A copy gives" and the reasons on page `3` are typed as the
block's first cell is, though addresses are always in capitals.

## Time and memory
Eighty thousand ordinary formulas open in under a second, even with two thousand marks. If each one
reads dozens of ranges or a hundred sheets, it takes a few seconds and over a gigabyte of memory.

## What's proved
Everything in this section is proved, and the next section has what's only tested.

The proofs start from the sheets, cells and names that were read from the export, and the references
and calls that were found in each formula. They end at the lists that the screen is drawn from.

### Blocks and breaks
- Two formulas are copies exactly when copying one to the other's position gives the other's
  references, respecting fixed ones, and the rest of their text matches.
- Every formula is in exactly one block. The other cells of that block are its copies, on the same
  sheet, and they include every copy that shares a side with it.
- Each cell that's found to be a break, even a missing one, is in the list of breaks, under the
  block that it breaks, and no other cell is.

### What reads what
- A cell inside a range that a formula refers to has that formula among its dependents, even if the
  cell is empty. That includes a fixed range behind a name, through any number of other names. It
  also includes a run of sheets, in the export's order, if the sheets at both ends are in the
  export.
- A formula is shown as reading no other cell, unless page `3` lists it for a range that ends at a
  name or a function. A variable of LET or LAMBDA counts as a name.
- If a retyped formula is still a copy, each reference that's written in it covers the same cells as
  before.
- One block reads another, and that one feeds it, exactly when one of its formulas reads one of the
  other's cells.
- After each step, filter or move, Reads and Feeds hold just the links of the selected cell or
  block. On page `2`, they hold those of all of the entry's cells, even missing ones.
- A block is on page `3` exactly when one of its formulas, or a name that they use, has a reference
  that can't be followed, a run of sheets, or a SUMIF or AVERAGEIF whose third argument isn't known
  to have the height and width of its first.

### Lists and marks
- With no filter, the pages list every block of formulas, every typed block that isn't open, every
  break that was found and every unfollowed reference. `o` hides only checked rows.
- When a review is opened, a row shows as checked only if you checked a row with the same
  fingerprint, which is a digest of all that a mark rests on.
- When a changed row's note is put together from its queries, it leaves out no query's note that
  isn't blank.
- A mark or a removal shows only once it's saved, and changes no other row's state or note. If
  saving fails, every row stays as it was.
- Reopening a review gives just the saved marks that you didn't later replace or remove.

## What's only tested
Nothing in this section is proved.

### The export and its formulas
- **Reading the export** is tested, along with the order of its sheets, and finding the references,
  the names and the likes of INDIRECT in a formula's text, however they're spaced. Random workbooks
  are compared with a plain model, from their text to their dependents, links and unfollowed
  references. They have names, whole rows and columns, runs of sheets, quoted sheet names and
  shuffled lines (src/drawn.tests). They have to read the same with byte order marks before any of
  their lines. The list of Excel's functions in src/functions.stet hasn't been checked against
  Excel.
- **Which spacing and capitals are ignored** is tested on random workbooks, retyped even inside
  references and names' definitions. That has to change no block, break or dependent, so a retyped
  formula's names cover the same cells too. Random jumbles that share a pattern have to read the
  same cells, and spacing beside a `!` or `:` has to change neither (src/retyping.tests).
- **Finding the calls of SUMIF and AVERAGEIF,** and which of their arguments are plain references or
  names, is tested on random calls. They have arguments of many forms, and are nested and copied
  down.

### Blocks and breaks
- **Which cells are breaks,** and of which pattern, is tested on random sheets. A stray cell with
  two copies on each side has to be listed, whatever is around it, and so does any stretch of typed
  or missing cells. In random tables, a stray has to be listed under its own line's pattern, and
  strays at a line's ends have to be listed too. Each missing cell is compared with a number typed
  in its place.
- **A block has to carry on past a break,** and past nothing else, also on random sheets.
- **"A copy gives",** put in a break's place, has to have the pattern of the broken block, on random
  workbooks. A reference that would leave the sheet is shown as #REF!, as a spreadsheet would. How
  it's typed is tested by examples.

### What reads what
- **How much more a formula is shown as reading,** if it has a range that ends at a name or a
  function, is compared with the plain model.
- **The reasons on page `3`** are too, so each has to be given and be the right one. How they're
  typed, and that none is repeated, are tested by examples.
- **No row of Reads or Feeds may be repeated,** on random workbooks.

### Lists and marks
- **Each row's state and note,** and which marks are gone, are compared with a plain model over
  random runs of corrected exports. That covers finding each mark that stands, finding a changed
  row's queries and their order, and that a fingerprint changes just when it should. Names and runs
  of sheets are tested by examples. Fingerprints use SHA-256.
- **Writing and reading the review's file,** and what a failed save leaves there, are tested with
  the file cut and altered at every byte, and with a kill, a power cut or a failing disk at each
  step of a save. Whole explorers run side by side on a simulated machine (src/sessions.tests).
- **The keys and the screen** are tested by typing and reading back what's drawn (src/screen/). That
  includes which row or link a key selects or marks, what the filters other than `o` hide, and
  showing a note. Headings, counts, the report, a block's address and how typed cells are grouped
  are tested too.
- **How a sheet's name is cut** is tested in every list, with names of up to 70 columns on screens
  of 60 to 200.
- **Large workbooks** are tested by test/run.stet, which types into the built program with eight
  workbooks of eighty thousand formulas, and makes two thousand marks in one.

## What's checked at run time
Indexes and arithmetic are checked as the program runs. So is the limit in package.stet, which lets
it read the export and change just the file that `--review` names. The proofs say nothing about a
call that panics or never ends.
