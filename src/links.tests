import ./blocks
import ./headings
import ./workbook

// A model of a small workbook. Its formulas are written from these parts, and what they read is
// worked out from the same parts, a cell at a time.
type Near = Int where 0 <= it <= 3
type SheetNumber = Int where 0 <= it <= 1
data Spot { sheet: SheetNumber, row: Near, column: Near }
data End { is_fixed: Bool, amount: Near }
data Term { sheet: SheetNumber?, top: End, left: End, bottom: End, right: End }

// Fills a rectangle with copies of a sum, or with a number if there are no terms.
data Fill { corner: Spot, height: Near, width: Near, terms: (Term?, Term?) }
data Filled { sheet: Int, row: Int, column: Int, terms: List<Term> }

fn End.line(self, own: Int) -> Int {
  if @is_fixed { 2 + 2 * @amount } else { own + @amount - 1 }
}

fn End.dollar(self) -> Str {
  if @is_fixed { "$" } else { "" }
}

fn letter(column: Int) -> Char { Char(u8(Int('A') + column - 1)) }

fn Filled.corner_text(self, row: End, column: End) -> Text {
  "{column.dollar()}{letter(column.line(@column))}{row.dollar()}{row.line(@row)}"
}

fn Filled.export_line(self) -> Text {
  sums = @terms.map(term => {
    prefix = if term.sheet is some(sheet) { "Tab_{sheet}!" } else { "" }
    "SUM({prefix}{@corner_text(term.top, term.left)}:{@corner_text(term.bottom, term.right)})"
  })

  contents = if sums.is_empty() { "5" } else { "=" + sums.join("+") }
  "Tab_{@sheet}!{letter(@column)}{@row}\t{contents}\n"
}

fn is_between(line: Int, one: Int, other: Int) -> Bool {
  min(one, other) <= line <= max(one, other)
}

fn Filled.reads_cell(self, sheet: Int, row: Int, column: Int) -> Bool {
  @terms.any(term => {
    (term.sheet.map(number => Int(number)) else @sheet) == sheet
      and is_between(row, term.top.line(@row), term.bottom.line(@row))
      and is_between(column, term.left.line(@column), term.right.line(@column))
  })
}

// Returns the cells in reading order. Each sheet has one in A1, so that it's in the export.
fn filled_cells(fills: [Fill]) -> List<Filled> {
  var cells = Map<(Int, Int, Int), List<Term>>.of_pairs([((0, 1, 1), []), ((1, 1, 1), [])])
  for fill in fills {
    for down in 0..=fill.height {
      for right in 0..=fill.width {
        place = (Int(fill.corner.sheet), 2 + fill.corner.row + down, 2 + fill.corner.column + right)
        cells[place] = [fill.terms.0, fill.terms.1].filter_map(term => term)
      }
    }
  }

  cells.keys().sorted().map(((sheet, row, column)) => Filled {
    sheet,
    row,
    column,
    terms: cells[(sheet, row, column)],
  })
}

test "dependents and links agree with a model that goes a cell at a time" (
  fills: List<Fill>,
  probe: Spot,
) {
  cells = filled_cells(fills)
  book = workbook.parse(cells.map(cell => cell.export_line()).join(""))
  all_reads = reads.of_cells(book)
  numbers = List.filled_by(cells.size, at => at)

  (row, column) = (2 + probe.row, 2 + probe.column)
  place = Place { sheet: probe.sheet, position: address.Position { row, column } }
  expect reads.dependents(all_reads, place)
    == numbers.filter(at => cells[at].reads_cell(probe.sheet, row, column))

  partition = blocks.group(book, headings.labels_of(book)).blocks
  var links = Set<(Size, Size)>()
  for reader in numbers {
    for source, cell in cells {
      if cells[reader].reads_cell(cell.sheet, cell.row, cell.column) {
        links.add((partition.group_of[reader], partition.group_of[source]))
      }
    }
  }

  footprints = partition.groups.map(members => footprint(book.cells, all_reads, members))
  block_numbers = numbers[..footprints.size]
  for block, own in footprints {
    expect sources(footprints, own) == block_numbers.filter(other => links.has((block, other)))
    expect readers(footprints, own) == block_numbers.filter(other => links.has((other, block)))
  }
}

test "a block doesn't read what's only across from its holes" {
  book = workbook.parse("S!A1\t=C1\nS!A2\t5\nS!A3\t=C3\nS!C2\t7")
  all_reads = reads.of_cells(book)
  footprints = blocks.group(book, headings.labels_of(book)).blocks.groups
    .map(members => footprint(book.cells, all_reads, members))
  expect footprints[0].parts.size == 2 and sources(footprints, footprints[0]).is_empty()
}
