import random
import ./address { Position }
import ./drawn { Filled, Spot }
import ./pattern
import ./samples { places_in }
import ./sketch
import ./workbook

fn place_of(spot: Spot) -> Place {
  Place { sheet: spot.sheet, position: Position { row: spot.row, column: spot.column } }
}

test "what a drawn cell reads, and each of its dependents, is shown once and nothing else is" (
  seed: u64,
) {
  drawing = drawn.workbook(seed)
  found = Model(workbook.parse(drawing.export_text))
  spots = drawn.all_spots()
  var readers = Map<Spot, List<Place>>()
  for cell in drawing.cells {
    read = drawing.read_by(cell, spots)
    for spot in read { readers.get_or_insert(spot, []).push(place_of(cell.spot)) }
    shown = found.precedents(region.of_cell(place_of(cell.spot)))
    expect spots.filter(spot => shown.any(cells => cells.has(place_of(spot)))) == read
  }

  for spot in spots {
    shown = found.dependents(region.of_cell(place_of(spot)))
    expect places_in(shown) == (readers.get(spot) else [])
    for cells in shown {
      expect places_in([cells])
        .all(place => found.block_at(place) == found.block_at(cells.corner()))
    }
  }
}

test "what a copy gives, put in a break's place, has the broken block's pattern" (seed: u64) {
  drawing = drawn.workbook(seed)
  found = Model(workbook.parse(drawing.export_text))
  spots = drawn.all_spots()
  for at, cell in drawing.cells {
    entry = found.breaks.first_where(each => each.cells.has(place_of(cell.spot))) else {
      expect found.expected_formula(place_of(cell.spot)) is none
      continue
    }

    source =
      found.expected_formula(place_of(cell.spot)) else panic("a break has no formula to offer")
    mended = workbook.parse(drawing.retyped(cell, source))
    first = found.blocks[entry.host].first
    (before, after) = (pattern.kinds_of(found.book.cells), pattern.kinds_of(mended.cells))
    expect before[at] != before[first] and after[at] == after[first]

    // It also reads what the drawing's own copy would, which doesn't rest on patterns.
    regions = reads.of_cells(mended)[at].regions
    expect spots.filter(spot => regions.any(cells => cells.has(place_of(spot))))
      == drawing.read_by(Filled { ..cell, sum: drawing.cells[first].sum }, spots)
  }
}

test "among many tables, a break is offered the pattern of the block that it's listed under" (
  seed: u64,
) {
  var rng = random.new(seed)
  found = Model(sketch.book_of(sketch.of_rows(sketch.random_rows(edit rng, 14, 14))))
  for entry in found.breaks {
    (_, some(factor)) = found.first_cell(entry.host).source.cut('*') else panic("it's a formula")
    for place in places_in([entry.cells]) {
      expect found.expected_formula(place) == "=Other!{place.position.text()}*{factor}"
    }
  }
}

test "a copy that would read off the sheet gives #REF!, as it does in a spreadsheet" {
  found =
    Model(workbook.parse("S!A1\t0\nS!A2\t=A1+B2\nS!A3\t=A2+B3\nS!A4\t=A3+B4\nS!B1\t1\nS!B2\t1"))
  expect found.expected_formula(found.book.cells[0].place) == "=#REF!+B1"
}

test "a number typed in a row is offered that row's formula, though the rows around it are alike" {
  found = Model(sketch.book_of("AAAAAAA BBB5BBB AAAAAAA"))
  expect found.expected_formula(found.book.cells[10].place) == "=Other!D2*66"
  expect found.blocks.map(block => block.bounds.text()) == ["A1:G1", "A2:G2", "D2", "A3:G3"]
}

test "among many tables, a heading is the nearest text that isn't a break" (seed: u64) {
  var rng = random.new(seed)
  drawing = sketch.of_rows(sketch.random_rows(edit rng, 12, 12))

  // Each text is different, so that a wrong one shows.
  named = sketch.redrawn(drawing, (cell, symbol) => if symbol == 't' {
    Char.of(u32(0x4e00 + cell)) else symbol
  } else {
    symbol
  })

  found = Model(sketch.book_of(named))
  cells = found.book.cells
  headings = List
    .filled_by(cells.size, at => Size(at))
    .filter(at => cells[at].content is :text and found.blames[at] is none)
    .map(at => (cells[at].place.position, cells[at].source))

  for at, cell in cells {
    Position { row, column } = cell.place.position
    above = headings.last_where(((text, _)) => text.column == column and text.row < row)?.1
    left = headings.last_where(((text, _)) => text.row == row and text.column < column)?.1
    block = found.partition.group_of[at]
    expect [above else left, left else above].has(found.heading_at(cell.place, block))
    if cell.content is not :text {
      expect found.blocks[block].headings.all(heading => headings.any(text => text.1 == heading))
    }
  }
}
