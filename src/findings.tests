import ./drawn
import ./model { Model }
import ./sketch
import ./workbook

fn listed(drawing: Str) -> List<Text> {
  found = Model(sketch.book_of(drawing))
  found.oddities.map(
    each => "{each.cells.text()} {each.setting} {found.blocks[each.host].bounds.text()}"
  )
}

test "neighboring breaks of one kind are one entry" {
  expect listed("AAA AAA 555 AAA AAA") == ["A3:C3 inside A1:C5"]
  expect listed("AAA5QAAA") == ["D1 inside A1:H1", "E1 inside A1:H1"]
}

test "breaks inside a block come before those at an edge" {
  expect listed("AAA5. ..... BB5BB") == ["C3 inside A3:E3", "D1 edge A1:C1"]
}

test "each break is in exactly one entry, and no other cell is" (symbols: List<u8>) {
  rows = symbols.chunks(5).map(row => row.map(symbol => "{Char("AAAAB5t."[symbol % 8])}").join(""))
  found = Model(sketch.book_of(rows.join(" ")))
  for at, cell in found.book.cells {
    entries = found.oddities.count(each => each.cells.has(cell.place))
    expect entries == if found.breaks[at] is none { 0 } else { 1 }
  }
}

// A name or a sheet may be written in either case.
fn reasons(gaps: [Gap]) -> Set<Text> { Set.of(gaps.map(gap => gap.message().lower_ascii())) }

// model.tests checks that the rest of these workbooks' references are followed.
test "all that a drawn formula can't follow is listed for its block, and nothing else is" (
  seed: u64,
) {
  drawing = drawn.workbook(seed)
  found = Model(workbook.parse(drawing.export_text))
  for at, cell in drawing.cells {
    entries = found.unfollowed.filter(each => each.block == found.partition.group_of[at])
    expect reasons(entries.map(each => each.gap)) == reasons(drawing.gaps_of(cell))
    expect reasons(found.all_reads[at].gaps) == reasons(drawing.gaps_of(cell))
  }
}
