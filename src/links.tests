import ./blocks
import ./drawn
import ./model { Model }
import ./workbook

test "links agree with a model that goes a cell at a time" (seed: u64) {
  drawing = drawn.workbook(seed)
  found = Model(workbook.parse(drawing.export_text))
  spots = drawing.cells.map(cell => cell.spot)
  block_at =
    Map.of_pairs(List.filled_by(spots.size, at => (spots[at], found.partition.group_of[at])))
  var links = Set<(Size, Size)>()
  for reader in drawing.cells {
    for source in drawing.read_by(reader, spots) {
      links.add((block_at[reader.spot], block_at[source]))
    }
  }

  numbers = List.filled_by(found.blocks.size, at => at)
  for block in numbers {
    expect found.sources(block) == numbers.filter(other => links.has((block, other)))
    expect found.readers(block) == numbers.filter(other => links.has((other, block)))
  }
}

test "a block doesn't read what's only across from the cells that it leaves out" {
  book = workbook.parse("S!A1\t=C1\nS!A2\t5\nS!A3\t=C3\nS!C2\t7")
  all_reads = reads.of_cells(book)
  footprints =
    blocks.group(book).blocks.groups.map(members => footprint(book.cells, all_reads, members))
  expect footprints[0].parts.size == 2 and sources(footprints, footprints[0]).is_empty()
}
