// The lists that need the reviewer's attention. Neighboring cells with the same story are one
// entry.
import ./breaks { Break, Setting }
import ./partition { Partition }
import ./reads { Gap, Reads }
import ./region { Region }
import ./workbook { Workbook }

// Cells that break the pattern of the block `host`. They're all in one block of their own.
pub data Oddity { cells: Region, host: Size, setting: Setting }

// Formulas in `block` that may read more than was found.
pub data Unfollowed { block: Size, gap: Gap }

// Those inside a block come first, since those at an edge are more often meant.
pub fn oddities(book: Workbook, blocks: Partition, breaks: [Break?]) -> List<Oddity> {
  var stories = Map<(Size, Size, Setting), List<Region>>()
  for cell, maybe in breaks {
    found = maybe else continue
    story = (blocks.group_of[cell], blocks.group_of[found.host], found.setting)
    stories.get_or_insert(story, []).push(region.of_cell(book.cells[cell].place))
  }

  var listed = List<Oddity>()
  for (_, host, setting), regions in stories {
    for cells in region.merge(regions) { listed.push(Oddity { cells, host, setting }) }
  }

  listed.sort_by(each => (each.setting is :edge, each.cells.corner()))
  listed
}

// Copies have the same gaps, so a block's first cell speaks for it.
pub fn unfollowed(blocks: Partition, all_reads: [Reads]) -> List<Unfollowed> {
  var listed = List<Unfollowed>()
  for block, cells in blocks.groups {
    for gap in all_reads[cells[0]].gaps { listed.push(Unfollowed { block, gap }) }
  }

  listed
}
