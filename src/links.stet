// Which blocks read which. Links are found when they're asked for, since a few wide ranges can make
// far more of them than there are cells.
import ./address { Place }
import ./reads { Reads }
import ./region { Region, covers }
import ./region_index
import ./workbook { Cell }

// The cells that a block is made of, and the cells that it reads.
pub data Footprint { parts: List<Region>, reads: List<Region> }

// `members` are the indexes of the block's cells.
pub spec fn is_footprint(
  found: Footprint,
  cells: [Cell],
  all_reads: [Reads],
  members: [Size],
) -> Bool {
  (every member in members { member < cells.size and member < all_reads.size })
    and (every place: Place {
      covers(found.parts, place) == any member in members { cells[member].place == place }
    })
    and every place: Place {
      covers(found.reads, place)
        == any member in members { covers(all_reads[member].regions, place) }
    }
}

pub fn footprint(cells: [Cell], all_reads: [Reads], members: [Size]) -> Footprint {
  require every member in members { member < cells.size and member < all_reads.size }
  claim is_footprint(result, cells, all_reads, members)

  var parts = List<Region>(), regions = List<Region>()
  for at, member in members {
    invariant every place: Place {
      covers(parts, place) == any done in members[..at] { cells[done].place == place }
    }

    invariant every place: Place {
      covers(regions, place) == any done in members[..at] { covers(all_reads[done].regions, place) }
    }

    parts.push(region.of_cell(cells[member].place))
    regions.extend(all_reads[member].regions)
  }

  Footprint { parts: region.merge(parts), reads: region.merge(regions) }
}

spec fn reads_from(reader: Footprint, source: Footprint) -> Bool {
  any place: Place { covers(reader.reads, place) and covers(source.parts, place) }
}

// Returns the blocks that this one reads, which includes itself if its cells read each other.
pub fn sources(blocks: [Footprint], reader: Footprint) -> List<Size> {
  claim every at in result { at < blocks.size }
  claim every at, source in blocks { result.has(at) == reads_from(reader, source) }

  wanted = region_index.of(reader.reads)
  var found = List<Size>()
  for at, source in blocks {
    if wanted.shares_a_cell(source.parts) { found.push(at) }
  }

  found
}

// Returns the blocks that this one feeds.
pub fn readers(blocks: [Footprint], source: Footprint) -> List<Size> {
  claim every at in result { at < blocks.size }
  claim every at, reader in blocks { result.has(at) == reads_from(reader, source) }

  own = region_index.of(source.parts)
  var found = List<Size>()
  for at, reader in blocks {
    if own.shares_a_cell(reader.reads) { found.push(at) }
  }

  found
}
