// The lists that need the reviewer's attention. Neighboring cells with the same story are one
// entry.
import ./address { Place }
import ./breaks { Blame, Setting }
import ./missing { MissingCells }
import ./partition { Partition }
import ./reads { Reason, Reads }
import ./region { Region, covers }
import ./workbook { Cell, Workbook }

// An entry on page 2, whose cells break the pattern of the block `host`. They're all in one block
// of their own, or all missing.
pub data Break { cells: Region, host: Size, setting: Setting }

// Formulas in `block` that may read more than was found.
pub data Unfollowed { block: Size, reason: Reason }

// Whether the cell at `place` breaks the pattern of the block `host`.
spec fn breaks_block(
  cells: [Cell],
  blocks: Partition,
  blames: [Blame?],
  place: Place,
  host: Size,
) -> Bool {
  any cell, maybe in blames {
    maybe is some(blame)
      and cell < cells.size
      and cells[cell].place == place
      and blocks.group_of.get(blame.host) == host
  }
}

spec fn is_missing_from(missing: [MissingCells], place: Place, host: Size) -> Bool {
  any each in missing { each.host == host and each.cells.has(place) }
}

spec fn has_entry(entries: [Break], place: Place, host: Size) -> Bool {
  any entry in entries { entry.host == host and entry.cells.has(place) }
}

// Whether the entries have each blamed or missing cell, under the block that it breaks, and no
// other cell.
pub spec fn lists_breaks(
  entries: [Break],
  cells: [Cell],
  blocks: Partition,
  blames: [Blame?],
  missing: [MissingCells],
) -> Bool {
  every place: Place, host: Size {
    has_entry(entries, place, host)
      == (breaks_block(cells, blocks, blames, place, host) or is_missing_from(missing, place, host))
  }
}

// Breaks go together if they're in one block, break one block and have one setting. Missing
// cells are in no block.
data Story { own: Size?, host: Size, setting: Setting }

spec fn has_story(stories: Map<Story, List<Region>>, place: Place, host: Size) -> Bool {
  any story, regions in stories { story.host == host and covers(regions, place) }
}

// Those inside a block come first, since those at an edge are more often meant.
pub fn list_breaks(
  book: Workbook,
  blocks: Partition,
  blames: [Blame?],
  missing: [MissingCells],
) -> List<Break> {
  claim lists_breaks(result, book.cells, blocks, blames, missing)

  var stories = Map<Story, List<Region>>()
  for cell, maybe in blames {
    invariant every place: Place, host: Size {
      has_story(stories, place, host)
        == breaks_block(book.cells, blocks, blames[..cell], place, host)
    }

    blame = maybe else continue
    story = Story {
      own: blocks.group_of[cell],
      host: blocks.group_of[blame.host],
      setting: blame.setting,
    }

    stories.get_or_insert(story, []).push(region.of_cell(book.cells[cell].place))
  }

  for at, each in missing {
    invariant every place: Place, host: Size {
      has_story(stories, place, host)
        == (breaks_block(book.cells, blocks, blames, place, host)
          or is_missing_from(missing[..at], place, host))
    }

    story = Story { own: none, host: each.host, setting: :inside }
    stories.get_or_insert(story, []).push(each.cells)
  }

  var listed = List<Break>()
  for story, regions in stories {
    invariant every place: Place, host: Size {
      has_entry(listed, place, host) == any done, parts in stories {
        not _rest.has(done) and done.host == host and covers(parts, place)
      }
    }

    listed.append(region.merge(regions)
      .map(cells => Break { cells, host: story.host, setting: story.setting }))
  }

  listed.sort_by(each => (each.setting is :edge, each.cells.corner()))
  listed
}

spec fn is_found(entry: Unfollowed, blocks: Partition, all_reads: [Reads]) -> Bool {
  any cell, reads in all_reads {
    blocks.group_of.get(cell) == entry.block and reads.reasons.has(entry.reason)
  }
}

spec fn has_reason(entries: [Unfollowed], wanted: Unfollowed) -> Bool {
  any entry in entries {
    entry.block == wanted.block and entry.reason.is_same_reason(wanted.reason)
  }
}

// Whether the entries are the reasons of each block's cells, each in some spelling, and no others.
pub spec fn lists_reasons(entries: [Unfollowed], blocks: Partition, all_reads: [Reads]) -> Bool {
  all_reads.size == blocks.group_of.size
    and (every entry in entries { is_found(entry, blocks, all_reads) })
    and every entry: Unfollowed {
      if is_found(entry, blocks, all_reads) { has_reason(entries, entry) }
    }
}

// Each reason is spelled as in the first cell that has it.
pub fn unfollowed(blocks: Partition, all_reads: [Reads]) -> List<Unfollowed> {
  require all_reads.size == blocks.group_of.size
  claim lists_reasons(result, blocks, all_reads)

  var listed = List<Unfollowed>(), seen = Set<Unfollowed>()
  spellings = all_spellings(blocks, all_reads)
  for at, entry in spellings {
    invariant every known in seen { has_reason(listed, known) }
    invariant every done in spellings[..at] { has_reason(listed, done) }

    is_new = seen.add(Unfollowed { ..entry, reason: entry.reason.folded() })
    if is_new or keeps_second_spelling(entry, blocks, all_reads) { listed.push(entry) }
  }

  listed
}

// Whether another spelling of a reason, such as the OLD of =Old!A1+OLD!B1, has a row as well. A
// mark on page 3 rests on the exact words of its reason, and saved reviews have marks on such rows,
// which would no longer stand without them. But a spelling that only some of a block's cells have
// comes of retyping a copy, and that adds no row.
fn keeps_second_spelling(entry: Unfollowed, blocks: Partition, all_reads: [Reads]) -> Bool {
  blocks.groups[entry.block].all(cell => all_reads[cell].reasons.has(entry.reason))
}

fn all_spellings(blocks: Partition, all_reads: [Reads]) -> List<Unfollowed> {
  require all_reads.size == blocks.group_of.size
  claim every entry: Unfollowed { result.has(entry) == is_found(entry, blocks, all_reads) }

  var listed = Set<Unfollowed>()
  for cell, reads in all_reads {
    invariant every entry: Unfollowed {
      listed.has(entry) == any done in 0..cell {
        blocks.group_of[done] == entry.block and all_reads[done].reasons.has(entry.reason)
      }
    }

    listed.extend(reads.reasons.map(reason => Unfollowed { block: blocks.group_of[cell], reason }))
  }

  listed.into_list()
}
