// All that's worked out about a workbook when it's opened. None of it changes afterwards.
import text_search
import ./address { Place }
import ./blocks
import ./breaks { Blame }
import ./findings { Break, Unfollowed }
import ./formula { Formula }
import ./headings { HeadingIndex, Headings }
import ./missing { MissingCells }
import ./links { Footprint }
import ./partition { Partition }
import ./reads { Reads }
import ./region { Region, covers }
import ./workbook { Cell, Workbook }

pub data Block {
  // The index of its first cell in reading order, which stands for them all.
  first: Size,
  cell_count: Size,
  bounds: Region,
  headings: List<Text>,
  // The headings as `text_search.fold` leaves them, one on each line.
  search_text: Text,
}

pub type Model {
  pub readonly book: Workbook,
  pub readonly formula_count: Size,
  heading_index: HeadingIndex,
  // These two have an entry for each cell.
  pub readonly all_reads: List<Reads>,
  pub readonly blames: List<Blame?>,
  pub readonly missing: List<MissingCells>,
  pub readonly partition: Partition,
  // These two have an entry for each block.
  pub readonly blocks: List<Block>,
  pub readonly footprints: List<Footprint>,
  pub readonly breaks: List<Break>,
  pub readonly unfollowed: List<Unfollowed>,
}
  // Every part is about this workbook, and about the same blocks of it.
  claim blocks.is_grouped(@book.cells, @partition)
  claim @all_reads.size == @book.cells.size and every at, cell in @book.cells {
    reads.is_followed(@book, cell, @all_reads[at])
      and @all_reads[at].reasons.is_empty() != reads.is_in_doubt(@book, cell)
  }
  claim @footprints.size == @partition.groups.size and every block, members in @partition.groups {
    links.is_footprint(@footprints[block], @book.cells, @all_reads, members)
  }
  claim @blocks.size == @partition.groups.size and every block, members in @partition.groups {
    members.has(@blocks[block].first) and @blocks[block].cell_count == members.size
  }
  claim findings.lists_breaks(@breaks, @book.cells, @partition, @blames, @missing)
  claim findings.lists_reasons(@unfollowed, @partition, @all_reads)

pub fn Model.new(take book: Workbook) -> Model {
  claim identical(result.book, old book)

  all_reads = reads.of_cells(book)
  grouping = blocks.group(book)
  groups = grouping.blocks.groups
  footprints = groups.map(members => links.footprint(book.cells, all_reads, members))
  summaries = List.filled_by(groups.size, block => {
    members = groups[block]
    bounds = region.bounds(footprints[block].parts)
    headings = grouping.heading_index.of_block(book, members, bounds)
    Block {
      first: members[0],
      cell_count: members.size,
      bounds,
      headings,
      search_text: searchable(headings),
    }
  })

  breaks = findings.list_breaks(book, grouping.blocks, grouping.blames, grouping.missing)
  unfollowed = findings.unfollowed(grouping.blocks, all_reads)
  formula_count = book.cells.count(cell => cell.content is :formula(_))
  Model {
    book,
    formula_count,
    heading_index: grouping.heading_index,
    all_reads,
    blames: grouping.blames,
    missing: grouping.missing,
    partition: grouping.blocks,
    blocks: summaries,
    footprints,
    breaks,
    unfollowed,
  }
}

pub fn Model.first_cell(self, block: Size) -> read Cell { @book.cells[@blocks[block].first] }

pub fn Model.has_formulas(self, block: Size) -> Bool { @first_cell(block).content is :formula(_) }

// Returns a cell's own heading, of the kind that describes this block best if it has both.
pub fn Model.heading_at(self, place: Place, block: Size) -> Text? {
  Headings { above, left } = @heading_index.at(place)
  is_by_row = @heading_index.goes_by_rows(@book, @blocks[block].first, @blocks[block].bounds)
  @book.cells[try if is_by_row { left else above } else { above else left }].source
}

pub fn Model.region_text(self, cells: Region) -> Text {
  "{@book.sheets[cells.sheet]}!{cells.text()}"
}

pub fn Model.block_at(self, place: Place) -> Size? {
  @partition.group_of[try @book.find_cell(place)]
}

// Whether the cell with this index was found to read `place`. The model's claims say when that is.
pub spec fn Model.is_read(self, reader: Int, place: Place) -> Bool {
  0 <= reader < @all_reads.size and covers(@all_reads[reader].regions, place)
}

// Whether there's a cell at `reader`, and it was found to read `place`.
pub spec fn Model.depends(self, reader: Place, place: Place) -> Bool {
  any at, cell in @book.cells { cell.place == reader and @is_read(at, place) }
}

// Whether the cell at `reader` reads any of `area`.
pub spec fn Model.is_dependent(self, reader: Place, area: Region) -> Bool {
  any place: Place { area.has(place) and @depends(reader, place) }
}

// Whether any cell of `area` reads `place`.
pub spec fn Model.is_precedent(self, place: Place, area: Region) -> Bool {
  any reader: Place { area.has(reader) and @depends(reader, place) }
}

// Returns the cells that read any of `area`, as rectangles that each lie within one block.
pub fn Model.dependents(self, area: Region) -> List<Region> {
  claim every reader: Place { covers(result, reader) == @is_dependent(reader, area) }

  var regions = List<Region>()
  by_block = reads.dependents(@all_reads, area).group_by(cell => @partition.group_of[cell])
  for _, cells in by_block {
    invariant every reader: Place {
      covers(regions, reader)
        == any block, done in by_block { not _rest.has(block) and @has_place(done, reader) }
    }

    regions.append(@regions_of(cells))
  }

  regions
}

spec fn Model.has_place(self, cells: [Size], place: Place) -> Bool {
  any cell in cells { cell < @book.cells.size and @book.cells[cell].place == place }
}

fn Model.regions_of(self, cells: [Size]) -> List<Region> {
  claim every place: Place { covers(result, place) == @has_place(cells, place) }

  region.merge(cells.map(cell => region.of_cell(@book.cells[cell].place)))
}

// Returns the cells that any of `area` reads.
pub fn Model.precedents(self, area: Region) -> List<Region> {
  claim every place: Place { covers(result, place) == @is_precedent(place, area) }

  // Page 4 asks about one cell at each move.
  if area == region.of_cell(area.corner()) {
    return region.merge(@all_reads[@book.find_cell(area.corner()) else return []].regions)
  }

  // A larger area may have millions of places, so this goes through the workbook's cells instead.
  var regions = List<Region>()
  for at, cell in @book.cells {
    if area.has(cell.place) { regions.extend(@all_reads[at].regions) }
  }

  region.merge(regions)
}

// Whether one of the formulas in the block `reader` reads one of the cells in `source`.
pub spec fn Model.is_linked(self, reader: Int, source: Int) -> Bool {
  any one in 0..@book.cells.size, other in 0..@book.cells.size {
    @partition.group_of[one] == reader
      and @partition.group_of[other] == source
      and @is_read(one, @book.cells[other].place)
  }
}

// Returns the blocks that this one reads.
pub fn Model.sources(self, block: Size) -> List<Size> {
  claim every other: Size { result.has(other) == @is_linked(block, other) }

  links.sources(@footprints, @footprints[block])
}

// Returns the blocks that this one feeds.
pub fn Model.readers(self, block: Size) -> List<Size> {
  claim every other: Size { result.has(other) == @is_linked(other, block) }

  links.readers(@footprints, @footprints[block])
}

// If a formula is missing from this place, returns the block that it's missing from.
pub fn Model.missing_from(self, place: Place) -> Size? {
  @missing.first_where(each => each.cells.has(place))?.host
}

// If this place breaks a pattern, returns what "A copy gives" shows for it.
pub fn Model.expected_formula(self, place: Place) -> Text? {
  source = match @book.find_cell(place) {
    some(cell) => @cell_to_copy(try @blames[cell]?.host)
    none => @first_cell(try @missing_from(place))
  }

  formula_of(source).pasted(source.place.position, place.position)
}

// Chooses the copy to paste over a break that was blamed on `host`, a copy in the break's own line.
// The result has to be typed as the broken block's first cell is, so it's `host` only if that's
// typed alike. The two then differ only where a range's corners land on one row or column, since
// each keeps its own order: A$5:A5 or A5:A$5. A saved mark rests on the exact text, so always
// taking the first cell would show such a break as changed.
fn Model.cell_to_copy(self, host: Size) -> read Cell {
  first = @first_cell(@partition.group_of[host])
  if formula_of(@book.cells[host]).is_typed_like(formula_of(first)) {
    @book.cells[host]
  } else {
    first
  }
}

fn formula_of(cell: Cell) -> read Formula {
  :formula(written) = cell.content else panic("only a formula has a pattern to break")
  written
}

// Returns the cell that stands for a break, which is the one at its top left, unless it's
// missing.
pub fn Model.corner_cell(self, entry: Break) -> Size? { @book.find_cell(entry.cells.corner()) }

// Returns the headings of a break's own cells, as a block's `search_text` has them.
pub fn Model.own_search_text(self, entry: Break) -> Text {
  match @corner_cell(entry) {
    some(cell) => @blocks[@partition.group_of[cell]].search_text
    none => searchable(@heading_index.of_missing(@book, entry.cells))
  }
}

fn searchable(headings: [Text]) -> Text { text_search.fold(headings.join("\n")) }
