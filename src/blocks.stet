// Groups cells into blocks. A block of formulas is a patch of copies, which may have breaks
// among them. Typed numbers and text make blocks too, so that there's something to step to.
import graph { UnionFind }
import ./address { Place }
import ./formula { Formula }
import ./breaks { Blame, Survey }
import ./headings { HeadingIndex }
import ./missing { MissingRuns, MissingCells }
import ./partition { Partition }
import ./pattern { Kind, is_copy }
import ./reads
import ./workbook { Cell, Workbook, is_offset }

pub data Grouping {
  blocks: Partition,
  blames: List<Blame?>,
  missing: List<MissingCells>,
  heading_index: HeadingIndex,
}

// Whether `next` is right below `cell`, or right after it in its row.
spec fn touches(cell: Cell, next: Cell) -> Bool {
  is_offset(cell.place, 1, 0, next.place) or is_offset(cell.place, 0, 1, next.place)
}

// With Partition's own claims, this puts every cell in exactly one block.
pub spec fn is_grouped(cells: [Cell], blocks: Partition) -> Bool {
  blocks.group_of.size == cells.size and every one in 0..cells.size, other in 0..cells.size {
    if blocks.group_of[one] == blocks.group_of[other] {
      // A block is on one sheet, and a formula shares it only with its copies.
      cells[one].place.sheet == cells[other].place.sheet
        and (cells[one].content is not :formula(_) or is_copy(cells[one], cells[other]))
    } else {
      // Copies that touch are never in different blocks.
      not (touches(cells[one], cells[other]) and is_copy(cells[one], cells[other]))
    }
  }
}

pub fn group(book: Workbook) -> Grouping {
  claim is_grouped(book.cells, result.blocks)

  kinds = pattern.kinds_of(book.cells)
  survey = breaks.survey(book, kinds)
  heading_index = HeadingIndex(book, survey.blames)
  patch_of = patches(book, kinds, survey, heading_index, constants(book, kinds))

  // These are part of the key, so no mistake in finding the patches could mix patterns or sheets.
  blocks = partition.by_key(
    List.filled_by(kinds.size, cell => (patch_of[cell], kinds[cell], book.cells[cell].place.sheet))
  )
  missing = MissingRuns(survey.missing).under_blocks(blocks.group_of)
  Grouping { blocks, blames: survey.blames, missing, heading_index }
}

spec fn are_alike(kinds: [Kind], one: Int, other: Int) -> Bool {
  kinds[one] is :formula(_) and kinds[one] == kinds[other]
}

// Returns the same number for all the cells of a patch.
fn patches(
  book: Workbook,
  kinds: [Kind],
  survey: Survey,
  heading_index: HeadingIndex,
  apart: Set<Place>,
) -> List<Size> {
  require kinds.size == book.cells.size
  claim result.size == kinds.size
  claim every cell in 0..kinds.size, next in 0..kinds.size {
    if are_alike(kinds, cell, next) and touches(book.cells[cell], book.cells[next]) {
      result[cell] == result[next]
    }
  }

  var joined = UnionFind.new()
  for (one, other) in survey.bridges { _ = joined.union(one, other) }
  for cell, kind in kinds {
    invariant every done in 0..cell, next in 0..kinds.size {
      if are_alike(kinds, done, next) and touches(book.cells[done], book.cells[next]) {
        joined.smallest_in_set(done) == joined.smallest_in_set(next)
      }
    }

    for (down, right) in [(1, 0), (0, 1)] {
      next = book.find_neighbor(cell, down, right) else continue
      if kinds[next] != kind { continue }

      // Typed cells don't join a break, a constant or a column with another heading.
      if kind is not :formula(_) {
        if (survey.blames[cell] is none) != (survey.blames[next] is none) { continue }
        if [cell, next].any(each => apart.has(book.cells[each].place)) { continue }
        if right == 1
            and (kind is :text
              or [cell, next].any(
                each => heading_index.at(book.cells[each].place).above is not none
              )) {
          continue
        }
      }

      _ = joined.union(cell, next)
    }
  }

  joined.labels(kinds.size)
}

// Returns the single cells that formulas read by a name or a fixed reference, such as a discount
// rate. Each is a block of its own, so that stepping to it doesn't bring in its neighbors' readers.
fn constants(book: Workbook, kinds: [Kind]) -> Set<Place> {
  var places = Set<Place>(), seen = Set<(Size, Kind)>()
  for at, cell in book.cells {
    :formula(written) = cell.content else continue
    if seen.has((cell.place.sheet, kinds[at])) { continue }
    seen.add((cell.place.sheet, kinds[at]))
    fixed = Formula {
      references: written.references.filter(each => each.range.is_fixed()),
      names: written.names,
    }

    for each in reads.follow(book, fixed, cell.place.sheet).regions {
      if each.cell_count() == 1 { places.add(each.corner()) }
    }
  }

  places
}
