// Groups cells into blocks. A block of formulas is a patch of copies, which may have breaks as
// holes. Typed numbers and text make blocks too, so that there's something to step to.
import graph { UnionFind }
import ./address { Place }
import ./formula { Formula }
import ./breaks { Break, Survey }
import ./headings { Labels }
import ./partition { Partition }
import ./pattern { Kind, is_copy }
import ./reads
import ./workbook { Workbook }

pub data Grouping { blocks: Partition, breaks: List<Break?> }

pub fn group(book: Workbook, labels: [Labels]) -> Grouping {
  // With Partition's own claims, this puts every cell in exactly one block.
  claim result.blocks.group_of.size == book.cells.size
  claim every one in 0..book.cells.size, other in 0..book.cells.size {
    if book.cells[one].content is :formula(_)
        and result.blocks.group_of[one] == result.blocks.group_of[other] {
      is_copy(book.cells[one], book.cells[other])
    }
  }

  kinds = pattern.kinds_of(book.cells)
  survey = breaks.survey(book, kinds)
  patch_of = patches(book, kinds, survey, labels, constants(book, kinds))

  // The kind is part of the key, so no mistake in finding the patches could mix two patterns.
  blocks = partition.by_key(List.filled_by(kinds.size, cell => (patch_of[cell], kinds[cell])))
  Grouping { blocks, breaks: survey.breaks }
}

// Returns the same number for all the cells of a patch.
fn patches(
  book: Workbook,
  kinds: [Kind],
  survey: Survey,
  labels: [Labels],
  apart: Set<Place>,
) -> List<Size> {
  var joined = UnionFind.new()
  for (one, other) in survey.bridges { _ = joined.union(one, other) }
  for cell, kind in kinds {
    for (down, right) in [(1, 0), (0, 1)] {
      next = book.find_neighbor(cell, down, right) else continue
      if kinds[next] != kind { continue }

      // Typed cells don't join a break, a constant or a column with another heading.
      if kind is not :formula(_) {
        if (survey.breaks[cell] is none) != (survey.breaks[next] is none) { continue }
        if [cell, next].any(each => apart.has(book.cells[each].place)) { continue }
        if right == 1
            and (kind is :text or [cell, next].any(each => labels[each].above is not none)) {
          continue
        }
      }

      _ = joined.union(cell, next)
    }
  }

  joined.labels(kinds.size)
}

// Returns the single cells that formulas read by a name or a fixed reference, such as a discount
// rate. Each is a block of its own, so that stepping to it doesn't bring in its neighbors' readers.
fn constants(book: Workbook, kinds: [Kind]) -> Set<Place> {
  var places = Set<Place>(), seen = Set<(Size, Kind)>()
  for at, cell in book.cells {
    :formula(written) = cell.content else continue
    if seen.has((cell.place.sheet, kinds[at])) { continue }
    seen.add((cell.place.sheet, kinds[at]))
    fixed = Formula {
      references: written.references.filter(each => each.range.is_fixed()),
      names: written.names,
    }

    for each in reads.follow(book, fixed, cell.place.sheet).regions {
      if each.cell_count() == 1 { places.add(each.corner()) }
    }
  }

  places
}
