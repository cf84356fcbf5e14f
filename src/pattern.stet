// A formula's pattern is what it has in common with all of its copies, however they're typed.
import unicode
import ./address { Position }
import ./formula { Formula, Scope }
import ./gist { Gist }
import ./reference { Relative, Shape, range_copies }
import ./workbook { Cell }

pub data Pattern { references: List<(Scope, Shape, Relative)>, gist: Gist }

spec fn is_folded(scope: Scope, written: Scope) -> Bool {
  :sheets(first, last) = written else return scope == written
  scope is :sheets(start, end) and start == unicode.folded(first) and end == unicode.folded(last)
}

// Folding allocates, so a proof can't call `of` for each cell. This says what it returns.
spec fn is_pattern_of(found: Pattern, written: Formula, position: Position) -> Bool {
  found.gist == written.gist
    and found.references.size == written.references.size
    and every i, each in written.references {
      is_folded(found.references[i].0, each.slot.scope)
        and found.references[i].1 == each.slot.shape
        and found.references[i].2 == each.range.relative_to(position)
    }
}

pub fn of(written: Formula, position: Position) -> Pattern {
  claim is_pattern_of(result, written, position)

  Pattern {
    references: written.references.map(
      each => (each.slot.scope.folded(), each.slot.shape, each.range.relative_to(position))
    ),
    gist: written.gist,
  }
}

spec fn is_same_scope(one: Scope, other: Scope) -> Bool {
  :sheets(first, last) = one else return one == other
  other is :sheets(start, end)
    and unicode.folded(first) == unicode.folded(start)
    and unicode.folded(last) == unicode.folded(end)
}

// Whether copying the formula `from` from `source` to `target` gives the formula `to`, apart from
// how it's typed.
pub spec fn formula_copies(from: Formula, source: Position, to: Formula, target: Position) -> Bool {
  from.gist == to.gist
    and from.references.size == to.references.size
    and every i in 0..from.references.size {
      is_same_scope(from.references[i].slot.scope, to.references[i].slot.scope)
        and from.references[i].slot.shape == to.references[i].slot.shape
        and range_copies(from.references[i].range, source, to.references[i].range, target)
    }
}

pub proof fn only_copies_share_a_pattern(
  from: Formula,
  source: Position,
  to: Formula,
  target: Position,
) {
  claim (of(from, source) == of(to, target)) == formula_copies(from, source, to, target)
}

// What sort of cell this is. A pattern is known by the index of the first cell that has it.
pub type Kind = formula(Size) | number | text

// Whether both cells have formulas, and copying the first to the second's position gives the
// second.
pub spec fn is_copy(from: Cell, to: Cell) -> Bool {
  from.content is :formula(one)
    and to.content is :formula(other)
    and formula_copies(one, from.place.position, other, to.place.position)
}

spec fn has_pattern(cells: [Cell], at: Int, wanted: Pattern) -> Bool {
  0 <= at < cells.size
    and cells[at].content is :formula(written)
    and is_pattern_of(wanted, written, cells[at].place.position)
}

spec fn is_kind_of(cell: Cell, kind: Kind, firsts: Map<Pattern, Size>) -> Bool {
  match cell.content {
    :formula(written) => kind is :formula(first) and any known, at in firsts {
      at == first and is_pattern_of(known, written, cell.place.position)
    }
    :number => kind is :number
    :text => kind is :text
  }
}

pub fn kinds_of(cells: [Cell]) -> List<Kind> {
  claim result.size == cells.size
  claim every one in 0..cells.size, other in 0..cells.size {
    if cells[one].content is :formula(_) {
      (result[one] == result[other]) == is_copy(cells[one], cells[other])
    }
  }

  claim every at, cell in cells { (result[at] is :formula(_)) == (cell.content is :formula(_)) }

  var kinds = List<Kind>(), firsts = Map<Pattern, Size>()
  for at, cell in cells {
    invariant kinds.size == at
      and every done in 0..at { is_kind_of(cells[done], kinds[done], firsts) }
    invariant every known, first in firsts { has_pattern(cells, first, known) }

    kinds.push(match cell.content {
      :formula(written) => :formula(firsts.get_or_insert(of(written, cell.place.position), at))
      :number => :number
      :text => :text
    })
  }

  kinds
}
