// A formula's pattern is what it has in common with all of its copies.
import ./address { Position }
import ./formula { Formula, Slot }
import ./reference { Relative, range_copies }

pub data Pattern { references: List<(Slot, Relative)>, ending: Text }

pub fn of(written: Formula, position: Position) -> Pattern {
  Pattern {
    references: written.references.map(each => (each.slot, each.range.relative_to(position))),
    ending: written.ending,
  }
}

// Whether copying the formula `from` from `source` to `target` gives the formula `to`.
pub spec fn formula_copies(from: Formula, source: Position, to: Formula, target: Position) -> Bool {
  from.ending == to.ending
    and from.references.size == to.references.size
    and every i in 0..from.references.size {
      from.references[i].slot == to.references[i].slot
        and range_copies(from.references[i].range, source, to.references[i].range, target)
    }
}

pub proof fn only_copies_share_a_pattern(
  from: Formula,
  source: Position,
  to: Formula,
  target: Position,
) {
  claim (of(from, source) == of(to, target)) == formula_copies(from, source, to, target)
}
