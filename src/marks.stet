// Her marks, as they're saved. They don't depend on any one export.
import bytes { Bytes }
import ./fingerprint { Fingerprint }
import ./rows { Summary }

pub table Verdict | verb: Str | key: Char {
  checked         | "check"   | 'c'
  queried         | "query"   | 'x'
}

// `seen` and `summary` are of the row as it was when she marked it.
pub data Mark { seen: Fingerprint, summary: Summary, verdict: Verdict, note: Text }

// A mark takes the place of any earlier one with the same fingerprint.
pub type Change = put(Mark) | remove(Fingerprint)
pub Change is Bytes { is_saved = true }

// Where her changes are saved.
pub port Journal {
  add(change: Change) keeps within forever -> saved | failed(reason: Text)
}

fn Change.seen(self) -> read Fingerprint {
  match self {
    :put(mark) => mark.seen
    :remove(seen) => seen
  }
}

spec fn is_about(change: Change, seen: Fingerprint) -> Bool {
  (change is :put(mark) and mark.seen == seen) or change == :remove(seen)
}

// Whether she made this mark, at `from` or later, and hasn't replaced or removed it since.
spec fn lasts(changes: [Change], from: Int, mark: Mark) -> Bool {
  any at, change in changes {
    at >= from
      and change == :put(mark)
      and every later in at + 1..changes.size { not is_about(changes[later], mark.seen) }
  }
}

// Returns the marks that are left after these changes, oldest first.
pub fn replay(changes: [Change]) -> List<Mark> {
  claim every mark: Mark { result.has(mark) == lasts(changes, 0, mark) }

  var settled = Set<Fingerprint>(), marks = List<Mark>()
  for at, change in reverse changes {
    invariant every seen: Fingerprint {
      settled.has(seen) == any later in at..changes.size { is_about(changes[later], seen) }
    }

    invariant every mark: Mark { marks.has(mark) == lasts(changes, at, mark) }

    if settled.add(change.seen()) and change is :put(mark) { marks.push(mark) }
  }

  marks.reverse()
  marks
}
