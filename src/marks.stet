// Her marks, as they're saved. They don't depend on any one export.
import bytes { Bytes }
import ./fingerprint { Fingerprint }
import ./rows { Summary }

pub table Verdict | verb: Str | key: Char {
  checked         | "check"   | 'c'
  queried         | "query"   | 'x'
}

// `seen` and `summary` are of the row as it was when she marked it.
pub data Mark { seen: Fingerprint, summary: Summary, verdict: Verdict, note: Text }

// A mark takes the place of any earlier one with the same fingerprint.
pub type Change = put(Mark) | remove(Fingerprint)
pub Change is Bytes { is_saved = true }

// Where her changes are saved.
pub port Journal {
  add(change: Change) keeps within forever -> saved | failed(reason: Text)
}

fn Change.seen(self) -> read Fingerprint {
  match self {
    :put(mark) => mark.seen
    :remove(seen) => seen
  }
}

// Returns the marks that are left after these changes, oldest first.
pub fn replay(changes: [Change]) -> List<Mark> {
  var settled = Set<Fingerprint>(), marks = List<Mark>()
  for change in reverse changes {
    if settled.add(change.seen()) and change is :put(mark) { marks.push(mark) }
  }

  marks.reverse()
  marks
}
