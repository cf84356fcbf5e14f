// What her marks say about the rows of the export that's open.
import ./fingerprint { Fingerprint }
import ./marks { Change, Journal, Mark, Verdict }
import ./model { Model }
import ./row_index { RowIndex }
import ./rows { Listing, Row }

pub type State = open | changed | checked | queried

pub type Review {
  standing: Map<Row, Mark> = Map(),
  // For each row that shares a cell with marks that don't stand, the note that they give it.
  earlier_notes: Map<Row, Text> = Map(),
  // The marks that share no cell with any row of their page, oldest first.
  pub readonly gone: List<Mark> = [],
}

// `marks` has the oldest first.
pub fn Review.new(model: Model, marks: [Mark]) -> Review {
  // A row is checked only if she checked one with just the same fingerprint.
  claim every row: Row {
    if result.state(row) is :checked {
      any mark in marks {
        mark.verdict is :checked and mark.seen == fingerprint.of(model, row)
      }
    }
  }

  var review = Review {}
  if marks.is_empty() { return review }

  // A large block can have a mark from each of many exports, so its fingerprint is kept.
  var known = Map<Row, Fingerprint>(), causes = Map<Row, List<Size>>()
  index = RowIndex(model)
  for at, mark in marks {
    invariant every row, seen in known { seen == fingerprint.of(model, row) }
    invariant every row, kept in review.standing {
      marks.has(kept) and kept.seen == fingerprint.of(model, row)
    }

    Fingerprint { listing, extent, .. } = mark.seen
    sheet = model.book.find_sheet(extent.sheet) else {
      review.gone.push(mark)
      continue
    }

    candidates = index.touching(listing, sheet, extent.first_cell())
    for row in candidates {
      if not known.has(row) { known[row] = fingerprint.of(model, row) }
    }

    if candidates.first_where(row => known[row] == mark.seen) is some(row) {
      review.standing[row] = mark
    } else {
      touched = index.touching(listing, sheet, extent.areas)
      if touched.is_empty() { review.gone.push(mark) }
      for row in touched { causes.get_or_insert(row, []).push(at) }
    }
  }

  for row, own in causes { review.earlier_notes[row] = changed_note(marks, own) }
  review
}

// Returns the note of the latest of a changed row's marks, and then those of its other queries.
// `causes` are indexes into `marks`, with the oldest first.
fn changed_note(marks: [Mark], causes: [Size]) -> Text {
  // No query is hidden.
  claim every cause in causes {
    marks[cause].verdict is :checked or is_told(result, marks[cause].note)
  }

  var text = ""
  for at, cause in reverse causes {
    mark = marks[cause]
    if at == causes.size - 1 or mark.verdict is :queried { add_note(edit text, mark.note) }
  }

  text
}

spec fn is_told(text: Str, note: Str) -> Bool { note.is_blank() or text.contains(note) }

fn add_note(edit text: Text, note: Str) {
  if note.is_blank() or text.contains(note) { return }
  if not text.is_empty() { text.add(" / ") }
  text.add(note)
}

pub fn Review.state(self, row: Row) -> State {
  match @standing.get(row)?.verdict {
    some(:checked) => :checked
    some(:queried) => :queried
    none => if @earlier_notes.has(row) { :changed } else { :open }
  }
}

pub fn Review.note(self, row: Row) -> Str {
  if @standing.get(row) is some(mark) { mark.note } else { @earlier_notes.get(row) else "" }
}

// Whether a row is counted on its page, and has a line in the report.
pub fn Review.counts(self, model: Model, row: Row) -> Bool {
  not row.is_typed_block(model) or @state(row) is not :open
}

pub data NotSaved { reason: Text }

fn save(change: Change) {
  match Journal.add(change) {
    :saved => {}
    :failed(reason) => fail NotSaved { reason }
    :timed_out | :canceled | :malformed => fail NotSaved { reason: "it was interrupted" }
  }
}

pub spec fn Review.is_same_but_for(self, before: Review, row: Row) -> Bool {
  @gone == before.gone and every other: Row {
    if other != row {
      @state(other) == before.state(other) and @note(other) == before.note(other)
    }
  }
}

// Saves a mark, and returns the review that has it.
pub fn Review.with_mark(self, model: Model, row: Row, verdict: Verdict, note: Str) -> Review {
  claim if succeeds {
    any Journal.add(change) returned answer {
      answer is :saved
        and change is :put(saved)
        and saved.seen == fingerprint.of(model, row)
        and saved.verdict == verdict
        and saved.note == note
    }
  }

  claim if succeeds {
    (result.state(row) is :checked) == (verdict is :checked) and result.is_same_but_for(self, row)
  }

  mark = Mark { seen: fingerprint.of(model, row), summary: row.summary(model), verdict, note }
  save(:put(mark))
  var next = copy self
  next.standing[row] = mark
  next
}

// Saves the removal of a row's standing mark, if it has one, and returns the review without it.
pub fn Review.without_mark(self, row: Row) -> Review {
  claim if succeeds and @standing.get(row) is some(was) {
    any Journal.add(change) returned answer { answer is :saved and change == :remove(was.seen) }
  }

  claim if succeeds {
    result.state(row) is :open | :changed and result.is_same_but_for(self, row)
  }

  var next = copy self
  if next.standing.swap_remove(row) is some(mark) { save(:remove(mark.seen)) }
  next
}

pub data Tally { checked: Size, counted: Size }

pub fn Review.tally(self, model: Model, listing: Listing) -> Tally {
  counted = rows.all(model, listing).filter(row => @counts(model, row))
  Tally { checked: counted.count(row => @state(row) is :checked), counted: counted.size }
}
