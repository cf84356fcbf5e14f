// The review as text, with a line for each row and tabs between its fields.
import ./model { Model }
import ./review { Review }
import ./rows { Listing, Summary }
import ./wording { visible_spacing }

pub fn text(model: Model, review: Review) -> Text {
  var report = ""
  for listing in Listing.all {
    for row in rows.all(model, listing) {
      if not review.counts(model, row) { continue }
      report.add(line(review.state(row).name, listing, row.summary(model), review.note(row)))
    }
  }

  for mark in review.gone {
    report.add(line("gone", mark.seen.listing, mark.summary, mark.note))
  }

  report
}

fn line(state: Str, listing: Listing, summary: Summary, note: Str) -> Text {
  fields: [Str; 6] = [state, listing.word, summary.address, summary.heading, summary.contents, note]
  fields.map(field => printable(field)).join("\t") + "\n"
}

// The report may go to a terminal, so it has no control characters that the screen wouldn't send.
fn printable(field: Str) -> Text {
  var shown = ""
  for char in visible_spacing(field).chars {
    shown.push_char(if char.is_unsafe_to_print() { '?' } else { char })
  }

  shown
}
