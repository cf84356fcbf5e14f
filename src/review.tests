import random
import ./address { Place, Position }
import ./marks { Verdict }
import ./rows { Listing }
import ./samples { filled, mark_of, members, model_of, row_at }
import ./sketch

// The state and the note of the first row at this address.
fn Review.at(self, model: Model, listing: Listing, address: Str) -> (State, Text) {
  row = row_at(model, listing, address)
  (@state(row), Text(@note(row)))
}

test "a break is changed if one of its cells is, or what a copy gives" {
  pasted = filled('B', 10, 12, "7")
  first = model_of(members(pasted))
  marks = [mark_of(first, :breaks, "S!B10:B12", :checked, "agreed")]
  expect Review(first, marks).at(first, :breaks, "S!B10:B12") == (:checked, "agreed")

  next = model_of(members(each(pasted + [("S!B12", "8")], filled('B', 2, 31, "=A#/80") + pasted)))
  expect Review(next, marks).at(next, :breaks, "S!B10:B12") == (:changed, "agreed")
  expect Review(next, marks).at(next, :blocks, "S!B2:B31") == (:open, "")
}

test "a typed block counts once it's marked, and a name's cell doesn't change its readers" {
  usual = filled('C', 2, 31, "=B#*Rate")
    + [("Rate", "=Base"), ("Base", "=S!$E$1"), ("S!E1", "3"), ("S!E2", "4")]
  first = model_of(members(usual))
  expect not Review(first, []).counts(first, row_at(first, :blocks, "S!E1"))
  marks = ["S!C2:C31", "S!E1"].map(address => mark_of(first, :blocks, address, :checked, ""))

  retyped = model_of(members(usual + [("S!E1", "5")]))
  review = Review(retyped, marks)
  expect review.at(retyped, :blocks, "S!C2:C31").0 is :checked
  expect review.at(retyped, :blocks, "S!E1").0 is :changed
  expect review.counts(retyped, row_at(retyped, :blocks, "S!E1"))

  renamed = model_of(members(usual + [("Base", "=S!$E$2")]))
  expect Review(renamed, marks).at(renamed, :blocks, "S!C2:C31").0 is :changed
}

test "a block that's pasted over is changed, and not gone" {
  marks = [mark_of(model_of(members()), :blocks, "S!C2:C31", :checked, "ok")]
  next = model_of(members(filled('C', 2, 31, each("7", "n/a")) + [("S!C1", "")]))
  review = Review(next, marks)
  expect review.gone.is_empty() and review.at(next, :blocks, "S!C2:C31") == (:changed, "ok")
}

test "a mark on a sheet that's renamed is gone" {
  marks = [mark_of(model_of(members()), :blocks, "S!C2:C31", :checked, "ok")]
  next = model_of(members().replace("S!", "T!"))
  expect Review(next, marks).gone == marks
  expect Review(next, marks).at(next, :blocks, "T!C2:C31") == (:open, "")
}

// A plain model of a row as she sees it, which has each cell's contents and what a copy gives.
data Sight { listing: Listing, cells: Map<Position, (Text?, Text?)>, reason: Text? }

fn sight_of(model: Model, row: Row) -> Sight {
  var cells = Map<Position, (Text?, Text?)>()
  for line in 1..=side {
    for column in 1..=side {
      place = Place { sheet: 0, position: Position { row: line, column } }
      is_own = match row.listing {
        :blocks => model.block_at(place) == row.item
        :breaks => model.breaks[row.item].cells.has(place)
        :unfollowed => model.block_at(place) == model.unfollowed[row.item].block
      }

      if not is_own { continue }
      cells[place.position] = (
        model.book.find_cell(place).map(cell => model.book.cells[cell].source),
        if row.listing is :breaks { model.expected_formula(place) } else { none },
      )
    }
  }

  reason: Text? = if row.listing is :unfollowed {
    model.unfollowed[row.item].reason.message()
  } else {
    none
  }

  Sight { listing: row.listing, cells, reason }
}

fn Sight.shares_a_cell(self, other: Sight) -> Bool {
  @listing == other.listing and @cells.any((position, _) => other.cells.has(position))
}

// The note of a row that these marks have made changed. The latest is first.
fn plain_note(causes: [Mark]) -> Text {
  var parts = List<Text>()
  for at, mark in causes {
    is_left_out = mark.note.is_blank() or parts.join(" / ").contains(mark.note)
    if (at == 0 or mark.verdict is :queried) and not is_left_out { parts.push(mark.note) }
  }

  parts.join(" / ")
}

const side = 8

// Some of these are blank, and some are part of others.
const usual_notes: List<Text> = ["", " ", "ok", "Why?", "Why? Ask", "ok / Why?"]

test "over several corrected exports, each row has the state that a plain model gives" (seed: u64) {
  set_time_limit(120s)
  var rng = random.new(seed), drawing = sketch.random_rows(edit rng, side, side)
  var made = List<(Sight, Mark)>()
  for _ in 0..4 {
    model = Model(sketch.book_of(sketch.of_rows(drawing)))
    shown = Listing.all
      .flat_map(listing => rows.all(model, listing))
      .map(row => (row, sight_of(model, row)))
    review = Review(model, made.map(each => each.1))
    fallen = made.filter(((seen, _)) => not shown.any(((_, sight)) => sight == seen))
    expect review.gone
      == fallen
        .filter(((seen, _)) => not shown.any(((_, sight)) => sight.shares_a_cell(seen)))
        .map(each => each.1)

    for (row, sight) in shown {
      causes = fallen.filter(((seen, _)) => seen.shares_a_cell(sight)).map(each => each.1)

      // However the note is put together, no query is hidden.
      if review.state(row) is :changed {
        for query in causes.filter(mark => mark.verdict is :queried and not mark.note.is_blank()) {
          expect review.note(row).contains(query.note)
        }
      }

      (state, note) = if made.first_where(((seen, _)) => seen == sight) is some((_, mark)) {
        (mark.verdict.name, mark.note)
      } else if not causes.is_empty() {
        ("changed", plain_note(causes.reversed()))
      } else {
        ("open", "")
      }

      expect review.state(row).name == state and review.note(row) == note
    }

    for (row, sight) in rng.sample(shown, shown.size / 2) {
      made.retain(((seen, _)) => seen != sight)
      made.push(
        (
          sight,
          Mark {
            seen: fingerprint.of(model, row),
            summary: row.summary(model),
            verdict: Verdict.all[rng.below(2)],
            note: if rng.chance(0.4) {
              usual_notes[rng.below(usual_notes.size)]
            } else {
              "{rng.below(1_000_000)}"
            },
          },
        )
      )
    }

    for _ in 0..rng.below(6) {
      (line, column) = (rng.below(side), rng.below(side))
      drawing[line][column] = "AB57t.".char_list()[rng.below(6)]
    }
  }
}
