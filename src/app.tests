import random
import ./region
import ./samples { place_text, places_in }
import ./sketch

const side = 12

// Lists each cell as often as the panel has it, in reading order.
fn Links.places(self) -> List<Place> {
  places_in(@targets.map(target => {
    :cells(cells) = target else panic("a cell's links are cells")
    cells
  }))
}

// Each formula of a sketch reads its own position on Other, and each cell of T some of the sketch.
test "page 2 links each entry to what any of its cells reads or feeds, just once" (seed: u64) {
  var rng = random.new(seed), more = "Other!A1\t1\n"
  ranges = List.filled_by(20, _ => {
    (row, column) = (rng.between(1, side), rng.between(1, side))
    Region {
      sheet: 0,
      rows: region.between(row, row + rng.below(3)),
      columns: region.between(column, column + rng.below(3)),
    }
  })

  for at, range in ranges { more.add("T!A{at + 1}\t=SUM(S!{range.text()})\n") }
  model = Model(sketch.book_of(sketch.of_rows(sketch.random_rows(edit rng, side, side)), more))
  var app = App(model)
  app.open(model, :breaks)
  for number, entry in model.breaks {
    app.select(model, number)
    if entry.cells.sheet != 0 { continue }
    own = places_in([entry.cells])
    has_formulas =
      model.corner_cell(entry) is some(cell) and model.book.cells[cell].content is :formula(_)
    expect app.reads.places()
      == own.filter(_ => has_formulas).map(place => Place { ..place, sheet: 1 })
    expect app.feeds.places().map(place => place_text(model.book, place))
      == List
        .filled_by(ranges.size, at => at)
        .filter(at => own.any(place => ranges[at].has(place)))
        .map(at => "T!A{at + 1}")
  }
}
