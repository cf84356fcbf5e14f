// Cuts the columns and rows of each sheet into strips, and those into runs of one kind of cell.
import ./address { Line, Place, Position }
import ./pattern { Kind }
import ./region { Interval }
import ./workbook { Workbook }

pub type Direction = down | across

// A column or a row of a sheet.
pub data Track { direction: Direction, sheet: Size, line: Line }

// Cells of one kind that follow each other in a track.
pub data Run { kind: Kind, along: Interval, cells: List<Size> }

// Runs that follow each other, with no empty cell between them.
pub data Strip { track: Track, runs: List<Run> }

pub fn Run.size(self) -> Int { @along.size() }

pub fn Track.place(self, along: Line) -> Place {
  (row, column) = if @direction is :down { (along, @line) } else { (@line, along) }
  Place { sheet: @sheet, position: Position { row, column } }
}

// Returns the line that a place is on, and how far along it.
fn Direction.locate(self, place: Place) -> (Size, Line, Line) {
  Position { row, column } = place.position
  if self is :down { (place.sheet, column, row) } else { (place.sheet, row, column) }
}

pub fn of(book: Workbook, kinds: [Kind], direction: Direction) -> List<Strip> {
  var order = List.filled_by(book.cells.size, at => (direction.locate(book.cells[at].place), at))
  order.sort()
  var strips = List<Strip>(), expected: (Size, Int, Int)? = none
  for ((sheet, line, along), cell) in order {
    if expected != (sheet, line, along) {
      strips.push(Strip { track: Track { direction, sheet, line }, runs: [] })
    }

    strips[strips.size - 1].add(cell, kinds[cell], along)
    expected = (sheet, line, along + 1)
  }

  strips
}

fn Strip.add(edit self, cell: Size, kind: Kind, along: Line) {
  if @runs.last()?.kind == kind {
    edit run = @runs[@runs.size - 1]
    run.along = region.between(run.along.first, along)
    run.cells.push(cell)
  } else {
    @runs.push(Run { kind, along: region.between(along, along), cells: [cell] })
  }
}
