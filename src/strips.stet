// Cuts the columns and rows of each sheet into strips, and those into runs of one kind of cell.
import ./address { Line, Place, Position }
import ./pattern { Kind }
import ./region { Interval, Region }
import ./workbook { Workbook }

pub type Direction = down | across

// A column or a row of a sheet.
pub data Track { direction: Direction, sheet: Size, line: Line }

// Cells of one kind that follow each other in a track. If they're missing, they have no kind and
// `cells` is empty.
pub data Run { kind: Kind?, along: Interval, cells: List<Size> }

// Runs that follow each other. Missing cells are never first or last, and any other empty cell ends
// the strip.
pub data Strip { track: Track, runs: List<Run> }

pub fn Run.size(self) -> Int { @along.size() }

pub fn Run.has_formulas(self) -> Bool { @kind is some(:formula(_)) }

pub fn Track.order(self) -> (Int, Size, Line) { (Int(@direction), @sheet, @line) }

pub fn Track.place(self, along: Line) -> Place {
  (row, column) = if @direction is :down { (along, @line) } else { (@line, along) }
  Place { sheet: @sheet, position: Position { row, column } }
}

pub fn Track.region(self, first: Line, last: Line) -> Region {
  region.of_cell(@place(first)).including(region.of_cell(@place(last)))
}

// Returns the track that crosses this one so far along it.
pub fn Track.crossing(self, along: Line) -> Track {
  Track { direction: if @direction is :down { :across } else { :down }, sheet: @sheet, line: along }
}

// Returns the line that a place is on, and how far along it.
fn Direction.locate(self, place: Place) -> (Size, Line, Line) {
  Position { row, column } = place.position
  if self is :down { (place.sheet, column, row) } else { (place.sheet, row, column) }
}

pub fn of(book: Workbook, kinds: [Kind], direction: Direction) -> List<Strip> {
  var order = List.filled_by(book.cells.size, at => (direction.locate(book.cells[at].place), at))
  order.sort()
  in_use = lines_in_use(book, direction)
  var strips = List<Strip>(), previous: (Track, Line)? = none
  for ((sheet, line, along), cell) in order {
    track = Track { direction, sheet, line }
    match previous {
      some((same, last)) if same == track and last + 1 == along => {}
      some((same, last)) if same == track and are_in_use(in_use, sheet, last + 1, along - 1) => {
        missing = Run { kind: none, along: region.between(last + 1, along - 1), cells: [] }
        strips[strips.size - 1].runs.push(missing)
      }
      else => strips.push(Strip { track, runs: [] })
    }

    strips[strips.size - 1].add(cell, kinds[cell], along)
    previous = (track, along)
  }

  strips
}

// Missing: looking down, returns each row that has a typed number or a formula, with its sheet, in
// order. Looking across, it's the columns. An empty cell in one of them counts as missing.
fn lines_in_use(book: Workbook, direction: Direction) -> List<(Size, Line)> {
  var lines = Set<(Size, Line)>()
  for cell in book.cells {
    (sheet, _, along) = direction.locate(cell.place)
    if cell.content is not :text { lines.add((sheet, along)) }
  }

  lines.into_list().sorted()
}

fn are_in_use(in_use: [(Size, Line)], sheet: Size, first: Line, last: Line) -> Bool {
  start = in_use.partition_point(each => each < (sheet, first))
  in_use.get(start + last - first) == (sheet, last)
}

fn Strip.add(edit self, cell: Size, kind: Kind, along: Line) {
  if @runs.last()?.kind == kind {
    edit run = @runs[@runs.size - 1]
    run.along = region.between(run.along.first, along)
    run.cells.push(cell)
  } else {
    @runs.push(Run { kind, along: region.between(along, along), cells: [cell] })
  }
}
