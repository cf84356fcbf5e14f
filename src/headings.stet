// Finds each cell's headings: the nearest text above it, and the nearest to its left.
import ./address { Line, Place, Position }
import ./breaks { Blame }
import ./region { Region }
import ./workbook { Workbook }

// One cell's headings, as indexes of text cells.
pub data Headings { above: Size?, left: Size? }

// The text cells of each column and each row, in order, with how far along it they are.
pub type HeadingIndex {
  by_column: Map<(Size, Line), List<(Line, Size)>> = Map(),
  by_row: Map<(Size, Line), List<(Line, Size)>> = Map(),
}

// Text that's a break was typed over a formula, so it heads nothing.
pub fn HeadingIndex.new(book: Workbook, blames: [Blame?]) -> HeadingIndex {
  var found = HeadingIndex {}
  for at, cell in book.cells {
    if cell.content is not :text or blames[at] is not none { continue }
    Position { row, column } = cell.place.position
    found.by_column.get_or_insert((cell.place.sheet, column), []).push((row, at))
    found.by_row.get_or_insert((cell.place.sheet, row), []).push((column, at))
  }

  found
}

// The place may be empty.
pub fn HeadingIndex.at(self, place: Place) -> Headings {
  Position { row, column } = place.position
  Headings {
    above: if @by_column.get((place.sheet, column)) is some(cells) {
      last_before(cells, row)
    } else {
      none
    },
    left: if @by_row.get((place.sheet, row)) is some(cells) {
      last_before(cells, column)
    } else {
      none
    },
  }
}

fn last_before(cells: [(Line, Size)], along: Line) -> Size? {
  cells.get(cells.partition_point(each => each.0 < along) - 1)?.1
}

// Returns the headings of a block, with the one that describes it best first. A block in one column
// takes that column's heading, and not the heading of each row that it crosses.
pub fn HeadingIndex.of_block(self, book: Workbook, cells: [Size], bounds: Region) -> List<Text> {
  first = cells[0]
  if book.cells[first].content is :text { return [book.cells[first].source] }

  nearest = cells.map(cell => @at(book.cells[cell].place))
  above = texts(book, nearest.filter_map(each => each.above))
  left = texts(book, nearest.filter_map(each => each.left))
  (height, width) = (bounds.rows.size(), bounds.columns.size())
  if width == 1 and height > 1 and not above.is_empty() { return above }
  if height == 1 and width > 1 and not left.is_empty() { return left }

  if @goes_by_rows(book, first, bounds) { left + above } else { above + left }
}

// Returns the headings that numbers typed in these missing cells would have between them. Each
// column with a heading would be a block of its own.
pub fn HeadingIndex.of_missing(self, book: Workbook, cells: Region) -> List<Text> {
  Region { sheet, rows, columns } = cells
  var found = List<Size>()
  for column in columns.first..=columns.last {
    place = Place { sheet, position: Position { row: rows.first, column } }
    if @at(place).above is some(heading) { found.push(heading) }
  }

  if rows.size() == 1 or found.size < columns.size() {
    for row in rows.first..=rows.last {
      place = Place { sheet, position: Position { row, column: columns.first } }
      if @at(place).left is some(heading) { found.push(heading) }
    }
  }

  texts(book, found)
}

// Whether the headings of a block's rows describe it better than those of its columns.
pub fn HeadingIndex.goes_by_rows(self, book: Workbook, first: Size, bounds: Region) -> Bool {
  (height, width) = (bounds.rows.size(), bounds.columns.size())
  is_next_to_heading = @at(book.cells[first].place).left is some(heading)
    and book.find_neighbor(first, 0, -1) == heading
  width > height or (width == height and is_next_to_heading)
}

fn texts(book: Workbook, cells: [Size]) -> List<Text> {
  Set.of(cells).map(cell => Text(book.cells[cell].source.trim()))
}
