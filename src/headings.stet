// Finds the text that labels each cell: the nearest above it, and the nearest to its left.
import ./address { Line }
import ./breaks { Break }
import ./region { Region }
import ./workbook { Workbook }

// These are indexes of text cells.
pub data Labels { above: Size?, left: Size? }

// Text that's a break was typed over a formula, so it labels nothing.
pub fn labels_of(book: Workbook, breaks: [Break?]) -> List<Labels> {
  var by_column = Map<(Size, Line), Size>(), by_row = Map<(Size, Line), Size>()
  var labels = List<Labels>()
  for at, cell in book.cells {
    column = (cell.place.sheet, cell.place.position.column)
    row = (cell.place.sheet, cell.place.position.row)
    labels.push(Labels { above: by_column.get(column), left: by_row.get(row) })
    if cell.content is :text and breaks[at] is none { (by_column[column], by_row[row]) = (at, at) }
  }

  labels
}

// Returns the headings of a block, with the one that describes it best first. A block in one column
// takes that column's heading, and not the label of each row that it crosses.
pub fn of_block(book: Workbook, labels: [Labels], cells: [Size], bounds: Region) -> List<Text> {
  first = cells[0]
  if book.cells[first].content is :text { return [book.cells[first].source] }

  above = texts(book, cells.filter_map(cell => labels[cell].above))
  left = texts(book, cells.filter_map(cell => labels[cell].left))
  (height, width) = (bounds.rows.size(), bounds.columns.size())
  if width == 1 and height > 1 and not above.is_empty() { return above }
  if height == 1 and width > 1 and not left.is_empty() { return left }

  if goes_by_rows(book, labels, first, bounds) { left + above } else { above + left }
}

// Whether the labels of a block's rows describe it better than those of its columns.
pub fn goes_by_rows(book: Workbook, labels: [Labels], first: Size, bounds: Region) -> Bool {
  (height, width) = (bounds.rows.size(), bounds.columns.size())
  is_next_to_label = labels[first].left is some(label) and book.find_neighbor(first, 0, -1) == label
  width > height or (width == height and is_next_to_label)
}

fn texts(book: Workbook, cells: [Size]) -> List<Text> {
  Set.of(cells).map(cell => Text(book.cells[cell].source.trim()))
}
