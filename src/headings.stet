// Finds the text that labels each cell: the nearest above it, and the nearest to its left.
import ./address { Line }
import ./workbook { Workbook }

// These are indexes of text cells.
pub data Labels { above: Size?, left: Size? }

pub fn labels_of(book: Workbook) -> List<Labels> {
  var by_column = Map<(Size, Line), Size>(), by_row = Map<(Size, Line), Size>()
  var labels = List<Labels>()
  for at, cell in book.cells {
    column = (cell.place.sheet, cell.place.position.column)
    row = (cell.place.sheet, cell.place.position.row)
    labels.push(Labels { above: by_column.get(column), left: by_row.get(row) })
    if cell.content is :text { (by_column[column], by_row[row]) = (at, at) }
  }

  labels
}
