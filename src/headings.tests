import ./sketch

// Returns the headings of the cells marked A in a sketch. Other lower-case letters are text.
fn headings_in(drawing: Str) -> List<Text> {
  book = sketch.book_of(drawing)
  cells = List
    .filled_by(book.cells.size, at => Size(at))
    .filter(at => book.cells[at].content is :formula(_))
  bounds = region.bounds(cells.map(at => region.of_cell(book.cells[at].place)))
  HeadingIndex(book, List.filled(book.cells.size, none)).of_block(book, cells, bounds)
}

test "a column takes the nearest text above it, and a row the nearest to its left" {
  expect headings_in(".w .x .5 yA zA") == ["x"]
  expect headings_in("...yz wx.AA") == ["x"]
}

test "a column with no text above it takes the headings of its rows" {
  expect headings_in("yA zA") == ["y", "z"]
  expect headings_in("A A").is_empty()
}

test "a wider block has the headings of all of its columns and rows" {
  expect headings_in(".vw xAA yAA zAA") == ["v", "w", "x", "y", "z"]
  expect headings_in(".uvw xAAA yAAA") == ["x", "y", "u", "v", "w"]
}

test "a single cell goes by a heading that's right next to it" {
  expect headings_in(".x yA") == ["y", "x"]
  expect headings_in("..x y5A") == ["x", "y"]
}
