import random
import ./address { Position }
import ./sketch

fn blocks_of(book: Workbook) -> Partition { group(book).blocks }

// Redraws a sketch with a letter for each block.
fn lettered(drawing: Str) -> Text {
  blocks = blocks_of(sketch.book_of(drawing))
  sketch.redrawn(drawing, (cell, _) => Char(u8(Int('a') + blocks.group_of[cell])))
}

test "copies that touch are one block, whatever its shape" {
  expect lettered("AAB AAB AAB") == "aab aab aab"
  expect lettered("..A .AA AAA") == "..a .aa aaa"
}

test "copies that are apart are separate blocks" {
  expect lettered("AA.AA") == "aa.bb"
  expect lettered("ABA ABA") == "abc abc"
}

test "a block carries on past a break, which is a block of its own" {
  expect lettered("AA5AAQAA") == "aabaacaa"
  expect lettered("A A 5 A A") == "a a b a a"
}

test "a number that's typed over a formula doesn't join the data beside it" {
  expect lettered("5A 5A 55 5A 5A") == "ab ab ac ab ab"
}

test "numbers are one block for each heading" {
  expect lettered("tt 55 55") == "ab cd cd"
  expect lettered("55 55") == "aa aa"
}

test "a number that formulas pick out is a block of its own" {
  book = workbook.parse(
    "S!A1\t1\nS!A2\t2\nS!A3\t3\nS!A4\t4\nS!A5\t5\nS!C1\t=$A$1*Rate+A4\nRate\t=S!$A$2"
  )
  expect blocks_of(book).groups == [[0], [1], [2], [3, 4, 5]]
}

test "a block stays on one sheet" {
  expect blocks_of(workbook.parse("S!A1\t=1\nT!A2\t=1")).groups == [[0], [1]]
}

// Returns the cells that follow this one down its column or along its row, up to an empty one.
fn line_from(book: Workbook, cell: Size, down: Int, right: Int) -> List<Size> {
  var line: List<Size> = [cell]
  while book.find_neighbor(line[line.size - 1], down, right) is some(next) { line.push(next) }
  line
}

// Returns the next cell down the column or along the row, if only listed missing cells come before
// it.
fn past_missing(
  book: Workbook,
  missing: [MissingCells],
  cell: Size,
  down: Int,
  right: Int,
) -> Size? {
  var place = book.cells[cell].place
  loop {
    Position { row, column } = place.position
    place.position = Position { row: row + down, column: column + right }
    if not missing.any(each => each.cells.has(place)) { return book.find_cell(place) }
  }
}

test "a block carries on past a stray cell, and never past anything but breaks" (seed: u64) {
  var rng = random.new(seed)
  drawing = sketch.of_rows(sketch.random_rows(edit rng, 12, 12))
  symbols = drawing.char_list().filter(symbol => symbol is not '.' | ' ')
  book = sketch.book_of(drawing)
  Grouping { blocks, blames, missing, .. } = group(book)
  var joinable = UnionFind.new()
  for cell, symbol in symbols {
    if symbol is not 'A'..='Z' { continue }
    for (down, right) in [(1, 0), (0, 1)] {
      var last = cell
      while past_missing(book, missing, last, down, right) is some(next) {
        if symbols[next] == symbol { _ = joinable.union(cell, next) }
        if blames[next] is none { break }
        last = next
      }

      line = line_from(book, cell, down, right)
      if line.size >= 5
          and [1, 3, 4].all(at => symbols[line[at]] == symbol and blames[line[at]] is none) {
        expect blocks.group_of[line[1]] == blocks.group_of[line[3]]
      }
    }
  }

  for members in blocks.groups {
    if symbols[members[0]] is not 'A'..='Z' { continue }
    for member in members { expect joinable.find(member) == joinable.find(members[0]) }
  }
}
