// Makes small workbooks from sketches, which have a word for each row and a character for each
// cell.
import random { Rng }
import ./address
import ./workbook { Workbook }

// A digit is a typed number, t is text and a dot is empty. Each capital is a formula's pattern.
// `more` is other lines for the export.
pub fn book_of(sketch: Str, more: Str = "") -> Workbook {
  var export_text = ""
  for row, line in sketch.words().list() {
    for column, symbol in line.char_list() {
      name = address.column_name(column + 1)
      contents = match symbol {
        '.' => ""
        'A'..='Z' => "=Other!{name}{row + 1}*{Int(symbol)}"
        else => "{symbol}"
      }

      export_text.add("S!{name}{row + 1}\t{contents}\n")
    }
  }

  workbook.parse(export_text + more) catch _ { panic("a sketch makes a valid export") }
}

// Redraws a sketch, with the character that `redraw` gives for each cell's index.
pub fn redrawn(sketch: Str, redraw: fn(Size, Char) -> Char) -> Text {
  var text = "", cell: Size = 0
  for symbol in sketch.chars {
    if symbol is '.' | ' ' {
      text.push_char(symbol)
    } else {
      text.push_char(redraw(cell, symbol))
      cell += 1
    }
  }

  text
}

// Swaps a sketch's rows and columns.
pub fn turned(sketch: Str) -> Text {
  rows = sketch.words().list()
  List.filled_by(rows[0].size, column => rows.map(row => "{Char(row[column])}").join("")).join(" ")
}

// Draws rectangles over each other, large ones first, so that there are tables with blemishes.
pub fn random_rows(edit rng: Rng, height: Int, width: Int) -> List<List<Char>> {
  symbols = "AAABBC55t.".char_list()
  var rows = List.filled(height, List.filled(width, symbols[rng.below(symbols.size)]))
  for reach in [width, width, 6, 3, 0] {
    for _ in 0..rng.below(6) {
      symbol = symbols[rng.below(symbols.size)]
      (top, left) = (rng.below(height), rng.below(width))
      (bottom, right) = (top + rng.between(0, reach), left + rng.between(0, reach))
      for row in top..=min(bottom, height - 1) {
        for column in left..=min(right, width - 1) { rows[row][column] = symbol }
      }
    }
  }

  rows
}

pub fn of_rows(rows: [List<Char>]) -> Text {
  rows.map(row => row.map(symbol => "{symbol}").join("")).join(" ")
}
