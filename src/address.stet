// Where cells are: positions and rectangles on a sheet, and how they're spelled in A1 notation.

// A sheet is as large as Excel's. Past these limits, a word such as XFE1 is a name and not a cell.
pub const max_row = 1_048_576
pub const max_column = 16_384

// The number of a row or a column, counted from 1.
pub type Line = Int where 1 <= it <= max_row

pub data Position { row: Line, column: Line }
Position is Ordered

// A cell's position in the workbook. Sheets are numbered in the order of their first cells.
pub data Place { sheet: Size, position: Position }
Place is Ordered

// Reads a column's letters, in either case.
pub fn parse_column(letters: Str) -> Line? {
  var column = 0
  for letter in letters.bytes {
    if not letter.is_letter() { return none }
    column = column * 26 + Int(letter.lower_ascii()) - Int('a') + 1
    if column > max_column { return none }
  }

  Line.of(column)
}

pub fn parse_row(text: Str) -> Line? { Line.of(try text.parse_digits(10)) }

const digits = ascii_set("0123456789")

// Reads an address such as B7 or $B$7.
pub fn parse_position(text: Str) -> Position? {
  row_start = try text.find_in(digits)
  column = try parse_column(text[..row_start].trim_prefix("$").trim_suffix("$"))
  Position { row: try parse_row(text[row_start..]), column }
}

pub fn column_name(column: Line) -> Text {
  var name = "", rest: Int = column
  while rest > 0 {
    name = "{Char(u8(Int('A') + (rest - 1) % 26))}{name}"
    rest = (rest - 1) / 26
  }

  name
}

pub fn Position.text(self) -> Text { "{column_name(@column)}{@row}" }

// Reads a sheet's name, which may be in single quotes, with each quote inside it doubled.
pub fn unquote_sheet(text: Str) -> Text {
  if text.strip_prefix("'")?.strip_suffix("'") is some(inner) {
    inner.replace("''", "'")
  } else {
    text
  }
}
