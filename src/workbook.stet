// Reads the text export of a workbook. Each line has an address, a tab and the cell's contents.
import unicode
import ./address { Line, Place, Position }
import ./formula { Formula, Operand }

pub type Content = formula(Formula) | number | text

// `source` is the contents as they were exported.
pub data Cell { place: Place, content: Content, source: Text }

// What a name stands for. `sheet` is none if the name belongs to the whole workbook.
pub data Definition { sheet: Size?, word: Text, source: Text, formula: Formula, operand: Operand }

pub type Workbook {
  pub readonly sheets: List<Text> = [],
  // In reading order: by sheet, then row, then column. Empty cells are left out.
  pub readonly cells: List<Cell> = [],
  pub readonly definitions: List<Definition> = [],
  sheet_numbers: Map<Text, Size> = Map(),
  cell_numbers: Map<Place, Size> = Map(),
  definition_numbers: Map<(Size?, Text), Size> = Map(),
}
  // Each sheet is found by its own name, in any case.
  claim every sheet in 0..@sheets.size {
    any _, found in @sheet_numbers { found == sheet }
  }
  claim every key, sheet in @sheet_numbers {
    sheet < @sheets.size and unicode.folded(@sheets[sheet]) == key
  }
  // So is each definition, along with its sheet.
  claim every at in 0..@definitions.size {
    any _, found in @definition_numbers { found == at }
  }
  claim every key, at in @definition_numbers {
    at < @definitions.size
      and @definitions[at].sheet == key.0
      and unicode.folded(@definitions[at].word) == key.1
  }
  // Each cell is found at its own place, so no two have the same one.
  claim every at, cell in @cells { @cell_numbers.get(cell.place) == at }
  claim every place, at in @cell_numbers { at < @cells.size and @cells[at].place == place }

pub table Problem       | message: LogLine {
  no_tab                | "expected an address, a tab and the cell's contents"
  bad_address           | "expected an address such as Sheet1!B7, or a name whose contents start with ="
  inner_byte_order_mark | "expected an address or a name with no byte order mark inside it"
  repeated              | "an earlier line has the same address or name"
}

pub data BadLine { number: Int, problem: Problem }

// A line of the export, along with any lines that continue it.
type ExportLine { number: Int, label: Text, source: Text }

// Each of the files that were joined to make an export may start with this.
const byte_order_mark = "\u{feff}"

fn without_leading_byte_order_marks(line: Str) -> Str {
  var rest = line
  while rest.strip_prefix(byte_order_mark) is some(after) { rest = after }
  rest
}

fn export_lines(export_text: Str) -> List<ExportLine> {
  var found = List<ExportLine>()
  text = export_text.replace("\r\n", "\n").replace("\r", "\n")
  for index, written in text.lines() {
    line = without_leading_byte_order_marks(written)
    if line.strip_prefix("\t") is some(more) and not found.is_empty() {
      found[found.size - 1].source.add("\n{more}")
    } else if not line.is_blank() {
      number = index + 1
      (label, some(source)) = line.cut('\t') else fail BadLine { number, problem: :no_tab }
      if label.contains(byte_order_mark) {
        fail BadLine { number, problem: :inner_byte_order_mark }
      }

      found.push(ExportLine { number, label: label.trim(), source })
    }
  }

  found
}

pub fn parse(export_text: Str) -> Workbook {
  var book = Workbook {}, cells = List<Cell>(), seen = Set<Place>()
  lines = export_lines(export_text)

  // The cells put the sheets in order before any name is read, since Jan:Dec!A1 goes by that order.
  places = lines.map(line => book.add_address(line.label))
  for at, line in lines {
    invariant every cell in cells { seen.has(cell.place) }
    invariant are_apart(cells)

    number = line.number
    source = unwrapped(line.source)
    place = places[at] else {
      book.define(line.label, source) catch problem { fail BadLine { number, problem } }
      continue
    }

    if seen.has(place) { fail BadLine { number, problem: :repeated } }
    seen.add(place)
    if not source.is_empty() {
      cells.push(Cell { place, content: content_of(source), source })
    }
  }

  cells.sort_by(cell => cell.place)
  book.set_cells(cells)
  book
}

spec fn are_apart(cells: [Cell]) -> Bool {
  every one in 0..cells.size, other in 0..cells.size {
    if one != other { cells[one].place != cells[other].place }
  }
}

fn Workbook.set_cells(edit self, take cells: List<Cell>) {
  proved require are_apart(cells)

  var numbers = Map<Place, Size>()
  for at, cell in cells { numbers[cell.place] = at }

  (@cells, @cell_numbers) = (cells, numbers)
}

// Reads an address, and adds its sheet if that's new.
fn Workbook.add_address(edit self, label: Str) -> Place? {
  (sheet_name, some(rest)) = label.cut_last('!') else return none
  position = try address.parse_position(rest)
  Place { sheet: try @add_sheet(address.unquote_sheet(sheet_name)), position }
}

// Defines a name such as Rate for the whole workbook, or one such as Plan!Rate for a sheet.
fn Workbook.define(edit self, label: Str, source: Str) {
  (before, after) = label.cut_last('!')
  word = after else before
  if not formula.is_name(word) or not source.starts_with("=") { fail Problem.bad_address }
  var sheet: Size? = none
  if after is not none {
    sheet = @add_sheet(address.unquote_sheet(before)) else fail Problem.bad_address
  }

  key = (sheet, unicode.fold_simple(word))
  if @definition_numbers.has(key) { fail Problem.repeated }
  @definition_numbers[key] = @definitions.size
  @definitions.push(Definition {
    sheet,
    word,
    source,
    formula: formula.parse(source),
    operand: formula.parse_operand(source.trim_prefix("=")),
  })
}

spec fn Workbook.defines(self, sheet: Size?, word: Str, definition: Size) -> Bool {
  definition < @definitions.size
    and @definitions[definition].sheet == sheet
    and unicode.folded(@definitions[definition].word) == unicode.folded(word)
}

// Whether a word means this definition on `sheet`. A sheet's own name hides the workbook's.
pub spec fn Workbook.means(self, sheet: Size?, word: Str, definition: Size) -> Bool {
  @defines(sheet, word, definition)
    or (@defines(none, word, definition) and not any own: Size { @defines(sheet, word, own) })
}

// Returns an index into `definitions`.
pub fn Workbook.find_name(self, sheet: Size?, word: Str) -> Size? {
  claim every definition: Size { (result == definition) == @means(sheet, word, definition) }

  folded = unicode.fold_simple(word)
  @definition_numbers.get((sheet, folded)) else @definition_numbers.get((none, folded))
}

fn Workbook.add_sheet(edit self, name: Str) -> Size? {
  if name.is_empty() { return none }
  if @find_sheet(name) is some(sheet) { return sheet }
  sheet = @sheets.size
  @sheet_numbers[unicode.fold_simple(name)] = sheet
  @sheets.push(name)
  sheet
}

// As in a spreadsheet, the name's case doesn't matter.
pub spec fn Workbook.is_called(self, sheet: Int, name: Str) -> Bool {
  0 <= sheet < @sheets.size and unicode.folded(@sheets[sheet]) == unicode.folded(name)
}

pub fn Workbook.find_sheet(self, name: Str) -> Size? {
  claim every sheet: Size { (result == sheet) == @is_called(sheet, name) }

  @sheet_numbers.get(unicode.fold_simple(name))
}

// Returns the index in `cells` of the cell at this place, or none if it's empty.
pub fn Workbook.find_cell(self, place: Place) -> Size? {
  claim if result is some(at) { at < @cells.size }
  claim every at, cell in @cells { (result == at) == (cell.place == place) }

  @cell_numbers.get(place)
}

// Whether `to` is so many rows down and columns to the right of `from`, on the same sheet.
pub spec fn is_offset(from: Place, down: Int, right: Int, to: Place) -> Bool {
  to.sheet == from.sheet
    and to.position.row == from.position.row + down
    and to.position.column == from.position.column + right
}

// Returns the cell that's so many rows down and columns to the right of another, if there is one.
pub fn Workbook.find_neighbor(self, cell: Size, down: Int, right: Int) -> Size? {
  require cell < @cells.size
  claim if result is some(at) { at < @cells.size }
  claim every at, other in @cells {
    (result == at) == is_offset(@cells[cell].place, down, right, other.place)
  }

  Place { sheet, position } = @cells[cell].place
  @find_cell(Place {
    sheet,
    position: Position {
      row: try Line.of(position.row + down),
      column: try Line.of(position.column + right),
    },
  })
}

// Reads an address as she would type it. One that names no sheet is on `own_sheet`.
pub fn Workbook.find_place(self, text: Str, own_sheet: Size) -> Place? {
  (before, after) = text.trim().cut_last('!')
  sheet = if after is none { own_sheet } else { try @find_sheet(address.unquote_sheet(before)) }
  Place { sheet, position: try address.parse_position(after else before) }
}

// Takes off the padding and the quotes that a writer of tab-separated text may add, either of which
// would make a formula pass for text.
fn unwrapped(source: Str) -> Text {
  trimmed = source.trim()
  if trimmed.strip_prefix("\"")?.strip_suffix("\"") is some(inner)
      and inner.trim_prefix("\{").starts_with("=") {
    inner.replace("\"\"", "\"")
  } else {
    trimmed
  }
}

fn content_of(source: Str) -> Content {
  if source.starts_with("=") or (source.starts_with("\{=") and source.ends_with("}")) {
    :formula(formula.parse(source))
  } else if is_number(source) {
    :number
  } else {
    :text
  }
}

// An export may write a number as it's displayed, so amounts, percentages and dates count too.
fn is_number(source: Str) -> Bool {
  bare = source.strip_prefix("\"")?.strip_suffix("\"") else source

  // A leading apostrophe makes it text, but a later one separates thousands.
  bare.bytes.any(byte => byte.is_digit())
    and not bare.starts_with("'")
    and (bare.to_float() is not none or bare.chars.all(is_part_of_number))
}

fn is_part_of_number(char: Char) -> Bool {
  char is '0'..='9' | '+' | '-' | '−' | '.' | ',' | '\'' | '’' | '%' | '/' | ':' | '(' | ')'
    or unicode.category(char) is :currency_symbol | :space_separator
}
