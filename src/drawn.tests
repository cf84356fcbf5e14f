// Draws small workbooks at random. Their formulas are written from parts, and what they read is
// worked out from the same parts, so nothing here reads a formula or calls the program.
import random { Rng }
import unicode
import ./reads { Reason }

const sheet_names: List<Text> = ["Jan", "Q 2", "Ann's plan!", "Größe"]

const words: List<Text> = ["Rate", "Year", "Q1_total", "Höhe"]

// A spreadsheet calls its own function, whatever names the workbook has.
const built_in: List<Text> = ["Rate", "Year"]

// The cells and the ends of ranges are all within this many rows and columns.
const side = 7
const last_row = 1_048_576
const last_column = 16_384

pub data Spot { sheet: Int, row: Int, column: Int }

// Every place that a range could start or end at, and the far edges that only whole lines reach.
pub fn all_spots() -> List<Spot> {
  var spots = List<Spot>()
  for sheet in 0..sheet_names.size {
    for row in 1..=side {
      for column in 1..=side { spots.push(Spot { sheet, row, column }) }
    }

    spots.push(Spot { sheet, row: last_row, column: 3 })
    spots.push(Spot { sheet, row: 3, column: last_column })
  }

  spots
}

// `amount` is the line if it's fixed, or else how far that is from the formula's own.
data End { is_fixed: Bool, amount: Int }
type Form = cell | cells | columns | rows
type Sheets = own | one(Int) | run(Int, Int) | lost(LostSheet)
data Area { sheets: Sheets, form: Form, joint: Text, top: End, left: End, bottom: End, right: End }

// `open_area` is a range that starts at an area and ends at a function.
type Term =
  | area(Area)
  | open_area(Area)
  | name(sheet: Int?, word: Text)
  | call(Text)
  | lost_name(LostSheet)
  | other(Other)

// What can come before the ! and not be followed.
table LostSheet    | prefix: Str             | reason: Reason {
  missing          | "Apr!"                  | :missing_sheet("Apr")
  run_from_missing | "Apr:Jan!"              | :missing_sheet("Apr")
  run_to_missing   | "'Jan:Q 9'!"            | :missing_sheet("Q 9")
  other_workbook   | "[Old.xlsx]Jan!"        | :other_workbook
  other_folder     | `'C:\x\[Old.xlsx]Q 2'!` | :other_workbook
  deleted          | "#REF!"                 | :doubt(:deleted)
}

// Terms that read no cell that could be known. Some of them only look as if they do.
table Other    | written: Str               | reason: Reason? {
  indirect     | `INDIRECT("B2")`           | :doubt(:computed)
  offset       | "offset(1,1,1)"            | :doubt(:computed)
  spill        | "SORT(1)#"                 | :doubt(:spill)
  table_column | "Tab1[[#All],[B2]]"        | :doubt(:table_column)
  deleted      | "Jan!#REF!"                | :doubt(:deleted)
  name_on_run  | "Jan:Größe!Rate"           | :unknown_name("Jan:Größe!Rate")
  text         | `"B2:C3 ""Rate"" it's [#"` | none
  number       | "1E5"                      | none
  function     | "LOG10(TRUE)"              | none
  new_function | "_xlfn._xlws.SORT(1)"      | none
  saved_spill  | "_xlfn.ANCHORARRAY(1)"     | :doubt(:spill)
  variables    | "LET(1)"                   | :doubt(:variables)
  macro        | "Annuity(65)"              | :unknown_name("Annuity")
  error        | "#N/A"                     | none
}

// A formula, or a typed number if there are no terms.
data Sum { terms: List<Term>, separator: Text, is_upper_case: Bool }

pub data Filled { spot: Spot, sum: Sum }

// `sheet` is none for a name that belongs to the whole workbook.
data Naming { sheet: Int?, word: Text, sum: Sum }

// `cells` is in reading order.
pub data Drawing { cells: List<Filled>, names: List<Naming>, export_text: Text }

// Drawing

fn pick<T: Copy>(edit rng: Rng, items: [T]) -> T { items[rng.below(items.size)] }

fn draw_sheet(edit rng: Rng) -> Int { rng.below(sheet_names.size) }

fn draw_end(edit rng: Rng, fixed_share: F64) -> End {
  is_fixed = rng.chance(fixed_share)
  End { is_fixed, amount: if is_fixed { rng.between(1, side) } else { rng.between(-1, 1) } }
}

// A dot trims the empty cells from that end of a range.
const joints: List<Text> = [":", ":", ":", ":.", ".:", ".:."]

fn draw_area(edit rng: Rng, fixed_share: F64) -> Area {
  sheets: Sheets = match rng.below(9) {
    0 | 1 => :run(draw_sheet(edit rng), draw_sheet(edit rng))
    2 | 3 => :one(draw_sheet(edit rng))
    4 => :lost(pick(edit rng, LostSheet.all))
    else => :own
  }

  (form, joint) = (pick(edit rng, Form.all), pick(edit rng, joints))
  (top, left) = (draw_end(edit rng, fixed_share), draw_end(edit rng, fixed_share))
  if form is :cell {
    return Area { sheets, form, joint, top, left, bottom: top, right: left }
  }

  Area {
    sheets,
    form,
    joint,
    top,
    left,
    bottom: draw_end(edit rng, fixed_share),
    right: draw_end(edit rng, fixed_share),
  }
}

fn draw_term(edit rng: Rng, fixed_share: F64) -> Term {
  match rng.below(24) {
    0..=3 => :name(none, pick(edit rng, words))
    4 | 5 => :name(draw_sheet(edit rng), pick(edit rng, words))
    6 => :call(pick(edit rng, words))
    7 => :lost_name(pick(edit rng, LostSheet.all))
    8 => :open_area(draw_area(edit rng, fixed_share))
    9..=11 => :other(pick(edit rng, Other.all))
    else => :area(draw_area(edit rng, fixed_share))
  }
}

const separators: List<Text> = [",", "+", " ", ", ", "&", "*\n\t"]

fn draw_sum(edit rng: Rng, term_count: Int, fixed_share: F64) -> Sum {
  Sum {
    terms: List.filled_by(term_count, _ => draw_term(edit rng, fixed_share)),
    separator: pick(edit rng, separators),
    is_upper_case: rng.chance(0.3),
  }
}

// Fills some rectangles with copies. Later ones overlap earlier ones, and a few cells are typed
// over.
fn draw_cells(edit rng: Rng) -> List<Filled> {
  var sums = Map<(Int, Int, Int), Sum>()
  for _ in 0..rng.between(1, 12) {
    (sheet, top, left) = (draw_sheet(edit rng), rng.between(2, 5), rng.between(2, 5))
    (bottom, right) = (rng.between(top, side - 1), rng.between(left, side - 1))
    term_count = rng.below(4)
    sum = draw_sum(edit rng, term_count, 0.4)
    for row in top..=bottom {
      for column in left..=right { sums[(sheet, row, column)] = sum }
    }
  }

  for place in rng.sample(sums.keys(), min(sums.size / 8, 5)) {
    term_count = rng.below(2)
    sums[place] = draw_sum(edit rng, term_count, 0.4)
  }

  sums.keys().sorted().map(((sheet, row, column)) => Filled {
    spot: Spot { sheet, row, column },
    sum: sums[(sheet, row, column)],
  })
}

// Names may use each other, even in a circle. Most of their references are fixed.
fn draw_names(edit rng: Rng) -> List<Naming> {
  var names = List<Naming>()
  for word in words {
    for sheet in [none] + List.filled_by(sheet_names.size, at => some(at)) {
      if not rng.chance(if sheet is none { 0.7 } else { 0.3 }) { continue }
      term_count = rng.between(1, 3)
      names.push(Naming { sheet, word, sum: draw_sum(edit rng, term_count, 0.9) })
    }
  }

  names
}

// An empty cell on each sheet gives their order. The other cells follow in any order, and the names
// come anywhere.
pub fn workbook(seed: u64) -> Drawing {
  var rng = random.new(seed)
  cells = draw_cells(edit rng)
  var lines = cells.map(cell => cell.export_line())
  rng.shuffle(edit lines)
  lines = sheet_names.map(name => "{quoted(name)}!A1\t") + lines
  names = draw_names(edit rng)
  for name in names { lines.insert(rng.below(lines.size + 1), name.export_line()) }
  Drawing { cells, names, export_text: lines.join("\n") }
}

// Writing

fn End.line(self, own: Int) -> Int {
  if @is_fixed { @amount } else { own + @amount }
}

fn letter(column: Int) -> Char { Char(u8(Int('A') + column - 1)) }

fn End.text(self, line: Str) -> Text {
  if @is_fixed { "${line}" } else { line }
}

fn quoted(sheets: Str) -> Text {
  if sheets.has(' ') { "'{sheets.replace("'", "''")}'" } else { sheets }
}

fn Sheets.text(self) -> Text {
  match self {
    :own => ""
    :one(sheet) => "{quoted(sheet_names[sheet])}!"
    :run(first, last) => "{quoted("{sheet_names[first]}:{sheet_names[last]}")}!"
    :lost(lost) => lost.prefix
  }
}

fn on_sheet(sheet: Int?, word: Str) -> Text {
  if sheet is some(number) { Sheets.one(number).text() + word } else { word }
}

fn Area.text(self, own: Spot) -> Text {
  (top, bottom) = (@top.text("{@top.line(own.row)}"), @bottom.text("{@bottom.line(own.row)}"))
  left = @left.text("{letter(@left.line(own.column))}")
  right = @right.text("{letter(@right.line(own.column))}")
  @sheets.text() + match @form {
    :cell => "{left}{top}"
    :cells => "{left}{top}{@joint}{right}{bottom}"
    :columns => "{left}{@joint}{right}"
    :rows => "{top}{@joint}{bottom}"
  }
}

fn Term.text(self, own: Spot) -> Text {
  match self {
    :area(area) => area.text(own)
    :name(sheet, word) => on_sheet(sheet, word)
    :call(word) => "{word}(1)"
    :open_area(area) => "{area.text(own)}:CHOOSE(1)"
    :lost_name(lost) => "{lost.prefix}Rate"
    :other(other) => other.written
  }
}

fn Sum.text(self, own: Spot) -> Text {
  if @terms.is_empty() { return "5" }
  text = "=SUM({@terms.map(term => term.text(own)).join(@separator)})"
  if @is_upper_case { text.upper_ascii() } else { text }
}

fn Spot.text(self) -> Text { "{quoted(sheet_names[@sheet])}!{letter(@column)}{@row}" }

fn Filled.export_line(self) -> Text { "{@spot.text()}\t{@sum.text(@spot)}" }

// Returns the export after she has typed this formula into one of its cells.
pub fn Drawing.retyped(self, cell: Filled, source: Str) -> Text {
  @export_text.replace(cell.export_line(), "{cell.spot.text()}\t{source.replace("\n", "\n\t")}")
}

const paddings: List<Text> = ["", "", " ", "  ", "\t", "\n\t"]

fn padded(edit rng: Rng, text: Str) -> Text {
  before = pick(edit rng, paddings)
  before + text + pick(edit rng, paddings)
}

// Pads each ! and : of a term, unless it's in quotes or square brackets.
fn loosened(edit rng: Rng, term: Str) -> Text {
  var text = "", closing: Char? = none
  for char in term.chars {
    text.add(
      if closing is none and char is '!' | ':' { padded(edit rng, "{char}") } else { "{char}" }
    )
    if char == closing {
      closing = none
    } else if closing is none and char is '"' | '\'' | '[' {
      closing = if char == '[' { ']' } else { char }
    }
  }

  text
}

// Quoted text and error values keep their capitals.
fn recased(edit rng: Rng, text: Str) -> Text {
  if text.has('"') or text.has('#') { return text }
  if rng.chance(0.5) { unicode.lower(text) } else { text.upper_ascii().replace("ö", "Ö") }
}

fn Sum.untidy_text(self, edit rng: Rng, own: Spot) -> Text {
  var text = padded(edit rng, "=")
  text.add(recased(edit rng, "SUM("))
  for at, term in @terms {
    text.add(padded(edit rng, if at == 0 { "" } else { @separator[..] }))
    written = loosened(edit rng, term.text(own))
    text.add(recased(edit rng, if @is_upper_case { written.upper_ascii() } else { written }))
  }

  text + padded(edit rng, ")")
}

// Returns the export with other spacing and capitals in about half of its formulas and names.
pub fn Drawing.untidy_export(self, edit rng: Rng) -> Text {
  var text = @export_text
  for cell in @cells {
    if cell.sum.terms.is_empty() or rng.chance(0.5) { continue }
    source = cell.sum.untidy_text(edit rng, cell.spot)
    text = text.replace(cell.export_line(), "{cell.spot.text()}\t{source}")
  }

  for name in @names {
    if rng.chance(0.5) { continue }
    source = name.sum.untidy_text(edit rng, name_origin)
    text = text.replace(name.export_line(), "{on_sheet(name.sheet, name.word)}\t{source}")
  }

  text
}

// A name's relative references are written as if it were in this cell.
const name_origin = Spot { sheet: 0, row: 2, column: 2 }

fn Naming.export_line(self) -> Text { "{on_sheet(@sheet, @word)}\t{@sum.text(name_origin)}" }

// Working out what's read

// The cells between two corners, on each sheet from the first corner's to the second's.
data Extent { low: Spot, high: Spot }

fn Area.extent(self, own: Spot) -> Extent? {
  (first, last) = match @sheets {
    :own => (own.sheet, own.sheet)
    :one(sheet) => (sheet, sheet)
    :run(one, other) => (one, other)
    :lost(_) => return none
  }

  (top, bottom) = if @form is :columns {
    (1, last_row)
  } else {
    (@top.line(own.row), @bottom.line(own.row))
  }

  (left, right) = if @form is :rows {
    (1, last_column)
  } else {
    (@left.line(own.column), @right.line(own.column))
  }

  Extent {
    low: Spot { sheet: min(first, last), row: min(top, bottom), column: min(left, right) },
    high: Spot { sheet: max(first, last), row: max(top, bottom), column: max(left, right) },
  }
}

// Whether the spot is in the rectangle around those of the extents that are on its sheet.
fn is_among(spot: Spot, extents: [Extent]) -> Bool {
  near = extents.filter(extent => extent.low.sheet <= spot.sheet <= extent.high.sheet)
  near.any(extent => extent.low.row <= spot.row)
    and near.any(extent => spot.row <= extent.high.row)
    and near.any(extent => extent.low.column <= spot.column)
    and near.any(extent => spot.column <= extent.high.column)
}

fn Area.is_fixed(self) -> Bool {
  (@form is :columns or (@top.is_fixed and @bottom.is_fixed))
    and (@form is :rows or (@left.is_fixed and @right.is_fixed))
}

// Returns the name that a term stands for. `home` is the sheet whose own names are in sight.
fn Drawing.meaning(self, term: Term, home: Int?) -> Naming? {
  (sheet, word) = match term {
    :name(sheet, word) => (sheet else home, word)
    :call(word) if not built_in.has(word) => (home, word)
    else => return none
  }

  @names.first_where(name => name.word == word and name.sheet == sheet)
    else @names.first_where(name => name.word == word and name.sheet is none)
}

// A term of a cell's formula, or of a name's.
data Use { term: Term, name: Naming?, is_defined: Bool }

// Adds the terms of a formula, and those of each name that it leads to.
fn Drawing.add_uses(self, edit found: List<Use>, sum: Sum, name: Naming?, home: Int?) {
  for term in sum.terms {
    meant = @meaning(term, home)
    use = Use { term, name, is_defined: meant is not none }
    if found.has(use) { continue }
    found.push(use)
    if meant is some(inner) { @add_uses(edit found, inner.sum, inner, inner.sheet) }
  }
}

fn Drawing.uses_of(self, reader: Filled) -> List<Use> {
  var found = List<Use>()
  @add_uses(edit found, reader.sum, none, reader.spot.sheet)
  found
}

// Only a name's fixed references count. One that gives no sheet is on the name's own sheet, or if
// the name is the workbook's, on the reader's.
fn Use.extent(self, reader: Spot) -> Extent? {
  (:area(area) | :open_area(area)) = @term else return none
  if @name is not none and not area.is_fixed() { return none }
  area.extent(Spot { ..reader, sheet: @name?.sheet else reader.sheet })
}

// Returns those of `spots` that this cell reads.
pub fn Drawing.read_by(self, reader: Filled, spots: [Spot]) -> List<Spot> {
  used = @uses_of(reader)
  extents = used.filter_map(each => each.extent(reader.spot))
  if used.any(each => each.term is :open_area(_)) {
    return spots.filter(spot => is_among(spot, extents))
  }

  spots.filter(spot => extents.any(extent => is_among(spot, [extent])))
}

fn Use.reason(self) -> Reason? {
  match @term {
    :area(area) | :open_area(area) if @name is some(name) and not area.is_fixed() =>
      :relative_name(name.word)
    :area(area) | :open_area(area) => match area.sheets {
      :run(first, last) if first != last => :sheet_order(sheet_names[first], sheet_names[last])
      :lost(lost) => lost.reason
      else => none
    }
    :call(word) if built_in.has(word) => none
    :name(_, word) | :call(word) => if @is_defined { none } else { :unknown_name(word) }
    :lost_name(:run_from_missing) => :unknown_name("Apr:Jan!Rate")
    :lost_name(:run_to_missing) => :unknown_name("Jan:Q 9!Rate")
    :lost_name(lost) => lost.reason
    :other(other) => other.reason
  }
}

// Returns what has to be listed as unfollowed for this cell.
pub fn Drawing.reasons_of(self, reader: Filled) -> List<Reason> {
  used = @uses_of(reader)
  var reasons = used.filter_map(each => each.reason())
  if used.any(each => each.term is :open_area(_)) { reasons.push(:doubt(:computed_range)) }
  reasons
}
