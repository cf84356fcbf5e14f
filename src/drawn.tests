// Draws small workbooks at random. Their formulas are written from parts, and what they read is
// worked out from the same parts, so nothing here reads a formula or calls the program.
import random { Rng }

const sheet_names: List<Text> = ["Jan", "Q 2", "Ann's plan!", "Größe"]

const words: List<Text> = ["Rate", "Q1_total", "Höhe"]

// The cells and the ends of ranges are all within this many rows and columns.
const side = 7

pub data Spot { sheet: Int, row: Int, column: Int }

// Every place that a range could start or end at, and the far edges that only whole lines reach.
pub fn all_spots() -> List<Spot> {
  var spots = List<Spot>()
  for sheet in 0..sheet_names.size {
    for row in 1..=side {
      for column in 1..=side { spots.push(Spot { sheet, row, column }) }
    }

    spots.push(Spot { sheet, row: 1_048_576, column: 3 })
    spots.push(Spot { sheet, row: 3, column: 16_384 })
  }

  spots
}

// `amount` is the line if it's fixed, or else how far that is from the formula's own.
data End { is_fixed: Bool, amount: Int }
type Form = cell | cells | columns | rows
type Sheets = own | one(Int) | run(Int, Int)
data Area { sheets: Sheets, form: Form, top: End, left: End, bottom: End, right: End }
type Term = area(Area) | name(sheet: Int?, word: Text) | call(Text)

// A formula, or a typed number if there are no terms.
data Sum { terms: List<Term>, separator: Text, is_upper_case: Bool }

pub data Filled { spot: Spot, sum: Sum }

// `sheet` is none for a name that belongs to the whole workbook.
data Naming { sheet: Int?, word: Text, sum: Sum }

// `cells` is in reading order.
pub data Drawing { cells: List<Filled>, names: List<Naming>, export_text: Text }

// Drawing

fn pick<T: Copy>(edit rng: Rng, items: [T]) -> T { items[rng.below(items.size)] }

fn draw_sheet(edit rng: Rng) -> Int { rng.below(sheet_names.size) }

fn draw_end(edit rng: Rng, fixed_share: F64) -> End {
  is_fixed = rng.chance(fixed_share)
  End { is_fixed, amount: if is_fixed { rng.between(1, side) } else { rng.between(-1, 1) } }
}

fn draw_area(edit rng: Rng, fixed_share: F64) -> Area {
  sheets: Sheets = match rng.below(4) {
    0 => :run(draw_sheet(edit rng), draw_sheet(edit rng))
    1 => :one(draw_sheet(edit rng))
    else => :own
  }

  form = pick(edit rng, Form.all)
  (top, left) = (draw_end(edit rng, fixed_share), draw_end(edit rng, fixed_share))
  if form is :cell {
    return Area { sheets, form, top, left, bottom: top, right: left }
  }

  Area {
    sheets,
    form,
    top,
    left,
    bottom: draw_end(edit rng, fixed_share),
    right: draw_end(edit rng, fixed_share),
  }
}

fn draw_term(edit rng: Rng, fixed_share: F64) -> Term {
  match rng.below(10) {
    0 | 1 => :name(none, pick(edit rng, words))
    2 => :name(draw_sheet(edit rng), pick(edit rng, words))
    3 => :call(pick(edit rng, words))
    else => :area(draw_area(edit rng, fixed_share))
  }
}

const separators: List<Text> = [",", "+", " ", ", ", "&", "*\n\t"]

fn draw_sum(edit rng: Rng, term_count: Int, fixed_share: F64) -> Sum {
  Sum {
    terms: List.filled_by(term_count, _ => draw_term(edit rng, fixed_share)),
    separator: pick(edit rng, separators),
    is_upper_case: rng.chance(0.3),
  }
}

// Fills some rectangles with copies. Later ones overlap earlier ones, which leaves holes in those.
fn draw_cells(edit rng: Rng) -> List<Filled> {
  var sums = Map<(Int, Int, Int), Sum>()
  for _ in 0..rng.between(1, 12) {
    (sheet, top, left) = (draw_sheet(edit rng), rng.between(2, 5), rng.between(2, 5))
    (bottom, right) = (rng.between(top, side - 1), rng.between(left, side - 1))
    term_count = rng.below(4)
    sum = draw_sum(edit rng, term_count, 0.4)
    for row in top..=bottom {
      for column in left..=right { sums[(sheet, row, column)] = sum }
    }
  }

  sums.keys().sorted().map(((sheet, row, column)) => Filled {
    spot: Spot { sheet, row, column },
    sum: sums[(sheet, row, column)],
  })
}

// Names may use each other, even in a circle. Most of their references are fixed.
fn draw_names(edit rng: Rng) -> List<Naming> {
  var names = List<Naming>()
  for word in words {
    for sheet in [none] + List.filled_by(sheet_names.size, at => some(at)) {
      if not rng.chance(if sheet is none { 0.7 } else { 0.3 }) { continue }
      term_count = rng.between(1, 3)
      names.push(Naming { sheet, word, sum: draw_sum(edit rng, term_count, 0.9) })
    }
  }

  names
}

// An empty cell on each sheet gives their order. The other cells follow in any order, and the names
// come anywhere.
pub fn workbook(seed: u64) -> Drawing {
  var rng = random.new(seed)
  cells = draw_cells(edit rng)
  var lines = cells.map(cell => cell.export_line())
  rng.shuffle(edit lines)
  lines = sheet_names.map(name => "{quoted(name)}!A1\t") + lines
  names = draw_names(edit rng)
  for name in names { lines.insert(rng.below(lines.size + 1), name.export_line()) }
  Drawing { cells, names, export_text: lines.join("\n") }
}

// Writing

fn End.line(self, own: Int) -> Int {
  if @is_fixed { @amount } else { own + @amount }
}

fn letter(column: Int) -> Char { Char(u8(Int('A') + column - 1)) }

fn End.text(self, line: Str) -> Text {
  if @is_fixed { "${line}" } else { line }
}

fn quoted(sheets: Str) -> Text {
  if sheets.has(' ') { "'{sheets.replace("'", "''")}'" } else { sheets }
}

fn Sheets.text(self) -> Text {
  match self {
    :own => ""
    :one(sheet) => "{quoted(sheet_names[sheet])}!"
    :run(first, last) => "{quoted("{sheet_names[first]}:{sheet_names[last]}")}!"
  }
}

fn on_sheet(sheet: Int?, word: Str) -> Text {
  if sheet is some(number) { Sheets.one(number).text() + word } else { word }
}

fn Area.text(self, own: Spot) -> Text {
  (top, bottom) = (@top.text("{@top.line(own.row)}"), @bottom.text("{@bottom.line(own.row)}"))
  left = @left.text("{letter(@left.line(own.column))}")
  right = @right.text("{letter(@right.line(own.column))}")
  @sheets.text() + match @form {
    :cell => "{left}{top}"
    :cells => "{left}{top}:{right}{bottom}"
    :columns => "{left}:{right}"
    :rows => "{top}:{bottom}"
  }
}

fn Term.text(self, own: Spot) -> Text {
  match self {
    :area(area) => area.text(own)
    :name(sheet, word) => on_sheet(sheet, word)
    :call(word) => "{word}(1)"
  }
}

fn Sum.text(self, own: Spot) -> Text {
  if @terms.is_empty() { return "5" }
  text = "=SUM({@terms.map(term => term.text(own)).join(@separator)})"
  if @is_upper_case { text.upper_ascii() } else { text }
}

fn Filled.export_line(self) -> Text {
  "{quoted(sheet_names[@spot.sheet])}!{letter(@spot.column)}{@spot.row}\t{@sum.text(@spot)}"
}

fn Naming.export_line(self) -> Text {
  "{on_sheet(@sheet, @word)}\t{@sum.text(Spot { sheet: 0, row: 2, column: 2 })}"
}

// Working out what's read

fn is_between(line: Int, one: Int, other: Int) -> Bool {
  min(one, other) <= line <= max(one, other)
}

fn Area.has(self, own: Spot, spot: Spot) -> Bool {
  is_on_sheet = match @sheets {
    :own => spot.sheet == own.sheet
    :one(sheet) => spot.sheet == sheet
    :run(first, last) => is_between(spot.sheet, first, last)
  }

  is_on_sheet
    and (@form is :columns or is_between(spot.row, @top.line(own.row), @bottom.line(own.row)))
    and (@form is :rows or is_between(spot.column, @left.line(own.column), @right.line(own.column)))
}

fn Area.is_fixed(self) -> Bool {
  (@form is :columns or (@top.is_fixed and @bottom.is_fixed))
    and (@form is :rows or (@left.is_fixed and @right.is_fixed))
}

// Returns the name that a term stands for. `home` is the sheet whose own names are in sight.
fn Drawing.meaning(self, term: Term, home: Int?) -> Naming? {
  (sheet, word) = match term {
    :name(sheet, word) => (sheet else home, word)
    :call(word) => (home, word)
    else => return none
  }

  @names.first_where(name => name.word == word and name.sheet == sheet)
    else @names.first_where(name => name.word == word and name.sheet is none)
}

// A term of a cell's formula, or of a name's.
data Use { term: Term, name: Naming? }

// Adds the terms of a formula, and those of each name that it leads to.
fn Drawing.add_uses(self, edit found: List<Use>, sum: Sum, name: Naming?, home: Int?) {
  for term in sum.terms {
    if found.has(Use { term, name }) { continue }
    found.push(Use { term, name })
    if @meaning(term, home) is some(inner) { @add_uses(edit found, inner.sum, inner, inner.sheet) }
  }
}

fn Drawing.uses_of(self, reader: Filled) -> List<Use> {
  var found = List<Use>()
  @add_uses(edit found, reader.sum, none, reader.spot.sheet)
  found
}

// Only a name's fixed references count. One that gives no sheet is on the name's own sheet, or if
// the name is the workbook's, on the reader's.
fn Use.reads(self, reader: Spot, spot: Spot) -> Bool {
  :area(area) = @term else return false
  (@name is none or area.is_fixed())
    and area.has(Spot { ..reader, sheet: @name?.sheet else reader.sheet }, spot)
}

// Returns those of `spots` that this cell reads.
pub fn Drawing.read_by(self, reader: Filled, spots: [Spot]) -> List<Spot> {
  used = @uses_of(reader)
  spots.filter(spot => used.any(each => each.reads(reader.spot, spot)))
}
