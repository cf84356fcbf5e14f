// The rows and columns that a reference names, and what copying a formula does to them.
import ./address { Line, Position, max_row }

// A row or a column as a formula writes it. It's fixed if it has a $ in front.
pub data Coordinate { line: Line, is_fixed: Bool }

// The two ends of a range in one direction, in the order in which they're written.
pub data Span { start: Coordinate, end: Coordinate }

// A single cell is a range whose spans start and end alike.
pub data Range { rows: Span, columns: Span }

// Whether `to` is what `from` becomes when its formula is copied `distance` lines further on.
spec fn coordinate_copies(from: Coordinate, distance: Int, to: Coordinate) -> Bool {
  to.is_fixed == from.is_fixed and to.line == from.line + if from.is_fixed { 0 } else { distance }
}

// A spreadsheet swaps the ends when one passes the other, so A$5:A6 copied up twice is A4:A$5.
spec fn span_copies(from: Span, distance: Int, to: Span) -> Bool {
  (coordinate_copies(from.start, distance, to.start)
      and coordinate_copies(from.end, distance, to.end))
    or (coordinate_copies(from.start, distance, to.end)
      and coordinate_copies(from.end, distance, to.start))
}

// Whether copying a formula from `source` to `target` turns the range `from` into `to`.
pub spec fn range_copies(from: Range, source: Position, to: Range, target: Position) -> Bool {
  span_copies(from.rows, target.row - source.row, to.rows)
    and span_copies(from.columns, target.column - source.column, to.columns)
}

type Offset = Int where -max_row <= it <= max_row

// A coordinate as its formula's cell sees it: the line itself if it's fixed, or else how far away
// that is.
data Step { is_fixed: Bool, amount: Offset }

// The ends of a span, in an order that doesn't depend on how they were written.
data Steps { one: Step, other: Step }

// What a range has in common with all of its copies.
pub data Relative { rows: Steps, columns: Steps }

fn Coordinate.step_from(self, origin: Line) -> Step {
  Step { is_fixed: @is_fixed, amount: if @is_fixed { @line } else { @line - origin } }
}

fn Span.steps_from(self, origin: Line) -> Steps {
  start = @start.step_from(origin)
  end = @end.step_from(origin)
  is_in_order = if start.is_fixed == end.is_fixed {
    start.amount <= end.amount
  } else {
    start.is_fixed
  }

  if is_in_order { Steps { one: start, other: end } } else { Steps { one: end, other: start } }
}

pub fn Range.relative_to(self, origin: Position) -> Relative {
  Relative { rows: @rows.steps_from(origin.row), columns: @columns.steps_from(origin.column) }
}

pub proof fn only_copies_look_alike(from: Range, source: Position, to: Range, target: Position) {
  claim (from.relative_to(source) == to.relative_to(target))
    == range_copies(from, source, to, target)
}

fn Coordinate.moved(self, distance: Offset, last_line: Line) -> Coordinate? {
  if @is_fixed { return self }
  line = try Line.of(@line + distance)
  if line > last_line { none } else { Coordinate { line, is_fixed: false } }
}

fn Span.moved(self, distance: Offset, last_line: Line) -> Span? {
  start = try @start.moved(distance, last_line)
  end = try @end.moved(distance, last_line)
  if start.line <= end.line { Span { start, end } } else { Span { start: end, end: start } }
}

// Returns the range after its formula is copied, or none if that takes it off the sheet.
pub fn Range.copied(self, source: Position, target: Position) -> Range? {
  claim if result is some(moved) { range_copies(self, source, moved, target) }

  Range {
    rows: try @rows.moved(target.row - source.row, max_row),
    columns: try @columns.moved(target.column - source.column, address.max_column),
  }
}

// How a range is written: B2, B2:C5, B:C or 2:5.
pub type Shape = cell | cells | columns | rows

fn parse_coordinate(text: Str, parse_line: fn(Str) -> Line?) -> Coordinate? {
  Coordinate { line: try parse_line(text.trim_prefix("$")), is_fixed: text.starts_with("$") }
}

// Reads a reference to one cell, such as $B2.
pub fn parse_cell(text: Str) -> Range? {
  position = try address.parse_position(text)
  row = Coordinate { line: position.row, is_fixed: text.trim_prefix("$").has('$') }
  column = Coordinate { line: position.column, is_fixed: text.starts_with("$") }
  Range { rows: Span { start: row, end: row }, columns: Span { start: column, end: column } }
}

fn whole_span(last_line: Line) -> Span {
  Span {
    start: Coordinate { line: 1, is_fixed: true },
    end: Coordinate { line: last_line, is_fixed: true },
  }
}

// Reads a range from what's on each side of its colon.
pub fn parse_range(first: Str, second: Str) -> (Range, Shape)? {
  if parse_cell(first) is some(start) and parse_cell(second) is some(end) {
    rows = Span { start: start.rows.start, end: end.rows.end }
    return (
      Range { rows, columns: Span { start: start.columns.start, end: end.columns.end } },
      :cells,
    )
  }

  if parse_coordinate(first, address.parse_column) is some(start) {
    end = try parse_coordinate(second, address.parse_column)
    return (Range { rows: whole_span(max_row), columns: Span { start, end } }, :columns)
  }

  rows = Span {
    start: try parse_coordinate(first, address.parse_row),
    end: try parse_coordinate(second, address.parse_row),
  }

  (Range { rows, columns: whole_span(address.max_column) }, :rows)
}

fn Coordinate.row_text(self) -> Text {
  if @is_fixed { "${@line}" } else { "{@line}" }
}

fn Coordinate.column_text(self) -> Text {
  name = address.column_name(@line)
  if @is_fixed { "${name}" } else { name }
}

pub fn Range.text(self, shape: Shape, joint: Str = ":") -> Text {
  (left, top) = (@columns.start.column_text(), @rows.start.row_text())
  (right, bottom) = (@columns.end.column_text(), @rows.end.row_text())
  match shape {
    :cell => "{left}{top}"
    :cells => "{left}{top}{joint}{right}{bottom}"
    :columns => "{left}{joint}{right}"
    :rows => "{top}{joint}{bottom}"
  }
}

pub fn Span.size(self) -> Int { (@end.line - @start.line).abs() + 1 }

pub fn Range.is_fixed(self) -> Bool {
  @rows.start.is_fixed and @rows.end.is_fixed and @columns.start.is_fixed and @columns.end.is_fixed
}
