import ./workbook

fn pattern_at(cell: Str, source: Str) -> Pattern {
  of(formula.parse(source), address.parse_position(cell) else panic("it's an address"))
}

test "copies share a pattern" {
  expect pattern_at("C2", "=A2*$B$1+SUM(A$1:A2)") == pattern_at("D9", "=B9*$B$1+SUM(B$1:b9)")
  expect pattern_at("C2", "=SUM(Rates!A:A,$A2)") == pattern_at("D9", "=SUM(Rates!B:B,$A9)")
  expect pattern_at("B6", "=SUM(A$5:A6)") == pattern_at("B4", "=SUM(A4:A$5)")
}

test "the same text in another cell isn't a copy, unless all of it is fixed" {
  expect pattern_at("C2", "=A2") != pattern_at("C3", "=A2")
  expect pattern_at("C2", "=$A$2") == pattern_at("C3", "=$A$2")
}

test "a reference that points to the right cell but isn't fixed alike makes another pattern" {
  expect pattern_at("C2", "=$B$1") != pattern_at("C3", each("=B1", "=B$1", "=$B1"))
  expect pattern_at("C2", "=B2") != pattern_at("C3", each("=$B3", "=B$3"))
}

test "any other difference makes another pattern" {
  expect pattern_at("C2", `=Plan!A2*1.02&"A2"`) != pattern_at(
    "C3",
    each(
      `=Plan!A3*1.03&"A2"`,
      `=Plan!A3*1.02&"A3"`,
      `=Plan!A3*1.02&"a2"`,
      `=Rates!A3*1.02&"A2"`,
      `=A3*1.02&"A2"`,
      `=Plan!A3:A3*1.02&"A2"`,
      `=Plan!A3 *1.02&"A2"`,
    ),
  )
}

// A model of copying, which writes a formula's text from its parts and never reads one.
type Near = Int where 0 <= it <= 2
data Axis { is_fixed: Bool, line: Near }
data Term { row: Axis, column: Axis, is_added: Bool }

fn Axis.dollar(self) -> Str {
  if @is_fixed { "$" } else { "" }
}

// The lines are in the middle of the sheet, so that a copy never leaves it.
fn Axis.after(self, distance: Int) -> Int {
  5 + @line + if @is_fixed { 0 } else { distance }
}

fn text_after_copying(terms: [Term], down: Int, right: Int) -> Text {
  var text = "=1"
  for term in terms {
    letter = Char(u8(Int('A') + term.column.after(right)))
    text.add(if term.is_added { "+" } else { "*" })
    text.add("{term.column.dollar()}{letter}{term.row.dollar()}{term.row.after(down)}")
  }

  text
}

test "patterns are equal just when the model's copy has the other's text" (
  terms: List<Term>,
  change: (u8, Term)?,
  down: Near,
  right: Near,
  slip: Near,
) {
  var others = terms
  if change is some((at, term)) and not others.is_empty() { others[Int(at) % others.size] = term }
  other = text_after_copying(others, down + slip / 2, right)
  first = of(formula.parse(text_after_copying(terms, 0, 0)), Position { row: 3, column: 3 })
  second = of(formula.parse(other), Position { row: 3 + down, column: 3 + right })
  expect (first == second) == (text_after_copying(terms, down, right) == other)
}

test "cells with one pattern are of one kind" {
  book = workbook.parse("S!A1\tAge\nS!A2\t=A1\nS!A3\t=A1\nS!A4\t=A3\nS!A5\t7")
  expect kinds_of(book.cells) == [:text, :formula(1), :formula(2), :formula(1), :number]
}
