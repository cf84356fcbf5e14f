import random
import ./sketch

// Redraws a sketch with ! for each break inside a run, and ? for each at an edge.
fn flagged(drawing: Str) -> Text {
  book = sketch.book_of(drawing)
  blames = survey(book, pattern.kinds_of(book.cells)).blames
  sketch.redrawn(drawing, (cell, symbol) => match blames[cell]?.setting {
    none => symbol
    some(:inside) => '!'
    some(:edge) => '?'
  })
}

// Rows and columns are treated alike, so each case is tried both ways.
fn check(drawing: Str, expected: Str) {
  expect flagged(drawing) == expected
  expect flagged(sketch.turned(drawing)) == sketch.turned(expected)
}

test "a typed number, typed text or an odd formula among copies is a break" {
  check("AA5AA", "AA!AA")
  check("AAQAA", "AA!AA")
  check("AAtAA", "AA!AA")
  check("A5A", "A!A")
  check("AAA5QAA", "AAA!!AA")
  check("AAA A5A AAA", "AAA A!A AAA")
}

test "a paste of any length is a break, if it has two copies on each side and no formula in it" {
  check("AA555AA", "AA!!!AA")
  check("AA55t5555AA5555AA", "AA!!!!!!!AA!!!!AA")
  drawing = each("A5555AAAA", "AA55Q55AA", "AA555BB")
  check(drawing, drawing)
}

test "a long paste doesn't change what's a break at the ends" {
  check("AAAA555555AA5", "AAAA!!!!!!AA5")
  check("AA555555AAA5", "AA!!!!!!AAA?")
}

test "a whole row of a block that's typed over is found" {
  check("AAA AAA 555 AAA", "AAA AAA !!! AAA")
}

test "uniform blocks and neighboring tables have no breaks" {
  drawing = each("AAA AAA", "5AB 5AB 5AB", "AAABBB", "AAA555A", "AAA.5.AAA", "55Q55")
  check(drawing, drawing)
}

test "columns that take turns aren't breaks in each other" { check("A5ABA A5ABA", "A5ABA A5ABA") }

test "a good cell between two odd ones isn't blamed" {
  check("AAAQAQAAA", "AAA!A!AAA")
  check("AAAAAAAAAAAA55A55A55AAAA", "AAAAAAAAAAAA!!A!!A!!AAAA")
}

test "breaks near the start of a long run are found, as they are near its end" {
  check("A55A55AAAAAAAAAAAA", "A!!A!!AAAAAAAAAAAA")
}

test "a pattern that's common elsewhere is still a break" {
  check("AABAA.BBBBBBBB", "AA!AA.BBBBBBBB")
}

test "a number typed after the last copy is a break at the edge" {
  check("AAA5", "AAA?")
  check("AAAAA55 BBBBB55", "AAAAA?? BBBBB??")
  check("AAAA5A5", "AAAA!A?")
}

test "an end that differs is a break if the line beside it carries on" {
  check("AAAQ 5555", "AAA? 5555")
  check("5AAA BBBB", "?AAA BBBB")
  check("AAAAAAAQQ BBBBBBBBB", "AAAAAAA?? BBBBBBBBB")
}

test "a break at the end of a run doesn't hide the ones beyond it" {
  check("AAAAAAAAQ5 BBBBBBBBBB", "AAAAAAAA?? BBBBBBBBBB")
  check("RQAAAAAAAA BBBBBBBBBB", "??AAAAAAAA BBBBBBBBBB")
  check("AAAAAAAAQT BBBBBBBBBT", "AAAAAAAA?T BBBBBBBBBT")
}

test "headings, starting values and totals aren't breaks" {
  drawing = each("tAAAt", "5AAA", "5AAA 5AAA", "AAAQ", "AAAQ BBBQ", "AAAQ AAAQ TTTT")
  check(drawing, drawing)
}

test "a break that's at an edge one way and inside the other counts as inside" {
  check("AAAA AAA5 AAAA", "AAAA AAA! AAAA")
}

type Symbol = Int where 0 <= it <= 4

test "one stray cell with two copies on each side is listed, whatever else is in its row" (
  before: List<Symbol>,
  after: List<Symbol>,
  is_typed: Bool,
) {
  (left, right) = (
    before.map(symbol => "AB5t."[symbol..symbol + 1]).join(""),
    after.map(symbol => "AB5t."[symbol..symbol + 1]).join(""),
  )
  stray = if is_typed { "7" } else { "Q" }
  expect flagged("{left}AA{stray}AA{right}")[left.size + 2] == '!'
}

// Whether this cell is in a stretch from one copy to another that's over two thirds copies.
fn is_among_copies(line: [Char], at: Int) -> Bool {
  for first in 0..at {
    for last in at + 1..line.size {
      copies = line[first..last + 1].count(symbol => symbol == 'A')
      if line[first] == 'A' and line[last] == 'A' and 3 * copies > 2 * (last + 1 - first) {
        return true
      }
    }
  }

  false
}

// Whether the nearest copy on each side of this cell has another right behind it.
fn is_between_pairs(line: [Char], at: Int) -> Bool {
  text = line.map(symbol => if symbol == 'A' { "A" } else { "5" }).join("")
  text[..at].trim_chars("5").ends_with("AA") and text[at..].trim_chars("5").starts_with("AA")
}

test "a typed cell is inside a run just when it's outnumbered, or between pairs of copies" (
  seed: u64,
) {
  var rng = random.new(seed)
  var line = List<Char>()
  for _ in 0..rng.between(1, 6) {
    line.grow_by(if rng.chance(0.3) { rng.between(5, 20) } else { rng.between(1, 2) }, 'A')
    for _ in 0..rng.between(1, 4) {
      line.push(if rng.chance(0.8) { '5' } else { 't' })
    }
  }

  found = flagged(sketch.of_rows([line]))
  for at, symbol in line {
    is_between_two = 0 < at < line.size - 1 and line[at - 1] == 'A' and line[at + 1] == 'A'
    is_inside = is_between_two or is_among_copies(line, at) or is_between_pairs(line, at)
    expect (found[at] == '!') == (symbol != 'A' and is_inside)
  }
}

fn draw_strays(edit rng: random.Rng) -> List<Char> {
  count = rng.below(6)
  List.filled_by(count, _ => "5QRS".char_list()[rng.below(4)])
}

test "whatever is typed over the ends of a table's line is listed, if copies outnumber it" (
  seed: u64,
) {
  var rng = random.new(seed)
  (first, last) = (draw_strays(edit rng), draw_strays(edit rng))
  line = first + List.filled(2 * (first.size + last.size) + 1, 'A') + last
  other = List.filled(line.size, if rng.chance(0.5) { 'B' } else { '5' })
  drawing = sketch.of_rows([line, other])
  for found in [flagged(drawing), sketch.turned(flagged(sketch.turned(drawing)))] {
    for at, symbol in line { expect (found[at] is '!' | '?') == (symbol != 'A') }
  }
}
