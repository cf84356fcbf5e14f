import random
import ./address { Position }
import ./app { App }
import ./drawn
import ./model { Model }
import ./sketch
import ./workbook

fn listed(drawing: Str) -> List<Text> {
  found = Model(sketch.book_of(drawing))
  found.breaks.map(
    each => "{each.cells.text()} {each.setting} {found.blocks[each.host].bounds.text()}"
  )
}

test "neighboring breaks of one kind are one entry" {
  expect listed("AAA AAA 555 AAA AAA") == ["A3:C3 inside A1:C5"]
  expect listed("AAA5QAAA") == ["D1 inside A1:H1", "E1 inside A1:H1"]
}

test "neighboring missing cells are one entry, whichever lines find them" {
  expect listed("AAAAAAA AAAAAAA AA...AA AA...AA AAAAAAA AAAAAAA") == ["C3:E4 inside A1:G6"]
  expect listed("AAAAAAA. AAAAAAA. AA...AAA AA...AA. AAAAAAA. AAAAAAA.") == ["C3:E4 inside A1:H6"]
}

test "missing cells count against the copies, as typed ones do" {
  expect listed("55555555 AAAQ.AAA") == ["D2 inside A2:H2", "E2 inside A2:H2"]
  expect listed("555555 A...AA").is_empty()
}

test "an empty cell separates tables unless its line has a number or a formula on that sheet" {
  expect listed(each("AA.AA", "..t.. AA.AA", "..5... AA..AA")).is_empty()
  expect listed("..5.. ..... AA.AA") == ["C3 inside A3:E3"]
  export_text = "S!A1\t=1\nS!A2\t=1\nS!A4\t=1\nS!A5\t=1\nT!B3\t5"
  expect Model(workbook.parse(export_text)).breaks.is_empty()
}

test "a missing cell ends a run's edge, and isn't listed there" {
  expect listed("5555555555 AAAAAAA5.5") == ["H2 edge A2:G2"]
}

test "two copies don't claim a missing cell that ends the line across them" {
  expect listed("ABA ABA ABA A.A").is_empty()
  expect listed("ABA ABA A.A ABA ABA") == ["B3 inside B1:B5"]
}

test "breaks inside a block come before those at an edge" {
  expect listed("AAA5. ..... BB5BB") == ["C3 inside A3:E3", "D1 edge A1:C1"]
}

test "each break is in exactly one entry, and no other cell is" (symbols: List<u8>) {
  rows = symbols.chunks(5).map(row => row.map(symbol => "{Char("AAAAB5t."[symbol % 8])}").join(""))
  found = Model(sketch.book_of(rows.join(" ")))
  for at, cell in found.book.cells {
    entries = found.breaks.count(each => each.cells.has(cell.place))
    expect entries == if found.blames[at] is none { 0 } else { 1 }
  }
}

// Whether the page of breaks has this cell, as one that's inside a block.
fn is_listed(drawing: Str, row: Int, column: Int) -> Bool {
  found = Model(sketch.book_of(drawing))
  var state = App(found)
  state.open(found, :breaks)
  place = Place { sheet: 0, position: Position { row: row + 1, column: column + 1 } }
  state.rows.any(
    each => each.topic(found) is :entry(entry)
      and entry.cells.has(place)
      and entry.setting is :inside
  )
}

test "one stray cell with two copies on each side is listed, whatever is around it" (seed: u64) {
  var rng = random.new(seed)
  (height, width) = (rng.between(1, 16), rng.between(5, 24))
  var rows = sketch.random_rows(edit rng, height, width)
  (row, column) = (rng.below(height), rng.between(2, width - 3))
  for near in column - 2..=column + 2 { rows[row][near] = 'A' }
  rows[row][column] = if rng.chance(0.5) { '5' } else { 'Q' }
  drawing = sketch.of_rows(rows)
  expect is_listed(drawing, row, column)
  expect is_listed(sketch.turned(drawing), column, row)
}

test "a stray cell between pairs of copies is listed, even if it's in a table that crosses them" {
  stray = each("5", "Q")
  (above, below) = (each(".", "5", "t", "A", "B"), each(".", "5", "t", "A", "B"))
  flank = each(".", "5", "A", "B")
  drawing = [
    "{flank}{flank}{above}{flank}{flank} ".repeat(5),
    "AA{stray}AA",
    " {flank}{flank}{below}{flank}{flank}".repeat(5),
  ].join("")

  expect is_listed(drawing, 5, 2) and is_listed(sketch.turned(drawing), 2, 5)
}

fn place_at(row: Int, column: Int, is_turned: Bool) -> Place {
  (down, right) = if is_turned { (column, row) } else { (row, column) }
  Place { sheet: 0, position: Position { row: down + 1, column: right + 1 } }
}

test "typed or missing cells with two copies on each side are listed, however many they are" (
  seed: u64,
) {
  var rng = random.new(seed)
  length = rng.between(1, 30)
  (height, width) = (rng.between(1, 8), length + rng.between(4, 16))
  var rows = sketch.random_rows(edit rng, height, width)
  (row, start) = (rng.below(height), rng.between(2, width - length - 2))
  end = start + length
  strays = each("55t", ".", "5t..").char_list()
  for column in start - 2..end + 2 { rows[row][column] = 'A' }
  for column in start..end { rows[row][column] = strays[rng.below(strays.size)] }

  // An empty cell is missing only if its column has a number or a formula, however far away.
  if strays.has('.') {
    rows.push(List.filled(width, '.'))
    rows.push(List.filled(width, "5B".char_list()[rng.below(2)]))
  }

  drawing = sketch.of_rows(rows)
  is_turned = each(false, true)
  found = Model(sketch.book_of(if is_turned { sketch.turned(drawing) } else { drawing }))
  for column in start..end {
    place = place_at(row, column, is_turned)
    expect found.breaks.count(each => each.cells.has(place) and each.setting is :inside) == 1
  }

  // The block carries on, unless these copies are themselves breaks in a larger pattern.
  flanks = [place_at(row, start - 1, is_turned), place_at(row, end, is_turned)]
  if not flanks.any(place => found.breaks.any(each => each.cells.has(place))) {
    expect found.block_at(flanks[0]) == found.block_at(flanks[1])
  }
}

// The patterns that this place is listed under, each with its setting.
fn verdicts(found: Model, place: Place) -> List<(Text, Setting)> {
  found.breaks
    .filter(each => each.cells.has(place))
    .map(each => (Text(found.first_cell(each.host).source.cut('*').1 else ""), each.setting))
}

test "an empty cell is listed just when it's missing, and a number there would be inside a run" (
  seed: u64,
) {
  set_time_limit(120s)
  var rng = random.new(seed)
  (height, width) = (rng.between(1, 9), rng.between(3, 9))
  var rows = sketch.random_rows(edit rng, height, width)
  for _ in 0..rng.below(height * width / 3 + 1) { rows[rng.below(height)][rng.below(width)] = '.' }

  found = Model(sketch.book_of(sketch.of_rows(rows)))
  for row in 0..height {
    for column in 0..width {
      if rows[row][column] != '.' { continue }
      place = place_at(row, column, false)
      if rows[row].all(symbol => symbol is '.' | 't')
          or rows.all(line => line[column] is '.' | 't') {
        expect verdicts(found, place).is_empty()
        continue
      }

      var typed = copy rows
      typed[row][column] = '5'
      expect verdicts(found, place)
        == verdicts(Model(sketch.book_of(sketch.of_rows(typed))), place)
          .filter(each => each.1 is :inside)
    }
  }
}

// A name or a sheet may be written in either case.
fn messages(reasons: [Reason]) -> Set<Text> {
  Set.of(reasons.map(reason => reason.message().lower_ascii()))
}

// model.tests checks that the rest of these workbooks' references are followed.
test "all that a drawn formula can't follow is listed for its block, and nothing else is" (
  seed: u64,
) {
  drawing = drawn.workbook(seed)
  found = Model(workbook.parse(drawing.export_text))
  for at, cell in drawing.cells {
    entries = found.unfollowed.filter(each => each.block == found.partition.group_of[at])
    expect messages(entries.map(each => each.reason)) == messages(drawing.reasons_of(cell))
    expect messages(found.all_reads[at].reasons) == messages(drawing.reasons_of(cell))
  }
}

// The cells that are breaks, each with the letter of the pattern that it's listed under.
fn blamed(drawing: Str) -> List<(Position, Char)> {
  symbols = drawing.char_list().filter(symbol => symbol is not '.' | ' ')
  found = Model(sketch.book_of(drawing))
  found.breaks.map(each => (each.cells.corner().position, symbols[found.blocks[each.host].first]))
}

// Each line of the table has its own pattern, and is longer than the table is wide.
test "a stray cell breaks its own line's pattern, and changes nothing else" (seed: u64) {
  var rng = random.new(seed)
  (count, length) = (rng.between(1, 6), rng.between(10, 14))
  lines = List.filled_by(count, _ => "AABC".char_list()[rng.below(4)])
  var rows = lines.map(symbol => List.filled(length, symbol))
  (line, along) = (rng.below(count), rng.between(1, length - 2))
  sound = sketch.of_rows(rows)
  rows[line][along] = if rng.chance(0.5) { '5' } else { 'Q' }
  broken = sketch.of_rows(rows)

  // Across the lines AACACC, either pattern could be breaking the other, and a stray tips that.
  has_rivals = Set.of(lines).count(symbol => lines.count(each => each == symbol) >= 3) == 2
  for (before, after, stray) in [
    (sound, broken, Position { row: line + 1, column: along + 1 }),
    (sketch.turned(sound), sketch.turned(broken), Position { row: along + 1, column: line + 1 }),
  ] {
    expect blamed(after).has((stray, lines[line]))
    if has_rivals { continue }
    (was, now) = (Model(sketch.book_of(before)), Model(sketch.book_of(after)))
    expect now.blocks.size == was.blocks.size + 1
    for at, cell in now.book.cells {
      if was.blames[at] is none {
        expect (now.blames[at] is none) == (cell.place.position != stray)
      }
    }
  }
}

// An argument as it's written in the row `row`, with its height and width if they're plain to see.
fn argument(pick: Int, row: Int) -> (Text, (Int, Int)?) {
  choices: List<(Text, (Int, Int)?)> = [
    ("$A$1:$A$3", (3, 1)),
    ("B{row + 2}:B{row}", (3, 1)),
    (" 'a, (b'!$B$2:$B$4\n\t", (3, 1)),
    ("S!$A$1:S!$C$1", (1, 3)),
    ("C{row}", (1, 1)),
    ("A$1:A{row}", (row, 1)),
    ("A:A", (1_048_576, 1)),
    ("$1:$1", (1, 16_384)),
    ("Three", (3, 1)),
    ("one", (1, 1)),
    ("'a, (b'!Three", (1, 3)),
    ("Chosen", none),
    ("Doubled", none),
    ("INDEX($A$1:$A$3,1,1)", none),
    ("IF(1,$A$1:$A$3,C{row})", none),
    ("$A$1:$A$3 $A$2:$A$4", none),
    ("$A$1.:$A$3", none),
    ("@$A$1:$A$3", none),
    ("Three(1)", none),
  ]

  choices[pick % choices.size]
}

const names_for_arguments = """
  'a, (b'!Three\t=$A$1:$C$1
  Three\t=S!$D$1:$D$3
  One\t= S!$D$1
  Chosen\t=CHOOSE(1,S!$D$1:$D$3)
  Doubled\t=S!$D$1:$D$3*2
  """

// These have commas, brackets and references that are no part of the call's own.
const criteria: List<Text> = [
  `">0"`,
  `"a"",b),"`,
  "MAX($A$1,2)",
  "\{1,2;3,4}",
  `SUMIF($A$1:$A$3,"(")`,
  "",
]

test "a block is listed just when one of its SUMIFs has ranges that aren't plainly alike" (
  seed: u64,
) {
  var rng = random.new(seed)
  for _ in 0..10 {
    (first, third) = (rng.below(1000), rng.below(1000))
    (function, criterion) =
      (["SUMIF", "averageif"][rng.below(2)], criteria[rng.below(criteria.size)])
    (opening, ending) =
      [("=", ""), ("\{=1+MAX(2,", ",$A$9)}"), ("=SUMIF($A$1,", ",$B$1)")][rng.below(3)]
    (top, count) = (rng.between(1, 3), rng.between(1, 3))
    var export_text = "{names_for_arguments}\n", is_in_doubt = false
    for row in top..top + count {
      ((tested, tested_size), (added, added_size)) = (argument(first, row), argument(third, row))
      export_text.add("S!H{row}\t{opening}{function}({tested},{criterion},{added}){ending}\n")
      if tested_size is none or tested_size != added_size { is_in_doubt = true }
    }

    found = Model(workbook.parse(export_text))
    expect found.blocks.size == 1
    expect found.unfollowed.size == if is_in_doubt { 1 } else { 0 }
  }
}
