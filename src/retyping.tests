// Workbooks in which some formulas are typed differently from their neighbors.
import random
import unicode
import ./drawn
import ./model { Model }
import ./workbook
import ./samples { filled, mark_of, members, model_of, report_of, row_at, tabbed }
import ./reads
import ./formula
import ./pattern

// Each block of formulas, with how many it has.
fn blocks_of(model: Model) -> List<Text> {
  model.blocks
    .filter(block => model.book.cells[block.first].content is :formula(_))
    .map(block => "{model.region_text(block.bounds)} {block.cell_count}")
}

fn breaks_of(model: Model) -> List<Text> { model.breaks.map(each => model.region_text(each.cells)) }

test "a formula with other spacing joins its block" {
  model = model_of(members([("S!B10", "= A10 / 60"), ("S!B20", "=A20\n\t/60")]))
  expect blocks_of(model) == ["S!B2:B31 30", "S!C2:C31 30"] and breaks_of(model).is_empty()
}

test "a formula with other capitals joins its block, and reads the same name" {
  model = model_of(
    members(
      [("Basis!B1", "3"), ("Rate", "=Basis!$B$1")]
        + filled('C', 2, 16, "=ROUND(B#*Rate,2)")
        + filled('C', 17, 31, "=round( B# * RATE, 2 )")
    )
  )

  expect blocks_of(model) == ["S!B2:B31 30", "S!C2:C31 30"]
  (rate, cost) = (row_at(model, :blocks, "Basis!B1").item, row_at(model, :blocks, "S!C2:C31").item)
  expect model.first_cell(cost).source == "=ROUND(B2*Rate,2)" and model.readers(rate) == [cost]
  expect model.breaks.is_empty() and model.unfollowed.is_empty()
}

test "a formula that differs in more than spacing or capitals is odd, even if its result is equal" {
  model = model_of(members([
    ("S!B5", "=A5/60.0"),
    ("S!B10", "=(A10/60)"),
    ("S!B15", "=+A15/60"),
    ("S!B20", "= $A20 / 60"),
    ("S!C10", "=2 * B10"),
  ]))

  odd: List<Text> = ["S!B5", "S!B10", "S!C10", "S!B15", "S!B20"]
  expect breaks_of(model) == odd
  expect blocks_of(model) == ["S!B2:B31 26", "S!C2:C31 29"] + odd.map(cell => "{cell} 1")
}

test "retyped formulas count among the copies when breaks are found" {
  spaced = filled('B', 3, 31, "=A# / 60").chunks(2).map(pair => pair[0])
  model = model_of(members(spaced + filled('B', 10, 12, "7")))
  expect blocks_of(model) == ["S!B2:B31 27", "S!C2:C31 30"] and breaks_of(model) == ["S!B10:B12"]
}

fn copy_gives(model: Model) -> List<Text> {
  model.breaks.filter_map(each => model.expected_formula(each.cells.corner()))
}

test "what a copy gives is typed as the first cell of the broken block is" {
  model =
    model_of(members([("S!B2", "=A2 / 60"), ("S!B10", each("7", "")), ("S!B20", "=A20 / 80")]))
  expect blocks_of(model)[0] == "S!B2:B31 28" and breaks_of(model) == ["S!B10", "S!B20"]
  expect copy_gives(model) == ["=A10 / 60", "=A20 / 60"]
}

test "what a copy gives has its addresses in capitals" {
  model = model_of(members(filled('B', 2, 31, "=abs(a#)") + [("S!B10", "7")]))
  expect copy_gives(model) == ["=abs(A10)"]
}

test "where a range's corners meet, what a copy gives has them in its neighbor's order" {
  var export_text = ""
  for letter in "ABCDEFGHI".chars {
    export_text.add("S!{letter}4\t=SUM(T!{letter}4:{letter}$5)\n")
    export_text.add(
      "S!{letter}5\t{if letter == 'E' { "7" } else { "=SUM(T!{letter}$5:{letter}5)" }}\n"
    )
  }

  expect copy_gives(model_of(export_text)) == ["=SUM(T!E$5:E5)"]
}

test "page 3 lists a block once for each reason, spelled as in its first cell" {
  changes = filled('C', 2, 16, "=B#*Other!$A$1") + filled('C', 17, 31, "=B# * OTHER!$A$1")
  expect report_of(members(changes)) == tabbed([
    "open | block | S!B2:B31 | Pension | =A2/60 |",
    "open | block | S!C2:C31 | Cost | =B2*Other!$A$1 |",
    "open | unfollowed | S!C2:C31 | Cost | the sheet Other isn't in the export |",
  ])
}

fn reasons(export_text: Str) -> List<Text> {
  model_of(export_text).unfollowed.map(each => each.reason.message())
}

test "page 3 spells a name or a run of sheets as the block's first cell does, and lists it once" {
  expect reasons("T!A1\t1\nS!A1\t=höhe+SUM(t:S!B1)\nS!A2\t=HÖHE+SUM(T:s!B2)")
    == ["t:S goes by the order of the sheets in the export", "the name höhe isn't in the export"]
}

test "a second spelling is listed only if every copy has it" {
  (old_sheet, capitals) =
    (Text("the sheet Old isn't in the export"), Text("the sheet OLD isn't in the export"))
  expect reasons("S!A1\t=Old!A1+OLD!B1\nS!A2\t=Old!A2+OLD!B2") == [old_sheet, capitals]
  expect reasons("S!A1\t=Old!A1+OLD!B1\nS!A2\t=Old!A2+Old!B2") == [old_sheet]
  expect reasons("S!A1\t=Old!A1+Old!B1\nS!A2\t=OLD!A2+OLD!B2") == [old_sheet]
}

test "a reason that only a later copy has is still listed" {
  expect reasons("S!A1\t=SUMIF(B$1:B1,1,C1)\nS!A2\t=sumif( B$1:B2, 1, C2 )")
    == [reads.Reason.stretched.message()]
}

test "retyping a cell changes its row" {
  first = model_of(members())
  marks = [
    mark_of(first, :blocks, "S!B2:B31", :checked, "ok"),
    mark_of(first, :blocks, "S!C2:C31", :checked, ""),
  ]

  expect report_of(members([("S!B10", "= A10 / 60")]), marks) == tabbed([
    "changed | block | S!B2:B31 | Pension | =A2/60 | ok",
    "checked | block | S!C2:C31 | Cost | =B2*2 |",
  ])
}

fn folded_reasons(model: Model) -> Set<(Size, Text)> {
  Set.of(model.unfollowed.map(each => (each.block, unicode.lower(each.reason.message()))))
}

test "retyping a drawn workbook changes no block, break or reason, nor what any cell reads" (
  seed: u64,
) {
  var rng = random.new(seed)
  drawing = drawn.workbook(seed)
  (before, after) = (model_of(drawing.export_text), model_of(drawing.untidy_export(edit rng)))
  expect after.partition.groups == before.partition.groups
  expect after.blames == before.blames and after.breaks == before.breaks
  expect after.all_reads.map(each => each.regions) == before.all_reads.map(each => each.regions)
  expect folded_reasons(after) == folded_reasons(before)
}

const fragments: List<Text> = [
  "A1", "$B$2", "C", "7", "Plan", "Jan", "Rate", "!", ":", "'", "\"", "[", "]", "#REF!", "#N/A",
  "#", "(", ")", "+", ",", ".", "SUMIF", "LOG10",
]

// The spaces and capitals go anywhere, so some of these changes aren't mere retyping.
test "two jumbles that share a pattern read the same cells, and are in doubt alike" (seed: u64) {
  var rng = random.new(seed)
  book = workbook.parse("Jan!A1\t1\nPlan!A1\t1\nRate\t=Plan!$C$3\nJan!Rate\t=$D$4\nA\t=$E$5")
  position = book.cells[0].place.position
  for _ in 0..200 {
    var usual = "=", other = "="
    for _ in 0..rng.between(1, 8) {
      fragment = fragments[rng.below(fragments.size)]
      usual.add(fragment)
      if rng.chance(0.2) { other.push(' ') }
      other.add(if rng.chance(0.2) { fragment.lower_ascii() } else { fragment })
    }

    (one, two) = (formula.parse(usual), formula.parse(other))
    if pattern.of(one, position) != pattern.of(two, position) { continue }
    (first, second) = (reads.follow(book, one, 0), reads.follow(book, two, 0))
    expect (usual, Set.of(first.regions)) == (usual, Set.of(second.regions))
    expect (usual, first.reasons.is_empty()) == (usual, second.reasons.is_empty())
  }
}

const whole_parts: List<Text> = [
  "A1",
  "$B$2",
  "C",
  "7",
  "Plan",
  "Jan",
  "'Jan'",
  "[Old.xlsx]",
  "Rate",
  `"a ! b"`,
  "!",
  "!",
  "!",
  ":",
  ":",
  ":",
  ".",
  "(",
  ")",
  "+",
  " ",
  "SUMIF(A1:B2,1,",
  "INDEX(",
]

const spacings: List<Text> = ["", " ", "\t", "\n", " \n "]

test "spacing beside any ! or : of a jumble changes neither its pattern nor what it reads" (
  seed: u64,
) {
  var rng = random.new(seed)
  book = workbook.parse("Jan!A1\t1\nPlan!A1\t1\nRate\t=Plan!$C$3\nJan!Rate\t=$D$4")
  position = book.cells[0].place.position
  for _ in 0..200 {
    var usual = "=", spaced = "="
    for _ in 0..rng.between(1, 9) {
      part = whole_parts[rng.below(whole_parts.size)]
      (before, after) = (spacings[rng.below(spacings.size)], spacings[rng.below(spacings.size)])
      usual.add(part)
      spaced.add(if part is "!" | ":" { before + part + after } else { part })
    }

    (one, two) = (formula.parse(usual), formula.parse(spaced))
    expect (spaced, reads.follow(book, two, 0)) == (spaced, reads.follow(book, one, 0))
    expect (spaced, pattern.of(two, position)) == (spaced, pattern.of(one, position))
  }
}
