import ./workbook

fn pattern_at(cell: Str, source: Str) -> Pattern {
  of(formula.parse(source), address.parse_position(cell) else panic("it's an address"))
}

test "copies share a pattern" {
  expect pattern_at("C2", "=A2*$B$1+SUM(A$1:A2)") == pattern_at("D9", "=B9*$B$1+SUM(B$1:b9)")
  expect pattern_at("C2", "=SUM(Rates!A:A,$A2)") == pattern_at("D9", "=SUM(Rates!B:B,$A9)")
  expect pattern_at("B6", "=SUM(A$5:A6)") == pattern_at("B4", "=SUM(A4:A$5)")
}

test "the same text in another cell isn't a copy, unless all of it is fixed" {
  expect pattern_at("C2", "=A2") != pattern_at("C3", "=A2")
  expect pattern_at("C2", "=$A$2") == pattern_at("C3", "=$A$2")
}

test "a reference that points to the right cell but isn't fixed alike makes another pattern" {
  expect pattern_at("C2", "=$B$1") != pattern_at("C3", each("=B1", "=B$1", "=$B1"))
  expect pattern_at("C2", "=B2") != pattern_at("C3", each("=$B3", "=B$3"))
}

test "other numbers, quoted text, sheets or shapes of range make another pattern" {
  expect pattern_at("C2", `=Plan!A2*1.02&"A2"`) != pattern_at(
    "C3",
    each(
      `=Plan!A3*1.03&"A2"`,
      `=Plan!A3*1.02&"A3"`,
      `=Plan!A3*1.02&"a2"`,
      `=Rates!A3*1.02&"A2"`,
      `=A3*1.02&"A2"`,
      `=Plan!A3:A3*1.02&"A2"`,
      `=Plan!A3*1.02&"A2 "`,
      `='Plan'!A3*1.02&"A2"`,
    ),
  )
}

fn are_alike(one: Str, other: Str) -> Bool { pattern_at("C2", one) == pattern_at("C2", other) }

test "other spacing and capitals make the same pattern" {
  (one, other) = each(
    (`=Plan!A2*1.02&"A2"`, `=Plan!A2 *1.02&"A2"`),
    ("=IF(A1<=-5%,TRUE,1E+5)", "=\tif(\n  a1 <= - 5 % ,\n  true , 1e+5\n) "),
    ("=Größe!A1+'Ann''s plan'!Höhe", "=GRÖßE!A1 + 'ANN''S PLAN'!HÖHE"),
    ("=SUM(Jan:Dec!A1,Plan!A1:Plan!B2)", "=SUM( JAN:dec!A1, PLAN!A1:PLAN!B2 )"),
    ("=Rate+Rate", "=Rate+RATE"),
    ("=SUM(A1:B5 B2:C3)", "=SUM(A1:B5 \n\tB2:C3)"),
    ("=SUM(A1:INDEX(A:A,5))", "=SUM(A1 : index(a:a, 5))"),
    (`{=SUM({1,2;3,4}*@A1#)}`, `{= SUM( { 1, 2; 3, 4 } * @ A1# ) }`),
    (`=IF(A1="""",#N/A,"'")&B1`, `=if(A1 = """", #N/A, "'") & B1`),
    (`='a"b'!A1+T[a'"]+1`, `='A"B'!A1 + t[A'"] + 1`),
    ("=Staff[[#All],[Net pay]]", "=STAFF[ [#all], [net pay] ]"),
    ("=[Old.xlsx]Plan!A1", "= [OLD.XLSX]plan!A1"),
    ("=SUM(A1:A5)", "=SUM(A1 : A5)"),
    ("=Plan!A1", "=Plan! A1"),
    ("=Jan:Dec!A1+Jan : Dec!B1", "=Jan : Dec!A1+Jan:Dec!B1"),
    ("=Jan:Dec!Rate", "=Jan : Dec!Rate"),
    ("=Plan!A1:Plan!A5+#REF!A1", "=Plan ! A1 : Plan ! A5+#REF! A1"),
  )
  expect are_alike(one, other)
}

test "spacing and capitals count where they could mean something" {
  (one, other) = each(
    (`="a b"`, `="ab"`),
    (`="a b"`, `="a  b"`),
    (`="a b"`, "=\"a\nb\""),
    (`="a"", b"`, `="a"",b"`),
    (`="a" "b"`, `="a""b"`),
    (`=T[a']]&"Yes"`, `=T[a']]&"YES"`),
    (`="Yes`, `="YES`),
    ("='Q - 1'!A1", "='Q-1'!A1"),
    ("='Q 1'!Rate", "='Q  1'!Rate"),
    ("='[a - b.xlsx]S'!A1", "='[a-b.xlsx]S'!A1"),
    ("=Staff[Pay - net]", "=Staff[Pay-net]"),
    ("=Staff[[a'] b]]", "=Staff[[a']b]]"),
    ("='Jan : Dec'!A1", "='Jan:Dec'!A1"),
    ("='Plan '!A1", "='Plan'!A1"),
    (`="Plan! A1 : A5"`, `="Plan!A1:A5"`),
    ("=Staff[Pay : net !]", "=Staff[Pay:net!]"),
    ("=#NUM! A1", "=#NUM!A1"),
    ("=Net Pay", "=NetPay"),
    ("=1 000", "=1000"),
    ("=(A1:B5) (B2:C3)", "=(A1:B5)(B2:C3)"),
    ("=Pay (B2:C3)", "=Pay(B2:C3)"),
    ("=Rate (B2:C3)", "=RATE(B2:C3)"),
    ("=A1< >2", "=A1<>2"),
    ("=A1+\u{a0}1", "=A1+1"),
    ("=Größe", "=GRÖSSE"),
  )
  expect not are_alike(one, other)
}

test "spacing and capitals count where they change how a formula is read" {
  (one, other) = each(
    ("=SUM(A1:A5)", "=SUM (A1:A5)"),
    ("=Jan:Jan!Rate", "=Jan:JAN!Rate"),
    ("=Plan!A1:Plan!A5", "=Plan!A1:PLAN!A5"),
    ("=#N/A", "=#n/a"),
  )
  expect not are_alike(one, other)
}

// A model of copying, which writes a formula's text from its parts and never reads one.
type Near = Int where 0 <= it <= 2
data Axis { is_fixed: Bool, line: Near }
data Term { row: Axis, column: Axis, is_added: Bool }

fn Axis.dollar(self) -> Str {
  if @is_fixed { "$" } else { "" }
}

// The lines are in the middle of the sheet, so that a copy never leaves it.
fn Axis.after(self, distance: Int) -> Int {
  5 + @line + if @is_fixed { 0 } else { distance }
}

fn text_after_copying(terms: [Term], down: Int, right: Int) -> Text {
  var text = "=1"
  for term in terms {
    letter = Char(u8(Int('A') + term.column.after(right)))
    text.add(if term.is_added { "+" } else { "*" })
    text.add("{term.column.dollar()}{letter}{term.row.dollar()}{term.row.after(down)}")
  }

  text
}

test "patterns are equal just when the model's copy has the other's text" (
  terms: List<Term>,
  change: (u8, Term)?,
  down: Near,
  right: Near,
  slip: Near,
) {
  var others = terms
  if change is some((at, term)) and not others.is_empty() { others[Int(at) % others.size] = term }
  other = text_after_copying(others, down + slip / 2, right)
  first = of(formula.parse(text_after_copying(terms, 0, 0)), Position { row: 3, column: 3 })
  second = of(formula.parse(other), Position { row: 3 + down, column: 3 + right })
  expect (first == second) == (text_after_copying(terms, down, right) == other)
}

test "cells with one pattern are of one kind" {
  book = workbook.parse("S!A1\tAge\nS!A2\t=A1\nS!A3\t=A1\nS!A4\t=A3\nS!A5\t7")
  expect kinds_of(book.cells) == [:text, :formula(1), :formula(2), :formula(1), :number]
}
