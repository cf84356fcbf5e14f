fn ranges(source: Str) -> List<Text> {
  parse(source).references.map(each => each.range.text(each.slot.shape))
}

fn scopes(source: Str) -> List<Scope> { parse(source).references.map(each => each.slot.scope) }

fn names(source: Str) -> List<Text> { parse(source).names.map(name => name.word) }

test "cells, ranges, whole columns and whole rows are found" {
  expect ranges("=a1+$B$2*SUM(C$3:D4,E:$F,5:6)-G7%")
    == ["A1", "$B$2", "C$3:D4", "E:$F", "5:6", "G7"]
  expect ranges("\{=SUM(A1:B5 B2:C3)&@D1}") == ["A1:B5", "B2:C3", "D1"]
  expect ranges("=SUM(Plan!A1:Plan!B2)") == ["A1:B2"]
}

test "what only looks like a cell isn't one" {
  expect ranges(`="A1"&"say ""B2"" "&C3`) == ["C3"]
  expect ranges("=LOG10(A1)+1E5+2.5E+3+.5E2+#DIV/0!") == ["A1"]
  expect ranges("=Q1_rate+A1.x+XFE1+éA1+Tab1[A1]+Tab1[[#All],[B2']]]").is_empty()
  expect ranges("=Q1!B2+'C3'!D4") == ["B2", "D4"]
}

test "a reference knows its sheets" {
  expect scopes("=A1+Plan!A1+'Ann''s plan'!A1")
    == [:own_sheet, :sheets("Plan", "Plan"), :sheets("Ann's plan", "Ann's plan")]
  expect scopes("=SUM(Jan:Dec!A1,'Q 1:Q 4'!A1)") == [:sheets("Jan", "Dec"), :sheets("Q 1", "Q 4")]
  expect scopes(`=[Old.xlsx]Plan!A1+'C:\x\[Old.xlsx]My plan'!A1+#REF!A1`)
    == [:other_workbook, :other_workbook, :deleted_sheet]
}

test "a space is part of a sheet's name only within quotes" {
  expect scopes("=Jan : Dec ! A1+'Jan : Dec' ! A1")
    == [:sheets("Jan", "Dec"), :sheets("Jan ", " Dec")]
}

test "#REF! and a space are a deleted sheet, unless the reference would then have two" {
  expect scopes(each("=#REF! A1", "=Plan!#REF! #REF! A1", "=#NUM! #REF! A1", "=Plan!#REF!A1"))
    == [:deleted_sheet]
  expect scopes(each("=Plan!#REF! A1", "=Plan ! #REF! A1", "=#DIV/0! A1")) == [:own_sheet]
  expect scopes(each("=#REF! Plan!A1", "=#REF! 'Plan'!A1")) == [:sheets("Plan", "Plan")]
}

test "names are found, but not numbers or truth values" {
  expect names("=IF(true,Rate*1.5,Plan!Größe)+Rate") == ["Rate", "Größe"]
}

test "what can't be followed is noticed" {
  expect parse(each(`=indirect("A1")`, "=OFFSET(A1,1,1)")).doubts == [:computed]
  expect parse(
    each("=SUM(A1:INDEX(A:A,5))", "=SUM(A1:B2:C3)", "=SUM(Start:Finish)", "=SUM(P!A1:Q!B2)")
  ).doubts == [:computed_range]
  expect parse("=SUM(A1#)").doubts == [:spill]
  expect parse(each("=Members[Age]", "=[@Age]")).doubts == [:table_column]
  expect parse(each("=#REF!+1", "=Plan!#REF!")).doubts == [:deleted]
  expect parse(each(`="a`, "='a", "=T[a")).doubts == [:unclosed]
  expect parse(`=IF(A1="a:b[#",#N/A,SUM(B:B,{1,2;3,4}))`).doubts.is_empty()
}

test "pasting moves the references and nothing else" {
  (source, target) = (Position { row: 5, column: 5 }, Position { row: 4, column: 6 })
  expect parse(`=SUM('B2'!$B$2:B5) & "B5" & A1`).pasted(source, target)
    == `=SUM('B2'!$B$2:C4) & "B5" & #REF!`
}

const fragments = [
  "A1", "$B$2", "C", "7", "Plan", "!", ":", "'", "\"", "[", "]", "#REF!", "#", "(", "+", "é", " ",
  ".", "SUMIF(", ",", ")",
]

test "any jumble is read to its end, and can be written out again" (picks: List<u8>) {
  source = picks.map(pick => fragments[Int(pick) % fragments.size]).join("")
  formula = parse(source)
  written = formula.references
    .map(each => each.slot.before + each.range.text(each.slot.shape, each.slot.joint))
    .join("")

  expect written + formula.ending == source
}
