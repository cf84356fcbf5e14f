// The breaks on page 2.
import /src/marks { Journal }
import /src/samples { FakeJournal, filled, members }
import ./helpers { down, example, exploring }

with Journal = FakeJournal {}

test "typed numbers and odd formulas have their own list" {
  screen = example().shown("2")
  expect screen.contains("2 Breaks (3)") and screen.contains("3 breaks")
  expect screen.contains("Members!F5 typed number in F2:F11 Final salary 81000")
  expect screen.contains("Members!G8 odd formula in G2:G11 Pension =F8*D8*Assumptions!B4")
  expect screen.contains("Members!H11 typed number edge of H2:H10 Liability 0")
}

test "a break is shown beside the formula that a copy would give" {
  expect example().shown("2").contains("It has: 81000\nA copy gives: =C5*(1+Assumptions!$B$3)^E5")
  expect example().shown("/final\r").contains("Broken at F5")
}

test "a block's details list its first twenty breaks" {
  (last_row, more, count) = each((82, "", 20), (86, " and more", 21))
  typed = List.filled_by(count, at => "A{3 + 4 * at}")
  export_text = List
    .filled_by(last_row, at => {
      row = at + 1
      "S!A{row}\t{if typed.has("A{row}") { "7" } else { "=B{row}*2" }}\n"
    })
    .join("")

  screen = exploring(export_text, (160, 24)).shown("")
  expect screen.contains("\nBroken at {typed[..20].join(", ")}{more}\n")
  expect screen.contains("2 Breaks ({count})")
}

test "a cell that breaks two patterns is listed under the one with more copies, or its column's" {
  (contents, what) = each(("7", "typed number"), ("", "missing formula"))
  (more, host, formula) = each(("", "C1:C5", "=1"), ("S!F3\t=2\n", "A3:F3", "=2"))
  column = ["C1", "C2", "C4", "C5"].map(cell => "S!{cell}\t=1\n").join("")
  row = ["A3", "B3", "D3", "E3"].map(cell => "S!{cell}\t=2\n").join("")
  setup = exploring("{column}{row}{more}S!C3\t{contents}", (80, 24))
  expect setup.selection("2") == "S!C3 {what} in {host} {contents}".trim()
  screen = setup.shown("2")
  expect screen.contains("2 Breaks (1)") and screen.contains("A copy gives: {formula}\n")
}

test "a long paste is listed, and its block carries on past it" {
  setup = exploring(members(filled('B', 10, 21, "7")))
  expect setup.shown("2").contains("2 Breaks (1)")
  expect setup.selection("2") == "S!B10:B21 typed number in B2:B31 Pension 7"
  expect setup.shown("").contains("S!B2:B31 18 formulas")
}

test "a deleted formula is listed, with its heading, what a copy gives and its dependents" {
  setup = exploring(members([("S!B10", "")]))
  expect setup.selection("2") == "S!B10 missing formula in B2:B31 Pension"
  for keys in ["2", "2\r", "gB10\r"] {
    screen = setup.shown(keys)
    expect screen.contains("2 Breaks (1)") and screen.contains("59 formulas")
    expect screen.contains("S!B10 missing formula in B2:B31 Pension\n")
    expect screen.contains("A copy gives: =A10/60")
    expect screen.contains("Reads 0") and screen.contains("Feeds 1")
  }

  expect setup.selection("2f") == "S!C10 Cost"
  expect setup.selection("gC10\rr") == "S!B10 Pension"
  expect setup.selection("2\r") == "!missing"
  expect setup.shown("").contains("S!B2:B31 29 formulas")
  expect setup.shown("").contains("Broken at B10")
}

test "a formula that's deleted from either end of a column isn't listed" {
  row = each(2, 31)
  screen = exploring(members([("S!B{row}", "")])).shown("gB{row}\r")
  expect screen.contains("2 Breaks (0)") and screen.contains("S!B{row} empty")
}

test "missing formulas are one entry, apart from a typed number beside them" {
  setup = exploring(members([("S!B10", "7")] + filled('B', 11, 12, "")))
  expect setup.shown("2").contains("2 Breaks (2)")
  expect setup.selection("2") == "S!B10 typed number in B2:B31 Pension 7"
  expect setup.selection("2{down}") == "S!B11:B12 missing formula in B2:B31 Pension"
  expect setup.shown("").contains("S!B2:B31 27 formulas")
}

test "a row that's empty or has only text separates tables" {
  emptied =
    "ABC".char_list().flat_map(column => filled(column, 10, 10, "") + filled(column, 20, 20, ""))
  setup = exploring(members(emptied + [("S!A20", "Pensioners")]))
  screen = setup.shown("")
  expect screen.contains("2 Breaks (0)") and screen.contains("6 blocks")
  for block in ["B2:B9", "B11:B19", "B21:B31", "C2:C9", "C11:C19", "C21:C31"] {
    expect screen.contains("S!{block} ")
  }
}

test "a row's typed and missing formulas are listed, however many they are" {
  var export_text = members()
  for column in "BCDEFGHIJK".chars { export_text.add("T!{column}1\t1\n") }
  for column in "BCJK".chars { export_text.add("T!{column}2\t={column}1*2\n") }
  for column in "DEF".chars { export_text.add("T!{column}2\t7\n") }
  expect exploring(export_text).shown("2").contains("2 Breaks (2)")
  expect exploring(export_text).selection("2") == "T!D2:F2 typed number in B2:K2 7"
  expect exploring(export_text).selection("2{down}") == "T!G2:I2 missing formula in B2:K2"
  expect exploring(export_text).shown("gT!B2\r").contains("one of 4 formulas in B2:K2")
}
