// The blocks on page 1, the cells on page 4, and turning from one page to another.
import /src/marks { Journal }
import /src/samples { FakeJournal, members }
import ./helpers {
  backspace, down, end_key, example, exploring, home, left, page_down, page_up, right, up,
}

with Journal = FakeJournal {}

test "copies are listed as one block, with their heading" {
  expect example().shown("").contains("9 blocks")
  expect example().shown("").contains("Members!F2:F11 9 Final salary =C2*(1+Assumptions!$B$3)^E2")
}

test "Enter shows a block's cells, and then a cell's block" {
  expect example()
    .shown("/final\r\r{down}")
    .contains("Members!F3 one of 9 formulas in F2:F11 Final salary")
  expect example().shown("/final\r\r").contains("!81000")
  expect example().selection("/final\r\r{right}\r").starts_with("Members!G2:G11")
}

test "each page opens at the same cell, and takes the keys" {
  expect example().selection("2{down}1").starts_with("Members!G8 1")
  expect example().selection("2{down}\r2{down}").starts_with("Members!H11")
  expect example().selection("2{down}r\r{backspace}").starts_with("Members!G8 odd formula")
}

test "the cursor stops at the edges of a sheet, and [ and ] change sheets" {
  expect example().shown("gXFD1048576\r{down}{right}").contains("Assumptions!XFD1048576 empty")
  expect example().shown("gA1\r{up}{left}[").contains("Summary!A1")
  expect example().shown("gA1\r]{end_key}").contains("Mortality!A5")
}

test "Page Down and Page Up move the cursor a page, and Home and End go to its column's ends" {
  (keys, cell) = each(
    (page_down[..], "B10"),
    ("{page_down}{page_down}", "B18"),
    ("{page_down}{page_down}{page_up}", "B10"),
    ("{page_down}{page_down}{page_up}{home}", "B1"),
    ("{page_down}{page_down}{page_up}{home}{end_key}", "B31"),
  )

  setup = exploring(members([("T!A1", "1")]), (80, 24))
  expect setup.shown("gS!B2\r{keys}").contains("\nS!{cell} ")
}

test "in an empty column, End and Enter do nothing, and ] goes round the sheets" {
  setup = exploring(members([("T!A1", "1")]), (80, 24))
  for key in [end_key, "\r"] { expect setup.shown("gS!E5\r{key}") == setup.shown("gS!E5\r") }
  expect setup.shown("gS!E5\r]").contains("\nT!E5 empty")
  expect setup.shown("gS!E5\r]]").contains("\nS!E5 empty")
}
