// The unfollowed references on page 3.
import /src/marks { Journal }
import /src/samples { FakeJournal, with_total }
import ./helpers { example, exploring }

with Journal = FakeJournal {}

test "a reference that can't be followed is listed" {
  expect example().selection("3").starts_with("Summary!B3 Factor used INDIRECT and OFFSET")
  expect example().shown("3\r").contains("Unfollowed: INDIRECT and OFFSET")
}

test "each reason for listing a reference is put in words" {
  (source, reason) = each(
    ("=[Old.xlsx]Jan!A1", "it reads another workbook"),
    ("=SUM(Jan:Nov!A1)", "the sheet Nov isn't in the export"),
    ("=SUM(Jan:Dec!A1)", "Jan:Dec goes by the order of the sheets in the export"),
    ("=Rate", "the name Rate isn't in the export"),
    ("=Left", "the name Left has a reference that isn't fixed"),
  )

  setup = exploring("Jan!A1\t1\nDec!A1\t2\nLeft\t=Jan!A1\nT!A1\t{source}")
  expect setup.selection("3") == "T!A1 {reason}"
}

test "a SUMIF that may read more than it shows is listed" {
  setup = exploring(with_total(each(`=SUMIF(A2:A31,">0",C2)`, `=AVERAGEIF(Pay,">0",Short)`)))
  expect setup.shown("3").contains("3 Unfollowed (1)")
  expect setup.selection("3").starts_with("S!E1 Cost SUMIF or AVERAGEIF may read more")

  // What it counts as reading is still just what's written.
  expect setup.shown("gC31\r").contains("Feeds 0")
}

test "a SUMIF that reads just what it shows isn't listed" {
  source = each(
    `=SUMIF(A2:A31,">0",C2:C31)`,
    `=SUMIF(A:A,">0",C:C)`,
    `=SUMIF(A2:A31,">0")`,
    `=AVERAGEIF(Pay,">0",Costs)`,
  )

  expect exploring(with_total(source)).shown("3").contains("3 Unfollowed (0)")
}

test "a block's details say that a SUMIF may read more, even if its first formula doesn't" {
  setup = exploring("S!C1\t=SUMIF(A$1:A1,1,B$1)\nS!C2\t=SUMIF(A$1:A2,1,B$1)")
  expect setup.shown(each("", "3", "gC2\r")).contains("Unfollowed: SUMIF or AVERAGEIF")
  expect not setup.shown("gC1\r").contains("Unfollowed: ")
}
