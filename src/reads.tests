import ./samples { place_text }

const sheets_and_names = """
  Jan!A1\t1
  Feb!A1\t1
  Mar!A1\t1
  Rate\t=Jan!$B$1
  Feb!Rate\t=Feb!$B$2
  Twice\t=Rate*2
  Ping\t=Pong+Jan!$C$1
  Pong\t=Ping+Jan!$C$2
  Left\t=Jan!A1
  Growing\t=OFFSET(Jan!$A$1,0,0,9)
  Grow\t=LAMBDA(Jan!$D$1)
  """

// Follows a formula that's on the sheet Feb.
fn followed(source: Str) -> Reads {
  follow(workbook.parse(sheets_and_names), formula.parse(source), 1)
}

fn regions_of(source: Str) -> Text {
  book = workbook.parse(sheets_and_names)
  region.merge(followed(source).regions)
    .map(each => "{book.sheets[each.sheet]}!{each.text()}")
    .join(" ")
}

test "a reference is followed to its sheets" {
  expect regions_of("=C5:A2+jan!B:B") == "Jan!B:B Feb!A2:C5"
  expect regions_of(each("=SUM(Jan:Mar!B2)", "=SUM(Mar:Jan!B2)")) == "Jan!B2 Feb!B2 Mar!B2"
}

test "a name is followed to its cells" {
  expect regions_of("=rate") == "Feb!B2"
  expect regions_of(each("=Mar!Rate", "=Twice")) == "Jan!B1"
  expect regions_of("=Ping") == "Jan!C1:C2"
  expect regions_of("=Grow(1)") == "Jan!D1"
  expect followed("=SUM(Rate,Ping)").reasons.is_empty()
}

test "a sheet's own name reads that sheet, wherever it's used" {
  book = workbook.parse("Plan!B1\t1\nTotal!A1\t=Plan!Rate\nPlan!Rate\t=$B$1")
  rate = book.find_place("Plan!B1", 0) else panic("it's an address")
  expect follow(book, formula.parse("=Plan!Rate"), 1).regions == [region.of_cell(rate)]
}

test "a range with a calculated end reads all that it could" {
  expect regions_of("=SUM(Rate:D9)").contains("Feb!B2:D9")
  expect regions_of("=SUM(A1:INDEX(C1:C9,2))").contains("Feb!A1:C9")
}

test "what can't be followed is reported" {
  expect followed("=Apr!A1+Apr!A2+Apr!Rate").reasons == [:missing_sheet("Apr")]
  expect followed(each("=[Old.xlsx]Jan!A1", "=[1]!Rate")).reasons == [:other_workbook]
  expect followed("=#REF!A1").reasons == [:doubt(:deleted)]
  expect followed("=Nothing").reasons == [:unknown_name("Nothing")]
  expect followed("=Jan:Mar!Rate") == Reads { reasons: [:unknown_name("Jan:Mar!Rate")] }
  expect followed("=Left") == Reads { reasons: [:relative_name("Left")] }
  expect followed("=Growing").reasons == [:doubt(:computed)]
}

test "a cell in a range lists the range's reader, even if it's empty" {
  book = workbook.parse(
    "S!A1\t1\nS!C1\t=SUM(A1:B9)\nS!C2\t=SUM(5:5)\nS!C3\t'=B5\nT!A1\t=S!B:B\nT!A2\t=B5"
  )
  place = Place { sheet: 0, position: address.Position { row: 5, column: 2 } }
  expect dependents(of_cells(book), region.of_cell(place))
      .map(at => place_text(book, book.cells[at].place))
    == ["S!C1", "S!C2", "T!A1"]
}

test "a name's line doesn't take a sheet out of a run" {
  lines: List<Text> = ["Jan!A1\t1", "Feb!A1\t2", "Dec!A1\t3", "T!A1\t=SUM(Jan:Dec!A1)"]
  at = each(0..=4)
  name: Text = each("Dec!Y\t=Dec!$A$1", "Feb!Y\t=Feb!$A$1", "T!Y\t=Dec!$A$1")
  book = workbook.parse((lines[..at] + [name] + lines[at..]).join("\n"))
  february = book.find_place("Feb!A1", 0) else panic("it's an address")
  expect dependents(of_cells(book), region.of_cell(february))
      .map(cell => place_text(book, book.cells[cell].place))
    == ["T!A1"]
}

test "a run of sheets is listed, since the export's order may not be the workbook's" {
  book = workbook.parse("Jan!A1\t1\nDec!A1\t3\nFeb!A1\t2\nYear\t=Jan:Dec!$A$1")
  expect follow(book, formula.parse(each("=SUM(Jan:Dec!A1)", "=SUM(Year)")), 0).reasons
    == [:sheet_order("Jan", "Dec")]
  expect follow(book, formula.parse("=SUM(Jan:jan!A1,Dec!A1)"), 0).reasons.is_empty()
}

test "two names with the same definition are both listed" {
  book = workbook.parse("S!A1\t1\nLeft\t=S!A1\nPrevious\t=S!A1")
  expect follow(book, formula.parse("=Left+Previous"), 0).reasons
    == [:relative_name("Left"), :relative_name("Previous")]
}

test "a built-in function isn't taken for a name that's spelled like it" {
  expect followed("=RATE(10,-100,800)") == Reads {}
}

test "a call that may read cells of its own is listed" {
  expect followed("=Annuity(65)").reasons == [:unknown_name("Annuity")]
  expect followed("=SUM(_xlfn.ANCHORARRAY(C1))").reasons == [:doubt(:spill)]
}

test "a variable that hides a name is listed" {
  expect followed("=LET(Rate,0.05,Rate*2)").reasons == [:doubt(:variables)]
}

test "a range that's trimmed of its empty ends is still a range" {
  expect regions_of(each("=SUM(C2:.C9)", "=SUM(C2.:C9)", "=SUM(C2.:.C9)")) == "Feb!C2:C9"
}

test "a SUMIF that may read more is listed, even behind a name" {
  book = workbook.parse("""
    S!A1\t1
    Pay\t=S!$A$1:$A$9
    Short\t=SUMIF(Pay,1,S!$B$1)
    Whole\t=SUMIF(Pay,1,S!$B$1:$B$9)
    Twice\t=Short*2
    Wages\t=Pay
    """)

  source = each("=Short", "=Twice", "=Short+SUMIF(A1:A9,1,B1)", "=SUMIF(Wages,1,Pay)")
  expect follow(book, formula.parse(source), 0).reasons == [:stretched]
  expect follow(book, formula.parse("=Whole"), 0).reasons.is_empty()
}

test "a SUMIF that may read more is listed however it's separated, and even if it isn't closed" {
  source = each(
    "=SUMIF(A1:A9;1;B1)",
    "=SUMIF(A1:A9,1,B1",
    "=SUMIF(,1,B1)",
    "=SUMIF(A1,1,B1)+SUMIF(A1:A9,1,B1)",
  )
  expect followed(source).reasons == [:stretched]
  expect followed(
    each("=SUMIF(A1:A9;1;B1:B9)", "=SUMIF(A1:A9,1, )", "=SUMIFS(B1,A1:A9,C1)")
  ).reasons.is_empty()
}
