import ./samples { mark_of, members, model_of, report_of, tabbed }

test "the report has the blocks of formulas, then the breaks, then what's unfollowed" {
  changes: List<(Text, Text)> = [
    ("S!B10", "7"),
    ("S!C20", ""),
    ("T!E1", `=INDIRECT("A2")+Other!A1`),
  ]
  expect report_of(members(changes)) == tabbed([
    "open | block | S!B2:B31 | Pension | =A2/60 |",
    "open | block | S!C2:C31 | Cost | =B2*2 |",
    `open | block | T!E1 |  | =INDIRECT("A2")+Other!A1 |`,
    "open | break | S!B10 | Pension | 7 |",
    "open | break | S!C20 | Cost | missing formula |",
    "open | unfollowed | T!E1 |  | the sheet Other isn't in the export |",
    "open | unfollowed | T!E1 |  | INDIRECT and OFFSET choose their cells when they're calculated |",
  ])
}

test "nothing in the report is cut short" {
  (sheet, heading, source) = ("n".repeat(31), "h".repeat(300), "={"1+".repeat(3000)}1")
  expect report_of("{sheet}!AB99999\t{heading}\n{sheet}!AB100000\t{source}")
    == tabbed(["open | block | {sheet}!AB100000 | {heading} | {source} |"])
}

test "tabs, line breaks and other control characters are shown as on the screen" {
  expect report_of("S!A1\tNet\n\tpay\tdue\nS!A2\t='a\tb'!A1+\n\t\"\x1b[2J\"") == tabbed([
    `open | block | S!A2 | Net pay due | ='a→b'!A1+↵"?[2J" |`,
    "open | unfollowed | S!A2 | Net pay due | the sheet a→b isn't in the export |",
  ])
}

test "a marked typed block has a line, and gone marks come last, oldest first, as they were" {
  first = model_of(members([("S!B10", ""), ("T!A1", "Total"), ("T!A2", "=Old!A1")]))
  marks = [
    mark_of(first, :unfollowed, "T!A2", :queried, "Which\tsheet?"),
    mark_of(first, :blocks, "S!A2:A31", :checked, "From payroll"),
    mark_of(first, :breaks, "S!B10", :queried, ""),
    mark_of(first, :blocks, "T!A2", :checked, "ok"),
  ]

  expect report_of(members([("S!B1", "Annuity")]), marks) == tabbed([
    "checked | block | S!A2:A31 | Salary | 2000 | From payroll",
    "open | block | S!B2:B31 | Annuity | =A2/60 |",
    "open | block | S!C2:C31 | Cost | =B2*2 |",
    "gone | unfollowed | T!A2 | Total | the sheet Old isn't in the export | Which→sheet?",
    "gone | break | S!B10 | Pension | missing formula |",
    "gone | block | T!A2 | Total | =Old!A1 | ok",
  ])
}
