import ./samples { members, model_of, tabbed }

fn report_of(export_text: Str) -> Text { text(model_of(export_text)) }

test "the report has the blocks of formulas, then the breaks, then what's unfollowed" {
  changes: List<(Text, Text)> = [
    ("S!B10", "7"),
    ("S!C20", ""),
    ("T!E1", `=INDIRECT("A2")+Other!A1`),
  ]
  expect report_of(members(changes)) == tabbed([
    "open | block | S!B2:B31 | Pension | =A2/60 |",
    "open | block | S!C2:C31 | Cost | =B2*2 |",
    `open | block | T!E1 |  | =INDIRECT("A2")+Other!A1 |`,
    "open | break | S!B10 | Pension | 7 |",
    "open | break | S!C20 | Cost | missing formula |",
    "open | unfollowed | T!E1 |  | the sheet Other isn't in the export |",
    "open | unfollowed | T!E1 |  | INDIRECT and OFFSET choose their cells when they're calculated |",
  ])
}

test "nothing is cut short" {
  (sheet, heading, source) = ("n".repeat(31), "h".repeat(300), "={"1+".repeat(3000)}1")
  expect report_of("{sheet}!AB99999\t{heading}\n{sheet}!AB100000\t{source}")
    == tabbed(["open | block | {sheet}!AB100000 | {heading} | {source} |"])
}

test "tabs, line breaks and other control characters are shown as on the screen" {
  expect report_of("S!A1\tNet\n\tpay\tdue\nS!A2\t='a\tb'!A1+\n\t\"\x1b[2J\"") == tabbed([
    `open | block | S!A2 | Net pay due | ='a→b'!A1+↵"?[2J" |`,
    "open | unfollowed | S!A2 | Net pay due | the sheet a→b isn't in the export |",
  ])
}
