expect parse_position("B7") == Position { row: 7, column: 2 }
expect parse_position("$aa$10") == Position { row: 10, column: 27 }
expect parse_position("XFD1048576") == Position { row: max_row, column: max_column }

test "what isn't a cell on the sheet is refused" {
  text = each(
    "",
    "A",
    "7",
    "A0",
    "XFE1",
    "A1048577",
    "A1B",
    "A-1",
    "$$A1",
    "é1",
    "A99999999999999999999",
  )
  expect parse_position(text) is none
}

test "every column's name reads back" {
  for column in 1..=max_column { expect parse_column(column_name(column)) == column }
  expect [column_name(26), column_name(27), column_name(702), column_name(703)]
    == ["Z", "AA", "ZZ", "AAA"]
}

expect unquote_sheet("'Ann''s plan'") == "Ann's plan" and unquote_sheet("Plan") == "Plan"
