fn parsed(text: Str) -> (Range, Shape)? {
  (first, some(second)) = text.cut(':') else return (try parse_cell(text), :cell)
  parse_range(first, second)
}

fn position(text: Str) -> Position { address.parse_position(text) else panic("it's an address") }

// Returns the reference after its formula is copied from one cell to another.
fn pasted(text: Str, source: Str, target: Str) -> Text? {
  (range, shape) = parsed(text) else panic("it's a reference")
  range.copied(position(source), position(target))?.text(shape)
}

test "a reference is written as it was read" {
  text = each("B2", "$B2", "B$2", "$B$2", "$B2:C$9", "B:$D", "$2:9", "A1:XFD1048576")
  expect pasted(text, "E5", "E5") == text
}

expect parsed(each("B", "2", "B2:C", "B:2", "2:C3", "B$:C", "$$2:3", "Rate:End", "0:1")) is none

test "copying moves all but what's fixed" {
  expect pasted("B2", "E5", "F7") == "C4"
  expect pasted("$B2", "E5", "F7") == "$B4"
  expect pasted("B$2", "E5", "F7") == "C$2"
  expect pasted("$B$2:B5", "E5", "F7") == "$B$2:C7"
  expect pasted("B:$D", "E5", "F7") == "C:$D"
  expect pasted("2:$9", "E5", "F7") == "4:$9"
}

expect pasted("A$5:A6", "B6", "B4") == "A4:A$5"

test "a reference can't be copied off the sheet" {
  expect pasted("A1", "B2", each("A2", "B1")) is none
  expect pasted("XFD1048576", "B2", each("C2", "B3")) is none
}
