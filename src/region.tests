fn cell(text: Str) -> Region {
  of_cell(Place { sheet: 0, position: address.parse_position(text) else panic("it's an address") })
}

fn region(text: Str) -> Region {
  (first, last) = text.cut(':')
  cell(first).including(cell(last else first))
}

fn merged(texts: Str) -> Text {
  merge(texts.words().map(region)).map(each => each.text()).join(" ")
}

test "cells that fill a rectangle become one region" {
  expect merged("C3 B2 B3 C2") == "B2:C3"
  expect merged("A1:A1 A1:A2 A1:A3 A1:A2") == "A1:A3"
  expect merged("") == ""
}

test "merging adds no cell, in the middle or at a ragged edge" {
  expect merged("A5 A1 A2 A4") == "A1:A2 A4:A5"
  expect merged("A1 A2 B2") == "A1:A2 B2"
}

test "regions on different sheets stay apart" {
  other = Region { ..region("A1"), sheet: 1 }
  expect merge([other, region("A1")]) == [region("A1"), other]
  expect not other.overlaps(region("A1"))
}

expect region("B1:C1048576").text() == "B:C" and region("A2:XFD5").text() == "2:5"

type Near = Int where 1 <= it <= 4

test "however regions overlap, none is there twice once they're merged" (
  corners: List<(Near, Near, Near, Near)>,
) {
  found = merge(corners.map(((top, left, bottom, right)) => Region {
    sheet: 0,
    rows: between(top, bottom),
    columns: between(left, right),
  }))

  expect Set.of(found).size == found.size
}
