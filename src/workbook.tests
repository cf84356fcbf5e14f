import random
import ./drawn
import ./samples { place_text }

fn listing(export_text: Str) -> List<Text> {
  book = parse(export_text)
  book.cells.map(cell => "{place_text(book, cell.place)} {cell.source}")
}

test "cells come out in reading order, whatever the order of the export" {
  expect listing("Plan!A2\t3\nRates!A1\t4\nplan!$B$1\t2\n'PLAN'!a1\t1\n")
    == ["Plan!A1 1", "Plan!B1 2", "Plan!A2 3", "Rates!A1 4"]
}

test "sheets are in the order of their first cells, even empty ones, and then those with none" {
  expect parse("Notes!Y\t=1\nDec!Y\t=1\nStart!A1\t\nJan!A1\t1\nDec!A1\t1\nJan!A2\t1").sheets
    == ["Start", "Jan", "Dec", "Notes"]
}

test "a byte-order mark, CR LF, blank lines and empty cells are accepted" {
  expect listing("\u{feff}S!A1\t1\r\n\r\nS!A2\t\r\nS!A3\ta\tb\r\n") == ["S!A1 1", "S!A3 a\tb"]
  expect listing("").is_empty()
}

test "a sheet's name may have spaces, quotes and exclamation marks" {
  expect parse("'Ann''s plan!'!A1\t1\nAnn's plan!!A2\t2").sheets == ["Ann's plan!"]
}

test "a line that starts with a tab continues the cell above" {
  expect listing("S!A1\t=B1+\n\tC1\nS!A2\t1") == ["S!A1 =B1+\nC1", "S!A2 1"]
}

test "a line that can't be read is reported with its number" {
  expect parse("S!A1\t1\n\nS!A2 2") fails BadLine { number: 3, problem: :no_tab }
  expect parse("S!A1\t1\ns!$A$1\t2") fails BadLine { number: 2, problem: :repeated }
  label = each("", "A1", "!A1", "S!", "S!A1:B2", "S!7")
  expect parse("{label}\t1") fails BadLine { number: 1, problem: :bad_address }
}

test "a cell is found by its place" {
  book = parse("S!B2\t1\nS!A1\t2")
  expect book.find_cell(book.cells[1].place) == 1
  expect book.find_cell(Place { sheet: 0, position: address.Position { row: 1, column: 2 } })
    is none
}

expect content_of(each("=A1", "=5", "\{=SUM(A1:A3*B1:B3)}")) is :formula(_)

expect content_of(each("5", "-0.5", "1e-3", "4.5%", "£1,200", "(300)", "2027-01-07", "1 200"))
  == :number

expect content_of(each("Age", "inf", "NaN", "-", "'=A1", "'12", "Year 1", "#N/A")) == :text

test "a name is defined for the workbook or for one sheet" {
  book = parse("Rate\t=S!$A$1\nS!A1\t1\nT!rate\t=S!$A$2")
  expect book.find_name(0, "RATE") == 0 and book.find_name(1, "Rate") == 1
  expect book.definitions.map(each => (each.sheet, each.word, each.formula))
    == [(none, "Rate", formula.parse("=S!$A$1")), (1, "rate", formula.parse("=S!$A$2"))]
  expect book.find_name(0, "Other") is none and book.cells.size == 1
}

test "a name has to be a word that's defined once, by a formula" {
  expect parse(each("Rate\t5", "A1\t=5", "my rate\t=5", "!Rate\t=5")) fails BadLine {
    number: 1,
    problem: :bad_address,
  }

  expect parse("Rate\t=1\nRATE\t=2") fails BadLine { number: 2, problem: :repeated }
}

test "a formula that's padded or quoted is still a formula" {
  expect listing("S!A1\t\t =B1 \nS!A2\t 7 ") == ["S!A1 =B1", "S!A2 7"]
  expect listing("S!A1\t" + `"=B1&""x"""`) == [`S!A1 =B1&"x"`]
  expect listing("S!A1\t" + `"Best estimate"`) == [`S!A1 "Best estimate"`]
}

test "lines may end with just a CR" {
  expect listing("S!A1\t1\rS!A2\t=A1\r") == ["S!A1 1", "S!A2 =A1"]
}

test "a blank line inside a cell is kept" {
  expect listing("S!A1\t=\"a\n\t\n\tb\"") == ["S!A1 =\"a\n\nb\""]
}

const pieces = ["a", "=", " ", "\t", "\n", "S!A1", "é"]

test "cells that are written out are read back the same, however the lines end" (
  picks: List<List<u8>>,
) {
  ending = each("\n", "\r\n", "\r")
  sources = picks.map(cell => "<{cell.map(pick => pieces[Int(pick) % pieces.size]).join("")}>")
  var export_text = ""
  for at, source in sources {
    export_text.add("S!A{at + 1}\t{source.replace("\n", "{ending}\t")}{ending}")
  }

  expect parse(export_text).cells.map(cell => cell.source) == sources
}

test "an amount is a number in any currency, and in quotes" {
  expect content_of(each("¥1,200", `"1,200"`, "1\u{a0}200,50\u{a0}€")) == :number
}

test "an amount is a number, however it's displayed" {
  currency = each("", "$", "€", "¥", "₹", "₩")
  thousands = each("", ",", ".", " ", "\u{a0}", "\u{202f}", "'", "’")
  (before, after) = each(("", ""), ("-", ""), ("−", ""), ("(", ")"), ("\"", "\""))
  book = parse("S!A1\t{before}{currency}1{thousands}200{after}")
  expect book.cells[0].content == :number
}

const bom = "\u{feff}"

// A file that's empty may still have one, so a line can start with several.
test "byte order marks at the start of any lines change nothing" (seed: u64) {
  var rng = random.new(seed), joined = ""
  export_text = drawn.workbook(seed).untidy_export(edit rng) + "\n\n \n"
  for line in export_text.lines() {
    joined.add(bom.repeat(rng.below(3)) + line)
    joined.add(["\n", "\r\n", "\r"][rng.below(3)])
  }

  expect parse(joined + bom) == parse(export_text)
}

test "a byte order mark anywhere else in an address or a name is refused" {
  label = each("Plan!A1", " 'Q 2'!$B$2 ", "Rate", "Plan!Rate")
  at = each(1..=label.size)
  expect parse("S!A1\t1\n{label[..at]}{bom}{label[at..]}\t=1") fails BadLine { number: 2, .. }
}

test "a byte order mark in a cell's contents stays" {
  expect listing("S!A1\t{bom}a{bom}\n{bom}\t{bom}b") == ["S!A1 {bom}a{bom}\n{bom}b"]
}
