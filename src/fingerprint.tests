import random
import ./drawn
import ./samples { filled, members, model_of, row_at }

type Changes = List<(Text, Text)>

fn fingerprints(model: Model, listing: Listing) -> List<Fingerprint> {
  rows.all(model, listing).map(row => of(model, row))
}

// Whether the first row at this address in one export is just the same in the other.
fn stands(listing: Listing, address: Str, before: Str, after: Str) -> Bool {
  model = model_of(before)
  fingerprints(model_of(after), listing).has(of(model, row_at(model, listing, address)))
}

fn cost_stands(before: Changes, after: Changes) -> Bool {
  stands(:blocks, "S!C2:C31", members(before), members(before + after))
}

test "headings, the cells that a row reads, and the case and order of sheets don't matter" {
  expect cost_stands([], [("S!C1", "Total cost"), ("S!A5", "1"), ("S!B10", "7")])
  expect stands(:blocks, "S!C2:C31", members(), "T!A1\t1\ns!Z99\t1\n" + members())
}

test "a block changes with any of its cells, though its address and its first cell don't" {
  expect not cost_stands([], [("S!C20", each("7", "", "=B20*3", "=b20*2"))])
  expect not cost_stands([("S!C10", "7")], [("S!C10", "=B10*2"), ("S!C11", "7")])
  expect cost_stands([("S!C10", "7")], [("S!C10", "8")])
  expect not stands(:blocks, "S!A2:A31", members(), members([("S!A31", "1")]))
}

test "the same cells on another sheet or in another place are another row" {
  expect not stands(:blocks, "S!A1", "S!A1\t=1", each("T!A1\t=1", "S!A2\t=1", "S!B1\t=1"))
}

test "text that moves from one cell to the next is a change" {
  expect not stands(:blocks, "S!A1:A2", "S!A1\t12\nS!A2\t3", "S!A1\t1\nS!A2\t23")
}

fn with_rate(more: Changes) -> Changes { filled('C', 2, 31, "=B#*Rate") + more }

test "a name has to keep its definition, through other names too" {
  before = with_rate([("Rate", "=Base"), ("Base", "=S!$E$1*Rate"), ("Other", "=1")])
  expect cost_stands(before, [("S!E1", "5"), ("Other", "=2"), ("T!Rate", "=2"), ("S!Base", "=2")])
  expect not cost_stands(before, [(each("Rate", "Base", "S!Rate"), "=S!$E$2")])
  expect not cost_stands(with_rate([("Rate", "=0.04")]), [("Rate", "=0.05")])
  expect not cost_stands(with_rate([]), [("Rate", "=0.04")])
  expect not cost_stands(with_rate([("Rate", "=Base")]), [("Base", "=1")])
}

test "a name that becomes a sheet's own has changed only if it reads something else" {
  expect cost_stands(with_rate([("Rate", "=$E$1")]), [("S!RATE", "=$E$1")])
  before = filled('C', 2, 31, "=B#*T!Rate") + [("T!A1", "1"), ("Rate", "=$E$1")]
  expect not cost_stands(before, [("T!Rate", "=$E$1")])
}

fn with_sheets(order: Str, source: Str) -> Text {
  order.words().map(sheet => "{sheet}!A1\t1\n").join("") + "Year\t=Jan:Dec!$A$1\nS!B2\t{source}"
}

test "a run has to cover the same sheets, even behind a name" {
  source = each("=SUM(Jan:Dec!A1)", "=SUM(Year)", "=Jan:Dec!Rate")
  before = with_sheets("Jan Feb Mar Dec", source)
  for order in ["Jan Mar FEB Dec", "Old Dec Feb Mar Jan New"] {
    expect stands(:blocks, "S!B2", before, with_sheets(order, source))
  }

  for order in ["Jan Feb Dec Mar", "Jan Feb Mar Apr Dec", "Jan Feb May Dec", "Jan Feb Mar"] {
    expect not stands(:blocks, "S!B2", before, with_sheets(order, source))
  }
}

fn break_stands(before: Changes, after: Changes) -> Bool {
  stands(:breaks, "S!B10:B12", members(before), members(before + after))
}

test "a break needs the same contents, and the same from a copy" {
  odd = filled('B', 10, 12, each("7", "", "n/a", "=A#/70"))
  expect break_stands(odd, [("S!B31", ""), ("S!B2", "")])
  expect not break_stands(odd, [("S!B12", "8")])
  expect not break_stands(odd, filled('B', 2, 31, "=A#/80") + odd)
}

test "a break changes with the definitions of its odd formula's names" {
  odd = filled('B', 10, 12, "=A#/Years") + [("Years", "=60")]
  expect not break_stands(odd, [("Years", "=80")])
}

test "what a copy gives counts in every cell, though the first has #REF! both times" {
  [before, after] = [2, 1].map(
    back => "S!B1\t1\nS!B2\t1\nS!A1\t0\nS!A2\t0\n"
      + List.filled_by(9, at => "S!B{at + 3}\t1\nS!A{at + 3}\t=A{at + 3 - back}\n").join("")
  ) else panic("there are two")
  expect not stands(:breaks, "S!A1:A2", before, after)
}

test "a row of page 3 needs the same reason" {
  before = "S!E1\t=INDIRECT(1)+Old!A1"
  expect fingerprints(model_of(before), :unfollowed).size == 2
  expect fingerprints(model_of("{before}\nOld!A1\t1"), :unfollowed).size == 1
  expect not stands(:unfollowed, "S!E1", before, "{before}\nOld!A1\t1")
  expect stands(:blocks, "S!E1", before, "{before}\nOld!A1\t1")
}

test "each row of a drawn workbook has its own fingerprint, in any order of lines" (seed: u64) {
  drawing = drawn.workbook(seed)
  var rng = random.new(seed), lines = drawing.export_text.replace("\n\t", "\r\t").split('\n').list()
  sheets = lines.filter(line => line.ends_with("!A1\t"))
  lines.retain(line => not line.ends_with("!A1\t"))
  rng.shuffle(edit lines)
  (model, shuffled) = (model_of(drawing.export_text), model_of((sheets + lines).join("\n")))
  for listing in Listing.all {
    found = fingerprints(model, listing)
    expect Set.of(found).size == found.size and fingerprints(shuffled, listing) == found
  }
}
