// What Reads and Feeds list, and stepping along those links.
import extra/tui
import /src/marks { Journal }
import /src/samples { FakeJournal, filled, members, model_of }
import ./helpers { Setup, backspace, down, example, exploring }

with Journal = FakeJournal {}

// The addresses that the screen lists in Reads, and those in Feeds.
fn links_in(frame: tui.Frame) -> (List<Text>, List<Text>) {
  text = frame.text()
  (_, some(panels)) = text.cut_text("Feeds ") else panic("the screen has no links")
  var reads = List<Text>(), feeds = List<Text>()
  for line in panels.lines() {
    [_, source, _, reader, _] = line.split_text("│").list() else continue
    if not source.is_blank() { reads.push(source.cut_text("  ").0.trim()) }
    if not reader.is_blank() { feeds.push(reader.cut_text("  ").0.trim()) }
  }

  (reads, feeds)
}

fn Setup.reads_after(self, keys: Str) -> List<Text> { links_in(@frame_after(keys)).0 }

fn Setup.feeds_after(self, keys: Str) -> List<Text> { links_in(@frame_after(keys)).1 }

test "a block lists what it reads and feeds" {
  screen = example().shown("/final\r")
  expect screen.contains("Members!F2:F11 9 formulas Final salary")
  expect screen.contains("Reads 3") and screen.contains("Feeds 2")
  for link in [
    "Assumptions!B3 Salary growth",
    "Members!C2:C11 Salary",
    "Members!G2:G11 Pension",
    "Members!G8 Pension",
  ] {
    expect screen.contains(link)
  }
}

test "a block that reads its own cells lists itself last" {
  setup = exploring("S!A1\t=A2\nS!A2\t=A3\nS!A3\t5")
  screen = setup.shown("r")
  expect screen.contains("Reads 2") and screen.contains("S!A1:A2 (itself)")
  expect setup.selection("r") == "S!A3"
}

test "a cell lists the formulas that read it, even if it's empty" {
  expect example().shown("gassumptions!b4\r").contains("│Members!G2:G7 Pension")
  expect example().shown("gassumptions!b4\r").contains("│Members!G8 Pension")
  expect example().shown("gMembers!H900\r").contains("Members!H900 empty")
  expect example().selection("gMembers!H900\rf") == "Summary!B2 Total liability"
}

test "an entry on page 2 feeds the readers of all of its cells, even missing ones" {
  setup = exploring(
    members(
      filled('B', 10, 12, "7")
        + filled('B', 20, 21, "")
        + [("S!E2", "=B12*3"), ("S!E4", "=B21"), ("S!E6", "=B25")]
    )
  )
  expect setup.feeds_after("2") == ["S!E2", "S!C10:C12"]
  expect setup.shown("2f\r").contains("S!E2 1 formula")
  expect setup.feeds_after("2{down}") == ["S!E4", "S!C20:C21"]

  // The other details are of its first cell, and so is page 4.
  expect setup.shown("2").contains("It has: 7\nA copy gives: =A10/60")
  expect setup.feeds_after(each("2\r", "gB10\r")) == ["S!C10"]
}

test "an entry on page 2 reads what any of its cells does" {
  setup = exploring(members(filled('B', 10, 12, "=A#/80")))
  expect setup.selection("2").starts_with("S!B10:B12 odd formula")
  expect setup.reads_after("2") == ["S!A10:A12"]
  expect setup.feeds_after("2") == ["S!C10:C12"]
}

fn with_plan(changes: [(Text, Text)]) -> Text {
  members(changes) + List.filled_by(30, at => "Plan!A{at + 2}\t{at}\n").join("")
}

test "a formula with a space beside its ! reads that sheet, and is a copy" {
  setup = exploring(
    with_plan(
      filled('B', 2, 31, "=Plan!A#/60") + [
        ("S!B2", "=Plan! A2/60"),
        ("S!B5", "=Plan !A5/60"),
        ("S!B15", "=Plan!\n\tA15/60"),
        ("S!B10", "7"),
      ]
    )
  )

  expect setup.shown("").contains("S!B2:B31 29 formulas")
  expect setup.reads_after("") == ["Plan!A2:A31"]
  screen = setup.shown("2")
  expect screen.contains("2 Breaks (1) 3 Unfollowed (0)") and screen.contains("S!B10 typed number")
  expect screen.contains("A copy gives: =Plan! A10/60")
  expect setup.feeds_after("gPlan!A15\r") == ["S!B15"]
  expect setup.feeds_after("gS!A15\r").is_empty()
}

test "ranges, whole columns and names read what they would without their spaces" {
  setup = exploring(with_plan([
    ("Rate", "='Plan' ! $A$2"),
    ("S!E2", "=SUM(Plan!A2 : A10)"),
    ("S!E4", "=Rate*2"),
    ("S!E6", "=SUM(Plan! A : A)"),
    ("S!E8", "=Old! A2"),
  ]))

  expect setup.reads_after("gE2\r") == ["Plan!A2:A10"]
  expect setup.reads_after("gE4\r") == ["Plan!A2"]
  expect setup.reads_after("gE6\r") == ["Plan!A:A"]
  expect setup.reads_after("gE8\r").is_empty()
  expect setup.shown("3").contains("3 Unfollowed (1)")
  expect setup.selection("3").ends_with("the sheet Old isn't in the export")
}

test "joined exports that each start with a byte order mark lose no cell" {
  export_text = "\u{feff}Plan!A1\t=Basis!A1*Rate\n\u{feff}Basis!A1\t5\nBasis!A2\t60\n"
    + "\u{feff}Rate\t=Basis!$A$2\n"
  expect model_of(export_text).book.sheets == ["Plan", "Basis"]
  expect exploring(export_text).feeds_after(each("gBasis!A1\r", "gBasis!A2\r")) == ["Plan!A1"]
  expect exploring(export_text).shown("").contains("3 Unfollowed (0)")
}

test "she steps past the filter to what a block reads, and on to what that feeds" {
  expect example().selection("/final\rr\r") == "Assumptions!B3 1 Salary growth 3.0%"
  expect example()
    .shown("/final\rr\r")
    .contains(`1 block under "final", and one that you stepped to`)
  expect example().selection("/final\rr\rf\rf{down}\r").starts_with("Members!G8")
}

test "she steps from a cell to a range that it reads" {
  expect example().shown("gSummary!B1\rr\r").contains("Members!G2 one of 9 formulas")
}

test "Backspace retraces her steps" {
  expect example().selection("/final\rr\rf\rf\r{backspace.repeat(2)}").starts_with("Assumptions!B3")
  expect example().selection("/final\rr\r{backspace.repeat(5)}").starts_with("Members!F2:F11")
  expect example().shown("/final\rr\r{backspace}").contains(`1 block under "final"`)
}
