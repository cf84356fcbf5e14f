// What the screen shows of a review, and the keys that mark.
import /src/marks { Journal, Mark }
import /src/samples { FakeJournal, filled, mark_of, members, model_of, report_of, tabbed }
import ./helpers {
  backspace, click, down, escape, example, first_marks, reviewing, typed_over, under_review, up,
}

with Journal = FakeJournal {}

fn saved_marks() -> List<Mark> { marks.replay(Journal.changes) }

test "each row shows its state, and the details show its note" {
  screen = under_review().shown("")
  expect screen.contains("checked S!B2:B31 29 Pension =A2/60")
    and screen.contains("Note: Per rules")
  expect screen.contains("open S!C2:C31 30 Cost =B2*2")
  expect not under_review().shown(each(down, "4")).contains("Note:")
  expect under_review().selection("2") == "queried S!B10 typed number in B2:B31 Pension 7"
  expect under_review().shown("2").contains("A copy gives: =A10/60\n\nNote: Why 7?")
  expect reviewing(members(), first_marks()).selection("").starts_with("changed S!B2:B31")
  expect reviewing(members(), first_marks()).shown("").contains("Note: Per rules")
}

test "each page counts its own rows, whatever the filter" {
  keys = each("", "t", "/cost\r", "/{"long ".repeat(30)}\r", "r\r")
  expect under_review().shown(keys).contains("1 of 2 checked")
  expect under_review().shown("{keys}2").contains("0 of 1 checked")
  expect under_review().shown("{keys}3").contains("0 of 0 checked")
}

test "a typed block that isn't open is listed and counted without t" {
  usual = filled('C', 2, 31, "=B#*Rate")
    + [("Rate", "=Base"), ("Base", "=S!$E$1"), ("S!E1", "3"), ("S!E2", "4")]
  model = model_of(members(usual))
  made = ["S!C2:C31", "S!E1"].map(address => mark_of(model, :blocks, address, :checked, ""))
  screen = reviewing(members(usual + [("S!E1", "5")]), made).shown("")
  expect screen.contains("1 of 3 checked · 3 blocks")
  expect screen.contains("changed S!E1 ") and screen.contains("checked S!C2:C31 ")
}

test "a long formula doesn't hide the note, and v shows a long note in full" {
  export_text = "S!A1\t={"B1+".repeat(300)}1"
  made = [mark_of(model_of(export_text), :blocks, "S!A1", :queried, "{"why ".repeat(50)}this?")]
  expect reviewing(export_text, made).shown("").contains("Note: why why")
  expect reviewing(export_text, made).shown("v").contains("this?")
}

test "c and x mark a row with a note, and select the next, if any" {
  expect reviewing(typed_over()).shown("cPer").ends_with("Note to check S!B2:B31: Per")
  expect reviewing(typed_over()).selection("cPer rules\r").starts_with("open S!C2:C31")
  screen = reviewing(typed_over()).shown("cPer rules\r")
  expect screen.contains("checked S!B2:B31") and screen.contains("1 of 2 checked")
  expect screen.ends_with("c check x query / heading ? keys q quit")
  expect reviewing(typed_over()).selection("cPer rules\r2").starts_with("open S!B10")

  Journal.changes.clear()
  expect reviewing(typed_over()).selection("cPer rules\r2xWhy 7?\r").starts_with("queried S!B10")
  expect saved_marks() == first_marks()
}

test "each part of a split block is marked by itself, and u brings back the earlier mark" {
  made = [mark_of(model_of(members()), :blocks, "S!B2:B31", :checked, "ok")]
  split = members(filled('B', 17, 31, "=A#/80"))
  for (keys, state) in [
    ("", "changed"),
    ("c\r{up}", "checked"),
    ("c\r{up}u", "changed"),
    ("c\r{up}uu", "changed"),
  ] {
    screen = reviewing(split, made).shown(keys)
    expect screen.contains("{state} S!B2:B16") and screen.contains("changed S!B17:B31")
    expect screen.contains("Note: ok")
  }

  expect reviewing(split, made).shown("c").ends_with("S!B2:B16: ok")
  expect reviewing(split, made).shown("{down}{down}").contains("Note: ok")
  Journal.changes.clear()
  _ = reviewing(split, made).shown("uc\r{up}uu")
  expect Journal.changes.size == 2 and saved_marks().is_empty()
}

test "a mark is for one row of one page, and one Esc cancels it" {
  setup = reviewing(members([("S!E1", `=INDIRECT("A2")+Other!A1`)]))
  screen = setup.shown(each("3c\r", "3c\rxq1/\t{escape}"))
  expect screen.contains("1 of 2 checked · 2 unfollowed") and screen.ends_with("q quit")
  expect screen.contains("checked S!E1 Cost the sheet")
    and screen.contains("open S!E1 Cost INDIRECT")
  expect Journal.changes.size == 1
  expect setup.selection("3c\r1").starts_with("open S!E1")
}

test "without a review, c, x, u and o only say that --review is needed, until the next key" {
  key = each("c", "x", "u", "o")
  expect example().shown(key).lines().last()
    == "For that, --review FILE is needed on the command line."
  expect example().shown("{key}{down}") == example().shown(down) and Journal.changes.is_empty()
}

test "c, x and u do nothing where there's no row" {
  (before, key) = (each("o/pension\r", "3", "4"), each("c", "x", "u"))
  expect under_review().shown(before + key) == under_review().shown(before)
  expect Journal.changes.is_empty()
}

test "if saving fails, the screen says so and the row stays as it was" {
  Journal.add.answer_next(each(:failed("the disk is full"), :canceled))
  after = under_review().shown(each("xNo\r", "u")).lines().map(line => Text(line))
  before = under_review().shown("").lines().map(line => Text(line))
  expect after[..23] == before[..23] and after[23].starts_with("Not saved: ")
}

fn four_blocks() -> Text { "S!A1\t=1\nS!A2\t=A1*2\nS!A3\t=A2*3\nS!A4\t=A1*4\nS!A9\t5" }

test "the selection follows her when rows leave the list" {
  expect reviewing(four_blocks()).selection("o{down}c\r").starts_with("open S!A3")
  expect reviewing(four_blocks()).selection("o{down.repeat(3)}c\r").starts_with("open S!A3")
  expect reviewing(four_blocks()).shown("o{"c\r".repeat(4)}").contains("4 of 4 checked · 0 blocks")
  expect reviewing(four_blocks()).selection("t{down.repeat(4)}c\rtu").starts_with("open S!A4")

  // She steps from A3 to A2 and checks that, so A3 has moved up by the time she's back.
  expect reviewing(four_blocks())
    .selection("o{down}{down}r\rc\r{backspace}")
    .starts_with("open S!A3")
}

test "c marks the list's selected row, even while the focus is in Reads" {
  setup = reviewing(members())
  in_reads = "/cost\rr{escape}{escape}r"
  expect setup.selection(in_reads) == "S!B2:B31 Pension"
  expect setup.shown("{in_reads}c").contains("\nNote to check S!C2:C31:")
  screen = setup.shown("{in_reads}c\r")
  expect screen.contains("checked S!C2:C31") and screen.contains("open S!B2:B31")
}

test "a click on another row doesn't move the mark" {
  expect reviewing(four_blocks()).shown("ca{click(20, 6)}").contains("S!A3 1 formula")
  screen = reviewing(four_blocks()).shown("ca{click(20, 6)}b\r{up}")
  expect screen.contains("checked S!A1")
    and screen.contains("open S!A3")
    and screen.contains("Note: ab")
}

test "a query stays in the note when its block merges with one that she checked later" {
  _ = reviewing(members([("S!B20", "=A20/80")])).shown("xShould be 80ths\r{down}cok\r")
  expect report_of(members(), saved_marks()) == tabbed([
    "changed | block | S!B2:B31 | Pension | =A2/60 | ok / Should be 80ths",
    "open | block | S!C2:C31 | Cost | =B2*2 |",
  ])

  made = saved_marks()
  expect reviewing(members(), made).shown("").contains("Note: ok / Should be 80ths\n")
  expect reviewing(members(), made)
    .shown("x")
    .ends_with("Note to query S!B2:B31: ok / Should be 80ths")
  _ = reviewing(members(), made).shown("x\r")
  expect Journal.changes.size == 3
  expect report_of(members(filled('B', 2, 31, "=A#/80")), saved_marks()) == tabbed([
    "changed | block | S!B2:B31 | Pension | =A2/80 | ok / Should be 80ths",
    "open | block | S!C2:C31 | Cost | =B2*2 |",
  ])
}

test "the queries of breaks that merge all stay in the note" {
  _ = reviewing(members([("S!B10", "7"), ("S!B12", "7"), ("S!B14", "7")]))
    .shown("2xWhy 7?\rxSource?\rc\r")
  expect Journal.changes.size == 3
  expect report_of(members(filled('B', 10, 14, "7")), saved_marks()) == tabbed([
    "open | block | S!B2:B31 | Pension | =A2/60 |",
    "open | block | S!C2:C31 | Cost | =B2*2 |",
    "changed | break | S!B10:B14 | Pension | 7 | Source? / Why 7?",
  ])
}

test "a query of one of a block's two rows on page 3 stays in the notes when the block changes" {
  _ = reviewing(members([("S!E2", `=INDIRECT("A2")+Old!A1`)])).shown("3xWhich?\rcok\r")
  expect report_of(members([("S!E2", `=INDIRECT("A3")+Old!A1`)]), saved_marks()).ends_with(tabbed([
    "changed | unfollowed | S!E2 |  | the sheet Old isn't in the export | ok / Which?",
    "changed | unfollowed | S!E2 |  | INDIRECT and OFFSET choose their cells when they're calculated | ok / Which?",
  ]))
}

test "a name that's redefined changes its block, but not a number that's typed in that block" {
  usual = filled('B', 2, 31, "=A#/Years") + [("S!B10", "7")]
  _ = reviewing(members(usual + [("Years", "=60")])).shown("cok\r2cAgreed\r")
  expect report_of(members(usual + [("Years", "=80")]), saved_marks()) == tabbed([
    "changed | block | S!B2:B31 | Pension | =A2/Years | ok",
    "open | block | S!C2:C31 | Cost | =B2*2 |",
    "checked | break | S!B10 | Pension | 7 | Agreed",
  ])
}

test "the first review in README.md runs as it's shown there" {
  setup = reviewing(example().export_text)
  expect setup.shown("2").contains(
    "Members!F5 1 typed number Final salary · Dlamini\n"
      + "It has: 81000\nA copy gives: =C5*(1+Assumptions!$B$3)^E5\n"
  )

  expect setup.selection("2f") == "Members!G5 Pension"
  expect setup.shown("2f\r").contains("\nMembers!G5 one of 9 formulas")
  expect setup.shown("2f\r{backspace}xWhy is this typed in?\r").contains("queried Members!F5")
  expect report_of(setup.export_text, saved_marks()).contains(tabbed([
    "queried | break | Members!F5 | Final salary | 81000 | Why is this typed in?",
    "open | break | Members!G8 | Pension | =F8*D8*Assumptions!B4 |",
    "open | break | Members!H11 | Liability | 0 |",
  ]))
}
