// A Session runs the view with no terminal.
import ./fingerprint
import ./links
import ./marks { Change, Journal, Mark }
import ./rows { Listing }
import ./samples { FakeJournal, filled, members, model_of }
import ./screen/helpers {
  backspace, click, down, end_key, escape, example, exploring, left, page_down, render, right,
  shift_tab, up,
}

with Journal = FakeJournal {}

test "copies are listed as one block, with their heading" {
  expect example().shown("").contains("9 blocks")
  expect example().shown("").contains("Members!F2:F11 9 Final salary =C2*(1+Assumptions!$B$3)^E2")
}

test "Enter shows a block's cells, and then a cell's block" {
  expect example()
    .shown("/final\r\r{down}")
    .contains("Members!F3 one of 9 formulas in F2:F11 Final salary")
  expect example().shown("/final\r\r").contains("!81000")
  expect example().selection("/final\r\r{right}\r").starts_with("Members!G2:G11")
}

test "an address with no sheet is on the selected one, and a wrong one is refused" {
  expect example().shown("{down}gC3\r").contains("Members!C3 one of 10 typed numbers")
  expect example().shown(each("gNowhere!A1\r", "gA0\r", "g\r")).contains("There's no such cell.")
  expect not example().shown("gA0\r{backspace}").contains("There's no such cell.")
}

test "the cursor stops at the edges of a sheet, and [ and ] change sheets" {
  expect example().shown("gXFD1048576\r{down}{right}").contains("Assumptions!XFD1048576 empty")
  expect example().shown("gA1\r{up}{left}[").contains("Summary!A1")
  expect example().shown("gA1\r]{end_key}").contains("Mortality!A5")
}

test "typed numbers and odd formulas have their own list" {
  screen = example().shown("2")
  expect screen.contains("2 Breaks (3)") and screen.contains("3 breaks")
  expect screen.contains("Members!F5 typed number in F2:F11 Final salary 81000")
  expect screen.contains("Members!G8 odd formula in G2:G11 Pension =F8*D8*Assumptions!B4")
  expect screen.contains("Members!H11 typed number edge of H2:H10 Liability 0")
}

test "a break is shown beside the formula that a copy would give" {
  expect example().shown("2").contains("It has: 81000\nA copy gives: =C5*(1+Assumptions!$B$3)^E5")
  expect example().shown("/final\r").contains("Broken at F5")
}

test "each page opens at the same cell, and takes the keys" {
  expect example().selection("2{down}1").starts_with("Members!G8 1")
  expect example().selection("2{down}\r2{down}").starts_with("Members!H11")
  expect example().selection("2{down}r\r{backspace}").starts_with("Members!G8 odd formula")
}

test "a reference that can't be followed is listed" {
  expect example().selection("3").starts_with("Summary!B3 Factor used INDIRECT and OFFSET")
  expect example().shown("3\r").contains("Unfollowed: INDIRECT and OFFSET")
}

test "each reason for listing a reference is put in words" {
  (source, reason) = each(
    ("=[Old.xlsx]Jan!A1", "it reads another workbook"),
    ("=SUM(Jan:Nov!A1)", "the sheet Nov isn't in the export"),
    ("=SUM(Jan:Dec!A1)", "Jan:Dec goes by the order of the sheets in the export"),
    ("=Rate", "the name Rate isn't in the export"),
    ("=Left", "the name Left has a reference that isn't fixed"),
  )

  setup = exploring("Jan!A1\t1\nDec!A1\t2\nLeft\t=Jan!A1\nT!A1\t{source}")
  expect setup.selection("3") == "T!A1 {reason}"
}

test "? lists the keys, until it's closed" {
  expect example().shown("?").contains("Backspace Step back")
    and not example().shown("?{escape}").contains("Step back")
}

test "v shows the end of a formula that's too long for the screen" {
  setup = exploring("S!A1\t={"B1+".repeat(300)}987654")
  expect not setup.frame_after("").text().contains("987654")
  expect setup.frame_after("v").text().contains("987654")
}

test "control characters in a cell aren't sent to the terminal" {
  expect not exploring("S!A1\t=\"\x1b[2J\"").frame_after(each("", "4", "v")).text().contains("\x1b")
}

const all_keys = [
  "1",
  "2",
  "3",
  "4",
  "\r",
  "\t",
  "r",
  "f",
  "/",
  "s",
  "t",
  "g",
  "v",
  "?",
  "[",
  "]",
  "a",
  "B4",
  down,
  right,
  escape,
  backspace,
  up,
  end_key,
  page_down,
]

type Columns = Int where 1 <= it <= 120
type Rows = Int where 1 <= it <= 40

test "no keys at any size leave the links out of step with the selection" (
  picks: List<u8>,
  columns: Columns,
  rows: Rows,
) {
  set_time_limit(120s)
  model = model_of(example().export_text)
  var screen = Screen(model), session = ui.Session.new((columns, rows))
  for pick in picks {
    session.send_keys(all_keys[Int(pick) % all_keys.size])
    _ = render(edit session, model, edit screen)
    expect screen.app.rows.is_empty() or screen.app.selected_item() is not none
    feeds = screen.app.links(:feeds).targets
    match screen.app.subject(model) {
      :nothing => expect feeds.is_empty()
      :cells(own) => expect feeds == model.dependents(own).map(cells => app.Target.cells(cells))
      :block(block) =>
        expect feeds.size == links.readers(model.footprints, model.footprints[block]).size
    }
  }
}

// Five copies down a column, with `usual` in their quoted text, except that the third has `odd`.
fn spaced(usual: Str, odd: Str) -> Text {
  List
    .filled_by(5, at => {
      space = if at == 2 { odd } else { usual }
      "S!A{at + 1}\t=B{at + 1}&\"{space.replace("\n", "\n\t")}1\""
    })
    .join("\n")
}

test "a line break in a formula doesn't look like a space" {
  screen = exploring(spaced("\n", " ")).shown("2")
  expect screen.contains("It has: =B3&\" 1\"\nA copy gives: =B3&\"↵1\"")
}

test "formulas that differ only in the spacing of their quoted text are shown differently" {
  (usual, odd) = (each("", " ", "  ", "\n", "\t", "\n "), each("", " ", "  ", "\n", "\t", "\n "))
  if usual == odd { return }
  lines =
    exploring(spaced(usual, odd)).frame_after("2").text().lines().map(line => Text(line.trim()))
  [has, gives] = ["It has:", "A copy gives:"].flat_map(
    start => lines.filter_map(line => line.strip_prefix(start).map(rest => Text(rest.trim())))
  ) else panic("a break is shown in two lines")
  expect has != gives
}

test "a long paste is listed, and its block carries on past it" {
  setup = exploring(members(filled('B', 10, 21, "7")))
  expect setup.shown("2").contains("2 Breaks (1)")
  expect setup.selection("2") == "S!B10:B21 typed number in B2:B31 Pension 7"
  expect setup.shown("").contains("S!B2:B31 18 formulas")
}

test "a retyped formula is shown as the export has it, and isn't marked as a break" {
  setup = exploring(members([("S!B10", "= A10 / 60"), ("S!B20", "=A20\n\t/60")]))
  screen = setup.shown("gS!B15\r")
  expect screen.contains("10 10000 = A10 / 60 =B10*2")
    and screen.contains("20 20000 =A20↵/60 =B20*2")
}

test "Tab doesn't strand a prompt" {
  expect exploring(members()).shown("gS!\t\tB5\r").contains("S!B5 one of 30 formulas")
  expect not exploring(members()).shown("/pe\t\t{escape}").contains("Heading: ")
}

// The text and the highlight after these keys, which shows where the focus is.
fn appearance_after(keys: Str) -> (Text, Text) {
  frame = exploring(spaced("", " "), (80, 24)).frame_after(keys)
  (frame.text(), ui.highlighted_text(frame))
}

test "Tab and Shift-Tab do nothing in any prompt, wherever the focus was, and one Esc closes it" {
  set_time_limit(120s)
  (before, prompt) = (each("", "r", "2f"), each("g", "/", "s", "v", "?"))
  tabs = each("\t", shift_tab).repeat(each(1, 2, 3))
  expect appearance_after("{before}{prompt}{tabs}e") == appearance_after("{before}{prompt}e")
  expect appearance_after("{before}{prompt}{tabs}{escape}") == appearance_after(before)
}

test "a click doesn't strand a prompt either" {
  (key, title) = each(("g", "Go to: "), ("/", "Heading: "))
  (column, row) = each((5, 4), (5, 30), (60, 30))
  keys = "{key}a{click(column, row)}"
  expect example().shown("{keys}l").contains("{title}al")
  expect not example().shown("{keys}{escape}").contains(title)
}

fn with_total(source: Str) -> Text {
  members() + "Pay\t=S!$A$2:$A$31\nCosts\t=S!$C$2:$C$31\nShort\t=S!$C$2:$C$30\nS!E1\t{source}\n"
}

test "a SUMIF that may read more than it shows is listed" {
  setup = exploring(with_total(each(`=SUMIF(A2:A31,">0",C2)`, `=AVERAGEIF(Pay,">0",Short)`)))
  expect setup.shown("3").contains("3 Unfollowed (1)")
  expect setup.selection("3").starts_with("S!E1 Cost SUMIF or AVERAGEIF may read more")

  // What it counts as reading is still just what's written.
  expect setup.shown("gC31\r").contains("Feeds 0")
}

test "a SUMIF that reads just what it shows isn't" {
  source = each(
    `=SUMIF(A2:A31,">0",C2:C31)`,
    `=SUMIF(A:A,">0",C:C)`,
    `=SUMIF(A2:A31,">0")`,
    `=AVERAGEIF(Pay,">0",Costs)`,
  )

  expect exploring(with_total(source)).shown("3").contains("3 Unfollowed (0)")
}

test "a block gives the reason, even if its first formula reads just what it shows" {
  setup = exploring("S!C1\t=SUMIF(A$1:A1,1,B$1)\nS!C2\t=SUMIF(A$1:A2,1,B$1)")
  expect setup.shown(each("", "3", "gC2\r")).contains("Unfollowed: SUMIF or AVERAGEIF")
  expect not setup.shown("gC1\r").contains("Unfollowed: ")
}

test "a deleted formula is listed, with its heading, what a copy gives and its dependents" {
  setup = exploring(members([("S!B10", "")]))
  expect setup.selection("2") == "S!B10 missing formula in B2:B31 Pension"
  for keys in ["2", "2\r", "gB10\r"] {
    screen = setup.shown(keys)
    expect screen.contains("2 Breaks (1)") and screen.contains("59 formulas")
    expect screen.contains("S!B10 missing formula in B2:B31 Pension\n")
    expect screen.contains("A copy gives: =A10/60")
    expect screen.contains("Reads 0") and screen.contains("Feeds 1")
  }

  expect setup.selection("2f") == "S!C10 Cost"
  expect setup.selection("gC10\rr") == "S!B10 Pension"
  expect setup.selection("2\r") == "!missing"
  expect setup.shown("").contains("S!B2:B31 29 formulas")
  expect setup.shown("").contains("Broken at B10")
}

test "a formula that's deleted from either end of a column isn't listed" {
  row = each(2, 31)
  screen = exploring(members([("S!B{row}", "")])).shown("gB{row}\r")
  expect screen.contains("2 Breaks (0)") and screen.contains("S!B{row} empty")
}

test "missing formulas are one entry, apart from a typed number beside them" {
  setup = exploring(members([("S!B10", "7")] + filled('B', 11, 12, "")))
  expect setup.shown("2").contains("2 Breaks (2)")
  expect setup.selection("2") == "S!B10 typed number in B2:B31 Pension 7"
  expect setup.selection("2{down}") == "S!B11:B12 missing formula in B2:B31 Pension"
  expect setup.shown("").contains("S!B2:B31 27 formulas")
}

test "a row that's empty or has only text separates tables" {
  emptied =
    "ABC".char_list().flat_map(column => filled(column, 10, 10, "") + filled(column, 20, 20, ""))
  setup = exploring(members(emptied + [("S!A20", "Pensioners")]))
  screen = setup.shown("")
  expect screen.contains("2 Breaks (0)") and screen.contains("6 blocks")
  for block in ["B2:B9", "B11:B19", "B21:B31", "C2:C9", "C11:C19", "C21:C31"] {
    expect screen.contains("S!{block} ")
  }
}

test "a row's typed and missing formulas are listed, however many they are" {
  var export_text = members()
  for column in "BCDEFGHIJK".chars { export_text.add("T!{column}1\t1\n") }
  for column in "BCJK".chars { export_text.add("T!{column}2\t={column}1*2\n") }
  for column in "DEF".chars { export_text.add("T!{column}2\t7\n") }
  expect exploring(export_text).shown("2").contains("2 Breaks (2)")
  expect exploring(export_text).selection("2") == "T!D2:F2 typed number in B2:K2 7"
  expect exploring(export_text).selection("2{down}") == "T!G2:I2 missing formula in B2:K2"
  expect exploring(export_text).shown("gT!B2\r").contains("one of 4 formulas in B2:K2")
}

test "without a review, its keys only say that --review is needed, until the next key" {
  key = each("c", "x", "u", "o")
  expect example().shown(key).lines().last()
    == "For that, --review FILE is needed on the command line."
  expect example().shown("{key}{down}") == example().shown(down) and Journal.changes.is_empty()
}

const marking_keys = ["c", "x", "c\r", "x\r", "u", "u", "o", "\r", "1", "2", "3"]

test "after any keys and failed saves, a restart would show the same review" (
  picks: List<(u8, Bool)>,
) {
  set_time_limit(120s)
  (earlier, model) = (
    model_of(members([("S!B10", "")])),
    model_of(with_total("=OFFSET(1)+Old") + "S!A32\t1\nS!B32\t7"),
  )
  made = Listing.all
    .flat_map(listing => rows.all(earlier, listing))
    .first_items(5)
    .map(row => Mark {
      seen: fingerprint.of(earlier, row),
      summary: row.summary(earlier),
      verdict: :checked,
      note: "{row.item}",
    })

  Journal.changes = made.map(mark => Change.put(mark))
  var screen = Screen(model, Review(model, made)), session = ui.Session.new((80, 24))
  keys = all_keys[..] + marking_keys[..] + marking_keys[..]
  for (pick, is_full) in picks {
    Journal.is_full = is_full and pick % 2 == 0
    session.send_keys(keys[Int(pick) % keys.size])
    _ = render(edit session, model, edit screen)
    expect screen.app.review.value == Review(model, marks.replay(Journal.changes))
    expect screen.app.rows.is_empty() or screen.app.selected_item() is not none
  }
}
