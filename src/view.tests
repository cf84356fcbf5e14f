// A Session runs the view with no terminal.
import ./fingerprint
import ./links
import ./marks { Change, Journal, Mark }
import ./rows { Listing }
import ./samples { FakeJournal, members, model_of, with_total }
import ./screen/helpers {
  backspace, click, down, end_key, escape, example, exploring, left, page_down, render, right,
  shift_tab, up,
}

with Journal = FakeJournal {}

test "copies are listed as one block, with their heading" {
  expect example().shown("").contains("9 blocks")
  expect example().shown("").contains("Members!F2:F11 9 Final salary =C2*(1+Assumptions!$B$3)^E2")
}

test "Enter shows a block's cells, and then a cell's block" {
  expect example()
    .shown("/final\r\r{down}")
    .contains("Members!F3 one of 9 formulas in F2:F11 Final salary")
  expect example().shown("/final\r\r").contains("!81000")
  expect example().selection("/final\r\r{right}\r").starts_with("Members!G2:G11")
}

test "an address with no sheet is on the selected one, and a wrong one is refused" {
  expect example().shown("{down}gC3\r").contains("Members!C3 one of 10 typed numbers")
  expect example().shown(each("gNowhere!A1\r", "gA0\r", "g\r")).contains("There's no such cell.")
  expect not example().shown("gA0\r{backspace}").contains("There's no such cell.")
}

test "the cursor stops at the edges of a sheet, and [ and ] change sheets" {
  expect example().shown("gXFD1048576\r{down}{right}").contains("Assumptions!XFD1048576 empty")
  expect example().shown("gA1\r{up}{left}[").contains("Summary!A1")
  expect example().shown("gA1\r]{end_key}").contains("Mortality!A5")
}

test "each page opens at the same cell, and takes the keys" {
  expect example().selection("2{down}1").starts_with("Members!G8 1")
  expect example().selection("2{down}\r2{down}").starts_with("Members!H11")
  expect example().selection("2{down}r\r{backspace}").starts_with("Members!G8 odd formula")
}

test "? lists the keys, until it's closed" {
  expect example().shown("?").contains("Backspace Step back")
    and not example().shown("?{escape}").contains("Step back")
}

test "v shows the end of a formula that's too long for the screen" {
  setup = exploring("S!A1\t={"B1+".repeat(300)}987654")
  expect not setup.frame_after("").text().contains("987654")
  expect setup.frame_after("v").text().contains("987654")
}

test "control characters in a cell aren't sent to the terminal" {
  expect not exploring("S!A1\t=\"\x1b[2J\"").frame_after(each("", "4", "v")).text().contains("\x1b")
}

const all_keys = [
  "1",
  "2",
  "3",
  "4",
  "\r",
  "\t",
  "r",
  "f",
  "/",
  "s",
  "t",
  "g",
  "v",
  "?",
  "[",
  "]",
  "a",
  "B4",
  down,
  right,
  escape,
  backspace,
  up,
  end_key,
  page_down,
]

type Columns = Int where 1 <= it <= 120
type Rows = Int where 1 <= it <= 40

test "no keys at any size leave the links out of step with the selection" (
  picks: List<u8>,
  columns: Columns,
  rows: Rows,
) {
  set_time_limit(120s)
  model = model_of(example().export_text)
  var screen = Screen(model), session = ui.Session.new((columns, rows))
  for pick in picks {
    session.send_keys(all_keys[Int(pick) % all_keys.size])
    _ = render(edit session, model, edit screen)
    expect screen.app.rows.is_empty() or screen.app.selected_item() is not none
    feeds = screen.app.links(:feeds).targets
    match screen.app.subject(model) {
      :nothing => expect feeds.is_empty()
      :cells(own) => expect feeds == model.dependents(own).map(cells => app.Target.cells(cells))
      :block(block) =>
        expect feeds.size == links.readers(model.footprints, model.footprints[block]).size
    }
  }
}

// Five copies down a column, with `usual` in their quoted text, except that the third has `odd`.
fn spaced(usual: Str, odd: Str) -> Text {
  List
    .filled_by(5, at => {
      space = if at == 2 { odd } else { usual }
      "S!A{at + 1}\t=B{at + 1}&\"{space.replace("\n", "\n\t")}1\""
    })
    .join("\n")
}

test "a line break in a formula doesn't look like a space" {
  screen = exploring(spaced("\n", " ")).shown("2")
  expect screen.contains("It has: =B3&\" 1\"\nA copy gives: =B3&\"↵1\"")
}

test "formulas that differ only in the spacing of their quoted text are shown differently" {
  (usual, odd) = (each("", " ", "  ", "\n", "\t", "\n "), each("", " ", "  ", "\n", "\t", "\n "))
  if usual == odd { return }
  lines =
    exploring(spaced(usual, odd)).frame_after("2").text().lines().map(line => Text(line.trim()))
  [has, gives] = ["It has:", "A copy gives:"].flat_map(
    start => lines.filter_map(line => line.strip_prefix(start).map(rest => Text(rest.trim())))
  ) else panic("a break is shown in two lines")
  expect has != gives
}

test "a retyped formula is shown as the export has it, and isn't marked as a break" {
  setup = exploring(members([("S!B10", "= A10 / 60"), ("S!B20", "=A20\n\t/60")]))
  screen = setup.shown("gS!B15\r")
  expect screen.contains("10 10000 = A10 / 60 =B10*2")
    and screen.contains("20 20000 =A20↵/60 =B20*2")
}

test "Tab doesn't strand a prompt" {
  expect exploring(members()).shown("gS!\t\tB5\r").contains("S!B5 one of 30 formulas")
  expect not exploring(members()).shown("/pe\t\t{escape}").contains("Heading: ")
}

// The text and the highlight after these keys, which shows where the focus is.
fn appearance_after(keys: Str) -> (Text, Text) {
  frame = exploring(spaced("", " "), (80, 24)).frame_after(keys)
  (frame.text(), ui.highlighted_text(frame))
}

test "Tab and Shift-Tab do nothing in any prompt, wherever the focus was, and one Esc closes it" {
  set_time_limit(120s)
  (before, prompt) = (each("", "r", "2f"), each("g", "/", "s", "v", "?"))
  tabs = each("\t", shift_tab).repeat(each(1, 2, 3))
  expect appearance_after("{before}{prompt}{tabs}e") == appearance_after("{before}{prompt}e")
  expect appearance_after("{before}{prompt}{tabs}{escape}") == appearance_after(before)
}

test "a click doesn't strand a prompt either" {
  (key, title) = each(("g", "Go to: "), ("/", "Heading: "))
  (column, row) = each((5, 4), (5, 30), (60, 30))
  keys = "{key}a{click(column, row)}"
  expect example().shown("{keys}l").contains("{title}al")
  expect not example().shown("{keys}{escape}").contains(title)
}

test "without a review, its keys only say that --review is needed, until the next key" {
  key = each("c", "x", "u", "o")
  expect example().shown(key).lines().last()
    == "For that, --review FILE is needed on the command line."
  expect example().shown("{key}{down}") == example().shown(down) and Journal.changes.is_empty()
}

const marking_keys = ["c", "x", "c\r", "x\r", "u", "u", "o", "\r", "1", "2", "3"]

test "after any keys and failed saves, a restart would show the same review" (
  picks: List<(u8, Bool)>,
) {
  set_time_limit(120s)
  (earlier, model) = (
    model_of(members([("S!B10", "")])),
    model_of(with_total("=OFFSET(1)+Old") + "S!A32\t1\nS!B32\t7"),
  )
  made = Listing.all
    .flat_map(listing => rows.all(earlier, listing))
    .first_items(5)
    .map(row => Mark {
      seen: fingerprint.of(earlier, row),
      summary: row.summary(earlier),
      verdict: :checked,
      note: "{row.item}",
    })

  Journal.changes = made.map(mark => Change.put(mark))
  var screen = Screen(model, Review(model, made)), session = ui.Session.new((80, 24))
  keys = all_keys[..] + marking_keys[..] + marking_keys[..]
  for (pick, is_full) in picks {
    Journal.is_full = is_full and pick % 2 == 0
    session.send_keys(keys[Int(pick) % keys.size])
    _ = render(edit session, model, edit screen)
    expect screen.app.review.value == Review(model, marks.replay(Journal.changes))
    expect screen.app.rows.is_empty() or screen.app.selected_item() is not none
  }
}
