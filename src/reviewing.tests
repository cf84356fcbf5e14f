// What the screen shows of a review, at 80 columns by 24 rows.
import extra/term_ui as ui
import extra/tui
import ./marks { Mark }
import ./review { Review }
import ./samples { filled, mark_of, members, model_of }
import ./view { Screen }

const down = "\x1b[B"

fn frame_after(export_text: Str, made: [Mark], keys: Str) -> tui.Frame {
  model = model_of(export_text)
  var screen = Screen(model, Review(model, made)), session = ui.Session.new((80, 24))
  session.send_keys(keys, uses_alt: false)
  session.render((edit provider) => with ui.View = edit provider { view.show(model, edit screen) })
}

fn squeezed(text: Str) -> Text {
  text.lines().map(line => line.words().list().join(" ")).join("\n")
}

fn shown(export_text: Str, made: [Mark], keys: Str) -> Text {
  squeezed(frame_after(export_text, made, keys).text())
}

fn selection(export_text: Str, made: [Mark], keys: Str) -> Text {
  squeezed(ui.highlighted_text(frame_after(export_text, made, keys)))
}

fn typed_over() -> Text { members([("S!B10", "7")]) }

fn first_marks() -> List<Mark> {
  model = model_of(typed_over())
  [
    mark_of(model, :blocks, "S!B2:B31", :checked, "Per rules"),
    mark_of(model, :breaks, "S!B10", :queried, "Why 7?"),
  ]
}

test "each row shows its state, and the details show its note" {
  screen = shown(typed_over(), first_marks(), "")
  expect screen.contains("checked S!B2:B31 29 Pension =A2/60")
    and screen.contains("Note: Per rules")
  expect screen.contains("open S!C2:C31 30 Cost =B2*2")
  expect not shown(typed_over(), first_marks(), each(down, "4")).contains("Note:")
  expect selection(typed_over(), first_marks(), "2")
    == "queried S!B10 typed number in B2:B31 Pension 7"
  expect shown(typed_over(), first_marks(), "2").contains("A copy gives: =A10/60\n\nNote: Why 7?")
  expect selection(members(), first_marks(), "").starts_with("changed S!B2:B31")
  expect shown(members(), first_marks(), "").contains("Note: Per rules")
}

test "each page counts its own rows, whatever the filter" {
  keys = each("", "t", "/cost\r", "/{"long ".repeat(30)}\r", "r\r")
  expect shown(typed_over(), first_marks(), keys).contains("1 of 2 checked")
  expect shown(typed_over(), first_marks(), "{keys}2").contains("0 of 1 checked")
  expect shown(typed_over(), first_marks(), "{keys}3").contains("0 of 0 checked")
}

test "a typed block that isn't open is listed and counted without t" {
  usual = filled('C', 2, 31, "=B#*Rate")
    + [("Rate", "=Base"), ("Base", "=S!$E$1"), ("S!E1", "3"), ("S!E2", "4")]
  model = model_of(members(usual))
  made = ["S!C2:C31", "S!E1"].map(address => mark_of(model, :blocks, address, :checked, ""))
  screen = shown(members(usual + [("S!E1", "5")]), made, "")
  expect screen.contains("1 of 3 checked · 3 blocks")
  expect screen.contains("changed S!E1 ") and screen.contains("checked S!C2:C31 ")
}

test "a long formula doesn't hide the note, and v shows a long note in full" {
  export_text = "S!A1\t={"B1+".repeat(300)}1"
  made = [mark_of(model_of(export_text), :blocks, "S!A1", :queried, "{"why ".repeat(50)}this?")]
  expect shown(export_text, made, "").contains("Note: why why")
  expect shown(export_text, made, "v").contains("this?")
}

test "the state and the whole address fit, whatever the sheet is called" {
  sheet = each("n", "年").repeat(each(1, 31))
  export_text = members(filled('B', 10, 12, each("7", "")) + [("S!AB100000", "=INDIRECT(1)")])
    .replace("S!", "{sheet}!")
    .replace("Pension", "Deferred pension at normal retirement")
  (keys, cells) = each(("", "B2:B31"), ("2", "B10:B12"), ("3", "AB100000"))
  row = selection(export_text, [], keys)
  expect row.starts_with("open ") and row.contains("!{cells} ")
}

const escape = "\x1b"

test "o hides the checked rows, which are still counted, and can still be stepped to" {
  screen = shown(typed_over(), first_marks(), "o")
  expect screen.contains("1 of 2 checked · 1 block, hiding the checked")
  expect screen.contains("open S!C2:C31") and not screen.contains("checked S!B2:B31")
  expect selection(typed_over(), first_marks(), "or\r").starts_with("checked S!B2:B31")
  expect shown(typed_over(), first_marks(), "oo").contains("checked S!B2:B31")
}

test "o combines with the other filters, and Esc clears them all" {
  expect shown(typed_over(), first_marks(), "o/pension\r").contains("1 of 2 checked · 0 blocks")
  expect selection(typed_over(), first_marks(), "o/pension\r2").starts_with("queried S!B10")
  expect shown(typed_over(), first_marks(), "o/pension\r{escape}").contains("checked · 2 blocks ─")
}

test "o hides checked breaks and references too" {
  export_text = typed_over() + "S!E1\t=INDIRECT(1)"
  model = model_of(export_text)
  made = [
    mark_of(model, :breaks, "S!B10", :checked, ""),
    mark_of(model, :unfollowed, "S!E1", :checked, ""),
  ]
  page = each("2", "3")
  expect shown(export_text, made, page).contains("1 of 1 checked · 1 ")
  expect shown(export_text, made, "{page}o").contains("1 of 1 checked · 0 ")
}
