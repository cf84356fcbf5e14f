// The prompts and the dialogs.
import extra/term_ui as ui
import /src/marks { Journal }
import /src/samples { FakeJournal, members, model_of, spaced }
import /src/view { Screen }
import ./helpers {
  backspace, click, down, escape, example, exploring, render, reviewing, shift_tab,
}

with Journal = FakeJournal {}

test "an address with no sheet is on the selected one, and a wrong one is refused" {
  expect example().shown("{down}gC3\r").contains("Members!C3 one of 10 typed numbers")
  expect example().shown(each("gNowhere!A1\r", "gA0\r", "g\r")).contains("There's no such cell.")
  expect not example().shown("gA0\r{backspace}").contains("There's no such cell.")
}

test "? lists the keys, until it's closed" {
  expect example().shown("?").contains("Backspace Step back")
    and not example().shown("?{escape}").contains("Step back")
}

test "? lists every key" {
  screen = reviewing(members()).shown("?")
  expect screen.contains("u Remove its mark") and screen.contains("q Quit")
}

test "q and Enter close the dialog of v or ?, and neither quits nor leaves page 1" {
  model = model_of(members())
  var screen = Screen(model), session = ui.Session.new((80, 24))
  before = render(edit session, model, edit screen).text()
  session.send_keys(each("v", "?"))
  expect render(edit session, model, edit screen).text() != before
  session.send_keys(each("q", "\r"))
  expect render(edit session, model, edit screen).text() == before and not session.has_quit()

  session.send_keys("q")
  _ = render(edit session, model, edit screen)
  expect session.has_quit()
}

test "Tab doesn't strand a prompt" {
  expect exploring(members()).shown("gS!\t\tB5\r").contains("S!B5 one of 30 formulas")
  expect not exploring(members()).shown("/pe\t\t{escape}").contains("Heading: ")
}

// The text and the highlight after these keys, which shows where the focus is.
fn appearance_after(keys: Str) -> (Text, Text) {
  frame = exploring(spaced("", " "), (80, 24)).frame_after(keys)
  (frame.text(), ui.highlighted_text(frame))
}

test "Tab and Shift-Tab do nothing in any prompt, wherever the focus was, and one Esc closes it" {
  set_time_limit(120s)
  (before, prompt) = (each("", "r", "2f"), each("g", "/", "s", "v", "?"))
  tabs = each("\t", shift_tab).repeat(each(1, 2, 3))
  expect appearance_after("{before}{prompt}{tabs}e") == appearance_after("{before}{prompt}e")
  expect appearance_after("{before}{prompt}{tabs}{escape}") == appearance_after(before)
}

test "a click doesn't strand a prompt" {
  (key, title) = each(("g", "Go to: "), ("/", "Heading: "))
  (column, row) = each((5, 4), (5, 30), (60, 30))
  keys = "{key}a{click(column, row)}"
  expect example().shown("{keys}l").contains("{title}al")
  expect not example().shown("{keys}{escape}").contains(title)
}
