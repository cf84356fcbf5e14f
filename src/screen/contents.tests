// How a cell's contents are shown.
import /src/marks { Journal }
import /src/samples { FakeJournal, members, spaced }
import ./helpers { exploring }

with Journal = FakeJournal {}

test "v shows the end of a formula that's too long for the screen" {
  setup = exploring("S!A1\t={"B1+".repeat(300)}987654")
  expect not setup.frame_after("").text().contains("987654")
  expect setup.frame_after("v").text().contains("987654")
}

test "control characters in a cell aren't sent to the terminal" {
  expect not exploring("S!A1\t=\"\x1b[2J\"").frame_after(each("", "4", "v")).text().contains("\x1b")
}

test "a line break in a formula doesn't look like a space" {
  screen = exploring(spaced("\n", " ")).shown("2")
  expect screen.contains("It has: =B3&\" 1\"\nA copy gives: =B3&\"↵1\"")
}

test "formulas that differ only in the spacing of their quoted text are shown differently" {
  (usual, odd) = (each("", " ", "  ", "\n", "\t", "\n "), each("", " ", "  ", "\n", "\t", "\n "))
  if usual == odd { return }
  lines =
    exploring(spaced(usual, odd)).frame_after("2").text().lines().map(line => Text(line.trim()))
  [has, gives] = ["It has:", "A copy gives:"].flat_map(
    start => lines.filter_map(line => line.strip_prefix(start).map(rest => Text(rest.trim())))
  ) else panic("a break is shown in two lines")
  expect has != gives
}

test "a retyped formula is shown as the export has it, and isn't flagged as a break" {
  setup = exploring(members([("S!B10", "= A10 / 60"), ("S!B20", "=A20\n\t/60")]))
  screen = setup.shown("gS!B15\r")
  expect screen.contains("10 10000 = A10 / 60 =B10*2")
    and screen.contains("20 20000 =A20↵/60 =B20*2")
}
