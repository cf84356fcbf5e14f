// Types into the built program, PROGRAM, on a terminal of its own, with workbooks of eighty
// thousand formulas. Whole screens are tested with a ui.Session.
import exec
import io
import net
import tasks
import extra/tui
import /src/address

const down = "\x1b[B"

// Some keys, and text that's on the screen once they've been handled.
data Step { keys: Text, shows: Text }

// Plays the program's output on `screen`, which is a terminal emulator, until that shows `text`.
fn wait_for(terminal: net.Conn, edit screen: tui.Pane, text: Str) {
  while not screen.frame(0).text().contains(text) {
    output = tasks.limit_waits(30s, () => terminal.next()) catch _ { none }
    _ = screen.push(output else panic("it didn't show {text}, but {screen.frame(0).text()}"))
  }
}

fn explore(title: Str, export_text: Str, steps: [Step], has_review: Bool = false) {
  io.save("model.txt", export_text)
  program = Env.get("PROGRAM") else panic("PROGRAM isn't set")
  options = exec.Start {
    input: :terminal,
    output: :terminal,
    rows: 30,
    columns: 100,
    input_permit: exec.any_input(),
  }

  started = if has_review {
    exec.start("{program} model.txt --review review", options)
  } else {
    exec.start("{program} model.txt", options)
  }

  :started(child) = started else panic("it didn't start")
  terminal = Exec.stream(child, :input) else panic("it has no terminal")
  var screen = tui.Pane.new(100, 30, 0)
  for step in steps {
    start = Clock.monotonic()
    terminal.add(step.keys.bytes)
    wait_for(terminal, edit screen, step.shows)
    Console.print("{title}: {step.shows} after {(Clock.monotonic() - start).ms()} ms")
  }

  terminal.add("q".bytes)

  // Read to the end, since it can't end while the terminal's buffer is full.
  while tasks.limit_waits(30s, () => terminal.next()) is not none {}
  if not exec.wait_for_end(child) is :exited(0) { panic("it didn't end cleanly") }
  if io.read_text("model.txt") != export_text { panic("it changed the export") }
}

// Ten thousand members with eight formulas each, of which two are wrong.
fn pension_model() {
  var text =
    "Rate\t=Basis!$B$1\nBasis!A1\tDiscount rate\nBasis!B1\t0.04\nTotal!A1\t=SUM(Plan!I:I)\n"
  letters = "ABCDEFGHI".char_list()
  for column, letter in letters {
    text.add("Plan!{letter}1\tStage {column}\n")
    for row in 2..=10_001 {
      contents = match (letter, row) {
        ('A', _) | ('C', 5000) => "{row}"
        ('F', 7000) => "=E7000*1.1"
        else => "=MAX({letters[column - 1]}{row},$A{row})/(1+Rate)^{column}+SUM(A$2:A{row})"
      }

      text.add("Plan!{letter}{row}\t{contents}\n")
    }
  }

  explore("pension", text, [
    Step { keys: "", shows: "10 blocks" },
    Step { keys: "/stage 2\r", shows: "Plan!C2:C10001  9,999 formulas" },
    Step { keys: "r\r", shows: "Basis!B1  1 typed number" },
    Step { keys: "\r", shows: "Feeds 10" },
    Step { keys: "2", shows: "A copy gives: =MAX(B5000,$A5000)/(1+Rate)^2+SUM(A$2:A5000)" },
    Step { keys: "gI999999\r", shows: "Total!A1" },
  ])
}

// No formula is a copy, and each reads nearly all of the others.
fn no_copies() {
  var text = ""
  for row in 1..=80_000 { text.add("S!A{row}\t=SUM(A$2:A$80000)*{row}\n") }
  explore("no copies", text, [
    Step { keys: "", shows: "80,000 blocks" },
    Step { keys: down, shows: "Feeds 80,000" },
    Step { keys: "\r{down}", shows: "S!A3  1 formula" },
  ])
}

// Every fourth cell is a break, so each block is in ten thousand pieces.
fn many_pieces() {
  var text = ""
  for row in 1..=40_001 {
    for (letter, reads) in [("A", "C{row}+E{row}+G{row}"), ("C", "E{row}+G{row}+I{row}")] {
      text.add("S!{letter}{row}\t={if row % 4 == 0 { "{reads}+{row}" } else { reads }}\n")
    }
  }

  explore("many pieces", text, [
    Step { keys: "", shows: "2 Breaks (20,000)" },
    Step { keys: down, shows: "S!C1:C40001  30,001 formulas" },
    Step { keys: "2", shows: "20,000 breaks" },
  ])
}

// Two lines of copies go round a square of a hundred million missing cells.
fn empty_square() {
  var text = ""
  side = 10_002
  for line in 1..=side {
    is_border = line <= 2 or line > side - 2
    columns = if is_border { List.filled_by(side, at => at + 1) } else { [1, 2, side - 1, side] }
    for column in columns { text.add("S!{address.column_name(column)}{line}\t=1\n") }
  }

  explore("empty square", text, [
    Step { keys: "", shows: "2 Breaks (1)" },
    Step { keys: "2", shows: "S!C3:NTP10000" },
    Step { keys: "\r", shows: "!missing" },
  ])
}

// Every third formula is deleted from one column, and a third of the next is pasted over.
fn many_missing() {
  var text = "S!A1\tAge\nS!B1\tPension\nS!C1\tCost\n"
  for row in 2..=60_000 {
    text.add("S!A{row}\t{row}\n")
    if row % 3 != 1 { text.add("S!B{row}\t=A{row}/60\n") }
    text.add("S!C{row}\t{if 20_000 < row <= 40_000 { "7" } else { "=B{row}*2" }}\n")
  }

  explore("many missing", text, [
    Step { keys: "", shows: "2 Breaks (20,000)" },
    Step { keys: "2/cost\r", shows: "S!C20001:C40000" },
    Step { keys: "gB59998\r", shows: "A copy gives: =A59998/60" },
  ])
}

// One column has five thousand odd formulas, and the next has five thousand pasted cells.
fn long_entries() {
  var text = ""
  for row in 1..=40_000 {
    text.add("S!A{row}\t{row}\n")
    text.add("S!B{row}\t=A{row}/{if 10_000 < row <= 15_000 { 80 } else { 60 }}\n")
    text.add("S!C{row}\t{if 20_000 < row <= 25_000 { "7" } else { "=B{row}*2" }}\n")
  }

  explore("long entries", text + "T!A1\t=S!C25000\n", [
    Step { keys: "", shows: "2 Breaks (2)" },
    Step { keys: "2", shows: "S!A10001:A15000" },
    Step { keys: down, shows: "││T!A1" },
  ])
}

// No two neighbors are typed alike, in a column or a row. One cell is pasted over.
fn untidy() {
  var text = "Rate\t=0.04\n"
  spacings = ["", " ", "  ", "\t", "\n\t"]
  for column in 2..=9 {
    for row in 1..=10_000 {
      space = spacings[(row + 2 * column) % spacings.size]
      left = "{address.column_name(column - 1)}{row}"
      source = "=MAX({space}{left},{space}$A{row}){space}/(1{space}+Rate)+Old!$A{row}"
      contents = if (column, row) == (3, 5000) {
        "7"
      } else if row % 2 == 0 {
        source.lower_ascii()
      } else {
        source
      }

      text.add("S!{address.column_name(column)}{row}\t{contents}\n")
    }
  }

  explore("untidy", text, [
    Step { keys: "", shows: "S!B1:I10000  79,999 formulas" },
    Step { keys: "2", shows: "A copy gives: =MAX(B5000,$A5000)/(1+Rate)+Old!$A5000" },
    Step { keys: "3", shows: " 1 unfollowed reference " },
  ])
}

// Two thousand blocks of forty formulas, which use this rate if their column is even.
fn many_blocks(rate: Str) -> Text {
  var text = "Rate\t={rate}\n"
  for column in 1..=2000 {
    name = address.column_name(column)
    factor = if column % 2 == 0 { "Rate" } else { "2" }
    text.add("S!{name}1\tYear {column}\n")
    for row in 2..=41 {
      text.add("S!{name}{row}\t={name}{row - 1}*{factor}+{column}\n")
    }
  }

  text
}

// She checks every block, and then a corrected rate changes half of them.
fn long_review() {
  io.remove("review")
  var steps: List<Step> = [Step { keys: "", shows: "0 of 2,000 checked" }]
  for done in 200..=2000 by 200 {
    steps.push(Step { keys: "cok\r".repeat(200), shows: " {done.with_commas()} of 2,000 checked" })
  }

  explore("review", many_blocks("0.04"), steps, has_review: true)
  explore(
    "review again",
    many_blocks("0.04"),
    steps: [
      Step { keys: "", shows: "2,000 of 2,000 checked" },
      Step { keys: "u", shows: "1,999 of 2,000 checked" },
    ],
    has_review: true,
  )

  explore(
    "corrected",
    many_blocks("0.05"),
    steps: [
      Step { keys: "", shows: " 999 of 2,000 checked" },
      Step { keys: "o", shows: "1,001 blocks" },
      Step { keys: "{down}c\r", shows: "1,000 of 2,000 checked" },
    ],
    has_review: true,
  )
}

fn main() {
  pension_model()
  no_copies()
  many_pieces()
  empty_square()
  many_missing()
  long_entries()
  untidy()
  long_review()
}
