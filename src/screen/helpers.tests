// Runs the view with no terminal, and reads back what it shows.
import extra/term_ui as ui
import extra/tui
import /src/marks { Mark }
import /src/model { Model }
import /src/review { Review }
import /src/samples { model_of }
import /src/view { Screen }

pub const up = "\x1b[A"
pub const down = "\x1b[B"
pub const right = "\x1b[C"
pub const left = "\x1b[D"
pub const end_key = "\x1b[F"
pub const page_down = "\x1b[6~"
pub const escape = "\x1b"
pub const backspace = "\x7f"
pub const shift_tab = "\x1b[Z"

pub fn click(column: Int, row: Int) -> Text { "\x1b[<0;{column};{row}M\x1b[<0;{column};{row}m" }

// How an explorer starts. Each of the methods starts a new one. `marks` is none without a review.
pub data Setup { export_text: Text, marks: List<Mark>?, size: (Int, Int) }

pub fn exploring(export_text: Str, size: (Int, Int) = (100, 40)) -> Setup {
  Setup { export_text, marks: none, size }
}

pub fn reviewing(export_text: Str, made: [Mark] = [], size: (Int, Int) = (80, 24)) -> Setup {
  Setup { export_text, marks: copy made, size }
}

const pension: [u8] = embed "../../examples/pension.txt"

pub fn example() -> Setup { exploring(pension.utf8() else panic("an export is text")) }

pub fn render(edit session: ui.Session, model: Model, edit screen: Screen) -> tui.Frame {
  session.render((edit provider) => with ui.View = edit provider { view.show(model, edit screen) })
}

pub fn Setup.frame_after(self, keys: Str) -> tui.Frame {
  model = model_of(@export_text)
  var screen = Screen(model, @marks.map(made => Review(model, made)))
  var session = ui.Session.new(@size)
  session.send_keys(keys, uses_alt: false)
  render(edit session, model, edit screen)
}

// Returns the text on the screen after these keys.
pub fn Setup.shown(self, keys: Str) -> Text { squeezed(@frame_after(keys).text()) }

// Returns the highlighted text after these keys, which is the selected row where the focus is.
pub fn Setup.selection(self, keys: Str) -> Text {
  squeezed(ui.highlighted_text(@frame_after(keys)))
}

// Each run of spaces becomes one, so that the tests don't depend on the widths of columns.
fn squeezed(text: Str) -> Text {
  text.lines().map(line => line.words().list().join(" ")).join("\n")
}
