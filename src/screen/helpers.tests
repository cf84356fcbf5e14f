// Runs the view with no terminal, and reads back what it shows.
import extra/term_ui as ui
import extra/tui
import /src/marks { Mark }
import /src/model { Model }
import /src/review { Review }
import /src/samples { mark_of, members, model_of }
import /src/view { Screen }

pub const up = "\x1b[A"
pub const down = "\x1b[B"
pub const right = "\x1b[C"
pub const left = "\x1b[D"
pub const home = "\x1b[H"
pub const end_key = "\x1b[F"
pub const page_up = "\x1b[5~"
pub const page_down = "\x1b[6~"
pub const escape = "\x1b"
pub const backspace = "\x7f"
pub const shift_tab = "\x1b[Z"

pub fn click(column: Int, row: Int) -> Text { "\x1b[<0;{column};{row}M\x1b[<0;{column};{row}m" }

// How an explorer starts. Each of the methods starts a new one. `marks` is none without a review.
pub data Setup { export_text: Text, marks: List<Mark>?, size: (Int, Int) }

pub fn exploring(export_text: Str, size: (Int, Int) = (100, 40)) -> Setup {
  Setup { export_text, marks: none, size }
}

pub fn reviewing(export_text: Str, made: [Mark] = [], size: (Int, Int) = (80, 24)) -> Setup {
  Setup { export_text, marks: copy made, size }
}

const pension: [u8] = embed "../../examples/pension.txt"

pub fn example() -> Setup { exploring(pension.utf8() else panic("an export is text")) }

pub fn typed_over() -> Text { members([("S!B10", "7")]) }

pub fn first_marks() -> List<Mark> {
  model = model_of(typed_over())
  [
    mark_of(model, :blocks, "S!B2:B31", :checked, "Per rules"),
    mark_of(model, :breaks, "S!B10", :queried, "Why 7?"),
  ]
}

// She has checked the block that was typed over, and queried its break.
pub fn under_review() -> Setup { reviewing(typed_over(), first_marks()) }

pub fn render(edit session: ui.Session, model: Model, edit screen: Screen) -> tui.Frame {
  session.render((edit provider) => with ui.View = edit provider { view.show(model, edit screen) })
}

pub fn Setup.frame_after(self, keys: Str) -> tui.Frame {
  model = model_of(@export_text)
  var screen = Screen(model, @marks.map(made => Review(model, made)))
  var session = ui.Session.new(@size)
  session.send_keys(keys, uses_alt: false)
  render(edit session, model, edit screen)
}

// Returns the text on the screen after these keys.
pub fn Setup.shown(self, keys: Str) -> Text { squeezed(@frame_after(keys).text()) }

// Returns the highlighted text after these keys, which is the selected row where the focus is.
pub fn Setup.selection(self, keys: Str) -> Text {
  squeezed(ui.highlighted_text(@frame_after(keys)))
}

// Each run of spaces becomes one, so that the tests don't depend on the widths of columns.
fn squeezed(text: Str) -> Text {
  text.lines().map(line => line.words().list().join(" ")).join("\n")
}
