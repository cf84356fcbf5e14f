// A Session runs the view with no terminal.
import ./workbook

const pension: [u8] = embed "../examples/pension.txt"

fn pension_model() -> Model {
  Model(workbook.parse(pension.utf8() else panic("the example is text")))
}

test "copies are listed as one block, with their heading" {
  model = pension_model()
  var selected: Size = 0, session = ui.Session.new((100, 40))
  frame =
    session.render((edit provider) => with ui.View = edit provider { show(model, edit selected) })
  expect frame.text()
    .lines()
    .any(line => line.words().list().first_items(4) == ["Members!F2:F11", "9", "Final", "salary"])
}
