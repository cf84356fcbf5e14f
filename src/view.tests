// A Session runs the view with no terminal.

test "the screen lists the cells" {
  book = workbook.parse("Plan!A1\t=B1*2")
  var selected: Size = 0, session = ui.Session.new((40, 10))
  frame =
    session.render((edit provider) => with ui.View = edit provider { show(book, edit selected) })
  expect frame.text().contains("Plan!A1") and frame.text().contains("=B1*2")
}
