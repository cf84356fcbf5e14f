// What the screen shows, and what each key does.
import extra/term_ui as ui
import ./workbook { Workbook }

const cell_columns = [
  ui.TableColumn { title: "Cell", width: :fit },
  ui.TableColumn { title: "Contents" },
]

pub fn show(book: Workbook, edit selected: Size) {
  selected = ui.table_list("cells", cell_columns, book.cells.size, selected, (row, column) => {
    cell = book.cells[row]
    ui.label(if column == 0 { book.place_text(cell.place) } else { cell.source })
  })

  if ui.is_pressed(:char('q'), help: "quit") { ui.quit() }
  ui.key_help()
}
