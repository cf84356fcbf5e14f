// What the screen shows, and what each key does.
import extra/term_ui as ui
import extra/tui { Style }
import ./model { Model }

const block_columns = [
  ui.TableColumn { title: "Block", width: :at_most(28) },
  ui.TableColumn { title: "Cells", width: :fixed(7), align: :right },
  ui.TableColumn { title: "Heading", width: :at_most(20) },
  ui.TableColumn { title: "First cell" },
]

pub fn show(model: Model, edit selected: Size) {
  selected = ui.table_list(
    "list",
    block_columns,
    model.blocks.size,
    selected,
    (row, column) => block_cell(model, row, column),
  )
  if ui.is_pressed(:char('q'), help: "quit") { ui.quit() }
  ui.key_help()
}

fn block_cell(model: Model, number: Size, column: Size) {
  block = model.blocks[number]
  style = Style { dim: not model.has_formulas(number) }
  match column {
    0 => ui.label(model.region_text(block.bounds), style: style)
    1 => ui.label(block.cell_count.with_commas(), style: style, align: :right)
    2 => ui.label(one_line(block.headings.first() else ""), style: style)
    else => ui.label(one_line(model.first_cell(number).source), style: style)
  }
}

fn one_line(text: Str) -> Text { text.replace("\n", " ") }
