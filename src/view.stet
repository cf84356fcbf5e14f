// What the screen shows, and what each key does.
import extra/term_ui as ui
import extra/tui { Style }
import ./app { App, Filter }
import ./wording { one_line }
import ./details
import ./model { Model }

// What the program is asking for, if anything.
type Prompt = closed | heading | sheet(Size)

pub type Screen { app: App, prompt: Prompt = :closed }

pub fn Screen.new(model: Model) -> Screen { Screen { app: App(model) } }

// This runs several times for each key, so the state changes only in handlers and selections.
pub fn show(model: Model, edit screen: Screen) {
  ui.panel(list_title(model, screen.app), height: :fill, () => block_list(model, edit screen.app))
  details.show(model, edit screen.app)
  if screen.prompt is :heading {
    heading_prompt(model, edit screen)
  } else {
    shortcuts(model, edit screen)
  }

  if screen.prompt is :sheet(selected) { sheet_dialog(model, edit screen, selected) }
}

fn shortcuts(model: Model, edit screen: Screen) {
  filter = screen.app.here.filter
  if not screen.app.trail.is_empty() and ui.is_pressed(:backspace, help: "back") {
    screen.app.step_back(model)
    ui.focus("list")
  }

  if ui.is_pressed(:char('/'), help: "heading") { screen.prompt = :heading }
  if ui.is_pressed(:char('s'), help: "sheet") {
    screen.prompt = :sheet(filter.sheet.map(sheet => Size(sheet + 1)) else 0)
  }

  if ui.is_pressed(:char('t')) {
    screen.app.set_filter(model, Filter { ..filter, shows_typed: not filter.shows_typed })
  }

  if ui.is_pressed(:escape) { screen.app.set_filter(model, Filter {}) }
  if ui.is_pressed(:char('q'), help: "quit") { ui.quit() }
  ui.key_help()
}

// The list is filtered as she types.
fn heading_prompt(model: Model, edit screen: Screen) {
  ui.row(() => {
    var heading = screen.app.here.filter.heading
    ui.label("Heading: ", style: Style { bold: true })
    ui.autofocus("heading")
    if ui.text_input("heading", edit heading, placeholder: "Enter keeps it, Esc clears it") {
      screen.prompt = :closed
    }

    if ui.is_pressed(:escape) { (heading, screen.prompt) = ("", :closed) }
    if heading != screen.app.here.filter.heading {
      screen.app.set_filter(model, Filter { ..screen.app.here.filter, heading })
    }
  })
}

// The first row stands for all the sheets.
fn sheet_dialog(model: Model, edit screen: Screen, selected: Size) {
  sheets = model.book.sheets
  ui.dialog("sheets", "Filter by sheet", () => {
    row = ui.list(
      "sheet",
      sheets.size + 1,
      selected,
      height: :fixed(min(sheets.size + 1, 14)),
      at => {
        ui.label(if at == 0 { "All sheets" } else { sheets[at - 1] })
      },
    )

    screen.prompt = :sheet(row)
    if ui.is_pressed(:enter, help: "choose") {
      screen.app.set_filter(model, Filter { ..screen.app.here.filter, sheet: Size.of(row - 1) })
      screen.prompt = :closed
    }

    if ui.is_pressed(:escape, help: "cancel") { screen.prompt = :closed }
    ui.key_help()
  })
}

fn list_title(model: Model, app: App) -> Text {
  filter = app.here.filter
  var title = app.rows.size.with_noun("block", "blocks")
  if filter.sheet is some(sheet) { title.add(" on {model.book.sheets[sheet]}") }
  if not filter.heading.is_blank() { title.add(" under \"{filter.heading}\"") }
  if filter.shows_typed { title.add(", including typed cells") }
  title
}

const block_columns = [
  ui.TableColumn { title: "Block", width: :at_most(28) },
  ui.TableColumn { title: "Cells", width: :fixed(7), align: :right },
  ui.TableColumn { title: "Heading", width: :at_most(20) },
  ui.TableColumn { title: "First cell" },
]

fn block_list(model: Model, edit app: App) {
  row = ui.table_list(
    "list",
    block_columns,
    app.rows.size,
    app.here.selected,
    (at, column) => block_cell(model, app.rows[at], column),
  )
  app.select(model, row)
}

fn block_cell(model: Model, number: Size, column: Size) {
  block = model.blocks[number]
  style = Style { dim: not model.has_formulas(number) }
  match column {
    0 => ui.label(model.region_text(block.bounds), style: style)
    1 => ui.label(block.cell_count.with_commas(), style: style, align: :right)
    2 => ui.label(wording.heading(model, number), style: style)
    else => ui.label(one_line(model.first_cell(number).source), style: style)
  }
}
