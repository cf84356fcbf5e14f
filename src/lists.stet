// The tables of blocks, of breaks and of references that couldn't be followed.
import extra/term_ui as ui
import extra/tui { Style }
import ./app { App }
import ./findings { Oddity, Unfollowed }
import ./model { Model }
import ./wording { marked }

pub fn title(model: Model, app: App) -> Text {
  filter = app.here.filter
  has_visitor = app.has_visitor(model)
  count = app.rows.size - if has_visitor { 1 } else { 0 }
  var text = match app.here.page {
    :blocks | :cells => count.with_noun("block", "blocks")
    :breaks => count.with_noun("break", "breaks")
    :unfollowed => count.with_noun("unfollowed reference", "unfollowed references")
  }

  if filter.sheet is some(sheet) { text.add(" on {model.book.sheets[sheet]}") }
  if not filter.heading.is_blank() { text.add(" under \"{filter.heading}\"") }
  if filter.shows_numbers and app.here.page is :blocks { text.add(", including typed numbers") }
  if has_visitor { text.add(", and one that you stepped to") }
  text
}

const heading_column = ui.TableColumn { title: "Heading", width: :at_most(20) }

const block_columns = [
  ui.TableColumn { title: "Block", width: :at_most(wording.address_width) },
  ui.TableColumn { title: "Cells", width: :fixed(7), align: :right },
  heading_column,
  ui.TableColumn { title: "First cell" },
]

const break_columns = [
  ui.TableColumn { title: "Cells", width: :at_most(wording.address_width) },
  ui.TableColumn { title: "What", width: :fit },
  ui.TableColumn { title: "Where", width: :at_most(24) },
  heading_column,
  ui.TableColumn { title: "Contents" },
]

const unfollowed_columns = [
  ui.TableColumn { title: "Block", width: :at_most(wording.address_width) },
  heading_column,
  ui.TableColumn { title: "Why" },
]

pub fn show(name: Str, model: Model, edit app: App) {
  page = app.here.page
  columns: [ui.TableColumn] = match page {
    :blocks | :cells => block_columns
    :breaks => break_columns
    :unfollowed => unfollowed_columns
  }

  // Each page is a component, so that it has its own column widths.
  ui.component(page.name, () => {
    row = ui.table_list(name, columns, app.rows.size, app.here.selected, (at, column) => {
      item = app.rows[at]
      match page {
        :blocks | :cells => block_cell(model, item, column)
        :breaks => break_cell(model, model.oddities[item], column)
        :unfollowed => unfollowed_cell(model, model.unfollowed[item], column)
      }
    })

    app.select(model, row)
  })
}

fn block_cell(model: Model, number: Size, column: Size) {
  block = model.blocks[number]
  style = Style { dim: not model.has_formulas(number) }
  match column {
    0 => ui.label(wording.short_address(model, block.bounds), style: style)
    1 => ui.label(block.cell_count.with_commas(), style: style, align: :right)
    2 => ui.label(wording.heading(model, number), style: style)
    else => ui.label(marked(model.first_cell(number).source), style: style)
  }
}

fn break_cell(model: Model, oddity: Oddity, column: Size) {
  cell = model.odd_cell(oddity)
  ui.label(match column {
    0 => wording.short_address(model, oddity.cells)
    1 => if cell is some(at) {
      match model.book.cells[at].content {
        :formula(_) => "odd formula"
        :number => "typed number"
        :text => "typed text"
      }
    } else {
      "missing formula"
    }
    2 => "{if oddity.setting is :inside { "in" } else { "edge of" }} {model.blocks[oddity.host].bounds.text()}"
    3 => wording.break_heading(model, oddity)
    else => if cell is some(at) { marked(model.book.cells[at].source) } else { "" }
  })
}

fn unfollowed_cell(model: Model, entry: Unfollowed, column: Size) {
  ui.label(match column {
    0 => wording.short_address(model, model.blocks[entry.block].bounds)
    1 => wording.heading(model, entry.block)
    else => marked(entry.gap.message())
  })
}
