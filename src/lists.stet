// The tables of blocks, of breaks and of references that couldn't be followed.
import unicode
import extra/term_ui as ui
import extra/tui { Style }
import ./app { App }
import ./findings { Break, Unfollowed }
import ./model { Model }
import ./review { State }
import ./rows { Row }
import ./wording { visible_spacing }

pub fn title(model: Model, app: App, width: Int) -> Text {
  filter = app.here.filter
  has_visitor = app.has_visitor(model)
  count = app.rows.size - if has_visitor { 1 } else { 0 }
  var text = match app.here.page {
    :blocks | :cells => count.with_noun("block", "blocks")
    :breaks => count.with_noun("break", "breaks")
    :unfollowed => count.with_noun("unfollowed reference", "unfollowed references")
  }

  // The tally comes first, so that a long filter can't push it off the screen.
  if app.tally is some(tally) {
    text = "{tally.checked.with_commas()} of {tally.counted.with_commas()} checked · {text}"
  }

  if filter.sheet is some(sheet) {
    text.add(" on ")
    text.add(wording.short_name(model.book.sheets[sheet], width - unicode.display_width(text)))
  }

  if not filter.heading.is_blank() { text.add(" under \"{filter.heading}\"") }
  if filter.shows_numbers and app.here.page is :blocks { text.add(", including typed numbers") }
  if filter.hides_checked { text.add(", hiding the checked") }
  if has_visitor { text.add(", and one that you stepped to") }
  text
}

const state_column = ui.TableColumn { title: "State", width: :fixed(7) }
const heading_column = ui.TableColumn { title: "Heading", width: :at_most(20) }

// These come after the state and the address.
const block_columns = [
  ui.TableColumn { title: "Cells", width: :fixed(7), align: :right },
  heading_column,
  ui.TableColumn { title: "First cell" },
]

const break_columns = [
  ui.TableColumn { title: "What", width: :fit },
  ui.TableColumn { title: "Where", width: :at_most(24) },
  heading_column,
  ui.TableColumn { title: "Contents" },
]

// At 80 columns, these leave room for the state and the whole address.
const narrow_break_columns = [
  break_columns[0],
  ui.TableColumn { title: "Where", width: :at_most(18) },
  ui.TableColumn { title: "Heading" },
  break_columns[3],
]

const unfollowed_columns = [heading_column, ui.TableColumn { title: "Why" }]

pub fn show(name: Str, model: Model, edit app: App, address_width: Size) {
  listing = app.here.page.listing else panic("the page of cells has no list")
  var columns: List<ui.TableColumn> = if app.has_review { [state_column] } else { [] }
  columns.push(ui.TableColumn {
    title: if listing is :breaks { "Cells" } else { "Block" },
    width: :at_most(address_width),
  })

  first = columns.size
  columns.extend(match listing {
    :blocks => block_columns[..]
    :breaks => if app.has_review { narrow_break_columns[..] } else { break_columns[..] }
    :unfollowed => unfollowed_columns[..]
  })

  // Each page is a component, so that it has its own column widths.
  ui.component(listing.name, () => {
    selected = ui.table_list(name, columns, app.rows.size, app.here.selected, (at, column) => {
      row = app.rows[at]
      if column == first - 1 { return address_cell(model, row, address_width) }

      if column < first { return state_cell(app.review.state(row)) }
      match listing {
        :blocks => block_cell(model, row.item, column - first)
        :breaks => break_cell(model, model.breaks[row.item], column - first)
        :unfollowed => unfollowed_cell(model, model.unfollowed[row.item], column - first)
      }
    })

    app.select(model, selected)
  })
}

fn state_cell(state: State) {
  ui.label(state.name, style: match state {
    :open => Style {}
    :changed => Style { color: :red }
    :checked => Style { color: :green }
    :queried => Style { color: :yellow }
  })
}

// A crowded table narrows all of its columns, and a plain label would then lose its end. So one
// that has no height asks for the room, and the one that's seen is cut to what it gets.
fn address_cell(model: Model, row: Row, width: Size) {
  cells = row.bounds(model)
  ui.column(height: :fixed(0), () => ui.label(wording.short_address(model, cells, width)))
  ui.with_size(width: :auto, height: :fixed(1), (room, _) => {
    ui.label(wording.short_address(model, cells, room), style: Style {
      dim: row.is_typed_block(model),
    })
  })
}

fn block_cell(model: Model, number: Size, column: Size) {
  block = model.blocks[number]
  style = Style { dim: not model.has_formulas(number) }
  match column {
    0 => ui.label(block.cell_count.with_commas(), style: style, align: :right)
    1 => ui.label(wording.heading(model, number), style: style)
    else => ui.label(visible_spacing(model.first_cell(number).source), style: style)
  }
}

fn break_cell(model: Model, entry: Break, column: Size) {
  cell = model.corner_cell(entry)
  ui.label(match column {
    0 => if cell is some(at) {
      match model.book.cells[at].content {
        :formula(_) => "odd formula"
        :number => "typed number"
        :text => "typed text"
      }
    } else {
      "missing formula"
    }
    1 => "{if entry.setting is :inside { "in" } else { "edge of" }} {model.blocks[entry.host].bounds.text()}"
    2 => wording.break_heading(model, entry)
    else => if cell is some(at) { visible_spacing(model.book.cells[at].source) } else { "" }
  })
}

fn unfollowed_cell(model: Model, entry: Unfollowed, column: Size) {
  ui.label(
    if column == 0 {
      wording.heading(model, entry.block)
    } else {
      visible_spacing(entry.reason.message())
    }
  )
}
