// The tables of blocks, of breaks and of references that couldn't be followed.
import unicode
import extra/term_ui as ui
import extra/tui { Style }
import ./app { App }
import ./findings { Break }
import ./model { Model }
import ./region { Region }
import ./review { Review, State }
import ./rows { Listing, Row }
import ./wording { visible_spacing }

pub fn title(model: Model, app: App, width: Int) -> Text {
  filter = app.here.filter
  has_visitor = app.has_visitor(model)
  count = app.rows.size - if has_visitor { 1 } else { 0 }
  var text = match app.here.page {
    :blocks | :cells => count.with_noun("block", "blocks")
    :breaks => count.with_noun("break", "breaks")
    :unfollowed => count.with_noun("unfollowed reference", "unfollowed references")
  }

  // The tally comes first, so that a long filter can't push it off the screen.
  if app.tally is some(tally) {
    text = "{tally.checked.with_commas()} of {tally.counted.with_commas()} checked · {text}"
  }

  if filter.sheet is some(sheet) {
    text.add(" on ")
    text.add(wording.short_name(model.book.sheets[sheet], width - unicode.display_width(text)))
  }

  if not filter.heading.is_blank() { text.add(" under \"{filter.heading}\"") }
  if filter.shows_numbers and app.here.page is :blocks { text.add(", including typed numbers") }
  if filter.hides_checked { text.add(", hiding the checked") }
  if has_visitor { text.add(", and one that you stepped to") }
  text
}

// What a column shows of each row.
type Field = state | address | cell_count | heading | contents | sort_of_break | broken_block

data Column { title: Str, field: Field, width: ui.Length = :fill, align: ui.Align = :left }

fn columns_of(listing: Listing, has_review: Bool, address_width: Size) -> List<Column> {
  var columns = List<Column>()
  if has_review {
    columns.push(Column { title: "State", field: :state, width: :fixed(7) })
  }

  heading = Column { title: "Heading", field: :heading, width: :at_most(20) }
  columns.append(match listing {
    :blocks => [
      Column { title: "Block", field: :address, width: :at_most(address_width) },
      Column { title: "Cells", field: :cell_count, width: :fixed(7), align: :right },
      heading,
      Column { title: "First cell", field: :contents },
    ]
    :breaks => [
      Column { title: "Cells", field: :address, width: :at_most(address_width) },
      Column { title: "What", field: :sort_of_break, width: :fit },
      // With a review these two give way, so that the state and the whole address fit 80 columns.
      Column {
        title: "Where",
        field: :broken_block,
        width: :at_most(if has_review { 18 } else { 24 }),
      },
      if has_review { Column { ..heading, width: :fill } } else { heading },
      Column { title: "Contents", field: :contents },
    ]
    :unfollowed => [
      Column { title: "Block", field: :address, width: :at_most(address_width) },
      heading,
      Column { title: "Why", field: :contents },
    ]
  })

  columns
}

pub fn show(name: Str, model: Model, edit app: App, address_width: Size) {
  listing = app.here.page.listing else panic("the page of cells has no list")
  columns = columns_of(listing, app.has_review, address_width)
  titles =
    columns.map(each => ui.TableColumn { title: each.title, width: each.width, align: each.align })

  // Each page is a component, so that it has its own column widths.
  ui.component(listing.name, () => {
    selected = ui.table_list(name, titles, app.rows.size, app.here.selected, (at, column) => {
      show_field(model, app.review, app.rows[at], columns[column], address_width)
    })

    app.select(model, selected)
  })
}

fn show_field(model: Model, review: Review, row: Row, column: Column, address_width: Size) {
  style = Style { dim: row.is_typed_block(model) }
  text = match (column.field, row.topic(model)) {
    (:state, _) => return show_state(review.state(row))
    (:address, _) => return show_address(model, row.bounds(model), address_width, style)
    (:heading, _) => row.heading(model)
    (:contents, _) => visible_spacing(row.contents(model) else "")
    (:cell_count, :block(block)) => model.blocks[block].cell_count.with_commas()
    (:sort_of_break, :entry(entry)) => sort_of_break(model, entry)
    (:broken_block, :entry(entry)) => broken_block(model, entry)
    (:cell_count, :entry(_)) | (:sort_of_break | :broken_block, :block(_)) =>
      panic("a page has only columns that suit its rows")
  }

  ui.label(text, style: style, align: column.align)
}

fn show_state(state: State) {
  ui.label(state.name, style: match state {
    :open => Style {}
    :changed => Style { color: :red }
    :checked => Style { color: :green }
    :queried => Style { color: :yellow }
  })
}

// A crowded table narrows all of its columns, and a plain label would then lose its end. So one
// that has no height asks for the room, and the one that's seen is cut to what it gets.
fn show_address(model: Model, cells: Region, width: Size, style: Style) {
  ui.column(height: :fixed(0), () => ui.label(wording.short_address(model, cells, width)))
  ui.with_size(width: :auto, height: :fixed(1), (room, _) => {
    ui.label(wording.short_address(model, cells, room), style: style)
  })
}

fn sort_of_break(model: Model, entry: Break) -> Text {
  cell = model.corner_cell(entry) else return "missing formula"
  match model.book.cells[cell].content {
    :formula(_) => "odd formula"
    :number => "typed number"
    :text => "typed text"
  }
}

fn broken_block(model: Model, entry: Break) -> Text {
  "{if entry.setting is :inside { "in" } else { "edge of" }} {model.blocks[entry.host].bounds.text()}"
}
