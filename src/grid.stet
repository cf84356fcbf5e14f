// A sheet's cells around the cursor, with a color for each block of formulas.
import unicode
import extra/term_ui as ui
import extra/tui { Color, Frame, Key, Style }
import ./address { Line, Place, Position, max_column, max_row }
import ./app { App }
import ./model { Model }
import ./wording { visible_spacing }

// These include a space after the text.
const margin_width = 8
const cell_width = 14

const block_colors: [Color; 4] = [:cyan, :green, :yellow, :magenta]
const break_style = Style { color: :red, bold: true }

pub fn show(name: Str, model: Model, edit app: App) {
  ui.control(name, width: :fill, height: :fill, has_focus => ui.with_size((_, rows) => {
    ui.canvas((edit frame) => draw(edit frame, model, app.here.cursor, has_focus))
    ui.on_event(event => {
      :key(key, :plain) = event else return false
      place = moved(model, app.here.cursor, key, max(rows - 1, 1)) else return false
      app.move_cursor(model, place)
      true
    })
  }))
}

// Returns where a key takes the cursor, which stops at the edge of the sheet.
fn moved(model: Model, from: Place, key: Key, page_rows: Int) -> Place? {
  var sheet: Int = from.sheet, row: Int = from.position.row, column: Int = from.position.column
  match key {
    :up => row -= 1
    :down => row += 1
    :left => column -= 1
    :right => column += 1
    :page_up => row -= page_rows
    :page_down => row += page_rows
    :home => row = 1
    :end => row = last_row_in_column(model, from) else row
    :char('[') => sheet -= 1
    :char(']') => sheet += 1
    else => return none
  }

  Place {
    sheet: sheet.floor_mod(model.book.sheets.size),
    position: Position { row: row.clamp(1, max_row), column: column.clamp(1, max_column) },
  }
}

fn last_row_in_column(model: Model, place: Place) -> Line? {
  model.book.cells.last_where(
    cell => cell.place.sheet == place.sheet and cell.place.position.column == place.position.column
  )?.place.position.row
}

// Returns the first of `count` lines that have the cursor's near their middle.
fn first_shown(cursor: Line, count: Int) -> Int { max(cursor - count / 2, 1) }

fn draw(edit frame: Frame, model: Model, cursor: Place, has_focus: Bool) {
  (row_count, column_count) = (frame.rows - 1, max((frame.columns - margin_width) / cell_width, 1))
  top = first_shown(cursor.position.row, row_count)
  left = first_shown(cursor.position.column, column_count)
  for row in top..=min(top + row_count - 1, max_row) {
    frame.put(
      0,
      row - top + 1,
      "{row}".pad_start(margin_width - 1),
      ruler_style(row == cursor.position.row),
    )
  }

  for column in left..=min(left + column_count - 1, max_column) {
    x = margin_width + (column - left) * cell_width
    frame.put(x, 0, address.column_name(column), ruler_style(column == cursor.position.column))
    for row in top..=min(top + row_count - 1, max_row) {
      place = Place { sheet: cursor.sheet, position: Position { row, column } }
      (text, style) = appearance(model, place)
      is_cursor = place == cursor
      frame.put(x, row - top + 1, fitted(text), Style {
        ..style,
        reverse: is_cursor and has_focus,
        underline: is_cursor and not has_focus,
      })
    }
  }
}

fn ruler_style(has_cursor: Bool) -> Style { Style { bold: has_cursor, dim: not has_cursor } }

fn fitted(text: Str) -> Text {
  unicode.pad_end(unicode.truncate(text, cell_width - 1), cell_width - 1)
}

// A break has a ! as well as a color, so that it shows on any terminal.
fn appearance(model: Model, place: Place) -> (Text, Style) {
  cell = model.book.find_cell(place) else {
    return if model.missing_from(place) is none {
      ("", Style {})
    } else {
      ("!missing", break_style)
    }
  }

  text = visible_spacing(model.book.cells[cell].source)
  if model.blames[cell] is not none { return ("!{text}", break_style) }
  if model.book.cells[cell].content is not :formula(_) { return (text, Style {}) }
  (text, Style { color: block_colors[model.partition.group_of[cell] % block_colors.size] })
}
