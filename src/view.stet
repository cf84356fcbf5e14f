// What the screen shows, and what each key does.
import extra/term_ui as ui
import extra/tui { Style }
import ./app { App, Filter, Page }
import ./region
import ./details
import ./grid
import ./lists
import ./marks { Verdict }
import ./model { Model }
import ./review { NotSaved, Review }
import ./rows { Row }
import ./wording

// A mark that she hasn't made yet. It has its own row, since a click can select another.
data Draft { row: Row, verdict: Verdict, note: Text }

// The question or the dialog that's open, if any.
type Prompt =
  | closed
  | heading
  | sheet(Size)
  | address(typed: Text, is_wrong: Bool)
  | note(Draft)
  | whole_formula
  | help

// `notice` is shown in place of the keys, until the next one is pressed.
pub type Screen { app: App, prompt: Prompt = :closed, notice: Text = "" }

pub fn Screen.new(model: Model, take review: Review? = none) -> Screen {
  require not model.book.sheets.is_empty()

  Screen { app: App(model, review) }
}

// This runs several times for each key, so the state changes only in handlers and selections.
pub fn show(model: Model, edit screen: Screen) {
  ui.with_size((columns, _) => show_all(model, edit screen, columns))
}

fn show_all(model: Model, edit screen: Screen, columns: Size) {
  address_width = wording.address_width(columns)
  ui.intercept_keys(event => {
    screen.notice = ""

    // A prompt holds the focus for as long as it's open, so Tab has nowhere to go.
    screen.prompt is not :closed and event is :key(:tab, _)
  })

  page_tabs(model, screen.app)
  if screen.app.here.page is :cells {
    cells_page(model, edit screen.app, columns)
  } else {
    list_page(model, edit screen.app, columns)
  }

  details.show(model, edit screen.app, address_width)
  ui.column(height: :fixed(1), () => match screen.prompt {
    :closed => shortcuts(model, edit screen)
    :heading => heading_prompt(model, edit screen)
    :sheet(selected) => sheet_dialog(model, edit screen, selected)
    :address(typed, is_wrong) => address_prompt(model, edit screen, typed, is_wrong)
    :note(draft) => note_prompt(model, edit screen, draft, address_width)
    :whole_formula =>
      reading_dialog("In full", edit screen.prompt, () => details.show_in_full(model, screen.app))
    :help => reading_dialog("Keys", edit screen.prompt, () => ui.text(help_text))
  })
}

fn page_tabs(model: Model, app: App) {
  ui.row(() => {
    for page in Page.all {
      count = match page {
        :breaks => " ({model.breaks.size.with_commas()})"
        :unfollowed => " ({model.unfollowed.size.with_commas()})"
        :blocks | :cells => ""
      }

      is_open = page == app.here.page
      ui.label(" {page.key} {page.title}{count} ", style: Style {
        bold: is_open,
        underline: is_open,
        dim: not is_open,
      })
    }

    ui.spacer()
    ui.label("{model.formula_count.with_noun("formula", "formulas")} ", style: ui.theme().muted)
  })
}

// What a panel's border takes from its title, and a … if the rest of that doesn't fit.
const title_margin = 5

fn list_page(model: Model, edit app: App, columns: Size) {
  ui.panel(lists.title(model, app, columns - title_margin), height: :fill, () => {
    lists.show("list", model, edit app, wording.address_width(columns))
    if not app.rows.is_empty() and ui.is_pressed(:enter, help: "cells") {
      open(model, edit app, :cells)
    }
  })
}

fn cells_page(model: Model, edit app: App, columns: Size) {
  title = wording.short_name(model.book.sheets[app.here.cursor.sheet], columns - title_margin)
  ui.panel(title, height: :fill, () => {
    grid.show("list", model, edit app)
    if model.block_at(app.here.cursor) is not none and ui.is_pressed(:enter, help: "block") {
      open(model, edit app, :blocks)
    }
  })
}

fn open(model: Model, edit app: App, page: Page) {
  app.open(model, page)
  ui.focus("list")
}

fn shortcuts(model: Model, edit screen: Screen) {
  for page in Page.all {
    if ui.is_pressed(:char(page.key)) { open(model, edit screen.app, page) }
  }

  if ui.is_pressed(:backspace) {
    screen.app.step_back(model)
    ui.focus("list")
  }

  if screen.app.here.page is not :cells {
    review_shortcuts(model, edit screen)
    filter_shortcuts(model, edit screen)
  }

  if ui.is_pressed(:char('g')) { screen.prompt = :address("", false) }
  if ui.is_pressed(:char('v')) { screen.prompt = :whole_formula }
  if ui.is_pressed(:char('?'), help: "keys") { screen.prompt = :help }
  if ui.is_pressed(:char('q'), help: "quit") { ui.quit() }
  if screen.notice.is_empty() {
    ui.key_help()
  } else {
    ui.label(screen.notice, style: ui.theme().error)
  }
}

fn review_shortcuts(model: Model, edit screen: Screen) {
  if not screen.app.has_review {
    if "cxuo".chars.any(key => ui.is_pressed(:char(key))) {
      screen.notice = "For that, --review FILE is needed on the command line."
    }

    return
  }

  if screen.app.selected_row() is some(row) {
    for verdict in Verdict.all {
      if ui.is_pressed(:char(verdict.key), help: verdict.verb) {
        screen.prompt = :note(Draft { row, verdict, note: screen.app.review.note(row) })
      }
    }

    if ui.is_pressed(:char('u')) {
      screen.app.unmark(model, row) catch e { screen.notice = not_saved(e) }
    }
  }

  if ui.is_pressed(:char('o')) {
    filter = screen.app.here.filter
    screen.app.set_filter(model, Filter { ..filter, hides_checked: not filter.hides_checked })
  }
}

fn not_saved(failure: NotSaved) -> Text { "Not saved: {failure.reason}" }

fn note_prompt(model: Model, edit screen: Screen, take draft: Draft, address_width: Size) {
  ui.row(() => {
    address = wording.short_address(model, draft.row.bounds(model), address_width)
    ui.label("Note to {draft.verdict.verb} {address}: ", style: Style { bold: true })
    ui.focus("note")
    is_entered = ui.text_input("note", edit draft.note, placeholder: "Enter marks it, Esc cancels")
    screen.prompt = :note(draft)
    if is_entered {
      screen.app.mark(model, draft.row, draft.verdict, draft.note) catch e {
        screen.notice = not_saved(e)
      }

      screen.prompt = :closed
      ui.focus("list")
    }

    if ui.is_pressed(:escape) { screen.prompt = :closed }
  })
}

fn filter_shortcuts(model: Model, edit screen: Screen) {
  filter = screen.app.here.filter
  if ui.is_pressed(:char('/'), help: "heading") { screen.prompt = :heading }

  // At 80 columns, there isn't room to list this key as well as those that mark.
  if ui.is_pressed(:char('s'), help: if screen.app.has_review { "" } else { "sheet" }) {
    screen.prompt = :sheet(filter.sheet.map(sheet => Size(sheet + 1)) else 0)
  }

  if ui.is_pressed(:char('t')) {
    screen.app.set_filter(model, Filter { ..filter, shows_numbers: not filter.shows_numbers })
  }

  if ui.is_pressed(:escape) { screen.app.set_filter(model, Filter {}) }
}

fn address_prompt(model: Model, edit screen: Screen, typed: Str, is_wrong: Bool) {
  ui.row(() => {
    var text = Text(typed)
    ui.label("Go to: ", style: Style { bold: true })
    ui.focus("address")
    is_entered = ui.text_input("address", edit text, placeholder: "B7 or Sheet1!B7")
    if is_wrong { ui.label("There's no such cell.", style: ui.theme().error) }
    screen.prompt = :address(text, is_entered or (is_wrong and text == typed))
    if is_entered and model.book.find_place(text, screen.app.place(model).sheet) is some(place) {
      screen.app.step_to(model, :cells(region.of_cell(place)))
      screen.prompt = :closed
      ui.focus("list")
    }

    if ui.is_pressed(:escape) { screen.prompt = :closed }
  })
}

// The list is filtered as she types.
fn heading_prompt(model: Model, edit screen: Screen) {
  ui.row(() => {
    var heading = screen.app.here.filter.heading
    ui.label("Heading: ", style: Style { bold: true })
    ui.focus("heading")
    if ui.text_input("heading", edit heading, placeholder: "Enter keeps it, Esc clears it") {
      screen.prompt = :closed
    }

    if ui.is_pressed(:escape) { (heading, screen.prompt) = ("", :closed) }
    if heading != screen.app.here.filter.heading {
      screen.app.set_filter(model, Filter { ..screen.app.here.filter, heading })
    }
  })
}

// The first row stands for all the sheets.
fn sheet_dialog(model: Model, edit screen: Screen, selected: Size) {
  sheets = model.book.sheets
  ui.dialog("sheets", "Filter by sheet", () => {
    row = ui.list(
      "sheet",
      sheets.size + 1,
      selected,
      height: :fixed(min(sheets.size + 1, 14)),
      at => ui.with_size(height: :fixed(1), (room, _) => {
        ui.label(if at == 0 { "All sheets" } else { wording.short_name(sheets[at - 1], room) })
      }),
    )

    screen.prompt = :sheet(row)
    if ui.is_pressed(:enter, help: "choose") {
      screen.app.set_filter(model, Filter { ..screen.app.here.filter, sheet: Size.of(row - 1) })
      screen.prompt = :closed
    }

    if ui.is_pressed(:escape, help: "cancel") { screen.prompt = :closed }
    ui.key_help()
  })
}

const help_text = """
  1 2 3 4    Blocks, breaks, unfollowed references, cells
  Arrows     Move. So do Page Up, Page Down, Home and End
  Enter      Show the cells of a row, or the block of a cell
  r f        Choose among what this reads or feeds. Enter steps there
  Backspace  Step back
  / s        Filter by heading, or by sheet. Esc clears the filters
  t          List the blocks of typed numbers too
  c x        Mark a row as checked or queried, with a note
  u          Remove its mark
  o          Hide or show the checked rows
  g          Go to a cell by its address
  [ ]        The previous or the next sheet, on the page of cells
  v          View a long formula or note in full
  q          Quit
  """

fn reading_dialog(title: Str, edit prompt: Prompt, contents: fn()) {
  ui.dialog(title, title, width: :percent(94), () => {
    contents()
    if ui.is_pressed(:escape, help: "close") or ui.is_pressed(:enter) or ui.is_pressed(:char('q')) {
      prompt = :closed
    }

    ui.key_help()
  })
}
