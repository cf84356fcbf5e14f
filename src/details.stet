// The lower part of the screen, which says what's selected, and what that reads and feeds.
import extra/term_ui as ui
import extra/tui { Run, Style }
import ./address { Place }
import ./app { App, Side, Target }
import ./model { Model }
import ./reads { Reason }
import ./region { Region }
import ./wording { visible_spacing, one_line }

const warning = Style { color: :red }

pub fn show(model: Model, edit app: App, address_width: Size) {
  ui.column(height: :fixed(4), padding: (1, 0), () => describe(model, app))

  // The note has a line of its own, so that a long formula can't push it out.
  if app.has_review {
    ui.column(height: :fixed(1), padding: (1, 0), () => ui.label(note_line(app)))
  }

  ui.row(height: :percent(30), () => {
    for side in Side.all { link_panel(model, edit app, side, address_width) }
  })

  for side in Side.all {
    if ui.is_pressed(:char(side.key), help: side.name) { ui.focus(side.name) }
  }
}

fn note_line(app: App) -> Text {
  note = app.review.note(app.selected_row() else return "")
  if note.is_empty() { "" } else { "Note: {visible_spacing(note)}" }
}

pub fn show_in_full(model: Model, app: App) {
  note = note_line(app)
  if not note.is_empty() { ui.text(note) }
  describe(model, app)
}

fn describe(model: Model, app: App) {
  match app.subject(model) {
    :nothing => {}
    :block(block) => describe_block(model, block)
    :cells(cells) => describe_cell(model, cells.corner())
  }
}

fn describe_block(model: Model, number: Size) {
  block = model.blocks[number]
  first = model.first_cell(number)
  title(model, block.bounds, wording.contents(model, number), block.headings)
  ui.text("{first.place.position.text()}: {visible_spacing(first.source)}")
  describe_reasons(model.unfollowed.filter(each => each.block == number).map(each => each.reason))
  breaks = model.breaks.filter(each => each.host == number)
  if not breaks.is_empty() {
    listed = breaks.first_items(20).map(each => each.cells.text()).join(", ")
    ui.label("Broken at {listed}{if breaks.size > 20 { " and more" } else { "" }}", style: warning)
  }
}

fn describe_cell(model: Model, place: Place) {
  cell = model.book.find_cell(place) else return describe_empty(model, place)
  number = model.partition.group_of[cell]
  block = model.blocks[number]
  contents = wording.contents(model, number)
  title(
    model,
    region.of_cell(place),
    if block.cell_count == 1 { contents } else { "one of {contents} in {block.bounds.text()}" },
    block.headings,
  )
  source = visible_spacing(model.book.cells[cell].source)
  if model.expected_formula(place) is some(expected) {
    ui.text("It has:       {source}", style: warning)
    ui.text("A copy gives: {visible_spacing(expected)}")
  } else {
    ui.text(source)
  }

  describe_reasons(model.all_reads[cell].reasons)
}

fn describe_empty(model: Model, place: Place) {
  host = model.missing_from(place) else return title(model, region.of_cell(place), "empty", [])
  summary = "missing formula in {model.blocks[host].bounds.text()}"
  title(model, region.of_cell(place), summary, [wording.cell_heading(model, place)])
  ui.text("It's empty.", style: warning)
  if model.expected_formula(place) is some(expected) {
    ui.text("A copy gives: {visible_spacing(expected)}")
  }
}

fn describe_reasons(reasons: [Reason]) {
  for reason in reasons {
    ui.text("Unfollowed: {reason.message()}", style: Style { color: :yellow })
  }
}

fn title(model: Model, cells: Region, summary: Str, headings: [Text]) {
  address_line(model, cells, Size.largest(), Style { bold: true }, [
    Run { text: "  {summary}  " },
    Run { text: one_line(headings.first_items(20).join(" · ")), style: Style { dim: true } },
  ])
}

// Draws an address of up to `width` columns, and as much of `rest` as fits after it.
fn address_line(model: Model, cells: Region, width: Size, style: Style, rest: [Run]) {
  ui.with_size(height: :fit, (room, _) => {
    // The last column may be needed for the … that ends the line.
    address = wording.short_address(model, cells, min(width, room - 1))
    ui.styled_text([Run { text: address, style }] + rest, wraps: false)
  })
}

fn link_panel(model: Model, edit app: App, side: Side, address_width: Size) {
  count = app.links(side).targets.size
  ui.panel("{side.title} {count.with_commas()}", width: :fill, () => {
    row = ui.list(
      side.name,
      count,
      app.links(side).selected,
      at => link_label(model, app, app.links(side).targets[at], address_width),
    )
    app.select_link(side, row)
    if app.links(side).targets.get(row) is some(target) and ui.is_pressed(:enter, help: "step") {
      app.step_to(model, target)
      ui.focus("list")
    }

    if ui.is_pressed(:escape) { ui.focus("list") }
  })
}

fn link_label(model: Model, app: App, target: Target, address_width: Size) {
  (cells, note) = match target {
    :block(block) if app.subject(model) == :block(block) =>
      (model.blocks[block].bounds, Text("(itself)"))
    :block(block) => (model.blocks[block].bounds, wording.heading(model, block))
    :cells(cells) => (cells, wording.cell_heading(model, cells.corner()))
  }

  address_line(model, cells, address_width, Style {}, [
    Run { text: "  {note}", style: Style { dim: true } },
  ])
}
