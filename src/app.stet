// Where the reviewer is and what she has filtered, and how each of her actions changes that.
import text_search
import ./address { Place, Position }
import ./findings { Break }
import ./marks { Verdict }
import ./model { Block, Model }
import ./reads { cell_refers_to }
import ./region { Region }
import ./review { Review, Tally }
import ./rows { Listing, Row }

// `sheet` is none for all sheets. Each word of `heading` has to be in one of a block's headings.
pub data Filter {
  sheet: Size? = none,
  heading: Text = "",
  shows_numbers: Bool = false,
  hides_checked: Bool = false,
}

pub table Page | title: Str   | key: Char | listing: Listing? {
  blocks       | "Blocks"     | '1'       | :blocks
  breaks       | "Breaks"     | '2'       | :breaks
  unfollowed   | "Unfollowed" | '3'       | :unfollowed
  cells        | "Cells"      | '4'       | none
}

// All that decides what's on the screen.
pub data Location {
  page: Page = :blocks,
  filter: Filter = Filter {},
  selected: Size = 0,
  // The row of a block that she stepped to, which is listed even if the filter would hide it.
  visitor: Row? = none,
  // The selected cell on the page of cells.
  cursor: Place = Place { sheet: 0, position: Position { row: 1, column: 1 } },
}

// Something that she can step to.
pub type Target = block(Size) | cells(Region)

// What the links are about. So are the details, though of several cells they describe the first.
pub type Subject = nothing | block(Size) | cells(Region)

pub table Side | title: Str | key: Char {
  reads        | "Reads"    | 'r'
  feeds        | "Feeds"    | 'f'
}

pub data Links { targets: List<Target> = [], selected: Size = 0 }

pub type App {
  // Without a review, every row is open. The review and the rows are frozen, since the state is
  // copied for each key.
  pub readonly has_review: Bool,
  pub readonly review: Frozen<Review>,
  pub readonly here: Location = Location {},
  // Where she stepped from, with the latest last, and the row that was selected there. A mark may
  // since have moved it in the list.
  trail: List<(Location, Row?)> = [],
  // The rest follows from `here`, and is kept so that drawing is quick.
  pub readonly rows: Frozen<List<Row>> = Frozen.of([]),
  pub readonly tally: Tally? = none,
  reads: Links = Links {},
  feeds: Links = Links {},
}

spec fn Links.has_cell(self, place: Place) -> Bool {
  any target in @targets { target is :cells(cells) and cells.has(place) }
}

// Whether the two panels list just what this subject reads and feeds.
spec fn are_links_of(model: Model, subject: Subject, reads: Links, feeds: Links) -> Bool {
  match subject {
    :nothing => reads.targets.is_empty() and feeds.targets.is_empty()
    :block(block) => every other: Size {
      reads.targets.has(:block(other)) == model.is_linked(block, other)
        and feeds.targets.has(:block(other)) == model.is_linked(other, block)
    }
    :cells(cells) => every other: Place {
      reads.has_cell(other) == model.is_precedent(other, cells)
        and feeds.has_cell(other) == model.is_dependent(other, cells)
    }
  }
}

spec fn item_count(model: Model, page: Page) -> Int {
  match page {
    :blocks => model.blocks.size
    :breaks => model.breaks.size
    :unfollowed => model.unfollowed.size
    :cells => 0
  }
}

spec fn is_typed_block(model: Model, block: Int) -> Bool {
  model.book.cells[model.blocks[block].first].content is not :formula(_)
}

// Whether a row may be left out though no sheet or heading is chosen.
spec fn may_be_hidden(model: Model, review: Review, filter: Filter, row: Row) -> Bool {
  (row.listing is :blocks and is_typed_block(model, row.item) and review.state(row) is :open)
    or (filter.hides_checked and review.state(row) is :checked)
}

// Whether each row is one of the page's items, and only a filter hides any but the open typed
// blocks.
spec fn are_rows_of(model: Model, review: Review, page: Page, filter: Filter, rows: [Row]) -> Bool {
  (every row in rows {
    row.listing == page.listing and row.item < item_count(model, page)
  })
    and if filter.sheet is none and filter.heading.is_empty() and page.listing is some(listing) {
      every item in 0..item_count(model, page) {
        rows.has(Row { listing, item })
          or may_be_hidden(model, review, filter, Row { listing, item })
      }
    }
}

spec fn App.has_its_rows(self, model: Model) -> Bool {
  are_rows_of(model, @review, @here.page, @here.filter, @rows)
}

// Whether the rows and the links are those of where she is now. Each of her actions has to keep
// this.
spec fn App.is_in_step(self, model: Model) -> Bool {
  @has_its_rows(model) and are_links_of(model, @subject(model), @reads, @feeds)
}

// This is the rule about dependents, from a formula's references to the panel that she sees.
pub proof fn a_selected_cell_lists_its_reader(model: Model, app: App, reader: Size, place: Place) {
  require app.is_in_step(model) and app.here.page is :cells and app.here.cursor == place
  require reader < model.book.cells.size
    and cell_refers_to(model.book, model.book.cells[reader], place)

  claim app.feeds.has_cell(model.book.cells[reader].place)
}

// So is this, for any cell of an entry on page 2.
pub proof fn a_selected_break_lists_its_readers(
  model: Model,
  app: App,
  entry: Size,
  reader: Size,
  place: Place,
) {
  require app.is_in_step(model) and app.here.page is :breaks and app.selected_row()?.item == entry
  require entry < model.breaks.size and model.breaks[entry].cells.has(place)
  require reader < model.book.cells.size
    and cell_refers_to(model.book, model.book.cells[reader], place)

  claim app.feeds.has_cell(model.book.cells[reader].place)
}

pub proof fn a_selected_break_has_just_its_own_links(model: Model, app: App, entry: Size) {
  require app.is_in_step(model) and app.here.page is :breaks and app.selected_row()?.item == entry
  require entry < model.breaks.size

  claim are_links_of(model, :cells(model.breaks[entry].cells), app.reads, app.feeds)
}

pub fn App.new(model: Model, take review: Review? = none) -> App {
  claim result.is_in_step(model)

  var app = App { has_review: review is not none, review: Frozen.of(review else Review(model, [])) }
  app.go_to_row(model, Location {}, none)
  app
}

// `choose` says which of the rows there to select.
fn App.go(edit self, model: Model, take location: Location, choose: fn([Row]) -> Size) {
  claim @is_in_step(model)

  @rows = Frozen.of(rows_at(model, @review, location))
  @tally = if @has_review {
    location.page.listing.map(listing => @review.tally(model, listing))
  } else {
    none
  }

  @here = Location { ..location, selected: choose(@rows) }
  @find_links(model)
}

pub fn App.subject(self, model: Model) -> Subject {
  if @here.page is :cells { return :cells(region.of_cell(@here.cursor)) }
  row = @selected_row() else return :nothing
  match row.topic(model) {
    :block(block) => :block(block)
    :entry(entry) => :cells(entry.cells)
  }
}

// Returns the cell that stands for the subject.
pub fn App.place(self, model: Model) -> Place {
  match @subject(model) {
    :nothing => @here.cursor
    :block(block) => model.first_cell(block).place
    :cells(cells) => cells.corner()
  }
}

fn App.find_links(edit self, model: Model) {
  claim if (old self).has_its_rows(model) { @is_in_step(model) }

  (@reads, @feeds) = (Links {}, Links {})
  match @subject(model) {
    :nothing => {}
    :block(block) => {
      @reads.targets = block_targets(model.sources(block), block)
      @feeds.targets = block_targets(model.readers(block), block)
    }
    :cells(own) => {
      @reads.targets = model.precedents(own).map(cells => Target.cells(cells))
      @feeds.targets = model.dependents(own).map(cells => Target.cells(cells))
    }
  }
}

// A link from a block to itself goes last, since stepping there leads nowhere.
fn block_targets(blocks: [Size], own: Size) -> List<Target> {
  claim every block: Size { result.has(:block(block)) == blocks.has(block) }

  blocks.sorted_by(block => block == own).map(block => Target.block(block))
}

fn rows_at(model: Model, review: Review, location: Location) -> List<Row> {
  claim are_rows_of(model, review, location.page, location.filter, result)

  listing = location.page.listing else return []
  filter = location.filter
  words = filter.words()
  rows.all(model, listing)
    .filter(row => row == location.visitor or filter.lists(model, review, row, words))
}

fn Filter.words(self) -> List<Text> {
  claim if @heading.is_empty() { result.is_empty() }

  text_search.fold(@heading).words().map(word => Text(word))
}

fn Filter.allows(self, sheet: Size) -> Bool { @sheet is none or @sheet == sheet }

fn has_words(search_text: Str, words: [Text]) -> Bool {
  words.all(word => search_text.contains(word))
}

fn Filter.passes(self, block: Block, words: [Text]) -> Bool {
  @allows(block.bounds.sheet) and has_words(block.search_text, words)
}

// A line that's typed over from end to end has a heading that the block it breaks doesn't.
fn Filter.passes_break(self, model: Model, entry: Break, words: [Text]) -> Bool {
  @passes(model.blocks[entry.host], words)
    or (@allows(entry.cells.sheet) and has_words(model.own_search_text(entry), words))
}

fn Filter.hides(self, review: Review, row: Row) -> Bool {
  @hides_checked and review.state(row) is :checked
}

fn Filter.lists(self, model: Model, review: Review, row: Row, words: [Text]) -> Bool {
  is_listed = match row.topic(model) {
    :block(block) => {
      is_wanted =
        review.counts(model, row) or (@shows_numbers and model.first_cell(block).content is :number)
      is_wanted and @passes(model.blocks[block], words)
    }
    :entry(entry) => @passes_break(model, entry, words)
  }

  is_listed and not @hides(review, row)
}

// Whether a block is listed only because she stepped to it.
pub fn App.has_visitor(self, model: Model) -> Bool {
  @here.page is :blocks
    and @here.visitor is some(row)
    and not @here.filter.lists(model, @review, row, @here.filter.words())
}

// It's none if the list is empty.
pub fn App.selected_row(self) -> Row? { @rows.get(@here.selected) }

pub fn App.select(edit self, model: Model, at: Size) {
  claim if (old self).is_in_step(model) { @is_in_step(model) }

  if at == @here.selected { return }
  @here.selected = at
  @find_links(model)
}

// The selection stays where it is, if that's still listed.
pub fn App.set_filter(edit self, model: Model, take filter: Filter) {
  claim @is_in_step(model)

  @go_to_row(model, Location { ..@here, filter, visitor: none }, @selected_row())
}

// Selects this row if it's listed at the new location, or else the first.
fn App.go_to_row(edit self, model: Model, take location: Location, wanted: Row?) {
  @go(model, location, listed => listed.find_where(row => row == wanted) else 0)
}

// Selects the first row from this item on, or else the last.
fn App.go_near_item(edit self, model: Model, take location: Location, item: Int) {
  @go(model, location, listed => {
    listed.find_where(row => row.item >= item) else max(listed.size - 1, 0)
  })
}

// If the mark can't be saved, this fails and nothing changes. So does `unmark`.
pub fn App.mark(edit self, model: Model, row: Row, verdict: Verdict, note: Str) {
  claim if (old self).is_in_step(model) { @is_in_step(model) }
  claim if fails { identical(self, old self) } else { @review.is_same_but_for(old @review, row) }

  @review = Frozen.of(@review.with_mark(model, row, verdict, note))
  @go_near_item(model, @here, row.item + 1)
}

pub fn App.unmark(edit self, model: Model, row: Row) {
  claim if (old self).is_in_step(model) { @is_in_step(model) }
  claim if fails { identical(self, old self) } else { @review.is_same_but_for(old @review, row) }

  @review = Frozen.of(@review.without_mark(row))
  @go_near_item(model, @here, row.item)
}

pub fn App.links(self, side: Side) -> read Links {
  if side is :reads { @reads } else { @feeds }
}

pub fn App.select_link(edit self, side: Side, at: Size) {
  claim every model: Model {
    if (old self).is_in_step(model) { @is_in_step(model) }
  }

  if side is :reads { @reads.selected = at } else { @feeds.selected = at }
}

pub fn App.step_to(edit self, model: Model, target: Target) {
  claim @is_in_step(model)

  @trail.push((@here, @selected_row()))
  match target {
    :block(block) => {
      row = Row { listing: :blocks, item: block }
      @go_to_row(model, Location { ..@here, page: :blocks, visitor: row }, row)
    }
    :cells(cells) =>
      @go_to_row(model, Location { ..@here, page: :cells, cursor: cells.corner() }, none)
  }
}

pub fn App.step_back(edit self, model: Model) {
  claim if (old self).is_in_step(model) { @is_in_step(model) }

  if @trail.pop() is some((location, row)) { @go_near_item(model, location, row?.item else 0) }
}

// Turns to another page, at the same cell if that page has it.
pub fn App.open(edit self, model: Model, page: Page) {
  claim if (old self).is_in_step(model) { @is_in_step(model) }

  if page == @here.page { return }
  place = @place(model)
  @trail.push((@here, @selected_row()))
  block = if @subject(model) is :nothing { none } else { model.block_at(place) }
  visitor = block.map(item => Row { listing: :blocks, item })
  wanted = if page.listing is some(listing) { row_of(model, listing, place, block) } else { none }
  @go_to_row(model, Location { ..@here, page, cursor: place, visitor }, wanted)
}

// Returns the first of a page's rows that's about this cell, or about its block.
fn row_of(model: Model, listing: Listing, place: Place, block: Size?) -> Row? {
  rows.all(model, listing).first_where(row => match row.topic(model) {
    :block(own) => own == block
    :entry(entry) => entry.cells.has(place)
  })
}

pub fn App.move_cursor(edit self, model: Model, place: Place) {
  claim if (old self).is_in_step(model) { @is_in_step(model) }

  @here.cursor = place
  @find_links(model)
}
