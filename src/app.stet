// Where the reviewer is and what she has filtered, and how each of her actions changes that.
import text_search
import ./links
import ./model { Block, Model }

// `sheet` is none for all sheets. Each word of `heading` has to be in one of a block's headings.
pub data Filter { sheet: Size? = none, heading: Text = "", shows_typed: Bool = false }

// All that decides what's on the screen.
pub data Location {
  filter: Filter = Filter {},
  selected: Size = 0,
  // A block that she stepped to, which is listed even if the filter would hide it.
  visitor: Size? = none,
}

// Something that she can step to.
pub type Target = block(Size)

pub table Side | title: Str | key: Char {
  reads        | "Reads"    | 'r'
  feeds        | "Feeds"    | 'f'
}

pub data Links { targets: List<Target> = [], selected: Size = 0 }

pub type App {
  pub readonly here: Location = Location {},
  // Where she stepped from, with the latest last.
  pub readonly trail: List<Location> = [],
  // The rest follows from `here`, and is kept so that drawing is quick.
  pub readonly rows: List<Size> = [],
  reads: Links = Links {},
  feeds: Links = Links {},
}

pub fn App.new(model: Model) -> App {
  var app = App {}
  app.go(model, Location {})
  app
}

fn App.go(edit self, model: Model, take location: Location) {
  @rows = rows_at(model, location)
  @here = location
  @find_links(model)
}

fn App.find_links(edit self, model: Model) {
  (@reads, @feeds) = (Links {}, Links {})
  block = @selected_item() else return
  own = model.footprints[block]
  @reads.targets = block_targets(links.sources(model.footprints, own), block)
  @feeds.targets = block_targets(links.readers(model.footprints, own), block)
}

// A link from a block to itself goes last, since stepping there leads nowhere.
fn block_targets(blocks: [Size], own: Size) -> List<Target> {
  blocks.sorted_by(block => block == own).map(block => Target.block(block))
}

fn rows_at(model: Model, location: Location) -> List<Size> {
  filter = location.filter
  words = text_search.fold(filter.heading).words().map(word => Text(word))
  numbers(model.blocks.size).filter(block => {
    is_wanted = filter.shows_typed or model.has_formulas(block)
    block == location.visitor or (is_wanted and passes(model.blocks[block], filter.sheet, words))
  })
}

fn numbers(count: Size) -> List<Size> { List.filled_by(count, at => Size(at)) }

fn passes(block: Block, sheet: Size?, words: [Text]) -> Bool {
  (sheet is none or sheet == block.bounds.sheet)
    and words.all(word => block.search_text.contains(word))
}

// Returns what's in the selected row, or none if the list is empty.
pub fn App.selected_item(self) -> Size? { @rows.get(@here.selected) }

pub fn App.select(edit self, model: Model, row: Size) {
  if row == @here.selected { return }
  @here.selected = row
  @find_links(model)
}

// The selection stays where it is, if that's still listed.
pub fn App.set_filter(edit self, model: Model, take filter: Filter) {
  @go_to_item(model, Location { filter }, @selected_item())
}

// Selects this item if it's listed at the new location, or else the first.
fn App.go_to_item(edit self, model: Model, take location: Location, item: Size?) {
  selected = rows_at(model, location).find_where(row => row == item) else 0
  @go(model, Location { ..location, selected })
}

pub fn App.links(self, side: Side) -> read Links {
  if side is :reads { @reads } else { @feeds }
}

pub fn App.select_link(edit self, side: Side, row: Size) {
  if side is :reads { @reads.selected = row } else { @feeds.selected = row }
}

pub fn App.step_to(edit self, model: Model, target: Target) {
  @trail.push(@here)
  match target {
    :block(block) => @go_to_item(model, Location { ..@here, visitor: block }, block)
  }
}

pub fn App.step_back(edit self, model: Model) {
  if @trail.pop() is some(location) { @go(model, location) }
}
