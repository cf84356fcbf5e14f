// Where the reviewer is and what she has filtered, and how each of her actions changes that.
import text_search
import ./model { Block, Model }

// `sheet` is none for all sheets. Each word of `heading` has to be in one of a block's headings.
pub data Filter { sheet: Size? = none, heading: Text = "", shows_typed: Bool = false }

// All that decides what's on the screen.
pub data Location { filter: Filter = Filter {}, selected: Size = 0 }

pub type App {
  pub readonly here: Location = Location {},
  // The blocks that are listed. These follow from `here`, and are kept so that drawing is quick.
  pub readonly rows: List<Size> = [],
}

pub fn App.new(model: Model) -> App {
  var app = App {}
  app.go(model, Location {})
  app
}

fn App.go(edit self, model: Model, take location: Location) {
  @rows = rows_at(model, location)
  @here = location
}

fn rows_at(model: Model, location: Location) -> List<Size> {
  filter = location.filter
  words = text_search.fold(filter.heading).words().map(word => Text(word))
  numbers(model.blocks.size).filter(block => {
    (filter.shows_typed or model.has_formulas(block))
      and passes(model.blocks[block], filter.sheet, words)
  })
}

fn numbers(count: Size) -> List<Size> { List.filled_by(count, at => Size(at)) }

fn passes(block: Block, sheet: Size?, words: [Text]) -> Bool {
  (sheet is none or sheet == block.bounds.sheet)
    and words.all(word => block.search_text.contains(word))
}

// Returns what's in the selected row, or none if the list is empty.
pub fn App.selected_item(self) -> Size? { @rows.get(@here.selected) }

pub fn App.select(edit self, row: Size) { @here.selected = row }

// The selection stays where it is, if that's still listed.
pub fn App.set_filter(edit self, model: Model, take filter: Filter) {
  item = @selected_item()
  @go(model, Location { filter })
  @select(@rows.find_where(row => row == item) else 0)
}
