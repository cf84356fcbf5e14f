// The rows of pages 1 to 3, which are what she reviews.
import ./findings { Break }
import ./model { Model }
import ./region { Region }
import ./wording

pub table Listing | word: Str {
  blocks          | "block"
  breaks          | "break"
  unfollowed      | "unfollowed"
}

// `item` is an index into the model's blocks, breaks or unfollowed references.
pub data Row { listing: Listing, item: Size }

spec fn row_count(model: Model, listing: Listing) -> Int {
  match listing {
    :blocks => model.blocks.size
    :breaks => model.breaks.size
    :unfollowed => model.unfollowed.size
  }
}

// Returns every row that a page could list, in order. On page 1 that includes the typed blocks.
pub fn all(model: Model, listing: Listing) -> List<Row> {
  claim result.size == row_count(model, listing)
    and every item, row in result { row == Row { listing, item } }

  count = match listing {
    :blocks => model.blocks.size
    :breaks => model.breaks.size
    :unfollowed => model.unfollowed.size
  }

  List.filled_by(count, item => Row { listing, item })
}

// What a row is about. On pages 1 and 3 that's a block, and on page 2 it's an entry.
pub type Topic = block(Size) | entry(Break)

pub fn Row.topic(self, model: Model) -> Topic {
  match @listing {
    :blocks => :block(@item)
    :breaks => :entry(model.breaks[@item])
    :unfollowed => :block(model.unfollowed[@item].block)
  }
}

// Returns why a row is on page 3, or none on another page.
pub fn Row.reason(self, model: Model) -> Text? {
  if @listing is :unfollowed { model.unfollowed[@item].reason.message() } else { none }
}

pub fn Row.is_typed_block(self, model: Model) -> Bool {
  @listing is :blocks and not model.has_formulas(@item)
}

// Returns a row's cells. The same cells always make the same rectangles.
pub fn Row.parts(self, model: Model) -> List<Region> {
  match @topic(model) {
    :block(block) => model.footprints[block].parts
    :entry(entry) => [entry.cells]
  }
}

// Returns the rectangle around a row's cells.
pub fn Row.bounds(self, model: Model) -> Region {
  match @topic(model) {
    :block(block) => model.blocks[block].bounds
    :entry(entry) => entry.cells
  }
}

pub fn Row.heading(self, model: Model) -> Text {
  match @topic(model) {
    :block(block) => wording.heading(model, block)
    :entry(entry) => wording.break_heading(model, entry)
  }
}

// Returns a row's reason, or else what its first cell has. It's none if that cell is missing.
pub fn Row.contents(self, model: Model) -> Text? {
  if @reason(model) is some(reason) { return reason }
  match @topic(model) {
    :block(block) => model.first_cell(block).source
    :entry(entry) => model.book.cells[try model.corner_cell(entry)].source
  }
}

// What the report says of a row.
pub data Summary { address: Text, heading: Text, contents: Text }

pub fn Row.summary(self, model: Model) -> Summary {
  Summary {
    address: model.region_text(@bounds(model)),
    heading: @heading(model),
    contents: @contents(model) else "missing formula",
  }
}
