// The rows of pages 1 to 3, which are what she reviews.
import ./model { Model }
import ./region { Region }
import ./wording

pub table Listing | word: Str {
  blocks          | "block"
  breaks          | "break"
  unfollowed      | "unfollowed"
}

// `item` is an index into the model's blocks, breaks or unfollowed references.
pub data Row { listing: Listing, item: Size }

// Returns every row that a page could list, in order. On page 1 that includes the typed blocks.
pub fn all(model: Model, listing: Listing) -> List<Row> {
  count = match listing {
    :blocks => model.blocks.size
    :breaks => model.breaks.size
    :unfollowed => model.unfollowed.size
  }

  List.filled_by(count, item => Row { listing, item })
}

pub fn Row.is_typed_block(self, model: Model) -> Bool {
  @listing is :blocks and not model.has_formulas(@item)
}

// Returns a row's cells. The same cells always make the same rectangles.
pub fn Row.parts(self, model: Model) -> List<Region> {
  match @listing {
    :blocks => model.footprints[@item].parts
    :breaks => [model.breaks[@item].cells]
    :unfollowed => model.footprints[model.unfollowed[@item].block].parts
  }
}

// Returns the rectangle around a row's cells.
pub fn Row.bounds(self, model: Model) -> Region {
  match @listing {
    :blocks => model.blocks[@item].bounds
    :breaks => model.breaks[@item].cells
    :unfollowed => model.blocks[model.unfollowed[@item].block].bounds
  }
}

// What the report says of a row.
pub data Summary { address: Text, heading: Text, contents: Text }

pub fn Row.summary(self, model: Model) -> Summary {
  match @listing {
    :blocks => block_summary(model, @item, model.first_cell(@item).source)
    :breaks => {
      entry = model.breaks[@item]
      Summary {
        address: model.region_text(entry.cells),
        heading: wording.break_heading(model, entry),
        contents: model.corner_cell(entry).map(cell => model.book.cells[cell].source)
          else "missing formula",
      }
    }
    :unfollowed => {
      entry = model.unfollowed[@item]
      block_summary(model, entry.block, entry.reason.message())
    }
  }
}

fn block_summary(model: Model, block: Size, contents: Str) -> Summary {
  Summary {
    address: model.region_text(model.blocks[block].bounds),
    heading: wording.heading(model, block),
    contents,
  }
}
