// Words that several parts of the screen share.
import ./model { Model }

pub fn one_line(text: Str) -> Text { text.replace("\n", " ").replace("\t", " ") }

pub fn heading(model: Model, block: Size) -> Text {
  one_line(model.blocks[block].headings.first() else "")
}

// Such as "9 formulas" or "1 typed number".
pub fn contents(model: Model, block: Size) -> Text {
  count = model.blocks[block].cell_count
  match model.first_cell(block).content {
    :formula(_) => count.with_noun("formula", "formulas")
    :number => count.with_noun("typed number", "typed numbers")
    :text => count.with_noun("text cell", "text cells")
  }
}
