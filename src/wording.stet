// Words that several parts of the screen share.
import unicode
import ./address { Place }
import ./findings { Break }
import ./model { Model }
import ./region { Region }

// The most room that a list gives to an address. A wide screen has room for any cells of a sheet
// whose name is as long as Excel allows.
pub fn address_width(screen_width: Size) -> Size {
  if screen_width >= 120 { 31 + "!XFC1048575:XFD1048576".size } else { 28 }
}

// It's the sheet's name that gives way, since that's the part that neighboring rows share.
pub fn short_address(model: Model, cells: Region, width: Int) -> Text {
  text = "!{cells.text()}"
  short_name(model.book.sheets[cells.sheet], width - text.size) + text
}

// A name loses its middle, since similar ones tend to differ at an end.
pub fn short_name(name: Str, width: Int) -> Text {
  if unicode.display_width(name) <= width { return name }
  start = unicode.truncate(name, width.ceil_div(2))
  start + unicode.truncate_start(name, width - unicode.display_width(start), ellipsis: "")
}

pub fn one_line(text: Str) -> Text { text.replace("\n", " ").replace("\t", " ") }

// A cell's contents on one line. Spacing counts in quoted text, so each kind has to look different.
pub fn visible_spacing(source: Str) -> Text { source.replace("\n", "↵").replace("\t", "→") }

pub fn heading(model: Model, block: Size) -> Text {
  one_line(model.blocks[block].headings.first() else "")
}

pub fn break_heading(model: Model, entry: Break) -> Text {
  one_line(model.heading_at(entry.cells.corner(), entry.host) else "")
}

// Text is its own heading.
pub fn cell_heading(model: Model, place: Place) -> Text {
  if model.book.find_cell(place) is some(cell) and model.book.cells[cell].content is :text {
    return one_line(model.book.cells[cell].source)
  }

  block = model.block_at(place) else model.missing_from(place) else return ""
  one_line(model.heading_at(place, block) else "")
}

// Such as "9 formulas" or "1 typed number".
pub fn contents(model: Model, block: Size) -> Text {
  count = model.blocks[block].cell_count
  match model.first_cell(block).content {
    :formula(_) => count.with_noun("formula", "formulas")
    :number => count.with_noun("typed number", "typed numbers")
    :text => count.with_noun("text cell", "text cells")
  }
}
