// Tells whether a row is just as she saw it, in this export or any other. Fingerprints are saved
// with her marks, so a change to what goes into one would make her review everything again.
import sha256
import unicode
import ./address { Line, Place, Position }
import ./findings { Break }
import ./formula { Formula, Scope }
import ./model { Model }
import ./names
import ./region { Interval, Region }
import ./rows { Listing, Row }
import ./workbook { Workbook }

pub data Area { rows: Interval, columns: Interval }

// A row's cells. The sheet goes by its folded name, since its number depends on the export's order.
pub data Extent { sheet: Text, areas: List<Area> }

// Any row that has just these cells has the first of them.
pub fn Extent.first_cell(self) -> List<Area> {
  @areas.first_items(1).map(area => Area {
    rows: region.between(area.rows.first, area.rows.first),
    columns: region.between(area.columns.first, area.columns.first),
  })
}

pub type Digest = [u8; 32]

// `reason` is empty, except on page 3. `digest` is of all that her mark rests on in those cells.
pub data Fingerprint { listing: Listing, extent: Extent, reason: Text, digest: Digest }

pub fn of(model: Model, row: Row) -> Fingerprint {
  Fingerprint {
    listing: row.listing,
    extent: extent(model, row),
    reason: row.reason(model) else "",
    digest: digest(match row.topic(model) {
      :block(block) => block_facts(model, block)
      :entry(entry) => break_facts(model, entry)
    }),
  }
}

fn extent(model: Model, row: Row) -> Extent {
  parts = row.parts(model)
  Extent {
    sheet: sheet_key(model.book, parts[0].sheet),
    areas: parts.map(part => Area { rows: part.rows, columns: part.columns }),
  }
}

fn sheet_key(book: Workbook, sheet: Size) -> Text { unicode.fold_simple(book.sheets[sheet]) }

// Each fact has its size in front, so that text can't pass from one to the next unnoticed.
fn digest(facts: [Text]) -> Digest {
  var hash = sha256.Sha256.new()
  for fact in facts {
    hash.add(u64(fact.size).be_bytes())
    hash.add(fact)
  }

  hash.digest()
}

fn block_facts(model: Model, block: Size) -> List<Text> {
  model.partition.groups[block].map(cell => model.book.cells[cell].source)
    + meanings(model.book, model.blocks[block].first)
}

// There may be millions of missing cells. They lie between copies, so no reference of theirs would
// leave the sheet, and what a copy gives in the first settles the rest.
fn break_facts(model: Model, entry: Break) -> List<Text> {
  first = model.corner_cell(entry) else return ["", expected(model, entry.cells.corner())]
  var facts = List<Text>()
  Region { sheet, rows, columns } = entry.cells
  for row in rows.first..=rows.last {
    for column in columns.first..=columns.last {
      place = Place { sheet, position: Position { row, column } }
      cell = model.book.find_cell(place) else panic("a break's cells are all missing, or none is")
      facts.push(model.book.cells[cell].source)
      facts.push(expected(model, place))
    }
  }

  facts + meanings(model.book, first)
}

fn expected(model: Model, place: Place) -> Text {
  model.expected_formula(place) else panic("a break has a formula to offer")
}

// Returns what a cell's names and runs of sheets stand for, and those in the names that it leads
// to. The formulas of a row are copies, so they all have the same ones.
fn meanings(book: Workbook, cell: Size) -> List<Text> {
  :formula(written) = book.cells[cell].content else return []
  sheet = book.cells[cell].place.sheet
  var facts = own_meanings(book, written, sheet, sheet)
  for at in names.definitions_behind(book, written.names, sheet) {
    definition = book.definitions[at]
    facts.append(own_meanings(book, definition.formula, definition.sheet, sheet))
  }

  facts
}

// `home` is the sheet whose own names are in sight, and `reader` is the sheet of the row.
fn own_meanings(book: Workbook, written: Formula, home: Size?, reader: Size) -> List<Text> {
  definitions = written.names.map(name => {
    definition = book.definitions[names.find(book, name, home) else return Text()]
    "{sheet_key(book, definition.sheet else reader)}\t{definition.source}"
  })

  scopes = written.references.map(each => each.slot.scope) + written.names.map(name => name.scope)
  definitions + scopes.filter_map(scope => run_of(book, scope))
}

// If this is a run of sheets, returns those that it covers. No sheet has a tab in its name.
fn run_of(book: Workbook, scope: Scope) -> Text? {
  :sheets(first, last) = scope else return none
  if first == last { return none }
  (some(one), some(other)) = (book.find_sheet(first), book.find_sheet(last)) else return ""
  covered = book.sheets[min(one, other)..max(one, other) + 1]
  covered.map(name => unicode.fold_simple(name)).sorted().join("\t")
}
