// Follows a formula's references and names to the cells that it reads.
import unicode
import ./address { Place, Position }
import ./formula { Doubt, Formula, Name, Operand, Reference, Scope, Stretch }
import ./names
import ./pattern
import ./reference { Range, Span }
import ./region { Region, covers }
import ./workbook { Cell, Definition, Workbook }

// Why a formula may read more than was found, as page 3 gives it.
pub type Reason =
  | doubt(Doubt)
  | other_workbook
  | missing_sheet(Text)
  | sheet_order(first: Text, last: Text)
  | unknown_name(Text)
  | relative_name(Text)
  | stretched

pub fn Reason.message(self) -> Text {
  match self {
    :doubt(doubt) => doubt.message
    :other_workbook => "it reads another workbook"
    :missing_sheet(name) => "the sheet {name} isn't in the export"
    :sheet_order(first, last) => "{first}:{last} goes by the order of the sheets in the export"
    :unknown_name(word) => "the name {word} isn't in the export"
    :relative_name(word) => "the name {word} has a reference that isn't fixed"
    :stretched =>
      "SUMIF or AVERAGEIF may read more, as it gives its third argument the size of its first"
  }
}

// Returns what this has in common with the same reason in a formula that has other capitals. A
// relative name is spelled as its definition is.
pub fn Reason.folded(self) -> Reason {
  claim every other: Reason { @is_same_reason(other) == result.is_same_reason(other) }

  match self {
    :missing_sheet(name) => :missing_sheet(unicode.fold_simple(name))
    :sheet_order(first, last) => :sheet_order(unicode.fold_simple(first), unicode.fold_simple(last))
    :unknown_name(word) => :unknown_name(unicode.fold_simple(word))
    :doubt(_) | :other_workbook | :relative_name(_) | :stretched => self
  }
}

pub spec fn Reason.is_same_reason(self, other: Reason) -> Bool {
  match self {
    :missing_sheet(name) => other is :missing_sheet(same) and is_same_word(name, same)
    :sheet_order(first, last) =>
      other is :sheet_order(start, end) and is_same_word(first, start) and is_same_word(last, end)
    :unknown_name(word) => other is :unknown_name(same) and is_same_word(word, same)
    else => self == other
  }
}

spec fn is_same_word(one: Str, other: Str) -> Bool { unicode.folded(one) == unicode.folded(other) }

pub data Reads { regions: List<Region> = [], reasons: List<Reason> = [] }

// Some neighboring sheets, including both ends.
data Sheets { first: Size, last: Size }

type Lookup = found(Sheets) | lost(Reason)

spec fn is_between(number: Int, one: Int, other: Int) -> Bool {
  one <= number <= other or other <= number <= one
}

// Whether `sheet` is one of those that a formula on `own_sheet` means by what's before the !.
spec fn is_in_scope(book: Workbook, scope: Scope, own_sheet: Size, sheet: Size) -> Bool {
  match scope {
    :own_sheet => sheet == own_sheet
    :sheets(first, last) => any one: Size, other: Size {
      book.is_called(one, first) and book.is_called(other, last) and is_between(sheet, one, other)
    }
    :other_workbook | :deleted_sheet => false
  }
}

fn look_up(book: Workbook, scope: Scope, own_sheet: Size) -> Lookup {
  claim every sheet: Size {
    is_in_scope(book, scope, own_sheet, sheet)
      == (result is :found(sheets) and sheets.first <= sheet <= sheets.last)
  }

  match scope {
    :own_sheet => :found(Sheets { first: own_sheet, last: own_sheet })
    :other_workbook => :lost(:other_workbook)
    :deleted_sheet => :lost(:doubt(:deleted))
    :sheets(first, last) => {
      one = book.find_sheet(first) else return :lost(:missing_sheet(first))
      other = book.find_sheet(last) else return :lost(:missing_sheet(last))
      :found(Sheets { first: min(one, other), last: max(one, other) })
    }
  }
}

spec fn is_inside(range: Range, position: Position) -> Bool {
  is_between(position.row, range.rows.start.line, range.rows.end.line)
    and is_between(position.column, range.columns.start.line, range.columns.end.line)
}

// Whether `place` is inside the range that a formula on `own_sheet` refers to by `written`.
pub spec fn refers_to(book: Workbook, written: Reference, own_sheet: Size, place: Place) -> Bool {
  is_in_scope(book, written.slot.scope, own_sheet, place.sheet)
    and is_inside(written.range, place.position)
}

spec fn is_all_fixed(range: Range) -> Bool {
  [range.rows.start, range.rows.end, range.columns.start, range.columns.end].all(
    coordinate => coordinate.is_fixed
  )
}

// Whether a name's definition has a fixed reference to a range that `place` is inside.
spec fn definition_refers_to(
  book: Workbook,
  definition: Definition,
  own_sheet: Size,
  place: Place,
) -> Bool {
  any each in definition.formula.references {
    is_all_fixed(each.range) and refers_to(book, each, definition.sheet else own_sheet, place)
  }
}

spec fn names_refer_to(book: Workbook, used: [Name], own_sheet: Size, place: Place) -> Bool {
  any at, definition in book.definitions {
    names.leads_to(book, used, own_sheet, at)
      and definition_refers_to(book, definition, own_sheet, place)
  }
}

// Whether `place` is inside a range that's written out in the formula, or is behind one of its
// names.
spec fn formula_refers_to(book: Workbook, written: Formula, own_sheet: Size, place: Place) -> Bool {
  (any each in written.references { refers_to(book, each, own_sheet, place) })
    or names_refer_to(book, written.names, own_sheet, place)
}

spec fn is_one_sheet(book: Workbook, scope: Scope) -> Bool {
  scope is :own_sheet
    or (scope is :sheets(first, last)
      and any sheet: Size { book.is_called(sheet, first) and book.is_called(sheet, last) })
}

spec fn is_known(book: Workbook, name: Name, home: Size?) -> Bool {
  any definition: Size { names.stands_for(book, name, home, definition) }
}

// Whether an argument is this range, or a name for it. Only a fixed one has a known size in a name.
spec fn is_range(book: Workbook, operand: Operand, home: Size?, range: Range) -> Bool {
  match operand {
    :range(written) => written == range
    :name(name) => any at, definition in book.definitions {
      names.stands_for(book, name, home, at)
        and definition.operand == :range(range)
        and is_all_fixed(range)
    }
    :other => false
  }
}

spec fn are_as_long(one: Span, other: Span) -> Bool {
  one.end.line - one.start.line == other.end.line - other.start.line
    or one.end.line - one.start.line == other.start.line - other.end.line
}

// Whether the third argument is known to have the height and width of the first already.
spec fn is_unstretched(book: Workbook, call: Stretch, home: Size?) -> Bool {
  any tested: Range, added: Range {
    is_range(book, call.tested, home, tested)
      and is_range(book, call.added, home, added)
      and are_as_long(tested.rows, added.rows)
      and are_as_long(tested.columns, added.columns)
  }
}

// Whether the export has all that a formula's own text mentions, and that text hides nothing.
spec fn is_clear(book: Workbook, written: Formula, home: Size?) -> Bool {
  written.doubts.is_empty()
    and (every call in written.stretches { is_unstretched(book, call, home) })
    and (every each in written.references { is_one_sheet(book, each.slot.scope) })
    and every name in written.names { is_known(book, name, home) }
}

spec fn is_clear_definition(book: Workbook, definition: Definition) -> Bool {
  is_clear(book, definition.formula, definition.sheet)
    and every each in definition.formula.references { is_all_fixed(each.range) }
}

spec fn has_clear_definitions(book: Workbook, used: [Name], own_sheet: Size) -> Bool {
  every at, definition in book.definitions {
    if names.leads_to(book, used, own_sheet, at) { is_clear_definition(book, definition) }
  }
}

// Whether all of a formula can be followed, along with the names that it leads to.
spec fn can_follow(book: Workbook, written: Formula, own_sheet: Size) -> Bool {
  is_clear(book, written, own_sheet) and has_clear_definitions(book, written.names, own_sheet)
}

// Whether a range ends at a name or a function, so that more counts as read than is referred to.
pub spec fn Reads.is_widened(self) -> Bool { @reasons.has(:doubt(:computed_range)) }

// Returns what a formula on `sheet` reads.
pub fn follow(book: Workbook, written: Formula, sheet: Size) -> Reads {
  claim every place: Place {
    if formula_refers_to(book, written, sheet, place) {
      covers(result.regions, place)
    } else {
      result.is_widened() or not covers(result.regions, place)
    }
  }

  claim result.reasons.is_empty() == can_follow(book, written, sheet)

  var reads = follow_references(book, written.references, sheet)
  reads.add_reasons(written.doubts.map(doubt => Reason.doubt(doubt)))
  if may_stretch(book, written.stretches, sheet) { reads.add_reasons([:stretched]) }
  named = follow_names(book, written.names, sheet)
  reads.regions.extend(named.regions)
  reads.add_reasons(named.reasons)
  if reads.reasons.has(:doubt(:computed_range)) {
    reads.regions.append(bounds_by_sheet(reads.regions))
  }

  reads
}

fn Reads.add_reasons(edit self, more: [Reason]) {
  claim @reasons.is_empty() == ((old @reasons).is_empty() and more.is_empty())

  for reason in more { @reasons.push_unique(reason) }
}

fn follow_references(book: Workbook, references: [Reference], own_sheet: Size) -> Reads {
  claim every place: Place {
    covers(result.regions, place)
      == any each in references { refers_to(book, each, own_sheet, place) }
  }

  claim result.reasons.is_empty()
    == every each in references { is_one_sheet(book, each.slot.scope) }

  var reads = Reads {}
  for each in references {
    match look_up(book, each.slot.scope, own_sheet) {
      :found(sheets) => {
        reads.regions.append(on_sheets(each.range, sheets))

        // Nothing in an export says that its sheets are in the order of the workbook's tabs.
        if sheets.first != sheets.last and each.slot.scope is :sheets(first, last) {
          reads.reasons.push_unique(:sheet_order(first, last))
        }
      }
      :lost(reason) => reads.reasons.push_unique(reason)
    }
  }

  reads
}

fn on_sheets(range: Range, sheets: Sheets) -> List<Region> {
  claim every place: Place {
    covers(result, place)
      == (sheets.first <= place.sheet <= sheets.last and is_inside(range, place.position))
  }

  rows = region.between(range.rows.start.line, range.rows.end.line)
  columns = region.between(range.columns.start.line, range.columns.end.line)
  var regions = List<Region>()
  for sheet in sheets.first..sheets.last + 1 { regions.push(Region { sheet, rows, columns }) }

  regions
}

// Follows these names and the ones that they use.
fn follow_names(book: Workbook, used: [Name], own_sheet: Size) -> Reads {
  claim every place: Place {
    covers(result.regions, place) == names_refer_to(book, used, own_sheet, place)
  }

  claim result.reasons.is_empty()
    == ((every name in used { is_known(book, name, own_sheet) })
      and has_clear_definitions(book, used, own_sheet))

  var reads = Reads { reasons: reasons_of(book, used, own_sheet) }
  behind = names.definitions_behind(book, used, own_sheet)
  for count, at in behind {
    invariant every place: Place {
      covers(reads.regions, place) == any done in behind[..count] {
        definition_refers_to(book, book.definitions[done], own_sheet, place)
      }
    }

    invariant reads.reasons.is_empty()
      == ((every name in used { is_known(book, name, own_sheet) })
        and every done in behind[..count] { is_clear_definition(book, book.definitions[done]) })

    named = follow_definition(book, book.definitions[at], own_sheet)
    reads.regions.extend(named.regions)
    reads.reasons.extend(named.reasons)
  }

  reads
}

// Follows a definition's own references, and not the names that it uses.
fn follow_definition(book: Workbook, definition: Definition, own_sheet: Size) -> Reads {
  claim every place: Place {
    covers(result.regions, place) == definition_refers_to(book, definition, own_sheet, place)
  }

  claim result.reasons.is_empty() == is_clear_definition(book, definition)

  // An export doesn't say which cell a name's relative references start from.
  written = definition.formula
  fixed = written.references.filter(each => each.range.is_fixed())
  var reads = follow_references(book, fixed, definition.sheet else own_sheet)
  if not written.references.all(each => each.range.is_fixed()) {
    reads.reasons.push(:relative_name(definition.word))
  }

  for doubt in written.doubts { reads.reasons.push(:doubt(doubt)) }
  if may_stretch(book, written.stretches, definition.sheet) { reads.reasons.push(:stretched) }
  reads.reasons.append(reasons_of(book, written.names, definition.sheet))
  reads
}

fn may_stretch(book: Workbook, calls: [Stretch], home: Size?) -> Bool {
  claim result != every call in calls { is_unstretched(book, call, home) }

  not calls.all(call => fits(book, call, home))
}

fn fits(book: Workbook, call: Stretch, home: Size?) -> Bool {
  claim result == is_unstretched(book, call, home)

  tested = range_of(book, call.tested, home) else return false
  added = range_of(book, call.added, home) else return false
  tested.rows.size() == added.rows.size() and tested.columns.size() == added.columns.size()
}

fn range_of(book: Workbook, operand: Operand, home: Size?) -> Range? {
  claim every range: Range { (result == range) == is_range(book, operand, home, range) }

  match operand {
    :range(range) => range
    :name(name) => {
      :range(range) = book.definitions[try names.find(book, name, home)].operand else return none
      if range.is_fixed() { range } else { none }
    }
    :other => none
  }
}

fn reasons_of(book: Workbook, used: [Name], home: Size?) -> List<Reason> {
  claim result.is_empty() == every name in used { is_known(book, name, home) }

  used.filter_map(name => reason_of(book, name, home))
}

// Returns why a name can't be followed.
fn reason_of(book: Workbook, name: Name, home: Size?) -> Reason? {
  claim (result is none) == is_known(book, name, home)

  match name.scope {
    :other_workbook => :other_workbook
    :deleted_sheet => :doubt(:deleted)
    :sheets(first, last) if first != last => :unknown_name("{first}:{last}!{name.word}")
    :sheets(first, _) if book.find_sheet(first) is none => :missing_sheet(first)
    else => if names.find(book, name, home) is not none { none } else { :unknown_name(name.word) }
  }
}

// A range such as A1:INDEX(C:C,n) lies somewhere between the references of its formula.
fn bounds_by_sheet(regions: [Region]) -> List<Region> {
  var bounds = Map<Size, Region>()
  for each in regions {
    bounds[each.sheet] = each.including(bounds.get(each.sheet) else each)
  }

  bounds.values()
}

// Returns what each of the workbook's cells reads.
pub fn of_cells(book: Workbook) -> List<Reads> {
  claim result.size == book.cells.size
  claim every at, cell in book.cells { is_followed(book, cell, result[at]) }
  claim every at, cell in book.cells { result[at].reasons.is_empty() != is_in_doubt(book, cell) }

  var all_reads = List<Reads>()
  for cell in book.cells {
    all_reads.push(
      if cell.content is :formula(written) {
        follow(book, written, cell.place.sheet)
      } else {
        Reads {}
      }
    )
  }

  all_reads
}

// Whether the cell has a formula that refers to a range that `place` is inside.
pub spec fn cell_refers_to(book: Workbook, cell: Cell, place: Place) -> Bool {
  cell.content is :formula(written) and formula_refers_to(book, written, cell.place.sheet, place)
}

// Whether `reads` has all that the cell refers to, and unless it's widened, nothing else.
pub spec fn is_followed(book: Workbook, cell: Cell, reads: Reads) -> Bool {
  every place: Place {
    if cell_refers_to(book, cell, place) {
      covers(reads.regions, place)
    } else {
      reads.is_widened() or not covers(reads.regions, place)
    }
  }
}

// Whether the cell has a formula that may read more than it's found to.
pub spec fn is_in_doubt(book: Workbook, cell: Cell) -> Bool {
  cell.content is :formula(written) and not can_follow(book, written, cell.place.sheet)
}

// Returns the cells that read any of `area`, which may be empty. `all_reads` comes from `of_cells`.
pub fn dependents(all_reads: [Reads], area: Region) -> List<Size> {
  claim every reader in result { reader < all_reads.size }
  claim every at, reads in all_reads {
    result.has(at) == any place: Place { area.has(place) and covers(reads.regions, place) }
  }

  var readers = List<Size>()
  for at, reads in all_reads {
    if area.overlaps_any(reads.regions) { readers.push(at) }
  }

  readers
}

// A formula that's retyped, and still counts as a copy, refers to just the cells that it did.
pub proof fn retyping_moves_no_reference(
  book: Workbook,
  before: Formula,
  after: Formula,
  own: Place,
  place: Place,
) {
  require pattern.formula_copies(before, own.position, after, own.position)

  claim every at, each in before.references {
    refers_to(book, each, own.sheet, place)
      == refers_to(book, after.references[at], own.sheet, place)
  }
}

pub proof fn a_cell_in_a_range_lists_its_reader(book: Workbook, reader: Size, place: Place) {
  require reader < book.cells.size and cell_refers_to(book, book.cells[reader], place)

  claim if of_cells(book) returns all_reads {
    dependents(all_reads, region.of_cell(place)).has(reader)
  }
}
