// Finds the references in a formula. Nothing is calculated, so the rest of it is kept as text.
import scan { Scanner }
import unicode
import ./address { Position }
import ./functions
import ./gist { Gist }
import ./reference { Range, Shape }

// What comes before the ! of a reference or a name. `sheets` has the first and the last of a run of
// sheets, which are the same for just one.
pub type Scope = own_sheet | sheets(Text, Text) | other_workbook | deleted_sheet

// Returns what this has in common with the same sheets in other capitals.
pub fn Scope.folded(self) -> Scope {
  :sheets(first, last) = self else return self
  :sheets(unicode.fold_simple(first), unicode.fold_simple(last))
}

// What copying leaves alone in a reference. `before` is all the text since the previous one,
// including the name of this one's sheet, and `joint` is what's between the corners of a range.
pub data Slot { before: Text, scope: Scope, shape: Shape, joint: Text }

pub data Reference { slot: Slot, range: Range }

// A word that the workbook may define.
pub data Name { scope: Scope, word: Text }

// An argument, or what a name stands for. It's a range or a name only if it has nothing else in it.
pub type Operand = range(Range) | name(Name) | other

// A call of SUMIF or AVERAGEIF, which reads as much from `added` on as there is of `tested`.
pub data Stretch { tested: Operand, added: Operand }

// A way in which a formula may read cells that its text doesn't give away.
pub table Doubt  | message: Str {
  computed       | "INDIRECT and OFFSET choose their cells when they're calculated"
  computed_range | "a range ends at a name or a function, so all between its references counts as read"
  spill          | "the size of a spilled range isn't in the export"
  variables      | "the variables of LET and LAMBDA are taken for names"
  table_column   | "tables aren't in the export"
  deleted        | "it refers to cells that were deleted"
  unclosed       | "a quote or a bracket isn't closed"
}

pub data Formula {
  references: List<Reference> = [],
  // The text after the last reference.
  ending: Text = "",
  names: List<Name> = [],
  doubts: List<Doubt> = [],
  stretches: List<Stretch> = [],
  gist: Gist = Gist {},
}

// No reference, name or doubt starts with one of these, so none is looked for there.
const inert = ascii_set(" \t\n=<>+-*/^&%,;()")

pub fn parse(source: Str) -> Formula {
  var formula = Formula {}, scanner = scan.new(source), kept: Size = 0
  while scanner.peek() is some(char) {
    if not scanner.eat_while(inert).is_empty() { continue }
    scope = read_scope(edit scanner)
    start = scanner.offset()
    if read_range(edit scanner, scope) is some((range, shape, joint)) {
      formula.references.push(Reference {
        slot: Slot { before: source[kept..start], scope, shape, joint },
        range,
      })

      kept = scanner.offset()
    } else if scanner.peek() is some(next) and is_word_char(next) {
      formula.read_name(edit scanner, scope)
    } else if eat_deleted(edit scanner, :cells, follows_sheet: scope is not :own_sheet) {
      formula.doubts.push_unique(:deleted)
    } else if scope is :own_sheet and read_symbol(edit scanner, char) is some(doubt) {
      formula.doubts.push_unique(doubt)
    }
  }

  formula.ending = source[kept..]
  formula.gist = gist.of(formula)
  formula
}

// A number is a word too, so that the E5 of 1E5 isn't taken for a cell.
fn is_word_char(char: Char) -> Bool {
  char is 'A'..='Z' | 'a'..='z' | '0'..='9' | '_' | '.' | '$' | '\\' | '?' or Int(char) > 127
}

fn read_word(edit scanner: Scanner) -> Str { scanner.eat_chars_while(is_word_char) }

// Whether a workbook could define this word, which rules out numbers, cells and truth values.
pub fn is_name(word: Str) -> Bool {
  word.get(0) is some(first)
    and first is not '0'..='9' | '.'
    and word.chars.all(is_word_char)
    and address.parse_position(word) is none
    and word.upper_ascii() is not "TRUE" | "FALSE"
}

pub const spacing = ascii_set(" \t\n")

// The signs that join the parts of a reference. Spacing beside one means nothing, so `eat_spaced`
// reads past it, and `gist.is_beside_joiner` leaves it out of a pattern. Those two have to agree,
// or a retyped formula would stop being a copy, or would be one and read other cells.
pub const joiners = ascii_set("!:")

// Reads one of the joiners and the spacing beside it. If it isn't there, the scanner stays put.
fn eat_spaced(edit scanner: Scanner, joiner: Ascii) -> Bool {
  require joiners.has(joiner)

  var ahead = scanner
  ahead.skip_while(spacing)
  if ahead.peek_byte() != joiner { return false }
  _ = ahead.next()
  ahead.skip_while(spacing)
  scanner = ahead
  true
}

// Reads the sheet in front of a reference or a name. If there isn't one, the scanner stays put.
fn read_scope(edit scanner: Scanner) -> Scope {
  if eat_deleted(edit scanner, :sheet, follows_sheet: false) { return :deleted_sheet }
  read_sheets(edit scanner)
}

// A spreadsheet writes #REF! in place of what was deleted. That's the sheet in #REF!A1, and the
// cells in Plan!#REF! or #REF!+1.
type Deleted = sheet | cells

// Reads a #REF! if it stands for `wanted`. Otherwise the scanner stays put.
fn eat_deleted(edit scanner: Scanner, wanted: Deleted, follows_sheet: Bool) -> Bool {
  var ahead = scanner
  if not (ahead.eat("#REF") and eat_spaced(edit ahead, '!')) { return false }
  is_spaced = not ahead.text_since(scanner.offset()).ends_with("!")
  if what_was_deleted(ahead, is_spaced, follows_sheet) != wanted { return false }
  scanner = ahead
  true
}

// `rest` is what comes after a #REF!, and `is_spaced` is whether there was spacing in between.
fn what_was_deleted(take rest: Scanner, is_spaced: Bool, follows_sheet: Bool) -> Deleted {
  if not (rest.peek() is some(next) and is_word_char(next)) { return :cells }

  // #REF! A1 is read as #REF!A1 is. But no reference has two sheets, so in Plan!#REF! A1 and in
  // #REF! Plan!A1, the space is between two operands.
  if is_spaced and (follows_sheet or read_sheets(edit rest) is not :own_sheet) { return :cells }
  :sheet
}

fn read_sheets(edit scanner: Scanner) -> Scope {
  var ahead = scanner
  is_quoted = ahead.peek_byte() == '\''
  if is_quoted {
    if not skip_quoted(edit ahead, '\'') { return :own_sheet }
  } else {
    if ahead.peek_byte() == '[' and not skip_brackets(edit ahead) { return :own_sheet }

    // In A1:Plan!B2 the colon joins two cells, but in Jan:Dec!B2 it joins two sheets.
    if is_name(read_word(edit ahead)) and eat_spaced(edit ahead, ':') { _ = read_word(edit ahead) }
  }

  written = ahead.text_since(scanner.offset())
  if not eat_spaced(edit ahead, '!') { return :own_sheet }
  sheets = address.unquote_sheet(written)
  if sheets.is_empty() { return :own_sheet }
  scanner = ahead
  if sheets.has('[') { return :other_workbook }
  (first, rest) = sheets.cut(':')
  last = rest else first

  // Within quotes, a space is part of a sheet's name.
  if is_quoted { :sheets(first, last) } else { :sheets(first.trim(), last.trim()) }
}

// Reads a cell or a range. If there isn't one, the scanner stays put.
fn read_range(edit scanner: Scanner, scope: Scope) -> (Range, Shape, Text)? {
  var ahead = scanner
  first = try read_corner(edit ahead)
  after_first = ahead
  if eat_spaced(edit ahead, ':') {
    // The sheet may be repeated, as in Plan!A1:Plan!B2.
    second_scope = read_scope(edit ahead)
    colon = ahead.text_since(after_first.offset())
    if (second_scope is :own_sheet or second_scope == scope)
        and read_corner(edit ahead) is some(second) {
      // A dot beside the colon trims empty cells from that end, as in A1:.A9.
      (start, end) = (first.trim_suffix("."), second.trim_prefix("."))
      if reference.parse_range(start, end) is some((range, shape)) {
        scanner = ahead
        return (range, shape, "{first[start.size..]}{colon}{second[..second.size - end.size]}")
      }
    }
  }

  cell = try reference.parse_cell(first)
  scanner = after_first
  (cell, :cell, "")
}

// Reads a word, unless it names a function such as LOG10, a table or a sheet.
fn read_corner(edit scanner: Scanner) -> Str? {
  word = read_word(edit scanner)
  var ahead = copy scanner
  if scanner.peek() is some('(' | '[') or eat_spaced(edit ahead, '!') { none } else { word }
}

fn Formula.read_name(edit self, edit scanner: Scanner, scope: Scope) {
  word = read_word(edit scanner)
  if scanner.peek_byte() == '[' { return }
  if scope is :own_sheet and scanner.peek_byte() == '(' and functions.find(word) is some(function) {
    match function {
      :plain => {}
      :stretches => if read_stretch(scanner) is some(stretch) { @stretches.push(stretch) }
      :doubtful(doubt) => @doubts.push_unique(doubt)
    }
  } else if is_name(word) {
    @names.push_unique(Name { scope, word })
  }
}

// Looks ahead from a call's opening bracket. Returns none if it has no third argument.
fn read_stretch(take scanner: Scanner) -> Stretch? {
  [tested, _, added, ..] = read_arguments(edit scanner) else return none
  if added.is_blank() { return none }
  Stretch { tested: parse_operand(tested), added: parse_operand(added) }
}

// Some languages' spreadsheets have a semicolon in place of the comma.
fn read_arguments(edit scanner: Scanner) -> List<Str> {
  _ = scanner.next()
  var arguments = List<Str>(), start = scanner.offset(), depth = 0
  while scanner.peek() is some(char) {
    match char {
      '(' | '{' => depth += 1
      ')' | '}' => if depth == 0 { break } else { depth -= 1 }
      ',' | ';' if depth == 0 => {
        arguments.push(scanner.text_since(start))
        start = scanner.offset() + 1
      }
      else => {}
    }

    _ = read_symbol(edit scanner, char)
  }

  arguments.push(scanner.text_since(start))
  arguments
}

pub fn parse_operand(source: Str) -> Operand {
  var scanner = scan.new(source.trim())
  scope = read_scope(edit scanner)
  if is_name(scanner.rest) { return :name(Name { scope, word: scanner.rest }) }
  (range, _, joint) = read_range(edit scanner, scope) else return :other

  // A trimmed range's corners depend on what's in its cells.
  is_trimmed = joint.starts_with(".") or joint.ends_with(".")
  if scanner.is_at_end() and not is_trimmed { :range(range) } else { :other }
}

// #REF! isn't among these, since it's read as part of a reference.
pub const error_values = [
  "#N/A", "#DIV/0!", "#VALUE!", "#NAME?", "#NUM!", "#NULL!", "#SPILL!", "#CALC!",
]

// Reads what starts with `char`, which isn't part of a word.
fn read_symbol(edit scanner: Scanner, char: Char) -> Doubt? {
  match char {
    '"' | '\'' => if skip_quoted(edit scanner, if char == '"' { '"' } else { '\'' }) {
      none
    } else {
      :unclosed
    }
    '[' => if skip_brackets(edit scanner) { :table_column } else { :unclosed }
    '#' => {
      for value in error_values {
        if scanner.eat(value) { return none }
      }

      _ = scanner.next()
      :spill
    }
    else => {
      _ = scanner.next()
      if char == ':' { :computed_range } else { none }
    }
  }
}

// Skips text in quotes, in which a quote is written twice. Returns false if it isn't closed.
pub fn skip_quoted(edit scanner: Scanner, quote: Ascii) -> Bool {
  while scanner.peek_byte() == quote {
    _ = scanner.next()
    _ = scanner.eat_until(quote)
    if scanner.next() is none { return false }
  }

  true
}

// Skips nested square brackets, in which ' escapes a character. Returns false if they aren't
// closed.
fn skip_brackets(edit scanner: Scanner) -> Bool {
  var depth = 0
  while scanner.next() is some(char) {
    match char {
      '[' => depth += 1
      ']' => depth -= 1
      '\'' => _ = scanner.next()
      else => {}
    }

    if depth == 0 { return true }
  }

  false
}

// Whether two formulas have just the same text around their addresses.
pub fn Formula.is_typed_like(self, other: Formula) -> Bool {
  @ending == other.ending
    and @references.map(each => each.slot) == other.references.map(each => each.slot)
}

// Returns what a spreadsheet would paste at `target`, if this formula were copied from `source`.
pub fn Formula.pasted(self, source: Position, target: Position) -> Text {
  var text = ""
  for each in @references {
    text.add(each.slot.before)
    text.add(each.range.copied(source, target)?.text(each.slot.shape, each.slot.joint) else "#REF!")
  }

  text + @ending
}
