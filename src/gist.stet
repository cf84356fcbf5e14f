// What's left of a formula without its addresses, and without the spacing and the capitals that
// make no difference to it.
import scan { Scanner }
import unicode
import ./formula { Doubt, Formula, Name, Scope, joiners, spacing }

// A name, in any case. Jan:Jan!Rate is on one sheet, but Jan:JAN!Rate is read as being on a run.
data Mention { scope: Scope, word: Text, is_on_run: Bool }

// The names and doubts are here because a space or a capital can change how the text is read, as in
// SUM (A1) or #n/a.
pub data Gist { text: Text = "", names: List<Mention> = [], doubts: List<Doubt> = [] }

// This stands for each corner of a reference. No other capital is left outside quoted text.
const corner = 'R'

pub fn of(written: Formula) -> Gist {
  var text = "", names = List<Mention>()
  text.reserve(written.references.sum(each => each.slot.before.size + 3) + written.ending.size)
  for each in written.references {
    add_plainly(edit text, each.slot.before)
    text.push(corner)
    if each.slot.shape is not :cell {
      add_plainly(edit text, each.slot.joint)
      text.push(corner)
    }
  }

  add_plainly(edit text, written.ending.trim_end())
  for name in written.names { names.push_unique(mention(name)) }
  Gist { text, names, doubts: written.doubts }
}

fn mention(name: Name) -> Mention {
  Mention {
    scope: name.scope.folded(),
    word: unicode.fold_simple(name.word),
    is_on_run: name.scope is :sheets(first, last) and first != last,
  }
}

const spacing_or_opening = ascii_set(" \t\n\"'[")

// `typed` is what comes before a corner, or else has no spacing at its end.
fn add_plainly(edit text: Text, typed: Str) {
  var scanner = scan.new(typed)
  while scanner.peek_byte() is some(byte) {
    match byte {
      '"' => text.add(read_quoted(edit scanner, '"'))
      '\'' => add_folded(edit text, read_quoted(edit scanner, '\''))
      '[' => add_folded(edit text, read_bracketed(edit scanner))
      _ if spacing.has(byte) => {
        scanner.skip_while(spacing)
        if space_counts(text, scanner.peek_byte() else corner) { text.push(' ') }
      }
      else => add_folded(edit text, scanner.eat_until_one_of(spacing_or_opening))
    }
  }
}

// Nearly every piece is short and in ASCII, and isn't worth an allocation.
fn add_folded(edit text: Text, piece: Str) {
  if not piece.bytes.is_ascii() { return text.add(unicode.fold_simple(piece)) }
  for char in piece.chars { text.push_char(char.lower_ascii()) }
}

const before_operand = ascii_set(`=<>+-*/^&,;({@`)
const after_operand = ascii_set(`=<>+-*/^&,;)}%`)

// Between two operands a space is itself an operator, which gives the cells that they share. It
// also counts if it splits an operator such as <=.
fn space_counts(before: Str, right: u8) -> Bool {
  left = before.bytes.last() else return false
  (left, right) is ('<', '=' | '>') | ('>', '=')
    or not (before_operand.has(left)
      or after_operand.has(right)
      or is_beside_joiner(before, left, right))
}

// This has to agree with `formula.eat_spaced`, which reads past the same spacing. retyping.tests
// checks that. The ! of an error value such as #NUM! joins nothing.
fn is_beside_joiner(before: Str, left: u8, right: u8) -> Bool {
  joiners.has(right) or (joiners.has(left) and not ends_with_error_value(before))
}

fn ends_with_error_value(text: Str) -> Bool {
  formula.error_values.any(value => text.last_bytes(value.size).equals_no_case_ascii(value))
}

fn read_quoted(edit scanner: Scanner, quote: Ascii) -> Str {
  start = scanner.offset()
  _ = formula.skip_quoted(edit scanner, quote)
  scanner.text_since(start)
}

// Spaces are part of a column's name, but not around its brackets, as in Staff[[#All], [Net pay]].
fn read_bracketed(edit scanner: Scanner) -> Text {
  var kept = "", depth = 0
  loop {
    spaces = scanner.eat_while(spacing)
    if scanner.peek_byte() != '[' { kept.add(spaces) }
    char = scanner.next() else return kept
    kept.push_char(char)
    match char {
      '[' => depth += 1
      ']' => {
        depth -= 1
        if depth == 0 { return kept }
        scanner.skip_while(spacing)
      }
      '\'' => if scanner.next() is some(escaped) { kept.push_char(escaped) }
      else => {}
    }
  }
}
