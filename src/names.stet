// Finds the definitions that a formula's names stand for, and those that they use in turn.
import ./formula { Name }
import ./workbook { Workbook }

// Whether `name` stands for this definition. `home` is the sheet whose own names are in sight.
pub spec fn stands_for(book: Workbook, name: Name, home: Size?, definition: Size) -> Bool {
  match name.scope {
    :own_sheet => book.means(home, name.word, definition)
    :sheets(first, last) => first == last and any sheet: Size {
      book.is_called(sheet, first) and book.means(sheet, name.word, definition)
    }
    :other_workbook | :deleted_sheet => false
  }
}

// Returns an index into the workbook's definitions.
pub fn find(book: Workbook, name: Name, home: Size?) -> Size? {
  claim if result is some(definition) { definition < book.definitions.size }
  claim every definition: Size {
    (result == definition) == stands_for(book, name, home, definition)
  }

  match name.scope {
    :own_sheet => book.find_name(home, name.word)
    :sheets(first, last) if first == last => book.find_name(try book.find_sheet(first), name.word)
    else => none
  }
}

spec fn mentions(book: Workbook, names: [Name], home: Size?, definition: Size) -> Bool {
  any name in names { stands_for(book, name, home, definition) }
}

// Whether the definition `user` has a name that stands for `used`.
spec fn relies_on(book: Workbook, user: Size, used: Size) -> Bool {
  user < book.definitions.size
    and mentions(book, book.definitions[user].formula.names, book.definitions[user].sheet, used)
}

// Whether the names lead to a definition through just so many others.
spec fn leads_through(
  book: Workbook,
  names: [Name],
  sheet: Size,
  others: Int,
  definition: Size,
) -> Bool {
  decreases others

  if others <= 0 { return mentions(book, names, sheet, definition) }
  any user: Size {
    relies_on(book, user, definition) and leads_through(book, names, sheet, others - 1, user)
  }
}

spec data Chain { length: Int }

// Whether the names of a formula on `sheet` lead to a definition, through any number of others.
pub spec fn leads_to(book: Workbook, names: [Name], sheet: Size, definition: Size) -> Bool {
  any chain: Chain { leads_through(book, names, sheet, chain.length, definition) }
}

// Each definition is visited once, so a circle of them ends.
pub fn definitions_behind(book: Workbook, names: [Name], sheet: Size) -> List<Size> {
  claim every definition in result { definition < book.definitions.size }
  claim every definition: Size {
    result.has(definition) == leads_to(book, names, sheet, definition)
  }

  var found = Set<Size>(), done: Size = 0
  add_mentioned(edit found, book, names, sheet)
  prove every definition in found { leads_through(book, names, sheet, 0, definition) }
  while done < found.size {
    invariant done <= found.size
    invariant every definition in found {
      definition < book.definitions.size and leads_to(book, names, sheet, definition)
    }

    invariant every definition: Size {
      if mentions(book, names, sheet, definition) { found.has(definition) }
    }

    invariant every at in 0..done {
      every used: Size {
        if relies_on(book, found.key_at(at), used) { found.has(used) }
      }
    }

    user = found.key_at(done)
    proof one_step_further(book, names, sheet, user)
    next = book.definitions[user]
    add_mentioned(edit found, book, next.formula.names, next.sheet)
    done += 1
  }

  prove every chain: Chain {
    every definition: Size {
      if leads_through(book, names, sheet, chain.length, definition) { found.has(definition) }
    }
  } by {
    nothing_is_missed(book, names, sheet, found, chain.length)
  }

  found.into_list()
}

fn add_mentioned(edit found: Set<Size>, book: Workbook, names: [Name], home: Size?) {
  claim every definition: Size {
    found.has(definition)
      == ((old found).has(definition) or mentions(book, names, home, definition))
  }

  claim found.size >= (old found).size
    and every at in 0..(old found).size { found.key_at(at) == (old found).key_at(at) }

  for name in names {
    if find(book, name, home) is some(definition) { found.add(definition) }
  }
}

// A chain that ends at `user` goes on to each definition that it relies on.
proof fn one_step_further(book: Workbook, names: [Name], sheet: Size, user: Size) {
  require leads_to(book, names, sheet, user)
  claim every used: Size {
    if relies_on(book, user, used) { leads_to(book, names, sheet, used) }
  }

  prove every chain: Chain, used: Size {
    if leads_through(book, names, sheet, chain.length, user) and relies_on(book, user, used) {
      leads_through(book, names, sheet, Chain { length: max(chain.length, 0) + 1 }.length, used)
    }
  }
}

// No chain leaves a set that has the formula's own names, and all that its members rely on.
proof fn nothing_is_missed(
  book: Workbook,
  names: [Name],
  sheet: Size,
  found: Set<Size>,
  others: Int,
) {
  require every definition: Size {
    if mentions(book, names, sheet, definition) { found.has(definition) }
  }

  require every user: Size, used: Size {
    if found.has(user) and relies_on(book, user, used) { found.has(used) }
  }

  claim every definition: Size {
    if leads_through(book, names, sheet, others, definition) { found.has(definition) }
  }

  decreases others

  if others > 0 { nothing_is_missed(book, names, sheet, found, others - 1) }
}
