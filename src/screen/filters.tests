// The filters, and the headings that they go by.
import /src/address
import /src/app { App, Filter }
import /src/marks { Journal }
import /src/samples { FakeJournal, mark_of, members, model_of, projection }
import ./helpers { down, escape, example, exploring, reviewing, typed_over, under_review }

with Journal = FakeJournal {}

test "/ filters by heading as it's typed, and Esc clears that" {
  expect example().shown("/SAL fin").contains(`1 block under "SAL fin"`)
  expect example().selection("/liab\r{down}").starts_with("Summary!B2")
  expect example().shown("/q").contains("0 blocks")
  expect example().shown(each("/liab{escape}", "/liab\r{escape}")).contains("9 blocks")
}

test "from Reads, one Esc returns to the list and keeps the filter, and a second clears that" {
  setup = reviewing(members())
  for keys in ["/cost\rr{escape}", "/cost\rr{escape}{escape}"] {
    expect setup.selection(keys).starts_with("open S!C2:C31")
  }

  expect setup.shown("/cost\rr{escape}").contains(`1 block under "cost"`)
  expect setup.shown("/cost\rr{escape}{escape}").contains("checked · 2 blocks ─")
}

test "the filter ignores case and accents, and a number isn't a heading" {
  setup = exploring(members([("S!B1", "Rente différée"), ("S!C1", "2027")]), (80, 24))
  expect setup.shown("/DIFFEREE\r").contains(`1 block under "DIFFEREE"`)
  expect setup.selection("/DIFFEREE\r").starts_with("S!B2:B31")
  expect setup.shown("/2027\r").contains(`0 blocks under "2027"`)
  expect setup.selection(down) == "S!C2:C31 30 =B2*2"
}

test "s filters by sheet" {
  expect example().shown("s{down.repeat(4)}\r").contains("3 blocks on Summary")
  expect example().shown("s{down.repeat(4)}\r/liab\r").contains(`1 block on Summary under "liab"`)
  expect example().shown("s{down}{escape}").contains("9 blocks")
}

test "the selection stays on its block when the filter changes" {
  expect example().selection("{down}{down}/sal\r{escape}").starts_with("Members!F2:F11")
}

test "t adds the blocks of typed numbers" {
  expect example().shown("t").contains("Members!C2:C11 10 Salary 52000")
    and not example().shown("tt").contains("Members!C2:C11 10")
}

test "o hides the checked rows, which are still counted, and can still be stepped to" {
  screen = under_review().shown("o")
  expect screen.contains("1 of 2 checked · 1 block, hiding the checked")
  expect screen.contains("open S!C2:C31") and not screen.contains("checked S!B2:B31")
  expect under_review().selection("or\r").starts_with("checked S!B2:B31")
  expect under_review().shown("oo").contains("checked S!B2:B31")
}

test "o combines with the other filters, and Esc clears them all" {
  expect under_review().shown("o/pension\r").contains("1 of 2 checked · 0 blocks")
  expect under_review().selection("o/pension\r2").starts_with("queried S!B10")
  expect under_review().shown("o/pension\r{escape}").contains("checked · 2 blocks ─")
}

test "o hides checked breaks and unfollowed references" {
  export_text = typed_over() + "S!E1\t=INDIRECT(1)"
  model = model_of(export_text)
  made = [
    mark_of(model, :breaks, "S!B10", :checked, ""),
    mark_of(model, :unfollowed, "S!E1", :checked, ""),
  ]
  page = each("2", "3")
  expect reviewing(export_text, made).shown(page).contains("1 of 1 checked · 1 ")
  expect reviewing(export_text, made).shown("{page}o").contains("1 of 1 checked · 0 ")
}

test "the filters apply to the breaks" {
  expect example().shown("/pension\r2").contains(`1 break under "pension"`)
  expect example().shown("2s{down}\r").contains("0 breaks on Assumptions")
}

test "the filters treat a missing formula like any break" {
  setup = exploring(members([("S!B10", "")]) + "T!A1\t1")
  expect setup.shown("2/pension\r").contains(`1 break under "pension"`)
  expect setup.shown("2/cost\r").contains(`0 breaks under "cost"`)
  expect setup.shown("2s{down}\r").contains("1 break on S")
  expect setup.shown("2s{down}{down}\r").contains("0 breaks on T")
}

test "a column that's typed over goes by its own heading" {
  setup = exploring(projection("S", 9, 7, (_, year) => year == 4))
  expect setup.selection("2") == "S!E2:E10 typed number in B2:H10 Year4 77"
  expect setup.selection("/year4\r2").starts_with("S!E2:E10")
}

type Extent = Int where 5 <= it <= 9

test "wherever a cell is listed it has a heading of its own, which the filter finds it by" (
  lives: Extent,
  years: Extent,
  pick: (u8, u8),
) {
  set_time_limit(120s)
  (life, year) = (2 + Int(pick.0) % (lives - 2), 2 + Int(pick.1) % (years - 2))
  (is_column, is_row) = each((false, false), (true, false), (false, true))
  setup = exploring(
    projection(
      "S",
      lives,
      years,
      (row, column) => (is_column or row == life) and (is_row or column == year),
    )
  )

  (first_life, first_year) = (if is_column { 1 } else { life }, if is_row { 1 } else { year })
  listed = setup.selection("2")
  expect listed.contains(" Life{first_life} ") or listed.contains(" Year{first_year} ")
  if not is_column { expect setup.selection("/life{life}\r2") == listed }
  if not is_row { expect setup.selection("/year{year}\r2") == listed }

  // The last cell reads the one before it.
  link = setup.selection("g{address.column_name(years + 1)}{lives + 1}\rr")
  expect link.ends_with(" Life{lives}") or link.ends_with(" Year{years - 1}")
}

test "text that's a break doesn't head the cells below it" {
  setup = exploring(members([("S!C10", "n/a"), ("S!C32", "=SUM(C2:C31)")]))
  expect setup.selection("2") == "S!C10 typed text in C2:C31 Cost n/a"
  expect setup.shown("gC32\r").contains("S!C32 1 formula Cost\n")
  screen = setup.shown("/cost\r")
  expect screen.contains(`2 blocks under "cost"`)
  expect screen.contains("S!C2:C31 29 Cost") and screen.contains("S!C32 1 Cost")
}

test "the filter finds missing cells by the headings that numbers typed there would have" {
  (lives, years) = each((9, 7), (1, 9), (9, 1))
  (is_down, is_across) = each((true, false), (false, true), (true, true))
  typed = projection(
    "S",
    lives,
    years,
    (life, year) => (not is_down or life is 3 | 4) and (not is_across or year is 3 | 4),
  )

  // The numbers on the last line keep each row and column in use.
  in_use = "BCDEFGHIJ".char_list().map(column => "S!{column}20\t1\n").join("")
    + List.filled_by(9, at => "S!Z{at + 2}\t1\n").join("")
  (pasted, deleted) = (model_of(typed + in_use), model_of(typed.replace("\t77", "\t") + in_use))
  for heading in ["life2", "life4", "year2", "year4"] {
    counts = [pasted, deleted].map(model => {
      var state = App(model)
      state.open(model, :breaks)
      state.set_filter(model, Filter { heading })
      state.rows.size
    })

    expect counts[1] == min(counts[0], 1)
  }
}
