// How addresses and sheets' names are fitted to the screen.
import unicode
import extra/term_ui as ui
import extra/tui
import /src/marks { Journal }
import /src/samples { FakeJournal, filled, members, model_of, projection }
import /src/view { Screen }
import ./helpers { down, exploring, render, reviewing }

with Journal = FakeJournal {}

test "a long sheet name doesn't push the address out of a list" {
  setup = exploring(projection("Deferred pensioner cash flows", 9, 7, (_, year) => year == 4))
  expect setup.selection("2").contains("!E2:E10 ")
}

// Excel allows a sheet's name 31 characters.
test "every list shows the whole address at 80 columns, whatever the sheet is called" {
  sheet = each("n", "年").repeat(each(1, 12, 20, 31))
  export_text =
    projection(sheet, 12, 30, (_, year) => year == 28) + "{sheet}!AB100000\t=INDIRECT(AC2:AD13)"
  (keys, cells) = each(
    ("", "B2:AE13"),
    ("2", "AC2:AC13"),
    ("3", "AB100000"),
    ("3r", "B2:AE13"),
    ("3\rr", "AC2:AD13"),
  )
  expect ui.highlighted_text(exploring(export_text, (80, 24)).frame_after(keys))
    .contains("!{cells}")
}

test "the state and the whole address fit, whatever the sheet is called" {
  sheet = each("n", "年").repeat(each(1, 31))
  setup = reviewing(
    members(filled('B', 10, 12, each("7", "")) + [("S!AB100000", "=INDIRECT(1)")])
      .replace("S!", "{sheet}!")
      .replace("Pension", "Deferred pension at normal retirement")
  )
  (keys, cells) = each(("", "B2:B31"), ("2", "B10:B12"), ("3", "AB100000"))
  row = setup.selection(keys)
  expect row.starts_with("open ") and row.contains("!{cells} ")
}

// The lines that are inside a panel or a dialog, which leaves out the details.
fn in_boxes(frame: tui.Frame) -> List<Text> {
  frame.text().lines().filter(line => line.contains("│")).map(line => Text(line))
}

test "two sheets whose names differ only at the end don't look alike" {
  (base, high) = ("Projection of cash flows base", "Projection of cash flows high")
  sheet = members([("S!B10", "7")])
  export_text = sheet.replace("S!", "{base}!")
    + sheet.replace("S!", "{high}!")
    + "T!A1\t='{base}'!B2+'{high}'!B2"
  (keys, cells) = each(("", "B2:B31"), ("2", "B10"), ("gT!A1\r", "B2"))
  wide = reviewing(export_text, size: (120, 24)).frame_after(keys)
  narrow = reviewing(export_text).frame_after(keys)
  for (name, ending) in [(base, "base"), (high, "high")] {
    expect in_boxes(wide).any(row => row.contains("{name}!{cells} "))
    expect in_boxes(narrow).any(row => row.contains("Proj") and row.contains("{ending}!{cells} "))
  }
}

type NameWidth = Int where 2 <= it <= 70
type ScreenWidth = Int where 60 <= it <= 200

// Its characters are all different, so that no part can pass for another.
fn sheet_name(width: Int, is_wide: Bool) -> Text {
  (first, count) = if is_wide { (0x4e00, width / 2) } else { (0x100, width) }
  List.filled_by(count, at => "{Char.of(u32(first + at)) else panic("it's a letter")}").join("")
}

// Whether `shown` is the name, or some of its start and some of its end with a … between them.
fn has_both_ends(shown: Str, name: Str) -> Bool {
  (start, some(end)) = shown.cut_text("…") else return shown == name
  not start.is_empty() and not end.is_empty() and name.starts_with(start) and name.ends_with(end)
}

test "wherever a sheet is listed, its name is whole if it should be, or else has both ends" (
  width: NameWidth,
  is_wide: Bool,
  columns: ScreenWidth,
  is_far: Bool,
  has_review: Bool,
) {
  set_time_limit(120s)
  name = sheet_name(width, is_wide)

  // The other columns are as wide as they get. So is a far address, which on a narrow screen may
  // leave no room for any name.
  (top, column) = if is_far and columns >= 120 { (1_048_000, "XFD") } else { (2, "B") }
  var export_text = "{name}!{column}{top - 1}\tDeferred pension at normal retirement\n"
  for row in top..top + 30 {
    contents = if top + 10 <= row <= top + 11 { "" } else { "={column}{row + 1}+Old!$A$1" }
    export_text.add("{name}!A{row}\t1\n{name}!{column}{row}\t{contents}\n")
  }

  setup = if has_review {
    reviewing(export_text, size: (columns, 24))
  } else {
    exploring(export_text, (columns, 24))
  }

  for keys in ["", "2", "3", "r", "f", "2f", "4r", "s{down}"] {
    row = ui.highlighted_text(setup.frame_after(keys))
    listed =
      row.words().first_where(word => not word.bytes.is_ascii()) else panic("it's not in {row}")
    (shown, _) = listed.cut('!')
    expect (keys, row, has_both_ends(shown, name)) == (keys, row, true)
    if columns >= 120 and unicode.display_width(name) <= 31 {
      expect shown == name and not listed.contains("…")
    }
  }
}

test "a sheet's name that's cut in a title or in the details keeps both ends" {
  name = sheet_name(90, each(false, true))
  keys = each("4", "s{down}\r", "s{down}\r/a long filter\r")
  lines = reviewing("{name}!A1\t=1").frame_after(keys).text().lines().map(line => Text(line))
  shown = lines.flat_map(line => line.words().filter_map(word => {
    if word.starts_with(name.first_bytes(3)) {
      Text(word.cut('!').0.trim_suffix("…"))
    } else {
      none
    }
  }))

  expect not shown.is_empty() and shown.all(each => has_both_ends(each, name))
}

test "sheets' names are cut afresh as the screen is resized" {
  export_text = members().replace("S!", "Projection of cash flows base!")
  model = model_of(export_text)
  var screen = Screen(model), session = ui.Session.new((80, 24))
  for columns in [80, 120, 119, 60, 200, 80] {
    session.resize((columns, 24))
    frame = render(edit session, model, edit screen)
    expect frame.text() == exploring(export_text, (columns, 24)).frame_after("").text()
  }
}
