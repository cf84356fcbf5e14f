// The workbook that many tests start from, and the helpers that they share.
import ./address { Place, Position }
import ./fingerprint
import ./marks { Change, Journal, Mark, Verdict }
import ./model { Model }
import ./region { Region }
import ./report
import ./review { Review }
import ./rows { Listing, Row }
import ./workbook { Workbook }

// Salaries in A2:A31, with a pension and a cost beside each. Each change gives an address or a
// name, and what it has instead.
pub fn members(changes: [(Text, Text)] = []) -> Text {
  var lines = Map<Text, Text>()
  for (cell, heading) in [("S!A1", "Salary"), ("S!B1", "Pension"), ("S!C1", "Cost")] {
    lines[cell] = heading
  }

  for row in 2..=31 {
    lines["S!A{row}"] = "{row}000"
    lines["S!B{row}"] = "=A{row}/60"
    lines["S!C{row}"] = "=B{row}*2"
  }

  for (label, contents) in changes { lines[label] = contents }
  lines.map((label, contents) => "{label}\t{contents}\n").join("")
}

// Returns changes that fill part of a column of S. Each # in `contents` is the row's number.
pub fn filled(column: Char, first: Int, last: Int, contents: Str) -> List<(Text, Text)> {
  List.filled_by(
    last - first + 1,
    at => ("S!{column}{first + at}", contents.replace("#", "{first + at}")),
  )
}

// One block of copies from B2, under Year1, Year2 and so on, and beside Life1, Life2 and so on.
pub fn projection(sheet: Str, lives: Int, years: Int, is_typed: fn(Int, Int) -> Bool) -> Text {
  var text = ""
  for life in 1..=lives { text.add("{sheet}!A{life + 1}\tLife{life}\n") }
  for year in 1..=years {
    (column, before) = (address.column_name(year + 1), address.column_name(year))
    text.add("{sheet}!{column}1\tYear{year}\n")
    for life in 1..=lives {
      contents = if is_typed(life, year) { "77" } else { "={before}{life + 1}*2" }
      text.add("{sheet}!{column}{life + 1}\t{contents}\n")
    }
  }

  text
}

pub fn with_total(source: Str) -> Text {
  members() + "Pay\t=S!$A$2:$A$31\nCosts\t=S!$C$2:$C$31\nShort\t=S!$C$2:$C$30\nS!E1\t{source}\n"
}

// Five copies down a column, with `usual` in their quoted text, except that the third has `odd`.
pub fn spaced(usual: Str, odd: Str) -> Text {
  List
    .filled_by(5, at => {
      space = if at == 2 { odd } else { usual }
      "S!A{at + 1}\t=B{at + 1}&\"{space.replace("\n", "\n\t")}1\""
    })
    .join("\n")
}

pub fn model_of(export_text: Str) -> Model {
  Model(workbook.parse(export_text) catch _ { panic("a sample is a valid export") })
}

pub fn place_text(book: Workbook, place: Place) -> Text {
  "{book.sheets[place.sheet]}!{place.position.text()}"
}

// Lists the cells of some small regions, in reading order.
pub fn places_in(regions: [Region]) -> List<Place> {
  var places = List<Place>()
  for Region { sheet, rows, columns } in regions {
    for row in rows.first..=rows.last {
      for column in columns.first..=columns.last {
        places.push(Place { sheet, position: Position { row, column } })
      }
    }
  }

  places.sorted()
}

// Returns the first row of a page that has this address.
pub fn row_at(model: Model, listing: Listing, address: Str) -> Row {
  rows.all(model, listing).first_where(row => row.summary(model).address == address)
    else panic("there's no row at {address}")
}

pub fn mark_of(model: Model, listing: Listing, address: Str, verdict: Verdict, note: Str) -> Mark {
  row = row_at(model, listing, address)
  Mark { seen: fingerprint.of(model, row), summary: row.summary(model), verdict, note }
}

pub fn report_of(export_text: Str, made: [Mark] = []) -> Text {
  model = model_of(export_text)
  report.text(model, Review(model, made))
}

// Writes a report from lines that have " | " for each tab. A blank note has no space before it.
pub fn tabbed(lines: [Text]) -> Text {
  lines.map(line => line.replace(" | ", "\t").replace(" |", "\t") + "\n").join("")
}

pub data FakeJournal { changes: List<Change> = [], is_full: Bool = false }

pub FakeJournal is Journal {
  fn add(edit self, change: Change) -> Journal.add {
    if @is_full { return :failed("the disk is full") }
    @changes.push(change)
    :saved
  }
}
