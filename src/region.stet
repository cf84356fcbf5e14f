// Rectangles of cells, and lists of them.
import ./address { Line, Place, Position }

// Some rows or some columns, including both ends.
pub data Interval { first: Line, last: Line } where first <= last

pub data Region { sheet: Size, rows: Interval, columns: Interval }

pub fn between(one: Line, other: Line) -> Interval {
  Interval { first: min(one, other), last: max(one, other) }
}

pub fn Interval.has(self, line: Int) -> Bool { @first <= line <= @last }

pub fn Interval.size(self) -> Int { @last - @first + 1 }

pub fn Interval.overlaps(self, other: Interval) -> Bool {
  @first <= other.last and other.first <= @last
}

// Whether the two overlap or are next to each other.
fn Interval.meets(self, other: Interval) -> Bool {
  @first <= other.last + 1 and other.first <= @last + 1
}

fn Interval.including(self, other: Interval) -> Interval {
  Interval { first: min(@first, other.first), last: max(@last, other.last) }
}

pub fn of_cell(place: Place) -> Region {
  Position { row, column } = place.position
  Region { sheet: place.sheet, rows: between(row, row), columns: between(column, column) }
}

pub fn Region.has(self, place: Place) -> Bool {
  place.sheet == @sheet and @rows.has(place.position.row) and @columns.has(place.position.column)
}

pub fn Region.corner(self) -> Place {
  Place { sheet: @sheet, position: Position { row: @rows.first, column: @columns.first } }
}

pub fn Region.cell_count(self) -> Int { @rows.size() * @columns.size() }

pub fn Region.overlaps(self, other: Region) -> Bool {
  @sheet == other.sheet and @rows.overlaps(other.rows) and @columns.overlaps(other.columns)
}

pub proof fn overlapping_is_sharing_a_cell(one: Region, other: Region) {
  claim one.overlaps(other) == any place: Place { one.has(place) and other.has(place) }

  shared = Place {
    sheet: one.sheet,
    position: Position {
      row: max(one.rows.first, other.rows.first),
      column: max(one.columns.first, other.columns.first),
    },
  }

  prove if one.overlaps(other) { one.has(shared) and other.has(shared) }
}

// The smallest region on this one's sheet that has the rows and columns of both.
pub fn Region.including(self, other: Region) -> Region {
  Region {
    sheet: @sheet,
    rows: @rows.including(other.rows),
    columns: @columns.including(other.columns),
  }
}

// Whether the two make up a rectangle, with one below or beside the other.
fn Region.continues(self, other: Region) -> Bool {
  @sheet == other.sheet
    and ((@columns == other.columns and @rows.meets(other.rows))
      or (@rows == other.rows and @columns.meets(other.columns)))
}

pub spec fn covers(regions: [Region], place: Place) -> Bool {
  any each in regions { each.has(place) }
}

pub fn Region.overlaps_any(self, others: [Region]) -> Bool {
  claim result == any place: Place { @has(place) and covers(others, place) }

  prove every other in others {
    @overlaps(other) == any place: Place { @has(place) and other.has(place) }
  } by {
    overlapping_is_sharing_a_cell(self, other)
  }

  others.any(other => @overlaps(other))
}

// Returns the same cells in fewer rectangles, in reading order.
pub fn merge(take regions: List<Region>) -> List<Region> {
  claim every place: Place { covers(result, place) == covers(old regions, place) }

  regions.sort_by(each => (each.sheet, each.columns.first, each.columns.last, each.rows.first))
  var strips = merge_neighbors(regions)
  strips.sort_by(each => (each.sheet, each.rows.first, each.rows.last, each.columns.first))
  var merged = merge_neighbors(strips)
  merged.sort_by(each => each.corner())
  merged
}

// Merges each region with the one before it in the list, wherever that makes a rectangle.
fn merge_neighbors(regions: [Region]) -> List<Region> {
  claim every place: Place { covers(result, place) == covers(regions, place) }

  var merged = List<Region>()
  for next in regions {
    if merged.last() is some(last) and last.continues(next) {
      merged[merged.size - 1] = last.including(next)
    } else {
      merged.push(next)
    }
  }

  merged
}

// The region's address without its sheet, such as B2, B2:C5, B:C or 2:5.
pub fn Region.text(self) -> Text {
  (left, right) = (address.column_name(@columns.first), address.column_name(@columns.last))
  if @rows.size() == address.max_row {
    "{left}:{right}"
  } else if @columns.size() == address.max_column {
    "{@rows.first}:{@rows.last}"
  } else if @cell_count() == 1 {
    "{left}{@rows.first}"
  } else {
    "{left}{@rows.first}:{right}{@rows.last}"
  }
}

// Returns the smallest region that holds all of these, which are on one sheet.
pub fn bounds(regions: [Region]) -> Region {
  require not regions.is_empty()

  var whole = regions[0]
  for each in regions { whole = whole.including(each) }
  whole
}
