// Finds the rows that have some of a mark's cells, without going through all of them for each mark.
import ./fingerprint { Area }
import ./model { Model }
import ./region { Region }
import ./region_index { RegionIndex }
import ./rows { Listing, Row }

// The parts of one page's rows on one sheet, and the row that each belongs to.
data Parts { index: RegionIndex, owners: List<Row> }

pub type RowIndex { by_sheet: Map<(Listing, Size), Parts> }

pub fn RowIndex.new(model: Model) -> RowIndex {
  var found = Map<(Listing, Size), (List<Region>, List<Row>)>()
  for listing in Listing.all {
    for row in rows.all(model, listing) {
      for part in row.parts(model) {
        edit group = found.get_or_insert((listing, part.sheet), ([], []))
        group.0.push(part)
        group.1.push(row)
      }
    }
  }

  var by_sheet = Map<(Listing, Size), Parts>()
  for key, (regions, owners) in found {
    by_sheet[key] = Parts { index: region_index.of(regions), owners }
  }

  RowIndex { by_sheet }
}

// Returns each row of a page that shares a cell with one of these areas of a sheet.
pub fn RowIndex.touching(self, listing: Listing, sheet: Size, areas: [Area]) -> List<Row> {
  parts = @by_sheet.get((listing, sheet)) else return []
  var found = Set<Row>()
  for Area { rows, columns } in areas {
    for at in parts.index.find_overlaps(Region { sheet, rows, columns }) {
      found.add(parts.owners[at])
    }
  }

  found.into_list()
}
