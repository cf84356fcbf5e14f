import ./address { Position }
import ./drawn { Spot }
import ./workbook

fn place_of(spot: Spot) -> Place {
  Place { sheet: spot.sheet, position: Position { row: spot.row, column: spot.column } }
}

// Lists the cells of some small regions, in reading order.
fn places_in(regions: [Region]) -> List<Place> {
  var places = List<Place>()
  for Region { sheet, rows, columns } in regions {
    for row in rows.first..=rows.last {
      for column in columns.first..=columns.last {
        places.push(place_of(Spot { sheet, row, column }))
      }
    }
  }

  places.sorted()
}

test "what a drawn cell reads, and each of its dependents, is shown once and nothing else is" (
  seed: u64,
) {
  drawing = drawn.workbook(seed)
  found = Model(workbook.parse(drawing.export_text))
  spots = drawn.all_spots()
  var readers = Map<Spot, List<Place>>()
  for cell in drawing.cells {
    read = drawing.read_by(cell, spots)
    for spot in read { readers.get_or_insert(spot, []).push(place_of(cell.spot)) }
    shown = found.precedents(place_of(cell.spot))
    expect spots.filter(spot => shown.any(cells => cells.has(place_of(spot)))) == read
  }

  for spot in spots {
    shown = found.dependents(place_of(spot))
    expect places_in(shown) == (readers.get(spot) else [])
    for cells in shown {
      expect places_in([cells])
        .all(place => found.block_at(place) == found.block_at(cells.corner()))
    }
  }
}
