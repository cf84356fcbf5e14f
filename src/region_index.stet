// Tests for overlap with a long list of regions, as a block in thousands of pieces has. Neighbors
// in the list are bundled, so that one test can rule out a whole bundle.
import ./address { Place }
import ./region { Region, covers }

// Only the rows and columns of `hull` count, since the regions may be on several sheets.
type Bundle { hull: Region, regions: List<Region> }
  claim every each in @regions {
    @hull.rows.first <= each.rows.first
      and each.rows.last <= @hull.rows.last
      and @hull.columns.first <= each.columns.first
      and each.columns.last <= @hull.columns.last
  }

fn Bundle.add(edit self, next: Region) {
  claim @regions == old @regions + [next]

  @hull = @hull.including(next)
  @regions.push(next)
}

fn Bundle.overlaps(self, other: Region) -> Bool {
  claim result == any each in @regions { each.overlaps(other) }

  @is_near(other) and @regions.any(each => each.overlaps(other))
}

fn Bundle.is_near(self, other: Region) -> Bool {
  @hull.rows.overlaps(other.rows) and @hull.columns.overlaps(other.columns)
}

pub type RegionIndex { bundles: List<Bundle> }

pub spec fn RegionIndex.has(self, place: Place) -> Bool {
  any bundle in @bundles { covers(bundle.regions, place) }
}

// It's quickest if the regions are in reading order.
pub fn of(regions: [Region]) -> RegionIndex {
  claim every place: Place { result.has(place) == covers(regions, place) }

  bundle_size = regions.size.isqrt()
  var bundles = List<Bundle>()
  for next in regions {
    if bundles.last() is some(last) and last.regions.size < bundle_size {
      bundles[bundles.size - 1].add(next)
    } else {
      bundles.push(Bundle { hull: next, regions: [next] })
    }
  }

  RegionIndex { bundles }
}

fn RegionIndex.overlaps(self, other: Region) -> Bool {
  claim result == any place: Place { @has(place) and other.has(place) }

  prove every bundle in @bundles {
    every each in bundle.regions {
      each.overlaps(other) == any place: Place { each.has(place) and other.has(place) }
    }
  } by {
    region.overlapping_is_sharing_a_cell(each, other)
  }

  @bundles.any(bundle => bundle.overlaps(other))
}

pub fn RegionIndex.shares_a_cell(self, others: [Region]) -> Bool {
  claim result == any place: Place { @has(place) and covers(others, place) }

  others.any(other => @overlaps(other))
}

// Returns where the regions that overlap this one were, in the list that the index was made of.
pub fn RegionIndex.find_overlaps(self, other: Region) -> List<Size> {
  var found = List<Size>(), passed: Size = 0
  for bundle in @bundles {
    if bundle.is_near(other) {
      for at, each in bundle.regions {
        if each.overlaps(other) { found.push(passed + at) }
      }
    }

    passed += bundle.regions.size
  }

  found
}
