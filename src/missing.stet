// The missing cells that break a pattern. A few formulas can have millions of them in between, so
// they're never taken one by one.
import ./address { Line }
import ./breaks { Blame }
import ./region { Interval, Region }
import ./strips { Track }

// Missing cells that break a pattern in their track. The tracks across it may claim them too.
pub data MissingRun { track: Track, along: Interval, blame: Blame }

// Missing cells, and the one block that they're listed under.
pub data MissingCells { cells: Region, host: Size }

// There's a list for each track that has any, and all are in order.
pub type MissingRuns { by_track: List<List<MissingRun>> }

// If one track has the same cells breaking two patterns, the one with more copies stands.
pub fn MissingRuns.new(take found: List<MissingRun>) -> MissingRuns {
  found.sort_by(each => (each.track.order(), each.along.first, -each.blame.copies))
  found.dedup_by(each => (each.track, each.along.first))
  MissingRuns { by_track: found.chunks_by(each => each.track).map(chunk => copy chunk) }
}

// Returns the lists of the tracks that cross this part of `track`.
fn MissingRuns.crossing(self, track: Track, along: Interval) -> [List<MissingRun>] {
  (first, last) = (track.crossing(along.first).order(), track.crossing(along.last).order())
  start = @by_track.partition_point(list => list[0].track.order() < first)
  @by_track[start..@by_track.partition_point(list => list[0].track.order() <= last)]
}

fn blame_at(list: [MissingRun], along: Line) -> Blame? {
  next = try list.get(list.partition_point(each => each.along.last < along))
  if next.along.has(along) { next.blame } else { none }
}

// Returns what the track across this one makes of a missing cell.
pub fn MissingRuns.across(self, track: Track, along: Line) -> Blame? {
  blame_at(try @crossing(track, region.between(along, along)).first(), track.line)
}

// Puts each missing cell under just one block. `block_of` has the block of each of the workbook's
// cells.
pub fn MissingRuns.under_blocks(self, block_of: [Size]) -> List<MissingCells> {
  var listed = List<MissingCells>()
  for list in @by_track {
    for MissingRun { track, along, blame } in list {
      host = block_of[blame.host]
      var start: Int = along.first
      for others in @crossing(track, along) {
        rival = blame_at(others, track.line) else continue
        is_kept = if track.direction is :down {
          column_wins(blame, rival, block_of)
        } else {
          not column_wins(rival, blame, block_of)
        }

        if is_kept { continue }
        lost = others[0].track.line
        if start < lost {
          listed.push(MissingCells { cells: track.region(start, lost - 1), host })
        }

        start = lost + 1
      }

      if start <= along.last {
        listed.push(MissingCells { cells: track.region(start, along.last), host })
      }
    }
  }

  listed
}

// Within one block it's always the column, so that a rectangle isn't cut into pieces.
fn column_wins(down: Blame, across: Blame, block_of: [Size]) -> Bool {
  block_of[down.host] == block_of[across.host] or down.copies >= across.copies
}
