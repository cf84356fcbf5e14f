// Finds the cells that break a pattern, by looking along each column and each row.
import ./address { Line, Place }
import ./missing { MissingRun, MissingRuns }
import ./pattern { Kind }
import ./region
import ./strips { Direction, Run, Strip, Track }
import ./workbook { Workbook }

// Copies have to outnumber the cells that break their pattern by more than this many to one.
const majority = 2

// Whether the copies go on past the break, or end at it.
pub type Setting = inside | edge

// Why one cell is taken for a break. `host` is one of the copies whose pattern it breaks, and
// `copies` is how many speak for that pattern.
pub data Blame { host: Size, setting: Setting, copies: Int }

// A cell may break one pattern down its column and another along its row. The stronger case wins.
fn Blame.strength(self) -> (Bool, Int) { (@setting is :inside, @copies) }

fn Blame.beats(self, other: Blame?) -> Bool {
  earlier = other else return true
  @strength() > earlier.strength()
}

pub data Survey {
  // An entry for each of the workbook's cells.
  blames: List<Blame?>,
  missing: List<MissingRun> = [],
  // What a typed number would be, in an empty cell at a run's edge or between just two copies.
  supposed: Map<Place, Blame> = Map(),
  // Pairs of copies that have only breaks between them.
  bridges: List<(Size, Size)> = [],
}

// Why the cells between two runs of one pattern are taken for breaks.
type Grounds = outnumbered | pasted_over | sandwiched

// Two runs of one pattern, by their indexes, and how many copies speak for it.
data Flanks { before: Size, after: Size, copies: Int, grounds: Grounds }

// One cell between just two copies, which are given by their indexes.
data Sandwich { track: Track, before: Size, middle: Run, after: Size }

pub fn survey(book: Workbook, kinds: [Kind]) -> Survey {
  var found = Survey { blames: List.filled(kinds.size, none) }, sandwiches = List<Sandwich>()
  for direction in Direction.all {
    for strip in strips.of(book, kinds, direction) {
      found.add_strip(book, kinds, strip, edit sandwiches)
    }
  }

  found.add_sandwiches(kinds, sandwiches)
  found
}

// Returns the kinds of the two cells beside this one, in the lines on either side.
fn beside(book: Workbook, kinds: [Kind], track: Track, along: Line) -> List<Kind?> {
  [-1, 1].map(side => {
    next = Track { ..track, line: try Line.of(track.line + side) }
    kinds[try book.find_cell(next.place(along))]
  })
}

// Returns the copies that speak for each run: its own, and any that earlier runs of its pattern
// have to spare after outnumbering the cells in between.
fn backing(runs: [Run]) -> List<Int> {
  var latest = Map<Kind?, (Int, Int)>(), passed = 0, copies = List<Int>()
  for run in runs {
    (earlier, end) = latest.get(run.kind) else (0, passed)
    total = run.size() + max(earlier - majority * (passed - end), 0)
    passed += run.size()
    latest[run.kind] = (total, passed)
    copies.push(total)
  }

  copies
}

// Returns each pair of runs of one pattern that has only breaks between them.
fn interruptions(book: Workbook, kinds: [Kind], strip: Strip) -> List<Flanks> {
  (from_start, from_end) = (backing(strip.runs), backing(strip.runs.reversed()).reversed())
  var latest = Map<Kind?, Size>(), found = List<Flanks>()
  for after, run in strip.runs {
    if not run.has_formulas() { continue }
    if latest.get(run.kind) is some(before) {
      copies = from_start[before] + from_end[after]
      if grounds_for(book, kinds, strip.track, strip.runs[before..after + 1], copies)
          is some(grounds) {
        found.push(Flanks { before, after, copies, grounds })
      }
    }

    latest[run.kind] = after
  }

  found
}

// `runs` goes from one run of a pattern to the next.
fn grounds_for(book: Workbook, kinds: [Kind], track: Track, runs: [Run], copies: Int) -> Grounds? {
  (before, between, after) = (runs[0], runs[1..runs.size - 1], runs[runs.size - 1])
  others = after.along.first - before.along.last - 1
  if copies > majority * others { return :outnumbered }

  // With two copies on each side, typed or missing cells are breaks however many they are.
  if min(before.size(), after.size()) >= 2 and between.all(run => not run.has_formulas()) {
    return :pasted_over
  }

  // One cell between two is a break too, unless it's part of a line of its own. A missing one is
  // judged as a typed number would be.
  kind: Kind = between[0].kind else :number
  if others == 1 and not beside(book, kinds, track, between[0].along.first).has(kind) {
    return :sandwiched
  }

  none
}

fn Survey.add_strip(
  edit self,
  book: Workbook,
  kinds: [Kind],
  strip: Strip,
  edit sandwiches: List<Sandwich>,
) {
  var is_intruder = List.filled(strip.runs.size, false)

  // How many copies each run has, along with those that it's bridged to.
  var sizes = strip.runs.map(run => run.size())

  // The larger pattern goes first, so that a good cell between two odd ones isn't blamed.
  for Flanks { before, after, copies, grounds } in interruptions(book, kinds, strip)
      .sorted_by(each => -each.copies) {
    if is_intruder[before] or is_intruder[after] { continue }

    // Copies on the far side of a long paste don't help to outnumber what's at a run's end.
    if grounds is not :pasted_over {
      for flank in [before, after] { sizes[flank] = max(sizes[flank], copies) }
    }

    for between in before + 1..after { is_intruder[between] = true }
    (earlier, runs) = (strip.runs[before].cells, strip.runs[before + 1..after])
    (host, next) = (earlier[earlier.size - 1], strip.runs[after].cells[0])
    if grounds is :sandwiched {
      sandwiches.push(Sandwich { track: strip.track, before: host, middle: runs[0], after: next })
    } else {
      @bridges.push((host, next))
      for run in runs {
        @blame(strip.track, run, Blame { host, setting: :inside, copies })
      }
    }
  }

  for own, run in strip.runs {
    if run.has_formulas() and not is_intruder[own] {
      for step in [-1, 1] { @add_edge(book, kinds, strip, sizes, own, step) }
    }
  }
}

// Goes outward from one end of the run `own`, for as long as its copies outnumber what's there.
fn Survey.add_edge(
  edit self,
  book: Workbook,
  kinds: [Kind],
  strip: Strip,
  sizes: [Int],
  own: Size,
  step: Int,
) {
  run = strip.runs[own]
  found = Blame { host: run.cells[0], setting: :edge, copies: sizes[own] }
  var at = own + step, passed = 0
  while strip.runs.get(at) is some(odd) and odd.kind is not none {
    passed += odd.size()
    is_outnumbered = found.copies > majority * max(passed, sizes[at])
    if not is_outnumbered or not frays(book, kinds, strip.track, run, odd) { return }
    @blame(strip.track, odd, found)
    at += step
  }

  // The next cell is empty, so it isn't listed here. But if a number would be, two copies across it
  // have to leave it alone.
  end = if step > 0 { run.along.last } else { run.along.first }
  next = Line.of(end + step * (passed + 1)) else return
  number = Run { kind: some(:number), along: region.between(next, next), cells: [] }
  if found.copies > majority * (passed + 1) and frays(book, kinds, strip.track, run, number) {
    @suppose(strip.track.place(next), found)
  }
}

// Two copies are the weakest case, so they leave alone a cell that the line across them accounts
// for, as one of its copies or as a break in another pattern.
fn Survey.add_sandwiches(edit self, kinds: [Kind], sandwiches: [Sandwich]) {
  bridged = Set.of(@bridges.flat_map(((one, other)) => [one, other]))
  missing_runs = MissingRuns(@missing)
  for Sandwich { track, before, middle, after } in sandwiches {
    if middle.cells.any(cell => bridged.has(cell)) { continue }
    place = track.place(middle.along.first)
    rival = match middle.cells.first() {
      some(cell) => @blames[cell]
      none => missing_runs.across(track, middle.along.first) else @supposed.get(place)
    }

    if rival is some(other) and kinds[other.host] != kinds[before] { continue }
    found = Blame { host: before, setting: :inside, copies: 2 }
    @bridges.push((before, after))
    @blame(track, middle, found)
    if middle.kind is none { @suppose(place, found) }
  }
}

// Whether `odd`, which is beyond `run`, looks like the end of that run gone wrong. It may rightly
// differ, as an opening balance or a total does, so this goes by the lines on either side.
fn frays(book: Workbook, kinds: [Kind], track: Track, run: Run, odd: Run) -> Bool {
  if odd.kind is some(:text) or odd.kind == run.kind { return false }

  is_after = odd.along.first > run.along.last
  if is_after and odd.kind is some(:number) { return true }

  (last_copy, first_odd) = if is_after {
    (run.along.last, odd.along.first)
  } else {
    (run.along.first, odd.along.last)
  }

  by_copy = beside(book, kinds, track, last_copy)
  by_odd = beside(book, kinds, track, first_odd)
  carries_on = [0, 1].any(
    side => by_copy[side] == by_odd[side] and by_odd[side] is some(:formula(_) | :number)
  )
  changes_alike = [0, 1].any(side => by_copy[side] == run.kind and by_odd[side] == odd.kind)
  carries_on and not changes_alike
}

fn Survey.blame(edit self, track: Track, run: Run, found: Blame) {
  if run.kind is none {
    @missing.push(MissingRun { track, along: run.along, blame: found })
  }

  for cell in run.cells {
    if found.beats(@blames[cell]) { @blames[cell] = found }
  }
}

fn Survey.suppose(edit self, place: Place, found: Blame) {
  if found.beats(@supposed.get(place)) { @supposed[place] = found }
}
