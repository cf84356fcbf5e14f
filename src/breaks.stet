// Finds the cells that break a pattern, by looking along each column and each row. A word such as
// "Rivals:" at the start of a comment names the rule in NOTES.md that the function carries out.
// Which empty cells are missing is settled beforehand, in strips.stet.
import ./address { Line, Place }
import ./missing { MissingRun, MissingRuns }
import ./pattern { Kind }
import ./region
import ./strips { Direction, Run, Strip, Track }
import ./workbook { Workbook }

// Whether the copies go on past the break, or end at it.
pub type Setting = inside | edge

// Why one cell is taken for a break. `host` is one of the copies whose pattern it breaks, and
// `copies` is how many speak for that pattern.
pub data Blame { host: Size, setting: Setting, copies: Int }

pub data Survey {
  // An entry for each of the workbook's cells.
  blames: List<Blame?>,
  missing: List<MissingRun> = [],
  // Pairs of copies that have only breaks between them.
  bridges: List<(Size, Size)> = [],
}

// A survey that's under way.
type Surveyor {
  book: read Workbook,
  kinds: [Kind],
  found: Survey,
  // These wait until every line has been looked along, since the line across may account for them.
  sandwiches: List<Sandwich> = [],
  // How a number would be blamed, in an empty cell that's at a run's end or sandwiched.
  supposed: Map<Place, Blame> = Map(),
}

pub fn survey(book: Workbook, kinds: [Kind]) -> Survey {
  var surveyor = Surveyor { book, kinds, found: Survey { blames: List.filled(kinds.size, none) } }
  for direction in Direction.all {
    for strip in strips.of(book, kinds, direction) { surveyor.look_along(strip) }
  }

  surveyor.add_sandwiches()
  take surveyor.found
}

fn Surveyor.look_along(edit self, strip: Strip) {
  settled = settle_rivals(strip, @interruptions(strip))
  for each in settled.standing {
    if each.grounds is :sandwiched {
      @sandwiches.push(each.sandwich(strip))
    } else {
      @add_interruption(strip, each)
    }
  }

  copies = copies_at_ends(strip, settled.standing)
  for at, run in strip.runs {
    if not run.has_formulas() or settled.is_intruder[at] { continue }
    blame = Blame { host: run.cells[0], setting: :edge, copies: copies[at] }
    for step in [-1, 1] {
      end = End { run: at, step }
      frayed = @frayed_end(strip, copies, end)
      for odd in frayed { @blame(strip.track, odd, blame) }
      if @number_would_fray(strip, copies, end, frayed) is some(place) { @suppose(place, blame) }
    }
  }
}

// Between two runs of copies

// Why the cells between two runs of one pattern are taken for breaks.
type Grounds = outnumbered | pasted_over | sandwiched

// The cells between two runs of one pattern, which are given by their indexes in a strip. `copies`
// is how many speak for that pattern.
data Interruption { before: Size, after: Size, copies: Int, grounds: Grounds }

// Returns the last copy before the interruption, and the first after it.
fn Interruption.bridge(self, strip: Strip) -> (Size, Size) {
  earlier = strip.runs[@before].cells
  (earlier[earlier.size - 1], strip.runs[@after].cells[0])
}

fn Surveyor.interruptions(self, strip: Strip) -> List<Interruption> {
  (from_start, from_end) = (backing(strip.runs), backing(strip.runs.reversed()).reversed())
  var latest = Map<Kind?, Size>(), found = List<Interruption>()
  for after, run in strip.runs {
    if not run.has_formulas() { continue }
    if latest.get(run.kind) is some(before) {
      copies = from_start[before] + from_end[after]
      if @grounds_for(strip.track, strip.runs[before..after + 1], copies) is some(grounds) {
        found.push(Interruption { before, after, copies, grounds })
      }
    }

    latest[run.kind] = after
  }

  found
}

// `runs` goes from one run of a pattern to the next.
fn Surveyor.grounds_for(self, track: Track, runs: [Run], copies: Int) -> Grounds? {
  (before, between, after) = (runs[0], runs[1..runs.size - 1], runs[runs.size - 1])
  if is_outnumbered(after.along.first - before.along.last - 1, copies) { return :outnumbered }
  if is_pasted_over(before, between, after) { return :pasted_over }
  if @is_sandwiched(track, between) { :sandwiched } else { none }
}

const majority = 2

// Outnumbered: the copies have to be more than `majority` to one.
fn is_outnumbered(others: Int, copies: Int) -> Bool { copies > majority * others }

// Returns the copies that speak for each run: its own, and any that earlier runs of its pattern
// have to spare after outnumbering the cells in between.
fn backing(runs: [Run]) -> List<Int> {
  var latest = Map<Kind?, (Int, Int)>(), passed = 0, copies = List<Int>()
  for run in runs {
    (earlier, end) = latest.get(run.kind) else (0, passed)
    total = run.size() + max(earlier - majority * (passed - end), 0)
    passed += run.size()
    latest[run.kind] = (total, passed)
    copies.push(total)
  }

  copies
}

// Pasted over: with two copies on each side, typed or missing cells are breaks however many they
// are.
fn is_pasted_over(before: Run, between: [Run], after: Run) -> Bool {
  min(before.size(), after.size()) >= 2 and between.all(run => not run.has_formulas())
}

// Sandwiched: one cell between two copies is a break, unless it's part of a line of its own.
fn Surveyor.is_sandwiched(self, track: Track, between: [Run]) -> Bool {
  [middle] = between else return false
  middle.size() == 1 and not @beside(track, middle.along.first).has(supposed_kind(middle))
}

// The interruptions that stand, and for each of the strip's runs, whether it's inside one.
data Settled { standing: List<Interruption>, is_intruder: List<Bool> }

// Rivals: the pattern with more copies goes first, and a run that breaks it has no say of its own.
// So a good cell between two odd ones isn't blamed.
fn settle_rivals(strip: Strip, take rivals: List<Interruption>) -> Settled {
  var settled = Settled { standing: [], is_intruder: List.filled(strip.runs.size, false) }
  rivals.sort_by(each => -each.copies)
  for each in rivals {
    if settled.is_intruder[each.before] or settled.is_intruder[each.after] { continue }
    for between in each.before + 1..each.after { settled.is_intruder[between] = true }
    settled.standing.push(each)
  }

  settled
}

fn Surveyor.add_interruption(edit self, strip: Strip, interruption: Interruption) {
  (host, next) = interruption.bridge(strip)
  @found.bridges.push((host, next))
  blame = Blame { host, setting: :inside, copies: interruption.copies }
  for run in strip.runs[interruption.before + 1..interruption.after] {
    @blame(strip.track, run, blame)
  }
}

// At the ends of a run

// One end of the run with this index in a strip. `step` leads outward, and is -1 or 1.
data End { run: Size, step: Int }

// Copies at the ends: each run counts its own, and those that it's bridged to, except across a
// paste that they don't outnumber.
fn copies_at_ends(strip: Strip, standing: [Interruption]) -> List<Int> {
  var copies = strip.runs.map(run => run.size())
  for each in standing {
    if each.grounds is :pasted_over { continue }
    for flank in [each.before, each.after] { copies[flank] = max(copies[flank], each.copies) }
  }

  copies
}

// Frayed ends: returns the runs beyond this end, for as long as they're outnumbered and look like
// that end gone wrong. `copies` comes from `copies_at_ends`.
fn Surveyor.frayed_end(self, strip: Strip, copies: [Int], end: End) -> [Run] {
  from strip

  var at = end.run + end.step, passed = 0
  while strip.runs.get(at) is some(odd) and odd.kind is not none {
    passed += odd.size()
    if not is_outnumbered(max(passed, copies[at]), copies[end.run]) { break }
    if not @frays(strip.track, strip.runs[end.run], odd) { break }
    at += end.step
  }

  if end.step > 0 { strip.runs[end.run + 1..at] } else { strip.runs[at + 1..end.run] }
}

// Whether `odd`, which is beyond `run`, looks like the end of that run gone wrong. It may rightly
// differ, as an opening balance or a total does, so this goes by the lines on either side.
fn Surveyor.frays(self, track: Track, run: Run, odd: Run) -> Bool {
  if odd.kind is some(:text) or odd.kind == run.kind { return false }

  is_after = odd.along.first > run.along.last
  if is_after and odd.kind is some(:number) { return true }

  (last_copy, first_odd) = if is_after {
    (run.along.last, odd.along.first)
  } else {
    (run.along.first, odd.along.last)
  }

  (by_copy, by_odd) = (@beside(track, last_copy), @beside(track, first_odd))
  carries_on = [0, 1].any(
    side => by_copy[side] == by_odd[side] and by_odd[side] is some(:formula(_) | :number)
  )
  changes_alike = [0, 1].any(side => by_copy[side] == run.kind and by_odd[side] == odd.kind)
  carries_on and not changes_alike
}

// Returns the kinds of the two cells beside this one, in the lines on either side.
fn Surveyor.beside(self, track: Track, along: Line) -> List<Kind?> {
  [-1, 1].map(side => {
    next = Track { ..track, line: try Line.of(track.line + side) }
    @kinds[try @book.find_cell(next.place(along))]
  })
}

// In empty cells

// Supposed numbers: a missing cell is judged as a typed number would be.
fn supposed_kind(run: Run) -> Kind { run.kind else :number }

// Returns the place just past a frayed end, if it's empty and a number typed there would be a
// break. It isn't listed, but two copies across it have to leave it alone, as they would that
// number.
fn Surveyor.number_would_fray(
  self,
  strip: Strip,
  copies: [Int],
  end: End,
  frayed: [Run],
) -> Place? {
  (run, distance) = (strip.runs[end.run], frayed.sum(odd => odd.size()) + 1)
  if not is_outnumbered(distance, copies[end.run]) { return none }
  next =
    try Line.of(if end.step > 0 { run.along.last + distance } else { run.along.first - distance })
  place = strip.track.place(next)
  number = Run { kind: some(:number), along: region.between(next, next), cells: [] }
  if @book.find_cell(place) is none and @frays(strip.track, run, number) { place } else { none }
}

fn Surveyor.suppose(edit self, place: Place, blame: Blame) {
  if blame.beats(@supposed.get(place)) { @supposed[place] = blame }
}

// Once every line has been looked along

// One cell between just two copies, which are given by their indexes.
data Sandwich { track: Track, before: Size, middle: Run, after: Size }

fn Interruption.sandwich(self, strip: Strip) -> Sandwich {
  (before, after) = @bridge(strip)
  Sandwich { track: strip.track, before, middle: strip.runs[@before + 1], after }
}

fn Surveyor.add_sandwiches(edit self) {
  bridged = Set.of(@found.bridges.flat_map(((one, other)) => [one, other]))
  missing_runs = MissingRuns(@found.missing)
  for sandwich in replace(edit @sandwiches, []) {
    if @is_accounted_for(sandwich, bridged, missing_runs) { continue }
    Sandwich { track, before, middle, after } = sandwich
    blame = Blame { host: before, setting: :inside, copies: 2 }
    @found.bridges.push((before, after))
    @blame(track, middle, blame)
    if middle.kind is none { @suppose(track.place(middle.along.first), blame) }
  }
}

// Accounted for: two copies are the weakest case, so they leave alone a cell that the line across
// has as one of its copies, or as a break in another pattern.
fn Surveyor.is_accounted_for(
  self,
  sandwich: Sandwich,
  bridged: Set<Size>,
  missing_runs: MissingRuns,
) -> Bool {
  Sandwich { track, before, middle, .. } = sandwich
  along = middle.along.first
  rival = match middle.cells.first() {
    some(cell) if bridged.has(cell) => return true
    some(cell) => @found.blames[cell]
    none => missing_runs.across(track, along) else @supposed.get(track.place(along))
  }

  rival is some(other) and @kinds[other.host] != @kinds[before]
}

// In two patterns at once

// Stronger blame: a cell may break one pattern down its column and another along its row. Columns
// are looked along first, so they win a tie. For missing cells, missing.stet decides.
fn Blame.beats(self, other: Blame?) -> Bool {
  earlier = other else return true
  @strength() > earlier.strength()
}

fn Blame.strength(self) -> (Bool, Int) { (@setting is :inside, @copies) }

fn Surveyor.blame(edit self, track: Track, run: Run, blame: Blame) {
  if run.kind is none {
    @found.missing.push(MissingRun { track, along: run.along, blame })
  }

  for cell in run.cells {
    if blame.beats(@found.blames[cell]) { @found.blames[cell] = blame }
  }
}
