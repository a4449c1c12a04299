// Knits a pattern in one size, from the cast-on to the last row, handing each row the stitches that
// the one before it left.
import ./instructions { Count }
import ./plan { Planned }
import ./sides { goes_on_as_below, sides_of }
import ./stitches { Side }
import ./working { Worked, loops_made, loops_made_by, loops_used, loops_used_by, speak_of_markers }

// A row that can't be worked passes its stitches and markers on as they are, and is always a fault.
pub type Outcome = worked(Worked) | unreadable | too_long

// `turn` is the row's place among the rows of all sizes, by which the sizes are lined up. `markers`
// has the loops before each marker that the row begins with, as a front row would meet them.
pub data Knitted {
  turn: Size,
  planned: Planned,
  side: Side,
  before: Count,
  markers: List<Int>,
  outcome: Outcome,
}

pub fn Knitted.after(self) -> Count {
  if @outcome is :worked(worked) { worked.after } else { @before }
}

pub fn Knitted.markers_after(self) -> List<Int> {
  claim if @outcome is :worked(worked) { result.size == worked.markers_left().size }

  :worked(worked) = @outcome else return @markers
  turned_to(@side, worked.markers_left().map(marker => marker.place), worked.after)
}

// Markers among `count` loops, as a back row meets them if they're given as a front row does, or
// the other way round.
fn turned_to(side: Side, places: [Int], count: Int) -> List<Int> {
  claim result.size == places.size
  claim every i, place in result {
    if side == :front { place == places[i] } else { place + places[places.size - 1 - i] == count }
  }

  if side == :front { places } else { places.reversed().map(place => count - place) }
}

// The stitches between the markers that the row leaves, as a front row would meet them.
pub fn Knitted.sections(self) -> List<Int> {
  edges: List<Int> = [0] + @markers_after() + [Int(@after())]
  List.filled_by(edges.size - 1, i => edges[i + 1] - edges[i])
}

pub fn Knitted.fits(self) -> Bool { @outcome is :worked(worked) and worked.fits() }

pub type Knitting { pub readonly cast_on: Count, pub readonly rows: List<Knitted> }
  claim every i, row in @rows {
    row.before == if i == 0 { @cast_on } else { @rows[i - 1].after() }
  }
  claim every row in @rows {
    if row.outcome is :worked(worked) { worked.before == row.before }
  }
  // Each row meets the markers that the one before it left, from the other end if it's a back row.
  claim every i, row in @rows {
    row.markers == if i == 0 { [] } else { @rows[i - 1].markers_after() }
  }
  claim every row in @rows {
    if row.outcome is :worked(worked) { worked.met == turned_to(row.side, row.markers, row.before) }
  }
  // A round is always worked from the front, and flat knitting is turned after every row.
  claim every row in @rows {
    if row.planned.is_round { row.side == :front }
  }
  claim every i in 1..@rows.size {
    @rows[i].planned.is_round or @rows[i - 1].planned.is_round or @rows[i].side != @rows[i - 1].side
  }
  // A set-up row that names no side never puts the flat row after it on the wrong one.
  claim if waits_for_a_side(@rows) { @rows[1].planned.stated_side == @rows[1].side }
  // Otherwise, flat knitting begins on the side that the text names. If it names none, that's the
  // front for the first row, and the back after a round.
  claim if @rows is [first, ..] and not first.planned.is_round and not waits_for_a_side(@rows) {
    first.side == (first.planned.stated_side else :front)
  }
  claim every i in 1..@rows.size {
    if @rows[i - 1].planned.is_round and not @rows[i].planned.is_round {
      @rows[i].side == (@rows[i].planned.stated_side else :back)
    }
  }

// The first row is a flat set-up row that names no side, and the flat row after it names one.
spec fn waits_for_a_side(rows: [Knitted]) -> Bool {
  rows is [first, second, ..]
    and first.planned is Planned { number: 0, is_round: false, stated_side: none, .. }
    and second.planned is Planned { is_round: false, stated_side: some(_), .. }
}

spec fn is_as_written(row: Knitted, size: Size) -> Bool {
  match (row.planned.row, row.outcome) {
    (some(written), :worked(worked)) =>
      speak_of_markers(written.parts) or working.is_working_of(worked, written.parts, size)
    (some(written), :too_long) =>
      speak_of_markers(written.parts) or working.is_too_long(written.parts, size, row.before)
    (none, :unreadable) => true
    else => false
  }
}

// It has each of the size's rows, in order, and each is worked with that size's numbers.
pub spec fn Knitting.is_of(self, plan: [Planned], size: Size) -> Bool {
  @rows.map(row => row.planned) == plan.filter(planned => planned.is_in(size))
    and every row in @rows { is_as_written(row, size) }
}

pub fn knit(plan: [Planned], cast_on: Count, size: Size) -> Knitting {
  claim result.cast_on == cast_on and result.is_of(plan, size)
  claim every row in result.rows {
    row == knit_row(row.turn, row.planned, size, row.side, row.before, row.markers)
  }

  sides = sides_of(plan.filter(planned => planned.is_in(size)))
  var rows = List<Knitted>()
  for turn, planned in plan {
    invariant rows.map(row => row.planned) == plan[..turn].filter(other => other.is_in(size))
    invariant every i, row in rows { row.side == sides[i] }

    if not planned.is_in(size) { continue }
    before = if rows.last() is some(previous) { previous.after() } else { cast_on }
    side = sides[rows.size]
    markers = if rows.last() is some(previous) { previous.markers_after() } else { [] }
    rows.push(knit_row(turn, planned, size, side, before, markers))
  }

  Knitting { cast_on, rows }
}

pub fn knit_row(
  turn: Size,
  planned: Planned,
  size: Size,
  side: Side,
  before: Count,
  markers: [Int],
) -> Knitted {
  outcome = outcome_of(planned, size, before, turned_to(side, markers, before))
  Knitted { turn, planned, side, before, markers, outcome }
}

fn outcome_of(planned: Planned, size: Size, before: Count, met: [Int]) -> Outcome {
  row = planned.row else return :unreadable
  :worked(working.work(row.parts, size, before, met: met, is_round: planned.is_round)) catch _ {
    :too_long
  }
}

// After a round, only a line that says "row" or "WS" has the knitter turn the work.
pub proof fn only_a_label_turns_a_round(
  knitting: Knitting,
  plan: [Planned],
  is_joined: Bool,
  size: Size,
  i: Size,
) {
  require knitting.is_of(plan, size)
    and goes_on_as_below(plan.filter(planned => planned.is_in(size)), is_joined)
  require 0 < i < knitting.rows.size
  claim if knitting.rows[i - 1].planned.is_round
      and knitting.rows[i].planned.kind is not :row | :flat_by_side {
    knitting.rows[i].side == knitting.rows[i - 1].side
  }
}

// If every row fits, a knitter who follows the stitches one by one never has any left on the
// needle, and never reaches for one that isn't there.
pub proof fn no_stitch_is_dropped_or_missing(knitting: Knitting, i: Size) {
  require knitting.rows.all(row => row.fits()) and i < knitting.rows.size
  claim knitting.rows[i].outcome is :worked(worked)
    and if i == 0 {
      loops_used(worked.stitches()) == knitting.cast_on
    } else {
      knitting.rows[i - 1].outcome is :worked(below)
        and loops_used(worked.stitches()) == loops_made(below.stitches())
    }
}

// In a row that fits, each marker that was on the needle is met once, between two stitches. The
// count on each side of it changes only by the loops that are used and made on that side.
pub proof fn a_marker_keeps_its_place(worked: Worked, was_at: Int) {
  require worked.fits() and worked.met.has(was_at)

  spec stitches = working.written_out(worked.stretches)
  claim any marker in worked.markers { marker.was_at == was_at }
  claim every marker in worked.markers {
    if marker.was_at == was_at {
      (near, far) = (stitches[..marker.index], stitches[marker.index..])
      was_at == loops_used_by(near)
        and marker.place == loops_made_by(near)
        and worked.before - was_at == loops_used_by(far)
        and worked.after - marker.place == loops_made_by(far)
    }
  }
}

// If every row fits, none leaves more than 200 markers. The number is README.md's.
pub proof fn markers_stay_within_the_limit(knitting: Knitting, i: Size) {
  require knitting.rows.all(row => row.fits()) and i < knitting.rows.size
  claim knitting.rows[i].markers_after().size <= 200

  if i > 0 { markers_stay_within_the_limit(knitting, i - 1) }
}
