// What's wrong with a row in one size, and how to say so.
import ./instructions { Count, Span, max_stitches }
import ./knitting { Knitted }
import ./needles { Snag, max_markers }
import ./plan { Promise }
import ./row_reader { Stated, Tally }
import ./stitches { Side }
import ./working { Misfit, Worked, loops_used, work }

pub type Fault =
  | unreadable
  | too_long
  | repeat(misfit: Misfit, width: Int, span: Span)
  | marker(snag: Snag, span: Span)
  | left_over(Int)
  | lacking(Int)
  | miscounted(tally: Tally, stated: Int, actual: Int, span: Span)
  | never_reached(goal: Int, nearest: Int, span: Span)
  | side_mismatch(stated: Side)
  | empty_needle

pub fn faults_of(row: Knitted, size: Size) -> List<Fault> {
  // No row that doesn't fit goes unreported, and no good row is complained of.
  claim result.is_empty() == (is_right(row, size) and not is_idle(row))

  // An empty needle is reported just when the row has no other fault.
  claim result.has(:empty_needle) == (is_right(row, size) and is_idle(row))
  claim if result.has(:empty_needle) { result.size == 1 }

  // The list of problems leaves this fault to the text's mistakes, so no other row may have it.
  claim result.has(:unreadable) == (row.outcome is :unreadable)

  // Every repeat that doesn't divide is reported, with its own remainder.
  claim if row.outcome is :worked(worked) {
    every stretch in worked.stretches {
      if stretch.misfit is some(misfit) {
        result.has(:repeat(misfit, loops_used(stretch.unit), stretch.span))
      }
    }
  }

  // Trouble at a marker is reported at its own words, and a row never has two such faults.
  claim result.count(fault => fault is :marker(_, _)) <= 1
  claim if row.outcome is :worked(worked) and worked.trouble is some(trouble) {
    result.has(:marker(trouble.snag, trouble.span))
  }

  // Stitches that are left over or lacking are counted exactly.
  claim every fault in result {
    match (fault, row.outcome) {
      (:left_over(count), :worked(worked)) => count > 0 and worked.used + count == worked.before
      (:lacking(count), :worked(worked)) => count > 0 and worked.used - count == worked.before
      else => true
    }
  }

  // And they're always reported as such, unless a marker or a repeat that doesn't fit is the cause.
  claim if row.outcome is :worked(worked)
      and worked.trouble is none
      and worked.stretches.all(stretch => stretch.misfit is none) {
    (worked.used >= worked.before or result.has(:left_over(worked.left_over())))
      and (worked.used <= worked.before or result.has(:lacking(worked.lacking())))
  }

  // A row that has some other fault isn't called too long.
  claim result.has(:too_long) == (row.outcome is :too_long)

  var faults: List<Fault> = match row.outcome {
    :unreadable => [:unreadable]
    :too_long => [:too_long]
    :worked(worked) => faults_of_fit(worked)
  }

  // A count that's stated only means something once the row fits.
  if faults.is_empty() {
    faults = row.planned.promises.filter_map(promise => miscount(row, promise, size))
  }

  if row.planned.stated_side is some(side) and side != row.side {
    faults.push(:side_mismatch(side))
  }

  if faults.is_empty() and row.before == 0 and row.after() == 0 { return [:empty_needle] }
  faults
}

spec fn is_right(row: Knitted, size: Size) -> Bool {
  row.fits() and is_on_stated_side(row) and has_stated_counts(row, size)
}

// The row has no stitches to work, and leaves none.
spec fn is_idle(row: Knitted) -> Bool { row.before == 0 and row.after() == 0 }

spec fn is_on_stated_side(row: Knitted) -> Bool {
  row.planned.stated_side is none or row.planned.stated_side == row.side
}

spec fn has_stated_counts(row: Knitted, size: Size) -> Bool {
  every promise in row.planned.promises {
    if promise.is_for(size) { is_true_of(row, promise.stated, size) }
  }
}

spec fn is_true_of(row: Knitted, stated: Stated, size: Size) -> Bool {
  match stated.tally {
    :in_all => row.after() == stated.count.at(size)
    :increased => row.after() == row.before + stated.count.at(size)
    :decreased => row.after() == row.before - stated.count.at(size)
  }
}

// Trouble at a marker, or a repeat that doesn't fit, explains the row's count. So that isn't
// reported as well.
fn faults_of_fit(worked: Worked) -> List<Fault> {
  misfits = worked.stretches.filter_map(
    stretch => stretch.misfit.map(
      misfit => Fault.repeat(misfit, loops_used(stretch.unit), stretch.span)
    )
  )
  if worked.trouble is some(trouble) { return [Fault.marker(trouble.snag, trouble.span)] + misfits }
  if not misfits.is_empty() { return misfits }
  if worked.left_over() > 0 { return [:left_over(worked.left_over())] }
  if worked.lacking() > 0 { return [:lacking(worked.lacking())] }
  []
}

fn miscount(row: Knitted, promise: Promise, size: Size) -> Fault? {
  Stated { tally, count, span } = promise.stated
  (said, actual) = (count.at(size), tallied(row, tally))
  if not promise.is_for(size) or said == actual { return none }
  if promise.is_goal {
    :never_reached(said, actual, span)
  } else {
    :miscounted(tally, said, actual, span)
  }
}

fn tallied(row: Knitted, tally: Tally) -> Int {
  match tally {
    :in_all => row.after()
    :increased => Int(row.after()) - row.before
    :decreased => Int(row.before) - row.after()
  }
}

// The words that are at fault. If it's the row as a whole, that's its label.
pub fn Fault.span(self, row: Knitted) -> Span {
  match self {
    :repeat(_, _, span)
      | :marker(_, span)
      | :miscounted(_, _, _, span)
      | :never_reached(_, _, span) => span
    else => row.planned.label
  }
}

// A few words, to go beside the row.
pub fn Fault.brief(self) -> Text {
  match self {
    :unreadable => "can't be read"
    :too_long => "too long"
    :repeat(:uneven(_, remainder) | :overshoots(_, remainder, _), _, _) => "remainder {remainder}"
    :repeat(:no_room(_), _, _) => "no room to repeat"
    :repeat(:endless | :stuck, _, _) => "never ends"
    :marker(:not_here(_), _) => "no marker here"
    :marker(:none_ahead, _) => "no marker ahead"
    :marker(:too_near(_, lacking), _) => "{lacking} short at m"
    :marker(:own_removed, _) => "round's marker"
    :marker(:past_own, _) => "past the end"
    :marker(:crossed, _) => "crosses a marker"
    :marker(:too_many, _) => "too many markers"
    :left_over(count) => "{count} left over"
    :lacking(count) => "{count} short"
    :miscounted(_, stated, _, _) => "text says {stated}"
    :never_reached(goal, _, _) => "never {goal}"
    :side_mismatch(stated) => "text says {stated.label()}"
    :empty_needle => "no stitches"
  }
}

pub fn sts(count: Int) -> Text { count.with_noun("st", "sts") }

pub fn Fault.explain(self, row: Knitted, size: Size) -> Text {
  match self {
    :unreadable => "This row can't be read."
    :too_long => "This row comes to more than {max_stitches} stitches."
    :repeat(:uneven(room, remainder), width, _) => "The {width}-stitch repeat doesn't divide into {sts(room)}: remainder {remainder}.{advice(row, size, remainder, width)}"
    :repeat(:no_room(lacking), _, _) =>
      "There's no room for this repeat. It needs {sts(lacking)} more."
    :repeat(:endless, _, _) => "This repeat uses no stitches, so it would never get to the end."
    :repeat(:overshoots(room, remainder, past), _, _) => "This repeat doesn't divide into {sts(room)}: remainder {remainder}. Its last working goes {sts(past)} past its end."
    :repeat(:stuck, _, _) => "This repeat stops at a marker, so it never gets to the end."
    :marker(snag, _) => explain_snag(snag)
    :left_over(count) => "The row uses {row.before - count} of the {sts(row.before)} on the needle, with {count} left over."
    :lacking(count) => "The row needs {sts(row.before + count)}, but the needle has {row.before}, which is {count} short."
    :miscounted(:in_all, stated, actual, _) =>
      "The text says {sts(stated)}, but the row leaves {actual}."
    :miscounted(tally, stated, _, _) => "The text says {sts(stated)} {tally.name}, but the row goes from {row.before} to {row.after()}."
    :never_reached(goal, nearest, _) =>
      "Repeating the rows never leaves exactly {sts(goal)}. The nearest is {nearest}."
    :side_mismatch(stated) =>
      "The text says {stated.label()}, but this row falls on the {row.side.label()}."
    :empty_needle => "There are no stitches on the needle."
  }
}

fn explain_snag(snag: Snag) -> Text {
  match snag {
    :not_here(some(count)) => "There's no marker here. The next one is {sts(count)} further on."
    :not_here(none) => "There's no marker here, and none further on."
    :none_ahead => "There's no marker ahead."
    :too_near(needed, lacking) => "This needs {sts(needed)} before the marker, but has {needed - lacking}, which is {lacking} short."
    :own_removed => "This is the round's own marker, which can't be removed."
    :past_own =>
      "This comes after the marker that ends the round. Work it at the start of a round instead."
    :crossed => "This stitch crosses a marker: it takes stitches from both sides of it."
    :too_many => "This puts more than {max_markers} markers on the needle."
  }
}

// The nearest counts that take away a remainder. Each is tried, since the rest of the row may not
// suit it. That can't be done with markers on the needle, which might be anywhere in a new count.
fn advice(row: Knitted, size: Size, remainder: Int, width: Int) -> Text {
  if not row.markers.is_empty() { return "" }
  written = row.planned.row else panic("only a row that was read has a remainder")
  fewer = row.before - remainder
  choices = [fewer, fewer + width]
    .filter_map(count => Count.of(count))
    .filter(
      count => work(written.parts, size, count, is_round: row.planned.is_round).fits() catch _ {
        false
      }
    )
    .map(count => "{count}")
  if choices.is_empty() { return "" }
  " The row has {sts(row.before)}, and would fit {choices.join(" or ")}."
}
