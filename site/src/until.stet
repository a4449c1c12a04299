// Finds how many more times each size works its rows in "Repeat rows 1-2 until there are 40 sts".
// A row's increases can depend on the count and on the markers, so the rows are really worked.
import ./instructions { Count, Graded, in_every_size }
import ./knitting { knit_row }
import ./order { Planned, first_side, max_rows }
import ./stitches { Side }

// All that one row hands on to the next. After a round, no side is due.
data Work { count: Count, markers: List<Int> = [], due_side: Side? }

fn Work.after(self, planned: Planned, size: Size) -> Work {
  side: Side = if planned.is_round { :front } else { @due_side else planned.stated_side else :back }
  row = knit_row(0, planned, size, side, @count, @markers)
  Work {
    count: row.after(),
    markers: row.markers_after(),
    due_side: if planned.is_round { none } else { side.turned() },
  }
}

// A line with no label takes after the row below it, each time that it's worked.
fn Work.after_pass(take self, named: [Planned], size: Size) -> Work {
  var work = self
  for planned in named {
    is_round = if planned.is_unlabeled { work.due_side is none } else { planned.is_round }
    work = work.after(Planned { ..copy planned, is_round }, size)
  }

  work
}

// The fewest passes, up to `most`, that bring the count as near to `goal` as any do.
fn Work.passes_toward(self, goal: Count, named: [Planned], size: Size, most: Count) -> Count {
  var work = self, best: Count = 0, gap = (@count - goal).abs()
  for passes in 1..=most {
    if gap == 0 { break }
    work = work.after_pass(named, size)
    if (work.count - goal).abs() < gap { (best, gap) = (passes, (work.count - goal).abs()) }
  }

  best
}

// One size's work, after those of its rows that come before `turn`.
data Progress { work: Work, turn: Size }

// Keeps up with the rows as they're laid out, so that each "until" doesn't knit them all again.
pub type Counter { cast_on: Graded?, size_count: Size, reached: Map<Size, Progress> = Map() }

pub fn Counter.new(cast_on: Graded?, size_count: Size) -> Counter {
  Counter { cast_on, size_count }
}

// `plan` has the rows so far, and begins with those of any earlier call.
pub fn Counter.passes_until(edit self, goal: Graded, named: [Planned], plan: [Planned]) -> Graded {
  cast_on = @cast_on else return in_every_size(0)

  // The last of these passes has no room, so a size that needs it gets to the limit on rows.
  most = Count((max_rows - plan.size) / named.size + 1)
  var passes = List<Count>()
  for size in 0..@size_count {
    work = @catch_up(plan, cast_on.at(size), size)
    passes.push(work.passes_toward(goal.at(size), named, size, most))
  }

  Graded { first: passes[0], others: passes[1..] }
}

fn Counter.catch_up(edit self, plan: [Planned], cast_on: Count, size: Size) -> Work {
  // The first row's side isn't settled until there's a second.
  var progress = match @reached.get(size) {
    some(earlier) if earlier.turn > 1 => copy earlier
    else => Progress {
      work: Work { count: cast_on, due_side: first_side(plan.filter(row => row.is_in(size))) },
      turn: 0,
    }
  }

  for turn in progress.turn..plan.size {
    if plan[turn].is_in(size) {
      progress = Progress { work: progress.work.after(plan[turn], size), turn: turn + 1 }
    }
  }

  @reached[size] = progress
  progress.work
}
