// Finds how many more times each size works its rows in "Repeat rows 1-2 until there are 40 sts".
// A row's increases can depend on the count and on the markers, so the rows are really worked.
import ./instructions { Count, Graded, in_every_size }
import ./knitting { Knitted, knit, knit_row }
import ./plan { Planned, max_rows }
import ./sides { Due, first_side }

// All that one row hands on to the next.
data Work { count: Count, markers: List<Int> = [], due: Due }

fn Work.after(self, planned: Planned, size: Size) -> Work {
  side = @due.side_of(planned.is_round, planned.stated_side)
  row = knit_row(0, planned, size, side, @count, @markers)
  Work {
    count: row.after(),
    markers: row.markers_after(),
    due: @due.after(planned.is_round, planned.stated_side),
  }
}

spec fn Work.is_left_by(self, row: Knitted) -> Bool {
  @count == row.after()
    and @markers == row.markers_after()
    and @due == if row.planned.is_round { :round } else { :side(row.side.turned()) }
}

// Trying a row out leaves just the stitches and markers that it has in the chart and the counts.
pub proof fn trying_a_row_is_knitting_it(
  plan: [Planned],
  cast_on: Count,
  size: Size,
  i: Size,
  work: Work,
) {
  claim if knit(plan, cast_on, size) returns knitting
      and 0 < i < knitting.rows.size
      and work.is_left_by(knitting.rows[i - 1])
      and work.after(knitting.rows[i].planned, size) returns tried {
    tried.is_left_by(knitting.rows[i])
  }
}

// Whether a row is a round is settled each time that it's worked.
fn Work.after_pass(take self, named: [Planned], size: Size) -> Work {
  var work = self
  for planned in named {
    is_round = work.due.makes_round(planned.kind)
    work = work.after(Planned { ..copy planned, is_round }, size)
  }

  work
}

spec fn Work.after_passes(self, passes: Int, named: [Planned], size: Size) -> Work {
  if passes <= 0 {
    self
  } else {
    @after_passes(passes - 1, named, size).after_pass(named, size)
  }
}

// How far the count is from `goal` after so many passes.
spec fn Work.gap_after(self, passes: Int, goal: Count, named: [Planned], size: Size) -> Int {
  (@after_passes(passes, named, size).count - goal).abs()
}

fn Work.passes_toward(self, goal: Count, named: [Planned], size: Size, most: Count) -> Count {
  // No number of passes comes nearer to the goal, and no smaller one comes as near.
  spec least_gap = @gap_after(result, goal, named, size)
  claim result <= most
  claim every passes in 0..=most { @gap_after(passes, goal, named, size) >= least_gap }
  claim every passes in 0..result { @gap_after(passes, goal, named, size) > least_gap }

  // A size is never told that it can't have a number that it can, nor made to knit on past it.
  claim every passes in 0..=most {
    if @after_passes(passes, named, size).count == goal {
      result <= passes and @after_passes(result, named, size).count == goal
    }
  }

  var work = self, best: Count = 0, gap = (@count - goal).abs()
  for passes in 1..=most {
    invariant work == @after_passes(passes - 1, named, size)
    invariant best < passes and gap == @gap_after(best, goal, named, size)

    if gap == 0 { break }
    work = work.after_pass(named, size)
    if (work.count - goal).abs() < gap { (best, gap) = (passes, (work.count - goal).abs()) }
  }

  best
}

// One size's work, after those of its rows that come before `turn`.
data Progress { work: Work, turn: Size }

// Keeps up with the rows as they're laid out, so that each "until" doesn't knit them all again.
pub type Counter { cast_on: Graded?, size_count: Size, reached: Map<Size, Progress> = Map() }

pub fn Counter.new(cast_on: Graded?, size_count: Size) -> Counter {
  Counter { cast_on, size_count }
}

// `plan` has the rows so far, and begins with those of any earlier call.
pub fn Counter.passes_until(edit self, goal: Graded, named: [Planned], plan: [Planned]) -> Graded {
  cast_on = @cast_on else return in_every_size(0)

  // The last of these passes has no room, so a size that needs it gets to the limit on rows.
  most = Count((max_rows - plan.size) / named.size + 1)
  var passes = List<Count>()
  for size in 0..@size_count {
    work = @catch_up(plan, cast_on.at(size), size)
    passes.push(work.passes_toward(goal.at(size), named, size, most))
  }

  Graded { first: passes[0], others: passes[1..] }
}

fn Counter.catch_up(edit self, plan: [Planned], cast_on: Count, size: Size) -> Work {
  // The first row's side isn't settled until there's a second.
  var progress = match @reached.get(size) {
    some(earlier) if earlier.turn > 1 => copy earlier
    else => Progress {
      work: Work { count: cast_on, due: :side(first_side(plan.filter(row => row.is_in(size)))) },
      turn: 0,
    }
  }

  for turn in progress.turn..plan.size {
    if plan[turn].is_in(size) {
      progress = Progress { work: progress.work.after(plan[turn], size), turn: turn + 1 }
    }
  }

  @reached[size] = progress
  progress.work
}
