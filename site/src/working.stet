// Works one written row on the stitches that are on the needle, and finds whether it fits them.
import ./instructions { Count, Part, Span, TooLong, Written, max_stitches }

pub fn loops_used(stitches: [Written]) -> Int { stitches.sum(written => written.stitch.uses()) }

pub fn loops_made(stitches: [Written]) -> Int { stitches.sum(written => written.stitch.makes()) }

// One part of a row as it's worked in one size, which is `unit`, `times` over.
pub data Stretch { unit: List<Written>, times: Count, misfit: Misfit?, span: Span }

// Why a part that runs to the row's last stitches doesn't land on them. `room` is the number of
// stitches that it had to cover.
pub type Misfit = uneven(room: Int, remainder: Int) | no_room(lacking: Int) | endless

pub fn Stretch.uses(self) -> Int { @times * loops_used(@unit) }

pub fn Stretch.makes(self) -> Int { @times * loops_made(@unit) }

// How often a repeat of `width` stitches goes into `room`, and what's wrong if that isn't exact.
fn divide(room: Int, width: Int, at_least_once: Bool) -> (Count, Misfit?) {
  require room <= max_stitches

  if width <= 0 { return (1, :endless) }
  if room < 0 or (room == 0 and at_least_once) {
    return (0, :no_room(if at_least_once { width - room } else { -room }))
  }

  remainder = room % width
  (room / width, if remainder == 0 { none } else { :uneven(room, remainder) })
}

// What it means to have followed `part` with `available` stitches still to work.
pub spec fn follows(stretch: Stretch, part: Part, size: Size, available: Int) -> Bool {
  stretch.span == part.span
    and stretch.unit == part.steps.flat_map(step => instructions.in_full(step, size))
    and match part.extent {
      :times(times) => stretch.times == times.at(size) and stretch.misfit is none
      :to_last(leaving, at_least_once) =>
        fills(stretch, available - leaving.at(size), at_least_once)
    }
}

spec fn fills(stretch: Stretch, room: Int, at_least_once: Bool) -> Bool {
  width = loops_used(stretch.unit)
  least = if at_least_once { width } else { 0 }
  match stretch.misfit {
    none => width > 0 and stretch.uses() == room and room >= least
    some(:uneven(covered, remainder)) =>
      covered == room and stretch.uses() + remainder == room and 0 < remainder < width
    some(:no_room(lacking)) => stretch.times == 0 and lacking > 0 and room + lacking == least
    some(:endless) => width <= 0
  }
}

fn work_part(part: Part, size: Size, available: Int) -> Stretch fails TooLong {
  require available <= max_stitches
  claim if succeeds { follows(result, part, size, available) }

  unit = instructions.write_out(part.steps, size)
  (times, misfit) = match part.extent {
    :times(times) => (times.at(size), none)
    :to_last(leaving, at_least_once) =>
      divide(available - leaving.at(size), loops_used(unit), at_least_once)
  }

  Stretch { unit, times, misfit, span: part.span }
}

pub type Worked {
  pub readonly before: Count,
  pub readonly stretches: List<Stretch>,
  pub readonly used: Int,
  pub readonly made: Int,
  pub readonly after: Count,
}
  claim @used == @stretches.sum(stretch => stretch.uses())
  claim @made == @stretches.sum(stretch => stretch.makes())
  // A row that doesn't fit still passes on its own increases and decreases. That keeps one slip
  // from showing up again in every row above it.
  claim @after == max(0, @before - @used + @made)

pub spec fn is_working_of(worked: Worked, parts: [Part], size: Size) -> Bool {
  worked.stretches.size == parts.size and every i in 0..parts.size {
    follows(
      worked.stretches[i],
      parts[i],
      size,
      worked.before - worked.stretches[..i].sum(stretch => stretch.uses()),
    )
  }
}

pub fn work(parts: [Part], size: Size, before: Count) -> Worked fails TooLong {
  claim if succeeds {
    result.before == before and is_working_of(result, parts, size)
  }

  var stretches = List<Stretch>(), used = 0, made = 0
  for part in parts {
    stretch = work_part(part, size, before - used)
    used += stretch.uses()
    made += stretch.makes()
    stretches.push(stretch)
    if used > max_stitches or made > max_stitches { fail TooLong {} }
  }

  after = Count.of(max(0, before - used + made)) else fail TooLong {}
  Worked { before, stretches, used, made, after }
}

// The stitches that are still on the left needle when the row's instructions run out.
pub fn Worked.left_over(self) -> Int { max(0, @before - @used) }

// The stitches that the row asks for and that aren't there.
pub fn Worked.lacking(self) -> Int { max(0, @used - @before) }

pub fn Worked.fits(self) -> Bool {
  claim result == (@used == @before and every stretch in @stretches { stretch.misfit is none })

  @left_over() == 0 and @lacking() == 0 and @stretches.all(stretch => stretch.misfit is none)
}

// Every stitch of the row, in the order that it's worked.
pub fn Worked.stitches(self) -> List<Written> {
  claim result == @stretches.flat_map(stretch => instructions.repeated(stretch.unit, stretch.times))

  // The counts are multiplied, and the chart is written out. This is why the two can't disagree.
  claim loops_used(result) == @used and loops_made(result) == @made

  var all = List<Written>()
  for i, stretch in @stretches {
    invariant loops_used(all) == @stretches[..i].sum(done => done.uses())
    invariant loops_made(all) == @stretches[..i].sum(done => done.makes())

    proof repeating_multiplies(stretch.unit, stretch.times)
    all.append(instructions.repeat(stretch.unit, stretch.times))
  }

  all
}

proof fn repeating_multiplies(unit: [Written], times: Int) {
  require times >= 0
  claim instructions.repeated(unit, times).sum(written => written.stitch.uses())
    == times * loops_used(unit)
  claim instructions.repeated(unit, times).sum(written => written.stitch.makes())
    == times * loops_made(unit)

  if times > 0 { repeating_multiplies(unit, times - 1) }
}
