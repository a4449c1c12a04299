// Works one written row on the stitches that are on the needle, and finds whether it fits them.
import ./following { follow }
import ./instructions { Count, Part, Span, TooLong, Written, max_stitches }
import ./needles { Marker, Needles, Trouble }

pub fn loops_used(stitches: [Written]) -> Int { stitches.sum(written => written.stitch.uses()) }

pub fn loops_made(stitches: [Written]) -> Int { stitches.sum(written => written.stitch.makes()) }

// These two are the spec's twins of the two above. A claim needs them for a list that only a proof
// has, such as `written_out`, which can't be passed to code. They check the code, so keep them
// apart.
pub spec fn loops_used_by(stitches: [Written]) -> Int {
  stitches.sum(written => written.stitch.uses())
}

pub spec fn loops_made_by(stitches: [Written]) -> Int {
  stitches.sum(written => written.stitch.makes())
}

// One part of a row as it's worked in one size, which is `unit`, `times` over. A part that has
// markers inside it comes to several.
pub data Stretch { unit: List<Written>, times: Count, misfit: Misfit?, span: Span }

// Why a part that runs to the row's last stitches or to a marker doesn't land there. `room` is the
// number of stitches that it had to cover.
pub type Misfit =
  | uneven(room: Int, remainder: Int)
  | no_room(lacking: Int)
  | endless
  // Only a repeat that varies in width has these. Its last working goes `past` its end, or it gets
  // no further than some marker.
  | overshoots(room: Int, remainder: Int, past: Int)
  | stuck

pub fn Stretch.uses(self) -> Int { @times * loops_used(@unit) }

pub fn Stretch.makes(self) -> Int { @times * loops_made(@unit) }

pub spec fn written_out(stretches: [Stretch]) -> [Written] {
  stretches.flat_map(stretch => instructions.repeated(stretch.unit, stretch.times))
}

// A repeat's place in its row. The edges count the stitches before each working, and then those up
// to the end of the last.
pub data Workings { edges: List<Size> = [] }

// A run such as "k12" isn't worth framing.
fn Workings.is_repeat(self) -> Bool { @edges.size > 2 and @edges[1] - @edges[0] > 1 }

pub spec fn Workings.is_within(self, stitch_count: Int) -> Bool {
  every edge in @edges { edge <= stitch_count }
}

// Which working a stitch is in, counting from 1.
pub fn Workings.number_of(self, index: Int) -> Int? {
  number = @edges.count(edge => edge <= index)
  if 0 < number < @edges.size { number } else { none }
}

// How often a repeat of `width` stitches goes into `room`, and what's wrong if that isn't exact.
fn divide(room: Int, width: Int, at_least_once: Bool) -> (Count, Misfit?) {
  require room <= max_stitches

  if width <= 0 { return (1, :endless) }
  if room < 0 or (room == 0 and at_least_once) {
    return (0, :no_room(if at_least_once { width - room } else { -room }))
  }

  remainder = room % width
  (room / width, if remainder == 0 { none } else { :uneven(room, remainder) })
}

// One working of a part. It has no stitches in a size that's told to work it 0 times.
spec fn unit_of(part: Part, size: Size) -> [Written] {
  if part.extent is :times(times) and times.at(size) == 0 { return [] }
  part.steps.flat_map(step => instructions.in_full(step, size))
}

// What it means to have followed `part` with `available` stitches still to work, or before the
// marker that it goes by.
pub spec fn follows(stretch: Stretch, part: Part, size: Size, available: Int) -> Bool {
  stretch.span == part.span and stretch.unit == unit_of(part, size) and match part.extent {
    :times(times) => stretch.times == times.at(size) and stretch.misfit is none
    :to_last(leaving, at_least_once) | :to_marker(leaving, at_least_once) =>
      fills(stretch, available - leaving.at(size), at_least_once)
  }
}

spec fn fills(stretch: Stretch, room: Int, at_least_once: Bool) -> Bool {
  width = loops_used(stretch.unit)
  least = if at_least_once { width } else { 0 }
  match stretch.misfit {
    none => width > 0 and stretch.uses() == room and room >= least
    some(:uneven(covered, remainder)) =>
      covered == room and stretch.uses() + remainder == room and 0 < remainder < width
    some(:no_room(lacking)) => stretch.times == 0 and lacking > 0 and room + lacking == least
    some(:endless) => width <= 0
    some(:overshoots(_, _, _) | :stuck) => false
  }
}

pub fn work_part(part: Part, size: Size, available: Int) -> Stretch fails TooLong {
  require available <= max_stitches
  claim if succeeds {
    follows(result, part, size, available) and result.times == workings(part, size, available)
  }

  claim fails == (unit_of(part, size).size > max_stitches)

  if part.extent is :times(times) and times.at(size) == 0 {
    return Stretch { unit: [], times: 0, misfit: none, span: part.span }
  }

  unit = instructions.write_out(part.steps, size)
  (times, misfit) = match part.extent {
    :times(times) => (times.at(size), none)
    :to_last(leaving, at_least_once) | :to_marker(leaving, at_least_once) =>
      divide(available - leaving.at(size), loops_used(unit), at_least_once)
  }

  Stretch { unit, times, misfit, span: part.span }
}

pub type Worked {
  pub readonly before: Count,
  pub readonly stretches: List<Stretch>,
  pub readonly stitch_count: Size,
  pub readonly used: Int,
  pub readonly made: Int,
  pub readonly after: Count,
  // The loops before each marker that the row began with, in the order that it met them.
  pub readonly met: List<Int>,
  // Those markers and the ones that it placed, in order, even if they're removed or dropped.
  pub readonly markers: List<Marker>,
  pub readonly trouble: Trouble?,
  // The repeats that come to several stretches.
  followed: List<Workings>,
}
  claim @used == @stretches.sum(stretch => stretch.uses())
  claim @made == @stretches.sum(stretch => stretch.makes())
  claim @stitch_count == written_out(@stretches).size
  claim @used == loops_used_by(written_out(@stretches))
    and @made == loops_made_by(written_out(@stretches))
  // A row that doesn't fit still passes on its own increases and decreases. That keeps one slip
  // from showing up again in every row above it.
  claim @after == max(0, @before - @used + @made)
  // No row loses a marker or doubles one, even if it's faulty.
  claim @markers.filter_map(marker => marker.was_at) == @met
  claim every marker in @markers { marker.index <= @stitch_count }
  claim every repeat in @followed { repeat.edges.size > 2 and repeat.is_within(@stitch_count) }
  claim if @used == @before
      and @trouble is none
      and @stretches.all(stretch => stretch.misfit is none) {
        (@met.size > 200 or @markers.count(marker => not marker.is_removed()) <= 200)
          and every marker in @markers { marker.keeps_its_place(written_out(@stretches)) }
      }

pub fn speak_of_markers(parts: [Part]) -> Bool { parts.any(part => part.speaks_of_markers()) }

pub spec fn is_working_of(worked: Worked, parts: [Part], size: Size) -> Bool {
  are_workings_of(worked.stretches, parts, size, worked.before)
}

spec fn are_workings_of(stretches: [Stretch], parts: [Part], size: Size, before: Int) -> Bool {
  stretches.size == parts.size and every i in 0..parts.size {
    follows(stretches[i], parts[i], size, before - stretches[..i].sum(stretch => stretch.uses()))
  }
}

// How often a part is worked. A repeat that would never end counts once.
spec fn workings(part: Part, size: Size, available: Int) -> Int {
  width = loops_used_by(unit_of(part, size))
  match part.extent {
    :times(times) => times.at(size)
    :to_last(leaving, _) | :to_marker(leaving, _) => if width > 0 {
      max(0, available - leaving.at(size)) / width
    } else {
      1
    }
  }
}

// The loops that a row would use and make if there were no limit.
spec fn loops_in_row(parts: [Part], size: Size, before: Int) -> (Int, Int) {
  last = parts.last() else return (0, 0)
  (used, made) = loops_in_row(parts[..parts.size - 1], size, before)
  (unit, times) = (unit_of(last, size), workings(last, size, before - used))
  (used + times * loops_used_by(unit), made + times * loops_made_by(unit))
}

// The row uses, makes or ends with over 2,000 loops, or one working of a repeat has more stitches
// than that. The number is README.md's, so that it doesn't move with the code's.
pub spec fn is_too_long(parts: [Part], size: Size, before: Int) -> Bool {
  (used, made) = loops_in_row(parts, size, before)
  used > 2000
    or made > 2000
    or before - used + made > 2000
    or any part in parts { unit_of(part, size).size > 2000 }
}

proof fn later_parts_only_add(parts: [Part], size: Size, before: Int, count: Int) {
  require 0 <= count <= parts.size
  claim loops_in_row(parts[..count], size, before).0 <= loops_in_row(parts, size, before).0
  claim loops_in_row(parts[..count], size, before).1 <= loops_in_row(parts, size, before).1

  if count < parts.size {
    later_parts_only_add(parts[..parts.size - 1], size, before, count)
  }
}

// Works a row that says nothing of markers, in which each part is one stretch.
fn work_parts(edit needles: Needles, parts: [Part], size: Size) fails TooLong {
  proved require needles.stretches.is_empty()
  spec loops = loops_in_row(parts, size, old needles.before)
  claim needles.goes_on_from(old needles)
  claim fails
    == (loops.0 > 2000 or loops.1 > 2000 or any part in parts { unit_of(part, size).size > 2000 })
  claim if succeeds {
    (needles.used, needles.made) == loops
      and are_workings_of(needles.stretches, parts, size, needles.before)
  }

  for i, part in parts {
    invariant (needles.used, needles.made) == loops_in_row(parts[..i], size, needles.before)

    proof later_parts_only_add(parts, size, needles.before, i + 1)
    needles.work(work_part(part, size, needles.before - needles.used))
  }
}

pub fn work(
  parts: [Part],
  size: Size,
  before: Count,
  met: [Int] = [],
  is_round: Bool = false,
) -> Worked fails TooLong {
  claim if succeeds { result.before == before and result.met == met }

  // What a row that speaks of markers comes to depends on where they are, and `follow` says how.
  claim if not speak_of_markers(parts) {
    fails == is_too_long(parts, size, before) and if succeeds { is_working_of(result, parts, size) }
  }

  var needles = Needles(before, met, is_round), followed = List<Workings>()
  if speak_of_markers(parts) {
    for part in parts {
      repeat = follow(edit needles, part, size)
      if repeat.is_repeat() { followed.push(repeat) }
    }
  } else {
    work_parts(edit needles, parts, size)
  }

  (used, made, markers) = (needles.used, needles.made, needles.markers())
  after = Count.of(max(0, before - used + made)) else fail TooLong {}
  Worked {
    before,
    stretches: needles.stretches,
    stitch_count: needles.stitch_count,
    used,
    made,
    after,
    met,
    markers,
    trouble: needles.trouble,
    followed,
  }
}

// The row's outermost repeats.
pub fn Worked.repeats(self) -> List<Workings> {
  claim never panics
  claim every repeat in result { repeat.edges.size > 2 and repeat.is_within(@stitch_count) }

  var repeats = @followed, start = 0
  for done, stretch in @stretches {
    invariant start == written_out(@stretches[..done]).size

    length = stretch.unit.size
    if length > 1 and stretch.times > 1 and @followed.all(outer => outer.number_of(start) is none) {
      repeats.push(Workings {
        edges: List.filled_by(stretch.times + 1, i => Size(start + i * length)),
      })
    }

    start += length * stretch.times
  }

  repeats
}

// The markers that stay on the needle. One that's left at either end is dropped.
pub fn Worked.markers_left(self) -> List<Marker> {
  claim result.size <= @markers.count(marker => not marker.is_removed())

  @markers.filter(marker => not marker.is_removed() and 0 < marker.place < @after)
}

// The stitches that are still on the left needle when the row's instructions run out.
pub fn Worked.left_over(self) -> Int { max(0, @before - @used) }

// The stitches that the row asks for and that aren't there.
pub fn Worked.lacking(self) -> Int { max(0, @used - @before) }

pub fn Worked.fits(self) -> Bool {
  claim result
    == (@used == @before
      and @trouble is none
      and every stretch in @stretches { stretch.misfit is none })

  @left_over() == 0
    and @lacking() == 0
    and @trouble is none
    and @stretches.all(stretch => stretch.misfit is none)
}

// Every stitch of the row, in the order that it's worked.
pub fn Worked.stitches(self) -> List<Written> {
  claim result == written_out(@stretches)

  // The counts are multiplied, and the chart is written out. This is why the two can't disagree.
  claim loops_used(result) == @used and loops_made(result) == @made

  var all = List<Written>()
  for i, stretch in @stretches {
    invariant all == written_out(@stretches[..i])
    invariant loops_used(all) == @stretches[..i].sum(done => done.uses())
    invariant loops_made(all) == @stretches[..i].sum(done => done.makes())

    proof repeating_multiplies(stretch.unit, stretch.times)
    all.append(instructions.repeat(stretch.unit, stretch.times))
  }

  all
}

pub proof fn repeating_multiplies(unit: [Written], times: Int) {
  require times >= 0
  claim instructions.repeated(unit, times).sum(written => written.stitch.uses())
    == times * loops_used(unit)
  claim instructions.repeated(unit, times).sum(written => written.stitch.makes())
    == times * loops_made(unit)

  if times > 0 { repeating_multiplies(unit, times - 1) }
}
