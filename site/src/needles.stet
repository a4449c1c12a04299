// The needles partway through a row: how far the work has got, and where each marker is.
import ./instructions { MarkerWords, Span, TooLong, max_stitches }
import ./working { Stretch, loops_made, loops_used }

// A round's own marker doesn't count.
pub const max_markers = 200

// Markers past the limit are still followed, so that the rows above aren't spoiled. But each row
// can add more, so there has to be an end to that.
const max_followed = 2000

// A marker as a row leaves it. It follows `index` of the row's stitches, and has `place` loops
// before it. Only in a faulty row are some of those `beyond` the loops that those stitches make.
pub data Marker {
  index: Size,
  place: Int,
  beyond: Int = 0,
  // The loops that were before it when the row began. It has none if this row placed it.
  was_at: Int?,
  words: MarkerWords? = none,
}

pub type Snag = crossed | too_many

// What went wrong at a marker, and the words that it happened in.
pub data Trouble { snag: Snag, span: Span }

pub type Needles {
  // The loops before each marker that the row begins with, in the order that it meets them.
  pub readonly met: List<Int>,
  pub readonly stretches: List<Stretch> = [],
  pub readonly stitch_count: Size = 0,
  pub readonly used: Int = 0,
  pub readonly made: Int = 0,
  pub readonly trouble: Trouble? = none,
  // The first of `met` that's still on the left needle.
  next: Size = 0,
  behind: List<Marker> = [],
  pub readonly marker_count: Int,
  // After a slip, there's no telling which marker the text means.
  is_lost: Bool = false,
}

pub fn Needles.new(met: [Int]) -> Needles { Needles { met, marker_count: met.size } }

// Works a stretch, and slips each marker just before the stitch beyond it.
pub fn Needles.work(edit self, take stretch: Stretch) fails TooLong {
  (uses, makes) = (stretch.uses(), stretch.makes())
  if @used + uses > max_stitches or @made + makes > max_stitches { fail TooLong {} }

  while @met.get(@next) is some(was_at) and was_at < @used + uses {
    (index, used, made) = stitch_that_takes(stretch, was_at - @used)
    written = stretch.unit[index % stretch.unit.size]
    inside = was_at - @used - used
    if inside > 0 { @complain(:crossed, written.span) }

    // A marker keeps its place inside a cable, and comes after a decrease.
    beyond = min(inside, written.stitch.makes())
    @behind.push(Marker {
      index: @stitch_count + index,
      place: @made + made + beyond,
      beyond,
      was_at,
    })

    @next += 1
  }

  (@used, @made) = (@used + uses, @made + makes)
  @stitch_count += stretch.unit.size * stretch.times
  if stretch.misfit is not none { @is_lost = true }
  @stretches.push(stretch)
}

// Finds the stitch that takes a stretch's loop, counting both from 0. With it come the loops that
// the stitches before it use and make.
fn stitch_that_takes(stretch: Stretch, loop_index: Int) -> (Size, Int, Int) {
  require 0 <= loop_index < stretch.uses()

  workings = loop_index / loops_used(stretch.unit)
  var used = workings * loops_used(stretch.unit), made = workings * loops_made(stretch.unit)
  for i, written in stretch.unit {
    if used + written.stitch.uses() > loop_index {
      return (workings * stretch.unit.size + i, used, made)
    }

    (used, made) = (used + written.stitch.uses(), made + written.stitch.makes())
  }

  panic("some stitch takes each loop")
}

pub fn Needles.place(edit self, words: MarkerWords) {
  if @marker_count == max_markers { @complain(:too_many, words.span) }
  if @marker_count >= max_followed { return }
  @behind.push(Marker { index: @stitch_count, place: @made, was_at: none, words })
  @marker_count += 1
}

fn Needles.complain(edit self, snag: Snag, span: Span) {
  if @trouble is none and not @is_lost { @trouble = Trouble { snag, span } }
}

// Every marker of the row. Those that it didn't reach are still among the loops that are left over.
pub fn Needles.markers(self) -> List<Marker> {
  @behind + @met[@next..].map(was_at => {
    beyond = was_at - @used
    Marker { index: @stitch_count, place: @made + beyond, beyond, was_at }
  })
}
