// The needles partway through a row: how far the work has got, and where each marker is.
import ./instructions { Count, MarkerWords, Span, TooLong, Written, max_stitches, repeat }
import ./working { Stretch }

// A round's own marker doesn't count.
pub const max_markers = 200

// Markers past the limit are still followed, so that the rows above aren't spoiled. But each row
// can add more, and 2,000 on each row of the largest pattern took more memory than a tab has.
const max_followed = 500

// A marker as a row leaves it. It follows `index` of the row's stitches, and has `place` loops
// before it. Only in a faulty row are some of those `beyond` the loops that those stitches make.
pub data Marker {
  index: Size,
  place: Int,
  beyond: Int = 0,
  // The loops that were before it when the row began. It has none if this row placed it.
  was_at: Int?,
  words: MarkerWords? = none,
}

pub fn Marker.is_removed(self) -> Bool { @words?.move == some(:remove) }

// `next` is how many stitches further on the next marker is, if there is one.
pub type Snag =
  | not_here(next: Int?)
  | none_ahead
  | too_near(needed: Int, lacking: Int)
  | crossed
  | too_many
  | own_removed
  | past_own

// What went wrong at a marker, and the words that it happened in.
pub data Trouble { snag: Snag, span: Span }

// The marker that ends a round can be slipped at the round's start, and again at its end.
type OwnMarker = absent | unslipped | slipped_at_start | slipped_at_end

pub type Needles {
  pub readonly before: Count,
  // The loops before each marker that the row begins with, in the order that it meets them.
  pub readonly met: List<Int>,
  pub readonly stretches: List<Stretch> = [],
  pub readonly stitch_count: Size = 0,
  pub readonly used: Int = 0,
  pub readonly made: Int = 0,
  pub readonly trouble: Trouble? = none,
  // The remainders of repeats, which go on to the next row unworked.
  set_aside: Int = 0,
  // The first of `met` that's still on the left needle.
  next: Size = 0,
  behind: List<Marker> = [],
  marker_count: Int,
  own: OwnMarker,
  // After a slip, there's no telling which marker the text means.
  is_lost: Bool = false,
  has_gone_by_marker: Bool = false,
}

pub fn Needles.new(before: Count, met: [Int], is_round: Bool) -> Needles {
  Needles { before, met, marker_count: met.size, own: if is_round { :unslipped } else { :absent } }
}

// This changes whenever anything is done to a stitch or a marker.
pub fn Needles.progress(self) -> (Int, Int, Int) { (@stitch_count, @behind.size, Int(@own)) }

// How far along the row below the work has got.
pub fn Needles.reached(self) -> Int { @used + @set_aside }

// This changes when a stitch or a marker comes off the left needle.
pub fn Needles.position(self) -> (Int, Int, Int) { (@reached(), @next, Int(@own)) }

// The stitches before the next marker that hasn't been slipped.
pub fn Needles.to_next_marker(self) -> Int? {
  if @met.get(@next) is some(was_at) { return was_at - @reached() }
  if @own is :unslipped | :slipped_at_start { @before - @reached() } else { none }
}

// The same, for words that stop `leaving` stitches before that marker. It's none if they can't.
pub fn Needles.go_by_marker(edit self, leaving: Count, span: Span) -> Int? {
  @has_gone_by_marker = true
  match @to_next_marker() {
    some(count) if count >= leaving => return count
    some(count) => @miss(:too_near(needed: leaving, lacking: leaving - count), span)
    none => @miss(:none_ahead, span)
  }

  none
}

// The work may have gone by the wrong marker, so a repeat that doesn't fit now says nothing new.
pub fn Needles.is_astray(self) -> Bool { @is_lost and @has_gone_by_marker }

// Works a stretch, and slips each marker just before the stitch beyond it. If it doesn't fit, the
// row goes on from where it was meant to reach, so that the markers after it are where the text
// says.
pub fn Needles.work(edit self, take stretch: Stretch, meant_to_reach: Int? = none) fails TooLong {
  (uses, makes) = (stretch.uses(), stretch.makes())
  if @used + uses > max_stitches or @made + makes > max_stitches { fail TooLong {} }

  // No loop can be made beyond the marker that ends a round. One that's used there is simply
  // lacking.
  if @own == :slipped_at_end and uses == 0 and makes > 0 { @miss(:past_own, stretch.unit[0].span) }

  if @met.get(@next) is some(was_at) and was_at < @reached() + uses {
    for written in repeat(stretch.unit, stretch.times) { @work_stitch(written) }
  } else {
    (@used, @made) = (@used + uses, @made + makes)
    @stitch_count += stretch.unit.size * stretch.times
  }

  fits = stretch.misfit is none
  @stretches.push(stretch)
  if fits { return }
  if meant_to_reach is some(end) and end >= @reached() { @pass_over(end) } else { @is_lost = true }
}

fn Needles.work_stitch(edit self, written: Written) {
  while @met.get(@next) is some(was_at) and was_at < @reached() + written.stitch.uses() {
    inside = was_at - @reached()
    if inside > 0 { @complain(:crossed, written.span) }

    // A marker keeps its place inside a cable, and comes after a decrease.
    beyond = @set_aside + min(inside, written.stitch.makes())
    @behind.push(Marker { index: @stitch_count, place: @made + beyond, beyond, was_at })
    @next += 1
  }

  (@used, @made) = (@used + written.stitch.uses(), @made + written.stitch.makes())
  @stitch_count += 1
}

fn Needles.pass_over(edit self, end: Int) {
  while @met.get(@next) is some(was_at) and was_at < end {
    @behind.push(@unreached(was_at))
    @next += 1
  }

  @set_aside = end - @used
}

// A marker that's among loops that the row doesn't work.
fn Needles.unreached(self, was_at: Int) -> Marker {
  beyond = was_at - @used
  Marker { index: @stitch_count, place: @made + beyond, beyond, was_at }
}

fn Needles.marker_here(self, was_at: Int?, words: MarkerWords) -> Marker {
  Marker { index: @stitch_count, place: @made + @set_aside, beyond: @set_aside, was_at, words }
}

pub fn Needles.move_marker(edit self, words: MarkerWords) {
  if words.move == :place { return @place(words) }

  is_at_start = @own == :unslipped and @stitch_count == 0
  if @met.get(@next) == @reached() {
    @behind.push(@marker_here(@reached(), words))
    @next += 1
    if words.move == :remove { @marker_count -= 1 }
  } else if not is_at_start and @to_next_marker() != 0 {
    @miss(:not_here(@to_next_marker()), words.span)
  } else if words.move == :remove {
    @complain(:own_removed, words.span)
  } else {
    @own = if is_at_start { :slipped_at_start } else { :slipped_at_end }
  }
}

fn Needles.place(edit self, words: MarkerWords) {
  if @marker_count == max_markers { @complain(:too_many, words.span) }
  if @marker_count >= max_followed { return }
  @behind.push(@marker_here(none, words))
  @marker_count += 1
}

// Once the needle has run out, what's wrong is that the row lacks stitches.
fn Needles.miss(edit self, snag: Snag, span: Span) {
  if @reached() <= @before { @complain(snag, span) }
}

fn Needles.complain(edit self, snag: Snag, span: Span) {
  if @trouble is none and not @is_lost { @trouble = Trouble { snag, span } }
  if snag != :too_many { @is_lost = true }
}

// Every marker of the row, once its instructions have run out.
pub fn Needles.markers(self) -> List<Marker> {
  @behind + @met[@next..].map(was_at => @unreached(was_at))
}
