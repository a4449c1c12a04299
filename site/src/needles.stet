// The needles partway through a row: how far the work has got, and where each marker is.
import ./instructions { Count, MarkerWords, Span, TooLong, Written, max_stitches, repeat }
import ./working { Stretch, loops_made_by, loops_used_by, written_out }

// A round's own marker doesn't count.
pub const max_markers = 200

// Markers past the limit are still followed, so that the rows above aren't spoiled. But each row
// can add more, and 2,000 on each row of the largest pattern took more memory than a tab has.
const max_followed = 500

// A marker as a row leaves it. It follows `index` of the row's stitches, and has `place` loops
// before it. Only in a faulty row are some of those `beyond` the loops that those stitches make.
pub data Marker {
  index: Size,
  place: Int,
  beyond: Int = 0,
  // The loops that were before it when the row began. It has none if this row placed it.
  was_at: Int?,
  words: MarkerWords? = none,
}

pub fn Marker.is_removed(self) -> Bool { @words?.move == some(:remove) }

// The marker sits between two of these stitches, which are all of its row's. The loops before it
// are just those that the stitches before it make, out of just the loops that were before it.
pub spec fn Marker.keeps_its_place(self, stitches: [Written]) -> Bool {
  @index <= stitches.size
    and @beyond == 0
    and @place == loops_made_by(stitches[..@index])
    and if @was_at is some(was_at) { was_at == loops_used_by(stitches[..@index]) }
}

// `next` is how many stitches further on the next marker is, if there is one.
pub type Snag =
  | not_here(next: Int?)
  | none_ahead
  | too_near(needed: Int, lacking: Int)
  | crossed
  | too_many
  | own_removed
  | past_own

// What went wrong at a marker, and the words that it happened in.
pub data Trouble { snag: Snag, span: Span }

// The marker that ends a round can be slipped at the round's start, and again at its end.
type OwnMarker = absent | unslipped | slipped_at_start | slipped_at_end

pub type Needles {
  pub readonly before: Count,
  // The loops before each marker that the row begins with, in the order that it meets them.
  pub readonly met: List<Int>,
  pub readonly stretches: List<Stretch> = [],
  pub readonly stitch_count: Size = 0,
  pub readonly used: Int = 0,
  pub readonly made: Int = 0,
  pub readonly trouble: Trouble? = none,
  // The remainders of repeats, which go on to the next row unworked.
  set_aside: Int = 0,
  // The first of `met` that's still on the left needle.
  next: Size = 0,
  behind: List<Marker> = [],
  marker_count: Int,
  own: OwnMarker,
  // After a slip, there's no telling which marker the text means.
  is_lost: Bool = false,
  has_gone_by_marker: Bool = false,
}
  claim @used == @stretches.sum(stretch => stretch.uses()) and 0 <= @used <= max_stitches
  claim @made == @stretches.sum(stretch => stretch.makes()) and 0 <= @made <= max_stitches
  claim @stitch_count == written_out(@stretches).size
  claim @used == loops_used_by(written_out(@stretches))
    and @made == loops_made_by(written_out(@stretches))
  claim are_in_order(@met, @before) and @set_aside >= 0
  claim @next == @met.size or (@next < @met.size and @met[@next] >= @used + @set_aside)
  claim @behind.filter_map(marker => marker.was_at) == @met[..@next]
  claim every marker in @behind { marker.index <= @stitch_count }
  claim @marker_count == @behind.count(marker => not marker.is_removed()) + @met.size - @next
  claim if @is_sound() {
    @set_aside == 0
      and not @is_lost
      and (@met.size > 200 or @marker_count <= 200)
      and every marker in @behind { marker.keeps_its_place(written_out(@stretches)) }
  }

// It's the same row, no less of it has been worked, and nothing that went wrong is forgotten.
pub spec fn Needles.goes_on_from(self, earlier: Needles) -> Bool {
  @before == earlier.before
    and @met == earlier.met
    and @stitch_count >= earlier.stitch_count
    and (earlier.is_sound() or not @is_sound())
}

pub spec fn Needles.has_added(self, stitches: [Written], earlier: Needles) -> Bool {
  written_out(@stretches) == written_out(earlier.stretches) + stitches
}

// Nothing has gone wrong so far.
pub spec fn Needles.is_sound(self) -> Bool {
  @trouble is none and every stretch in @stretches { stretch.misfit is none }
}

// Markers among `count` loops, none of which is at either end.
pub fn are_in_order(places: [Int], count: Int) -> Bool {
  for i, place in places {
    if not 0 < place < count or (i > 0 and places[i - 1] > place) { return false }
  }

  true
}

pub fn Needles.new(before: Count, met: [Int], is_round: Bool) -> Needles {
  require are_in_order(met, before)
  claim result.before == before and result.met == met and result.stretches.is_empty()

  Needles { before, met, marker_count: met.size, own: if is_round { :unslipped } else { :absent } }
}

// This changes whenever anything is done to a stitch or a marker.
pub type Done { stitches: Size, markers: Size, own: OwnMarker }

pub fn Needles.done(self) -> Done {
  Done { stitches: @stitch_count, markers: @behind.size, own: @own }
}

// How far along the row below the work has got.
pub fn Needles.reached(self) -> Int { @used + @set_aside }

// This changes only when a loop or a marker comes off the left needle, so not for a "yo" or a "pm".
pub type TakenOff { loops: Int, markers: Size, own: OwnMarker }

pub fn Needles.taken_off(self) -> TakenOff {
  TakenOff { loops: @reached(), markers: @next, own: @own }
}

// The stitches before the next marker that hasn't been slipped.
pub fn Needles.to_next_marker(self) -> Int? {
  if @met.get(@next) is some(was_at) { return was_at - @reached() }
  if @own is :unslipped | :slipped_at_start { @before - @reached() } else { none }
}

// The same, for words that stop `leaving` stitches before that marker. It's none if they can't.
pub fn Needles.go_by_marker(edit self, leaving: Count, span: Span) -> Int? {
  @has_gone_by_marker = true
  match @to_next_marker() {
    some(count) if count >= leaving => return count
    some(count) => @miss(:too_near(needed: leaving, lacking: leaving - count), span)
    none => @miss(:none_ahead, span)
  }

  none
}

// The work may have gone by the wrong marker, so a repeat that doesn't fit now says nothing new.
pub fn Needles.is_astray(self) -> Bool { @is_lost and @has_gone_by_marker }

// Works a stretch, and slips each marker just before the stitch beyond it. If it doesn't fit, the
// row goes on from where it was meant to reach, so that the markers after it are where the text
// says.
pub fn Needles.work(edit self, take stretch: Stretch, meant_to_reach: Int? = none) fails TooLong {
  claim @goes_on_from(old self)
  claim fails
    == (old @used + (old stretch).uses() > max_stitches
      or old @made + (old stretch).makes() > max_stitches)
  claim if succeeds {
    @stretches == old @stretches + [old stretch]
      and @used == old @used + (old stretch).uses()
      and @made == old @made + (old stretch).makes()
  }

  (uses, makes) = (stretch.uses(), stretch.makes())
  if @used + uses > max_stitches or @made + makes > max_stitches { fail TooLong {} }

  // No loop can be made beyond the marker that ends a round. One that's used there is simply
  // lacking.
  if @own == :slipped_at_end and uses == 0 and makes > 0 { @miss(:past_own, stretch.unit[0].span) }

  spec earlier = written_out(@stretches)
  spec these = instructions.repeated(stretch.unit, stretch.times)
  proof sums_go_on(earlier, these)
  proof working.repeating_multiplies(stretch.unit, stretch.times)
  if @met.get(@next) is some(was_at) and was_at < @reached() + uses {
    (slipped, crossing) = @slipped_by(repeat(stretch.unit, stretch.times))
    if crossing is some(span) { @complain(:crossed, span) }
    @next += slipped.size
    @behind.append(slipped)
  }

  (@used, @made) = (@used + uses, @made + makes)
  @stitch_count += stretch.unit.size * stretch.times
  fits = stretch.misfit is none
  @stretches.push(stretch)
  prove written_out(@stretches) == earlier + these
  prove if @is_sound() {
    every marker in @behind { marker.keeps_its_place(earlier + these) }
  }

  if fits { return }
  if meant_to_reach is some(end) and end >= @reached() { @pass_over(end) } else { @is_lost = true }
}

proof fn sums_go_on(earlier: [Written], later: [Written]) {
  spec all = earlier + later
  claim every i in 0..=earlier.size { all[..i] == earlier[..i] }
  claim every i in earlier.size..=all.size {
    loops_used_by(all[..i]) == loops_used_by(earlier) + loops_used_by(later[..i - earlier.size])
      and loops_made_by(all[..i])
        == loops_made_by(earlier) + loops_made_by(later[..i - earlier.size])
  }
}

// The markers that these stitches would pass, and the words of the first stitch to cross one.
fn Needles.slipped_by(self, stitches: [Written]) -> (List<Marker>, Span?) {
  spec next_after = @next + result.0.size
  claim next_after <= @met.size
    and result.0.filter_map(marker => marker.was_at) == @met[@next..next_after]
  claim next_after == @met.size or @met[next_after] >= @reached() + loops_used_by(stitches)
  claim every marker in result.0 { @has_slipped(marker, stitches, result.1 is none) }

  var slipped = List<Marker>(), crossing: Span? = none, reached = @reached(), made = @made
  for i, written in stitches {
    invariant reached == @reached() + loops_used_by(stitches[..i])
      and made == @made + loops_made_by(stitches[..i])
    invariant if @met.get(@next + slipped.size) is some(ahead) { ahead >= reached }
    invariant every marker in slipped { @has_slipped(marker, stitches, crossing is none) }

    while @met.get(@next + slipped.size) is some(was_at)
        and was_at < reached + written.stitch.uses() {
      invariant if @met.get(@next + slipped.size) is some(ahead) { ahead >= reached }

      if was_at > reached and crossing is none { crossing = written.span }

      // A marker keeps its place inside a cable. It comes after a decrease that crosses it, unless
      // that would drop it off the end of the row.
      is_last = reached + written.stitch.uses() >= @before
      furthest = if is_last { max(0, written.stitch.makes() - 1) } else { written.stitch.makes() }
      beyond = @set_aside + min(was_at - reached, furthest)
      slipped.push(Marker { index: @stitch_count + i, place: made + beyond, beyond, was_at })
    }

    (reached, made) = (reached + written.stitch.uses(), made + written.stitch.makes())
  }

  (slipped, crossing)
}

spec fn Needles.has_slipped(self, marker: Marker, stitches: [Written], is_clean: Bool) -> Bool {
  i = marker.index - @stitch_count
  0 <= i < stitches.size
    and marker.words is none
    and marker.place == @made + loops_made_by(stitches[..i]) + marker.beyond
    and if is_clean {
      marker.beyond == @set_aside and marker.was_at == @reached() + loops_used_by(stitches[..i])
    }
}

fn Needles.pass_over(edit self, end: Int) {
  proved require not @is_sound() and end >= @reached()

  while @met.get(@next) is some(was_at) and was_at < end {
    @behind.push(@unreached(was_at))
    @next += 1
  }

  @set_aside = end - @used
}

// A marker that's among loops that the row doesn't work.
fn Needles.unreached(self, was_at: Int) -> Marker {
  beyond = was_at - @used
  Marker { index: @stitch_count, place: @made + beyond, beyond, was_at }
}

fn Needles.marker_here(self, was_at: Int?, words: MarkerWords) -> Marker {
  Marker { index: @stitch_count, place: @made + @set_aside, beyond: @set_aside, was_at, words }
}

pub fn Needles.move_marker(edit self, words: MarkerWords) {
  claim @goes_on_from(old self) and @stretches == old @stretches

  if words.move == :place { return @place(words) }

  is_at_start = @own == :unslipped and @stitch_count == 0
  if @met.get(@next) == @reached() {
    @behind.push(@marker_here(@reached(), words))
    @next += 1
    if words.move == :remove { @marker_count -= 1 }
  } else if not is_at_start and @to_next_marker() != 0 {
    @miss(:not_here(@to_next_marker()), words.span)
  } else if words.move == :remove {
    @complain(:own_removed, words.span)
  } else {
    @own = if is_at_start { :slipped_at_start } else { :slipped_at_end }
  }
}

fn Needles.place(edit self, words: MarkerWords) {
  proved require words.move == :place

  if @marker_count == max_markers { @complain(:too_many, words.span) }
  if @marker_count >= max_followed { return }
  @behind.push(@marker_here(none, words))
  @marker_count += 1
}

// Once the needle has run out, what's wrong is that the row lacks stitches.
fn Needles.miss(edit self, snag: Snag, span: Span) {
  if @reached() <= @before { @complain(snag, span) }
}

fn Needles.complain(edit self, snag: Snag, span: Span) {
  if @trouble is none and not @is_lost { @trouble = Trouble { snag, span } }
  if snag != :too_many { @is_lost = true }
}

// Every marker of the row, once its instructions have run out.
pub fn Needles.markers(self) -> List<Marker> {
  claim result.filter_map(marker => marker.was_at) == @met
  claim every marker in result { marker.index <= @stitch_count }
  claim result.count(marker => not marker.is_removed()) == @marker_count
  claim if @is_sound() and @used == @before { result == @behind }

  @behind + @met[@next..].map(was_at => @unreached(was_at))
}
