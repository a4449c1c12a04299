// Compares the whole path from text to markers with a plain knitter, who has real needles, takes
// one thing off the left needle at a time, and stops at the first thing that can't be done.
import random
import ./chart { strip_for }
import ./helpers { knitted }

table Plain | word: Str | takes: Int | gives: Int {
  single    | "p1"      | 1          | 1
  hole      | "yo"      | 0          | 1
  pair      | "ssk"     | 2          | 1
  triple    | "k3tog"   | 3          | 1
  double    | "kfb"     | 1          | 2
  twist     | "RT"      | 2          | 2
  bound     | "BO 1"    | 1          | 0
}

type Until = times(Int) | last(Int) | before_marker(Int)
type Said = stitch(Plain) | pm | sm | rm | group(inner: List<Said>, until: Until, is_starred: Bool)

fn text_of(said: Said) -> Text {
  match said {
    :stitch(plain) => plain.word
    :pm => "pm"
    :sm => "sm"
    :rm => "rm"
    :group(inner, until, is_starred) => {
      body = inner.map(text_of).join(", ")
      (if is_starred { "*{body}* " } else { "[{body}] " }) + match until {
        :times(times) => "{times} times"
        :last(count) => "to last {count} sts"
        :before_marker(0) => "to m"
        :before_marker(count) => "to {count} sts before m"
      }
    }
  }
}

type Thing = live_loop | ring | own_ring

// What stopped the knitter, if it was a problem at a marker.
data Stopped { snag: Snag? = none }

// Both needles are listed in the order of working.
data Knitter { left: List<Thing>, right: List<Thing> = [], may_slip_own: Bool, is_round: Bool }

fn Knitter.loops_left(self) -> Int { @left.count(thing => thing == :live_loop) }

fn Knitter.next_ring(self) -> Int? { @left.find_where(thing => thing != :live_loop) }

fn Knitter.knit(edit self, plain: Plain) {
  if @is_round and @left.is_empty() { fail Stopped {} }
  @may_slip_own = false
  if plain.takes > 0 {
    while @left.first() == some(:ring) { @right.push(@left.remove(0)) }
  }

  for _ in 0..plain.takes {
    if @left.first() == some(:ring) { fail Stopped { snag: :crossed } }
    if @left.first() != some(:live_loop) { fail Stopped {} }
    _ = @left.remove(0)
  }

  for _ in 0..plain.gives { @right.push(:live_loop) }
}

fn Knitter.follow(edit self, said: Said) fails Stopped {
  match said {
    :stitch(plain) => @knit(plain)
    :pm => @right.push(:ring)
    :sm | :rm => if @may_slip_own or @left.first() == some(:own_ring) {
      if said == :rm { fail Stopped { snag: :own_removed } }
      if @may_slip_own { @may_slip_own = false } else { @left.clear() }
    } else if @left.first() == some(:ring) {
      _ = @left.remove(0)
      if said == :sm { @right.push(:ring) }
    } else {
      fail Stopped { snag: :not_here(@next_ring()) }
    }
    :group(inner, :times(times), _) => for _ in 0..times {
      for step in inner { @follow(step) }
    }
    :group(inner, :last(count), is_starred) => @repeat(inner, count, is_starred)
    :group(inner, :before_marker(count), is_starred) => {
      room = @next_ring() else fail Stopped { snag: :none_ahead }
      if room < count { fail Stopped { snag: :too_near(count, count - room) } }
      @repeat(inner, @loops_left() - room + count, is_starred)
    }
  }
}

fn can_use_a_loop(said: Said) -> Bool {
  match said {
    :stitch(plain) => plain.takes > 0
    :group(inner, :times(times), _) => times > 0 and inner.any(can_use_a_loop)
    :group(_, _, _) => true
    else => false
  }
}

fn Knitter.repeat(edit self, inner: [Said], leaving: Int, is_starred: Bool) fails Stopped {
  if not inner.any(can_use_a_loop) { fail Stopped {} }
  var is_due = is_starred
  while is_due or @loops_left() > leaving {
    before = (@left.size, @may_slip_own)
    for step in inner { @follow(step) }
    if (@left.size, @may_slip_own) == before and @loops_left() != leaving { fail Stopped {} }
    is_due = false
  }

  if @loops_left() != leaving { fail Stopped {} }
}

// The needle after a row. Both are as a front row meets them.
fn by_hand(needle: [Thing], row: [Said], is_round: Bool, is_back: Bool) -> List<Thing>
    fails Stopped {
  var knitter = Knitter { left: needle, may_slip_own: is_round, is_round }
  if is_back { knitter.left.reverse() }
  if is_round { knitter.left.push(:own_ring) }
  for said in row { knitter.follow(said) }
  if knitter.loops_left() > 0 { fail Stopped {} }

  var things = knitter.right
  while things.first() == some(:ring) { _ = things.remove(0) }
  while things.last() == some(:ring) { _ = things.pop() }
  if is_back { things.reverse() }
  things
}

fn sections_of(needle: [Thing]) -> List<Int> {
  var sections: List<Int> = [0]
  for thing in needle {
    if thing == :ring { sections.push(0) } else { sections[sections.size - 1] += 1 }
  }

  sections
}

fn draw(edit rng: random.Rng, depth: Int) -> Said {
  match rng.below(if depth < 3 { 12 } else { 7 }) {
    0..=3 => :stitch(Plain.all[rng.below(Plain.all.size)])
    4 => :pm
    5 => :sm
    6 => if rng.below(2) == 0 { :rm } else { :pm }
    7 | 8 => :group([:stitch(:single)], :before_marker(rng.below(5) / 2), false)
    else => {
      var inner = List<Said>()
      for _ in 0..=rng.below(3) { inner.push(draw(edit rng, depth + 1)) }
      if rng.below(3) == 0 {
        inner.extend([:group([:stitch(:single)], :before_marker(0), false), :sm])
      }

      until: Until = match rng.below(if depth == 0 { 4 } else { 2 }) {
        0 => :times(rng.below(4))
        1 => :before_marker(rng.below(2))
        else => :last(rng.below(5) / 2)
      }

      :group(inner, until, depth == 0 and rng.below(2) == 0)
    }
  }
}

test "a plain knitter finishes just the rows that fit, and has the same markers" (seed: u32) {
  var rng = random.new(seed)
  var lines: List<Text> = ["Cast on 12", "Rnd 1: k3, pm, k4, pm, k5"]
  var needle = List.filled(14, Thing.live_loop), was_front = true
  (needle[3], needle[8]) = (:ring, :ring)
  for _ in 0..40 {
    var row = List<Said>()
    for _ in 0..=rng.below(3) { row.push(draw(edit rng, 0)) }
    if rng.below(4) > 0 { row.push(:group([:stitch(:single)], :last(0), false)) }
    is_round = rng.below(2) == 0
    is_back = not is_round and was_front
    line = "Next {if is_round { "rnd" } else { "row" }}: {row.map(text_of).join(", ")}"
    last = knitted(lines + [line]).rows.last() else panic("no rows")
    :worked(worked) = last.outcome else panic("“{line}” wasn't worked")

    // Even a faulty row leaves its markers in order, and none at an end.
    sections = last.sections()
    expect sections.all(count => count >= 0)
    expect sections.size == 1 or (sections[0] > 0 and sections[sections.size - 1] > 0)

    strip = strip_for(last)
    expect strip.markers.size == sections.size - 1
    expect strip.markers.all(drawn => 0 < drawn.column < strip.width)

    after = by_hand(needle, row, is_round, is_back) catch stopped {
      expect not last.fits()

      // The knitter begins a last working that can't be finished, where the page sees a remainder.
      if stopped.snag is not none and worked.stretches.all(stretch => stretch.misfit is none) {
        expect worked.trouble?.snag == stopped.snag
      }

      continue
    }

    expect last.fits() and sections == sections_of(after)
    if 4 <= last.after() <= 30 and after.size <= 40 {
      lines.push(line)
      (needle, was_front) = (after, not is_back)
    }
  }
}
