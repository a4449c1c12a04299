import ./chart { chart_of }
import ./helpers { knitted, ticks }
import ./samples { eyelet_rib }

test "a straight scarf isn't drawn on a slant" {
  expect [0, 1, 2].map(size => chart_of(knitted(eyelet_rib, size: size)).width) == [17, 22, 27]
  expect ticks(eyelet_rib) == [true, true, true]
}

test "a piece is upright if it loses stitches where it gained them, and leans if at the other edge" {
  (cast_on, gain, loss, width) = each(
    (21, "kfb across", "k2tog across", 42),
    (10, "k5, yo, k5", "k4, k2tog, k5", 11),
    (10, "k5, yo, k5", "k5, k2tog, k4", 11),
    (10, "k1, m1L, k to end", "k to last 2 sts, k2tog", 20),
  )
  text = "CO {cast_on}\nRow 1: {gain}\nRow 2: p\nRow 3: {loss}\nRow 4: p\nRep rows 1-4 9 more times"
  expect chart_of(knitted([text])).width == width and ticks([text]) == [true]
}

test "a sawtooth edging keeps its straight edge" {
  lines = [
    "Cast on 8 sts.",
    "Row 1: k5, yo, k2tog, yo, k1.",
    "Row 2: knit.",
    "Row 3: k6, yo, k2tog, yo, k1.",
    "Row 4: BO 2, k to end.",
    "Repeat rows 1-4 9 more times.",
  ]
  drawn = chart_of(knitted(lines))
  expect ticks(lines) == [true] and drawn.rows.size == 40 and drawn.width == 10
  expect drawn.rows.all(row => row.offset + chart.strip_for(row.knitted).width == 10)
}

// The left column of each row, from that of the first.
fn offsets(lines: [Str]) -> List<Int> {
  knitting = knitted(lines)
  expect knitting.rows.all(row => row.fits())
  rows = chart_of(knitting).rows
  rows.map(row => row.offset - rows[0].offset)
}

// This knitter ties a thread to each stitch that's gained, so as to lose that very one. Either loop
// of a kfb can be the one with the thread.
type Increase = yarn_over | kfb_first | kfb_second
data Gain { place: u8, increase: Increase }
data Loss { which: u8, with_next: Bool }
type Gains = List<Gain> where it.size <= 3
type Losses = List<Loss> where it.size <= 3
type Move = gain(Gains) | lose(Losses) | plain | mesh | horseshoe
type Moves = List<Move> where it.size <= 6

// `threads` says which loops have one, in the order that the next row meets them.
data Knitter { is_round: Bool, threads: List<Bool>, lines: List<Text> }

// It begins with `spare` more stitches, and loses one in each row until it has `count`.
fn cast_on(count: Int, is_round: Bool, spare: Int = 0) -> Knitter {
  lines: List<Text> = ["CO {count + spare}"]
  var knitter = Knitter { is_round, threads: List.filled(count, false), lines }
  for _ in 0..spare { knitter.write("k2tog, k") }
  knitter.write("k")
  knitter
}

fn Knitter.write(edit self, row: Str) {
  @lines.push("Next {if @is_round { "rnd" } else { "row" }}: {row}")
  if not @is_round { @threads.reverse() }
}

fn Knitter.gain(edit self, gains: [Gain]) {
  var stitches = List<Text>(), threads = List<Bool>()
  for i, has_thread in @threads {
    (words, made): (Str, List<Bool>) = match gains.first_where(
      gain => gain.place % @threads.size == i
    )?.increase {
      none => ("k1", [has_thread])
      some(:yarn_over) => ("yo, k1", [true, has_thread])
      some(:kfb_first) => ("kfb", [true, has_thread])
      some(:kfb_second) => ("kfb", [has_thread, true])
    }

    stitches.push(words)
    threads.extend(made)
  }

  @threads = threads
  @write(stitches.join(", "))
}

// A stitch with a thread is knitted together with the one on either side of it.
fn Knitter.lose(edit self, losses: [Loss]) {
  gained = List.filled_by(@threads.size, i => Int(i)).filter(i => @threads[i])
  if gained.is_empty() { return }

  pairs = losses.map(loss => {
    at = gained[loss.which % gained.size]
    if at == 0 or (loss.with_next and at + 1 < @threads.size) { at } else { at - 1 }
  })

  var stitches = List<Text>(), threads = List<Bool>(), i = 0
  while i < @threads.size {
    width = if pairs.has(i) { 2 } else { 1 }
    stitches.push(if width == 2 { "k2tog" } else { "k1" })
    threads.push(@threads[i..i + width].all(has_thread => has_thread))
    i += width
  }

  @threads = threads
  @write(stitches.join(", "))
}

// Lace keeps its count, so the chart has each of its stitches over the one in the same column.
fn Knitter.lace(edit self, unit: Str, width: Int) {
  @write("[{unit}] {@threads.size / width} times, k")
}

type Width = Int where 10 <= it <= 70
type Spare = Int where 0 <= it <= 3

test "a piece is back in its columns whenever it has lost just the stitches that it gained" (
  width: Width,
  spare: Spare,
  is_round: Bool,
  moves: Moves,
  last: Loss,
) {
  var knitter = cast_on(width, is_round, spare: spare)
  for move in moves {
    match move {
      :gain(gains) => knitter.gain(gains)
      :lose(losses) => knitter.lose(losses)
      :plain => knitter.write("k")
      :mesh => knitter.lace("yo, k2tog", 2)
      :horseshoe => knitter.lace("yo, k2, sk2p, k2, yo, k1", 8)
    }
  }

  while knitter.threads.has(true) { knitter.lose([last]) }
  drawn = offsets(knitter.lines)
  for i, row in knitted(knitter.lines).rows {
    if row.after() == width { expect drawn[i] == drawn[spare] }
  }
}

test "one stitch can be gained and lost anywhere in a piece of any width, whichever comes first" {
  (is_round, increase, with_next) = (each(false, true), each(Increase.all), each(false, true))
  for width in 1..=12 {
    for place in 0..width {
      var knitter = cast_on(width, is_round)
      knitter.gain([Gain { place: u8(place), increase }])
      knitter.lose([Loss { which: 0, with_next }])
      (gain, loss) = (knitter.lines[2], knitter.lines[3])
      expect offsets(knitter.lines + [gain, loss]) is [0, wide, 0, again, 0] and again == wide

      // With no row before it, the loss is worked from the same side as it was above.
      start: List<Text> = ["CO {width + 1}", if is_round { "Rnd 1: k" } else { "Row 1 (WS): k" }]
      drawn = offsets(start + [loss, gain, loss, gain])
      expect drawn[3] == drawn[1]

      // A kfb may be in the stitch next to the decrease, which isn't just where one was lost.
      if increase == :yarn_over { expect drawn[2] == 0 }
    }
  }
}

test "stitches come back to their columns however they're gained and lost" {
  (gain, loss) = each(
    ("kfb across", "k2tog across"),
    ("k2tog across", "kfb across"),
    ("k5, CO 3, k", "k5, BO 3, k"),
    ("k1, 2/2 RC, yo, k", "k4, k2tog, k"),
    ("k3, BO 3, k", "k3, CO 3, k"),
    ("k5, yo, k to last 2 sts, yo, k2tog", "k4, k2tog, k to last 2 sts, yo, k2tog"),
    ("k5, yo, k to last 3 sts, yo, k1, k2tog", "k4, k2tog, k to last 3 sts, yo, k1, k2tog"),
  )
  rows = ["CO {each(10, 14)}", "Rows 1, 3 and 5: k", "Row 2: {gain}", "Row 4: {loss}"]
  expect offsets(rows + ["Rep rows 2-5"]) is [0, _, _, _, 0, _, _, _, 0]
}

test "a piece that gains at one edge and loses at the other leans by a column each time" {
  (border, lace) = (each(0..=3), each("", "[yo, k2tog] twice, ", "[k2tog, yo] twice, "))
  narrowest = if not lace.is_empty() {
    2 * border + 12
  } else if border == 0 {
    3
  } else {
    2 * border + 4
  }

  for width in narrowest..narrowest + 8 {
    gain = "k{border}, m1, {lace}k"
    loss = "k{border}, {lace}k to last {border + 2} sts, k2tog, k"
    drawn = offsets(["CO {width}", "Rnd 1: {gain}", "Rnd 2: {loss}", "Rep rnds 1-2 3 times"])
    expect drawn == [0, 1, 1, 2, 2, 3, 3, 4]
  }
}

test "a piece that's begun at one corner and ended at the other isn't pulled back" {
  lines = ["CO {each(1..=3)}", "Rnds 1-20: kfb, k", "Rnds 21-40: k to last 2 sts, k2tog"]
  drawn = offsets(lines)
  expect drawn[39] - drawn[19] >= 18
}
