import ./helpers { Few, knitted }

test "each size carries its own count from row to row" {
  lines = [
    "Cast on 6 (9) sts",
    "Row 1: k1, m1L, k to last st, m1R, k1",
    "Row 2: purl",
    "Rep rows 1-2 0 (1) more times",
    "Row 3: *k2tog; rep from * to end",
  ]
  expect knitted(lines, size: 0).rows.map(row => (row.after(), row.fits()))
    == [(8, true), (8, true), (4, true)]
  expect knitted(lines, size: 1).rows.map(row => (row.after(), row.fits()))
    == [(11, true), (11, true), (13, true), (13, true), (7, false)]
}

test "one slip doesn't spoil the rows above it" {
  rows = knitted([
    "CO 6", "Row 1: k7", "Row 2: p6", "Row 3: k5", "Row 4: p6", "Row 5: ?", "Row 6: p6",
  ]).rows
  expect rows.map(row => row.fits()) == [false, true, false, true, false, true]
}

// The rest of this file compares the whole path from text to counts with a plain knitter, who takes
// one stitch at a time and does no sums.
table Move | word: Str | takes: Int | gives: Int {
  plain    | "p1"      | 1          | 1
  hole     | "yo"      | 0          | 1
  pair     | "ssk"     | 2          | 1
  triple   | "k3tog"   | 3          | 1
  double   | "kfb"     | 1          | 2
}

// As in "yo, [ssk, p1] 1 (2) times".
data Phrase { first: Move, bracketed: (Move, Move), times: (Few, Few) }

// As in "…, *…; rep from * to last 2 sts, k2".
data Sentence { opening: Move, starred: Phrase, leaving: Few, closing: Few }

fn Sentence.text(self) -> Text {
  Phrase { first, bracketed, times } = @starred
  phrase = "{first.word}, [{bracketed.0.word}, {bracketed.1.word}] {times.0} ({times.1}) times"
  "{@opening.word}, *{phrase}; rep from * to last {@leaving} sts, k{@closing}"
}

// The stitches on the right needle at the end, or none if the knitter gets stuck.
fn Sentence.by_hand(self, size: Size, on_needle: Int) -> Int? {
  var left = on_needle - @opening.takes, right = @opening.gives
  var moves: List<Move> = [@starred.first]
  for _ in 0..(if size == 0 { @starred.times.0 } else { @starred.times.1 }) {
    moves.extend([@starred.bracketed.0, @starred.bracketed.1])
  }

  if moves.all(move => move.takes == 0) { return none }
  loop {
    for move in moves { (left, right) = (left - move.takes, right + move.gives) }
    if left < @leaving { return none }
    if left == @leaving { break }
  }

  if left == @closing { right + @closing } else { none }
}

test "a plain knitter gets stuck at just the rows that don't fit" (
  first: Sentence,
  second: Sentence,
) {
  for cast_on in 0..20 {
    lines = ["CO {cast_on} ({cast_on + 20})", "Row 1: {first.text()}", "Row 2: {second.text()}"]
    for size in 0..2 {
      var on_needle = cast_on + 20 * size
      for i, row in knitted([lines.join("\n")], size: size).rows {
        after = (if i == 0 { first } else { second }).by_hand(size, on_needle)
        expect row.fits() == (after is not none)
        on_needle = after else break
        expect row.after() == on_needle
      }
    }
  }
}
