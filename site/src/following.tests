import ./chart { strip_for }
import ./helpers { between, blamed, knitted, problems, ticks }

const three_and_five = "Cast on 8 sts.\nRow 1: k3, pm, k5.\nRow 2: purl."

test "a marker stays between the same stitches, and a yarn over at it falls before it" {
  lines = [
    "Cast on 10 sts.",
    "Row 1: k3, place marker, k to end.",
    "Row 2: purl.",
    "Row 3: k3, yo, k to end.",
    "# Top",
    "Row 1: p7, yo, p to end.",
    "Row 2: kfb, k to last 2 sts, ssk",
    "Repeat rows 1-2.",
  ]
  expect between(lines) == ["3 | 7", "3 | 7", "4 | 7", "4 | 8", "5 | 7", "5 | 8", "6 | 7"]
  expect ticks(lines) == [true]
}

test "markers go by the side that a row is on, and a round doesn't turn them" {
  expect between(["CO 8", "Row 1 (WS): p3, pm, p5", "Rnds 2-3: kfb, k", "Row 4: pfb, p"])
    == ["5 | 3", "6 | 3", "7 | 3", "7 | 4"]
}

test "these leave their markers in place, or drop them at an end" {
  (row, left) = each(
    ("k1, k2tog, k to end", "2 | 5"),
    ("BO 4, k to end", "4"),
    ("k1, pm, k1, pm, k to end", "1 | 1 | 1 | 5"),
    ("pm, k3, pm, k5, pm", "3 | 0 | 5"),
    ("k3, BO to end", "3"),
  )
  lines = [three_and_five, "Row 3: {row}."]
  expect between(lines)[2] == left and ticks(lines) == [true]
}

test "a stitch can't take loops from both sides of a marker" {
  (row, words, left) = each(
    ("k2, k2tog, k to end", "k2tog", "3 | 4"),
    ("k1, 2/2 RC, k3", "2/2 RC", "3 | 5"),
    ("*k2tog, yo; rep from * to end", "k2tog", "3 | 5"),
  )
  lines = [three_and_five, "Row 3: {row}.", "Row 4: purl"]
  expect problems(lines)
    == ["Row 3 [One size] This stitch crosses a marker: it takes stitches from both sides of it."]
  expect blamed(lines) == [words] and ticks(lines) == [false]
  expect between(lines)[3] == left
}

test "a decrease that crosses a marker at the edge doesn't drop it" {
  row = each("k to last 2 sts, k2tog", "ssk, k to end")
  lines = ["CO 6", "Row 1: k1, pm, k4, pm, k1", "Row 2: {row}", "Row 3: k1, sm, k to m, sm, k1"]
  expect between(lines)[2] == "1 | 3 | 1" and problems(lines).size == 1
}

test "a marker is crossed only in the sizes where it's in the way" {
  expect ticks(["Cast on 8 (8)", "Rnd 1: k3 (4), pm, k to end", "Rnd 2: k2tog around"])
    == [false, true]
}

test "a row that's faulty, too long or unreadable passes its markers on" {
  row = each("k2", "k9", "k2, ?", "k2000, k1", "*k2, p1*")
  lines = [three_and_five, "Row 3: {row}.", "Row 4: p5, p2tog, p1"]
  expect between(lines)[2..] == ["3 | 5", "2 | 5"] and problems(lines).size == 1
}

test "a repeat that places markers has its remainder, whatever else is wrong" {
  expect problems(["CO 8", "Rnd 1: *k3, pm*"]) == [
    "Round 1 [One size] The 3-stitch repeat doesn't divide into 8 sts: remainder 2. The row has 8 sts, and would fit 6 or 9.",
  ]
  expect problems(["CO 9", "Rnd 1: k3, pm, k6", "Rnd 2: k2tog around"]) == [
    "Round 2 [One size] This stitch crosses a marker: it takes stitches from both sides of it.",
    "Round 2 [One size] The 2-stitch repeat doesn't divide into 9 sts: remainder 1.",
  ]
}

test "the needle can hold 200 markers, and the one after that is reported once" {
  lines: List<Str> = ["CO 300 (300)", "Row 1: [k1, pm] 199 (200) times, k", "Row 2: p1, pm, p"]
  expect ticks(lines) == [true, false] and blamed(lines) == ["pm"]
  expect problems(lines + ["Row 3: k1, pm, k", "Row 4: purl"]) == [
    "Row 2 [Size 2] This puts more than 200 markers on the needle.",
    "Row 3 [Size 1] This puts more than 200 markers on the needle.",
  ]
}

test "repeats of markers that multiply past any limit still come to an end" {
  row = "k1, [[[[pm, k0] 2000 times] 2000 times] 2000 times] 2000 times, k1"
  expect blamed(["CO 2", "Rows 1-3: {row}"]) == ["pm"]
}

test "a marker with a name can't be read" {
  row = each("k3, pm A, k5", "k3, place red marker, k5", "k3, pm1, k5")
  lines = [three_and_five, "Row 3: {row}."]
  expect knitted(lines).rows[2].outcome is :unreadable and problems(lines).size == 1
}

test "a marker can be slipped before an increase, or taken off" {
  (row, left) = each(
    ("k3, yo, sm, k to end", "4 | 5"),
    ("k3, slip the marker, yo, k to end", "3 | 6"),
    ("k3, sm, ssk, k to end", "3 | 4"),
    ("k3, rm, k to end", "8"),
    ("k3, remove marker, k1, pm, k to end", "4 | 4"),
    ("k3, pm, yo, sm, k5", "3 | 1 | 5"),
  )
  lines = [three_and_five, "Row 3: {row}."]
  expect between(lines)[2] == left and ticks(lines) == [true]
}

test "two markers in one place are slipped one at a time" {
  lines: List<Str> = ["CO 4", "Rnd 1: k1, pm twice, k3"]
  expect between(lines + ["Rnd 2: k1, sm, yo, k3"]) == ["1 | 0 | 3", "1 | 1 | 3"]
  expect between(lines + ["Rnd 2: k1, sm, rm, yo, k3"])[1] == "1 | 4"
  expect problems(lines + ["Rnd 2: k1, sm 3 times, k3"])
    == ["Round 2 [One size] There's no marker here. The next one is 3 sts further on."]
}

test "“sm” or “rm” with no marker says how far off the next is, and is the row's one problem" {
  move = each("sm", "rm")
  (row, said) = each(
    ("k2, {move}, k to end", ". The next one is 1 st further on."),
    ("{move}, k2, k2tog, k1, sm", ". The next one is 3 sts further on."),
    ("k4, {move}, k4", ", and none further on."),
    ("k5, pm, {move}, k3", ", and none further on."),
    ("k8, {move}", ", and none further on."),
  )
  lines = [three_and_five, "Row 3: {row}."]
  expect problems(lines) == ["Row 3 [One size] There's no marker here{said}"]
  expect blamed(lines) == [move] and ticks(lines) == [false]
  expect between(lines)[2].starts_with("3 | ")
}

test "a marker isn't missed just because the row has run out of stitches" {
  expect problems(["CO 8", "Rnd 1: k9, sm"])
    == ["Round 1 [One size] The row needs 9 sts, but the needle has 8, which is 1 short."]
}

test "a round's own marker can be slipped once at each end, and not removed" {
  expect ticks([
    "CO 4",
    "Rnds 1-2: {each("sm, k4", "k4, sm", "sm, yo, k to end, yo, sm", "sm, k4, sm")}",
  ]) == [true]

  (row, words, said) = each(
    ("sm, sm, k4", "sm", "There's no marker here. The next one is 4 sts further on."),
    ("yo, sm, k4", "sm", "There's no marker here. The next one is 4 sts further on."),
    ("k4, sm, sm", "sm", "There's no marker here, and none further on."),
    ("rm, k4", "rm", "This is the round's own marker, which can't be removed."),
    ("k4, rm", "rm", "This is the round's own marker, which can't be removed."),
    (
      "k4, sm, yo",
      "yo",
      "This comes after the marker that ends the round. Work it at the start of a round instead.",
    ),
  )
  expect problems(["CO 4", "Rnd 1: {row}"]) == ["Round 1 [One size] {said}"]
  expect blamed(["CO 4", "Rnd 1: {row}"]) == [words]
}

test "the marker on the cast-on line is the round's own" {
  remark = each(
    ", pm and join",
    ", place marker and join in the round.",
    ". PM, then join",
    " and pm, join",
  )
  lines = ["Cast on 4 sts{remark}", "Rnd 1: k4, sm"]
  expect between(lines) == ["4"] and ticks(lines) == [true]

  refused = each("pm", "pm A and join", "sm and join", "pm, join and k2")
  expect problems(["Cast on 4 sts, {refused}", "Rnd 1: k4"]) is [only]
    and only.starts_with("Line 1")
}

test "“to m” goes by the next marker that hasn't been slipped, from either side" {
  row_3 = each("Row 3: k to m, yo, sm, k to end.", "Row 3: k3, yo, k to end.")
  lines = [
    "Cast on 10 sts.",
    "Row 1: k3, pm, k to end.",
    "Row 2: k to m, sm, p to end.",
    row_3,
    "Row 4: purl.",
    "Row 5: knit to the marker, slip marker, yo, k to end.",
  ]
  expect between(lines) == ["3 | 7", "3 | 7", "4 | 7", "4 | 7", "4 | 8"] and ticks(lines) == [true]
}

test "“to m” may have nothing to do, and a stitch beyond the marker slips it" {
  (row, left) = each(
    ("k3, k to m, sm, ssk, k to end", "3 | 4"),
    ("k3, yo, kfb to m, sm, k to end", "4 | 5"),
    ("k to m, rm, k to end", "8"),
    ("k to 2 sts before m, k2tog, sm, k to end", "2 | 5"),
    ("k1, pm, kfb to m, k to end", "1 | 4 | 5"),
  )
  lines = [three_and_five, "Row 3: {row}."]
  expect between(lines)[2] == left and ticks(lines) == [true]
}

test "“to m” needs a marker ahead, with enough stitches before it" {
  (row, words, said) = each(
    (
      "k to 4 sts before m, k to end",
      "k to 4 sts before m",
      "This needs 4 sts before the marker, but has 3, which is 1 short.",
    ),
    ("k to m, sm, k to m", "k to m", "There's no marker ahead."),
    ("k4, p to m, sm, *k2, p1*", "p to m", "There's no marker ahead."),
    (
      "k3, *k2, p2* to m, sm, k5",
      "*k2, p2* to m",
      "There's no room for this repeat. It needs 4 sts more.",
    ),
  )
  lines = [three_and_five, "Row 3: {row}.", "Row 4: p5, sm, p3"]
  expect problems(lines) == ["Row 3 [One size] {said}"]
  expect blamed(lines) == [words] and ticks(lines) == [false]
}

test "a rib with no star can't run to a marker" {
  lines = [three_and_five, "Row 3: {each("k1, p2 to m", "k3, sm, pm A, k5")}."]
  expect knitted(lines).rows[2].outcome is :unreadable
  expect problems(lines).size == 1 and ticks(lines) == [false]
}

const edged: List<Str> = [
  "Sizes: S (M)",
  "Cast on 12 (13) sts.",
  "Row 1: k2, pm, k to last 2 sts, pm, k2.",
  "Row 2: k2, sm, p to m, sm, k2.",
]

test "a repeat has to fill the room before its marker" {
  lines = edged
    + ["Row 3: k2, sm, *yo, k2tog; rep from * to m, sm, k2.", "Row 4: k2, sm, p to m, sm, k2."]
  expect problems(lines)
    == ["Row 3 [M] The 2-stitch repeat doesn't divide into 9 sts: remainder 1."]
  expect ticks(lines) == [true, false] and between(lines, size: 1)[3] == "2 | 9 | 2"
}

test "after a remainder, the rest of the row is worked where the text means it to be" {
  lines = edged
    + ["Row 3: k2, sm, *k2, p2* to m, sm, yo, k1, pm, k1", "Row 4: k1, sm, k2, sm, p to m, k2"]
  expect problems(lines).size == 1 and between(lines, size: 1)[3] == "2 | 9 | 2 | 1"

  placed = ["CO 11", "Row 1: *k2, p2* to last 2 sts, pm, k2", "Row 2: k2, sm, p to end"]
  expect problems(placed).size == 1 and between(placed) == ["9 | 2", "9 | 2"]
}

test "each repeat that doesn't divide has its own remainder" {
  expect problems([three_and_five, "Row 3: *k1, p1* to m, sm, *k2, p1* to end"]) == [
    "Row 3 [One size] The 2-stitch repeat doesn't divide into 3 sts: remainder 1.",
    "Row 3 [One size] The 3-stitch repeat doesn't divide into 5 sts: remainder 2.",
  ]
}

test "“to m” reaches a round's own marker at its end, and not at its start" {
  lines = ["CO 6", "Rnd 1: k to 1 st before m, kfb, sm", "Rnd 2: sm, p to m"]
  expect between(lines) == ["7", "7"] and ticks(lines) == [true]
  expect problems(["CO 6", "Rnd 1: k to m, sm, k to m"])
    == ["Round 1 [One size] There's no marker ahead."]
}

fn raglan(how_far: Str) -> Text {
  [
    "Sizes: S (M)",
    "Cast on 40 (48) sts, place marker and join in the round.",
    "Rnd 1: k12 (16), pm, k8, pm, k12 (16), pm, k8.",
    "Rnd 2: *k1, m1L, k to 1 st before m, m1R, k1, sm; rep from * {how_far}.",
    "Rnd 3: knit.",
    "Repeat rnds 2-3 2 (4) more times. 64 (88) sts",
  ].join("\n")
}

test "a raglan grows at its markers in each size" {
  lines = [raglan(each("around", "3 more times"))]
  expect ticks(lines) == [true, true]
  expect between(lines).last() == "18 | 14 | 18 | 14"
  expect between(lines, size: 1).last() == "26 | 18 | 26 | 18"
  expect ticks([raglan("4 more times")]) == [false, false]
}

const crown: List<Str> = [
  "Sizes: S (M)",
  "Cast on 24 (32) sts.",
  "Rnd 1: *k6 (8), pm; rep from * around.",
]

const crown_decrease = "Rnd 2: *k to 2 sts before m, k2tog, sm; rep from * around."

test "a crown shrinks until there's one stitch between its markers" {
  lines = crown + [crown_decrease, "Repeat rnd 2 4 (6) more times."]
  expect ticks(lines) == [true, true]
  expect between(lines, size: each(0, 1)).last() == "1 | 1 | 1 | 1"

  too_far = crown + [crown_decrease, "Repeat rnd 2 5 (6) more times."]
  expect ticks(too_far) == [false, true]
  expect problems(too_far)
    == ["Round 2, repeat 5 [S] This needs 2 sts before the marker, but has 1, which is 1 short."]
}

test "removing every marker of a round gets to its own" {
  lines = crown + ["Rnd 2: *k to m, rm; rep from * around."]
  expect problems(lines)
    == ["Round 2 [S M] This is the round's own marker, which can't be removed."]
  expect blamed(lines) == ["rm"]
}

test "the stitches between two markers can be bound off, and cast on again" {
  lines = [
    "Cast on 10 sts.",
    "Row 1: k3, pm, k2, pm, k5.",
    "Row 2: p to m, sm, BO to m, sm, p to end.",
    "Row 3: k to m, sm, CO 2, sm, k to end.",
    "Row 4: [(k1, p1) to 1 st before m, k1, sm] once, [(p1, k1) to m, sm] once, p to end.",
  ]
  expect between(lines) == ["3 | 2 | 5", "3 | 0 | 5", "3 | 2 | 5", "3 | 2 | 5"]
  expect ticks(lines) == [true]
}

test "a repeat that varies in width has to land on its end" {
  (row, said) = each(
    ("*k to m; rep from * to end", "This repeat stops at a marker, so it never gets to the end."),
    (
      "*k to 1 st before m, yo* to end",
      "This repeat stops at a marker, so it never gets to the end.",
    ),
    ("*k to m, sm; rep from * to end", "There's no marker ahead."),
    (
      "*k to m, sm, k4* to last 3 sts, k3",
      "This repeat doesn't divide into 5 sts: remainder 5. Its last working goes 2 sts past its end.",
    ),
    ("k2, *k to m, sm* to last 6 sts, k6", "There's no room for this repeat. It needs 1 st more."),
  )
  lines = [three_and_five, "Row 3: {row}.", "Row 4: p to m, sm, p to end"]
  expect problems(lines) == ["Row 3 [One size] {said}"] and ticks(lines) == [false]
}

test "a repeat that runs past the end of a round has its remainder" {
  expect problems(crown + ["Rnd 2: *k to 1 st before m, m1R, k1, sm, k1, m1L; rep from * around"])
    == [
      "Round 2 [S] This repeat doesn't divide into 24 sts: remainder 5. Its last working goes 1 st past its end.",
      "Round 2 [M] This repeat doesn't divide into 32 sts: remainder 7. Its last working goes 1 st past its end.",
    ]
}

test "a working may cover no stitches, if it passes a marker" {
  lines = ["CO 4", "Rnd 1: k1, pm, pm, k3", "Rnd 2: *k to m, yo, sm; rep from * around"]
  expect between(lines)[1] == "2 | 1 | 4" and ticks(lines) == [true]
}

test "a row that runs out of markers still passes on the increases that it was meant to make" {
  lines = [three_and_five, "Row 3: *k1, m1, k to 1 st before m, m1, k1, sm*", "Row 4: p7, sm, p5"]
  expect problems(lines) == ["Row 3 [One size] There's no marker ahead."]
}

test "a repeat that doesn't divide in several workings is listed once" {
  lines = crown
    + ["Rnd 2: *[k2, p2] to m, sm; rep from * around", crown_decrease.replace("Rnd 2", "Rnd 3")]
  expect problems(lines)
    == ["Round 2 [S] The 4-stitch repeat doesn't divide into 6 sts: remainder 2."]
  expect between(lines)[2] == "5 | 5 | 5 | 5"
}

test "a repeat has one width in a size that skips its “to m”" {
  lines = [
    "CO 6 (6)",
    "Rnd 1: k2, pm, k4",
    "Rnd 2: *k1, [k to m] 0 (1) times*",
    "Row 3: *k1, [p to m] 0 times*",
  ]
  expect ticks(lines) == [true, true]
}

test "a row with markers is refused at the same limits" {
  lines: List<Str> = ["CO 1000 (1001)", "Rnd 1: k10, pm, k to end"]
  expect problems(lines + ["Rnd 2: *kfb to m, sm*"])
    == ["Round 2 [Size 2] This row comes to more than 2000 stitches."]
  expect ticks(lines + ["Rnd 2: [[[k to m] 2000 times] 2000 times] 2000 times, k to end"])
    == [true, true]
  expect problems(lines + ["Rnd 2: [[[k to m, yo] 2000 times] 2000 times] 2000 times"]).size == 1
}

fn largest(spacing: Int) -> Text {
  "Cast on 2000 sts.\nRnd 1: *k{spacing}, pm; rep from * around.\nRnds 2-1000: *k to m, sm; rep from * around."
}

test "the largest pattern can have a marker after every tenth stitch, but not every fifth" {
  set_time_limit(120s)
  expect ticks([largest(10)]) == [true]
  rows = knitted([largest(10)]).rows
  expect rows.size == 1000 and rows.all(row => row.markers_after().size == 199)
  expect [0, 1, 999].all(turn => strip_for(rows[turn]).markers.size == 199)

  expect problems([largest(5)])
    == ["Round 1 [One size] This puts more than 200 markers on the needle."]
  expect ticks([largest(5)]) == [false]
}
