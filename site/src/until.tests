import ./chart { chart_of }
import ./counts as tallies { tallies_of }
import ./examples { text_of }
import ./following { between }
import ./knitting { Knitting }
import ./pattern { read_pattern }
import ./picture
import ./review { counts, knit_every_size, problems, ticks }

// The two texts have the same counts, and the same chart in each size.
fn expect_alike(text: Str, written_out: Str) {
  (ours, theirs) = (read_pattern(text), read_pattern(written_out))
  (knittings, others) = (knit_every_size(ours), knit_every_size(theirs))
  expect ours.rows.map(row => row.name()) == theirs.rows.map(row => row.name())
  expect tallies_of(knittings, ours.rows.size) == tallies_of(others, theirs.rows.size)
  for size, knitting in knittings { expect drawn(knitting, size) == drawn(others[size], size) }
}

fn drawn(knitting: Knitting, size: Size) -> Text {
  picture.picture_of("", chart_of(knitting), chart.key_of(knitting), size)
}

const sleeve: List<Text> = [
  "Sizes: S (M, L)",
  "Cast on 10 (12, 14) sts.",
  "Row 1: k1, m1L, k to last st, m1R, k1.",
  "Row 2: purl.",
]

test "each size repeats its rows until it has its own number, and no more if it has it already" {
  lines = sleeve + ["Repeat rows 1-2 until there are 12 (18, 24) sts."]
  expect ticks(lines) == [true, true, true]
  expect [0, 1, 2].map(size => Int(counts(lines, size: size).size)) == [2, 6, 10]
  expect_alike(lines.join("\n"), sleeve.join("\n") + "\nRepeat rows 1-2 0 (2, 4) more times.")
}

test "a crown's one round is repeated until 8 stitches remain in all" {
  lines = [
    "Sizes: S (M)",
    "Cast on 24 (32) sts.",
    "Rnd 1: *k6 (8), pm; rep from * around.",
    "Rnd 2: *k to 2 sts before m, k2tog, sm; rep from * around.",
    "Rep rnd 2 until 8 sts remain.",
    "Bind off.",
  ]
  expect ticks(lines) == [true, true]
  expect counts(lines) == [24, 20, 16, 12, 8, 0]
  expect counts(lines, size: 1) == [32, 28, 24, 20, 16, 12, 8, 0]
  expect between(lines)[4] == "2 | 2 | 2 | 2" and between(lines, size: 1)[6] == "2 | 2 | 2 | 2"
}

test "a pattern can increase until one count, and then decrease until another" {
  lines = [
    "Cast on 3 sts.",
    "Row 1: kfb, k to end.",
    "Row 2: knit.",
    "Repeat rows 1-2 until you have 6 sts on the needle.",
    "Row 3: k2tog, k to end.",
    "Row 4: knit.",
    "Repeat rows 3-4 until 3 sts remain.",
  ]
  expect ticks(lines) == [true] and counts(lines) == [4, 4, 5, 5, 6, 6, 5, 5, 4, 4, 3, 3]
}

test "the count is looked at only after the last of the rows" {
  lines = [
    "Cast on 10 sts.",
    "Row 1: k1, yo, k1, yo, k to end.",
    "Row 2: p2tog, p to end.",
    "Repeat rows 1-2 until there are 14 sts.",
  ]
  expect ticks(lines) == [true] and counts(lines) == [12, 11, 13, 12, 14, 13, 15, 14]
}

test "rounds may add more each time" {
  lines = [
    "Cast on 8 sts.",
    "Rnd 1: *kfb; rep from * around.",
    "Rnd 2: knit.",
    "Repeat rnds 1-2 until there are 128 sts.",
  ]
  expect ticks(lines) == [true] and counts(lines) == [16, 16, 32, 32, 64, 64, 128, 128]
}

pub fn raglan_with_until() -> Text {
  lines = text_of(:raglan).lines()
  lines[..lines.size - 1].join("\n") + "\nRepeat rnds 1-2 until there are 96 (116, 128, 144) sts."
}

test "the raglan is the same with “until” as with its numbers of times" {
  expect ticks([raglan_with_until()]) == [true, true, true, true]
  expect_alike(raglan_with_until(), text_of(:raglan))
}

test "an “until” that can't be read is a problem on its line, and no size is ticked" {
  lines = sleeve + [
    each(
      "Repeat rows 1-2 until piece measures 10 cm.",
      "Repeat rows 1-2 twice until there are 16 (18, 20) sts.",
      "Repeat rows 1-2 until there are 12 (18, 24) sts between markers.",
      "Repeat rows 1-2 until there are 12 (18) sts.",
    ),
  ]
  expect problems(lines) is [problem] and problem.starts_with("Line 5 [] ")
  expect ticks(lines) == [false, false, false]
}

test "a total after “until” is checked too" {
  expect problems(sleeve + ["Repeat rows 1-2 until there are 20 sts. 20 (22, 20) sts"])
    == ["Row 2, repeat 3 [M] The text says 22 sts, but the row leaves 20."]
}
