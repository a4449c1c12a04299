import ./chart
import ./fabric
import ./helpers { counts, problems, ticks }
import ./pattern { read_pattern }
import ./picture
import ./yarn

test "the README's example adds up, and one more stitch takes the tick from just that size" {
  text = """
    Sizes: S (M, L)
    Cast on 19 (23, 27) sts.
    Row 1 (RS): k2, *yo, k2tog; rep from * to last st, k1.
    Row 2: purl.
    Repeat rows 1-2 3 (4, 5) more times.
    """
  expect problems([text]) == [] and ticks([text]) == [true, true, true]
  for size, (rows, count) in [(8, 19), (10, 23), (12, 27)] {
    expect counts([text], size: size) == List.filled(rows, count)
  }

  slipped = text.replace("23", "24")
  expect ticks([slipped]) == [true, false, true]
  expect problems([slipped]) == [
    "Row 1 [M] The 2-stitch repeat doesn't divide into 21 sts: remainder 1. The row has 24 sts, and would fit 23 or 25.",
  ]
}

test "sizes with the same fault share a line" {
  expect problems(["Sizes: S (M, L)", "CO 6 (6, 4)", "Row 1: k5"]) == [
    "Row 1 [S M] The row uses 5 of the 6 sts on the needle, with 1 left over.",
    "Row 1 [L] The row needs 5 sts, but the needle has 4, which is 1 short.",
  ]
}

test "a slip in a repeated row is listed once, where it first goes wrong" {
  expect problems(["CO 4", "Row 1: k4", "Row 2: kfb, p to end", "Rep rows 1-2 5 times"])
    == ["Row 1, repeat 1 [One size] The row uses 4 of the 5 sts on the needle, with 1 left over."]
}

test "no size is ticked while a line can't be read" {
  lines = ["CO 4 (6)", "Row 1: knit", "Now do something clever"]
  expect ticks(lines) == [false, false]
  expect problems(lines).size == 1
}

const fragments: List<Text> = [
  "CO 6 (7)",
  "CO 0",
  "Sizes: A (B)",
  "# Part",
  "Row 1: k",
  "Row 2 (RS): *k2tog, yo*",
  "Rows 3-5: k3",
  "Row 9: ?",
  "WS rows: p",
  "Odd rnds: *yo*",
  "Set-up row: kfb to end",
  "Next row: as row 1",
  "Rep rows 1-2 0 (2) times",
  "Rep row 3",
  "Bind off",
  "Row 4: k9 (2 sts)",
  "Row 6: *k999* 3 times",
  "Next rnd: *k2, pm*",
  "Next row: k1, pm, ssk to m, rm, k9, pm",
  "Next rnd: *k to 1 st before m, yo, k1, sm*",
  "Rep rows 1-2 until there are 8 (9) sts",
  "Rep row 0 until 0 sts remain",
]

test "whatever the lines are, they can be drawn" (picks: List<u8>) {
  pattern = read_pattern(picks.map(pick => fragments[pick % fragments.size]).join("\n"))
  for size, knitting in knit_every_size(pattern) {
    if knitting.rows.sum(row => row.after()) > 300 { continue }
    drawn = chart.chart_of(knitting)
    expect drawn.rows.all(
      row => row.offset >= 0 and row.offset + chart.strip_for(row.knitted).width <= drawn.width
    )
    _ = picture.picture_of("", drawn, chart.key_of(knitting), size)
    expect not yarn.drawing_of(fabric.fabric_of(drawn)).view_box.contains("NaN")
  }
}

test "whatever the lines are, a size is ticked just when the list has nothing against it" (
  picks: List<u8>,
) {
  pattern = read_pattern(picks.map(pick => fragments[pick % fragments.size]).join("\n"))
  knittings = knit_every_size(pattern)
  found = problems_in(pattern, knittings)
  for size, knitting in knittings {
    expect adds_up(pattern, knitting, size)
      == found.all(problem => not problem.sizes.is_empty() and not problem.sizes.has(size))
  }
}
