import ./chart
import ./fabric
import ./helpers { charted, counts, knitted, problems, ticks }
import ./pattern { read_pattern }
import ./picture
import ./yarn

test "a repeat is reported with its remainder, in just the sizes where it has one" {
  lines = ["Sizes: S (M, L)", "CO 11 (13, 2)", "Row 1: k1, *k2, p2; rep from * to last 2 sts, k2"]
  expect problems(lines) == [
    "Row 1 [M] The 4-stitch repeat doesn't divide into 10 sts: remainder 2. The row has 13 sts, and would fit 11 or 15.",
    "Row 1 [L] There's no room for this repeat. It needs 5 sts more.",
  ]
  expect ticks(lines) == [true, false, false]
}

test "a count is only suggested if it would fit" {
  expect problems(["CO 3", "Row 1: *k2, p2*"])[0]
    .ends_with("remainder 3. The row has 3 sts, and would fit 4.")
  expect problems(["CO 7", "Row 1: *k2, p2* to last st"])[0].ends_with("into 6 sts: remainder 2.")
}

test "sizes with the same fault share a line" {
  expect problems(["Sizes: S (M, L)", "CO 6 (6, 4)", "Row 1: k5"]) == [
    "Row 1 [S M] The row uses 5 of the 6 sts on the needle, with 1 left over.",
    "Row 1 [L] The row needs 5 sts, but the needle has 4, which is 1 short.",
  ]
}

test "a slip in a repeated row is listed once, where it first goes wrong" {
  expect problems(["CO 4", "Row 1: k4", "Row 2: kfb, p to end", "Rep rows 1-2 5 times"])
    == ["Row 1, repeat 1 [One size] The row uses 4 of the 5 sts on the needle, with 1 left over."]
}

test "a repeat that a size works 0 times doesn't make its row too long" {
  row = each("k4, [k2000, k1] 0 (1) times", "[k4, [k2000, k1] 0 (1) times] once")
  expect problems(["Sizes: S (M)", "CO 4", "Row 1: {row}"])
    == ["Row 1 [M] This row comes to more than 2000 stitches."]
}

test "no size is ticked while a line can't be read" {
  lines = ["CO 4 (6)", "Row 1: knit", "Now do something clever"]
  expect ticks(lines) == [false, false]
  expect problems(lines).size == 1
}

test "a rib with no star isn't charted as plain purl" {
  row = each("Rnd 1: k2, p2 around.", "Row 1: k1, p1 to last 2 sts, k2", "Row 1: p1, k1 tbl across")
  lines = ["Cast on 12 sts.", row]
  expect knitted(lines).rows.map(only => only.outcome is :unreadable) == [true]
  expect problems(lines).size == 1
  expect ticks(lines) == [false]
}

test "a row that says how far each stitch goes is still ticked" {
  (row, worked) = each(
    ("k2, p to end", "k k p p p p p p p p p p"),
    ("k1 tbl to end", "k tbl ".repeat(12).trim()),
    ("k2, k2tog to end", "k k k2tog k2tog k2tog k2tog k2tog"),
    ("(k2, p2) to end", "k k p p k k p p k k p p"),
    ("repeat knit two and purl two to end", "k k p p k k p p k k p p"),
  )
  lines = ["Cast on 12 sts.", "Row 1: {row}"]
  cells = chart.strip_for(knitted(lines).rows[0]).cells
  expect cells.reversed().map(cell => cell.square.symbol.short()).join(" ") == worked
  expect ticks(lines) == [true]
}

const fragments: List<Text> = [
  "CO 6 (7)",
  "CO 0",
  "Sizes: A (B)",
  "# Part",
  "Row 1: k",
  "Row 2 (RS): *k2tog, yo*",
  "Rows 3-5: k3",
  "Row 9: ?",
  "WS rows: p",
  "Odd rnds: *yo*",
  "Set-up row: kfb to end",
  "Next row: as row 1",
  "Rep rows 1-2 0 (2) times",
  "Rep row 3",
  "Bind off",
  "Row 4: k9 (2 sts)",
  "Row 6: *k999* 3 times",
  "Next rnd: *k2, pm*",
  "Next row: k1, pm, ssk to m, rm, k9, pm",
  "Next rnd: *k to 1 st before m, yo, k1, sm*",
  "Rep rows 1-2 until there are 8 (9) sts",
  "Rep row 0 until 0 sts remain",
]

test "whatever the lines are, they can be drawn" (picks: List<u8>) {
  pattern = read_pattern(picks.map(pick => fragments[pick % fragments.size]).join("\n"))
  for size, knitting in knit_every_size(pattern) {
    if knitting.rows.sum(row => row.after()) > 300 { continue }
    drawn = chart.chart_of(knitting)
    expect drawn.rows.all(
      row => row.offset >= 0 and row.offset + chart.strip_for(row.knitted).width <= drawn.width
    )
    _ = picture.picture_of("", drawn, chart.key_of(knitting), size)
    expect not yarn.drawing_of(fabric.fabric_of(drawn)).view_box.contains("NaN")
  }
}

test "whatever the lines are, a size is ticked just when the list has nothing against it" (
  picks: List<u8>,
) {
  pattern = read_pattern(picks.map(pick => fragments[pick % fragments.size]).join("\n"))
  knittings = knit_every_size(pattern)
  found = problems_in(pattern, knittings)
  for size, knitting in knittings {
    expect adds_up(pattern, knitting, size)
      == found.all(problem => not problem.sizes.is_empty() and not problem.sizes.has(size))
  }
}

test "a period or a unit after the sizes isn't one more size" {
  (list, sizes) = each(
    ("S (M, L).", "S M L"),
    ("S, M, L.", "S M L"),
    ("S (M) L", "S M L"),
    ("32 (36, 40) inches", "32 36 40"),
    ("32 (36, 40) in.", "32 36 40"),
    ("32.5 (36.5, 40.5) cm", "32.5 36.5 40.5"),
    ("0-3 (3-6, 6-12) months", "0-3 3-6 6-12"),
  )
  text = "Sizes: {list}\nCast on 10 (12, 14) sts.\nRow 1: knit."
  expect read_pattern(text).sizes.join(" ") == sizes and ticks([text]) == [true, true, true]
}

test "a dash between two sizes' numbers isn't a size with none" {
  refusal = "Put commas between the sizes' numbers. A dash stands for 0 only in a place of its own."
  expect problems(["Cast on 20 (24-28) sts.", "Row 1: knit."]) == ["Line 1 [] {refusal}"]
  expect problems(["Sizes: S (M, L, XL)", "CO 4", "Row 1: kfb, k", "Rep row 1 1 (2-3) more times"])
    == ["Line 4 [] {refusal}"]
}

test "knitting on the cast-on line isn't taken for a remark" {
  rest = each("join and knit 3 rnds", "join, k2tog", "using long-tail, then cast on 4 more")
  expect problems(["Cast on 20 sts, {rest}.", "Rnd 1: k20."]) == [
    "Line 1 [] Nothing else is worked on the cast-on line. Give this a row of its own, or move it to a “Note:” line.",
  ]
}

test "a count isn't suggested if an earlier part would take up the difference, or past the limit" {
  expect problems(["CO 20", "Row 1: k to last 5 sts, *k2, p2; rep from * to end"])
    == ["Row 1 [One size] The 4-stitch repeat doesn't divide into 5 sts: remainder 1."]
  expect problems(["CO 1999", "Row 1: *k3, p3*"])[0].ends_with("would fit 1998.")
}

const row_parts: List<Text> = [
  "k2",
  "yo",
  "k to last 5 sts",
  "p to end",
  "*k2, p1*",
  "*k2tog, k1* to last 2 sts",
]

test "a count near a remainder is suggested just when casting it on mends the row" {
  row = "Row 1: {each(row_parts)}, {each(row_parts)}, {each(row_parts)}"
  for cast_on in 0..12 {
    for problem in problems(["CO {cast_on}", row]) {
      (_, some(rest)) = problem.cut_text("remainder ") else continue
      fewer = cast_on - (rest.cut('.').0.to_int() else panic("no remainder"))
      mends = [fewer, fewer + 3].filter(count => problems(["CO {count}", row]) == [])
      expect (rest.cut_text("would fit ").1 else ".")
        == "{mends.map(count => "{count}").join(" or ")}."
    }
  }
}

test "a double yarn over doesn't end a repeat in plain words" {
  lines = each(
    ["Cast on 12 sts.", "Row 1: repeat k2tog, yo twice, ssk to end."],
    ["Cast on 14 sts.", "Row 1: k1, repeat k2tog, yarn over twice and ssk to the last stitch, k1."],
  )
  expect knitted(lines).rows.map(only => only.outcome is :unreadable) == [true]
  expect problems(lines) is [problem] and problem.contains("brackets")
  expect ticks(lines) == [false]
}

test "a repeat in plain words is still ticked if it's clear where it ends" {
  row = each(
    "repeat [k2tog, yo twice, ssk] to end",
    "k2, repeat yo and k2tog 3 times, k to end",
    "repeat k1, p1 twice, then repeat yo, k2tog to end",
  )
  lines = ["Cast on 12 sts.", "Row 1: {row}."]
  expect ticks(lines) == [true] and counts(lines) == [12]
}

test "decreases that are written in words don't become slipped stitches" {
  text = """
    Cast on 14 sts.
    Row 1: k2tog, k to last 2 sts, slip slip knit.
    Row 2: p2tog, p to last 2 sts, slip, slip, purl.
    Row 3: k to last 3 sts, slip, slip, slip, knit.
    Row 4: p to last 3 sts, slip slip slip purl.
    Row 5: sl1, sl1, k to end.
    """
  expect counts([text]) == [12, 10, 8, 6, 6] and ticks([text]) == [true]

  short = text
    .replace("slip, slip, slip, knit", "sssk")
    .replace("slip slip slip purl", "sssp")
    .replace("slip slip knit", "ssk")
    .replace("slip, slip, purl", "ssp")
  expect charted([text]) == charted([short])
}
