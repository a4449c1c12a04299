// What's said of a row that doesn't fit.
import ./helpers { problems, ticks }

test "a repeat is reported with its remainder, in just the sizes where it has one" {
  lines = ["Sizes: S (M, L)", "CO 11 (13, 2)", "Row 1: k1, *k2, p2; rep from * to last 2 sts, k2"]
  expect problems(lines) == [
    "Row 1 [M] The 4-stitch repeat doesn't divide into 10 sts: remainder 2. The row has 13 sts, and would fit 11 or 15.",
    "Row 1 [L] There's no room for this repeat. It needs 5 sts more.",
  ]
  expect ticks(lines) == [true, false, false]
}

test "a count is only suggested if it would fit" {
  expect problems(["CO 3", "Row 1: *k2, p2*"])[0]
    .ends_with("remainder 3. The row has 3 sts, and would fit 4.")
  expect problems(["CO 7", "Row 1: *k2, p2* to last st"])[0].ends_with("into 6 sts: remainder 2.")
}

test "a count isn't suggested if an earlier part would take up the difference, or past the limit" {
  expect problems(["CO 20", "Row 1: k to last 5 sts, *k2, p2; rep from * to end"])
    == ["Row 1 [One size] The 4-stitch repeat doesn't divide into 5 sts: remainder 1."]
  expect problems(["CO 1999", "Row 1: *k3, p3*"])[0].ends_with("would fit 1998.")
}

const row_parts: List<Text> = [
  "k2",
  "yo",
  "k to last 5 sts",
  "p to end",
  "*k2, p1*",
  "*k2tog, k1* to last 2 sts",
]

test "a count near a remainder is suggested just when casting it on mends the row" {
  row = "Row 1: {each(row_parts)}, {each(row_parts)}, {each(row_parts)}"
  for cast_on in 0..12 {
    for problem in problems(["CO {cast_on}", row]) {
      (_, some(rest)) = problem.cut_text("remainder ") else continue
      fewer = cast_on - (rest.cut('.').0.to_int() else panic("no remainder"))
      mends = [fewer, fewer + 3].filter(count => problems(["CO {count}", row]) == [])
      expect (rest.cut_text("would fit ").1 else ".")
        == "{mends.map(count => "{count}").join(" or ")}."
    }
  }
}

test "a repeat that a size works 0 times doesn't make its row too long" {
  row = each("k4, [k2000, k1] 0 (1) times", "[k4, [k2000, k1] 0 (1) times] once")
  expect problems(["Sizes: S (M)", "CO 4", "Row 1: {row}"])
    == ["Row 1 [M] This row comes to more than 2000 stitches."]
}
