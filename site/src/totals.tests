// The counts that the text gives, at the end of a row or after a repeat.
import ./helpers { Few, problems, ticks }
import ./pattern { read_pattern }
import ./review { knit_every_size, problems_in }

test "the counts and sides in the text are checked" {
  expect problems([
    "Sizes: S (M)",
    "CO 4 (6)",
    "Row 1 (RS): k2tog, k to end (3 (4) sts)",
    "Row 2 (RS): kfb, k to end (1 st inc)",
    "Row 3: kfb, k to end (1 st decreased)",
  ])
    == [
      "Row 1 [M] The text says 4 sts, but the row leaves 5.",
      "Row 2 [S M] The text says RS, but this row falls on the WS.",
      "Row 3 [S] The text says 1 st decreased, but the row goes from 4 to 5.",
      "Row 3 [M] The text says 1 st decreased, but the row goes from 6 to 7.",
    ]
}

test "a row's total isn't expected again when the row is repeated" {
  expect problems([
    "CO 4",
    "Row 1: kfb, k (5 sts)",
    "Row 2: as row 1",
    "Rep rows 1-2",
    "Rows 3-4: kfb, k (10 sts)",
  ]) == []
}

test "a total on “Rows 3 and 1” is for row 3" {
  expect problems(["CO 4", "Rows 3 and 1: kfb, k to end (6 sts)", "Row 2: purl"]) == []
}

test "the order in which a label lists its rows doesn't change which total is right" {
  (a, b, c) = (each(1..=3), each(1..=3), each(1..=3))
  if Set.of([a, b, c]).size < 3 { return }
  for total in 4..=8 {
    expect ticks(["CO 4", "Rows {a}, {b} and {c}: kfb, k to end ({total} sts)"]) == [total == 7]
  }
}

test "a total on “Row 1 and all RS rows” is checked on each of those rows" {
  expect problems(["CO 4", "Row 1 and all RS rows: kfb, k to end (5 sts)", "Rows 2 and 4: purl"])
    == ["Row 3 [One size] The text says 5 sts, but the row leaves 6."]
}

test "the total after a repeat is checked where each size stops" {
  lines: List<Str> = ["Sizes: S (M, L)", "CO 4", "Row 1: kfb, k"]
  expect problems(lines + ["Rep row 1 0 (1, 3) more times. 5 (6, 8) sts"]) == []
  expect problems(lines + ["Rep row 1 0 (1, 3) more times (6 sts)"]) == [
    "Row 1 [S] The text says 6 sts, but the row leaves 5.",
    "Row 1, repeat 3 [L] The text says 6 sts, but the row leaves 8.",
  ]
}

test "a total is checked in a size that knits neither its repeat nor the one before" {
  lines: List<Str> = ["Sizes: S (M)", "CO 4 (6)", "Row 1: k", "Rep row 1 0 (1) more times"]
  expect problems(lines + ["Rep row 1 0 (1) more times. 99 (6) sts"])
    == ["Row 1 [S] The text says 99 sts, but the row leaves 4."]
}

// A repeat of an increase row in two sizes, and how far out each size's total is.
data Shaping { small: Few, large: Few, small_slip: Few, large_slip: Few }
type Shapings = List<Shaping> where it.size <= 4

test "every wrong total after a repeat is listed, and no right one" (shapings: Shapings) {
  var lines: List<Text> = ["Sizes: S (L)", "CO 4 (8)", "Row 1: kfb, k to end"]
  var small = 5, large = 9, wrong = List<(Int, Int)>()
  for shaping in shapings {
    (small, large) = (small + shaping.small, large + shaping.large)
    total = "{small + shaping.small_slip} ({large + shaping.large_slip}) sts"
    lines.push("Rep row 1 {shaping.small} ({shaping.large}) more times. {total}")
    if shaping.small_slip > 0 { wrong.push((lines.size, 0)) }
    if shaping.large_slip > 0 { wrong.push((lines.size, 1)) }
  }

  pattern = read_pattern(lines.join("\n"))
  listed = problems_in(pattern, knit_every_size(pattern))
    .flat_map(problem => problem.sizes.map(size => (Int(problem.span.line), Int(size))))
  expect pattern.mistakes == [] and listed.sorted() == wrong
}
