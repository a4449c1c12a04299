// Where a bind-off comes among the rows, and what can follow it.
import ./helpers {
  between, charted, counts, knitted, names, numbers, order_of, problems, sides, ticks,
}
import ./instructions { Span }
import ./pattern { read_pattern }
import ./review { knit_every_size }
import ./samples { Picks, eyelets, mixed, mixed_lines, needs_label }
import ./words { Mistake }

test "a plain bind-off follows the last written row, while “Next row” keeps its place" {
  lines: List<Str> = [
    "Cast on 9 sts.",
    "Row 1 and all WS rows: purl.",
    "Row 2: knit.",
    "Row 4: k2tog, k to end.",
  ]

  plain = lines + ["Bind off."]
  expect numbers(plain) == [1, 2, 3, 4, 5]
  expect sides(plain) == "WS RS WS RS WS"
  expect counts(plain) == [9, 9, 9, 8, 0]
  expect problems(plain) == [] and ticks(plain) == [true]

  labeled = lines + ["Next row (RS): bind off."]
  expect counts(labeled) == [9, 9, 9, 8, 8, 0]
  expect problems(labeled) == [] and ticks(labeled) == [true]
}

test "a bind-off follows the row that completes a pair" {
  lines = [
    "Cast on 9 sts.",
    "Row 1 (RS): knit.",
    "Row 2 and all WS rows: purl.",
    "Row 3: knit.",
    "Bind off.",
  ]
  expect sides(lines) == "RS WS RS WS RS"
  expect counts(lines) == [9, 9, 9, 9, 0]
  expect problems(lines) == [] and ticks(lines) == [true]
}

test "a bind-off keeps both of “RS rows” and “WS rows”" {
  lines = ["Cast on 9 sts.", "RS rows: knit.", "WS rows: purl.", "Bind off."]
  expect sides(lines) == "RS WS RS"
  expect charted(lines)[..2] == ["k k k k k k k k k", "k k k k k k k k k"]
  expect counts(lines) == [9, 9, 0]
  expect problems(lines) == [] and ticks(lines) == [true]
}

test "a bind-off straight after a repeat is the very next row" {
  lines = eyelets + ["Bind off."]
  rows = knitted(lines).rows
  expect rows.size == 13
  expect (rows[12].before, rows[12].after(), rows[12].side) == (9, 0, :back)
  expect problems(lines) == []
}

test "a bind-off doesn't bring an increase round with it" {
  lines: List<Str> = ["Cast on 8 sts.", "Rnd 1 and all odd rnds: kfb, k to end.", "Rnd 2: purl."]
  expect counts(lines) == [9, 9]

  finished = lines + [each("Bind off.", "BO all sts", "Cast off to end (0 sts)", "Bind off 9 sts.")]
  expect names(finished) == ["Round 1", "Round 2", "Round 3"]
  expect counts(finished) == [9, 9, 0]
  expect problems(finished) == [] and ticks(finished) == [true]
}

test "nothing follows a bind-off" {
  expect order_of(["Row 1: k", "WS rows: p", "Bind off."]) == "1@1 2@2 3@3"
  expect order_of(["Even rows: p", each("Row 1: bind off", "Row 1: BO 4 (6)")]) == "1@2 -@1"
  expect order_of(["Odd rows: p", "Row 2: bind off", "Rep rows 2-3"])
    == "There's no row 3 above this to repeat."
}

test "only a line with no label that binds off everything has no row filled in for it" {
  rows: List<Str> = ["Odd rows: p", "Row 2: k"]
  all = each("Bind off", "BO 4 (6) sts", "BO 2, BO to end", "*BO 2; rep from * to end")
  expect order_of(rows + [all]) == "1@1 2@2 3@3"
  expect order_of(["Row 1: k", "Even rows: p", all]) == "1@1 2@2 3@3"

  other = each("Next row: bind off", "BO 2, k to end", "BO to last st", "*BO 1, k1; rep from *")
  expect order_of(rows + [other]) == "1@1 2@2 3@1 4@3"
}

test "the rows below a bind-off can still be written after it" {
  expect order_of(["Row 1: k", "Row 3: k", "Bind off", each("WS rows: p", "Row 2: p")])
    == "1@1 2@4 3@2 4@3"
}

test "a row that binds off and removes its markers is a bind-off, and one of markers alone isn't" {
  lines: List<Str> = ["CO 4", "Rnd 1 and all odd rnds: k", "Rnd 2: k1, pm, k3"]
  expect between(lines + ["BO 1, rm, BO to end"]) == ["4", "1 | 3", "0"]
  expect between(lines + ["pm"]).size == 4
}

// Even a pattern that has problems keeps them as they were. It gains one only if some sizes end on
// a round and others don't, since the bind-off then needs a label.
fn expect_one_more_row(lines: [Text]) {
  before = read_pattern(lines.join("\n"))
  after = read_pattern(lines.join("\n") + "\nBind off.")
  endings = Set.of(
    knit_every_size(before).map(knitting => knitting.rows.last()?.planned.is_round else false)
  )
  line = lines.join("\n").lines().size + 1
  gained = Mistake { span: Span { line, start: 0, end: 4 }, message: needs_label }
  expect after.mistakes == before.mistakes + if endings.size > 1 { [gained] } else { [] }

  finished = knit_every_size(after)
  for size, knitting in knit_every_size(before) {
    (rows, below) = (finished[size].rows, knitting.rows.size)
    expect rows.size == below + 1
    expect rows[..below] == knitting.rows
    expect rows[below].fits() and rows[below].after() == 0
  }
}

test "a last “Bind off” adds one row in every size, and changes none below it" (picks: Picks) {
  expect_one_more_row(mixed_lines(picks))
}

test "“Bind off” adds one row to a short section, whatever row the one before it ends on" {
  before = each("Rnd 1: k", "Rows 1-2: k", "Rows 1-2: k\nRep rows 1-2", "Row 1: k\nRep row 1")
  expect_one_more_row(["Cast on 4 (6, 8)", before, "# Top", each(mixed), each(mixed)])
}

test "“Bind off” adds one row right up to the limit on rows" {
  expect_one_more_row(["Cast on 2", "Odd rows: p", "Rows 1-998: k"])
  expect_one_more_row(["Cast on 2", "Odd rows: p", "Rows 1-999: k"])
  expect problems(["Cast on 2", "Rows 1-1000: k", "Bind off."])
    == ["Line 3 [] A pattern can have up to 1000 rows."]
}

const bound_off: List<Str> = ["Cast on 8 sts.", "Row 1: knit.", "Bind off.", "# Sleeve"]
const empty_needle = "There are no stitches on the needle."

test "a sleeve with no stitches isn't ticked" {
  expect problems(bound_off + ["Row 1: knit."]) == ["Sleeve, row 1 [One size] {empty_needle}"]
  expect ticks(bound_off + ["Row 1: knit."]) == [false]
}

test "a row on an empty needle keeps just the problem that it already has" {
  (row, problem) = each(
    ("Row 1: k4.", "The row needs 4 sts, but the needle has 0, which is 4 short."),
    ("Row 1: *k1, p1; rep from *", "There's no room for this repeat. It needs 2 sts more."),
    ("Row 1: knit (8 sts)", "The text says 8 sts, but the row leaves 0."),
    ("Row 1 (WS): knit", "The text says WS, but this row falls on the RS."),
  )
  expect problems(bound_off + [row]) == ["Sleeve, row 1 [One size] {problem}"]
}

test "a row can cast on to an empty needle" {
  lines = bound_off + ["Row 1: CO 5.", "Row 2: purl."]
  expect ticks(lines) == [true] and counts(lines) == [8, 0, 5, 5]
}

test "an empty needle is reported in just the sizes that run out" {
  lines = [
    "Sizes: S (M)",
    "Cast on 6 (9) sts.",
    "Row 1: BO 3, k to end.",
    "Row 2: purl.",
    "Row 3: BO 3, k to end.",
    "Row 4: purl.",
  ]
  expect problems(lines) == ["Row 4 [S] {empty_needle}"]
  expect ticks(lines) == [false, true] and counts(lines, size: 1) == [6, 6, 3, 3]
}
