import ./chart { chart_of }
import ./counts as row_counts { row_counts_of }
import ./examples { text_of }
import ./helpers { Few, between, counts, problems, ticks }
import ./knitting { Knitting }
import ./pattern { read_pattern }
import ./picture
import ./review { knit_every_size }
import ./samples { raglan_with_until }

// The two texts have the same counts, and the same chart in each size.
fn expect_alike(text: Str, written_out: Str) {
  (ours, theirs) = (read_pattern(text), read_pattern(written_out))
  (knittings, others) = (knit_every_size(ours), knit_every_size(theirs))
  expect ours.rows.map(row => row.name()) == theirs.rows.map(row => row.name())
  expect row_counts_of(knittings, ours.rows.size) == row_counts_of(others, theirs.rows.size)
  for size, knitting in knittings { expect drawn(knitting, size) == drawn(others[size], size) }
}

fn drawn(knitting: Knitting, size: Size) -> Text {
  picture.picture_of("", chart_of(knitting), chart.key_of(knitting), size)
}

const sleeve: List<Text> = [
  "Sizes: S (M, L)",
  "Cast on 10 (12, 14) sts.",
  "Row 1: k1, m1L, k to last st, m1R, k1.",
  "Row 2: purl.",
]

test "each size repeats its rows until it has its own number, and no more if it has it already" {
  lines = sleeve + ["Repeat rows 1-2 until there are 12 (18, 24) sts."]
  expect ticks(lines) == [true, true, true]
  expect [0, 1, 2].map(size => Int(counts(lines, size: size).size)) == [2, 6, 10]
  expect_alike(lines.join("\n"), sleeve.join("\n") + "\nRepeat rows 1-2 0 (2, 4) more times.")
}

test "a crown's one round is repeated until 8 stitches remain in all" {
  lines = [
    "Sizes: S (M)",
    "Cast on 24 (32) sts.",
    "Rnd 1: *k6 (8), pm; rep from * around.",
    "Rnd 2: *k to 2 sts before m, k2tog, sm; rep from * around.",
    "Rep rnd 2 until 8 sts remain.",
    "Bind off.",
  ]
  expect ticks(lines) == [true, true]
  expect counts(lines) == [24, 20, 16, 12, 8, 0]
  expect counts(lines, size: 1) == [32, 28, 24, 20, 16, 12, 8, 0]
  expect between(lines)[4] == "2 | 2 | 2 | 2" and between(lines, size: 1)[6] == "2 | 2 | 2 | 2"
}

test "a pattern can increase until one count, and then decrease until another" {
  lines = [
    "Cast on 3 sts.",
    "Row 1: kfb, k to end.",
    "Row 2: knit.",
    "Repeat rows 1-2 until you have 6 sts on the needle.",
    "Row 3: k2tog, k to end.",
    "Row 4: knit.",
    "Repeat rows 3-4 until 3 sts remain.",
  ]
  expect ticks(lines) == [true] and counts(lines) == [4, 4, 5, 5, 6, 6, 5, 5, 4, 4, 3, 3]
}

test "a dash after “until” takes its size down to no stitches" {
  lines = [
    "Sizes: S (M)",
    "Cast on 10 (12) sts.",
    "Row 1: BO 2, k to end.",
    "Repeat row 1 until 4 (-) sts remain.",
  ]
  expect ticks(lines) == [true, true]
  expect counts(lines) == [8, 6, 4] and counts(lines, size: 1) == [10, 8, 6, 4, 2, 0]
}

test "the count is looked at only after the last of the rows" {
  lines = [
    "Cast on 10 sts.",
    "Row 1: k1, yo, k1, yo, k to end.",
    "Row 2: p2tog, p to end.",
    "Repeat rows 1-2 until there are 14 sts.",
  ]
  expect ticks(lines) == [true] and counts(lines) == [12, 11, 13, 12, 14, 13, 15, 14]
}

test "rounds may add more each time" {
  lines = [
    "Cast on 8 sts.",
    "Rnd 1: *kfb; rep from * around.",
    "Rnd 2: knit.",
    "Repeat rnds 1-2 until there are 128 sts.",
  ]
  expect ticks(lines) == [true] and counts(lines) == [16, 16, 32, 32, 64, 64, 128, 128]
}

test "the raglan is the same with “until” as with its numbers of times" {
  expect ticks([raglan_with_until()]) == [true, true, true, true]
  expect_alike(raglan_with_until(), text_of(:raglan))
}

test "an “until” that can't be read is a problem on its line, and no size is ticked" {
  lines = sleeve + [
    each(
      "Repeat rows 1-2 until piece measures 10 cm.",
      "Repeat rows 1-2 twice until there are 16 (18, 20) sts.",
      "Repeat rows 1-2 until there are 12 (18, 24) sts between markers.",
      "Repeat rows 1-2 until there are 12 (18) sts.",
    ),
  ]
  expect problems(lines) is [problem] and problem.starts_with("Line 5 [] ")
  expect ticks(lines) == [false, false, false]
}

test "a total after “until” is checked too" {
  expect problems(sleeve + ["Repeat rows 1-2 until there are 20 sts. 20 (22, 20) sts"])
    == ["Row 2, repeat 3 [M] The text says 22 sts, but the row leaves 20."]
}

test "a number that's stepped over or led away from is a problem in just those sizes" {
  lines = sleeve + ["Repeat rows 1-2 until there are 17 (18, 10) sts.", "Row 3: kfb, k to end."]
  expect problems(lines) == [
    "Row 2 [L] Repeating the rows never leaves exactly 10 sts. The nearest is 16.",
    "Row 2, repeat 2 [S] Repeating the rows never leaves exactly 17 sts. The nearest is 16.",
  ]
  expect ticks(lines) == [false, true, false]
  expect counts(lines) == [12, 12, 14, 14, 16, 16, 17]
  expect counts(lines, size: 2) == [16, 16, 17]
}

test "rows that don't change the count, or that stop changing it, never get there" {
  expect problems(["CO 4", "Row 1: *yo, k2tog*", "Rep row 1 until there are 6 sts"])
    == ["Row 1 [One size] Repeating the rows never leaves exactly 6 sts. The nearest is 4."]

  expect problems(["CO 6", "Row 1: k2tog to last 2 sts, k2", "Rep row 1 until 2 sts remain"])[0]
    .ends_with("never leaves exactly 2 sts. The nearest is 3.")

  expect problems(["CO 3", "Row 1: *kfb*", "Rep row 1 until there are 2000 sts"])[0]
    .ends_with("never leaves exactly 2,000 sts. The nearest is 1536.")
}

test "a count that leads away or goes past is followed until it comes back" {
  // One side of the marker loses 6 in each round, while the other doubles.
  lines: List<Str> = ["CO 51", "Rnd 1: k50, pm, k1", "Rnd 2: BO 6, k to m, sm, *kfb*"]
  expect counts(lines + ["Rep rnd 2 until there are 52 sts"]) == [51, 46, 42, 40, 42, 52]
  expect counts(lines + ["Rep rnd 2 until there are 42 sts"]) == [51, 46, 42]
  expect ticks(lines + ["Rep rnd 2 until there are 52 sts"]) == [true]
}

test "a slip in a repeated row is its only problem" {
  expect problems(["CO 4", "Row 1: kfb, k3", "Rep row 1 until there are 8 sts"])
    == ["Row 1, repeat 1 [One size] The row uses 4 of the 5 sts on the needle, with 1 left over."]
  expect problems(["CO 4", "Row 1: kfq, k", "Row 2: p", "Rep rows 1-2 until there are 8 sts"])
      is [problem]
    and problem.starts_with("Line 2 [] ")
}

test "a crown that gets to its number only by a round that can't be worked isn't ticked" {
  crown = ["CO 12", "Rnd 1: *k3, pm*", "Rnd 2: *k to 2 sts before m, k2tog, sm*"]
  expect problems(crown + ["Rep rnd 2 until 2 sts remain"]) == [
    "Round 2, repeat 2 [One size] This needs 2 sts before the marker, but has 1, which is 1 short.",
  ]
}

test "“until” needs its rows and a cast-on, as a number of times does" {
  until = "Rep row 1 until there are 7 sts"
  expect problems(["CO 4", until]) == ["Line 2 [] There's no row 1 above this to repeat."]
  expect problems(["Row 1: kfb, k", until]) == problems(["Row 1: kfb, k", "Rep row 1 twice"])
  expect_alike("Row 1: kfb, k\n{until}\nCO 4", "Row 1: kfb, k\nRep row 1 twice\nCO 4")
  expect problems(["Row 1: kfb, k", until, "CO 4"]).size == 1
}

test "“until” meets a marker from the same end in every round, and from each end in turn in rows" {
  rows: List<Str> = ["R1: k2, pm, k to end.", "R2: kfb to m, sm, k to end."]
  tube = ["Cast on 8 sts and join in the round."] + rows + ["Repeat rnd 2 until there are 22 sts."]
  expect ticks(tube) == [true] and counts(tube) == [8, 10, 14, 22]
  expect between(tube).last() == "16 | 6"

  flat = ["Cast on 8 sts."] + rows + ["Repeat row 2 until there are 28 sts."]
  expect ticks(flat) == [true] and counts(flat) == [8, 14, 16, 28]
  expect between(flat).last() == "4 | 24"
}

test "markers are counted from the side that a set-up row turns out to be on" {
  lines: List<Str> = [
    "CO 9",
    "Set-up row: k2, pm, k",
    "Rep row 0 until there are 9 sts",
    "Row 1 (RS): k",
    "Rnd 2: *kfb; rep from * to m, k",
    "Rep rnd 2 until there are 30 sts",
  ]
  expect counts(lines) == [9, 9, 16, 30] and ticks(lines) == [true]
}

test "“until” can go right up to the limit on rows, and is reported past it" {
  set_time_limit(120s)
  lines: List<Str> = ["CO 1", "Row 1: kfb, k to end", "Row 2: p"]
  expect counts(lines + ["Rep rows 1-2 until there are 501 sts"]).size == 1000
  expect ticks(lines + ["Rep rows 1-2 until there are 501 sts"]) == [true]
  for goal in [502, 2000] {
    too_many = lines + ["Rep rows 1-2 until there are {goal} sts", "Rep row 2 until 3 sts remain"]
    expect problems(too_many) == ["Line 4 [] A pattern can have up to 1000 rows."]
    expect counts(too_many) == counts(lines + ["Rep rows 1-2 {goal - 2} more times"])
  }
}

// The rest of this file compares "until" with a designer who tries each number of times by hand.
// What most of these rows add depends on the count, the markers, the side or being a round.
const shapings: List<Text> = [
  "k", "kfb, k", "k2tog, k", "*kfb*", "*k2tog*", "k3", "k2, pm, k", "k1, pm, kfb, k",
  "*kfb; rep from * to m, k", "*k2tog; rep from * to m, k", "*k to m, yo, sm*", "k to m, rm, yo, k",
  "k to m, sm, BO 1, k", "k2, ?",
]

const labels: List<Text> = [
  "Next row: ", "Next rnd: ", "", "Next row (RS): ", "Next row (WS): ", "Set-up row: ",
  "Even rows: ", "# Part\nRow 1: ", "Row 9: ",
]

// Each size's goal is the count after this many passes, and `slip` more.
data Aim { passes: Few, slip: Few }
data Repeat { first: Few, length: Few, small: Aim, large: Aim }
data Stage { label: u8, shaping: u8, repeat: Repeat? }
type Stages = List<Stage> where it.size <= 6

fn Stage.line(self) -> Text {
  labels[@label % labels.size] + shapings[@shaping % shapings.size]
}

// As in "Repeat rows 2-3", which are among the section's last.
fn Repeat.words(self, text: Str) -> Text {
  written = read_pattern(text).rows.filter(row => row.pass is none)
  highest = written.last()?.number else 1
  last = max(min(1, highest), highest - @first / 2)
  "Repeat rows {max(min(1, last), last - @length)}-{last}"
}

// The count that one size ends with if it works the rows so many more times.
fn count_after(text: Str, repeat: Str, passes: Int, size: Size) -> Int {
  times = if size == 0 { "{passes} (0)" } else { "0 ({passes})" }
  counts([text, "{repeat} {times} more times"], size: size).last() else 0
}

const start = "Sizes: S (L)\nCO 6 (9)"

fn sizes_disagree(text: Str) -> Bool {
  problems([text]).any(problem => problem.contains("follows a round in some sizes"))
}

test "“until” is the same as writing out the fewest times that give each size its number" (
  stages: Stages,
) {
  var text: Text = start, written_out: Text = start
  for stage in stages {
    (text, written_out) = ("{text}\n{stage.line()}", "{written_out}\n{stage.line()}")
    repeat = stage.repeat else continue
    words = repeat.words(written_out)
    var goals = List<Int>(), times = List<Int>()
    for size, aim in [repeat.small, repeat.large] {
      tried = List.filled_by(aim.passes + 1, n => count_after(written_out, words, n, size))
      goals.push(tried[aim.passes])
      times.push(tried.find(tried[aim.passes]) else panic("it's the last"))
    }

    text += "\n{words} until there are {goals[0]} ({goals[1]}) sts"
    written_out += "\n{words} {times[0]} ({times[1]}) more times"

    // Then a size's rows depend on the other size, so there's no one number that it takes.
    if sizes_disagree(written_out) {
      expect sizes_disagree(text)
      return
    }
  }

  expect_alike(text, written_out)
  expect problems([text]) == problems([written_out])
}

test "whatever its number is, a size isn't ticked unless it has it" (stage: Stage, repeat: Repeat) {
  text = "{start}\nRow 1: k3, pm, k\n{stage.line()}"
  words = repeat.words(text)
  aims = [repeat.small, repeat.large]
  goals =
    List.filled_by(2, size => count_after(text, words, aims[size].passes, size) + aims[size].slip)
  lines = [text, "{words} until there are {goals[0]} ({goals[1]}) sts"]
  for size, is_ticked in ticks(lines) {
    if is_ticked { expect counts(lines, size: size).last() == goals[size] }
  }
}
