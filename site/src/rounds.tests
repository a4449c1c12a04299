// Which lines are rounds, and which are flat rows.
import ./helpers { charted, counts, hints, lengths, names, problems, sides, symbols, ticks }
import ./knitting { Knitted, Knitting }
import ./pattern { read_pattern }
import ./review { knit_every_size }
import ./samples { Picks, mixed, mixed_lines, needs_label }

// Each row's name, side and line.
fn outline(lines: [Str]) -> List<Text> {
  knit_every_size(read_pattern(lines.join("\n")))[0].rows
    .map(row => "{row.planned.name()} {row.side.label()} {row.planned.label.line}")
}

const cowl: List<Str> = ["Cast on 8 sts.", "Rnd 1: knit.", "Rnd 2: purl."]

test "a cowl is bound off in the round" {
  lines = cowl + ["Bind off."]
  expect names(lines) == ["Round 1", "Round 2", "Round 3"]
  expect sides(lines) == "RS RS RS"
  expect counts(lines) == [8, 8, 0]
  expect problems(lines) == [] and ticks(lines) == [true]
}

test "lines with no label go on in the round" {
  lines = ["Cast on 8 sts.", "Rnd 1: knit.", "Rnd 2: knit.", "Knit.", "BO 2, k to end."]
  expect names(lines) == ["Round 1", "Round 2", "Round 3", "Round 4"]
  expect symbols(lines) == ["k", "BO"]
  expect charted(lines)[3] == "k k k k k k BO BO"
  expect counts(lines) == [8, 8, 8, 6]
  expect problems(lines) == [] and ticks(lines) == [true]
}

test "a line with no label is still a round after a repeat and a heading" {
  lines = cowl + ["Repeat rnds 1-2 twice more.", "# Top", "Knit."]
  expect sides(lines) == "RS RS RS RS RS RS RS"
  expect names(lines)[6] == "Top, round 1"
  expect charted(lines)[6] == "k k k k k k k k"
  expect problems(lines) == [] and ticks(lines) == [true]
}

test "“Next row” is flat, and so is a line with no label that has no round below it" {
  turned = ["Cast on 8 sts.", "Rnd 1: knit.", "Next row: purl.", "Knit."]
  expect names(turned) == ["Round 1", "Row 2", "Row 3"]
  expect sides(turned) == "RS WS RS"
  expect symbols(turned) == ["k"]
  expect problems(turned) == [] and ticks(turned) == [true]

  garter = ["Cast on 8 sts.", "Knit.", "Knit."]
  expect sides(garter) == "RS WS"
  expect charted(garter) == ["k k k k k k k k", "p p p p p p p p"]
  expect problems(garter) == [] and ticks(garter) == [true]
}

test "a line with no label takes after the row below it each time that it's repeated" {
  expect names(["Cast on 4", "Knit", "Rnd 2: purl", "Repeat rnds 1-2"])
    == ["Row 1", "Round 2", "Round 1, repeat 1", "Round 2, repeat 1"]

  // The first size doesn't knit this pass, so it has no say.
  lines = ["Cast on 4 (6)", "Rnd 1: knit", "Knit", "Row 3: purl", "Repeat rnds 1-2 0 (1) times"]
  expect names(lines, size: 1)[3..] == ["Round 1, repeat 1", "Round 2, repeat 1"]
}

const joined = "Cast on 12 sts and join in the round."

test "a stockinette tube isn't charted as garter stitch" {
  rounds = each(
    "Rnd 1: knit.\nR2: knit.\nR3: knit.\nR4: knit.",
    "R1: knit.\nR2: knit.\nR3: knit.\nR4: knit.",
    "Knit.\nKnit.\nKnit.\nKnit.",
  )
  expect names([joined, rounds]) == ["Round 1", "Round 2", "Round 3", "Round 4"]
  expect symbols([joined, rounds]) == ["k"] and ticks([joined, rounds]) == [true]
}

test "a tube can go on flat" {
  lines = [
    "Cast on 12 sts, join to knit in the round, being careful not to twist.",
    "R1: knit.",
    "R2: knit.",
    "Row 3 (WS): purl.",
    "R4: knit.",
  ]
  expect names(lines) == ["Round 1", "Round 2", "Row 3", "Row 4"]
  expect sides(lines) == "RS RS WS RS"
  expect symbols(lines) == ["k"] and ticks(lines) == [true]
}

test "a first “Row” after joining in the round is a problem that asks for “Rnd”" {
  lines = [joined, "Row 1: knit.", "Row 2: knit."]
  expect problems(lines) is [problem]
    and problem.starts_with("Line 2 [] ")
    and problem.contains("“Rnd”")
  expect ticks(lines) == [false]
}

test "a piece that isn't joined in the round is flat" {
  lines = each(
    ["Cast on 12 sts.", "R1: knit.", "R2: purl."],
    ["Cast on 12 sts, join B.", "Knit.", "Knit."],
    ["Cast on 12 sts with a circular needle, but do not join in the round.", "Knit.", "Knit."],
  )
  expect sides(lines) == "RS WS" and ticks(lines) == [true]
}

test "a cast-on is joined just when it says to join in the round" {
  (remark, is_joined) = each(
    (" and join in the round", true),
    (". Join to work in the round", true),
    (", pm and join for working in rounds", true),
    (", join, being careful not to twist, to work in the round", true),
    (", join without twisting to knit in the round", true),
    (" using the long-tail method (not too tightly), and join in the round", true),
    (" with A, joining in the round", true),
    (", join B", false),
    (", pm and join", false),
    (" with A, and join B in round 5", false),
    (" with a needle for knitting in the round", false),
    (" with a circular needle, but do not join in the round", false),
    (" with a circular needle, but don't join in the round", false),
    (" with a circular needle. Don’t yet join to work in the round", false),
    (" using a circular needle without joining in the round", false),
    (" using a circular needle, taking care not to join in the round", false),
    (", join B, but do not work in the round", false),
    (" with A. Do not join yet, as only the top is in the round", false),
  )
  lines = ["Cast on 4 sts{remark}{each("", ".", ", being careful not to twist.")}", "Knit."]
  expect outline(lines) == [if is_joined { "Round 1 RS 2" } else { "Row 1 RS 2" }]
  expect ticks(lines) == [true]
}

test "“Next row (WS)” allows for an “R” that names the RS, whether it's a round or a row" {
  (first, last) = each(("Rnd 1", "Row 4 WS 6"), ("Row 1 (WS)", "Row 4 RS 6"))
  side = if first == "Rnd 1" { "WS" } else { "RS" }
  lines = ["CO 4", "{first}: k", "R2 (RS): k", "R3: k", "Even rows: p", "Next row ({side}): k"]
  expect outline(lines).last() == last
}

test "“Next r (RS)” in a tube allows for a round that's listed later" {
  lines = ["CO 4, join in the round", "R3: k", "Even r: p", "Next r (RS): k", "R1: k"]
  expect outline(lines) == ["Round 1 RS 5", "Round 2 RS 3", "Round 3 RS 2", "Round 4 RS 4"]
}

test "the label that's offered to a line with no row doesn't turn the work either" {
  lines: List<Str> = ["CO 4", "Rnds 1-2: k"]
  mended = lines + ["{hints(lines + ["All odd r: p"])[0]}: p"]
  expect problems(mended) == [] and outline(mended).last() == "Round 3 RS 3"
}

const ends_differently: List<Str> = [
  "Sizes: S (M)",
  "Cast on 8 (10) sts.",
  "Row 1: knit.",
  "Rnd 2: knit.",
  "Row 3: purl.",
  "Repeat rnds 2-2 0 (1) more times.",
]

test "a larger size isn't turned after a round by a line with no label" {
  lines = ends_differently + ["Knit."]
  expect problems(lines) is [problem]
    and problem.starts_with("Line 7 [] ")
    and problem.contains("label")
  expect ticks(lines) == [false, false]
}

test "“Next row” is ticked whether a size comes to it from a round or a row" {
  lines = ends_differently + ["Next row: knit."]
  expect ticks(lines) == [true, true] and lengths(lines) == [4, 5]
}

test "a line that's reported for having no label is still charted as the first size has it" {
  lines: List<Str> = ["Cast on 4 (6)", "Rnd 1: knit", "Row 2: purl"]
  expect names(lines + ["Repeat rnd 1 1 (0) more times", "Knit"], size: 1)
    == ["Round 1", "Row 2", "Round 3"]
  expect names(lines + ["Repeat rnd 1 0 (1) more times", "Knit"], size: 1)
    == ["Round 1", "Row 2", "Round 1, repeat 1", "Row 3"]
}

// The rest of this file generates patterns. It goes by the words that the designer typed, and not
// by what they were read as.

// Each kind of line, with a ? for its noun.
const shapes: List<Text> = [
  "Knit", "Bind off", "Next ?: k", "Next ? (RS): k", "Next ? (WS): k", "Set-up ?: k", "? 1: k",
  "? 2: k", "? 1-2: k", "? 3: k", "? 2 (RS): k", "? 2-3 (WS): k", "? 4: as row 1", "Odd ?: k",
  "? 2 and all even ?: k", "RS ?: k", "WS ?: k", "# Part", "Rep rows 1-2", "Rep row 1 0 (1) times",
]

table Wording | noun: Str {
  row         | "Row"
  round       | "Rnd"
  either      | "R"
}

data Shape { index: u8, wording: Wording }
type Shapes = List<Shape> where it.size <= 8

fn lines_for(is_joined: Bool, picks: [Shape]) -> List<Text> {
  ["Cast on 4 (6){if is_joined { " and join in the round" } else { "" }}"]
    + picks.map(pick => shapes[pick.index % shapes.size].replace("?", pick.wording.noun))
}

// Whether there's a round below the row at this turn, in the first size that knits it.
fn has_round_below(knittings: [Knitting], turn: Size, is_joined: Bool) -> Bool {
  for knitting in knittings {
    i = knitting.rows.find_where(row => row.turn == turn) else continue
    return if i == 0 { is_joined } else { knitting.rows[i - 1].planned.is_round }
  }

  panic("no size knits this row")
}

// The label of a row's line, as it was typed.
fn typed_label(row: Knitted, lines: [Text]) -> Text {
  (label, stitches) = lines[row.planned.label.line - 1].cut(':')
  if stitches is none { "" } else { label.lower_ascii() }
}

fn expect_rounds_as_typed(is_joined: Bool, lines: [Text]) {
  pattern = read_pattern(lines.join("\n"))
  knittings = knit_every_size(pattern)
  for size, knitting in knittings {
    var is_in_round = is_joined
    for row in knitting.rows {
      label = typed_label(row, lines)
      (says_round, says_flat) =
        (label.contains("rnd"), label.contains("row") or label.contains("ws"))
      expect row.planned.is_round
        == (says_round or (has_round_below(knittings, row.turn, is_joined) and not says_flat))

      // A line on which the sizes disagree is reported. Otherwise each size goes by its own rows.
      if size > 0 and not pattern.mistakes.is_empty() { continue }
      if is_in_round and row.side == :back { expect says_flat }
      is_in_round = says_round or (is_in_round and not says_flat)
      expect row.planned.is_round == is_in_round
    }
  }

  first = knittings.first()?.rows.first().map(row => typed_label(row, lines))
  expect pattern.mistakes.count(mistake => mistake.message.contains("“Rnd”"))
    == if is_joined and first is some(label) and label.contains("row") { 1 } else { 0 }
}

test "a line is a round if it says so, or if it follows one and says neither “row” nor “WS”" (
  is_joined: Bool,
  drawn: Shapes,
  picks: Picks,
) {
  expect_rounds_as_typed(is_joined, lines_for(is_joined, drawn))
  expect_rounds_as_typed(false, mixed_lines(picks))
}

test "each two lines are rounds just as they're typed, whether or not the cast-on is joined" {
  (is_joined, below, above) = (each(false, true), each(Wording.all), each(Wording.all))
  for first in 0..shapes.size {
    for second in 0..shapes.size {
      pair = [
        Shape { index: u8(first), wording: below },
        Shape { index: u8(second), wording: above },
      ]
      expect_rounds_as_typed(is_joined, lines_for(is_joined, pair))
    }
  }
}

test "“R” gives the same rows as “Rnd” in a tube, and as “Row” in a flat piece" (
  is_joined: Bool,
  picks: Shapes,
) {
  if is_joined and picks.any(pick => shapes[pick.index % shapes.size].contains("WS")) { return }

  wording: Wording = if is_joined { :round } else { :row }
  short = lines_for(is_joined, picks.map(pick => Shape { ..pick, wording: :either }))
  full = lines_for(is_joined, picks.map(pick => Shape { ..pick, wording }))
  expect outline(short) == outline(full) and ticks(short) == ticks(full)
}

fn expect_reported_just_where_sizes_disagree(lines: [Text]) {
  pattern = read_pattern(lines.join("\n"))

  // For each working of a line with no label, whether each size that knits it has a round below.
  var below = Map<(Size, Size), Set<Bool>>()
  for knitting in knit_every_size(pattern) {
    for i, row in knitting.rows {
      line = row.planned.label.line
      if lines[line - 1].has(':') { continue }
      below.get_or_insert((line, row.turn), Set())
        .add(i > 0 and knitting.rows[i - 1].planned.is_round)
    }
  }

  disputed = Set.of(below.keys().filter(key => below[key].size > 1).map(key => key.0))
  reported = pattern.mistakes.filter(mistake => mistake.message == needs_label)
  expect reported.map(mistake => mistake.span.line) == disputed.map(line => line).sorted()
}

test "a line with no label is reported just when its sizes disagree on the row below" (
  picks: Picks,
) {
  expect_reported_just_where_sizes_disagree(mixed_lines(picks))
}

test "each two mixed lines are tried after a row, a round and a line with no label" {
  start: List<Text> = ["Cast on 4 (6, 8)", each("Rnd 1: k\nKnit\nRow 3: p", "Knit\nRnd 2: k")]
  for first in mixed {
    for second in mixed {
      lines = (start + [first, second]).join("\n").lines().map(line => Text(line))
      expect_reported_just_where_sizes_disagree(lines)
    }
  }
}
