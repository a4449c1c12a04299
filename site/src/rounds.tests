// Which lines are rounds. These go by the words that the designer typed, and not by what they were
// read as.
import ./helpers { hints, problems, ticks }
import ./knitting { Knitting }
import ./pattern { read_pattern }
import ./review { knit_every_size }

// Each kind of line, with a ? for its noun.
const shapes: List<Text> = [
  "Knit", "Bind off", "Next ?: k", "Next ? (RS): k", "Next ? (WS): k", "Set-up ?: k", "? 1: k",
  "? 2: k", "? 1-2: k", "? 3: k", "? 2 (RS): k", "? 2-3 (WS): k", "? 4: as row 1", "Odd ?: k",
  "? 2 and all even ?: k", "RS ?: k", "WS ?: k", "# Part", "Rep rows 1-2", "Rep row 1 0 (1) times",
]

table Wording | noun: Str {
  row         | "Row"
  round       | "Rnd"
  either      | "R"
}

data Pick { shape: u8, wording: Wording }
type Picks = List<Pick> where it.size <= 8

fn lines_for(is_joined: Bool, picks: [Pick]) -> List<Text> {
  ["Cast on 4 (6){if is_joined { " and join in the round" } else { "" }}"]
    + picks.map(pick => shapes[pick.shape % shapes.size].replace("?", pick.wording.noun))
}

// The label of each of a size's rows, as it was typed.
fn labels_in(knitting: Knitting, lines: [Text]) -> List<Text> {
  knitting.rows.map(row => {
    (label, stitches) = lines[row.planned.label.line - 1].cut(':')
    Text(if stitches is none { "" } else { label })
  })
}

fn expect_rounds_as_typed(is_joined: Bool, picks: [Pick]) {
  lines = lines_for(is_joined, picks)
  pattern = read_pattern(lines.join("\n"))
  for size, knitting in knit_every_size(pattern) {
    // A line on which the sizes disagree is reported, and charted as the first size has it.
    if size > 0 and not pattern.mistakes.is_empty() { continue }

    var is_in_round = is_joined
    for i, label in labels_in(knitting, lines) {
      row = knitting.rows[i]
      says_flat = label.contains("Row") or label.contains("WS")
      if is_in_round and row.side == :back { expect says_flat }
      is_in_round = label.contains("Rnd") or (is_in_round and not says_flat)
      expect row.planned.is_round == is_in_round
    }
  }

  first = knit_every_size(pattern).first().map(knitting => labels_in(knitting, lines))?.first()
  expect pattern.mistakes.count(mistake => mistake.message.contains("“Rnd”"))
    == if is_joined and first is some(label) and label.contains("Row") { 1 } else { 0 }
}

test "the work is never turned after a round unless the line says “row” or “WS”" (
  is_joined: Bool,
  picks: Picks,
) {
  expect_rounds_as_typed(is_joined, picks)
}

test "each two lines are rounds just as they're typed, whether or not the cast-on is joined" {
  (is_joined, below, above) = (each(false, true), each(Wording.all), each(Wording.all))
  for first in 0..shapes.size {
    for second in 0..shapes.size {
      expect_rounds_as_typed(is_joined, [
        Pick { shape: u8(first), wording: below },
        Pick { shape: u8(second), wording: above },
      ])
    }
  }
}

// Each row's name, side and line.
fn outline(lines: [Str]) -> List<Text> {
  knit_every_size(read_pattern(lines.join("\n")))[0].rows
    .map(row => "{row.planned.name()} {row.side.label()} {row.planned.label.line}")
}

test "“R” gives the same rows as “Rnd” in a tube, and as “Row” in a flat piece" (
  is_joined: Bool,
  picks: Picks,
) {
  if is_joined and picks.any(pick => shapes[pick.shape % shapes.size].contains("WS")) { return }

  wording: Wording = if is_joined { :round } else { :row }
  short = lines_for(is_joined, picks.map(pick => Pick { ..pick, wording: :either }))
  full = lines_for(is_joined, picks.map(pick => Pick { ..pick, wording }))
  expect outline(short) == outline(full) and ticks(short) == ticks(full)
}

test "“Next row (WS)” allows for an “R” that names the RS, whether it's a round or a row" {
  (first, last) = each(("Rnd 1", "Row 4 WS 6"), ("Row 1 (WS)", "Row 4 RS 6"))
  side = if first == "Rnd 1" { "WS" } else { "RS" }
  lines = ["CO 4", "{first}: k", "R2 (RS): k", "R3: k", "Even rows: p", "Next row ({side}): k"]
  expect outline(lines).last() == last
}

test "“Next r (RS)” in a tube allows for a round that's listed later" {
  lines = ["CO 4, join in the round", "R3: k", "Even r: p", "Next r (RS): k", "R1: k"]
  expect outline(lines) == ["Round 1 RS 5", "Round 2 RS 3", "Round 3 RS 2", "Round 4 RS 4"]
}

test "the label that's offered to a line with no row doesn't turn the work either" {
  lines: List<Str> = ["CO 4", "Rnds 1-2: k"]
  mended = lines + ["{hints(lines + ["All odd r: p"])[0]}: p"]
  expect problems(mended) == [] and outline(mended).last() == "Round 3 RS 3"
}

test "a cast-on is joined just when it says to join in the round" {
  (remark, is_joined) = each(
    (" and join in the round", true),
    (". Join to work in the round", true),
    (", pm and join for working in rounds", true),
    (", join, being careful not to twist, to work in the round", true),
    (", join without twisting to knit in the round", true),
    (" using the long-tail method (not too tightly), and join in the round", true),
    (" with A, joining in the round", true),
    (", join B", false),
    (", pm and join", false),
    (" with A, and join B in round 5", false),
    (" with a needle for knitting in the round", false),
    (" with a circular needle, but do not join in the round", false),
    (" with a circular needle, but don't join in the round", false),
    (" with a circular needle. Don’t yet join to work in the round", false),
    (" using a circular needle without joining in the round", false),
    (" using a circular needle, taking care not to join in the round", false),
    (", join B, but do not work in the round", false),
    (" with A. Do not join yet, as only the top is in the round", false),
  )
  lines = ["Cast on 4 sts{remark}{each("", ".", ", being careful not to twist.")}", "Knit."]
  expect outline(lines) == [if is_joined { "Round 1 RS 2" } else { "Row 1 RS 2" }]
  expect ticks(lines) == [true]
}
