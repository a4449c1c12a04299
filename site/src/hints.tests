// A line with no row is reported, with a label that would give it one.
import ./helpers { counts, hints, numbers, order_of, problems, ticks }
import ./pattern { read_pattern }
import ./review { knit_every_size, problems_in }
import ./samples { Picks, instructive, never_worked }

test "“RS rows” and “WS rows” are reported if they have no row to fill in" {
  above = each("Set-up row: purl.", "Row 1: knit.\nRow 2: purl.")
  lines = ["Cast on 9 sts.", above, "RS rows: knit.", "WS rows: purl."]
  first = 2 + above.lines().size
  next = above.lines().size * 2 - 1
  expect problems(lines) == [
    "Line {first} [] {never_worked} “Row {next} and all RS rows”.",
    "Line {first + 1} [] {never_worked} “Row {next + 1} and all WS rows”.",
  ]
  expect ticks(lines) == [false]

  mended = [
    "Cast on 9 sts.",
    above,
    "Row {next} and all RS rows: knit.",
    "Row {next + 1} and all WS rows: purl.",
  ]
  expect numbers(mended).last() == next + 1 and problems(mended) == []
}

test "a line that fills rows in is reported if it comes too late" {
  expect order_of(["Rows 1-2: k", "Rep rows 1-2", "WS rows: p"]) == "1@1 2@1 1@1 2@1 -@3"
  expect order_of(["Rows 1-2: k", "WS rows: p", "# Top", "Row 1: k"]) == "1@1 2@1 1@4 -@2"
}

test "the hint for a line with no row has its own side, and a row that isn't written yet" {
  (above, front, back, rows) = each(
    ("Set-up row (WS): purl.", "Row 1 and all RS rows", "Row 2 and all WS rows", 3),
    ("Row 1: knit.\nRow 2: knit.", "Row 3 and all RS rows", "Row 4 and all WS rows", 4),
  )
  expect hints(["Cast on 9 sts.", above, "RS rows: knit.", "WS rows: purl."]) == [front, back]

  mended = ["Cast on 9 sts.", above, "{front}: knit.", "{back}: purl."]
  expect ticks(mended) == [true] and counts(mended).size == rows
}

test "a hint passes over the number of a bind-off above its line, or of a “Next row”" {
  expect hints(["CO 4", "Rows 1-2: k", "Bind off", "RS rows: k"]) == ["Row 5 and all RS rows"]
  expect hints(["CO 4", "Rows 1-2: k", "RS rows: k", "WS rows: p", "Next row: p"])
    == ["Row 6 and all WS rows"]
}

// Where a pair of lines that fill rows in stands, among the other lines.
type Place = last | above_rows | after_repeat | above_bind_off | above_heading | in_second_section

test "a line with no row is offered the next row of its own kind, and that mends the pattern" {
  (written, place, reach) = (each(1..=5), each(Place.all), each("all", "all following"))

  // The words for the odd rows and the even ones, and the side that row 1 names.
  (noun, odd, even, side) = each(
    ("Row", "RS", "WS", ""),
    ("Row", "RS", "WS", " (RS)"),
    ("Row", "WS", "RS", " (WS)"),
    ("Row", "odd", "even", " (WS)"),
    ("Rnd", "odd", "even", ""),
  )
  rows =
    List.filled_by(written, i => "{noun} {i + 1}{if i == 0 { side } else { "" }}: k").join("\n")

  // The other lines have to leave row 1 on the side that it names, each time that it's worked.
  (border, times) =
    (if side == " (WS)" { 7 } else { 8 }, if written == 1 and side != "" { 0 } else { 2 })
  layout = match place {
    :last => "{rows}\n@"
    :above_rows => "@\n{rows}"
    :after_repeat => "{rows}\nRepeat {noun} {written} {times} more times\n@"
    :above_bind_off => "{rows}\n@\nBind off"
    :above_heading => "{rows}\n@\n# Top\n{noun}s 1-9: k"
    :in_second_section => "{noun}s 1-{border}: k\n# Top\n{rows}\n@"
  }

  var before = List<Text>(), after = List<Text>(), offered = List<Text>()
  for number in [written + 1, written + 2] {
    label = "{reach} {if number % 2 == 1 { odd } else { even }} {noun.lower_ascii()}s"
    completes_pair = number == written + 1 and number % 2 == 0 and place != :after_repeat
    hint = "{noun} {number} and {label}"
    if not completes_pair { offered.push(hint) }
    before.push("{label}: p")
    after.push("{if completes_pair { label } else { hint }}: p")
  }

  expect hints(["CO 4", layout.replace("@", before.join("\n"))]) == offered
  expect problems(["CO 4", layout.replace("@", after.join("\n"))]) == []
}

fn expect_worked_or_reported(picked: [Text]) {
  lines = [Text("Cast on 4 (6)")] + picked
  pattern = read_pattern(lines.join("\n"))
  knittings = knit_every_size(pattern)
  found = problems_in(pattern, knittings)
  for i, text in lines {
    if i == 0 or text.starts_with("#") or text.starts_with("Rep") { continue }
    here = found.filter(problem => problem.span.line == i + 1 and problem.sizes.is_empty())
    for knitting in knittings {
      is_worked = knitting.rows.any(row => row.planned.row?.parts[0].span.line == i + 1)
      expect is_worked or not here.is_empty()
      for problem in here {
        if problem.message.contains("never worked") {
          expect not is_worked and problem.message.starts_with(never_worked)
        }
      }
    }
  }
}

test "each line of instructions is worked in every size, or else reported" (picks: Picks) {
  expect_worked_or_reported(picks.map(pick => copy instructive[pick % instructive.size]))
}

test "each line is worked or reported in every pattern of three such lines" {
  for first in instructive {
    for second in instructive {
      for third in instructive { expect_worked_or_reported([first, second, third]) }
    }
  }
}

test "each line is worked or reported even if a row names the wrong side" {
  expect_worked_or_reported([
    "Knit",
    "RS rows: k",
    "Even rnds: p",
    "Knit",
    "Next row (WS): p",
    "Row 2 and all WS rows: p",
  ])
}
