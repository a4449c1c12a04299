// Which number each row gets. order.tests checks whole sections against a plain designer.
import ./helpers {
  BySize, Few, counts, lengths, names, numbers, order_of, problems, ticks, with_cast_on,
}
import ./pattern { read_pattern }
import ./samples { instructive }

test "rows are knitted by their numbers, and not as they're listed" {
  expect order_of(["Rows 1 and 4: k", "Row 3: k", "Row 2: p", "Next row: p"])
    == "1@1 2@3 3@2 4@1 5@4"
}

test "rows that are missing, doubled or too many are reported" {
  expect order_of(["Row 2: k"]) == "Row 1 isn't written."
  expect order_of(["Row 1: k", "Row 5: k"]) == "Row 2 isn't written, nor are 2 more after it."
  expect order_of(["Row 1: k", "Row 1: p"]).starts_with("Row 1 is already written.")
  expect order_of(["Row 1: k", "Rep row 1", "Row 1: p"]).starts_with("Row 1 is already written.")
  expect order_of(["Row 1: k", "Rep rows 1-2"]) == "There's no row 2 above this to repeat."
  expect order_of(["Rows 1-2: k", "Rep rows 1-2 500 times"])
    == "A pattern can have up to 1000 rows."
  expect order_of(["Row 1: k", "Cast on 5"]).starts_with("The stitches are already cast on.")
  expect read_pattern("Row 1: k").mistakes[0].message.starts_with("Before the rows")
}

test "a heading starts the numbers again, or lets them go on" {
  rows = ["# Rib", "Rows 1-2: k", "# Lace", "Row 1: k", "Rep row 1", "# Top", "Rnd 2: k"]
  expect with_cast_on(rows).rows.map(planned => planned.name())
    == ["Rib, row 1", "Rib, row 2", "Lace, row 1", "Lace, row 1, repeat 1", "Top, round 2"]
  expect with_cast_on(["Set-up row: p", "Row 1: k"]).rows.map(planned => planned.name())
    == ["Set-up row", "Row 1"]
}

test "a section goes on from the rows before it if its lowest number could" {
  lines = [
    "Cast on 10 sts.",
    "Rows 1-3: knit.",
    "# Lace",
    "Odd rows: purl.",
    "Even rows: knit.",
    "Row 6: k2tog across.",
  ]
  expect names(lines) == ["Row 1", "Row 2", "Row 3", "Lace, row 4", "Lace, row 5", "Lace, row 6"]
  expect counts(lines).last() == 5 and ticks(lines) == [true]
}

test "a set-up row or a cast-on that's written after rows isn't quietly knitted before them" {
  expect problems(["CO 4", "Rows 1-2: knit", "Set-up row: kfb to end", "Row 3: purl"]) == [
    "Line 3 [] A set-up row comes first in its section. Put a heading such as “# Body” above it, or call it “Next row”.",
  ]
  expect counts(["CO 4", "Rows 1-2: knit", "# Body", "Set-up row: kfb to end", "Row 1: purl"])
    == [4, 4, 8, 8]
  expect problems(["Row 1: knit", "Cast on 5 sts", "Row 2: purl"]) == [
    "Line 2 [] The cast-on comes before the rows. To add stitches, use “CO 3” in a labeled row.",
  ]
}

// Rows with numbers can be listed in any order, but a line with none has only its place to go by.
test "unless there's a mistake, a line with no number is knitted after the rows above it" {
  line = each(
    "CO 4",
    "Set-up row: p",
    "Set-up rnd: p",
    "Next row: p",
    "Next row (WS): p",
    "Knit",
    "Bind off",
  )
  for first in instructive {
    for second in instructive {
      pattern =
        read_pattern("{if line == "CO 4" { "" } else { "CO 4" }}\n{first}\n{second}\n{line}")
      if not pattern.mistakes.is_empty() { continue }

      // The cast-on has no turn, since it's before them all. Only a filled-in row may follow.
      turn = pattern.rows.find_where(row => row.label.line == 4) else -1
      for later in pattern.rows[turn + 1..] {
        expect line != "CO 4"
        expect [first, second][later.label.line - 2].contains("s:")
      }
    }
  }
}

test "after a repeat, the numbers can go on from the rows that were knitted" {
  expect order_of(["Row 1: k", "Row 2: p", "Rep rows 1-2 twice", "Row 7: k"])
    == "1@1 2@2 1@1 2@2 1@1 2@2 7@4"
  expect order_of(["Row 1: k", "Row 2: p", "Rep rows 1-2 twice", "Row 8: k"])
    == "Row 7 isn't written."
}

const stockinette: List<Str> = [
  "Sizes: S (M)",
  "Cast on 8 (10) sts.",
  "Row 1 and all RS rows: knit.",
  "Row 2 and all WS rows: purl.",
]

test "a larger size doesn't gain rows before “Row 7”" {
  lines = stockinette + ["Repeat rows 1-2 1 (2) more times.", "Row 7: k2tog, k to end."]
  expect problems(lines) is [problem]
    and problem.starts_with("Line 6 [] ")
    and problem.contains("“Next row”")
    and problem.contains("heading")
  expect ticks(lines) == [false, false]
}

test "a row after a repeat is still ticked if it's clear which rows come before it" {
  (times, label, rows) =
    each(("1 (2)", "Next row (RS)", [6, 8]), ("1 (2)", "Row 3", [6, 8]), ("1 (1)", "Row 7", [8, 8]))
  lines = stockinette + ["Repeat rows 1-2 {times} more times.", "{label}: k2tog, k to end."]
  expect ticks(lines) == [true, true] and lengths(lines) == rows
}

const increases: List<Str> = [
  "Cast on 10 sts.",
  "Row 1 and all RS rows: k1, m1L, k to end.",
  "Row 2 and all WS rows: purl.",
  "Repeat rows 1-2 3 more times.",
  "Next row: knit.",
]

test "“Next row” after a repeat adds no rows that nobody wrote" {
  lines = increases + ["Row 10: knit."]
  expect counts(lines) == [11, 11, 12, 12, 13, 13, 14, 14, 14, 14]
  expect names(lines)[8..] == ["Row 9", "Row 10"] and ticks(lines) == [true]

  longer = increases + ["Row 12: knit."]
  expect numbers(longer)[8..] == [9, 10, 11, 12]
  expect counts(longer)[8..] == [14, 14, 15, 15] and ticks(longer) == [true]
}

test "the row after two “Next row” lines can go on from the knitted rows or the written ones" {
  last = each(11, 5)
  lines = [
    "Cast on 10 sts.",
    "Row 1: k1, m1L, k to end.",
    "Row 2: purl.",
    "Repeat rows 1-2 3 more times.",
    "Next row: knit.",
    "Next row: purl.",
    "Row {last}: k2tog, k to end.",
  ]
  expect counts(lines) == [11, 11, 12, 12, 13, 13, 14, 14, 14, 14, 13]
  expect numbers(lines)[8..] == [last - 2, last - 1, last] and ticks(lines) == [true]
}

test "with no numbered row after it, “Next row” goes on from the written numbers" {
  (label, expected) = each(("Next row", "1 2 2 3 4"), ("Row 4", "1 2 2 4"))
  lines = [
    "Cast on 6 sts.",
    "Row 1: kfb, k to end.",
    "Row 2 and all even rows: purl.",
    "Repeat row 2 once more.",
    "{label}: knit.",
  ]
  expect numbers(lines).map(number => "{number}").join(" ") == expected and ticks(lines) == [true]
}

// The next tests are about a designer who skips row numbers after repeats.
type Skip = Int where 0 <= it <= 8
type Heading = absent | starts_again | numbers_on

// One or two repeats of the last pair of rows, and then a written row that skips some numbers.
data Stage { first: BySize, second: BySize?, heading: Heading, skip: Skip }
type Stages = List<Stage> where it.size <= 4

test "rows aren't filled in by one size's count while the sizes are on different rows" (
  stages: Stages,
) {
  pair: List<Text> = ["Row 1 and all odd rows: k", "Row 2 and all even rows: p"]
  var lines = [Text("Cast on 4 (6, 8)")] + pair, unclear = List<Int>()

  // The last row that's written, and the row that each size has reached by counting from row 1.
  var written = 2, reached: List<Int> = [2, 2, 2]
  for stage in stages {
    for passes in [some(stage.first), stage.second].filter_map(drawn => drawn) {
      BySize { small, medium, large } = passes
      lines.push("Repeat rows {written - 1}-{written} {small} ({medium}, {large}) more times")
      for size, times in [small, medium, large] { reached[size] += 2 * times }
    }

    match stage.heading {
      :absent => {}
      :starts_again => (lines, written, reached) = (lines + ["# Part"] + pair, 2, [2, 2, 2])
      :numbers_on => lines.extend(["# Part", "Odd rows: k", "Even rows: p"])
    }

    number = written + 1 + stage.skip
    filled = number - 1 - (if number > reached[0] { reached[0] } else { written })
    lines.push("Row {number}: k")
    if stage.heading == :absent and filled > 1 and Set.of(reached).size > 1 {
      unclear.push(lines.size)
    }

    // A gap between two written rows is the same in every size, so it can be of any length.
    written = number + 4 - number % 2
    lines.push("Row {written}: p")
    for edit row in reached { row += filled + 1 + written - number }
  }

  expect read_pattern(lines.join("\n")).mistakes.map(mistake => Int(mistake.span.line)) == unclear
}

test "repeats that bring the sizes back to one row number can be followed by any gap" {
  lines = "CO 4 (6)\nOdd rows: k\nEven rows: p\nRep rows 1-2 1 (2) times\nRep row 2 2 (0) times"
  expect read_pattern("{lines}\nRow 11: k").mistakes == []
}

// The rest of this file is about a designer who leaves the number off the row after a repeat.
const fillers: List<Text> = [
  "",
  "Odd rows: p",
  "Even rows: p",
  "WS rows: p",
  "Odd rows: p\nEven rows: p",
]

const numberless: List<Text> = [
  "Next row: k", "Knit", "Next row (RS): k", "Next row (WS): k", "Next rnd: k", "Bind off",
]

// A line that may come between the row after the repeat and the next one with a number.
type Between = row(u8) | onward_filler | heading
type Betweens = List<Between> where it.size <= 3

data Sequel {
  filler: u8,
  written: Few,
  length: Few,
  passes: BySize,
  has_heading: Bool,
  between: Betweens,
  skip: Few,
}

fn Sequel.last_written(self) -> Int { @written + 1 }

fn Sequel.start(self) -> Text {
  (first, last) = (max(1, @last_written() - @length), @last_written())
  BySize { small, medium, large } = copy @passes
  filler = fillers[@filler % fillers.size]
  "CO 4 (6, 8)\nRows 1-{last}: k\n{filler}\nRep rows {first}-{last} {small} ({medium}, {large}) times"
}

// The text from the row after the repeat, which has this label, down to the next numbered row.
fn Sequel.middle(self, label: Str) -> Text {
  others = @between.map(line => match line {
    :row(pick) => copy numberless[pick % numberless.size]
    :onward_filler => "All following even rows: k"
    :heading => "# Part"
  })

  "{if @has_heading { "# Top" } else { "" }}\n{label}k\n{others.join("\n")}"
}

// The lines that the first size's rows come from.
fn lines_knitted(text: Str) -> List<Size> {
  read_pattern(text).rows.filter(row => row.is_in(0)).map(row => row.label.line)
}

fn last_number(text: Str) -> Int {
  read_pattern(text).rows.last_where(row => row.pass is none)?.number else panic("no rows")
}

test "lines with no number count on from the knitted rows if the next numbered row does" (
  sequel: Sequel,
) {
  // A line after a second heading would number from 1 again if the first had its number.
  for i, line in sequel.between {
    if line is :heading and i + 1 < sequel.between.size { return }
  }

  start = sequel.start()
  own = "Row {lines_knitted(start).size + 1}: "
  number = last_number("{start}\n{sequel.middle(own)}") + 1 + sequel.skip
  by_hand = read_pattern("{start}\n{sequel.middle(own)}\nRow {number}: k")
  for label in ["Next row: ", ""] {
    left_off = read_pattern("{start}\n{sequel.middle(label)}\nRow {number}: k")
    expect left_off.rows.map(row => (row.name(), row.label.line))
      == by_hand.rows.map(row => (row.name(), row.label.line))
    expect left_off.mistakes.is_empty() == by_hand.mistakes.is_empty()
  }
}

test "leaving the number off the row straight after a repeat never adds a row" (
  drawn: Sequel,
  is_by_knitted: Bool,
  skip: Skip,
) {
  sequel = Sequel { ..drawn, has_heading: false }
  start = sequel.start()
  own = "Row {1 + if is_by_knitted { lines_knitted(start).size } else { last_number(start) }}: "
  if sequel.between.has(:heading) { return }

  end = "Row {last_number("{start}\n{sequel.middle(own)}") + 1 + skip}: k"
  expect lines_knitted("{start}\n{sequel.middle("Next row: ")}\n{end}").size
    <= lines_knitted("{start}\n{sequel.middle(own)}\n{end}").size
}

// The numbers of the rows after the repeat, or else the first mistake.
fn numbers_after(times: Int, lines: [Str]) -> Text {
  start = "CO 4\nOdd rows: k\nEven rows: p\nRep rows 1-2 {times} times\n"
  pattern = read_pattern(start + lines.join("\n"))
  if pattern.mistakes is [first, ..] { return first.message }
  pattern.rows[2 + 2 * times..].map(row => "{row.number}").join(" ")
}

test "a number that's too low for the knitted rows goes on from the written ones" {
  expect numbers_after(1, ["Knit", "Knit", "Row 6: k"]) == "3 4 5 6"
  expect numbers_after(1, ["Knit", "Knit", "Row 7: k"]) == "3 4 5 6 7 8"
  expect numbers_after(1, ["Knit", "Knit", "Row 8: k"]) == "5 6 7 8"
  expect numbers_after(1, ["Knit", "Row 8: k", "Row 4: k"]) == "3 4 5 6 7 8"
  expect numbers_after(3, ["Knit", "Row 9: k"]) == "3 4 5 6 7 8 9 10"
}

test "a number that fits both ways goes on from the knitted rows, which adds fewer" {
  text = "CO 4\nRow 1: k\nEven rows: p\nRep row 2\n{each("Row 4: k", "Knit")}\nKnit\nRow 6: k"
  expect read_pattern(text).rows.map(row => row.number) == [1, 2, 2, 4, 5, 6]
}

test "a number that forgets a filled-in row is reported, as it is after a numbered row" {
  expect numbers_after(3, [each("Row 9: k", "Knit"), "Knit", "Row 11: k"])
    .starts_with("Row 11 is already written.")
}

test "lines with no number count on across a heading only if a later number says so" {
  expect numbers_after(3, ["Knit", "# Top", "Knit", "Row 12: k"]) == "9 10 11 12"
  expect numbers_after(3, ["Knit", "# Top", "Knit", "Row 2: k"]) == "3 4 1 2"
  expect numbers_after(3, ["Knit", "Row 10: k", "# Top", "Row 1: k"]) == "9 10 1"
  expect numbers_after(3, ["Row 9: k", "# Top", "Knit", "Row 12: k"])
    .starts_with("Row 2 isn't written")
}

test "rows that are missing below a line with no label are reported" {
  // The last "Knit" is row 11, so nothing above row 10 has a label.
  expect numbers_after(1, ["Knit", "Knit", "Knit", "# Top", "Knit", "Row 9: k"])
    == "Row 1 isn't written, nor are 8 more after it."
}
