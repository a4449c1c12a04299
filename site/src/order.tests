// Compares the order of the rows with a plain designer, who writes a section from the bottom up and
// keeps a list of the rows that are meant. The rules are those in README.md.
import ./helpers { Few }
import ./pattern { read_pattern }
import ./review { knit_every_size }

// A number for each of the pattern's three sizes.
data Passes { small: Few, medium: Few, large: Few }

// The line that stands for every other row, as in "Row 1 and all WS rows" or "All even rnds".
data Filler { is_odd: Bool, names_side: Bool, has_number: Bool }

// A line with no number. If it names a side, that's the side of the row that's coming, or else of
// the row after any that's filled in.
type Next = unlabeled | labeled | on_coming_side | on_side_after_filler

type Move =
  | numbered(leaves_gap: Bool)
  | next(Next)
  | same_as(back: Few, length: Few, is_twice: Bool)
  | repeat(length: Few, names_one_more: Bool, passes: Passes)
  | bind_off(has_label: Bool)

type Moves = List<Move> where it.size <= 8

// The border is a section that comes first, and so decides which side row 1 falls on.
data Draft { border: Few, is_round: Bool, filler: Filler, moves: Moves }

// A row that's meant, and the line of the text that has its stitches.
data Meant { number: Int, line: Int }

// The lines with no number since a repeat. The first of them could have had `label`, and the row
// after them would be `next_knitted` by counting every row.
data Loose { first_line: Size, label: Text, next_knitted: Int }

type Designer {
  draft: Draft,
  lines: List<Text> = ["Cast on 4 (6, 8)"],
  // Each size has its own list.
  meant: List<List<Meant>> = [[], [], []],
  filler_line: Int = 0,
  // The line for each row of the section so far, from row 1.
  section: List<Int> = [],
  loose: Loose? = none,
}

fn Designer.noun(self) -> Str {
  if @draft.is_round { "rnd" } else { "row" }
}

// The side of the row that's `ahead` rows past the next one that the first size knits.
fn Designer.side(self, ahead: Int = 0) -> Str {
  if @draft.is_round or (@meant[0].size + ahead) % 2 == 0 { "RS" } else { "WS" }
}

fn Designer.coming(self) -> Int { @section.size + 1 }

fn Designer.is_filler_due(self) -> Bool { (@coming() % 2 == 1) == @draft.filler.is_odd }

// After a repeat, a number that goes on from the rows that were knitted leaves no gap.
fn Designer.can_leave_gap(self) -> Bool {
  @is_filler_due() and not (@is_after_repeat() and @meant[0].size - @draft.border == @coming())
}

fn Designer.mean(edit self, row: Meant) {
  for edit rows in @meant { rows.push(row) }
}

fn Designer.work(edit self, line: Int) {
  @mean(Meant { number: @coming(), line })
  @section.push(line)
}

fn Designer.fill(edit self) { @work(@filler_line) }

fn Designer.write(edit self, line: Str) {
  @lines.push(line)
  @work(@lines.size)
}

// This designer goes on from the written numbers. So before writing a number that could go on from
// the knitted rows, they go back and number the row after the repeat.
fn Designer.number_coming(edit self) -> Int {
  if @loose.take() is some(loose) and @coming() >= loose.next_knitted {
    @lines[loose.first_line] = "{loose.label}: k"
  }

  @coming()
}

fn Designer.begin(edit self) {
  // A lone row is a set-up row, since "Row 2" in the body would number on from a "Row 1" here.
  first = if @draft.border == 1 { 0 } else { 1 }
  for number in first..first + @draft.border {
    @lines.push("{@noun()} {number}: k")
    @mean(Meant { number, line: @lines.size })
  }

  @lines.push("# Body")

  Filler { is_odd, names_side, has_number } = copy @draft.filler
  is_by_side = names_side and not @draft.is_round
  which = match (is_by_side, is_odd) {
    (true, _) => "{@side(ahead: if is_odd { 0 } else { 1 })}"
    (false, true) => "odd"
    (false, false) => "even"
  }

  if not is_odd { @write_first_row(is_by_side) }
  number = if has_number { "{@noun()} {@coming()} and " } else { "" }
  @lines.push("{number}all {which} {@noun()}s: p")
  @filler_line = @lines.size
  if has_number or is_odd { @fill() }
  if is_odd { @write_first_row(is_by_side) }
}

fn Designer.write_first_row(edit self, names_side: Bool) {
  side = if names_side { " ({@side()})" } else { "" }
  @write("{@noun()} {@coming()}{side}: k")
}

fn Designer.write_next(edit self, next: Next, stitches: Str) {
  // Rounds are all on one side, so a round that names its side names that of the coming one.
  takes_place = next == :on_coming_side or (next == :on_side_after_filler and @draft.is_round)
  if @is_filler_due() and not takes_place and not @is_after_repeat() { @fill() }
  if @is_after_repeat() {
    next_knitted = @meant[0].size - @draft.border + 1
    label = "{@noun()} {@coming()}"
    @loose = if next_knitted > @coming() {
      Loose { first_line: @lines.size, label, next_knitted }
    } else {
      none
    }
  }

  if edit @loose is some(loose) { loose.next_knitted += 1 }
  @write(match next {
    :unlabeled => "{stitches}"
    :labeled => "Next {@noun()}: {stitches}"
    :on_coming_side | :on_side_after_filler => "Next {@noun()} ({@side()}): {stitches}"
  })
}

// As in "Row 5: as row 2" or "Rows 5-8: as rows 1-2".
fn Designer.write_same_as(edit self, back: Few, length: Few, is_twice: Bool) {
  last = max(1, @section.size - back)
  first = max(1, last - length)
  from = @number_coming()
  for _ in 0..(if is_twice { 2 } else { 1 }) {
    for number in first..=last { @work(@section[number - 1]) }
  }

  @lines.push("{@rows_named(from, @section.size)}: as {@rows_named(first, last)}")
}

fn Designer.rows_named(self, first: Int, last: Int) -> Text {
  if first == last { "{@noun()} {first}" } else { "{@noun()}s {first}-{last}" }
}

fn Designer.complete_pair(edit self) {
  if @is_filler_due() and @coming() % 2 == 0 { @fill() }
}

fn Designer.finish(edit self) {
  if not @is_after_repeat() { @complete_pair() }
}

fn Designer.repeat(edit self, length: Few, names_one_more: Bool, passes: Passes) {
  @loose = none

  // A second repeat in a row has no written row to follow.
  if not @is_after_repeat() {
    if names_one_more and @is_filler_due() { @fill() } else { @complete_pair() }
  }

  (first, last) = (max(1, @section.size - length), Int(@section.size))

  // "All WS rows" is only true if the repeat leaves the work facing as it was.
  scale = if @draft.filler.names_side and (last - first) % 2 == 0 { 2 } else { 1 }
  times = [passes.small, passes.medium, passes.large].map(count => count * scale)
  graded = if times.all(count => count == times[0]) { "" } else { " ({times[1]}, {times[2]})" }
  @lines.push("Repeat {@noun()}s {first}-{last} {times[0]}{graded} more times")
  for size, count in times {
    for _ in 0..count {
      for number in first..=last {
        @meant[size].push(Meant { number, line: @section[number - 1] })
      }
    }
  }
}

fn Designer.is_after_repeat(self) -> Bool { @lines[@lines.size - 1].starts_with("Repeat") }

fn designed(draft: Draft) -> Designer {
  var designer = Designer { draft }
  designer.begin()
  for move in draft.moves {
    match move {
      :numbered(leaves_gap) => {
        if leaves_gap and designer.can_leave_gap() { designer.fill() }
        number = designer.number_coming()
        designer.write("{designer.noun()} {number}: k")
      }
      :next(next) => designer.write_next(next, "k")
      :same_as(back, length, is_twice) => designer.write_same_as(back, length, is_twice)
      :repeat(length, names_one_more, passes) => designer.repeat(length, names_one_more, passes)
      :bind_off(has_label) => {
        if has_label {
          number = designer.number_coming()
          designer.write("{designer.noun()} {number}: bind off")
        } else {
          designer.finish()
          designer.write("Bind off")
        }

        return designer
      }
    }
  }

  designer.finish()
  designer
}

test "each size has just the rows that its designer meant" (draft: Draft) {
  designer = designed(draft)
  pattern = read_pattern(designer.lines.join("\n"))
  expect pattern.sizes.size == 3

  // The designer may never come to a row for the line that fills rows in.
  if designer.section.has(designer.filler_line) {
    expect pattern.mistakes == []
  } else {
    expect pattern.mistakes.map(mistake => Int(mistake.span.line)) == [designer.filler_line]
    expect pattern.mistakes[0].message.contains("never worked")
  }

  for size, knitting in knit_every_size(pattern) {
    expect knitting.rows.map(row => Meant {
      number: row.planned.number,
      line: row.planned.row?.parts[0].span.line else 0,
    }) == designer.meant[size]
  }
}

// The next tests are about a designer who skips row numbers after repeats.
type Skip = Int where 0 <= it <= 8
type Heading = absent | starts_again | numbers_on

// One or two repeats of the last pair of rows, and then a written row that skips some numbers.
data Stage { first: Passes, second: Passes?, heading: Heading, skip: Skip }
type Stages = List<Stage> where it.size <= 4

test "rows aren't filled in by one size's count while the sizes are on different rows" (
  stages: Stages,
) {
  pair: List<Text> = ["Row 1 and all odd rows: k", "Row 2 and all even rows: p"]
  var lines = [Text("Cast on 4 (6, 8)")] + pair, unclear = List<Int>()

  // The last row that's written, and the row that each size has reached by counting from row 1.
  var written = 2, reached: List<Int> = [2, 2, 2]
  for stage in stages {
    for passes in [some(stage.first), stage.second].filter_map(drawn => drawn) {
      Passes { small, medium, large } = passes
      lines.push("Repeat rows {written - 1}-{written} {small} ({medium}, {large}) more times")
      for size, times in [small, medium, large] { reached[size] += 2 * times }
    }

    match stage.heading {
      :absent => {}
      :starts_again => (lines, written, reached) = (lines + ["# Part"] + pair, 2, [2, 2, 2])
      :numbers_on => lines.extend(["# Part", "Odd rows: k", "Even rows: p"])
    }

    number = written + 1 + stage.skip
    filled = number - 1 - (if number > reached[0] { reached[0] } else { written })
    lines.push("Row {number}: k")
    if stage.heading == :absent and filled > 1 and Set.of(reached).size > 1 {
      unclear.push(lines.size)
    }

    // A gap between two written rows is the same in every size, so it can be of any length.
    written = number + 4 - number % 2
    lines.push("Row {written}: p")
    for edit row in reached { row += filled + 1 + written - number }
  }

  expect read_pattern(lines.join("\n")).mistakes.map(mistake => Int(mistake.span.line)) == unclear
}

test "repeats that bring the sizes back to one row number can be followed by any gap" {
  lines = "CO 4 (6)\nOdd rows: k\nEven rows: p\nRep rows 1-2 1 (2) times\nRep row 2 2 (0) times"
  expect read_pattern("{lines}\nRow 11: k").mistakes == []
}

// The rest of this file is about a designer who leaves the number off the row after a repeat.
const fillers: List<Text> = [
  "",
  "Odd rows: p",
  "Even rows: p",
  "WS rows: p",
  "Odd rows: p\nEven rows: p",
]

const numberless: List<Text> = [
  "Next row: k", "Knit", "Next row (RS): k", "Next row (WS): k", "Next rnd: k", "Bind off",
]

// A line that may come between the row after the repeat and the next one with a number.
type Between = row(u8) | onward_filler | heading
type Betweens = List<Between> where it.size <= 3

data Sequel {
  filler: u8,
  written: Few,
  length: Few,
  passes: Passes,
  has_heading: Bool,
  between: Betweens,
  skip: Few,
}

fn Sequel.last_written(self) -> Int { @written + 1 }

fn Sequel.start(self) -> Text {
  (first, last) = (max(1, @last_written() - @length), @last_written())
  Passes { small, medium, large } = copy @passes
  filler = fillers[@filler % fillers.size]
  "CO 4 (6, 8)\nRows 1-{last}: k\n{filler}\nRep rows {first}-{last} {small} ({medium}, {large}) times"
}

// The text from the row after the repeat, which has this label, down to the next numbered row.
fn Sequel.middle(self, label: Str) -> Text {
  others = @between.map(line => match line {
    :row(pick) => copy numberless[pick % numberless.size]
    :onward_filler => "All following even rows: k"
    :heading => "# Part"
  })

  "{if @has_heading { "# Top" } else { "" }}\n{label}k\n{others.join("\n")}"
}

// The lines that the first size's rows come from.
fn lines_knitted(text: Str) -> List<Size> {
  read_pattern(text).rows.filter(row => row.is_in(0)).map(row => row.label.line)
}

fn last_number(text: Str) -> Int {
  read_pattern(text).rows.last_where(row => row.pass is none)?.number else panic("no rows")
}

test "lines with no number count on from the knitted rows if the next numbered row does" (
  sequel: Sequel,
) {
  // A line after a second heading would number from 1 again if the first had its number.
  for i, line in sequel.between {
    if line is :heading and i + 1 < sequel.between.size { return }
  }

  start = sequel.start()
  own = "Row {lines_knitted(start).size + 1}: "
  number = last_number("{start}\n{sequel.middle(own)}") + 1 + sequel.skip
  by_hand = read_pattern("{start}\n{sequel.middle(own)}\nRow {number}: k")
  for label in ["Next row: ", ""] {
    left_off = read_pattern("{start}\n{sequel.middle(label)}\nRow {number}: k")
    expect left_off.rows.map(row => (row.name(), row.label.line))
      == by_hand.rows.map(row => (row.name(), row.label.line))
    expect left_off.mistakes.is_empty() == by_hand.mistakes.is_empty()
  }
}

test "leaving the number off the row straight after a repeat never adds a row" (
  drawn: Sequel,
  is_by_knitted: Bool,
  skip: Skip,
) {
  sequel = Sequel { ..drawn, has_heading: false }
  start = sequel.start()
  own = "Row {1 + if is_by_knitted { lines_knitted(start).size } else { last_number(start) }}: "
  if sequel.between.has(:heading) { return }

  end = "Row {last_number("{start}\n{sequel.middle(own)}") + 1 + skip}: k"
  expect lines_knitted("{start}\n{sequel.middle("Next row: ")}\n{end}").size
    <= lines_knitted("{start}\n{sequel.middle(own)}\n{end}").size
}

// The numbers of the rows after the repeat, or else the first mistake.
fn numbers_after(times: Int, lines: [Str]) -> Text {
  start = "CO 4\nOdd rows: k\nEven rows: p\nRep rows 1-2 {times} times\n"
  pattern = read_pattern(start + lines.join("\n"))
  if pattern.mistakes is [first, ..] { return first.message }
  pattern.rows[2 + 2 * times..].map(row => "{row.number}").join(" ")
}

test "a number that's too low for the knitted rows goes on from the written ones" {
  expect numbers_after(1, ["Knit", "Knit", "Row 6: k"]) == "3 4 5 6"
  expect numbers_after(1, ["Knit", "Knit", "Row 7: k"]) == "3 4 5 6 7 8"
  expect numbers_after(1, ["Knit", "Knit", "Row 8: k"]) == "5 6 7 8"
  expect numbers_after(1, ["Knit", "Row 8: k", "Row 4: k"]) == "3 4 5 6 7 8"
  expect numbers_after(3, ["Knit", "Row 9: k"]) == "3 4 5 6 7 8 9 10"
}

test "a number that fits both ways goes on from the knitted rows, which adds fewer" {
  text = "CO 4\nRow 1: k\nEven rows: p\nRep row 2\n{each("Row 4: k", "Knit")}\nKnit\nRow 6: k"
  expect read_pattern(text).rows.map(row => row.number) == [1, 2, 2, 4, 5, 6]
}

test "a number that forgets a filled-in row is reported, as it is after a numbered row" {
  expect numbers_after(3, [each("Row 9: k", "Knit"), "Knit", "Row 11: k"])
    .starts_with("Row 11 is already written.")
}

test "lines with no number count on across a heading only if a later number says so" {
  expect numbers_after(3, ["Knit", "# Top", "Knit", "Row 12: k"]) == "9 10 11 12"
  expect numbers_after(3, ["Knit", "# Top", "Knit", "Row 2: k"]) == "3 4 1 2"
  expect numbers_after(3, ["Knit", "Row 10: k", "# Top", "Row 1: k"]) == "9 10 1"
  expect numbers_after(3, ["Row 9: k", "# Top", "Knit", "Row 12: k"])
    .starts_with("Row 2 isn't written")
}
