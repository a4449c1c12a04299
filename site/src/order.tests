// Compares the order of the rows with a plain designer, who writes a section from the bottom up and
// keeps a list of the rows that are meant. The rules are those in README.md.
import ./helpers { BySize, Few }
import ./pattern { read_pattern }
import ./review { knit_every_size }

// The line that stands for every other row, as in "Row 1 and all WS rows" or "All even rnds".
data Filler { is_odd: Bool, names_side: Bool, has_number: Bool }

// A line with no number. If it names a side, that's the side of the row that's coming, or else of
// the row after any that's filled in.
type Next = unlabeled | labeled | on_coming_side | on_side_after_filler

type Move =
  | numbered(leaves_gap: Bool)
  | next(Next)
  | same_as(back: Few, length: Few, is_twice: Bool)
  | repeat(length: Few, names_one_more: Bool, passes: BySize)
  | bind_off(has_label: Bool)

type Moves = List<Move> where it.size <= 8

// The border is a section that comes first, and so decides which side row 1 falls on.
data Draft { border: Few, is_round: Bool, filler: Filler, moves: Moves }

// A row that's meant, and the line of the text that has its stitches.
data Meant { number: Int, line: Int }

// The lines with no number since a repeat. The first of them could have had `label`, and the row
// after them would be `next_knitted` by counting every row.
data Loose { first_line: Size, label: Text, next_knitted: Int }

type Designer {
  draft: Draft,
  lines: List<Text> = ["Cast on 4 (6, 8)"],
  // Each size has its own list.
  meant: List<List<Meant>> = [[], [], []],
  filler_line: Int = 0,
  // The line for each row of the section so far, from row 1.
  section: List<Int> = [],
  loose: Loose? = none,
}

fn Designer.noun(self) -> Str {
  if @draft.is_round { "rnd" } else { "row" }
}

// The side of the row that's `ahead` rows past the next one that the first size knits.
fn Designer.side(self, ahead: Int = 0) -> Str {
  if @draft.is_round or (@meant[0].size + ahead) % 2 == 0 { "RS" } else { "WS" }
}

fn Designer.coming(self) -> Int { @section.size + 1 }

fn Designer.is_filler_due(self) -> Bool { (@coming() % 2 == 1) == @draft.filler.is_odd }

// After a repeat, a number that goes on from the rows that were knitted leaves no gap.
fn Designer.can_leave_gap(self) -> Bool {
  @is_filler_due() and not (@is_after_repeat() and @meant[0].size - @draft.border == @coming())
}

fn Designer.mean(edit self, row: Meant) {
  for edit rows in @meant { rows.push(row) }
}

fn Designer.work(edit self, line: Int) {
  @mean(Meant { number: @coming(), line })
  @section.push(line)
}

fn Designer.fill(edit self) { @work(@filler_line) }

fn Designer.write(edit self, line: Str) {
  @lines.push(line)
  @work(@lines.size)
}

// This designer goes on from the written numbers. So before writing a number that could go on from
// the knitted rows, they go back and number the row after the repeat.
fn Designer.number_coming(edit self) -> Int {
  if @loose.take() is some(loose) and @coming() >= loose.next_knitted {
    @lines[loose.first_line] = "{loose.label}: k"
  }

  @coming()
}

fn Designer.begin(edit self) {
  // A lone row is a set-up row, since "Row 2" in the body would number on from a "Row 1" here.
  first = if @draft.border == 1 { 0 } else { 1 }
  for number in first..first + @draft.border {
    @lines.push("{@noun()} {number}: k")
    @mean(Meant { number, line: @lines.size })
  }

  @lines.push("# Body")

  Filler { is_odd, names_side, has_number } = copy @draft.filler
  is_by_side = names_side and not @draft.is_round
  which = match (is_by_side, is_odd) {
    (true, _) => "{@side(ahead: if is_odd { 0 } else { 1 })}"
    (false, true) => "odd"
    (false, false) => "even"
  }

  if not is_odd { @write_first_row(is_by_side) }
  number = if has_number { "{@noun()} {@coming()} and " } else { "" }
  @lines.push("{number}all {which} {@noun()}s: p")
  @filler_line = @lines.size
  if has_number or is_odd { @fill() }
  if is_odd { @write_first_row(is_by_side) }
}

fn Designer.write_first_row(edit self, names_side: Bool) {
  side = if names_side { " ({@side()})" } else { "" }
  @write("{@noun()} {@coming()}{side}: k")
}

fn Designer.write_next(edit self, next: Next, stitches: Str) {
  // Rounds are all on one side, so a round that names its side names that of the coming one.
  takes_place = next == :on_coming_side or (next == :on_side_after_filler and @draft.is_round)
  if @is_filler_due() and not takes_place and not @is_after_repeat() { @fill() }
  if @is_after_repeat() {
    next_knitted = @meant[0].size - @draft.border + 1
    label = "{@noun()} {@coming()}"
    @loose = if next_knitted > @coming() {
      Loose { first_line: @lines.size, label, next_knitted }
    } else {
      none
    }
  }

  if edit @loose is some(loose) { loose.next_knitted += 1 }
  @write(match next {
    :unlabeled => "{stitches}"
    :labeled => "Next {@noun()}: {stitches}"
    :on_coming_side | :on_side_after_filler => "Next {@noun()} ({@side()}): {stitches}"
  })
}

// As in "Row 5: as row 2" or "Rows 5-8: as rows 1-2".
fn Designer.write_same_as(edit self, back: Few, length: Few, is_twice: Bool) {
  last = max(1, @section.size - back)
  first = max(1, last - length)
  from = @number_coming()
  for _ in 0..(if is_twice { 2 } else { 1 }) {
    for number in first..=last { @work(@section[number - 1]) }
  }

  @lines.push("{@rows_named(from, @section.size)}: as {@rows_named(first, last)}")
}

fn Designer.rows_named(self, first: Int, last: Int) -> Text {
  if first == last { "{@noun()} {first}" } else { "{@noun()}s {first}-{last}" }
}

fn Designer.complete_pair(edit self) {
  if @is_filler_due() and @coming() % 2 == 0 { @fill() }
}

fn Designer.finish(edit self) {
  if not @is_after_repeat() { @complete_pair() }
}

fn Designer.repeat(edit self, length: Few, names_one_more: Bool, passes: BySize) {
  @loose = none

  // A second repeat in a row has no written row to follow.
  if not @is_after_repeat() {
    if names_one_more and @is_filler_due() { @fill() } else { @complete_pair() }
  }

  (first, last) = (max(1, @section.size - length), Int(@section.size))

  // "All WS rows" is only true if the repeat leaves the work facing as it was.
  scale = if @draft.filler.names_side and (last - first) % 2 == 0 { 2 } else { 1 }
  times = [passes.small, passes.medium, passes.large].map(count => count * scale)
  graded = if times.all(count => count == times[0]) { "" } else { " ({times[1]}, {times[2]})" }
  @lines.push("Repeat {@noun()}s {first}-{last} {times[0]}{graded} more times")
  for size, count in times {
    for _ in 0..count {
      for number in first..=last {
        @meant[size].push(Meant { number, line: @section[number - 1] })
      }
    }
  }
}

fn Designer.is_after_repeat(self) -> Bool { @lines[@lines.size - 1].starts_with("Repeat") }

fn designed(draft: Draft) -> Designer {
  var designer = Designer { draft }
  designer.begin()
  for move in draft.moves {
    match move {
      :numbered(leaves_gap) => {
        if leaves_gap and designer.can_leave_gap() { designer.fill() }
        number = designer.number_coming()
        designer.write("{designer.noun()} {number}: k")
      }
      :next(next) => designer.write_next(next, "k")
      :same_as(back, length, is_twice) => designer.write_same_as(back, length, is_twice)
      :repeat(length, names_one_more, passes) => designer.repeat(length, names_one_more, passes)
      :bind_off(has_label) => {
        if has_label {
          number = designer.number_coming()
          designer.write("{designer.noun()} {number}: bind off")
        } else {
          designer.finish()
          designer.write("Bind off")
        }

        return designer
      }
    }
  }

  designer.finish()
  designer
}

test "each size has just the rows that its designer meant" (draft: Draft) {
  designer = designed(draft)
  pattern = read_pattern(designer.lines.join("\n"))
  expect pattern.sizes.size == 3

  // The designer may never come to a row for the line that fills rows in.
  if designer.section.has(designer.filler_line) {
    expect pattern.mistakes == []
  } else {
    expect pattern.mistakes.map(mistake => Int(mistake.span.line)) == [designer.filler_line]
    expect pattern.mistakes[0].message.contains("never worked")
  }

  for size, knitting in knit_every_size(pattern) {
    expect knitting.rows.map(row => Meant {
      number: row.planned.number,
      line: row.planned.row?.parts[0].span.line else 0,
    }) == designer.meant[size]
  }
}
