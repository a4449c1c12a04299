// Reads a whole pattern. It never gives up, so that there's a chart to look at while a line is
// half typed.
import ./contents { Contents, contents_of }
import ./hints { has_no_row }
import ./instructions { Graded, Span }
import ./lines { read_line }
import ./order { Order, put_in_order }
import ./plan { Planned, max_rows }
import ./sides { goes_on_as_below, is_round_over }
import ./words { Mistake }

pub data Pattern {
  sizes: List<Text>,
  cast_on: Graded? = none,
  is_joined: Bool = false,
  rows: List<Planned> = [],
  mistakes: List<Mistake> = [],
}

// The line has a row, or else a mistake. Past the limit on rows, one mistake stands for them all.
spec fn Pattern.accounts_for(self, line: Int) -> Bool {
  (any row in @rows { row.label.line == line })
    or (any mistake in @mistakes { mistake.span.line == line })
    or (@rows.size >= max_rows and not @mistakes.is_empty())
}

// A pattern with no mistakes has all that it takes to check its rows.
pub spec fn Pattern.can_be_checked(self) -> Bool {
  not @sizes.is_empty()
    and (@rows.is_empty() or @cast_on is not none)
    and every row in @rows { row.row is not none }
}

pub spec fn Pattern.goes_on_as_below_in(self, size: Size) -> Bool {
  goes_on_as_below(@rows.filter(row => row.is_in(size)), @is_joined)
}

pub fn read_pattern(text: Str) -> Pattern {
  claim if result.mistakes.is_empty() { result.can_be_checked() }
  claim result.goes_on_as_below_in(0)
  claim if result.mistakes.is_empty() {
    every size in 0..result.sizes.size { result.goes_on_as_below_in(size) }
  }

  // Work that's joined in the round never begins with a "Row".
  claim if result.mistakes.is_empty() and result.is_joined and result.rows is [first, ..] {
    first.kind != :row
  }

  // No line of instructions is passed over in silence.
  claim every index, line_text in text.lines() {
    if read_line(line_text, index + 1, result.sizes.size) returns :rows(_, _) {
      result.accounts_for(index + 1)
    }
  }

  // Nor is a line that can't be read at all.
  claim every index, line_text in text.lines() {
    if read_line(line_text, index + 1, result.sizes.size) fails { not result.mistakes.is_empty() }
  }

  // Unless there's a mistake, the knitting begins with the very stitches that the text casts on.
  claim every index, line_text in text.lines() {
    if read_line(line_text, index + 1, result.sizes.size) returns :cast_on(cast_on) {
      result.cast_on == cast_on.count or not result.mistakes.is_empty()
    }
  }

  Contents { sizes, cast_on, passages, labels, mistakes } = take contents_of(text.lines())
  order = put_in_order(passages, cast_on, sizes.size)
  var pattern = Pattern {
    sizes,
    cast_on: cast_on?.count,
    is_joined: order.layout.is_joined,
    rows: order.layout.rows,
    mistakes,
  }

  pattern.check(order, labels)
  pattern
}

// Adds the mistakes that only show once the rows are in order. A line's mistakes are listed in the
// order that they're found here, and the first and last checks go by those found before them.
fn Pattern.check(edit self, order: Order, labels: [Span]) {
  if @mistake_at_start() is some(mistake) { @mistakes.push(mistake) }
  @mistakes.extend(order.mistakes)
  @mistakes.append(@needing_labels())
  if not order.is_over_limit { @mistakes.append(@never_worked(labels, order.hints)) }
  @mistakes.sort_by(mistake => mistake.span.line)
}

// The first row needs a cast-on, and has to suit it.
fn Pattern.mistake_at_start(self) -> Mistake? {
  first = try @rows.first()

  // If a line couldn't be read, that may well be the cast-on.
  if @cast_on is none and @mistakes.is_empty() {
    return Mistake {
      span: first.label,
      message: "Before the rows, add a line such as “Cast on 20 sts”.",
    }
  }

  if not @is_joined or first.kind != :row { return none }
  Mistake {
    span: first.label,
    message: "The cast-on is joined in the round, so this is a round. Write “Rnd” for “Row”.",
  }
}

// A line such as "Knit" or "R2" takes after the row below it in the first size that knits it, and
// another size may have a different row there.
fn Pattern.needing_labels(self) -> List<Mistake> {
  claim result.is_empty() == every size in 0..@sizes.size { @goes_on_as_below_in(size) }

  var labels = Set<Span>()
  for size in 0..@sizes.size {
    invariant labels.is_empty() == every done in 0..size { @goes_on_as_below_in(done) }

    rows = @rows.filter(row => row.is_in(size))
    spec had_none = labels.is_empty()
    for i, row in rows {
      invariant labels.is_empty() == (had_none and goes_on_as_below(rows[..i], @is_joined))

      follows_round = if i == 0 { @is_joined } else { rows[i - 1].is_round }
      if row.is_round != is_round_over(row.kind, follows_round) { labels.add(row.label) }
    }
  }

  labels.map(label => Mistake {
    span: label,
    message: "This follows a round in some sizes, but not in others. Give it a label, such as “Next row” or “Next rnd”.",
  })
}

// A line such as "WS rows: purl" has no row of its own, and may find none to fill in.
fn Pattern.never_worked(self, labels: [Span], hints: Map<Span, Text>) -> List<Mistake> {
  claim every label in labels {
    (any row in @rows { row.label.line == label.line })
      or (any mistake in @mistakes { mistake.span.line == label.line })
      or any mistake in result { mistake.span.line == label.line }
  }

  seen = Set.of(@rows.map(row => row.label.line) + @mistakes.map(mistake => mistake.span.line))
  labels.filter(label => not seen.has(label.line)).map(label => has_no_row(label, hints.get(label)))
}

pub fn title_of(text: Str) -> Text {
  for line in text.lines() {
    if not line.lower_ascii().contains("title") { continue }
    if (read_line(line, 1, none) catch _ { continue }) is :title(title) and not title.is_empty() {
      return title
    }
  }

  "Untitled"
}
