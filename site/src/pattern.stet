// Reads a whole pattern. It never gives up, so that there's a chart to look at while a line is
// half typed.
import ./cast_on { CastOn }
import ./hints { has_no_row }
import ./instructions { Graded, Span }
import ./lines { read_line }
import ./numbering { Listed }
import ./order { Order }
import ./plan { Planned, max_rows }
import ./sides { goes_on_as_below, is_round_over }
import ./until { Counter }
import ./words { Mistake }

pub data Pattern {
  sizes: List<Text>,
  cast_on: Graded? = none,
  is_joined: Bool = false,
  rows: List<Planned> = [],
  mistakes: List<Mistake> = [],
}

// The line has a row, or else a mistake. Past the limit on rows, one mistake stands for them all.
spec fn Pattern.accounts_for(self, line: Int) -> Bool {
  (any row in @rows { row.label.line == line })
    or (any mistake in @mistakes { mistake.span.line == line })
    or (@rows.size >= max_rows and not @mistakes.is_empty())
}

// A pattern with no mistakes has all that it takes to check its rows.
pub spec fn Pattern.can_be_checked(self) -> Bool {
  not @sizes.is_empty()
    and (@rows.is_empty() or @cast_on is not none)
    and every row in @rows { row.row is not none }
}

pub spec fn Pattern.goes_on_as_below_in(self, size: Size) -> Bool {
  goes_on_as_below(@rows.filter(row => row.is_in(size)), @is_joined)
}

pub fn read_pattern(text: Str) -> Pattern {
  claim if result.mistakes.is_empty() { result.can_be_checked() }
  claim result.goes_on_as_below_in(0)
  claim if result.mistakes.is_empty() {
    every size in 0..result.sizes.size { result.goes_on_as_below_in(size) }
  }

  // Work that's joined in the round never begins with a "Row".
  claim if result.mistakes.is_empty() and result.is_joined and result.rows is [first, ..] {
    first.kind != :row
  }

  // No line of instructions is passed over in silence.
  claim every index, line_text in text.lines() {
    if read_line(line_text, index + 1, result.sizes.size) returns :rows(_, _) {
      result.accounts_for(index + 1)
    }
  }

  // Nor is a line that can't be read at all.
  claim every index, line_text in text.lines() {
    if read_line(line_text, index + 1, result.sizes.size) fails { not result.mistakes.is_empty() }
  }

  // Unless there's a mistake, the knitting begins with the very stitches that the text casts on.
  claim every index, line_text in text.lines() {
    if read_line(line_text, index + 1, result.sizes.size) returns :cast_on(cast_on) {
      result.cast_on == cast_on.count or not result.mistakes.is_empty()
    }
  }

  texts = text.lines()
  var pattern = Pattern { sizes: size_names(texts) }, labels = List<Span>()
  start = first_cast_on(texts, pattern.sizes.size)
  var order = Order(start?.is_joined else false), since_repeat = List<Listed>()
  var counter = Counter(start?.count, pattern.sizes.size)
  for index, line_text in texts {
    invariant every done in 0..index {
      if read_line(texts[done], done + 1, pattern.sizes.size) returns :rows(_, _) {
        any label in labels { label.line == done + 1 }
      }
    }

    invariant every done in 0..index {
      if read_line(texts[done], done + 1, pattern.sizes.size) fails {
        not pattern.mistakes.is_empty()
      }
    }

    invariant every done in 0..index {
      if read_line(texts[done], done + 1, pattern.sizes.size) returns :cast_on(cast_on) {
        pattern.cast_on == cast_on.count or not pattern.mistakes.is_empty()
      }
    }

    line = read_line(line_text, index + 1, pattern.sizes.size) catch mistake {
      pattern.mistakes.push(mistake)
      continue
    }

    match line {
      :note | :title(_) => {}
      :sizes(names, span) => if names != pattern.sizes {
        pattern.complain(span, "The sizes are already named above.")
      }
      :cast_on(cast_on) => pattern.set_cast_on(cast_on.count, cast_on.span, not labels.is_empty())
      :heading(name) => since_repeat.push(:heading(name))
      :rows(label, body) => {
        labels.push(label.span)
        since_repeat.push(:rows(label, body))
      }
      :again(again) => {
        order.add_lines(replace(edit since_repeat, []))
        order.repeat(again, pattern.sizes.size, edit counter)
      }
    }
  }

  order.add_lines(since_repeat)
  order.end_section()

  // If a line couldn't be read, that may well be the cast-on.
  if pattern.cast_on is none and pattern.mistakes.is_empty() and order.layout.rows is [first, ..] {
    pattern.complain(first.label, "Before the rows, add a line such as “Cast on 20 sts”.")
  }

  if order.layout.is_joined and order.layout.rows is [first, ..] and first.kind == :row {
    pattern.complain(
      first.label,
      "The cast-on is joined in the round, so this is a round. Write “Rnd” for “Row”.",
    )
  }

  (pattern.rows, pattern.is_joined) = (order.layout.rows, order.layout.is_joined)
  pattern.mistakes.extend(order.mistakes)
  pattern.mistakes.append(pattern.needing_labels())
  if not order.is_over_limit {
    pattern.mistakes.append(pattern.never_worked(labels, order.hints))
  }

  pattern.mistakes.sort_by(mistake => mistake.span.line)
  pattern
}

// A line such as "Knit" or "R2" takes after the row below it in the first size that knits it, and
// another size may have a different row there.
fn Pattern.needing_labels(self) -> List<Mistake> {
  claim result.is_empty() == every size in 0..@sizes.size { @goes_on_as_below_in(size) }

  var labels = Set<Span>()
  for size in 0..@sizes.size {
    invariant labels.is_empty() == every done in 0..size { @goes_on_as_below_in(done) }

    rows = @rows.filter(row => row.is_in(size))
    spec had_none = labels.is_empty()
    for i, row in rows {
      invariant labels.is_empty() == (had_none and goes_on_as_below(rows[..i], @is_joined))

      follows_round = if i == 0 { @is_joined } else { rows[i - 1].is_round }
      if row.is_round != is_round_over(row.kind, follows_round) { labels.add(row.label) }
    }
  }

  labels.map(label => Mistake {
    span: label,
    message: "This follows a round in some sizes, but not in others. Give it a label, such as “Next row” or “Next rnd”.",
  })
}

// A line such as "WS rows: purl" has no row of its own, and may find none to fill in.
fn Pattern.never_worked(self, labels: [Span], hints: Map<Span, Text>) -> List<Mistake> {
  claim every label in labels {
    (any row in @rows { row.label.line == label.line })
      or (any mistake in @mistakes { mistake.span.line == label.line })
      or any mistake in result { mistake.span.line == label.line }
  }

  seen = Set.of(@rows.map(row => row.label.line) + @mistakes.map(mistake => mistake.span.line))
  labels.filter(label => not seen.has(label.line)).map(label => has_no_row(label, hints.get(label)))
}

pub fn title_of(text: Str) -> Text {
  for line in text.lines() {
    if not line.lower_ascii().contains("title") { continue }
    if (read_line(line, 1, none) catch _ { continue }) is :title(title) and not title.is_empty() {
      return title
    }
  }

  "Untitled"
}

// A pattern that doesn't name its sizes has one for each number that it casts on.
fn size_names(texts: [Str]) -> List<Text> {
  claim not result.is_empty()

  var count: Size? = none
  for text in texts {
    match read_line(text, 1, none) catch _ { continue } {
      :sizes(names, _) => return names
      :cast_on(cast_on) if count is none => count = cast_on.count.others.size + 1
      else => {}
    }
  }

  if count is some(sizes) and sizes > 1 {
    List.filled_by(sizes, i => "Size {i + 1}")
  } else {
    ["One size"]
  }
}

// The rows are knitted from this even if it's written after them.
fn first_cast_on(texts: [Str], size_count: Size) -> CastOn? {
  for text in texts {
    if (read_line(text, 1, size_count) catch _ { continue }) is :cast_on(cast_on) { return cast_on }
  }

  none
}

fn Pattern.set_cast_on(edit self, count: Graded, span: Span, is_after_rows: Bool) {
  if @cast_on is none {
    @cast_on = count
    if is_after_rows {
      @complain(
        span,
        "The cast-on comes before the rows. To add stitches, use “CO 3” in a labeled row.",
      )
    }
  } else {
    @complain(span, "The stitches are already cast on. To add more, use “CO 3” in a labeled row.")
  }
}

fn Pattern.complain(edit self, span: Span, message: Str) {
  @mistakes.push(Mistake { span, message })
}
