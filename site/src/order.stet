// Puts the written rows in the order that they're knitted. Numbering says which rows come next, and
// this gives each its stitches and hands it to the layout.
import ./cast_on { CastOn }
import ./hints { hint_for }
import ./instructions { Count, Span }
import ./labels { Label }
import ./layout { Layout }
import ./numbering { Listed, Numbering }
import ./plan { Planned, Promise, max_rows }
import ./repeat_rows { Again }
import ./section { Entry }
import ./until { Counter }
import ./words { Mistake }

// The lines as far as a repeat, or the end. They're taken together, since a later line can settle
// an earlier one's number.
pub data Passage { lines: List<Listed>, again: Again? }

pub type Order {
  pub readonly layout: Layout,
  pub readonly mistakes: List<Mistake> = [],
  pub readonly is_over_limit: Bool = false,
  // For each line that fills rows in, a label that would give it a row of its own.
  pub readonly hints: Map<Span, Text> = Map(),
  numbering: Numbering,
  // This section's rows, by their numbers.
  placed: Map<Int, Planned> = Map(),
}
  claim if @is_over_limit { @layout.rows.size >= max_rows and not @mistakes.is_empty() }
  // A repeat or an "as row 1" finds a row by the number that it was written with.
  claim every number, row in @placed { row.number == number }

// Nothing is missing or unreadable, in the rows so far or in the lines that later rows come from.
pub spec fn Order.is_all_readable(self) -> Bool {
  @layout.is_all_readable()
    and (every _, row in @placed { row.row is not none })
    and @numbering.section.is_all_readable()
}

// If anything is missing or unreadable, there's a mistake that says so.
pub spec fn Order.hides_nothing(self) -> Bool { @is_all_readable() or not @mistakes.is_empty() }

pub fn put_in_order(passages: [Passage], cast_on: CastOn?, size_count: Size) -> Order {
  claim result.hides_nothing()

  is_joined = cast_on?.is_joined else false
  var order = Order { layout: Layout(is_joined), numbering: Numbering(is_joined) }
  var counter = Counter(cast_on.map(line => copy line.count), size_count)
  for passage in passages {
    order.add_lines(passage.lines)
    if passage.again is some(again) { order.repeat(again, size_count, edit counter) }
  }

  order.end_section()
  order
}

fn Order.add_lines(edit self, lines: [Listed]) {
  claim if (old self).hides_nothing() { @hides_nothing() }

  @numbering.look_ahead(lines, @layout.room())
  for line in lines {
    match line {
      :heading(name) => {
        @end_section()
        @numbering.begin_section(name)
        @placed = Map()
      }
      :rows(label, body) => {
        if body is :unreadable(mistake) { @mistakes.push(mistake) }
        @numbering.add(label, body) catch mistake { @report(mistake) }
      }
    }
  }
}

fn Order.end_section(edit self) {
  claim if (old self).hides_nothing() { @hides_nothing() }

  @place_waiting_rows()
  for filler in @numbering.section.fillers {
    @hints[filler.label.span] = hint_for(filler.label, @numbering.section, @placed)
  }
}

fn Order.repeat(edit self, again: Again, size_count: Size, edit counter: Counter) {
  claim if (old self).hides_nothing() { @hides_nothing() }

  @place_waiting_rows(to_repeat: again.numbers)
  @numbering.begin_repeat()
  if again.numbers.first_where(number => not @placed.has(number)) is some(absent) {
    return @complain(again.span, "There's no row {absent} above this to repeat.")
  }

  // Past the limit on rows, there's no telling how many stitches are on the needle.
  passes = match again.passes {
    :times(times) => copy times
    :until(_) if @is_over_limit => return
    :until(goal) => counter.passes_until(
      goal.count,
      again.numbers.map(number => copy @placed[number]),
      @layout.rows,
    )
  }

  below = @layout.rows.size
  fits = @layout.push_passes(again.numbers, @placed, passes)
  @numbering.count_repeat(@layout.rows[below..], again.numbers.size, passes, size_count)
  if not fits { return @report_limit(again.span) }

  // A row that can't be read may be the very one that would get to the goal.
  is_readable = again.numbers.all(number => @placed[number].row is not none)
  for size in 0..size_count {
    if again.passes is :until(goal) and is_readable {
      @layout.promise_at_end(goal, size, is_goal: true)
    }

    if again.total is some(total) { @layout.promise_at_end(total, size) }
  }
}

// `to_repeat` has the rows that the next line repeats, if it does.
fn Order.place_waiting_rows(edit self, to_repeat: [Count] = []) {
  claim if (old self).hides_nothing() { @hides_nothing() }

  released = @numbering.release(to_repeat, @layout.room())
  for mistake in released.mistakes { @report(mistake) }

  var missing = List<Planned>()
  for row in released.rows {
    invariant if (old self).hides_nothing() { @hides_nothing() or not missing.is_empty() }

    planned = match row {
      :written(number, entry) => @plan(number, entry)
      :missing(number, label) => Planned {
        section: @numbering.section.name,
        number,
        label: label.span,
        kind: label.kind,
      }
    }

    if row is :missing(_, _) { missing.push(planned) }
    @placed[planned.number] = planned
    if not @layout.push(planned) { @report_limit(planned.label) }
  }

  if missing is [gap, ..] {
    more = if missing.size > 1 { ", nor are {missing.size - 1} more after it" } else { "" }
    @complain(gap.label, "Row {gap.number} isn't written{more}.")
  }
}

fn Order.plan(edit self, number: Int, entry: Entry) -> Planned {
  // Every size knits a written row, and "as row 1" has the very stitches of this section's row 1.
  claim result.number == number and result.label == entry.label.span and result.pass is none
  claim match entry.body {
    :instructions(row) => result.row == Frozen.of(row)
    :same_as(sources) => sources is [source, ..] and result.row == (old @placed).get(source)?.row
    :unreadable(_) => result.row is none
  }

  Label { span, kind, side, is_unlabeled, .. } = entry.label
  var planned = Planned {
    section: @numbering.section.name,
    number,
    label: span,
    kind,
    is_unlabeled,
    stated_side: side,
  }

  match entry.body {
    :instructions(row) => {
      planned.row = Frozen.of(row)
      if row.stated is some(stated) and (entry.is_last or stated.tally != :in_all) {
        planned.promises = [Promise { stated }]
      }
    }
    :same_as(sources) => match @placed.get(sources[0]) {
      some(source) => (planned.row, planned.promises) = (source.row, source.promised_changes())
      none => @complain(span, "There's no row {sources[0]} before this one.")
    }
    :unreadable(_) => {}
  }

  planned
}

fn Order.report_limit(edit self, cause: Span) {
  proved require @layout.rows.size >= max_rows

  @complain(cause, "A pattern can have up to {max_rows} rows.")
  @is_over_limit = true
}

fn Order.complain(edit self, span: Span, message: Str) { @report(Mistake { span, message }) }

fn Order.report(edit self, mistake: Mistake) {
  if not @mistakes.has(mistake) { @mistakes.push(mistake) }
}
