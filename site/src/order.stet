// Puts the written rows in the order that they're knitted. It fills in "all WS rows", follows
// "as row 1", lays out "repeat rows 1-4" and says which side each row falls on.
import ./hints { hint_for }
import ./instructions { Count, Span }
import ./labels { Label }
import ./layout { Layout }
import ./lines { Again, Body }
import ./plan { Planned, Promise, max_rows }
import ./section { Entry, Section, is_plain_bind_off }
import ./sides { Cue, Due }
import ./stitches { Side }
import ./until { Counter }
import ./words { Mistake }

// A line that stands between two repeats.
pub type Listed = heading(Text) | rows(Label, Body)

fn Listed.lowest_number(self) -> Count? {
  if self is :rows(label, _) { label.numbers.min() } else { none }
}

pub type Order {
  pub readonly layout: Layout,
  pub readonly mistakes: List<Mistake> = [],
  pub readonly is_over_limit: Bool = false,
  // For each line that fills rows in, a label that would give it a row of its own.
  pub readonly hints: Map<Span, Text> = Map(),
  section: Section = Section(""),
  placed: Map<Int, Planned> = Map(),
  // After a repeat or a heading, a designer may number on from the last row that was written, or
  // from the last that was knitted.
  next_written: Int = 1,
  next_knitted: Int = 1,
  // The number that a line with none counts on from, while no row is waiting.
  counted_to: Int = 0,
  // The rows that repeats have added to each size, since the numbers last began again.
  added_by_repeats: Map<Size, Int> = Map(),
  is_after_repeat: Bool = false,
  // What the first size is ready for.
  due: Due,
}
  claim if @is_over_limit { @layout.rows.size >= max_rows and not @mistakes.is_empty() }
  // A repeat or an "as row 1" finds a row by the number that it was written with.
  claim every number, row in @placed { row.number == number }

// Nothing is missing or unreadable, in the rows so far or in the lines that later rows come from.
pub spec fn Order.is_all_readable(self) -> Bool {
  (every row in @layout.rows { row.row is not none })
    and (every _, row in @placed { row.row is not none })
    and @section.is_all_readable()
}

// If anything is missing or unreadable, there's a mistake that says so.
pub spec fn Order.hides_nothing(self) -> Bool { @is_all_readable() or not @mistakes.is_empty() }

pub fn Order.new(is_joined: Bool) -> Order {
  Order { layout: Layout(is_joined), due: if is_joined { :first_round } else { :first_row } }
}

// Takes all the lines as far as the next repeat, since a later line can settle an earlier one's
// number.
pub fn Order.add_lines(edit self, lines: [Listed]) {
  claim if (old self).hides_nothing() { @hides_nothing() }

  numbered = lines.find_where(line => line.lowest_number() is not none) else lines.size
  (lead, rest) = (lines[..numbered], lines[numbered..])
  from_knitted = @goes_on_from_knitted(lead, rest)
  @add_each(lead, from_knitted)
  @add_each(rest, false)
}

fn Order.add_each(edit self, lines: [Listed], from_knitted: Bool) {
  claim if (old self).hides_nothing() { @hides_nothing() }

  for line in lines {
    if from_knitted { @counted_to = @next_knitted - 1 }
    match line {
      :heading(name) => @begin_section(name)
      :rows(label, body) => @add_rows(label, body)
    }
  }
}

// Whether the numbers in `rest` go on from the knitted rows, after a repeat and the lines in
// `lead`, which have none.
fn Order.goes_on_from_knitted(self, lead: [Listed], rest: [Listed]) -> Bool {
  section = rest[..rest.find_where(line => line is :heading(_)) else rest.size]
  next = section.filter_map(line => line.lowest_number()).min() else return false
  count = lead.count(line => line is :rows(label, _) and label.others is none)
  if not @is_after_repeat or count == 0 or next < @next_knitted + count { return false }

  // Rows that are filled in among those lines may take up the number after all. Then it goes on
  // from the written rows, unless that would add two rows or more.
  next > @last_number_after(lead, true) or next > @last_number_after(lead, false) + 2
}

fn Order.last_number_after(self, lines: [Listed], from_knitted: Bool) -> Int {
  var trial = copy self
  trial.add_each(lines, from_knitted)
  trial.section.waiting.keys().max() else (trial.next_written - 1)
}

fn Order.begin_section(edit self, name: Str) {
  claim if (old self).hides_nothing() { @hides_nothing() }

  @end_section()
  (@section, @placed, @counted_to) = (Section(name), Map(), 0)
}

pub fn Order.end_section(edit self) {
  claim if (old self).hides_nothing() { @hides_nothing() }

  @place_waiting_rows()
  for filler in @section.fillers {
    @hints[filler.label.span] = hint_for(filler.label, @section, @placed)
  }
}

fn Order.add_rows(edit self, label: Label, body: Body) {
  claim if (old self).hides_nothing() { @hides_nothing() }

  if body is :unreadable(mistake) { @mistakes.push(mistake) }
  if label.others is not none {
    fills_from = if label.is_onward { 1 + (label.numbers.max() else @last_written()) } else { 0 }
    @section.add_filler(Entry { label, body, fills_from })
  }

  if label.numbers == [0] and @last_written() > 0 {
    return @complain(
      label.span,
      "A set-up row comes first in its section. Put a heading such as “# Body” above it, or call it “Next row”.",
    )
  }

  is_next = label.numbers.is_empty() and label.others is none
  numbers = if is_plain_bind_off(label, body) {
    [1 + (@section.last_to_place() else @last_written())]
  } else if is_next {
    [@next_number(label.side)]
  } else {
    label.numbers.map(number => Int(number))
  }

  @is_after_repeat = false
  highest = numbers.max()
  for i, number in numbers {
    if @section.waiting.has(number) or (not @placed.is_empty() and number < @next_written) {
      return @complain(
        label.span,
        "Row {number} is already written. To number from 1 again, add a heading such as “# Body”.",
      )
    }

    // In "Rows 1-4 (RS)", the side can only be meant for the odd ones.
    side = if (number - numbers[0]) % 2 == 0 { label.side } else { none }
    own_body = if body is :same_as(sources) { :same_as([sources[i % sources.size]]) } else { body }
    @section.write(number, Entry {
      label: Label { span: label.span, kind: label.kind, side, is_unlabeled: label.is_unlabeled },
      body: own_body,
      is_last: highest == number,
    })
  }
}

pub fn Order.repeat(edit self, again: Again, size_count: Size, edit counter: Counter) {
  claim if (old self).hides_nothing() { @hides_nothing() }

  @place_waiting_rows(to_repeat: again.numbers)
  @is_after_repeat = true
  if again.numbers.first_where(number => not @placed.has(number)) is some(absent) {
    return @complain(again.span, "There's no row {absent} above this to repeat.")
  }

  // Past the limit on rows, there's no telling how many stitches are on the needle.
  passes = match again.passes {
    :times(times) => copy times
    :until(_) if @is_over_limit => return
    :until(goal) => counter.passes_until(
      goal.count,
      again.numbers.map(number => copy @placed[number]),
      @layout.rows,
    )
  }

  for size in 0..size_count {
    @added_by_repeats.get_or_insert(size, 0) += again.numbers.size * passes.at(size)
  }

  below = @layout.rows.size
  fits = @layout.push_passes(again.numbers, @placed, passes)
  @count_rows_from(below)
  if not fits { return @report_limit(again.span) }

  // A row that can't be read may be the very one that would get to the goal.
  is_readable = again.numbers.all(number => @placed[number].row is not none)
  for size in 0..size_count {
    if again.passes is :until(goal) and is_readable {
      @layout.promise_at_end(goal, size, is_goal: true)
    }

    if again.total is some(total) { @layout.promise_at_end(total, size) }
  }
}

// `to_repeat` has the rows that the next line repeats, if it does.
fn Order.place_waiting_rows(edit self, to_repeat: [Count] = []) {
  claim if (old self).hides_nothing() { @hides_nothing() }

  for mistake in @section.drop_doubled_fillers() { @complain(mistake.span, mistake.message) }
  last = @section.last_to_place(to_repeat: to_repeat) else return
  first = @first_waiting(@section.waiting.keys().min() else 1)
  @check_gap_after_repeat(first)
  if first <= 1 { (@next_knitted, @added_by_repeats) = (first, Map()) }

  // Each row's line is chosen first, since placing a row can change which ones "WS rows" means.
  entries = List.filled_by(last + 1 - first, i => copy @section.entry_for(first + i))
  var missing = List<Planned>()
  for i, entry in entries {
    invariant if (old self).hides_nothing() { @hides_nothing() or not missing.is_empty() }

    number = first + i
    planned = if entry is some(found) { @plan(number, found) } else { @gap(number) }
    if entry is none { missing.push(planned) }
    @placed[number] = planned
    @section.note_placed(number, planned.stated_side)
    if not @layout.push(planned) {
      @report_limit(planned.label)
      break
    }

    @count_rows_from(@layout.rows.size - 1)
  }

  if missing is [gap, ..] {
    more = if missing.size > 1 { ", nor are {missing.size - 1} more after it" } else { "" }
    @complain(gap.label, "Row {gap.number} isn't written{more}.")
  }

  @section.clear_waiting()
  (@next_written, @counted_to) = (last + 1, last)
}

// Every size gets the same rows filled in from `first`, which is wrong for some if they're on
// different rows. One row is allowed, since it may only bring the work to the right side.
fn Order.check_gap_after_repeat(edit self, first: Int) {
  claim if (old self).hides_nothing() { @hides_nothing() }

  // A section's rows are first placed at a repeat.
  if @placed.is_empty() or Set.of(@added_by_repeats.values()).size <= 1 { return }
  next = @section.waiting.keys().min() else return
  filled = List.filled_by(next - first, i => first + i).count(number => @section.fills(number))
  if filled > 1 {
    @complain(
      @section.waiting[next].label.span,
      "The repeats leave the sizes on different rows, so it isn't clear which rows come before this one. Call it “Next row” or “Next rnd”, or put a heading above it and number from 1 again.",
    )
  }
}

fn Order.first_waiting(self, lowest_written: Int) -> Int {
  if @section.opens_with_pair { return min(1, lowest_written) }
  [1, @next_written, @next_knitted].filter(number => number <= lowest_written).max()
    else lowest_written
}

fn Order.last_written(self) -> Int { @section.waiting.keys().max() else @counted_to }

// Any other line with no number goes after any row that's due to be filled in, unless it names that
// row's side or comes straight after a repeat.
fn Order.next_number(self, side: Side?) -> Int {
  last = @last_written()
  if @is_after_repeat or not @section.fills(last + 1) { return last + 1 }
  if side is some(named) and named == @side_of(last + 1) { last + 1 } else { last + 2 }
}

// The side that a waiting row would fall on in the first size.
fn Order.side_of(self, number: Int) -> Side {
  first = @first_waiting(@section.waiting.keys().min() else number)
  @due.foresee(number + 1 - first, i => @section.entry_for(first + i)
    .map(entry => Cue { kind: entry.label.kind, side: entry.label.side }))
}

fn Order.plan(edit self, number: Int, entry: Entry) -> Planned {
  // Every size knits a written row, and "as row 1" has the very stitches of this section's row 1.
  claim result.number == number and result.label == entry.label.span and result.pass is none
  claim match entry.body {
    :instructions(row) => result.row == Frozen.of(row)
    :same_as(sources) => sources is [source, ..] and result.row == (old @placed).get(source)?.row
    :unreadable(_) => result.row is none
  }

  Label { span, kind, side, is_unlabeled, .. } = entry.label
  var planned = Planned {
    section: @section.name,
    number,
    label: span,
    kind,
    is_unlabeled,
    stated_side: side,
  }

  match entry.body {
    :instructions(row) => {
      planned.row = Frozen.of(row)
      if row.stated is some(stated) and (entry.is_last or stated.tally != :in_all) {
        planned.promises = [Promise { stated }]
      }
    }
    :same_as(sources) => match @placed.get(sources[0]) {
      some(source) => (planned.row, planned.promises) = (source.row, source.promised_changes())
      none => @complain(span, "There's no row {sources[0]} before this one.")
    }
    :unreadable(_) => {}
  }

  planned
}

fn Order.gap(self, number: Int) -> Planned {
  label = @section.label_for_gap(number)
  Planned { section: @section.name, number, label: label.span, kind: label.kind }
}

fn Order.count_rows_from(edit self, turn: Size) {
  for planned in @layout.rows[turn..] {
    if not planned.is_in(0) { continue }
    @next_knitted += 1
    @due = @due.after(planned.is_round, planned.stated_side, is_set_up: planned.number == 0)
  }
}

fn Order.report_limit(edit self, cause: Span) {
  proved require @layout.rows.size >= max_rows

  @complain(cause, "A pattern can have up to {max_rows} rows.")
  @is_over_limit = true
}

fn Order.complain(edit self, span: Span, message: Str) {
  mistake = Mistake { span, message }
  if not @mistakes.has(mistake) { @mistakes.push(mistake) }
}
