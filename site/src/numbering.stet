// Gives each line its rows' numbers, and says which rows come before each repeat or heading. After
// either, a designer may number from 1, from the last row that was written, or from all the rows
// that the first size has knitted.
import ./instructions { Count, Graded }
import ./labels { Kind, Label }
import ./lines { Body }
import ./plan { Planned }
import ./section { Entry, Section, is_plain_bind_off }
import ./sides { Cue, Due }
import ./stitches { Side }
import ./words { Mistake }

// A line that stands between two repeats.
pub type Listed = heading(Text) | rows(Label, Body)

fn Listed.lowest_number(self) -> Count? {
  if self is :rows(label, _) { label.numbers.min() } else { none }
}

// What a line with no number counts on from, while no row is waiting. A heading goes back to the
// start, unless it's one of those that the knitted rows are counted across.
type Origin = start | written | knitted(headings_to_cross: Size)

fn Origin.headings_to_cross(self) -> Size {
  if self is :knitted(headings) { headings } else { 0 }
}

pub type Numbering {
  pub readonly section: Section = Section(""),
  next_written: Int = 1,
  next_knitted: Int = 1,
  origin: Origin = :start,
  // No row has been written since the last repeat.
  is_after_repeat: Bool = false,
  // The rows that repeats have added to each size, since the numbers last began again.
  added_by_repeats: Map<Size, Int> = Map(),
  // What the first size is ready for, below the waiting rows.
  due: Due,
}

pub fn Numbering.new(is_joined: Bool) -> Numbering {
  Numbering { due: if is_joined { :first_round } else { :first_row } }
}

fn Numbering.numbers_for(self, label: Label, body: Body) -> List<Int> {
  if not label.is_next() { return label.numbers.map(number => Int(number)) }

  // A plain "Bind off" follows the rows that the text has without it.
  if is_plain_bind_off(label, body) { return [1 + (@section.last_to_place() else @last_number())] }

  // Any other line with no number goes after a row that's due to be filled in, unless it comes
  // straight after a repeat or names that row's side.
  next = @last_number() + 1
  if @is_after_repeat or not @section.fills(next) { return [next] }
  if label.side is some(named) and named == @side_of(next) { [next] } else { [next + 1] }
}

fn Numbering.last_number(self) -> Int {
  if @section.waiting.keys().max() is some(highest) { return highest }
  match @origin {
    :start => 0
    :written => @next_written - 1
    :knitted(_) => @next_knitted - 1
  }
}

// The waiting rows begin at the nearest number that the lowest of them could go on from.
fn Numbering.first_number(self, lowest: Int) -> Int {
  if lowest == 0 { return 0 }
  if @section.opens_with_pair { return 1 }
  [@next_written, @next_knitted].filter(number => 1 <= number <= lowest).max() else 1
}

// The side that a waiting row would fall on in the first size.
fn Numbering.side_of(self, number: Int) -> Side {
  first = @first_number(@section.waiting.keys().min() else number)
  @due.foresee(number + 1 - first, i => {
    entry = try @section.entry_for(first + i)
    Cue { kind: entry.label.kind, side: entry.label.side }
  })
}

pub fn Numbering.add(edit self, label: Label, body: Body) fails Mistake {
  claim if (old @section).is_all_readable() and body is not :unreadable(_) {
    @section.is_all_readable()
  }

  if label.others is not none {
    fills_from = if label.is_onward { 1 + (label.numbers.max() else @last_number()) } else { 0 }
    @section.add_filler(Entry { label, body, fills_from })
  }

  if label.numbers == [0] and @last_number() > 0 {
    fail Mistake {
      span: label.span,
      message: "A set-up row comes first in its section. Put a heading such as “# Body” above it, or call it “Next row”.",
    }
  }

  numbers = @numbers_for(label, body)
  @is_after_repeat = false
  highest = numbers.max()
  for i, number in numbers {
    if @section.waiting.has(number) or (@section.has_placed_rows and number < @next_written) {
      fail Mistake {
        span: label.span,
        message: "Row {number} is already written. To number from 1 again, add a heading such as “# Body”.",
      }
    }

    // In "Rows 1-4 (RS)", the side can only be meant for the odd ones.
    side = if (number - numbers[0]) % 2 == 0 { label.side } else { none }
    own_body = if body is :same_as(sources) { :same_as([sources[i % sources.size]]) } else { body }
    @section.write(number, Entry {
      label: Label { span: label.span, kind: label.kind, side, is_unlabeled: label.is_unlabeled },
      body: own_body,
      is_last: highest == number,
    })
  }
}

// Chooses the origin for the lines that follow a repeat, by the first numbered rows among them.
// `room` is how many more rows the pattern can have.
pub fn Numbering.look_ahead(edit self, lines: [Listed], room: Int) {
  claim identical(@section, old @section)

  if not @is_after_repeat { return }
  numbered = lines.find_where(line => line.lowest_number() is not none) else return
  (lead, rest) = (lines[..numbered], lines[numbered..])
  in_section = rest[..rest.find_where(line => line is :heading(_)) else rest.size]
  next = in_section.filter_map(line => line.lowest_number()).min() else return
  count = lead.count(line => line is :rows(label, _) and label.is_next())
  if count == 0 or next < @next_knitted + count { return }

  // Rows that are filled in among those lines may take up the number after all. Then it goes on
  // from the written rows, unless that would add two rows or more.
  knitted = Origin.knitted(lead.count(line => line is :heading(_)))
  if next > @last_number_from(knitted, lead, room)
      or next > @last_number_from(@origin, lead, room) + 2 {
    @origin = knitted
  }
}

// The number that these lines would get to, if they counted on from `origin`.
fn Numbering.last_number_from(self, origin: Origin, lines: [Listed], room: Int) -> Int {
  var trial = Numbering { ..copy self, origin }, room_left = room
  for line in lines {
    match line {
      :heading(name) => {
        room_left = max(0, room_left - trial.release([], room_left).rows.size)
        trial.begin_section(name)
      }
      // A mistake is reported when the line is really added.
      :rows(label, body) => trial.add(label, body) catch _ {}
    }
  }

  trial.section.waiting.keys().max() else (trial.next_written - 1)
}

// A row that's ready to be placed. One that has no line comes with the label to report it at.
pub type Numbered = written(Int, Entry) | missing(Int, Label)

pub data Released { rows: List<Numbered> = [], mistakes: List<Mistake> }

// Gives up the waiting rows, with those that are filled in, as far as the first that has no room.
// `to_repeat` has the rows that the next line repeats, if it does.
pub fn Numbering.release(edit self, to_repeat: [Count], room: Int) -> Released {
  claim if (old @section).is_all_readable() {
    @section.is_all_readable()
      and every row in result.rows { row is not :written(_, Entry { body: :unreadable(_), .. }) }
  }

  var mistakes = @section.drop_doubled_fillers()
  last = @section.last_to_place(to_repeat: to_repeat) else return Released { mistakes }
  first = @first_number(@section.waiting.keys().min() else 1)
  if @unclear_gap(first) is some(mistake) { mistakes.push(mistake) }

  // Each row's line is chosen first, since placing a row can change which ones "WS rows" means.
  rows = List.filled_by(min(last - first, room) + 1, i => @row_at(first + i))
  if first <= 1 { (@next_knitted, @added_by_repeats) = (first, Map()) }
  for i, row in rows {
    :written(number, Entry { label, .. }) | :missing(number, label) = row
    @section.note_placed(number, label.side)
    if i < room { @count_knitted(number, label.kind, label.side) }
  }

  @section.clear_waiting()
  @next_written = last + 1
  if @origin.headings_to_cross() == 0 { @origin = :written }
  Released { rows, mistakes }
}

fn Numbering.row_at(self, number: Int) -> Numbered {
  entry = @section.entry_for(number) else return :missing(number, @section.label_for_gap(number))
  :written(number, entry)
}

// Every size gets the same rows filled in from `first`, which is wrong for some if they're on
// different rows. One row is allowed, since it may only bring the work to the right side.
fn Numbering.unclear_gap(self, first: Int) -> Mistake? {
  // A section's rows are first placed at a repeat.
  if not @section.has_placed_rows or Set.of(@added_by_repeats.values()).size <= 1 { return none }
  next = try @section.waiting.keys().min()
  filled = List.filled_by(next - first, i => first + i).count(number => @section.fills(number))
  if filled <= 1 { return none }
  Mistake {
    span: @section.waiting[next].label.span,
    message: "The repeats leave the sizes on different rows, so it isn't clear which rows come before this one. Call it “Next row” or “Next rnd”, or put a heading above it and number from 1 again.",
  }
}

pub fn Numbering.begin_section(edit self, name: Str) {
  @section = Section(name)
  headings = @origin.headings_to_cross()
  @origin = if headings > 0 { :knitted(headings - 1) } else { :start }
}

// This holds even if the repeat turns out to add no rows.
pub fn Numbering.begin_repeat(edit self) { @is_after_repeat = true }

// A repeat has added these rows, for so many passes through `length` of them.
pub fn Numbering.count_repeat(
  edit self,
  added: [Planned],
  length: Size,
  passes: Graded,
  size_count: Size,
) {
  claim identical(@section, old @section)

  for size in 0..size_count {
    @added_by_repeats.get_or_insert(size, 0) += length * passes.at(size)
  }

  for row in added {
    if row.is_in(0) { @count_knitted(row.number, row.kind, row.stated_side) }
  }
}

fn Numbering.count_knitted(edit self, number: Int, kind: Kind, stated: Side?) {
  @next_knitted += 1
  @due = @due.after(@due.makes_round(kind), stated, is_set_up: number == 0)
}
