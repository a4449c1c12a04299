// The lines under one heading, and which of them each row's number stands for. A line that names
// its rows waits until the next repeat or heading, since rows can be listed in any order. A filler,
// such as "all WS rows", stands for every second row that has no line of its own.
import ./instructions { Count, Span }
import ./labels { Label }
import ./lines { Body }
import ./stitches { Side }
import ./words { Mistake }

// The total in "Rows 1-4: … (30 sts)" is for the last of those rows. A line that fills rows in
// leaves out any below `fills_from`.
pub data Entry { label: Label, body: Body, is_last: Bool = true, fills_from: Int = 0 }

pub fn is_plain_bind_off(label: Label, body: Body) -> Bool {
  label.is_unlabeled and binds_off_all(body)
}

fn binds_off_all(body: Body) -> Bool { body is :instructions(row) and row.binds_off_all() }

pub type Section {
  pub readonly name: Text,
  pub readonly waiting: Map<Int, Entry> = Map(),
  pub readonly fillers: List<Entry> = [],
  pub readonly has_placed_rows: Bool = false,
  // The waiting rows begin with a pair that fillers made by themselves, under a plain "Bind off".
  pub readonly opens_with_pair: Bool = false,
  fillers_before_repeat: Size = 0,
  // The number and side of the first placed row that names one.
  named_side: (Int, Side)? = none,
}

pub fn Section.new(name: Str) -> Section { Section { name } }

pub spec fn Section.is_all_readable(self) -> Bool {
  (every _, entry in @waiting { entry.body is not :unreadable(_) })
    and every entry in @fillers { entry.body is not :unreadable(_) }
}

pub fn Section.write(edit self, number: Int, take entry: Entry) {
  if @has_only_fillers() and is_plain_bind_off(entry.label, entry.body) { @opens_with_pair = true }
  @waiting[number] = entry
}

pub fn Section.add_filler(edit self, take filler: Entry) { @fillers.push(filler) }

pub fn Section.note_placed(edit self, number: Int, stated: Side?) {
  @has_placed_rows = true
  if @named_side is none and stated is some(side) { @named_side = (number, side) }
}

pub fn Section.clear_waiting(edit self) { (@waiting, @opens_with_pair) = (Map(), false) }

fn Section.has_only_fillers(self) -> Bool {
  @waiting.is_empty() and not @has_placed_rows and not @fillers.is_empty()
}

// The last of the rows that are yet to be placed. `to_repeat` has those that the next line repeats.
pub fn Section.last_to_place(self, to_repeat: [Count] = []) -> Int? {
  // "RS rows: knit" and "WS rows: purl" make a pair of rows by themselves.
  if @has_only_fillers() { return 2 }
  highest = try @waiting.keys().max()

  // One more row is filled in if it completes a pair, or if the repeat names it.
  extra = highest + 1
  is_called_for = extra % 2 == 0 or to_repeat.any(number => number == extra)
  is_filled = is_called_for and @fills(extra) and not binds_off_all(@waiting[highest].body)
  if is_filled { extra } else { highest }
}

pub fn Section.entry_for(self, number: Int) -> read Entry? {
  if @waiting.has(number) { @waiting.get(number) } else { @filler_for(number) }
}

pub fn Section.fills(self, number: Int) -> Bool { @filler_for(number) is not none }

fn Section.filler_for(self, number: Int) -> read Entry? {
  index = try @fillers.find_last_where(
    filler => number >= filler.fills_from and number % 2 == @parity_of(filler.label)
  )
  @fillers[index]
}

// Whether the rows that a line fills in have even numbers (0) or odd ones (1).
pub fn Section.parity_of(self, label: Label) -> Int {
  match label.others {
    some(:odd) => 1
    some(:even) => 0
    some(:on_side(side)) => if label.numbers is [own, ..] { own % 2 } else { @parity_on(side) }
    none => panic("this line fills no rows in")
  }
}

fn Section.parity_on(self, side: Side) -> Int {
  (number, named) = @first_named_side() else (1, Side.front)
  if named == side { number % 2 } else { (number + 1) % 2 }
}

fn Section.first_named_side(self) -> (Int, Side)? {
  if @named_side is not none { return @named_side }
  for number, entry in @waiting {
    if entry.label.side is some(side) { return (number, side) }
  }

  none
}

// A line may only take over another's rows after a repeat. This waits until rows are placed, since
// it can take a later line to tell whether the WS rows are the even ones.
pub fn Section.drop_doubled_fillers(edit self) -> List<Mistake> {
  var taken = Set<Int>(), doubled = Set<Span>()
  for filler in @fillers[@fillers_before_repeat..] {
    parity = @parity_of(filler.label)
    if taken.has(parity) { doubled.add(filler.label.span) } else { taken.add(parity) }
  }

  @fillers.retain(filler => not doubled.has(filler.label.span))
  @fillers_before_repeat = @fillers.size
  doubled.map(span => Mistake { span, message: "These rows are already written." })
}

// A missing row is reported at the next one that has a label, or else at a line that fills rows in,
// or else at the last row.
pub fn Section.label_for_gap(self, number: Int) -> Label {
  later =
    @waiting.keys().filter(other => other > number and not @waiting[other].label.is_unlabeled).min()
  label = if later is some(other) {
    @waiting[other].label
  } else if @fillers.last() is some(filler) {
    filler.label
  } else {
    @waiting[@waiting.keys().max() else panic("a gap is only looked for between lines")].label
  }

  Label { span: label.span, kind: label.kind }
}
