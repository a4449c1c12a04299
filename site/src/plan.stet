// The plan is the rows of all the sizes, in the order that they're knitted.
import ./instructions { Graded, Span }
import ./labels { Kind }
import ./row_reader { Row, Stated }
import ./stitches { Side }

pub const max_rows = 1000

// One turn of "repeat rows 1-4", out of `of`. Some sizes may stop sooner than others.
pub data Pass { number: Int, of: Graded }

// A count that the text gives for the end of a row. If it follows a repeat, each size has its own,
// since the sizes may stop at different rows. A goal is the count in "until there are 40 sts".
pub data Promise { stated: Stated, only_in: Size? = none, is_goal: Bool = false }

pub fn Promise.is_for(self, size: Size) -> Bool {
  // A count at the end of a row's own line is checked in every size.
  claim if @only_in is none { result }

  @only_in is none or @only_in == size
}

// A row in its turn. It has no `row` if its line is missing or can't be read. `kind` is what its
// label says, and `is_round` is how it's worked this time.
pub data Planned {
  section: Text,
  number: Int,
  label: Span,
  kind: Kind,
  is_round: Bool = false,
  is_unlabeled: Bool = false,
  stated_side: Side? = none,
  row: Frozen<Row>? = none,
  pass: Pass? = none,
  promises: List<Promise> = [],
}

pub fn Planned.is_in(self, size: Size) -> Bool {
  // Only a repeat can leave a size out. `push_passes` says which of its passes each size knits.
  claim result or @pass is not none

  if @pass is some(pass) { pass.number <= pass.of.at(size) } else { true }
}

// A pass through repeated rows may be one that only the later sizes knit.
pub fn Planned.first_size(self) -> Size {
  pass = @pass else return 0
  if @is_in(0) { return 0 }
  1 + (pass.of.others.find_where(passes => pass.number <= passes) else panic("no size knits this"))
}

// As in "Row 3", or "Lace, row 3, repeat 2".
pub fn Planned.name(self) -> Text {
  noun = if @is_round { "round" } else { "row" }
  own = if @number == 0 { "set-up {noun}" } else { "{noun} {@number}" }
  first = if @section.is_empty() { own[..1].upper_ascii() + own[1..] } else { "{@section}, {own}" }
  if @pass is some(pass) { "{first}, repeat {pass.number}" } else { first }
}

// "2 sts increased" holds whenever a row is worked, but "30 sts" only holds the first time.
pub fn Planned.promised_changes(self) -> List<Promise> {
  @promises.filter(promise => promise.stated.tally != :in_all)
}
