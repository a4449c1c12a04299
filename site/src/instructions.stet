// What a written row says, once it has been read: stitches, and repeats inside repeats.
import ./stitches { Stitch }

// The page has to answer at each keystroke, so it sets a limit far above any hand-knitted row.
pub const max_stitches = 2000

pub const max_sizes = 12

pub type Count = Int where 0 <= it <= max_stitches

// A piece of the pattern's text. Lines count from 1, and the offsets are in that line's bytes.
pub data Span { line: Size, start: Size, end: Size }

pub fn Span.through(self, last: Span) -> Span { Span { ..self, end: last.end } }

pub fn Span.covers(self, other: Span) -> Bool {
  @line == other.line and @start <= other.start and other.end <= @end
}

// A number that's the same in every size, or that has a value for each, as in "3 (4, 5)".
pub data Graded { first: Count, others: List<Count> = [] }

// A size with no number of its own takes the first. The reader refuses a list that stops partway.
pub fn Graded.at(self, size: Size) -> Count {
  // The numbers are written in the order of the sizes, and a lone number is for them all.
  claim every i, count in [@first] + @others {
    if i == size { result == count }
  }

  claim if @others.is_empty() { result == @first }

  if 1 <= size <= @others.size { @others[size - 1] } else { @first }
}

pub fn in_every_size(count: Count) -> Graded { Graded { first: count } }

// A stitch, and the words that asked for it.
pub data Written { stitch: Stitch, span: Span }

pub type Move = place | slip | remove

// What's to be done with a marker, and the words that asked for it.
pub data MarkerWords { move: Move, span: Span }

pub type Step =
  | stitch(Written)
  | marker(MarkerWords)
  | repeat(steps: List<Step>, times: Graded)
  | to_marker(Part)

pub fn Step.speaks_of_markers(self) -> Bool {
  match self {
    :stitch(_) => false
    :marker(_) | :to_marker(_) => true
    :repeat(inner, _) => inner.any(step => step.speaks_of_markers())
  }
}

// Whether the stitches that these steps cover, in this size, depend on where the markers are.
pub fn vary_in_width(steps: [Step], size: Size) -> Bool {
  steps.any(step => match step {
    :stitch(_) | :marker(_) => false
    :to_marker(_) => true
    :repeat(inner, times) => times.at(size) > 0 and vary_in_width(inner, size)
  })
}

// "To end" and "to m" leave 0 stitches. A repeat that begins with a star is always worked at least
// once, while "k to last 2 sts" may have nothing to do.
pub type Extent =
  | times(Graded)
  | to_last(leaving: Graded, at_least_once: Bool)
  | to_marker(leaving: Graded, at_least_once: Bool)

// The stitches that it stops short by, or none if it's a number of times.
pub fn Extent.leaving(self) -> read Graded? {
  if self is :to_last(leaving, _) | :to_marker(leaving, _) { leaving } else { none }
}

// A row is a list of parts. Only a part can run on to the row's last stitches, and a step can't.
pub data Part { steps: List<Step>, extent: Extent, span: Span }

pub fn Part.speaks_of_markers(self) -> Bool {
  @extent is :to_marker(_, _) or @steps.any(step => step.speaks_of_markers())
}

pub data TooLong {}

pub spec fn repeated<T: Exact>(unit: [T], times: Int) -> [T] {
  claim result.size == unit.size * max(0, times)

  if times <= 0 { [] } else { repeated(unit, times - 1) + unit }
}

pub spec fn in_full(step: Step, size: Size) -> [Written] {
  match step {
    :stitch(written) => [written]
    :marker(_) | :to_marker(_) => []
    :repeat(steps, times) => repeated(steps.flat_map(inner => in_full(inner, size)), times.at(size))
  }
}

pub fn repeat(unit: [Written], times: Count) -> List<Written> {
  claim result == repeated(unit, times)

  var all = List<Written>()
  for done in 0..times {
    invariant all == repeated(unit, done)

    all.extend(unit)
  }

  all
}

// Every stitch of these steps in one size, in the order that they're worked.
pub fn write_out(steps: [Step], size: Size) -> List<Written> fails TooLong {
  claim if succeeds { result == steps.flat_map(step => in_full(step, size)) }
  claim fails == (steps.flat_map(step => in_full(step, size)).size > max_stitches)

  var all = List<Written>()
  for step in steps {
    match step {
      :stitch(written) => all.push(written)
      :marker(_) => {}
      :to_marker(_) => panic("steps that vary in width are followed, and not written out")
      :repeat(inner, times) => {
        // However long a repeat is, it doesn't count in a size that skips it.
        if times.at(size) == 0 { continue }
        unit = write_out(inner, size)
        if unit.size * times.at(size) > max_stitches { fail TooLong {} }
        all.append(repeat(unit, times.at(size)))
      }
    }

    if all.size > max_stitches { fail TooLong {} }
  }

  all
}
