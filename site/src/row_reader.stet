// Reads a row's instructions, such as "k2, *yo, k2tog; rep from * to last st, k1 (23 sts)".
import ./extents { read_extent }
import ./instructions { Extent, Graded, MarkerWords, Part, Span, Step, Written, in_every_size }
import ./spellings
import ./stitches { Basic, Stitch }
import ./words { Mistake, Reader }

// What the designer says the count is, at the end of a row.
pub type Tally = in_all | increased | decreased
pub data Stated { tally: Tally, count: Graded, span: Span }

pub data Row { parts: List<Part>, stated: Stated? = none }

// A row has to use every stitch, so "BO 9" by itself means all of them, as "Bind off" does.
pub fn Row.binds_off_all(self) -> Bool {
  stops_short = @parts.last()?.extent.leaving() is some(leaving) and leaving != in_every_size(0)
  named = @parts.flat_map(part => stitches_named(part.steps))
  not stops_short and not named.is_empty() and named.all(stitch => stitch == :basic(:bind_off))
}

fn stitches_named(steps: [Step]) -> List<Stitch> {
  steps.flat_map(step => match step {
    :stitch(written) => List.filled(1, written.stitch)
    :marker(_) => []
    :repeat(inner, _) => stitches_named(inner)
    :to_marker(part) => stitches_named(part.steps)
  })
}

const max_nesting = 12
const once = Extent.times(in_every_size(1))

// A row has a counted repeat once one in plain words, at any depth, has ended with a number of
// times, as in "repeat k2tog, yo twice".
data RowSoFar { has_counted_repeat: Bool = false }

pub fn read_row(edit reader: Reader) -> Row fails Mistake {
  var parts = List<Part>(), so_far = RowSoFar {}
  loop {
    parts.push(read_part(edit reader, edit so_far, 0, previous: parts.last()))
    skip_separators(edit reader)
    if reader.is_at_end() { return Row { parts } }
    if read_stated(edit reader) is some(stated) { return Row { parts, stated } }
  }
}

pub fn skip_separators(edit reader: Reader) {
  while reader.eat_any([",", ";", ".", "and", "then"]) {}
}

// Reads "(23 sts)", "— 23 (33, 43) sts" or "2 sts increased".
pub fn read_stated(edit reader: Reader) -> Stated? fails Mistake {
  before = reader.position
  while reader.eat_any(["-", ":", "=", "(", "["]) {}
  from = reader.position
  if reader.is_at_number() {
    count = reader.graded()
    if reader.eat("st") {
      tally = read_tally(edit reader)
      span = reader.span_since(from)
      while reader.eat_any([")", "]", "."]) {}
      if not reader.is_at_end() { fail reader.expected("the row to end with its stitch count") }
      return Stated { tally, count, span }
    }
  }

  reader.position = before
  none
}

fn read_tally(edit reader: Reader) -> Tally {
  if reader.eat_any(["increased", "inc ' d", "inc ’ d", "inc"]) { return :increased }
  if reader.eat_any(["decreased", "dec ' d", "dec ’ d", "dec"]) { return :decreased }
  reader.eat_any(["remain", "remaining", "total"])
  :in_all
}

// `previous` is the part before this one, in the row or in the repeat that they're inside.
fn read_part(
  edit reader: Reader,
  edit so_far: RowSoFar,
  depth: Int,
  previous: read Part? = none,
) -> Part fails Mistake {
  if reader.peek().starts_with("*") { return read_starred(edit reader, edit so_far, depth) }
  if reader.peek() == "repeat" { return read_in_words(edit reader, edit so_far, depth) }

  from = reader.position
  (part, form) = read_stitch_or_group(edit reader, edit so_far, depth)
  extent_from = reader.position
  if read_extent(edit reader) is some(extent) {
    // "To end" inside a repeat is refused whatever comes before it.
    if extent is :to_marker(_, _) or (extent is :to_last(_, _) and depth == 0) {
      // In "repeat k2tog, yo twice, ssk to end", "twice" may be the yo's and "to end" the repeat's.
      if so_far.has_counted_repeat and form is not :group | :needs_number(:knit | :purl) {
        fail reader.mistake_since(
          from,
          "It isn't clear whether this is part of the repeat before it. Show that with brackets, as in “repeat [k2tog, yo twice, ssk] to end”, or with no “repeat”, “[k2tog, yo] twice, ssk to end”.",
        )
      }

      if form is :could_end_rib(stitch) and previous is some(before) {
        fail unclear_repeat(reader, before, stitch, reader.span_since(extent_from), depth)
      }
    }

    return extended(part, extent, reader.span_since(from))
  }

  if form is not :needs_number(_) { return part }

  // "Knit" with nothing after it means all that's left.
  if not is_finished(reader) { fail reader.expected("how many stitches, or “to end”") }
  Part { ..part, extent: :to_last(in_every_size(0), false) }
}

// A knitter would take "k2, p2 around" for a rib, but the words don't say where its repeat begins.
fn unclear_repeat(
  reader: Reader,
  previous: Part,
  last: Written,
  extent: Span,
  depth: Int,
) -> Mistake {
  can_be_starred = previous.extent is :times(_)
    and not previous.speaks_of_markers()
    and not reader.words_at(previous.span).has('*')
  unit = reader.words_at(if can_be_starred { previous.span.through(last.span) } else { last.span })
  how_far = reader.words_at(extent)

  // Inside a starred repeat, another star would close it.
  marked = if depth == 0 {
    "a star, as in “*{unit}; rep from * {how_far}”"
  } else {
    "brackets, as in “[{unit}] {how_far}”"
  }

  bare = "{last.stitch.short()} {how_far}"
  Mistake {
    span: last.span.through(extent),
    message: "It isn't clear where this repeat begins. Mark that with {marked}. For just the one stitch, leave out its number: “{bare}”.",
  }
}

fn is_finished(reader: Reader) -> Bool fails Mistake {
  var ahead = copy reader
  skip_separators(edit ahead)
  ahead.is_at_end() or read_stated(edit ahead) is not none
}

// A stitch such as "k" that was written with no number can't do without one. A knit or purl that
// has its number, as in "p2", could be the end of a rib.
type Form = needs_number(Basic) | could_end_rib(Written) | group | other

fn form_of(written: Written, has_number: Bool) -> Form {
  :basic(basic) = written.stitch else return :other
  match (basic, has_number) {
    (:knit | :purl | :bind_off | :cast_on, false) => :needs_number(basic)
    (:knit | :purl | :knit_twisted | :purl_twisted, true) => :could_end_rib(written)
    else => :other
  }
}

fn read_stitch_or_group(edit reader: Reader, edit so_far: RowSoFar, depth: Int) -> (Part, Form)
    fails Mistake {
  from = reader.position
  if spellings.read_move(edit reader) is some(move) {
    span = reader.span_since(from)
    return (Part { steps: [:marker(MarkerWords { move, span })], extent: once, span }, :other)
  }

  if spellings.read_stitch(edit reader) is some(named) {
    span = reader.span_since(from)
    written = Written { stitch: named.stitch, span }
    extent = Extent.times(named.count else in_every_size(1))
    form = form_of(written, named.count is not none)
    return (Part { steps: [:stitch(written)], extent, span }, form)
  }

  close = match reader.peek() {
    "(" => ")"
    "[" => "]"
    "\{" => "}"
    else => fail reader.expected("a stitch")
  }

  reader.position += 1
  steps = read_steps(edit reader, edit so_far, close, depth + 1)
  if not reader.eat(close) { fail reader.expected("“{close}”") }
  (Part { steps, extent: once, span: reader.span_since(from) }, :group)
}

// Reads the inside of a repeat, up to its closing mark or to "rep from".
fn read_steps(edit reader: Reader, edit so_far: RowSoFar, close: Str, depth: Int) -> List<Step>
    fails Mistake {
  if depth > max_nesting {
    fail reader.mistake_since(reader.position - 1, "These repeats are nested too deeply.")
  }

  var steps = List<Step>(), previous: Part? = none
  loop {
    part = read_part(edit reader, edit so_far, depth, previous: previous)
    steps.append(as_steps(part))
    previous = part
    skip_separators(edit reader)
    if reader.peek() == close or is_closing(reader) { return steps }
  }
}

fn is_closing(reader: Reader) -> Bool {
  match reader.peek() {
    "" | ")" | "]" | "}" => true
    "repeat" => reader.peek(ahead: 1) is "from" | "to" | "across" | "around"
    else => false
  }
}

fn as_steps(part: Part) -> List<Step> fails Mistake {
  if part.extent is :to_marker(_, _) { return [:to_marker(part)] }
  :times(times) = part.extent else fail Mistake {
    span: part.span,
    message: "Inside a repeat, this needs a number. Only the outermost repeat can run to the last stitches.",
  }

  if part.extent == once { part.steps } else { [:repeat(part.steps, times)] }
}

// In "k2tog 3 times" and "k to end", all of the words are the stitch's instruction.
fn extended(part: Part, extent: Extent, span: Span) -> Part fails Mistake {
  if part.extent == once and part.steps is [:stitch(written)] and written.span == part.span {
    return Part { steps: [:stitch(Written { ..written, span })], extent, span }
  }

  Part { steps: as_steps(part), extent, span }
}

// Reads "*k1, p1; rep from * to end" or "*k1, p1* 3 times". A repeat inside it can use "**".
fn read_starred(edit reader: Reader, edit so_far: RowSoFar, depth: Int) -> Part fails Mistake {
  from = reader.position
  star = reader.peek()
  reader.position += 1
  steps = read_steps(edit reader, edit so_far, star, depth + 1)
  is_closed = reader.eat(star)
  if is_closed { reader.eat_any([",", ";"]) }

  says_repeat = reader.eat_any(["repeat from {star} to {star}", "repeat from {star}"])
    or (reader.peek(ahead: 1) != "from" and reader.eat("repeat"))
  if not is_closed and not says_repeat { fail reader.expected("“rep from {star}”") }

  extent = read_extent(edit reader, after_once: says_repeat) else :to_last(in_every_size(0), true)
  Part { steps, extent: at_least_once(extent), span: reader.span_since(from) }
}

// Reads "repeat yarn over and knit two together to the last stitch".
fn read_in_words(edit reader: Reader, edit so_far: RowSoFar, depth: Int) -> Part fails Mistake {
  from = reader.position
  reader.position += 1
  if reader.eat("from") {
    fail reader.mistake_since(from, "There's no * to repeat from.")
  }

  var steps = List<Step>()
  loop {
    (part, _) = read_stitch_or_group(edit reader, edit so_far, depth)
    steps.append(as_steps(part))
    skip_separators(edit reader)
    if read_extent(edit reader) is some(extent) {
      if extent is :times(_) { so_far.has_counted_repeat = true }
      return Part { steps, extent: at_least_once(extent), span: reader.span_since(from) }
    }

    if reader.is_at_end() { fail reader.expected("“to end” or a number of times") }
  }
}

fn at_least_once(extent: Extent) -> Extent {
  match extent {
    :times(_) => extent
    :to_last(leaving, _) => :to_last(leaving, true)
    :to_marker(leaving, _) => :to_marker(leaving, true)
  }
}
