// Reads one line of a pattern, without regard to the lines around it.
import ./extents
import ./instructions { Count, Graded, Span, in_every_size, max_sizes }
import ./labels { Label }
import ./row_reader { Row, Stated }
import ./spellings
import ./words { Mistake, Reader }

// A row that can't be read still has its place, so that the rows above it stay on their own sides.
pub type Body = instructions(Row) | same_as(List<Count>) | unreadable(Mistake)

// A number of times, which doesn't count the first working, or as many as it takes to have a count.
pub type Passes = times(Graded) | until(Stated)

// "Repeat rows 1-4 twice", or "Repeat rows 1-4 until there are 40 sts".
pub data Again { numbers: List<Count>, passes: Passes, total: Stated?, span: Span }

// `is_joined` if the line says to join in the round.
pub data CastOn { count: Graded, is_joined: Bool }

pub type Line =
  | note
  | title(Text)
  | heading(Text)
  | sizes(names: List<Text>, span: Span)
  | cast_on(CastOn, Span)
  | rows(Label, Body)
  | again(Again)

pub fn read_line(text: Str, number: Size, size_count: Size?) -> Line fails Mistake {
  claim if succeeds and result is :rows(label, _) { label.span.line == number }
  claim if succeeds and result is :sizes(names, _) { not names.is_empty() }

  var reader = Reader(text, number, size_count)
  if reader.is_at_end()
      or reader.eat_any(["/ /", "note :", "notes :", "yarn :", "needles :", "gauge :"]) {
    return :note
  }

  if reader.eat("title :") { return :title(reader.rest()) }
  if reader.peek() == "#" {
    return :heading(reader.rest().trim_start_chars(heading_marks).trim())
  }

  if reader.eat("size :") { return read_sizes(reader) }
  if reader.eat_any(["cast on", "co"]) { return read_cast_on(edit reader) }
  if reader.peek() == "repeat" and reader.peek(ahead: 1) is "row" | "rnd" {
    return :again(read_again(edit reader))
  }

  if labels.read_label(edit reader) is some(label) {
    body = read_body(edit reader, label) catch mistake { :unreadable(mistake) }
    return :rows(label, body)
  }

  read_unlabeled(edit reader)
}

const heading_marks = ascii_set("#")
const size_separators = ascii_set(",;()[]")
const line_ending = ascii_set(". \t")

const size_units: List<Text> = [
  "inches",
  "in",
  "\"",
  "”",
  "\u{2033}",
  "''",
  "cm",
  "months",
  "years",
]

fn names_in(list: Str) -> List<Text> {
  list.split_in(size_separators).filter(name => not name.is_blank()).map(name => "{name.trim()}")
}

fn without_unit(name: Str) -> Str {
  unit = size_units.first_where(unit => name.lower_ascii().ends_with(unit)) else return name
  name[..name.size - unit.size].trim()
}

// A period at the end, or a unit after the last closing bracket, is no part of the list.
fn listed_sizes(text: Str) -> List<Text> {
  spaced = text.replace("\u{a0}", " ")
  list = spaced.trim_end_chars(line_ending)
  bracket = list.bytes.find_last_where(c => c is ')' | ']') else return names_in(list)

  var names = names_in(list[..bracket])
  for name in names_in(list[bracket..]) {
    // The unit in "32 (36) 40 cm" is for every size, but "2 years" in "Baby (Tot) 2 years" is a
    // name.
    bare = without_unit(name)
    if bare.is_empty() { continue }
    names.push(
      if ends_in_digit(bare) and names.all(other => ends_in_digit(other)) { bare } else { name }
    )
  }

  names
}

fn ends_in_digit(name: Str) -> Bool { name.bytes.last() is some('0'..='9') }

fn read_sizes(reader: Reader) -> Line fails Mistake {
  names = listed_sizes(reader.rest())
  if names.is_empty() { fail reader.expected("names such as S (M, L)") }
  if names.size > max_sizes {
    fail reader.mistake_since(0, "A pattern can have up to {max_sizes} sizes.")
  }

  if Set.of(names).size < names.size {
    fail reader.mistake_since(0, "Two sizes have the same name.")
  }

  :sizes(names, reader.span_since(0))
}

fn read_cast_on(edit reader: Reader) -> Line fails Mistake {
  reader.eat(":")
  count = reader.graded()
  reader.eat("st")
  span = reader.span_since(0)

  // How to cast on, or to join, makes no difference to the count.
  reader.eat_any([".", ","])
  is_joined = says_to_join_in_round(reader)
  if eat_marker_and_join(edit reader) or reader.eat_any(["and join", "join", "using", "with"]) {
    pass_remark(edit reader)
  }

  expect_end(edit reader)
  :cast_on(CastOn { count, is_joined }, span)
}

// The rest of the line has "join" and then "in the round". A "not" rules out the words after it as
// far as the next punctuation, unless it's about twisting.
fn says_to_join_in_round(take reader: Reader) -> Bool {
  var has_join = false, is_denied = false
  while not reader.is_at_end() {
    if reader.eat_any(["not to twist", "without twisting"]) { continue }
    if reader.eat_any(["not", "' t", "’ t", "never", "without"]) {
      is_denied = true
    } else if reader.eat_any([",", ";", ".", ")"]) {
      is_denied = false
    } else if reader.eat_any(["join", "joining"]) {
      has_join = has_join or not is_denied
    } else if reader.eat("in rnd") {
      // "Join B in round 5" is about the yarn.
      if has_join and not is_denied and not reader.is_at_number() { return true }
    } else {
      reader.position += 1
    }
  }

  false
}

// The marker in "pm and join" is the round's own, which is there whether it's named or not.
fn eat_marker_and_join(edit reader: Reader) -> Bool {
  from = reader.position
  row_reader.skip_separators(edit reader)
  if spellings.read_move(edit reader) == some(:place) {
    row_reader.skip_separators(edit reader)
    if reader.eat("join") { return true }
  }

  reader.position = from
  false
}

// A remark can have any words, as long as they don't ask for something to be knitted.
fn pass_remark(edit reader: Reader) fails Mistake {
  while not reader.is_at_end() {
    if reader.eat_any(["k in rnd", "work in rnd", "k cast", "k - on", "sl knot"]) { continue }

    from = reader.position
    if eat_knitting(edit reader) {
      fail reader.mistake_since(
        from,
        "Nothing else is worked on the cast-on line. Give this a row of its own, or move it to a “Note:” line.",
      )
    }

    reader.position = from + 1
  }
}

fn eat_knitting(edit reader: Reader) -> Bool fails Mistake {
  // "Using the cable cast on" only names a method.
  if spellings.read_stitch(edit reader) is some(named) {
    return named.stitch != :basic(:cast_on) or named.count is not none
  }

  if not reader.is_at_number() {
    return reader.eat_any(["work even", "work in", "inc", "increase", "dec", "decrease"])
  }

  reader.position += 1
  while reader.eat_any([")", "]", "more", "extra"]) {}
  reader.eat_any(["st", "row", "rnd"]) and not reader.peek().starts_with("marker")
}

fn read_again(edit reader: Reader) -> Again fails Mistake {
  reader.position += 2
  numbers = labels.read_numbers(edit reader)
  reader.eat(",")
  passes: Passes = if reader.peek() == "until" {
    :until(read_goal(edit reader))
  } else {
    :times(read_more_times(edit reader))
  }

  span = reader.span_since(0)
  reader.eat_any([".", ","])
  total = row_reader.read_stated(edit reader)
  if total is some(stated) and stated.tally != :in_all {
    fail Mistake {
      span: stated.span,
      message: "After a repeat, give the number of stitches in all.",
    }
  }

  expect_end(edit reader)
  Again { numbers, passes, total, span }
}

fn read_more_times(edit reader: Reader) -> Graded fails Mistake {
  from = reader.position
  times = extents.read_times(edit reader, true) else in_every_size(2)
  if times.first == 0 or times.others.has(0) {
    fail reader.mistake_since(from, "These rows have been worked once already.")
  }

  Graded { first: times.first - 1, others: times.others.map(count => Count(count - 1)) }
}

// Reads "until there are 40 (44) sts" or "until 8 sts remain on the needle".
fn read_goal(edit reader: Reader) -> Stated fails Mistake {
  from = reader.position
  reader.position += 1
  has_verb = reader.eat_any(["there are", "there is", "you have"])
  if not has_verb and not reader.is_at_number() {
    fail reader.expected("a count of stitches, as in “until there are 40 sts”")
  }

  count = reader.graded()
  if not reader.eat("st") { fail reader.expected("“sts”") }
  if not has_verb and not reader.eat("remain") { fail reader.expected("“remain”") }
  reader.eat_any(["on needle", "on needles"])
  Stated { tally: :in_all, count, span: reader.span_since(from) }
}

fn read_body(edit reader: Reader, label: Label) -> Body fails Mistake {
  from = reader.position
  if not (reader.eat_any(["repeat", "same as", "work as", "as"])
      and reader.eat_any(["row", "rnd"])) {
    reader.position = from
    return :instructions(row_reader.read_row(edit reader))
  }

  numbers = labels.read_numbers(edit reader)
  times = extents.read_times_under_label(edit reader)
  expect_end(edit reader)
  rows = max(1, label.numbers.size)
  is_miscounted =
    times is some(stated) and (stated.first * numbers.size != rows or not stated.others.is_empty())
  if rows % numbers.size != 0 or is_miscounted {
    fail reader.mistake_since(from, "This doesn't come to {rows.with_noun("row", "rows")}.")
  }

  :same_as(numbers)
}

// Instructions with no label are the next row, as "Bind off" is.
fn read_unlabeled(edit reader: Reader) -> Line fails Mistake {
  label = Label { span: reader.span_since(0), is_unlabeled: true }
  row = row_reader.read_row(edit reader) catch mistake {
    if reader.position > 0 { return :rows(label, :unreadable(mistake)) }
    fail Mistake {
      ..mistake,
      message: "Begin a row with a label such as “Row 1:”, or a remark with “Note:”.",
    }
  }

  :rows(label, :instructions(row))
}

fn expect_end(edit reader: Reader) fails Mistake {
  reader.eat(".")
  if not reader.is_at_end() { fail reader.expected("the end of the line") }
}
