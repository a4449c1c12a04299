// Reads "Repeat rows 1-4 twice", and what follows the label in "Rows 5-8: as rows 1-4".
import ./extents
import ./instructions { Count, Graded, Span, in_every_size }
import ./labels { Label }
import ./row_reader { Stated }
import ./words { Mistake, Reader }

// A number of times, which doesn't count the first working, or as many as it takes to have a count.
pub type Passes = times(Graded) | until(Stated)

// "Repeat rows 1-4 twice", or "Repeat rows 1-4 until there are 40 sts".
pub data Again { numbers: List<Count>, passes: Passes, total: Stated?, span: Span }

pub fn read_again(edit reader: Reader) -> Again fails Mistake {
  reader.position += 2
  numbers = labels.read_numbers(edit reader)
  reader.eat(",")
  passes: Passes = if reader.peek() == "until" {
    :until(read_goal(edit reader))
  } else {
    :times(read_more_times(edit reader))
  }

  span = reader.span_since(0)
  reader.eat_any([".", ","])
  total = row_reader.read_stated(edit reader)
  if total is some(stated) and stated.tally != :in_all {
    fail Mistake {
      span: stated.span,
      message: "After a repeat, give the number of stitches in all.",
    }
  }

  reader.expect_end()
  Again { numbers, passes, total, span }
}

fn read_more_times(edit reader: Reader) -> Graded fails Mistake {
  from = reader.position
  times = extents.read_times(edit reader, true) else in_every_size(2)
  if times.first == 0 or times.others.has(0) {
    fail reader.mistake_since(from, "These rows have been worked once already.")
  }

  Graded { first: times.first - 1, others: times.others.map(count => Count(count - 1)) }
}

// Reads "until there are 40 (44) sts" or "until 8 sts remain on the needle".
fn read_goal(edit reader: Reader) -> Stated fails Mistake {
  from = reader.position
  reader.position += 1
  has_verb = reader.eat_any(["there are", "there is", "you have"])
  if not has_verb and not reader.is_at_number() {
    fail reader.expected("a count of stitches, as in “until there are 40 sts”")
  }

  count = reader.graded()
  if not reader.eat("st") { fail reader.expected("“sts”") }
  if not has_verb and not reader.eat("remain") { fail reader.expected("“remain”") }
  reader.eat_any(["on needle", "on needles"])
  Stated { tally: :in_all, count, span: reader.span_since(from) }
}

// Returns none, having read nothing, if the words aren't about earlier rows.
pub fn read_same_as(edit reader: Reader, label: Label) -> List<Count>? fails Mistake {
  from = reader.position
  if not (reader.eat_any(["repeat", "same as", "work as", "as"])
      and reader.eat_any(["row", "rnd"])) {
    reader.position = from
    return none
  }

  numbers = labels.read_numbers(edit reader)
  times = extents.read_times_under_label(edit reader)
  reader.expect_end()
  rows = max(1, label.numbers.size)
  is_miscounted =
    times is some(stated) and (stated.first * numbers.size != rows or not stated.others.is_empty())
  if rows % numbers.size != 0 or is_miscounted {
    fail reader.mistake_since(from, "This doesn't come to {rows.with_noun("row", "rows")}.")
  }

  numbers
}
