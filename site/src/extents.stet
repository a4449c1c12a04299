// Reads how far a repeat goes: "3 times", "to end", "to last 2 sts" or "to 2 sts before m".
import ./instructions { Count, Extent, Graded, in_every_size, max_stitches }
import ./words { Mistake, Reader }

const in_all = ["in all", "in total", "total"]

// `after_once` is for "rep from *", which is read when the stitches have been worked once already.
pub fn read_extent(edit reader: Reader, after_once: Bool = false) -> Extent? fails Mistake {
  if read_times(edit reader, after_once) is some(times) { return :times(times) }
  if read_to_marker(edit reader) is some(leaving) { return :to_marker(leaving, false) }
  :to_last(try read_leaving(edit reader), false)
}

// The number of times in all. After "rep", a plain "3 times" means 3 more.
pub fn read_times(edit reader: Reader, after_once: Bool) -> Graded? fails Mistake {
  from = reader.position
  (times, says_more) = read_number_of_times(edit reader) else {
    reader.position = from
    return none
  }

  if reader.eat_any(in_all) { return times }
  if not (reader.eat("more") or says_more or after_once) { return times }
  one_more(times)
    else fail reader.mistake_since(from, "Nothing can be worked more than {max_stitches} times.")
}

// The number as it's written. In "Rows 5-12: repeat rows 1-4 twice more", the first working isn't
// among the label's rows, so "more" adds nothing.
pub fn read_times_under_label(edit reader: Reader) -> Graded? fails Mistake {
  from = reader.position
  reader.eat(",")
  (times, _) = read_number_of_times(edit reader) else {
    reader.position = from
    return none
  }

  if not reader.eat("more") { reader.eat_any(in_all) }
  times
}

fn read_number_of_times(edit reader: Reader) -> (Graded, Bool)? fails Mistake {
  if reader.eat("once") { return (in_every_size(1), false) }
  if reader.eat("twice") { return (in_every_size(2), false) }
  if reader.eat("x") { return (reader.graded(), false) }
  if not reader.is_at_number() { return none }

  times = reader.graded()
  says_more = reader.eat("more")
  if reader.eat_any(["times", "x"]) { (times, says_more) } else { none }
}

fn one_more(times: Graded) -> Graded? {
  var others = List<Count>()
  for count in times.others { others.push(try Count.of(count + 1)) }
  Graded { first: try Count.of(times.first + 1), others }
}

fn read_to_marker(edit reader: Reader) -> Graded? fails Mistake {
  from = reader.position
  if not reader.eat("to") { return none }
  if eat_marker(edit reader) { return in_every_size(0) }
  if reader.is_at_number() {
    leaving = reader.graded()
    reader.eat("st")
    if reader.eat("before") and eat_marker(edit reader) { return leaving }
  }

  reader.position = from
  none
}

fn eat_marker(edit reader: Reader) -> Bool {
  from = reader.position
  reader.eat("next")
  if reader.eat("marker") { return true }

  // "M1" is an increase, and "make" is read as "m" too.
  letter = reader.position
  if reader.eat("m")
      and reader.peek() != "1"
      and reader.words_at(reader.span_since(letter)).size == 1 {
    return true
  }

  reader.position = from
  false
}

fn read_leaving(edit reader: Reader) -> Graded? fails Mistake {
  if reader.eat_any([
    "to end of row", "to end of rnd", "to end", "across", "around", "all st", "all",
  ]) {
    return in_every_size(0)
  }

  if reader.eat("to last st") { return in_every_size(1) }
  if reader.eat_any(["to last", "until"]) {
    leaving = reader.graded()
    reader.eat("st")
    reader.eat("remain")
    return leaving
  }

  if reader.eat("to") { fail reader.expected("“end” or “last … sts”") }
  none
}
