// Reads the words before a row's colon, such as "Rows 1, 3 and 5 (RS)" or "Rnd 2 and all even
// rnds".
import ./instructions { Count, Span }
import ./stitches { Side }
import ./words { Mistake, Reader }

// The rows that a line also stands for, wherever they have no line of their own.
pub type Others = odd | even | on_side(Side)

// A label with no numbers and no others is the next row. A set-up row is number 0.
pub data Label {
  numbers: List<Count> = [],
  others: Others? = none,
  // It says "all following …", which leaves out the rows below it.
  is_onward: Bool = false,
  is_round: Bool = false,
  side: Side? = none,
  span: Span,
  // The line has no label of its own, so it says neither "row" nor "round".
  is_implied: Bool = false,
}

// Returns none, having read nothing, if the line doesn't begin with a label.
pub fn read_label(edit reader: Reader) -> Label? fails Mistake {
  var label = Label { span: reader.span_since(0) }
  if reader.eat_any(["set - up", "set up", "setup"]) {
    label.numbers = [0]
    label.is_round = read_noun(edit reader)
  } else if reader.eat("next") {
    label.is_round = read_noun(edit reader)
  } else if reader.peek() is "row" | "rnd" | "r" {
    label.is_round = read_noun(edit reader)
    label.numbers = read_numbers(edit reader)
    label.side = read_side(edit reader)
    if reader.eat("and") { read_others(edit reader, edit label) }
  } else if reader.peek() is "all" | "every" | "odd" | "even" | "rs" | "ws" {
    read_others(edit reader, edit label)
  } else {
    return none
  }

  if read_side(edit reader) is some(side) { label.side = side }
  label.span = reader.span_since(0)
  if not reader.eat_any([":", "."]) { fail reader.expected("a colon") }
  label
}

// Reads "row" or "round", and returns whether it's a round.
pub fn read_noun(edit reader: Reader) -> Bool fails Mistake {
  if reader.eat("rnd") { return true }
  if not reader.eat_any(["row", "r"]) { fail reader.expected("“row” or “round”") }
  false
}

// Reads "3", "1-4" or "1, 3 and 5".
pub fn read_numbers(edit reader: Reader) -> List<Count> fails Mistake {
  var numbers = List<Count>()
  loop {
    from = reader.position
    first = reader.count()
    last = if reader.eat_any(["-", "to", "through"]) { reader.count() } else { first }
    if last < first { fail reader.mistake_since(from, "Put the lower row first.") }
    for number in first..=last { numbers.push(number) }

    before = reader.position
    if not (reader.eat_any([", and", ",", "and", "&"]) and is_at_row_number(reader)) {
      reader.position = before
      return numbers
    }
  }
}

// In "Repeat rows 1-4, 3 times", the 3 isn't a row.
fn is_at_row_number(reader: Reader) -> Bool {
  reader.is_at_number() and reader.peek(ahead: 1) is not "times" | "more"
}

fn read_side(edit reader: Reader) -> Side? {
  if reader.eat_any(["( rs )", "[ rs ]", "( right side )"]) { return :front }
  if reader.eat_any(["( ws )", "[ ws ]", "( wrong side )"]) { return :back }
  none
}

fn read_others(edit reader: Reader, edit label: Label) fails Mistake {
  from = reader.position
  says_every_other = reader.eat("every other")
  reader.eat_any(["all other", "all", "every", "other"])
  label.is_onward = reader.eat("following")
  if reader.eat_any(["odd - numbered", "odd"]) {
    label.others = :odd
  } else if reader.eat_any(["even - numbered", "even"]) {
    label.others = :even
  } else if reader.peek() is "rs" | "ws" {
    side = if reader.peek() == "rs" { Side.front } else { Side.back }
    reader.position += 1
    (label.others, label.side) = (:on_side(side), side)
  } else {
    fail reader.expected("“RS”, “WS”, “odd” or “even”")
  }

  label.is_round = read_noun(edit reader)
  if says_every_other {
    fail reader.mistake_since(
      from,
      "This could mean every fourth row. List the rows, as in “Rows 1, 5 and 9”, or write “all” for “every other”.",
    )
  }
}
