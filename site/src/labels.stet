// Reads the words before a row's colon, such as "Rows 1, 3 and 5 (RS)" or "Rnd 2 and all even
// rnds".
import ./instructions { Count, Span }
import ./stitches { Side }
import ./words { Mistake, Reader }

// The rows that a line also stands for, wherever they have no line of their own.
pub type Others = odd | even | on_side(Side)

// What a label says of how its rows are worked. One that names neither rows nor rounds, as "R2"
// doesn't, is flat if it names the WS. Otherwise it goes as the row below it does.
pub type Kind = row | round | flat_by_side | as_below

// A set-up row is number 0.
pub data Label {
  numbers: List<Count> = [],
  others: Others? = none,
  // It says "all following …", which leaves out the rows below it.
  is_onward: Bool = false,
  kind: Kind = :as_below,
  side: Side? = none,
  span: Span,
  // The line has no label of its own.
  is_unlabeled: Bool = false,
}

// As in "Next row", or a line with no label.
pub fn Label.is_next(self) -> Bool { @numbers.is_empty() and @others is none }

// Returns none, having read nothing, if the line doesn't begin with a label.
pub fn read_label(edit reader: Reader) -> Label? fails Mistake {
  var label = Label { span: reader.span_since(0) }, nouns = List<Kind>(), sides = List<Side?>()
  if reader.eat_any(["set - up", "set up", "setup"]) {
    label.numbers = [0]
    nouns.push(read_noun(edit reader))
  } else if reader.eat("next") {
    nouns.push(read_noun(edit reader))
  } else if reader.peek() is "row" | "rnd" | "r" {
    nouns.push(read_noun(edit reader))
    label.numbers = read_numbers(edit reader)
    sides.push(read_side(edit reader))
    if reader.eat("and") { nouns.push(read_others(edit reader, edit label)) }
  } else if reader.peek() is "all" | "every" | "odd" | "even" | "rs" | "ws" {
    nouns.push(read_others(edit reader, edit label))
  } else {
    return none
  }

  if label.others is some(:on_side(side)) { sides.push(side) }
  sides.push(read_side(edit reader))
  named = sides.filter_map(side => side)
  if named.has(:front) and named.has(:back) {
    fail reader.mistake_since(0, "This names both the RS and the WS.")
  }

  if nouns.has(:row) and nouns.has(:round) {
    fail reader.mistake_since(0, "This names both rows and rounds.")
  }

  label.side = named.first()
  label.kind = nouns.first_where(noun => noun != :as_below)
    else (if named.has(:back) { :flat_by_side } else { :as_below })
  label.span = reader.span_since(0)
  if not reader.eat_any([":", "."]) { fail reader.expected("a colon") }
  label
}

// The "R" in "R2" could stand for either.
fn read_noun(edit reader: Reader) -> Kind fails Mistake {
  if reader.eat("rnd") { return :round }
  if reader.eat("row") { return :row }
  if not reader.eat("r") { fail reader.expected("“row” or “round”") }
  :as_below
}

// Reads "3", "1-4" or "1, 3 and 5".
pub fn read_numbers(edit reader: Reader) -> List<Count> fails Mistake {
  var numbers = List<Count>()
  loop {
    from = reader.position
    first = reader.count()
    last = if reader.eat_any(["-", "to", "through"]) { reader.count() } else { first }
    if last < first { fail reader.mistake_since(from, "Put the lower row first.") }
    for number in first..=last { numbers.push(number) }

    before = reader.position
    if not (reader.eat_any([", and", ",", "and", "&"]) and is_at_row_number(reader)) {
      reader.position = before
      return numbers
    }
  }
}

// In "Repeat rows 1-4, 3 times", "…, 3x" or "…, 3 (4, 5) sts", the 3 isn't a row.
fn is_at_row_number(reader: Reader) -> Bool {
  counts_something = reader.is_at_size_list(ahead: 1)
    or reader.peek(ahead: 1) is "times" | "more" | "st"
    or (reader.peek(ahead: 1) == "x" and not reader.is_at_number(ahead: 2))
  reader.is_at_number() and not counts_something
}

fn read_side(edit reader: Reader) -> Side? {
  if reader.eat_any(["( rs )", "[ rs ]", "( right side )"]) { return :front }
  if reader.eat_any(["( ws )", "[ ws ]", "( wrong side )"]) { return :back }
  none
}

fn read_others(edit reader: Reader, edit label: Label) -> Kind fails Mistake {
  from = reader.position
  says_every_other = reader.eat("every other")
  reader.eat_any(["all other", "all", "every", "other"])
  label.is_onward = reader.eat("following")
  if reader.eat_any(["odd - numbered", "odd"]) {
    label.others = :odd
  } else if reader.eat_any(["even - numbered", "even"]) {
    label.others = :even
  } else if reader.peek() is "rs" | "ws" {
    side = if reader.peek() == "rs" { Side.front } else { Side.back }
    reader.position += 1
    label.others = :on_side(side)
  } else {
    fail reader.expected("“RS”, “WS”, “odd” or “even”")
  }

  noun = read_noun(edit reader)
  if says_every_other {
    fail reader.mistake_since(
      from,
      "This could mean every fourth row. List the rows, as in “Rows 1, 5 and 9”, or write “all” for “every other”.",
    )
  }

  noun
}
