// Reads the cast-on line, as in "Cast on 20 (24) sts and join in the round".
import ./instructions { Graded, Span }
import ./row_reader
import ./spellings
import ./words { Mistake, Reader }

// `is_joined` if the line says to join in the round.
pub data CastOn { count: Graded, is_joined: Bool, span: Span }

pub fn read_cast_on(edit reader: Reader) -> CastOn fails Mistake {
  reader.eat(":")
  count = reader.graded()
  reader.eat("st")
  span = reader.span_since(0)

  // How to cast on, or to join, makes no difference to the count.
  reader.eat_any([".", ","])
  is_joined = says_to_join_in_round(reader)
  if eat_marker_and_join(edit reader) or reader.eat_any(["and join", "join", "using", "with"]) {
    pass_remark(edit reader)
  }

  reader.expect_end()
  CastOn { count, is_joined, span }
}

// The rest of the line has "join" and then "in the round". A "not" rules out the words after it as
// far as the next punctuation, unless it's about twisting.
fn says_to_join_in_round(take reader: Reader) -> Bool {
  var has_join = false, is_denied = false
  while not reader.is_at_end() {
    if reader.eat_any(["not to twist", "without twisting"]) { continue }
    if reader.eat_any(["not", "' t", "’ t", "never", "without"]) {
      is_denied = true
    } else if reader.eat_any([",", ";", ".", ")"]) {
      is_denied = false
    } else if reader.eat_any(["join", "joining"]) {
      has_join = has_join or not is_denied
    } else if reader.eat("in rnd") {
      // "Join B in round 5" is about the yarn.
      if has_join and not is_denied and not reader.is_at_number() { return true }
    } else {
      reader.position += 1
    }
  }

  false
}

// The marker in "pm and join" is the round's own, which is there whether it's named or not.
fn eat_marker_and_join(edit reader: Reader) -> Bool {
  from = reader.position
  row_reader.skip_separators(edit reader)
  if spellings.read_move(edit reader) == some(:place) {
    row_reader.skip_separators(edit reader)
    if reader.eat("join") { return true }
  }

  reader.position = from
  false
}

// A remark can have any words, as long as they don't ask for something to be knitted.
fn pass_remark(edit reader: Reader) fails Mistake {
  while not reader.is_at_end() {
    if reader.eat_any(["k in rnd", "work in rnd", "k cast", "k - on", "sl knot"]) { continue }

    from = reader.position
    if eat_knitting(edit reader) {
      fail reader.mistake_since(
        from,
        "Nothing else is worked on the cast-on line. Give this a row of its own, or move it to a “Note:” line.",
      )
    }

    reader.position = from + 1
  }
}

fn eat_knitting(edit reader: Reader) -> Bool fails Mistake {
  // "Using the cable cast on" only names a method.
  if spellings.read_stitch(edit reader) is some(named) {
    return named.stitch != :basic(:cast_on) or named.count is not none
  }

  if not reader.is_at_number() {
    return reader.eat_any(["work even", "work in", "inc", "increase", "dec", "decrease"])
  }

  reader.position += 1
  while reader.eat_any([")", "]", "more", "extra"]) {}
  reader.eat_any(["st", "row", "rnd"]) and not reader.peek().starts_with("marker")
}
