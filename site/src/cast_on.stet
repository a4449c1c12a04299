// Reads the cast-on line, as in "Cast on 20 (24) sts and join in the round".
import ./instructions { Graded, Span }
import ./row_reader
import ./spellings
import ./words { Mistake, Reader }

// `is_joined` if the line says to join in the round.
pub data CastOn { count: Graded, is_joined: Bool, span: Span }

pub fn read_cast_on(edit reader: Reader) -> CastOn fails Mistake {
  reader.eat(":")
  count = reader.graded()
  reader.eat("st")
  span = reader.span_since(0)

  // How to cast on, or to join, makes no difference to the count.
  reader.eat_any([".", ","])
  is_joined = read_remark(edit reader)
  reader.expect_end()
  CastOn { count, is_joined, span }
}

// Returns whether there's a remark that says to join in the round. It can have any words, as long
// as they don't ask for something to be knitted.
fn read_remark(edit reader: Reader) -> Bool fails Mistake {
  has_join = eat_marker_and_join(edit reader) or reader.eat_any(["and join", "join"])
  if not has_join and not reader.eat_any(["using", "with"]) { return false }

  var joining = Joining { has_join }
  while not reader.is_at_end() {
    if reader.eat_any(["k cast", "k - on", "sl knot"]) { continue }

    from = reader.position
    joining.note_word(reader)
    if not reader.is_at("k in rnd")
        and not reader.is_at("work in rnd")
        and eat_knitting(edit reader) {
      fail reader.mistake_since(
        from,
        "Nothing else is worked on the cast-on line. Give this a row of its own, or move it to a “Note:” line.",
      )
    }

    reader.position = from + 1
  }

  joining.is_in_round
}

// Joining takes "join" and then "in the round". A "not" rules out the words after it as far as the
// next punctuation, unless it's about twisting.
data Joining { has_join: Bool, is_denied: Bool = false, is_in_round: Bool = false }

fn Joining.note_word(edit self, reader: Reader) {
  match reader.peek() {
    "not" if not reader.is_at("not to twist") => @is_denied = true
    "without" if not reader.is_at("without twisting") => @is_denied = true
    "'" | "’" if reader.peek(ahead: 1) == "t" => @is_denied = true
    "never" => @is_denied = true
    "," | ";" | "." | ")" => @is_denied = false
    "join" | "joining" if not @is_denied => @has_join = true
    // "Join B in round 5" is about the yarn.
    "in" if reader.is_at("in rnd") and not reader.is_at_number(ahead: 2) => if @has_join
        and not @is_denied {
      @is_in_round = true
    }
    else => {}
  }
}

// The marker in "pm and join" is the round's own, which is there whether it's named or not.
fn eat_marker_and_join(edit reader: Reader) -> Bool {
  from = reader.position
  row_reader.skip_separators(edit reader)
  if spellings.read_move(edit reader) == some(:place) {
    row_reader.skip_separators(edit reader)
    if reader.eat("join") { return true }
  }

  reader.position = from
  false
}

fn eat_knitting(edit reader: Reader) -> Bool fails Mistake {
  // "Using the cable cast on" only names a method.
  if spellings.read_stitch(edit reader) is some(named) {
    return named.stitch != :basic(:cast_on) or named.count is not none
  }

  if not reader.is_at_number() {
    return reader.eat_any(["work even", "work in", "inc", "increase", "dec", "decrease"])
  }

  reader.position += 1
  while reader.eat_any([")", "]", "more", "extra"]) {}
  reader.eat_any(["st", "row", "rnd"]) and not reader.peek().starts_with("marker")
}
