// Which side each row is worked on, and whether it's a round. Knitting the rows, numbering them and
// trying them out for "until" all go by `Due`.
import ./labels { Kind }
import ./plan { Planned }
import ./stitches { Side }

// What the rows so far leave the work ready for. A first row that's a set-up row and names no side
// can be followed by a row on `either_side`.
pub type Due = first_row | first_round | round | side(Side) | either_side

pub fn is_round_over(kind: Kind, has_round_below: Bool) -> Bool {
  kind == :round or (kind == :as_below and has_round_below)
}

pub fn Due.makes_round(self, kind: Kind) -> Bool {
  is_round_over(kind, self is :first_round | :round)
}

// The side of the next row, whose label may have stated one.
pub fn Due.side_of(self, is_round: Bool, stated: Side?) -> Side {
  if is_round { return :front }
  match self {
    :side(side) => side
    :first_row | :first_round => stated else :front
    :round | :either_side => stated else :back
  }
}

// What's due after that row.
pub fn Due.after(self, is_round: Bool, stated: Side?, is_set_up: Bool = false) -> Due {
  if is_round { return :round }
  if is_set_up and stated is none and self is :first_row | :first_round { return :either_side }
  :side(@side_of(false, stated).turned())
}

// Once the rows are known, a set-up row that leaves `either_side` due takes the other side from the
// flat row after it.
pub fn first_side(rows: [Planned]) -> Side {
  if rows is [first, second, ..]
      and not second.is_round
      and Due.first_row.after(false, first.stated_side, is_set_up: first.number == 0)
        == :either_side {
    return Due.either_side.side_of(false, second.stated_side).turned()
  }

  Due.first_row.side_of(false, rows.first()?.stated_side)
}

// The side that each of one size's rows is worked on.
pub fn sides_of(rows: [Planned]) -> List<Side> {
  claim result.size == rows.size
  claim every i, row in rows {
    if row.is_round { result[i] == :front }
  }

  claim every i in 1..rows.size {
    rows[i].is_round or rows[i - 1].is_round or result[i] != result[i - 1]
  }

  claim if rows is [first, ..] and not first.is_round { result[0] == first_side(rows) }
  claim every i in 1..rows.size {
    if rows[i - 1].is_round and not rows[i].is_round {
      result[i] == (rows[i].stated_side else :back)
    }
  }

  var sides = List<Side>(), due = Due.side(first_side(rows))
  for i, row in rows {
    invariant due
      == if i == 0 {
        :side(first_side(rows))
      } else if rows[i - 1].is_round {
        :round
      } else {
        :side(sides[i - 1].turned())
      }

    sides.push(due.side_of(row.is_round, row.stated_side))
    due = due.after(row.is_round, row.stated_side)
  }

  sides
}

// What a row's label says of how it's worked.
pub data Cue { kind: Kind, side: Side? = none }

// The side that a designer would expect for the last of the next `count` rows. Unlike a knitter,
// they take each flat row that names its side at its word.
pub fn Due.foresee(self, count: Int, cue_at: fn(Int) -> Cue?) -> Side {
  // They also take a join for a round.
  var due = if self == :first_round { Due.round } else { self }, side = Side.front
  for cue in deciding_cues(count, cue_at) {
    is_round = due.makes_round(cue.kind)
    if cue.side is some(named) { due = :side(named) }
    side = due.side_of(is_round, cue.side)
    due = due.after(is_round, cue.side)
  }

  side
}

// Only the rows from the last round, or from a flat row that a named side follows, make any
// difference. Leaving out the rest keeps a long section quick.
fn deciding_cues(count: Int, cue_at: fn(Int) -> Cue?) -> List<Cue> {
  var cues = List<Cue>(), names_a_side = false
  for i in reverse 0..count {
    // A row that's yet to be written is taken to be of the same kind as the one above it.
    cue = cue_at(i) else Cue { kind: cues.last()?.kind else :row }
    cues.push(cue)
    names_a_side = names_a_side or cue.side is not none
    if cue.kind == :round or (cue.kind != :as_below and names_a_side) { break }
  }

  cues.reversed()
}

// Among one size's rows, a line that names neither rows, rounds nor the WS is a round just when the
// row below it is one, or it's the first and the cast-on is joined. Any other is what it says.
pub spec fn goes_on_as_below(rows: [Planned], is_joined: Bool) -> Bool {
  every i, row in rows {
    row.is_round == match row.kind {
      :as_below => if i == 0 { is_joined } else { rows[i - 1].is_round }
      :round => true
      :row | :flat_by_side => false
    }
  }
}
