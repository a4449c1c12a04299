// Which side each row is worked on, and whether it's a round.
import ./plan { Planned }
import ./stitches { Side }

// The side that each of one size's rows is worked on.
pub fn sides_of(rows: [Planned]) -> List<Side> {
  claim result.size == rows.size
  claim every i, row in rows {
    if row.is_round { result[i] == :front }
  }

  claim every i in 1..rows.size {
    rows[i].is_round or rows[i - 1].is_round or result[i] != result[i - 1]
  }

  claim if rows is [first, ..] and not first.is_round { result[0] == first_side(rows) }
  claim every i in 1..rows.size {
    if rows[i - 1].is_round and not rows[i].is_round {
      result[i] == (rows[i].stated_side else :back)
    }
  }

  var sides = List<Side>()
  for i, row in rows {
    sides.push(
      if row.is_round {
        :front
      } else if i == 0 {
        first_side(rows)
      } else if rows[i - 1].is_round {
        row.stated_side else :back
      } else {
        sides[i - 1].turned()
      }
    )
  }

  sides
}

// A set-up row that names no side takes the other side from the flat row after it.
pub fn first_side(rows: [Planned]) -> Side {
  match rows {
    [Planned { stated_side: some(side), .. }, ..] => side
    [Planned { number: 0, .. }, Planned { is_round: false, stated_side: some(side), .. }, ..] =>
      side.turned()
    else => :front
  }
}

// Among one size's rows, a line that names neither rows, rounds nor the WS is a round just when the
// row below it is one, or it's the first and the cast-on is joined. Any other is what it says.
pub spec fn goes_on_as_below(rows: [Planned], is_joined: Bool) -> Bool {
  every i, row in rows {
    row.is_round == match row.kind {
      :as_below => if i == 0 { is_joined } else { rows[i - 1].is_round }
      :round => true
      :row | :flat_by_side => false
    }
  }
}
