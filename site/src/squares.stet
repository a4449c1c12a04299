// One row of the chart, as it looks from the front of the fabric.
import ./instructions { Written }
import ./stitches { Side, Stitch }
import ./working { Stretch, Worked }

// `index` is the stitch's place in the order of working, and `symbol` is what shows on the front.
pub data Square { index: Size, written: Written, symbol: Stitch }

// The squares from left to right. A knitter works from right to left on whichever side is facing,
// so seen from the front, a back row runs the other way.
pub fn squares_of(stitches: [Written], side: Side) -> List<Square> {
  claim result.size == stitches.size
  claim every i, square in result {
    square.index == (if side == :front { stitches.size - 1 - i } else { i })
      and square.written == stitches[square.index]
      and square.symbol
        == if side == :front { square.written.stitch } else { square.written.stitch.other_face() }
  }

  List.filled_by(stitches.size, i => {
    index = if side == :front { stitches.size - 1 - i } else { i }
    Square { index, written: stitches[index], symbol: stitches[index].stitch.seen_from_front(side) }
  })
}

// The chart shows the fabric, and not how it was made. So a row that's worked from the back, with
// the opposite stitches in the opposite order, gets the very same symbols.
pub proof fn the_same_fabric_has_the_same_chart(front: [Written], back: [Written], i: Size) {
  require back.size == front.size and i < front.size
  require every j in 0..back.size {
    back[j].stitch == front[front.size - 1 - j].stitch.other_face()
  }

  claim squares_of(back, :back)[i].symbol == squares_of(front, :front)[i].symbol
}

// A run of columns, counted from the left of its row.
pub data Columns { first: Int, count: Int }

// A square is lacking if the needle would be empty before the knitter had finished it.
pub data Cell { square: Square, columns: Columns, is_lacking: Bool }

// The stitches that are left over come after the last one worked, and have a column each. `repeats`
// has the first working of each repeat.
pub data Strip {
  cells: List<Cell> = [],
  left_over: Columns,
  repeats: List<Columns> = [],
  width: Int,
}

pub fn Strip.cell_at(self, column: Int) -> Cell? {
  @cells.first_where(cell => cell.columns.first <= column < cell.columns.first + cell.columns.count)
}

// A row that can't be worked leaves all of its stitches where they are.
pub fn untouched(count: Int) -> Strip {
  Strip { left_over: Columns { first: 0, count }, width: count }
}

pub fn strip_of(worked: Worked, side: Side) -> Strip {
  stitches = worked.stitches()
  workable = count_workable(stitches, worked.before)
  width = columns_in(stitches) + worked.left_over()

  var cells = List<Cell>(), column = if side == :front { worked.left_over() } else { 0 }
  for square in squares_of(stitches, side) {
    columns = Columns { first: column, count: square.symbol.columns() }
    cells.push(Cell { square, columns, is_lacking: square.index >= workable })
    column += columns.count
  }

  left_over = Columns { first: if side == :front { 0 } else { column }, count: worked.left_over() }
  Strip { cells, left_over, repeats: first_repeats(worked.stretches, side, width), width }
}

fn columns_in(stitches: [Written]) -> Int { stitches.sum(written => written.stitch.columns()) }

fn count_workable(stitches: [Written], on_needle: Int) -> Int {
  var used = 0
  for index, written in stitches {
    used += written.stitch.uses()
    if used > on_needle { return index }
  }

  stitches.size
}

// A run such as "k12" isn't worth framing.
pub fn is_repeat(stretch: Stretch) -> Bool { stretch.unit.size > 1 and stretch.times > 1 }

fn first_repeats(stretches: [Stretch], side: Side, width: Int) -> List<Columns> {
  var repeats = List<Columns>(), from_start = 0
  for stretch in stretches {
    count = columns_in(stretch.unit)
    first = if side == :front { width - from_start - count } else { from_start }
    if is_repeat(stretch) { repeats.push(Columns { first, count }) }
    from_start += count * stretch.times
  }

  repeats
}
