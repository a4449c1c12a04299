// One row of the chart, as it looks from the front of the fabric.
import ./instructions { Span, Written }
import ./needles { Marker }
import ./stitches { Side, Stitch }
import ./working { Worked, loops_used }

// `index` is the stitch's place in the order of working, and `symbol` is what shows on the front.
pub data Square { index: Size, written: Written, symbol: Stitch }

// The squares from left to right. A knitter works from right to left on whichever side is facing,
// so seen from the front, a back row runs the other way.
pub fn squares_of(stitches: [Written], side: Side) -> List<Square> {
  claim result.size == stitches.size
  claim every i, square in result {
    square.index == (if side == :front { stitches.size - 1 - i } else { i })
      and square.written == stitches[square.index]
      and square.symbol
        == if side == :front { square.written.stitch } else { square.written.stitch.other_face() }
  }

  List.filled_by(stitches.size, i => {
    index = if side == :front { stitches.size - 1 - i } else { i }
    Square { index, written: stitches[index], symbol: stitches[index].stitch.seen_from_front(side) }
  })
}

// The chart shows the fabric, and not how it was made. So a row that's worked from the back, with
// the opposite stitches in the opposite order, gets the very same symbols.
pub proof fn the_same_fabric_has_the_same_chart(front: [Written], back: [Written], i: Size) {
  require back.size == front.size and i < front.size
  require every j in 0..back.size {
    back[j].stitch == front[front.size - 1 - j].stitch.other_face()
  }

  claim squares_of(back, :back)[i].symbol == squares_of(front, :front)[i].symbol
}

// A run of columns, counted from the left of its row.
pub data Columns { first: Int, count: Int }

// A square is lacking if the needle would be empty before the knitter had finished it.
pub data Cell { square: Square, columns: Columns, is_lacking: Bool }

// A marker's line runs down the left edge of `column`. It has words if the row placed or slipped
// it.
pub data MarkerLine { column: Int, words: Span? = none }

// The stitches that are left over come after the last one worked, and have a column each. `repeats`
// has the first working of each repeat.
pub data Strip {
  cells: List<Cell> = [],
  left_over: Columns,
  repeats: List<Columns> = [],
  markers: List<MarkerLine> = [],
  width: Int,
}

pub fn Strip.cell_at(self, column: Int) -> Cell? {
  @cells.first_where(cell => cell.columns.first <= column < cell.columns.first + cell.columns.count)
}

// A row that can't be worked leaves all of its stitches and markers where they are. `places` are
// counted from the right.
pub fn untouched(count: Int, places: [Int]) -> Strip {
  markers = places.map(place => MarkerLine { column: count - place })
  Strip { left_over: Columns { first: 0, count }, markers, width: count }
}

// The squares lie side by side from left to right, with a column for each loop that they make. The
// loops that are left over fill the rest, at the end that the knitter didn't reach.
pub spec fn Strip.is_laid_out(self, side: Side) -> Bool {
  start = if side == :front { @left_over.count } else { 0 }
  end = if side == :front { @width } else { @width - @left_over.count }
  @left_over.first == (if side == :front { 0 } else { end })
    and end == (if @cells.last() is some(last) { last.columns.end() } else { start })
    and every i, cell in @cells {
      cell.columns.first == (if i == 0 { start } else { @cells[i - 1].columns.end() })
        and cell.columns.count == max(1, cell.square.written.stitch.makes())
    }
}

spec fn Columns.end(self) -> Int { @first + @count }

// What it means to be the chart of these stitches, worked on `side` with `on_needle` loops to use.
pub spec fn Strip.shows(self, stitches: [Written], side: Side, on_needle: Int) -> Bool {
  @is_laid_out(side)
    and @left_over.count == max(0, on_needle - loops_used(stitches))
    and @cells.size == stitches.size
    and every i, cell in @cells {
      Square { index, written, symbol } = cell.square
      index == (if side == :front { stitches.size - 1 - i } else { i })
        and written == stitches[index]
        and symbol == (if side == :front { written.stitch } else { written.stitch.other_face() })
        and cell.is_lacking == (loops_used(stitches[..index + 1]) > on_needle)
    }
}

// It has a line for each of these markers. Unless a fault has left one among unworked loops or
// inside a stitch, the line parts the squares that were worked before it from the rest. From the
// front, those are on its right for a front row, and on its left for a back row.
pub spec fn Strip.marks(self, markers: [Marker], side: Side) -> Bool {
  @markers.size == markers.size and every i, line in @markers {
    line.words == markers[i].words?.span
      and if markers[i].beyond == 0 {
        every cell in @cells {
          if (cell.square.index < markers[i].index) == (side == :front) {
            line.column <= cell.columns.first
          } else {
            cell.columns.end() <= line.column
          }
        }
      }
  }
}

pub fn strip_of(worked: Worked, side: Side) -> Strip {
  claim result.shows(worked.stitches(), side, worked.before)
  claim result.marks(worked.markers_left(), side)

  stitches = worked.stitches()
  workable = count_workable(stitches, worked.before)

  squares = squares_of(stitches, side)
  start = if side == :front { worked.left_over() } else { 0 }
  var cells = List<Cell>(), column = start
  for done, square in squares {
    invariant cells.size == done
    invariant column == if cells.last() is some(last) { last.columns.end() } else { start }
    invariant every i, cell in cells {
      start <= cell.columns.first
        and cell.columns.end() <= column
        and every j in 0..i { cells[j].columns.end() <= cell.columns.first }
    }

    invariant every i, cell in cells {
      cell.square == squares[i]
        and cell.is_lacking == (cell.square.index >= workable)
        and cell.columns.first == (if i == 0 { start } else { cells[i - 1].columns.end() })
        and cell.columns.count == max(1, cell.square.written.stitch.makes())
    }

    columns = Columns { first: column, count: square.symbol.columns() }
    cells.push(Cell { square, columns, is_lacking: square.index >= workable })
    column += columns.count
  }

  left_over = Columns { first: if side == :front { 0 } else { column }, count: worked.left_over() }
  width = if side == :front { column } else { column + left_over.count }
  var repeats = List<Columns>()
  for repeat in worked.repeats() {
    from = edge_after(repeat.edges[0], cells, side, width)
    to = edge_after(repeat.edges[1], cells, side, width)
    repeats.push(Columns { first: min(from, to), count: max(from, to) - min(from, to) })
  }

  markers = lines_for(worked.markers_left(), cells, side, width)
  Strip { cells, left_over, repeats, markers, width }
}

fn lines_for(markers: [Marker], cells: [Cell], side: Side, width: Int) -> List<MarkerLine> {
  markers.map(marker => {
    edge = edge_after(marker.index, cells, side, width)
    MarkerLine {
      column: if side == :front { edge - marker.beyond } else { edge + marker.beyond },
      words: marker.words?.span,
    }
  })
}

// The edge between two columns that the knitter has got to after `count` stitches.
fn edge_after(count: Size, cells: [Cell], side: Side, width: Int) -> Int {
  if count == 0 {
    return if side == :front { width } else { 0 }
  }

  if side == :front { return cells[cells.size - count].columns.first }
  cells[count - 1].columns.first + cells[count - 1].columns.count
}

fn count_workable(stitches: [Written], on_needle: Int) -> Int {
  claim every i in 0..stitches.size { (i >= result) == (loops_used(stitches[..i + 1]) > on_needle) }

  var used = 0
  for index, written in stitches {
    used += written.stitch.uses()
    if used > on_needle { return index }
  }

  stitches.size
}
