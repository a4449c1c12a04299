// Ties places in the text to squares of the chart, in both directions.
import ./chart { Chart, ChartRow, strip_for }
import ./instructions { Span }
import ./plan { Planned }
import ./squares { Cell }

// The part of a selection that's on its first line, from offsets in the whole text.
pub fn span_between(text: Str, start: Size, end: Size) -> Span {
  before = text.first_bytes(start)
  line_start = (before.find_last('\n') else -1) + 1
  line_end = line_start + text[line_start..].cut('\n').0.size
  Span {
    line: before.count("\n") + 1,
    start: before.size - line_start,
    end: end.clamp(before.size, line_end) - line_start,
  }
}

pub fn offsets_of(text: Str, span: Span) -> (Int, Int) {
  lines = text.split_inclusive('\n')
  line_start = lines[..min(span.line - 1, lines.size)].sum(line => line.size)
  (line_start + span.start, line_start + span.end)
}

// A bare caret touches the words on either side of it.
pub fn touches(caret: Span, words: Span) -> Bool {
  if caret.start == caret.end { return words.covers(caret) }
  caret.line == words.line and caret.start < words.end and words.start < caret.end
}

// A row such as "Row 5: as row 1" belongs to both lines.
pub fn is_written_on(planned: Planned, line: Size) -> Bool {
  planned.label.line == line or planned.row?.parts.first()?.span.line == line
}

// A square, by its row's turn and its stitch's place in that row.
pub data Spot { turn: Size, index: Size }

pub data Found { row: ChartRow, cell: Cell }

pub fn Found.spot(self) -> Spot { Spot { turn: @row.knitted.turn, index: @cell.square.index } }

// The number under the square's right-hand column.
pub fn Found.column_in(self, chart: Chart) -> Int {
  chart.width - (@row.offset + @cell.columns.first + @cell.columns.count) + 1
}

pub fn find_spot(chart: Chart, spot: Spot) -> Found? {
  row = try chart.rows.first_where(other => other.knitted.turn == spot.turn)
  Found {
    row,
    cell: try strip_for(row.knitted).cells.first_where(cell => cell.square.index == spot.index),
  }
}

// The first square to be knitted from the words at the caret.
pub fn find_words(chart: Chart, caret: Span) -> Found? {
  row = try chart.rows.first_where(other => is_written_on(other.knitted.planned, caret.line))
  cells = strip_for(row.knitted).cells.filter(cell => touches(caret, cell.square.written.span))
  Found { row, cell: try cells.min_by(cell => cell.square.index) }
}

pub fn first_square(chart: Chart) -> Found? {
  for row in chart.rows {
    if find_spot(chart, Spot { turn: row.knitted.turn, index: 0 }) is some(found) { return found }
  }

  none
}

pub type Direction = left | right | up | down

// The next square that way, or none at the edge of the chart.
pub fn neighbor(chart: Chart, from: Found, direction: Direction) -> Found? {
  if direction is :left | :right {
    is_onward = (direction == :left) == (from.row.knitted.side == :front)
    index = try Size.of(from.cell.square.index + if is_onward { 1 } else { -1 })
    return find_spot(chart, Spot { turn: from.row.knitted.turn, index })
  }

  column = from.row.offset + from.cell.columns.first
  step = if direction == :up { 1 } else { -1 }
  var position = try chart.rows.find_where(row => row.knitted.turn == from.row.knitted.turn) + step
  while chart.rows.get(position) is some(row) {
    if nearest_cell(row, column) is some(cell) { return Found { row, cell } }
    position += step
  }

  none
}

fn nearest_cell(row: ChartRow, column: Int) -> Cell? {
  cells = strip_for(row.knitted).cells
  cells.first_where(cell => column < row.offset + cell.columns.first + cell.columns.count)
    else try cells.last()
}

// Which working of its repeat a stitch is in, and how many there are.
pub fn Found.repeat(self) -> (Int, Int)? {
  :worked(worked) = @row.knitted.outcome else return none
  for repeat in worked.repeats() {
    if repeat.number_of(@cell.square.index) is some(number) {
      return (number, repeat.edges.size - 1)
    }
  }

  none
}
