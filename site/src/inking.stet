// Draws a row of the chart as one SVG path for each kind of ink. A sweater has tens of thousands of
// squares in sight, and an element for each of them took seconds to draw.
import ./instructions { Span }
import ./pointing { touches }
import ./squares { Columns, Strip }
import ./stitches { Stitch }
import ./symbols { spare_loop, square_size, symbol_of }

// In the order that they're laid down.
pub type Ink =
  | paper
  | lacking
  | selected
  | shade
  | lines
  | solid
  | spare
  | frame
  | marker
  | selected_marker

pub data Inked { ink: Ink, path: Text }

type Plate { paths: List<Text> = List.filled(Ink.all.size, Text("")) }

fn Plate.draw(edit self, ink: Ink, column: Int, path: Str) {
  if not path.is_empty() {
    @paths[Int(ink)].add(path.replace("M", "M{column * square_size} 0m"))
  }
}

fn Plate.draw_box(edit self, ink: Ink, columns: Columns) {
  width = columns.count * square_size
  @paths[Int(ink)].add("M{columns.first * square_size} 0h{width}v{square_size}h{-width}z")
}

fn Plate.draw_line(edit self, ink: Ink, column: Int) {
  @paths[Int(ink)].add("M{column * square_size} 0v{square_size}")
}

fn Plate.draw_square(edit self, stitch: Stitch, columns: Columns) {
  symbol = symbol_of(stitch)
  @draw_box(:paper, columns)
  @draw(:shade, columns.first, symbol.shade)
  @draw(:lines, columns.first, symbol.lines)
  @draw(:solid, columns.first, symbol.solid)
}

fn Plate.inked(self) -> List<Inked> {
  Ink.all
    .map(ink => Inked { ink, path: @paths[Int(ink)] })
    .filter(inked => not inked.path.is_empty())
}

pub fn ink_row(strip: Strip, selected: Span? = none) -> List<Inked> {
  var plate = Plate {}
  for cell in strip.cells {
    plate.draw_square(cell.square.symbol, cell.columns)
    if cell.is_lacking { plate.draw_box(:lacking, cell.columns) }
    if selected is some(words) and touches(words, cell.square.written.span) {
      plate.draw_box(:selected, cell.columns)
    }
  }

  for i in 0..strip.left_over.count { plate.draw(:spare, strip.left_over.first + i, spare_loop) }

  // A frame is a little inside its row, so that the next row doesn't cover it.
  for frame in strip.repeats {
    width = frame.count * square_size
    plate.draw(:frame, frame.first, "M0 0.5h{width}v{square_size - 1}h{-width}z")
  }

  for line in strip.markers {
    plate.draw_line(:marker, line.column)
    if selected is some(caret) and line.words is some(words) and touches(caret, words) {
      plate.draw_line(:selected_marker, line.column)
    }
  }

  plate.inked()
}

// A marker's line by itself, down the middle of one square's room.
pub fn ink_marker() -> List<Inked> {
  [Inked { ink: :marker, path: "M{square_size / 2} 0v{square_size}" }]
}

pub fn ink_square(stitch: Stitch) -> List<Inked> {
  var plate = Plate {}
  plate.draw_square(stitch, Columns { first: 0, count: stitch.columns() })
  plate.inked()
}
