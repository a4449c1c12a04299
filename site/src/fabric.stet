// A rough model of the knitted fabric. Each loop is tied to its neighbors and to the loops that it
// was drawn through, and then they all settle. That's what makes lace ripple and an edge slope.
import ./chart { Chart, ChartRow, strip_for }
import ./stitches { Cable, Stitch }

// Settling more than this would hold up the typing.
const max_loops = 6000
const settling_rounds = 120

// The unit is the width of a stitch, and y goes up.
pub const row_height = 0.74

pub data Point { x: F64, y: F64 }

pub fn Point.plus(self, other: Point, scale: F64 = 1.0) -> Point {
  Point { x: @x + other.x * scale, y: @y + other.y * scale }
}

pub fn Point.to(self, other: Point) -> Point { other.plus(self, scale: -1.0) }

pub fn Point.length(self) -> F64 { (@x * @x + @y * @y).sqrt() }

// Turns by the angle of `direction`, whose length is 1.
pub fn Point.turned(self, direction: Point) -> Point {
  Point { x: @x * direction.x - @y * direction.y, y: @x * direction.y + @y * direction.x }
}

// `parents` are the loops that this was drawn through, from left to right. The cast-on is row 0.
pub data Loop {
  at: Point,
  row: Size,
  symbol: Stitch,
  parents: List<Size> = [],
  is_crossed: Bool = false,
  is_on_top: Bool = false,
}

// `rest` is where `to` would like to be, from `from`, in fabric that lies straight.
data Tie { from: Size, to: Size, rest: Point }

pub type Fabric {
  pub readonly loops: List<Loop> = [],
  pub readonly rows: Size = 0,
  ties: List<Tie> = [],
  needle: List<Size> = [],
}

// It stops below the first row that doesn't fit, since there's no telling how that would be
// knitted.
pub fn fabric_of(chart: Chart) -> Fabric {
  var fabric = Fabric {}
  first = chart.rows.first() else return fabric
  fabric.cast_on(first)
  for row in chart.rows {
    if not row.knitted.fits() or fabric.loops.size + row.knitted.after() > max_loops { break }
    fabric.knit(row)
  }

  for _ in 0..settling_rounds { settle(edit fabric.loops, fabric.ties) }
  fabric
}

fn Fabric.cast_on(edit self, first: ChartRow) {
  left = F64(first.offset) + F64(strip_for(first.knitted).width - first.knitted.before) / 2.0
  for i in 0..first.knitted.before {
    @add(Loop { at: Point { x: left + F64(i), y: 0.0 }, row: 0, symbol: :basic(:cast_on) })
    @needle.push(i)
  }
}

fn Fabric.knit(edit self, row: ChartRow) {
  @rows += 1
  below = replace(edit @needle, [])
  var used = 0
  for cell in strip_for(row.knitted).cells {
    symbol = cell.square.symbol
    taken = below[used..used + symbol.uses()]
    used += symbol.uses()
    for i in 0..cell.columns.count {
      at = Point { x: F64(row.offset + cell.columns.first + i), y: F64(@rows) * row_height }
      if symbol.makes() > 0 { @needle.push(@loops.size) }
      if symbol is :cable(cable) {
        @add_crossed(at, cable, taken, i)
      } else {
        @add_plain(at, symbol, taken, i)
      }
    }
  }
}

fn Fabric.add_plain(edit self, at: Point, symbol: Stitch, taken: [Size], position: Int) {
  for i, parent in taken {
    sideways = from_middle(position, symbol.columns()) - from_middle(i, taken.size)
    @ties.push(Tie {
      from: parent,
      to: @loops.size,
      rest: Point { x: sideways * 0.6, y: row_height },
    })
  }

  @add(Loop { at, row: @rows, symbol, parents: taken })
}

// A crossed loop is tied to the one straight below it, or the fabric would be wrung out of shape.
fn Fabric.add_crossed(edit self, at: Point, cable: Cable, taken: [Size], position: Int) {
  shift = if cable.lean == :right { cable.over.width } else { cable.under.width }
  source = (position + shift) % taken.size
  is_on_top = (source < shift) == (cable.lean == :right)
  strand = if is_on_top { cable.over } else { cable.under }
  @ties.push(Tie { from: taken[position], to: @loops.size, rest: Point { x: 0.0, y: row_height } })
  @add(Loop {
    at,
    row: @rows,
    symbol: :basic(if strand.is_purled { :purl } else { :knit }),
    parents: [taken[source]],
    is_on_top,
    is_crossed: true,
  })
}

fn from_middle(position: Int, count: Int) -> F64 { F64(position) - F64(count - 1) / 2.0 }

fn Fabric.add(edit self, take new: Loop) {
  if @loops.last()?.row == new.row {
    @ties.push(Tie { from: @loops.size - 1, to: @loops.size, rest: Point { x: 1.0, y: 0.0 } })
  }

  @loops.push(new)
}

// Finds which way the fabric leans at each loop, and then eases each tie toward that lean.
fn settle(edit loops: List<Loop>, ties: [Tie]) {
  var leans = List.filled(loops.size, Point { x: 0.001, y: 0.0 })
  for tie in ties {
    lean = loops[tie.from].at.to(loops[tie.to].at).turned(Point { x: tie.rest.x, y: -tie.rest.y })
    leans[tie.from] = leans[tie.from].plus(lean)
    leans[tie.to] = leans[tie.to].plus(lean)
  }

  var pulls = List.filled(loops.size, Point { x: 0.0, y: 0.0 })
  for tie in ties {
    lean = leans[tie.from].plus(leans[tie.to])
    wanted = tie.rest.turned(lean)
    strain =
      loops[tie.from].at.to(loops[tie.to].at).plus(wanted, scale: -1.0 / max(lean.length(), 0.001))
    pulls[tie.from] = pulls[tie.from].plus(strain)
    pulls[tie.to] = pulls[tie.to].plus(strain, scale: -1.0)
  }

  for i in 0..loops.size { loops[i].at = loops[i].at.plus(pulls[i], scale: 0.2) }
}
