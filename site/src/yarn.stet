// Draws settled fabric as strands of yarn, in SVG paths.
import ./fabric { Fabric, Loop, Point, row_height }
import ./stitches { Stitch }

// Path units for each stitch's width, so that whole numbers are exact enough.
const scale = 40.0

// From the back to the front.
pub type Depth = backing | purled | knitted | eyelet | raised

pub data Layer { depth: Depth, path: Text }

pub data Drawing { layers: List<Layer>, view_box: Text }

pub fn drawing_of(fabric: Fabric) -> Drawing {
  loops = with_crossings_eased(fabric.loops)
  var paths = Map<(Int, Int), Text>()
  paths[(Int(Depth.backing), 0)] = backing_of(fabric.loops)
  for knot in loops {
    for (depth, path) in strands_of(knot, loops) {
      // A lower row overlaps the foot of the one above it.
      paths.get_or_insert((Int(depth), -knot.row), "").add(path)
    }
  }

  layers = paths.keys()
    .sorted()
    .map(order => Layer { depth: Depth.all[order.0], path: paths.get(order) else "" })
  Drawing { layers, view_box: view_box_round(loops) }
}

// A real crossing is spread over the rows on either side of it.
fn with_crossings_eased(loops: [Loop]) -> List<Loop> {
  var eased: List<Loop> = loops
  for i, knot in loops {
    if not knot.is_crossed { continue }
    parent = knot.parents[0]
    travel = Point { x: knot.at.x - loops[parent].at.x, y: 0.0 }
    eased[i].at = eased[i].at.plus(travel, scale: -0.28)
    eased[parent].at = eased[parent].at.plus(travel, scale: 0.28)
    if knot.is_on_top { eased[parent].is_on_top = true }
  }

  eased
}

// The shadow behind the stitches, which closes the gaps to the loops below and beside.
fn backing_of(loops: [Loop]) -> Text {
  var path = ""
  for i, knot in loops {
    for parent in knot.parents { path.add("M{at(loops[parent].at)}L{at(knot.at)}") }
    if i > 0 and loops[i - 1].row == knot.row { path.add("M{at(loops[i - 1].at)}L{at(knot.at)}") }
  }

  path
}

fn strands_of(knot: Loop, loops: [Loop]) -> List<(Depth, Text)> {
  var feet = knot.parents.map(parent => loops[parent].at)
  if feet.is_empty() { feet.push(knot.at.plus(Point { x: 0.0, y: -row_height })) }
  foot = feet[top_parent(knot.symbol, feet.size)]
  is_raised = knot.is_on_top
    or knot.parents.any(parent => loops[parent].is_crossed and loops[parent].is_on_top)
  half_stitch = Point { x: 0.35, y: 0.0 }

  match knot.symbol {
    :basic(:yarn_over) => [(:eyelet, disc(knot.at.plus(foot.to(knot.at), scale: -0.15), 0.4))]
    :basic(:bobble) => [(:raised, disc(knot.at, 0.75))]
    :basic(:cast_on | :bind_off) => [
      (:knitted, vee(knot.at.plus(half_stitch, scale: -1.0), knot.at.plus(half_stitch))),
    ]
    symbol if symbol.is_purled() => [(:purled, bump(foot, knot.at))]
    else => feet.map(
      each_foot => (
        if each_foot != foot { Depth.purled } else if is_raised { :raised } else { :knitted },
        vee(each_foot, knot.at),
      )
    )
  }
}

// In a decrease that leans right, it's the left-hand loop that ends up on top.
fn top_parent(symbol: Stitch, count: Size) -> Size {
  match symbol {
    :basic(:k2tog | :k3tog) => 0
    :basic(:ssk | :sk2p | :k2tog_twisted) => count - 1
    else => count / 2
  }
}

fn direction_from(foot: Point, head: Point) -> Point {
  line = foot.to(head)
  length = max(line.length(), 0.001)
  Point { x: line.x / length, y: line.y / length }
}

// The two legs of a knit stitch.
fn vee(foot: Point, head: Point) -> Text {
  way = direction_from(foot, head)
  var legs = ""
  for side in [-1.0, 1.0] {
    from = foot.plus(Point { x: -0.12, y: 0.03 * side }.turned(way))
    to = head.plus(Point { x: 0.36, y: 0.44 * side }.turned(way))
    legs.add(leaf(from, to, 0.44))
  }

  legs
}

// The ridge of a purl stitch, which lies across the line from foot to head.
fn bump(foot: Point, head: Point) -> Text {
  (way, middle) = (direction_from(foot, head), foot.plus(foot.to(head), scale: 0.6))
  reach = Point { x: 0.0, y: 0.62 }.turned(way)
  leaf(middle.plus(reach), middle.plus(reach, scale: -1.0), 0.58)
}

fn leaf(from: Point, to: Point, thickness: F64) -> Text {
  middle = from.plus(from.to(to), scale: 0.5)
  bulge = Point { x: 0.0, y: thickness }.turned(direction_from(from, to))
  "M{at(from)}Q{at(middle.plus(bulge))} {at(to)}Q{at(middle.plus(bulge, scale: -1.0))} {at(from)}"
}

fn disc(middle: Point, radius: F64) -> Text {
  r = (radius * scale).round()
  "M{at(middle)}m{-r} 0a{r} {r} 0 1 0 {2.0 * r} 0a{r} {r} 0 1 0 {-2.0 * r} 0"
}

// SVG's y goes down.
fn at(point: Point) -> Text { "{(point.x * scale).round()} {(-point.y * scale).round()}" }

fn view_box_round(loops: [Loop]) -> Text {
  var low = loops.first()?.at else Point { x: 0.0, y: 0.0 }
  var high = low
  for knot in loops {
    low = Point { x: min(low.x, knot.at.x), y: min(low.y, knot.at.y) }
    high = Point { x: max(high.x, knot.at.x), y: max(high.y, knot.at.y) }
  }

  margin = 2.0
  size = Point { x: high.x - low.x + 2.0 * margin, y: low.y - high.y - 2.0 * margin }
  "{at(Point { x: low.x - margin, y: high.y + margin })} {at(size)}"
}
