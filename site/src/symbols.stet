// The picture for each stitch, as SVG paths. A square is 20 units each way.
import ./stitches { Basic, Cable, Stitch }

pub const square_size = 20

// `lines` is stroked, `solid` is filled with ink, and `shade` is filled with gray.
pub data Symbol { lines: Text = "", solid: Text = "", shade: Text = "" }

// A stitch that's still on the needle.
pub const spare_loop = "M0 8H20M7 18C2 9 5 3 10 3S18 9 13 18"

// It's a little inside its row, so that the next row doesn't cover it.
pub fn frame_round(first_column: Int, columns: Int) -> Text {
  "M{first_column * square_size} 0.5v{square_size - 1}h{columns * square_size}V0.5z"
}

fn circle(x: F64, y: F64, radius: F64) -> Text {
  "M{x - radius} {y}a{radius} {radius} 0 1 0 {2.0 * radius} 0a{radius} {radius} 0 1 0 {-2.0 * radius} 0"
}

// A purled stitch is its knitted partner with a dot.
fn dotted(lines: Str, x: F64, y: F64) -> Symbol { Symbol { lines, solid: circle(x, y, 1.6) } }

const twist = "M5 16C15 12 14.5 4 10 4S5 12 15 16"
const vee = "M5 5L10 16L15 5"
const make_one = "M5 14V5L10 11L15 5V14"
const make_right = "M8 16V4M8 12L15 6"
const make_left = "M12 16V4M12 12L5 6"
const two_from_one = "M8 5L20 16L32 5"
const three_from_one = "M8 5L30 17L52 5" + circle(30.0, 8.0, 3.5)
const lean_right = "M5 15L15 5"
const lean_left = "M15 15L5 5"
const three_right = "M4 16L16 4M10 10V16M10 10L16 16"
const three_left = "M16 16L4 4M10 10V16M10 10L4 16"
const three_centered = "M4 16L10 6L16 16M10 3V16"

table symbol_of_basic(basic: Basic) -> Symbol {
  :knit          => Symbol {}
  :purl          => Symbol { solid: circle(10.0, 10.0, 2.6) }
  :knit_twisted  => Symbol { lines: twist }
  :purl_twisted  => dotted(twist, 10.0, 8.0)
  :slip          => Symbol { lines: vee }
  :slip_behind   => Symbol { lines: vee + "M3 5H17" }
  :slip_in_front => Symbol { lines: vee + "M3 11H17" }
  :bobble        => Symbol { solid: circle(10.0, 10.0, 6.5) }
  :yarn_over     => Symbol { lines: circle(10.0, 10.0, 5.0) }
  :m1            => Symbol { lines: make_one }
  :m1p           => dotted(make_one, 10.0, 15.5)
  :m1r           => Symbol { lines: make_right }
  :m1rp          => dotted(make_right, 14.0, 14.0)
  :m1l           => Symbol { lines: make_left }
  :m1lp          => dotted(make_left, 6.0, 14.0)
  :kfb           => Symbol { lines: two_from_one }
  :pfb           => dotted(two_from_one, 20.0, 8.0)
  :kyok          => Symbol { lines: three_from_one }
  :pyop          => dotted(three_from_one, 30.0, 8.0)
  :k2tog         => Symbol { lines: lean_right }
  :p2tog         => dotted(lean_right, 14.0, 14.0)
  :ssk           => Symbol { lines: lean_left }
  :ssp           => dotted(lean_left, 6.0, 14.0)
  :k2tog_twisted => Symbol { lines: lean_left + "M7.5 12.5L12.5 7.5" }
  :p2tog_twisted => dotted(lean_left + "M7.5 12.5L12.5 7.5", 4.5, 15.5)
  :k3tog         => Symbol { lines: three_right }
  :p3tog         => dotted(three_right, 6.0, 6.0)
  :sk2p          => Symbol { lines: three_left }
  :sssp          => dotted(three_left, 14.0, 6.0)
  :s2kp          => Symbol { lines: three_centered }
  :s2pp          => dotted(three_centered, 15.5, 5.5)
  :cast_on       => Symbol { lines: "M10 5V15M5 10H15" }
  :bind_off      => Symbol { lines: "M4 14C4 5 16 5 16 14" }
}

// The top strand is a band from corner to corner, and the other shows on each side of it.
fn symbol_of_cable(cable: Cable) -> Symbol {
  (over, under) = (F64(cable.over.width), F64(cable.under.width))
  all = over + under
  band = [(0.0, 1.0), (under, 0.0), (all, 0.0), (over, 1.0)]
  corners = path(cable, [(0.0, 1.0), (0.0, 0.0), (under, 0.0)])
    + path(cable, [(over, 1.0), (all, 1.0), (all, 0.0)])
  hidden_edges = path(cable, [(0.0, 0.0), (over * under / all, under / all)])
    + path(cable, [(all, 1.0), (under + over * over / all, over / all)])

  Symbol {
    lines: path(cable, band[..2]) + path(cable, band[2..]) + hidden_edges,
    shade: (if cable.over.is_purled { path(cable, band) } else { "" })
      + (if cable.under.is_purled { corners } else { "" }),
  }
}

// The points are in squares, for a cable that leans right. One that leans left is its mirror image.
fn path(cable: Cable, points: [(F64, F64)]) -> Text {
  (width, size) = (F64(cable.over.width + cable.under.width), F64(square_size))
  "M"
    + points
      .map(
        ((
          x,
          y,
        )) => "{((if cable.lean == :right { x } else { width - x }) * size).round()} {(y * size).round()}"
      )
      .join("L")
}

pub fn symbol_of(stitch: Stitch) -> Symbol {
  match stitch {
    :basic(basic) => symbol_of_basic(basic)
    :cable(cable) => symbol_of_cable(cable)
  }
}
