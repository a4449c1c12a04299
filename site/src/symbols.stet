// The picture for each stitch, as SVG paths. A square is 20 units each way. All that follows an M
// is relative, so that a picture can be moved to any square by changing just its Ms.
import ./stitches { Basic, Cable, Stitch }

pub const square_size = 20

// `lines` is stroked, `solid` is filled with ink, and `shade` is filled with gray.
pub data Symbol { lines: Text = "", solid: Text = "", shade: Text = "" }

// A stitch that's still on the needle.
pub const spare_loop = "M0 8h20M7 18c-5 -9 -2 -15 3 -15s8 6 3 15"

fn circle(x: F64, y: F64, radius: F64) -> Text {
  "M{x - radius} {y}a{radius} {radius} 0 1 0 {2.0 * radius} 0a{radius} {radius} 0 1 0 {-2.0 * radius} 0"
}

// A purled stitch is its knitted partner with a dot.
fn dotted(lines: Str, x: F64, y: F64) -> Symbol { Symbol { lines, solid: circle(x, y, 1.6) } }

const twist = "M5 16c10 -4 9.5 -12 5 -12s-5 8 5 12"
const vee = "M5 5l5 11l5 -11"
const make_one = "M5 14v-9l5 6l5 -6v9"
const make_right = "M8 16v-12M8 12l7 -6"
const make_left = "M12 16v-12M12 12l-7 -6"
const two_from_one = "M8 5l12 11l12 -11"
const three_from_one = "M8 5l22 12l22 -12" + circle(30.0, 8.0, 3.5)
const lean_right = "M5 15l10 -10"
const lean_left = "M15 15l-10 -10"
const three_right = "M4 16l12 -12M10 10v6M10 10l6 6"
const three_left = "M16 16l-12 -12M10 10v6M10 10l-6 6"
const three_centered = "M4 16l6 -10l6 10M10 3v13"

table symbol_of_basic(basic: Basic) -> Symbol {
  :knit          => Symbol {}
  :purl          => Symbol { solid: circle(10.0, 10.0, 2.6) }
  :knit_twisted  => Symbol { lines: twist }
  :purl_twisted  => dotted(twist, 10.0, 8.0)
  :slip          => Symbol { lines: vee }
  :slip_behind   => Symbol { lines: vee + "M3 5h14" }
  :slip_in_front => Symbol { lines: vee + "M3 11h14" }
  :bobble        => Symbol { solid: circle(10.0, 10.0, 6.5) }
  :yarn_over     => Symbol { lines: circle(10.0, 10.0, 5.0) }
  :m1            => Symbol { lines: make_one }
  :m1p           => dotted(make_one, 10.0, 15.5)
  :m1r           => Symbol { lines: make_right }
  :m1rp          => dotted(make_right, 14.0, 14.0)
  :m1l           => Symbol { lines: make_left }
  :m1lp          => dotted(make_left, 6.0, 14.0)
  :kfb           => Symbol { lines: two_from_one }
  :pfb           => dotted(two_from_one, 20.0, 8.0)
  :kyok          => Symbol { lines: three_from_one }
  :pyop          => dotted(three_from_one, 30.0, 8.0)
  :k2tog         => Symbol { lines: lean_right }
  :p2tog         => dotted(lean_right, 14.0, 14.0)
  :ssk           => Symbol { lines: lean_left }
  :ssp           => dotted(lean_left, 6.0, 14.0)
  :k2tog_twisted => Symbol { lines: lean_left + "M7.5 12.5l5 -5" }
  :p2tog_twisted => dotted(lean_left + "M7.5 12.5l5 -5", 4.5, 15.5)
  :k3tog         => Symbol { lines: three_right }
  :p3tog         => dotted(three_right, 6.0, 6.0)
  :sk2p          => Symbol { lines: three_left }
  :sssp          => dotted(three_left, 14.0, 6.0)
  :s2kp          => Symbol { lines: three_centered }
  :s2pp          => dotted(three_centered, 15.5, 5.5)
  :cast_on       => Symbol { lines: "M10 5v10M5 10h10" }
  :bind_off      => Symbol { lines: "M4 14c0 -9 12 -9 12 0" }
}

// The top strand is a band from corner to corner, and the other shows on each side of it.
fn symbol_of_cable(cable: Cable) -> Symbol {
  (over, under) = (F64(cable.over.width), F64(cable.under.width))
  all = over + under
  band = [(0.0, 1.0), (under, 0.0), (all, 0.0), (over, 1.0)]
  corners = path(cable, [(0.0, 1.0), (0.0, 0.0), (under, 0.0)])
    + path(cable, [(over, 1.0), (all, 1.0), (all, 0.0)])
  hidden_edges = path(cable, [(0.0, 0.0), (over * under / all, under / all)])
    + path(cable, [(all, 1.0), (under + over * over / all, over / all)])

  Symbol {
    lines: path(cable, band[..2]) + path(cable, band[2..]) + hidden_edges,
    shade: (if cable.over.is_purled { path(cable, band) } else { "" })
      + (if cable.under.is_purled { corners } else { "" }),
  }
}

// The points are in squares, for a cable that leans right. One that leans left is its mirror image.
fn path(cable: Cable, points: [(F64, F64)]) -> Text {
  (width, size) = (F64(cable.over.width + cable.under.width), F64(square_size))
  var text = "", last_x = 0.0, last_y = 0.0
  for i, (across, down) in points {
    x = ((if cable.lean == :right { across } else { width - across }) * size).round()
    y = (down * size).round()
    text.add("{if i == 0 { "M" } else { "l" }}{x - last_x} {y - last_y}")
    (last_x, last_y) = (x, y)
  }

  text
}

const basic_symbols: List<Symbol> = Basic.all.map(symbol_of_basic)

pub fn symbol_of(stitch: Stitch) -> Symbol {
  match stitch {
    :basic(basic) => basic_symbols[Int(basic)]
    :cable(cable) => symbol_of_cable(cable)
  }
}
