// The stitches that a pattern can use: the loops that each takes and leaves, and how each looks
// from the other side of the fabric.

// The front is the right side (RS), and the back is the wrong side (WS).
pub type Side = front | back

pub fn Side.turned(self) -> Side {
  if self == :front { :back } else { :front }
}

pub fn Side.label(self) -> Str {
  if self == :front { "RS" } else { "WS" }
}

// A stitch uses loops from the left needle, and makes loops on the right one.
pub type Loops = Int where 0 <= it <= 16

pub table Basic | short: Str  | uses: Loops | makes: Loops | meaning: Str {
  knit          | "k"         | 1           | 1            | "knit"
  purl          | "p"         | 1           | 1            | "purl"
  knit_twisted  | "k tbl"     | 1           | 1            | "knit through the back loop"
  purl_twisted  | "p tbl"     | 1           | 1            | "purl through the back loop"
  slip          | "sl"        | 1           | 1            | "slip with the yarn on the wrong side"
  slip_behind   | "sl wyib"   | 1           | 1            | "slip with the yarn in back"
  slip_in_front | "sl wyif"   | 1           | 1            | "slip with the yarn in front"
  bobble        | "MB"        | 1           | 1            | "make a bobble"
  yarn_over     | "yo"        | 0           | 1            | "yarn over"
  m1            | "m1"        | 0           | 1            | "make one"
  m1p           | "m1p"       | 0           | 1            | "make one purlwise"
  m1r           | "m1R"       | 0           | 1            | "make one, leaning right"
  m1rp          | "m1Rp"      | 0           | 1            | "make one purlwise, leaning right"
  m1l           | "m1L"       | 0           | 1            | "make one, leaning left"
  m1lp          | "m1Lp"      | 0           | 1            | "make one purlwise, leaning left"
  kfb           | "kfb"       | 1           | 2            | "knit into the front and back"
  pfb           | "pfb"       | 1           | 2            | "purl into the front and back"
  kyok          | "kyok"      | 1           | 3            | "knit, yarn over and knit in one stitch"
  pyop          | "pyop"      | 1           | 3            | "purl, yarn over and purl in one stitch"
  k2tog         | "k2tog"     | 2           | 1            | "knit two together"
  p2tog         | "p2tog"     | 2           | 1            | "purl two together"
  ssk           | "ssk"       | 2           | 1            | "slip, slip, knit"
  ssp           | "ssp"       | 2           | 1            | "slip, slip, purl"
  k2tog_twisted | "k2tog tbl" | 2           | 1            | "knit two together through the back loops"
  p2tog_twisted | "p2tog tbl" | 2           | 1            | "purl two together through the back loops"
  k3tog         | "k3tog"     | 3           | 1            | "knit three together"
  p3tog         | "p3tog"     | 3           | 1            | "purl three together"
  sk2p          | "sk2p"      | 3           | 1            | "slip one, knit two together, pass over"
  sssp          | "sssp"      | 3           | 1            | "slip three, purl them together"
  s2kp          | "s2kp"      | 3           | 1            | "centered double decrease"
  s2pp          | "s2pp"      | 3           | 1            | "centered double decrease, purled"
  cast_on       | "CO"        | 0           | 1            | "cast on"
  bind_off      | "BO"        | 1           | 0            | "bind off"
}

// Each pair is one piece of fabric, seen from its two sides. A stitch that's in no pair has the
// same symbol on both.
const two_faces: List<(Basic, Basic)> = [
  (:knit, :purl), (:knit_twisted, :purl_twisted), (:slip_behind, :slip_in_front),
  (:m1, :m1p), (:m1r, :m1rp), (:m1l, :m1lp), (:kfb, :pfb), (:kyok, :pyop),
  (:k2tog, :p2tog), (:ssk, :ssp), (:k3tog, :p3tog), (:sk2p, :sssp), (:s2kp, :s2pp),
  (:k2tog_twisted, :p2tog_twisted),
]

fn Basic.other_face(self) -> Basic {
  for (knitted, purled) in two_faces {
    if self == knitted { return purled }
    if self == purled { return knitted }
  }

  self
}

pub type Lean = left | right
pub type StrandWidth = Int where 1 <= it <= 8
pub data Strand { width: StrandWidth, is_purled: Bool = false }

// The strand that's `over` travels toward `lean`, in front of the other.
pub data Cable { lean: Lean, over: Strand, under: Strand }

// From behind, the other strand is on top. It's also seen in a mirror, so it leans the same way.
fn Cable.other_face(self) -> Cable {
  Cable {
    lean: @lean,
    over: Strand { width: @under.width, is_purled: not @under.is_purled },
    under: Strand { width: @over.width, is_purled: not @over.is_purled },
  }
}

fn Cable.short(self) -> Text {
  lean = if @lean == :left { "L" } else { "R" }
  kind = if @over.is_purled == @under.is_purled { "C" } else { "PC" }
  "{@over.width}/{@under.width} {lean}{kind}{if @over.is_purled { " purled" } else { "" }}"
}

fn Strand.meaning(self) -> Text { "{if @is_purled { "purl" } else { "knit" }} {@width}" }

pub type Stitch = basic(Basic) | cable(Cable)

pub fn Stitch.uses(self) -> Loops {
  match self {
    :basic(basic) => basic.uses
    :cable(cable) => cable.over.width + cable.under.width
  }
}

pub fn Stitch.makes(self) -> Loops {
  match self {
    :basic(basic) => basic.makes
    :cable(cable) => cable.over.width + cable.under.width
  }
}

// A stitch has a column of the chart for each loop that it makes, and always at least one.
pub fn Stitch.columns(self) -> Loops { max(1, @makes()) }

pub fn Stitch.other_face(self) -> Stitch {
  claim result.uses() == @uses() and result.makes() == @makes()

  match self {
    :basic(basic) => :basic(basic.other_face())
    :cable(cable) => :cable(cable.other_face())
  }
}

// What shows on the front when this stitch is worked on `side`.
pub fn Stitch.seen_from_front(self, side: Side) -> Stitch {
  if side == :front { self } else { @other_face() }
}

pub fn Stitch.is_purled(self) -> Bool {
  self is :basic(basic) and two_faces.any(((_, purled)) => purled == basic)
}

pub fn Stitch.short(self) -> Text {
  match self {
    :basic(basic) => basic.short
    :cable(cable) => cable.short()
  }
}

pub fn Stitch.meaning(self) -> Text {
  match self {
    :basic(basic) => basic.meaning
    :cable(cable) =>
      "{cable.over.meaning()} crossing {cable.lean.name} over {cable.under.meaning()}"
  }
}

// So a knitter who reads a back row's symbol by the key gets the stitch that was written.
pub proof fn turning_twice_changes_nothing(stitch: Stitch) {
  claim stitch.other_face().other_face() == stitch
}

// Stockinette is smooth all over on the front, and garter stitch has ridges.
claim Stitch.basic(:purl).seen_from_front(:back) == :basic(:knit)
claim Stitch.basic(:knit).seen_from_front(:back) == :basic(:purl)

// A cable only changes the order of its loops, and both of its strands count.
claim every cable: Cable {
  Stitch.cable(cable).uses() == cable.over.width + cable.under.width
    and Stitch.cable(cable).makes() == Stitch.cable(cable).uses()
}
