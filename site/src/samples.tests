// Patterns, lines and messages that the tests of several rules share.
import ./examples { text_of }

pub const eyelet_rib: List<Str> = [
  "Sizes: S (M, L)",
  "Cast on 14 (18, 22) sts.",
  "Row 1: p2, *k1, yo, k1, p2; rep from * to end.",
  "Row 2: k2, *p3, k2; rep from * to end.",
  "Row 3: p2, *k1, k2tog, p2; rep from * to end.",
  "Row 4: k2, *p2, k2; rep from * to end.",
  "Repeat rows 1-4 59 more times.",
]

pub fn raglan_with_until() -> Text {
  lines = text_of(:raglan).lines()
  lines[..lines.size - 1].join("\n") + "\nRepeat rnds 1-2 until there are 96 (116, 128, 144) sts."
}

pub const eyelets: List<Str> = [
  "Cast on 9 sts.",
  "Row 1 and all WS rows: purl.",
  "Row 2 (RS): k1, *yo, k2tog; rep from * to end.",
  "Row 4: knit.",
  "Repeat rows 1-4 twice more.",
]

pub type Picks = List<u8> where it.size <= 12

// Lines that mix rounds, rows and lines with no label, and leave the sizes on different rows.
pub const mixed: List<Text> = [
  "Knit", "k2, ?", "Bind off", "Next rnd: k", "Next row: p", "Next row (WS): p", "Rnd 1: k",
  "Row 2: p", "Rnd 4: as rnd 1", "Set-up rnd: k", "Odd rnds: p", "Even rows: k", "RS rows: k",
  "WS rows: p", "# Part", "Rep rows 1-2", "Rep rnd 1 0 (1, 2) times", "Rep rnds 1-2 0 (0, 2) times",
  "Rep rows 2-3 1 (0, 1) times", "All following WS rows: p", "Row 3 and all following odd rows: k",
]

pub fn mixed_lines(picks: Picks) -> List<Text> {
  ["Cast on 4 (6, 8)"] + picks.map(pick => copy mixed[pick % mixed.size])
}

// With no line that's unreadable or "as" another, each row's stitches come from its own line.
pub const instructive: List<Text> = [
  "Knit", "Bind off", "Next row: p", "Next row (WS): p", "Set-up row: p", "Row 1: k", "Row 2: p",
  "Rows 1-2: k", "Row 3: k", "Row 4: p", "Row 2 and all WS rows: p", "RS rows: k", "WS rows: p",
  "Odd rows: k", "Even rnds: p", "# Part", "Rep rows 1-2", "Rep row 1 0 (1) times",
]

pub const needs_label = "This follows a round in some sizes, but not in others. Give it a label, such as “Next row” or “Next rnd”."

pub const never_worked =
  "This line has no row to fill in, so it's never worked. Give it a row's number, as in"
