// Patterns, lines and messages that the tests of several rules share.
import ./examples { text_of }

pub const eyelet_rib: List<Str> = [
  "Sizes: S (M, L)",
  "Cast on 14 (18, 22) sts.",
  "Row 1: p2, *k1, yo, k1, p2; rep from * to end.",
  "Row 2: k2, *p3, k2; rep from * to end.",
  "Row 3: p2, *k1, k2tog, p2; rep from * to end.",
  "Row 4: k2, *p2, k2; rep from * to end.",
  "Repeat rows 1-4 59 more times.",
]

pub fn raglan_with_until() -> Text {
  lines = text_of(:raglan).lines()
  lines[..lines.size - 1].join("\n") + "\nRepeat rnds 1-2 until there are 96 (116, 128, 144) sts."
}
