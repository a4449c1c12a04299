import test_tabs { BrowserTab, css, open_tab, wait }
import ./stitches { Basic }
import ./symbols { Symbol, symbol_of }

with test_tabs

pub fn open_with(lines: [Str]) -> BrowserTab {
  tab = open_tab("/")
  tab.resize(1280, 900)
  tab.type("Pattern", lines.join("\n"))
  tab
}

// The chart's row at this turn, where the first to be knitted is 0.
pub fn row(turn: Int) -> Text { ".chart-row[data-turn='{turn}']" }

// What a row has drawn in one ink, as the pieces of path that begin in each column.
fn inked(tab: BrowserTab, turn: Int, ink: Str) -> Map<Int, Text> {
  var by_column = Map<Int, Text>()
  target = css("{row(turn)} path.{ink}")
  if tab.count(target) == 0 { return by_column }
  for piece in (tab.attribute(target, "d") else "").split('M') {
    (left, some(rest)) = piece.cut_text(" 0") else continue
    by_column.get_or_insert((left.to_int() else panic("not a number")) / 20, "")
      .add("M" + rest.trim_prefix("m"))
  }

  by_column
}

// The columns that a row has some ink in, from its left.
pub fn columns_in(tab: BrowserTab, turn: Int, ink: Str) -> List<Int> {
  inked(tab, turn, ink).keys().sorted()
}

// Reads a row's symbols back from its drawing, from left to right.
pub fn symbols_in(tab: BrowserTab, turn: Int) -> Text {
  (lines, solid) = (inked(tab, turn, "lines"), inked(tab, turn, "solid"))
  columns_in(tab, turn, "paper")
    .map(column => {
      drawn = Symbol { lines: lines.get(column) else "", solid: solid.get(column) else "" }
      Text(Basic.all.first_where(basic => symbol_of(:basic(basic)) == drawn)?.short else "?")
    })
    .join(" ")
}

// Columns count from the left of the chart. A point in an SVG is given in its own units.
pub fn click_square(tab: BrowserTab, turn: Int, column: Int) {
  tab.point_at(css("{row(turn)} .squares"), F64(column * 20 + 10), 10.0)
  tab.pointer_down()
  tab.pointer_up()
}

test "the page opens on an example's chart" {
  tab = open_tab("/")
  expect tab.count(css(".chart-row")) == 20
}

test "rows are charted from the bottom up, as they look from the front" {
  tab = open_with([
    "Cast on 7",
    "Row 1: k2, *yo, k2tog; rep from * to last st, k1",
    "Row 2: k1, p2tog, purl",
  ])
  expect symbols_in(tab, 0) == "k k2tog yo k2tog yo k k"
  expect symbols_in(tab, 1) == "p k2tog k k k k"
  expect tab.bounding_box(css(row(1))).y < tab.bounding_box(css(row(0))).y
  expect tab.texts(css(".chart-row .count")) == ["6 sts", "7 sts"]
  expect tab.texts(css(".left-margin .row-number")) == ["2"]
  expect tab.texts(css("{row(0)} .right-margin .row-number")) == ["1"]
}

test "a set-up row, filled-in rows and a “Next row” are charted in their places" {
  tab = open_with([
    "Cast on 3",
    "Set-up row: purl",
    "Row 1 (RS): knit",
    "Row 2 and all WS rows: purl",
    "Row 3: knit",
    "Next row (WS): knit",
    "Repeat rows 3-4",
    "Bind off",
  ])
  expect List.filled_by(tab.count(css(".chart-row")), turn => symbols_in(tab, turn))
    == ["k k k", "k k k", "k k k", "k k k", "p p p", "k k k", "p p p", "BO BO BO"]
  expect tab.texts(css(".left-margin .row-number")) == ["4", "4", "2", "0"]
  expect tab.texts(css(".verdict")) == ["Every row adds up."]
}

test "a cowl's lines with no label are drawn as rounds, with their numbers on the right" {
  tab = open_with(["Cast on 3", "Rnd 1: purl", "Knit", "Rnd 3: purl", "Bind off"])
  expect List.filled_by(tab.count(css(".chart-row")), turn => symbols_in(tab, turn))
    == ["p p p", "k k k", "p p p", "BO BO BO"]
  expect tab.texts(css(".right-margin .row-number")) == ["4", "3", "2", "1"]
  expect tab.count(css(".left-margin .row-number")) == 0
  expect tab.texts(css(".verdict")) == ["Every row adds up."]
  tab.click("Counts")
  expect tab.texts(css(".counts tbody tr:has(.after) td:first-child"))
    == ["Cast on", "Round 1", "Round 2", "Round 3", "Round 4"]
}

test "typing “Bind off” adds one row to the chart, and leaves the others" {
  lines: List<Str> = ["Cast on 2", "Rnd 1 and all odd rnds: kfb, k to end", "Rnd 2: purl"]
  tab = open_with(lines)
  expect tab.texts(css(".chart-row .count")) == ["3 sts", "3 sts"]
  tab.type("Pattern", (lines + ["Bind off"]).join("\n"))
  expect tab.texts(css(".chart-row .count")) == ["0 sts", "3 sts", "3 sts"]
  expect symbols_in(tab, 2) == "BO BO BO"
  expect tab.texts(css(".verdict")) == ["Every row adds up."]
}

test "stitches that are left over are drawn and counted beside the row" {
  tab = open_with(["Cast on 7", "Row 1: k5", "Row 2: p8", "Row 3: *k2, p2*"])
  expect tab.texts(css(".chart-row .fault")) == ["remainder 3", "1 short", "2 left over"]
  expect [0, 1, 2].map(turn => columns_in(tab, turn, "spare")) == [[0, 1], [], [0, 1, 2]]
  expect [0, 1, 2].map(turn => columns_in(tab, turn, "lacking")) == [[], [7], []]
}

test "a back row's spare loops are on the right, and a row that can't be read keeps them all" {
  tab = open_with(["Cast on 5", "Row 1: knit", "Row 2: k1, p2", "Row 3: pearl"])
  expect symbols_in(tab, 1) == "p k k" and columns_in(tab, 1, "paper") == [0, 1, 2]
  expect [1, 2].map(turn => columns_in(tab, turn, "spare")) == [[3, 4], [0, 1, 2, 3, 4]]
}

const uneven_in_medium: List<Str> = [
  "Sizes: S (M, L)",
  "Cast on 6 (9, 10)",
  "Row 1: k2, *k2tog, p2; rep from * to end",
  "Row 2: purl",
]

test "each size has its own verdict, chart and counts" {
  tab = open_with(uneven_in_medium)
  expect tab.is_visible("S, adds up") and tab.is_visible("L, adds up")
  expect tab.texts(css(".chart-row .count")) == ["5 sts", "5 sts"]
  expect tab.count(css(".chart-row .fault")) == 0
  tab.click("M, has problems")
  expect tab.texts(css(".chart-row .count")) == ["8 sts", "8 sts"]
  expect tab.texts(css(".chart-row .fault")) == ["remainder 3"]
  tab.click("L, adds up")
  expect symbols_in(tab, 0) == "p p k2tog p p k2tog k k"
}

test "a problem is listed and underlined until it's mended" {
  tab = open_with(uneven_in_medium)
  expect tab.texts(css(".verdict")) == ["1 problem"]
  expect tab.texts(css(".problems .badge")) == ["M"]
  expect tab.texts(css(".problems .message")) == [
    "The 4-stitch repeat doesn't divide into 7 sts: remainder 3. The row has 9 sts, and would fit 6 or 10.",
  ]
  expect tab.texts(css(".editor .fault")) == ["*k2tog, p2; rep from * to end"]
  tab.click(css(".problems button"))
  expect tab.attribute("M, has problems", "aria-pressed") == "true"

  tab.type("Pattern", tab.value("Pattern").replace("(9,", "(10,"))
  expect tab.texts(css(".verdict")) == ["Every row adds up in all 3 sizes."]
  expect tab.count(css(".editor .fault")) == 0
}

test "a rib with no star is underlined, and either mend is ticked" {
  tab = open_with(["Cast on 12 sts.", "Rnd 1: k2, p2 around."])
  expect tab.texts(css(".verdict")) == ["1 problem"]
  expect tab.texts(css(".editor .fault")) == ["p2 around"]
  expect tab.texts(css(".chart-row .fault")) == ["can't be read"]
  expect tab.texts(css(".problems .message")) == [
    "It isn't clear where this repeat begins. Mark that with a star, as in “*k2, p2; rep from * around”. For just the one stitch, leave out its number: “p around”.",
  ]

  tab.type("Pattern", "Cast on 12 sts.\nRnd 1: *k2, p2; rep from * around.")
  expect symbols_in(tab, 0) == "p p k k p p k k p p k k"
  expect tab.texts(css(".verdict")) == ["Every row adds up."]
  tab.type("Pattern", "Cast on 12 sts.\nRnd 1: k2, p around.")
  expect symbols_in(tab, 0) == "p p p p p p p p p p k k"
  expect tab.texts(css(".verdict")) == ["Every row adds up."]

  tab.click("Help")
  expect tab.texts(css(".help dd")).any(tip => tip.contains("covers only the one stitch before it"))
}

test "lines that are never worked are listed and underlined" {
  tab = open_with(["Cast on 9 sts.", "Set-up row: purl.", "RS rows: knit.", "WS rows: purl."])
  expect tab.texts(css(".verdict")) == ["2 problems"]
  expect tab.texts(css(".problems .place")) == ["Line 3", "Line 4"]
  expect tab.texts(css(".editor .fault")) == ["RS rows", "WS rows"]
  expect tab.texts(css(".problems .message"))
      .map(message => "{message.cut_text("as in ").1 else ""}")
    == ["“Row 1 and all RS rows”.", "“Row 2 and all WS rows”."]
}

test "a row on an empty needle is marked in the size that runs out" {
  tab = open_with(["Sizes: S (M)", "Cast on 3 (5)", "Row 1: BO 3, k to end", "Row 2: purl"])
  expect tab.is_visible("S, has problems") and tab.is_visible("M, adds up")
  expect tab.texts(css(".problems .message")) == ["There are no stitches on the needle."]
  expect tab.texts(css(".editor .fault")) == ["Row 2"]
  expect tab.texts(css("{row(1)} .fault")) == ["no stitches"]
}

test "a line that's unclear in one size is underlined, and takes the tick from every size" {
  (rows, words) = each(
    ("Odd rows: k\nEven rows: p\nRepeat rows 1-2 1 (2) more times\nRow 7: k", "Row 7"),
    ("Rnd 1: k\nRow 2: p\nRepeat rnd 1 0 (1) more times\nKnit.", "Knit"),
  )
  tab = open_with(["Sizes: S (M)", "Cast on 3 (5)", rows])
  expect tab.is_visible("S, has problems") and tab.is_visible("M, has problems")
  expect tab.texts(css(".problems .place")) == ["Line 6"]
  expect tab.texts(css(".editor .fault")) == [words]
}

test "taking away the size that's showing falls back to the first" {
  tab = open_with(uneven_in_medium)
  tab.click("L, adds up")
  tab.type("Pattern", "Cast on 3\nRow 1: knit")
  expect symbols_in(tab, 0) == "k k k"
}

test "an empty pattern says how to begin, and isn't called correct" {
  tab = open_with([""])
  expect tab.is_visible("Your chart will grow here")
  expect tab.texts(css(".verdict")) == ["There are no rows to check yet."]
  tab.type("Pattern", "Row 1: k2")
  expect tab.texts(css(".problems .message"))
    == ["Before the rows, add a line such as “Cast on 20 sts”."]
}

test "the key explains the symbols that are in the chart, on both sides" {
  tab = open_with(["Cast on 4", "Row 1: k2, yo, ssk", "Row 2: p2, yo, p2tog"])
  expect tab.texts(css(".key li p")) == [
    "RS: k knit",
    "WS: p purl",
    "yo yarn over",
    "RS: k2tog knit two together",
    "WS: p2tog purl two together",
    "ssk slip, slip, knit",
  ]
}

test "sections, repeats and columns are labeled" {
  tab = open_with([
    "Cast on 11", "# Rib", "Rows 1-2: knit", "Rep rows 1-2 twice", "# Body", "Row 1: knit",
  ])
  expect tab.texts(css(".caption")) == ["Body", "repeat 2", "repeat 1", "Rib"]
  expect tab.texts(css(".ruler span")) == ["1", "5", "10"]
  (squares, number) =
    (tab.bounding_box(css("{row(0)} .squares")), tab.bounding_box(css(".ruler span", text: "5")))
  expect 6.0 < (number.x - squares.x) / squares.height < 7.0
}

test "the chart zooms" {
  tab = open_with(["Cast on 4", "Row 1: knit"])
  fitted = tab.bounding_box(css(row(0))).height
  tab.click("Zoom in")
  expect tab.bounding_box(css(row(0))).height == fitted * 1.5
}

test "the help lists each stitch's loops, and closes" {
  tab = open_tab("/")
  tab.click("Help")
  expect tab.texts(css(".help li:has([d='M0 0m5 15l10 -10']) .loops")) == ["2 → 1", "2 → 1"]
  tab.click("Close")
  expect tab.count(css(".help")) == 0
}

test "the help lists “slip, slip, knit” among the ways to write ssk" {
  tab = open_tab("/")
  tab.click("Help")
  expect tab.texts(css(".help li small")).has("skp · skpo · sl1, k1, psso · slip, slip, knit")
}

test "the help says that a remark isn't charted, and how to write a thousand" {
  tab = open_with(["Cast on 900 (1,000) sts, join and rib for 5 cm", "Rnd 1: knit"])
  expect tab.count(css(".sizes button")) == 3 and tab.count(css(".chart-row")) == 1
  tab.click("Help")
  tips = tab.texts(css(".help dd"))
  expect tips.any(tip => tip.contains("may have a remark") and tip.contains("never charted"))
  expect tips.any(tip => tip.contains("write 1000, and never 1,000"))
}

test "the help explains markers, and the raglan among the examples adds up" {
  tab = open_tab("/")
  tab.click("Examples")
  tab.click("Top-down Raglan Yoke")
  expect tab.texts(css(".verdict")) == ["Every row adds up in all 4 sizes."]
  tab.click("Help")
  expect tab.texts(css(".help h3")).has("Markers")
  expect tab.texts(css(".help dd")).any(tip => tip.contains("ends at a marker of its own"))
}

test "a problem at a marker is underlined, and noted beside its row in its size" {
  tab = open_with(["Sizes: S (M)", "Cast on 8", "Rnd 1: k3 (2), pm, k", "Rnd 2: k2, sm, k to end"])
  expect tab.is_visible("S, has problems") and tab.is_visible("M, adds up")
  expect tab.texts(css(".problems .message"))
    == ["There's no marker here. The next one is 1 st further on."]
  expect tab.texts(css(".editor .fault")) == ["sm"]
  expect tab.texts(css("{row(1)} .fault")) == ["no marker here"]
}

test "on a phone the chart is under the text, and nothing runs off the side" {
  tab = open_tab("/")
  tab.resize(390, 800)
  wait(1s)
  expect tab.bounding_box(css(".editor")).y + 200.0 < tab.bounding_box(css("#chart")).y
  expect not tab.overflows_horizontally(css("html"))
  click_square(tab, 0, 32)
  tab.press("p")
  expect tab.value("Pattern").contains("Rows 1-4: *p, p1;")
}

test "clicking and typing at random breaks nothing" {
  set_time_limit(120s)
  open_tab("/").run_random_steps(60)
}

test "the help explains “until”" {
  tab = open_tab("/")
  tab.click("Help")
  expect tab.texts(css(".help dt")).has("Repeat rows 1-2 until there are 40 (44, 48) sts.")
  expect tab.texts(css(".help dd")).any(tip => tip.contains("as many times as it takes"))
}
