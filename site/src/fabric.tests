import ./chart { chart_of }
import ./examples { Example }
import ./helpers { knitted }
import ./samples { eyelet_rib }

fn knit_up(lines: [Str]) -> Fabric { fabric_of(chart_of(knitted(lines))) }

fn parents_in(fabric: Fabric, row: Size) -> List<List<Size>> {
  fabric.loops.filter(knot => knot.row == row).map(knot => copy knot.parents)
}

test "each loop is drawn through the loops that its stitch uses" {
  fabric = knit_up(["CO 4", "Row 1: kfb, yo, k2tog, BO 1", "Row 2: p2tog, p2"])
  expect parents_in(fabric, 1) == [[0], [1, 2], [], [3], [3]]
  expect parents_in(fabric, 2) == [[5, 6], [7], [8]]
}

test "a cable's top strand travels the way that it leans" {
  right = knit_up(["CO 3", "Row 1: 2/1 RC"])
  expect parents_in(right, 1) == [[2], [0], [1]]
  expect right.loops[3..].map(knot => knot.is_on_top) == [false, true, true]
  left = knit_up(["CO 3", "Row 1: 2/1 LC"])
  expect parents_in(left, 1) == [[1], [2], [0]]
  expect left.loops[3..].map(knot => knot.is_on_top) == [true, true, false]
}

test "plain knitting lies straight" {
  for i, knot in knit_up(["CO 3", "Rows 1-2: knit"]).loops {
    expect knot.at.to(Point { x: F64(i % 3), y: F64(i / 3) * row_height }).length() < 0.001
  }
}

test "a straight scarf's last row lies over its cast-on" {
  loops = knit_up(eyelet_rib).loops
  (first, last) = (loops[0], loops[loops.size - 14])
  expect last.row == 240 and (last.at.x - first.at.x).abs() < 1.0
}

test "every example settles without flying apart" {
  loops = knit_up([examples.text_of(each(Example.all))]).loops
  expect loops.all(knot => knot.parents.all(parent => knot.at.to(loops[parent].at).length() < 4.0))
}

test "the fabric stops below a row that doesn't fit" {
  expect knit_up(["CO 4", "Row 1: knit", "Row 2: p5", "Row 3: knit"]).rows == 1
}
