import ./chart { chart_of, key_of }
import ./helpers { knitted }
import ./samples { eyelet_rib }
import ./symbols { spare_loop, symbol_of }

fn picture(lines: [Str]) -> Text {
  knitting = knitted(lines)
  picture_of("Rib & <Lace>", chart_of(knitting), key_of(knitting), 0)
}

test "the picture has each square in its place, with the first row at the bottom" {
  drawn = picture(["CO 2", "Row 1: p1, k1", "Row 2: p2tog"])
  (_, some(rest)) = drawn.cut_text("translate(44 76)") else panic("no first row")
  (first_row, some(second_row)) = rest.cut_text("translate(44 56)") else panic("no second row")
  expect first_row.contains("d='M20 0m{symbol_of(:basic(:purl)).solid[1..]}'")
  expect first_row.contains(">2 sts<")
  expect second_row.cut_text(">1 st<").0.contains("d='M0 0m{symbol_of(:basic(:k2tog)).lines[1..]}'")
  expect second_row.contains(">RS: k2tog (knit two together); WS: p2tog (purl two together)<")
}

test "the picture doesn't hide a row's fault, or let a title become markup" {
  drawn = picture(["CO 5", "Row 1: k3"])
  expect drawn.count(spare_loop.cut_last('M').1 else "") == 2 and drawn.contains(">2 left over<")
  expect drawn.contains(">Rib &amp; &lt;Lace&gt;<")
}

test "a narrow row is set in from the edge of the picture" {
  drawn = picture(["CO 2", "Row 1: k2", "Row 2: yo, p2, yo"])
  expect drawn.contains("translate(44 76)'><g transform='translate(20 0)'>")
}

test "a straight scarf's rows are all in the same columns of the picture" {
  drawn = picture(eyelet_rib)
  expect drawn.count("<g transform='translate(0 0)'>") == 120
  expect drawn.count("<g transform='translate(40 0)'>") == 120
}

test "a page break that's pasted into a title or a heading doesn't spoil the file" {
  knitting = knitted(["CO 2", "# Left\u{b}front", "Row 1: k2"])
  drawn = picture_of("Fern\u{c}cowl", chart_of(knitting), key_of(knitting), 0)
  expect drawn.contains("front") and drawn.contains("cowl")
  expect drawn.bytes.filter(byte => byte < ' ' and byte != '\n') == []
}

test "the picture has a line for each marker, and the key explains it" {
  drawn = picture(["Cast on 10 sts.", "Row 1: k3, pm, k to end.", "Row 2: k to m, sm, p to end."])
  (_, some(rest)) = drawn.cut_text("translate(44 56)") else panic("no second row")
  (second_row, some(key)) = rest.cut_text(">10 sts<") else panic("no count")
  dot = symbol_of(:basic(:purl)).solid[1..]
  expect second_row.contains("d='{List.filled_by(7, i => "M{i * 20} 0m{dot}").join("")}'")
  expect second_row.contains("d='M140 0v20' fill='none' stroke='#7b3fc4'")
  expect key.count("#7b3fc4") == 1 and key.contains(">stitch marker, where the row leaves it<")

  unmarked = picture(["CO 4", "Rnd 1: k to m, sm"])
  expect not unmarked.contains("#7b3fc4") and not unmarked.contains("marker")
}
