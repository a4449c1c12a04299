import ./stitches { Strand }

test "no two stitches share a symbol" (a: Stitch, b: Stitch) {
  expect (symbol_of(a) == symbol_of(b)) == (a == b)
}

test "no two of the basic stitches do, taken all together" {
  expect Set.of(Basic.all.map(symbol_of_basic)).size == Basic.all.size
}

test "a right cross rises to the right, and a left cross to the left" {
  (two, one) = (Strand { width: 2 }, Strand { width: 1 })
  expect symbol_of(:cable(Cable { lean: :right, over: two, under: one })).lines
    .starts_with("M0 20l20 -20M60 0l-20 20")
  expect symbol_of(:cable(Cable { lean: :left, over: two, under: one })).lines
    .starts_with("M60 20l-20 -20M0 0l20 20")
}
