test "marks can overlap" {
  pieces = pieces_of("Row 1: *k2, p2*", [Span { line: 1, start: 7, end: 15 }], Span {
    line: 1,
    start: 8,
    end: 10,
  })

  expect pieces.map(piece => (copy piece.text, piece.is_label, piece.is_fault, piece.is_selected))
    == [
      ("Row 1:", true, false, false),
      (" ", false, false, false),
      ("*", false, true, false),
      ("k2", false, true, true),
      (", p2*", false, true, false),
    ]
}

// Otherwise the copy would slip out from under the caret.
test "the pieces always make up the line" (line: Text, faults: List<Span>, selected: Span?) {
  expect pieces_of(line, faults, selected).map(piece => copy piece.text).join("") == line
}
