fn words(text: Str) -> Text { tokens_of(text).map(token => token.text).join(" ") }

fn graded(text: Str, sizes: Size) -> Graded {
  var reader = Reader(text, 1, sizes)
  reader.graded()
}

test "shorthand and full words come out the same" {
  expect words("K2tog") == "k 2 tog"
  expect words("knit\u{a0}two together") == "k 2 tog"
  expect words("**yo; rep to the last stitch") == "** yo ; repeat to last st"
}

test "a number can have a value for each size" {
  expect graded("3", 3) == Graded { first: 3 }
  expect graded("3 (4, 5)", 3) == Graded { first: 3, others: [4, 5] }
  expect graded("3 (–) [6, 7]", 4) == Graded { first: 3, others: [0, 6, 7] }
}

test "brackets with more than numbers in them aren't sizes" {
  expect graded("3 (12 sts)", 2) == Graded { first: 3 }
}

test "a list of numbers needs one for every size" {
  expect graded("3 (4)", 3) fails Mistake {
    message: "This has 2 numbers, but the pattern has 3 sizes.",
    ..,
  }

  expect graded("3 (4)", 1) fails Mistake {
    message: "This has 2 numbers, but the pattern has 1 size.",
    ..,
  }
}

test "a number that's too large is refused" {
  expect graded(each("2001", "99999999999999999999"), 1) fails Mistake {
    message: "Numbers can go up to 2000.",
    ..,
  }
}

test "a mistake quotes the whole word" {
  var reader = Reader("yo, k2tgo, yo", 1, 1)
  reader.eat("yo , k 2")
  expect reader.expected("a stitch") == Mistake {
    span: Span { line: 1, start: 4, end: 9 },
    message: "Expected a stitch, but found “k2tgo”.",
  }
}

test "every token is a piece of the text" (text: Text) {
  for token in tokens_of(text) {
    expect text.slice(token.start, token.end)?.is_empty() == false
  }
}

type ListPiece = number(Count) | dash | comma
type ListPieces = List<ListPiece> where 1 <= it.size <= 7

test "a list has just the numbers that are written, and a 0 for a dash that's alone" (
  pieces: ListPieces,
) {
  inside = pieces
    .map(piece => match piece {
      :number(count) => "{count}"
      :dash => "-"
      :comma => ","
    })
    .join(" ")

  places = inside.trim_suffix(",").split(',').list().map(place => "{place.trim()}")
  if places.any(place => place.is_empty() or (place.has('-') and place != "-")) {
    expect Reader("9 ({inside})", 1, none).graded() fails Mistake { .. }
  } else {
    expect Reader("9 ({inside})", 1, none).graded().others.map(count => "{count}").join(" ")
      == places.join(" ").replace("-", "0")
  }
}
