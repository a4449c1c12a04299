import ./stitches { Basic }

fn one(basic: Basic) -> Step {
  :stitch(Written { stitch: :basic(basic), span: Span { line: 1, start: 0, end: 0 } })
}

fn spelled(steps: [Step], size: Size) -> Text {
  write_out(steps, size).map(written => written.stitch.short()).join(" ")
}

test "a repeat inside a repeat is written out in order, with each size's own number" {
  eyelets = Step.repeat([one(:yarn_over), one(:k2tog)], Graded { first: 0, others: [2] })
  steps = [one(:knit), Step.repeat([one(:purl), eyelets], in_every_size(2))]
  expect spelled(steps, 0) == "k p p"
  expect spelled(steps, 1) == "k p yo k2tog yo k2tog p yo k2tog yo k2tog"
}

test "repeats that multiply past the limit are refused before they're written out" {
  full = Step.repeat([one(:knit)], in_every_size(2000))
  expect write_out([full], 0).size == 2000
  expect write_out([full, one(:knit)], 0) fails TooLong {}
  expect write_out(
    [Step.repeat([Step.repeat([full], in_every_size(2000))], in_every_size(2000))],
    0,
  ) fails TooLong {}
}
