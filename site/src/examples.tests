import ./helpers { between }
import ./pattern { read_pattern }
import ./review

fn places_with_problems(example: Example) -> List<Text> {
  pattern = read_pattern(text_of(example))
  review.problems_in(pattern, review.knit_every_size(pattern)).map(problem => copy problem.place)
}

test "the examples add up in every size, but for the one that's meant not to" {
  example = each(Example.all)
  expect places_with_problems(example)
    == if example == :slips { ["Row 3", "Row 4", "Row 7"] } else { [] }
}

test "the raglan's back, sleeves and front grow alike in each size" {
  expect List.filled_by(4, size => between([text_of(:raglan)], size: size).last() else "")
    == ["28 | 20 | 28 | 20", "34 | 24 | 34 | 24", "36 | 28 | 36 | 28", "42 | 30 | 42 | 30"]
}
