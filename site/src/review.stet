// Checks a pattern in every size, and gathers what's wrong into one list.
import ./faults { Fault, faults_of }
import ./instructions { Span }
import ./knitting { Knitted, Knitting, knit }
import ./pattern { Pattern, read_pattern }
import ./sides { goes_on_as_below }

// `sizes` is empty for a mistake in the text, which is wrong in all of them.
pub data Problem {
  place: Text,
  message: Text,
  span: Span,
  sizes: List<Size> = [],
  turn: Size? = none,
}

// There's one for each size, or none if nothing has been cast on.
pub fn knit_every_size(pattern: Pattern) -> List<Knitting> {
  claim result.size == if pattern.cast_on is none { 0 } else { pattern.sizes.size }
  claim every size, knitting in result {
    knitting.cast_on == pattern.cast_on?.at(size) and knitting.is_of(pattern.rows, size)
  }

  cast_on = pattern.cast_on else return []
  List.filled_by(pattern.sizes.size, size => knit(pattern.rows, cast_on.at(size), size))
}

// Whether a size gets its tick.
pub fn adds_up(pattern: Pattern, knitting: Knitting, size: Size) -> Bool {
  claim if result {
    pattern.mistakes.is_empty() and knitting.rows.all(row => row.fits())
  }

  // Each row of a ticked size has something in it to knit.
  claim if result {
    every row in knitting.rows {
      row.outcome is :worked(worked) and not worked.stitches().is_empty()
    }
  }

  // Any fault takes the tick away, and a size isn't denied it without a cause.
  claim result == (pattern.mistakes.is_empty() and not has_a_fault(knitting, size))

  pattern.mistakes.is_empty() and knitting.rows.all(row => faults_of(row, size).is_empty())
}

// One of the row's faults is in these words. That it can't be read doesn't count.
spec fn blames(faults: [Fault], row: Knitted, words: Span) -> Bool {
  any fault in faults { fault is not :unreadable and fault.span(row) == words }
}

spec fn is_at_fault(words: Span, rows: [Knitted], size: Size) -> Bool {
  any row in rows { blames(faults_of(row, size), row, words) }
}

spec fn marks(problems: [Problem], words: Span) -> Bool {
  any problem in problems { problem.span == words }
}

spec fn has_a_fault(knitting: Knitting, size: Size) -> Bool {
  any row in knitting.rows { not faults_of(row, size).is_empty() }
}

spec fn readable_rows_fit(knitting: Knitting) -> Bool {
  every row in knitting.rows { row.fits() or row.outcome is :unreadable }
}

spec fn lists(problems: [Problem], words: Span, size: Size) -> Bool {
  any problem in problems { problem.span == words and problem.sizes.has(size) }
}

pub fn problems_in(pattern: Pattern, knittings: [Knitting]) -> List<Problem> {
  // Every mistake in the text is listed.
  claim every mistake in pattern.mistakes {
    any problem in result {
      problem.span == mistake.span and problem.message == mistake.message
    }
  }

  // Words are listed against a size just when they're at fault in that size.
  claim every size, knitting in knittings {
    every words: Span {
      lists(result, words, size) == is_at_fault(words, knitting.rows, size)
    }
  }

  // The list is never empty while a row that can be read doesn't fit.
  claim if result.is_empty() {
    every knitting in knittings { readable_rows_fit(knitting) }
  }

  // Whatever else is listed is against some size.
  claim if pattern.mistakes.is_empty() {
    every problem in result {
      any size in 0..knittings.size { problem.sizes.has(size) }
    }
  }

  var found = List<Problem>()
  for size, knitting in knittings {
    // Each problem so far is against a size that has been looked at.
    invariant every problem in found {
      any done in 0..size { problem.sizes.has(done) }
    }

    invariant every words: Span {
      every other: Size {
        lists(found, words, other)
          == (other < size and is_at_fault(words, knittings[other].rows, other))
      }
    }

    add_size(edit found, problems_in_size(knitting, size), size)
  }

  mistakes = pattern.mistakes.map(mistake => Problem {
    place: "Line {mistake.span.line}",
    message: mistake.message,
    span: mistake.span,
  })

  mistakes + found.sorted_by(problem => problem.turn else 0)
}

// Sizes that have the same problem share its line.
fn add_size(edit found: List<Problem>, problems: [Problem], size: Size) {
  proved require every problem in problems { problem.sizes == [size] }
  claim found.is_empty() == ((old found).is_empty() and problems.is_empty())
  claim every words: Span {
    every other: Size {
      lists(found, words, other)
        == (lists(old found, words, other) or (other == size and marks(problems, words)))
    }
  }

  claim every i, problem in found {
    problem.sizes.has(size) or (i < (old found).size and problem == (old found)[i])
  }

  for problem in problems {
    match found.find_where(other => is_same_but_for_size(other, problem)) {
      some(index) => found[index].sizes.push(size)
      none => found.push(problem)
    }
  }
}

fn is_same_but_for_size(a: Problem, b: Problem) -> Bool {
  a.turn == b.turn and a.span == b.span and a.message == b.message
}

fn problems_in_size(knitting: Knitting, size: Size) -> List<Problem> {
  claim every problem in result { problem.sizes == [size] }
  claim if result.is_empty() { readable_rows_fit(knitting) }
  claim every words: Span {
    marks(result, words) == is_at_fault(words, knitting.rows, size)
  }

  var found = List<Problem>()
  for row in knitting.rows { add_row(edit found, row, size) }

  found
}

// Words that are worked many times are listed only at the first row where they go wrong, and a
// repeat only at its first such working. A row that can't be read is already among the pattern's
// mistakes.
fn add_row(edit found: List<Problem>, row: Knitted, size: Size) {
  proved require every problem in found { problem.sizes == [size] }
  claim every problem in found { problem.sizes == [size] }
  claim if found.is_empty() {
    (old found).is_empty() and (row.fits() or row.outcome is :unreadable)
  }

  claim every words: Span {
    marks(found, words) == (marks(old found, words) or blames(faults_of(row, size), row, words))
  }

  faults = faults_of(row, size)
  for done, fault in faults {
    invariant if found.is_empty() {
      (old found).is_empty() and every seen in faults[..done] { seen is :unreadable }
    }

    invariant every words: Span {
      marks(found, words) == (marks(old found, words) or blames(faults[..done], row, words))
    }

    span = fault.span(row)
    if fault is :unreadable or found.any(other => other.span == span and other.turn != row.turn) {
      continue
    }

    if fault is :repeat(_, _, _)
        and faults[..done].any(seen => seen is :repeat(_, _, words) and words == span) {
      continue
    }

    found.push(Problem {
      place: row.planned.name(),
      message: fault.explain(row, size),
      span,
      sizes: [size],
      turn: row.turn,
    })
  }
}

// For any text, in a size that gets its tick, a line that names neither rows, rounds nor the WS is
// a round just when the work below it is in the round.
pub proof fn a_ticked_size_goes_on_as_below(text: Str, size: Size) {
  claim if read_pattern(text) returns pattern
      and knit_every_size(pattern) returns knittings
      and knittings.get(size) is some(knitting)
      and adds_up(pattern, knitting, size) returns true {
    goes_on_as_below(knitting.rows.map(row => row.planned), pattern.is_joined)
  }
}

// The page says "Every row adds up" when there are rows and the list is empty. For any text, that's
// only when every size has been knitted, and each of its rows fits.
pub proof fn an_empty_list_means_that_every_row_fits(text: Str) {
  claim if read_pattern(text) returns pattern
      and knit_every_size(pattern) returns knittings
      and problems_in(pattern, knittings) returns []
      and not pattern.rows.is_empty() {
    pattern.mistakes.is_empty()
      and knittings.size == pattern.sizes.size
      and knittings.size >= 1
      and every knitting in knittings {
        every row in knitting.rows { row.fits() }
      }
  }
}
