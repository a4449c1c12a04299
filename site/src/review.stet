// Checks a pattern in every size, and gathers what's wrong into one list.
import ./faults { faults_of }
import ./instructions { Span }
import ./knitting { Knitting, knit }
import ./pattern { Pattern }

// `sizes` is empty for a mistake in the text, which is wrong in all of them.
pub data Problem {
  place: Text,
  message: Text,
  span: Span,
  sizes: List<Size> = [],
  turn: Size? = none,
}

// There's one for each size, or none if nothing has been cast on.
pub fn knit_every_size(pattern: Pattern) -> List<Knitting> {
  claim result.size == if pattern.cast_on is none { 0 } else { pattern.sizes.size }
  claim every size, knitting in result {
    knitting.cast_on == pattern.cast_on?.at(size) and knitting.is_of(pattern.rows, size)
  }

  cast_on = pattern.cast_on else return []
  List.filled_by(pattern.sizes.size, size => knit(pattern.rows, cast_on.at(size), size))
}

// Whether a size gets its tick.
pub fn adds_up(pattern: Pattern, knitting: Knitting, size: Size) -> Bool {
  claim if result {
    pattern.mistakes.is_empty() and knitting.rows.all(row => row.fits())
  }

  pattern.mistakes.is_empty() and knitting.rows.all(row => faults_of(row, size).is_empty())
}

pub fn problems_in(pattern: Pattern, knittings: [Knitting]) -> List<Problem> {
  var found = List<Problem>()
  for size, knitting in knittings {
    for problem in problems_in_size(knitting, size) {
      match found.find_where(other => is_same_but_for_size(other, problem)) {
        some(index) => found[index].sizes.push(size)
        none => found.push(problem)
      }
    }
  }

  mistakes = pattern.mistakes.map(mistake => Problem {
    place: "Line {mistake.span.line}",
    message: mistake.message,
    span: mistake.span,
  })

  mistakes + found.sorted_by(problem => problem.turn else 0)
}

fn is_same_but_for_size(a: Problem, b: Problem) -> Bool {
  a.turn == b.turn and a.span == b.span and a.message == b.message
}

// Words that are worked many times are listed only at the first row where they go wrong. A row that
// can't be read is already among the pattern's mistakes.
fn problems_in_size(knitting: Knitting, size: Size) -> List<Problem> {
  var found = List<Problem>()
  for row in knitting.rows {
    for fault in faults_of(row, size) {
      span = fault.span(row)
      if fault is :unreadable or found.any(other => other.span == span and other.turn != row.turn) {
        continue
      }

      found.push(Problem {
        place: row.planned.name(),
        message: fault.explain(row),
        span,
        sizes: [size],
        turn: row.turn,
      })
    }
  }

  found
}
