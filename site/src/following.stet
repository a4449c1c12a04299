// Follows a row that speaks of markers, one working of each repeat at a time.
import ./instructions { Part, Span, Step, TooLong, speaks_of_markers, write_out }
import ./needles { Needles }
import ./working { Stretch, work_part }

pub fn follow(edit needles: Needles, part: Part, size: Size) fails TooLong {
  leaving = part.extent.leaving()?.at(size) else 0
  available = if part.extent is :to_marker(_, _) {
    needles.go_by_marker(leaving, part.span) else return
  } else {
    needles.before - needles.reached()
  }

  end = needles.reached() + available - leaving
  var stretch = work_part(part, size, available)
  if needles.is_astray() { stretch.misfit = none }
  if speaks_of_markers(part.steps) {
    follow_times(edit needles, part.steps, stretch.times, size, part.span)
    stretch.times = 0
  }

  needles.work(stretch, meant_to_reach: end)
}

fn follow_times(edit needles: Needles, steps: [Step], times: Int, size: Size, span: Span)
    fails TooLong {
  for _ in 0..times {
    before = needles.progress()
    for step in steps { follow_step(edit needles, step, size, span) }

    // Repeats can multiply to billions of workings, but after one that does nothing, so do the
    // rest.
    if needles.progress() == before { break }
  }
}

fn follow_step(edit needles: Needles, step: Step, size: Size, span: Span) fails TooLong {
  match step {
    :stitch(written) => needles.work(Stretch { unit: [written], times: 1, misfit: none, span })
    :marker(words) => needles.move_marker(words)
    :repeat(inner, times) => if speaks_of_markers(inner) {
      follow_times(edit needles, inner, times.at(size), size, span)
    } else if times.at(size) > 0 {
      needles.work(Stretch {
        unit: write_out(inner, size),
        times: times.at(size),
        misfit: none,
        span,
      })
    }
  }
}
