// Follows a row that speaks of markers, one working of each repeat at a time.
import ./instructions { Part, Span, Step, TooLong, speaks_of_markers, write_out }
import ./needles { Needles }
import ./working { Stretch, work_part }

pub fn follow(edit needles: Needles, part: Part, size: Size, available: Int) fails TooLong {
  stretch = work_part(part, size, available)
  if not speaks_of_markers(part.steps) { return needles.work(stretch) }

  follow_times(edit needles, part.steps, stretch.times, size, part.span)
  if stretch.misfit is not none { needles.work(Stretch { ..stretch, times: 0 }) }
}

fn follow_times(edit needles: Needles, steps: [Step], times: Int, size: Size, span: Span)
    fails TooLong {
  for _ in 0..times {
    before = needles.progress()
    for step in steps { follow_step(edit needles, step, size, span) }

    // Repeats can multiply to billions of workings, but after one that does nothing, so do the
    // rest.
    if needles.progress() == before { break }
  }
}

fn follow_step(edit needles: Needles, step: Step, size: Size, span: Span) fails TooLong {
  match step {
    :stitch(written) => needles.work(Stretch { unit: [written], times: 1, misfit: none, span })
    :marker(words) => needles.move_marker(words)
    :repeat(inner, times) => if speaks_of_markers(inner) {
      follow_times(edit needles, inner, times.at(size), size, span)
    } else if times.at(size) > 0 {
      needles.work(Stretch {
        unit: write_out(inner, size),
        times: times.at(size),
        misfit: none,
        span,
      })
    }
  }
}
