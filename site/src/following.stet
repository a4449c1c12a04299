// Follows a row that speaks of markers, one working of each repeat at a time.
import ./instructions {
  Part, Span, Step, TooLong, Written, in_full, repeated, vary_in_width, write_out,
}
import ./needles { Needles }
import ./working { Misfit, Stretch, Workings, work_part }

spec fn all_in_full(steps: [Step], size: Size) -> [Written] {
  steps.flat_map(step => in_full(step, size))
}

// Returns the part's workings, or no edges at all if it was worked as one stretch.
pub fn follow(edit needles: Needles, part: Part, size: Size) -> ignorable Workings fails TooLong {
  claim needles.goes_on_from(old needles)
  claim if succeeds { result.is_within(needles.stitch_count) }

  // Unless something has gone wrong, a run stops just where its words say, however its workings
  // vary.
  claim if succeeds and needles.is_sound() {
    match part.extent {
      :times(_) => true
      :to_last(leaving, _) => needles.used + leaving.at(size) == needles.before
      :to_marker(leaving, _) => needles.used > needles.before
        or (old needles).to_next_marker() == needles.used - old needles.used + leaving.at(size)
    }
  }

  // A repeat of one width is worked in full and in order, whatever markers it has inside it.
  claim if succeeds and part.extent is :times(times) and not vary_in_width(part.steps, size) {
    needles.has_added(repeated(all_in_full(part.steps, size), times.at(size)), old needles)
  }

  leaving = part.extent.leaving()?.at(size) else 0
  available = if part.extent is :to_marker(_, _) {
    needles.go_by_marker(leaving, part.span) else return Workings {}
  } else {
    needles.before - needles.reached()
  }

  end = needles.reached() + available - leaving
  if vary_in_width(part.steps, size) {
    return match part.extent {
      :times(times) => follow_times(edit needles, part.steps, times.at(size), size, part.span)
      :to_last(_, at_least_once) | :to_marker(_, at_least_once) =>
        follow_until(edit needles, part, size, end, at_least_once)
    }
  }

  var stretch = work_part(part, size, available), workings = Workings {}
  proof working.repeating_multiplies(stretch.unit, stretch.times)
  if needles.is_astray() { stretch.misfit = none }
  if part.steps.any(step => step.speaks_of_markers()) {
    workings = follow_times(edit needles, part.steps, stretch.times, size, part.span)

    // All that's left of it is any misfit.
    stretch.times = 0
  }

  needles.work(stretch, meant_to_reach: end)
  workings
}

// Works a repeat that varies in width until it gets to `end`.
fn follow_until(
  edit needles: Needles,
  part: Part,
  size: Size,
  end: Int,
  at_least_once: Bool,
) -> Workings fails TooLong {
  claim needles.goes_on_from(old needles)
  claim if succeeds { result.is_within(needles.stitch_count) }
  claim if succeeds and needles.is_sound() { needles.used == end }

  room = end - needles.reached()
  var remainder = room, edges: List<Size> = [needles.stitch_count]
  if room > 0 or at_least_once {
    loop {
      (before, is_past_markers) = (needles.taken_off(), needles.to_next_marker() is none)
      remainder = end - needles.reached()
      follow_steps(edit needles, part.steps, size, part.span)
      edges.push(needles.stitch_count)

      // With no marker to go by, one more working would only add to the damage.
      if needles.reached() >= end or needles.taken_off() == before or is_past_markers { break }
    }
  }

  past = needles.reached() - end
  if past != 0 and not needles.is_astray() {
    misfit: Misfit = if past < 0 {
      :stuck
    } else if room > 0 {
      :overshoots(room, remainder, past)
    } else {
      :no_room(past)
    }

    needles.work(Stretch { unit: [], times: 0, misfit, span: part.span })
  }

  Workings { edges }
}

fn follow_times(
  edit needles: Needles,
  steps: [Step],
  times: Int,
  size: Size,
  span: Span,
) -> ignorable Workings fails TooLong {
  claim needles.goes_on_from(old needles)
  claim if succeeds { result.is_within(needles.stitch_count) }
  claim if succeeds and (times <= 0 or not vary_in_width(steps, size)) {
    needles.has_added(repeated(all_in_full(steps, size), times), old needles)
  }

  var edges: List<Size> = [needles.stitch_count]
  for done in 0..times {
    invariant vary_in_width(steps, size)
      or needles.has_added(repeated(all_in_full(steps, size), done), old needles)

    before = needles.done()
    follow_steps(edit needles, steps, size, span)

    // Repeats can multiply to billions of workings, but once one does nothing, so do the rest.
    if needles.done() == before { break }
    edges.push(needles.stitch_count)
  }

  Workings { edges }
}

// One working of a repeat. The stitches from one mention of a marker to the next are one stretch.
fn follow_steps(edit needles: Needles, steps: [Step], size: Size, span: Span) fails TooLong {
  claim needles.goes_on_from(old needles)
  claim if succeeds and not vary_in_width(steps, size) {
    needles.has_added(all_in_full(steps, size), old needles)
  }

  var from = 0
  for i, step in steps {
    invariant needles.goes_on_from(old needles) and 0 <= from <= i
    invariant vary_in_width(steps, size)
      or needles.has_added(all_in_full(steps[..from], size), old needles)

    if not step.speaks_of_markers() { continue }
    work_plain(edit needles, steps[from..i], size, span)
    prove all_in_full(steps[..i], size)
      == all_in_full(steps[..from], size) + all_in_full(steps[from..i], size)
    prove all_in_full(steps[..i + 1], size) == all_in_full(steps[..i], size) + in_full(step, size)
    from = i + 1
    match step {
      :marker(words) => needles.move_marker(words)
      :to_marker(part) => follow(edit needles, part, size)
      :repeat(inner, times) => follow_times(edit needles, inner, times.at(size), size, span)
      :stitch(_) => panic("a stitch says nothing of markers")
    }
  }

  work_plain(edit needles, steps[from..], size, span)
}

fn work_plain(edit needles: Needles, steps: [Step], size: Size, span: Span) fails TooLong {
  claim needles.goes_on_from(old needles)
  claim if succeeds { needles.has_added(all_in_full(steps, size), old needles) }

  if steps.is_empty() { return }
  needles.work(Stretch { unit: write_out(steps, size), times: 1, misfit: none, span })
}
