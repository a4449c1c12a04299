// Keeps a straight piece upright. Each row is slid over the one below by whole columns, and a row
// that gains a stitch in its middle could go either way, as could the row that loses it again. So
// the loops are followed from row to row, to tell when they're back to those of an earlier row.

// Following every loop of a wide piece, down hundreds of rows, would hold up the typing.
const max_tried = 50

// Whatever sits on the row below, which is a stitch that could be worked or a loop that's left
// over.
pub data Piece { first: Int, last: Int, uses: Int, makes: Int }

// The loops of a lower row that a loop has come from, counted from the left. It's empty for one
// that was made between two others, as a yarn over is.
data Source { start: Int, end: Int }

fn Source.size(self) -> Int { @end - @start }

// How the loops that a row leaves lie. They're wider than their count after a bind-off among them.
data Spread { count: Int, width: Int }

fn spread_of(columns: [Int]) -> Spread {
  Spread { count: columns.size, width: columns[columns.size - 1] + 1 - columns[0] }
}

// A row that changes the spread. `below` and `left` are those of the loops that it begins with.
// The `count` loops that it leaves are in runs, each with its first loop's index and source.
// They're in three lists, since a record for each would slow a large lace chart.
data Shaping {
  below: Spread,
  left: Int,
  count: Int = 0,
  indexes: List<Int> = [],
  starts: List<Int> = [],
  ends: List<Int> = [],
}

pub type History { shapings: List<Shaping> = [] }

pub fn History.new() -> History { History {} }

// Takes in a row, with the columns of the loops before and after it. Returns how far to the right
// those have strayed, if they're an earlier row's loops again, and otherwise 0.
pub fn History.drift_after(edit self, before: [Int], pieces: [Piece], after: [Int]) -> Int {
  if before.is_empty() or after.is_empty() or pieces.sum(piece => piece.uses) != before.size {
    @shapings.clear()
    return 0
  }

  // A row that keeps its count is drawn straight, even if its lace leans.
  (below, spread) = (spread_of(before), spread_of(after))
  if spread == below { return 0 }
  @shapings.push(shaping_of(pieces, below, before[0]))

  earlier = @shapings.find_last_where(shaping => shaping.below == spread) else return 0
  drift = after[0] - @shapings[earlier].left

  // A piece that runs from one corner to another has the same few loops at both, but far apart.
  if drift == 0 or drift.abs() > (spread.count + 1) / 2 { return 0 }
  if are_in_place(spread.count, @shapings[earlier..]) { drift } else { 0 }
}

fn shaping_of(pieces: [Piece], below: Spread, left: Int) -> Shaping {
  var shaping = Shaping { below, left }, used = 0, was_plain = false
  for piece in pieces {
    // A cable is plain too, since its loops are drawn straight over those below.
    is_plain = piece.uses == piece.makes
    if not is_plain {
      for i in 0..piece.makes { shaping.add_run(shaping.count + i, used, used + piece.uses) }
    } else if not was_plain {
      shaping.add_run(shaping.count, used, used + 1)
    }

    shaping.count += piece.makes
    used += piece.uses
    was_plain = is_plain
  }

  shaping
}

fn Shaping.add_run(edit self, index: Int, start: Int, end: Int) {
  // A yarn over beside a decrease is only lace, so it stands for one of the decrease's loops.
  var edge = start
  last = @starts.size - 1
  if last >= 0 and @ends[last] == start {
    if @starts[last] == start and end - start > 1 { edge += 1 }
    if start - @starts[last] > 1 and end == start { edge -= 1 }
    @ends[last] = edge
  }

  @indexes.push(index)
  @starts.push(edge)
  @ends.push(end)
}

fn Shaping.source_of(self, index: Int) -> Source {
  run = @indexes.partition_point(first => first <= index) - 1
  along = index - @indexes[run]
  Source { start: @starts[run] + along, end: @ends[run] + along }
}

// Follows some of the loops that this row leaves down to those that it begins with.
fn Shaping.under(self, source: Source) -> Source {
  if source.size() > 0 {
    return Source { start: @source_of(source.start).start, end: @source_of(source.end - 1).end }
  }

  // A loop that's made where some were bound off, or beside a decrease, takes a lost one's place.
  var start = 0, end = @below.count
  if source.start > 0 {
    left = @source_of(source.start - 1)
    start = if left.size() > 1 { left.start } else { left.end }
  }

  if source.start < @count {
    right = @source_of(source.start)
    end = if right.size() > 1 { right.end } else { right.start }
  }

  Source { start: min(start, end), end: max(start, end) }
}

// Whether the loops that these rows leave are where they began. Lace may have moved a few. But
// a piece that gains on one side of its middle and loses on the other really does lean.
fn are_in_place(count: Int, shapings: [Shaping]) -> Bool {
  if not [(count - 1) / 2, count / 2].all(index => is_in_place(index, shapings)) { return false }

  tried = min(count, max_tried)
  2 * List.filled_by(tried, i => i * count / tried).count(index => is_in_place(index, shapings))
    > tried
}

fn is_in_place(index: Int, shapings: [Shaping]) -> Bool {
  var source = Source { start: index, end: index + 1 }
  for shaping in reverse shapings { source = shaping.under(source) }
  source.start <= index < source.end
}
