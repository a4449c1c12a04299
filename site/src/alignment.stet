// Chooses the columns that each row is drawn in. A row is slid over the one below by whole columns,
// and one that gains a stitch in its middle could go either way, as could the row that loses it
// again. So to keep a straight piece upright, the loops are followed from row to row, and a row
// that has an earlier one's loops goes back to its columns.
import ./instructions { Count }
import ./squares { Strip }

// Following every loop of a wide piece, down hundreds of rows, would hold up the typing.
const max_tried = 50

// `loops` has the column of each loop that the next row will work into.
pub type Alignment { loops: List<Int>, shapings: List<Shaping> = [] }

pub fn Alignment.new(cast_on: Count) -> Alignment {
  Alignment { loops: List.filled_by(cast_on, column => Int(column)) }
}

// Takes in the next row, and returns the column of its left edge. The cast-on's is 0.
pub fn Alignment.place(edit self, strip: Strip) -> Int {
  blocks = blocks_of(strip)
  slid = offset_over(@loops, blocks)
  after = loops_left_by(blocks, slid)
  drift = @drift_after(blocks, after)
  @loops = if drift == 0 { after } else { loops_left_by(blocks, slid - drift) }
  slid - drift
}

// Whatever sits on the row below, which is a stitch that could be worked or a loop that's left
// over.
data Block { first: Int, last: Int, uses: Int, makes: Int }

fn blocks_of(strip: Strip) -> List<Block> {
  var blocks = List<Block>()
  for cell in strip.cells {
    if cell.is_lacking { continue }
    (first, symbol) = (cell.columns.first, cell.square.symbol)
    blocks.push(Block {
      first,
      last: first + cell.columns.count - 1,
      uses: symbol.uses(),
      makes: symbol.makes(),
    })
  }

  spare = List.filled_by(strip.left_over.count, i => {
    column = strip.left_over.first + i
    Block { first: column, last: column, uses: 1, makes: 1 }
  })

  if strip.left_over.first == 0 { spare + blocks } else { blocks + spare }
}

// The column of each loop that the next row will work into.
fn loops_left_by(blocks: [Block], offset: Int) -> List<Int> {
  var loops = List<Int>()
  for block in blocks {
    for i in 0..block.makes { loops.push(offset + block.first + i) }
  }

  loops
}

// Slides a row so that most of its stitches are over the loops that they're worked into, which
// draws shaping on the edge where it happens. A row only slides as far as its width has changed,
// so lace keeps straight edges.
fn offset_over(loops: [Int], blocks: [Block]) -> Int {
  if loops.is_empty() or blocks.is_empty() { return loops.first() else 0 }

  flush_left = loops[0] - blocks[0].first
  flush_right = loops[loops.size - 1] - blocks[blocks.size - 1].last

  // These are doubled, since the middle of two columns is between them.
  var shifts = List<Int>(), next = 0
  for block in blocks {
    if block.uses > 0 and next + block.uses <= loops.size {
      shifts.push(loops[next] + loops[next + block.uses - 1] - block.first - block.last)
    }

    next += block.uses
  }

  if shifts.is_empty() { return flush_left }
  shifts.sort()
  median = (shifts[(shifts.size - 1) / 2] + shifts[shifts.size / 2]).floor_div(4)
  median.clamp(min(flush_left, flush_right), max(flush_left, flush_right))
}

// Notes any shaping in a row that leaves loops in the columns `after`. Returns how far to the right
// those have strayed, if they're an earlier row's loops again, and otherwise 0.
fn Alignment.drift_after(edit self, blocks: [Block], after: [Int]) -> Int {
  if @loops.is_empty() or after.is_empty() or blocks.sum(block => block.uses) != @loops.size {
    @shapings.clear()
    return 0
  }

  // A row that keeps its count is drawn straight, even if its lace leans.
  (below, spread) = (spread_of(@loops), spread_of(after))
  if spread == below { return 0 }
  @shapings.push(shaping_of(blocks, below, @loops[0]))

  earlier = @shapings.find_last_where(shaping => shaping.below == spread) else return 0
  drift = after[0] - @shapings[earlier].left

  // A piece that runs from one corner to another has the same few loops at both, but far apart.
  if drift == 0 or drift.abs() > (spread.count + 1) / 2 { return 0 }
  if are_in_place(spread.count, @shapings[earlier..]) { drift } else { 0 }
}

// The loops of a lower row that a loop has come from, counted from the left. It's empty for one
// that was made between two others, as a yarn over is.
data Source { start: Int, end: Int }

fn Source.size(self) -> Int { @end - @start }

// How the loops that a row leaves lie. They're wider than their count after a bind-off among them.
data Spread { count: Int, width: Int }

fn spread_of(columns: [Int]) -> Spread {
  Spread { count: columns.size, width: columns[columns.size - 1] + 1 - columns[0] }
}

// A row that changes the spread. `below` and `left` are those of the loops that it begins with.
// The `count` loops that it leaves are in runs, each with its first loop's index and source.
// They're in three lists, since a record for each would slow a large lace chart.
data Shaping {
  below: Spread,
  left: Int,
  count: Int = 0,
  indexes: List<Int> = [],
  starts: List<Int> = [],
  ends: List<Int> = [],
}

fn shaping_of(blocks: [Block], below: Spread, left: Int) -> Shaping {
  var shaping = Shaping { below, left }, used = 0, was_plain = false
  for block in blocks {
    // A cable is plain too, since its loops are drawn straight over those below.
    is_plain = block.uses == block.makes
    if not is_plain {
      for i in 0..block.makes { shaping.add_run(shaping.count + i, used, used + block.uses) }
    } else if not was_plain {
      shaping.add_run(shaping.count, used, used + 1)
    }

    shaping.count += block.makes
    used += block.uses
    was_plain = is_plain
  }

  shaping
}

// Begins a run at the loop `index`, which comes from the loops `start..end` of the row below.
fn Shaping.add_run(edit self, index: Int, start: Int, end: Int) {
  @indexes.push(index)
  @starts.push(start)
  @ends.push(end)
  if @indexes.size > 1 { @pair_as_lace(@indexes.size - 2, @indexes.size - 1) }
}

// A yarn over comes from no loop, and a decrease from several. Side by side they're only lace, so
// the decrease hands its nearest loop to the yarn over. If "yo, k2tog" come from 4..4 and 4..6,
// they're taken to come from 4..5 and 5..6.
fn Shaping.pair_as_lace(edit self, left: Size, right: Size) {
  border = @ends[left]
  if @starts[right] != border { return }

  (left_loops, right_loops) = (border - @starts[left], @ends[right] - border)
  if left_loops == 0 and right_loops > 1 {
    (@ends[left], @starts[right]) = (border + 1, border + 1)
  } else if left_loops > 1 and right_loops == 0 {
    (@ends[left], @starts[right]) = (border - 1, border - 1)
  }
}

fn Shaping.source_of(self, index: Int) -> Source {
  run = @indexes.partition_point(first => first <= index) - 1
  along = index - @indexes[run]
  Source { start: @starts[run] + along, end: @ends[run] + along }
}

// Follows some of the loops that this row leaves down to those that it begins with.
fn Shaping.under(self, source: Source) -> Source {
  if source.size() > 0 {
    return Source { start: @source_of(source.start).start, end: @source_of(source.end - 1).end }
  }

  // A loop that's made where some were bound off, or beside a decrease, takes a lost one's place.
  var start = 0, end = @below.count
  if source.start > 0 {
    left = @source_of(source.start - 1)
    start = if left.size() > 1 { left.start } else { left.end }
  }

  if source.start < @count {
    right = @source_of(source.start)
    end = if right.size() > 1 { right.end } else { right.start }
  }

  Source { start: min(start, end), end: max(start, end) }
}

// Whether the loops that these rows leave are where they began. Lace may have moved a few. But
// a piece that gains on one side of its middle and loses on the other really does lean.
fn are_in_place(count: Int, shapings: [Shaping]) -> Bool {
  if not [(count - 1) / 2, count / 2].all(index => is_in_place(index, shapings)) { return false }

  tried = min(count, max_tried)
  2 * List.filled_by(tried, i => i * count / tried).count(index => is_in_place(index, shapings))
    > tried
}

fn is_in_place(index: Int, shapings: [Shaping]) -> Bool {
  var source = Source { start: index, end: index + 1 }
  for shaping in reverse shapings { source = shaping.under(source) }
  source.start <= index < source.end
}
