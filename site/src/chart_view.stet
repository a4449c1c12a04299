// The chart, with its first row at the bottom.
import ./chart { ChartRow, strip_for }
import ./faults { faults_of, sts }
import ./squares { Cell }
import ./stitches { Stitch }
import ./symbols { square_size, symbol_of }
import ./workbench

pub view ChartView() {
  live rows = workbench.chart.rows

  <div id="chart" class="chart" style.--columns="{workbench.chart.width}">
    <div class="sheet">
      for row in reverse @rows key row.knitted.turn row_height 20 { <Row row={row}/> }
    </div>
  </div>
}

view Row(row: ChartRow) {
  live strip = strip_for(row.knitted)
  live faults = faults_of(row.knitted, workbench.size)

  knitted = row.knitted

  <div
    class="chart-row"
    data-turn={knitted.turn}
    data-side={knitted.side.name}
    class.faulty={not @faults.is_empty()}
  >
    // A row's number is at the edge where the knitter starts it.
    <div class="left-margin">
      if knitted.side == :back { <span class="row-number">{knitted.planned.number}</span> }
    </div>
    <svg
      class="squares"
      viewBox="0 0 {workbench.chart.width * square_size} {square_size}"
      aria-hidden="true"
    >
      <g transform="translate({row.offset * square_size})">
        for i, cell in @strip.cells key i { <SquareView cell={cell}/> }
        for i in 0..@strip.left_over.count { <Loop column={@strip.left_over.first + i}/> }
        for i, frame in @strip.repeats key i {
          <path
            class="frame"
            d="M{frame.first * square_size} 0v{square_size}h{frame.count * square_size}V0z"
          />
        }
      </g>
    </svg>
    <div class="right-margin">
      <span class="row-number">
        if knitted.side == :front { {knitted.planned.number} }
      </span>
      <span class="count">{sts(knitted.after())}</span>
      if @faults.first() is some(fault) { <span class="fault">{fault.brief()}</span> }
    </div>
  </div>
}

view SquareView(cell: Cell) {
  <g
    class="square"
    class.lacking={cell.is_lacking}
    data-symbol={cell.square.symbol.short()}
    transform="translate({cell.columns.first * square_size})"
  >
    <Glyph stitch={cell.square.symbol}/>
  </g>
}

pub view Glyph(stitch: Stitch) {
  symbol = symbol_of(stitch)

  <rect width={stitch.columns() * square_size} height={square_size}/>
  if not symbol.shade.is_empty() { <path class="shade" d={symbol.shade}/> }
  if not symbol.lines.is_empty() { <path class="lines" d={symbol.lines}/> }
  if not symbol.solid.is_empty() { <path class="solid" d={symbol.solid}/> }
}

// A stitch that's still on the needle.
view Loop(column: Int) {
  <path
    class="loop"
    transform="translate({column * square_size})"
    d="M0 8H20M7 18C2 9 5 3 10 3S18 9 13 18"
  />
}
