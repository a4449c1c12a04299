// The chart, with its first row at the bottom.
import extra/zoomable/buttons
import ./chart { ChartRow, strip_for }
import ./faults { faults_of, sts }
import ./pointing { Spot }
import ./selection
import ./squares { Cell }
import ./stitches { Stitch }
import ./symbols { frame_round, spare_loop, square_size, symbol_of }
import ./workbench

const zooms = [0.6, 1.0, 1.5, 2.25, 3.5]
const fitted = 1

var zoom: Size = fitted

// The buttons send what they'd multiply the scale by, or 0 to go back to the fitted size.
fn change_zoom(factor: F64) {
  @zoom = if factor == 0.0 {
    fitted
  } else {
    (@zoom + if factor > 1.0 { 1 } else { -1 }).clamp(0, zooms.size - 1)
  }
}

pub view ChartView() {
  <div class="chart-frame" style.--zoom="{zooms[@zoom]}">
    <Sheet/>
    <buttons.Buttons
      can_zoom_in={@zoom < zooms.size - 1}
      can_zoom_out={@zoom > 0}
      on.zoom={change_zoom(value)}
    />
  </div>
}

view Sheet() {
  live rows = workbench.chart.rows

  <div
    id="chart"
    class="chart"
    role="application"
    aria-label="Chart. The arrow keys pick a square, and Enter edits its instruction."
    tabindex="0"
    follow={workbench.size}
    style.--columns="{workbench.chart.width}"
    style.--rows="{@rows.size}"
    on.keydown.left.prevent={selection.move(:left)}
    on.keydown.right.prevent={selection.move(:right)}
    on.keydown.up.prevent={selection.move(:up)}
    on.keydown.down.prevent={selection.move(:down)}
    on.keydown.enter.prevent={selection.edit_words()}
  >
    <div class="sheet">
      for row in reverse @rows key row.knitted.turn row_height 20 { <Row row={row}/> }
      <Ruler/>
    </div>
  </div>
}

view Ruler() {
  <div class="ruler" aria-hidden="true">
    <div class="left-margin"></div>
    <div class="numbers">
      for number in workbench.chart.numbered_columns() {
        <span style.--number="{number}">{number}</span>
      }
    </div>
    <div class="right-margin"></div>
  </div>
}

view Row(row: ChartRow) {
  live strip = strip_for(row.knitted)
  live faults = faults_of(row.knitted, workbench.size)

  // Only the rows that are selected have to be drawn again when the caret moves.
  live words = if selection.words is some(span)
      and pointing.is_written_on(row.knitted.planned, span.line) {
    some(span)
  } else {
    none
  }

  live picked = if selection.square is some(found) and found.spot().turn == row.knitted.turn {
    some(found.cell.columns)
  } else {
    none
  }

  knitted = row.knitted

  <div
    class="chart-row"
    data-turn={knitted.turn}
    data-side={knitted.side.name}
    class.faulty={not @faults.is_empty()}
    class.current={@words is not none}
  >
    // A row's number is at the edge where the knitter starts it.
    <div class="left-margin">
      if knitted.side == :back { <span class="row-number">{knitted.planned.number}</span> }
    </div>
    <svg
      class="squares"
      viewBox="0 0 {workbench.chart.width * square_size} {square_size}"
      aria-hidden="true"
    >
      <g transform="translate({row.offset * square_size})">
        for i, cell in @strip.cells key i {
          <SquareView
            cell={cell}
            turn={knitted.turn}
            is_selected={@words is some(span) and pointing.touches(span, cell.square.written.span)}
          />
        }
        for i in 0..@strip.left_over.count { <Loop column={@strip.left_over.first + i}/> }
        for i, frame in @strip.repeats key i {
          <path class="frame" d={frame_round(frame.first, frame.count)}/>
        }
        if @picked is some(columns) {
          <rect
            id="picked-square"
            class="picked"
            x={columns.first * square_size}
            width={columns.count * square_size}
            height={square_size}
          />
        }
      </g>
    </svg>
    <div class="right-margin">
      <span class="row-number">
        if knitted.side == :front { {knitted.planned.number} }
      </span>
      <span class="count">{sts(knitted.after())}</span>
      if @faults.first() is some(fault) {
        <span class="fault">{fault.brief()}</span>
      } else if not row.caption.is_empty() {
        <span class="caption">{row.caption}</span>
      }
    </div>
  </div>
}

view SquareView(cell: Cell, turn: Size, is_selected: Bool) {
  fn pick(is_touch: Bool) {
    selection.pick(Spot { turn, index: cell.square.index })

    // On a phone, the keyboard would come up and cover the chart.
    if not is_touch { selection.edit_words() }
  }

  // The chart as a whole takes the keys, so its squares aren't controls of their own.
  <g
    role="presentation"
    class="square"
    class.lacking={cell.is_lacking}
    class.selected={is_selected}
    on.click={pick(event.touch)}
    data-symbol={cell.square.symbol.short()}
    transform="translate({cell.columns.first * square_size})"
  >
    <Glyph stitch={cell.square.symbol}/>
  </g>
}

// A square by itself.
pub view Swatch(stitch: Stitch) {
  <svg
    class="swatch"
    viewBox="0 0 {stitch.columns() * square_size} {square_size}"
    aria-hidden="true"
  >
    <Glyph stitch={stitch}/>
  </svg>
}

view Glyph(stitch: Stitch) {
  symbol = symbol_of(stitch)

  <rect width={stitch.columns() * square_size} height={square_size}/>
  if not symbol.shade.is_empty() { <path class="shade" d={symbol.shade}/> }
  if not symbol.lines.is_empty() { <path class="lines" d={symbol.lines}/> }
  if not symbol.solid.is_empty() { <path class="solid" d={symbol.solid}/> }
}

view Loop(column: Int) {
  <path class="loop" transform="translate({column * square_size})" d={spare_loop}/>
}
