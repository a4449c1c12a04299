// The chart, with its first row at the bottom.
import extra/zoomable/buttons
import ./chart { ChartRow, strip_for }
import ./faults { faults_of, sts }
import ./inking { Inked, ink_marker, ink_row, ink_square }
import ./instructions { Span }
import ./library
import ./pointing { Spot }
import ./selection
import ./stitches { Stitch }
import ./symbols { square_size }
import ./workbench

const zooms = [0.6, 1.0, 1.5, 2.25, 3.5]
const fitted = 1

var zoom: Size = fitted

// The buttons send what they'd multiply the scale by, or 0 to go back to the fitted size.
fn change_zoom(factor: F64) {
  @zoom = if factor == 0.0 {
    fitted
  } else {
    (@zoom + if factor > 1.0 { 1 } else { -1 }).clamp(0, zooms.size - 1)
  }
}

pub view ChartView() {
  <div class="chart-frame" style.--zoom="{zooms[@zoom]}">
    <Sheet/>
    <buttons.Buttons
      can_zoom_in={@zoom < zooms.size - 1}
      can_zoom_out={@zoom > 0}
      on.zoom={change_zoom(value)}
    />
  </div>
}

view Sheet() {
  live rows = workbench.chart.rows

  // The first row is at the bottom, so a tall chart can't be left to open at its top.
  task find_place {
    restart on library.open.id, workbench.size

    selection.show_latest_row()
  }

  <div
    id="chart"
    class="chart"
    role="application"
    aria-label="Chart. The arrow keys pick a square, and Enter edits its instruction."
    tabindex="0"
    style.--columns="{workbench.chart.width}"
    style.--rows="{@rows.size}"
    on.keydown.left.prevent={selection.move(:left)}
    on.keydown.right.prevent={selection.move(:right)}
    on.keydown.up.prevent={selection.move(:up)}
    on.keydown.down.prevent={selection.move(:down)}
    on.keydown.enter.prevent={selection.edit_words()}
  >
    <div class="sheet">
      for row in reverse @rows key row.knitted.turn row_height 20 { <Row row={row}/> }
      <Ruler/>
    </div>
  </div>
}

view Ruler() {
  <div class="ruler" aria-hidden="true">
    <div class="left-margin"></div>
    <div class="numbers">
      for number in workbench.chart.numbered_columns() {
        <span style.--number="{number}">{number}</span>
      }
    </div>
    <div class="right-margin"></div>
  </div>
}

view Row(row: ChartRow) {
  live faults = faults_of(row.knitted, workbench.size)

  // Only the rows that are selected have to be drawn again when the caret moves.
  live words = if selection.words is some(span)
      and pointing.is_written_on(row.knitted.planned, span.line) {
    some(span)
  } else {
    none
  }

  knitted = row.knitted

  <div
    class="chart-row"
    data-turn={knitted.turn}
    data-side={knitted.side.name}
    class.faulty={not @faults.is_empty()}
    class.current={@words is not none}
  >
    // A row's number is at the edge where the knitter starts it.
    <div class="left-margin">
      if knitted.side == :back { <span class="row-number">{knitted.planned.number}</span> }
    </div>
    <Squares row={row} words={@words}/>
    <div class="right-margin">
      <span class="row-number">
        if knitted.side == :front { {knitted.planned.number} }
      </span>
      <span class="count">{sts(knitted.after())}</span>
      if @faults.first() is some(fault) {
        <span class="fault">{fault.brief()}</span>
      } else if not row.caption.is_empty() {
        <span class="caption">{row.caption}</span>
      }
    </div>
  </div>
}

view Squares(row: ChartRow, words: Span?) {
  live strip = strip_for(row.knitted)
  live picked = if selection.square is some(found) and found.spot().turn == row.knitted.turn {
    some(found.cell.columns)
  } else {
    none
  }

  fn pick(click: PointerEvent) {
    across = click.x / click.width * F64(workbench.chart.width)
    cell = @strip.cell_at(across.floor().to_int_clamped(0, workbench.chart.width) - row.offset)
      else return
    selection.pick(Spot { turn: row.knitted.turn, index: cell.square.index })

    // On a phone, the keyboard would come up and cover the chart.
    if not click.touch { selection.edit_words() }
  }

  // The chart as a whole takes the keys, so a row isn't a control of its own.
  <svg
    class="squares"
    role="presentation"
    viewBox="0 0 {workbench.chart.width * square_size} {square_size}"
    on.click={pick(event)}
  >
    <g transform="translate({row.offset * square_size})">
      <Paths inked={ink_row(@strip, selected: words)}/>
      if @picked is some(columns) {
        <rect
          id="picked-square"
          class="picked"
          x={columns.first * square_size}
          width={columns.count * square_size}
          height={square_size}
        />
      }
    </g>
  </svg>
}

// A square by itself.
pub view Swatch(stitch: Stitch) {
  <svg
    class="swatch"
    viewBox="0 0 {stitch.columns() * square_size} {square_size}"
    aria-hidden="true"
  >
    <Paths inked={ink_square(stitch)}/>
  </svg>
}

pub view MarkerSwatch() {
  <svg class="swatch" viewBox="0 0 {square_size} {square_size}" aria-hidden="true">
    <Paths inked={ink_marker()}/>
  </svg>
}

view Paths(inked: List<Inked>) {
  for layer in inked key layer.ink { <path class="{layer.ink.name}" d={layer.path}/> }
}
