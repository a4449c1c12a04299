// A line under the chart that says what the selected square is.
import ./chart_view { Swatch }
import ./pointing { Found }
import ./selection
import ./workbench

pub view Inspector() {
  <div class="inspector" role="status">
    if selection.square is some(found) {
      <Details found={found}/>
    } else {
      <p class="muted">
        "Click a square to select its instruction, or an instruction to see its squares."
      </p>
    }
  </div>
}

view Details(found: Found) {
  knitted = found.row.knitted
  (stitch, symbol) = (found.cell.square.written.stitch, found.cell.square.symbol)

  <Swatch stitch={symbol}/>
  <div>
    <p class="what">
      <strong>{stitch.short()}</strong>
      " {stitch.meaning()}. Uses {stitch.uses()}, makes {stitch.makes()}."
      if symbol != stitch { " From the front, it looks like {symbol.short()}." }
    </p>
    <p class="where muted">
      "{knitted.planned.name()} ({knitted.side.label()}) · column {found.column_in(workbench.chart)}"
      if found.repeat() is some((working, times)) { " · stitch repeat {working} of {times}" }
      if found.cell.is_lacking { <span class="danger">" · the needle is empty by now"</span> }
    </p>
  </div>
}
