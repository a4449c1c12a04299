// The key to the symbols that this size's chart uses.
import ./chart { marker_meaning }
import ./chart_view { MarkerSwatch, Swatch }
import ./screen
import ./workbench

pub view KeyView() {
  <details class="key" open={not screen.is_narrow}>
    <summary>"Key"</summary>
    <ul>
      for entry in workbench.key key entry.symbol.short() {
        <li>
          <Swatch stitch={entry.symbol}/>
          <div>
            for i, (side, stitch) in entry.lines() key i {
              <p>
                if side is some(known) { <span class="side">"{known.label()}: "</span> }
                <strong>{stitch.short()}</strong>
                " {stitch.meaning()}"
              </p>
            }
          </div>
        </li>
      }
      if workbench.chart.has_markers() { <li><MarkerSwatch/><p>{marker_meaning}</p></li> }
    </ul>
    <p class="muted how">
      "The chart shows the front of the fabric. Read each row from the edge that has its number. A frame marks the first working of a repeat."
    </p>
  </details>
}
