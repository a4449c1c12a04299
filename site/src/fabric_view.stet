// An impression of the pattern as it would be knitted.
import extra/zoomable { Zoomable }
import ./fabric { fabric_of }
import ./workbench
import ./yarn { drawing_of }

table Yarn | label: Str | color: Literal {
  madder   | "Madder"   | "#c8604f"
  weld     | "Weld"     | "#dcae45"
  lichen   | "Lichen"   | "#7fa58c"
  indigo   | "Indigo"   | "#5f82b5"
  oatmeal  | "Oatmeal"  | "#ddcfb6"
}

var chosen_yarn = Yarn.madder

pub view FabricView() {
  live swatch = fabric_of(workbench.chart)
  live drawing = drawing_of(@swatch)

  <div class="fabric" style.color={@chosen_yarn.color}>
    <Zoomable label="Knitted fabric" fills={true}>
      <svg viewBox={@drawing.view_box} role="img" aria-label="The front of the fabric">
        for i, layer in @drawing.layers key i { <path class="{layer.depth.name}" d={layer.path}/> }
      </svg>
    </Zoomable>
  </div>
  <footer>
    <div class="yarns" role="group" aria-label="Yarn">
      for choice in Yarn.all {
        <button
          class="plain"
          aria-label={choice.label}
          aria-pressed={choice == @chosen_yarn}
          style.background-color={choice.color}
          on.click={@chosen_yarn = choice}
        ></button>
      }
    </div>
    <p class="muted">
      "A rough impression, laid flat."
      if workbench.chart.rows.get(@swatch.rows) is some(next) {
        if next.knitted.fits() {
          " There's only room for the first {@swatch.rows} rows."
        } else {
          " It stops below {next.knitted.planned.name()}, which has a problem."
        }
      }
    </p>
  </footer>
}
