// The right-hand pane, which shows the pattern in one way or another.
import icons { Icon }
import widgets/tabs
import ./chart_view { ChartView }
import ./counts_view { CountsView }
import ./fabric_view { FabricView }
import ./inspector { Inspector }
import ./key_view { KeyView }
import ./review
import ./workbench

table Showing | label: Str {
  chart       | "Chart"
  counts      | "Counts"
  fabric      | "Fabric"
}

var showing = Showing.chart

pub view Preview() {
  <section class="preview" aria-label="Preview">
    if workbench.chart.rows.is_empty() {
      <div class="empty">
        <Icon name={icons.grid_3x3}/>
        <h2>"Your chart will grow here"</h2>
        <p>
          "Begin with “Cast on 20 sts”, and then write a row such as “Row 1: *k2, p2; rep from * to end”."
        </p>
      </div>
    } else {
      <header>
        <tabs.Tabs
          id="views"
          aria-label="Views"
          items={Showing.all}
          selected={@showing}
          on.select={@showing = value}
        >
          view label(choice) { {choice.label} }
        </tabs.Tabs>
        if @showing != :counts and workbench.knittings.size > 1 { <Sizes/> }
      </header>
      <tabs.Panel id="views" class="panel">
        match @showing {
          :chart => {
            <div class="charted"><ChartView/><Inspector/></div>
            <KeyView/>
          }
          :counts => <CountsView on.open={@showing = :chart}/>
          :fabric => <FabricView/>
        }
      </tabs.Panel>
    }
  </section>
}

view Sizes() {
  <div class="segmented sizes" role="group" aria-label="Size">
    for size, knitting in workbench.knittings key size {
      name = workbench.pattern.sizes.get(size) else continue
      adds_up = review.adds_up(workbench.pattern, knitting, size)
      <button
        aria-label="{name}, {if adds_up { "adds up" } else { "has problems" }}"
        aria-pressed={size == workbench.size}
        class.bad={not adds_up}
        on.click={workbench.show_size(size)}
      >
        <Icon name={if adds_up { icons.check } else { icons.triangle_alert }}/>
        {name}
      </button>
    }
  </div>
}
