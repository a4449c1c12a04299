import extra/panes { Pane, Panes }
import widgets/toasts
import ./editor { Editor }
import ./preview { Preview }
import ./problem_list { ProblemList }
import ./screen
import ./top_bar { TopBar }

const side_by_side = [
  Pane { label: "Written pattern", size: 500, least: 280 },
  Pane { label: "Chart", least: 360 },
]

const stacked = [
  Pane { label: "Written pattern", size: 280, least: 140 },
  Pane { label: "Chart", least: 160 },
]

view Page() {
  <div class="app">
    <TopBar/>
    <main>
      <Panes
        key={screen.is_narrow}
        panes={if screen.is_narrow { stacked } else { side_by_side }}
        is_stacked={screen.is_narrow}
      >
        view pane(index) {
          if index == 0 {
            <section class="writing"><Editor/><ProblemList/></section>
          } else {
            <Preview/>
          }
        }
      </Panes>
    </main>
    <toasts.ToastList/>
  </div>
}
