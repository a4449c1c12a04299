import extra/panes { Pane, Panes }
import widgets/toasts
import ./editor { Editor }
import ./preview { Preview }
import ./problem_list { ProblemList }
import ./top_bar { TopBar }

const layout = [
  Pane { label: "Written pattern", size: 480, least: 280 },
  Pane { label: "Chart", least: 360 },
]

view Page() {
  <div class="app">
    <TopBar/>
    <main>
      <Panes panes={layout}>
        view pane(index) {
          if index == 0 {
            <section class="writing"><Editor/><ProblemList/></section>
          } else {
            <Preview/>
          }
        }
      </Panes>
    </main>
    <toasts.ToastList/>
  </div>
}
