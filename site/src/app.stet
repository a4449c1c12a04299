import extra/panes { Pane, Panes }
import ./editor { Editor }
import ./preview { Preview }
import ./problem_list { ProblemList }

const layout = [
  Pane { label: "Written pattern", size: 480, least: 280 },
  Pane { label: "Chart", least: 360 },
]

view Page() {
  <div class="app">
    <header><h1>"Knitting Chart Writer"</h1></header>
    <main>
      <Panes panes={layout}>
        view pane(index) {
          if index == 0 {
            <section class="writing"><Editor/><ProblemList/></section>
          } else {
            <Preview/>
          }
        }
      </Panes>
    </main>
  </div>
}
