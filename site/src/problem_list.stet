// The verdict on the pattern, and the list of what's wrong with it.
import icons { Icon }
import ./review { Problem }
import ./selection
import ./workbench

pub view ProblemList() {
  live count = workbench.problems.size
  live sizes = workbench.pattern.sizes.size

  <section class="problems" aria-label="Problems">
    <p class="verdict" role="status" class.bad={@count > 0}>
      if @count > 0 {
        <Icon name={icons.triangle_alert}/>
        {@count.with_noun("problem", "problems")}
      } else if workbench.pattern.rows.is_empty() {
        <span class="muted">"There are no rows to check yet."</span>
      } else {
        <Icon name={icons.circle_check}/>
        if @sizes > 1 { "Every row adds up in all {@sizes} sizes." } else { "Every row adds up." }
      }
    </p>
    <ul>
      for i, problem in workbench.problems key i { <li><ProblemView problem={problem}/></li> }
    </ul>
  </section>
}

view ProblemView(problem: Problem) {
  live names = workbench.pattern.sizes

  <button class="plain" on.click={selection.go_to(problem)}>
    <span class="place">
      <strong>{problem.place}</strong>
      if @names.size > 1 {
        for size in problem.sizes {
          <span class="badge danger">{@names.get(size) else ""}</span>
        }
      }
    </span>
    <span class="message">{problem.message}</span>
  </button>
}
