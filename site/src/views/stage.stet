// The card that holds the tree.
import ../dashboard
import ./tree { Legend, Tree }

pub view Stage() {
  <section class="stage sheet" id="stage" aria-label="Traffic">
    if dashboard.shown.is_empty() {
      <p class="nobody">
        "No attempt fits these filters. "
        <button class="link" on.click={dashboard.clear_filters()}>"Clear the filters"</button>
      </p>
    }
    <Tree runs={dashboard.shown} answers={dashboard.current_task?.answers else []}/>
    <Legend/>
  </section>
}
