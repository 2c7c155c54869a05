// Lets a visitor take the test. Their attempt is judged as the volunteers' are, and is then
// replayed, but it's never added to the study's figures.
import browser
import icons { Icon }
import widgets/dialog { Dialog }
import ../dashboard
import ../replay
import ../rules/study { Trial }
import ../rules/walk { Attempt, Ending, Walk }
import ../viewport
import ./phone { Phone, Press }

pub view TryDialog(on.close) {
  var task_id: Size = dashboard.filter.task_id else 0
  var walk = Walk()
  var has_more_below = false

  fn measure() { @has_more_below = viewport.is_screen_cut_off() }

  task show_from_top {
    restart on @task_id, @walk

    await next_draw()
    viewport.show_screen_from_top(is_first: @walk == Walk())
    measure()
  }

  fn press(button: Press) {
    menu = dashboard.study.menu
    match button {
      :open(label) => _ = @walk.go_to(menu, label)
      :back => _ = @walk.go_to(menu, menu.parent(@walk.place()) else return)
      :choose => finish(:chose)
      :give_up => finish(:gave_up)
    }
  }

  fn finish(ending: Ending) {
    attempt = Attempt { walk: @walk, ending }
    trial = Trial { volunteer: "You", kind: "Not counted in the study", task_id: @task_id, attempt }
    replay.follow(dashboard.study.run_of(dashboard.runs.size, trial))
    on.close()
  }

  fn next_task() {
    @task_id = (@task_id + 1) % dashboard.study.tasks.size
    @walk = Walk()
  }

  <Dialog
    id="test"
    aria-label="Take the test"
    class="stack"
    on.close={on.close()}
    on.mount={ResizeObserver(_ => measure()).observe(element)}
    on.scroll={measure()}
  >
    <hgroup>
      <p>"Where would you look?"</p>
      <h2 aria-live="polite">"“{dashboard.study.tasks[@task_id].prompt}”"</h2>
    </hgroup>
    <Phone tabindex="-1" autofocus place={@walk.place()} on.press={press(value)}/>
    <footer class="row">
      if @has_more_below {
        <p class="more-below" aria-hidden="true">"More below"<Icon name={icons.chevron_down}/></p>
      }
      if dashboard.study.tasks.size > 1 {
        <button on.click={next_task()}>"Try another task"</button>
      }
      <button class="ghost end" on.click={on.close()}>"Close"</button>
    </footer>
  </Dialog>
}
