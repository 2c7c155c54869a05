// Lets a visitor take the test. Their attempt is judged as the volunteers' are, and is then
// replayed, but it's never added to the study's figures.
import browser
import icons { Icon }
import page
import widgets/dialog { Dialog }
import ../dashboard
import ../in_view/boxes { bottom, box_of, pixels }
import ../replay
import ../rules/study { Trial }
import ../rules/walk { Attempt, Ending, Walk }
import ./phone { Phone, Press, screen_buttons }

// The room that a screen gets below its first button, for three more labels and the dialog's footer
// and padding. Their heights are in phone.css and try_dialog.css, and a test in long_screens.tests
// fails if they outgrow this.
const room_below_first_button = 240.0

pub view TryDialog(on.close) {
  var task_id: Size = dashboard.filter.task_id else 0
  var walk = Walk()
  var has_more_below = false

  fn measure() { @has_more_below = is_screen_cut_off() }

  task show_from_top {
    restart on @task_id, @walk

    await next_draw()
    show_screen_from_top(is_first: @walk == Walk())
    measure()
  }

  fn press(button: Press) {
    menu = dashboard.study.menu
    match button {
      :open(label) => _ = @walk.go_to(menu, label)
      :back => _ = @walk.go_to(menu, menu.parent(@walk.place()) else return)
      :choose => finish(:chose)
      :give_up => finish(:gave_up)
    }
  }

  fn finish(ending: Ending) {
    attempt = Attempt { walk: @walk, ending }
    trial = Trial { volunteer: "You", kind: "Not counted in the study", task_id: @task_id, attempt }
    replay.follow(dashboard.study.run_of(dashboard.runs.size, trial))
    on.close()
  }

  fn next_task() {
    @task_id = (@task_id + 1) % dashboard.study.tasks.size
    @walk = Walk()
  }

  <Dialog
    id="test"
    aria-label="Take the test"
    class="stack"
    on.close={on.close()}
    on.mount={ResizeObserver(_ => measure()).observe(element)}
    on.scroll={measure()}
  >
    <hgroup>
      <p>"Where would you look?"</p>
      <h2 aria-live="polite">"“{dashboard.study.tasks[@task_id].prompt}”"</h2>
    </hgroup>
    <Phone id="test-phone" tabindex="-1" autofocus place={@walk.place()} on.press={press(value)}/>
    <footer class="row">
      if @has_more_below {
        <p class="more-below" aria-hidden="true">"More below"<Icon name={icons.chevron_down}/></p>
      }
      if dashboard.study.tasks.size > 1 {
        <button on.click={next_task()}>"Try another task"</button>
      }
      <button class="ghost end" on.click={on.close()}>"Close"</button>
    </footer>
  </Dialog>
}

// Scrolls back to the prompt. After the first screen, the prompt gives way if it leaves too little
// room for the screen, but the top of the phone always shows.
fn show_screen_from_top(is_first: Bool) {
  start = box_of("#test hgroup").y
  needed = bottom(box_of("#test-phone {screen_buttons}")) - start + room_below_first_button
  offset = min(needed - box_of("#test").height, box_of("#test-phone").y - start)
  Window.scroll("test", 0, if is_first { 0 } else { pixels(offset) })
}

// Whether the phone goes on behind the footer. The dialog may have closed.
fn is_screen_cut_off() -> Bool {
  page.rect("#test-phone") is some(phone) and bottom(phone) > box_of("#test footer").y
}
