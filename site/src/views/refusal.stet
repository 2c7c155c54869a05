// Says why a study isn't showing, when the tab holds one that can't be opened.
import ../file_actions
import ../rounds
import ../rules/study_file { Problem }

pub view Refusal(problem: Problem) {
  // A reload returns to wherever the page was scrolled to.
  task come_into_view {
    await next_draw()
    Window.scroll_into_view("refusal")
  }

  <div class="alert danger" id="refusal" role="alert">
    <p>
      if rounds.is_sample_alone {
        "Your study couldn't be opened, so this is the sample. {problem.describe()}"
      } else {
        "One of your rounds couldn't be opened, so this is the other. {problem.describe()}"
      }
    </p>
    <button class="small" on.click={file_actions.forget_refused_file()}>"Dismiss"</button>
  </div>
}
