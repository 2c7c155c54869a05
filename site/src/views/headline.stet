// Says which task is showing, what people were asked, and where the item lives.
import icons { Icon }
import ../dashboard
import ../rules/names { noted }

pub view Headline() {
  live study = dashboard.study

  <div class="headline">
    if dashboard.current_task is some(current) {
      <h2>"“{current.prompt}”"</h2>
      <ul class="answers" aria-label="Correct destinations">
        for answer in current.answers {
          <li><Icon name={icons.flag}/>{@study.menu.full_name(answer)}</li>
        }
        for place in current.supposed {
          <li class="supposed">
            <Icon name={icons.flask_conical}/>{noted(@study.menu.full_name(place), true)}
          </li>
        }
      </ul>
    } else {
      <h2>"Where do people lose their way?"</h2>
      <p>
        "{@study.volunteer_count().with_noun("volunteer", "volunteers")} tried "
        "{@study.tasks.size.with_noun("task", "tasks")} in a bare outline of the menus. "
        "Pick a task to follow them, or a label to see who it lured."
      </p>
    }
  </div>
}
