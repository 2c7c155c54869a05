// A row for each task that both rounds have.
import fields
import extra/data_table
import ../rules/comparison { Both, Score }
import ../rules/names { reading }
import ../rules/progress { change_between }
import ../rules/study { Study }
import ./scores { ChangeBadge, Points, Success }

// `at` is the row's place among the pairs.
data Line { at: Size, name: Text }
Line is fields.Fields

pub fn task_button_id(at: Size) -> HtmlName { "compared-task-{at}" }

// `chosen` and `on.choose` go by that place too.
pub view TaskTable(studies: Both<Study>, pairs: [Both<Score>], chosen: Size?, on.choose: Size) {
  live lines = List.filled_by(pairs.size, at => {
    Line { at, name: studies.before.tasks[pairs[at].before.task_id].name }
  })

  live columns = [
    data_table.column("name", "Task", sortable: false),
    data_table.column("before", "Before", has_data: false),
    data_table.column("after", "After", has_data: false),
    data_table.column("points", "Points", has_data: false),
    data_table.column("verdict", "Verdict", has_data: false),
  ]

  live one_page = data_table.Query { page_size: max(pairs.size, 1) }
  live table = data_table.table(@lines, line => "{line.at}", @columns, @one_page)

  <div class="task-table">
    <data_table.Table
      table={@table}
      label="Tasks in both rounds"
      class="in-pane"
      empty="No task is in both rounds."
    >
      view cell(line, field) {
        pair = pairs[line.at]
        match field {
          "name" => <TaskName
            id={task_button_id(line.at)}
            studies={studies}
            pair={pair}
            aria-pressed={chosen == line.at}
            on.click={on.choose(line.at)}
          />
          "before" => <Success split={pair.before.split}/>
          "after" => <Success split={pair.after.split}/>
          "points" => <Points splits={Both { before: pair.before.split, after: pair.after.split }}/>
          else => <ChangeBadge change={change_between(pair.before.split, pair.after.split)}/>
        }
      }
    </data_table.Table>
  </div>
}

view TaskName(studies: Both<Study>, pair: Both<Score>, ...button) {
  live earlier = studies.before.tasks[pair.before.task_id]
  live later = studies.after.tasks[pair.after.task_id]

  <span class="task-name">
    <button class="plain" ...>{@earlier.name}</button>
    if reading(@earlier.prompt) != reading(@later.prompt) { <small>"Prompt changed"</small> }
  </span>
}
