// Every attempt that passes the filters, in a table to sort, search and replay from.
import fields
import icons { Icon }
import extra/data_table
import ../dashboard
import ../replay
import ../rules/study { Run }
import ../rules/verdict { Outcome }

data Line {
  id: Size,
  volunteer: Text,
  kind: Text,
  task_name: Text,
  outcome: Outcome,
  wrong_turn: Text,
  path: Text,
}

Line is fields.Fields

fn line_for(run: Run) -> Line {
  menu = dashboard.study.menu
  opened = run.verdict.steps.filter(step => step.mark != :back)
  Line {
    id: run.id,
    volunteer: run.volunteer,
    kind: run.kind,
    task_name: dashboard.study.tasks[run.task_id].name,
    outcome: run.verdict.outcome,
    wrong_turn: run.verdict.wrong_turn().map(turn => dashboard.label_names[turn.to]) else "",
    path: opened.map(step => Text(menu.name(step.to))).join(" "),
  }
}

pub view Attempts() {
  var query = data_table.Query { page_size: 10 }
  live lines = dashboard.shown.map(run => line_for(run))
  live columns = [
    data_table.column("volunteer", "Volunteer", also_shows: ["kind"]),
    data_table.column("task_name", "Task"),
    data_table.column("outcome", "Outcome"),
    data_table.column("wrong_turn", "First wrong turn"),
    data_table.column("path", "Path", sortable: false),
  ]

  live table =
    data_table.table(@lines, line => "{line.id}", @columns, @query, on.query: @query = value)

  task return_to_first_page {
    restart on dashboard.filter

    @query.page = 1
  }

  <section class="attempts sheet" aria-label="Attempts">
    <header>
      <h2>"One at a time"</h2>
      <data_table.Search table={@table} label="Search attempts"/>
    </header>
    <data_table.Table table={@table} label="Attempts" empty="No attempt fits these filters.">
      view cell(line, field) {
        match field {
          "volunteer" => <Volunteer line={line}/>
          "outcome" => <span class="verdict" data-outcome={line.outcome}>{line.outcome.label}</span>
          "wrong_turn" if line.wrong_turn.is_empty() => <span class="muted">"None"</span>
          "wrong_turn" => <span class="wrong-turn">{line.wrong_turn}</span>
          "path" => <Trail run={dashboard.runs[line.id]}/>
          else => "{@table.cell_text(line, field)}"
        }
      }
    </data_table.Table>
    <data_table.Footer table={@table}/>
  </section>
}

view Volunteer(line: Line) {
  <button
    class="plain volunteer"
    aria-label="Replay {line.volunteer}: {line.task_name}"
    on.click={replay.follow(dashboard.runs[line.id])}
  >
    <Icon name={icons.circle_play}/>
    <b>{line.volunteer}</b>
    <small>{line.kind}</small>
  </button>
}

view Trail(run: Run) {
  <span class="trail">
    for i, step in run.verdict.steps key i {
      if step.mark == :back {
        <span class="back" role="img" aria-label="Back"><Icon name={icons.undo_2}/></span>
      } else {
        is_dead_end = run.verdict.is_dead_end(i)
        <span
          data-mark={step.mark}
          class.first={run.verdict.wrong_turn_at == i}
          class.struck={is_dead_end}
        >
          {dashboard.study.menu.name(step.to)}
        </span>
        if is_dead_end { <span class="sr-only">"dead end"</span> }
      }
    }
    if run.verdict.steps.is_empty() { <span class="muted">"Opened nothing"</span> }
  </span>
}
