// All that's known about one label: the tasks that it wrongly attracts, and those it's right for.
import icons { Icon }
import page { Rect }
import ../address
import ../dashboard
import ../in_view/boxes { box_of }
import ../rounds
import ../rules/menu { Label, home }
import ../rules/names { noted }
import ../rules/reports { Report, rightly_served, wrongly_attracted }
import ../rules/traffic { Filter }
import ./panel { Panel }
import ./places { Places }

pub view LabelPanel(label: Label) {
  // The point is to see every task that the label draws, so the task filter only picks which is
  // open.
  live runs = Filter { ..dashboard.filter, task_id: none }.apply(dashboard.runs)
  live attracted = wrongly_attracted(dashboard.study, @runs, label)
  live served = rightly_served(dashboard.study, @runs, label)
  live reports = @attracted + @served
  live featured =
    @reports.first_where(it => dashboard.filter.task_id == it.task_id) else @reports.first()

  <Panel
    title={dashboard.study.menu.name(label)}
    detail={scope(label)}
    on.close={dashboard.show_label(none)}
  >
    <div class="group" id="attracts">
      <h3 class="eyebrow">"Wrongly attracts"</h3>
      for report in @attracted {
        <TaskReport
          label={label}
          report={report}
          is_lure
          is_open={@featured?.task_id == report.task_id}
        />
      }
      if @attracted.is_empty() { <p class="muted">"Nobody opened it by mistake."</p> }
    </div>
    if not @served.is_empty() {
      <div class="group" id="serves">
        <h3 class="eyebrow">"Is the right way for"</h3>
        for report in @served {
          <TaskReport
            label={label}
            report={report}
            is_lure={false}
            is_open={@featured?.task_id == report.task_id}
          />
        }
      </div>
    }
  </Panel>
}

// The first task's figure, or else the words which say that there's none.
pub fn first_figure_box() -> Rect { page.rect(".report .share") else box_of("#attracts") }

// The heading of the task whose report is open.
pub fn open_summary_box() -> Rect? { page.rect(".report[open] summary") }

// Says where the label is, and which attempts the panel counts.
fn scope(label: Label) -> Text {
  menu = dashboard.study.menu
  var text = "In {menu.full_name(menu.parent(label) else home)} · all tasks"
  if dashboard.filter.kind is some(kind) { text.add(" · {kind}") }
  if dashboard.filter.outcome is some(outcome) { text.add(" · {outcome.name} attempts") }
  if rounds.both is not none { text.add(" · {address.round.label}") }
  text
}

view TaskReport(label: Label, report: Report, is_lure: Bool, is_open: Bool) {
  live subject = dashboard.study.tasks[report.task_id]

  <details class="report" class.lure={is_lure} open={is_open}>
    <summary>
      <span class="name">{noted(@subject.name, @subject.supposed.has(label))}</span>
      <span class="share">"{report.opened} of {report.attempts}"</span>
      <span class="meter">
        <span style.width="{100.0 * F64(report.opened) / F64(report.attempts)}%"></span>
      </span>
    </summary>
    <p class="story">{story(report, is_lure)}</p>
    <div class="backed-out">
      <h4><Icon name={icons.undo_2}/>"Backed out at"</h4>
      <Places counts={report.backed_out} otherwise="Nobody turned back here."/>
    </div>
    <div class="expected">
      <h4><Icon name={icons.map_pin}/>"Expected it in"</h4>
      <Places
        counts={report.expected}
        otherwise="Nobody chose a wrong item."
        what_if_for={report.task_id}
      />
    </div>
    <div class="truth">
      <h4><Icon name={icons.flag}/>"It's really in"</h4>
      <Addresses labels={@subject.answers}/>
    </div>
    if not @subject.supposed.is_empty() {
      <div class="supposed">
        <h4><Icon name={icons.flask_conical}/>"Supposed, in a what-if"</h4>
        <Addresses labels={@subject.supposed}/>
      </div>
    }
    if dashboard.filter.task_id != report.task_id {
      <button class="small" on.click={dashboard.show_task(report.task_id)}>
        "Show this task on the tree"
      </button>
    }
  </details>
}

view Addresses(labels: [Label]) {
  <ul class="addresses">
    for label in labels { <li>{dashboard.study.menu.full_name(label)}</li> }
  </ul>
}

fn story(report: Report, is_lure: Bool) -> Text {
  endings = report.endings
  ending = "{endings.found()} found the item, {endings.wrong} chose wrongly and {endings.abandoned} gave up."
  if not is_lure {
    return "{report.opened} opened it. Of all {report.attempts}, {ending}"
  }

  "{report.opened} opened it, {report.wrong_turns} as their first wrong turn. In the end, {ending}"
}
