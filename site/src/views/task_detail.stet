// One task in both rounds: where its item was, and where people first went wrong.
import fields
import icons { Icon }
import extra/data_table
import ../dashboard
import ../in_view/show_label
import ../rules/comparison { Both, Round }
import ../rules/menu { Menu }
import ../rules/names { distinct_addresses }
import ../rules/study { Study, Task }
import ../rules/turns { Figure, wrong_turns }

pub view TaskDetail(studies: Both<Study>, task_ids: Both<Size>, kind: Text?, on.close) {
  live name = studies.before.tasks[task_ids.before].name
  live turns = wrong_turns(studies, task_ids, kind)

  <section
    class="sheet task-detail"
    id="task-detail"
    aria-label={@name}
    tabindex="-1"
    on.keydown.escape={on.close()}
  >
    <header>
      <h3>{@name}</h3>
      <button class="ghost icon small" aria-label="Close {@name}" on.click={on.close()}>
        <Icon name={icons.x}/>
      </button>
    </header>
    for round in Round.all {
      study = studies.of(round)
      <Destinations round={round} menu={study.menu} subject={study.tasks[task_ids.of(round)]}/>
    }
    <h4 class="eyebrow">"First wrong turns"</h4>
    if @turns.is_empty() {
      <p>"Nobody took a wrong turn in either round."</p>
    } else {
      <TurnTable studies={studies} task_ids={task_ids} turns={@turns}/>
    }
  </section>
}

view Destinations(round: Round, menu: Menu, subject: Task) {
  <div class="destinations">
    <h4 class="eyebrow">{round.label}</h4>
    <p>"“{subject.prompt}”"</p>
    <ul aria-label="Correct destinations in {round.label}">
      for answer in subject.answers {
        <li><Icon name={icons.flag}/>{menu.full_name(answer)}</li>
      }
    </ul>
  </div>
}

// `at` is the row's place among the turns.
data Line { at: Size, address: Text }
Line is fields.Fields

view TurnTable(studies: Both<Study>, task_ids: Both<Size>, turns: [Both<Figure>]) {
  live addresses = Both {
    before: distinct_addresses(studies.before.menu),
    after: distinct_addresses(studies.after.menu),
  }

  live lines = List.filled_by(turns.size, at => {
    round: Round = if turns[at].before is :absent { :after } else { :before }
    label = turns[at].of(round).label() else panic("a label is in one menu or both")
    Line { at, address: @addresses.of(round)[label] }
  })

  live columns = [
    data_table.column("address", "Label", sortable: false),
    data_table.column("before", "Before", has_data: false),
    data_table.column("after", "After", has_data: false),
  ]

  live one_page = data_table.Query { page_size: max(turns.size, 1) }
  live table = data_table.table(@lines, line => "{line.at}", @columns, @one_page)

  <div class="turns">
    <data_table.Table table={@table} label="First wrong turns" cards={false}>
      view cell(line, field) {
        if Round.from_name(field) is some(round) {
          <TurnCount
            figure={turns[line.at].of(round)}
            round={round}
            task_id={task_ids.of(round)}
            address={line.address}
          />
        } else {
          {line.address}
        }
      }
    </data_table.Table>
  </div>
}

view TurnCount(figure: Figure, round: Round, task_id: Size, address: Str) {
  match figure {
    :absent => <span class="muted">"not in this menu"</span>
    :right_path(_) => <span class="right-path">"right path"</span>
    :counted(count) => <button
      class="small"
      aria-label="{count.attempts} in {round.label}: open the report on {address}"
      on.click={show_label.open_report(round, task_id, count.label)}
    >
      {count.attempts.with_commas()}
    </button>
  }
}
