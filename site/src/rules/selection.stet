// What the designer has picked out. It's kept in the address, by name, so that Back undoes a click
// and a link shows the same finding.
import url
import ./menu { Label }
import ./study { Study }
import ./traffic { Filter }
import ./verdict { Outcome }

pub data Selection { filter: Filter = Filter {}, label: Label? = none }

// A name that isn't in the study is ignored, since a link may have been made for another one.
pub fn read_selection(study: Study, query: Str) -> Selection {
  task_name = url.find_param(query, "task")
  kind = url.find_param(query, "users")
  label_name = url.find_param(query, "label")
  Selection {
    filter: Filter {
      task_id: study.tasks.find_where(it => task_name == it.name),
      outcome: Outcome.from_name(url.find_param(query, "outcome") else ""),
      kind: study.kinds().first_where(it => kind == it),
    },
    label: study.menu.labels()[1..].first_where(it => label_name == study.menu.full_name(it)),
  }
}

pub fn Selection.query(self, study: Study) -> Text {
  var query = ""
  if @filter.task_id is some(id) { url.add_param(edit query, "task", study.tasks[id].name) }
  if @filter.outcome is some(outcome) { url.add_param(edit query, "outcome", outcome.name) }
  if @filter.kind is some(kind) { url.add_param(edit query, "users", kind) }
  if @label is some(label) {
    url.add_param(edit query, "label", study.menu.full_name(label))
  }

  query
}
