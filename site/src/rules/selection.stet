// What the designer has picked out. It's kept in the address, by name, so that Back undoes a click
// and a link shows the same finding.
import url
import ./menu { Label, home }
import ./names { reading }
import ./pairing { pair_labels, pair_tasks }
import ./study { Study, WhatIf }
import ./traffic { Filter }
import ./verdict { Outcome }

pub data Selection { filter: Filter = Filter {}, label: Label? = none, what_ifs: List<WhatIf> = [] }

// A name that isn't in the study is ignored, since a link may have been made for another one. The
// comparison offers both rounds' kinds of user, and gives those as `compared_kinds`.
pub fn read_selection(study: Study, query: Str, compared_kinds: [Text]? = none) -> Selection {
  // Whatever the address says, the page is only asked to show what the study has.
  claim if result.filter.task_id is some(id) { id < study.tasks.size }
  claim if result.label is some(label) { home < label < study.menu.size() }
  claim every later, what_if in result.what_ifs {
    study.can_suppose(what_if) and every earlier in 0..later { result.what_ifs[earlier] != what_if }
  }

  kind = url.find_param(query, "users")
  Selection {
    filter: Filter {
      task_id: task_named(study, url.find_param(query, "task") else ""),
      outcome: Outcome.from_name(url.find_param(query, "outcome") else ""),
      kind: match compared_kinds {
        some(kinds) => kind_among(kinds, kind)
        none => study.kinds().first_where(it => kind == it)
      },
    },
    label: label_named(study, url.find_param(query, "label") else ""),
    what_ifs: read_what_ifs(study, query),
  }
}

fn task_named(study: Study, name: Str) -> Size? { study.tasks.find_where(it => it.name == name) }

// Home is left out, since it can't be selected.
fn label_named(study: Study, name: Str) -> Label? {
  study.menu.labels()[1..].first_where(label => study.menu.full_name(label) == name)
}

fn read_what_ifs(study: Study, query: Str) -> List<WhatIf> {
  var what_ifs = List<WhatIf>()
  for param in url.parse_query(query).filter(it => it.name == "also") {
    (task_name, label_name) = param.value.cut_last('|')
    task_id = task_named(study, task_name) else continue
    answer = label_named(study, label_name else "") else continue
    what_if = WhatIf { task_id, answer }
    if study.can_suppose(what_if) and not what_ifs.has(what_if) { what_ifs.push(what_if) }
  }

  what_ifs
}

// What stays picked out in its own round, which may lack a kind that the comparison offered.
pub fn Selection.narrowed_to(self, study: Study) -> Selection {
  Selection { ..self, filter: Filter { ..@filter, kind: kind_among(study.kinds(), @filter.kind) } }
}

// What stays picked out on going from one round to the other.
pub fn Selection.carried(self, from: Study, to: Study) -> Selection {
  claim result.filter.outcome == @filter.outcome and result.what_ifs.is_empty()

  // A task's or a label's position means nothing in the other round, so it goes by its pair.
  claim result.filter.task_id
    == if @filter.task_id is some(id) { pair_tasks(from, to)[id] } else { none }
  claim result.label
    == if @label is some(label) { pair_labels(from.menu, to.menu)[label] } else { none }

  Selection {
    filter: Filter {
      task_id: if @filter.task_id is some(id) { pair_tasks(from, to)[id] } else { none },
      outcome: @filter.outcome,
      kind: kind_among(to.kinds(), @filter.kind),
    },
    label: if @label is some(label) { pair_labels(from.menu, to.menu)[label] } else { none },
  }
}

// Each round may spell a kind of user in its own way.
fn kind_among(kinds: [Text], kind: Text?) -> Text? {
  words = reading(try kind)
  kinds.first_where(it => reading(it) == words)
}

pub fn Selection.query(self, study: Study) -> Text {
  var query = ""
  if @filter.task_id is some(id) { url.add_param(edit query, "task", study.tasks[id].name) }
  if @filter.outcome is some(outcome) { url.add_param(edit query, "outcome", outcome.name) }
  if @filter.kind is some(kind) { url.add_param(edit query, "users", kind) }
  if @label is some(label) {
    url.add_param(edit query, "label", study.menu.full_name(label))
  }

  for what_if in @what_ifs {
    task_name = study.tasks[what_if.task_id].name
    url.add_param(edit query, "also", "{task_name}|{study.menu.full_name(what_if.answer)}")
  }

  query
}
